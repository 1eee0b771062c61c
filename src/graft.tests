import ./notation
import ./solver

fn cars() -> Hierarchy {
  Hierarchy.new(notation.read_declarations("color; red, white < color; car [body: color];"))
}

fn nodes_of(text: Str) -> List<Node> {
  solver.solve(cars(), notation.read_description(cars(), text)).nodes
}

// The outcome, and what there is afterward.
fn grafted(whole: Str, part: Str) -> Text {
  var nodes = nodes_of(whole)
  outcome = add_part(cars(), edit nodes, root, nodes_of(part))
  if outcome != :fits { expect nodes == nodes_of(whole) }
  "{outcome.name}: {notation.write_description(cars(), nodes)}"
}

test grafted {
  "car [trim: red]", "[body: #1, trim: #1]"                 => "fits: car [body: #1 red, trim: #1]"
  "car", "[body: #1, trim: #1]"                             => "fits: car [body: #1 color, trim: #1]"
  "[a: #1, b: #1]", "[a: [x: red], b: [x: color]]"          => "fits: [a: #1 [x: red], b: #1]"
  "car [trim: text]", "[body: #1, trim: #1, new: [x: red]]" => "clashes: car [trim: text]"
  "[a: red, b: red]", "[new: red, a: #1, b: #1]"            => "needs_merging: [a: red, b: red]"
}
