import ./constraints
import ./notation
import ./structure { root }

fn numbers() -> Hierarchy {
  Hierarchy.new(notation.read_declarations("number; one, many < number; noun [number: number];"))
}

fn Draft.at(edit self, path: Str) -> Size {
  var node = root
  for feature in path.split('.') { node = @value_of(node, feature) }
  node
}

fn Draft.say(edit self, path: Str, kind: Str) {
  @add_kind(@at(path), numbers().find(kind) else panic("the test declares {kind}"))
}

fn Draft.link(edit self, path: Str, other: Str) { @share(@at(path), @at(other)) }

test "merging two nodes merges the features that they both have" {
  var draft = Draft.new()
  draft.say("a", "noun")
  draft.say("b.number", "many")
  draft.link("a", "b")
  first = draft.at("a.number")
  second = draft.at("b.number")

  Solution { nodes, image } = solve(numbers(), draft)
  expect nodes.size == 3 and image[root] == root and image[first] == image[second]
  expect nodes.map(node => numbers().label(node.kind)) == ["any", "noun", "many"]
}

test "a chain that's shared with its own tail folds into one node" {
  var draft = Draft.new()
  _ = draft.at("next.next.next.next")
  draft.share(root, 1)
  nodes = solve(numbers(), draft).nodes
  expect nodes.size == 1 and nodes[root].arcs.get("next") == root
}

test "a clash names its path and both kinds" {
  var draft = Draft.new()
  draft.say("a.number", "one")
  draft.say("b.number", "many")
  expect solve(numbers(), draft) succeeds
  draft.link("a", "b")
  expect solve(numbers(), draft) fails Clash { path: "a.number", one: "one", other: "many" }
}

test "a clash can be shown to a person" {
  expect "{Clash { path: "a.b", one: "x", other: "y" }}" == "a.b can't be both x and y"
  expect "{Clash { path: "", one: "x", other: "y" }}"
    == "the whole description can't be both x and y"
}

// How often the terms of two lines that share them are spelled out, in a draft with some padding.
fn copies_of_terms(terms: Str, padding: Int) -> Int {
  tree = constraints.declare(notation.read_declarations("line [terms: \"{terms}\"];"))
  var draft = notation.read_description(tree, "[a: line [terms: #t], b: line [terms: #t]]")
  for i in 0..padding { _ = draft.at("p{i}") }
  draft.with_constraints(tree).nodes.count(node => node.kind.text is not none)
}

test "a shared value is spelled out just once if both its pattern and the draft are large" {
  long_text = "x".repeat((few_features + 1) * bytes_per_feature)
  expect copies_of_terms(long_text, padding: few_nodes) == 1
  expect copies_of_terms(long_text, padding: 0) == 2
  expect copies_of_terms("x", padding: few_nodes) == 2
}
