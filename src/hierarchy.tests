import ./sketch { Feature }

fn kind(name: Str, parent: Str = "any", take requires: List<(Text, Text)> = []) -> Sketch {
  Sketch { name, parent, features: requires.map(it => Feature { name: it.0, kind: it.1 }) }
}

// Children come before their parents here, and kinds are required before they're declared.
fn vehicles() -> Hierarchy {
  Hierarchy.new([
    kind("roadster", "car", [("engine", "petrol")]),
    kind("car", "vehicle", [("engine", "engine")]),
    kind("bicycle", "vehicle"),
    kind("vehicle", requires: [("name", "text")]),
    kind("petrol", "engine"),
    kind("engine"),
  ])
}

fn Hierarchy.named(self, name: Str) -> Kind { @find(name) else panic("the test declares {name}") }

fn is_below(name: Str, general: Str) -> Bool {
  tree = vehicles()
  tree.is_a(tree.named(name), tree.named(general))
}

test is_below {
  "roadster", "roadster" => true
  "roadster", "vehicle"  => true
  "roadster", "any"      => true
  "vehicle", "roadster"  => false
  "roadster", "bicycle"  => false
  "petrol", "vehicle"    => false
}

fn requirement(name: Str, feature: Str) -> Text? {
  tree = vehicles()
  tree.name(try tree.required(tree.named(name).id, feature))
}

test requirement {
  "car", "engine"      => "engine"
  "roadster", "engine" => "petrol"
  "roadster", "name"   => "text"
  "bicycle", "engine"  => none
  "any", "name"        => none
}

test "each text is a kind of its own, below text" {
  tree = vehicles()
  red = Kind { id: text_id, text: "red" }
  expect tree.is_a(red, red) and tree.is_a(red, tree.named("text"))
  expect not tree.is_a(tree.named("text"), red) and not tree.is_a(red, tree.named("car"))
  expect not tree.is_a(red, Kind { id: text_id, text: "blue" })
}

test "names have to be valid, new and declared" {
  expect Hierarchy.new([kind("a b")]) fails :bad_name("a b")
  expect Hierarchy.new([kind("a", requires: [("f.g", "a")])]) fails :bad_name("f.g")
  expect Hierarchy.new([kind("a"), kind("a")]) fails :declared_twice("a")
  expect Hierarchy.new([kind(each("any", "text"))]) fails :declared_twice(_)
  expect Hierarchy.new([kind("a", "b")]) fails :unknown_kind("b")
  expect Hierarchy.new([kind("a", requires: [("f", "b")])]) fails :unknown_kind("b")
}

test "the kinds have to form a tree" {
  expect Hierarchy.new([kind("a", "a")]) fails :circular("a")
  expect Hierarchy.new([kind("a", "b"), kind("b", "a"), kind("c")]) fails :circular("b")
}

test "a kind's parent can't be text" {
  expect Hierarchy.new([kind("a", "b"), kind("b", "text")]) fails :below_text("b")
}

test "a kind requires a feature once, and can only narrow one that it inherits" {
  expect Hierarchy.new([kind("a", requires: [("f", "a"), ("f", "text")])]) fails :required_twice(
    Requirement { kind: "a", feature: "f" }
  )

  expect Hierarchy.new([
    kind("a", requires: [("f", "b")]),
    kind("b", "a"),
    kind("c", "b", [("f", each("a", "any", "text"))]),
  ]) fails :not_narrower(Requirement { kind: "c", feature: "f" })
}
