import ./notation

fn vehicles() -> Hierarchy {
  Hierarchy.new(notation.read_declarations("""
    fuel; petrol, diesel < fuel;
    engine [fuel: fuel]; v8 < engine [fuel: petrol];
    car [engine: engine]; roadster < car [engine: v8];
    """))
}

fn kind_named(name: Str) -> Kind { vehicles().find(name) else panic("the test declares {name}") }

fn node(kind: Str, take arcs: List<(Text, Size)> = []) -> Node {
  Node { kind: kind_named(kind), arcs: Map.of_pairs(arcs) }
}

fn car_on(fuel: Str) -> List<Node> {
  [node("car", [("engine", 1)]), node("engine", [("fuel", 2)]), node(fuel)]
}

test "narrowing a node narrows what its new kind requires, all the way down" {
  var nodes = car_on("fuel")
  narrow(vehicles(), edit nodes, root, kind_named("roadster"))
  expect nodes.map(it => it.kind) == ["roadster", "v8", "petrol"].map(kind_named)
}

test "a more general kind changes nothing" {
  var nodes = car_on("petrol")
  narrow(vehicles(), edit nodes, 2, kind_named("fuel"))
  expect nodes == car_on("petrol")
}

test "a conflict far below leaves every node as it was" {
  var nodes = car_on("diesel")
  expect narrow(vehicles(), edit nodes, root, kind_named("roadster")) fails Conflict {
    node: 2,
    kind: kind_named("diesel"),
    demanded: kind_named("petrol"),
  }

  expect nodes == car_on("diesel")
}

test "the path to a node is the shortest, and then the first in the alphabet" {
  nodes = [
    node("any", [("z", 2), ("y", 2), ("a", 1)]),
    node("any", [("back", 0), ("b", 2)]),
    node("any", [("c", 3)]),
    node("any"),
  ]

  expect path_to(nodes, root).is_empty()
  expect path_to(nodes, 3) == ["y", "c"]
}
