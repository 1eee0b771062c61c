// Terms and lemmas for the proof that taking back loses one value, and nothing else. `cut` is the
// structure once that value is emptied, and `rest` is the part of it that the root still leads to.
part of retraction

// The value says nothing, and the only other change is that arcs to it may have gone.
spec fn is_emptied(nodes: [Node], value: Size, cut: [Node]) -> Bool {
  cut.size == nodes.size
    and value < cut.size
    and cut[value].kind == (Kind { id: any_id })
    and cut[value].arcs.is_empty()
    and every at in 0..nodes.size { at == value or is_same_but_for(nodes[at], value, cut[at]) }
}

spec fn is_same_but_for(before: Node, value: Size, after: Node) -> Bool {
  after.kind == before.kind
    and (every feature, it in after.arcs { before.arcs.get(feature) == it })
    and every feature, it in before.arcs { it == value or after.arcs.get(feature) == it }
}

proof fn rest_is_all_but_value(
  tree: Hierarchy,
  nodes: [Node],
  value: Size,
  cut: [Node],
  rest: [Node],
) {
  require is_closed(nodes), is_emptied(nodes, value, cut), rest.size <= 1 << 48
  require any originals: List<Size> { structure.is_part_at(cut, root, originals, rest) }
  claim is_closed(rest) and embeds(tree, rest, nodes)
  claim keeps_other_paths(tree, nodes, value, rest)
  claim every to: List<Node> {
    if has_other_values(tree, nodes, value, to) { embeds(tree, rest, to) }
  }

  prove every originals: List<Size>, one: Route, other: Route {
    if structure.is_part_at(cut, root, originals, rest)
        and not visits(nodes, one.path, value)
        and not visits(nodes, other.path, value) {
      keeps_path(tree, nodes, rest, one.path, other.path)
    }
  } by {
    other_path_is_copied(tree, nodes, value, cut, originals, rest, one.path)
    other_path_is_copied(tree, nodes, value, cut, originals, rest, other.path)
  }

  prove every originals: List<Size>, to: List<Node>, image: List<Size> {
    if structure.is_part_at(cut, root, originals, rest)
        and maps_other_values(tree, nodes, value, to, image) {
      embeds(tree, rest, to)
    }
  } by {
    rest_has_only_other_values(tree, nodes, value, cut, originals, rest, to, image)
  }
}

proof fn other_path_is_copied(
  tree: Hierarchy,
  nodes: [Node],
  value: Size,
  cut: [Node],
  originals: [Size],
  rest: [Node],
  path: [Str],
) {
  require is_closed(nodes), is_emptied(nodes, value, cut), not visits(nodes, path, value)
  require structure.is_part_at(cut, root, originals, rest)
  decreases path.size
  claim if follow(tree, nodes, root, path) is some(end) {
    end.node != value
      and (if end.implied.is_empty() { walk(nodes, root, path) == end.node })
      and follow(tree, rest, root, path) is some(kept)
      and originals.get(kept.node) == end.node
      and kept.implied == end.implied
      and kept.kind == end.kind
  }

  if path.is_empty() { return }
  before = path[..path.size - 1]
  other_path_is_copied(tree, nodes, value, cut, originals, rest, before)
}

proof fn rest_has_only_other_values(
  tree: Hierarchy,
  nodes: [Node],
  value: Size,
  cut: [Node],
  originals: [Size],
  rest: [Node],
  to: [Node],
  image: [Size],
) {
  require is_emptied(nodes, value, cut), structure.is_part_at(cut, root, originals, rest)
  require maps_other_values(tree, nodes, value, to, image), rest.size <= 1 << 48
  claim embeds(tree, rest, to)

  prove every it in originals {
    it < nodes.size and (it == value or is_outside(nodes, value, it))
  } by {
    prove every route: Route {
      if walk(cut, root, route.path) == it { it == value or is_outside(nodes, value, it) }
    } by {
      remaining_path_avoids_value(nodes, value, cut, route.path)
    }
  }

  prove is_embedding(tree, rest, to, originals.map(at => image[at]))
}

proof fn remaining_path_avoids_value(nodes: [Node], value: Size, cut: [Node], path: [Str]) {
  require is_emptied(nodes, value, cut)
  decreases path.size
  claim if walk(cut, root, path) is some(end) and end != value {
    walk(nodes, root, path) == end and not visits(nodes, path, value)
  }

  if path.size > 0 {
    remaining_path_avoids_value(nodes, value, cut, path[..path.size - 1])
  }
}

proof fn adding_keeps_other_paths(
  tree: Hierarchy,
  nodes: [Node],
  value: Size,
  rest: [Node],
  solved: [Node],
) {
  about keeps_other_paths(tree, nodes, value, rest), embeds(tree, rest, solved)
  claim if keeps_other_paths(tree, nodes, value, rest) and meaning.builds_on(tree, rest, solved) {
    keeps_other_paths(tree, nodes, value, solved)
  }

  if not meaning.builds_on(tree, rest, solved) { return }
  prove every one: Route, other: Route {
    if keeps_path(tree, nodes, rest, one.path, other.path) {
      keeps_path(tree, nodes, solved, one.path, other.path)
    }
  } by {
    meaning.embeds_keeps_paths(tree, rest, solved, one.path, other.path)
  }
}
