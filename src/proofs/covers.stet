// Terms and lemmas for the proof of `covers`. If it returns true, it has built an embedding. If it
// returns false, one path leads to both of the nodes that it was comparing, and that path shows
// why.
part of structure

spec fn are_twins(general: [Node], node: Size, specific: [Node], twin: Size) -> Bool {
  opaque

  claim if result { node < general.size }

  node < general.size and any route: Route {
    walk(general, root, route.path) == node and walk(specific, root, route.path) == twin
  }
}

// The node's image has its kind and its arcs.
spec fn is_matched(
  tree: Hierarchy,
  general: [Node],
  specific: [Node],
  image: Map<Size, Size>,
  node: Size,
) -> Bool {
  node < general.size
    and image.get(node) is some(twin)
    and twin < specific.size
    and tree.is_within(specific[twin].kind, general[node].kind)
    and every feature, value in general[node].arcs {
      image.get(value) is some(it) and specific[twin].arcs.get(feature) == it
    }
}

// The only change is one new node, which is the value of a feature that wasn't stored.
pub spec fn is_newly_stored(
  tree: Hierarchy,
  before: [Node],
  after: [Node],
  node: Size,
  feature: Str,
) -> Bool {
  node < before.size
    and after.size == before.size + 1
    and not before[node].arcs.has(feature)
    and after[before.size].arcs.is_empty()
    and after[before.size].kind
      == Kind { id: tree.requirement(before[node].kind.id, feature) else any_id }
    and after[node].kind == before[node].kind
    and after[node].arcs.get(feature) is some(added)
    and added == before.size
    and (every name, value in after[node].arcs {
      name == feature or before[node].arcs.get(name) == value
    })
    and every at in 0..before.size { at == node or identical(after[at], before[at]) }
}

proof fn roots_are_twins(tree: Hierarchy, general: [Node], specific: [Node]) {
  require is_closed(general), specific.size <= 1 << 48
  claim are_twins(general, root, specific, root)
  claim if is_complete(tree, specific) { is_spelled_out(tree, specific, specific) }

  if not is_valid(tree, specific) { return }
  meaning.growing_embeds(tree, specific, specific)
}

proof fn values_are_twins(general: [Node], node: Size, specific: [Node], twin: Size, feature: Str) {
  require is_closed(general), are_twins(general, node, specific, twin), twin < specific.size

  spec holds = if general[node].arcs.get(feature) is some(value)
      and specific[twin].arcs.get(feature) is some(twin_value) {
    are_twins(general, value, specific, twin_value)
  }

  claim holds

  prove every route: Route {
    if walk(general, root, route.path) == node and walk(specific, root, route.path) == twin {
      holds
    }
  } by {
    longer = Route { path: route.path + [feature] }
    prove longer.path[..route.path.size] == route.path
    prove walk(general, root, longer.path) == general[node].arcs.get(feature)
    prove walk(specific, root, longer.path) == specific[twin].arcs.get(feature)
  }
}

proof fn twins_stay(
  tree: Hierarchy,
  general: [Node],
  node: Size,
  before: [Node],
  twin: Size,
  after: [Node],
) {
  require only_grew(tree, before, after), are_twins(general, node, before, twin)
  claim are_twins(general, node, after, twin)

  prove every route: Route {
    if walk(before, root, route.path) == twin { walk(after, root, route.path) == twin }
  } by {
    meaning.growing_keeps_walk(tree, before, after, route.path)
  }
}

// If `general` does subsume, then a node has only one twin, and that has its kind.
proof fn twins_agree(
  tree: Hierarchy,
  start: [Node],
  general: [Node],
  node: Size,
  specific: [Node],
  twin: Size,
) {
  require is_closed(general), are_twins(general, node, specific, twin)

  spec is_covered = is_spelled_out(tree, start, specific) and subsumes(tree, general, start)
  spec has_kind = twin < specific.size and tree.is_within(specific[twin].kind, general[node].kind)
  claim if is_covered {
    has_kind and every other: Size {
      if are_twins(general, node, specific, other) { other == twin }
    }
  }

  if not is_covered { return }
  meaning.embedding_subsumes(tree, start, specific)
  prove every one: Route, other: Route {
    if walk(general, root, one.path) == node
        and walk(general, root, other.path) == node
        and walk(specific, root, one.path) == twin
        and walk(specific, root, other.path) is some(found) {
      has_kind and found == twin
    }
  } by {
    meaning.walking_is_following(tree, general, one.path)
    meaning.walking_is_following(tree, general, other.path)
    meaning.walking_is_following(tree, specific, one.path)
    meaning.walking_is_following(tree, specific, other.path)
  }
}

proof fn twins_have_feature(
  tree: Hierarchy,
  start: [Node],
  general: [Node],
  node: Size,
  specific: [Node],
  twin: Size,
  feature: Str,
) {
  require is_closed(general), are_twins(general, node, specific, twin), twin < specific.size
  require general[node].arcs.has(feature)

  spec is_covered = is_spelled_out(tree, start, specific) and subsumes(tree, general, start)
  claim if is_covered { is_stored_or_implied(tree, specific[twin], feature) }

  if not is_covered { return }
  meaning.embedding_subsumes(tree, start, specific)
  prove every route: Route {
    if walk(general, root, route.path) == node and walk(specific, root, route.path) == twin {
      is_stored_or_implied(tree, specific[twin], feature)
    }
  } by {
    longer = route.path + [feature]
    meaning.subsuming_keeps_path(tree, general, specific, longer, longer)
    meaning.walking_is_following(tree, general, route.path)
    meaning.walking_is_following(tree, specific, route.path)
  }
}

spec fn is_stored_or_implied(tree: Hierarchy, node: Node, feature: Str) -> Bool {
  node.arcs.has(feature) or tree.requirement(node.kind.id, feature) is not none
}

proof fn storing_spells_out(
  tree: Hierarchy,
  start: [Node],
  before: [Node],
  after: [Node],
  node: Size,
  feature: Str,
) {
  require node < before.size <= 1 << 48, is_stored_or_implied(tree, before[node], feature)
  require only_grew(tree, before, after)
  require identical(after, before) or is_newly_stored(tree, before, after, node, feature)

  spec applies = is_spelled_out(tree, start, before) and is_complete(tree, after)
  claim if applies { is_spelled_out(tree, start, after) }

  if identical(after, before) or not applies { return }
  meaning.growing_embeds(tree, before, after)
  prove every one: Route, other: Route {
    meaning.keeps_path(tree, after, before, one.path, other.path)
  } by {
    stored_path_was_implied(tree, before, after, node, feature, one.path)
  }
}

proof fn stored_path_was_implied(
  tree: Hierarchy,
  before: [Node],
  after: [Node],
  node: Size,
  feature: Str,
  path: [Str],
) {
  require is_closed(before), is_newly_stored(tree, before, after, node, feature)
  require is_stored_or_implied(tree, before[node], feature), only_grew(tree, before, after)
  decreases path.size
  claim if follow(tree, after, root, path) is some(end) {
    end.node < after.size
      and follow(tree, before, root, path)
        == if end.node == before.size {
          End { ..end, node, implied: [feature] + end.implied }
        } else {
          end
        }
  }

  if path.size > 0 {
    stored_path_was_implied(tree, before, after, node, feature, path[..path.size - 1])
    meaning.stored_end_has_its_kind(tree, after, root, path[..path.size - 1])
  }
}

proof fn matching_embeds(
  tree: Hierarchy,
  general: [Node],
  specific: [Node],
  image: Map<Size, Size>,
) {
  require is_closed(general), general.size <= image.size, image.get(root) == root
  require every node, _ in image { node < general.size }
  require every i in 0..general.size { is_matched(tree, general, specific, image, image.keys()[i]) }
  claim embeds(tree, general, specific)
  claim if is_valid(tree, specific) { subsumes(tree, general, specific) }

  // As many nodes were found as there are, so none was missed.
  pigeonhole_in_range(image.keys(), node => node, 0, general.size)
  prove every node in 0..general.size { is_matched(tree, general, specific, image, node) }
  prove meaning.is_embedding(
    tree,
    general,
    specific,
    range_list(0, general.size).map(node => image.get(node) else root),
  )
  if is_valid(tree, specific) { meaning.embedding_subsumes(tree, general, specific) }
}
