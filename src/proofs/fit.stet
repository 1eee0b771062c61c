// Shows that if the defaults all fit together, the result has every one of them.
part of fit

pub proof fn fitting_defaults_are_kept(
  tree: Hierarchy,
  defaults: [Node],
  fitted: [Node],
  more: [Node],
) {
  require is_closed(defaults), is_valid(tree, fitted), leaves_out_nothing(tree, defaults, fitted)
  require builds_on(tree, fitted, more), embeds(tree, defaults, more)
  claim meaning.subsumes(tree, defaults, fitted)

  prove every one: Route, other: Route {
    keeps_stored_path(tree, defaults, fitted, one, other)
  } by {
    embedded_path_applies(tree, defaults, more, one)
    embedding_keeps_stored_path(tree, defaults, more, one, other)
  }

  prove every one: Route, other: Route {
    meaning.keeps_path(tree, defaults, fitted, one.path, other.path)
  } by {
    stored_paths_are_enough(tree, defaults, fitted, one, other)
  }
}

pub proof fn having_all_leaves_out_nothing(tree: Hierarchy, defaults: [Node], fitted: [Node]) {
  require embeds(tree, defaults, fitted)
  claim leaves_out_nothing(tree, defaults, fitted)

  prove every more: List<Node>, route: Route {
    lacks_nothing_at(tree, defaults, fitted, more, route)
  } by {
    embedding_keeps_stored_path(tree, defaults, fitted, route, route)
  }
}

spec fn keeps_stored_path(
  tree: Hierarchy,
  from: [Node],
  to: [Node],
  one: Route,
  other: Route,
) -> Bool {
  (if node_at(from, one) is some(node) { has_kind(tree, to, one, node.kind) })
    and if shares(from, one, other) { shares(to, one, other) }
}

proof fn embedding_keeps_stored_path(
  tree: Hierarchy,
  from: [Node],
  to: [Node],
  one: Route,
  other: Route,
) {
  require embeds(tree, from, to)
  claim keeps_stored_path(tree, from, to, one, other)

  prove every image: List<Size> {
    if meaning.is_embedding(tree, from, to, image) { keeps_stored_path(tree, from, to, one, other) }
  } by {
    meaning.image_keeps_walk(from, to, image, one.path)
  }
}

pub proof fn lacking_a_sharing_excuses(
  tree: Hierarchy,
  defaults: [Node],
  more: [Node],
  source: Size,
  one: Route,
  other: Route,
) {
  require may_fit_forever(tree, defaults, source),
    shares(defaults, one, other),
    not shares(more, one, other)
  claim may_be_cut(tree, defaults, more, source)

  if embeds(tree, defaults, more) {
    embedding_keeps_stored_path(tree, defaults, more, one, other)
  }
}

proof fn embedded_path_applies(tree: Hierarchy, defaults: [Node], more: [Node], route: Route) {
  require embeds(tree, defaults, more)
  decreases route.path.size
  claim if node_at(defaults, route) is not none { applies_to(tree, defaults, more, route) }

  if route.path.is_empty() { return }
  owner = Route { path: route.path[..route.path.size - 1] }
  embedded_path_applies(tree, defaults, more, owner)
  embedding_keeps_stored_path(tree, defaults, more, owner, owner)
}

// The start of a path, as far as it's stored.
spec fn stored_part(tree: Hierarchy, nodes: [Node], route: Route) -> Route {
  decreases route.path.size

  if route.path.is_empty()
      or (follow(tree, nodes, root, route.path) is some(end) and end.implied.is_empty()) {
    return route
  }

  stored_part(tree, nodes, Route { path: route.path[..route.path.size - 1] })
}

proof fn stored_paths_are_enough(
  tree: Hierarchy,
  from: [Node],
  to: [Node],
  one: Route,
  other: Route,
) {
  require is_closed(from), is_valid(tree, to)
  require every a: Route, b: Route { keeps_stored_path(tree, from, to, a, b) }
  claim meaning.keeps_path(tree, from, to, one.path, other.path)

  path_goes_by_stored_part(tree, from, to, one)
  path_goes_by_stored_part(tree, from, to, other)
  prove keeps_stored_path(
    tree,
    from,
    to,
    stored_part(tree, from, one),
    stored_part(tree, from, other),
  )
}

proof fn path_goes_by_stored_part(tree: Hierarchy, from: [Node], to: [Node], route: Route) {
  require is_closed(from), is_valid(tree, to)
  require every a: Route, b: Route { keeps_stored_path(tree, from, to, a, b) }
  decreases route.path.size

  spec stored = stored_part(tree, from, route).path
  claim if follow(tree, from, root, route.path) is some(end) {
    walk(from, root, stored) == end.node
      and walk(to, root, stored) is some(twin)
      and follow(tree, to, root, route.path) is some(kept)
      and tree.is_within(kept.kind, end.kind)
      and follow(tree, to, twin, end.implied) == kept
  }

  prove keeps_stored_path(tree, from, to, route, route)
  meaning.walking_is_following(tree, to, route.path)
  feature = route.path.last() else return
  owner = Route { path: route.path[..route.path.size - 1] }
  path_goes_by_stored_part(tree, from, to, owner)
  end = follow(tree, from, root, owner.path) else return
  kept = follow(tree, to, root, owner.path) else return
  meaning.stored_end_has_its_kind(tree, to, root, owner.path)
  hierarchy.requirements_are_inherited(tree, kept.kind, end.kind, feature)
  prove (end.implied + [feature])[..end.implied.size] == end.implied
}
