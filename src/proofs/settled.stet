// Terms and lemmas for the proof that no default that fits is left out. Each try settles a default:
// every structure that builds on the result so far has it, or none does. Later tries can't undo
// that.
part of defaults

spec fn rules_out(tree: Hierarchy, nodes: [Node], route: Route, kind: Kind) -> Bool {
  every more: List<Node> {
    if builds_on(tree, nodes, more) { not fit.has_kind(tree, more, route, kind) }
  }
}

spec fn are_ruled_out(
  tree: Hierarchy,
  nodes: [Node],
  routes: [Route],
  refused: Map<Size, Kind>,
) -> Bool {
  opaque

  every placement, kind in refused {
    placement < routes.size and rules_out(tree, nodes, routes[placement], kind)
  }
}

spec fn is_kind_settled(tree: Hierarchy, nodes: [Node], route: Route, kind: Kind) -> Bool {
  opaque

  rules_out(tree, nodes, route, kind) or every more: List<Node> {
    if builds_on(tree, nodes, more) { fit.has_kind(tree, more, route, kind) }
  }
}

spec fn are_kinds_settled(tree: Hierarchy, defaults: [Node], nodes: [Node], route: Route) -> Bool {
  every kind: Kind {
    if fit.has_kind(tree, defaults, route, kind) { is_kind_settled(tree, nodes, route, kind) }
  }
}

spec fn is_sharing_settled(
  tree: Hierarchy,
  nodes: [Node],
  one: Route,
  other: Route,
  is_shared: Bool,
) -> Bool {
  opaque

  every more: List<Node> {
    if builds_on(tree, nodes, more) { fit.shares(more, one, other) == is_shared }
  }
}

// Two placements of one default can never be merged.
spec fn Fitting.are_apart(self, tree: Hierarchy) -> Bool {
  every j in 0..@routes.size {
    every i in 0..j {
      if fit.shares(@defaults, @routes[i], @routes[j]) {
        is_sharing_settled(tree, @nodes, @routes[i], @routes[j], false)
      }
    }
  }
}

// The path leads to both nodes of the placement.
spec fn Fitting.is_placed_at(self, tree: Hierarchy, placement: Size, route: Route) -> Bool {
  placement < @routes.size
    and fit.shares(@defaults, @routes[placement], route)
    and is_sharing_settled(tree, @nodes, @routes[placement], route, true)
}

spec fn Fitting.has_placed(self, tree: Hierarchy, found: [Size], route: Route) -> Bool {
  opaque

  any it in found { @is_placed_at(tree, it, route) }
}

spec fn refuses_feature(
  tree: Hierarchy,
  defaults: [Node],
  nodes: [Node],
  owner: Route,
  feature: Str,
) -> Bool {
  opaque

  every more: List<Node> {
    if builds_on(tree, nodes, more) {
      may_cut_feature(tree, defaults, more, owner, feature)
        or not fit.takes_feature(tree, defaults, more, owner, feature)
    }
  }
}

// This goes by the feature's value alone, since another path to its owner may be clear of cycles.
spec fn may_cut_feature(
  tree: Hierarchy,
  defaults: [Node],
  more: [Node],
  owner: Route,
  feature: Str,
) -> Bool {
  fit.node_at(defaults, owner)?.arcs.get(feature) is some(source)
    and fit.may_be_cut(tree, defaults, more, source)
}

spec fn Fitting.is_feature_settled(
  self,
  tree: Hierarchy,
  found: [Size],
  owner: Route,
  feature: Str,
) -> Bool {
  @has_placed(tree, found, owner.then(feature))
    or refuses_feature(tree, @defaults, @nodes, owner, feature)
}

spec fn Fitting.are_features_settled(self, tree: Hierarchy, found: [Size], owner: Route) -> Bool {
  fit.node_at(@defaults, owner) is some(source)
    and every feature, _ in source.arcs { @is_feature_settled(tree, found, owner, feature) }
}

proof fn kinds_stay_ruled_out(
  tree: Hierarchy,
  before: [Node],
  after: [Node],
  earlier: [Route],
  routes: [Route],
  refused: Map<Size, Kind>,
) {
  about are_ruled_out(tree, before, earlier, refused), are_ruled_out(tree, after, routes, refused)
  claim if are_ruled_out(tree, before, earlier, refused)
      and embeds(tree, before, after)
      and earlier.is_prefix_of(routes) {
    are_ruled_out(tree, after, routes, refused)
  }
}

proof fn kind_stays_settled(
  tree: Hierarchy,
  before: [Node],
  after: [Node],
  route: Route,
  kind: Kind,
) {
  about is_kind_settled(tree, before, route, kind), embeds(tree, before, after)
  claim if is_kind_settled(tree, before, route, kind) and embeds(tree, before, after) {
    is_kind_settled(tree, after, route, kind)
  }
}

proof fn sharing_stays_settled(
  tree: Hierarchy,
  before: [Node],
  after: [Node],
  one: Route,
  other: Route,
  is_shared: Bool,
) {
  about is_sharing_settled(tree, before, one, other, is_shared), embeds(tree, before, after)
  claim if is_sharing_settled(tree, before, one, other, is_shared) and embeds(tree, before, after) {
    is_sharing_settled(tree, after, one, other, is_shared)
  }
}

proof fn feature_stays_refused(
  tree: Hierarchy,
  defaults: [Node],
  before: [Node],
  after: [Node],
  owner: Route,
  feature: Str,
) {
  about refuses_feature(tree, defaults, before, owner, feature), embeds(tree, before, after)
  claim if refuses_feature(tree, defaults, before, owner, feature) and embeds(tree, before, after) {
    refuses_feature(tree, defaults, after, owner, feature)
  }
}

proof fn path_stays_placed(
  tree: Hierarchy,
  before: Fitting,
  after: Fitting,
  earlier: [Size],
  found: [Size],
  route: Route,
) {
  about before.has_placed(tree, earlier, route), after.has_placed(tree, found, route)
  claim if before.has_placed(tree, earlier, route)
      and identical(after.defaults, before.defaults)
      and embeds(tree, before.nodes, after.nodes)
      and before.routes.is_prefix_of(after.routes)
      and earlier.is_prefix_of(found) {
    after.has_placed(tree, found, route)
  }
}

// This turns what's known of a node's images into what's known of its path.
proof fn path_goes_with_node(tree: Hierarchy, nodes: [Node], route: Route, node: Size) {
  require walk(nodes, root, route.path) == node
  claim every more: List<Node>, image: List<Size> {
    if is_embedding(tree, nodes, more, image) {
      node < image.size and walk(more, root, route.path) == image[node]
    }
  } by {
    meaning.image_keeps_walk(nodes, more, image, route.path)
  }
}

proof fn having_settles_kinds(tree: Hierarchy, nodes: [Node], route: Route, node: Size) {
  require walk(nodes, root, route.path) == node, node < nodes.size
  claim every kind: Kind {
    if tree.is_within(nodes[node].kind, kind) { is_kind_settled(tree, nodes, route, kind) }
  }

  path_goes_with_node(tree, nodes, route, node)
}

proof fn shared_pair_settles(
  tree: Hierarchy,
  draft: Draft,
  nodes: [Node],
  first: Route,
  second: Route,
  one: Size,
  other: Size,
) {
  require walk(draft.nodes, root, first.path) == one, walk(draft.nodes, root, second.path) == other
  require draft.shared == [(one, other)], solver.is_rooted_in(tree, draft, nodes)
  claim is_sharing_settled(tree, nodes, first, second, true)

  prove every image: List<Size> {
    if draft.is_satisfied(tree, nodes, image) and image[root] == root {
      is_sharing_settled(tree, nodes, first, second, true)
    }
  } by {
    meaning.image_keeps_walk(draft.nodes, nodes, image, first.path)
    meaning.image_keeps_walk(draft.nodes, nodes, image, second.path)
  }
}

spec fn is_cut_short(tree: Hierarchy, defaults: [Node], nodes: [Node], source: Size) -> Bool {
  every more: List<Node> {
    if builds_on(tree, nodes, more) { fit.may_be_cut(tree, defaults, more, source) }
  }
}

proof fn cutting_short(
  tree: Hierarchy,
  defaults: [Node],
  nodes: [Node],
  source: Size,
  one: Route,
  other: Route,
) {
  require fit.may_fit_forever(tree, defaults, source), fit.shares(defaults, one, other)
  require is_sharing_settled(tree, nodes, one, other, false)
  claim is_cut_short(tree, defaults, nodes, source)

  prove every more: List<Node> {
    if builds_on(tree, nodes, more) { fit.may_be_cut(tree, defaults, more, source) }
  } by {
    fit.lacking_a_sharing_excuses(tree, defaults, more, source, one, other)
  }
}

// No structure has a conflict, so none has what always leads to one.
proof fn conflict_rules_out(tree: Hierarchy, nodes: [Node], route: Route, node: Size, kind: Kind) {
  require walk(nodes, root, route.path) == node
  require every overlay: Overlay, image: List<Size> {
    if gives_kind(tree, overlay, nodes, image, node, kind) { overlay.has_conflict(tree) }
  }

  claim rules_out(tree, nodes, route, kind)

  path_goes_with_node(tree, nodes, route, node)
  prove every more: List<Node>, image: List<Size> {
    if is_complete(tree, more) and is_embedding(tree, nodes, more, image) {
      not fit.has_kind(tree, more, route, kind)
    }
  } by {
    structure_is_overlay(tree, Overlay { nodes: more })
  }
}

spec fn Fitting.has_every_feature(self, tree: Hierarchy, found: [Size]) -> Bool {
  @has_placed(tree, found, Route { path: [] }) and every it in found {
    it < @routes.size and @are_features_settled(tree, found, @routes[it])
  }
}

proof fn applying_path_is_placed(
  tree: Hierarchy,
  fitting: Fitting,
  found: [Size],
  more: [Node],
  route: Route,
) {
  require fitting.has_every_feature(tree, found), builds_on(tree, fitting.nodes, more)
  require more.size <= 1 << 48,
    fit.applies_to(tree, fitting.defaults, more, route),
    not fit.is_excused(tree, fitting.defaults, more, route)
  decreases route.path.size
  claim fitting.has_placed(tree, found, route)

  feature = route.path.last() else return
  owner = Route { path: route.path[..route.path.size - 1] }
  excuse_is_passed_on(tree, fitting.defaults, more, owner, feature, route)
  applying_path_is_placed(tree, fitting, found, more, owner)
  prove every it in found {
    if fitting.is_placed_at(tree, it, owner) { fitting.has_placed(tree, found, route) }
  } by {
    taken_feature_is_placed(tree, fitting, found, more, fitting.routes[it], owner, feature)
    values_are_placed_alike(tree, fitting, found, fitting.routes[it], owner, feature)
    prove owner.then(feature) == route  // So the two lemmas are about this path.
  }
}

proof fn excuse_is_passed_on(
  tree: Hierarchy,
  defaults: [Node],
  more: [Node],
  owner: Route,
  feature: Str,
  route: Route,
) {
  require route.path.last() == feature, owner.path == route.path[..route.path.size - 1]
  claim if fit.is_excused(tree, defaults, more, owner)
      or may_cut_feature(tree, defaults, more, owner, feature) {
    fit.is_excused(tree, defaults, more, route)
  }
}

proof fn taken_feature_is_placed(
  tree: Hierarchy,
  fitting: Fitting,
  found: [Size],
  more: [Node],
  placed: Route,
  owner: Route,
  feature: Str,
) {
  require fitting.are_features_settled(tree, found, placed), builds_on(tree, fitting.nodes, more)
  require fit.shares(fitting.defaults, placed, owner),
    is_sharing_settled(tree, fitting.nodes, placed, owner, true)
  require more.size <= 1 << 48,
    fit.takes_feature(tree, fitting.defaults, more, owner, feature),
    not may_cut_feature(tree, fitting.defaults, more, owner, feature)
  claim fitting.has_placed(tree, found, placed.then(feature))

  // The two paths lead to one value of `more`, which shows that the feature wasn't refused.
  settled_sharing_is_had(tree, fitting.nodes, more, placed, owner)
  prove fit.takes_feature(tree, fitting.defaults, more, placed, feature)

  // An importer's shorter search needs this.
  prove not refuses_feature(tree, fitting.defaults, fitting.nodes, placed, feature)
}

proof fn values_are_placed_alike(
  tree: Hierarchy,
  fitting: Fitting,
  found: [Size],
  one: Route,
  other: Route,
  feature: Str,
) {
  require fit.shares(fitting.defaults, one, other),
    is_sharing_settled(tree, fitting.nodes, one, other, true)
  require fitting.has_placed(tree, found, one.then(feature))
  claim fitting.has_placed(tree, found, other.then(feature))

  // The same placement serves both.
  prove every it in fitting.routes {
    if is_sharing_settled(tree, fitting.nodes, it, one.then(feature), true) {
      is_sharing_settled(tree, fitting.nodes, it, other.then(feature), true)
    }
  }
}

proof fn settling_leaves_out_nothing(tree: Hierarchy, fitting: Fitting, found: [Size]) {
  spec defaults = fitting.defaults
  spec nodes = fitting.nodes

  require fitting.has_every_feature(tree, found), fitting.are_apart(tree), is_complete(tree, nodes)
  require every it in found { are_kinds_settled(tree, defaults, nodes, fitting.routes[it]) }

  claim fit.leaves_out_nothing(tree, defaults, nodes)

  meaning.growing_embeds(tree, nodes, nodes)
  prove every more: List<Node>, route: Route {
    if builds_on(tree, nodes, more)
        and not fit.is_excused(tree, defaults, more, route)
        and fit.applies_to(tree, defaults, more, route) {
      any it in found { fitting.stands_for(more, fitting.routes[it], route) }
    }
  } by {
    applying_path_is_placed(tree, fitting, found, more, route)
  }

  prove every more: List<Node>, route: Route {
    if builds_on(tree, nodes, more)
        and not fit.is_excused(tree, defaults, more, route)
        and fit.applies_to(tree, defaults, more, route) {
      fit.lacks_nothing_at(tree, defaults, nodes, more, route)
    }
  } by {
    placed_path_has_its_kinds(tree, fitting, more, route)
  }
}

spec fn Fitting.stands_for(self, more: [Node], placed: Route, route: Route) -> Bool {
  fit.shares(@defaults, placed, route)
    and fit.shares(@nodes, placed, route)
    and fit.shares(more, placed, route)
}

proof fn placed_path_has_its_kinds(tree: Hierarchy, fitting: Fitting, more: [Node], route: Route) {
  require builds_on(tree, fitting.nodes, fitting.nodes), builds_on(tree, fitting.nodes, more)
  require more.size <= 1 << 48, fitting.nodes.size <= 1 << 48
  require any it in fitting.routes {
    fitting.stands_for(more, it, route)
      and are_kinds_settled(tree, fitting.defaults, fitting.nodes, it)
  }

  claim every kind: Kind {
    if fit.has_kind(tree, fitting.defaults, route, kind) and fit.has_kind(tree, more, route, kind) {
      fit.has_kind(tree, fitting.nodes, route, kind)
    }
  }

  // `more` shows that the kind wasn't ruled out, so it was added.
  prove every it: Route, kind: Kind {
    if is_kind_settled(tree, fitting.nodes, it, kind) and fit.has_kind(tree, more, it, kind) {
      fit.has_kind(tree, fitting.nodes, it, kind)
    }
  } by {
    settled_kind_is_had(tree, fitting.nodes, more, it, kind)  // For an importer's shorter search.
  }
}

proof fn settled_kind_is_had(
  tree: Hierarchy,
  nodes: [Node],
  more: [Node],
  route: Route,
  kind: Kind,
) {
  require builds_on(tree, nodes, nodes), builds_on(tree, nodes, more)
  require nodes.size <= 1 << 48, more.size <= 1 << 48
  claim if is_kind_settled(tree, nodes, route, kind) and fit.has_kind(tree, more, route, kind) {
    fit.has_kind(tree, nodes, route, kind)
  } by {
    unfold is_kind_settled(tree, nodes, route, kind)
  }
}

proof fn settled_sharing_is_had(
  tree: Hierarchy,
  nodes: [Node],
  more: [Node],
  one: Route,
  other: Route,
) {
  require builds_on(tree, nodes, more), is_sharing_settled(tree, nodes, one, other, true)
  claim fit.shares(more, one, other) by { unfold is_sharing_settled(tree, nodes, one, other, true) }
}
