// Terms and lemmas for the proof that defaults lose nothing and invent nothing.
part of defaults

spec fn Fitting.is_sound(self, tree: Hierarchy) -> Bool {
  is_complete(tree, @nodes)
    and @enough > 0
    and is_closed(@defaults)
    and @routes.size == @placements.size
    and @placed.size == @defaults.size
    and (every i, it in @placements { @leads_to(@routes[i], it) and @placed[it.source].has(i) })
    and are_ruled_out(tree, @nodes, @routes, @refused)
    and every source, positions in @placed {
      every i in positions { i < @placements.size and @placements[i].source == source }
    }
}

spec fn Fitting.leads_to(self, route: Route, placement: Placement) -> Bool {
  placement.source < @defaults.size
    and placement.node < @nodes.size
    and walk(@defaults, root, route.path) == placement.source
    and walk(@nodes, root, route.path) == placement.node
}

spec fn Fitting.follows(self, tree: Hierarchy, before: Fitting) -> Bool {
  @is_sound(tree)
    and identical(@defaults, before.defaults)
    and before.routes.is_prefix_of(@routes)
    and adds_only(tree, @defaults, before.nodes, @nodes)
    and if before.are_apart(tree) { @are_apart(tree) }
}

proof fn adding_nothing(tree: Hierarchy, defaults: [Node], nodes: [Node]) {
  require nodes.size <= 1 << 48, is_complete(tree, nodes)
  claim adds_only(tree, defaults, nodes, nodes)

  meaning.growing_embeds(tree, nodes, nodes)
}

proof fn adding_is_transitive(tree: Hierarchy, defaults: [Node], a: [Node], b: [Node], c: [Node]) {
  about adds_only(tree, defaults, a, b), adds_only(tree, defaults, b, c)
  claim if adds_only(tree, defaults, a, b) and adds_only(tree, defaults, b, c) {
    adds_only(tree, defaults, a, c)
  }
}

proof fn growing_stays_sound(tree: Hierarchy, before: Fitting, after: Fitting) {
  require before.is_sound(tree),
    is_complete(tree, after.nodes),
    only_grew(tree, before.nodes, after.nodes)
  require identical(after, Fitting { ..before, nodes: after.nodes })
  claim after.is_sound(tree)

  meaning.growing_embeds(tree, before.nodes, after.nodes)
  prove every i, it in after.placements { after.leads_to(after.routes[i], it) } by {
    meaning.growing_keeps_walk(tree, before.nodes, after.nodes, after.routes[i].path)
  }
}

// One path leads to both nodes, so an overlay that has both structures has them at one place.
proof fn images_meet(
  tree: Hierarchy,
  defaults: [Node],
  nodes: [Node],
  path: [Str],
  source: Size,
  node: Size,
) {
  require walk(defaults, root, path) == source, walk(nodes, root, path) == node
  claim every overlay: Overlay, first: List<Size>, second: List<Size> {
    if overlay.allows(tree, defaults, first)
        and overlay.allows(tree, nodes, second)
        and first.get(root) == root
        and second.get(root) == root {
      source < first.size and node < second.size and first[source] == second[node]
    }
  } by {
    meaning.image_keeps_walk(defaults, overlay.nodes, first, path)
  }
}

proof fn default_kind_follows(
  tree: Hierarchy,
  defaults: [Node],
  nodes: [Node],
  path: [Str],
  source: Size,
  node: Size,
  kind: Kind,
) {
  require walk(defaults, root, path) == source, walk(nodes, root, path) == node
  require source < defaults.size, node < nodes.size, tree.is_within(defaults[source].kind, kind)
  claim every overlay: Overlay, image: List<Size> {
    if overlay.has_at(tree, root, defaults)
        and overlay.allows(tree, nodes, image)
        and image[root] == root {
      overlay.has_kind(tree, image[node], kind)
    }
  }

  images_meet(tree, defaults, nodes, path, source, node)
}

proof fn storing_a_default(
  tree: Hierarchy,
  defaults: [Node],
  before: [Node],
  after: [Node],
  route: Route,
  source: Size,
  node: Size,
  feature: Str,
) {
  require walk(defaults, root, route.path) == source, walk(before, root, route.path) == node
  require source < defaults.size, defaults[source].arcs.has(feature)
  require after.size <= 1 << 48,
    is_valid(tree, before),
    is_complete(tree, after),
    only_grew(tree, before, after)
  require identical(after, before) or structure.is_newly_stored(tree, before, after, node, feature)
  require node < before.size
  claim adds_only(tree, defaults, before, after)

  meaning.growing_embeds(tree, before, after)
  if identical(after, before) { return }
  images_meet(tree, defaults, before, route.path, source, node)
  prove every overlay: Overlay, first: List<Size>, second: List<Size> {
    if overlay.allows(tree, defaults, first)
        and overlay.allows(tree, before, second)
        and first.get(root) == root
        and second.get(root) == root {
      overlay.has_at(tree, root, after)
    }
  } by {
    value = first[defaults[source].arcs.get(feature) else root]
    stored_in_overlay(tree, before, after, node, feature, overlay, second, value)
  }
}

proof fn stored_in_overlay(
  tree: Hierarchy,
  before: [Node],
  after: [Node],
  node: Size,
  feature: Str,
  overlay: Overlay,
  image: [Size],
  value: Size,
) {
  require structure.is_newly_stored(tree, before, after, node, feature),
    overlay.allows(tree, before, image)
  require value < overlay.nodes.size, overlay.nodes[image[node]].arcs.get(feature) == value
  require image.get(root) == root, after.size <= 1 << 48
  claim overlay.has_at(tree, root, after)

  // The new node goes to the feature's value, which has the kind that's required of it.
  requirement_is_met(tree, overlay, image[node], before[node].kind, feature)
  prove overlay.allows(tree, after, image + [value])
}

proof fn sharing_a_default(
  tree: Hierarchy,
  defaults: [Node],
  draft: Draft,
  path: [Str],
  other_path: [Str],
  one: Size,
  other: Size,
) {
  require walk(defaults, root, path) is some(source) and walk(defaults, root, other_path) == source
  require walk(draft.nodes, root, path) == one, walk(draft.nodes, root, other_path) == other
  require draft.shared == [(one, other)]
  claim every overlay: Overlay {
    if overlay.has_at(tree, root, defaults) and overlay.has_at(tree, root, draft.nodes) {
      draft.is_in(tree, overlay)
    }
  }

  images_meet(tree, defaults, draft.nodes, other_path, walk(defaults, root, path) else root, other)
}

// The overlay has the structure, and gives one of its nodes a kind.
spec fn gives_kind(
  tree: Hierarchy,
  overlay: Overlay,
  nodes: [Node],
  image: [Size],
  node: Size,
  kind: Kind,
) -> Bool {
  overlay.allows(tree, nodes, image)
    and image.get(root) == root
    and node < image.size
    and overlay.has_kind(tree, image[node], kind)
}

// A kind that isn't constrained only requires others that aren't.
proof fn plain_narrowing_obeys(
  tree: Hierarchy,
  before: [Node],
  after: [Node],
  node: Size,
  kind: Kind,
) {
  require obeys_constraints(tree, before),
    meaning.only_narrowed(tree, before, after),
    before.size <= 1 << 48
  require tree.pattern_of(kind.id).is_empty()
  require every plan: Overlay {
    if plan.is_plan_for(tree, before) and plan.foresees(tree, node, kind) {
      plan.is_plan_for(tree, after)
    }
  }

  claim obeys_constraints(tree, after)

  plan = Overlay { nodes: before }
  structure_obeys(tree, plan)
  plan_is_carried_out(tree, plan, after)
}

proof fn drafting_a_part(
  tree: Hierarchy,
  nodes: [Node],
  route: Route,
  node: Size,
  part: [Node],
  draft: Draft,
) {
  require is_complete(tree, nodes),
    is_complete(tree, part),
    walk(nodes, root, route.path) == node,
    node < nodes.size
  require solver.is_appended(nodes, part, draft.nodes), draft.shared == [(node, nodes.size)]
  claim obeys_constraints(tree, draft.nodes)
  claim every overlay: Overlay {
    if graft.has_both(tree, overlay, nodes, node, part) { draft.is_in(tree, overlay) }
  }

  claim every to: List<Node> {
    if solver.is_rooted_in(tree, draft, to) { fit.has_kind(tree, to, route, part[root].kind) }
  }

  solver.appending_obeys(tree, nodes, part, draft.nodes)
  prove every overlay: Overlay, first: List<Size>, second: List<Size> {
    if overlay.allows(tree, nodes, first)
        and overlay.allows(tree, part, second)
        and first.get(root) == root
        and first.get(node) == second.get(root) {
      draft.maps_into(tree, overlay, first + second)
    }
  } by {
    solver.splitting_in_overlay(tree, nodes, part, draft.nodes, overlay, first + second)
  }

  meaning.growing_keeps_walk(tree, nodes, draft.nodes, route.path)
  prove every to: List<Node>, image: List<Size> {
    if draft.is_satisfied(tree, to, image) and image[root] == root {
      fit.has_kind(tree, to, route, part[root].kind)
    }
  } by {
    meaning.image_keeps_walk(draft.nodes, to, image, route.path)
  }
}
