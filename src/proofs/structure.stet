// Terms and lemmas for the invariants in structure.stet.
part of structure

spec fn kind_after(nodes: [Node], narrowed: Map<Size, Kind>, at: Size) -> Kind {
  narrowed.get(at) else nodes.get(at)?.kind else Kind { id: any_id }
}

// The node is of the kind already, or is still on the list to become so.
spec fn is_due(
  tree: Hierarchy,
  nodes: [Node],
  narrowed: Map<Size, Kind>,
  demands: [(Size, Kind)],
  at: Size,
  kind: Kind,
) -> Bool {
  tree.is_within(kind_after(nodes, narrowed, at), kind) or demands.has((at, kind))
}

spec fn are_due(
  tree: Hierarchy,
  nodes: [Node],
  narrowed: Map<Size, Kind>,
  demands: [(Size, Kind)],
  wanted: [(Size, Kind)],
) -> Bool {
  every it in wanted { is_due(tree, nodes, narrowed, demands, it.0, it.1) }
}

// Each requirement is met, or will be once the demands are.
pub spec fn is_valid_but_for(tree: Hierarchy, nodes: [Node], demands: [(Size, Kind)]) -> Bool {
  is_closed(nodes) and (every demand in demands { demand.0 < nodes.size }) and every node in nodes {
    every feature, value in node.arcs {
      if tree.requirement(node.kind.id, feature) is some(id) {
        tree.is_within(nodes[value].kind, Kind { id }) or demands.has((value, Kind { id }))
      }
    }
  }
}

spec fn requirements_are_due(
  tree: Hierarchy,
  nodes: [Node],
  narrowed: Map<Size, Kind>,
  demands: [(Size, Kind)],
) -> Bool {
  every at in 0..nodes.size {
    every feature, value in nodes[at].arcs {
      if tree.requirement(kind_after(nodes, narrowed, at).id, feature) is some(id) {
        is_due(tree, nodes, narrowed, demands, value, Kind { id })
      }
    }
  }
}

// `to` has each of these kinds, at the image of its node.
spec fn are_met(tree: Hierarchy, demands: [(Size, Kind)], to: [Node], image: [Size]) -> Bool {
  every demand in demands { is_met(tree, demand.0, demand.1, to, image) }
}

spec fn is_met(tree: Hierarchy, at: Size, kind: Kind, to: [Node], image: [Size]) -> Bool {
  at < image.size and image[at] < to.size and tree.is_within(to[image[at]].kind, kind)
}

spec fn is_required(
  tree: Hierarchy,
  arcs: Map<Text, Size>,
  kind: Kind,
  demand: (Size, Kind),
) -> Bool {
  any feature, value in arcs {
    tree.requirement(kind.id, feature) is some(id) and demand == (value, Kind { id })
  }
}

proof fn required_is_met(
  tree: Hierarchy,
  nodes: [Node],
  at: Size,
  kind: Kind,
  demand: (Size, Kind),
  to: [Node],
  image: [Size],
) {
  require at < nodes.size, allows(tree, nodes, to, image), is_met(tree, at, kind, to, image)
  claim if is_required(tree, nodes[at].arcs, kind, demand) {
    is_met(tree, demand.0, demand.1, to, image)
  }

  prove every feature, value in nodes[at].arcs {
    if tree.requirement(kind.id, feature) is some(id) {
      is_met(tree, value, Kind { id }, to, image)
    }
  } by {
    hierarchy.requirements_are_inherited(tree, to[image[at]].kind, kind, feature)
  }
}

// `copied` has the kind of the node `originals[at]`, and only arcs that match that node's.
spec fn is_renumbered(nodes: [Node], originals: [Size], at: Int, copied: Node) -> Bool {
  nodes.get(originals.get(at) else nodes.size) is some(original)
    and copied.kind == original.kind
    and every feature, value in copied.arcs {
      value < originals.size and original.arcs.get(feature) == originals[value]
    }
}

spec fn Place.is_at(self, end: End) -> Bool {
  @node == end.node and @implied == end.implied and @kind == end.kind
}

proof fn lost_path_stays_lost(tree: Hierarchy, nodes: [Node], path: [Str], size: Int) {
  require 0 <= size <= path.size
  decreases path.size
  claim if follow(tree, nodes, root, path[..size]) is none {
    follow(tree, nodes, root, path) is none
  }

  if size < path.size {
    lost_path_stays_lost(tree, nodes, path[..path.size - 1], size)
  }
}

spec fn has_new_kinds(
  tree: Hierarchy,
  nodes: [Node],
  narrowed: Map<Size, Kind>,
  overlay: Overlay,
  image: [Size],
) -> Bool {
  image.size == nodes.size and every at in 0..nodes.size {
    overlay.has_kind(tree, image[at], kind_after(nodes, narrowed, at))
  }
}

pub spec fn has_demands(
  tree: Hierarchy,
  demands: [(Size, Kind)],
  overlay: Overlay,
  image: [Size],
) -> Bool {
  every demand in demands {
    demand.0 < image.size and overlay.has_kind(tree, image[demand.0], demand.1)
  }
}

proof fn new_demands_follow(
  tree: Hierarchy,
  nodes: [Node],
  at: Size,
  kind: Kind,
  overlay: Overlay,
  image: [Size],
) {
  require at < nodes.size,
    overlay.allows(tree, nodes, image),
    overlay.has_kind(tree, image[at], kind)
  claim every feature, value in nodes[at].arcs {
    if tree.requirement(kind.id, feature) is some(id) {
      value < image.size and overlay.has_kind(tree, image[value], Kind { id })
    }
  }
}

spec fn are_found_from(nodes: [Node], found: Map<Size, (Size, Text)>) -> Bool {
  every node, arc in found {
    node == root or (arc.0 < nodes.size and nodes[arc.0].arcs.get(arc.1) == node)
  }
}

proof fn walk_starts_with(nodes: [Node], start: Size, feature: Str, rest: [Str]) {
  require start < nodes.size
  decreases rest.size
  claim if nodes[start].arcs.get(feature) is some(next) {
    walk(nodes, start, [feature] + rest) == walk(nodes, next, rest)
  }

  if rest.size > 0 {
    walk_starts_with(nodes, start, feature, rest[..rest.size - 1])
  }
}

pub spec fn are_foreseen(tree: Hierarchy, demands: [(Size, Kind)], plan: Overlay) -> Bool {
  every demand in demands { plan.foresees(tree, demand.0, demand.1) }
}

spec fn foresees_new_kinds(
  tree: Hierarchy,
  nodes: [Node],
  narrowed: Map<Size, Kind>,
  plan: Overlay,
) -> Bool {
  every at in 0..nodes.size { plan.foresees(tree, at, kind_after(nodes, narrowed, at)) }
}

proof fn new_demands_are_foreseen(
  tree: Hierarchy,
  nodes: [Node],
  at: Size,
  kind: Kind,
  plan: Overlay,
) {
  require at < nodes.size, plan.is_plan_for(tree, nodes), plan.foresees(tree, at, kind)
  claim every feature, value in nodes[at].arcs {
    if tree.requirement(kind.id, feature) is some(id) { plan.foresees(tree, value, Kind { id }) }
  } by {
    requirement_is_foreseen(tree, plan, at, kind, feature)
  }
}

proof fn storing_obeys(tree: Hierarchy, before: [Node], after: [Node], node: Size, feature: Str) {
  require is_newly_stored(tree, before, after, node, feature), only_grew(tree, before, after)
  claim if obeys_constraints(tree, before) { obeys_constraints(tree, after) }

  if not obeys_constraints(tree, before) { return }
  meaning.implied_is_unconstrained(tree, before, node, feature)
}

spec fn has_all_features(nodes: [Node], originals: [Size], at: Int, copied: Node) -> Bool {
  nodes.get(originals.get(at) else nodes.size) is some(original)
    and every feature, _ in original.arcs { copied.arcs.has(feature) }
}

// `part` is a copy of the nodes `originals`, which are all different and lead to no others.
spec fn is_copy_of(nodes: [Node], originals: [Size], part: [Node]) -> Bool {
  originals.size == part.size
    and (every j in 0..originals.size {
      every i in 0..j { originals[i] != originals[j] }
    })
    and every at, node in part {
      is_renumbered(nodes, originals, at, node) and has_all_features(nodes, originals, at, node)
    }
}

// `part` is a copy of just the nodes that `start` leads to.
pub spec fn is_part_at(nodes: [Node], start: Size, originals: [Size], part: [Node]) -> Bool {
  opaque

  is_copy_of(nodes, originals, part)
    and originals.get(root) == start
    and every it in originals { reaches(nodes, start, it) }
}

proof fn part_obeys(tree: Hierarchy, nodes: [Node], originals: [Size], part: [Node]) {
  require obeys_constraints(tree, nodes), is_copy_of(nodes, originals, part), part.size <= 1 << 48
  claim obeys_constraints(tree, part)

  prove every at: Size, id: Size {
    if at < part.size and tree.brings(part[at].kind, id) {
      meaning.embeds_at(tree, tree.pattern_of(id), part, at)
    }
  } by {
    pattern = tree.pattern_of(id)
    prove every image: List<Size> {
      if meaning.is_embedding_at(tree, pattern, nodes, image, originals[at]) {
        meaning.embeds_at(tree, pattern, part, at)
      }
    } by {
      pattern_is_in_part(tree, pattern, nodes, image, originals, part, at)
    }
  }
}

proof fn pattern_is_in_part(
  tree: Hierarchy,
  pattern: [Node],
  nodes: [Node],
  image: [Size],
  originals: [Size],
  part: [Node],
  at: Size,
) {
  require is_copy_of(nodes, originals, part), at < part.size, part.size <= 1 << 48
  require meaning.is_connected(pattern), pattern.size <= 1 << 48
  require meaning.is_embedding_at(tree, pattern, nodes, image, originals[at])
  claim meaning.embeds_at(tree, pattern, part, at)

  image_stays_in_part(pattern, nodes, image, originals, part, pattern.size)
  inner = image.map(node => Size(originals.find(node) else root))
  prove every i in 0..image.size {
    inner[i] < originals.size and originals[inner[i]] == image[i]
  }

  prove meaning.is_embedding_at(tree, pattern, part, inner, at)
}

proof fn image_stays_in_part(
  pattern: [Node],
  nodes: [Node],
  image: [Size],
  originals: [Size],
  part: [Node],
  count: Int,
) {
  require is_copy_of(nodes, originals, part),
    meaning.is_connected(pattern),
    0 <= count <= pattern.size
  require meaning.keeps_arcs(pattern, nodes, image), image.size > 0, originals.has(image[root])
  decreases count
  claim every at in 0..count { originals.has(image[at]) }

  if count <= 1 { return }
  image_stays_in_part(pattern, nodes, image, originals, part, count - 1)
  prove meaning.has_owner(pattern, count - 1, count - 1)
}

pub spec fn reaches(nodes: [Node], start: Size, node: Size) -> Bool {
  opaque

  any route: Route { walk(nodes, start, route.path) == node }
}

proof fn reaching_further(nodes: [Node], start: Size, owner: Size, node: Size) {
  require reaches(nodes, start, owner), owner < nodes.size
  require any _, value in nodes[owner].arcs { value == node }
  claim reaches(nodes, start, node) and if node == start { meaning.has_cycle_at(nodes, start) }

  prove every route: Route, feature: Text {
    if walk(nodes, start, route.path) == owner and nodes[owner].arcs.get(feature) == node {
      reaches(nodes, start, node) and if node == start { meaning.has_cycle_at(nodes, start) }
    }
  } by {
    prove walk(nodes, start, route.then(feature).path) == node
  }
}
