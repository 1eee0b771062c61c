// Terms and lemmas for the proof of graft.stet.
part of graft

// Whatever has both structures, with the part at `node`, has each pair of twins as one value.
pub spec fn are_twins(nodes: [Node], node: Size, part: [Node], twins: Map<Size, Size>) -> Bool {
  twins.get(root) == node
    and (every source, twin in twins { source < part.size and twin < nodes.size })
    and every to: List<Node>, first: List<Size>, second: List<Size> {
      if meaning.keeps_arcs(nodes, to, first)
          and meaning.keeps_arcs(part, to, second)
          and first.get(node) == second.get(root) {
        coincide(twins, first, second)
      }
    }
}

// The given pairs are still there, and whatever has each of those as one value has the others too.
pub spec fn twins_follow(
  nodes: [Node],
  others: [Node],
  given: Map<Size, Size>,
  twins: Map<Size, Size>,
) -> Bool {
  (every at, twin in given { twins.get(at) == twin })
    and (every at, twin in twins {
      if is_closed(nodes) and is_closed(others) and not given.has(at) {
        at < nodes.size and twin < others.size
      }
    })
    and every to: List<Node>, first: List<Size>, second: List<Size> {
      if meaning.keeps_arcs(nodes, to, first)
          and meaning.keeps_arcs(others, to, second)
          and coincide(given, second, first) {
        coincide(twins, second, first)
      }
    }
}

// The overlay has both structures, and has each pair of twins as one value.
pub spec fn has_as_one(
  tree: Hierarchy,
  overlay: Overlay,
  nodes: [Node],
  first: [Size],
  others: [Node],
  second: [Size],
  twins: Map<Size, Size>,
) -> Bool {
  overlay.has_image(tree, nodes, first)
    and overlay.has_image(tree, others, second)
    and coincide(twins, second, first)
}

pub spec fn coincide(twins: Map<Size, Size>, image: [Size], second: [Size]) -> Bool {
  every source, twin in twins { image.get(twin) == second.get(source) }
}

spec fn Graft.is_sound(self, tree: Hierarchy, nodes: [Node], part: [Node]) -> Bool {
  is_valid_but_for(tree, nodes, @demands)
    and obeys_constraints(tree, nodes)
    and is_closed(part)
    and (every source, twin in @twins { source < part.size and twin < nodes.size })
    and every demand in @demands {
      tree.pattern_of(demand.1.id).is_empty()
        or any source, twin in @twins { demand == (twin, part[source].kind) }
    }
}

spec fn Graft.follows(
  self,
  tree: Hierarchy,
  nodes: [Node],
  part: [Node],
  before: Graft,
  earlier: [Node],
) -> Bool {
  @is_sound(tree, nodes, part)
    and only_grew(tree, earlier, nodes)
    and before.twins.keys().is_prefix_of(@twins.keys())
    and (every source, twin in before.twins { @twins.get(source) == twin })
    and (every demand in before.demands { @demands.has(demand) })
    and (every start: List<Node> {
      if before.can_restore(earlier, start) { @can_restore(nodes, start) }
    })
    and every overlay: Overlay, second: List<Size> {
      if overlay.allows(tree, part, second) and before.is_in(tree, overlay, earlier, second) {
        @is_in(tree, overlay, nodes, second)
      }
    }
}

// `second` is the image of the part.
spec fn Graft.is_in(
  self,
  tree: Hierarchy,
  overlay: Overlay,
  nodes: [Node],
  second: [Size],
) -> Bool {
  any image: List<Size> {
    @maps_into(tree, overlay, nodes, image) and coincide(@twins, image, second)
  }
}

spec fn Graft.maps_into(
  self,
  tree: Hierarchy,
  overlay: Overlay,
  nodes: [Node],
  image: [Size],
) -> Bool {
  overlay.allows(tree, nodes, image)
    and image.get(root) == root
    and has_demands(tree, @demands, overlay, image)
}

spec fn Graft.can_restore(self, nodes: [Node], start: [Node]) -> Bool {
  start.size <= nodes.size and every at in 0..start.size {
    nodes[at].kind == start[at].kind and identical(@arcs_before(nodes, at), start[at].arcs)
  }
}

spec fn Graft.arcs_before(self, nodes: [Node], at: Size) -> Map<Text, Size> {
  require at < nodes.size

  @saved.get(at) else nodes[at].arcs
}

spec fn Graft.has_added(self, nodes: [Node], part: [Node], source: Size) -> Bool {
  source < part.size
    and @twins.get(source) is some(twin)
    and @demands.has((twin, part[source].kind))
    and every feature, _ in part[source].arcs { @has_arc(nodes, part, source, feature) }
}

spec fn Graft.has_arc(self, nodes: [Node], part: [Node], source: Size, feature: Str) -> Bool {
  source < part.size
    and @twins.get(source) is some(twin)
    and twin < nodes.size
    and part[source].arcs.get(feature) is some(value)
    and @twins.get(value) is some(twin_value)
    and nodes[twin].arcs.get(feature) == twin_value
}

proof fn demanding_a_kind(
  tree: Hierarchy,
  nodes: [Node],
  part: [Node],
  before: Graft,
  source: Size,
  after: Graft,
) {
  require before.is_sound(tree, nodes, part), before.twins.has(source)
  require identical(after.twins, before.twins), identical(after.saved, before.saved)
  require after.demands == before.demands + [(before.twins[source], part[source].kind)]
  claim after.follows(tree, nodes, part, before, nodes)
}

proof fn adding_an_arc(
  tree: Hierarchy,
  part: [Node],
  before: Graft,
  earlier: [Node],
  source: Size,
  feature: Str,
  after: Graft,
  nodes: [Node],
) {
  require before.is_sound(tree, earlier, part),
    after.has_arc(nodes, part, source, feature),
    before.twins.has(source)

  spec node = before.twins[source]
  spec value = part[source].arcs[feature]
  spec twin = after.twins[value]
  spec is_new = not before.twins.has(value)

  require every key, it in after.twins { before.twins.get(key) == it or (is_new and key == value) }
  require nodes.size == earlier.size + if is_new { 1 } else { 0 }
  require nodes.size <= 1 << 48
  require if is_new {
    twin == earlier.size and nodes[twin].arcs.is_empty() and nodes[twin].kind == Kind { id: any_id }
  }

  require every at in 0..earlier.size {
    nodes[at].kind == earlier[at].kind and every name, it in nodes[at].arcs {
      earlier[at].arcs.get(name) == it or (at == node and name == feature and it == twin)
    }
  }

  require every demand in after.demands {
    before.demands.has(demand)
      or (tree.requirement(earlier[node].kind.id, feature) is some(id)
        and demand == (twin, Kind { id }))
  }

  claim every overlay: Overlay, second: List<Size> {
    if overlay.allows(tree, part, second) and before.is_in(tree, overlay, earlier, second) {
      after.is_in(tree, overlay, nodes, second)
    }
  }

  prove every overlay: Overlay, second: List<Size>, image: List<Size> {
    if overlay.allows(tree, part, second)
        and before.maps_into(tree, overlay, earlier, image)
        and coincide(before.twins, image, second) {
      after.is_in(tree, overlay, nodes, second)
    }
  } by {
    longer = if is_new { image + [second[value]] } else { image }
    prove image[node] == second[source] and longer[twin] == second[value]
    prove overlay.nodes[image[node]].arcs.get(feature) == second[value]
    requirement_is_met(tree, overlay, image[node], earlier[node].kind, feature)

    // So `longer` is the image that `is_in` asks for.
    prove longer.size == nodes.size and coincide(after.twins, longer, second)
    prove overlay.allows(tree, nodes, longer)
    prove after.maps_into(tree, overlay, nodes, longer)
  }
}

// The plan is to meet the demands. A constrained one is from the part, which has its patterns.
proof fn narrowing_obeys(
  tree: Hierarchy,
  graft: Graft,
  part: [Node],
  grown: [Node],
  nodes: [Node],
) {
  require graft.is_sound(tree, grown, part), obeys_constraints(tree, part)
  require grown.size <= 1 << 48, part.size <= 1 << 48
  require every source in 0..part.size { graft.has_added(grown, part, source) }
  require meaning.only_narrowed(tree, grown, nodes)
  require every it in graft.demands { tree.is_within(nodes[it.0].kind, it.1) }
  require every plan: Overlay {
    if plan.is_plan_for(tree, grown) and structure.are_foreseen(tree, graft.demands, plan) {
      plan.is_plan_for(tree, nodes)
    }
  }

  claim obeys_constraints(tree, nodes)

  plan = Overlay { nodes: grown, extra: graft.demands }
  image = range_list(0, part.size).map(source => graft.twins.get(source) else root)
  prove every source in 0..part.size {
    graft.twins.get(source) == image[source] and graft.has_added(grown, part, source)
  }

  prove plan.has_image(tree, part, image)
  prove every node: Size, id: Size {
    if not tree.pattern_of(id).is_empty() and plan.has_kind(tree, node, Kind { id }) {
      plan.has_pattern(tree, node, tree.pattern_of(id))
    }
  } by {
    stored_pattern_is_in_overlay(tree, plan, node, id)
    prove every source in 0..part.size {
      if tree.brings(part[source].kind, id) {
        plan.has_pattern(tree, image[source], tree.pattern_of(id))
      }
    } by {
      pattern_goes_into_overlay(tree, tree.pattern_of(id), part, plan, image, source)
    }
  }

  prove every at in 0..grown.size { plan.has_kind(tree, at, grown[at].kind) }
  prove every it in graft.demands { plan.has_kind(tree, it.0, it.1) }
  prove plan.is_plan_for(tree, grown) and structure.are_foreseen(tree, graft.demands, plan)
  plan_is_carried_out(tree, plan, nodes)
}
