// Lemmas about overlays.
part of overlay

pub proof fn requirement_is_met(
  tree: Hierarchy,
  overlay: Overlay,
  node: Size,
  kind: Kind,
  feature: Str,
) {
  require overlay.meets_requirements(tree),
    node < overlay.nodes.size,
    overlay.has_kind(tree, node, kind)
  claim if overlay.nodes[node].arcs.get(feature) is some(value)
      and tree.requirement(kind.id, feature) is some(id) {
    overlay.has_kind(tree, value, Kind { id })
  }
}

pub proof fn every_node_is_any(tree: Hierarchy, overlay: Overlay, node: Size, kind: Kind) {
  about overlay.has_kind(tree, node, kind)
  claim if node < overlay.nodes.size and kind == (Kind { id: hierarchy.any_id }) {
    overlay.has_kind(tree, node, kind)
  }
}

// A valid structure is an overlay with no extra kinds.
pub proof fn structure_is_overlay(tree: Hierarchy, overlay: Overlay) {
  require meaning.is_complete(tree, overlay.nodes), overlay.extra.is_empty()
  claim overlay.is_lawful(tree) and not overlay.has_conflict(tree)
  claim every node: Size, kind: Kind {
    overlay.has_kind(tree, node, kind)
      == (node < overlay.nodes.size and tree.is_within(overlay.nodes[node].kind, kind))
  }

  structure_obeys(tree, overlay)
  prove every owner: Size, kind: Kind {
    if owner < overlay.nodes.size and overlay.has_kind(tree, owner, kind) {
      every feature, value in overlay.nodes[owner].arcs {
        if tree.requirement(kind.id, feature) is some(id) {
          overlay.has_kind(tree, value, Kind { id })
        }
      }
    }
  } by {
    prove every feature, value in overlay.nodes[owner].arcs {
      if tree.requirement(kind.id, feature) is some(id) {
        overlay.has_kind(tree, value, Kind { id })
      }
    } by {
      hierarchy.requirements_are_inherited(tree, overlay.nodes[owner].kind, kind, feature)
    }
  }
}

pub proof fn structure_obeys(tree: Hierarchy, overlay: Overlay) {
  require meaning.obeys_constraints(tree, overlay.nodes), overlay.extra.is_empty()
  claim overlay.obeys_constraints(tree)

  prove every node: Size, id: Size {
    if not tree.pattern_of(id).is_empty() and overlay.has_kind(tree, node, Kind { id }) {
      overlay.has_pattern(tree, node, tree.pattern_of(id))
    }
  }
}

pub proof fn stored_pattern_is_in_overlay(tree: Hierarchy, overlay: Overlay, node: Size, id: Size) {
  require meaning.obeys_constraints(tree, overlay.nodes)
  claim if node < overlay.nodes.size and tree.brings(overlay.nodes[node].kind, id) {
    overlay.has_pattern(tree, node, tree.pattern_of(id))
  }

  if not (node < overlay.nodes.size and tree.brings(overlay.nodes[node].kind, id)) { return }
}

pub proof fn pattern_goes_into_overlay(
  tree: Hierarchy,
  pattern: [Node],
  from: [Node],
  overlay: Overlay,
  image: [Size],
  node: Size,
) {
  require overlay.has_image(tree, from, image), node < image.size
  claim if meaning.embeds_at(tree, pattern, from, node) {
    overlay.has_pattern(tree, image[node], pattern)
  }

  prove every inner: List<Size> {
    if meaning.is_embedding_at(tree, pattern, from, inner, node) {
      overlay.has_pattern(tree, image[node], pattern)
    }
  } by {
    prove overlay.has_image(tree, pattern, inner.map(at => image[at]))
  }
}

pub proof fn requirement_is_foreseen(
  tree: Hierarchy,
  plan: Overlay,
  node: Size,
  kind: Kind,
  feature: Str,
) {
  require plan.obeys_constraints(tree), node < plan.nodes.size, plan.foresees(tree, node, kind)
  claim if plan.nodes[node].arcs.get(feature) is some(value)
      and tree.requirement(kind.id, feature) is some(id) {
    plan.foresees(tree, value, Kind { id })
  }

  value = plan.nodes[node].arcs.get(feature) else return
  required = tree.requirement(kind.id, feature) else return
  hierarchy.constrained_requirement_is_stored(tree, kind, feature)
  prove every id: Size {
    if tree.brings(kind, id) and tree.stores_requirement(id, feature, required) {
      plan.has_kind(tree, value, Kind { id: required })
    }
  } by {
    prove plan.has_pattern(tree, node, tree.pattern_of(id))
  }
}

pub proof fn plain_kind_is_foreseen(tree: Hierarchy, plan: Overlay, node: Size, kind: Kind) {
  about plan.foresees(tree, node, kind)
  claim if tree.pattern_of(kind.id).is_empty() or plan.has_kind(tree, node, kind) {
    plan.foresees(tree, node, kind)
  }
}

// Nodes that have been given all the kinds in their plan obey their constraints.
pub proof fn plan_is_carried_out(tree: Hierarchy, plan: Overlay, nodes: [Node]) {
  require plan.is_plan_for(tree, nodes), meaning.only_narrowed(tree, plan.nodes, nodes)
  require every it in plan.extra { it.0 < nodes.size and tree.is_within(nodes[it.0].kind, it.1) }
  claim meaning.obeys_constraints(tree, nodes)

  prove every at: Size, id: Size {
    if at < nodes.size and tree.brings(nodes[at].kind, id) {
      meaning.embeds_at(tree, tree.pattern_of(id), nodes, at)
    }
  } by {
    prove plan.has_pattern(tree, at, tree.pattern_of(id))
    prove every image: List<Size> {
      if plan.has_image(tree, tree.pattern_of(id), image) and image.get(root) == at {
        meaning.is_embedding_at(tree, tree.pattern_of(id), nodes, image, at)
      }
    }
  }
}
