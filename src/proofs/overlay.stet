// Lemmas about overlays.
part of overlay

pub proof fn requirement_is_met(
  tree: Hierarchy,
  overlay: Overlay,
  node: Size,
  kind: Kind,
  feature: Str,
) {
  require overlay.meets_requirements(tree),
    node < overlay.nodes.size,
    overlay.has_kind(tree, node, kind)
  claim if overlay.nodes[node].arcs.get(feature) is some(value)
      and tree.requirement(kind.id, feature) is some(id) {
    overlay.has_kind(tree, value, Kind { id })
  }
}

pub proof fn every_node_is_any(tree: Hierarchy, overlay: Overlay, node: Size, kind: Kind) {
  about overlay.has_kind(tree, node, kind)
  claim if node < overlay.nodes.size and kind == (Kind { id: hierarchy.any_id }) {
    overlay.has_kind(tree, node, kind)
  }
}

// A valid structure is an overlay with no extra kinds.
pub proof fn structure_is_overlay(tree: Hierarchy, overlay: Overlay) {
  require meaning.is_valid(tree, overlay.nodes), overlay.extra.is_empty()
  claim overlay.meets_requirements(tree)
  claim every node: Size, kind: Kind {
    overlay.has_kind(tree, node, kind)
      == (node < overlay.nodes.size and tree.is_within(overlay.nodes[node].kind, kind))
  }

  prove every owner: Size, kind: Kind {
    if owner < overlay.nodes.size and overlay.has_kind(tree, owner, kind) {
      every feature, value in overlay.nodes[owner].arcs {
        if tree.requirement(kind.id, feature) is some(id) {
          overlay.has_kind(tree, value, Kind { id })
        }
      }
    }
  } by {
    prove every feature, value in overlay.nodes[owner].arcs {
      if tree.requirement(kind.id, feature) is some(id) {
        overlay.has_kind(tree, value, Kind { id })
      }
    } by {
      hierarchy.requirements_are_inherited(tree, overlay.nodes[owner].kind, kind, feature)
    }
  }
}
