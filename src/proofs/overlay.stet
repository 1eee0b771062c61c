// Lemmas about overlays.
part of overlay

pub proof fn requirement_is_met(
  tree: Hierarchy,
  overlay: Overlay,
  node: Size,
  kind: Kind,
  feature: Str,
) {
  require overlay.meets_requirements(tree),
    node < overlay.nodes.size,
    overlay.has_kind(tree, node, kind)
  claim if overlay.nodes[node].arcs.get(feature) is some(value)
      and tree.requirement(kind.id, feature) is some(id) {
    overlay.has_kind(tree, value, Kind { id })
  }
}

pub proof fn every_node_is_any(tree: Hierarchy, overlay: Overlay, node: Size, kind: Kind) {
  about overlay.has_kind(tree, node, kind)
  claim if node < overlay.nodes.size and kind == (Kind { id: hierarchy.any_id }) {
    overlay.has_kind(tree, node, kind)
  }
}
