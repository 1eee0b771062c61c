// Quick tests that spare defaults.stet a pass over the whole description. They only save time, and
// never decide which default wins: each may miss a clash, but none reports a false one.

import ./graft
import ./hierarchy { Hierarchy }
import ./meaning { is_closed }
import ./overlay { Overlay }
import ./structure { Node, root }

// Defaults with no sharing and no constraint are quicker to try one by one than to unify.
pub fn is_worth_unifying(tree: Hierarchy, stated: [Node], defaults: [Node]) -> Bool {
  (structure.has_sharing(defaults) or structure.has_constraint(tree, defaults))
    and not plainly_clash(tree, stated, defaults, Map.of_pairs([(root, root)]))
}

// Whether two nodes plainly can't be merged.
pub fn are_plainly_apart(tree: Hierarchy, nodes: [Node], one: Size, other: Size) -> Bool {
  claim if result { cannot_merge(tree, nodes, one, other) }

  prove every more: List<Node>, image: List<Size> {
    if meaning.allows(tree, nodes, more, image) {
      (Overlay { nodes: more }).has_image(tree, nodes, image)
        and not (Overlay { nodes: more }).has_conflict(tree)
    }
  }

  plainly_clash(tree, nodes, nodes, Map.of_pairs([(one, other)]))
}

// Whether a node plainly clashes with a part, or two values do that the part would join.
pub fn plainly_misfits(tree: Hierarchy, nodes: [Node], node: Size, part: [Node]) -> Bool {
  proved require is_closed(nodes), is_closed(part), node < nodes.size
  claim every overlay: Overlay {
    if result and graft.has_both(tree, overlay, nodes, node, part) { overlay.has_conflict(tree) }
  }

  twins = graft.stored_twins(nodes, node, part)
  var joined = Map<Size, Size>()
  for source, owner in twins {
    invariant are_joined_by(nodes, node, part, joined)

    for feature, value in part[source].arcs {
      invariant are_joined_by(nodes, node, part, joined)

      stored = nodes[owner].arcs.get(feature) else continue
      if stored != twins[value] { joined[stored] = twins[value] }
    }
  }

  plainly_clash(tree, part, nodes, twins) or plainly_clash(tree, nodes, nodes, joined)
}

// `twins` pairs nodes of one structure with nodes of another. This looks for one path that leads
// from a pair to kinds that can't be combined.
fn plainly_clash(
  tree: Hierarchy,
  nodes: [Node],
  others: [Node],
  take twins: Map<Size, Size>,
) -> Bool {
  spec given = old twins
  claim every overlay: Overlay, first: List<Size>, second: List<Size> {
    if result and has_as_one(tree, overlay, nodes, first, others, second, given) {
      overlay.has_conflict(tree)
    }
  }

  for next in 0..nodes.size {
    invariant every overlay: Overlay, first: List<Size>, second: List<Size> {
      if has_as_one(tree, overlay, nodes, first, others, second, given) {
        graft.coincide(twins, second, first)
      }
    }

    if next == twins.size { break }
    node = nodes[twins.key_at(next)]
    twin = others[twins.value_at(next)]
    if not tree.are_compatible(node.kind, twin.kind) { return true }
    for feature, value in node.arcs {
      if not twins.has(value) and twin.arcs.get(feature) is some(twin_value) {
        twins[value] = twin_value
      }
    }
  }

  false
}

// The claims are written in terms of these definitions, which are never compiled.

pub spec fn cannot_merge(tree: Hierarchy, nodes: [Node], one: Size, other: Size) -> Bool {
  every more: List<Node>, image: List<Size> {
    if meaning.allows(tree, nodes, more, image) { image.get(one) != image.get(other) }
  }
}

// The overlay has both structures, and has each pair of twins as one value.
spec fn has_as_one(
  tree: Hierarchy,
  overlay: Overlay,
  nodes: [Node],
  first: [Size],
  others: [Node],
  second: [Size],
  twins: Map<Size, Size>,
) -> Bool {
  overlay.has_image(tree, nodes, first)
    and overlay.has_image(tree, others, second)
    and graft.coincide(twins, second, first)
}

// Whatever has both structures, with the part at `node`, has each pair of nodes as one value.
spec fn are_joined_by(nodes: [Node], node: Size, part: [Node], pairs: Map<Size, Size>) -> Bool {
  every to: List<Node>, first: List<Size>, second: List<Size> {
    if meaning.keeps_arcs(nodes, to, first)
        and meaning.keeps_arcs(part, to, second)
        and first.get(node) == second.get(root) {
      graft.coincide(pairs, first, first)
    }
  }
}
