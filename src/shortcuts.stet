// Quick tests that spare defaults.stet a pass over the whole description. They only save time, and
// never decide which default wins: each may miss a clash, but none reports a false one.

import ./graft
import ./hierarchy { Hierarchy }
import ./meaning { is_closed }
import ./overlay { Overlay }
import ./structure { Node, root }

// Defaults with no sharing and no constraint are quicker to try one by one than to unify.
pub fn is_worth_unifying(tree: Hierarchy, stated: [Node], defaults: [Node]) -> Bool {
  (structure.has_sharing(defaults) or structure.has_constraint(tree, defaults))
    and not plainly_clash(tree, stated, root, defaults, root)
}

// Whether two nodes plainly can't be merged.
pub fn are_plainly_apart(tree: Hierarchy, nodes: [Node], one: Size, other: Size) -> Bool {
  claim if result { cannot_merge(tree, nodes, one, other) }

  prove every more: List<Node>, image: List<Size> {
    if meaning.allows(tree, nodes, more, image) {
      (Overlay { nodes: more }).has_image(tree, nodes, image)
        and not (Overlay { nodes: more }).has_conflict(tree)
    }
  }

  plainly_clash(tree, nodes, one, nodes, other)
}

// Whether one path leads from two nodes to kinds that can't be combined.
fn plainly_clash(tree: Hierarchy, nodes: [Node], node: Size, others: [Node], other: Size) -> Bool {
  var twins = Map<Size, Size>.of_pairs([(node, other)])
  not graft.pair_up(tree, nodes, others, edit twins)
}

// Whether a node plainly clashes with a part, or two values do that the part would join.
pub fn plainly_misfits(tree: Hierarchy, nodes: [Node], node: Size, part: [Node]) -> Bool {
  proved require is_closed(nodes), is_closed(part), node < nodes.size
  claim every overlay: Overlay {
    if result and graft.has_both(tree, overlay, nodes, node, part) { overlay.has_conflict(tree) }
  }

  twins = graft.stored_twins(tree, nodes, node, part) else return true
  var joined = Map<Size, Size>()
  for source, owner in twins {
    invariant are_joined_by(nodes, node, part, joined)

    for feature, value in part[source].arcs {
      stored = nodes[owner].arcs.get(feature) else continue
      if stored != twins[value] { joined[stored] = twins[value] }
    }
  }

  not graft.pair_up(tree, nodes, nodes, edit joined)
}

// The claims are written in terms of these definitions, which are never compiled.

pub spec fn cannot_merge(tree: Hierarchy, nodes: [Node], one: Size, other: Size) -> Bool {
  every more: List<Node>, image: List<Size> {
    if meaning.allows(tree, nodes, more, image) { image.get(one) != image.get(other) }
  }
}

// Whatever has both structures, with the part at `node`, has each pair of nodes as one value.
spec fn are_joined_by(nodes: [Node], node: Size, part: [Node], pairs: Map<Size, Size>) -> Bool {
  every to: List<Node>, first: List<Size>, second: List<Size> {
    if meaning.keeps_arcs(nodes, to, first)
        and meaning.keeps_arcs(part, to, second)
        and first.get(node) == second.get(root) {
      graft.coincide(pairs, first, first)
    }
  }
}
