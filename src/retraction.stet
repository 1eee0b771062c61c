// Takes back one value of a structure.

import ./hierarchy { Hierarchy, Kind, any_id }
import ./meaning { is_complete }
import ./solver { Draft }
import ./structure { Node, Place, root }

// Empties a value, and drops what could only be reached through it. Solving what's left gives the
// value whatever its remaining owners require, and whatever their constraints say.
pub fn take_back(tree: Hierarchy, nodes: [Node], value: Size) -> List<Node> {
  proved require is_complete(tree, nodes), value < nodes.size

  top = Place { node: root, implied: [], kind: Kind { id: any_id } }
  rest = structure.part_at(emptied(nodes, value), top)
  solver.complete(tree, Draft.of(rest)) catch _ { panic("saying less can't cause a clash") }
}

// The nodes keep their numbers, so the root may no longer lead to them all.
fn emptied(take nodes: List<Node>, value: Size) -> List<Node> {
  nodes[value] = Node { kind: Kind { id: any_id } }
  if arcs_to(nodes, value) is [(owner, feature)] { _ = nodes[owner].arcs.swap_remove(feature) }
  nodes
}

// Each feature that leads to a node, with its owner, if the root leads to that.
fn arcs_to(nodes: [Node], goal: Size) -> List<(Size, Text)> {
  var arcs = List<(Size, Text)>(), found = Set<Size>.of([root]), next = 0
  while next < found.size {
    owner = found.key_at(next)
    for feature, value in nodes[owner].arcs {
      if value == goal { arcs.push((owner, feature)) }
      found.add(value)
    }

    next += 1
  }

  arcs
}
