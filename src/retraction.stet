// Takes back one value of a structure.

part proofs/retraction

import ./hierarchy { Hierarchy, Kind, any_id }
import ./meaning {
  Route, embeds, follow, is_closed, is_complete, is_embedding, keeps_path, visits, walk,
}
import ./solver { Draft }
import ./structure { Node, root }

// Empties a value, and drops what could only be reached through it. Solving what's left gives the
// value whatever its remaining owners require, and whatever their constraints say.
pub fn take_back(tree: Hierarchy, nodes: [Node], value: Size) -> List<Node> {
  proved require is_complete(tree, nodes), value < nodes.size
  claim is_complete(tree, result) and embeds(tree, result, nodes)
  claim keeps_other_paths(tree, nodes, value, result)
  claim every to: List<Node> {
    if is_complete(tree, to) and has_other_values(tree, nodes, value, to) {
      embeds(tree, result, to)
    }
  }

  cut = emptied(nodes, value)
  rest = structure.part_from(cut, root)
  proof rest_is_all_but_value(tree, nodes, value, cut, rest)
  solver.complete(tree, Draft.of(rest)) catch _ {
    prove false  // So the call never gets here.
    panic("saying less can't cause a clash")
  }
}

// The nodes keep their numbers, so the root may no longer lead to them all.
fn emptied(take nodes: List<Node>, value: Size) -> List<Node> {
  claim is_emptied(old nodes, value, result)

  nodes[value] = Node { kind: Kind { id: any_id } }
  if arcs_to(nodes, value) is [(owner, feature)] { _ = nodes[owner].arcs.swap_remove(feature) }
  nodes
}

// Each feature that leads to a node, with its owner, if the root leads to that.
fn arcs_to(nodes: [Node], goal: Size) -> List<(Size, Text)> {
  claim every arc in result { arc.0 < nodes.size and nodes[arc.0].arcs.get(arc.1) == goal }

  var arcs = List<(Size, Text)>(), found = Set<Size>.of([root]), next = 0
  while next < found.size {
    owner = found.key_at(next)
    for feature, value in nodes[owner].arcs {
      if value == goal { arcs.push((owner, feature)) }
      found.add(value)
    }

    next += 1
  }

  arcs
}

// The claims are written in terms of these definitions, which are never compiled.

// `to` has each path that never reaches the value, with its kind and its sharings with other such
// paths, whether it's stored or only implied.
pub spec fn keeps_other_paths(tree: Hierarchy, nodes: [Node], value: Size, to: [Node]) -> Bool {
  opaque

  every one: Route, other: Route {
    if not visits(nodes, one.path, value) and not visits(nodes, other.path, value) {
      keeps_path(tree, nodes, to, one.path, other.path)
    }
  }
}

// `to` has the kind and the arcs of each node that some path leads to without reaching the value.
pub spec fn has_other_values(tree: Hierarchy, nodes: [Node], value: Size, to: [Node]) -> Bool {
  opaque

  any image: List<Size> { maps_other_values(tree, nodes, value, to, image) }
}

spec fn maps_other_values(
  tree: Hierarchy,
  nodes: [Node],
  value: Size,
  to: [Node],
  image: [Size],
) -> Bool {
  image.size == nodes.size
    and image.get(root) == root
    and (every it in image { it < to.size })
    and every at in 0..nodes.size {
      if is_outside(nodes, value, at) {
        tree.is_within(to[image[at]].kind, nodes[at].kind)
          and meaning.carries(nodes[at].arcs, to[image[at]].arcs, image)
      }
    }
}

spec fn is_outside(nodes: [Node], value: Size, at: Int) -> Bool {
  opaque

  any route: Route {
    walk(nodes, root, route.path) is some(end)
      and end == at
      and not visits(nodes, route.path, value)
  }
}
