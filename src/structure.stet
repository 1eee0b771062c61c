// A description as a graph: a list of nodes, whose first is the root. Paths share a value when they
// lead to the same node, and may form a cycle.
//
// A feature that a kind requires needn't be stored. If it isn't, it's implied: its value has the
// required kind, and is shared with nothing. That lets a kind require itself, as a person has a
// mother who is a person.

import ./hierarchy { Hierarchy, Kind }

pub data Node { kind: Kind, arcs: Map<Text, Size> = Map() }

pub const root: Size = 0

// A node would have to be of two kinds, and neither is below the other.
pub data Conflict { node: Size, kind: Kind, demanded: Kind }

// Makes a node at least as specific as `kind`, and passes what that requires on to its features.
pub fn narrow(tree: Hierarchy, edit nodes: List<Node>, node: Size, kind: Kind) fails Conflict {
  if tree.is_a(nodes[node].kind, kind) { return }
  for at, narrowed in consequences(tree, nodes, node, kind) { nodes[at].kind = narrowed }
}

// Works out every new kind before any is stored, so that a conflict changes nothing.
fn consequences(tree: Hierarchy, nodes: [Node], node: Size, kind: Kind) -> Map<Size, Kind>
    fails Conflict {
  var narrowed = Map<Size, Kind>(), demands: List<(Size, Kind)> = [(node, kind)]
  while demands.pop() is some((at, demanded)) {
    current = narrowed.get(at) else nodes[at].kind
    if tree.is_a(current, demanded) { continue }
    if not tree.is_a(demanded, current) { fail Conflict { node: at, kind: current, demanded } }
    for feature, value in nodes[at].arcs {
      if tree.required(demanded.id, feature) is some(id) { demands.push((value, Kind { id })) }
    }

    narrowed[at] = demanded
  }

  narrowed
}

// Where a path ends: the last stored node on it, and the implied features that follow. Two paths
// share a value just when they end at equal places.
pub data Place { node: Size, implied: List<Text>, kind: Kind }

pub fn locate(tree: Hierarchy, nodes: [Node], path: [Str]) -> Place? {
  var place = Place { node: root, implied: [], kind: nodes[root].kind }
  for feature in path {
    if place.implied.is_empty() and nodes[place.node].arcs.get(feature) is some(value) {
      place.node = value
      place.kind = nodes[value].kind
    } else {
      place.kind = Kind { id: try tree.required(place.kind.id, feature) }
      place.implied.push(feature)
    }
  }

  place
}

// Copies out all that can be reached from a place, as a structure of its own.
pub fn part_at(nodes: [Node], place: Place) -> List<Node> {
  if not place.implied.is_empty() { return [Node { kind: place.kind }] }

  // A node's position in `found` is its number in the part.
  var found = Map<Size, Bool>.of_pairs([(place.node, true)]), part = List<Node>()
  while part.size < found.size {
    var node = copy nodes[found.key_at(part.size)]
    for _, edit value in node.arcs { value = found.position_or_insert(value, true) }
    part.push(node)
  }

  part
}

// Returns the features that lead from the root to a node by the shortest way.
pub fn path_to(nodes: [Node], goal: Size) -> List<Text> {
  // Each node that has been found, with the node and the feature that it was found from.
  var found = Map<Size, (Size, Text)>.of_pairs([(root, (root, ""))])
  for next in 0..nodes.size {
    if found.has(goal) { break }
    node = found.key_at(next)
    for (feature, value) in sorted_arcs(nodes[node]) {
      if not found.has(value) { found[value] = (node, feature) }
    }
  }

  var path = List<Text>(), at = goal
  while at != root {
    (from, feature) = found[at]
    path.push(feature)
    at = from
  }

  path.reversed()
}

// Whatever a user can see goes by this order, so that it doesn't depend on how a node was built.
pub fn sorted_arcs(node: Node) -> List<(Text, Size)> {
  node.arcs.map((feature, value) => (feature, value)).sorted()
}
