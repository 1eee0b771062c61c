// A description as a graph: a list of nodes, whose first is the root and leads to all the others.
// Paths share a value when they lead to the same node, and may form a cycle.
//
// A feature that a kind requires needn't be stored. If it isn't, it's implied: its value has the
// required kind, and is shared with nothing. That lets a kind require itself, as a person has a
// mother who is a person.

import ./hierarchy { Hierarchy, Kind, any_id }

pub data Node { kind: Kind, arcs: Map<Text, Size> = Map() }

pub const root: Size = 0

// A node would have to be of two kinds, and neither is below the other.
pub data Conflict { node: Size, kind: Kind, demanded: Kind }

// Makes a node at least as specific as `kind`, and passes what that requires on to its features.
pub fn narrow(tree: Hierarchy, edit nodes: List<Node>, node: Size, kind: Kind) fails Conflict {
  if tree.is_a(nodes[node].kind, kind) { return }
  for at, narrowed in consequences(tree, nodes, node, kind) { nodes[at].kind = narrowed }
}

// Works out every new kind before any is stored, so that a conflict changes nothing.
fn consequences(tree: Hierarchy, nodes: [Node], node: Size, kind: Kind) -> Map<Size, Kind>
    fails Conflict {
  var narrowed = Map<Size, Kind>(), demands: List<(Size, Kind)> = [(node, kind)]
  while demands.pop() is some((at, demanded)) {
    current = narrowed.get(at) else nodes[at].kind
    if tree.is_a(current, demanded) { continue }
    if not tree.is_a(demanded, current) { fail Conflict { node: at, kind: current, demanded } }
    for feature, value in nodes[at].arcs {
      if tree.required(demanded.id, feature) is some(id) { demands.push((value, Kind { id })) }
    }

    narrowed[at] = demanded
  }

  narrowed
}

// Returns the node of a feature's value. If the feature was implied or absent, it's stored now.
pub fn value_of(tree: Hierarchy, edit nodes: List<Node>, node: Size, feature: Str) -> Size {
  if nodes[node].arcs.get(feature) is some(value) { return value }
  value = nodes.size
  id = tree.required(nodes[node].kind.id, feature) else any_id
  nodes.push(Node { kind: Kind { id } })
  nodes[node].arcs[feature] = value
  value
}

// Whether `specific` has every path of `general`, with a kind that's at least as narrow, and every
// sharing. What `general` only implies needs no test, since a narrower kind implies it too.
pub fn covers(tree: Hierarchy, general: [Node], take specific: List<Node>) -> Bool {
  // Each node of `general` that has been found, and the one node of `specific` that it stands for.
  var image = Map<Size, Size>.of_pairs([(root, root)])
  for next in 0..general.size {
    node = general[image.key_at(next)]
    twin = image.value_at(next)
    if not tree.is_a(specific[twin].kind, node.kind) { return false }
    for feature, value in node.arcs {
      if not has_feature(tree, specific[twin], feature) { return false }
      twin_value = value_of(tree, edit specific, twin, feature)
      if image.get_or_insert(value, twin_value) != twin_value { return false }
    }
  }

  true
}

fn has_feature(tree: Hierarchy, node: Node, feature: Str) -> Bool {
  node.arcs.has(feature) or tree.required(node.kind.id, feature) is not none
}

// Where a path ends: the last stored node on it, and the implied features that follow. Two paths
// share a value just when they end at equal places.
pub data Place { node: Size, implied: List<Text>, kind: Kind }

pub fn locate(tree: Hierarchy, nodes: [Node], path: [Str]) -> Place? {
  var place = Place { node: root, implied: [], kind: nodes[root].kind }
  for feature in path {
    if place.implied.is_empty() and nodes[place.node].arcs.get(feature) is some(value) {
      place.node = value
      place.kind = nodes[value].kind
    } else {
      place.kind = Kind { id: try tree.required(place.kind.id, feature) }
      place.implied.push(feature)
    }
  }

  place
}

// Copies out all that can be reached from a place, as a structure of its own.
pub fn part_at(nodes: [Node], place: Place) -> List<Node> {
  if not place.implied.is_empty() { return [Node { kind: place.kind }] }

  // A node's position in `found` is its number in the part.
  var found = Map<Size, Bool>.of_pairs([(place.node, true)]), part = List<Node>()
  while part.size < found.size {
    var node = copy nodes[found.key_at(part.size)]
    for _, edit value in node.arcs { value = found.position_or_insert(value, true) }
    part.push(node)
  }

  part
}

// Returns the features that lead from the root to a node by the shortest way.
pub fn path_to(nodes: [Node], goal: Size) -> List<Text> {
  // Each node that has been found, with the node and the feature that it was found from.
  var found = Map<Size, (Size, Text)>.of_pairs([(root, (root, ""))])
  for next in 0..nodes.size {
    if found.has(goal) { break }
    node = found.key_at(next)
    for (feature, value) in sorted_arcs(nodes[node]) {
      if not found.has(value) { found[value] = (node, feature) }
    }
  }

  var path = List<Text>(), at = goal
  while at != root {
    (from, feature) = found[at]
    path.push(feature)
    at = from
  }

  path.reversed()
}

// Whatever a user can see goes by this order, so that it doesn't depend on how a node was built.
pub fn sorted_arcs(node: Node) -> List<(Text, Size)> {
  node.arcs.map((feature, value) => (feature, value)).sorted()
}
