// Unifies a node of a large structure with a small one, in place. That's much quicker than solving
// all of it, but can't merge two of its nodes.

import ./hierarchy { Hierarchy, Kind, any_id }
import ./structure { Node, root }

pub type Outcome = fits | clashes | needs_merging

// `twins` has the node that each node of the part stands for. `demands` has the kinds that they're
// still to be given, and `saved` has the arcs of each node before it was given any more.
type Graft {
  twins: Map<Size, Size>,
  demands: List<(Size, Kind)> = [],
  saved: Map<Size, Map<Text, Size>> = Map(),
}

// Gives a node everything in `part` if that fits, and otherwise changes nothing.
pub fn add_part(tree: Hierarchy, edit nodes: List<Node>, node: Size, part: [Node]) -> Outcome {
  size = nodes.size
  var graft = Graft { twins: stored_twins(nodes, node, part) }
  if not graft.add_arcs(tree, edit nodes, part) {
    graft.undo(edit nodes, size)
    return :needs_merging
  }

  structure.narrow_all(tree, edit nodes, graft.demands) catch _ {
    graft.undo(edit nodes, size)
    return :clashes
  }

  :fits
}

// Finding these first means that no node is made for a value that one of its paths already has.
fn stored_twins(nodes: [Node], node: Size, part: [Node]) -> Map<Size, Size> {
  var twins = Map<Size, Size>.of_pairs([(root, node)]), next = 0
  while next < twins.size {
    twin = nodes[twins.value_at(next)]
    for feature, value in part[twins.key_at(next)].arcs {
      if not twins.has(value) and twin.arcs.get(feature) is some(twin_value) {
        twins[value] = twin_value
      }
    }

    next += 1
  }

  twins
}

// Returns false if a node of the part would have two twins.
fn Graft.add_arcs(edit self, tree: Hierarchy, edit nodes: List<Node>, part: [Node]) -> Bool {
  for next in 0..part.size {
    source = part[@twins.key_at(next)]
    twin = @twins.value_at(next)
    @demands.push((twin, source.kind))
    for feature, value in source.arcs {
      if not @add_arc(tree, edit nodes, twin, feature, value) { return false }
    }
  }

  true
}

// Has a node's feature lead to the twin of `value`, which is made if there's none yet.
fn Graft.add_arc(
  edit self,
  tree: Hierarchy,
  edit nodes: List<Node>,
  node: Size,
  feature: Str,
  value: Size,
) -> Bool {
  if nodes[node].arcs.get(feature) is some(stored) {
    return @twins.get_or_insert(value, stored) == stored
  }

  if not @twins.has(value) {
    @twins[value] = nodes.size
    nodes.push(Node { kind: Kind { id: any_id } })
  }

  twin = @twins[value]
  if not @saved.has(node) { @saved[node] = nodes[node].arcs }
  nodes[node].arcs[feature] = twin
  if tree.required(nodes[node].kind.id, feature) is some(id) { @demands.push((twin, Kind { id })) }
  true
}

fn Graft.undo(self, edit nodes: List<Node>, size: Size) {
  for node, arcs in @saved { nodes[node].arcs = arcs }
  nodes.truncate(size)
}
