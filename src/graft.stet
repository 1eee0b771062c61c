// Unifies a node of a large structure with a small one, in place. That's much quicker than solving
// all of it, but can't merge two of its nodes.

part proofs/graft

import ./hierarchy { Hierarchy, Kind, any_id }
import ./meaning { is_closed, is_complete, obeys_constraints, only_grew }
import ./overlay {
  Overlay, pattern_goes_into_overlay, plan_is_carried_out, requirement_is_met,
  stored_pattern_is_in_overlay,
}
import ./structure { Node, has_demands, is_valid_but_for, root }

pub type Outcome = fits | clashes | needs_merging

// `twins` has the node that each node of the part stands for. `demands` has the kinds that they're
// still to be given, and `saved` has the arcs of each node before it was given any more.
type Graft {
  twins: Map<Size, Size>,
  demands: List<(Size, Kind)> = [],
  saved: Map<Size, Map<Text, Size>> = Map(),
}

// Gives a node everything in `part` if that fits, and otherwise changes nothing.
pub fn add_part(tree: Hierarchy, edit nodes: List<Node>, node: Size, part: [Node]) -> Outcome {
  spec start = old nodes
  proved require is_complete(tree, nodes), is_complete(tree, part), node < nodes.size
  claim if result == :fits {
    is_complete(tree, nodes)
      and only_grew(tree, start, nodes)
      and tree.is_within(nodes[node].kind, part[root].kind)
  } else {
    identical(nodes, start)
  }

  // What it adds follows from the two structures, and so does a clash.
  claim every overlay: Overlay {
    if has_both(tree, overlay, start, node, part) {
      (if result == :fits { overlay.has_at(tree, root, nodes) })
        and if result == :clashes { overlay.has_conflict(tree) }
    }
  }

  size = nodes.size
  twins = stored_twins(tree, nodes, node, part) else return :clashes
  var graft = Graft { twins }
  if not graft.add_arcs(tree, edit nodes, part) {
    graft.undo(edit nodes, size)
    return :needs_merging
  }

  spec grown = nodes
  prove every overlay: Overlay {
    if has_both(tree, overlay, start, node, part) {
      any image: List<Size> { graft.maps_into(tree, overlay, grown, image) }
    }
  }

  structure.narrow_all(tree, edit nodes, graft.demands) catch _ {
    graft.undo(edit nodes, size)
    return :clashes
  }

  proof narrowing_obeys(tree, graft, part, grown, nodes)
  :fits
}

// Finding these first means that no node is made for a value that one of its paths already has.
// Returns none if two twins' kinds can't be combined.
pub fn stored_twins(tree: Hierarchy, nodes: [Node], node: Size, part: [Node]) -> Map<Size, Size>? {
  proved require is_closed(nodes), is_closed(part), node < nodes.size
  claim if result is some(twins) { are_twins(nodes, node, part, twins) }
  claim every overlay: Overlay {
    if result is none and has_both(tree, overlay, nodes, node, part) { overlay.has_conflict(tree) }
  }

  var twins = Map<Size, Size>.of_pairs([(root, node)])
  if pair_up(tree, part, nodes, edit twins) { twins } else { none }
}

// `twins` pairs nodes of one structure with nodes of another. This goes on from each pair by the
// features that both have, and pairs their values too. It stops and returns false as soon as a
// pair's kinds can't be combined.
pub fn pair_up(
  tree: Hierarchy,
  nodes: [Node],
  others: [Node],
  edit twins: Map<Size, Size>,
) -> Bool {
  spec given = old twins
  claim twins_follow(nodes, others, given, twins)
  claim every overlay: Overlay, first: List<Size>, second: List<Size> {
    if not result and has_as_one(tree, overlay, nodes, first, others, second, given) {
      overlay.has_conflict(tree)
    }
  }

  var next = 0
  while next < twins.size {
    invariant twins_follow(nodes, others, given, twins)

    spec pair = (twins.key_at(next), twins.value_at(next))
    node = nodes[twins.key_at(next)]
    twin = others[twins.value_at(next)]
    if not tree.are_compatible(node.kind, twin.kind) { return false }
    for feature, value in node.arcs {
      invariant twins_follow(nodes, others, given, twins) and twins.get(pair.0) == pair.1

      if not twins.has(value) and twin.arcs.get(feature) is some(twin_value) {
        twins[value] = twin_value
      }
    }

    next += 1
  }

  true
}

// Returns false if a node of the part would have two twins.
fn Graft.add_arcs(edit self, tree: Hierarchy, edit nodes: List<Node>, part: [Node]) -> Bool {
  proved require @is_sound(tree, nodes, part)
  claim @follows(tree, nodes, part, old self, old nodes)
  claim if result {
    every source in 0..part.size { @has_added(nodes, part, source) }
  }

  for next in 0..part.size {
    invariant @follows(tree, nodes, part, old self, old nodes)
    invariant next <= @twins.size
      and every i in 0..next { @has_added(nodes, part, @twins.keys()[i]) }

    source = @twins.key_at(next)
    if not @add_node(tree, edit nodes, part, source) { return false }
  }

  proof pigeonhole_in_range(@twins.keys(), source => source, 0, part.size)

  true
}

fn Graft.add_node(
  edit self,
  tree: Hierarchy,
  edit nodes: List<Node>,
  part: [Node],
  source: Size,
) -> Bool {
  proved require @is_sound(tree, nodes, part), @twins.has(source)
  claim @follows(tree, nodes, part, old self, old nodes)
  claim if result { @has_added(nodes, part, source) }

  @demands.push((@twins[source], part[source].kind))
  proof demanding_a_kind(tree, nodes, part, old self, source, self)
  arcs = part[source].arcs
  for feature, _ in arcs {
    invariant @follows(tree, nodes, part, old self, old nodes)
    invariant @twins.get(source) is some(twin) and @demands.has((twin, part[source].kind))
    invariant every name, _ in arcs { _rest.has(name) or @has_arc(nodes, part, source, name) }

    if not @add_arc(tree, edit nodes, part, source, feature) { return false }
  }

  true
}

// Has a feature of a node's twin lead to the twin of its value, which is made if there's none yet.
fn Graft.add_arc(
  edit self,
  tree: Hierarchy,
  edit nodes: List<Node>,
  part: [Node],
  source: Size,
  feature: Str,
) -> Bool {
  proved require @is_sound(tree, nodes, part), @twins.has(source), part[source].arcs.has(feature)
  claim @follows(tree, nodes, part, old self, old nodes)
  claim if result { @has_arc(nodes, part, source, feature) }

  node = @twins[source]
  value = part[source].arcs[feature]
  if nodes[node].arcs.get(feature) is some(stored) {
    return @twins.get_or_insert(value, stored) == stored
  }

  if not @twins.has(value) {
    @twins[value] = nodes.size
    nodes.push(Node { kind: Kind { id: any_id } })
  }

  twin = @twins[value]
  if not @saved.has(node) { @saved[node] = nodes[node].arcs }
  nodes[node].arcs[feature] = twin
  if tree.required(nodes[node].kind.id, feature) is some(id) { @demands.push((twin, Kind { id })) }
  proof meaning.implied_is_unconstrained(tree, old nodes, node, feature)
  proof meaning.growing_obeys(tree, old nodes, nodes)
  proof adding_an_arc(tree, part, old self, old nodes, source, feature, self, nodes)
  true
}

fn Graft.undo(self, edit nodes: List<Node>, size: Size) {
  claim every start: List<Node> {
    if start.size == size and @can_restore(old nodes, start) { identical(nodes, start) }
  }

  for node, arcs in @saved {
    invariant nodes.size == (old nodes).size and every at in 0..nodes.size {
      nodes[at].kind == (old nodes)[at].kind
        and identical(
          nodes[at].arcs,
          if _rest.has(at) { (old nodes)[at].arcs } else { @arcs_before(old nodes, at) },
        )
    }

    nodes[node].arcs = arcs
  }

  nodes.truncate(size)
}

// The overlay has the structure, and has the part at the place of one of its nodes.
pub spec fn has_both(
  tree: Hierarchy,
  overlay: Overlay,
  nodes: [Node],
  node: Size,
  part: [Node],
) -> Bool {
  any first: List<Size>, second: List<Size> {
    overlay.allows(tree, nodes, first)
      and overlay.allows(tree, part, second)
      and first.get(root) == root
      and first.get(node) == second.get(root)
  }
}
