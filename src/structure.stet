// A description as a graph: a list of nodes, whose first is the root and leads to all the others.
// Paths share a value when they lead to the same node, and may form a cycle.
//
// A feature that a kind requires needn't be stored. If it isn't, it's implied: its value has the
// required kind, and is shared with nothing. That lets a kind require itself, as a person has a
// mother who is a person. Whatever a constraint says is always stored, so no implied value has one.

part proofs/covers, proofs/structure

import json { Json }
import ./hierarchy { Hierarchy, Kind, any_id }
import ./meaning {
  End, Route, allows, embeds, follow, is_closed, is_complete, obeys_constraints, is_spelled_out,
  is_valid, only_grew, only_narrowed, subsumes, walk,
}
import ./overlay { Overlay, requirement_is_foreseen, requirement_is_met }

pub data Node is Json { kind: Kind, arcs: Map<Text, Size> = Map() }

pub const root: Size = 0

// A node would have to be of two kinds, and neither is below the other.
pub data Conflict { node: Size, kind: Kind, demanded: Kind }

pub spec fn Conflict.is_in(self, tree: Hierarchy, overlay: Overlay, image: [Size]) -> Bool {
  @node < image.size and overlay.conflicts(tree, image[@node], @kind, @demanded)
}

// Makes a node at least as specific as `kind`, and passes what that requires on to its features.
pub fn narrow(tree: Hierarchy, edit nodes: List<Node>, node: Size, kind: Kind) fails Conflict {
  require node < nodes.size
  proved require is_valid(tree, nodes)

  claim if fails { identical(nodes, old nodes) }
  claim if succeeds { tree.is_within(nodes[node].kind, kind) }
  claim only_narrowed(tree, old nodes, nodes)
  claim is_valid(tree, nodes)

  // It neither fails nor narrows more than it has to.
  claim every to: List<Node>, image: List<Size> {
    if allows(tree, old nodes, to, image) and tree.is_within(to[image[node]].kind, kind) {
      succeeds and allows(tree, nodes, to, image)
    }
  }

  // Each new kind follows from the given one, and so do both kinds of a conflict.
  claim every overlay: Overlay, image: List<Size> {
    if overlay.allows(tree, old nodes, image) and overlay.has_kind(tree, image[node], kind) {
      overlay.allows(tree, nodes, image)
        and if fails conflict { conflict.is_in(tree, overlay, image) }
    }
  }

  claim every plan: Overlay {
    if plan.is_plan_for(tree, old nodes) and plan.foresees(tree, node, kind) {
      plan.is_plan_for(tree, nodes)
    }
  }

  if tree.is_a(nodes[node].kind, kind) { return }
  narrow_all(tree, edit nodes, [(node, kind)])
}

// The same for several nodes at once. If any of them has a conflict, none changes.
pub fn narrow_all(tree: Hierarchy, edit nodes: List<Node>, take demands: List<(Size, Kind)>)
    fails Conflict {
  spec wanted = old demands
  proved require is_valid_but_for(tree, nodes, demands)

  claim if fails { identical(nodes, old nodes) }
  claim only_narrowed(tree, old nodes, nodes)
  claim if succeeds {
    is_valid(tree, nodes) and every it in wanted { tree.is_within(nodes[it.0].kind, it.1) }
  }

  claim every to: List<Node>, image: List<Size> {
    if allows(tree, old nodes, to, image) and are_met(tree, wanted, to, image) {
      succeeds and allows(tree, nodes, to, image)
    }
  }

  claim every overlay: Overlay, image: List<Size> {
    if overlay.allows(tree, old nodes, image) and has_demands(tree, wanted, overlay, image) {
      overlay.allows(tree, nodes, image)
        and if fails conflict { conflict.is_in(tree, overlay, image) }
    }
  }

  claim every plan: Overlay {
    if plan.is_plan_for(tree, old nodes) and are_foreseen(tree, wanted, plan) {
      plan.is_plan_for(tree, nodes)
    }
  }

  narrowed = consequences(tree, nodes, demands)
  for at, new_kind in narrowed {
    invariant nodes.size == (old nodes).size
    invariant every i in 0..nodes.size {
      identical(nodes[i].arcs, (old nodes)[i].arcs)
        and nodes[i].kind
          == if _rest.has(i) { (old nodes)[i].kind } else { kind_after(old nodes, narrowed, i) }
    }

    nodes[at].kind = new_kind
  }
}

// Works out every new kind before any is stored, so that a conflict changes nothing.
fn consequences(tree: Hierarchy, nodes: [Node], take demands: List<(Size, Kind)>) -> Map<Size, Kind>
    fails Conflict {
  spec wanted = old demands
  proved require is_valid_but_for(tree, nodes, demands)

  claim if succeeds {
    are_due(tree, nodes, result, [], wanted)
      and requirements_are_due(tree, nodes, result, [])
      and every at in 0..nodes.size {
        tree.is_within(kind_after(nodes, result, at), nodes[at].kind)
      }
  }

  claim every to: List<Node>, image: List<Size> {
    if allows(tree, nodes, to, image) and are_met(tree, wanted, to, image) {
      succeeds
        and every at in 0..nodes.size { is_met(tree, at, kind_after(nodes, result, at), to, image) }
    }
  }

  claim every overlay: Overlay, image: List<Size> {
    if overlay.allows(tree, nodes, image) and has_demands(tree, wanted, overlay, image) {
      (if succeeds { has_new_kinds(tree, nodes, result, overlay, image) })
        and if fails conflict { conflict.is_in(tree, overlay, image) }
    }
  }

  claim every plan: Overlay {
    if succeeds and plan.is_plan_for(tree, nodes) and are_foreseen(tree, wanted, plan) {
      foresees_new_kinds(tree, nodes, result, plan)
    }
  }

  var narrowed = Map<Size, Kind>()
  while demands.pop() is some((at, demanded)) {
    invariant every demand in demands { demand.0 < nodes.size }
    invariant are_due(tree, nodes, narrowed, demands, wanted)
    invariant requirements_are_due(tree, nodes, narrowed, demands)
    invariant every i in 0..nodes.size {
      tree.is_within(kind_after(nodes, narrowed, i), nodes[i].kind)
    }

    invariant every to: List<Node>, image: List<Size> {
      if allows(tree, nodes, to, image) and are_met(tree, wanted, to, image) {
        are_met(tree, demands, to, image) and every i in 0..nodes.size {
          is_met(tree, i, kind_after(nodes, narrowed, i), to, image)
        }
      }
    }

    invariant every overlay: Overlay, image: List<Size> {
      if overlay.allows(tree, nodes, image) and has_demands(tree, wanted, overlay, image) {
        has_new_kinds(tree, nodes, narrowed, overlay, image)
          and has_demands(tree, demands, overlay, image)
      }
    }

    invariant every plan: Overlay {
      if plan.is_plan_for(tree, nodes) and are_foreseen(tree, wanted, plan) {
        foresees_new_kinds(tree, nodes, narrowed, plan) and are_foreseen(tree, demands, plan)
      }
    }

    current = narrowed.get(at) else nodes[at].kind
    if tree.is_a(current, demanded) { continue }
    if not tree.is_a(demanded, current) { fail Conflict { node: at, kind: current, demanded } }
    spec before = demands
    add_demands(tree, nodes[at].arcs, demanded, edit demands)
    prove every to: List<Node>, image: List<Size> {
      if allows(tree, nodes, to, image) and are_met(tree, wanted, to, image) {
        are_met(tree, demands, to, image)
      }
    } by {
      prove are_met(tree, before, to, image)
      prove every demand in demands { is_met(tree, demand.0, demand.1, to, image) } by {
        required_is_met(tree, nodes, at, demanded, demand, to, image)
      }
    }

    prove every overlay: Overlay, image: List<Size> {
      if overlay.allows(tree, nodes, image) and has_demands(tree, wanted, overlay, image) {
        has_demands(tree, demands, overlay, image)
      }
    } by {
      new_demands_follow(tree, nodes, at, demanded, overlay, image)
    }

    prove every plan: Overlay {
      if plan.is_plan_for(tree, nodes) and are_foreseen(tree, wanted, plan) {
        are_foreseen(tree, demands, plan)
      }
    } by {
      new_demands_are_foreseen(tree, nodes, at, demanded, plan)
    }

    narrowed[at] = demanded
  }

  narrowed
}

// Adds what a kind requires of the values of some features.
fn add_demands(
  tree: Hierarchy,
  arcs: Map<Text, Size>,
  kind: Kind,
  edit demands: List<(Size, Kind)>,
) {
  claim every demand in old demands { demands.has(demand) }
  claim every feature, value in arcs {
    if tree.requirement(kind.id, feature) is some(id) { demands.has((value, Kind { id })) }
  }

  claim every demand in demands {
    (old demands).has(demand) or is_required(tree, arcs, kind, demand)
  }

  for feature, value in arcs {
    if tree.required(kind.id, feature) is some(id) { demands.push((value, Kind { id })) }
  }
}

// Returns the node of a feature's value. If the feature was implied or absent, it's stored now.
pub fn value_of(tree: Hierarchy, edit nodes: List<Node>, node: Size, feature: Str) -> Size {
  claim if is_valid(tree, old nodes) { is_valid(tree, nodes) }
  claim if obeys_constraints(tree, old nodes) { obeys_constraints(tree, nodes) }
  claim only_grew(tree, old nodes, nodes)
  claim node < nodes.size and nodes[node].arcs.get(feature) == result
  claim identical(nodes, old nodes) or is_newly_stored(tree, old nodes, nodes, node, feature)

  if nodes[node].arcs.get(feature) is some(value) { return value }
  value = nodes.size
  id = tree.required(nodes[node].kind.id, feature) else any_id
  nodes.push(Node { kind: Kind { id } })
  nodes[node].arcs[feature] = value
  proof storing_obeys(tree, old nodes, nodes, node, feature)
  value
}

// Whether `specific` has every path of `general`, with a kind that's at least as narrow, and every
// sharing. What `general` only implies needs no test, since a narrower kind implies it too.
// Each implied feature that it looks at in `specific` gets stored there.
pub fn covers(tree: Hierarchy, general: [Node], edit specific: List<Node>) -> Bool {
  proved require is_closed(general)
  spec start = old specific
  claim if is_complete(tree, start) {
    result == subsumes(tree, general, start)
      and is_spelled_out(tree, start, specific)
      and if result { embeds(tree, general, specific) }
  }

  // Each node of `general` that has been found, and the one node of `specific` that it stands for.
  var image = Map<Size, Size>.of_pairs([(root, root)])
  proof roots_are_twins(tree, general, specific)
  for next in 0..general.size {
    invariant if is_complete(tree, start) { is_spelled_out(tree, start, specific) }
    invariant next <= image.size and image.get(root) == root
    invariant every at, twin in image { are_twins(general, at, specific, twin) }
    invariant every i in 0..next { is_matched(tree, general, specific, image, image.keys()[i]) }

    node = general[image.key_at(next)]
    twin = image.value_at(next)
    spec at = image.key_at(next)
    spec found = image.keys()
    proof twins_agree(tree, start, general, at, specific, twin)
    if not tree.is_a(specific[twin].kind, node.kind) { return false }
    for feature, value in node.arcs {
      invariant if is_complete(tree, start) { is_spelled_out(tree, start, specific) }
      invariant found.is_prefix_of(image.keys())
        and image.get(root) == root
        and image.get(at) == twin
      invariant every one, other in image { are_twins(general, one, specific, other) }
      invariant every i in 0..next { is_matched(tree, general, specific, image, found[i]) }
      invariant twin < specific.size and tree.is_within(specific[twin].kind, node.kind)
      invariant every name, target in node.arcs {
        _rest.has(name) or (image.get(target) is some(it) and specific[twin].arcs.get(name) == it)
      }

      proof twins_have_feature(tree, start, general, at, specific, twin, feature)
      if not has_feature(tree, specific[twin], feature) { return false }
      spec before = specific
      twin_value = value_of(tree, edit specific, twin, feature)
      proof {
        storing_spells_out(tree, start, before, specific, twin, feature)
        prove every one, other in image { are_twins(general, one, specific, other) } by {
          twins_stay(tree, general, one, before, other, specific)
        }

        values_are_twins(general, at, specific, twin, feature)
        twins_agree(tree, start, general, value, specific, twin_value)
      }

      if image.get_or_insert(value, twin_value) != twin_value { return false }
    }
  }

  proof matching_embeds(tree, general, specific, image)
  true
}

fn has_feature(tree: Hierarchy, node: Node, feature: Str) -> Bool {
  node.arcs.has(feature) or tree.required(node.kind.id, feature) is not none
}

// Where a path ends: the last stored node on it, and the implied features that follow. Two paths
// share a value just when they end at equal places.
pub data Place { node: Size, implied: List<Text>, kind: Kind }

pub fn locate(tree: Hierarchy, nodes: [Node], path: [Str]) -> Place? {
  claim match (result, follow(tree, nodes, root, path)) {
    (some(place), some(end)) => place.is_at(end)
    (none, none) => true
    else => false
  }

  var place = Place { node: root, implied: [], kind: nodes[root].kind }
  for done, feature in path {
    invariant follow(tree, nodes, root, path[..done]) is some(end) and place.is_at(end)

    proof lost_path_stays_lost(tree, nodes, path, done + 1)
    if place.implied.is_empty() and nodes[place.node].arcs.get(feature) is some(value) {
      place.node = value
      place.kind = nodes[value].kind
    } else {
      place.kind = Kind { id: try tree.required(place.kind.id, feature) }
      place.implied.push(feature)
    }
  }

  place
}

// Copies out all that can be reached from a place, as a structure of its own.
pub fn part_at(nodes: [Node], place: Place) -> List<Node> {
  claim every tree: Hierarchy {
    if is_valid(tree, nodes) { is_valid(tree, result) }
  }

  claim every tree: Hierarchy {
    if obeys_constraints(tree, nodes)
        and (place.implied.is_empty() or tree.pattern_of(place.kind.id).is_empty()) {
      obeys_constraints(tree, result)
    }
  }

  claim if place.implied.is_empty() {
    any originals: List<Size> { is_part_at(nodes, place.node, originals, result) }
  }

  if place.implied.is_empty() { part_from(nodes, place.node) } else { [Node { kind: place.kind }] }
}

// The same for a stored node.
pub fn part_from(nodes: [Node], top: Size) -> List<Node> {
  claim every tree: Hierarchy {
    if is_valid(tree, nodes) { is_valid(tree, result) }
  }

  claim every tree: Hierarchy {
    if obeys_constraints(tree, nodes) { obeys_constraints(tree, result) }
  }

  claim any originals: List<Size> { is_part_at(nodes, top, originals, result) }

  // A node's position in `found` is its number in the part.
  var found = Map<Size, Bool>.of_pairs([(top, true)]), part = List<Node>()
  while part.size < found.size {
    invariant found.size > 0 and part.size <= found.size
    invariant found.keys()[root] == top
    invariant every it in found.keys() { reaches(nodes, top, it) }
    invariant every at, node in part { is_renumbered(nodes, found.keys(), at, node) }
    invariant every at, node in part { has_all_features(nodes, found.keys(), at, node) }

    original = nodes[found.key_at(part.size)]
    var node = Node { kind: original.kind }
    spec before = found.keys()
    for feature, value in original.arcs {
      invariant before.is_prefix_of(found.keys())
        and is_renumbered(nodes, found.keys(), part.size, node)
      invariant every name, _ in original.arcs { _rest.has(name) or node.arcs.has(name) }
      invariant every it in found.keys() { reaches(nodes, top, it) }

      proof reaching_further(nodes, top, before[part.size], value)
      node.arcs[feature] = found.position_or_insert(value, true)
    }

    part.push(node)
  }

  prove every tree: Hierarchy {
    if obeys_constraints(tree, nodes) { obeys_constraints(tree, part) }
  } by {
    part_obeys(tree, nodes, found.keys(), part)
  }

  prove is_part_at(nodes, top, found.keys(), part)
  part
}

// Returns the features that lead from the root to a node by the shortest way.
pub fn path_to(nodes: [Node], goal: Size) -> List<Text> {
  claim walk(nodes, root, result) == goal

  // Each node that has been found, with the node and the feature that it was found from.
  var found = Map<Size, (Size, Text)>.of_pairs([(root, (root, ""))])
  for next in 0..nodes.size {
    invariant are_found_from(nodes, found)

    if found.has(goal) { break }
    node = found.key_at(next)
    for (feature, value) in sorted_arcs(nodes[node]) {
      invariant are_found_from(nodes, found)

      if not found.has(value) { found[value] = (node, feature) }
    }
  }

  var path = List<Text>(), at = goal
  while at != root {
    invariant walk(nodes, at, path.reversed()) == goal

    (from, feature) = found[at]
    proof walk_starts_with(nodes, from, feature, path.reversed())
    path.push(feature)
    at = from
  }

  path.reversed()
}

// Whether each arc leads to a node, and each node but the first is reached from an earlier one.
pub fn is_numbered_outward(nodes: [Node]) -> Bool {
  claim if result and nodes.size > 0 { is_closed(nodes) and meaning.is_connected(nodes) }

  var is_reached = List.filled(nodes.size, false)
  for at, node in nodes {
    invariant every i in 0..nodes.size {
      if is_reached[i] { meaning.has_owner(nodes, at, i) }
    }

    if at != root and not is_reached[at] { return false }
    for _, value in node.arcs {
      if value >= nodes.size { return false }
      is_reached[value] = true
    }
  }

  true
}

// If nothing is shared, each node but the root is the value of just one feature.
pub fn has_sharing(nodes: [Node]) -> Bool { nodes.sum(node => node.arcs.size) >= nodes.size }

pub fn has_constraint(tree: Hierarchy, nodes: [Node]) -> Bool {
  nodes.any(node => tree.is_constrained(node.kind.id))
}

// Whether some features lead from a node back to itself.
pub fn is_on_cycle(nodes: [Node], start: Size) -> Bool {
  claim if result { meaning.has_cycle_at(nodes, start) }

  var found = Set<Size>.of([start]), next = 0
  while next < found.size {
    invariant every it in found.keys() { reaches(nodes, start, it) }

    owner = found.key_at(next)
    for _, value in nodes[owner].arcs {
      proof reaching_further(nodes, start, owner, value)
      if value == start { return true }
      found.add(value)
    }

    next += 1
  }

  false
}

// Whatever a user can see goes by this order, so that it doesn't depend on how a node was built.
pub fn sorted_arcs(node: Node) -> List<(Text, Size)> {
  claim every arc in result { node.arcs.get(arc.0) == arc.1 }
  claim every feature, value in node.arcs { result.has((feature, value)) }

  node.arcs.map((feature, value) => (feature, value)).sorted()
}
