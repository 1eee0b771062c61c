// Finds the least specific structure that has everything in a draft. Parsing, building and unifying
// all come down to this.
//
// Once a draft spells out its kinds' constraints, kinds make no more paths share a value, so it
// takes two passes. The first merges nodes, and can't fail. The second gives each merged node the
// kinds of all the nodes that went into it.
//
// Merging never calls for more constraints, since a merged node is of the kind of one of its parts.

part expansion, reuse, proofs/draft, proofs/expansion, proofs/reuse, proofs/solver

import graph { UnionFind }
import ./hierarchy { Hierarchy, Kind, any_id }
import ./meaning {
  Route, allows, carries, embeds, is_embedding, is_closed, is_complete, is_valid, obeys_constraints,
  embeds_at, keeps_arcs, keeps_kinds, meets_requirements, only_grew, only_narrowed, stays_below,
  walk,
}
import ./overlay { Overlay, pattern_goes_into_overlay, plan_is_carried_out, structure_is_overlay }
import ./structure { Conflict, Node, root }

// Nodes whose kinds needn't agree with what their parents require, and pairs of them that have to
// become one. The first node is the root.
pub type Draft { pub readonly nodes: List<Node>, pub readonly shared: List<(Size, Size)> = [] }
  claim is_closed(@nodes)
  claim are_below(@shared, @nodes.size)

// A structure, and the node of it that each node of a draft became.
pub data Solution { nodes: List<Node>, image: List<Size> }

// The value at `path` would have to be of two kinds at once. The path's features are joined by
// dots, and the root's path is empty.
pub data Clash { path: Text, one: Text, other: Text }

Clash is Shown {
  fn text(self) -> Text {
    place: Str = if @path.is_empty() { "the whole description" } else { @path }
    "{place} can't be both {@one} and {@other}"
  }
}

// In the overlay, the clash's path leads to a value that has both of its kinds, and they conflict.
pub spec fn is_clash_in(clash: Clash, tree: Hierarchy, overlay: Overlay) -> Bool {
  opaque

  any route: Route, one: Kind, other: Kind {
    clash.path == route.path.join(".")
      and tree.is_written_as(one, clash.one)
      and tree.is_written_as(other, clash.other)
      and overlay.node_at(route.path) is some(node)
      and overlay.conflicts(tree, node, one, other)
  }
}

// A draft that says nothing yet.
pub fn Draft.new() -> Draft { Draft { nodes: [Node { kind: Kind { id: any_id } }] } }

// A draft that says what a structure does.
pub fn Draft.of(take nodes: List<Node>) -> Draft {
  proved require is_closed(nodes)

  Draft { nodes }
}

// Says that two nodes are one.
pub fn Draft.share(edit self, node: Size, other: Size) {
  require node < @nodes.size, other < @nodes.size
  claim identical(@nodes, old @nodes) and @shared == old @shared + [(node, other)]

  @shared.push((node, other))
}

// Returns the node of a feature's value, which is added if it's new.
pub fn Draft.value_of(edit self, node: Size, feature: Str) -> Size {
  claim every tree: Hierarchy { only_grew(tree, old @nodes, @nodes) }
  claim is_with_feature(old self, node, feature, self) and @nodes[node].arcs.get(feature) == result

  if @nodes[node].arcs.get(feature) is some(value) { return value }
  value = @nodes.size
  @nodes.push(Node { kind: Kind { id: any_id } })
  @nodes[node].arcs[feature] = value
  value
}

// Says that a node is of a kind, as well as any that it was given before.
pub fn Draft.add_kind(edit self, node: Size, take kind: Kind) {
  claim every tree: Hierarchy { only_grew(tree, old @nodes, @nodes) }
  claim is_with_kind(old self, node, kind, self)

  if @nodes[node].kind == (Kind { id: any_id }) {
    @nodes[node].kind = kind
  } else {
    @shared.push((node, @nodes.size))
    @nodes.push(Node { kind })
  }
}

// Says that a node has everything in another structure.
pub fn Draft.add_structure(edit self, node: Size, nodes: [Node]) {
  require node < @nodes.size
  proved require is_closed(nodes)
  claim @shared == old @shared + [(node, old @nodes.size)]
  claim is_appended(old @nodes, nodes, @nodes)
  claim every tree: Hierarchy { only_grew(tree, old @nodes, @nodes) }

  offset = @nodes.size
  @shared.push((node, offset))
  for at, added in nodes {
    invariant is_appended(old @nodes, nodes[..at], @nodes)

    @nodes.push(shifted(added, offset))
  }
}

fn shifted(take node: Node, offset: Size) -> Node {
  claim is_shifted(old node, offset, result)

  for _, edit value in node.arcs { value += offset }
  node
}

// `to` has every arc, sharing and kind of the draft.
pub spec fn Draft.is_satisfied(self, tree: Hierarchy, to: [Node], image: [Size]) -> Bool {
  @has_shape(to, image) and keeps_kinds(tree, @nodes, to, image)
}

// The overlay has every arc, sharing and kind of the draft.
pub spec fn Draft.is_in(self, tree: Hierarchy, overlay: Overlay) -> Bool {
  any image: List<Size> { @maps_into(tree, overlay, image) }
}

pub spec fn Draft.maps_into(self, tree: Hierarchy, overlay: Overlay, image: [Size]) -> Bool {
  @maps_to(tree, overlay, image, root)
}

// The same, starting from any of the overlay's nodes.
pub spec fn Draft.is_at(self, tree: Hierarchy, overlay: Overlay, top: Size) -> Bool {
  any image: List<Size> { @maps_to(tree, overlay, image, top) }
}

pub spec fn Draft.maps_to(
  self,
  tree: Hierarchy,
  overlay: Overlay,
  image: [Size],
  top: Size,
) -> Bool {
  overlay.allows(tree, @nodes, image) and agree(@shared, image) and image.get(root) == top
}

// Each pattern that a node's kind brings is at that node, once the nodes have been merged.
pub spec fn Draft.has_constraints(self, tree: Hierarchy) -> Bool {
  opaque

  every at: Size, id: Size {
    if at < @nodes.size and tree.brings(@nodes[at].kind, id) { @has_pattern(tree, at, id) }
  }
}

pub spec fn Draft.has_shape(self, to: [Node], image: [Size]) -> Bool {
  keeps_arcs(@nodes, to, image) and agree(@shared, image)
}

// Returns the least specific structure that has everything in two others.
pub fn unify(tree: Hierarchy, one: [Node], other: [Node]) -> List<Node> fails Clash {
  proved require is_closed(one), is_closed(other)
  claim if succeeds {
    is_complete(tree, result) and embeds(tree, one, result) and embeds(tree, other, result)
  }

  claim every to: List<Node> {
    if is_complete(tree, to) and embeds(tree, one, to) and embeds(tree, other, to) {
      succeeds and embeds(tree, result, to)
    }
  }

  claim every overlay: Overlay {
    if fails clash and overlay.has_at(tree, root, one) and overlay.has_at(tree, root, other) {
      is_clash_in(clash, tree, overlay)
    }
  }

  claim every overlay: Overlay {
    if succeeds and overlay.has_at(tree, root, one) and overlay.has_at(tree, root, other) {
      overlay.has_at(tree, root, result)
    }
  }

  var draft = Draft.of(one)
  draft.add_structure(root, other)
  prove every to: List<Node> {
    (embeds(tree, one, to) and embeds(tree, other, to)) == is_rooted_in(tree, draft, to)
  } by {
    satisfying_both(tree, one, other, draft, to)
  }

  prove every overlay: Overlay, first: List<Size>, second: List<Size> {
    if overlay.allows(tree, one, first)
        and overlay.allows(tree, other, second)
        and first[root] == root
        and second[root] == root {
      draft.is_in(tree, overlay)
    }
  } by {
    splitting_in_overlay(tree, one, other, draft.nodes, overlay, first + second)
  }

  complete(tree, draft)
}

// Returns the least specific structure that has everything in a draft, and obeys its constraints.
pub fn complete(tree: Hierarchy, take draft: Draft) -> List<Node> fails Clash {
  spec given = old draft
  claim if succeeds {
    is_complete(tree, result) and is_rooted_in(tree, given, result)
  }

  claim every to: List<Node> {
    if is_complete(tree, to) and is_rooted_in(tree, given, to) {
      succeeds and embeds(tree, result, to)
    }
  }

  claim every overlay: Overlay, top: Size {
    if succeeds and given.is_at(tree, overlay, top) { overlay.has_at(tree, top, result) }
  }

  claim every overlay: Overlay {
    if fails clash and given.is_in(tree, overlay) { is_clash_in(clash, tree, overlay) }
  }

  expanded = draft.with_constraints(tree)
  prove every to: List<Node> {
    if is_complete(tree, to) and is_rooted_in(tree, given, to) { is_rooted_in(tree, expanded, to) }
  } by {
    rooted_is_in(tree, given, to)
  }

  solution = solve(tree, expanded)
  proof extending_is_rooted(tree, given, expanded, solution.nodes, solution.image)
  solution.nodes
}

// The same, but it only adds the constraints that the draft spells out.
pub fn solve(tree: Hierarchy, draft: Draft) -> Solution fails Clash {
  claim if succeeds {
    is_valid(tree, result.nodes)
      and draft.is_satisfied(tree, result.nodes, result.image)
      and result.image[root] == root
  }

  claim if succeeds and draft.has_constraints(tree) { obeys_constraints(tree, result.nodes) }

  // If any valid structure satisfies the draft, there's a solution, and that structure has all of
  // it.
  claim every to: List<Node>, image: List<Size> {
    if meets_requirements(tree, to) and draft.is_satisfied(tree, to, image) {
      succeeds and any back: List<Size> {
        allows(tree, result.nodes, to, back) and back[root] == image[root]
      }
    }
  }

  // Everything in the solution follows from the draft, and so does a clash.
  claim every overlay: Overlay, top: Size {
    if succeeds and draft.is_at(tree, overlay, top) { overlay.has_at(tree, top, result.nodes) }
  }

  claim every overlay: Overlay {
    if draft.is_in(tree, overlay) {
      (if succeeds { overlay.has_at(tree, root, result.nodes) })
        and if fails clash { is_clash_in(clash, tree, overlay) }
    }
  }

  var solution = renumber(merge(draft))
  prove every overlay: Overlay, image: List<Size>, top: Size {
    if draft.maps_to(tree, overlay, image, top) {
      any back: List<Size> {
        leads_into(tree, draft.nodes, solution, overlay, back) and back.get(root) == top
      }
    }
  }

  spec merged = solution
  add_kinds(tree, draft.nodes, edit solution)
  proof solution_obeys(tree, draft, merged, solution)
  solution
}

fn add_kinds(tree: Hierarchy, drafted: [Node], edit solution: Solution) fails Clash {
  proved require is_valid(tree, solution.nodes), solution.image.size == drafted.size
  claim is_valid(tree, solution.nodes) and solution.image == (old solution).image
  claim only_narrowed(tree, (old solution).nodes, solution.nodes)
  claim if succeeds { keeps_kinds(tree, drafted, solution.nodes, solution.image) }
  claim every to: List<Node>, back: List<Size> {
    if leads_back(tree, drafted, old solution, to, back) {
      succeeds and allows(tree, solution.nodes, to, back)
    }
  }

  claim every overlay: Overlay, back: List<Size> {
    if leads_into(tree, drafted, old solution, overlay, back) {
      overlay.allows(tree, solution.nodes, back)
        and if fails clash and back.get(root) == root { is_clash_in(clash, tree, overlay) }
    }
  }

  claim every plan: Overlay {
    if is_planned(tree, drafted, old solution, plan) { plan.is_plan_for(tree, solution.nodes) }
  }

  for at, node in drafted {
    invariant every i in 0..at {
      solution.image[i] < solution.nodes.size
        and tree.is_within(solution.nodes[solution.image[i]].kind, drafted[i].kind)
    }

    invariant every to: List<Node>, back: List<Size> {
      if leads_back(tree, drafted, old solution, to, back) {
        allows(tree, solution.nodes, to, back)
      }
    }

    invariant every overlay: Overlay, back: List<Size> {
      if leads_into(tree, drafted, old solution, overlay, back) {
        overlay.allows(tree, solution.nodes, back)
      }
    }

    structure.narrow(tree, edit solution.nodes, solution.image[at], node.kind) catch conflict {
      fail clash_of(tree, solution.nodes, conflict)
    }
  }
}

fn clash_of(tree: Hierarchy, nodes: [Node], conflict: Conflict) -> Clash {
  claim every overlay: Overlay, image: List<Size> {
    if overlay.allows(tree, nodes, image)
        and image.get(root) == root
        and conflict.is_in(tree, overlay, image) {
      is_clash_in(result, tree, overlay)
    }
  }

  path = structure.path_to(nodes, conflict.node)
  prove every overlay: Overlay, image: List<Size> {
    if overlay.allows(tree, nodes, image) and image.get(root) == root {
      walk(overlay.nodes, root, (Route { path }).path) == image.get(conflict.node)
    }
  } by {
    meaning.image_keeps_walk(nodes, overlay.nodes, image, path)
  }

  Clash {
    path: path.join("."),
    one: tree.label(conflict.kind),
    other: tree.label(conflict.demanded),
  }
}

// Sets of nodes that are being merged. The smallest node of each set holds the set's arcs.
// `pending` has the pairs that still have to be merged.
type Merger { sets: UnionFind, arcs: List<Map<Text, Size>>, pending: List<(Size, Size)> }

// Merges each shared pair, and then the values of the features that they both have, and so on.
fn merge(draft: Draft) -> Merger {
  claim result.is_sound() and result.pending.is_empty() and result.arcs.size == draft.nodes.size
  claim every to: List<Node>, image: List<Size> {
    result.has_shape(to, image) == draft.has_shape(to, image)
  }

  var merger = Merger {
    sets: UnionFind.new(),
    arcs: draft.nodes.map(node => node.arcs),
    pending: draft.shared,
  }

  merger.join_pending()
  merger
}

fn Merger.join_pending(edit self) {
  proved require @is_sound()
  claim @is_sound() and @pending.is_empty() and @arcs.size == old @arcs.size
  claim every to: List<Node>, image: List<Size> {
    @has_shape(to, image) == (old self).has_shape(to, image)
  }

  while @pending.pop() is some((left, right)) {
    invariant every to: List<Node>, image: List<Size> {
      @has_shape(to, image) == (old self).has_shape(to, image)
    }

    @join(left, right)
  }
}

fn Merger.join(edit self, left: Size, right: Size) {
  proved require @is_sound(), left < @arcs.size, right < @arcs.size
  claim @is_sound()
  claim every to: List<Node>, image: List<Size> {
    @has_shape(to, image) == ((old self).has_shape(to, image) and image[left] == image[right])
  }

  one = @sets.find(left)
  other = @sets.find(right)
  if not @sets.union(one, other) { return }

  moved = replace(edit @arcs[max(one, other)], Map())
  combine(edit @arcs[min(one, other)], moved, edit @pending)
}

// Moves arcs into another map. If both have a feature, its two values have to be merged.
fn combine(
  edit arcs: Map<Text, Size>,
  take moved: Map<Text, Size>,
  edit pending: List<(Size, Size)>,
) {
  claim every size: Size {
    if stays_below(old arcs, size)
        and stays_below(old moved, size)
        and are_below(old pending, size) {
      stays_below(arcs, size) and are_below(pending, size)
    }
  }

  claim every to: Map<Text, Size>, image: List<Size> {
    (carries(arcs, to, image) and agree(pending, image))
      == (carries(old arcs, to, image)
        and carries(old moved, to, image)
        and agree(old pending, image))
  }

  // Moving the smaller map keeps a long run of merges from taking quadratic time.
  if moved.size > arcs.size { swap(edit moved, edit arcs) }
  spec kept = arcs
  for feature, value in moved {
    invariant every name, target in kept { arcs.get(name) == target }
    invariant every name, target in arcs {
      kept.get(name) == target or (moved.get(name) == target and not _rest.has(name))
    }

    invariant every pair in pending {
      (old pending).has(pair)
        or any name, target in moved { pair.1 == target and kept.get(name) == pair.0 }
    }

    invariant every name, target in moved {
      _rest.has(name)
        or (arcs.get(name) is some(held) and (held == target or pending.has((held, target))))
    }

    if arcs.get(feature) is some(existing) {
      pending.push((existing, value))
    } else {
      arcs[feature] = value
    }
  }
}

// Makes one node of each set, with no kind yet. They keep their order, so the root stays first.
fn renumber(take merger: Merger) -> Solution {
  spec merged = old merger
  proved require merger.is_sound(), merger.pending.is_empty()
  claim is_closed(result.nodes)
    and merged.has_shape(result.nodes, result.image)
    and result.image[root] == root
  claim every node in result.nodes { node.kind == Kind { id: any_id } }
  claim every to: List<Node>, image: List<Size> {
    if merged.has_shape(to, image) {
      any back: List<Size> { factors(result, to, image, back) }
    }
  }

  (leaders, numbers) = number_sets(merger)
  var arcs = take merger.arcs, nodes = List<Node>()
  for number, leader in leaders {
    invariant nodes.size == number and arcs.size == merged.arcs.size
    invariant every later in leaders[number..] { identical(arcs[later], merged.arcs[later]) }
    invariant every i, node in nodes {
      node.kind == Kind { id: any_id }
        and is_redirected(merged.arcs[leaders[i]], node.arcs, numbers)
    }

    moved = replace(edit arcs[leader], Map())
    nodes.push(Node { kind: Kind { id: any_id }, arcs: redirected(moved, numbers) })
  }

  solution = Solution { nodes, image: numbers }
  prove every to: List<Node>, image: List<Size> {
    if merged.has_shape(to, image) {
      any back: List<Size> { factors(solution, to, image, back) }
    }
  } by {
    prove factors(solution, to, image, leaders.map(leader => image[leader]))
  }

  solution
}

// Returns the smallest node of each set, and the number of each node's set.
fn number_sets(merger: Merger) -> (List<Size>, List<Size>) {
  proved require merger.is_sound()
  claim merger.is_numbered(result.0, result.1)
    and result.1.size == merger.arcs.size
    and result.1[root] == root

  var leaders = List<Size>(), numbers = List<Size>()
  for at, smallest in merger.sets.labels(merger.arcs.size) {
    invariant numbers.size == at and merger.is_numbered(leaders, numbers)

    if smallest == at {
      numbers.push(leaders.size)
      leaders.push(at)
    } else {
      numbers.push(numbers[smallest])
    }
  }

  (leaders, numbers)
}

fn redirected(take arcs: Map<Text, Size>, image: [Size]) -> Map<Text, Size> {
  claim is_redirected(old arcs, result, image)

  for _, edit value in arcs { value = image[value] }
  arcs
}
