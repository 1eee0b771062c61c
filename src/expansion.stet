// Spells out in a draft what its kinds' constraints say.
part of solver

// `merger` keeps up with the draft, so that a value gets each pattern once, however many nodes it
// has. Otherwise a few kinds could give a small result an exponentially large draft. `done` pairs a
// node of each such value with the kind whose pattern it was given.
type Expansion {
  draft: Draft,
  merger: Merger,
  done: Set<(Size, Size)> = Set(),
  copies: Copies = Copies {},
}

// Adds the patterns of each node's kind. That goes for the nodes that the patterns bring too, and
// it ends because no constrained kind leads to itself.
fn Draft.with_constraints(take self, tree: Hierarchy) -> Draft {
  spec given = old self
  claim result.has_constraints(tree) and result.follows_from(tree, given)

  if not @nodes.any(node => tree.is_constrained(node.kind.id)) { return self }

  var expansion = Expansion { merger: merge(self), draft: self }, next = 0
  while next < expansion.draft.nodes.size {
    invariant next <= expansion.draft.nodes.size
      and every at in 0..next { expansion.draft.is_constrained_at(tree, at) }

    expansion.constrain(tree, next)
    next += 1
  }

  expansion.draft
}

// The structure that says of a value only that it's of a kind.
pub fn most_general(tree: Hierarchy, kind: Kind) -> List<Node> {
  claim is_complete(tree, result) and tree.is_within(result[root].kind, kind)
  claim every overlay: Overlay, node: Size {
    if overlay.is_lawful(tree) and overlay.has_kind(tree, node, kind) {
      overlay.has_at(tree, node, result)
    }
  }

  given = Draft.of([Node { kind }])
  prove every overlay: Overlay, node: Size {
    if overlay.is_lawful(tree) and overlay.has_kind(tree, node, kind) {
      given.maps_to(tree, overlay, [node], node)
    }
  }

  complete(tree, given) catch _ { panic("no tree has an impossible kind") }
}

// The same as `with_constraints`, but it leaves alone any value below the root that has no
// features. If its kind is possible, such a value's patterns can't cause a clash. So a kind can be
// checked without building all of its value, which may be huge.
pub fn Draft.with_inner_constraints(take self, tree: Hierarchy) -> Draft {
  var expansion = Expansion { merger: merge(self), draft: self }
  expansion.constrain(tree, root)
  loop {
    invariant expansion.is_sound(tree)

    size = expansion.draft.nodes.size
    var next = 0
    while next < expansion.draft.nodes.size {
      value = expansion.merger.sets.find(next)
      if not expansion.merger.arcs[value].is_empty() { expansion.constrain(tree, next) }
      next += 1
    }

    // A pattern may have given features to a value that was passed over.
    if expansion.draft.nodes.size == size { return expansion.draft }
  }
}

fn Expansion.constrain(edit self, tree: Hierarchy, node: Size) {
  spec start = old @draft
  proved require @is_sound(tree), node < @draft.nodes.size
  claim @is_sound(tree)
    and @draft.follows_from(tree, start)
    and @draft.is_constrained_at(tree, node)

  if not tree.is_constrained(@draft.nodes[node].kind.id) { return }
  lineage = tree.lineage(@draft.nodes[node].kind)
  if @is_worth_reusing(tree, node, lineage) {
    @give_with_reuse(tree, node, lineage)
    return
  }

  for count, kind in lineage {
    invariant every it in lineage[..count] { @draft.has_pattern(tree, node, it.id) }

    if tree.is_constrained(kind.id) { @copy_whole(tree, node, kind.id) }
  }
}

// Gives a node a new copy of a pattern, unless its value already has the pattern.
fn Expansion.copy_whole(edit self, tree: Hierarchy, node: Size, id: Size) {
  proved require @is_sound(tree), node < @draft.nodes.size, tree.brings(@draft.nodes[node].kind, id)
  claim @is_sound(tree)
    and @draft.follows_from(tree, old @draft)
    and @draft.has_pattern(tree, node, id)

  value = @value_at(node)
  proof joined_nodes_share_patterns(tree, @draft, node, value, id)
  if not @done.add((value, id)) { return }

  offset = @draft.nodes.size
  @add(tree.pattern(id).map(it => shifted(it, offset)), [(node, offset)])
  proof copying_gives_pattern(tree, old @draft, node, id, @draft)
}

// Adds some nodes to the draft, and some pairs that have to become one.
fn Expansion.add(edit self, take nodes: List<Node>, pairs: [(Size, Size)]) {
  proved require @is_in_step(), can_be_added(@draft.nodes.size, nodes, pairs)
  claim @is_in_step() and identical(@done, old @done)
  claim identical(@draft.nodes, old @draft.nodes + old nodes)
  claim @draft.shared == old @draft.shared + pairs

  @merger.add_nodes(nodes, pairs)
  @draft.add_nodes(nodes, pairs)
}

fn Draft.add_nodes(edit self, take nodes: List<Node>, pairs: [(Size, Size)]) {
  proved require can_be_added(@nodes.size, nodes, pairs)

  @nodes.append(nodes)
  @shared.extend(pairs)
}

fn Merger.add_nodes(edit self, added: [Node], pairs: [(Size, Size)]) {
  proved require @is_sound(), can_be_added(@arcs.size, added, pairs)
  claim @is_sound() and @arcs.size == old @arcs.size + added.size
  claim every to: List<Node>, image: List<Size> {
    if (old self).has_shape_with(added, to, image) and agree(pairs, image) { @has_shape(to, image) }
  }

  @pending.extend(pairs)
  @arcs.append(added.map(it => it.arcs))
  @join_pending()
}

// The first of the nodes that have been merged with one so far.
fn Expansion.value_at(edit self, node: Size) -> Size {
  proved require @is_in_step()
  claim @only_read(old self) and @draft.joins(node, result) and result <= node

  @merger.sets.find(node)
}

fn Expansion.are_one(edit self, node: Size, other: Size) -> Bool {
  proved require @is_in_step()
  claim @only_read(old self) and if result { @draft.joins(node, other) }

  node == other or @value_at(node) == @value_at(other)
}

// A feature's value, if it's stored for the node or any that has been merged with it.
fn Expansion.feature_of(edit self, node: Size, feature: Str) -> Size? {
  proved require @is_in_step()
  claim @only_read(old self)
  claim if result is some(value) { @draft.leads_to(node, feature, value) }

  value = @value_at(node)
  @merger.arcs[value].get(feature)
}
