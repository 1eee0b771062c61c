// Spells out in a draft what its kinds' constraints say.
part of solver

// `merger` keeps up with the draft, so that a value gets each pattern once, however many nodes it
// has. Otherwise a few kinds could give a small result an exponentially large draft. `done` pairs a
// node of each such value with the kind whose pattern it was given.
// `copies` has the draft's copies of the nodes inside the patterns, so that a value with many
// owners isn't spelled out again for each.
type Expansion {
  draft: Draft,
  merger: Merger,
  done: Set<(Size, Size)> = Set(),
  copies: Map<Use, Size> = Map(),
}

// Adds the patterns of each node's kind. That goes for the nodes that the patterns bring too, and
// it ends because no constrained kind leads to itself.
fn Draft.with_constraints(take self, tree: Hierarchy) -> Draft {
  spec given = old self
  claim result.has_constraints(tree) and result.follows_from(tree, given)

  if not @nodes.any(node => tree.is_constrained(node.kind.id)) { return self }

  var expansion = Expansion { merger: merge(self), draft: self }, next = 0
  while next < expansion.draft.nodes.size {
    invariant next <= expansion.draft.nodes.size
      and every at in 0..next { expansion.draft.is_constrained_at(tree, at) }

    expansion.constrain(tree, next)
    next += 1
  }

  expansion.draft
}

// The structure that says of a value only that it's of a kind.
pub fn most_general(tree: Hierarchy, kind: Kind) -> List<Node> {
  claim is_complete(tree, result) and tree.is_within(result[root].kind, kind)
  claim every overlay: Overlay, node: Size {
    if overlay.is_lawful(tree) and overlay.has_kind(tree, node, kind) {
      overlay.has_at(tree, node, result)
    }
  }

  given = Draft.of([Node { kind }])
  prove every overlay: Overlay, node: Size {
    if overlay.is_lawful(tree) and overlay.has_kind(tree, node, kind) {
      given.maps_to(tree, overlay, [node], node)
    }
  }

  complete(tree, given) catch _ { panic("no tree has an impossible kind") }
}

// The same as `with_constraints`, but it leaves alone any value below the root that has no
// features. If its kind is possible, such a value's patterns can't cause a clash. So a kind can be
// checked without building all of its value, which may be huge.
pub fn Draft.with_inner_constraints(take self, tree: Hierarchy) -> Draft {
  var expansion = Expansion { merger: merge(self), draft: self }
  expansion.constrain(tree, root)
  loop {
    invariant expansion.is_sound(tree)

    size = expansion.draft.nodes.size
    var next = 0
    while next < expansion.draft.nodes.size {
      value = expansion.merger.sets.find(next)
      if not expansion.merger.arcs[value].is_empty() { expansion.constrain(tree, next) }
      next += 1
    }

    // A pattern may have given features to a value that was passed over.
    if expansion.draft.nodes.size == size { return expansion.draft }
  }
}

fn Expansion.constrain(edit self, tree: Hierarchy, node: Size) {
  spec start = old @draft
  proved require @is_sound(tree), node < @draft.nodes.size
  claim @is_sound(tree)
    and @draft.follows_from(tree, start)
    and @draft.is_constrained_at(tree, node)

  if not tree.is_constrained(@draft.nodes[node].kind.id) { return }
  lineage = tree.lineage(@draft.nodes[node].kind)
  is_frugal = @should_be_frugal(tree, node, lineage)
  if is_frugal { @share_first(tree, node, lineage) }
  for count, kind in lineage {
    invariant every it in lineage[..count] { @draft.has_pattern(tree, node, it.id) }

    if tree.is_constrained(kind.id) { @give_pattern(tree, node, kind.id, is_frugal) }
  }
}

// Patterns with no more features than this are quicker to copy than to look for in the draft.
pub const few_features = 10

// A text of this length takes about as much memory as a feature and its value.
pub const bytes_per_feature = 300

// A draft with fewer nodes than this has little to save. Saving can change the order of a value's
// features, and so which of two kinds a clash names first.
pub const few_nodes = 200

// Whether it would cost too much to just copy the patterns that a node's value is still owed.
fn Expansion.should_be_frugal(edit self, tree: Hierarchy, node: Size, lineage: [Kind]) -> Bool {
  proved require @is_in_step()
  claim @only_read(old self)

  if @draft.nodes.size < few_nodes { return false }
  value = @value_at(node)
  var features = 0
  for kind in lineage {
    if not @is_owed(tree, value, kind.id) { continue }
    for it in tree.pattern(kind.id) {
      features += it.arcs.size + (it.kind.text?.size else 0) / bytes_per_feature
      if features > few_features { return true }
    }
  }

  false
}

fn Expansion.is_owed(self, tree: Hierarchy, value: Size, id: Size) -> Bool {
  tree.is_constrained(id) and not @done.has((value, id))
}

// Adds the patterns' sharings between values that are already there. Otherwise a value could be
// spelled out, and only then turn out to be one that another owner has spelled out.
fn Expansion.share_first(edit self, tree: Hierarchy, node: Size, lineage: [Kind]) {
  proved require @is_sound(tree), node < @draft.nodes.size
  proved require every kind in lineage { tree.is_within(@draft.nodes[node].kind, kind) }
  claim @is_sound(tree) and @draft.follows_from(tree, old @draft)

  for kind in lineage {
    value = @value_at(node)
    if @is_owed(tree, value, kind.id) and structure.has_sharing(tree.pattern(kind.id)) {
      @link_twins(tree, node, kind.id)
    }
  }
}

fn Expansion.link_twins(edit self, tree: Hierarchy, node: Size, id: Size) {
  proved require @is_sound(tree), node < @draft.nodes.size, tree.brings(@draft.nodes[node].kind, id)
  claim @is_sound(tree) and @draft.follows_from(tree, old @draft)

  pattern = tree.pattern(id)
  twins = @find_twins(node, pattern)
  for source, found in twins {
    owner = found else continue
    for feature, value in pattern[source].arcs {
      twin = twins[value] else continue
      if @feature_of(owner, feature) is some(stored) and @are_one(stored, twin) { continue }
      spec before = @draft
      @add_arc(tree, owner, feature, twin)
      proof arc_of_twins_is_due(tree, old @draft, before, node, id, source, owner, feature, twin)
    }
  }
}

// The draft's nodes never change, so the arc comes on a new one, which is merged with its owner.
fn Expansion.add_arc(edit self, tree: Hierarchy, owner: Size, feature: Str, value: Size) {
  spec before = old @draft
  proved require @is_sound(tree), owner < @draft.nodes.size, value < @draft.nodes.size
  claim @is_sound(tree)
  claim if before.is_due_arc(tree, owner, feature, value) { @draft.follows_from(tree, before) }

  var link = Node { kind: Kind { id: any_id } }
  link.arcs[feature] = value
  @add([link], [(owner, @draft.nodes.size)])
  prove every overlay: Overlay, image: List<Size>, top: Size {
    if before.is_due_arc(tree, owner, feature, value)
        and before.maps_to(tree, overlay, image, top) {
      @draft.maps_to(tree, overlay, image + [image[owner]], top)
    }
  }
}

// If it's frugal, it looks for earlier copies of the pattern's nodes.
fn Expansion.give_pattern(edit self, tree: Hierarchy, node: Size, id: Size, is_frugal: Bool) {
  proved require @is_sound(tree), node < @draft.nodes.size, tree.brings(@draft.nodes[node].kind, id)
  claim @is_sound(tree)
    and @draft.follows_from(tree, old @draft)
    and @draft.has_pattern(tree, node, id)

  value = @value_at(node)
  proof joined_nodes_share_patterns(tree, @draft, node, value, id)
  if not @done.add((value, id)) { return }

  pattern = tree.pattern(id)
  twins: List<Size?> = if is_frugal {
    @find_twins(node, pattern)
  } else {
    List.filled(pattern.size, none)
  }

  layout = @lay_out(id, pattern, twins)
  pairs = @missing_pairs(node, pattern, layout.image)
  @add(new_nodes(pattern, layout), pairs)
  spec added = @draft.nodes[old @draft.nodes.size..]
  proof laying_out_has_pattern(tree, old @draft, node, id, layout, added, pairs, @draft)
  proof laying_out_follows(tree, old @draft, node, id, layout, added, pairs, @draft)
}

// Adds some nodes to the draft, and some pairs that have to become one.
fn Expansion.add(edit self, take nodes: List<Node>, pairs: [(Size, Size)]) {
  proved require @is_in_step(), can_be_added(@draft.nodes.size, nodes, pairs)
  claim @is_in_step() and identical(@done, old @done)
  claim identical(@draft.nodes, old @draft.nodes + old nodes)
  claim @draft.shared == old @draft.shared + pairs

  @merger.add_nodes(nodes, pairs)
  @draft.add_nodes(nodes, pairs)
}

fn Draft.add_nodes(edit self, take nodes: List<Node>, pairs: [(Size, Size)]) {
  proved require can_be_added(@nodes.size, nodes, pairs)

  @nodes.append(nodes)
  @shared.extend(pairs)
}

fn Merger.add_nodes(edit self, added: [Node], pairs: [(Size, Size)]) {
  proved require @is_sound(), can_be_added(@arcs.size, added, pairs)
  claim @is_sound() and @arcs.size == old @arcs.size + added.size
  claim every to: List<Node>, image: List<Size> {
    if (old self).has_shape_with(added, to, image) and agree(pairs, image) { @has_shape(to, image) }
  }

  @pending.extend(pairs)
  @arcs.append(added.map(it => it.arcs))
  @join_pending()
}

// The first of the nodes that have been merged with one so far.
fn Expansion.value_at(edit self, node: Size) -> Size {
  proved require @is_in_step()
  claim @only_read(old self) and @draft.joins(node, result) and result <= node

  @merger.sets.find(node)
}

fn Expansion.are_one(edit self, node: Size, other: Size) -> Bool {
  proved require @is_in_step()
  claim @only_read(old self) and if result { @draft.joins(node, other) }

  node == other or @value_at(node) == @value_at(other)
}

// A feature's value, if it's stored for the node or any that has been merged with it.
fn Expansion.feature_of(edit self, node: Size, feature: Str) -> Size? {
  proved require @is_in_step()
  claim @only_read(old self)
  claim if result is some(value) { @draft.leads_to(node, feature, value) }

  value = @value_at(node)
  @merger.arcs[value].get(feature)
}
