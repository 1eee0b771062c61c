// Saves memory where many owners share a value that their patterns describe. Each owner reuses the
// nodes that an earlier one gave the value, so that it isn't spelled out again for each.
part of solver

// The node `source` of the pattern of the kind `id`.
data Original { id: Size, source: Size }

// Where the draft has copies of the patterns' nodes. `by_value` has the copy that was made for each
// value. `latest` has the last one made, which can still be found once a merge renames its value.
type Copies { by_value: Map<(Size, Original), Size> = Map(), latest: Map<Original, Size> = Map() }

// `image` has the node of the draft that stands for each node of a pattern. `copied` has those of
// the pattern's nodes that need a new one, in order.
data Layout { image: List<Size> = [], copied: List<Size> = [] }

// Patterns with no more features than this are quicker to copy than to look for in the draft.
pub const few_features = 10

// A text of this length takes about as much memory as a feature and its value.
pub const bytes_per_feature = 300

// A draft with fewer nodes than this has little to save. Saving can change the order of a value's
// features, and so which of two kinds a clash names first.
pub const few_nodes = 200

// Whether it would cost too much to just copy the patterns that a node's value is still owed.
fn Expansion.is_worth_reusing(edit self, tree: Hierarchy, node: Size, lineage: [Kind]) -> Bool {
  proved require @is_in_step()
  claim @only_read(old self)

  if @draft.nodes.size < few_nodes { return false }
  value = @value_at(node)
  var features = 0
  for kind in lineage {
    if not @is_owed(tree, value, kind.id) { continue }
    for it in tree.pattern(kind.id) {
      features += it.arcs.size + (it.kind.text?.size else 0) / bytes_per_feature
      if features > few_features { return true }
    }
  }

  false
}

fn Expansion.is_owed(self, tree: Hierarchy, value: Size, id: Size) -> Bool {
  tree.is_constrained(id) and not @done.has((value, id))
}

// Gives a node the pattern of each kind in its lineage.
fn Expansion.give_with_reuse(edit self, tree: Hierarchy, node: Size, lineage: [Kind]) {
  proved require @is_sound(tree), node < @draft.nodes.size
  proved require every kind in lineage { tree.is_within(@draft.nodes[node].kind, kind) }
  claim @is_sound(tree) and @draft.follows_from(tree, old @draft)
  claim every kind in lineage { @draft.has_pattern(tree, node, kind.id) }

  @share_first(tree, node, lineage)
  for count, kind in lineage {
    invariant every it in lineage[..count] { @draft.has_pattern(tree, node, it.id) }

    if tree.is_constrained(kind.id) { @copy_missing(tree, node, kind.id) }
  }
}

// Adds the patterns' sharings between values that are already there. Otherwise a value could be
// spelled out, and only then turn out to be one that another owner has spelled out.
fn Expansion.share_first(edit self, tree: Hierarchy, node: Size, lineage: [Kind]) {
  proved require @is_sound(tree), node < @draft.nodes.size
  proved require every kind in lineage { tree.is_within(@draft.nodes[node].kind, kind) }
  claim @is_sound(tree) and @draft.follows_from(tree, old @draft)

  for kind in lineage {
    value = @value_at(node)
    if @is_owed(tree, value, kind.id) and structure.has_sharing(tree.pattern(kind.id)) {
      @link_twins(tree, node, kind.id)
    }
  }
}

fn Expansion.link_twins(edit self, tree: Hierarchy, node: Size, id: Size) {
  proved require @is_sound(tree), node < @draft.nodes.size, tree.brings(@draft.nodes[node].kind, id)
  claim @is_sound(tree) and @draft.follows_from(tree, old @draft)

  pattern = tree.pattern(id)
  twins = @find_twins(node, pattern)
  for source, found in twins {
    owner = found else continue
    for feature, value in pattern[source].arcs {
      twin = twins[value] else continue
      if @feature_of(owner, feature) is some(stored) and @are_one(stored, twin) { continue }
      spec before = @draft
      @add_arc(tree, owner, feature, twin)
      proof arc_of_twins_is_due(tree, old @draft, before, node, id, source, owner, feature, twin)
    }
  }
}

// The draft's nodes never change, so the arc comes on a new one, which is merged with its owner.
fn Expansion.add_arc(edit self, tree: Hierarchy, owner: Size, feature: Str, value: Size) {
  spec before = old @draft
  proved require @is_sound(tree), owner < @draft.nodes.size, value < @draft.nodes.size
  claim @is_sound(tree)
  claim if before.is_due_arc(tree, owner, feature, value) { @draft.follows_from(tree, before) }

  var link = Node { kind: Kind { id: any_id } }
  link.arcs[feature] = value
  @add([link], [(owner, @draft.nodes.size)])
  prove every overlay: Overlay, image: List<Size>, top: Size {
    if before.is_due_arc(tree, owner, feature, value)
        and before.maps_to(tree, overlay, image, top) {
      @draft.maps_to(tree, overlay, image + [image[owner]], top)
    }
  }
}

// Does the job of `copy_whole`, but only copies the nodes that have no earlier copy to stand for
// them.
fn Expansion.copy_missing(edit self, tree: Hierarchy, node: Size, id: Size) {
  proved require @is_sound(tree), node < @draft.nodes.size, tree.brings(@draft.nodes[node].kind, id)
  claim @is_sound(tree)
    and @draft.follows_from(tree, old @draft)
    and @draft.has_pattern(tree, node, id)

  value = @value_at(node)
  proof joined_nodes_share_patterns(tree, @draft, node, value, id)
  if not @done.add((value, id)) { return }

  pattern = tree.pattern(id)
  twins = @find_twins(node, pattern)
  layout = @lay_out(id, pattern, twins)
  pairs = @missing_pairs(node, pattern, layout.image)
  @add(new_nodes(pattern, layout), pairs)
  spec added = @draft.nodes[old @draft.nodes.size..]
  proof laying_out_has_pattern(tree, old @draft, node, id, layout, added, pairs, @draft)
  proof laying_out_follows(tree, old @draft, node, id, layout, added, pairs, @draft)
}

// Uses an earlier copy of a pattern's node wherever the value that it describes has one. The rest
// are copied whole and in order, since the draft's order decides which clash is reported.
fn Expansion.lay_out(edit self, id: Size, pattern: [Node], twins: [Size?]) -> Layout {
  proved require @is_in_step(), twins.size == pattern.size
  claim @only_read(old self) and result.image.size == pattern.size
  claim every node: Size {
    if @draft.are_twins(node, pattern, twins) { result.is_for(@draft, node, pattern) }
  }

  var layout = Layout {}
  for source, found in twins {
    invariant @only_read(old self) and layout.image.size == source

    next: Size = @draft.nodes.size + layout.copied.size
    if source != root and found is some(twin) {
      original = Original { id, source }
      if @earlier_copy(original, twin, pattern[source].kind) is some(earlier) {
        layout.image.push(earlier)
        continue
      }

      value = @value_at(twin)
      @copies.by_value[(value, original)] = next
      @copies.latest[original] = next
    }

    layout.image.push(next)
    layout.copied.push(source)
  }

  layout
}

// A copy of the original that's a node of the twin's value, and has the kind.
fn Expansion.earlier_copy(edit self, original: Original, twin: Size, kind: Kind) -> Size? {
  proved require @is_in_step()
  claim @only_read(old self)
  claim if result is some(at) {
    at < @draft.nodes.size and @draft.nodes[at].kind == kind and @draft.joins(at, twin)
  }

  if @copies.latest.get(original) is some(latest) and @stands_for(latest, twin, kind) {
    return latest
  }

  value = @value_at(twin)
  earlier = try @copies.by_value.get((value, original))
  if @stands_for(earlier, twin, kind) { earlier } else { none }
}

fn Expansion.stands_for(edit self, node: Size, twin: Size, kind: Kind) -> Bool {
  proved require @is_in_step()

  @are_one(node, twin) and @draft.nodes[node].kind == kind
}

// For each node of a pattern that's given to `node`, a node of the value that it describes, if the
// draft has one yet.
fn Expansion.find_twins(edit self, node: Size, pattern: [Node]) -> List<Size?> {
  proved require @is_in_step(), node < @draft.nodes.size, is_closed(pattern)
  claim @only_read(old self) and @draft.are_twins(node, pattern, result)

  var twins: List<Size?> = List.filled(pattern.size, none)
  var rest: List<(Size, Size)> = [(root, node)]
  twins[root] = node
  while rest.pop() is some((source, owner)) {
    for feature, value in pattern[source].arcs {
      invariant @only_read(old self) and @draft.are_twins(node, pattern, twins)
      invariant every it in rest { @draft.is_twin(node, pattern, it.0, it.1) }

      if twins[value] is none and @feature_of(owner, feature) is some(twin) {
        proof twins_have_twin_values(@draft, node, pattern, source, owner, feature, value, twin)
        twins[value] = twin
        rest.push((value, twin))
      }
    }
  }

  twins
}

// The pattern's root has to be merged with `node`. An earlier copy's features lead where they did
// for an earlier owner, so those may have to be merged with this owner's too.
fn Expansion.missing_pairs(
  edit self,
  node: Size,
  pattern: [Node],
  image: [Size],
) -> List<(Size, Size)> {
  proved require @is_in_step(), is_closed(pattern), image.size == pattern.size
  claim @only_read(old self) and @draft.are_missing(node, pattern, image, result)

  var pairs: List<(Size, Size)> = [(node, image[root])]
  for source, at in image {
    invariant @only_read(old self) and @draft.are_called_for(node, pattern, image, pairs)
    invariant every it in 0..source { @draft.is_paired(pattern[it], image[it], image, pairs) }

    if at >= @draft.nodes.size { continue }
    arcs = pattern[source].arcs
    for feature, value in arcs {
      invariant @only_read(old self) and @draft.are_called_for(node, pattern, image, pairs)
      invariant every name, it in arcs {
        _rest.has(name) or @draft.will_lead_to(at, name, image[it], pairs)
      }

      stored = @draft.nodes[at].arcs[feature]
      if not @are_one(stored, image[value]) { pairs.push((stored, image[value])) }
    }
  }

  pairs
}

fn new_nodes(pattern: [Node], layout: Layout) -> List<Node> {
  claim layout.has_copies(pattern, result)

  var nodes = List<Node>()
  for source in layout.copied {
    original = pattern[source]
    nodes.push(Node { kind: original.kind, arcs: redirected(original.arcs, layout.image) })
  }

  nodes
}
