// Works out what a draft still needs of a pattern, when it may already have parts of it from other
// owners of the same values.
part of solver

// A value, and the node `source` of the pattern of the kind `id`, which describes it. With no
// value, it's that node's latest use, which can still be found when a merge has renamed the value.
data Use { value: Size?, id: Size, source: Size }

// `image` has the node of the draft that stands for each node of a pattern. `copied` has those of
// the pattern's nodes that need a new one, in order.
data Layout { image: List<Size> = [], copied: List<Size> = [] }

// Uses an earlier copy of a pattern's node wherever the value that it describes has one. The rest
// are copied whole and in order, since the draft's order decides which clash is reported.
fn Expansion.lay_out(edit self, id: Size, pattern: [Node], twins: [Size?]) -> Layout {
  proved require @is_in_step(), twins.size == pattern.size
  claim @only_read(old self) and result.image.size == pattern.size
  claim every node: Size {
    if @draft.are_twins(node, pattern, twins) { result.is_for(@draft, node, pattern) }
  }

  var layout = Layout {}
  for source, found in twins {
    invariant @only_read(old self) and layout.image.size == source

    next: Size = @draft.nodes.size + layout.copied.size
    if source != root and found is some(twin) {
      use = Use { value: @value_at(twin), id, source }
      latest = Use { value: none, id, source }
      kind = pattern[source].kind
      if (@earlier_copy(latest, twin, kind) else @earlier_copy(use, twin, kind)) is some(earlier) {
        layout.image.push(earlier)
        continue
      }

      @copies[use] = next
      @copies[latest] = next
    }

    layout.image.push(next)
    layout.copied.push(source)
  }

  layout
}

// The copy that was made for a use, if it's a node of the twin's value and has the kind.
fn Expansion.earlier_copy(edit self, use: Use, twin: Size, kind: Kind) -> Size? {
  proved require @is_in_step()
  claim @only_read(old self)
  claim if result is some(at) {
    at < @draft.nodes.size and @draft.nodes[at].kind == kind and @draft.joins(at, twin)
  }

  earlier = try @copies.get(use)
  if @are_one(earlier, twin) and @draft.nodes[earlier].kind == kind { earlier } else { none }
}

// For each node of a pattern that's given to `node`, a node of the value that it describes, if the
// draft has one yet.
fn Expansion.find_twins(edit self, node: Size, pattern: [Node]) -> List<Size?> {
  proved require @is_in_step(), node < @draft.nodes.size, is_closed(pattern)
  claim @only_read(old self) and @draft.are_twins(node, pattern, result)

  var twins: List<Size?> = List.filled(pattern.size, none)
  var rest: List<(Size, Size)> = [(root, node)]
  twins[root] = node
  while rest.pop() is some((source, owner)) {
    invariant every it in rest { @draft.is_twin(node, pattern, it.0, it.1) }

    for feature, value in pattern[source].arcs {
      invariant @only_read(old self) and @draft.are_twins(node, pattern, twins)
      invariant every it in rest { @draft.is_twin(node, pattern, it.0, it.1) }

      if twins[value] is none and @feature_of(owner, feature) is some(twin) {
        proof twins_have_twin_values(@draft, node, pattern, source, owner, feature, value, twin)
        twins[value] = twin
        rest.push((value, twin))
      }
    }
  }

  twins
}

// The pattern's root has to be merged with `node`. An earlier copy's features lead where they did
// for an earlier owner, so those may have to be merged with this owner's too.
fn Expansion.missing_pairs(
  edit self,
  node: Size,
  pattern: [Node],
  image: [Size],
) -> List<(Size, Size)> {
  proved require @is_in_step(), is_closed(pattern), image.size == pattern.size
  claim @only_read(old self) and @draft.are_missing(node, pattern, image, result)

  var pairs: List<(Size, Size)> = [(node, image[root])]
  for source, at in image {
    invariant @only_read(old self) and @draft.are_called_for(node, pattern, image, pairs)
    invariant every it in 0..source { @draft.is_paired(pattern[it], image[it], image, pairs) }

    if at >= @draft.nodes.size { continue }
    arcs = pattern[source].arcs
    for feature, value in arcs {
      invariant @only_read(old self) and @draft.are_called_for(node, pattern, image, pairs)
      invariant every name, it in arcs {
        _rest.has(name) or @draft.will_lead_to(at, name, image[it], pairs)
      }

      stored = @draft.nodes[at].arcs[feature]
      if not @are_one(stored, image[value]) { pairs.push((stored, image[value])) }
    }
  }

  pairs
}

fn new_nodes(pattern: [Node], layout: Layout) -> List<Node> {
  claim layout.has_copies(pattern, result)

  var nodes = List<Node>()
  for source in layout.copied {
    original = pattern[source]
    nodes.push(Node { kind: original.kind, arcs: redirected(original.arcs, layout.image) })
  }

  nodes
}
