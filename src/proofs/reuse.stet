// Terms and lemmas for the proof that a pattern says the same when earlier copies stand for some of
// its nodes.
part of solver

// Whatever has the draft, and the pattern at `node`, has `twin` and `source` as one value.
spec fn Draft.is_twin(self, node: Size, pattern: [Node], source: Size, twin: Size) -> Bool {
  opaque

  claim if result { twin < @nodes.size }

  twin < @nodes.size and every to: List<Node>, first: List<Size>, second: List<Size> {
    if @has_shape(to, first)
        and keeps_arcs(pattern, to, second)
        and first.get(node) == second.get(root) {
      first.get(twin) == second.get(source)
    }
  }
}

spec fn Draft.are_twins(self, node: Size, pattern: [Node], twins: [Size?]) -> Bool {
  twins.size == pattern.size and every source: Size {
    if source < twins.size and twins[source] is some(twin) { @is_twin(node, pattern, source, twin) }
  }
}

// Each node so far has a twin of its own kind, or else the place of its copy after the draft.
spec fn Layout.is_for(self, draft: Draft, node: Size, pattern: [Node]) -> Bool {
  size = draft.nodes.size
  @image.size <= pattern.size
    and (every i, source in @copied { source < @image.size and @image[source] == size + i })
    and every source: Size {
      if @image.get(source) is some(at) {
        if at < size {
          draft.is_twin(node, pattern, source, at) and draft.nodes[at].kind == pattern[source].kind
        } else {
          @copied.get(at - size) == source
        }
      }
    }
}

spec fn Layout.has_copies(self, pattern: [Node], nodes: [Node]) -> Bool {
  nodes.size == @copied.size and every i, it in nodes { @is_copy(pattern, @copied[i], it) }
}

spec fn Layout.is_copy(self, pattern: [Node], source: Size, node: Node) -> Bool {
  source < pattern.size
    and node.kind == pattern[source].kind
    and is_redirected(pattern[source].arcs, node.arcs, @image)
}

// The pairs are all that it takes to put the pattern's image together at `node`, and no more.
spec fn Draft.are_missing(
  self,
  node: Size,
  pattern: [Node],
  image: [Size],
  pairs: [(Size, Size)],
) -> Bool {
  image.size == pattern.size
    and @are_called_for(node, pattern, image, pairs)
    and every source in 0..image.size { @is_paired(pattern[source], image[source], image, pairs) }
}

spec fn Draft.are_called_for(
  self,
  node: Size,
  pattern: [Node],
  image: [Size],
  pairs: [(Size, Size)],
) -> Bool {
  image.size > 0 and pairs.has((node, image[root])) and every pair in pairs {
    pair == (node, image[root]) or @is_feature_pair(pattern, image, pair)
  }
}

// The pair is a feature's value in an earlier copy, and the image of its value in the pattern.
spec fn Draft.is_feature_pair(self, pattern: [Node], image: [Size], pair: (Size, Size)) -> Bool {
  opaque

  claim if result { pair.0 < @nodes.size and image.has(pair.1) }

  any source: Size {
    source < pattern.size
      and image.get(source) is some(at)
      and at < @nodes.size
      and any feature, value in pattern[source].arcs {
        @nodes[at].arcs.get(feature) == pair.0 and image.get(value) == pair.1
      }
  }
}

spec fn Draft.is_paired(
  self,
  original: Node,
  at: Size,
  image: [Size],
  pairs: [(Size, Size)],
) -> Bool {
  at >= @nodes.size or every feature, value in original.arcs {
    value < image.size and @will_lead_to(at, feature, image[value], pairs)
  }
}

spec fn Draft.will_lead_to(
  self,
  at: Size,
  feature: Str,
  value: Size,
  pairs: [(Size, Size)],
) -> Bool {
  at < @nodes.size
    and @nodes[at].arcs.get(feature) is some(stored)
    and (@joins(stored, value) or pairs.has((stored, value)))
}

spec fn is_laid_out(
  before: Draft,
  node: Size,
  pattern: [Node],
  layout: Layout,
  added: [Node],
  pairs: [(Size, Size)],
  after: Draft,
) -> Bool {
  node < before.nodes.size
    and layout.is_for(before, node, pattern)
    and layout.has_copies(pattern, added)
    and before.are_missing(node, pattern, layout.image, pairs)
    and identical(after.nodes, before.nodes + added)
    and after.shared == before.shared + pairs
}

proof fn twins_have_twin_values(
  draft: Draft,
  node: Size,
  pattern: [Node],
  source: Size,
  owner: Size,
  feature: Str,
  value: Size,
  twin: Size,
) {
  require draft.is_twin(node, pattern, source, owner), draft.leads_to(owner, feature, twin)
  require source < pattern.size, pattern[source].arcs.get(feature) == value
  claim draft.is_twin(node, pattern, value, twin)
}

proof fn joined_node_is_twin(
  draft: Draft,
  node: Size,
  pattern: [Node],
  source: Size,
  twin: Size,
  other: Size,
) {
  about draft.is_twin(node, pattern, source, twin), draft.joins(other, twin)
  claim if draft.is_twin(node, pattern, source, twin)
      and draft.joins(other, twin)
      and other < draft.nodes.size {
    draft.is_twin(node, pattern, source, other)
  }
}

proof fn laying_out_has_pattern(
  tree: Hierarchy,
  before: Draft,
  node: Size,
  id: Size,
  layout: Layout,
  added: [Node],
  pairs: [(Size, Size)],
  after: Draft,
) {
  spec pattern = tree.pattern_of(id)

  require is_laid_out(before, node, pattern, layout, added, pairs, after)

  claim after.has_pattern(tree, node, id)

  prove every overlay: Overlay, image: List<Size> {
    if after.has_image(tree, overlay, image) { overlay.has_pattern(tree, image[node], pattern) }
  } by {
    extending_keeps_shape(before, after, overlay.nodes, image)
    inner = layout.image.map(at => image[at])
    prove every source in 0..pattern.size {
      overlay.has_kind(tree, inner[source], pattern[source].kind)
        and inner[source] < overlay.nodes.size
        and carries(pattern[source].arcs, overlay.nodes[inner[source]].arcs, inner)
    } by {
      at = layout.image[source]
      if at < before.nodes.size {
        prove before.is_paired(pattern[source], at, layout.image, pairs)
      } else {
        prove layout.is_copy(pattern, source, after.nodes[at])
      }
    }

    // So going by the layout, and then by the draft's image, is an image of the pattern.
    prove overlay.has_image(tree, pattern, inner) and inner.get(root) == image[node]
  }
}

proof fn laying_out_follows(
  tree: Hierarchy,
  before: Draft,
  node: Size,
  id: Size,
  layout: Layout,
  added: [Node],
  pairs: [(Size, Size)],
  after: Draft,
) {
  spec pattern = tree.pattern_of(id)

  require is_laid_out(before, node, pattern, layout, added, pairs, after)
  require tree.brings(before.nodes[node].kind, id)

  claim after.follows_from(tree, before)

  prove every overlay: Overlay, first: List<Size>, top: Size {
    if before.maps_to(tree, overlay, first, top) { after.is_at(tree, overlay, top) }
  } by {
    prove before.has_shape(overlay.nodes, first)
    prove every second: List<Size> {
      if overlay.has_image(tree, pattern, second) and second.get(root) == first[node] {
        after.is_at(tree, overlay, top)
      }
    } by {
      // Each copy goes where its original does.
      longer = first + layout.copied.map(source => second[source])
      prove every source in 0..pattern.size { longer.get(layout.image[source]) == second[source] }

      prove agree(pairs, longer)
      prove every i, it in added {
        carries(it.arcs, overlay.nodes[longer[first.size + i]].arcs, longer)
          and overlay.has_kind(tree, longer[first.size + i], it.kind)
      }

      prove after.maps_to(tree, overlay, longer, top)
    }
  }
}

// It follows from the draft and its constraints that a node has the feature, with that value.
spec fn Draft.is_due_arc(self, tree: Hierarchy, owner: Size, feature: Str, value: Size) -> Bool {
  owner < @nodes.size
    and value < @nodes.size
    and every overlay: Overlay, image: List<Size>, top: Size {
      if @maps_to(tree, overlay, image, top) {
        overlay.nodes[image[owner]].arcs.get(feature) == image[value]
      }
    }
}

proof fn arc_of_twins_is_due(
  tree: Hierarchy,
  draft: Draft,
  later: Draft,
  node: Size,
  id: Size,
  source: Size,
  owner: Size,
  feature: Str,
  twin: Size,
) {
  spec pattern = tree.pattern_of(id)

  require later.extends(draft), node < draft.nodes.size, tree.brings(draft.nodes[node].kind, id)
  require source < pattern.size, draft.is_twin(node, pattern, source, owner)
  require pattern[source].arcs.get(feature) is some(value)
    and draft.is_twin(node, pattern, value, twin)

  claim later.is_due_arc(tree, owner, feature, twin)

  prove every overlay: Overlay, image: List<Size>, top: Size {
    if later.maps_to(tree, overlay, image, top) {
      overlay.nodes[image[owner]].arcs.get(feature) == image[twin]
    }
  } by {
    extending_keeps_shape(draft, later, overlay.nodes, image)
    prove overlay.has_pattern(tree, image[node], pattern)
    prove every second: List<Size> {
      if overlay.has_image(tree, pattern, second) and second.get(root) == image[node] {
        overlay.nodes[image[owner]].arcs.get(feature) == image[twin]
      }
    }
  }
}
