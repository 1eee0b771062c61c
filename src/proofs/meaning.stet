// Lemmas about one structure being kept in another.
part of meaning

pub proof fn growing_embeds(tree: Hierarchy, before: [Node], after: [Node]) {
  require before.size <= 1 << 48, is_closed(before), only_grew(tree, before, after)
  claim embeds(tree, before, after)

  prove is_embedding(tree, before, after, range_list(0, before.size))
}

pub proof fn embedding_is_transitive(tree: Hierarchy, a: [Node], b: [Node], c: [Node]) {
  about embeds(tree, a, b), embeds(tree, b, c)
  claim if embeds(tree, a, b) and embeds(tree, b, c) { embeds(tree, a, c) }

  prove every first: List<Size>, second: List<Size> {
    if is_embedding(tree, a, b, first) and is_embedding(tree, b, c, second) { embeds(tree, a, c) }
  } by {
    prove is_embedding(tree, a, c, first.map(at => second[at]))
  }
}

// An embedding only speaks of stored nodes, but it keeps the implied paths too.
pub proof fn embeds_keeps_paths(
  tree: Hierarchy,
  from: [Node],
  to: [Node],
  path: [Str],
  other: [Str],
) {
  require embeds(tree, from, to), meets_requirements(tree, to)

  spec is_kept = if follow(tree, from, root, path) is some(end) {
    follow(tree, to, root, path) is some(kept)
      and tree.is_within(kept.kind, end.kind)
      and if follow(tree, from, root, other) == end { follow(tree, to, root, other) == kept }
  }

  claim is_kept

  prove every image: List<Size> {
    if is_embedding(tree, from, to, image) { is_kept }
  } by {
    embedding_keeps_path(tree, from, to, image, path)
  }
}

// Where a path ends in `to` depends only on where it ends in `from`, so sharing is kept.
proof fn embedding_keeps_path(
  tree: Hierarchy,
  from: [Node],
  to: [Node],
  image: [Size],
  path: [Str],
) {
  require is_embedding(tree, from, to, image), meets_requirements(tree, to)
  decreases path.size
  claim if follow(tree, from, root, path) is some(end) {
    end.node < image.size
      and follow(tree, to, root, path) is some(kept)
      and tree.is_within(kept.kind, end.kind)
      and follow(tree, to, image[end.node], end.implied) == kept
  }

  feature = path.last() else return
  before = path[..path.size - 1]
  embedding_keeps_path(tree, from, to, image, before)
  end = follow(tree, from, root, before) else return
  kept = follow(tree, to, root, before) else return
  stored_end_has_its_kind(tree, to, root, before)
  hierarchy.requirements_are_inherited(tree, kept.kind, end.kind, feature)
  prove (end.implied + [feature])[..end.implied.size] == end.implied
}

proof fn stored_end_has_its_kind(tree: Hierarchy, nodes: [Node], start: Size, path: [Str]) {
  claim if follow(tree, nodes, start, path) is some(end) and end.implied.is_empty() {
    end.node < nodes.size and end.kind == nodes[end.node].kind
  }
}
