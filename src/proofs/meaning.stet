// Lemmas about one structure being kept in another.
part of meaning

pub proof fn growing_embeds(tree: Hierarchy, before: [Node], after: [Node]) {
  require before.size <= 1 << 48, is_closed(before), only_grew(tree, before, after)
  claim embeds(tree, before, after)

  prove is_embedding(tree, before, after, range_list(0, before.size))
}

pub proof fn embedding_is_transitive(tree: Hierarchy, a: [Node], b: [Node], c: [Node]) {
  about embeds(tree, a, b), embeds(tree, b, c)
  claim if embeds(tree, a, b) and embeds(tree, b, c) { embeds(tree, a, c) }

  prove every first: List<Size>, second: List<Size> {
    if is_embedding(tree, a, b, first) and is_embedding(tree, b, c, second) { embeds(tree, a, c) }
  } by {
    prove is_embedding(tree, a, c, first.map(at => second[at]))
  }
}
