// Lemmas about one structure being kept in another.
part of meaning

pub proof fn growing_embeds(tree: Hierarchy, before: [Node], after: [Node]) {
  require before.size <= 1 << 48, is_closed(before), only_grew(tree, before, after)
  claim embeds(tree, before, after)

  prove is_embedding(tree, before, after, range_list(0, before.size))
}

pub proof fn embedding_is_transitive(tree: Hierarchy, a: [Node], b: [Node], c: [Node]) {
  about embeds(tree, a, b), embeds(tree, b, c)
  claim if embeds(tree, a, b) and embeds(tree, b, c) { embeds(tree, a, c) }

  prove every first: List<Size>, second: List<Size> {
    if is_embedding(tree, a, b, first) and is_embedding(tree, b, c, second) { embeds(tree, a, c) }
  } by {
    prove is_embedding(tree, a, c, first.map(at => second[at]))
  }
}

// An embedding only speaks of stored nodes, but it keeps the implied paths too.
pub proof fn embeds_keeps_paths(
  tree: Hierarchy,
  from: [Node],
  to: [Node],
  path: [Str],
  other: [Str],
) {
  require embeds(tree, from, to), meets_requirements(tree, to)

  claim keeps_path(tree, from, to, path, other)

  prove every image: List<Size> {
    if is_embedding(tree, from, to, image) { keeps_path(tree, from, to, path, other) }
  } by {
    embedding_keeps_path(tree, from, to, image, path)
  }
}

// Where a path ends in `to` depends only on where it ends in `from`, so sharing is kept.
proof fn embedding_keeps_path(
  tree: Hierarchy,
  from: [Node],
  to: [Node],
  image: [Size],
  path: [Str],
) {
  require is_embedding(tree, from, to, image), meets_requirements(tree, to)
  decreases path.size
  claim if follow(tree, from, root, path) is some(end) {
    end.node < image.size
      and follow(tree, to, root, path) is some(kept)
      and tree.is_within(kept.kind, end.kind)
      and follow(tree, to, image[end.node], end.implied) == kept
  }

  feature = path.last() else return
  before = path[..path.size - 1]
  embedding_keeps_path(tree, from, to, image, before)
  end = follow(tree, from, root, before) else return
  kept = follow(tree, to, root, before) else return
  stored_end_has_its_kind(tree, to, root, before)
  hierarchy.requirements_are_inherited(tree, kept.kind, end.kind, feature)
  prove (end.implied + [feature])[..end.implied.size] == end.implied
}

pub proof fn stored_end_has_its_kind(tree: Hierarchy, nodes: [Node], start: Size, path: [Str]) {
  claim if follow(tree, nodes, start, path) is some(end) and end.implied.is_empty() {
    end.node < nodes.size and end.kind == nodes[end.node].kind
  }
}

pub proof fn embedding_subsumes(tree: Hierarchy, from: [Node], to: [Node]) {
  require embeds(tree, from, to), meets_requirements(tree, to)
  claim subsumes(tree, from, to)

  prove every one: Route, other: Route { keeps_path(tree, from, to, one.path, other.path) } by {
    embeds_keeps_paths(tree, from, to, one.path, other.path)
  }
}

pub proof fn subsuming_keeps_path(
  tree: Hierarchy,
  from: [Node],
  to: [Node],
  path: [Str],
  other: [Str],
) {
  require subsumes(tree, from, to)
  claim keeps_path(tree, from, to, path, other)
}

pub proof fn subsuming_is_transitive(tree: Hierarchy, a: [Node], b: [Node], c: [Node]) {
  about subsumes(tree, a, b), subsumes(tree, b, c)
  claim if subsumes(tree, a, b) and subsumes(tree, b, c) { subsumes(tree, a, c) }
}

pub proof fn walking_is_following(tree: Hierarchy, nodes: [Node], path: [Str]) {
  require is_closed(nodes)
  decreases path.size
  claim if walk(nodes, root, path) is some(node) {
    node < nodes.size
      and follow(tree, nodes, root, path) == End { node, implied: [], kind: nodes[node].kind }
  }

  if path.size > 0 { walking_is_following(tree, nodes, path[..path.size - 1]) }
}

pub proof fn growing_keeps_walk(tree: Hierarchy, before: [Node], after: [Node], path: [Str]) {
  require only_grew(tree, before, after)
  decreases path.size
  claim if walk(before, root, path) is some(node) { walk(after, root, path) == node }

  if path.size > 0 {
    growing_keeps_walk(tree, before, after, path[..path.size - 1])
  }
}

pub proof fn image_keeps_walk(from: [Node], to: [Node], image: [Size], path: [Str]) {
  require keeps_arcs(from, to, image), image.get(root) == root
  decreases path.size
  claim if walk(from, root, path) is some(node) {
    node < image.size and walk(to, root, path) == image[node]
  }

  if path.size > 0 { image_keeps_walk(from, to, image, path[..path.size - 1]) }
}

pub proof fn pattern_goes_with_image(
  tree: Hierarchy,
  pattern: [Node],
  from: [Node],
  to: [Node],
  image: [Size],
  node: Size,
) {
  require keeps_arcs(from, to, image), keeps_kinds(tree, from, to, image), node < image.size
  claim if embeds_at(tree, pattern, from, node) { embeds_at(tree, pattern, to, image[node]) }

  prove every inner: List<Size> {
    if is_embedding_at(tree, pattern, from, inner, node) {
      embeds_at(tree, pattern, to, image[node])
    }
  } by {
    prove is_embedding_at(tree, pattern, to, inner.map(at => image[at]), image[node])
  }
}

pub proof fn growing_keeps_pattern(
  tree: Hierarchy,
  pattern: [Node],
  before: [Node],
  after: [Node],
  node: Size,
) {
  about embeds_at(tree, pattern, before, node), embeds_at(tree, pattern, after, node)
  claim if only_grew(tree, before, after) and embeds_at(tree, pattern, before, node) {
    embeds_at(tree, pattern, after, node)
  }
}

// Growing keeps the constraints, so long as each node that has a new kind isn't constrained.
pub proof fn growing_obeys(tree: Hierarchy, before: [Node], after: [Node]) {
  require only_grew(tree, before, after)
  require every at, node in after {
    (at < before.size and node.kind == before[at].kind) or tree.pattern_of(node.kind.id).is_empty()
  }

  claim if obeys_constraints(tree, before) { obeys_constraints(tree, after) }
}

// So a value that's only implied has no constraints to obey.
pub proof fn implied_is_unconstrained(tree: Hierarchy, nodes: [Node], node: Size, feature: Str) {
  require obeys_constraints(tree, nodes), node < nodes.size
  claim if not nodes[node].arcs.has(feature)
      and tree.requirement(nodes[node].kind.id, feature) is some(id) {
    tree.pattern_of(id).is_empty()
  }

  hierarchy.constrained_requirement_is_stored(tree, nodes[node].kind, feature)
  prove every id: Size, value: Size {
    if tree.brings(nodes[node].kind, id) and tree.stores_requirement(id, feature, value) {
      nodes[node].arcs.has(feature)
    }
  } by {
    prove embeds_at(tree, tree.pattern_of(id), nodes, node)
  }
}

// The same, at the end of a path of any length.
pub proof fn implied_end_is_unconstrained(tree: Hierarchy, nodes: [Node], path: [Str]) {
  require obeys_constraints(tree, nodes)
  decreases path.size
  claim if follow(tree, nodes, root, path) is some(end) and not end.implied.is_empty() {
    tree.pattern_of(end.kind.id).is_empty()
  }

  feature = path.last() else return
  before = path[..path.size - 1]
  owner = follow(tree, nodes, root, before) else return
  implied_end_is_unconstrained(tree, nodes, before)
  hierarchy.constrained_requirement_is_stored(tree, owner.kind, feature)
  if owner.implied.is_empty() { implied_is_unconstrained(tree, nodes, owner.node, feature) }
}
