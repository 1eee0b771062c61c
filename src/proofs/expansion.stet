// Terms and lemmas for the proof that a solution obeys its constraints, and that they add only what
// follows from them.
part of solver

// The draft has more nodes and pairs than `before`, after all of those.
pub spec fn Draft.extends(self, before: Draft) -> Bool {
  @starts_with(before.nodes) and every pair in before.shared { @shared.has(pair) }
}

pub spec fn Draft.starts_with(self, nodes: [Node]) -> Bool {
  nodes.size <= @nodes.size and every at in 0..nodes.size { identical(@nodes[at], nodes[at]) }
}

pub spec fn Draft.follows_from(self, tree: Hierarchy, before: Draft) -> Bool {
  @extends(before) and every overlay: Overlay, top: Size {
    if before.is_at(tree, overlay, top) { @is_at(tree, overlay, top) }
  }
}

// The two nodes are one in every structure that has the draft's shape.
spec fn Draft.joins(self, one: Size, other: Size) -> Bool {
  opaque

  claim if one == other { result }

  every to: List<Node>, image: List<Size> {
    if @has_shape(to, image) { image.get(one) == image.get(other) }
  }
}

// The node has the feature, with that value, in every structure that has the draft's shape.
spec fn Draft.leads_to(self, node: Size, feature: Str, value: Size) -> Bool {
  opaque

  value < @nodes.size and every to: List<Node>, image: List<Size> {
    if @has_shape(to, image) and node < image.size {
      to[image[node]].arcs.get(feature) == image[value]
    }
  }
}

// The overlay has all that the draft spells out, whether or not it obeys its constraints.
spec fn Draft.has_image(self, tree: Hierarchy, overlay: Overlay, image: [Size]) -> Bool {
  overlay.has_image(tree, @nodes, image) and @has_shape(overlay.nodes, image)
}

spec fn Draft.has_pattern(self, tree: Hierarchy, node: Size, id: Size) -> Bool {
  opaque

  tree.pattern_of(id).is_empty()
    or (node < @nodes.size and every overlay: Overlay, image: List<Size> {
      if @has_image(tree, overlay, image) {
        overlay.has_pattern(tree, image[node], tree.pattern_of(id))
      }
    })
}

spec fn Draft.is_constrained_at(self, tree: Hierarchy, node: Size) -> Bool {
  node < @nodes.size and every id: Size {
    if tree.brings(@nodes[node].kind, id) { @has_pattern(tree, node, id) }
  }
}

spec fn Expansion.is_sound(self, tree: Hierarchy) -> Bool {
  @is_in_step() and every it in @done.keys() { @draft.has_pattern(tree, it.0, it.1) }
}

spec fn Expansion.is_in_step(self) -> Bool { @merger.is_in_step_with(@draft) }

spec fn Expansion.only_read(self, before: Expansion) -> Bool {
  @is_in_step() and identical(@draft, before.draft) and identical(@done, before.done)
}

spec fn Merger.is_in_step_with(self, draft: Draft) -> Bool {
  opaque

  @is_sound() and @keeps_up_with(draft)
}

spec fn Merger.keeps_up_with(self, draft: Draft) -> Bool {
  @arcs.size == draft.nodes.size and every to: List<Node>, image: List<Size> {
    if draft.has_shape(to, image) { @has_shape(to, image) }
  }
}

spec fn can_be_added(size: Int, nodes: [Node], pairs: [(Size, Size)]) -> Bool {
  are_below(pairs, size + nodes.size)
    and every it in nodes { stays_below(it.arcs, size + nodes.size) }
}

// The image goes on past the merger's own nodes, to some that are to be added.
spec fn Merger.has_shape_with(self, added: [Node], to: [Node], image: [Size]) -> Bool {
  image.size == @arcs.size + added.size
    and @has_shape(to, image[..@arcs.size])
    and every at in @arcs.size..image.size {
      image[at] < to.size and carries(added[at - @arcs.size].arcs, to[image[at]].arcs, image)
    }
}

proof fn extending_keeps_shape(before: Draft, after: Draft, to: [Node], image: [Size]) {
  require after.extends(before), after.has_shape(to, image)
  claim before.has_shape(to, image[..before.nodes.size])
}

proof fn extending_is_rooted(
  tree: Hierarchy,
  before: Draft,
  after: Draft,
  to: [Node],
  image: [Size],
) {
  require after.extends(before), after.is_satisfied(tree, to, image), image[root] == root
  claim is_rooted_in(tree, before, to)

  extending_keeps_shape(before, after, to, image)
}

proof fn pattern_stays(tree: Hierarchy, before: Draft, after: Draft, node: Size, id: Size) {
  about before.has_pattern(tree, node, id), after.has_pattern(tree, node, id)
  claim if after.extends(before) and before.has_pattern(tree, node, id) {
    after.has_pattern(tree, node, id)
  }

  if not after.extends(before) { return }
  if tree.pattern_of(id).is_empty() or not before.has_pattern(tree, node, id) { return }
  prove every overlay: Overlay, image: List<Size> {
    if after.has_image(tree, overlay, image) {
      overlay.has_pattern(tree, image[node], tree.pattern_of(id))
    }
  } by {
    extending_keeps_shape(before, after, overlay.nodes, image)
  }
}

proof fn joined_nodes_share_patterns(
  tree: Hierarchy,
  draft: Draft,
  node: Size,
  other: Size,
  id: Size,
) {
  require draft.joins(node, other), node < draft.nodes.size, other < draft.nodes.size

  claim every later: Draft {
    if later.extends(draft) {
      later.has_pattern(tree, node, id) == later.has_pattern(tree, other, id)
    }
  } by {
    prove every to: List<Node>, image: List<Size> {
      if later.has_shape(to, image) { image.get(node) == image.get(other) }
    } by {
      extending_keeps_shape(draft, later, to, image)
    }
  }
}

proof fn copying_gives_pattern(tree: Hierarchy, before: Draft, node: Size, id: Size, after: Draft) {
  spec pattern = tree.pattern_of(id)
  spec offset = before.nodes.size

  require node < offset, tree.brings(before.nodes[node].kind, id)
  require is_appended(before.nodes, pattern, after.nodes)
  require after.shared == before.shared + [(node, offset)]

  claim after.has_pattern(tree, node, id) and after.follows_from(tree, before)

  prove every overlay: Overlay, image: List<Size> {
    if after.has_image(tree, overlay, image) { overlay.has_pattern(tree, image[node], pattern) }
  } by {
    prove overlay.has_image(tree, pattern, image[offset..])
  }

  prove every overlay: Overlay, first: List<Size>, top: Size {
    if before.maps_to(tree, overlay, first, top) { after.is_at(tree, overlay, top) }
  } by {
    prove overlay.has_pattern(tree, first[node], pattern)
    prove every second: List<Size> {
      if overlay.has_image(tree, pattern, second) and second.get(root) == first[node] {
        after.is_at(tree, overlay, top)
      }
    } by {
      splitting_in_overlay(tree, before.nodes, pattern, after.nodes, overlay, first + second)
    }
  }
}

pub proof fn obeying_has_constraints(tree: Hierarchy, draft: Draft) {
  claim if obeys_constraints(tree, draft.nodes) { draft.has_constraints(tree) }

  if not obeys_constraints(tree, draft.nodes) { return }
  prove every at: Size, id: Size, overlay: Overlay, image: List<Size> {
    if at < draft.nodes.size
        and tree.brings(draft.nodes[at].kind, id)
        and draft.has_image(tree, overlay, image) {
      overlay.has_pattern(tree, image[at], tree.pattern_of(id))
    }
  } by {
    pattern_goes_into_overlay(tree, tree.pattern_of(id), draft.nodes, overlay, image, at)
  }
}

pub proof fn appending_obeys(tree: Hierarchy, first: [Node], second: [Node], both: [Node]) {
  require is_closed(second), is_appended(first, second, both), both.size <= 1 << 48
  claim if obeys_constraints(tree, first) and obeys_constraints(tree, second) {
    obeys_constraints(tree, both)
  }

  if not (obeys_constraints(tree, first) and obeys_constraints(tree, second)) { return }
  prove every at: Size, id: Size {
    if at < both.size and tree.brings(both[at].kind, id) {
      embeds_at(tree, tree.pattern_of(id), both, at)
    }
  } by {
    if at < first.size {} else {
      meaning.pattern_goes_with_image(
        tree,
        tree.pattern_of(id),
        second,
        both,
        range_list(first.size, both.size),
        at - first.size,
      )
    }
  }
}

// The plan is for the solution so far, and foresees the kinds that the draft will give it.
spec fn is_planned(tree: Hierarchy, drafted: [Node], solution: Solution, plan: Overlay) -> Bool {
  plan.is_plan_for(tree, solution.nodes)
    and drafted.size == solution.image.size
    and every at in 0..drafted.size { plan.foresees(tree, solution.image[at], drafted[at].kind) }
}

// The plan is to give each merged node the kinds of the nodes that went into it.
proof fn solution_obeys(tree: Hierarchy, draft: Draft, merged: Solution, solution: Solution) {
  require draft.has_shape(merged.nodes, merged.image),
    draft.is_satisfied(tree, solution.nodes, merged.image)
  require only_narrowed(tree, merged.nodes, solution.nodes)
  require every node in merged.nodes { node.kind == Kind { id: any_id } }
  require every plan: Overlay {
    if is_planned(tree, draft.nodes, merged, plan) { plan.is_plan_for(tree, solution.nodes) }
  }

  claim if draft.has_constraints(tree) { obeys_constraints(tree, solution.nodes) }

  if not draft.has_constraints(tree) { return }
  extra = range_list(0, draft.nodes.size).map(at => (merged.image[at], draft.nodes[at].kind))
  plan = Overlay { nodes: merged.nodes, extra }
  prove every at in 0..draft.nodes.size {
    plan.has_kind(tree, merged.image[at], draft.nodes[at].kind)
  }

  prove every node: Size, id: Size {
    if not tree.pattern_of(id).is_empty() and plan.has_kind(tree, node, Kind { id }) {
      plan.has_pattern(tree, node, tree.pattern_of(id))
    }
  } by {
    prove every at in 0..extra.size {
      if extra[at].0 == node and tree.is_within(extra[at].1, Kind { id }) {
        plan.has_pattern(tree, node, tree.pattern_of(id))
      }
    } by {
      drafted_pattern_is_planned(tree, draft, plan, merged.image, at, id)
    }
  }

  plan_is_carried_out(tree, plan, solution.nodes)
}

proof fn drafted_pattern_is_planned(
  tree: Hierarchy,
  draft: Draft,
  plan: Overlay,
  image: [Size],
  at: Size,
  id: Size,
) {
  require draft.has_constraints(tree),
    draft.has_shape(plan.nodes, image),
    plan.has_image(tree, draft.nodes, image)
  require at < draft.nodes.size, tree.brings(draft.nodes[at].kind, id)
  claim plan.has_pattern(tree, image[at], tree.pattern_of(id))
}
