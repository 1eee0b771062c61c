// Terms and lemmas for the proof of solver.stet. Its idea is that no step of merging changes which
// structures have the draft's shape, and that in the end the merged nodes are one of those.
part of solver

spec fn are_below(pairs: [(Size, Size)], size: Int) -> Bool {
  every pair in pairs { pair.0 < size and pair.1 < size }
}

spec fn agree(pairs: [(Size, Size)], image: [Size]) -> Bool {
  every pair in pairs { image.get(pair.0) == image.get(pair.1) }
}

spec fn Merger.is_sound(self) -> Bool {
  @arcs.size > 0
    and are_below(@pending, @arcs.size)
    and (every at: Size { at < @arcs.size or @sets.smallest_in_set(at) == at })
    and every at in 0..@arcs.size {
      stays_below(@arcs[at], @arcs.size)
        and 0 <= @sets.smallest_in_set(at) <= at
        and @sets.smallest_in_set(@sets.smallest_in_set(at)) == @sets.smallest_in_set(at)
        and (@sets.smallest_in_set(at) == at or @arcs[at].is_empty())
    }
}

spec fn Merger.has_shape(self, to: [Node], image: [Size]) -> Bool {
  image.size == @arcs.size and agree(@pending, image) and every at in 0..@arcs.size {
    image[at] < to.size
      and image.get(@sets.smallest_in_set(at)) == image[at]
      and carries(@arcs[at], to[image[at]].arcs, image)
  }
}

spec fn Merger.is_numbered(self, leaders: [Size], numbers: [Size]) -> Bool {
  (every at, number in numbers {
    number < leaders.size and leaders[number] == @sets.smallest_in_set(at)
  }) and every number, leader in leaders { leader < numbers.size and numbers[leader] == number }
}

// Going from the draft to the solution, and then by `back`, is the same as going by `image`.
spec fn factors(solution: Solution, to: [Node], image: [Size], back: [Size]) -> Bool {
  keeps_arcs(solution.nodes, to, back)
    and image.size == solution.image.size
    and every at in 0..image.size { back.get(solution.image[at]) == image[at] }
}

// `to` has the solution so far, and the kinds that the draft will give it.
spec fn leads_back(
  tree: Hierarchy,
  drafted: [Node],
  solution: Solution,
  to: [Node],
  back: [Size],
) -> Bool {
  allows(tree, solution.nodes, to, back)
    and drafted.size == solution.image.size
    and every at in 0..drafted.size {
      solution.image[at] < back.size
        and tree.is_within(to[back[solution.image[at]]].kind, drafted[at].kind)
    }
}

// The same, of an overlay.
spec fn leads_into(
  tree: Hierarchy,
  drafted: [Node],
  solution: Solution,
  overlay: Overlay,
  back: [Size],
) -> Bool {
  overlay.allows(tree, solution.nodes, back)
    and drafted.size == solution.image.size
    and every at in 0..drafted.size {
      solution.image[at] < back.size
        and overlay.has_kind(tree, back[solution.image[at]], drafted[at].kind)
    }
}

spec fn is_redirected(before: Map<Text, Size>, after: Map<Text, Size>, image: [Size]) -> Bool {
  carries(before, after, image) and every feature, value in after {
    before.get(feature) is some(was) and image.get(was) == value
  }
}

spec fn is_shifted(before: Node, offset: Int, after: Node) -> Bool {
  after.kind == before.kind
    and (every feature, value in before.arcs {
      after.arcs.get(feature) is some(moved) and moved == value + offset
    })
    and every feature, moved in after.arcs {
      before.arcs.get(feature) is some(value) and moved == value + offset
    }
}

pub spec fn is_appended(first: [Node], second: [Node], both: [Node]) -> Bool {
  both.size == first.size + second.size
    and (every at in 0..first.size { identical(both[at], first[at]) })
    and every at in 0..second.size { is_shifted(second[at], first.size, both[first.size + at]) }
}

pub spec fn is_rooted_in(tree: Hierarchy, draft: Draft, to: [Node]) -> Bool {
  any image: List<Size> { draft.is_satisfied(tree, to, image) and image[root] == root }
}

// To satisfy the draft that `unify` makes is to have everything in both inputs.
proof fn satisfying_both(tree: Hierarchy, one: [Node], other: [Node], draft: Draft, to: [Node]) {
  require is_closed(one), is_closed(other), is_appended(one, other, draft.nodes)
  require draft.shared == [(root, one.size)]
  claim (embeds(tree, one, to) and embeds(tree, other, to)) == is_rooted_in(tree, draft, to)

  prove every image: List<Size> {
    if draft.is_satisfied(tree, to, image) and image[root] == root {
      embeds(tree, one, to) and embeds(tree, other, to)
    }
  } by {
    splitting_an_image(tree, one, other, draft.nodes, to, image)

    // Each input's image is its own part of the draft's.
    prove is_embedding(tree, one, to, image[..one.size])
      and is_embedding(tree, other, to, image[one.size..])
  }

  prove every first: List<Size>, second: List<Size> {
    if is_embedding(tree, one, to, first) and is_embedding(tree, other, to, second) {
      is_rooted_in(tree, draft, to)
    }
  } by {
    splitting_an_image(tree, one, other, draft.nodes, to, first + second)
    prove draft.is_satisfied(tree, to, first + second)
  }
}

proof fn splitting_an_image(
  tree: Hierarchy,
  one: [Node],
  other: [Node],
  both: [Node],
  to: [Node],
  image: [Size],
) {
  require is_closed(one), is_closed(other), is_appended(one, other, both), image.size == both.size

  spec first = image[..one.size]
  spec second = image[one.size..]
  claim keeps_arcs(both, to, image)
    == (keeps_arcs(one, to, first) and keeps_arcs(other, to, second))
  claim keeps_kinds(tree, both, to, image)
    == (keeps_kinds(tree, one, to, first) and keeps_kinds(tree, other, to, second))
}

pub proof fn splitting_in_overlay(
  tree: Hierarchy,
  one: [Node],
  other: [Node],
  both: [Node],
  overlay: Overlay,
  image: [Size],
) {
  require is_closed(one), is_closed(other), is_appended(one, other, both), image.size == both.size
  claim overlay.allows(tree, both, image)
    == (overlay.allows(tree, one, image[..one.size])
      and overlay.allows(tree, other, image[one.size..]))
}

pub proof fn rooted_is_in(tree: Hierarchy, draft: Draft, nodes: [Node]) {
  require is_complete(tree, nodes), nodes.size <= 1 << 48
  claim draft.is_in(tree, Overlay { nodes }) == is_rooted_in(tree, draft, nodes)

  structure_is_overlay(tree, Overlay { nodes })
}

// No structure has a clash.
pub proof fn clash_is_a_conflict(clash: Clash, tree: Hierarchy, overlay: Overlay) {
  about is_clash_in(clash, tree, overlay)
  claim if is_clash_in(clash, tree, overlay) { overlay.has_conflict(tree) }
}
