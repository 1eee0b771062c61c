// Terms and lemmas for the proof of solver.stet. Its idea is that no step of merging changes which
// structures have the draft's shape, and that in the end the merged nodes are one of those.
part of solver

spec fn are_below(pairs: [(Size, Size)], size: Int) -> Bool {
  every pair in pairs { pair.0 < size and pair.1 < size }
}

spec fn agree(pairs: [(Size, Size)], image: [Size]) -> Bool {
  every pair in pairs { image.get(pair.0) == image.get(pair.1) }
}

spec fn Merger.is_sound(self) -> Bool {
  @arcs.size > 0 and are_below(@pending, @arcs.size) and every at in 0..@arcs.size {
    stays_below(@arcs[at], @arcs.size)
      and 0 <= @sets.smallest_in_set(at) <= at
      and @sets.smallest_in_set(@sets.smallest_in_set(at)) == @sets.smallest_in_set(at)
      and (@sets.smallest_in_set(at) == at or @arcs[at].is_empty())
  }
}

spec fn Merger.has_shape(self, to: [Node], image: [Size]) -> Bool {
  image.size == @arcs.size and agree(@pending, image) and every at in 0..@arcs.size {
    image[at] < to.size
      and image.get(@sets.smallest_in_set(at)) == image[at]
      and carries(@arcs[at], to[image[at]].arcs, image)
  }
}

spec fn Merger.is_numbered(self, leaders: [Size], numbers: [Size]) -> Bool {
  (every at, number in numbers {
    number < leaders.size and leaders[number] == @sets.smallest_in_set(at)
  }) and every number, leader in leaders { leader < numbers.size and numbers[leader] == number }
}

// Going from the draft to the solution, and then by `back`, is the same as going by `image`.
spec fn factors(solution: Solution, to: [Node], image: [Size], back: [Size]) -> Bool {
  keeps_arcs(solution.nodes, to, back)
    and image.size == solution.image.size
    and every at in 0..image.size { back.get(solution.image[at]) == image[at] }
}

// `to` has the solution so far, and the kinds that the draft will give it.
spec fn leads_back(
  tree: Hierarchy,
  drafted: [Node],
  solution: Solution,
  to: [Node],
  back: [Size],
) -> Bool {
  allows(tree, solution.nodes, to, back)
    and drafted.size == solution.image.size
    and every at in 0..drafted.size {
      solution.image[at] < back.size
        and tree.is_within(to[back[solution.image[at]]].kind, drafted[at].kind)
    }
}

spec fn is_redirected(before: Map<Text, Size>, after: Map<Text, Size>, image: [Size]) -> Bool {
  carries(before, after, image) and every feature, value in after {
    before.get(feature) is some(was) and image.get(was) == value
  }
}
