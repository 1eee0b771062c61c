// Spells out in a draft what its kinds' constraints say.
part of solver

// `merger` keeps up with the draft, so that a value gets each pattern once, however many nodes it
// has. Otherwise a few kinds could give a small result an exponentially large draft. `done` pairs a
// node of each such value with the kind whose pattern it was given.
type Expansion { draft: Draft, merger: Merger, done: Set<(Size, Size)> = Set() }

// Adds the patterns of each node's kind. That goes for the nodes that the patterns bring too, and
// it ends because no constrained kind leads to itself.
pub fn Draft.with_constraints(take self, tree: Hierarchy) -> Draft {
  if not @nodes.any(node => tree.is_constrained(node.kind.id)) { return self }

  var expansion = Expansion { merger: merge(self), draft: self }, next = 0
  while next < expansion.draft.nodes.size {
    expansion.constrain(tree, next)
    next += 1
  }

  expansion.draft
}

// The structure that says of a value only that it's of a kind.
pub fn most_general(tree: Hierarchy, kind: Kind) -> List<Node> {
  draft = Draft.of([Node { kind }]).with_constraints(tree)
  solution = solve(tree, draft) catch _ { panic("no tree has an impossible kind") }
  solution.nodes
}

// The same as `with_constraints`, but it leaves alone any value below the root that has no
// features. If its kind is possible, such a value's patterns can't cause a clash. So a kind can be
// checked without building all of its value, which may be huge.
pub fn Draft.with_inner_constraints(take self, tree: Hierarchy) -> Draft {
  var expansion = Expansion { merger: merge(self), draft: self }
  expansion.constrain(tree, root)
  loop {
    size = expansion.draft.nodes.size
    var next = 0
    while next < expansion.draft.nodes.size {
      value = expansion.merger.sets.find(next)
      if not expansion.merger.arcs[value].is_empty() { expansion.constrain(tree, next) }
      next += 1
    }

    // A pattern may have given features to a value that was passed over.
    if expansion.draft.nodes.size == size { return expansion.draft }
  }
}

fn Expansion.constrain(edit self, tree: Hierarchy, node: Size) {
  if not tree.is_constrained(@draft.nodes[node].kind.id) { return }
  for kind in tree.lineage(@draft.nodes[node].kind) {
    if tree.is_constrained(kind.id) and @done.add((@merger.sets.find(node), kind.id)) {
      @add_pattern(node, tree.pattern(kind.id))
    }
  }
}

fn Expansion.add_pattern(edit self, node: Size, pattern: [Node]) {
  offset = @draft.nodes.size
  @draft.add_structure(node, pattern)
  for added in @draft.nodes[offset..] { @merger.arcs.push(added.arcs) }
  @merger.pending.push((node, offset))
  @merger.join_pending()
}
