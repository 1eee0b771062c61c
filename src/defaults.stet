// Adds each fact of a default description that fits a stated one. It only ever adds, so a fact that
// doesn't fit once can't fit later, and one try is enough.

import ./hierarchy { Hierarchy, Kind }
import ./meaning { embeds, growing_embeds, is_valid }
import ./solver { Draft }
import ./structure { Node, root }

// A node of the defaults, and a node of the result that it applies to. A default that's shared
// applies to several nodes, if the stated facts keep its paths apart.
data Placement { source: Size, node: Size }

// `placed` lists the positions in `placements` of each node of the defaults.
type Fitting { nodes: List<Node>, placements: List<Placement> = [], placed: List<List<Size>> }

// Sharing comes first, so that a stated value spreads to the paths that share it by default before
// they're given a default kind of their own.
pub fn apply(tree: Hierarchy, stated: [Node], defaults: [Node]) -> List<Node> {
  proved require is_valid(tree, stated)
  claim builds_on(tree, stated, result)

  var fitting = Fitting { nodes: stated, placed: List.filled(defaults.size, List<Size>()) }
  fitting.place(tree, root, root)

  // This ends even if the defaults have a cycle. A new node gets a placement only if no earlier one
  // can take its kind, and that happens once at most for each kind and default node.
  var next = 0
  while next < fitting.placements.size {
    fitting.add_features(tree, next, defaults[fitting.placements[next].source])
    next += 1
  }

  var nodes = take fitting.nodes
  for Placement { source, node } in fitting.placements {
    invariant builds_on(tree, stated, nodes)

    add_kind(tree, edit nodes, node, defaults[source].kind)
  }

  nodes
}

fn Fitting.add_features(edit self, tree: Hierarchy, placement: Size, source: Node) {
  proved require is_valid(tree, @nodes)
  claim builds_on(tree, old @nodes, @nodes)

  for (feature, value) in structure.sorted_arcs(source) {
    node = @placements[placement].node

    // A feature goes with the kind that brings it in, or an electric engine would get a fuel tank.
    owner = Kind { id: tree.introducer(source.kind.id, feature) }
    spec before = @nodes
    structure.narrow(tree, edit @nodes, node, owner) catch _ { continue }
    target = structure.value_of(tree, edit @nodes, node, feature)
    proof growing_embeds(tree, before, @nodes)
    @place(tree, value, target)
  }
}

// Merges a node with the first that has the same default and can be one with it. If none can, the
// node gets that default for itself.
fn Fitting.place(edit self, tree: Hierarchy, source: Size, node: Size) {
  proved require is_valid(tree, @nodes)
  claim builds_on(tree, old @nodes, @nodes)

  proof growing_embeds(tree, @nodes, @nodes)
  for i in 0..@placed[source].size {
    if @try_sharing(tree, @placements[@placed[source][i]].node, node) { return }
  }

  @placed[source].push(@placements.size)
  @placements.push(Placement { source, node })
}

fn Fitting.try_sharing(edit self, tree: Hierarchy, one: Size, other: Size) -> Bool {
  proved require is_valid(tree, @nodes)
  claim builds_on(tree, old @nodes, @nodes)

  proof growing_embeds(tree, @nodes, @nodes)

  // These two tests only save the time of solving the whole structure.
  if one == other { return true }
  if plainly_clash(tree, @nodes, one, other) { return false }

  var draft = Draft.of(@nodes)
  draft.share(one, other)
  solution = solver.solve(tree, draft) catch _ { return false }

  // The solution's image shows that the merged structure has all that this one had.
  prove meaning.is_embedding(tree, @nodes, solution.nodes, solution.image)
  for edit placement in @placements { placement.node = solution.image[placement.node] }
  @nodes = solution.nodes
  true
}

// Looks for one path that leads from two nodes to kinds that can't be combined. It may miss a
// clash, but never reports a false one.
fn plainly_clash(tree: Hierarchy, nodes: [Node], one: Size, other: Size) -> Bool {
  var twins = Map<Size, Size>.of_pairs([(one, other)])
  for next in 0..nodes.size {
    if next == twins.size { break }
    node = nodes[twins.key_at(next)]
    twin = nodes[twins.value_at(next)]
    if not tree.are_compatible(node.kind, twin.kind) { return true }
    for feature, value in node.arcs {
      if not twins.has(value) and twin.arcs.get(feature) is some(twin_value) {
        twins[value] = twin_value
      }
    }
  }

  false
}

// Narrows a node to a kind, or else to the nearest one above it that fits.
fn add_kind(tree: Hierarchy, edit nodes: List<Node>, node: Size, kind: Kind) {
  proved require is_valid(tree, nodes)
  claim builds_on(tree, old nodes, nodes)

  for candidate in tree.lineage(kind) {
    structure.narrow(tree, edit nodes, node, candidate) catch _ { continue }
    proof growing_embeds(tree, old nodes, nodes)
    return
  }
}

spec fn builds_on(tree: Hierarchy, before: [Node], after: [Node]) -> Bool {
  is_valid(tree, after) and embeds(tree, before, after)
}
