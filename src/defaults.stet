// Adds each fact of a default description that fits a stated one. It only ever adds, so a fact that
// doesn't fit once can't fit later, and one try is enough.

part proofs/defaults, proofs/settled

import ./fit
import ./hierarchy { Hierarchy, Kind }
import ./meaning { Route, builds_on, embeds, is_closed, is_embedding, is_valid, only_grew, walk }
import ./overlay { Overlay, requirement_is_met }
import ./solver { Draft, Solution }
import ./structure { Node, root }

// A node of the defaults, and a node of the result that it applies to. A default that's shared
// applies to several nodes, if the stated facts keep its paths apart.
data Placement { source: Size, node: Size }

// `placed` lists the positions in `placements` of each node of the defaults. `routes` has a path
// for each placement, which leads to both of its nodes. The proofs go by those, since merging
// changes a node's number but not its path.
type Fitting {
  defaults: [Node],
  nodes: List<Node>,
  placements: List<Placement> = [],
  placed: List<List<Size>>,
  routes: ProofOnly<List<Route>> = proof_only([]),
}

// Sharing comes first, so that a stated value spreads to the paths that share it by default before
// they're given a default kind of their own.
pub fn apply(tree: Hierarchy, stated: [Node], defaults: [Node]) -> List<Node> {
  proved require is_valid(tree, stated), is_closed(defaults)
  claim adds_only(tree, defaults, stated, result)
  claim fit.leaves_out_nothing(tree, defaults, result)

  var fitting = Fitting {
    defaults,
    nodes: stated,
    placed: List.filled(defaults.size, List<Size>()),
  }

  fitting.place(tree, root, root, proof_only(Route { path: [] }))

  // This ends even if the defaults have a cycle. A new node gets a placement only if no earlier one
  // can take its kind, and that happens once at most for each kind and default node.
  var next = 0
  while next < fitting.placements.size {
    invariant fitting.is_sound(tree) and identical(fitting.defaults, defaults)
    invariant adds_only(tree, defaults, stated, fitting.nodes)
    invariant fitting.are_apart(tree) and fitting.has_placed(tree, Route { path: [] })
    invariant next <= fitting.routes.size
      and every i in 0..next { fitting.are_features_settled(tree, fitting.routes[i]) }

    fitting.add_features(tree, next)
    next += 1
  }

  for placement in 0..next {
    invariant fitting.is_sound(tree) and identical(fitting.defaults, defaults)
    invariant adds_only(tree, defaults, stated, fitting.nodes)
    invariant fitting.routes.size == next
      and fitting.are_apart(tree)
      and fitting.has_every_feature(tree)
    invariant every i in 0..placement {
      are_kinds_settled(tree, defaults, fitting.nodes, fitting.routes[i])
    }

    fitting.add_kind(tree, placement)
  }

  proof settling_leaves_out_nothing(tree, fitting)
  fitting.nodes
}

fn Fitting.add_features(edit self, tree: Hierarchy, placement: Size) {
  proved require @is_sound(tree), placement < @placements.size
  claim @follows(tree, old self)
  claim @are_features_settled(tree, (old @routes)[placement])

  source = @defaults[@placements[placement].source]
  proof adding_nothing(tree, @defaults, @nodes)
  arcs = structure.sorted_arcs(source)
  for done, (feature, value) in arcs {
    invariant @follows(tree, old self)
    invariant every i in 0..done {
      @is_feature_settled(tree, (old @routes)[placement], arcs[i].0)
    }

    @add_feature(tree, placement, feature, value)
  }
}

fn Fitting.add_feature(edit self, tree: Hierarchy, placement: Size, feature: Str, value: Size) {
  proved require @is_sound(tree), placement < @placements.size
  proved require @defaults[@placements[placement].source].arcs.get(feature) == value
  claim @follows(tree, old self)
  claim @is_feature_settled(tree, (old @routes)[placement], feature)

  // A feature goes with the kind that brings it in, or an electric engine would get a fuel tank.
  Placement { source, node } = @placements[placement]
  owner = tree.introducer(@defaults[source].kind, feature)
  if not @try_kind(tree, placement, owner) { return }

  spec before = self
  target = structure.value_of(tree, edit @nodes, node, feature)
  proof storing_a_default(
    tree,
    @defaults,
    before.nodes,
    @nodes,
    @routes[placement],
    source,
    node,
    feature,
  )
  proof growing_stays_sound(tree, before, self)
  @place(tree, value, target, proof_only(@routes[placement].then(feature)))
}

// Merges a node with the first that has the same default and can be one with it. If none can, the
// node gets that default for itself.
fn Fitting.place(edit self, tree: Hierarchy, source: Size, node: Size, route: ProofOnly<Route>) {
  proved require @is_sound(tree), @leads_to(route, Placement { source, node })
  claim @follows(tree, old self)
  claim @has_placed(tree, route)

  proof adding_nothing(tree, @defaults, @nodes)
  proof sharing_settles(tree, @nodes, route, route, node)
  for i in 0..@placed[source].size {
    invariant identical(self, old self)
    invariant every k in 0..i {
      is_sharing_settled(tree, @nodes, @routes[@placed[source][k]], route, false)
    }

    if @try_sharing(tree, @placed[source][i], node, route) { return }
  }

  @placed[source].push(@placements.size)
  @placements.push(Placement { source, node })
  @routes = proof_only(@routes + [route])
}

fn Fitting.try_sharing(
  edit self,
  tree: Hierarchy,
  placement: Size,
  other: Size,
  route: ProofOnly<Route>,
) -> Bool {
  proved require @is_sound(tree), placement < @placements.size
  proved require @leads_to(route, Placement { ..@placements[placement], node: other })
  claim if result { @follows(tree, old self) } else { identical(self, old self) }
  claim is_sharing_settled(tree, @nodes, (old @routes)[placement], route, result)

  proof adding_nothing(tree, @defaults, @nodes)

  // These two tests only save the time of solving the whole structure.
  one = @placements[placement].node
  if one == other { return true }
  if plainly_clash(tree, @nodes, one, other) { return false }

  var draft = Draft.of(@nodes)
  draft.share(one, other)
  solution = solver.solve(tree, draft) catch _ { return false }

  // The solution's image shows that the merged structure has all that this one had.
  prove is_embedding(tree, @nodes, solution.nodes, solution.image)
  proof sharing_a_default(tree, @defaults, draft, @routes[placement].path, route.path, one, other)
  prove adds_only(tree, @defaults, @nodes, solution.nodes)
  prove every i, it in @routes {
    walk(solution.nodes, root, it.path) == solution.image[@placements[i].node]
  }

  proof meaning.image_keeps_walk(@nodes, solution.nodes, solution.image, route.path)
  proof sharing_settles(tree, solution.nodes, @routes[placement], route, solution.image[one])
  for edit it in @placements { it.node = solution.image[it.node] }
  @nodes = solution.nodes
  true
}

// Looks for one path that leads from two nodes to kinds that can't be combined. It may miss a
// clash, but never reports a false one.
fn plainly_clash(tree: Hierarchy, nodes: [Node], one: Size, other: Size) -> Bool {
  claim if result { cannot_merge(tree, nodes, one, other) }

  var twins = Map<Size, Size>.of_pairs([(one, other)])
  for next in 0..nodes.size {
    invariant every more: List<Node>, image: List<Size> {
      if meaning.allows(tree, nodes, more, image) and image.get(one) == image.get(other) {
        every left, right in twins { image.get(left) == image.get(right) }
      }
    }

    if next == twins.size { break }
    node = nodes[twins.key_at(next)]
    twin = nodes[twins.value_at(next)]
    if not tree.are_compatible(node.kind, twin.kind) { return true }
    for feature, value in node.arcs {
      if not twins.has(value) and twin.arcs.get(feature) is some(twin_value) {
        twins[value] = twin_value
      }
    }
  }

  false
}

// Narrows a node to its default kind, or else to the nearest one above it that fits.
fn Fitting.add_kind(edit self, tree: Hierarchy, placement: Size) {
  proved require @is_sound(tree), placement < @placements.size
  claim @follows(tree, old self) and @routes == old @routes
  claim are_kinds_settled(tree, @defaults, @nodes, (old @routes)[placement])

  spec route = @routes[placement]
  proof adding_nothing(tree, @defaults, @nodes)
  candidates = tree.lineage(@defaults[@placements[placement].source].kind)
  for tried, candidate in candidates {
    invariant every i in 0..tried { is_kind_settled(tree, @nodes, route, candidates[i]) }

    if @try_kind(tree, placement, candidate) { break }
  }

  proof having_settles_kinds(tree, @nodes, route, @placements[placement].node)
}

fn Fitting.try_kind(edit self, tree: Hierarchy, placement: Size, kind: Kind) -> Bool {
  proved require @is_sound(tree), placement < @placements.size
  proved require tree.is_within(@defaults[@placements[placement].source].kind, kind)
  claim @follows(tree, old self) and @routes == old @routes and @placements == old @placements
  claim if result {
    tree.is_within(@nodes[@placements[placement].node].kind, kind)
  } else {
    identical(self, old self) and rules_out(tree, @nodes, @routes[placement], kind)
  }

  Placement { source, node } = @placements[placement]
  spec path = @routes[placement].path
  proof adding_nothing(tree, @defaults, @nodes)
  structure.narrow(tree, edit @nodes, node, kind) catch _ { return false }
  proof default_kind_follows(tree, @defaults, old @nodes, path, source, node, kind)
  proof growing_stays_sound(tree, old self, self)
  prove adds_only(tree, @defaults, old @nodes, @nodes)
  true
}

// The claims are written in terms of these definitions, which are never compiled.

// `after` has all of `before`, and nothing else but what follows from that and the defaults.
pub spec fn adds_only(tree: Hierarchy, defaults: [Node], before: [Node], after: [Node]) -> Bool {
  opaque

  claim if result { builds_on(tree, before, after) }

  builds_on(tree, before, after) and every overlay: Overlay {
    if overlay.has_at(tree, root, before) and overlay.has_at(tree, root, defaults) {
      overlay.has_at(tree, root, after)
    }
  }
}
