// Adds each fact of a default description that fits a stated one. It only ever adds, so a fact that
// doesn't fit once can't fit later, and one try is enough.

part proofs/defaults, proofs/settled

import ./fit
import ./graft
import ./hierarchy { Hierarchy, Kind }
import ./meaning {
  Route, builds_on, embeds, is_closed, is_complete, is_embedding, is_valid, obeys_constraints,
  only_grew, walk,
}
import ./overlay {
  Overlay, plan_is_carried_out, requirement_is_met, structure_is_overlay, structure_obeys,
}
import ./shortcuts
import ./solver { Draft, Solution }
import ./structure { Node, root }

// A node of the defaults, and a node of the result that it applies to. A default that's shared
// applies to several nodes, if the stated facts keep its paths apart.
data Placement { source: Size, node: Size }

// `placed` lists the positions in `placements` of each node of the defaults. `routes` has a path
// for each placement, which leads to both of its nodes. The proofs go by those, since merging
// changes a node's number but not its path. With no constraints, no default needs more placements
// than `enough`: one for each stated node, and one for a new node of each kind. `refused` has the
// most general kind that didn't fit each placement, since each of its features would ask for it.
type Fitting {
  defaults: [Node],
  enough: Int,
  nodes: List<Node>,
  placements: List<Placement> = [],
  placed: List<List<Size>>,
  refused: Map<Size, Kind> = Map(),
  routes: ProofOnly<List<Route>> = proof_only([]),
}

// A path of the defaults, which goes on from the one at the position `owner` by one feature.
data Step { owner: Size, feature: Text, source: Size, state: StepState = :waiting }

type StepState = waiting | left_out | placed(Size)

// If the defaults all fit, the answer is to unify, which can be far quicker than trying each in
// turn.
pub fn apply(tree: Hierarchy, stated: [Node], defaults: [Node]) -> List<Node> {
  proved require is_complete(tree, stated), is_closed(defaults)
  claim adds_only(tree, defaults, stated, result)
  claim fit.leaves_out_nothing(tree, defaults, result)

  if not shortcuts.is_worth_unifying(tree, stated, defaults) {
    return apply_each(tree, stated, defaults)
  }

  both = solver.unify(tree, stated, defaults) catch _ { return apply_each(tree, stated, defaults) }
  proof fit.having_all_leaves_out_nothing(tree, defaults, both)
  both
}

// Sharing comes first, so that a stated value spreads to the paths that share it by default before
// they're given a default kind of their own.
fn apply_each(tree: Hierarchy, stated: [Node], defaults: [Node]) -> List<Node> {
  proved require is_complete(tree, stated), is_closed(defaults)
  claim adds_only(tree, defaults, stated, result)
  claim fit.leaves_out_nothing(tree, defaults, result)

  var fitting = Fitting {
    defaults,
    enough: stated.size + tree.size(),
    nodes: stated,
    placed: List.filled(defaults.size, List<Size>()),
  }

  top = fitting.place(tree, root, root, proof_only(Route { path: [] }))
    else panic("a default's first placement is never refused")
  fitting.add_sharings(tree, top)
  fitting.add_kinds(tree, top)
  fitting.nodes
}

// Goes through the paths in order, and tries to share each with the earlier ones that have its
// default. Adding a feature may add a kind, so a path waits until a sharing needs it.
fn Fitting.add_sharings(edit self, tree: Hierarchy, top: Size) {
  proved require @is_sound(tree)
  claim @follows(tree, old self)

  var steps: List<Step> = [Step { owner: 0, feature: "", source: root, state: :placed(top) }]
  var first_steps = Map<Size, Size>.of_pairs([(root, 0)]), next = 0
  proof adding_nothing(tree, @defaults, @nodes)

  // This ends even if the defaults have a cycle. A new node gets a placement only if no earlier one
  // can be merged with it, and `place` stops a cycle where that could go on forever.
  while next < steps.size {
    for (feature, source) in structure.sorted_arcs(@defaults[steps[next].source]) {
      step = steps.size
      steps.push(Step { owner: next, feature, source })
      first = first_steps.get_or_insert(source, step)
      if first == step { continue }

      @add_path(tree, edit steps, first)
      known = @placements.size
      @add_path(tree, edit steps, step)

      // If it was left out or shared, it has nothing of its own to add.
      if not (steps[step].state is :placed(placement) and placement >= known) { steps.pop() }
    }

    next += 1
  }
}

// Adds whatever part of a path is still waiting, as far as it fits.
fn Fitting.add_path(edit self, tree: Hierarchy, edit steps: List<Step>, last: Size) {
  proved require @is_sound(tree)
  claim @follows(tree, old self)

  var waiting = List<Size>(), at = last
  while steps[at].state is :waiting {
    waiting.push(at)
    at = steps[at].owner
  }

  proof adding_nothing(tree, @defaults, @nodes)
  for _, step in reverse waiting {
    steps[step].state = :left_out
    :placed(owner) = steps[steps[step].owner].state else continue
    placement = @add_feature(tree, owner, steps[step].feature) else continue
    steps[step].state = :placed(placement)
  }
}

// Goes through the paths in order again, and gives each its kind and then its features.
fn Fitting.add_kinds(edit self, tree: Hierarchy, top: Size) {
  proved require @is_sound(tree), @are_apart(tree), @is_placed_at(tree, top, Route { path: [] })
  claim @follows(tree, old self)
  claim fit.leaves_out_nothing(tree, @defaults, @nodes)

  var found = Set<Size>.of([top]), next = 0
  while next < found.size {
    invariant @follows(tree, old self)
    invariant @has_placed(tree, found.keys(), Route { path: [] })
    invariant next <= found.size and every i in 0..next {
      are_kinds_settled(tree, @defaults, @nodes, @routes[found.keys()[i]])
    }

    invariant every i in 0..next {
      @are_features_settled(tree, found.keys(), @routes[found.keys()[i]])
    }

    placement = found.key_at(next)
    @add_kind(tree, placement)
    @add_features(tree, placement, edit found)
    next += 1
  }

  proof settling_leaves_out_nothing(tree, self, found.keys())
}

// Adds each feature that fits, and puts the placement of its value in `found`.
fn Fitting.add_features(edit self, tree: Hierarchy, placement: Size, edit found: Set<Size>) {
  proved require @is_sound(tree), placement < @placements.size
  proved require every it in found.keys() { it < @routes.size }
  claim @follows(tree, old self)
  claim (old found).keys().is_prefix_of(found.keys())
  claim every it in found.keys() { it < @routes.size }
  claim @are_features_settled(tree, found.keys(), (old @routes)[placement])

  source = @defaults[@placements[placement].source]
  proof adding_nothing(tree, @defaults, @nodes)
  arcs = structure.sorted_arcs(source)
  for done, (feature, _) in arcs {
    invariant every i in 0..done {
      @is_feature_settled(tree, found.keys(), (old @routes)[placement], arcs[i].0)
    }

    if @add_feature(tree, placement, feature) is some(value) { found.add(value) }
  }
}

// Returns the placement of the feature's value, or none if the feature doesn't fit.
fn Fitting.add_feature(edit self, tree: Hierarchy, placement: Size, feature: Str) -> Size? {
  require placement < @placements.size
  proved require @is_sound(tree)
  claim @follows(tree, old self)
  claim match result {
    some(value) => @is_placed_at(tree, value, (old @routes)[placement].then(feature))
    none => refuses_feature(tree, @defaults, @nodes, (old @routes)[placement], feature)
  }

  // A feature goes with the kind that brings it in, or an electric engine would get a fuel tank.
  source = @placements[placement].source
  value = @defaults[source].arcs[feature]
  owner = tree.introducer(@defaults[source].kind, feature)
  if not @try_kind(tree, placement, owner) { return none }

  // The kind's constraints may have merged some nodes, which changes their numbers.
  node = @placements[placement].node
  spec before = self
  target = structure.value_of(tree, edit @nodes, node, feature)
  proof storing_a_default(
    tree,
    @defaults,
    before.nodes,
    @nodes,
    @routes[placement],
    source,
    node,
    feature,
  )
  proof growing_stays_sound(tree, before, self)
  @place(tree, value, target, proof_only(@routes[placement].then(feature)))
}

// Merges a node with the first that has the same default and can be one with it. If none can, the
// node gets that default for itself. Returns its placement, or none if it's one too many.
fn Fitting.place(
  edit self,
  tree: Hierarchy,
  source: Size,
  node: Size,
  route: ProofOnly<Route>,
) -> Size? {
  proved require @is_sound(tree), @leads_to(route, Placement { source, node })
  claim @follows(tree, old self)
  claim match result {
    some(placement) => @is_placed_at(tree, placement, route)
    none => is_cut_short(tree, @defaults, @nodes, source)
  }

  proof adding_nothing(tree, @defaults, @nodes)

  // A node that has been placed isn't tried again against those that it couldn't be merged with.
  if @placed[source].first_where(it => @placements[it].node == node) is some(same) { return same }

  for i in 0..@placed[source].size {
    invariant identical(self, old self)
    invariant every k in 0..i {
      is_sharing_settled(tree, @nodes, @routes[@placed[source][k]], route, false)
    }

    earlier = @placed[source][i]
    if @try_sharing(tree, earlier, node, route) { return earlier }
  }

  if @placed[source].size >= @enough and may_never_end(tree, @defaults, source) {
    proof cutting_short(tree, @defaults, @nodes, source, @routes[@placed[source][0]], route)
    return none
  }

  added = @placements.size
  @placed[source].push(added)
  @placements.push(Placement { source, node })
  @routes = proof_only(@routes + [route])
  added
}

// Each time round a cycle, a constraint can bring a new value that can't be merged with any before.
fn may_never_end(tree: Hierarchy, defaults: [Node], source: Size) -> Bool {
  claim if result { fit.may_fit_forever(tree, defaults, source) }

  structure.has_constraint(tree, defaults) and structure.is_on_cycle(defaults, source)
}

fn Fitting.try_sharing(
  edit self,
  tree: Hierarchy,
  placement: Size,
  other: Size,
  route: ProofOnly<Route>,
) -> Bool {
  proved require @is_sound(tree), placement < @placements.size
  proved require @leads_to(route, Placement { ..@placements[placement], node: other })
  claim if result { @follows(tree, old self) } else { identical(self, old self) }
  claim is_sharing_settled(tree, @nodes, (old @routes)[placement], route, result)

  one = @placements[placement].node
  if shortcuts.are_plainly_apart(tree, @nodes, one, other) { return false }

  var draft = Draft.of(@nodes)
  draft.share(one, other)
  proof sharing_a_default(tree, @defaults, draft, @routes[placement].path, route.path, one, other)
  if not @try_draft(tree, draft) { return false }
  proof shared_pair_settles(tree, draft, @nodes, @routes[placement], route, one, other)
  true
}

// Takes the solution of a draft that starts with the result's nodes, unless it has a clash.
fn Fitting.try_draft(edit self, tree: Hierarchy, draft: Draft) -> Bool {
  proved require @is_sound(tree), draft.starts_with(@nodes), obeys_constraints(tree, draft.nodes)
  proved require every overlay: Overlay {
    if overlay.has_at(tree, root, @defaults) and overlay.has_at(tree, root, @nodes) {
      draft.is_in(tree, overlay)
    }
  }

  claim if result {
    @follows(tree, old self) and @routes == old @routes and solver.is_rooted_in(tree, draft, @nodes)
  } else {
    identical(self, old self)
  }

  claim every to: List<Node>, image: List<Size> {
    if meaning.meets_requirements(tree, to) and draft.is_satisfied(tree, to, image) { result }
  }

  claim every overlay: Overlay {
    if draft.is_in(tree, overlay) { result or overlay.has_conflict(tree) }
  }

  proof solver.obeying_has_constraints(tree, draft)
  solution = solver.solve(tree, draft) catch _ { return false }

  // The solution's image shows that the merged structure has all that this one had.
  spec image = solution.image[..@nodes.size]
  prove is_embedding(tree, @nodes, solution.nodes, image)
  prove adds_only(tree, @defaults, @nodes, solution.nodes)
  prove every i, it in @routes {
    walk(solution.nodes, root, it.path) == solution.image[@placements[i].node]
  } by {
    meaning.image_keeps_walk(@nodes, solution.nodes, image, it.path)
  }

  for edit it in @placements { it.node = solution.image[it.node] }
  @nodes = solution.nodes
  true
}

// Narrows a node to its default kind, or else to the nearest one above it that fits.
fn Fitting.add_kind(edit self, tree: Hierarchy, placement: Size) {
  proved require @is_sound(tree), placement < @placements.size
  claim @follows(tree, old self) and @routes == old @routes
  claim are_kinds_settled(tree, @defaults, @nodes, (old @routes)[placement])

  spec route = @routes[placement]
  proof adding_nothing(tree, @defaults, @nodes)
  candidates = tree.lineage(@defaults[@placements[placement].source].kind)

  // Those before `low` don't fit, and the node is of those from `high` on. A try takes as long as
  // its kind is large, so the steps grow until one fits, and then halve.
  var low = 0, high = candidates.size
  while low < high {
    invariant @follows(tree, old self) and @routes == old @routes
    invariant every i in 0..low { is_kind_settled(tree, @nodes, route, candidates[i]) }
    invariant every i in high..candidates.size {
      is_kind_settled(tree, @nodes, route, candidates[i])
    }

    tried = low + min(low, high - low) / 2
    if @try_kind(tree, placement, candidates[tried]) { high = tried } else { low = tried + 1 }
    proof having_settles_kinds(tree, @nodes, route, @placements[placement].node)
  }

  proof having_settles_kinds(tree, @nodes, route, @placements[placement].node)
}

// A kind that doesn't fit only changes `refused`, which then rules out every kind below it too.
fn Fitting.try_kind(edit self, tree: Hierarchy, placement: Size, kind: Kind) -> Bool {
  proved require @is_sound(tree), placement < @placements.size
  proved require tree.is_within(@defaults[@placements[placement].source].kind, kind)
  claim @follows(tree, old self) and @routes == old @routes
  claim if result {
    tree.is_within(@nodes[@placements[placement].node].kind, kind)
  } else {
    identical(self, Fitting { ..old self, refused: @refused })
      and rules_out(tree, @nodes, @routes[placement], kind)
  }

  Placement { source, node } = @placements[placement]
  spec route = @routes[placement]
  proof adding_nothing(tree, @defaults, @nodes)
  proof default_kind_follows(tree, @defaults, @nodes, route.path, source, node, kind)
  if @refused.get(placement) is some(refused) and tree.is_a(kind, refused) { return false }
  if tree.is_a(@nodes[node].kind, kind) { return true }

  // A constrained kind fits only if all that it says of its values does.
  if tree.is_constrained(kind.id) and tree.is_a(kind, @nodes[node].kind) {
    value = solver.most_general(tree, kind)
    if @try_part(tree, placement, value) { return true }
    proof conflict_rules_out(tree, @nodes, route, node, kind)
  } else if try_narrowing(tree, edit @nodes, node, kind) {
    proof plain_narrowing_obeys(tree, old @nodes, @nodes, node, kind)
    proof growing_stays_sound(tree, old self, self)
    prove adds_only(tree, @defaults, old @nodes, @nodes)
    return true
  }

  prove identical(self, old self) and rules_out(tree, @nodes, route, kind)
  @refused[placement] = kind
  false
}

fn try_narrowing(tree: Hierarchy, edit nodes: List<Node>, node: Size, kind: Kind) -> Bool {
  proved require is_valid(tree, nodes)

  structure.narrow(tree, edit nodes, node, kind) catch _ { return false }
  true
}

// Gives a node everything in a structure that follows from the defaults, if that fits.
fn Fitting.try_part(edit self, tree: Hierarchy, placement: Size, part: [Node]) -> Bool {
  proved require @is_sound(tree), placement < @placements.size, is_complete(tree, part)
  proved require every overlay: Overlay {
    if overlay.has_at(tree, root, @defaults) and overlay.has_at(tree, root, @nodes) {
      graft.has_both(tree, overlay, @nodes, @placements[placement].node, part)
    }
  }

  claim if result {
    @follows(tree, old self)
      and @routes == old @routes
      and tree.is_within(@nodes[@placements[placement].node].kind, part[root].kind)
  } else {
    identical(self, old self)
  }

  claim every overlay: Overlay {
    if graft.has_both(tree, overlay, old @nodes, (old @placements)[placement].node, part) {
      result or overlay.has_conflict(tree)
    }
  }

  node = @placements[placement].node
  spec route = @routes[placement]
  match graft.add_part(tree, edit @nodes, node, part) {
    :fits => {
      proof meaning.growing_embeds(tree, old @nodes, @nodes)
      true
    }
    :clashes => false
    :needs_merging if shortcuts.plainly_misfits(tree, @nodes, node, part) => false
    :needs_merging => {
      var draft = Draft.of(@nodes)
      draft.add_structure(node, part)
      proof drafting_a_part(tree, @nodes, route, node, part, draft)
      @try_draft(tree, draft)
    }
  }
}

// The claims are written in terms of these definitions, which are never compiled.

// `after` has all of `before`, and nothing else but what follows from that and the defaults.
pub spec fn adds_only(tree: Hierarchy, defaults: [Node], before: [Node], after: [Node]) -> Bool {
  opaque

  claim if result { builds_on(tree, before, after) }

  builds_on(tree, before, after) and every overlay: Overlay {
    if overlay.has_at(tree, root, before) and overlay.has_at(tree, root, defaults) {
      overlay.has_at(tree, root, after)
    }
  }
}
