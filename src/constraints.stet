// Checks the constraints in some declarations, and turns them into the patterns of a tree of kinds.

import graph { Graph }
import ./hierarchy { BadDeclaration, Hierarchy, Kind, Requirement }
import ./sketch { Constraints, Feature, Sketch }
import ./solver { Clash, Draft }
import ./structure { Node, root }

pub fn declare(take sketches: List<Sketch>) -> Hierarchy fails BadDeclaration {
  named = Hierarchy.new(sketches)
  if sketches.all(only_names_kinds) { named } else { finish_tree(named, sketches) }
}

fn only_names_kinds(sketch: Sketch) -> Bool {
  sketch.features.all(feature => is_plain(sketch, feature))
}

// Whether all that's said of a feature is the name of its kind.
fn is_plain(sketch: Sketch, feature: Feature) -> Bool {
  feature.kind is not none and not sketch.constrains(feature.name)
}

// Adds what `named` lacks: the features that name no kind, and the constraints.
fn finish_tree(take named: Hierarchy, take sketches: List<Sketch>) -> Hierarchy
    fails BadDeclaration {
  claim never fails :below_text(_)

  var drafts = List.filled(named.size(), Draft.new()), unnarrowed = Map<Size, List<Text>>()
  for sketch in take sketches {
    if only_names_kinds(sketch) { continue }
    id = (named.find(sketch.name) else panic("the tree has each sketch's kind")).id
    check_listed_once(named, id, sketch)

    // A constraint's kind is left to the pattern, so that `[f: #x red, g: #x]` gives the same tree
    // as `[f: #x, g: #x red]`.
    unnarrowed[id] =
      sketch.features.filter_map(it => if is_plain(sketch, it) { none } else { it.name })
    if take sketch.constraints is some(own) { drafts[id] = resolve(named, id, own.value) }
  }

  constrained = constrained_kinds(named, drafts)
  tree = named.with_unnarrowed(unnarrowed)
  if constrained.is_empty() { return tree }

  finished = tree.with_patterns(patterns_of(tree, drafts, constrained))
  for id in constrained { check_possible(finished, id, drafts[id]) }
  finished
}

fn patterns_of(tree: Hierarchy, drafts: [Draft], constrained: Set<Size>) -> List<List<Node>> {
  var patterns = List.filled(tree.size(), List<Node>())
  for id in constrained {
    patterns[id] = standard_form(tree, drafts[id])
    for feature, value in tree.own_requirements(id) {
      if not constrained.has(value) { continue }
      edit pattern = patterns[id]
      pattern[root].arcs[feature] = pattern.size
      pattern.push(Node { kind: Kind { id: value } })
    }
  }

  patterns
}

// `named` has already been checked for a feature that names a kind twice.
fn check_listed_once(named: Hierarchy, id: Size, sketch: Sketch) fails BadDeclaration {
  var listed = Set.of(named.own_requirements(id).keys())
  for feature in sketch.features {
    if feature.kind is none and not listed.add(feature.name) {
      fail :required_twice(Requirement { kind: sketch.name, feature: feature.name })
    }
  }
}

// The constraints of the kind `id`, with every kind that they name.
fn resolve(named: Hierarchy, id: Size, take own: Constraints) -> Draft fails BadDeclaration {
  var draft = take own.draft
  for (node, name) in own.kinds {
    kind = named.find(name) else fail :unknown_kind(name)
    draft.add_kind(node, kind)
  }

  for feature, node in copy draft.nodes[root].arcs {
    if named.own_requirements(id).get(feature) is some(value) {
      draft.add_kind(node, Kind { id: value })
    }
  }

  draft
}

// The kinds that have a constraint or lead to one. Each comes after its parent and all that it
// leads to, if those are there.
fn constrained_kinds(named: Hierarchy, drafts: [Draft]) -> Set<Size> fails BadDeclaration {
  mentions = List.filled_by(named.size(), id => {
    named.own_requirements(id).values() + drafts[id].nodes.map(node => node.kind.id)
  })

  // A kind leads to another if there's a way to it here whose last step is a mention.
  steps = Graph.of_lists(List.filled_by(named.size(), id => mentions[id] + [named.parent(id)]))
  is_constrained = steps.ancestors(drafts.map(draft => not draft.nodes[root].arcs.is_empty()))
  components = steps.strongly_connected_components()
  for id, mentioned in mentions {
    for other in mentioned {
      if is_constrained[other] and components.labels[other] == components.labels[id] {
        fail :endless(named.name(other))
      }
    }
  }

  Set.of(components.order.map(id => Size(id)).filter(id => is_constrained[id]))
}

// Its parent, and every kind that it leads to, have to have been checked already.
fn check_possible(tree: Hierarchy, id: Size, take own: Draft) fails BadDeclaration {
  own.add_kind(root, Kind { id })
  _ = solver.solve(tree, own.with_inner_constraints(tree)) catch clash {
    // Neither kind was there first, so they go by the alphabet.
    Clash { path, one, other } = clash
    fail :impossible(tree.name(id), Clash { path, one: min(one, other), other: max(one, other) })
  }
}

// The same nodes in the same order, however the constraints were written. If they contradict each
// other they're left out, and `check_possible` reports that in their kind's turn.
fn standard_form(tree: Hierarchy, draft: Draft) -> List<Node> {
  solution = solver.solve(tree, draft) catch _ { return Draft.new().nodes }
  sorted = solution.nodes.map(node => {
    Node { kind: node.kind, arcs: Map.of_pairs(structure.sorted_arcs(node)) }
  })

  structure.part_from(sorted, root)
}
