// Checks the constraints in some declarations, and turns them into the patterns of a tree of kinds.

import graph { Graph }
import ./hierarchy { BadDeclaration, Declaration, Hierarchy, Kind, Requirement, text_id }
import ./names
import ./solver { Clash, Draft }
import ./structure { Node, root }

// A declaration's constraints, before there's a tree to find their kinds in. `kinds` has the name
// that each nested value was given. Those of its own features are in the declaration, and `unnamed`
// has the features that its text lists with none.
pub data Sketch {
  draft: Draft = Draft.new(),
  kinds: List<(Size, Text)> = [],
  unnamed: List<Text> = [],
}

pub fn Sketch.is_empty(self) -> Bool { @draft.nodes[root].arcs.is_empty() and @unnamed.is_empty() }

// The sketch of each declaration that has one, by its name.
pub fn sketches_of(declarations: [Declaration]) -> Map<Text, Sketch> fails BadDeclaration {
  claim never fails :below_text(_)

  var sketches = Map<Text, Sketch>()
  for Declaration { name, constraints, .. } in declarations {
    for constraint in constraints {
      edit sketch = sketches.get_or_insert_by(name, () => Sketch {})
      match constraint {
        :kind(path, _) if names.is_name(path) => {}
        :kind(path, kind) => sketch.kinds.push((sketch.reach(path), kind))
        :text(path, text) => sketch.draft.add_kind(sketch.reach(path), Kind { id: text_id, text })
        :shared(path, other) => sketch.draft.share(sketch.reach(path), sketch.reach(other))
      }
    }
  }

  sketches
}

fn Sketch.reach(edit self, path: Str) -> Size fails BadDeclaration {
  features = names.parse_path(path) else fail :bad_path(path)
  if features.is_empty() { fail :bad_path(path) }
  var node = root
  for feature in features { node = @draft.value_of(node, feature) }
  node
}

pub fn declare(declarations: [Declaration], sketches: Map<Text, Sketch>) -> Hierarchy
    fails BadDeclaration {
  named = Hierarchy.new(declarations)
  if sketches.is_empty() { named } else { finish_tree(named, sketches) }
}

fn finish_tree(named: Hierarchy, sketches: Map<Text, Sketch>) -> Hierarchy fails BadDeclaration {
  claim never fails :below_text(_)

  var drafts = List.filled(named.size(), Draft.new()), unnamed = Map<Size, List<Text>>()
  for name, sketch in sketches {
    id = (named.find(name) else panic("each sketch is of a declaration")).id
    sketch.check_listed_once(named, id)
    drafts[id] = sketch.resolve(named, id)

    // A constraint's kind is left to the pattern, so that `[f: #x red, g: #x]` gives the same tree
    // as `[f: #x, g: #x red]`.
    unnamed[id] = sketch.unnamed + sketch.draft.nodes[root].arcs.keys()
  }

  tree = named.with_unnamed(unnamed)
  constrained = constrained_kinds(named, drafts)
  if constrained.is_empty() { return tree }

  finished = tree.with_patterns(patterns_of(tree, drafts, constrained))
  for id in constrained { check_possible(finished, id, drafts[id]) }
  finished
}

fn patterns_of(tree: Hierarchy, drafts: [Draft], constrained: Set<Size>) -> List<List<Node>> {
  var patterns = List.filled(tree.size(), List<Node>())
  for id in constrained {
    patterns[id] = standard_form(tree, drafts[id])
    for feature, value in tree.own_requirements(id) {
      if not constrained.has(value) { continue }
      edit pattern = patterns[id]
      pattern[root].arcs[feature] = pattern.size
      pattern.push(Node { kind: Kind { id: value } })
    }
  }

  patterns
}

fn Sketch.check_listed_once(self, named: Hierarchy, id: Size) fails BadDeclaration {
  var listed = Set.of(named.own_requirements(id).keys())
  for feature in @unnamed {
    if not listed.add(feature) {
      fail :required_twice(Requirement { kind: named.name(id), feature })
    }
  }
}

// The constraints of the kind `id`, with every kind that they name.
fn Sketch.resolve(self, named: Hierarchy, id: Size) -> Draft fails BadDeclaration {
  var draft = @draft
  for (node, name) in @kinds {
    kind = named.find(name) else fail :unknown_kind(name)
    draft.add_kind(node, kind)
  }

  for feature, node in @draft.nodes[root].arcs {
    if named.own_requirements(id).get(feature) is some(value) {
      draft.add_kind(node, Kind { id: value })
    }
  }

  draft
}

// The kinds that have a constraint or lead to one. Each comes after its parent and all that it
// leads to, if those are there.
fn constrained_kinds(named: Hierarchy, drafts: [Draft]) -> Set<Size> fails BadDeclaration {
  mentions = List.filled_by(named.size(), id => {
    named.own_requirements(id).values() + drafts[id].nodes.map(node => node.kind.id)
  })

  // A kind leads to another if there's a way to it here whose last step is a mention.
  steps = Graph.of_lists(List.filled_by(named.size(), id => mentions[id] + [named.parent(id)]))
  is_constrained = steps.ancestors(drafts.map(draft => not draft.nodes[root].arcs.is_empty()))
  components = steps.strongly_connected_components()
  for id, mentioned in mentions {
    for other in mentioned {
      if is_constrained[other] and components.labels[other] == components.labels[id] {
        fail :endless(named.name(other))
      }
    }
  }

  Set.of(components.order.map(id => Size(id)).filter(id => is_constrained[id]))
}

// Its parent, and every kind that it leads to, have to have been checked already.
fn check_possible(tree: Hierarchy, id: Size, take own: Draft) fails BadDeclaration {
  own.add_kind(root, Kind { id })
  _ = solver.solve(tree, own.with_inner_constraints(tree)) catch clash {
    // Neither kind was there first, so they go by the alphabet.
    Clash { path, one, other } = clash
    fail :impossible(tree.name(id), Clash { path, one: min(one, other), other: max(one, other) })
  }
}

// The same nodes in the same order, however the constraints were written. If they contradict each
// other they're left out, and `check_possible` reports that in their kind's turn.
fn standard_form(tree: Hierarchy, draft: Draft) -> List<Node> {
  solution = solver.solve(tree, draft) catch _ { return Draft.new().nodes }
  sorted = solution.nodes.map(node => {
    Node { kind: node.kind, arcs: Map.of_pairs(structure.sorted_arcs(node)) }
  })

  structure.part_from(sorted, root)
}
