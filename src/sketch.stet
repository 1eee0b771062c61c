// The one form in which a declaration is checked and built, whether it came as text or as data.
// There's no tree yet, so its kinds are only names.

import ./hierarchy { BadDeclaration, Declaration, Kind, text_id }
import ./names
import ./solver { Draft }
import ./structure { root }

// `features` has every feature that the declaration itself requires. Most have no constraints, so
// those are boxed to keep a long list of sketches small.
pub data Sketch {
  name: Str,
  parent: Str,
  features: List<Feature> = [],
  constraints: Box<Constraints>? = none,
}

// A feature, and the kind that's named for it, if there is one.
pub data Feature { name: Text, kind: Text? = none }

// What else is said of the features' values. It's a draft, since paths would take quadratic space
// to say what's deeply nested. `kinds` has the name that each nested value was given.
pub data Constraints { draft: Draft = Draft.new(), kinds: List<(Size, Text)> = [] }

pub fn Sketch.constrains(self, feature: Str) -> Bool {
  @constraints is some(it) and it.draft.nodes[root].arcs.has(feature)
}

pub fn Sketch.of(declaration: Declaration) -> Sketch fails BadDeclaration {
  claim never fails :below_text(_)
  claim if succeeds {
    result.name == declaration.name and result.parent == declaration.parent
  }

  Declaration { name, parent, requires, .. } = declaration
  var features = requires.map(((feature, kind)) => Feature { name: feature, kind })
  if declaration.constraints.is_empty() { return Sketch { name, parent, features } }

  var own = Constraints {}
  for constraint in declaration.constraints {
    match constraint {
      // A kind at a path of one feature only says what a pair in `requires` does.
      :kind(path, kind) if names.is_name(path) => features.push(Feature { name: path, kind })
      :kind(path, kind) => own.kinds.push((own.reach(path), kind))
      :text(path, text) => own.draft.add_kind(own.reach(path), Kind { id: text_id, text })
      :shared(path, other) => own.draft.share(own.reach(path), own.reach(other))
    }
  }

  // A constraint requires the first feature of its path, even if nothing else lists that.
  listed = Set.of(features.map(it => it.name))
  for feature, _ in own.draft.nodes[root].arcs {
    if not listed.has(feature) { features.push(Feature { name: feature }) }
  }

  Sketch { name, parent, features, constraints: Box.of(own) }
}

fn Constraints.reach(edit self, path: Str) -> Size fails BadDeclaration {
  features = names.parse_path(path) else fail :bad_path(path)
  if features.is_empty() { fail :bad_path(path) }
  var node = root
  for feature in features { node = @draft.value_of(node, feature) }
  node
}
