// What the generated tests talk about: a tree of kinds, some features and some paths. Only the last
// three functions call the package.
import random
import unify { Description, Fact, Kinds }

pub type Statement = kind(Text, Text) | same(Text, Text)

// `parents` has every kind but `any`, each after its parent, and two quoted texts. `requirements`
// has what a kind itself requires of a feature. `paths` has every start of each of its paths.
pub data World {
  parents: Map<Text, Text>,
  requirements: List<(Text, Text, Text)>,
  features: List<Text>,
  paths: List<Text>,
}

const texts: List<(Text, Text)> = [("text", "any"), (`"x"`, "text"), (`"y"`, "text")]

pub type Origin = handmade | drawn

pub fn World.new(origin: Origin, edit rng: random.Rng) -> World {
  match origin {
    :handmade => handmade()
    :drawn => drawn(edit rng)
  }
}

// `a` requires itself, `a1` narrows what it inherits, and `b1` and `b2` require each other.
fn handmade() -> World {
  declared: List<(Text, Text)> = [
    ("a", "any"),
    ("a1", "a"),
    ("a2", "a"),
    ("a3", "a1"),
    ("b", "any"),
    ("b1", "b"),
    ("b2", "b"),
  ]
  World {
    parents: Map.of_pairs(declared + texts),
    requirements: [
      ("a", "f", "a"),
      ("a1", "f", "a1"),
      ("a1", "g", "b"),
      ("a3", "g", "b1"),
      ("b1", "g", "b2"),
      ("b2", "g", "b1"),
      ("b2", "f", "text"),
    ],
    features: ["f", "g"],
    paths: [
      "", "f", "g", "f.f", "f.g", "g.f", "g.g",
      "f.f.f", "f.f.g", "f.g.f", "f.g.g", "g.f.f", "g.f.g", "g.g.f", "g.g.g",
    ],
  }
}

// Up to nine kinds in a tree of any shape, one to four features, and up to 15 paths, which may all
// be in one line. Paths are ordered by their features, so "f.g" is before "f-1.g", unlike its text.
fn drawn(edit rng: random.Rng) -> World {
  var names: List<Text> = ["a", "b", "c", "k", "k1", "k10", "u", "v", "ü"]
  var features: List<Text> = ["f", "f-1", "g", "ñ"]
  rng.shuffle(edit names)
  rng.shuffle(edit features)
  var world = World {
    parents: Map.of_pairs(texts),
    requirements: [],
    features: features.first_items(1 + rng.below(4)).sorted(),
    paths: [""],
  }

  declared = names.first_items(1 + rng.below(9))
  for i, name in declared {
    world.parents[name] = declared[..i].get(rng.below(i + 2)) else "any"
  }

  for name in declared {
    for feature in copy world.features {
      if rng.below(3) > 0 { continue }
      inherited = world.required_of(name, feature)
      choices = world.kinds().filter(kind => {
        not kind.starts_with(`"`) and inherited.all(it => world.is_below(kind, it))
      })

      world.requirements.push((name, feature, choices[rng.below(choices.size)]))
    }
  }

  for _ in 0..14 {
    start = if rng.below(2) == 0 {
      world.paths.size - 1
    } else {
      rng.below(min(world.paths.size, 3))
    }

    world.paths.push_unique(joined(world.paths[start], draw(edit rng, world.features)))
  }

  world.paths.sort_by(path => path.count("."))
  world
}

// Copies with one declaration edited. An edit may change nothing, or make the tree invalid.
pub fn World.variations(self) -> List<World> {
  var worlds = List<World>()
  for kind in @parents.keys() + ["new"] {
    if texts.any(it => it.0 == kind) { continue }
    var moved = self
    moved.parents[kind] = "any"
    worlds.push(moved)
  }

  for i, (kind, feature, value) in @requirements {
    edits: List<List<(Text, Text, Text)>> = [[], [(kind, "new", value)], [(kind, feature, "any")]]
    for edited in edits {
      worlds.push(World {
        ..self,
        requirements: @requirements[..i] + edited + @requirements[i + 1..],
      })
    }
  }

  worlds
}

pub fn joined(path: Str, rest: Str) -> Text { "{path}.{rest}".trim_chars(".") }

// A path without its last feature, and that feature.
pub fn split_last(path: Str) -> (Str, Str) {
  (before, after) = path.cut_last('.')
  if after is some(last) { (before, last) } else { ("", path) }
}

// A kind comes before those below it.
pub fn World.kinds(self) -> List<Text> { ["any"] + @parents.keys() }

pub fn World.is_below(self, kind: Str, general: Str) -> Bool {
  kind == general or (@parents.get(kind) is some(above) and @is_below(above, general))
}

pub fn World.clash(self, kind: Str, other: Str) -> Bool {
  not @is_below(kind, other) and not @is_below(other, kind)
}

// What a kind, and each one above it, requires of a feature.
fn World.required_of(self, kind: Str, feature: Str) -> List<Text> {
  @requirements.filter(it => it.1 == feature and @is_below(kind, it.0)).map(it => it.2)
}

// Everything that can be said about the paths, whether or not it's true.
pub fn World.all_statements(self) -> List<Statement> {
  var statements = List<Statement>()
  for i, path in @paths {
    for kind in @kinds() { statements.push(:kind(path, kind)) }
    for other in @paths[..i] { statements.push(:same(other, path)) }
  }

  statements
}

// A few statements. Short paths and general kinds are likelier, so that they overlap and often fit.
pub fn World.draw_statements(self, edit rng: random.Rng) -> List<Statement> {
  List.filled_by(rng.below(5), _ => {
    path = draw(edit rng, @paths)
    if rng.below(3) == 0 {
      :same(path, draw(edit rng, @paths))
    } else {
      :kind(path, draw(edit rng, @kinds()))
    }
  })
}

pub fn draw(edit rng: random.Rng, choices: [Text]) -> Text {
  choices[rng.below(min(choices.size, 3 + rng.below(2 * choices.size)))]
}

// Declares the kinds, and what each requires, in a new order each time.
pub fn World.declare(self, edit rng: random.Rng) -> Kinds {
  var lines = List<Text>()
  for kind, parent in @parents {
    if texts.has((kind, parent)) { continue }
    var requires = @requirements.filter(it => it.0 == kind).map(it => "{it.1}: {it.2}")
    rng.shuffle(edit requires)
    lines.push("{kind} < {parent} [{requires.join(", ")}];")
  }

  rng.shuffle(edit lines)
  Kinds.parse(lines.join("\n"))
}

pub fn build(kinds: Kinds, statements: [Statement]) -> Description {
  kinds.anything().with_facts(statements.map(statement => match statement {
    :kind(path, kind) if kind.starts_with(`"`) => Fact.text(path, kind.trim_chars(`"`))
    :kind(path, kind) => :kind(path, kind)
    :same(path, other) => :shared(path, other)
  }))
}

// Whether the package says that a statement is true of a description.
pub fn World.says(self, description: Description, statement: Statement) -> Bool {
  match statement {
    :kind(path, kind) if description.text_at(path) is some(text) => @is_below("\"{text}\"", kind)
    :kind(path, kind) => description.kind_at(path) is some(found) and @is_below(found, kind)
    :same(path, other) => description.shares(path, other)
  }
}
