// What the generated tests talk about: a tree of kinds, some features and some paths. Only
// `declare` and the functions after it call the package.
import random
import unify { Constraint, Declaration, Description, Fact, Kinds }
import ./model

pub type Statement = kind(Text, Text) | same(Text, Text)

// `parents` has every kind but `any`, each after its parent, and two quoted texts. `requirements`
// has what a kind itself requires of a feature. `paths` has every start of each of its paths.
// `constraints` has what a kind itself says about the paths from each of its values.
pub data World {
  parents: Map<Text, Text>,
  requirements: List<(Text, Text, Text)>,
  constraints: List<(Text, Statement)> = [],
  features: List<Text>,
  paths: List<Text>,
}

const texts: List<(Text, Text)> = [("text", "any"), (`"x"`, "text"), (`"y"`, "text")]

pub type Origin = handmade | drawn | constrained

pub fn World.new(origin: Origin, edit rng: random.Rng) -> World {
  match origin {
    :handmade => handmade()
    :drawn => drawn(edit rng, rarity: 3)
    :constrained => constrained(edit rng)
  }
}

// `a` requires itself, `a1` narrows what it inherits, and `b1` and `b2` require each other.
fn handmade() -> World {
  declared: List<(Text, Text)> = [
    ("a", "any"),
    ("a1", "a"),
    ("a2", "a"),
    ("a3", "a1"),
    ("b", "any"),
    ("b1", "b"),
    ("b2", "b"),
  ]
  World {
    parents: Map.of_pairs(declared + texts),
    requirements: [
      ("a", "f", "a"),
      ("a1", "f", "a1"),
      ("a1", "g", "b"),
      ("a3", "g", "b1"),
      ("b1", "g", "b2"),
      ("b2", "g", "b1"),
      ("b2", "f", "text"),
    ],
    features: ["f", "g"],
    paths: [
      "", "f", "g", "f.f", "f.g", "g.f", "g.g",
      "f.f.f", "f.f.g", "f.g.f", "f.g.g", "g.f.f", "g.f.g", "g.g.f", "g.g.g",
    ],
  }
}

// Up to nine kinds in a tree of any shape, one to four features, and up to 15 paths, which may all
// be in one line. Paths are ordered by their features, so "f.g" is before "f-1.g", unlike its text.
// A kind requires one in `rarity` of the features.
fn drawn(edit rng: random.Rng, rarity: Int) -> World {
  var names: List<Text> = ["a", "b", "c", "k", "k1", "k10", "u", "v", "ü"]
  var features: List<Text> = ["f", "f-1", "g", "ñ"]
  rng.shuffle(edit names)
  rng.shuffle(edit features)
  var world = World {
    parents: Map.of_pairs(texts),
    requirements: [],
    features: features.first_items(1 + rng.below(4)).sorted(),
    paths: [""],
  }

  declared = names.first_items(1 + rng.below(9))
  for i, name in declared {
    world.parents[name] = declared[..i].get(rng.below(i + 2)) else "any"
  }

  for name in declared {
    for feature in copy world.features {
      if rng.below(rarity) > 0 { continue }
      inherited = world.required_of(name, feature)
      choices = world.kinds().filter(kind => {
        not kind.starts_with(`"`) and inherited.all(it => world.is_below(kind, it))
      })

      world.requirements.push((name, feature, choices[rng.below(choices.size)]))
    }
  }

  for _ in 0..14 {
    start = if rng.below(2) == 0 {
      world.paths.size - 1
    } else {
      rng.below(min(world.paths.size, 3))
    }

    world.paths.push_unique(joined(world.paths[start], draw(edit rng, world.features)))
  }

  world.paths.sort_by(path => path.count("."))
  world
}

// A drawn tree with those of some drawn constraints that the model accepts. It has few
// requirements, or most of its kinds would lead to themselves.
fn constrained(edit rng: random.Rng) -> World {
  var world = drawn(edit rng, rarity: 6)
  for _ in 0..1 + rng.below(6) {
    tried = world.with_drawn_constraint(edit rng)
    if tried.endless_kinds().is_empty() and tried.kinds().all(it => model.is_possible(tried, it)) {
      world = tried
    }
  }

  world
}

// The constraint may be endless or impossible.
pub fn World.with_drawn_constraint(take self, edit rng: random.Rng) -> World {
  declared = @parents.keys()[texts.size..].map(it => it)
  kind = draw(edit rng, declared)
  short = @features + @paths.filter(it => it.count(".") is 1 | 2)
  path = draw(edit rng, short)
  if rng.below(2) == 0 {
    other = draw(edit rng, short)
    if other != path { @constraints.push((kind, :same(path, other))) }
  } else if path.has('.') {
    @constraints.push((kind, :kind(path, @kinds()[rng.below(@kinds().size)])))
  } else if @heads(kind, path).is_empty() {
    @constraints.push((kind, :kind(path, `"x"`)))
  }

  self
}

// The kinds and texts that a declaration gives a path.
fn World.heads(self, kind: Str, path: Str) -> List<Text> {
  @requirements.filter(it => it.0 == kind and it.1 == path).map(it => it.2)
    + @constraints_of(kind)
      .filter_map(it => if it is :kind(at, head) and at == path { head } else { none })
}

fn World.constraints_of(self, kind: Str) -> List<Statement> {
  @constraints.filter(it => it.0 == kind).map(it => it.1)
}

// The paths that a kind's own declaration gives, without their starts.
fn World.paths_of(self, kind: Str) -> List<Text> {
  @requirements.filter(it => it.0 == kind).map(it => it.1) + @constraints_of(kind).flat_map(it => {
    paths: List<Text> = match it {
      :kind(path, _) => [path]
      :same(path, other) => [path, other]
    }

    paths
  })
}

// Whether a kind's own declaration lists a feature.
pub fn World.lists(self, kind: Str, feature: Str) -> Bool {
  @paths_of(kind).any(path => path.cut('.').0 == feature)
}

// Each kind that's named inside a kind's brackets or its ancestors', and whatever those lead to.
pub fn World.led_to(self, kind: Str) -> List<Text> {
  var found = @named_in(kind), done = 0
  while done < found.size {
    for next in @named_in(found[done]) { found.push_unique(next) }
    done += 1
  }

  found
}

fn World.named_in(self, kind: Str) -> List<Text> {
  @kinds()
    .filter(it => @is_below(kind, it))
    .flat_map(it => { @paths_of(it).flat_map(path => @heads(it, path)) })
}

pub fn World.has_or_leads_to_constraint(self, kind: Str) -> Bool {
  not @constraints.is_empty()
    and ([kind] + @led_to(kind)).any(found => @constraints.any(it => @is_below(found, it.0)))
}

pub fn World.endless_kinds(self) -> List<Text> {
  @kinds().filter(it => @led_to(it).has(it) and @has_or_leads_to_constraint(it))
}

// Copies with one declaration edited. An edit may change nothing, or make the tree invalid.
pub fn World.variations(self) -> List<World> {
  var worlds = List<World>()
  for kind in @parents.keys() + ["new"] {
    if texts.any(it => it.0 == kind) { continue }
    var moved = self
    moved.parents[kind] = "any"
    worlds.push(moved)
  }

  for i, (kind, feature, value) in @requirements {
    edits: List<List<(Text, Text, Text)>> = [[], [(kind, "new", value)], [(kind, feature, "any")]]
    for edited in edits {
      worlds.push(World {
        ..self,
        requirements: @requirements[..i] + edited + @requirements[i + 1..],
      })
    }
  }

  worlds
}

pub fn joined(path: Str, rest: Str) -> Text { "{path}.{rest}".trim_chars(".") }

// A path without its last feature, and that feature.
pub fn split_last(path: Str) -> (Str, Str) {
  (before, after) = path.cut_last('.')
  if after is some(last) { (before, last) } else { ("", path) }
}

// A kind comes before those below it.
pub fn World.kinds(self) -> List<Text> { ["any"] + @parents.keys() }

pub fn World.is_below(self, kind: Str, general: Str) -> Bool {
  kind == general or (@parents.get(kind) is some(above) and @is_below(above, general))
}

pub fn World.clash(self, kind: Str, other: Str) -> Bool {
  not @is_below(kind, other) and not @is_below(other, kind)
}

// What a kind, and each one above it, requires of a feature.
fn World.required_of(self, kind: Str, feature: Str) -> List<Text> {
  @requirements.filter(it => it.1 == feature and @is_below(kind, it.0)).map(it => it.2)
}

// Everything that can be said about the paths, whether or not it's true.
pub fn World.all_statements(self) -> List<Statement> {
  var statements = List<Statement>()
  for i, path in @paths {
    for kind in @kinds() { statements.push(:kind(path, kind)) }
    for other in @paths[..i] { statements.push(:same(other, path)) }
  }

  statements
}

// A few statements. Short paths and general kinds are likelier, so that they overlap and often fit.
pub fn World.draw_statements(self, edit rng: random.Rng) -> List<Statement> {
  List.filled_by(rng.below(5), _ => {
    path = draw(edit rng, @paths)
    if rng.below(3) == 0 {
      :same(path, draw(edit rng, @paths))
    } else {
      :kind(path, draw(edit rng, @kinds()))
    }
  })
}

pub fn draw(edit rng: random.Rng, choices: [Text]) -> Text {
  choices[rng.below(min(choices.size, 3 + rng.below(2 * choices.size)))]
}

// Declares the kinds, and what each requires, in a new order each time, and from text or from data.
pub fn World.declare(self, edit rng: random.Rng) -> Kinds {
  var names = @parents.keys().filter(kind => not texts.any(it => it.0 == kind))
  rng.shuffle(edit names)
  if rng.below(3) == 0 { return Kinds.new(names.map(it => @as_data(it, edit rng))) }
  Kinds.parse(names.map(it => "{it} < {@parents[it]} {@brackets(it, "", edit rng)};").join("\n"))
}

fn World.as_data(self, name: Str, edit rng: random.Rng) -> Declaration {
  var requires = @requirements.filter(it => it.0 == name).map(it => (it.1, it.2))
  var constraints = @constraints_of(name).map(statement => match statement {
    :kind(path, kind) if kind.starts_with(`"`) => Constraint.text(path, kind.trim_chars(`"`))
    :kind(path, kind) => :kind(path, kind)
    :same(path, other) => :shared(path, other)
  })

  rng.shuffle(edit requires)
  rng.shuffle(edit constraints)
  Declaration { name, parent: @parents[name], requires, constraints }
}

// The features that a declaration gives one of its paths. One that has several kinds is repeated.
fn World.brackets(self, kind: Str, owner: Str, edit rng: random.Rng) -> Text {
  var entries = List<Text>()
  for feature in @features + ["new"] {
    path = joined(owner, feature)
    if not @paths_of(kind).any(it => "{it}.".starts_with("{path}.")) { continue }
    var heads = @heads(kind, path)
    inner = @brackets(kind, path, edit rng)
    head = heads.pop() else ""
    rest = if inner == "[]" and not head.is_empty() { "" } else { inner }
    entries.push("{feature}: {@tag(kind, path)} {head} {rest}")
    for other in heads { entries.push("{feature}: {other}") }
  }

  rng.shuffle(edit entries)
  "[{entries.join(", ")}]"
}

// Paths that a declaration shares, even by way of others, get one tag.
fn World.tag(self, kind: Str, path: Str) -> Text {
  var shared = Set<Text>.of([path])
  for _ in @constraints {
    for statement in @constraints_of(kind) {
      if statement is :same(a, b) and (shared.has(a) or shared.has(b)) { shared.extend([a, b]) }
    }
  }

  if shared.size == 1 { "" } else { "#{shared.keys().sorted()[0].replace(".", "_")}" }
}

pub fn build(kinds: Kinds, statements: [Statement]) -> Description {
  kinds.anything().with_facts(statements.map(statement => match statement {
    :kind(path, kind) if kind.starts_with(`"`) => Fact.text(path, kind.trim_chars(`"`))
    :kind(path, kind) => :kind(path, kind)
    :same(path, other) => :shared(path, other)
  }))
}

// Whether the package says that a statement is true of a description.
pub fn World.says(self, description: Description, statement: Statement) -> Bool {
  match statement {
    :kind(path, kind) if description.text_at(path) is some(text) => @is_below("\"{text}\"", kind)
    :kind(path, kind) => description.kind_at(path) is some(found) and @is_below(found, kind)
    :same(path, other) => description.shares(path, other)
  }
}
