// A slow model, written from the spec, which calls nothing of the package's. A description is just
// a list of statements about paths, and the model applies every rule until nothing new follows.
import random
import unify { Description, Fact, Kinds }

pub type Statement = kind(Text, Text) | same(Text, Text)

// `a` requires itself, `a1` narrows what it inherits, and `b1` and `b2` require each other.
const declarations = """
  a [f: a]; a1 < a [f: a1, g: b]; a2 < a; a3 < a1 [g: b1];
  b; b1 < b [g: b2]; b2 < b [g: b1, f: text];
  """

pub const kind_names: List<Text> = [
  "any",
  "a",
  "a1",
  "a2",
  "a3",
  "b",
  "b1",
  "b2",
  "text",
  `"x"`,
  `"y"`,
]

pub table parent(kind: Str) -> Str? {
  "any"          => none
  "a1" or "a2"   => "a"
  "a3"           => "a1"
  "b1" or "b2"   => "b"
  `"x"` or `"y"` => "text"
  else           => "any"
}

pub table requirement(kind: Str, feature: Str) -> Str? {
  "a"  | "f" => "a"
  "a1" | "f" => "a1"
  "a1" | "g" => "b"
  "a3" | "g" => "b1"
  "b1" | "g" => "b2"
  "b2" | "g" => "b1"
  "b2" | "f" => "text"
  _    | _   => none
}

pub fn is_below(kind: Str, general: Str) -> Bool {
  kind == general or (parent(kind) is some(above) and is_below(above, general))
}

// Every path of up to three features. The path at i goes on to those at 2i + 1 and 2i + 2.
pub const paths: List<Text> = [
  "", "f", "g", "f.f", "f.g", "g.f", "g.g",
  "f.f.f", "f.f.g", "f.g.f", "f.g.g", "g.f.f", "g.f.g", "g.g.f", "g.g.g",
]

const features: List<Text> = ["f", "g"]

fn position(path: Str) -> Size {
  paths.find_where(it => it == path) else panic("{path} is too long")
}

// For each path, a number that it shares with the paths that have the same value, and every kind
// that the value has to be. A path that doesn't exist has no kinds.
pub type Model { values: List<Int>, kinds: List<Set<Text>> }

pub fn Model.of(statements: [Statement]) -> Model {
  var model = Model {
    values: List.filled_by(paths.size, i => i),
    kinds: List.filled(paths.size, Set<Text>()),
  }

  model.mention(0)
  for statement in statements {
    match statement {
      :kind(path, kind) => {
        model.mention(position(path))
        model.kinds[position(path)].add(kind)
      }
      :same(path, other) => {
        model.mention(position(path))
        model.mention(position(other))
        model.equate(position(path), position(other))
      }
    }
  }

  loop {
    before = copy model
    model.apply_rules()
    if model == before { return model }
  }
}

fn Model.mention(edit self, at: Size) {
  @kinds[at].add("any")
  if at > 0 { @mention((at - 1) / 2) }
}

fn Model.equate(edit self, i: Size, j: Size) {
  low = min(@values[i], @values[j])
  high = max(@values[i], @values[j])
  if low != high {
    @values = @values.map(value => if value == high { low } else { value })
  }
}

fn Model.apply_rules(edit self) {
  inner = paths.size / 2
  for i in 0..paths.size {
    for kind in @kinds[i].keys() {
      if parent(kind) is some(above) { @kinds[i].add(above) }
      for k, feature in features {
        if i < inner and requirement(kind, feature) is some(value) {
          @kinds[2 * i + 1 + k].add(value)
        }
      }
    }

    for j in 0..paths.size {
      if i == j or @values[i] != @values[j] { continue }
      @kinds[j].extend(@kinds[i].keys())
      if i < inner and j < inner {
        for k in 1..=2 { @equate(2 * i + k, 2 * j + k) }
      }
    }
  }
}

pub fn Model.holds(self, statement: Statement) -> Bool {
  match statement {
    :kind(path, kind) => @kinds[position(path)].has(kind)
    :same(path, other) =>
      @holds(:kind(path, "any")) and @values[position(path)] == @values[position(other)]
  }
}

pub fn Model.is_consistent(self) -> Bool {
  @kinds.all(kinds => kinds.all(a => kinds.all(b => is_below(a, b) or is_below(b, a))))
}

// Everything that can be said about the model's paths, whether or not it's true.
pub fn all_statements() -> List<Statement> {
  var statements = List<Statement>()
  for i, path in paths {
    for kind in kind_names { statements.push(:kind(path, kind)) }
    for other in paths[..i] { statements.push(:same(other, path)) }
  }

  statements
}

// A few statements. Short paths and general kinds are likelier, so that they overlap and often fit.
pub fn draw_statements(edit rng: random.Rng) -> List<Statement> {
  List.filled_by(rng.below(5), _ => {
    path = draw(edit rng, paths)
    if rng.below(3) == 0 {
      :same(path, draw(edit rng, paths))
    } else {
      :kind(path, draw(edit rng, kind_names))
    }
  })
}

fn draw(edit rng: random.Rng, choices: [Text]) -> Text {
  choices[rng.below(min(choices.size, 3 + rng.below(2 * choices.size)))]
}

// The rest of this file translates between statements and the package.

pub fn kinds() -> Kinds { Kinds.parse(declarations) }

pub fn build(kinds: Kinds, statements: [Statement]) -> Description {
  kinds.anything().with_facts(statements.map(to_fact))
}

fn to_fact(statement: Statement) -> Fact {
  match statement {
    :kind(path, kind) if kind.starts_with(`"`) => :text(path, kind.trim_chars(`"`))
    :kind(path, kind) => :kind(path, kind)
    :same(path, other) => :shared(path, other)
  }
}

// Whether the package says that a statement is true of a description.
pub fn says(description: Description, statement: Statement) -> Bool {
  match statement {
    :kind(path, kind) if description.text_at(path) is some(text) => is_below("\"{text}\"", kind)
    :kind(path, kind) => description.kind_at(path) is some(found) and is_below(found, kind)
    :same(path, other) => description.shares(path, other)
  }
}
