// A tag that's written only once shares nothing, so it's refused as a likely misspelling.
import random
import unify { Clash, Kinds, ParseError }
import ./worlds { Origin, Statement, World, build, draw, joined }

// The kinds of README.md's example.
fn cars() -> Kinds {
  Kinds.parse("""
    color; red, white < color;
    engine; petrol, electric < engine;
    car [engine: engine, body: color];
    roadster < car [engine: petrol];
    """)
}

// What a text prints as, or why it's refused.
fn answer(text: Str) -> Text {
  "{cars().describe(text)}" catch e { "{e}" }
}

test "the first tag that's written only once is named, with the place of its #" {
  expect answer("car [body: #paint, trim: #piant]")
    == "the tag #paint appears only once, on line 1, column 12"

  expect answer("[body: #p red, trim: #p,\nroof: #q]")
    == "the tag #q appears only once, on line 2, column 7"
}

test "a # in a quoted text or a comment is no tag" {
  expect answer(`[body: #p red, name: "#p"] // #p`)
    == "the tag #p appears only once, on line 1, column 8"

  expect answer(`[name: "#p"] // #q`) == `[name: "#p"]`
}

test "a lone tag comes after any other ParseError, and before a clash" {
  expect answer("car [body: #paint, trim: purple]")
    == "there is no kind named purple, on line 1, column 26"

  expect answer("[body: #p] red") == answer("[body: []] red")
  expect answer("car [body: #paint petrol]")
    == "the tag #paint appears only once, on line 1, column 12"
}

test "a tag's name has to follow its # at once" {
  expect answer(each("car [body: # red, trim: # red]", "car [body: #// x\np, trim: #p]"))
    == "expected a tag, on line 1, column 13"

  expect Kinds.parse("a [f: # x, g: #x];") fails ParseError {
    message: "expected a tag",
    line: 1,
    column: 8,
    ..,
  }

  expect answer("car [body: #red, trim: #red]") == "car [body: #1 color, trim: #1]"
  expect answer(`[note: "# red"]`) == `[note: "# red"]`
}

test "a tag may be written twice on one value" {
  expect answer("#me [self: #me]") == "#1 [self: #1]"
  expect answer("[body: #p, body: #p red]") == "[body: red]"
}

test "a part prints no tag for what it only shared with the rest" {
  part =
    cars().describe("[front: [body: #p red], trim: #p]").at("front") else panic("it has a front")
  expect "{part}" == "[body: red]"
  expect cars().describe("{part}").is_equivalent(part)
}

// One place where a tag is written: the path of its value, all the text before its #, and whether
// there's a gap between that and its name.
data Mention { tag: Text, path: Text, before: Text, has_gap: Bool }

// A drawn text, with a record of what went into it, so that the test needn't parse it.
type Sample { text: Text = "", mentions: List<Mention> = [], statements: List<Statement> = [] }

const tags: List<Text> = ["p", "pp", "P", "1", "ñ"]
const gaps: List<Text> = [" ", "\n", "\r\n\t", " // #p \"#q\n", "\t", "\r", "//\r"]

// Features may repeat, so a tag can be written twice on one value.
fn Sample.add_value(edit self, world: World, edit rng: random.Rng, path: Str, depth: Int) {
  if rng.below(3) > 0 { @add_tag(edit rng, path) }
  if rng.below(4) == 0 {
    kind = if rng.below(2) == 0 {
      "\"#{draw(edit rng, tags)}\""
    } else {
      draw(edit rng, world.kinds())
    }

    @statements.push(:kind(path, kind))
    @add_token(edit rng, kind)
  }

  @statements.push(:kind(path, "any"))
  @add_token(edit rng, "[")
  for _ in 0..rng.below(2 * depth + 1) {
    feature = draw(edit rng, world.features)
    @add_token(edit rng, "{feature}:")
    @add_value(world, edit rng, joined(path, feature), depth - 1)
    @add_token(edit rng, ",")
  }

  @add_token(edit rng, "]")
}

// It usually repeats a lone tag, or few texts would be accepted.
fn Sample.add_tag(edit self, edit rng: random.Rng, path: Str) {
  var tag = draw(edit rng, tags)
  if rng.below(4) > 0 and @first_lone_tag() is some(lone) { tag = lone.tag }
  for earlier in @mentions.filter(it => it.tag == tag) {
    @statements.push(:same(earlier.path, path))
  }

  has_gap = rng.below(16) == 0
  @mentions.push(Mention { tag, path, before: @text, has_gap })
  if has_gap { @add_token(edit rng, "#") } else { @text.add("#") }
  @add_token(edit rng, tag)
}

fn Sample.add_token(edit self, edit rng: random.Rng, token: Str) {
  @text.add("{token}{draw(edit rng, gaps)}")
}

fn Sample.first_lone_tag(self) -> Mention? {
  @mentions.first_where(mention => @mentions.count(it => it.tag == mention.tag) == 1)
}

fn Sample.refusal(self) -> ParseError? {
  if @mentions.first_where(it => it.has_gap) is some(spaced) {
    return error_after("{spaced.before}#", "expected a tag")
  }

  lone = try @first_lone_tag()
  error_after(lone.before, "the tag #{lone.tag} appears only once")
}

fn error_after(before: Str, message: Str) -> ParseError {
  lines = before.split('\n').list()
  ParseError {
    message,
    offset: before.size,
    line: lines.size,
    column: lines[lines.size - 1].char_count() + 1,
  }
}

fn parse_error(kinds: Kinds, text: Str) -> ParseError? {
  _ = kinds.describe(text) catch e {
    return if e is ParseError(it) { it } else { none }
  }

  none
}

test "a text is refused just for a gap in a tag or a lone one, or has every sharing" (seed: u64) {
  var rng = random.new(seed)
  world = World.new(each(Origin.all), edit rng)
  kinds = world.declare(edit rng)
  for _ in 0..20 {
    var sample = Sample {}
    sample.add_value(world, edit rng, "", depth: 2)
    if sample.refusal() is some(refusal) {
      expect parse_error(kinds, sample.text) == refusal
      continue
    }

    expected = build(kinds, sample.statements) catch Clash(_) {
      expect kinds.describe(sample.text) fails Clash { .. }
      continue
    }

    expect kinds.describe(sample.text).is_equivalent(expected)
  }
}
