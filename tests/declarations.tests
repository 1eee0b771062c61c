// Declaring kinds from text and from data, and the mistakes that are refused, on examples.
import unify { BadDeclaration, Clash, Constraint, Declaration, Kinds, ParseError }
import ./examples { catalog, orders }

// Why some declarations are refused.
fn refusal(declare: fn() -> Kinds fails BadDeclaration | ParseError) -> Text {
  _ = declare() catch e { return "{e}" }
  "no error"
}

test "declarations are checked when they're read" {
  expect Kinds.parse("vehicle; car < vehicle;") succeeds
  expect Kinds.parse("car < vehicle;") fails BadDeclaration.unknown_kind("vehicle")
  expect Kinds.parse("car") fails ParseError { line: 1, column: 4, .. }
}

fn text_refusal(text: Str) -> Text { refusal(() => Kinds.parse(text)) }

test text_refusal {
  "a; a;"                     => "there is already a kind named a"
  "a < b;"                    => "there is no kind named b"
  "a < a;"                    => "the ancestors of a go round in a circle"
  "a [f: a, f: a];"           => "a requires f twice"
  "a [f: a]; b < a [f: any];" => "b can only narrow the kind of f that it inherits"
  "a [f: #x]; b [g: #x];"     => "the tag #x appears only once, on line 1, column 7"
  "a [f: #x]; b"              => "expected `;`, on line 1, column 13"
  "a < b [f: [g: #x]];"       => "the tag #x appears only once, on line 1, column 15"
  "a, b [f: #x, g: #x];"      => "no error"
  "a [f: ];"                  => "expected a kind, a text, a #tag or `[`, on line 1, column 7"
  `a [f: [g: any] h: any];`   => "expected `,` or `]`, on line 1, column 16"
}

test "a kind can't be below text, whether it's declared from text or from data" {
  message = "code can't be below text"
  expect text_refusal("code < text; item [sku: code];") == message
  expect text_refusal("short < code; code < text;") == message

  code = Declaration { name: "code", parent: "text" }
  expect refusal(() => Kinds.new([code, Declaration { name: "item", requires: [("sku", "code")] }]))
    == message
  expect refusal(() => Kinds.new([Declaration { name: "short", parent: "code" }, code])) == message
}

test "a feature can be required to be text, or be narrowed to it" {
  kinds = Kinds.parse(each("item [id: text];", "thing [id: any]; item < thing [id: text];"))
  expect kinds.describe(`item [id: "A1"]`).text_at("id") == "A1"
}

fn kind(name: Str, take constraints: List<Constraint>, parent: Str = "any") -> Declaration {
  Declaration { name, parent, constraints }
}

fn cars_as_data(take more: List<Declaration> = []) -> Kinds {
  Kinds.new(
    more + [
      Declaration { name: "color" },
      Declaration { name: "red", parent: "color" },
      Declaration { name: "white", parent: "color" },
      Declaration { name: "car", requires: [("body", "color")] },
      kind("sport", [:shared("body", "trim"), :text("badge", "GT")], "car"),
      kind("racer", [:kind("roof.stripe", "red"), :kind("owner", "any")], "sport"),
      Declaration { name: "garage", requires: [("car", "sport"), ("door", "color")] },
    ]
  )
}

test "constraints given as data hold of a kind, of those below it, and of a required value" {
  kinds = cars_as_data()
  expect "{kinds.describe("sport [trim: red]")}" == `sport [badge: "GT", body: #1 red, trim: #1]`
  expect "{kinds.describe("racer")}"
    == `racer [badge: "GT", body: #1 color, roof: [stripe: red], trim: #1]`

  expect kinds.describe("racer").kind_at("owner") == "any"
  expect "{kinds.describe("garage")}"
    == `garage [car: sport [badge: "GT", body: #1 color, trim: #1]]`
  expect kinds.describe("garage [car: [body: red, trim: white]]") fails Clash {
    path: "car.body",
    ..,
  }
}

test "a constraint needs a path that's well spelled and not empty" {
  path = each("", ".", "a.", "a..b", "a b")
  constraint: Constraint =
    each(:kind(path, "red"), :text(path, "x"), :shared(path, "f"), :shared("f", path))
  expect refusal(() => cars_as_data([kind("a", [constraint])])) == "\"{path}\" isn't a valid path"
}

test "a kind in a constraint is checked as one in `requires` is" {
  expect refusal(() => cars_as_data([kind("a", [:kind(each("f", "f.g"), "blue")])]))
    == "there is no kind named blue"
  expect refusal(() => cars_as_data([kind("a", [:kind("f", "red"), :kind("f", "red")])]))
    == "a requires f twice"
  expect refusal(() => cars_as_data([
    kind("a", [:kind("body", "any"), :shared("body", "f")], "car"),
  ])) == "a can only narrow the kind of body that it inherits"
}

test "constraints given as data have to end" {
  expect refusal(() => cars_as_data([kind("a", [:kind("f.g", "a")])]))
    == "the constraints of a would never end"
  expect refusal(() => cars_as_data([kind("a", [:kind("f", "a")])])) == "no error"
}

test "a kind that nothing can be is refused, with the clash" {
  odd = kind("odd", [:kind("body", "red"), :kind("trim", "white")], "sport")
  expect refusal(() => cars_as_data([odd]))
    == "nothing can be odd: body can't be both red and white"

  torn = kind("torn", [:text("trim.x", "a"), :text("trim.x", "b")], "sport")
  expect refusal(() => cars_as_data([torn]))
    == `nothing can be torn: body.x can't be both "a" and "b"`
}

// What a text prints as once some declarations are added, or why they're refused.
fn with_added(added: Str, text: Str = "any") -> Text {
  "{Kinds.parse("{catalog}\n{added}").describe(text)}" catch e { "{e}" }
}

test "an impossible kind is named, and not one that's below it or leads to it" {
  message = "nothing can be odd: body can't be both red and white"
  expect with_added("odd < sport [body: red, trim: white]; yard [car: odd];") == message
  expect with_added("a [car: b]; b < odd; odd < sport [body: red, trim: white];") == message
  expect with_added("a [f: #x red, g: #x white, h: [i: odd]]; odd [body: #x red, trim: #x white];")
    == message
}

test "a kind is impossible even if the clash is inside a kind that it names" {
  expect with_added("a [f: garage [car: [trim: large]]];")
    == "nothing can be a: f.car.body can't be both color and large"

  expect with_added("b [f: #x sport, g: [h: #x]]; c [g: [h: [trim: large]]]; a [f: #x b, g: #x];")
    == "any"

  expect with_added("b [f: sport]; c [g: [badge: red]]; a < b [f: #x, z: c [g: #x]];")
    == `nothing can be a: f.badge can't be both "GT" and red`
}

test "a kind that leads to itself can't have a constraint, or lead to one" {
  expect with_added("link [next: link, car: sport];") == "the constraints of link would never end"
  expect with_added("person [name: #n, father: person [name: #n]];")
    == "the constraints of person would never end"

  expect with_added("a < sport [next: a];") == "the constraints of a would never end"
  expect with_added("a [next: b]; b < a [car: sport];") == "the constraints of b would never end"
}

test "a constrained kind may lead to one that leads to itself, or to its own parent" {
  sport = `sport [badge: "GT", body: #1 color, engine: engine [power: large], trim: #1]`
  expect with_added("person [mother: person]; driver < person [car: sport];", "driver")
    == "driver [car: {sport}]"

  expect with_added("list; cons < list [first: sport, rest: list];", "cons")
    == "cons [first: {sport}]"
}

test "empty brackets require a feature, and are no constraint" {
  expect with_added("link [next: link [], last: []];", "link") == "link"
  kinds = Kinds.parse("{catalog} van < car [body: [], load: []];")
  expect kinds.describe("van").kind_at("body") == "color"
  expect kinds.describe("van").kind_at("load") == "any"
}

test "a feature is listed once, and a kind that's named for it has to narrow" {
  first = each("red", "[]", "[g: red]", `"x"`)
  expect with_added("a [f: {first}, f: {each("red", "[]", "red [g: red]")}];")
    == "a requires f twice"
  expect with_added("a [f: [g: color, g: red]];", "a") == "a [f: [g: red]]"
  expect with_added("a < sentence [subject: {each("word", "word [g: red]")}];")
    == "a can only narrow the kind of subject that it inherits"

  expect with_added("a [f: [g: blue]];") == "there is no kind named blue"
}

test "a kind is only named for the feature where it's written, and not at its tag's other places" {
  kinds = Kinds.parse("{orders} a [f: #x red, g: #x]; b < a [g: color];")
  expect "{kinds.describe("b")}" == "b [f: #1 red, g: #1]"
  expect text_refusal("{orders} a [f: #x, g: #x red]; b < a [g: color];")
    == "b can only narrow the kind of g that it inherits"
}

test "descriptions go together only if their kinds were declared alike" {
  one = Kinds.parse("a [f: a, g: b]; b < a;").describe("a")
  reordered = Kinds.parse("b < a; a [g: b, f: a];").describe("b")
  expect "{one.unify(reordered)}" == "b"

  different = Kinds.parse(each("a [f: a, g: b]; b;", "a [f: b, g: b]; b < a;", "a; b < a;"))
  expect not one.has_same_kinds(different.describe("a"))
}

fn go_together(one: Kinds, other: Kinds) -> Bool { one.anything().has_same_kinds(other.anything()) }

test "constraints count towards the same declarations, but not how they're written" {
  kinds = Kinds.parse("a [f: #x, g: #x];")
  expect go_together(kinds, Kinds.parse("a [g: #y, f: #y];"))
  expect go_together(kinds, Kinds.new([kind("a", [each(:shared("f", "g"), :shared("g", "f"))])]))
  expect not go_together(kinds, Kinds.parse("a [f: any, g: any];"))

  texts = Kinds.parse("a [f: #x text, g: #x];")
  expect go_together(texts, Kinds.parse("a [g: #x text, f: #x];"))
  expect not go_together(texts, kinds)
}
