// Kinds that carry constraints, on examples.
import unify { BadDeclaration, Clash, Constraint, Declaration, Description, Kinds }
import ./examples { catalog }

fn kind(name: Str, take constraints: List<Constraint>, parent: Str = "any") -> Declaration {
  Declaration { name, parent, constraints }
}

fn cars_as_data(take more: List<Declaration> = []) -> Kinds {
  Kinds.new(
    more + [
      Declaration { name: "color" },
      Declaration { name: "red", parent: "color" },
      Declaration { name: "white", parent: "color" },
      Declaration { name: "car", requires: [("body", "color")] },
      kind("sport", [:shared("body", "trim"), :text("badge", "GT")], "car"),
      kind("racer", [:kind("roof.stripe", "red"), :kind("owner", "any")], "sport"),
      Declaration { name: "garage", requires: [("car", "sport"), ("door", "color")] },
    ]
  )
}

test "constraints given as data hold of a kind, of those below it, and of a required value" {
  kinds = cars_as_data()
  expect "{kinds.describe("sport [trim: red]")}" == `sport [badge: "GT", body: #1 red, trim: #1]`
  expect "{kinds.describe("racer")}"
    == `racer [badge: "GT", body: #1 color, roof: [stripe: red], trim: #1]`

  expect kinds.describe("racer").kind_at("owner") == "any"
  expect "{kinds.describe("garage")}"
    == `garage [car: sport [badge: "GT", body: #1 color, trim: #1]]`
  expect kinds.describe("garage [car: [body: red, trim: white]]") fails Clash {
    path: "car.body",
    ..,
  }
}

fn data_message(take declaration: Declaration) -> Text {
  _ = cars_as_data([declaration]) catch e { return "{e}" }
  "no error"
}

test "a constraint needs a path that's well spelled and not empty" {
  path = each("", ".", "a.", "a..b", "a b")
  constraint: Constraint =
    each(:kind(path, "red"), :text(path, "x"), :shared(path, "f"), :shared("f", path))
  expect data_message(kind("a", [constraint])) == "\"{path}\" isn't a valid path"
}

test "a kind in a constraint is checked as one in `requires` is" {
  expect data_message(kind("a", [:kind(each("f", "f.g"), "blue")])) == "there is no kind named blue"
  expect data_message(kind("a", [:kind("f", "red"), :kind("f", "red")])) == "a requires f twice"
  expect data_message(kind("a", [:kind("body", "any"), :shared("body", "f")], "car"))
    == "a can only narrow the kind of body that it inherits"
}

test "constraints given as data have to end" {
  expect data_message(kind("a", [:kind("f.g", "a")])) == "the constraints of a would never end"
  expect data_message(kind("a", [:kind("f", "a")])) == "no error"
}

test "a kind that nothing can be is refused, with the clash" {
  odd = kind("odd", [:kind("body", "red"), :kind("trim", "white")], "sport")
  expect data_message(odd) == "nothing can be odd: body can't be both red and white"

  torn = kind("torn", [:text("trim.x", "a"), :text("trim.x", "b")], "sport")
  expect data_message(torn) == `nothing can be torn: body.x can't be both "a" and "b"`
}

fn describe(text: Str) -> Description { Kinds.parse(catalog).describe(text) }

test "a sentence's subject and verb agree, and agreeing doesn't make a sentence" {
  expect "{describe("sentence [subject: [number: plural]]")}"
    == "sentence [subject: noun [number: #1 plural], verb: verb [number: #1]]"

  agreeing = describe("[subject: [number: #n], verb: [number: #n]]")
  expect agreeing.covers(describe("sentence")) and not describe("sentence").covers(agreeing)
}

test "each sentence has a number of its own, and an embedded one has to agree too" {
  report = describe("report [subject: [number: singular], clause: [subject: [number: plural]]]")
  expect report.kind_at("verb.number") == "singular"
  expect report.kind_at("clause.verb.number") == "plural"

  sleeps = describe("[clause: [verb: [number: singular]]]")
  path = "clause.subject.number"
  expect report.unify(sleeps) fails Clash { path, one: "plural", other: "singular" }
  expect sleeps.unify(report) fails Clash { path, one: "singular", other: "plural" }
}

test "a required value that nobody mentioned obeys its constraints" {
  garage = describe("garage")
  expect "{garage}"
    == `garage [car: sport [badge: "GT", body: #1 color, engine: engine [power: large], trim: #1]]`

  expect garage.text_at("car.badge") == "GT" and garage.shares("car.body", "car.trim")
  expect garage.at("car") is some(car) and car.is_equivalent(describe("sport"))
}

test "a value obeys a kind's constraints once it's narrowed to it, or shared with one of it" {
  expect "{describe("car [trim: red]").narrow("", "sport")}"
    == `sport [badge: "GT", body: #1 red, engine: engine [power: large], trim: #1]`

  expect describe("car [body: red, trim: white]").narrow("", "sport") fails Clash {
    path: "body",
    ..,
  }

  expect describe("[a: car [body: red, trim: white], b: sport]").share("a", "b") fails Clash {
    path: "a.body",
    ..,
  }
}

test "a sharing between a line and its shared terms holds for every line" {
  terms = List.filled_by(200, i => "o{i}: \"x\", ").join("")
  kinds = Kinds.parse("line [currency: #c, terms: [{terms}currency: #c]];")
  lines = "a: line [terms: #t], b: line [terms: #t], c: line [terms: #t, currency: \"EUR\"]"
  order = kinds.describe("[{lines}, d: line [terms: #t], e: line]")
  expect order.text_at("a.currency") == "EUR" and order.shares("d.currency", "a.currency")
  expect order.kind_at("e.currency") == "any" and order.text_at("e.terms.o7") == "x"
  expect kinds.describe("[{lines}, d: line [terms: #t, currency: \"USD\"]]") fails Clash {
    path: "a.currency",
    ..,
  }
}

// What a text prints as once some declarations are added, or why they're refused.
fn with_added(added: Str, text: Str = "any") -> Text {
  "{Kinds.parse("{catalog}\n{added}").describe(text)}" catch e { "{e}" }
}

test "an impossible kind is named, and not one that's below it or leads to it" {
  message = "nothing can be odd: body can't be both red and white"
  expect with_added("odd < sport [body: red, trim: white]; yard [car: odd];") == message
  expect with_added("a [car: b]; b < odd; odd < sport [body: red, trim: white];") == message
  expect with_added("a [f: #x red, g: #x white, h: [i: odd]]; odd [body: #x red, trim: #x white];")
    == message
}

test "a kind is impossible even if the clash is inside a kind that it names" {
  expect with_added("a [f: garage [car: [trim: large]]];")
    == "nothing can be a: f.car.body can't be both color and large"

  expect with_added("b [f: #x sport, g: [h: #x]]; c [g: [h: [trim: large]]]; a [f: #x b, g: #x];")
    == "any"

  expect with_added("b [f: sport]; c [g: [badge: red]]; a < b [f: #x, z: c [g: #x]];")
    == `nothing can be a: f.badge can't be both "GT" and red`
}

test "a kind that leads to itself can't have a constraint, or lead to one" {
  expect with_added("link [next: link, car: sport];") == "the constraints of link would never end"
  expect with_added("person [name: #n, father: person [name: #n]];")
    == "the constraints of person would never end"

  expect with_added("a < sport [next: a];") == "the constraints of a would never end"
  expect with_added("a [next: b]; b < a [car: sport];") == "the constraints of b would never end"
}

test "a constrained kind may lead to one that leads to itself, or to its own parent" {
  sport = `sport [badge: "GT", body: #1 color, engine: engine [power: large], trim: #1]`
  expect with_added("person [mother: person]; driver < person [car: sport];", "driver")
    == "driver [car: {sport}]"

  expect with_added("list; cons < list [first: sport, rest: list];", "cons")
    == "cons [first: {sport}]"
}

test "empty brackets require a feature, and are no constraint" {
  expect with_added("link [next: link [], last: []];", "link") == "link"
  kinds = Kinds.parse("{catalog} van < car [body: [], load: []];")
  expect kinds.describe("van").kind_at("body") == "color"
  expect kinds.describe("van").kind_at("load") == "any"
}

test "a feature is listed once, and a kind that's named for it has to narrow" {
  first = each("red", "[]", "[g: red]", `"x"`)
  expect with_added("a [f: {first}, f: {each("red", "[]", "red [g: red]")}];")
    == "a requires f twice"
  expect with_added("a [f: [g: color, g: red]];", "a") == "a [f: [g: red]]"
  expect with_added("a < sentence [subject: {each("word", "word [g: red]")}];")
    == "a can only narrow the kind of subject that it inherits"

  expect with_added("a [f: [g: blue]];") == "there is no kind named blue"
}

fn parse_message(text: Str) -> Text {
  _ = Kinds.parse(text) catch e { return "{e}" }
  "no error"
}

test parse_message {
  "a [f: #x]; b [g: #x];"   => "the tag #x appears only once, on line 1, column 7"
  "a [f: #x]; b"            => "expected `;`, on line 1, column 13"
  "a < b [f: [g: #x]];"     => "the tag #x appears only once, on line 1, column 15"
  "a, b [f: #x, g: #x];"    => "no error"
  "a [f: ];"                => "expected a kind, a text, a #tag or `[`, on line 1, column 7"
  `a [f: [g: any] h: any];` => "expected `,` or `]`, on line 1, column 16"
}

fn go_together(one: Kinds, other: Kinds) -> Bool { one.anything().has_same_kinds(other.anything()) }

test "constraints count towards the same declarations, but not how they're written" {
  kinds = Kinds.parse("a [f: #x, g: #x];")
  expect go_together(kinds, Kinds.parse("a [g: #y, f: #y];"))
  expect go_together(kinds, Kinds.new([kind("a", [each(:shared("f", "g"), :shared("g", "f"))])]))
  expect not go_together(kinds, Kinds.parse("a [f: any, g: any];"))

  texts = Kinds.parse("a [f: #x text, g: #x];")
  expect go_together(texts, Kinds.parse("a [g: #x text, f: #x];"))
  expect not go_together(texts, kinds)
}
