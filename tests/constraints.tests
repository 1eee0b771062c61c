// What a kind's constraints add to its values, on examples.
import unify { Clash, Description, Kinds }
import ./examples { catalog }

fn describe(text: Str) -> Description { Kinds.parse(catalog).describe(text) }

test "a sentence's subject and verb agree, and agreeing doesn't make a sentence" {
  expect "{describe("sentence [subject: [number: plural]]")}"
    == "sentence [subject: noun [number: #1 plural], verb: verb [number: #1]]"

  agreeing = describe("[subject: [number: #n], verb: [number: #n]]")
  expect agreeing.covers(describe("sentence")) and not describe("sentence").covers(agreeing)
}

test "each sentence has a number of its own, and an embedded one has to agree too" {
  report = describe("report [subject: [number: singular], clause: [subject: [number: plural]]]")
  expect report.kind_at("verb.number") == "singular"
  expect report.kind_at("clause.verb.number") == "plural"

  sleeps = describe("[clause: [verb: [number: singular]]]")
  path = "clause.subject.number"
  expect report.unify(sleeps) fails Clash { path, one: "plural", other: "singular" }
  expect sleeps.unify(report) fails Clash { path, one: "singular", other: "plural" }
}

test "a required value that nobody mentioned obeys its constraints" {
  garage = describe("garage")
  expect "{garage}"
    == `garage [car: sport [badge: "GT", body: #1 color, engine: engine [power: large], trim: #1]]`

  expect garage.text_at("car.badge") == "GT" and garage.shares("car.body", "car.trim")
  expect garage.at("car") is some(car) and car.is_equivalent(describe("sport"))
}

test "a value obeys a kind's constraints once it's narrowed to it, or shared with one of it" {
  expect "{describe("car [trim: red]").narrow("", "sport")}"
    == `sport [badge: "GT", body: #1 red, engine: engine [power: large], trim: #1]`

  expect describe("car [body: red, trim: white]").narrow("", "sport") fails Clash {
    path: "body",
    ..,
  }

  expect describe("[a: car [body: red, trim: white], b: sport]").share("a", "b") fails Clash {
    path: "a.body",
    ..,
  }
}

test "a sharing between a line and its shared terms holds for every line" {
  terms = List.filled_by(200, i => "o{i}: \"x\", ").join("")
  kinds = Kinds.parse("line [currency: #c, terms: [{terms}currency: #c]];")
  lines = "a: line [terms: #t], b: line [terms: #t], c: line [terms: #t, currency: \"EUR\"]"
  order = kinds.describe("[{lines}, d: line [terms: #t], e: line]")
  expect order.text_at("a.currency") == "EUR" and order.shares("d.currency", "a.currency")
  expect order.kind_at("e.currency") == "any" and order.text_at("e.terms.o7") == "x"
  expect kinds.describe("[{lines}, d: line [terms: #t, currency: \"USD\"]]") fails Clash {
    path: "a.currency",
    ..,
  }
}
