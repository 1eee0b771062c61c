import ./src/names
import ./tests/examples { cars }

fn describe(text: Str) -> Description { cars().describe(text) }

fn reprinted(text: Str) -> Text { "{describe(text)}" }

test reprinted {
  "[]"                                   => "any"
  "car[trim:red,body:black,] // A car."  => "car [body: black, trim: red]"
  "car [engine: [power: any]]"           => "car [engine: engine [power: size]]"
  "[b: #paint red, a: #paint]"           => "[a: #1 red, b: #1]"
  "[a: #x color, b: #x red [c: []]]"     => "[a: #1 red [c: any], b: #1]"
  "[a: [b: color], a: [b: red, c: []]]"  => "[a: [b: red, c: any]]"
  "[a: #x, b: #x, c: #y, d: #y [e: #x]]" => "[a: #1, b: #1, c: #2 [e: #1], d: #2]"
  "#me [self: #me]"                      => "#1 [self: #1]"
  "person [mother: [mother: []]]"        => "person [mother: person [mother: person]]"
  `[name: "a \"b\" \\ // ]", año: ""]`   => `[año: "", name: "a \"b\" \\ // ]"]`
}

fn description_error(text: Str) -> Text {
  _ = describe(text) catch e {
    return match e {
      ParseError(it) => "{it.line}:{it.column} {it.message}"
      else => "{e}"
    }
  }

  "no error"
}

test description_error {
  ""                          => "1:1 expected a kind, a text, a #tag or `[`"
  "[a: ]"                     => "1:5 expected a kind, a text, a #tag or `[`"
  "[a: blue]"                 => "1:5 there is no kind named blue"
  "[a: red b: red]"           => "1:9 expected `,` or `]`"
  "[a: [] b: red]"            => "1:8 expected `,` or `]`"
  "[,]"                       => "1:2 expected a feature or `]`"
  "[a: #x, b: #x [c: #y]]"    => "1:19 the tag #y appears only once"
  "[a: #]"                    => "1:6 expected a tag"
  `[a: "red]`                 => "1:5 this text has no closing quote"
  `"a\n"`                     => "1:3 only a quote or a backslash can follow a backslash"
  "[a: #x red, b: #x black]"  => "a can't be both red and black"
  `[a: "x", a: "y"]`          => `a can't be both "x" and "y"`
  "roadster [engine: diesel]" => "engine can't be both petrol and diesel"
}

test "nothing may follow a description" {
  expect describe(each("red red", "[] []", "[]]", "red,")) fails ParseError { .. }
}

test "a space from outside ASCII doesn't become part of a tag or a feature" {
  expect describe("[body: #p, trim: #p\u{a0}red]") fails ParseError { line: 1, column: 20, .. }
  expect describe("car [\u{3000}body: large]") fails ParseError { line: 1, column: 6, .. }
  expect Kinds.parse("color; car [\u{a0}body: color];") fails ParseError { line: 1, column: 13, .. }
  expect describe("car").narrow("body\u{200b}", "large") fails BadFact.bad_path(_)
}

test "any text can be written and read back" (text: Text) {
  written = "[word: {names.quoted(text)}]"
  expect reprinted(written) == written
}

fn outcome(one: Str, other: Str) -> Text {
  "{describe(one).unify(describe(other))}" catch Clash(clash) { "clash at '{clash.path}'" }
}

// The result, which has to be the same in either order.
fn unified(one: Str, other: Str) -> Text {
  expect outcome(one, other) == outcome(other, one)
  outcome(one, other)
}

test "unifying keeps the features of both, and the narrower of two kinds" {
  expect unified("car [body: red]", "van [trim: black]") == "van [body: red, trim: black]"
  expect unified("any", "car [body: red]") == "car [body: red]"
  expect unified("[name: text]", `[name: "Comet"]`) == `[name: "Comet"]`
}

test "a new fact spreads through every path that shares its value" {
  expect unified("[a: #1, b: #1]", "[b: red]") == "[a: #1 red, b: #1]"
  expect unified("[a: #1, b: #1, c: [x: red]]", "[a: [y: black], b: #1, c: #1]")
    == "[a: #1 [x: red, y: black], b: #1, c: #1]"
}

test "values that are only alike stay separate" {
  expect unified("[a: red]", "[b: red]") == "[a: red, b: red]"
}

test "a narrower kind narrows the features that it requires" {
  expect unified("car [engine: #1, spare: #1]", "roadster")
    == "roadster [engine: #1 petrol, spare: #1]"

  expect unified("car", "[engine: [power: any]]") == "car [engine: engine [power: size]]"
}

test "sharing can make a cycle, and cycles unify" {
  expect unified("[a: #1, b: [c: #1]]", "[a: #1, b: #1]") == "[a: #1 [c: #1], b: #1]"
  expect unified("#1 [n: [n: #1]]", "#1 [n: [n: [n: #1]]]") == "#1 [n: #1]"
}

test "a clash is found at the root, at a feature, through sharing and through a requirement" {
  expect unified("van", "roadster") == "clash at ''"
  expect unified("[engine: [power: small]]", "[engine: [power: large]]")
    == "clash at 'engine.power'"

  expect unified("[a: #1, b: #1]", "[a: red, b: black]") == "clash at 'a'"
  expect unified("roadster", "[engine: electric]") == "clash at 'engine'"
  expect unified(`[name: "Comet"]`, `[name: "comet"]`) == "clash at 'name'"
}

test "a clash leaves both inputs as they were" {
  one = describe("[a: #1, b: #1, z: red]")
  other = describe("[a: small, c: van, z: black]")
  expect one.unify(other) fails Clash { path: "z", one: "red", other: "black" }
  expect "{one}" == "[a: #1, b: #1, z: red]" and "{other}" == "[a: small, c: van, z: black]"
}

const two_cars = `[a: #1 roadster [name: "Comet"], b: #1, c: van [body: red], owner: person]`

fn kind_at(path: Str) -> Text? { describe(two_cars).kind_at(path) }

test kind_at {
  ""                           => "any"
  "b"                          => "roadster"
  "b.name"                     => "text"
  "c.body"                     => "red"
  "a.engine"                   => "petrol"
  "a.engine.power"             => "size"
  "owner.mother.mother.mother" => "person"
  "c.engine.tank"              => none
  "a.engine.name"              => none
  "a..name"                    => none
  "a."                         => none
}

test "only a particular text can be read" {
  expect describe(two_cars).text_at("b.name") == "Comet"
  expect describe(two_cars).text_at(each("b", "b.body", "nowhere")) is none
}

test "a value's features are those that are stated and those that are required" {
  both = describe(two_cars)
  expect both.features_at("a") is some(["body", "engine", "name"])
  expect both.features_at("a.engine") is some(["power", "tank"])
  expect both.features_at("c.body") is some([]) and both.features_at("d") is none
}

fn shares(path: Str, other: Str) -> Bool { describe(two_cars).shares(path, other) }

test shares {
  "a", "b"                              => true
  "a.engine.tank", "b.engine.tank"      => true
  "a.engine.tank", "b.engine.power"     => false
  "a.engine.power", "c.engine.power"    => false
  "owner.mother", "owner.mother.mother" => false
  "nowhere", "nowhere"                  => false
}

fn part(text: Str, path: Str) -> Text? { "{try describe(text).at(path)}" }

test part {
  "[a: [x: #1, y: #1, z: #2 red], b: #2]", "a" => "[x: #1, y: #1, z: red]"
  "#1 [a: red [up: #1]]", "a"                  => "#1 red [up: [a: #1]]"
  "roadster [body: red]", "engine"             => "petrol"
  "roadster", "wings"                          => none
}

test "a description can be built from facts" {
  built = cars().anything().with_facts([
    :kind("", "car"),
    :shared("trim", "body"),
    :kind("trim", "red"),
    :text("owner.name", `Kim "]`),
    :part("engine", describe("diesel [power: #1, tank: #1]")),
  ])

  expect "{built}"
    == `car [body: #1 red, engine: diesel [power: #2 size, tank: #2], owner: [name: "Kim \"]"], trim: #1]`
}

test "narrowing one path narrows every path that shares it" {
  matching = describe("car").share("body", "seats.color")
  expect matching.kind_at("seats.color") == "color"
  expect matching.narrow("seats.color", "red").kind_at("body") == "red"
  expect matching.narrow("seats.color", "large") fails Clash { path: "body", .. }
}

test "a part can be unified at a path, and a clash names the whole path" {
  expect "{describe("van").unify_at("engine", describe("[power: large]"))}"
    == "van [engine: engine [power: large]]"

  expect describe("van").unify_at("engine", describe("[power: red]")) fails Clash {
    path: "engine.power",
    ..,
  }
}

test "a fact needs a valid path and a declared kind" {
  path = each("a..b", ".", "a.", "a b", "a: red")
  expect describe("car").narrow(path, "red") fails BadFact.bad_path(_)
  expect describe("car").share("body", path) fails BadFact.bad_path(_)
  expect describe("car").narrow("body", "blue") fails BadFact.unknown_kind("blue")
}

type Relation = equivalent | more_general | more_specific | unrelated

fn relation(one: Str, other: Str) -> Relation {
  a = describe(one)
  b = describe(other)
  expect a.is_equivalent(b) == (a.covers(b) and b.covers(a))
  match (a.covers(b), b.covers(a)) {
    (true, true) => :equivalent
    (true, false) => :more_general
    (false, true) => :more_specific
    (false, false) => :unrelated
  }
}

test relation {
  "any", "van [body: red]"                             => :more_general
  "van", "car"                                         => :more_specific
  "van", "roadster"                                    => :unrelated
  "[a: any]", "any"                                    => :more_specific
  "[a: red]", "[b: red]"                               => :unrelated
  "[a: text]", `[a: "x"]`                              => :more_general
  "[a: red, b: red]", "[a: #1 red, b: #1]"             => :more_general
  "[a: red, b: red]", "[a: #1, b: #1]"                 => :unrelated
  "car", "car [engine: [power: size]]"                 => :equivalent
  "[engine: combustion [tank: size]]", "roadster"      => :more_general
  "[engine: [tank: #1, power: #1]]", "roadster"        => :unrelated
  "[a: [body: #1], b: [body: #1]]", "[a: #1 car, b: #1]" => :more_general
  "[a: [body: #1], b: [body: #1]]", "[a: car, b: car]" => :unrelated
  "person", "#1 person [mother: #1]"                   => :more_general
  "#1 [n: [n: #1]]", "#1 [n: #1]"                      => :more_general
}

test "a bad name or fact can be shown to a person" {
  expect "{BadDeclaration.bad_name("a b")}" == `"a b" isn't a valid name`
  expect "{BadFact.bad_path("a..b")}" == `"a..b" isn't a valid path`
  expect "{BadFact.unknown_kind("blue")}" == "there is no kind named blue"
}
