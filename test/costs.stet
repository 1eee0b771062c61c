// Runs calls under limits on their time and memory. The limits leave room for a slow machine, so
// they only catch work that grows faster than it should.
import random
import unify { Description, Kinds }
import ./helpers { check_within, features, order_of, shared_halves }

fn check_shared_terms() {
  kinds = Kinds.parse("line [terms: [{features(400, _ => `o@: "x"`)}]];")
  check_within("shared terms: read", 20s, 250, () => {
    order_of(kinds, 50_000, _ => "line [terms: #t]").text_at("i49999.terms.o399") == "x"
  })

  order = order_of(kinds, 50_000, _ => "line [terms: #t]")
  check_within("shared terms: unify", 20s, 250, () => order.unify(order).is_equivalent(order))
  check_within("shared terms: narrow", 20s, 250, () => {
    order.narrow("i7.terms.note", "text").kind_at("i0.terms.note") == "text"
  })

  check_within("shared terms: take back", 20s, 250, () => {
    shorter = order.take_back("i7")
    shorter.kind_at("i7") is none and shorter.shares("i0.terms", "i8.terms")
  })

  check_within("shared terms: clash", 20s, 250, () => {
    _ = order.unify(kinds.describe(`[i7: [terms: [o399: "y"]]]`)) catch e {
      return "{e}" == `i0.terms.o399 can't be both "x" and "y"`
    }

    false
  })
}

fn check_shared_text() {
  kinds = Kinds.parse("line [terms: \"{"x".repeat(100_000)}\"];")
  check_within("shared text", 20s, 25, () => {
    order_of(kinds, 2_000, _ => "line [terms: #t]").text_at("i7.terms")?.size == 100_000
  })
}

// Each line is only tied to the next, and their terms are mentioned from the last to the first.
fn check_chained_terms() {
  terms = "plain [{features(400, _ => `o@: "x"`)}]"
  kinds = Kinds.parse("plain; line [terms: #t {terms}, rest: [terms: #t]];")
  text = "line [rest: ".repeat(2_000) + "any" + ", terms: [own: any]]".repeat(2_000)
  check_within(
    "chained terms",
    20s,
    25,
    () => kinds.describe(text).shares("terms", "rest.rest.terms"),
  )
}

fn draw(edit rng: random.Rng, choices: List<Text>) -> Text { choices[rng.below(choices.size)] }

// The ways for lines to come to share their terms: some declarations, and what each line says.
const ways_to_share: List<(Text, Text)> = [
  ("line [terms: TERMS];", "terms: SET"),
  ("line [a: [b: [terms: TERMS]]];", "a: [b: [terms: SET]]"),
  ("line [a: [b: [terms: TERMS]]];", "a: SET"),
  ("line [a: [b: #t TERMS], z: [y: [x: #t]]];", "z: [y: SET]"),
  ("base [terms: TERMS]; line < base [unit: std];", "terms: SET"),
  ("part [terms: TERMS]; line [part: part];", "part: [terms: SET]"),
  ("line [terms: #t TERMS, order: [terms: #t]];", "terms: [own: any], order: SET"),
  ("base [terms: #t, order: [terms: #t]]; line < base [terms: TERMS];", "order: SET"),
  ("base [terms: TERMS]; line < base [terms: #t, order: [terms: #t]];", "order: SET"),
]

// A copy of the terms for each line would take several times the limit.
fn check_drawn_terms(seed: Int) {
  var rng = random.new(u64(seed))
  term = draw(edit rng, [`o@: "x"`, "o@: std", "o@: [a: [b: text]]", "o@: #@, p@: #@", "o@: #all"])
  terms = "{draw(edit rng, ["", "plain", "std"])} [{features(300, _ => term)}]"
  (declarations, says) = ways_to_share[seed % ways_to_share.size]
  kinds = Kinds.parse(`plain; std [name: "x"];` + declarations.replace("TERMS", terms))
  sets = 1 + rng.below(3)
  stated = draw(edit rng, ["", `[note: "n"]`, "[o7: any]"])
  lines = features(2_000, i => "i@: line [{says.replace("SET", "#{i % sets} {stated}")}]")
  check_within("drawn terms {seed}", 20s, 25, () => {
    order = kinds.describe("[{lines}]")
    changed = order.narrow("i1.note", "text").take_back("i7")
    order.covers(changed.unify(order))
  })
}

fn models(options: Int) -> Kinds { Kinds.parse("model [{features(options, _ => `o@: "x"`)}];") }

fn check_overridden_options() {
  kinds = models(400)
  defaults = order_of(kinds, 5_000, _ => "model")
  for option in ["o0", "o399"] {
    order = order_of(kinds, 5_000, _ => "[{option}: \"y\"]")
    check_within(
      "overriding {option}",
      20s,
      500,
      () => "{order.with_defaults(defaults)}" == "{order}",
    )
  }

  wide = models(20_000)
  check_within("overriding one of many options", 2s, 100, () => {
    "{wide.describe(`[o0: "y"]`).with_defaults(wide.describe("model"))}" == `[o0: "y"]`
  })
}

// Each line states both of the values that its default kind would join.
fn check_overridden_sharing() {
  kinds = Kinds.parse(`color; red, white < color; sport [body: #p color, trim: #p, badge: "GT"];`)
  defaults = order_of(kinds, 20_000, _ => "sport")
  time = like_unifying(order_of(kinds, 20_000, _ => "[body: red, trim: red]"), defaults)
  for trim in ["white", "text", "red [coat: white]", `red, badge: "RS"`] {
    order = order_of(kinds, 20_000, _ => "[body: red [coat: red], trim: {trim}]")
    check_within("overriding with trim: {trim}", time, 250, () => {
      order.with_defaults(defaults).is_equivalent(order)
    })
  }
}

// How a kind gives an option, and how a line overrides it.
const ways_to_override: List<(Text, Text)> = [
  (`o@: "x"`, `o@: "y"`),
  ("o@: std", `o@: [name: "y"]`),
  ("o@: [a: [b: text]]", "o@: [a: [b: std]]"),
  ("o@: #@, p@: #@", `o@: "x", p@: "y"`),
]

// The options are spread over a line of kinds, and any one of them is overridden.
fn check_drawn_override(seed: Int) {
  var rng = random.new(u64(seed)), declarations = `std [name: "x"]; m0;`
  (option, override) = ways_to_override[seed % ways_to_override.size]
  depth = [1, 2, 5, 100][rng.below(4)]
  for level in 1..=depth {
    options = features(1_000 / depth, _ => option.replace("@", "{level}_@"))
    declarations.add("m{level} < m{level - 1} [{options}];")
  }

  kinds = Kinds.parse(declarations)
  defaults = order_of(kinds, 20, _ => "m{depth}")
  level = 1 + rng.below(depth)
  line = "[{override.replace("@", "{level}_{rng.below(1_000 / depth)}")}]"
  expected = order_of(kinds, 20, _ => "m{level - 1} {line}")
  time = like_unifying(order_of(kinds, 20, _ => "any"), defaults)
  check_within("drawn override {seed}", time, 100, () => {
    order_of(kinds, 20, _ => line).with_defaults(defaults).is_equivalent(expected)
  })
}

// A time limit for what should take about as long as unifying two descriptions.
fn like_unifying(one: Description, other: Description) -> Duration {
  start = Clock.monotonic()
  _ = one.unify(other)
  (Clock.monotonic() - start) * 20 + 1s
}

fn doubling_kinds() -> Text {
  `k0 [name: "x"];` + List.filled_by(30, i => "k{i + 1} [left: k{i}, right: k{i}];").join("")
}

fn check_fitting_sharings() {
  kinds = Kinds.parse("color; car [body: color, trim: color]; sport < car [body: #p, trim: #p];")
  order = order_of(kinds, 20_000, _ => `[name: "x"]`)
  defaults = order_of(kinds, 20_000, _ => "sport")
  check_within("fitting sharings", 5s, 250, () => {
    result = order.with_defaults(defaults)
    result.shares("i19999.body", "i19999.trim") and not result.shares("i0.body", "i1.body")
  })
}

fn check_fitting_halves() {
  kinds = Kinds.parse(doubling_kinds())
  defaults = kinds.describe("k30 {shared_halves(30)}")
  check_within("fitting halves", 1s, 25, () => {
    kinds.anything().with_defaults(defaults).is_equivalent(defaults)
  })
}

// Each of the stated lines goes with each of the default ones, and with each other.
fn check_drawn_fit(seed: Int) {
  var rng = random.new(u64(seed))
  kinds = Kinds.parse("""
    color; red < color; car [body: color, trim: color]; sport < car [body: #p, trim: #p];
    {doubling_kinds()}
    """)

  stated_lines: List<Text> = [
    "any",
    "car [body: red, trim: color]",
    "[body: #@, roof: #@]",
    "[terms: #t, next: [next: car]]",
    "[left: [left: any], right: [right: any]]",
  ]

  default_lines: List<Text> = [
    "sport",
    `car [body: red, name: "x"]`,
    "[roof: #@ red, trim: #@]",
    "#all car",
    "#@ sport [next: #@]",
    "[terms: #t [body: #c, trim: #c]]",
    "[halves: k30 {shared_halves(30, "@_")}]",
  ]

  stated = drawn_order(kinds, edit rng, stated_lines)
  defaults = drawn_order(kinds, edit rng, default_lines)
  expected = "{stated.unify(defaults)}"
  check_within("drawn fit {seed}", like_unifying(stated, defaults), 500, () => {
    "{stated.with_defaults(defaults)}" == expected
  })
}

// Each line follows one of two templates, which are drawn from those given.
fn drawn_order(kinds: Kinds, edit rng: random.Rng, templates: List<Text>) -> Description {
  chosen = List.filled_by(2, _ => draw(edit rng, templates))
  order_of(kinds, 4_000, _ => draw(edit rng, chosen))
}

fn main() {
  check_shared_terms()
  check_shared_text()
  check_chained_terms()
  for seed in 0..63 { check_drawn_terms(seed) }
  check_overridden_options()
  check_overridden_sharing()
  for seed in 0..24 { check_drawn_override(seed) }
  check_fitting_sharings()
  check_fitting_halves()
  for seed in 0..20 { check_drawn_fit(seed) }
}
