// Runs each operation on descriptions that are very deep, very wide or heavily shared, and prints
// how long it took. Recursion would overflow the stack on these, and quadratic work would hang.
import unify { Clash, Declaration, Description, Fact, Kinds, ParseError }
import ./helpers { check, order_of, shared_halves }

const size = 200_000

// Defaults that wholly fit are just unified. Marking both sides differently has each one tried.
fn marked(description: Description, mark: Str) -> Description {
  description.with_facts([:text("mark", mark)])
}

fn check_each_default(what: Str, kinds: Kinds, defaults: Description) {
  stated = marked(kinds.anything(), "a")
  (misfit, expected) = (marked(defaults, "b"), marked(defaults, "a"))
  check(what, () => stated.with_defaults(misfit).is_equivalent(expected))
}

fn chain(length: Int, end: Str) -> Text { "[next: ".repeat(length) + end + "]".repeat(length) }

fn check_deep(kinds: Kinds) {
  text = chain(size, "red")
  red = kinds.describe(text)
  check("deep: read and print", () => "{kinds.describe(text)}" == text)
  check("deep: narrow and cover", () => red.covers(red.narrow("", "link")))
  check("deep: take a part", () => red.at("next")?.kind_at("next") == "any")
  check("deep: fold into a cycle", () => "{red.share("", "next")}" == "#1 red [next: #1]")

  check("deep: take back the top", () => "{red.take_back("next")}" == "any")
  check("deep: take back the bottom", () => {
    "{red.take_back(List.filled(size, "next").join("."))}" == chain(size - 1, "any")
  })

  black = kinds.describe(chain(size, "black"))
  check("deep: defaults", () => red.with_defaults(black).is_equivalent(red))
  check("deep: clash", () => {
    _ = red.unify(black) catch Clash(clash) { return clash.path.count("next") == size }
    false
  })
}

fn check_wide(kinds: Kinds) {
  apart = kinds.anything().with_facts(List.filled_by(size, i => Fact.kind("f{i}.g{i}", "red")))
  linked =
    kinds.anything().with_facts(List.filled_by(size - 1, i => Fact.shared("f{i}", "f{i + 1}")))
  check("wide: unify", () => apart.unify(apart).kind_at("f7.g7") == "red")
  check("wide: merge all", () => apart.unify(linked).features_at("f7")?.size == size)
  check("wide: defaults", () => kinds.anything().with_defaults(apart).is_equivalent(apart))
  check_each_default("wide: defaults with a misfit", kinds, apart)
}

fn check_shared(kinds: Kinds) {
  tall = kinds.describe(shared_halves(size))
  check("shared: unify and cover", () => tall.covers(tall.unify(tall)))
  check("shared: take back", () => {
    path = "left.".repeat(size - 2)
    shorter = tall.take_back(path + "right")
    shorter.shares(path + "left", path + "right") and shorter.features_at(path + "left")?.size == 0
  })

  // With a misfit, each sharing in the defaults takes a pass over the whole description.
  short = kinds.describe(shared_halves(2_000))
  check("shared: defaults", () => short.is_equivalent(kinds.anything().with_defaults(short)))
  check_each_default("shared: defaults with a misfit", kinds, short)
}

fn check_lone_tag(kinds: Kinds) {
  text = "[" + List.filled_by(size, i => "f{i}: #{i}, g{i}: #{i},\n").join("") + "last: #lone]"
  check("many tags: find the lone one", () => {
    _ = kinds.describe(text) catch ParseError(e) { return (e.line, e.column) == (size + 1, 7) }
    false
  })
}

// The defaults want all the items to be one, and each pair differs below its top.
fn check_stubborn(kinds: Kinds) {
  count = 1_000
  named = kinds.anything().with_facts(List.filled_by(count, i => Fact.text("f{i}.name", "{i}")))
  as_one = kinds.anything().with_facts(List.filled_by(count, i => Fact.shared("f0", "f{i}")))
  check("unshareable: defaults", () => named.with_defaults(as_one).is_equivalent(named))
}

// Each default sharing that's made takes a pass, so this is quadratic. README.md quotes its times.
pub fn check_many_sharings(count: Int) {
  kinds = Kinds.parse("color; red, white < color; item [body: color];")
  stated = order_of(kinds, count, i => "item [body: red, name: \"n{i}\"]")
  defaults = order_of(kinds, count, i => "[body: #p{i} white, trim: #p{i}]")
  expected = order_of(kinds, count, i => "item [body: #p{i} red, name: \"n{i}\", trim: #p{i}]")
  check("{count} sharings: defaults", () => stated.with_defaults(defaults).is_equivalent(expected))
}

// Half of the pairs only clash once they're merged, and each of those takes a pass, so this is
// cubic. README.md quotes its times.
pub fn check_hidden_clashes(count: Int) {
  kinds = Kinds.parse("")
  stated = order_of(kinds, count, i => {
    if i % 2 == 0 { "[x: \"a{i}\", y: \"b{i}\"]" } else { "[x: #a{i}, y: #a{i}, z: \"n{i}\"]" }
  })

  as_one = order_of(kinds, count, _ => "#all")
  check(
    "{count} hidden clashes: defaults",
    () => stated.with_defaults(as_one).is_equivalent(stated),
  )
}

// The defaults share nothing, but each link's kind only clashes at the end of the chain, so this is
// quadratic. README.md quotes its times.
pub fn check_distant_clashes(length: Int) {
  kinds = Kinds.parse("link [next: link]; red < link [next: red]; black < link;")
  stated = kinds.describe("link " + chain(length, "black"))
  defaults = kinds.describe("red " + chain(length, "red"))
  check(
    "{length} distant clashes: defaults",
    () => stated.with_defaults(defaults).is_equivalent(stated),
  )
}

fn check_many_kinds() {
  declarations = List.filled_by(size, i => {
    Declaration {
      name: "k{i}",
      parent: if i == 0 { "any" } else { "k{i / 2}" },
      requires: [("f{i}", "k{i}")],
    }
  })

  check("many kinds", () => Kinds.new(declarations).describe("k9").kind_at("f4.f2") == "k2")
}

const catalog = """
  number; singular, plural < number;
  word [number: number]; noun, verb < word;
  sentence [subject: noun [number: #n], verb: verb [number: #n]];
  report < sentence [clause: sentence];
  color; red, white < color; size; small, large < size;
  engine [power: size]; car [body: color, engine: engine];
  sport < car [body: #p, trim: #p, badge: "GT", engine: [power: large]];
  tuned < car [badge: "RS", engine: [power: large]];
  """

fn has_on_each_line(order: Description, count: Int, path: Str, kind: Str) -> Bool {
  List.filled_by(count, i => order.kind_at("i{i}{path}")).all(found => found == kind)
}

fn check_constraints(count: Int) {
  kinds = Kinds.parse(catalog)
  var order = kinds.anything()
  check("constraints: read and unify", () => {
    order =
      order_of(kinds, count, _ => "car [trim: red]").unify(order_of(kinds, count, _ => "sport"))
    has_on_each_line(order, count, ".body", "red")
  })

  for default in [`[name: "x"]`, `sport [name: "x"]`] {
    check("constraints: defaults {default}", () => {
      named = order.with_defaults(order_of(kinds, count, _ => default))
      has_on_each_line(named, count, ".name", "text")
    })
  }

  check("constraints: nested reports", () => {
    last = "report [subject: [number: plural]]"
    reports = kinds.describe("report [clause: ".repeat(count) + last + "]".repeat(count))
    reports.kind_at("clause.".repeat(count) + "verb.number") == "plural"
  })
}

fn check_taking_back(car: Str) {
  order = order_of(Kinds.parse(catalog), size, _ => "{car} [body: red]")
  var changed = order
  check("wide: take back the body of a {car}", () => {
    changed = order.take_back("i7.body")
    changed.kind_at("i7.body") == "color"
  })

  check("wide: the others stay red", () => {
    List.filled_by(size, i => changed.kind_at("i{i}.body")).count(it => it == "red") == size - 1
  })
}

// None of these merges two values, so each is tried in place, whether or not it fits.
fn check_default_kinds(count: Int) {
  kinds = Kinds.parse(catalog)
  for (stated, default, kind) in [
    ("car", "tuned", "tuned"),
    (`car [badge: "X"]`, "tuned", "car"),
    ("car [body: red]", "sport", "sport"),
    ("[verb: [number: plural]]", "sentence", "sentence"),
  ] {
    order = marked(order_of(kinds, count, _ => stated), "a")
    defaults = marked(order_of(kinds, count, _ => default), "b")
    check("constraints: {stated} with the defaults {default}", () => {
      has_on_each_line(order.with_defaults(defaults), count, "", kind)
    })
  }
}

// Each default kind merges two values, which takes a pass. README.md quotes its times.
pub fn check_joining_constraints(count: Int) {
  kinds = Kinds.parse(catalog)
  order = marked(order_of(kinds, count, _ => "car [trim: red]"), "a")
  defaults = marked(order_of(kinds, count, _ => "sport"), "b")
  check("{count} joining constraints: defaults", () => {
    has_on_each_line(order.with_defaults(defaults), count, ".body", "red")
  })
}

fn numbered_kinds(count: Int, declaration: fn(Int) -> Text) -> Kinds {
  Kinds.parse(`j0; k0 [name: "x"];` + List.filled_by(count, i => declaration(i)).join(""))
}

fn check_large_declarations() {
  check("constraints: a deep declaration", () => {
    kinds = Kinds.parse("link; a [f: {"link [next: ".repeat(size)}link{"]".repeat(size)}];")
    kinds.describe("a").kind_at("f" + ".next".repeat(size)) == "link"
  })

  check("constraints: a long chain of kinds", () => {
    kinds = numbered_kinds(50_000, i => "k{i + 1} [next: k{i}];")
    last = kinds.describe("k50000")
    kinds.describe("{last}").text_at("next.".repeat(50_000) + "name") == "x"
  })

  // A value of the last kind would have 2^60 parts, but nobody asks for one.
  check("constraints: kinds that double", () => {
    kinds = numbered_kinds(60, i => "k{i + 1} [left: k{i}, right: k{i}, name: \"{i}\"];")
    kinds.describe("k17").text_at("right.".repeat(17) + "name") == "x"
  })

  check("constraints: kinds that double and share", () => {
    kinds = numbered_kinds(1_000, i => {
      "j{i + 1} [left: #x, right: #x]; k{i + 1} < j{i + 1} [left: k{i}, right: k{i}];"
    })

    kinds.describe("k1000").text_at("right.left.".repeat(500) + "name") == "x"
  })
}

fn main() {
  kinds = Kinds.parse("link [next: link]; red, black < link;")
  check_deep(kinds)
  check_wide(kinds)
  check_shared(kinds)
  check_lone_tag(kinds)
  check_stubborn(kinds)
  check_many_sharings(2_000)
  check_hidden_clashes(200)
  check_distant_clashes(8_000)
  check_many_kinds()
  check_constraints(50_000)
  for car in ["car", "sport"] { check_taking_back(car) }
  check_default_kinds(50_000)
  check_joining_constraints(1_000)
  check_large_declarations()
}
