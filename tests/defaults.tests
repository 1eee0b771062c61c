// Defaults, on examples and against a slow version of the rules in README.md and NOTES.md.
import random
import unify { Kinds }
import ./examples { cars, catalog, orders }
import ./model { Model, draw_crowded }
import ./worlds { Origin, Statement, World, build, joined }

fn defaulted(kinds: Kinds, stated: Str, defaults: Str) -> Text {
  "{kinds.describe(stated).with_defaults(kinds.describe(defaults))}"
}

test "a default fills what's open, and leaves what's stated" {
  expect defaulted(cars(), "car [body: red]", "van [body: white, trim: black]")
    == "van [body: red, trim: black]"
  expect defaulted(cars(), `[a: "x"]`, `[a: "y", b: "y"]`) == `[a: "x", b: "y"]`
}

test "a default can't override a stated fact through sharing or a requirement" {
  expect defaulted(cars(), "[a: #1 red, b: #1]", "[b: black]") == "[a: #1 red, b: #1]"
  expect defaulted(cars(), "roadster", "[engine: diesel]") == "roadster [engine: petrol]"
}

test "a default kind that doesn't fit gives way to the nearest that does" {
  expect defaulted(cars(), "[engine: diesel]", "roadster") == "car [engine: diesel]"
}

test "a default kind that doesn't fit gives only the features that are spelled out" {
  expect cars().describe("roadster").is_equivalent(cars().describe("roadster [engine: petrol]"))
  expect defaulted(cars(), "van", "roadster") == "van"
  expect defaulted(cars(), "van", "roadster [engine: petrol]") == "van [engine: petrol]"
}

test "a default feature goes with the kind that brings it in" {
  standard = "petrol [power: small, tank: large]"
  expect defaulted(cars(), "electric", standard) == "electric [power: small]"
  expect defaulted(cars(), "diesel", standard) == "diesel [power: small, tank: large]"
}

test "a stated value spreads to the paths that share it by default, whichever has it" {
  matching = "[a: #1 white, b: #1]"
  expect defaulted(cars(), each("[a: red]", "[b: red]"), matching) == "[a: #1 red, b: #1]"
}

test "paths that can't share a default still each get what fits of it" {
  expect defaulted(cars(), "[a: van, b: roadster]", "[a: #1 car [body: red], b: #1, c: #1]")
    == "[a: #1 van [body: #2 red], b: roadster [body: #2], c: #1]"

  expect defaulted(cars(), "[a: [x: red], b: [x: black]]", "[a: #1 [y: white], b: #1]")
    == "[a: [x: red, y: #1 white], b: [x: black, y: #1]]"
}

test "a default sharing is left out even if its clash only shows once everything is merged" {
  stated = "[a: [x: #1, y: #1], b: [x: red, y: black]]"
  expect defaulted(cars(), stated, "[a: #1, b: #1]") == stated
}

test "of two defaults that compete, the shorter path wins, and then the first in the alphabet" {
  expect defaulted(cars(), "[a: [x: #1], b: #1]", "[a: [x: red], b: black]")
    == "[a: [x: #1 black], b: #1]"
  expect defaulted(cars(), "[a: #1, b: #1]", "[b: red, a: black]") == "[a: #1 black, b: #1]"
}

test "the alphabet that picks a default goes by bytes" {
  kinds = Kinds.parse(orders)
  expect defaulted(kinds, "[body: #p, Trim: #p]", "[body: red, Trim: white]")
    == "[Trim: #1 white, body: #1]"

  expect defaulted(kinds, "[i2: #p, i10: #p]", "[i2: red, i10: white]") == "[i10: #1 white, i2: #1]"
}

test "a default sharing wins over a default kind, even one whose features are spelled out" {
  standard = "[engine: #1 petrol [tank: large], spec: [engine: #1]]"
  expect defaulted(cars(), each("[engine: electric]", "[spec: [engine: electric]]"), standard)
    == "[engine: #1 electric, spec: [engine: #1]]"
}

test "spelling out a default kind's features doesn't put it ahead of an earlier path" {
  rear = each("petrol", "petrol [tank: size]", "petrol [tank: large]")
  expect defaulted(cars(), "[front: #1, rear: #1]", "[front: electric, rear: {rear}]")
    == "[front: #1 electric, rear: #1]"

  expect defaulted(
    cars(),
    "[axle: [rear: #1], front: #1]",
    "[axle: [rear: {rear}], front: electric]",
  ) == "[axle: [rear: #1 electric], front: #1]"
}

fn constrained() -> Kinds { Kinds.parse(catalog) }

test "a default kind brings its constraints" {
  sport = `sport [badge: "GT", body: #1 red, engine: engine [power: large], trim: #1]`
  expect defaulted(constrained(), "car [body: red]", "sport [body: white]") == sport
  expect defaulted(constrained(), each("car [trim: red]", "car [body: red, trim: red]"), "sport")
    == sport
}

test "each line gets a sharing of its own from its default kind" {
  kinds = Kinds.parse("color; car [body: color, trim: color]; sport < car [body: #p, trim: #p];")
  expect defaulted(kinds, `[i0: [name: "x"], i1: [name: "x"]]`, "[i0: sport, i1: sport]")
    == `[i0: sport [body: #1 color, name: "x", trim: #1], i1: sport [body: #2 color, name: "x", trim: #2]]`
}

test "a line that doesn't fit its default kind doesn't cost the others theirs" {
  stated = `[i0: [name: "x"], i1: [body: red, trim: white], i2: [trim: red]]`
  expect defaulted(Kinds.parse(orders), stated, "[i0: sport, i1: sport, i2: sport]")
    == `[i0: sport [body: #1 color, name: "x", trim: #1], i1: car [body: red, trim: white], `
      + "i2: sport [body: #2 red, trim: #2]]"
}

test "a default fills a choice that was taken back" {
  kinds = Kinds.parse(orders)
  chosen = kinds.describe("sport [body: red]")
  defaults = kinds.describe("[trim: white]")
  expect "{chosen.with_defaults(defaults)}" == "sport [body: #1 red, trim: #1]"
  expect "{chosen.take_back("trim").with_defaults(defaults)}" == "sport [body: #1 white, trim: #1]"
}

test "a default kind's halves stay shared" {
  kinds = Kinds.parse(`k0 [name: "x"]; k1 [left: k0, right: k0]; k2 [left: k1, right: k1];`)
  expect defaulted(kinds, "any", "k2 [left: #a [left: #b, right: #b], right: #a]")
    == `k2 [left: #1 k1 [left: #2 k0 [name: "x"], right: #2], right: #1]`
}

test "a default kind whose constraints don't fit leaves only what the defaults spell out" {
  expect defaulted(constrained(), "car [body: red, trim: white]", "sport")
    == "car [body: red, engine: engine [power: large], trim: white]"

  expect defaulted(constrained(), "[engine: [power: small]]", "sport")
    == "car [body: color, engine: engine [power: small]]"
}

test "a constraint isn't given up for a default" {
  stated = "[a: car [body: red, trim: white], b: sport]"
  expect defaulted(constrained(), stated, "[a: #s, b: #s]") == "{constrained().describe(stated)}"
  expect defaulted(constrained(), "sport", `[badge: "RS", engine: [power: small]]`)
    == "{constrained().describe("sport")}"
}

test "a sharing that a constraint added to the defaults takes its turn, and brings its kind" {
  expect defaulted(constrained(), "[b: [c: [d: red]]]", "[a: #1 sport, b: [c: [d: #1]]]")
    == `[a: sport [badge: "GT", body: #1 color, engine: engine [power: large], trim: #1], b: [c: [d: red]]]`
}

test "a cycle of defaults ends, even on kinds that require each other forever" {
  kinds = Kinds.parse("day [next: night]; night [next: day];")
  expect defaulted(kinds, "day", "#1 [next: #1]") == "#1 day [next: night [next: #1]]"
}

test "a cycle of defaults ends, even if its constraints could go on fitting forever" {
  kinds = Kinds.parse("head, tail [f: tail]; k [a: #x, next: [a: [f: #x]]];")
  stated = kinds.describe("[a: head]")
  result = stated.with_defaults(kinds.describe("#1 k [next: #1]"))
  expect stated.covers(result) and kinds.describe("{result}").is_equivalent(result)

  // There are two stated values and five kinds.
  expect result.kind_at(List.filled(6, "next").join(".")) == "k"
  expect result.kind_at(List.filled(7, "next").join(".")) == "any"
}

test "cutting a cycle short costs no default that stays clear of it" {
  kinds = Kinds.parse("head, tail [f: tail]; k [a: #x, next: [a: [f: #x]]];")
  stated = kinds.describe(`[loop: [a: head], name: "mine"]`)
  defaults = kinds.describe(`[loop: #c k [next: #c], name: #n "other", note: "kept", title: #n]`)
  result = stated.with_defaults(defaults)
  expect result.kind_at("loop.next") == "k" and result.text_at("note") == "kept"
  expect result.text_at("title") == "mine" and result.shares("title", "name")
}

test "a default that's clear of a cycle applies after the cut, even if the cycle leads to it too" {
  kinds = Kinds.parse("head, tail [f: tail]; k [a: #x, next: [a: [f: #x]]];")
  deep = "[z: ".repeat(20) + "[one: #n, other: #n]" + "]".repeat(20)
  defaults = kinds.describe("[loop: #c k [next: #c, tag: #n [note: \"other\"]], z: {deep}]")
  result = kinds.describe(`[loop: [a: head, tag: [note: "mine"]]]`).with_defaults(defaults)
  path = "z.".repeat(21)
  expect result.kind_at("loop" + ".next".repeat(20)) is none
  expect result.text_at("{path}one.note") == "mine" and result.shares("{path}one", "{path}other")
}

test "cutting a cycle short may change which of two competing defaults wins" {
  (unused, roof) = each(("", "white"), ("unused;", "red"))
  links = List.filled_by(11, i => "next: [n: \"{i + 2}\", ").join("")
  train = "train [e: #e, f: #e, n: \"1\", {links}paint: warm{"]".repeat(12)};"
  kinds = Kinds.parse("warm, white; red < warm; {train} {unused}")
  stated = kinds.describe(`[a: #s [paint: #p], b: #s, c: [roof: #p], name: "x"]`)
  defaults = kinds.describe("[a: train, b: #c [next: #c, paint: white], c: [roof: red]]")
  expect stated.with_defaults(defaults).kind_at("c.roof") == roof
}

test "a cycle of defaults with constraints can follow a stated list to its end" {
  kinds = Kinds.parse("k [a: [f: #x], next: [a: #x]];")
  list = List.filled_by(12, i => "\"{i}\" [f: ").join("") + `"end"` + "]".repeat(12)
  result = kinds.describe("[a: {list}]").with_defaults(kinds.describe("#1 k [next: #1]"))
  last = List.filled(12, "next").join(".")
  expect result.text_at("{last}.a") == "end" and result.shares("{last}.next", "")
}

// Offers the defaults to the stated model one at a time, strongest first. It keeps each that fits.
// It never cuts a cycle short, which the examples above cover.
fn offer_defaults(world: World, stated: [Statement], statements: [Statement]) -> Model {
  var result = Model.of(world, stated), defaults = Model.of(world, statements)
  var spelled_out = Model.of_paths(world, statements)

  // Shorter paths come first, and then the alphabet. A path is left off if it can't be there, or
  // has come to share its default with an earlier one, since it has nothing of its own to add.
  var paths: List<Text> = [""], done = 0
  while done < paths.size {
    owner = paths[done]
    done += 1
    for feature in world.features {
      path = joined(owner, feature)
      spelled_out = spelled_out.watching(world, path)
      if not spelled_out.holds(:kind(path, "any")) { continue }
      defaults = defaults.watching(world, path)

      var is_left_off = false
      for earlier in paths.filter(it => defaults.holds(:same(it, path))) {
        has_earlier = offer_path(world, defaults, edit result, earlier)
        if not offer_path(world, defaults, edit result, path)
            or (has_earlier and result.offer(world, :same(earlier, path))) {
          is_left_off = true
        }
      }

      if not is_left_off { paths.push(path) }
    }
  }

  // Kinds come after all the sharing, and so do the features that no sharing needed.
  for path in paths {
    if not offer_path(world, defaults, edit result, path) { continue }
    for kind in world.kinds().filter(it => defaults.holds(:kind(path, it))) {
      _ = result.offer(world, :kind(path, kind))
    }
  }

  result
}

// Offers each feature of a path along with the kind that brings it in, until one doesn't fit.
fn offer_path(world: World, defaults: Model, edit result: Model, path: Str) -> Bool {
  for statement in defaults.bringing_in(world, path) {
    if not result.offer(world, statement) { return false }
  }

  true
}

test "competing defaults win in the order of NOTES.md, however they were written" (seed: u64) {
  var rng = random.new(seed)
  world = World.new(each(Origin.all), edit rng)
  for _ in 0..5 {
    var stated = draw_crowded(world, edit rng, sharings: rng.below(4), kinds: rng.below(5))
    var defaults = draw_crowded(world, edit rng, sharings: rng.below(4), kinds: rng.below(9))
    expected = offer_defaults(world, stated, defaults)

    rng.shuffle(edit stated)
    rng.shuffle(edit defaults)
    result =
      build(world.declare(edit rng), stated).with_defaults(build(world.declare(edit rng), defaults))
    expect world.all_statements().filter(it => world.says(result, it) != expected.holds(it)) == []
  }
}

// Each sharing, with what it takes to have its paths. One that follows from the rest doesn't count,
// as "a.f" with "b.f" follows from "a" with "b". It only mentions a feature of a shared value.
// One that a constraint added to the defaults does count.
fn sharings_of(world: World, statements: [Statement]) -> List<Statement> {
  defaults = model.spelled_out(world, statements)
  unconstrained = World { ..world, constraints: [] }
  all = Model.of(world, defaults)
  var sharings = List<Statement>()
  for i, statement in defaults {
    :same(path, other) = statement else continue
    paths = all.bringing_in(world, path) + all.bringing_in(world, other)
    if not Model.of(unconstrained, sharings + paths + defaults[i + 1..])
        .implies(unconstrained, statement) {
      sharings.extend(paths + [statement])
    }
  }

  sharings
}

// This takes no order of steps from the code or from `offer_defaults`.
test "if the default sharings all fit, no default kind keeps one out" (seed: u64) {
  var rng = random.new(seed)
  world = World.new(each(Origin.all), edit rng)
  kinds = world.declare(edit rng)
  for _ in 0..10 {
    stated = draw_crowded(world, edit rng, sharings: rng.below(3), kinds: rng.below(7))
    defaults = draw_crowded(world, edit rng, sharings: 1 + rng.below(2), kinds: rng.below(9))
    sharings = sharings_of(world, defaults)
    if not Model.of(world, stated + sharings).is_consistent(world) { continue }
    result = build(kinds, stated).with_defaults(build(kinds, defaults))
    expect sharings.filter(it => not world.says(result, it)) == []
  }
}
