// Compares the package with the model, and tries the laws of unification, on drawn descriptions.
import random
import unify { Clash, Description, Kinds }
import ./model { Model, Statement, all_statements, build, draw_statements, says }

fn draw_consistent(edit rng: random.Rng) -> List<Statement> {
  loop {
    statements = draw_statements(edit rng)
    if Model.of(statements).is_consistent() { return statements }
  }
}

fn unified(one: Description, other: Description) -> Description? {
  one.unify(other) catch _ { return none }
}

fn expect_same(description: Description, expected: Model) {
  expect expected.is_consistent()
  expect all_statements().filter(it => says(description, it) != expected.holds(it)) == []
}

// The path really has to be of both kinds, and no value can be.
fn expect_real(clash: Clash, expected: Model) {
  expect expected.holds(:kind(clash.path, clash.one))
    and expected.holds(:kind(clash.path, clash.other))
  expect not model.is_below(clash.one, clash.other) and not model.is_below(clash.other, clash.one)
}

fn expect_unifies_as_model(kinds: Kinds, one: [Statement], other: [Statement]) {
  expected = Model.of(one + other)
  a = build(kinds, one)
  b = build(kinds, other)
  for (first, second) in [(a, b), (b, a)] {
    both = first.unify(second) catch clash {
      expect_real(clash, expected)
      continue
    }

    expect_same(both, expected)
  }
}

test "unifying in either order gives just what follows from both, or a real clash" (seed: u64) {
  var rng = random.new(seed)
  for _ in 0..10 {
    expect_unifies_as_model(model.kinds(), draw_consistent(edit rng), draw_consistent(edit rng))
  }
}

test "building from facts gives just what follows from them, or a real clash" (seed: u64) {
  var rng = random.new(seed)
  for _ in 0..10 {
    statements = draw_statements(edit rng) + draw_statements(edit rng)
    built = build(model.kinds(), statements) catch Clash(clash) {
      expect_real(clash, Model.of(statements))
      continue
    }

    expect_same(built, Model.of(statements))
  }
}

test "one description covers another just when its statements follow from the other's" (seed: u64) {
  var rng = random.new(seed)
  kinds = model.kinds()
  statements = draw_consistent(edit rng)
  expected = Model.of(statements)
  specific = build(kinds, statements)
  for statement in all_statements() {
    expect build(kinds, [statement]).covers(specific) == expected.holds(statement)
  }

  // Drawn statements seldom all hold, so these start from some that do.
  true_ones = all_statements().filter(it => expected.holds(it))
  for _ in 0..10 {
    general = true_ones.filter(_ => rng.below(3) == 0) + draw_statements(edit rng).first_items(1)
    built = build(kinds, general) catch Clash(_) { continue }
    expect built.covers(specific) == general.all(it => expected.holds(it))
  }
}

test "unifying is idempotent, commutative and associative, and both inputs cover it" (seed: u64) {
  var rng = random.new(seed)
  kinds = model.kinds()
  for _ in 0..10 {
    a = build(kinds, draw_consistent(edit rng))
    b = build(kinds, draw_consistent(edit rng))
    c = build(kinds, draw_consistent(edit rng))
    expect a.unify(a).is_equivalent(a)
    ab = unified(a, b) else continue
    expect ab.is_equivalent(b.unify(a)) and a.covers(ab) and b.covers(ab)
    expect ab.is_equivalent(b) == a.covers(b)
    if unified(ab, c) is some(all) {
      expect all.is_equivalent(a.unify(b.unify(c)))
    } else {
      expect not (unified(b, c) is some(bc) and unified(a, bc) is not none)
    }
  }
}

test "what's printed reads back, and a part can be put back where it came from" (seed: u64) {
  var rng = random.new(seed)
  kinds = model.kinds()
  for _ in 0..10 {
    whole = build(kinds, draw_consistent(edit rng))
    read_back = kinds.describe("{whole}")
    expect read_back.is_equivalent(whole) and "{read_back}" == "{whole}"
    for path in model.paths {
      part = whole.at(path) else continue
      expect whole.unify_at(path, part).is_equivalent(whole)
      expect part.kind_at("f.g") == whole.kind_at("{path}.f.g".trim_prefix("."))
    }
  }
}

test "defaults keep every stated fact, invent none, and leave out only what clashes" (seed: u64) {
  var rng = random.new(seed)
  kinds = model.kinds()
  for _ in 0..5 {
    stated = draw_consistent(edit rng)
    defaults = draw_consistent(edit rng)
    result = build(kinds, stated).with_defaults(build(kinds, defaults))
    expect stated.all(it => says(result, it))
    expect result.with_defaults(build(kinds, defaults)).is_equivalent(result)

    both = Model.of(stated + defaults)
    expect all_statements().filter(it => says(result, it) and not both.holds(it)) == []
    if both.is_consistent() { expect_same(result, both) }

    for default in single_defaults(defaults) {
      if not default.all(it => says(result, it)) {
        expect result.unify(build(kinds, default)) fails Clash { .. }
      }
    }
  }
}

// Each fact about the paths that the defaults spell out, with the kinds that bring in its features.
fn single_defaults(defaults: [Statement]) -> List<List<Statement>> {
  all = Model.of(defaults)
  spelled_out =
    Model.of(defaults.map(it => if it is :kind(path, _) { :kind(path, "any") } else { it }))
  all_statements().filter(it => all.holds(it)).filter_map(it => match it {
    :kind(path, _) if spelled_out.holds(:kind(path, "any")) => [it] + introducers(all, path)
    :same(path, other) if spelled_out.holds(it) =>
      [it] + introducers(all, path) + introducers(all, other)
    else => none
  })
}

fn introducers(defaults: Model, path: Str) -> List<Statement> {
  if path.is_empty() { return [] }
  (before, after) = path.cut_last('.')
  (above, feature) = if after is some(last) { (before, last) } else { ("", path) }

  // In `kind_names`, a kind comes before those below it.
  introducer = model.kind_names.first_where(kind => {
    defaults.holds(:kind(above, kind)) and model.requirement(kind, feature) is not none
  })

  introducers(defaults, above) + [:kind(above, introducer else "any")]
}
