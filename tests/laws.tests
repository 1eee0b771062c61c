// Compares the package with the model, and tries the laws of unification, on drawn descriptions.
// Where a test has several, each gets its own `Kinds`, which were declared in different orders.
import random
import unify { BadDeclaration, BadFact, Clash, Description, Kinds }
import /src/solver { bytes_per_feature, few_features, few_nodes }
import ./model { Model, draw_consistent }
import ./worlds { Origin, Statement, World, build, joined }

fn draw_description(world: World, edit rng: random.Rng) -> Description {
  build(world.declare(edit rng), draw_consistent(world, edit rng))
}

fn unified(one: Description, other: Description) -> Description? {
  one.unify(other) catch _ { return none }
}

fn expect_same(world: World, description: Description, expected: Model) {
  expect expected.is_consistent(world)
  expect world.all_statements().filter(it => world.says(description, it) != expected.holds(it))
    == []
}

// The path really has to be of both kinds, and no value can be.
fn expect_real(world: World, clash: Clash, statements: [Statement]) {
  expected = Model.of(world, statements).watching(world, clash.path)
  expect expected.holds(:kind(clash.path, clash.one))
    and expected.holds(:kind(clash.path, clash.other))
  expect world.clash(clash.one, clash.other)
  expect first_path_to(world, statements, clash.path) == clash.path
}

// Of the paths to one value, the shortest, and then the first in the alphabet.
fn first_path_to(world: World, statements: [Statement], goal: Str) -> Text? {
  var model = Model.of_paths(world, statements).watching(world, goal)
  var paths: List<Text> = [""], done = 0
  while done < paths.size {
    if model.holds(:same(paths[done], goal)) { return paths[done] }
    for feature in world.features {
      path = joined(paths[done], feature)
      model = model.watching(world, path)
      if model.holds(:kind(path, "any")) and not paths.any(it => model.holds(:same(it, path))) {
        paths.push(path)
      }
    }

    done += 1
  }

  none
}

test "unifying in either order gives just what follows from both, or a real clash" (seed: u64) {
  var rng = random.new(seed)
  world = World.new(each(Origin.all), edit rng)
  for _ in 0..10 {
    one = draw_consistent(world, edit rng)
    other = draw_consistent(world, edit rng)
    expected = Model.of(world, one + other)
    a = build(world.declare(edit rng), one)
    b = build(world.declare(edit rng), other)
    for (first, second) in [(a, b), (b, a)] {
      both = first.unify(second) catch clash {
        expect_real(world, clash, one + other)
        continue
      }

      expect_same(world, both, expected)
    }
  }
}

test "kinds go together just when no kind, parent or requirement differs" (seed: u64) {
  var rng = random.new(seed)
  world = World.new(each(:handmade, :drawn), edit rng)
  one = world.declare(edit rng).anything()
  expect one.has_same_kinds(world.declare(edit rng).anything())

  for changed in world.variations() {
    kinds = changed.declare(edit rng) catch BadDeclaration(_) { continue }
    expect one.has_same_kinds(kinds.anything()) == (changed == world)
  }
}

test "kinds don't go together if one has a constraint that changes what it says" (seed: u64) {
  var rng = random.new(seed)
  world = World.new(:constrained, edit rng)
  one = world.declare(edit rng).anything()
  expect one.has_same_kinds(world.declare(edit rng).anything())

  for i, (kind, statement) in world.constraints {
    var fewer = copy world
    fewer.constraints.remove(i)
    if not Model.of(fewer, [:kind("", kind)]).implies(fewer, statement) {
      expect not one.has_same_kinds(fewer.declare(edit rng).anything())
    }
  }
}

test "declarations are refused just when a kind is endless or impossible, and it's named" (
  seed: u64,
) {
  var rng = random.new(seed)
  var world = World.new(:constrained, edit rng)
  for _ in 0..1 + rng.below(4) { world = world.with_drawn_constraint(edit rng) }
  endless = world.endless_kinds()
  _ = world.declare(edit rng) catch BadDeclaration(mistake) {
    match mistake {
      :endless(kind) => expect endless.has(kind)
      :impossible(kind, clash) => {
        expect endless.is_empty()
        expect_real(world, clash, [:kind("", kind)])
        expect ([world.parents[kind]] + world.led_to(kind)).all(it => model.is_possible(world, it))
      }
      else => panic("the drawn declarations have no other mistake")
    }

    return
  }

  expect endless.is_empty() and world.kinds().all(it => model.is_possible(world, it))
}

test "printing shows what was stated and what constraints add, and no other feature" (seed: u64) {
  var rng = random.new(seed)
  world = World.new(each(Origin.all), edit rng)
  bare = World { ..world, requirements: [], constraints: [] }.declare(edit rng)
  for _ in 0..5 {
    statements = draw_consistent(world, edit rng)
    printed = bare.describe("{build(world.declare(edit rng), statements)}")
    spelled_out = Model.of_paths(world, statements)
    expect world.paths.all(
      it => (printed.kind_at(it) is not none) == spelled_out.holds(:kind(it, "any"))
    )
  }
}

test "building from facts gives just what follows from them, or a real clash" (seed: u64) {
  var rng = random.new(seed)
  world = World.new(each(Origin.all), edit rng)
  for _ in 0..10 {
    statements = world.draw_statements(edit rng) + world.draw_statements(edit rng)
    built = build(world.declare(edit rng), statements) catch Clash(clash) {
      expect_real(world, clash, statements)
      continue
    }

    expect_same(world, built, Model.of(world, statements))
  }
}

// Only a large kind in a large description reuses what an earlier owner gave a value.
// src/solver.tests checks that these sizes are enough.
fn with_padding(take world: World) -> World {
  long_text = "x".repeat((few_features + 1) * bytes_per_feature)
  for kind in Set.of(world.constraints.map(it => it.0)) {
    world.constraints.push((kind, :kind("new", "\"{long_text}\"")))
  }

  world
}

test "owners of a large kind that share their values get just what follows" (seed: u64) {
  var rng = random.new(seed)
  world = World.new(:constrained, edit rng)
  kinds = with_padding(world).declare(edit rng)
  padding = List.filled_by(few_nodes, i => Statement.kind("p{i}", "any"))
  for (kind, _) in world.constraints {
    var statements = copy world.draw_statements(edit rng).first_items(1)
    for owner in world.paths.first_items(6)[1..] {
      feature = worlds.draw(edit rng, world.features)
      statements.extend([:kind(owner, kind), :same(joined(owner, feature), "shared.{feature}")])
      expected = Model.of(world, statements)
      if expected.is_consistent(world) {
        expect_same(world, build(kinds, padding + statements), expected)
      } else {
        expect build(kinds, padding + statements) fails Clash { .. }
        statements.truncate(statements.size - 2)
      }
    }
  }
}

test "narrow and share each add one statement, and unify_at adds a part's below its path" (
  seed: u64,
) {
  var rng = random.new(seed)
  world = World.new(each(Origin.all), edit rng)
  stated = draw_consistent(world, edit rng)
  whole = build(world.declare(edit rng), stated)
  for statement in world.draw_statements(edit rng) {
    match statement {
      :kind(_, kind) if kind.starts_with(`"`) => {}
      :kind(path, kind) =>
        expect_follows(world, stated + [statement], () => whole.narrow(path, kind))
      :same(path, other) =>
        expect_follows(world, stated + [statement], () => whole.share(path, other))
    }
  }

  for _ in 0..5 {
    path = worlds.draw(edit rng, world.paths)
    statements = draw_consistent(world, edit rng) + [:kind("", "any")]
    part = build(world.declare(edit rng), statements)
    moved = statements.map(it => model.moved(it, path))
    expect_follows(world, stated + moved, () => whole.unify_at(path, part))
  }
}

fn expect_follows(
  world: World,
  statements: [Statement],
  call: fn() -> Description fails BadFact | Clash,
) {
  result = call() catch Clash(clash) {
    expect_real(world, clash, statements)
    return
  }

  expect_same(world, result, Model.of(world, statements))
}

test "one description covers another just when its statements follow from the other's" (seed: u64) {
  var rng = random.new(seed)
  world = World.new(each(Origin.all), edit rng)
  statements = draw_consistent(world, edit rng)
  expected = Model.of(world, statements)
  specific = build(world.declare(edit rng), statements)
  kinds = world.declare(edit rng)
  for statement in world.all_statements() {
    expect build(kinds, [statement]).covers(specific) == expected.holds(statement)
  }

  // Drawn statements seldom all hold, so these start from some that do.
  true_ones = world.all_statements().filter(it => expected.holds(it))
  for _ in 0..10 {
    general =
      true_ones.filter(_ => rng.below(3) == 0) + world.draw_statements(edit rng).first_items(1)
    built = build(kinds, general) catch Clash(_) { continue }
    expect built.covers(specific) == general.all(it => expected.holds(it))
  }
}

test "unifying is idempotent, commutative and associative, and both inputs cover it" (seed: u64) {
  var rng = random.new(seed)
  world = World.new(each(Origin.all), edit rng)
  for _ in 0..10 {
    a = draw_description(world, edit rng)
    b = draw_description(world, edit rng)
    c = draw_description(world, edit rng)
    expect a.unify(a).is_equivalent(a)
    ab = unified(a, b) else continue
    expect ab.is_equivalent(b.unify(a)) and a.covers(ab) and b.covers(ab)
    expect ab.is_equivalent(b) == a.covers(b)
    if unified(ab, c) is some(all) {
      expect all.is_equivalent(a.unify(b.unify(c)))
    } else {
      expect not (unified(b, c) is some(bc) and unified(a, bc) is not none)
    }
  }
}

test "what's printed reads back, and a part can be put back where it came from" (seed: u64) {
  var rng = random.new(seed)
  world = World.new(each(Origin.all), edit rng)
  kinds = world.declare(edit rng)
  for _ in 0..10 {
    whole = draw_description(world, edit rng)
    read_back = kinds.describe("{whole}")
    expect read_back.is_equivalent(whole) and "{read_back}" == "{whole}"
    for path in world.paths {
      part = whole.at(path) else continue
      expect whole.unify_at(path, part).is_equivalent(whole)
      expect world.paths.all(rest => part.kind_at(rest) == whole.kind_at(joined(path, rest)))
    }
  }
}

// Merging values and taking a part both do away with some paths to a shared value, and a tag that
// was then printed only once would be refused.
test "a unified or defaulted description reads back, and so does each of its parts" (seed: u64) {
  var rng = random.new(seed)
  world = World.new(each(Origin.all), edit rng)
  kinds = world.declare(edit rng)
  for _ in 0..5 {
    a = draw_description(world, edit rng)
    b = draw_description(world, edit rng)
    if unified(a, b) is some(both) { expect_reads_back(world, kinds, both) }
    expect_reads_back(world, kinds, a.with_defaults(b))
  }
}

fn expect_reads_back(world: World, kinds: Kinds, whole: Description) {
  for description in [whole] + world.paths.filter_map(path => whole.at(path)) {
    expect kinds.describe("{description}").is_equivalent(description)
  }
}

test "defaults keep every stated fact, invent none, and leave out only what clashes" (seed: u64) {
  var rng = random.new(seed)
  world = World.new(each(Origin.all), edit rng)
  kinds = world.declare(edit rng)
  for _ in 0..5 {
    stated = draw_consistent(world, edit rng)
    defaults = draw_consistent(world, edit rng)
    result = build(world.declare(edit rng), stated).with_defaults(build(kinds, defaults))
    expect stated.all(it => world.says(result, it))
    expect result.with_defaults(build(kinds, defaults)).is_equivalent(result)

    both = Model.of(world, stated + defaults)
    expect world.all_statements().filter(it => world.says(result, it) and not both.holds(it)) == []
    if both.is_consistent(world) { expect_same(world, result, both) }

    for default in single_defaults(world, defaults) {
      if not default.all(it => world.says(result, it)) {
        expect result.unify(build(kinds, default)) fails Clash { .. }
      }
    }
  }
}

// Each fact about the paths that the defaults spell out, with the kinds that bring in its features.
fn single_defaults(world: World, defaults: [Statement]) -> List<List<Statement>> {
  all = Model.of(world, defaults)
  spelled_out = Model.of_paths(world, defaults)
  world.all_statements().filter(it => all.holds(it)).filter_map(it => match it {
    :kind(path, _) if spelled_out.holds(:kind(path, "any")) => [it] + all.bringing_in(world, path)
    :same(path, other) if spelled_out.holds(it) =>
      [it] + all.bringing_in(world, path) + all.bringing_in(world, other)
    else => none
  })
}
