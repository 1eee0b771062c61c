// Compares which defaults win with a slow version of the rules in NOTES.md.
import random
import ./model { Model, draw_crowded }
import ./worlds { Origin, Statement, World, build, joined }

// Offers the defaults to the stated model one at a time, strongest first. It keeps each that fits.
// It never cuts a cycle short, which tests/constraints.tests covers.
fn defaulted(world: World, stated: [Statement], statements: [Statement]) -> Model {
  var result = Model.of(world, stated), defaults = Model.of(world, statements)
  var spelled_out = Model.of_paths(world, statements)

  // Shorter paths come first, and then the alphabet. A path is left off if it can't be there, or
  // has come to share its default with an earlier one, since it has nothing of its own to add.
  var paths: List<Text> = [""], done = 0
  while done < paths.size {
    owner = paths[done]
    done += 1
    for feature in world.features {
      path = joined(owner, feature)
      spelled_out = spelled_out.watching(world, path)
      if not spelled_out.holds(:kind(path, "any")) { continue }
      defaults = defaults.watching(world, path)

      var is_left_off = false
      for earlier in paths.filter(it => defaults.holds(:same(it, path))) {
        has_earlier = offer_path(world, defaults, edit result, earlier)
        if not offer_path(world, defaults, edit result, path)
            or (has_earlier and result.offer(world, :same(earlier, path))) {
          is_left_off = true
        }
      }

      if not is_left_off { paths.push(path) }
    }
  }

  // Kinds come after all the sharing, and so do the features that no sharing needed.
  for path in paths {
    if not offer_path(world, defaults, edit result, path) { continue }
    for kind in world.kinds().filter(it => defaults.holds(:kind(path, it))) {
      _ = result.offer(world, :kind(path, kind))
    }
  }

  result
}

// Offers each feature of a path along with the kind that brings it in, until one doesn't fit.
fn offer_path(world: World, defaults: Model, edit result: Model, path: Str) -> Bool {
  for statement in defaults.bringing_in(world, path) {
    if not result.offer(world, statement) { return false }
  }

  true
}

test "competing defaults win in the order of NOTES.md, however they were written" (seed: u64) {
  var rng = random.new(seed)
  world = World.new(each(Origin.all), edit rng)
  for _ in 0..5 {
    var stated = draw_crowded(world, edit rng, sharings: rng.below(4), kinds: rng.below(5))
    var defaults = draw_crowded(world, edit rng, sharings: rng.below(4), kinds: rng.below(9))
    expected = defaulted(world, stated, defaults)

    rng.shuffle(edit stated)
    rng.shuffle(edit defaults)
    result =
      build(world.declare(edit rng), stated).with_defaults(build(world.declare(edit rng), defaults))
    expect world.all_statements().filter(it => world.says(result, it) != expected.holds(it)) == []
  }
}

// Each sharing, with what it takes to have its paths. One that follows from the rest doesn't count,
// as "a.f" with "b.f" follows from "a" with "b". It only mentions a feature of a shared value.
// One that a constraint added to the defaults does count.
fn sharings_of(world: World, statements: [Statement]) -> List<Statement> {
  defaults = model.spelled_out(world, statements)
  unconstrained = World { ..world, constraints: [] }
  all = Model.of(world, defaults)
  var sharings = List<Statement>()
  for i, statement in defaults {
    :same(path, other) = statement else continue
    paths = all.bringing_in(world, path) + all.bringing_in(world, other)
    if not Model.of(unconstrained, sharings + paths + defaults[i + 1..])
        .implies(unconstrained, statement) {
      sharings.extend(paths + [statement])
    }
  }

  sharings
}

// This takes no order of steps from the code or from `defaulted`.
test "if the default sharings all fit, no default kind keeps one out" (seed: u64) {
  var rng = random.new(seed)
  world = World.new(each(Origin.all), edit rng)
  kinds = world.declare(edit rng)
  for _ in 0..10 {
    stated = draw_crowded(world, edit rng, sharings: rng.below(3), kinds: rng.below(7))
    defaults = draw_crowded(world, edit rng, sharings: 1 + rng.below(2), kinds: rng.below(9))
    sharings = sharings_of(world, defaults)
    if not Model.of(world, stated + sharings).is_consistent(world) { continue }
    result = build(kinds, stated).with_defaults(build(kinds, defaults))
    expect sharings.filter(it => not world.says(result, it)) == []
  }
}
