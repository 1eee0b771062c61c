// Compares which defaults win with a slow version of the rules in NOTES.md.
import random
import ./model { Model }
import ./worlds { Origin, Statement, World, build, joined }

// Offers the defaults to the stated model one at a time, strongest first. It keeps each that fits.
fn defaulted(world: World, stated: [Statement], statements: [Statement]) -> Model {
  var result = Model.of(world, stated), defaults = Model.of(world, statements)
  var spelled_out = Model.of_paths(world, statements)

  // Shorter paths come first, and then the alphabet. A path that has come to share its default with
  // an earlier one is left off, since it has nothing of its own to add.
  var paths: List<Text> = [""], done = 0
  while done < paths.size {
    owner = paths[done]
    done += 1
    for feature in world.features {
      path = joined(owner, feature)
      spelled_out = spelled_out.watching(world, path)
      if not spelled_out.holds(:kind(path, "any")) { continue }
      defaults = defaults.watching(world, path)
      if not result.offer(world, :kind(owner, defaults.introducer(world, path))) { continue }
      result = result.adding(world, [:kind(path, "any")])

      var is_shared = false
      for earlier in paths.filter(it => defaults.holds(:same(it, path))) {
        if result.offer(world, :same(earlier, path)) { is_shared = true }
      }

      if not is_shared { paths.push(path) }
    }
  }

  // Kinds come after all the sharing.
  for path in paths {
    for kind in world.kinds().filter(it => defaults.holds(:kind(path, it))) {
      _ = result.offer(world, :kind(path, kind))
    }
  }

  result
}

// Defaults only compete if they have plenty to say about values that the stated facts tie together.
fn draw_crowded(world: World, edit rng: random.Rng, sharings: Int, kinds: Int) -> List<Statement> {
  paths = world.paths.first_items(4 + rng.below(12))
  var offered = List<Statement>()
  for _ in 0..sharings {
    offered.push(:same(pick(edit rng, paths), pick(edit rng, paths)))
  }

  for _ in 0..kinds {
    offered.push(:kind(pick(edit rng, paths), pick(edit rng, world.kinds())))
  }

  var model = Model.of(world, []), kept = List<Statement>()
  for statement in offered {
    if model.offer(world, statement) { kept.push(statement) }
  }

  kept
}

fn pick(edit rng: random.Rng, choices: [Text]) -> Text { choices[rng.below(choices.size)] }

test "competing defaults win in the order of NOTES.md, however they were written" (seed: u64) {
  var rng = random.new(seed)
  world = World.new(each(Origin.all), edit rng)
  for _ in 0..5 {
    var stated = draw_crowded(world, edit rng, sharings: rng.below(4), kinds: rng.below(5))
    var defaults = draw_crowded(world, edit rng, sharings: rng.below(4), kinds: rng.below(9))
    expected = defaulted(world, stated, defaults)

    rng.shuffle(edit stated)
    rng.shuffle(edit defaults)
    result =
      build(world.declare(edit rng), stated).with_defaults(build(world.declare(edit rng), defaults))
    expect world.all_statements().filter(it => world.says(result, it) != expected.holds(it)) == []
  }
}
