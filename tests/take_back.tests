// Taking a choice back, on examples and against the slow model.
import random
import unify { BadFact, Description, Kinds }
import ./examples { orders }
import ./model { Model, draw_crowded }
import ./worlds { Origin, Statement, World, build, joined, split_last }

const declarations = """
  color; red, white < color; size; small, large < size;
  engine [power: size]; petrol, electric < engine;
  car [body: color, engine: engine]; roadster < car [engine: petrol];
  """

fn describe(text: Str) -> Description { Kinds.parse(declarations).describe(text) }

fn taken_back(text: Str, path: Str) -> Text { "{describe(text).take_back(path)}" }

test "a choice can be taken back and made again, and the original is unchanged" {
  order = describe(`car [body: red, name: "Comet"]`)
  undecided = order.take_back("body")
  expect "{undecided}" == `car [name: "Comet"]` and undecided.kind_at("body") == "color"
  expect "{undecided.narrow("body", "white")}" == `car [body: white, name: "Comet"]`
  expect "{order.take_back("name")}" == "car [body: red]"
  expect "{order}" == `car [body: red, name: "Comet"]`
}

test "a value loses its features, and is left as the kind that its owner requires" {
  order = "car [engine: electric [power: large]]"
  expect taken_back(order, "engine.power") == "car [engine: electric]"
  expect taken_back(order, "engine") == "car"

  roadster = describe("roadster [engine: [power: large]]").take_back("engine")
  expect "{roadster}" == "roadster" and roadster.kind_at("engine") == "petrol"
}

test "features that shared the value still do" {
  undecided = describe("car [body: #p red, trim: #p]").take_back(each("body", "trim"))
  expect "{undecided}" == "car [body: #1 color, trim: #1]"
  expect "{undecided.narrow("trim", "white")}" == "car [body: #1 white, trim: #1]"
  expect taken_back(`[a: #s "x", b: #s]`, "b") == "[a: #1, b: #1]"
}

test "a shared value is left as what all of its remaining owners require" {
  expect taken_back("[a: car [engine: #e [power: large]], b: roadster [engine: #e]]", "a.engine")
    == "[a: car [engine: #1 petrol], b: roadster [engine: #1]]"

  expect taken_back("car [engine: #e [made-for: roadster [engine: #e]], spare: #e]", "spare")
    == "car [engine: #1 engine, spare: #1]"
}

test "what was inside the value stays if there's another way to it" {
  expect taken_back("[mine: car [body: #p red], yours: car [body: #p]]", "mine")
    == "[yours: car [body: red]]"

  expect taken_back("[mine: roadster [engine: #e], spare: #e]", "mine") == "[spare: petrol]"
}

test "a lone feature goes, however many paths lead to its owner" {
  expect taken_back("[mine: #c car [body: red], yours: #c]", "yours.body")
    == "[mine: #1 car, yours: #1]"
}

test "a path that's missing or only implied changes nothing, and the empty one leaves nothing" {
  path = each("roof", "body.shade", "engine", "engine.power")
  expect taken_back("car [body: red]", path) == "car [body: red]"
  expect taken_back("car [body: red]", "") == "any"
}

test "a badly spelled path is refused, even after a feature that's missing" {
  path = each("engine..power", "roof..rack", ".", "body.", "a b")
  expect describe("car [body: red]").take_back(path) fails BadFact.bad_path(_)
  expect (taken_back("car [body: red]", path) catch e { "{e}" }) == "\"{path}\" isn't a valid path"
}

test "only the first time that a path reaches its value counts" {
  expect taken_back(`[a: #s [name: "x", next: #s], b: red]`, each("a", "a.next")) == "[b: red]"
  expect taken_back("[a: #s [next: [next: #s]], b: red]", "a.next.next") == "[b: red]"
  expect taken_back("#s car [next: #s]", "next") == "any"
}

test "a path may pass through a link to the whole description, and taking that back leaves nothing" {
  order = Kinds.parse(orders).describe(`#o [car: car [body: red, order: #o], name: "x"]`)
  expect "{order.take_back("car.order.name")}" == "#1 [car: car [body: red, order: #1]]"
  expect "{order.take_back("car")}" == `[name: "x"]`
  expect "{order.take_back("car.order")}" == "any"
}

fn constrained(text: Str, path: Str) -> Text {
  kinds = Kinds.parse("""
    {declarations}
    sport < car [body: #p, trim: #p, badge: "GT", engine: [power: large]];
    garage [car: sport]; pair [left: car [body: #p], right: car [body: #p]];
    """)

  "{kinds.describe(text).take_back(path)}"
}

test "what the constraints of the remaining values say can't be taken back" {
  sport = `sport [badge: "GT", body: #1 color, engine: engine [power: large], trim: #1]`
  expect constrained("sport", each("badge", "engine.power")) == sport
  expect constrained("sport [trim: red]", "body") == sport
  expect constrained("sport [engine: electric [cells: small]]", "engine") == sport
  expect constrained("garage [car: [trim: red]]", "car") == "garage [car: {sport}]"
  expect constrained("pair [left: roadster [body: red]]", "left")
    == "pair [left: car [body: #1 red], right: car [body: #1]]"
}

test "a value's own constraints go with its kind" {
  expect constrained("[a: #s sport, b: #s]", "a") == "[a: #1, b: #1]"
  expect constrained("[a: sport [badge: #b], b: #b]", "a") == `[b: "GT"]`
}

test "shared terms lose what was stated of them if they're taken back, but not if a line is" {
  order = Kinds.parse(orders).describe(`[i0: line [terms: #t [note: "n"]], i1: line [terms: #t]]`)
  expect "{order.take_back("i1.terms")}"
    == `[i0: line [terms: #1 [days: "30"]], i1: line [terms: #1]]`

  expect "{order.take_back("i0")}" == `[i1: line [terms: [days: "30", note: "n"]]]`
}

// All that can be said without reaching the value at `taken`, and which features share that value.
fn remaining(world: World, statements: [Statement], taken: Str) -> List<Statement> {
  var all = Model.of(world, statements).watching(world, taken)
  var spelled_out = Model.of_paths(world, statements)
  if all.holds(:same("", taken)) { return [] }

  // There's one path in `owners` for each value that stays, and one in `ways_in` for each of their
  // features that leads to the value.
  var owners: List<Text> = [""], ways_in = List<Text>(), kept = List<Statement>(), done = 0
  while done < owners.size {
    owner = owners[done]
    done += 1
    kept.extend(world.kinds().map(kind => Statement.kind(owner, kind)).filter(it => all.holds(it)))
    for feature in world.features {
      path = joined(owner, feature)
      spelled_out = spelled_out.watching(world, path)
      if not spelled_out.holds(:kind(path, "any")) { continue }
      all = all.watching(world, path)
      if all.holds(:same(path, taken)) {
        ways_in.push(path)
      } else if owners.first_where(it => all.holds(:same(it, path))) is some(earlier) {
        kept.push(:same(earlier, path))
      } else {
        owners.push(path)
      }
    }
  }

  for i in 1..ways_in.size { kept.push(:same(ways_in[0], ways_in[i])) }
  kept
}

test "taking back gives just what follows from the rest, and prints as if built from that" (
  seed: u64,
) {
  var rng = random.new(seed)
  world = World.new(each(Origin.all), edit rng)
  kinds = world.declare(edit rng)
  for _ in 0..5 {
    statements = draw_crowded(world, edit rng, sharings: rng.below(4), kinds: rng.below(9))
    path = worlds.draw(edit rng, world.paths[1..])
    result = build(kinds, statements).take_back(path)
    rest = remaining(world, statements, path)
    expected = Model.of(world, rest)
    expect world.all_statements().filter(it => world.says(result, it) != expected.holds(it)) == []
    expect "{result}" == "{build(kinds, rest)}"
  }
}

fn reaches(description: Description, path: Str, taken: Str) -> Bool {
  description.shares(path, taken)
    or (not path.is_empty() and reaches(description, split_last(path).0, taken))
}

test "taking back adds nothing, keeps the paths that never reach the value, and reads back" (
  seed: u64,
) {
  var rng = random.new(seed)
  world = World.new(each(Origin.all), edit rng)
  kinds = world.declare(edit rng)
  whole = build(kinds, draw_crowded(world, edit rng, sharings: rng.below(4), kinds: rng.below(9)))
  for taken in world.paths {
    result = whole.take_back(taken)
    expect result.covers(whole) and kinds.describe("{result}").is_equivalent(result)

    clear = World { ..world, paths: world.paths.filter(it => not reaches(whole, it, taken)) }
    expect clear.all_statements().filter(it => world.says(result, it) != world.says(whole, it))
      == []
  }
}
