// A slow model, written from the spec, which calls nothing of the package's. A description is just
// a list of statements about paths, and the model applies every rule until nothing new follows.
import random
import ./worlds { Statement, World, joined, split_last }

// `values` gives each path that's being watched a number, which it shares with the paths that have
// the same value. `kinds` has every kind that a value has to be, or none if it doesn't exist.
// `rules` has what's spelled out about each value of a kind, and `applied` has each use of one.
pub type Model {
  values: Map<Text, Size> = Map(),
  kinds: List<Set<Text>> = [],
  rules: List<(Text, Statement)>,
  applied: List<(Size, Text)> = [],
}

pub fn Model.of(world: World, statements: [Statement]) -> Model {
  var model = Model { rules: world.constraints }
  for (kind, feature, value) in world.requirements {
    if world.has_or_leads_to_constraint(value) { model.rules.push((kind, :kind(feature, value))) }
  }

  for path in world.paths { model.watch(path) }
  model.mention("")
  model.adding(world, statements)
}

// Has just the paths and sharings that the statements and their constraints spell out, and no
// others that their kinds require.
pub fn Model.of_paths(world: World, statements: [Statement]) -> Model {
  all = spelled_out(world, statements)
  Model.of(world, all.map(it => if it is :kind(path, _) { :kind(path, "any") } else { it }))
}

// The statements, and those that their constraints add.
pub fn spelled_out(world: World, statements: [Statement]) -> List<Statement> {
  model = Model.of(world, statements)
  statements + model.applied.map(((rule, path)) => moved(model.rules[rule].1, path))
}

// No kind of the world may be endless.
pub fn is_possible(world: World, kind: Str) -> Bool {
  Model.of(World { ..world, paths: [""] }, [:kind("", kind)]).is_consistent(world)
}

// The same statement about the value at a path.
pub fn moved(statement: Statement, start: Str) -> Statement {
  match statement {
    :kind(path, kind) => :kind(joined(start, path), kind)
    :same(path, other) => :same(joined(start, path), joined(start, other))
  }
}

pub fn Model.adding(take self, world: World, statements: [Statement]) -> Model {
  for statement in statements { @add(statement) }

  loop {
    before = copy self
    @apply_rules(world)
    if self == before { @apply_constraints() }
    if self == before { return self }
  }
}

fn Model.add(edit self, statement: Statement) {
  match statement {
    :kind(path, kind) => {
      @mention(path)
      @kinds[@values[path]].add(kind)
    }
    :same(path, other) => {
      @mention(path)
      @mention(other)
      @equate(path, other)
    }
  }
}

// Adds a statement unless it clashes, and returns whether it did.
pub fn Model.offer(edit self, world: World, statement: Statement) -> Bool {
  tried = @adding(world, [statement])
  if not tried.is_consistent(world) { return false }
  self = tried
  true
}

// Works out what follows for one more path, without saying that it exists.
pub fn Model.watching(take self, world: World, path: Str) -> Model {
  @watch(path)
  @adding(world, [])
}

fn Model.watch(edit self, path: Str) {
  if @values.has(path) { return }
  if not path.is_empty() { @watch(split_last(path).0) }
  @values[path] = @kinds.size
  @kinds.push(Set())
}

fn Model.mention(edit self, path: Str) {
  @watch(path)
  @kinds[@values[path]].add("any")
  if not path.is_empty() { @mention(split_last(path).0) }
}

fn Model.equate(edit self, path: Str, other: Str) {
  kept = @values[path]
  gone = @values[other]
  if kept == gone { return }
  @kinds[kept].extend(@kinds[gone].keys())
  @kinds[gone].clear()
  for _, edit value in @values {
    if value == gone { value = kept }
  }
}

fn Model.apply_rules(edit self, world: World) {
  // A value of a kind is of its parent too.
  for edit kinds in @kinds {
    for kind in kinds.keys() {
      if world.parents.get(kind) is some(parent) { kinds.add(parent) }
    }
  }

  var first_paths = Map<(Size, Text), Text>()
  for path in @values.keys()[1..] {
    (owner, feature) = split_last(path)

    // One value has one value for each feature.
    @equate(first_paths.get_or_insert((@values[owner], feature), path), path)

    // A value has what its kinds require.
    for (kind, required, value) in world.requirements {
      if required == feature and @kinds[@values[owner]].has(kind) {
        @kinds[@values[path]].add(value)
      }
    }
  }
}

// A value obeys the constraints of its kinds. One of its paths is enough to say so.
fn Model.apply_constraints(edit self) {
  for rule, (kind, statement) in copy @rules {
    for path in @values.keys() {
      if @holds(:kind(path, kind))
          and not @applied.any(it => it.0 == rule and @values[it.1] == @values[path]) {
        @applied.push((rule, path))
        @add(moved(statement, path))
      }
    }
  }
}

// The statement's paths have to be watched.
pub fn Model.holds(self, statement: Statement) -> Bool {
  match statement {
    :kind(path, kind) => @kinds[@values[path]].has(kind)
    :same(path, other) => @holds(:kind(path, "any")) and @values[path] == @values[other]
  }
}

pub fn Model.implies(self, world: World, statement: Statement) -> Bool {
  watching = match statement {
    :kind(path, _) => @watching(world, path)
    :same(path, other) => @watching(world, path).watching(world, other)
  }

  watching.holds(statement)
}

pub fn Model.is_consistent(self, world: World) -> Bool {
  @kinds.all(kinds => kinds.all(a => kinds.all(b => not world.clash(a, b))))
}

// What it takes to have a path: each of its features, after the kind that brings that feature in.
pub fn Model.bringing_in(self, world: World, path: Str) -> List<Statement> {
  if path.is_empty() { return [] }
  (owner, _) = split_last(path)
  @bringing_in(world, owner) + [:kind(owner, @introducer(world, path)), :kind(path, "any")]
}

// The most general kind that a path's owner has, and that requires the path's last feature.
fn Model.introducer(self, world: World, path: Str) -> Text {
  (owner, feature) = split_last(path)
  world.kinds().first_where(kind => { @holds(:kind(owner, kind)) and world.lists(kind, feature) })
    else "any"
}

pub fn draw_consistent(world: World, edit rng: random.Rng) -> List<Statement> {
  loop {
    statements = world.draw_statements(edit rng)
    if Model.of(world, statements).is_consistent(world) { return statements }
  }
}

// Says plenty about a few paths, so that values are tied together and defaults compete.
pub fn draw_crowded(
  world: World,
  edit rng: random.Rng,
  sharings: Int,
  kinds: Int,
) -> List<Statement> {
  paths = world.paths.first_items(4 + rng.below(12))
  var offered = List<Statement>()
  for _ in 0..sharings {
    offered.push(:same(pick(edit rng, paths), pick(edit rng, paths)))
  }

  for _ in 0..kinds {
    offered.push(:kind(pick(edit rng, paths), pick(edit rng, world.kinds())))
  }

  var model = Model.of(world, []), kept = List<Statement>()
  for statement in offered {
    if model.offer(world, statement) { kept.push(statement) }
  }

  kept
}

fn pick(edit rng: random.Rng, choices: [Text]) -> Text { choices[rng.below(choices.size)] }
