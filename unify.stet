// Combines partial descriptions: open, typed feature structures whose paths can share a value.

pub module

part src/proofs/unify

import scan
import ./src/constraints
import ./src/defaults as fitting
import ./src/fit
import ./src/hierarchy { Hierarchy, Kind, text_id }
import ./src/meaning
import ./src/names
import ./src/notation
import ./src/overlay { Overlay }
import ./src/paths
import ./src/retraction
import ./src/sketch { Sketch }
import ./src/solver { Draft, is_clash_in }
import ./src/structure { Node, Place, root }

pub type Declaration = hierarchy.Declaration
pub type Constraint = hierarchy.Constraint
pub type BadDeclaration = hierarchy.BadDeclaration
pub type Requirement = hierarchy.Requirement
pub type BadFact = paths.BadFact
pub type Clash = solver.Clash
pub type ParseError = scan.ParseError

// A tree of kinds. Its root is `any`, and it always has `text`. It's cheap to copy.
// Descriptions can only be combined or compared if their kinds have the same declarations.
pub type Kinds { tree: Frozen<Hierarchy>, fingerprint: [u8; 32] }
  claim @tree.has_fingerprint(@fingerprint)

// Declares the kinds, in any order.
pub fn Kinds.new(declarations: [Declaration]) -> Kinds fails BadDeclaration {
  // A kind below `text` is refused, and no other kind is blamed for that.
  claim if succeeds { declarations.all(it => it.parent != "text") }
  claim if fails :below_text(name) {
    any it in declarations { it.name == name and it.parent == "text" }
  }

  Kinds.of(constraints.declare(declarations.map(it => Sketch.of(it))))
}

// Reads declarations such as `engine; car, van < vehicle [engine: engine];`. A feature's value may
// be written as in a description, as in `sport < car [body: #paint, trim: #paint, badge: "GT"];`.
pub fn Kinds.parse(text: Str) -> Kinds fails ParseError | BadDeclaration {
  Kinds.of(constraints.declare(notation.read_declarations(text)))
}

fn Kinds.of(take tree: Hierarchy) -> Kinds {
  Kinds { fingerprint: tree.fingerprint(), tree: Frozen.of(tree) }
}

// What's known about something. No call changes a description: each returns a new one.
pub type Description { kinds: Kinds, nodes: List<Node> }
  // Every feature's value is of the kind that its owner requires.
  claim meaning.is_valid(@kinds.tree.value, @nodes)

  // Every value obeys the constraints of its kind, and of every kind above that.
  claim meaning.obeys_constraints(@kinds.tree.value, @nodes)

// A description prints in the form that `describe` reads, on one line unless a text has a newline.
Description is Shown {
  fn text(self) -> Text { notation.write_description(@kinds.tree.value, @nodes) }
}

// Reads a description such as `car [body: #paint red, trim: #paint, name: "Comet"]`. It fails with
// a Clash if the text contradicts itself, or what its kinds require. A tag that's written only once
// is a ParseError.
pub fn Kinds.describe(self, text: Str) -> Description fails ParseError | Clash {
  @solve(notation.read_description(@tree.value, text))
}

// The description that says nothing, and so covers every other.
pub fn Kinds.anything(self) -> Description { Description { kinds: self, nodes: Draft.new().nodes } }

fn Kinds.solve(self, take draft: Draft) -> Description fails Clash {
  spec given = old draft
  claim if succeeds {
    identical(result.kinds, self) and meaning.embeds(@tree.value, given.nodes, result.nodes)
  }

  claim if succeeds { given.is_in(@tree.value, result.as_overlay()) }
  claim every overlay: Overlay {
    if given.is_in(@tree.value, overlay) {
      (if succeeds { result.is_in(overlay) })
        and if fails clash { is_clash_in(clash, @tree.value, overlay) }
    }
  }

  nodes = solver.complete(@tree.value, draft)
  proof solver.rooted_is_in(@tree.value, given, nodes)
  Description { kinds: self, nodes }
}

// Whether two descriptions can be used together. Comparing the trees would take as long as most
// unifications do, so this compares their fingerprints.
pub fn Description.has_same_kinds(self, other: Description) -> Bool {
  @kinds.fingerprint == other.kinds.fingerprint
}

// Returns the least specific description that satisfies both, or fails with a path where they
// clash.
pub fn Description.unify(self, other: Description) -> Description fails Clash {
  require @has_same_kinds(other)

  // Nothing is lost.
  claim if succeeds { @is_kept_in(result) }
  claim if succeeds and @has_identical_kinds(other) { other.is_kept_in(result) }

  // Nothing is invented, and it doesn't fail if any description has everything in both.
  claim every both: Description {
    if @is_kept_in(both) and other.is_kept_in(both) { succeeds and result.is_kept_in(both) }
  }

  // A clash names a path that the two inputs, taken together, give both of its kinds.
  claim every both: Overlay {
    if fails clash and @has_identical_kinds(other) and @is_in(both) and other.is_in(both) {
      is_clash_in(clash, @kinds.tree.value, both)
    }
  }

  Description { kinds: @kinds, nodes: solver.unify(@kinds.tree.value, @nodes, other.nodes) }
}

// Adds each fact and sharing of `defaults` that fits, and leaves out the rest. Where two defaults
// compete, sharing comes before kinds, then shorter paths, then the alphabet. A sharing brings
// along the kinds that require the features on its paths. To choose the order yourself, apply the
// stronger defaults first.
pub fn Description.with_defaults(self, defaults: Description) -> Description {
  require @has_same_kinds(defaults)

  // A default never overrides a stated fact.
  claim @is_kept_in(result)

  // Nothing is invented.
  claim every both: Overlay {
    if @has_identical_kinds(defaults) and @is_in(both) and defaults.is_in(both) {
      result.is_in(both)
    }
  }

  // No default that fits is left out, unless its path reaches a cycle that may be cut short.
  claim result.leaves_out_nothing_of(defaults)

  Description { kinds: @kinds, nodes: fitting.apply(@kinds.tree.value, @nodes, defaults.nodes) }
}

// Whether this description is at least as general as the other (it "subsumes" it): the other has
// all of its facts and sharings.
pub fn Description.covers(self, other: Description) -> Bool {
  require @has_same_kinds(other)
  claim if @has_identical_kinds(other) { result == @subsumes(other) }

  var specific = other.nodes
  structure.covers(@kinds.tree.value, @nodes, edit specific)
}

// Whether two descriptions say the same thing. They may still print differently, if only one of
// them spells out a feature that's required anyway.
pub fn Description.is_equivalent(self, other: Description) -> Bool {
  require @has_same_kinds(other)
  claim if @has_identical_kinds(other) { result == (@subsumes(other) and other.subsumes(self)) }

  @covers(other) and other.covers(self)
}

// Something that's true of the value at a path. Each case has the path first.
pub type Fact = kind(Text, Text) | text(Text, Text) | shared(Text, Text) | part(Text, Description)

// Adds facts, and the paths that they mention. This is how to build a description from data.
pub fn Description.with_facts(self, facts: [Fact]) -> Description fails BadFact | Clash {
  require every fact in facts {
    if fact is :part(_, part) { @has_same_kinds(part) }
  }

  claim if succeeds { @is_kept_in(result) }
  claim if succeeds { result.adds_just(facts, self) }
  claim if fails Clash(clash) { @clashes_with(facts, clash) }
  claim (fails BadFact(_)) == not @can_express(facts)

  var draft = Draft.of(@nodes)
  for done, fact in facts {
    invariant @can_express(facts[..done])
    invariant every overlay: Overlay {
      draft.is_in(@kinds.tree.value, overlay) == @is_in_with(facts[..done], overlay)
    }

    add_fact(@kinds.tree.value, edit draft, fact)
  }

  proof meaning.growing_embeds(@kinds.tree.value, @nodes, draft.nodes)
  @kinds.solve(draft)
}

// Says that the value at a path is of a kind.
pub fn Description.narrow(self, path: Str, kind: Str) -> Description fails BadFact | Clash {
  spec facts = [Fact.kind(path, kind)]
  claim if succeeds { result.adds_just(facts, self) }
  claim if fails Clash(clash) { @clashes_with(facts, clash) }
  claim (fails BadFact(_)) == not @can_express(facts)

  @with_facts([:kind(path, kind)])
}

// Says that two paths lead to one value.
pub fn Description.share(self, path: Str, other_path: Str) -> Description fails BadFact | Clash {
  spec facts = [Fact.shared(path, other_path)]
  claim if succeeds { result.adds_just(facts, self) }
  claim if fails Clash(clash) { @clashes_with(facts, clash) }
  claim (fails BadFact(_)) == not @can_express(facts)

  @with_facts([:shared(path, other_path)])
}

// Unifies the value at a path with another description.
pub fn Description.unify_at(self, path: Str, part: Description) -> Description
    fails BadFact | Clash {
  spec facts = [Fact.part(path, part)]
  claim if succeeds { result.adds_just(facts, self) }
  claim if fails Clash(clash) { @clashes_with(facts, clash) }
  claim (fails BadFact(_)) == not @can_express(facts)

  @with_facts([:part(path, part)])
}

fn add_fact(tree: Hierarchy, edit draft: Draft, fact: Fact) fails BadFact {
  claim meaning.only_grew(tree, (old draft).nodes, draft.nodes)
  claim succeeds == fact.is_well_formed(tree)
  claim every overlay: Overlay {
    if succeeds {
      draft.is_in(tree, overlay) == ((old draft).is_in(tree, overlay) and fact.is_in(tree, overlay))
    }
  }

  match fact {
    :kind(path, name) => {
      kind = tree.find(name) else fail :unknown_kind(name)
      paths.add_kind(tree, edit draft, path, kind)
    }
    :text(path, text) => paths.add_kind(tree, edit draft, path, Kind { id: text_id, text })
    :shared(path, other) => paths.share(tree, edit draft, path, other)
    :part(path, part) => paths.add_part(tree, edit draft, path, part.nodes)
  }
}

// Makes the value at a path undecided again. It loses its kind, its text and its features, apart
// from what the values that stay require of it, or say in their constraints. Features that share it
// still do, and a lone one goes. A path that the description doesn't have changes nothing.
pub fn Description.take_back(self, path: Str) -> Description fails BadFact {
  spec tree = @kinds.tree.value
  claim succeeds == names.is_path(path)

  // Nothing is added.
  claim if succeeds { result.is_kept_in(self) }

  // Nothing is lost from a path that never reaches the value.
  claim if succeeds {
    match @stored_value(path) {
      some(value) => retraction.keeps_other_paths(tree, @nodes, value, result.nodes)
      none => identical(result, self)
    }
  }

  // Nothing is left but what follows from the other values.
  claim every to: List<Node> {
    if succeeds
        and @stored_value(path) is some(value)
        and meaning.is_complete(tree, to)
        and retraction.has_other_values(tree, @nodes, value, to) {
      meaning.embeds(tree, result.nodes, to)
    }
  }

  proof meaning.growing_embeds(tree, @nodes, @nodes)
  features = names.parse_path(path) else fail :bad_path(path)
  place = structure.locate(@kinds.tree.value, @nodes, features) else return self

  // A value that's only implied has nothing to lose.
  if not place.implied.is_empty() { return self }
  Description { kinds: @kinds, nodes: retraction.take_back(@kinds.tree.value, @nodes, place.node) }
}

// The name of the kind at a path, or none if the description doesn't have that path. A path is its
// features joined by dots, as in "engine.power", and "" is the whole description. A feature that's
// required is there even if nobody mentioned it.
pub fn Description.kind_at(self, path: Str) -> Text? {
  @kinds.tree.name((try @locate(path)).kind.id)
}

// The text at a path, if its value is one particular text.
pub fn Description.text_at(self, path: Str) -> Text? { (try @locate(path)).kind.text }

// The features of the value at a path, stated or required, in alphabetical order.
pub fn Description.features_at(self, path: Str) -> List<Text>? {
  place = try @locate(path)
  var features = @kinds.tree.required_features(place.kind.id)
  if place.implied.is_empty() { features.extend(@nodes[place.node].arcs.keys()) }
  features.keys().sorted()
}

// Whether two paths lead to one value, and not just to values that are alike.
pub fn Description.shares(self, path: Str, other_path: Str) -> Bool {
  @locate(path) is some(place) and @locate(other_path) == place
}

// The description of the value at a path. It no longer shares anything with the rest.
pub fn Description.at(self, path: Str) -> Description? {
  proof meaning.implied_end_is_unconstrained(@kinds.tree.value, @nodes, names.features_of(path))
  Description { kinds: @kinds, nodes: structure.part_at(@nodes, try @locate(path)) }
}

fn Description.locate(self, path: Str) -> Place? {
  structure.locate(@kinds.tree.value, @nodes, names.features_of(path))
}

// The claims are written in terms of these definitions, which are never compiled.

// The other description spells out every path, kind and sharing that this one does.
pub spec fn Description.is_kept_in(self, other: Description) -> Bool {
  @has_identical_kinds(other) and meaning.embeds(@kinds.tree.value, @nodes, other.nodes)
}

// The other description has every path, kind and sharing that this one does, stated or implied.
pub spec fn Description.subsumes(self, other: Description) -> Bool {
  @has_identical_kinds(other) and meaning.subsumes(@kinds.tree.value, @nodes, other.nodes)
}

// The overlay has every path, kind and sharing that this description does.
spec fn Description.is_in(self, overlay: Overlay) -> Bool {
  overlay.has_at(@kinds.tree.value, root, @nodes)
}

pub spec fn Description.has_identical_kinds(self, other: Description) -> Bool {
  identical(@kinds, other.kinds)
}

// The one way for `has_same_kinds` to be wrong: two different trees have the same SHA-256 digest.
pub spec fn Description.has_colliding_kinds(self, other: Description) -> Bool {
  @kinds.tree.collides_with(other.kinds.tree.value)
}

// No more of the defaults' kinds or sharings could be added to this description. If they have a
// constraint and don't all fit, it says nothing of a path that reaches one of their cycles.
pub spec fn Description.leaves_out_nothing_of(self, defaults: Description) -> Bool {
  fit.leaves_out_nothing(@kinds.tree.value, defaults.nodes, @nodes)
}

// This description has all of `before` and all of the facts, and only what follows from those.
spec fn Description.adds_just(self, facts: [Fact], before: Description) -> Bool {
  before.is_kept_in(self) and before.is_in_with(facts, @as_overlay()) and every overlay: Overlay {
    if before.is_in_with(facts, overlay) { @is_in(overlay) }
  }
}

// It follows from this description and the facts that the clash's path has both of its kinds.
spec fn Description.clashes_with(self, facts: [Fact], clash: Clash) -> Bool {
  every overlay: Overlay {
    if @is_in_with(facts, overlay) { is_clash_in(clash, @kinds.tree.value, overlay) }
  }
}

spec fn Description.is_in_with(self, facts: [Fact], overlay: Overlay) -> Bool {
  @is_in(overlay) and every fact in facts { fact.is_in(@kinds.tree.value, overlay) }
}

// The node at a path, unless the path is missing or only implied.
spec fn Description.stored_value(self, path: Str) -> Size? {
  end = try meaning.follow(@kinds.tree.value, @nodes, root, names.features_of(path))
  if end.implied.is_empty() { end.node } else { none }
}

spec fn Description.as_overlay(self) -> Overlay { Overlay { nodes: @nodes } }

spec fn Description.can_express(self, facts: [Fact]) -> Bool {
  every fact in facts { fact.is_well_formed(@kinds.tree.value) }
}

spec fn Fact.is_well_formed(self, tree: Hierarchy) -> Bool {
  match self {
    :kind(path, name) => names.is_path(path) and tree.find(name) is not none
    :text(path, _) | :part(path, _) => names.is_path(path)
    :shared(path, other) => names.is_path(path) and names.is_path(other)
  }
}

spec fn Fact.is_in(self, tree: Hierarchy, overlay: Overlay) -> Bool {
  match self {
    :kind(path, name) => tree.find(name) is some(kind) and paths.has_kind(tree, overlay, path, kind)
    :text(path, text) => paths.has_kind(tree, overlay, path, Kind { id: text_id, text })
    :shared(path, other) => paths.are_shared(overlay, path, other)
    :part(path, part) => paths.has_part(tree, overlay, path, part.nodes)
  }
}
