// The tree of kinds, with the features that each kind requires and the constraints that it has.

part proofs/hierarchy

import json { Json }
import sha256
import ./meaning { is_closed, is_connected }
import ./names
import ./sketch { Sketch }
import ./solver { Clash }
import ./structure { Node, root }

// Declares one kind. Each pair in `requires` is a feature, and the kind that its value has to be.
pub data Declaration {
  name: Text,
  parent: Text = "any",
  requires: List<(Text, Text)> = [],
  constraints: List<Constraint> = [],
}

// Something that's true of every value of a kind. Each case has a path first, which can't be empty,
// and whose first feature is required. A kind at a path of one feature is like a pair in
// `requires`.
pub type Constraint = kind(Text, Text) | text(Text, Text) | shared(Text, Text)

pub type BadDeclaration =
  | bad_name(Text)
  | declared_twice(Text)
  | unknown_kind(Text)
  | circular(Text)
  | required_twice(Requirement)
  | not_narrower(Requirement)
  | below_text(Text)
  | bad_path(Text)
  | endless(Text)
  | impossible(Text, Clash)

pub data Requirement { kind: Text, feature: Text }

BadDeclaration is Shown {
  fn text(self) -> Text {
    match self {
      :bad_name(name) => "\"{name}\" isn't a valid name"
      :declared_twice(kind) => "there is already a kind named {kind}"
      :unknown_kind(kind) => "there is no kind named {kind}"
      :circular(kind) => "the ancestors of {kind} go round in a circle"
      :required_twice(it) => "{it.kind} requires {it.feature} twice"
      :not_narrower(it) => "{it.kind} can only narrow the kind of {it.feature} that it inherits"
      :below_text(kind) => "{kind} can't be below text"
      :bad_path(path) => "{names.quoted(path)} isn't a valid path"
      :endless(kind) => "the constraints of {kind} would never end"
      :impossible(kind, clash) => "nothing can be {kind}: {clash}"
    }
  }
}

// A declared kind, or one particular text. Each text is a kind of its own, just below `text`.
pub data Kind is Json { id: Size, text: Text? = none }

pub const any_id: Size = 0
pub const text_id: Size = 1

// `requires` has only what the kind declares itself, and not what it inherits.
type Entry is Json { name: Text, parent: Size, requires: Map<Text, Size> = Map() }

// A kind's id is its position in `entries`, and in `patterns` unless no kind has a constraint.
//
// A kind is *constrained* if it has a constraint, or leads to a kind that does. Only such a kind
// has a *pattern*: a structure that's stored at each of its values, as the patterns above it are.
// It has the kind's own constraints, and each feature that it requires to be of a constrained kind.
pub type Hierarchy { entries: List<Entry>, ids: Map<Text, Size>, patterns: List<List<Node>> = [] }
  claim parents_come_first(@entries)
  claim only_narrows(@entries)
  claim every name, id in @ids { id < @entries.size and @entries[id].name == name }

  // Only quoted texts are below `text`, so a feature that has to be text can be any of them.
  claim every entry in @entries { entry.parent != text_id }

  claim every pattern in @patterns {
    pattern.is_empty() or (is_closed(pattern) and is_connected(pattern))
  }
  claim patterns_are_consistent(@entries, @patterns)

// A tree with no constraints, and only those features that name a kind.
pub fn Hierarchy.new(sketches: [Sketch]) -> Hierarchy fails BadDeclaration {
  claim if succeeds { sketches.all(it => it.parent != "text") }
  claim if fails :below_text(name) {
    any it in sketches { it.name == name and it.parent == "text" }
  }

  check_names(sketches)
  var entries = arrange(sketches), ids = Map<Text, Size>()
  for id, entry in entries { ids[entry.name] = id }
  for sketch in sketches {
    if sketch.features.is_empty() { continue }
    entries[ids[sketch.name]].requires = resolve_requirements(sketch, ids)
  }

  check_requirements(entries)
  Hierarchy { entries, ids }
}

fn check_names(sketches: [Sketch]) fails BadDeclaration {
  claim never fails :below_text(_)

  var declared = Set<Str>.of(["any", "text"])
  for Sketch { name, features, .. } in sketches {
    if not names.is_name(name) { fail :bad_name(name) }
    if not declared.add(name) { fail :declared_twice(name) }
    for feature in features {
      if not names.is_name(feature.name) { fail :bad_name(feature.name) }
    }
  }

  for sketch in sketches {
    if not declared.has(sketch.parent) { fail :unknown_kind(sketch.parent) }
  }
}

// Numbers the kinds from the top down, so that they can be declared in any order.
fn arrange(sketches: [Sketch]) -> List<Entry> fails BadDeclaration {
  claim if succeeds { parents_come_first(result) }
  claim if succeeds { result.all(it => it.parent != text_id) }
  claim if succeeds { sketches.all(it => it.parent != "text") }
  claim if fails :below_text(name) {
    any it in sketches { it.name == name and it.parent == "text" }
  }

  var children = Map<Str, List<Text>>()
  for done, sketch in sketches {
    invariant not children.has("text")
    invariant sketches[..done].all(it => it.parent != "text")

    if sketch.parent == "text" { fail :below_text(sketch.name) }
    children.get_or_insert(sketch.parent, []).push(sketch.name)
  }

  var entries: List<Entry> = [
    Entry { name: "any", parent: any_id },
    Entry { name: "text", parent: any_id },
  ]

  for parent in 0..sketches.size + 2 {
    invariant not children.has("text")
      and entries.size > text_id
      and entries[text_id].name == "text"

    if parent >= entries.size { break }
    var below = children.swap_remove(entries[parent].name) else continue
    below.sort()
    for name in take below { entries.push(Entry { name, parent }) }
  }

  // Every parent was declared, so only a circle can keep a kind from being reached.
  if not children.is_empty() { fail :circular(children.key_at(0)) }
  entries
}

fn resolve_requirements(sketch: Sketch, ids: Map<Text, Size>) -> Map<Text, Size>
    fails BadDeclaration {
  var named = List<(Str, Str)>(), requires = Map<Text, Size>()
  for feature in sketch.features {
    if feature.kind is some(kind) { named.push((feature.name, kind)) }
  }

  named.sort()
  for (feature, kind) in named {
    value = ids.get(kind) else fail :unknown_kind(kind)
    if requires.put(feature, value) is not none {
      fail :required_twice(Requirement { kind: sketch.name, feature })
    }
  }

  requires
}

// If a kind could widen what it inherits, narrowing a value could take a fact away from it.
fn check_requirements(entries: [Entry]) fails BadDeclaration {
  proved require parents_come_first(entries)
  claim succeeds == only_narrows(entries)

  for entry in entries {
    for feature, value in entry.requires {
      inherited = find_requirement(entries, entry.parent, feature) else continue
      if not descends(entries, value, inherited) {
        fail :not_narrower(Requirement { kind: entry.name, feature })
      }
    }
  }
}

// Whether a declared kind is `ancestor`, or is somewhere below it.
fn descends(entries: [Entry], id: Size, ancestor: Size) -> Bool {
  proved require parents_come_first(entries)
  claim result == is_under(entries, id, ancestor)

  var at = id
  while at > ancestor { at = entries[at].parent }

  at == ancestor
}

fn find_requirement(entries: [Entry], id: Size, feature: Str) -> Size? {
  proved require parents_come_first(entries)
  claim result == nearest_requirement(entries, id, feature)

  var at = id
  while at != any_id {
    if entries[at].requires.get(feature) is some(value) { return value }
    at = entries[at].parent
  }

  none
}

// Has each kind require some features without narrowing them, whatever it named for them before.
// Each is left as the kind that it inherits, or else `any`.
pub fn Hierarchy.with_unnarrowed(take self, features: Map<Size, List<Text>>) -> Hierarchy
    fails BadDeclaration {
  claim never fails :below_text(_)

  var entries = take @entries
  for id in features.keys().sorted() {
    var requires = copy entries[id].requires
    for feature in features[id] {
      if find_requirement(entries, entries[id].parent, feature) is none {
        requires[feature] = any_id
      } else {
        _ = requires.swap_remove(feature)
      }
    }

    entries[id].requires = Map.of_pairs(requires.map((feature, value) => (feature, value)).sorted())
  }

  check_requirements(entries)
  Hierarchy { entries, ids: @ids }
}

// The proofs about descriptions rest on what this checks.
pub fn Hierarchy.with_patterns(take self, take patterns: List<List<Node>>) -> Hierarchy {
  for pattern in patterns {
    if not structure.is_numbered_outward(pattern) { panic("a pattern's root leads to all of it") }
  }

  if not patterns_agree(@entries, patterns) { panic("each constrained kind has its pattern") }
  Hierarchy { ..self, patterns }
}

fn patterns_agree(entries: [Entry], patterns: [List<Node>]) -> Bool {
  claim if result { patterns_are_consistent(entries, patterns) }

  if patterns.size != entries.size or not patterns[any_id].is_empty() { return false }
  for id, entry in entries {
    pattern = patterns[id]
    if pattern.is_empty() and not patterns[entry.parent].is_empty() { return false }
    for feature, value in entry.requires {
      if patterns[value].is_empty() { continue }
      at = pattern.first()?.arcs.get(feature) else return false
      if pattern[at].kind != (Kind { id: value }) { return false }
    }
  }

  true
}

// Two hierarchies have the same fingerprint if they were given the same declarations, in any order.
pub fn Hierarchy.fingerprint(self) -> [u8; 32] {
  claim @has_fingerprint(result)

  sha256.sha256(json.encode(@contents()))
}

// All that a Hierarchy holds, as its fingerprint encodes it.
type Contents is Json { entries: List<Entry>, ids: Map<Text, Size>, patterns: List<List<Node>> }

fn Hierarchy.contents(self) -> Contents {
  Contents { entries: @entries, ids: @ids, patterns: @patterns }
}

pub fn Hierarchy.find(self, name: Str) -> Kind? {
  claim if result is some(kind) { @is_written_as(kind, name) }

  Kind { id: try @ids.get(name) }
}

pub fn Hierarchy.name(self, id: Size) -> Str { @entries[id].name }

// A kind as it's written: its name, or a text in quotes.
pub fn Hierarchy.label(self, kind: Kind) -> Text {
  claim @is_written_as(kind, result)

  if kind.text is some(text) { names.quoted(text) } else { @name(kind.id) }
}

// How many kinds there are, counting `any` and `text`.
pub fn Hierarchy.size(self) -> Size { @entries.size }

pub fn Hierarchy.parent(self, id: Size) -> Size { @entries[id].parent }

// What a kind requires itself, and doesn't just inherit.
pub fn Hierarchy.own_requirements(self, id: Size) -> read Map<Text, Size> { @entries[id].requires }

pub fn Hierarchy.is_constrained(self, id: Size) -> Bool {
  claim result == not @pattern_of(id).is_empty()

  id < @patterns.size and not @patterns[id].is_empty()
}

pub fn Hierarchy.pattern(self, id: Size) -> [Node] {
  claim identical(result, @pattern_of(id))

  @patterns[id]
}

// Whether every value of one kind is also of the kind `general`.
pub fn Hierarchy.is_a(self, kind: Kind, general: Kind) -> Bool {
  claim result == @is_within(kind, general)

  if general.text is none { descends(@entries, kind.id, general.id) } else { kind == general }
}

// Whether one value can be of both kinds. In a tree, that takes one of them being below the other.
pub fn Hierarchy.are_compatible(self, kind: Kind, other: Kind) -> Bool {
  @is_a(kind, other) or @is_a(other, kind)
}

// A kind and each one above it, nearest first, without `any`.
pub fn Hierarchy.lineage(self, kind: Kind) -> List<Kind> {
  claim every general in result { @is_within(kind, general) }
  claim every general: Kind {
    if @is_within(kind, general) { general == (Kind { id: any_id }) or result.has(general) }
  }

  claim every j in 0..result.size {
    every i in 0..j { @is_within(result[i], result[j]) }
  }

  var kinds: List<Kind> = if kind.text is none { [] } else { [kind] }, at = kind.id
  while at != any_id {
    invariant is_under(@entries, kind.id, at)
    invariant every general in kinds {
      @is_within(kind, general) and @is_within(general, Kind { id: at })
    }

    invariant every general: Kind {
      if @is_within(kind, general) { @is_within(Kind { id: at }, general) or kinds.has(general) }
    }

    invariant every j in 0..kinds.size {
      every i in 0..j { @is_within(kinds[i], kinds[j]) }
    }

    kinds.push(Kind { id: at })
    proof under_is_transitive(@entries, kind.id, at, parent_of(@entries, at))
    at = @parent(at)
  }

  kinds
}

// The kind that a feature's value has to be, if this kind or one above it requires the feature.
pub fn Hierarchy.required(self, id: Size, feature: Str) -> Size? {
  claim result == @requirement(id, feature)

  find_requirement(@entries, id, feature)
}

// Every feature that a kind requires, whether it declares it or inherits it.
pub fn Hierarchy.required_features(self, id: Size) -> Set<Text> {
  var features = Set<Text>(), at = id
  while at != any_id {
    features.extend(@entries[at].requires.keys())
    at = @parent(at)
  }

  features
}

// The most general kind, at or above this one, that requires a feature. It's `any` if none does.
pub fn Hierarchy.introducer(self, kind: Kind, feature: Str) -> Kind {
  claim @is_within(kind, result)
  claim if @requirement(kind.id, feature) is none { result == Kind { id: any_id } }
  claim every general: Kind {
    if @is_within(kind, general) and @requirement(general.id, feature) is not none {
      @is_within(general, result)
    }
  }

  var found = any_id, at = kind.id
  proof under_root(@entries, kind.id)
  while at != any_id {
    invariant is_under(@entries, kind.id, at) and is_under(@entries, kind.id, found)
    invariant if nearest_requirement(@entries, kind.id, feature) is none {
      found == any_id and nearest_requirement(@entries, at, feature) is none
    }

    // A kind that requires the feature is still to come, or inherits it from one that is, or is
    // below what was found.
    invariant every id: Size {
      if is_under(@entries, kind.id, id)
          and nearest_requirement(@entries, id, feature) is not none {
        is_under(@entries, at, id)
          or (is_under(@entries, id, at)
            and (is_under(@entries, id, found)
              or nearest_requirement(@entries, at, feature) is not none))
      }
    }

    if @entries[at].requires.has(feature) { found = at }
    proof under_is_transitive(@entries, kind.id, at, parent_of(@entries, at))
    at = @parent(at)
  }

  Kind { id: found }
}

// The claims are written in terms of these definitions, which are never compiled.

pub spec fn Hierarchy.is_within(self, kind: Kind, general: Kind) -> Bool {
  opaque

  claim if kind == general { result }

  if general.text is none { is_under(@entries, kind.id, general.id) } else { kind == general }
}

pub spec fn Hierarchy.requirement(self, id: Size, feature: Str) -> Size? {
  opaque

  claim if id == any_id { result is none }

  nearest_requirement(@entries, id, feature)
}

// It's empty if the kind isn't constrained.
pub spec fn Hierarchy.pattern_of(self, id: Size) -> [Node] {
  opaque

  claim result.is_empty() or (is_closed(result) and is_connected(result) and id != any_id)
  claim result.size <= 1 << 48

  if id < @patterns.size { @patterns[id] } else { [] }
}

// Every value of the kind has to have the pattern of `id`.
pub spec fn Hierarchy.brings(self, kind: Kind, id: Size) -> Bool {
  not @pattern_of(id).is_empty() and @is_within(kind, Kind { id })
}

pub spec fn Hierarchy.is_written_as(self, kind: Kind, label: Str) -> Bool {
  opaque

  match kind.text {
    some(text) => if names.quoted(text) returns quoted { label == quoted }
    none => kind.id < @entries.size and label == @entries[kind.id].name
  }
}

pub spec fn Hierarchy.has_fingerprint(self, fingerprint: [u8]) -> Bool {
  opaque

  any encoded: List<u8> {
    @is_encoded_as(encoded) and sha256.sha256_of(encoded) == fingerprint
  }
}

spec fn Hierarchy.is_encoded_as(self, encoded: [u8]) -> Bool { json.spells(encoded, @contents()) }

// The two trees are encoded as different bytes that have one SHA-256 digest. Nobody has ever found
// such bytes, but no proof can rule them out. The proof also leaves out a tree too large to decode.
pub spec fn Hierarchy.collides_with(self, other: Hierarchy) -> Bool {
  opaque

  any mine: List<u8>, theirs: List<u8> {
    @is_encoded_as(mine)
      and other.is_encoded_as(theirs)
      and (mine != theirs or not fits_in_memory(mine))
      and sha256.sha256_of(mine) == sha256.sha256_of(theirs)
  }
}

spec fn fits_in_memory(encoded: [u8]) -> Bool { json.try_decode<Contents>(encoded) returns _ }

spec fn parents_come_first(entries: [Entry]) -> Bool {
  every id in 1..entries.size { entries[id].parent < id }
}

spec fn only_narrows(entries: [Entry]) -> Bool {
  every entry in entries {
    every feature, value in entry.requires {
      if nearest_requirement(entries, entry.parent, feature) is some(inherited) {
        is_under(entries, value, inherited)
      }
    }
  }
}

// A kind has a pattern if its parent does. If it requires a kind that has one, its own says so.
spec fn patterns_are_consistent(entries: [Entry], patterns: [List<Node>]) -> Bool {
  patterns.is_empty()
    or (patterns.size == entries.size
      and patterns[any_id].is_empty()
      and every id, entry in entries {
        (not has_pattern(patterns, entry.parent) or has_pattern(patterns, id))
          and every feature, value in entry.requires {
            not has_pattern(patterns, value) or stores(patterns[id], feature, value)
          }
      })
}

spec fn has_pattern(patterns: [List<Node>], id: Size) -> Bool {
  id < patterns.size and not patterns[id].is_empty()
}

spec fn stores(pattern: [Node], feature: Str, id: Size) -> Bool {
  pattern.size > 0
    and pattern[root].arcs.get(feature) is some(at)
    and at < pattern.size
    and pattern[at].kind == Kind { id }
}

spec fn parent_of(entries: [Entry], id: Size) -> Size {
  if id < entries.size and entries[id].parent < id { entries[id].parent } else { any_id }
}

spec fn is_under(entries: [Entry], id: Size, ancestor: Size) -> Bool {
  decreases id
  claim if result { ancestor <= id }

  id == ancestor or (id != any_id and is_under(entries, parent_of(entries, id), ancestor))
}

spec fn nearest_requirement(entries: [Entry], id: Size, feature: Str) -> Size? {
  decreases id

  if id == any_id { return none }
  if id < entries.size and entries[id].requires.get(feature) is some(value) { return value }
  nearest_requirement(entries, parent_of(entries, id), feature)
}
