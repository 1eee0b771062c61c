// The laws of a tree of kinds, which the proofs about structures rest on.
part of hierarchy

pub proof fn everything_is_any(tree: Hierarchy, kind: Kind) {
  about tree.is_within(kind, Kind { id: any_id })
  claim tree.is_within(kind, Kind { id: any_id })

  under_root(tree.entries, kind.id)
}

pub proof fn within_is_transitive(tree: Hierarchy, a: Kind, b: Kind, c: Kind) {
  about tree.is_within(a, b), tree.is_within(b, c)
  claim if tree.is_within(a, b) and tree.is_within(b, c) { tree.is_within(a, c) }
}

// This is why two kinds clash unless one is within the other.
pub proof fn ancestors_are_in_line(tree: Hierarchy, kind: Kind, a: Kind, b: Kind) {
  about tree.is_within(kind, a), tree.is_within(kind, b)
  claim if tree.is_within(kind, a) and tree.is_within(kind, b) {
    tree.is_within(a, b) or tree.is_within(b, a)
  }

  under_in_line(tree.entries, kind.id, a.id, b.id)
}

// A kind requires all that a more general one does, and at least as narrowly.
pub proof fn requirements_are_inherited(tree: Hierarchy, kind: Kind, general: Kind, feature: Str) {
  claim if tree.is_within(kind, general) and tree.requirement(general.id, feature) is some(wide) {
    tree.requirement(kind.id, feature) is some(narrow)
      and tree.is_within(Kind { id: narrow }, Kind { id: wide })
  }

  under_inherits(tree.entries, kind.id, general.id, feature)
}

// So a kind that has no pattern of its own brings none at all.
pub proof fn patterns_are_inherited(tree: Hierarchy, kind: Kind, id: Size) {
  about tree.is_within(kind, Kind { id }), tree.pattern_of(id)
  claim if tree.brings(kind, id) { not tree.pattern_of(kind.id).is_empty() }

  under_has_pattern(tree.entries, tree.patterns, kind.id, id)
}

// A feature that has to be of a constrained kind is in one of its owner's patterns.
pub proof fn constrained_requirement_is_stored(tree: Hierarchy, kind: Kind, feature: Str) {
  claim if tree.requirement(kind.id, feature) is some(value)
      and not tree.pattern_of(value).is_empty() {
    any id: Size {
      tree.brings(kind, id) and tree.stores_requirement(id, feature, value)
    }
  }

  value = tree.requirement(kind.id, feature) else return
  if tree.pattern_of(value).is_empty() { return }
  id = declarer(tree.entries, kind.id, feature)
  prove stores(tree.patterns[id], feature, value)
  prove tree.brings(kind, id) and tree.stores_requirement(id, feature, value)
}

pub spec fn Hierarchy.stores_requirement(self, id: Size, feature: Str, value: Size) -> Bool {
  stores(@pattern_of(id), feature, value)
}

// The nearest kind, at or above one, that declares a feature.
spec fn declarer(entries: [Entry], id: Size, feature: Str) -> Size {
  decreases id
  claim if nearest_requirement(entries, id, feature) is some(value) {
    is_under(entries, id, result)
      and result < entries.size
      and entries[result].requires.get(feature) == value
  }

  if id == any_id or (id < entries.size and entries[id].requires.has(feature)) { return id }
  declarer(entries, parent_of(entries, id), feature)
}

proof fn under_has_pattern(entries: [Entry], patterns: [List<Node>], id: Size, general: Size) {
  require patterns_are_consistent(entries, patterns)
  decreases id
  claim if is_under(entries, id, general) and has_pattern(patterns, general) {
    has_pattern(patterns, id)
  }

  if id != any_id {
    under_has_pattern(entries, patterns, parent_of(entries, id), general)
  }
}

// A fingerprint leaves out no part of a tree.
pub proof fn fingerprint_identifies(one: Hierarchy, other: Hierarchy, fingerprint: [u8]) {
  require one.has_fingerprint(fingerprint), other.has_fingerprint(fingerprint)
  claim identical(one, other) or one.collides_with(other)

  prove every encoded: List<u8> {
    if one.is_encoded_as(encoded) and other.is_encoded_as(encoded) and fits_in_memory(encoded) {
      identical(one, other)
    }
  } by {
    encoding_identifies(one, other, encoded)
  }
}

proof fn encoding_identifies(one: Hierarchy, other: Hierarchy, encoded: [u8]) {
  require one.is_encoded_as(encoded), other.is_encoded_as(encoded), fits_in_memory(encoded)
  claim identical(one, other)

  maps_go_by_entries()
  decoded = json.try_decode<Contents>(encoded)
  prove json.is_copy(decoded, one.contents()) and json.is_copy(decoded, other.contents())
  prove identical(one.contents(), other.contents())
}

proof fn under_root(entries: [Entry], id: Size) {
  decreases id
  claim is_under(entries, id, any_id)

  if id != any_id { under_root(entries, parent_of(entries, id)) }
}

proof fn under_is_transitive(entries: [Entry], a: Size, b: Size, c: Size) {
  about is_under(entries, a, b), is_under(entries, b, c)

  decreases a

  claim if is_under(entries, a, b) and is_under(entries, b, c) { is_under(entries, a, c) }

  if a != any_id { under_is_transitive(entries, parent_of(entries, a), b, c) }
}

proof fn under_in_line(entries: [Entry], id: Size, a: Size, b: Size) {
  decreases id
  claim if is_under(entries, id, a) and is_under(entries, id, b) {
    is_under(entries, a, b) or is_under(entries, b, a)
  }

  if id != any_id { under_in_line(entries, parent_of(entries, id), a, b) }
}

proof fn under_inherits(entries: [Entry], id: Size, general: Size, feature: Str) {
  require parents_come_first(entries), only_narrows(entries)
  decreases id
  claim if is_under(entries, id, general)
      and nearest_requirement(entries, general, feature) is some(wide) {
    nearest_requirement(entries, id, feature) is some(narrow) and is_under(entries, narrow, wide)
  }

  if id == any_id { return }
  parent = parent_of(entries, id)
  under_inherits(entries, parent, general, feature)
}
