// What the terms in the claims mean for the calls that a user can make.
part of unify

// So a claim about identical kinds holds for any two descriptions that a call accepts.
pub proof fn accepted_kinds_are_identical(one: Description, other: Description) {
  require not one.has_colliding_kinds(other)
  claim one.has_same_kinds(other) == one.has_identical_kinds(other)

  if one.has_same_kinds(other) {
    hierarchy.fingerprint_identifies(
      one.kinds.tree.value, other.kinds.tree.value, one.kinds.fingerprint,
    )
  }
}

// So `covers` is true of whatever is kept, and the next two lemmas apply to it.
pub proof fn keeping_subsumes(before: Description, after: Description) {
  about before.is_kept_in(after)
  claim if before.is_kept_in(after) { before.subsumes(after) }

  if before.is_kept_in(after) {
    meaning.embedding_subsumes(before.kinds.tree.value, before.nodes, after.nodes)
  }
}

pub proof fn kept_facts_can_be_read(before: Description, after: Description, path: Str) {
  require before.subsumes(after)
  claim if before.locate(path) returns some(was) and after.locate(path) returns found {
    found is some(now) and before.kinds.tree.is_within(now.kind, was.kind)
  }

  claim if before.kind_at(path) returns some(_) and after.kind_at(path) returns kind {
    kind is not none
  }

  claim if before.text_at(path) returns some(text) and after.text_at(path) returns found {
    found == text
  }
}

pub proof fn kept_sharing_can_be_read(
  before: Description,
  after: Description,
  path: Str,
  other_path: Str,
) {
  require before.subsumes(after)
  claim if before.shares(path, other_path) returns true
      and after.shares(path, other_path) returns is_shared {
    is_shared
  }
}

// A description is itself an overlay. So whichever has the inputs of a call has its result too, and
// shows that the call doesn't clash.
pub proof fn description_is_an_overlay(one: Description, both: Description) {
  require one.has_identical_kinds(both)
  claim one.is_in(both.as_overlay()) == one.is_kept_in(both)
  claim every clash: Clash {
    not is_clash_in(clash, both.kinds.tree.value, both.as_overlay())
  }
}

// Whatever a reader finds at a path obeys its constraints, even if it's only implied.
pub proof fn found_value_obeys(description: Description, path: Str) {
  spec tree = description.kinds.tree.value
  claim every id: Size {
    if description.locate(path) returns some(place) and tree.brings(place.kind, id) {
      place.implied.is_empty()
        and meaning.embeds_at(tree, tree.pattern_of(id), description.nodes, place.node)
    }
  }

  meaning.implied_end_is_unconstrained(tree, description.nodes, names.features_of(path))
}

pub proof fn added_fact_can_be_read(after: Description, fact: Fact) {
  spec tree = after.kinds.tree.value

  require fact.is_in(tree, after.as_overlay())

  claim if fact is :kind(path, name) and after.locate(path) returns found {
    found is some(place) and tree.find(name) is some(kind) and tree.is_within(place.kind, kind)
  }

  claim if fact is :text(path, text) and after.text_at(path) returns found { found == text }
  claim if fact is :shared(path, other) and after.shares(path, other) returns is_shared {
    is_shared
  }

  if fact is :kind(path, _) | :text(path, _) | :shared(path, _) {
    meaning.walking_is_following(tree, after.nodes, names.features_of(path))
  }
}

pub proof fn fitting_defaults_are_kept(
  defaults: Description,
  fitted: Description,
  both: Description,
) {
  require fitted.leaves_out_nothing_of(defaults), fitted.is_kept_in(both), defaults.is_kept_in(both)
  claim defaults.subsumes(fitted)

  fit.fitting_defaults_are_kept(fitted.kinds.tree.value, defaults.nodes, fitted.nodes, both.nodes)
}

// Stores the implied features that `general` mentions. Only the laws in proved.stet call this, to
// get from `covers` back to `is_kept_in`.
internal fn Description.spelling_out(self, general: Description) -> Description {
  claim @is_kept_in(result) and result.subsumes(self)
  claim if general.subsumes(self) { general.is_kept_in(result) }

  var nodes = @nodes
  _ = structure.covers(@kinds.tree.value, general.nodes, edit nodes)
  Description { kinds: @kinds, nodes }
}
