// Laws about several calls. This file is only here for its proofs, and users can't import it.
import ./unify { Description }

// Both orders fail, or they give equivalent results.
pub fn order_does_not_matter(one: Description, other: Description) -> ProofOnly<Bool> {
  require one.has_same_kinds(other)
  proved require not one.has_colliding_kinds(other)
  claim result

  proof unify.accepted_kinds_are_identical(one, other)
  forward = unified(one, other)
  backward = unified(other, one)
  match (forward, backward) {
    (some(a), some(b)) if a.is_equivalent(b) => proof_only(a.is_kept_in(b) and b.is_kept_in(a))
    (none, none) => proof_only(true)
    else => proof_only(false)
  }
}

// Nothing is lost.
pub fn inputs_cover_the_result(one: Description, other: Description) -> Bool {
  require one.has_same_kinds(other)
  proved require not one.has_colliding_kinds(other)
  claim result

  proof unify.accepted_kinds_are_identical(one, other)
  both = unified(one, other) else return true
  one.covers(both) and other.covers(both)
}

// Nothing is invented, and no clash is false. `both` may leave some of their features implied.
pub fn result_covers_what_the_inputs_do(
  one: Description,
  other: Description,
  both: Description,
) -> Bool {
  require one.has_same_kinds(both), other.has_same_kinds(both)
  proved require not one.has_colliding_kinds(both), not other.has_colliding_kinds(both)
  claim result

  proof unify.accepted_kinds_are_identical(one, both)
  proof unify.accepted_kinds_are_identical(other, both)
  if not (one.covers(both) and other.covers(both)) { return true }

  // `unify`'s own claim is about a description that spells out its inputs.
  spelled_out = both.spelling_out(one).spelling_out(other)
  prove one.is_kept_in(spelled_out) and other.is_kept_in(spelled_out)
  unified(one, other) is some(least) and least.covers(both)
}

// Defaults that clash with nothing are all applied. This doesn't rest on what it means to fit.
pub fn defaults_without_a_clash_unify(stated: Description, defaults: Description) -> Bool {
  require stated.has_same_kinds(defaults)
  proved require not stated.has_colliding_kinds(defaults)
  claim result

  proof unify.accepted_kinds_are_identical(stated, defaults)
  both = unified(stated, defaults) else return true
  fitted = stated.with_defaults(defaults)
  proof {
    unify.description_is_an_overlay(stated, both)
    unify.description_is_an_overlay(defaults, both)
    unify.description_is_an_overlay(fitted, both)
    unify.fitting_defaults_are_kept(defaults, fitted, both)
  }

  // Once it's spelled out, `fitted` has both inputs, and so it has all that `unify` gives.
  _spelled_out = fitted.spelling_out(defaults)
  prove both.is_kept_in(_spelled_out)  // This is the only use of that call.
  fitted.is_equivalent(both)
}

fn unified(one: Description, other: Description) -> Description? {
  one.unify(other) catch _ { return none }
}
