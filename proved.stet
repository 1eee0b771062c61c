// Laws about several calls. This file is only here for its proofs, and users can't import it.
import ./unify { Description }

// Both orders fail, or each gives a result that has everything in the other's.
pub fn order_does_not_matter(one: Description, other: Description) -> ProofOnly<Bool> {
  require one.has_same_kinds(other)
  proved require not one.has_colliding_kinds(other)
  claim result

  proof unify.accepted_kinds_are_identical(one, other)
  forward = unified(one, other)
  backward = unified(other, one)
  proof_only(
    match (forward, backward) {
      (some(a), some(b)) => a.is_kept_in(b) and b.is_kept_in(a)
      (none, none) => true
      else => false
    }
  )
}

fn unified(one: Description, other: Description) -> Description? {
  one.unify(other) catch _ { return none }
}
