// Doubles the four slowest cases of test/large.stet, for the times in README.md.
import ../test/large

fn main() {
  large.check_many_sharings(4_000)
  large.check_hidden_clashes(400)
  large.check_distant_clashes(16_000)
  large.check_joining_constraints(2_000)
}
