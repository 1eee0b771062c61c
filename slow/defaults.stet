// Doubles the two slowest cases of test/large.stet, for the times in README.md.
import ../test/large

fn main() {
  large.check_many_sharings(4_000)
  large.check_hidden_clashes(400)
}
