// What the scripts share: running a timed check, and writing large descriptions.
import tasks
import unify { Description, Kinds }

pub data Wrong { what: Text }

// Fails unless something holds, and prints how long that took to find out.
pub fn check<E>(what: Str, holds: fn() -> Bool fails E) {
  start = Clock.monotonic()
  if not holds() { fail Wrong { what } }
  Console.print("{what}: {(Clock.monotonic() - start).ms()} ms")
}

// The same, but it also fails if that takes too much time or memory.
pub fn check_within<E: Copy>(
  what: Str,
  time: Duration,
  megabytes: Int,
  holds: concurrent fn() -> Bool fails E,
) {
  limits = tasks.Limits { cpu: :total(time), memory: megabytes << 20 }
  check(what, () => tasks.isolated(limits: limits, () => holds())) catch tasks.StopReport(report) {
    fail Wrong { what: "{what}: {report}" }
  }
}

// Features such as `o0: "x", o1: "x"`. In each one's template, `@` stands for its number.
pub fn features(count: Int, template: fn(Int) -> Text) -> Text {
  List.filled_by(count, i => template(i).replace("@", "{i}")).join(", ")
}

// A description whose features are `i0`, `i1` and so on. Each value is given by such a template.
pub fn order_of(kinds: Kinds, count: Int, line: fn(Int) -> Text) -> Description {
  kinds.describe("[{features(count, i => "i@: {line(i)}")}]")
}

// A value whose halves are shared at every level, so it has 2^levels paths. Its tags start with
// `prefix`.
pub fn shared_halves(levels: Int, prefix: Str = "") -> Text {
  var text = ""
  for i in 0..levels { text.add("[left: #{prefix}{i} ") }
  for i in reverse 0..levels { text.add(", right: #{prefix}{i}]") }
  text
}
