// Runs calls under limits on their time and memory. The limits leave room for a slow machine, so
// they only catch work that grows faster than it should.
import tasks
import unify { Description, Kinds }

data Wrong { what: Text }

fn check<E: Copy>(
  what: Str,
  time: Duration,
  megabytes: Int,
  holds: concurrent fn() -> Bool fails E,
) {
  start = Clock.monotonic()
  limits = tasks.Limits { cpu: :total(time), memory: megabytes << 20 }
  is_right = tasks.isolated(limits: limits, () => holds()) catch tasks.StopReport(report) {
    fail Wrong { what: "{what}: {report}" }
  }

  if not is_right { fail Wrong { what } }
  Console.print("{what}: {(Clock.monotonic() - start).ms()} ms")
}

// Features such as `o0: "x", o1: "x"`.
fn features(prefix: Str, count: Int, value: fn(Int) -> Text) -> Text {
  List.filled_by(count, i => "{prefix}{i}: {value(i)}").join(", ")
}

fn order_of(kinds: Kinds, count: Int, line: Str) -> Description {
  kinds.describe("[{features("i", count, _ => line)}]")
}

fn check_shared_terms() {
  kinds = Kinds.parse("line [terms: [{features("o", 400, _ => `"x"`)}]];")
  check("shared terms: read", 20s, 250, () => {
    order_of(kinds, 50_000, "line [terms: #t]").text_at("i49999.terms.o399") == "x"
  })

  order = order_of(kinds, 50_000, "line [terms: #t]")
  check("shared terms: unify", 20s, 250, () => order.unify(order).is_equivalent(order))
  check("shared terms: narrow", 20s, 250, () => {
    order.narrow("i7.terms.note", "text").kind_at("i0.terms.note") == "text"
  })

  check("shared terms: take back", 20s, 250, () => {
    shorter = order.take_back("i7")
    shorter.kind_at("i7") is none and shorter.shares("i0.terms", "i8.terms")
  })

  check("shared terms: clash", 20s, 250, () => {
    _ = order.unify(kinds.describe(`[i7: [terms: [o399: "y"]]]`)) catch e {
      return "{e}" == `i0.terms.o399 can't be both "x" and "y"`
    }

    false
  })
}

fn main() { check_shared_terms() }
