# Reviews

## 2027-01-08, at 4194f0c
I found no wrong answer. I found three inputs on which `with_defaults` takes minutes, or gigabytes.
The times are from a caller made with `stet build`.

### What I tried
- About 106,000 drawn trees of up to ten kinds, against a separate model that I wrote. It agreed on
  reading, printing, unifying in both orders, `unify_at`, `covers`, `at`, `kind_at`, `features_at`,
  1.9 million calls of `take_back`, and text against data. It also agreed on 44,000 refused trees.
- The exact result of about 400,000 calls of `with_defaults`, with the order of competing defaults.
  Where the defaults had a cycle, I only checked that the call ends and its result reads back.
- Odd names, texts, tags and comments, the ticket's largest inputs, wide and deep trees of kinds, and
  growing one argument at a time.

### Bugs, worst first
**1. Overriding one option of a default kind makes the call 150 times slower.**
- Input: the kinds are `model [o0: "x", o1: "x", …, o399: "x"];`. An order has 5,000 features, each
  `[o0: "y"]`, and the defaults have `model` at each of them.
- Right: the order, unchanged, in a few seconds. With `[o0: "x"]`, where the kind fits, it takes 1 s.
  Nothing is shared, and there's one misfit to a line, whose clash is at its first feature. So it's
  none of the slow cases in README.md.
- Seen: the right answer after 144 s. It's 11 s with 100 options and 39 s with 200. One line alone
  takes 79 s if the kind has 20,000 options, against 0.01 s when it fits.

**2. The ticket's case 8 takes minutes in a catalog of 1,000 kinds.**
- Input: case 8, with the unused kinds `p0; p1; … p999;` added. The descriptions are unchanged.
- Right: case 8's answer within seconds. Each description has four or five values, the result prints
  in 29 KB, and without those kinds the call takes under 0.01 s.
- Seen: 86 s. It's 1.5 s with 250 kinds and 11 s with 500, so doubling them takes eight times as long.
  With case 8's own kinds, and 1,000 stated features `p0: "x"`, … beside `loop`, it takes 171 s.
  README.md warns of defaults that share a lot, but these have two tags, and nothing in its "Speed"
  says that unused kinds cost time. It takes a cycle that's cut short, which is rare.

**3. Small defaults can use up memory, though the result is as small.**
- Input: README.md's doubling kinds, `k0 [name: "x"]; k1 [left: k0, right: k0];` up to `k30`. The
  stated description is `any`. The defaults are a `k30` whose halves are shared at all 30 levels,
  `k30 [left: #0 [left: #1 […], right: #1], right: #0]`, which has 32 values.
- Right: the defaults, at once. `unify` gives that in under 0.001 s, and README.md says that
  `with_defaults` then gives an equivalent result. Its warning about these kinds is of a large result.
- Seen: it had taken 6 GB after 3 s, when I stopped it. `k20` takes 4.3 s, and `k22` also passes 6 GB.

### Gaps for the owner to decide
I tried each of these. README.md or NOTES.md allows them, but none gives a warning.
- **Taking back a link to the whole description erases everything.** In
  `#o [car: car [body: red, order: #o], name: "x"]`, taking back `car.order` gives `any`.
- **Taking back what a constraint says does nothing** (NOTES.md, question 1). A sport keeps its
  `badge: "GT"`, and a plural sentence is unchanged by taking back its `subject`.
- **Taking back can use up memory.** On bug 3's 32 values, taking back `left` passed 6 GB before I
  stopped it. The ticket asks for time in proportion to the description's size.
- **A comment swallows facts if lines end in a carriage return alone.** `car // x`, a carriage return
  and `[body: red]` read as `car`.
- **A feature that only looks right escapes its requirement.** `car [body: petrol]` is accepted if
  `body` ends in the invisible U+FE0F or U+200D. So is a required `entrée` of the wrong kind, if its
  `é` is written as two characters.
- **A default for every item of a list is slow.** With `list; cons < list [first: any, rest: list];
  nil < list;`, giving a list of 2,000 cars that ends in `nil` the defaults
  `#l cons [first: car [body: red], rest: #l]` takes 27 s, and 1,000 take 3.6 s. That's README.md's
  worst limit, on more ordinary input than its example.
