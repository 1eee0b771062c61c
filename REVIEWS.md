# Reviews
Each review is of the commit that it names. README.md says what's slow today.

## 2027-01-08, at 4194f0c
I found no wrong answer. I found three inputs on which `with_defaults` takes minutes, or gigabytes.
The times are from a caller made with `stet build`.

### What I tried
- About 106,000 drawn trees of up to ten kinds, against a separate model that I wrote. It agreed on
  reading, printing, unifying in both orders, `unify_at`, `covers`, `at`, `kind_at`, `features_at`,
  1.9 million calls of `take_back`, and text against data. It also agreed on 44,000 refused trees.
- The exact result of about 400,000 calls of `with_defaults`, with the order of competing defaults.
  Where the defaults had a cycle, I only checked that the call ends and its result reads back.
- Odd names, texts, tags and comments, the ticket's largest inputs, wide and deep trees of kinds, and
  growing one argument at a time.

### Bugs, worst first
**1. Overriding one option of a default kind makes the call 150 times slower.**
- Input: the kinds are `model [o0: "x", o1: "x", …, o399: "x"];`. An order has 5,000 features, each
  `[o0: "y"]`, and the defaults have `model` at each of them.
- Right: the order, unchanged, in a few seconds. With `[o0: "x"]`, where the kind fits, it takes 1 s.
  Nothing is shared, and there's one misfit to a line, whose clash is at its first feature. So it's
  none of the slow cases in README.md.
- Seen: the right answer after 144 s. It's 11 s with 100 options and 39 s with 200. One line alone
  takes 79 s if the kind has 20,000 options, against 0.01 s when it fits.

**2. The ticket's case 8 takes minutes in a catalog of 1,000 kinds.**
- Input: case 8, with the unused kinds `p0; p1; … p999;` added. The descriptions are unchanged.
- Right: case 8's answer within seconds. Each description has four or five values, the result prints
  in 29 KB, and without those kinds the call takes under 0.01 s.
- Seen: 86 s. It's 1.5 s with 250 kinds and 11 s with 500, so doubling them takes eight times as long.
  With case 8's own kinds, and 1,000 stated features `p0: "x"`, … beside `loop`, it takes 171 s.
  README.md warns of defaults that share a lot, but these have two tags, and nothing in its "Speed"
  says that unused kinds cost time. It takes a cycle that's cut short, which is rare.

**3. Small defaults can use up memory, though the result is as small.**
- Input: README.md's doubling kinds, `k0 [name: "x"]; k1 [left: k0, right: k0];` up to `k30`. The
  stated description is `any`. The defaults are a `k30` whose halves are shared at all 30 levels,
  `k30 [left: #0 [left: #1 […], right: #1], right: #0]`, which has 32 values.
- Right: the defaults, at once. `unify` gives that in under 0.001 s, and README.md says that
  `with_defaults` then gives an equivalent result. Its warning about these kinds is of a large result.
- Seen: it had taken 6 GB after 3 s, when I stopped it. `k20` takes 4.3 s, and `k22` also passes 6 GB.

### Gaps for the owner to decide
I tried each of these. README.md or NOTES.md allows them, but none gives a warning.
- **Taking back a link to the whole description erases everything.** In
  `#o [car: car [body: red, order: #o], name: "x"]`, taking back `car.order` gives `any`.
- **Taking back what a constraint says does nothing** (NOTES.md, question 1). A sport keeps its
  `badge: "GT"`, and a plural sentence is unchanged by taking back its `subject`.
- **Taking back can use up memory.** On bug 3's 32 values, taking back `left` passed 6 GB before I
  stopped it. The ticket asks for time in proportion to the description's size.
- **A comment swallows facts if lines end in a carriage return alone.** `car // x`, a carriage return
  and `[body: red]` read as `car`.
- **A feature that only looks right escapes its requirement.** `car [body: petrol]` is accepted if
  `body` ends in the invisible U+FE0F or U+200D. So is a required `entrée` of the wrong kind, if its
  `é` is written as two characters.
- **A default for every item of a list is slow.** With `list; cons < list [first: any, rest: list];
  nil < list;`, giving a list of 2,000 cars that ends in `nil` the defaults
  `#l cons [first: car [body: red], rest: #l]` takes 27 s, and 1,000 take 3.6 s. That's README.md's
  worst limit, on more ordinary input than its example.

## 2027-01-08, a second review, at bf2bdbf
I found two more bugs: an ordinary order that takes gigabytes to read, and a contrived case in which
cutting a cycle short costs a default that's clear of it. The code is as it was in the first review.
The times are from a caller made with `stet build`.

### What I tried
- The exact result of about 124,000 calls of `with_defaults` whose defaults have a cycle, on 11,000
  drawn trees. In 27,000 the cycle was cut short. All agreed with a model of NOTES.md's rules, which I
  wrote after reading the code. The defaults' kinds were declared separately, in another order.
- Applying those defaults twice, and adding unused kinds. Neither changed a result that wasn't cut.
- About 530,000 calls of `with_facts` on those results, one after another and after failures, with
  kinds, texts, sharings and parts. All agreed with the model.
- 400,000 damaged declarations and descriptions. None panicked, and what was accepted read back.
- README.md's three examples in a new project, which prints what they say and passes
  `stet prove --thorough`, and 200 tasks that work from one description.
- Large inputs where sharing meets constraints, a shared text of 1 MB, and a million constrained kinds.

### Bugs, worst first
**1. An order whose lines share their terms takes gigabytes to read, unify or take back from.**
- Input: the kinds are `line [terms: [o0: "x", o1: "x", …, o399: "x"]];`. An order has 50,000 features,
  each `line [terms: #t]`. That's 50,402 values in all, which print in 1.3 MB.
- Right: a fraction of a second, and tens of megabytes, since the result is small. With the same terms
  as a kind of their own, `std [o0: "x", …]; line [terms: std];`, each call takes about 0.1 s and 0.1 GB,
  and for 200,000 lines 0.3 s and 0.3 GB. README.md's times are "for given kinds", but it only warns of
  kinds that force a large result. The ticket wants a second or two to take back from 200,000 lines.
- Seen: `describe` takes 8 s and 6.3 GB. Taking back one line, narrowing one, and unifying the order
  with itself each take 6 to 7 s more. With 200,000 lines, `describe` had taken 12 GB after 11 s, when
  I stopped it. No defaults are involved.

**2. Cutting a cycle short can cost a default whose path is clear of cycles.**
- Input: the kinds are `warm, white; red < warm;` and a train of twelve numbered links,
  `train [e: #e, f: #e, n: "1", next: [n: "2", next: … [n: "12", paint: warm] …]];`. The stated
  description is `[a: #s [paint: #p], b: #s, c: [roof: #p], name: "x"]`, and the defaults are
  `[a: train, b: #c [next: #c, paint: white], c: [roof: red]]`.
- Right: `c.roof` is `red`. That path never reaches a default value on a cycle, and the ticket and
  NOTES.md's rule 6 say that a cut never costs such a default. It is `red` once the kind `unused;` is
  added, which raises the limit by one, so that nothing is cut.
- Seen: `c.roof` is `white`, with no warning. The claim still holds, since `red` no longer fits that
  result. If that's all the owner meant, it's rule 6 that says too much. I built this input by hand,
  and none of the drawn cases showed it.

### Gaps for the owner to decide
I tried each of these, and README.md or NOTES.md allows them.
- **One more required feature makes a default kind over 2,000 times slower.** With `color;
  car [body: color]; sport < car [body: #p, trim: #p];`, giving each of 20,000 `[name: "x"]` the default
  `sport` takes 0.06 s. If `car` also requires `trim: color`, it takes 164 s, though everything fits and
  `unify` gives the same in 0.05 s. README.md's "share a lot" covers it, but no stated values are joined,
  so a reader would expect "tried in place".
- **Full-width punctuation is part of a name.** `car [body：red，trim: white]`, as a Chinese keyboard may
  give it, is accepted. It has one feature named `body：red，trim`, and its body isn't red.
- **A space after `#` turns a kind into a tag.** `car [body: # red, trim: # red]` reads as
  `car [body: #1 color, trim: #1]`.
- **"Alphabetical" means by bytes, and that picks the winning default.** `[body: #p, Trim: #p]` with the
  defaults `[body: red, Trim: white]` is white, though with `trim` it's red. `zone` wins over `étage`.
- **Where a tag's value is spelled out can decide whether a tree is accepted.** `b < a [g: color];` is
  accepted with `a [f: #x red, g: #x];`, and refused with `a [f: #x, g: #x red];`. NOTES.md's line on
  narrowing allows that, but its next line says that the place makes no difference.
- **`covers` takes as long as the larger description is big.** Asking whether `[f7: car]` covers an order
  of 200,000 cars takes 40 ms, so checking a few thousand small rules would take minutes.
- **Adding a kind to a catalog makes its earlier descriptions stop the program.** Unifying a `car` of
  `car;` with a `car` of `car; van;` panics, and the message doesn't say that the kinds differ.
