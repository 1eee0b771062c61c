# unify

This Stet package combines partial descriptions of a thing. A product configurator learns about a car
a few features at a time: one rule says that its trim matches its body, and later the customer asks for
a red trim. A grammar learns about a sentence in the same way. *Unifying* two such descriptions gives
one that says all that both do and nothing more, or else names the place where they clash. The package
can also fill in defaults, take a choice back, and test whether one description *covers* another, which
means that the other says all that it does. Linguists call these descriptions open, typed feature
structures.

## Combining two descriptions
Add the package to your program with `stet add DIR scope/unify`, where DIR is this folder. Then declare
the kinds of things that you have, read some descriptions, and call `unify`. This is a whole program,
and its comments show what it prints.

```stet
import scope/unify { Clash, Kinds }

fn main() {
  kinds = Kinds.parse("""
    color; red, white < color;
    engine; petrol, electric < engine;
    car [engine: engine, body: color];
    roadster < car [engine: petrol];
    """)

  // The trim has to match the body, whatever color that is.
  matching = kinds.describe("car [body: #paint, trim: #paint]")
  order = matching.unify(kinds.describe("roadster [trim: red]"))
  Console.print("{order}")  // roadster [body: #1 red, trim: #1]
  Console.print("{matching.covers(order)}")  // true

  car = order.with_defaults(kinds.describe(`[body: white, name: "Comet"]`))
  Console.print("{car}")  // roadster [body: #1 red, name: "Comet", trim: #1]

  _ = order.narrow("engine", "electric") catch Clash(clash) {
    Console.print("{clash}")  // engine can't be both petrol and electric
  }
}
```

In the declarations, `red, white < color` makes red and white kinds of color, and the brackets after
`car` list the features that every car has. In a description, writing the tag `#paint` twice makes two
features *share* one value, so whatever is learned about one is true of the other. demo/main.stet is a
longer example, with agreement in a grammar.

## What's proved, and what's only tested
Stet's compiler proves these rules, for every call that doesn't panic, run forever or run out of memory:
- Unifying loses nothing and invents nothing, and both orders fail or give equivalent results. It only
  fails on a real clash. Adding facts loses nothing and invents nothing either.
- `a.covers(b)` is true just when `b` has all of the facts and sharings of `a`.
- A default never overrides a stated fact, and defaults that clash with nothing are all applied.
- Taking a choice back adds nothing, and keeps every path that never reaches that value.
- Every value has what its kind requires, and obeys its kind's constraints.

The proofs are about descriptions as the package stores them. Reading kinds and descriptions, printing
them and looking values up are only tested. So are which of two competing defaults wins, how long calls
take, and that they end at all. The last two sections of this page give the full lists.

## Kinds
`car, van < vehicle [engine: engine];` declares two kinds below `vehicle`, which each require an
`engine` of the kind `engine`. The parent and the features are optional, and declarations can come
in any order. A kind inherits what its parent requires, and may narrow it. It may require itself, as
in `person [mother: person];`.

Two kinds are built in. `any` is the root, and `text` is above every quoted text. A quoted text is
never of a declared kind, so `code < text;` fails with `code can't be below text`. A feature may be
required to be `text`, or be narrowed to it. Two kinds clash unless one is below the other.

A name is made of letters, digits, `_`, `-`, `+` and any characters outside ASCII but spaces, control
characters and invisible formatting marks. Those are refused, even between words, apart from the two
joiners that some scripts need (U+200C and U+200D).

**A feature that looks right may still be a new one.** Full-width punctuation, the joiners and the
invisible U+FE0F are all part of a name. So `car [body：red，trim: white]` states one feature, named
`body：red，trim`, and its body isn't red. Names and texts are compared byte for byte, so `é` as one
character differs from `é` as two. "Alphabetical" order goes by bytes too, which puts `Trim` before
`body`, and `i10` before `i2`.

## Constraints
In a declaration, a feature's value may be written as in a description, with nested features, texts
and tags. An entry that's more than a kind's name is a *constraint*. This one declares agreement:

```stet
grammar = Kinds.parse("""
  number; singular, plural < number;
  word [number: number]; noun, verb < word;
  sentence [subject: noun [number: #n], verb: verb [number: #n]];
  report < sentence [clause: sentence];
  """)

dogs = grammar.describe("sentence [subject: [number: plural]]")
Console.print("{dogs}")  // sentence [subject: noun [number: #1 plural], verb: verb [number: #1]]

_ = grammar.describe("report [clause: [subject: [number: plural], verb: [number: singular]]]")
  catch Clash(clash) {
    Console.print("{clash}")  // clause.subject.number can't be both plural and singular
  }
```

A value obeys the constraints of its kind and of every kind above it, however it came to be of that
kind, and even if nobody mentioned it. Each value has its own sharings, so two sentences don't share a
number. A constraint never implies its kind. Reading, covering and printing all show what constraints
add, and breaking one is an ordinary `Clash`.

Every feature that a declaration lists is required, and is listed once. A kind that's named for it has
to narrow what's inherited, and naming none keeps that. A tag has meaning within one declaration, and
has to be written at least twice there.

As data, a `Declaration` has `constraints`, which are kinds, texts and sharings at paths, as in
`[:shared("body", "trim"), :text("badge", "GT"), :kind("engine.power", "large")]`. An empty or badly
spelled path fails with `:bad_path`. Two more mistakes are refused as a `BadDeclaration`:
- **Endless.** A kind *leads to* each kind that's named inside its brackets or its ancestors', and to
  whatever those lead to. One that leads to itself may neither have a constraint nor lead to a kind
  that has one. `link [next: link, say: sentence];` fails with `the constraints of link would never end`,
  but `list; cons < list [first: sentence, rest: list];` is fine.
- **Impossible.** No value could be of the kind, as in
  `nothing can be odd: body can't be both red and white`. The kind that's named is one whose parent is
  possible, as is every kind that it leads to.

## Descriptions
A value is a `#tag`, then a kind or a `"text"`, then `[feature: value, …]`. Any of the three can be
left out, but not all. Values with the same tag are one value, and may form a cycle. In a text, write
`\"` and `\\`. `//` starts a comment, which ends at a carriage return or a line feed. A description
prints in the same form.

A tag has to be written at least twice, so that a misspelled one doesn't quietly lose its sharing.
`car [body: #paint, trim: #piant]` fails with `the tag #paint appears only once, on line 1, column 12`.
Its name has to follow its `#` at once, so `# red` fails with `expected a tag`.

Descriptions are open: any value may have any feature, and a feature never implies a kind. So **a
misspelled feature is accepted as a new one,** and `car [bdoy: red]` doesn't make the body red. A
feature that's required is there even if nobody mentions it. A path is its features joined by dots, as
in `"engine.power"`, and `""` is the whole description.

| Call | What it does |
|-|-|
| `Kinds.parse(text)`, `Kinds.new(declarations)` | Declares the kinds, from text or from data. |
| `kinds.describe(text)`, `kinds.anything()` | Reads a description, or makes one that says nothing. |
| `a.unify(b)`, `a.unify_at(path, b)` | Combines `b` with all of `a`, or with a part of it. |
| `a.narrow(path, kind)`, `a.share(path, other)` | Adds a kind or a sharing. |
| `a.with_facts(facts)` | Adds many kinds, texts, sharings and parts at once. Use it for outside data, as in `[:text("owner.name", name)]`, and don't paste that into the notation. |
| `a.with_defaults(b)` | Adds each fact and sharing of `b` that fits. NOTES.md has the details. |
| `a.take_back(path)` | Makes the value at a path undecided again. |
| `a.covers(b)`, `a.is_equivalent(b)` | Whether `b` has all of `a`'s facts and sharings, or each has the other's. |
| `a.kind_at(path)`, `a.text_at(path)`, `a.features_at(path)`, `a.at(path)` | Reads a value's kind, its text, its features or all of it, or returns none. |
| `a.shares(path, other)` | Whether two paths lead to one value. |

No call changes a description, so a failure leaves its inputs untouched. A conflict fails with
`Clash { path, one, other }`, which has the two kinds, and bad input with a `ParseError`, a
`BadDeclaration` or a `BadFact`. Don't rely on which of several clashes is reported, or on which of its
two kinds comes first.

Combining or comparing descriptions whose kinds were declared differently panics. So **adding even an
unused kind to a catalog makes its earlier descriptions panic** when they're combined with its new
ones. `a.has_same_kinds(b)` tests for that. To bring an earlier description across, print it and read it
with the new kinds, as in `new_kinds.describe("{earlier}")`.

## Taking a choice back
With the kinds of the first example:

```stet
order = kinds.describe("car [body: #paint red, trim: #paint]")
undecided = order.take_back("body")
Console.print("{undecided}")  // car [body: #1 color, trim: #1]
Console.print("{undecided.narrow("trim", "white")}")  // car [body: #1 white, trim: #1]
```

The value loses its kind, its text and its features, and is left as the kind that its owners require, or
else `any`. Whatever was inside it goes, unless there's another way to reach that. If several features
then lead to the value, they still share it. If only one does, that feature goes too, as if nobody had
mentioned it. If a path reaches its value more than once, only the first time counts.

A path that the description doesn't have changes nothing. The only failure is a `BadFact`, for a badly
spelled path.

The empty path gives `any`, and **taking back a link to the whole description gives `any` too.** In
`#o [car: car [body: red, order: #o], name: "x"]`, the path `car.order` leads to the whole order, so
taking it back erases everything.

**What a constraint says can't be taken back** while the value that has the constraint stays. So taking
back the `subject` of a plural `sentence` leaves a `noun` that still shares the verb's plural number.
Take back `subject.number` to make both undecided. To learn whether nothing changed, test the result
with `is_equivalent`.

## Defaults
When two defaults fit alone but not together, a sharing wins over a kind, then a shorter path over a
longer one, and then the first in the alphabet. **The alphabet goes by bytes, and that can pick the
winner.** `[body: #p, trim: #p]` with the defaults `[body: red, trim: white]` is red, but it's white if
the feature is spelled `Trim`. To choose the order yourself, apply the stronger defaults first.

A default kind that doesn't fit gives only the features that the defaults spell out, so **equivalent
defaults can give different results.** Add `van < car;` to the kinds above. A roadster requires a
petrol engine, so these two defaults are equivalent, but only the second gives a van one:

| Stated | Defaults | Result |
|-|-|-|
| `van` | `roadster` | `van` |
| `van` | `roadster [engine: petrol]` | `van [engine: petrol]` |

Spell out each default that matters, even if its kind already requires it. Whatever a constraint adds
to the defaults is printed, and counts as spelled out. A default kind or sharing fits only if all that
constraints then add fits too.

Defaults that have both a cycle and a constraint could go on fitting forever, so **a cycle is cut
short** once one of its values has been given to as many separate values as there are stated values
and kinds together. The call doesn't fail, and a default whose paths never reach a value on a cycle
is never left out if it still fits the result. But the cut may change which of two competing defaults
wins. NOTES.md has an example of such a cycle.

## Speed
The times here are for a program made with `stet build`. They're a rough guide, and your machine may
take twice as long.

### What's fast
For given kinds, reading, unifying, adding facts and taking back take time about in proportion to the
size of the descriptions, with all that their constraints add. Nesting has no limit. Unifying two
descriptions of 400,000 values takes about 0.2 s.

Defaults that wholly fit take about the time and memory of unifying. If even one doesn't fit,
`with_defaults` tries each in turn, which is usually about as fast.

### What's slow
- **Each small call on a large description takes time with its size.** `narrow` and `share` copy it, so
  add many facts with one `with_facts`. `a.covers(b)` takes time with the size of `b` however small `a`
  is, so check many small rules against a part, such as `order.at("i7")`, or use `kind_at`.
- **A deep tree of kinds multiplies the time by its depth,** or by the square of it if a value is
  narrowed one level at a time. Keep the tree shallow.
- **A few kinds can force a huge description,** since all that constraints add is stored. With
  `k0 [name: "x"]; k1 [left: k0, right: k0];` and so on, `k30` has billions of values. One whose halves
  are shared is small, but taking back a required value gives it its constraints afresh, so it grows to
  its full size. Declaring such kinds is only slow if each also says something inside its halves. Avoid
  long lines of kinds that each require the last one twice.
- **A shared value is checked again for each owner whose kind spells it out.** With
  `line [terms: [TERMS]];`, where TERMS is 400 features, each call on 50,000 `line [terms: #t]` takes
  about 0.7 s. Declare the terms as a kind of their own, `std [TERMS]; line [terms: std];`, which is at
  least five times as quick.
- **Reading can take a shared value's memory once for each owner.** That happens in the two cases
  below, where lines only come to share their terms because they share an order. Reading 5,000 such
  lines takes over 600 MB. With `std` in place of `[TERMS]`, it takes under 20 MB.

  ```text
  // The sharing comes from a kind inside the line. Each line is `line [deal: [order: #o]]`.
  deal [terms: #t, order: [terms: #t]];
  line [deal: deal [terms: [TERMS]]];

  // It comes from the line's parent kind, by way of a value that nobody has mentioned. Each line is
  // `line [order: #o]`, which doesn't mention `deal`. Writing `line [deal: [], order: #o]` cures it.
  base [deal: [terms: #t], order: [terms: #t]];
  line < base [deal: [terms: [TERMS]]];
  ```

### What's slow if a default doesn't fit
One default that doesn't fit can make the whole call slow, in the cases below. So where items have
nothing to do with each other, **apply each one's defaults before you put them together.**

| Case | Why it's slow | Example | Twice as many take |
|-|-|-|-|
| The defaults share a lot, counting what their constraints share. | Each sharing that joins two values takes a pass over the whole description. | Giving each of 2,000 items a default such as `[body: #p7 white, trim: #p7]` takes 1 s. | 4 times as long |
| Many paths that can't be one value have one shared default. | Each is tried against the earlier ones, and a try takes a pass if the clash only shows once they're joined. | It takes 0.4 s for 200 paths. | 8 times as long |
| A cyclic default applies to every item of a long list. | It's the case above, since the list's tails all have one default. | `#l cons [first: car [body: red], rest: #l]` takes 4 s on a list of 1,000 cars that ends in `nil`. | 8 times as long |
| A default kind's constraints join values that were apart. | Each try takes a pass, if it fits or its clash only shows once they're joined. | With `sport < car [body: #p, trim: #p];`, giving `sport` to each of 1,000 `car [trim: red]` takes 0.3 s. | 4 times as long |
| Many default kinds each take long to refuse. | The clash is far down a chain of required features, or in a very large value that many stated paths share. | A chain of 8,000 links takes 0.6 s. | 4 times as long |
| A default kind has a large value, even one that's mostly shared. | Each try builds a whole value of the kind. | Overriding one of the 400 terms that 50,000 lines share takes 3 s, and a default `k30` uses up memory. | twice as long, for the lines |
| A cycle is cut short in a large catalog. | Every declared kind raises the limit, whether it's used or not, and so does every stated value. | It takes 1.5 s with 250 kinds, and 90 s with 1,000. | 8 times as long |

## All that's proved
These rules hold for every call that doesn't panic, run forever or run out of memory.

They're about kinds and descriptions as the package stores them. **Getting those in and out is only
tested:** that it stores what you declared or described, that it reads a path as you meant it, and that
printing, `kind_at`, `text_at`, `features_at`, `shares` and `at` report just what's stored.

Something *follows* from the inputs if their facts and sharings force it, given what their kinds
require and their constraints say.

**Kinds**
- No tree has a declared kind below `text`. `Kinds.new` refuses any declaration whose parent is
  `text`, and a `:below_text` failure names one of those.

**Covering**
- `a.covers(b)` is true just when `b` has every path, kind and sharing of `a`, whether it's stated or
  only required. `is_equivalent` is true just when that holds both ways.
- A path, a text or a sharing that `kind_at`, `text_at` or `shares` finds in `a` is then found in `b`.

**Unifying**
- Both inputs cover the result, so nothing is lost.
- If both inputs cover some description, then `unify` succeeds, and its result covers that too. So
  nothing is invented, and no clash is false.
- Both orders fail, or `is_equivalent` is true of their results.
- A clash is real: its two kinds conflict, and it follows from the inputs that its path has both.

**Facts** (`with_facts`, `narrow`, `share` and `unify_at`)
- The result has all that was there, every new fact, and only what follows from those. `text_at` and
  `shares` find a new text or sharing.
- A clash is real, as it is for `unify`.
- They fail with a `BadFact` just when a path is badly spelled, or a kind's name isn't found.

**Defaults**
- The result keeps every path, kind and sharing that was stated.
- Everything in the result follows from the stated facts and the defaults. How much is kept of a default
  that doesn't wholly fit is only tested.
- No default kind or sharing that fits is left out, on the paths that the defaults spell out. There are
  two exceptions:
  - A feature that a default kind requires is left out if the most general kind that requires it
    doesn't fit. So an `engine` gets no `body` from the defaults `car [body: red]`.
  - If the defaults have a constraint, a path that reaches one of their cycles may be cut short.
- If `unify` would succeed, `with_defaults` gives an equivalent result.

**Taking back**
- The result covers the description that it came from.
- Every path that never reaches the value keeps its kind, its text and its sharings with other such
  paths, whether it's stated or only required.
- The value loses everything that doesn't follow from the values that stay. That several features
  still share it, and that a lone one goes, is only tested.
- A path that the description doesn't have changes nothing.
- It fails just when the path is badly spelled, and what's left never has a clash.

**In every description,** a required feature's value is of the required kind, and every value at any
depth obeys the constraints of its kind and of every kind above it. The types ensure that no call
changes its inputs.

The rules also hold between descriptions whose kinds were declared separately, if they pass
`has_same_kinds`. That assumes that different trees have different SHA-256 digests, and that neither is
too large to decode in memory.

The claims are in unify.stet, proved.stet, src/hierarchy.stet and src/proofs/unify.stet, and
src/overlay.stet defines *follows*. They assume the claims of Stet's own libraries, and that two Maps
with the same entries in the same order are the same.

## All that's only tested
These are tried on generated trees of up to nine kinds, with up to four features, a few constraints and
paths of up to 14 steps, mostly against a slow model (tests/). The proved laws are compared with that
model too, by the answers of `kind_at`, `text_at` and `shares`.
- Which of two competing defaults wins.
- That several features still share a value that's taken back, and that a lone one goes.
- That a clash's path is the shortest to its value, and then the first in the alphabet.
- That the tree has the kinds and constraints that were declared, from text or from data, and that the
  same declarations in any order pass `has_same_kinds`.
- That declarations are refused as endless or impossible just when they are, and which kind is named.
- That printing shows what constraints add, and no other feature that nobody mentioned.
- That a text is refused for a lone tag or a gap after a `#` just when it has one, and where.
- That comments and the kind of line end make no difference to what a text means.
- Printing a description and reading it back, splitting a path into its features, and `at`.

The notation, what makes a valid name, quoting, the error messages, `features_at` and cutting a cycle
of defaults short have tests of their own. test/large.stet runs the main operations on very deep, wide
and shared descriptions, and checks their answers but not their times. Time and memory are only tested,
by test/costs.stet, for shared terms, overridden options and defaults that wholly fit. That no call
hangs is only tested too. That two descriptions have the same kinds, that a tree's constraints are
stored in the form that the proofs expect, and the indexes that the compiler doesn't prove, are checked
at run time.
