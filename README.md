# unify

A Stet package that combines partial descriptions (open, typed feature structures), as grammars and
product configurators need. Unifying two descriptions gives the least specific one that satisfies
both, or a path where they clash. It can also test whether one covers another, and apply defaults.

Add it to a program with `stet add DIR scope/unify`, where DIR is this folder.

```stet
import scope/unify { Clash, Kinds }

fn main() {
  kinds = Kinds.parse("""
    color; red, white < color;
    engine; petrol, electric < engine;
    car [engine: engine, body: color];
    roadster < car [engine: petrol];
    """)

  // The trim has to match the body, whatever color that is.
  matching = kinds.describe("car [body: #paint, trim: #paint]")
  order = matching.unify(kinds.describe("roadster [trim: red]"))
  Console.print("{order}")  // roadster [body: #1 red, trim: #1]
  Console.print("{matching.covers(order)}")  // true

  car = order.with_defaults(kinds.describe(`[body: white, name: "Comet"]`))
  Console.print("{car}")  // roadster [body: #1 red, name: "Comet", trim: #1]

  _ = order.narrow("engine", "electric") catch Clash(clash) {
    Console.print("{clash}")  // engine can't be both petrol and electric
  }
}
```

demo/main.stet is a longer example, with agreement in a grammar.

## Kinds
`car, van < vehicle [engine: engine];` declares two kinds below `vehicle`, which each require an
`engine` of the kind `engine`. The parent and the features are optional, and declarations can come
in any order. A kind inherits what its parent requires, and may narrow it. It may require itself, as
in `person [mother: person];`.

Two kinds are built in. `any` is the root, and `text` is above every quoted text. Two kinds clash
unless one is below the other. A name is made of letters, digits, `_`, `-`, `+` and any characters
outside ASCII.

## Descriptions
A value is a `#tag`, then a kind or a `"text"`, then `[feature: value, …]`. Any of the three can be
left out, but not all. Values with the same tag are one value, and may form a cycle. In a text, write
`\"` and `\\`. `//` starts a comment. A description prints in the same form.

Descriptions are open, so a value may have features that its kind doesn't require. One that's
required is there even if nobody mentions it. A path is its features joined by dots, as in
`"engine.power"`, and `""` is the whole description.

| Call | What it does |
|-|-|
| `Kinds.parse(text)`, `Kinds.new(declarations)` | Declares the kinds, from text or from data. |
| `kinds.describe(text)`, `kinds.anything()` | Reads a description, or makes one that says nothing. |
| `a.unify(b)`, `a.unify_at(path, b)` | Combines `b` with all of `a`, or with a part of it. |
| `a.narrow(path, kind)`, `a.share(path, other)` | Adds a kind or a sharing. |
| `a.with_facts(facts)` | Adds many kinds, texts, sharings and parts at once. Use it for outside data, as in `[:text("owner.name", name)]`, and don't paste that into the notation. |
| `a.with_defaults(b)` | Adds each fact and sharing of `b` that fits. NOTES.md has the details. |
| `a.covers(b)`, `a.is_equivalent(b)` | Whether `b` has all of `a`'s facts and sharings, or each has the other's. |
| `a.kind_at(path)`, `a.text_at(path)`, `a.features_at(path)`, `a.at(path)` | Reads a value's kind, its text, its features or all of it, or returns none. |
| `a.shares(path, other)` | Whether two paths lead to one value. |

No call changes a description, so a failure leaves its inputs untouched. A conflict fails with
`Clash { path, one, other }`, which has the two kinds, and bad input with a `ParseError`, a
`BadDeclaration` or a `BadFact`. Combining or comparing descriptions whose kinds were declared
differently panics. `a.has_same_kinds(b)` tests for that.

Unifying takes time about in proportion to the two descriptions' sizes, times the depth of the tree
of kinds: about 0.2 s for two of 400,000 values each. `narrow` and `share` copy the description, so
add many facts with one `with_facts`. `with_defaults` also takes a pass over the description for each
sharing in the defaults: about 0.2 s for 2,000 of those. Nesting has no limit.

## What's proved
These hold for descriptions made from one `Kinds`, and for calls that don't panic or run forever.
- The result of `unify` keeps every path, kind and sharing of both inputs.
- If any description spells out everything in both inputs, then `unify` succeeds, and that
  description has everything in the result. So nothing is invented, and no clash is false.
- Both orders of `unify` fail, or each one's result has everything in the other's.
- `with_defaults` and `with_facts` keep every path, kind and sharing that was stated.
- A path, a text or a sharing that's kept is still found by `kind_at`, `text_at` and `shares`, even
  if its features are only there because they're required.
- In every description, a required feature's value is of the required kind.

## What's only tested
These are compared with a slow model on generated descriptions (tests/laws.tests):
- A clash's path really has to be of both of its kinds.
- `covers` and `is_equivalent` give the right answer.
- `with_facts`, `narrow` and `share` add just the facts that they're given, and what follows.
- Defaults invent nothing, and none that fits is left out.

Reading declarations into a tree, reading and printing descriptions, `unify_at`, `at`, `features_at`
and the order of competing defaults have tests of their own. test/large.stet runs the main operations
on very deep, wide and shared descriptions. That no call hangs is only tested too, and the indexes
that the compiler doesn't prove are checked at run time.
