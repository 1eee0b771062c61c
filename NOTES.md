# Notes

## Rules that must always hold
1. Unifying and adding facts lose nothing and invent nothing. The result is the least specific
   description that has every fact and sharing of the inputs, and they clash only if there is none.
2. The order of unifying doesn't matter: both orders fail, or they give equivalent results.
3. A failure leaves the inputs untouched, and a clash names a path where they really conflict.
4. Every value, at any depth and however it was made, has the features that its kind requires, of the
   kinds that it requires. It obeys the constraints of its kind and of every kind above it. Those add
   only what follows from them, and are never given up for a default.
5. A default never overrides a stated fact, one that fits is never left out, and nothing else is added.
   The one exception is a cycle that's cut short. That never leaves out a default that's clear of
   cycles and still fits the result, but it may change which of two competing defaults wins. A path is
   clear if neither it nor any start of it leads to a default value on a cycle.
6. Defaults that wholly fit cost about what unifying costs.
7. One description covers another just when the other has all of its facts and sharings.
8. Taking back never adds anything. Every path that never reaches the value keeps its kind, its text
   and its sharings with other such paths.
9. Descriptions go together just when their kinds have the same declarations, in any order.
   Constraints count, but the order of features and the names of tags don't.
10. No declared kind is below `text`, and a quoted text is never of a declared kind.
11. No call runs forever. No tree has a kind whose constraints would never end, or that nothing can be.
12. No text with a tag that's written only once is accepted.
13. Whatever a description prints can be read back, as an equivalent description.
14. A text means the same whether the lines outside its quoted texts end in a line feed, a carriage
    return or both.

## Other rules

### Declarations
- If declarations have several mistakes, any one of them may be reported.
- `f: []` and `f: color []` say no more than a kind's name, so they aren't constraints.
- Only a declaration's own features have to be listed once. Deeper ones may repeat, as in a
  description. As data, a kind at a path of one feature lists it, as `requires` does.
- A kind that's named for a feature only has to narrow those that ancestors named for that feature. If
  it conflicts with anything else, or a text conflicts with what's inherited, the kind is impossible.
- A kind counts as named only for the feature where it's written, and not at its tag's other places. So
  moving it can decide whether declarations are accepted: `b < a [g: color];` may follow
  `a [f: #x red, g: #x];`, but not `a [f: #x, g: #x red];`. Where both spellings are accepted, they
  count as the same declarations.

### Reading and printing
- Two values that are only alike aren't shared, even if they're the same text.
- A feature that's written twice in a description has one value, which satisfies both.
- A description's tag only has meaning within its text. What counts is how often it's written, so twice
  on one value is fine. A `#` in a quoted text or a comment is no tag.
- Printing numbers the tags afresh, and sorts the features. It leaves out required features that nobody
  has mentioned, unless a constraint is on or below them. So equivalent descriptions can print
  differently.

### Failures
- If the value that conflicts is shared, a clash's path may not be the one that the caller named.
- Of the tags that are written only once, the first in the text is reported, at its `#`. Any other
  `ParseError` comes before that one, and it comes before a `Clash`.
- An error counts lines by their line feeds, so a carriage return alone is just one more column.

### Defaults
- Defaults are one description, which is matched to the stated one path by path. They aren't attached
  to kinds.
- A default kind that doesn't fit gives way to the nearest kind above it that does. A kind or a sharing
  that doesn't fit leaves behind nothing that its constraints would have added.
- A default sharing takes its turn at the later of its two paths.
- A default feature that its kind requires goes with the most general kind that requires it, and any
  other applies whatever the kind. That kind waits its turn like any other, unless a default sharing
  needs the feature on one of its paths. Then it's applied just before that sharing, and stays even if
  the sharing doesn't fit.
- If paths can't share a default value, each still gets what fits of it, and their own features are
  shared where they can be.
- This cycle has to be cut short. With `head, tail [f: tail]; k [a: #x, next: [a: [f: #x]]];`, the
  stated `[a: head]` and the defaults `#1 k [next: #1]`, every `next` can be a `k`, and no two of them
  can be shared.

### Taking back
- A shared value is left as the narrowest kind that any of its remaining owners requires, whichever path
  named it. A feature of something that goes with the value doesn't count as still sharing it.
- Whatever can be reached without the value keeps its kind, even if it only got that from the value.
- Taking back a required value that nobody mentioned changes nothing.
