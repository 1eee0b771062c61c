# Notes

## Rules that must always hold
1. Unifying loses nothing: every fact and every sharing of both inputs is in the result.
2. Unifying invents nothing: the result is the least specific description that satisfies both, and
   it fails only if there is none.
3. The order doesn't matter: both orders fail, or they give equivalent results.
4. A failure leaves the inputs untouched, and names a path where they really conflict.
5. Every value has the features that its kind requires, of the kinds that it requires.
6. A default never overrides a stated fact, one that fits is never left out, and nothing else is added.
   The one exception is a cycle that's cut short. That never leaves out a default that's clear of
   cycles and still fits the result, but it may change which of two competing defaults wins. A path is
   clear if neither it nor any start of it leads to a default value on a cycle.
7. One description covers another just when the other has all of its facts and sharings.
8. Adding facts adds all of them, and only what follows from them.
9. Descriptions go together just when their kinds have the same declarations, in any order.
   Constraints count, but the order of features and the names of tags don't.
10. No text with a tag that's written only once is accepted.
11. No declared kind is below `text`, and a quoted text is never of a declared kind.
12. Whatever a description prints can be read back, as an equivalent description.
13. Every value, at any depth and however it was made, obeys the constraints of its kind and of every
    kind above it.
14. Constraints add only what follows from them, and are never given up for a default.
15. No call runs forever. No tree has a kind whose constraints would never end, or that nothing can be.
16. Taking back never adds anything: the result covers the description that it came from.
17. Every path that never reaches the value taken back keeps its kind, its text and its sharings with
    other such paths.
18. A text means the same whether the lines outside its quoted texts end in a line feed, a carriage
    return or both.
19. Defaults that wholly fit cost about what unifying costs.

## Other rules
- Any value may have any feature, declared or not, and a feature never implies a kind.
- If declarations have several mistakes, any one of them may be reported.
- In a declaration, `f: []` and `f: color []` say no more than a kind's name, so they aren't
  constraints.
- Only a declaration's own features have to be listed once. Deeper ones may repeat, as in a
  description. As data, a kind at a path of one feature lists it, as `requires` does.
- A kind that's named for a feature only has to narrow those that ancestors named for that feature. If
  it conflicts with anything else, or a text conflicts with what's inherited, the kind is impossible.
- A kind counts as named only for the feature where it's written, and not at its tag's other places. So
  moving it can decide whether declarations are accepted: `b < a [g: color];` may follow
  `a [f: #x red, g: #x];`, but not `a [f: #x, g: #x red];`. If both are accepted, they give the same tree.
- Two values that are only alike aren't shared, even if they're the same text.
- A clash's path is the shortest to the value that conflicts, and then the first in the alphabet. If
  that value is shared, it may not be the path that the caller named.
- If there are several clashes, only one is reported. Which one, and which of its two kinds comes
  first, isn't promised.
- A feature that's written twice in a description has one value, which satisfies both.
- A tag only has meaning within one text. Printing numbers the tags afresh, and sorts the features.
- What counts is how often a tag is written, so twice on one value is fine. A `#` in a quoted text or
  a comment is no tag.
- Of the tags that are written only once, the first in the text is reported, at its `#`. Any other
  `ParseError` comes before that one, and it comes before a `Clash`.
- Printing leaves out required features that nobody has mentioned, unless a constraint is on or below
  them. So equivalent descriptions can print differently.
- Names and texts are compared byte for byte, so `é` as one character and as two are different.
- An error counts lines by their line feeds, so a carriage return alone is just one more column.
- Defaults are one description, which is matched to the stated one path by path. They aren't attached
  to kinds.
- When two defaults fit alone but not together, sharing comes before kinds, then shorter paths before
  longer ones, then features in alphabetical order.
- A default kind that doesn't fit gives way to the nearest kind above it that does.
- A default sharing takes its turn at the later of its two paths.
- A default feature that its kind requires goes with the most general kind that requires it. If that
  kind doesn't fit, the feature is left out. Any other default feature applies whatever the kind.
- Such a kind waits its turn like any other, unless a default sharing needs the feature on one of its
  paths. Then it's applied just before that sharing, and stays even if the sharing doesn't fit.
- A default kind or sharing fits only if all that constraints then add fits too. If it doesn't, the
  attempt leaves nothing behind.
- A required feature that the defaults don't spell out comes only with the kind that requires it. So
  a default kind that doesn't fit gives only the features that the defaults spell out. Whatever a
  constraint added to the defaults counts as spelled out.
- If paths can't share a default value, each still gets what fits of it, and their own features are
  shared where they can be.
- If the defaults have a constraint, a default value that's on a cycle is given to at most as many
  separate values as there are stated values and kinds together, and the call doesn't fail. The owner
  has settled that. Defaults with no constraint never need more, but others can go on fitting forever:
  with `head, tail [f: tail]; k [a: #x, next: [a: [f: #x]]];`, the stated `[a: head]` and the defaults
  `#1 k [next: #1]`, every `next` can be a `k`, and no two of them can be shared.
- `with_defaults` needn't be faster than the limits that README.md gives.
- When a value is taken back, whatever a remaining value's constraint demands of it comes back. The
  call doesn't fail or widen the owner, and doesn't say whether anything changed.
- A shared value that's taken back is left as the narrowest kind that any of its remaining owners
  requires, whichever path named it.
- Features are counted, and not paths, to decide whether a value that's taken back is still shared. A
  feature of something that goes with the value doesn't count.
- Whatever can be reached without the value keeps its kind, even if it only got that from the value.
- Taking back a required value that nobody mentioned changes nothing. A path that comes back to the
  whole description gives `any`.
