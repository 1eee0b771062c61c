# Notes

## Open questions about the spec
None.

## Rules that must always hold
1. Unifying loses nothing: every fact and every sharing of both inputs is in the result.
2. Unifying invents nothing: the result is the least specific description that satisfies both, and
   it fails only if there is none.
3. The order doesn't matter: both orders fail, or they give equivalent results.
4. A failure leaves the inputs untouched, and names a path where they really conflict.
5. Every value has the features that its kind requires, of the kinds that it requires.
6. A default never overrides a stated fact, one that fits is never left out, and nothing else is added.
7. One description covers another just when the other has all of its facts and sharings.
8. Adding facts adds all of them, and only what follows from them.
9. Descriptions go together just when their kinds have the same declarations, in any order.
10. No text with a tag that's written only once is accepted.
11. No declared kind is below `text`, and a quoted text is never of a declared kind.
12. Whatever a description prints can be read back, as an equivalent description.

## Other rules
- Any value may have any feature, declared or not, and a feature never implies a kind.
- If declarations have several mistakes, any one of them may be reported.
- Two values that are only alike aren't shared, even if they're the same text.
- A clash's path is the shortest to the value that conflicts, and then the first in the alphabet. If
  that value is shared, it may not be the path that the caller named.
- If there are several clashes, only one is reported, and the two orders may report different ones.
- A feature that's written twice in a description has one value, which satisfies both.
- A tag only has meaning within one text. Printing numbers the tags afresh, and sorts the features.
- What counts is how often a tag is written, so twice on one value is fine. A `#` in a quoted text or
  a comment is no tag.
- Of the tags that are written only once, the first in the text is reported, at its `#`. Any other
  `ParseError` comes before that one, and it comes before a `Clash`.
- Printing leaves out required features that nobody has mentioned, so equivalent descriptions can
  print differently.
- Names and texts are compared byte for byte, so `é` as one character and as two are different.
- A comment ends at a line feed, and not at a carriage return alone.
- Defaults are one description, which is matched to the stated one path by path. They aren't attached
  to kinds.
- When two defaults fit alone but not together, sharing comes before kinds, then shorter paths before
  longer ones, then features in alphabetical order.
- A default kind that doesn't fit gives way to the nearest kind above it that does.
- A default sharing takes its turn at the later of its two paths.
- A default feature that its kind requires goes with the most general kind that requires it. If that
  kind doesn't fit, the feature is left out. Any other default feature applies whatever the kind.
- Such a kind waits its turn like any other, unless a default sharing needs the feature on one of its
  paths. Then it's applied just before that sharing, and stays even if the sharing doesn't fit.
- A required feature that the defaults don't spell out comes only with the kind that requires it. So
  a default kind that doesn't fit gives only the features that the defaults spell out.
- If paths can't share a default value, each still gets what fits of it, and their own features are
  shared where they can be.
- `with_defaults` needn't be faster than the limits that README.md gives.
