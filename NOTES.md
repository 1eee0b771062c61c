# Notes

## Open questions about the spec
- **What does "open" allow?** We take it that any value may have any feature, declared or not, and
  that a feature never implies a kind. So a misspelled feature is accepted, as a new one.
- **Where do defaults "fit"?** We take defaults to be one description, matched to the stated one
  path by path, of which every fact that doesn't clash is kept. They aren't attached to kinds.
- **Which default wins, when two fit alone but not together?** Sharing comes before kinds, then
  shorter paths before longer ones, then features in alphabetical order.

## Rules that must always hold
1. Unifying loses nothing: every fact and every sharing of both inputs is in the result.
2. Unifying invents nothing: the result is the least specific description that satisfies both, and
   it fails only if there is none.
3. The order doesn't matter: both orders fail, or they give equivalent results.
4. A failure leaves the inputs untouched, and names a path where they really conflict.
5. Every value has the features that its kind requires, of the kinds that it requires.
6. A default never overrides a stated fact, and one that fits is never left out.
7. One description covers another just when the other has all of its facts and sharings.
