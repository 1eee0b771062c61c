import ./unify { Kinds }

// A claim says nothing of a call that panics, so this shows that each law gets to its end.
test "the laws return" {
  one = Kinds.parse("a [f: a]; b < a;").describe("[f: [f: a], g: #1, h: #1]")
  kinds = Kinds.parse("b < a; a [f: a];")
  other = kinds.describe(each("[g: b [f: a]]", "[g: a, h: text]"))
  _ = order_does_not_matter(one, other)
  expect inputs_cover_the_result(one, other)
  expect defaults_without_a_clash_unify(one, other)
  expect result_covers_what_the_inputs_do(one, other, kinds.describe("a [g: #1 b, h: #1]"))
}
