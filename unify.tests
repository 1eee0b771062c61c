test "declarations are checked when they're read" {
  expect Kinds.parse("vehicle; car < vehicle;") succeeds
  expect Kinds.parse("car < vehicle;") fails BadDeclaration.unknown_kind("vehicle")
  expect Kinds.parse("car") fails ParseError { line: 1, column: 4, .. }
}
