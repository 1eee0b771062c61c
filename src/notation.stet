// The text form of declarations.

import scan { ParseError, Scanner }
import ./hierarchy { Declaration }
import ./names

fn scanner(text: Str) -> Scanner { scan.new(text, scan.Comments { line: "//" }) }

fn read_name(edit input: Scanner, what: Str) -> Text fails ParseError {
  _ = input.skip_to_token()
  name = input.eat_chars_while(names.is_name_char)
  if name.is_empty() { fail input.error("expected {what}") }
  name
}

// Reads declarations such as `car, van < vehicle [engine: engine];`.
pub fn read_declarations(text: Str) -> List<Declaration> fails ParseError {
  var input = scanner(text), declarations = List<Declaration>()
  while input.skip_to_token() is not none {
    var kinds: List<Text> = [read_name(edit input, "a kind")]
    while input.eat_token(",") { kinds.push(read_name(edit input, "a kind")) }
    parent: Text = if input.eat_token("<") { read_name(edit input, "a kind") } else { "any" }
    requires = read_requirements(edit input)
    input.expect_token(";")
    for name in kinds { declarations.push(Declaration { name, parent, requires }) }
  }

  declarations
}

fn read_requirements(edit input: Scanner) -> List<(Text, Text)> fails ParseError {
  var requires = List<(Text, Text)>()
  if not input.eat_token("[") { return requires }
  while not input.eat_token("]") {
    feature = read_feature(edit input)
    requires.push((feature, read_name(edit input, "a kind")))
    read_separator(edit input)
  }

  requires
}

fn read_feature(edit input: Scanner) -> Text fails ParseError {
  feature = read_name(edit input, "a feature or `]`")
  input.expect_token(":")
  feature
}

// The comma may be left out after a list's last feature.
fn read_separator(edit input: Scanner) fails ParseError {
  if input.skip_to_token() != ']' and not input.eat_token(",") {
    fail input.error("expected `,` or `]`")
  }
}
