// A text means what it looks like: a character that can't be seen never makes a different name.
import unicode
import unify { BadDeclaration, BadFact, Declaration, Kinds, ParseError }

fn chars_where(is_wanted: fn(Char) -> Bool) -> List<Char> {
  var chars = List<Char>()
  for code in 0..0x10000 {
    if Char.of(u32(code)) is some(c) and is_wanted(c) { chars.push(c) }
  }

  chars
}

// Every space, control character and mark of direction, and the breaks that have no width.
fn unseen_chars() -> List<Char> {
  chars_where(c => {
    c.is_space() or c.is_unsafe_to_print() or c is '\u{ad}' | '\u{200b}' | '\u{2060}' | '\u{feff}'
  })
}

// Copies of a text, with a character in place of each space in turn.
fn with_each_space_as(text: Str, c: Char) -> List<Text> {
  words = text.split(' ').list()
  List.filled_by(words.size - 1, i => "{words[..i + 1].join(" ")}{c}{words[i + 1..].join(" ")}")
}

const declarations = " color ; red , white < color ; car [ body : color , trim : color ] ; "
const description = " #c car [ body : #p , trim : #p red , self : #c ] "

test "an unseen character between words is refused, or changes nothing" {
  kinds = Kinds.parse(declarations)
  for c in unseen_chars() {
    for text in with_each_space_as(description, c) {
      found = kinds.describe(text) catch ParseError(_) { continue }
      expect "{found}" == "{kinds.describe(description)}"
    }

    for text in with_each_space_as(declarations, c) {
      found = Kinds.parse(text) catch ParseError(_) { continue }
      expect found.anything().has_same_kinds(kinds.anything())
    }
  }
}

test "a name from data can't have an unseen character" {
  (before, after) = each(("", "ab"), ("a", "b"), ("ab", ""))
  for c in unseen_chars() {
    name = "{before}{c}{after}"
    expect Kinds.new([Declaration { name }]) fails BadDeclaration.bad_name(_)
    expect Kinds.parse("").anything().narrow(name, "text") fails BadFact.bad_path(_)
  }
}

test "a name can be in any script" {
  letters = chars_where(unicode.is_letter).map(c => "{c}").join("")

  // Persian, Sinhala and emoji are spelled with joiners.
  name = each(letters, "می\u{200c}روم", "ශ්\u{200d}රී", "👩\u{200d}🔧", "cafe\u{301}", "°C")
  written = "{name} [{name}: {name}]"
  expect "{Kinds.parse("{name};").describe(written)}" == written
}
