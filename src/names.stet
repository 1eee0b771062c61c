// How names, paths and texts are spelled.

import unicode

// A name can be in any script. It can't have a space or an invisible mark, since any feature or tag
// is accepted, and so one that only looked right would quietly be taken for a new one.
pub fn is_name_char(c: Char) -> Bool {
  if Int(c) <= 0x7f {
    return c is 'a'..='z' | 'A'..='Z' | '0'..='9' | '_' | '-' | '+'
  }

  match unicode.category(c) {
    :space_separator | :line_separator | :paragraph_separator | :control => false
    :format => c is '\u{200c}' | '\u{200d}'  // Some scripts are spelled with these two joiners.
    else => true
  }
}

pub fn is_name(text: Str) -> Bool { not text.is_empty() and text.char_list().all(is_name_char) }

// The features of a path such as "subject.number". The empty path has none.
pub fn features_of(path: Str) -> List<Str> {
  if path.is_empty() { [] } else { path.split('.').list() }
}

// The same, or none if the path is badly spelled.
pub fn parse_path(path: Str) -> List<Str>? {
  claim (result is not none) == is_path(path)
  claim if result is some(features) { features == features_of(path) }

  features = features_of(path)
  if features.all(is_name) { features } else { none }
}

pub spec fn is_path(path: Str) -> Bool {
  every feature in features_of(path) { is_name(feature) }
}

// Quotes a text, which tells it from the name of a kind.
pub fn quoted(text: Str) -> Text { `"` + text.replace(`\`, `\\`).replace(`"`, `\"`) + `"` }

expect quoted(`a "b" \`) == `"a \"b\" \\"`

test is_name {
  "3rd-person" => true
  "número"     => true
  ""           => false
  "a.b"        => false
  "two words"  => false
}
