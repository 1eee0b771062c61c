// How names, paths and texts are spelled.

// Everything outside ASCII counts, so that a name can be in any script.
pub fn is_name_char(c: Char) -> Bool {
  c is 'a'..='z' | 'A'..='Z' | '0'..='9' | '_' | '-' | '+' or Int(c) > 0x7f
}

pub fn is_name(text: Str) -> Bool { not text.is_empty() and text.char_list().all(is_name_char) }

// The features of a path such as "subject.number". The empty path has none.
pub fn features_of(path: Str) -> List<Str> {
  if path.is_empty() { [] } else { path.split('.').list() }
}

pub spec fn is_path(path: Str) -> Bool {
  every feature in features_of(path) { is_name(feature) }
}

// Quotes a text, which tells it from the name of a kind.
pub fn quoted(text: Str) -> Text { `"` + text.replace(`\`, `\\`).replace(`"`, `\"`) + `"` }

expect quoted(`a "b" \`) == `"a \"b\" \\"`

test is_name {
  "3rd-person" => true
  "número"     => true
  ""           => false
  "a.b"        => false
  "two words"  => false
}
