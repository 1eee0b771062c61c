// A text means the same whether its lines end in a line feed, a carriage return or both.
import random
import unify { Kinds }

test "a comment ends at a carriage return or a line feed" {
  end = each("\r", "\n", "\r\n")
  kinds = Kinds.parse("color; // paints{end}red < color; car [body: color];")
  expect "{kinds.describe("car // x{end}[body: red]")}" == "car [body: red]"
}

test "a carriage return alone starts no new line in an error" {
  kinds = Kinds.parse("color; car [body: color];")
  message = "{kinds.describe("car // x\r[body: pink]")}" catch e { "{e}" }
  expect message == "there is no kind named pink, on line 1, column 17"
}

test "a quoted text keeps its slashes and its carriage return" {
  expect Kinds.parse("").describe("[name: \"a // b\rc\"]").text_at("name") == "a // b\rc"
}

// Between them these have every kind of token, with a space wherever a line may end.
const declarations = " color ; red , white < color [ ] ; car [ body : color , load : [ ] , ] ; "
  + `sport < car [ body : #p color [ ] , trim : #p , seat : red [ ] , top : [ badge : "GT" ] ] ; `

const description = ` #c sport [ body : #p red , roof : #p , self : #c , a : [ b : "//" , ] ] `
const line_ends: List<Text> = ["\n", "\r", "\r\n"]
const comments: List<Text> = ["", "//", "// x", ` // "`, "/// [body: white]; // #q"]

// Puts up to three line ends in place of each space, most of them after a comment.
fn broken_into_lines(text: Str, edit rng: random.Rng) -> Text {
  var broken = ""
  for token in text.split(' ') {
    broken.add(token)
    for _ in 0..1 + rng.below(3) {
      broken.add(comments[rng.below(comments.size)])
      broken.add(line_ends[rng.below(line_ends.size)])
    }
  }

  broken + comments[rng.below(comments.size)]
}

test "a text with any comments and line ends means what it does on one line" (seed: u64) {
  var rng = random.new(seed)
  expected = Kinds.parse(declarations).describe(description)
  kinds = Kinds.parse(broken_into_lines(declarations, edit rng))
  found = kinds.describe(broken_into_lines(description, edit rng))
  expect found.has_same_kinds(expected) and "{found}" == "{expected}"
}
