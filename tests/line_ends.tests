// A text means the same whether its lines end in a line feed, a carriage return or both.
import unify { Kinds }

test "a comment ends at a carriage return or a line feed" {
  end = each("\r", "\n", "\r\n")
  kinds = Kinds.parse("color; // paints{end}red < color; car [body: color];")
  expect "{kinds.describe("car // x{end}[body: red]")}" == "car [body: red]"
}

test "a carriage return alone starts no new line in an error" {
  kinds = Kinds.parse("color; car [body: color];")
  message = "{kinds.describe("car // x\r[body: pink]")}" catch e { "{e}" }
  expect message == "there is no kind named pink, on line 1, column 17"
}

test "a quoted text keeps its slashes and its carriage return" {
  expect Kinds.parse("").describe("[name: \"a // b\rc\"]").text_at("name") == "a // b\rc"
}
