// A tag that's written only once shares nothing, so it's refused as a likely misspelling.
import unify { Kinds }

// What a text prints as, or why it's refused, with the kinds of README.md's example.
fn answer(text: Str) -> Text {
  kinds = Kinds.parse("""
    color; red, white < color;
    engine; petrol, electric < engine;
    car [engine: engine, body: color];
    roadster < car [engine: petrol];
    """)

  "{kinds.describe(text)}" catch e { "{e}" }
}

test "the first tag that's written only once is named, with the place of its #" {
  expect answer("car [body: #paint, trim: #piant]")
    == "the tag #paint appears only once, on line 1, column 12"

  expect answer("[body: #p red, trim: #p,\nroof: #q]")
    == "the tag #q appears only once, on line 2, column 7"
}

test "a # in a quoted text or a comment is no tag" {
  expect answer(`[body: #p red, name: "#p"] // #p`)
    == "the tag #p appears only once, on line 1, column 8"

  expect answer(`[name: "#p"] // #q`) == `[name: "#p"]`
}

test "a lone tag comes after any other ParseError, and before a clash" {
  expect answer("car [body: #paint, trim: purple]")
    == "there is no kind named purple, on line 1, column 26"

  expect answer("[body: #p] red") == answer("[body: []] red")
  expect answer("car [body: #paint petrol]")
    == "the tag #paint appears only once, on line 1, column 12"
}

test "a tag may be written twice on one value" {
  expect answer("#me [self: #me]") == "#1 [self: #1]"
  expect answer("[body: #p, body: #p red]") == "[body: red]"
}
