import ./src/names

test "declarations are checked when they're read" {
  expect Kinds.parse("vehicle; car < vehicle;") succeeds
  expect Kinds.parse("car < vehicle;") fails BadDeclaration.unknown_kind("vehicle")
  expect Kinds.parse("car") fails ParseError { line: 1, column: 4, .. }
}

fn cars() -> Kinds {
  Kinds.parse("""
    color; red, black, white < color;
    size; small, large < size;
    engine [power: size];
    electric < engine; combustion < engine [tank: size]; petrol, diesel < combustion;
    car [engine: engine, body: color];
    van < car; roadster < car [engine: petrol];
    person [mother: person];
    """)
}

fn describe(text: Str) -> Description { cars().describe(text) }

fn reprinted(text: Str) -> Text { "{describe(text)}" }

test reprinted {
  "[]"                                   => "any"
  "car[trim:red,body:black,] // A car."  => "car [body: black, trim: red]"
  "car [engine: [power: any]]"           => "car [engine: engine [power: size]]"
  "[b: #paint red, a: #paint]"           => "[a: #1 red, b: #1]"
  "[a: #x color, b: #x red [c: #y]]"     => "[a: #1 red [c: any], b: #1]"
  "[a: [b: color], a: [b: red, c: []]]"  => "[a: [b: red, c: any]]"
  "[a: #x, b: #x, c: #y, d: #y [e: #x]]" => "[a: #1, b: #1, c: #2 [e: #1], d: #2]"
  "#me [self: #me]"                      => "#1 [self: #1]"
  "person [mother: [mother: []]]"        => "person [mother: person [mother: person]]"
  `[name: "a \"b\" \\ // ]", año: ""]`   => `[año: "", name: "a \"b\" \\ // ]"]`
}

fn description_error(text: Str) -> Text {
  _ = describe(text) catch e {
    return match e {
      ParseError(it) => "{it.line}:{it.column} {it.message}"
      else => "{e}"
    }
  }

  "no error"
}

test description_error {
  ""                          => "1:1 expected a kind, a text, a #tag or `[`"
  "[a: ]"                     => "1:5 expected a kind, a text, a #tag or `[`"
  "[a: blue]"                 => "1:5 there is no kind named blue"
  "[a: red b: red]"           => "1:9 expected `,` or `]`"
  "[a: [] b: red]"            => "1:8 expected `,` or `]`"
  "[,]"                       => "1:2 expected a feature or `]`"
  "[a: #]"                    => "1:6 expected a tag"
  `[a: "red]`                 => "1:5 this text has no closing quote"
  `"a\n"`                     => "1:3 only a quote or a backslash can follow a backslash"
  "[a: #x red, b: #x black]"  => "a can't be both red and black"
  `[a: "x", a: "y"]`          => `a can't be both "x" and "y"`
  "roadster [engine: diesel]" => "engine can't be both petrol and diesel"
}

test "nothing may follow a description" {
  expect describe(each("red red", "[] []", "[]]", "red,")) fails ParseError { .. }
}

test "any text can be written and read back" (text: Text) {
  written = "[word: {names.quoted(text)}]"
  expect reprinted(written) == written
}
