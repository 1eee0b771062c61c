test "a declaration can name several kinds, a parent and required features" {
  text = """
    engine;  // Its parent is any.
    car, van < vehicle [engine: engine, name: text,];
    vehicle [];
    """

  features: List<Feature> = [
    Feature { name: "engine", kind: "engine" },
    Feature { name: "name", kind: "text" },
  ]
  expect read_declarations(text) == [
    Sketch { name: "engine", parent: "any" },
    Sketch { name: "car", parent: "vehicle", features },
    Sketch { name: "van", parent: "vehicle", features },
    Sketch { name: "vehicle", parent: "any" },
  ]
}

fn declaration_error(text: Str) -> Text {
  _ = read_declarations(text) catch e { return "{e.line}:{e.column} {e.message}" }
  "no error"
}

test declaration_error {
  ""               => "no error"
  "a b;"           => "1:3 expected `;`"
  "a;\nb <;"       => "2:4 expected a kind"
  "a [f: b g: c];" => "1:9 expected `,` or `]`"
  "a [f: b,"       => "1:9 expected a feature or `]`"
}
