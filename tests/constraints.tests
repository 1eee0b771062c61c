// Kinds that carry constraints, on examples.
import unify { BadDeclaration, Clash, Constraint, Declaration, Kinds }

fn kind(name: Str, take constraints: List<Constraint>, parent: Str = "any") -> Declaration {
  Declaration { name, parent, constraints }
}

fn cars_as_data(take more: List<Declaration> = []) -> Kinds {
  Kinds.new(
    more + [
      Declaration { name: "color" },
      Declaration { name: "red", parent: "color" },
      Declaration { name: "white", parent: "color" },
      Declaration { name: "car", requires: [("body", "color")] },
      kind("sport", [:shared("body", "trim"), :text("badge", "GT")], "car"),
      kind("racer", [:kind("roof.stripe", "red"), :kind("owner", "any")], "sport"),
      Declaration { name: "garage", requires: [("car", "sport"), ("door", "color")] },
    ]
  )
}

test "constraints given as data hold of a kind, of those below it, and of a required value" {
  kinds = cars_as_data()
  expect "{kinds.describe("sport [trim: red]")}" == `sport [badge: "GT", body: #1 red, trim: #1]`
  expect "{kinds.describe("racer")}"
    == `racer [badge: "GT", body: #1 color, roof: [stripe: red], trim: #1]`

  expect kinds.describe("racer").kind_at("owner") == "any"
  expect "{kinds.describe("garage")}"
    == `garage [car: sport [badge: "GT", body: #1 color, trim: #1]]`
  expect kinds.describe("garage [car: [body: red, trim: white]]") fails Clash {
    path: "car.body",
    ..,
  }
}

fn data_message(take declaration: Declaration) -> Text {
  _ = cars_as_data([declaration]) catch e { return "{e}" }
  "no error"
}

test "a constraint needs a path that's well spelled and not empty" {
  path = each("", ".", "a.", "a..b", "a b")
  constraint: Constraint =
    each(:kind(path, "red"), :text(path, "x"), :shared(path, "f"), :shared("f", path))
  expect data_message(kind("a", [constraint])) == "\"{path}\" isn't a valid path"
}

test "a kind in a constraint is checked as one in `requires` is" {
  expect data_message(kind("a", [:kind(each("f", "f.g"), "blue")])) == "there is no kind named blue"
  expect data_message(kind("a", [:kind("f", "red"), :kind("f", "red")])) == "a requires f twice"
  expect data_message(kind("a", [:kind("body", "any"), :shared("body", "f")], "car"))
    == "a can only narrow the kind of body that it inherits"
}

test "constraints given as data have to end" {
  expect data_message(kind("a", [:kind("f.g", "a")])) == "the constraints of a would never end"
  expect data_message(kind("a", [:kind("f", "a")])) == "no error"
}

test "a kind that nothing can be is refused, with the clash" {
  odd = kind("odd", [:kind("body", "red"), :kind("trim", "white")], "sport")
  expect data_message(odd) == "nothing can be odd: body can't be both red and white"

  torn = kind("torn", [:text("trim.x", "a"), :text("trim.x", "b")], "sport")
  expect data_message(torn) == `nothing can be torn: body.x can't be both "a" and "b"`
}
