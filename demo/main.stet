// Two uses of the package: agreement in a grammar, and a car that's configured a bit at a time.
import unify { Kinds }

fn check_agreement() {
  grammar = Kinds.parse("""
    number; singular, plural < number;
    word [spelling: text, number: number];
    noun, verb < word;
    sentence [subject: noun, verb: verb];
    """)

  // The rule says that the two numbers are the same, without saying which it is.
  rule = grammar.describe("sentence [subject: [number: #n], verb: [number: #n]]")
  sleeps = grammar.describe(`verb [spelling: "sleeps", number: singular]`)
  nouns = [`noun [spelling: "sheep"]`, `noun [spelling: "dogs", number: plural]`]

  for noun in nouns {
    started = rule.unify_at("subject", grammar.describe(noun))
    subject = started.text_at("subject.spelling") else panic("each noun has a spelling")
    sentence = started.unify_at("verb", sleeps) catch unify.Clash(clash) {
      Console.print("{subject} sleeps: {clash}")
      continue
    }

    number = sentence.kind_at("subject.number") else panic("a word requires a number")
    Console.print("{subject} sleeps: the subject is {number}")
  }
}

fn configure_car() {
  catalog = Kinds.parse("""
    color; red, white < color;
    size; small, large < size;
    engine [power: size];
    electric < engine;
    petrol < engine [tank: size];
    car [engine: engine, body: color, mirrors: color];
    """)

  standard = catalog.describe("""
    car [engine: petrol [power: small, tank: large], body: #paint white, mirrors: #paint]
    """)

  order = catalog.describe("car").narrow("engine", "electric").narrow("body", "red")
  car = order.with_defaults(standard)
  Console.print("ordered: {order}")
  Console.print("built:   {car}")
  Console.print("meets the order: {order.covers(car)}, is standard: {standard.covers(car)}")
}

fn main() {
  check_agreement()
  configure_car()
}
