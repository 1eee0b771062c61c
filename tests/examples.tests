// What the example tests of several files share.
import unify { Kinds }

// These have no constraints.
pub fn cars() -> Kinds {
  Kinds.parse("""
    color; red, black, white < color;
    size; small, large < size;
    engine [power: size];
    electric < engine; combustion < engine [tank: size]; petrol, diesel < combustion;
    car [engine: engine, body: color];
    van < car; roadster < car [engine: petrol];
    person [mother: person];
    """)
}

// A grammar and some cars, which both have constraints.
pub const catalog = """
  number; singular, plural < number;
  word [number: number]; noun, verb < word;
  sentence [subject: noun [number: #n], verb: verb [number: #n]];
  report < sentence [clause: sentence];
  color; red, white < color; size; small, large < size;
  engine [power: size]; car [body: color, engine: engine];
  sport < car [body: #p, trim: #p, badge: "GT", engine: [power: large]];
  garage [car: sport];
  """

// What an order's lines may be. A line's terms are a constraint, so several lines can share them.
pub const orders = """
  color; red, white < color;
  car [body: color, trim: color]; sport < car [body: #p, trim: #p];
  line [terms: [days: "30"]];
  """
