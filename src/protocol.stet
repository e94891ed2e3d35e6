// Parses a line into a request.
import ./measures { Kilograms, Liters, Name, Packing, Stock, Units }
import ./refusal { Refusal }

pub type Request = query(Query) | command(Command) | quit

pub type Query = help | materials

pub type Command = material(material: Name, packing: Packing) | stock(material: Name, units: Stock)

pub table Verb | arguments: Str             | purpose: Str {
  material     | "MATERIAL UNITS KG LITERS" | "describe one crate of a material"
  stock        | "MATERIAL UNITS"           | "say how much of it is in town"
  materials    | ""                         | "list the materials"
  help         | ""                         | "list the commands"
  quit         | ""                         | "hang up"
}

pub fn Verb.form(self) -> Text { "{@name} {@arguments}".trim_end() }

// Returns none for a line that has only spaces or a comment.
pub fn parse(line: [u8]) -> Request? {
  text = line.cut('#').0.utf8() else fail Refusal.unknown
  words = text.words().list()
  verb = Verb.from_name(try words.first()) else fail Refusal.unknown
  match (verb, words[1..]) {
    (:material, [material, units, kg, liters]) => {
      packing = Packing {
        units: parse_units(units),
        kg: parse_kg(kg),
        liters: parse_liters(liters),
      }

      :command(:material(parse_name(material), packing))
    }
    (:stock, [material, units]) => :command(:stock(parse_name(material), parse_stock(units)))
    (:materials, []) => :query(:materials)
    (:help, []) => :query(:help)
    (:quit, []) => :quit
    else => fail Refusal.usage(verb.form())
  }
}

fn parse_name(word: Str) -> Name {
  Name.of(word) else fail Refusal.invalid("a name of 1 to 32 small letters, digits and hyphens")
}

fn parse_units(word: Str) -> Units { parse_number(word, "units", 1, measures.max_units) }
fn parse_stock(word: Str) -> Stock { parse_number(word, "units", 0, measures.max_stock) }
fn parse_kg(word: Str) -> Kilograms { parse_number(word, "kilograms", 1, measures.max_kg) }
fn parse_liters(word: Str) -> Liters { parse_number(word, "liters", 1, measures.max_liters) }

fn parse_number(word: Str, what: Str, low: Int, high: Int) -> Int {
  claim if succeeds { low <= result <= high }

  if word.parse_digits(10) is some(number) and low <= number <= high { return number }
  fail Refusal.invalid("{what} from {low} to {high}")
}
