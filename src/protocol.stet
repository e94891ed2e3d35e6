// Parses a line into a request.
import time
import ./measures {
  Day, Season, Kilograms, Liters, Name, Packing, Priority, Stock, Units, WorkDays,
}
import ./projects { Stage }
import ./refusal { Refusal }

pub type Request = query(Query) | command(Command) | quit

pub type Query =
  | help
  | materials
  | status
  | show(project: Name)
  | sailings
  | plan(sailings: List<Name>)

pub type Command =
  | season(Season)
  | today(Day)
  | material(material: Name, packing: Packing)
  | stock(material: Name, units: Stock)
  | project(project: Name, priority: Priority)
  | stage(project: Name, stage: Stage)
  | weathertight(project: Name, stage: Name)
  | drop_stage(project: Name, stage: Name)
  | drop_project(project: Name)
  | start(project: Name)
  | finish(project: Name, ends: Day)
  | assign(project: Name, material: Name, units: Units)
  | allot
  | release(project: Name)
  | protect(project: Name, is_protected: Bool)
  | sailing(sailing: Name, arrives: Day, kg: Kilograms, liters: Liters)
  | limits(sailing: Name, kg: Kilograms, liters: Liters)
  | load(sailings: List<Name>)
  | left(sailing: Name, crates: List<Int>)
  | recover
  | accept(proposal: Int)
  | eta(sailing: Name, arrives: Day)
  | land(sailing: Name)
  | landed(Day)
  | cancel(sailing: Name)

pub table Verb | arguments: Str                            | purpose: Str {
  season       | "TODAY FREEZE-UP"                         | "set both dates, as in 2027-07-01"
  today        | "DATE"                                    | "move the calendar"
  material     | "MATERIAL UNITS KG LITERS"                | "describe one crate of a material"
  stock        | "MATERIAL UNITS"                          | "say how much of it is in town"
  project      | "PROJECT PRIORITY"                        | "add a building, or change its priority"
  stage        | "PROJECT STAGE DAYS [MATERIAL=UNITS ...]" | "add its next stage, or restate one"
  weathertight | "PROJECT STAGE"                           | "name the stage that closes it in"
  drop         | "PROJECT [STAGE]"                         | "remove a project, or one of its stages"
  assign       | "PROJECT MATERIAL UNITS"                  | "give it spare stock by hand"
  allot        | ""                                        | "give spare material to the stages that it completes"
  release      | "PROJECT"                                 | "make all its material spare"
  protect      | "PROJECT"                                 | "never borrow from it"
  unprotect    | "PROJECT"                                 | "let it lend again"
  sailing      | "SAILING ARRIVES KG LITERS"               | "open a sailing"
  limits       | "SAILING KG LITERS"                       | "change its limits, and keep its crates"
  plan         | "SAILING [SAILING ...]"                   | "preview their load"
  load         | "SAILING [SAILING ...]"                   | "choose their crates together, and add them to any booked"
  left         | "SAILING CRATE [CRATE ...]"               | "report crates left behind, and recover"
  recover      | ""                                        | "propose borrowing between projects"
  accept       | "PROPOSAL"                                | "borrow as proposed"
  eta          | "SAILING ARRIVES"                         | "change its date"
  land         | "SAILING"                                 | "move to its date, and take its cargo into stock"
  landed       | "DATE"                                    | "say that all landed cargo was here by then"
  cancel       | "SAILING"                                 | "remove it and its cargo"
  start        | "PROJECT"                                 | "begin its next stage today, using up the materials"
  finish       | "PROJECT DATE"                            | "correct the day when that stage ends"
  status       | ""                                        | "say which buildings can be closed in"
  show         | "PROJECT"                                 | "list its stages"
  materials    | ""                                        | "list the materials"
  sailings     | ""                                        | "list the sailings and their crates"
  help         | ""                                        | "list the commands"
  quit         | ""                                        | "hang up"
}

pub fn Verb.form(self) -> Text { "{@name} {@arguments}".trim_end() }

// Returns none for a line that has only spaces or a comment.
pub fn parse(line: [u8]) -> Request? {
  text = line.cut('#').0.utf8() else fail Refusal.unknown
  words = text.words().list()
  verb = Verb.from_name(try words.first()) else fail Refusal.unknown
  match (verb, words[1..]) {
    (:season, [today, freeze_up]) =>
      :command(:season(Season { today: parse_date(today), freeze_up: parse_date(freeze_up) }))
    (:today, [today]) => :command(:today(parse_date(today)))
    (:material, [material, units, kg, liters]) => {
      packing = Packing {
        units: parse_units(units),
        kg: parse_kg(kg),
        liters: parse_liters(liters),
      }

      :command(:material(parse_name(material), packing))
    }
    (:stock, [material, units]) => :command(:stock(parse_name(material), parse_stock(units)))
    (:project, [name, priority]) => :command(:project(parse_name(name), parse_priority(priority)))
    (:stage, [project, name, days, ..]) => {
      stage = Stage {
        name: parse_name(name),
        days: parse_days(days),
        needs: parse_needs(words[4..]),
      }

      :command(:stage(parse_name(project), stage))
    }
    (:weathertight, [project, stage]) =>
      :command(:weathertight(parse_name(project), parse_name(stage)))
    (:drop, [project, stage]) => :command(:drop_stage(parse_name(project), parse_name(stage)))
    (:drop, [project]) => :command(:drop_project(parse_name(project)))
    (:start, [project]) => :command(:start(parse_name(project)))
    (:finish, [project, ends]) => :command(:finish(parse_name(project), parse_date(ends)))
    (:assign, [project, material, units]) =>
      :command(:assign(parse_name(project), parse_name(material), parse_units(units)))
    (:allot, []) => :command(:allot)
    (:release, [project]) => :command(:release(parse_name(project)))
    (:protect, [project]) => :command(:protect(parse_name(project), true))
    (:unprotect, [project]) => :command(:protect(parse_name(project), false))
    (:sailing, [name, arrives, kg, liters]) =>
      :command(:sailing(parse_name(name), parse_date(arrives), parse_kg(kg), parse_liters(liters)))
    (:limits, [name, kg, liters]) =>
      :command(:limits(parse_name(name), parse_kg(kg), parse_liters(liters)))
    (:plan, [_, ..]) => :query(:plan(parse_sailings(words[1..])))
    (:load, [_, ..]) => :command(:load(parse_sailings(words[1..])))
    (:left, [sailing, _, ..]) => :command(:left(parse_name(sailing), parse_crates(words[2..])))
    (:recover, []) => :command(:recover)
    (:accept, [proposal]) =>
      :command(:accept(parse_number(proposal, "a proposal", 1, Int.max_value())))
    (:eta, [sailing, arrives]) => :command(:eta(parse_name(sailing), parse_date(arrives)))
    (:land, [sailing]) => :command(:land(parse_name(sailing)))
    (:landed, [day]) => :command(:landed(parse_date(day)))
    (:cancel, [sailing]) => :command(:cancel(parse_name(sailing)))
    (:sailings, []) => :query(:sailings)
    (:status, []) => :query(:status)
    (:show, [project]) => :query(:show(parse_name(project)))
    (:materials, []) => :query(:materials)
    (:help, []) => :query(:help)
    (:quit, []) => :quit
    else => fail Refusal.usage(verb.form())
  }
}

fn parse_needs(words: [Str]) -> Map<Name, Units> {
  var needs = Map<Name, Units>()
  for word in words {
    (name, some(units)) = word.cut('=') else fail Refusal.invalid("MATERIAL=UNITS")
    material = parse_name(name)
    if needs.has(material) { fail Refusal.invalid("{material} only once") }
    needs[material] = parse_units(units)
  }

  needs
}

fn parse_sailings(words: [Str]) -> List<Name> {
  var sailings = List<Name>()
  for word in words {
    sailing = parse_name(word)
    if sailings.has(sailing) { fail Refusal.invalid("{sailing} only once") }
    sailings.push(sailing)
  }

  sailings
}

fn parse_crates(words: [Str]) -> List<Int> {
  var crates = List<Int>()
  for word in words {
    crate = parse_number(word, "a crate", 1, measures.max_kg)
    if crates.has(crate) { fail Refusal.invalid("crate {crate} only once") }
    crates.push(crate)
  }

  crates
}

fn parse_date(word: Str) -> Day {
  date = time.Date.parse(word) else fail Refusal.invalid("a date such as 2027-07-01")
  date.day_number()
}

fn parse_name(word: Str) -> Name {
  Name.of(word) else fail Refusal.invalid("a name of 1 to 32 small letters, digits and hyphens")
}

fn parse_units(word: Str) -> Units { parse_number(word, "units", 1, measures.max_units) }
fn parse_stock(word: Str) -> Stock { parse_number(word, "units", 0, measures.max_stock) }
fn parse_kg(word: Str) -> Kilograms { parse_number(word, "kilograms", 1, measures.max_kg) }
fn parse_liters(word: Str) -> Liters { parse_number(word, "liters", 1, measures.max_liters) }
fn parse_days(word: Str) -> WorkDays { parse_number(word, "days", 1, measures.max_work_days) }

fn parse_priority(word: Str) -> Priority {
  parse_number(word, "a priority", 1, measures.max_priority)
}

fn parse_number(word: Str, what: Str, low: Int, high: Int) -> Int {
  claim if succeeds { low <= result <= high }

  if word.parse_digits(10) is some(number) and low <= number <= high { return number }
  fail Refusal.invalid("{what} from {low} to {high}")
}
