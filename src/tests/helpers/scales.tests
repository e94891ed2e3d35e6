// Weighs cargo one crate at a time, and holds the console to what it finds. Like the model, it
// reads a town's fields, and calls none of its logic.
import ./console { number, send }
import ./model { Unit }
import ../../sailings { Sailing }
import ../../town { Town }

// The material in each crate that hasn't been left behind.
fn materials_aboard(sailing: Sailing) -> List<Text> {
  model.crates_aboard(sailing).map(crate => "{crate.material}")
}

// At the sizes that were recorded, and counting those that were left behind.
fn weigh_booked(sailing: Sailing) -> (Int, Int) {
  crates = model.crates_booked(sailing)
  (crates.sum(crate => crate.packing.kg), crates.sum(crate => crate.packing.liters))
}

// At the present sizes.
fn weigh(town: Town, crates: [Text]) -> (Int, Int) {
  (crates.sum(crate => town.packings[crate].kg), crates.sum(crate => town.packings[crate].liters))
}

fn overload(town: Town, sailing: Sailing) -> Text? {
  (kg, liters) = weigh(town, materials_aboard(sailing))
  if kg <= sailing.max_kg and liters <= sailing.max_liters { return none }
  "  {sailing.name} would be overloaded at the present crate sizes: "
    + "{kg} of {sailing.max_kg} kg and {liters} of {sailing.max_liters} L"
}

fn lines_with(reply: Str, phrases: [Str]) -> List<Text> {
  reply.lines().filter(line => phrases.any(phrase => line.contains(phrase))).map(line => "{line}")
}

// Opens each crate of this material that's aboard, and counts what it would hold now.
fn shortfall(town: Town, sailing: Sailing, material: Str) -> Text? {
  var booked = 0, present = 0
  for crate in model.crates_aboard(sailing) {
    if crate.material != material { continue }
    booked += crate.packing.units
    present += town.packings[material].units
  }

  if present >= booked { return none }
  "  {sailing.name} would bring less at the present crate sizes: {present} of {booked} {material}"
}

fn shortfalls(town: Town, sailing: Sailing) -> List<Text> {
  town.packings.filter_map((material, _) => shortfall(town, sailing, material))
}

// Each ship's overload line, and then a line for each material of which it would bring less.
fn warnings(town: Town, sailings: [Sailing]) -> List<Text> {
  sailings.flat_map(
    sailing => [overload(town, sailing)].filter_map(line => line) + shortfalls(town, sailing)
  )
}

fn warnings_in(reply: Str) -> List<Text> {
  lines_with(reply, ["overloaded", "bring less", "present crate sizes"])
}

// No cargo is listed, resized or landed without a word on the crates that would overload their ship
// or hold less, and no other command speaks of them.
pub fn expect_told_of_crate_sizes(before: Town, command: Str, reply: Str, take town: Town) {
  expect warnings_in(send(edit town, "sailings")) == warnings(town, town.sailings.values())

  // Whichever command puts a ship over a limit has to say so.
  for name, sailing in town.sailings {
    if before.sailings.get(name) is some(was) and overload(before, was) is not none { continue }
    if overload(town, sailing) is some(line) { expect reply.contains(line) }
  }

  words = command.words().list()
  due: List<Text> = match words {
    ["material", material, ..] => {
      carriers = town.sailings.values().filter(sailing => materials_aboard(sailing).has(material))
      warnings(town, carriers)
        .filter(line => line.contains("overloaded") or line.ends_with(" {material}"))
    }
    ["plan" | "load", ..] => warnings(town, earliest_first(town, words[1..]))
    ["limits", name, ..] =>
      warnings(town, earliest_first(town, [name])).filter(line => line.contains("overloaded"))
    ["land", name] => shortfalls(before, before.sailings[name])
    else => []
  }

  expect warnings_in(reply) == due
  if words is ["land", _] { expect reply.starts_with(due.join("\n")) }
}

// A ship that has gained crates is within its limits at the recorded sizes and the present ones.
pub fn expect_no_crate_overloads(before: Town, town: Town) {
  for name, sailing in town.sailings {
    if sailing.manifest == (before.sailings.get(name)?.manifest else []) { continue }
    (kg, liters) = weigh_booked(sailing)
    expect kg <= sailing.max_kg and liters <= sailing.max_liters
    expect overload(town, sailing) is none and sailing.left_behind.is_empty()
  }
}

// `limits` is refused just when it has to be, and otherwise changes only that sailing's two limits.
pub fn expect_fair_limits(before: Town, command: Str, reply: Str, town: Town) {
  ["limits", name, kg, liters] = command.words().list() else return
  was = before.sailings.get(name) else {
    expect reply.starts_with("error missing")
    return
  }

  (max_kg, max_liters) = (number(kg), number(liters))
  (booked_kg, booked_liters) = weigh_booked(was)
  if not was.left_behind.is_empty() {
    expect reply.starts_with("error sailed")
  } else if booked_kg > max_kg or booked_liters > max_liters {
    expect reply.starts_with("error booked")
  } else {
    expect reply.lines().last() == "ok" and town.sailings.keys() == before.sailings.keys()
    now = town.sailings[name]
    expect (now.max_kg, now.max_liters) == (max_kg, max_liters)
    expect now.arrives == was.arrives and now.manifest == was.manifest and now.left_behind == []
    expect before.sailings.all((other, sailing) => other == name or town.sailings[other] == sailing)
  }
}

// By arrival, and on one day in the order of `sailings`.
pub fn earliest_first(town: Town, names: [Str]) -> List<Sailing> {
  var sailings = List<Sailing>()
  for _, sailing in town.sailings {
    if not names.has(sailing.name) { continue }
    sailings.insert(sailings.count(other => other.arrives <= sailing.arrives), sailing)
  }

  sailings
}

// Whether the ship would be within its limits with these crates too, at both sizes.
pub fn has_room_for(town: Town, sailing: Sailing, more: [Text]) -> Bool {
  (booked_kg, booked_liters) = weigh_booked(sailing)
  (new_kg, new_liters) = weigh(town, more)
  (kg, liters) = weigh(town, materials_aboard(sailing))
  more.is_empty()
    or (max(kg, booked_kg) + new_kg <= sailing.max_kg
      and max(liters, booked_liters) + new_liters <= sailing.max_liters)
}

// The material in each crate that a load has added to this ship.
pub fn new_crates(before: Town, sailing: Sailing) -> List<Text> {
  copy materials_aboard(sailing)[materials_aboard(before.sailings[sailing.name]).size..]
}

// No new crate is on a later ship while an earlier one has room for it.
pub fn expect_cargo_early(before: Town, names: [Str], town: Town) {
  sailings = earliest_first(town, names)
  for at, sailing in sailings {
    for crate in new_crates(before, sailing) {
      expect not sailings[..at].any(earlier => has_room_for(town, earlier, [crate]))
    }
  }
}

// `town` is as the load left it.
pub fn expect_told_of_big_stages(reply: Str, names: [Str], town: Town) {
  sailings = earliest_first(town, names)
  lines = List.filled_by(town.projects.size, at => big_stage(town, at, sailings))
  expect lines_with(reply, ["too big"]) == lines.filter_map(line => line)
}

// Gives a project all that's spare, and adds a crate at a time until its first stage that isn't
// possible is covered. A ship would bring them in time if the crew could then build that stage.
fn big_stage(town: Town, at: Size, sailings: [Sailing]) -> Text? {
  project = town.projects.value_at(at)
  units = model.units_in(town)
  stuck = model.build(town, units)[at]
  stage = try project.stages.get(stuck)
  season = town.calendar else panic("a load needs a season")

  yard = units.map(unit => Unit { ..unit, owner: unit.owner else at })
  var crates = List<Text>()
  for material, _ in stage.needs {
    need = project.stages[..stuck + 1].sum(each => each.needs.get(material) else 0)
    var covered = yard.count(unit => {
      unit.owner == at
        and unit.material == material
        and unit.arrives + stage.days <= season.freeze_up
    })

    while covered < need {
      crates.push(material)
      covered += town.packings[material].units
    }
  }

  in_time = sailings.filter(sailing => {
    cargo = model.cargo(town, crates, sailing.arrives).map(unit => Unit { ..unit, owner: at })
    model.build(town, yard + cargo)[at] > stuck
  })

  (kg, liters) = weigh(town, crates)
  fits = kg <= in_time.sum(sailing => sailing.max_kg)
    and liters <= in_time.sum(sailing => sailing.max_liters)
    and crates.all(crate => goes_in_whole(town, crates.filter(other => other == crate), in_time))
  if fits or in_time.is_empty() { return none }
  ships = in_time.map(sailing => "{sailing.name}").join(" and ")
  "  {project.name}: {stage.name} is too big for {ships}, at {kg} kg and {liters} L"
}

// Whether these crates, which are all alike, go into the ships when those are empty.
fn goes_in_whole(town: Town, crates: [Text], sailings: [Sailing]) -> Bool {
  var first = 0
  for sailing in sailings {
    var end = first
    while end < crates.size {
      (kg, liters) = weigh(town, crates[first..end + 1])
      if kg > sailing.max_kg or liters > sailing.max_liters { break }
      end += 1
    }

    first = end
  }

  first == crates.size
}
