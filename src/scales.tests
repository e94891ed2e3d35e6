// Weighs cargo one crate at a time, and holds the console to what it finds. Like the model, it
// reads a town's fields, and calls none of its logic.
import ./console { send }
import ./model { Unit }
import ./sailings { Sailing }
import ./town { Town }

// The material in each crate that hasn't been left behind.
fn crates_aboard(sailing: Sailing) -> List<Text> {
  var crates = List<Text>()
  for at, batch in sailing.manifest.flat_map(each => List.filled(each.crates, each)) {
    if not sailing.left_behind.has(at + 1) { crates.push(batch.material) }
  }

  crates
}

fn weigh(town: Town, crates: [Text]) -> (Int, Int) {
  (crates.sum(crate => town.packings[crate].kg), crates.sum(crate => town.packings[crate].liters))
}

fn overload(town: Town, sailing: Sailing) -> Text? {
  (kg, liters) = weigh(town, crates_aboard(sailing))
  if kg <= sailing.max_kg and liters <= sailing.max_liters { return none }
  "  {sailing.name} would be overloaded at the present crate sizes: "
    + "{kg} of {sailing.max_kg} kg and {liters} of {sailing.max_liters} L"
}

fn lines_with(reply: Str, words: Str) -> List<Text> {
  reply.lines().filter(line => line.contains(words)).map(line => "{line}")
}

pub fn expect_told_of_overloads(before: Town, command: Str, reply: Str, take town: Town) {
  expect lines_with(send(edit town, "sailings"), "overloaded")
    == town.sailings.filter_map((_, sailing) => overload(town, sailing))

  // Whichever command puts a ship over a limit has to say so.
  for name, sailing in town.sailings {
    if before.sailings.get(name) is some(was) and overload(before, was) is not none { continue }
    if overload(town, sailing) is some(line) { expect reply.contains(line) }
  }

  carriers = town.sailings.values().filter(sailing => {
    command.words().list() is ["material", material, ..]
      and crates_aboard(sailing).any(crate => crate == material)
  })

  expect lines_with(reply, "overloaded") == carriers.filter_map(sailing => overload(town, sailing))
}

// A ship that has gained crates is within its limits at the recorded sizes and the present ones.
pub fn expect_no_crate_overloads(before: Town, town: Town) {
  for name, sailing in town.sailings {
    if sailing.manifest == (before.sailings.get(name)?.manifest else []) { continue }
    crates = sailing.manifest.flat_map(batch => List.filled(batch.crates, batch.packing))
    expect crates.sum(crate => crate.kg) <= sailing.max_kg
    expect crates.sum(crate => crate.liters) <= sailing.max_liters
    expect overload(town, sailing) is none and sailing.left_behind.is_empty()
  }
}

// `town` is as the load left it.
pub fn expect_told_of_big_stages(reply: Str, sailing: Sailing, town: Town) {
  lines = List.filled_by(town.projects.size, at => big_stage(town, at, sailing))
  expect lines_with(reply, "too big") == lines.filter_map(line => line)
}

// Gives a project all that's spare, and adds a crate at a time until its first stage that isn't
// possible is covered. They're in time if its crew can then build that stage.
fn big_stage(town: Town, at: Size, sailing: Sailing) -> Text? {
  project = town.projects.value_at(at)
  units = model.units_in(town)
  stuck = model.build(town, units)[at]
  stage = try project.stages.get(stuck)
  season = town.calendar else panic("a load needs a season")

  var yard = units.map(unit => Unit { ..unit, owner: unit.owner else at }), crates = List<Text>()
  for material, _ in stage.needs {
    need = project.stages[..stuck + 1].sum(each => each.needs.get(material) else 0)
    var covered = yard.count(unit => {
      unit.owner == at
        and unit.material == material
        and unit.arrives + stage.days <= season.freeze_up
    })

    per_crate = town.packings[material].units
    while covered < need {
      crates.push(material)
      yard.grow_by(per_crate, Unit { material, arrives: sailing.arrives, owner: at })
      covered += per_crate
    }
  }

  (kg, liters) = weigh(town, crates)
  if kg <= sailing.max_kg and liters <= sailing.max_liters { return none }
  if model.build(town, yard)[at] <= stuck { return none }
  "  {project.name}: {stage.name} is too big for {sailing.name}, at {kg} kg and {liters} L"
}
