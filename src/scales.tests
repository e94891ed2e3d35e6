// Weighs cargo one crate at a time, and holds the console to what it finds. Like the model, it
// reads a town's fields, and calls none of its logic.
import ./console { send }
import ./sailings { Sailing }
import ./town { Town }

// The material in each crate that hasn't been left behind.
fn crates_aboard(sailing: Sailing) -> List<Text> {
  var crates = List<Text>()
  for at, batch in sailing.manifest.flat_map(each => List.filled(each.crates, each)) {
    if not sailing.left_behind.has(at + 1) { crates.push(batch.material) }
  }

  crates
}

fn weigh(town: Town, crates: [Text]) -> (Int, Int) {
  (crates.sum(crate => town.packings[crate].kg), crates.sum(crate => town.packings[crate].liters))
}

fn overload(town: Town, sailing: Sailing) -> Text? {
  (kg, liters) = weigh(town, crates_aboard(sailing))
  if kg <= sailing.max_kg and liters <= sailing.max_liters { return none }
  "  {sailing.name} would be overloaded at the present crate sizes: "
    + "{kg} of {sailing.max_kg} kg and {liters} of {sailing.max_liters} L"
}

fn lines_with(reply: Str, words: Str) -> List<Text> {
  reply.lines().filter(line => line.contains(words)).map(line => "{line}")
}

pub fn expect_told_of_overloads(before: Town, command: Str, reply: Str, take town: Town) {
  expect lines_with(send(edit town, "sailings"), "overloaded")
    == town.sailings.filter_map((_, sailing) => overload(town, sailing))

  // Whichever command puts a ship over a limit has to say so.
  for name, sailing in town.sailings {
    if before.sailings.get(name) is some(was) and overload(before, was) is not none { continue }
    if overload(town, sailing) is some(line) { expect reply.contains(line) }
  }

  carriers = town.sailings.values().filter(sailing => {
    command.words().list() is ["material", material, ..]
      and crates_aboard(sailing).any(crate => crate == material)
  })

  expect lines_with(reply, "overloaded") == carriers.filter_map(sailing => overload(town, sailing))
}
