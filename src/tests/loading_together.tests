// Loading several ships together, as `plan` shows it and `load` then does it.
import random
import ../measures { Name }
import ../planner
import ../search { Certainty }
import ../town { Town }
import ./helpers/console { play, send, town_after }
import ./helpers/judge { expect_best_load, held_and_spare }
import ./helpers/ledger
import ./helpers/model
import ./helpers/random_towns { july, named_roofs, small_town, some_ships, town_with_three_ships }
import ./helpers/scales
import ./helpers/towns { summer, two_ships }

test "the early ship leaves to the late one the roof that can wait" {
  var town = town_after(two_ships)
  expect send(edit town, "plan early").ends_with("""
      clinic: gains roof; closed in on 2027-07-25
    ok 1 of 2 closed in by 2027-10-01, if you type: load early
    """)

  reply = """
      early arrives 2027-07-20 with 100 of 100 kg and 100 of 100 L
        crate 1: 10 tin (10 for house)
      late arrives 2027-09-15 with 100 of 100 kg and 100 of 100 L
        crate 1: 10 tin (10 for clinic)
      clinic: gains roof; closed in on 2027-09-20
      house: gains roof; closed in on 2027-08-29
    ok 2 of 2 closed in by 2027-10-01
    """
  expect send(edit town, "plan late early") == "{reply}, if you type: load early late"
  expect town == town_after(two_ships)
  expect send(edit town, "load late early") == reply
}

test "one wrong name refuses all the ships" {
  var town = town_after(two_ships)
  verb = each("plan", "load")
  expect send(edit town, "{verb} early early") == "error invalid: expected early only once"
  expect send(edit town, "{verb} early nosuch") == "error missing: there's no sailing called nosuch"
  expect send(edit town, verb) == "error usage: {verb} SAILING [SAILING ...]"
  expect send(edit town, "sailings").count("with 0 of 100 kg") == 2
  expect send(edit town, "help").contains("\n  {verb} SAILING [SAILING ...] ")

  town = Town()
  expect send(edit town, "{verb} early").starts_with("error no_season")
}

test "ships that come on one day go by the order of sailings" {
  var town = town_after("{two_ships}\ndrop house\nsailing also 2027-09-15 100 100")
  expect send(edit town, "plan also late") == """
      late arrives 2027-09-15 with 100 of 100 kg and 100 of 100 L
        crate 1: 10 tin (10 for clinic)
      also arrives 2027-09-15 with 0 of 100 kg and 0 of 100 L
      clinic: gains roof; closed in on 2027-09-20
    ok 1 of 1 closed in by 2027-10-01, if you type: load late also
    """
}

test "a booked ship is topped up before a later one is used" {
  var town = summer("""
    material lumber 50 200 100
    project hall 9
    stage hall frame 20 lumber=200
    sailing s 2027-07-20 1000 5000
    sailing t 2027-08-20 1000 5000
    load s
    material lumber 50 100 100
    project shed 1
    stage shed frame 5 lumber=150
    """)
  expect send(edit town, "load s t") == """
      s arrives 2027-07-20 with 1000 of 1000 kg and 600 of 5000 L
        crates 1-4: 200 lumber (200 for hall)
        crates 5-6: 100 lumber (100 for shed), added
      t arrives 2027-08-20 with 100 of 1000 kg and 100 of 5000 L
        crate 1: 50 lumber (50 for shed)
      shed: gains frame; closed in on 2027-08-25
    ok 2 of 2 closed in by 2027-10-01
    """
  expect send(edit town, "status").contains("hall: closed in on 2027-08-09")
}

fn twelve_buildings() -> Town {
  var town = summer("""
    material piles 6 1400 900
    material lumber 200 1300 2600
    material plywood 50 1200 1900
    material trusses 8 700 6000
    material tin 40 600 500
    material windows 6 350 1800
    material screws 5000 40 25
    sailing first 2027-07-20 50000 100000
    sailing second 2027-08-17 50000 100000
    sailing last 2027-09-15 50000 200000
    """)
  for number in 1..=12 {
    (name, n) = ("b{number}", if number % 3 == 0 { 2 } else { 1 })
    play(edit town, """
      project {name} {number}
      stage {name} piles 6 piles={12 * n}
      stage {name} floor 7 lumber={160 * n} plywood={45 * n}
      stage {name} walls 12 lumber={380 * n} plywood={70 * n}
      stage {name} roof 9 trusses={18 * n} plywood={55 * n} tin={70 * n} screws={2400 * n}
      stage {name} openings 4 windows={8 * n}
      """)
  }

  town
}

// Each building's priority is in its name.
fn closed_in(take town: Town) -> List<Int> {
  send(edit town, "status")
    .lines()
    .filter(line => line.contains(": closed in"))
    .filter_map(line => line.cut(':').0.trim_prefix("  b").to_int())
}

test "three ships together close in eight buildings, where one at a time they close in four" {
  var town = twelve_buildings()
  play(edit town, "load first\nload second\nload last")
  expect closed_in(town).size == 4 and closed_in(town).sum() == 41

  town = twelve_buildings()
  play(edit town, "load first second last")
  expect closed_in(town) == [4, 5, 7, 8, 9, 10, 11, 12]
}

// ## Against the model

test "no choice of crates beats ships loaded together, or does as well with fewer, in small towns" {
  set_time_limit(120s)
  var shared = 0
  for seed in 0..400 {
    var rng = random.new(seed), town = town_with_three_ships(edit rng)
    (before, names) = (copy town, some_ships(edit rng))
    play(edit town, "load {names}")

    added = expect_best_load(before, names, town)
    if added.count(crates => not crates.is_empty()) > 1 { shared += 1 }
  }

  expect shared >= 100
}

test "ships loaded together carry their cargo early, and name just the stages that are too big" {
  var named = 0
  for seed in 0..3_000 {
    var rng = random.new(seed), town = town_with_three_ships(edit rng)
    (before, names) = (copy town, some_ships(edit rng))
    plan = send(edit town, "plan {names.words().list().reversed().join(" ")}")
    reply = send(edit town, "load {names}")
    expect plan.starts_with(reply) and not reply.contains("  (")
    scales.expect_no_crate_overloads(before, town)
    scales.expect_cargo_early(before, names.words().list(), town)
    scales.expect_told_of_big_stages(reply, names.words().list(), town)
    named += reply.count(" and s")
  }

  expect named >= 100
}

// ## Against one ship at a time

fn worth_closed_in(town: Town) -> Int {
  model.closed_in(town, named_roofs).keys().sum(name => town.projects[name].priority)
}

// A town whose ships were loaded together. `gain` is the priority that this closed in, beyond what
// they would have one at a time.
data Loaded { town: Town, certainty: Certainty, gain: Int }

fn expect_together_no_worse(before: Town, names: [Str], effort: Int) -> Loaded {
  in_order: List<Name> = scales.earliest_first(before, names).map(sailing => sailing.name)
  var apart = copy before, together = copy before
  for name in in_order { _ = planner.load(edit apart, [name], effort) }
  certainty = planner.load(edit together, in_order.reversed(), effort)
  gain = worth_closed_in(together) - worth_closed_in(apart)
  expect gain >= 0

  ledger.expect_accounted_for(before, "load {names.join(" ")}", together)
  scales.expect_no_crate_overloads(before, together)
  scales.expect_cargo_early(before, names, together)
  expect_no_needless_crate(before, together)
  Loaded { town: together, certainty, gain }
}

// No material has a whole crate's worth spare by the day that its last new crate comes.
fn expect_no_needless_crate(before: Town, town: Town) {
  for material, packing in town.packings {
    carriers =
      town.sailings.values().filter(sailing => scales.new_crates(before, sailing).has(material))
    last = carriers.map(sailing => sailing.arrives).max() else continue
    spare = model.units_in(town)
      .count(unit => unit.material == material and unit.owner is none and unit.arrives <= last)
    expect spare < packing.units
  }
}

test "wherever a search is cut short, ships together close in as much as one at a time" {
  var cut_short = 0, gains = 0
  for seed in 0..1_000 {
    var rng = random.new(seed)
    town = town_with_three_ships(edit rng)
    for effort in [0, 20, 50, 100, 200] {
      loaded = expect_together_no_worse(town, ["s0", "s1", "s2"], effort)
      if loaded.certainty is :unsure { cut_short += 1 }
      if loaded.gain > 0 { gains += 1 }
    }
  }

  expect cut_short >= 1_000 and gains >= 100
}

test "when a booked ship is late, ships together still close in as much as one at a time" {
  var passed_on = 0
  for seed in 0..1_500 {
    var rng = random.new(seed), town = small_town(edit rng)
    play(edit town, """
      sailing late {july(1)} {2 + rng.below(4)} {2 + rng.below(4)}
      load late
      eta late {july(6 + rng.below(5))}
      eta s0 {july(1 + rng.below(3))}
      project p3 {1 + rng.below(3)}
      stage p3 roof 1 {["a=1", "b=1", "a=2"][rng.below(3)]}
      """)
    names: List<Str> = if rng.below(2) == 0 { ["s0", "late"] } else { ["s0", "s1", "late"] }
    _ = expect_together_no_worse(town, names, effort: 0)
    loaded = expect_together_no_worse(town, names, search.default_effort)
    if takes_needed_cargo(town, loaded.town) { passed_on += 1 }
  }

  expect passed_on >= 20
}

// Whether projects have gained more of a full ship's late cargo than was free before the load.
fn takes_needed_cargo(before: Town, town: Town) -> Bool {
  (_, spare) = held_and_spare(before)
  late = before.sailing("late")
  ["a", "b"].any(material => {
    was = before.supplies.lot(material, late.source()) else return false
    now = town.supplies.lot(material, late.source()) else panic("a load removes no cargo")
    gained = now.shares.map((project, share) => max(share - was.share(project), 0)).sum()
    not scales.has_room_for(before, late, [material])
      and gained > spare.count(unit => unit.material == material and unit.arrives == late.arrives)
  })
}
