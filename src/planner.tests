import random
import ./tests/helpers/console { play, send }
import ./tests/helpers/judge { Judge, built_in, expect_best_load, held_and_spare, judge_of }
import ./tests/helpers/ledger
import ./tests/helpers/model { Unit }
import ./tests/helpers/random_towns {
  july, named_roofs, small_town, some_ships, town_with_three_ships,
}
import ./tests/helpers/scales
import ./tests/helpers/shown

// ## Against the model

test "no way of borrowing beats the proposal, in small towns" {
  var loans = 0
  for seed in 0..1_000 {
    var rng = random.new(seed), town = small_town(edit rng)
    play(edit town, "load s0\nload s1")
    _ = send(edit town, "left s{rng.below(2)} 1")
    _ = send(edit town, "eta s{rng.below(2)} {july(1 + rng.below(9))}")
    before = copy town

    var fixed = List<Unit>(), loose = List<Unit>()
    for unit in model.units_in(before) {
      is_protected = unit.owner is some(at) and before.projects.value_at(at).is_protected
      if is_protected { fixed.push(unit) } else { loose.push(unit) }
    }

    judge = judge_of(before, fixed, loose)
    proposal = send(edit town, "recover")
    if proposal.contains("borrows") { loans += 1 }
    if shown.offer_in(proposal) is some(accept) {
      play(edit town, accept)
      shown.expect_carried_out(before, proposal, town, named_roofs)
      expect_no_needless_loan(judge, proposal, town)
    }

    judge.expect_best(built_in(town), model.every_outcome(before, fixed, loose))
  }

  expect loans >= 150
}

fn expect_no_needless_loan(judge: Judge, proposal: Str, after: Town) {
  built = built_in(after)
  (was, now) = (judge.worth(judge.had), judge.worth(built))
  expect now > was

  // It costs a project a stage only to close in more.
  expect now.0 > was.0 or [0, 1, 2].all(at => built[at] >= judge.had[at])

  // It borrows nothing while the same is spare in town.
  for unit in model.units_in(after).filter(each => each.owner is none and each.arrives == 0) {
    expect not proposal.lines()
      .any(line => line.contains(" borrows ") and line.contains(" {unit.material} ("))
  }
}

// ## Several ships

test "no choice of crates beats ships loaded together, or does as well with fewer, in small towns" {
  set_time_limit(120s)
  var shared = 0
  for seed in 0..400 {
    var rng = random.new(seed), town = town_with_three_ships(edit rng)
    (before, names) = (copy town, some_ships(edit rng))
    play(edit town, "load {names}")

    added = expect_best_load(before, names, town)
    if added.count(crates => not crates.is_empty()) > 1 { shared += 1 }
  }

  expect shared >= 100
}

test "ships loaded together carry their cargo early, and name just the stages that are too big" {
  var named = 0
  for seed in 0..3_000 {
    var rng = random.new(seed), town = town_with_three_ships(edit rng)
    (before, names) = (copy town, some_ships(edit rng))
    plan = send(edit town, "plan {names.words().list().reversed().join(" ")}")
    reply = send(edit town, "load {names}")
    expect plan.starts_with(reply) and not reply.contains("  (")
    scales.expect_no_crate_overloads(before, town)
    scales.expect_cargo_early(before, names.words().list(), town)
    scales.expect_told_of_big_stages(reply, names.words().list(), town)
    named += reply.count(" and s")
  }

  expect named >= 100
}

fn worth_closed_in(town: Town) -> Int {
  model.closed_in(town, named_roofs).keys().sum(name => town.projects[name].priority)
}

// A town whose ships were loaded together. `gain` is the priority that this closed in, beyond what
// they would have one at a time.
data Loaded { town: Town, certainty: Certainty, gain: Int }

fn expect_together_no_worse(before: Town, names: [Str], effort: Int) -> Loaded {
  in_order: List<Name> = scales.earliest_first(before, names).map(sailing => sailing.name)
  var apart = copy before, together = copy before
  for name in in_order { _ = load(edit apart, [name], effort) }
  certainty = load(edit together, in_order.reversed(), effort)
  gain = worth_closed_in(together) - worth_closed_in(apart)
  expect gain >= 0

  ledger.expect_accounted_for(before, "load {names.join(" ")}", together)
  scales.expect_no_crate_overloads(before, together)
  scales.expect_cargo_early(before, names, together)
  expect_no_needless_crate(before, together)
  Loaded { town: together, certainty, gain }
}

// No material has a whole crate's worth spare by the day that its last new crate comes.
fn expect_no_needless_crate(before: Town, town: Town) {
  for material, packing in town.packings {
    carriers =
      town.sailings.values().filter(sailing => scales.new_crates(before, sailing).has(material))
    last = carriers.map(sailing => sailing.arrives).max() else continue
    spare = model.units_in(town)
      .count(unit => unit.material == material and unit.owner is none and unit.arrives <= last)
    expect spare < packing.units
  }
}

test "wherever a search is cut short, ships together close in as much as one at a time" {
  var cut_short = 0, gains = 0
  for seed in 0..1_000 {
    var rng = random.new(seed)
    town = town_with_three_ships(edit rng)
    for effort in [0, 20, 50, 100, 200] {
      loaded = expect_together_no_worse(town, ["s0", "s1", "s2"], effort)
      if loaded.certainty is :unsure { cut_short += 1 }
      if loaded.gain > 0 { gains += 1 }
    }
  }

  expect cut_short >= 1_000 and gains >= 100
}

test "when a booked ship is late, ships together still close in as much as one at a time" {
  var passed_on = 0
  for seed in 0..1_500 {
    var rng = random.new(seed), town = small_town(edit rng)
    play(edit town, """
      sailing late {july(1)} {2 + rng.below(4)} {2 + rng.below(4)}
      load late
      eta late {july(6 + rng.below(5))}
      eta s0 {july(1 + rng.below(3))}
      project p3 {1 + rng.below(3)}
      stage p3 roof 1 {["a=1", "b=1", "a=2"][rng.below(3)]}
      """)
    names: List<Str> = if rng.below(2) == 0 { ["s0", "late"] } else { ["s0", "s1", "late"] }
    _ = expect_together_no_worse(town, names, effort: 0)
    loaded = expect_together_no_worse(town, names, search.default_effort)
    if takes_needed_cargo(town, loaded.town) { passed_on += 1 }
  }

  expect passed_on >= 20
}

// Whether projects have gained more of a full ship's late cargo than was free before the load.
fn takes_needed_cargo(before: Town, town: Town) -> Bool {
  (_, spare) = held_and_spare(before)
  late = before.sailing("late")
  ["a", "b"].any(material => {
    was = before.supplies.lot(material, late.source()) else return false
    now = town.supplies.lot(material, late.source()) else panic("a load removes no cargo")
    gained = now.shares.map((project, share) => max(share - was.share(project), 0)).sum()
    not scales.has_room_for(before, late, [material])
      and gained > spare.count(unit => unit.material == material and unit.arrives == late.arrives)
  })
}
