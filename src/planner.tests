import random { Rng }
import ./sailings { Sailing }
import ./tests/helpers/console { play, send, town_after }
import ./tests/helpers/ledger
import ./tests/helpers/model { Roofs, Unit }
import ./tests/helpers/scales
import ./tests/helpers/shown

const tin_for_one_roof = """
  season 2027-07-01 2027-10-01
  material screws 500 10 10
  material tin 20 300 400
  project shed 1
  stage shed roof 5 tin=30 screws=100
  project house 2
  stage house roof 5 tin=40 screws=400
  stock tin 50
  """

test "stock that could roof either building goes to one, by priority" {
  var town = town_after("{tin_for_one_roof}\nstock screws 500")
  expect send(edit town, "allot") == """
      house: gains roof; closed in on 2027-07-06
    ok 1 of 2 closed in by 2027-10-01
    """
  expect send(edit town, "materials").contains("in town: 40 for house, 10 spare")
}

test "nothing is tied up in a roof that lacks its screws" {
  var town = town_after("{tin_for_one_roof}\nstock screws 399")
  expect send(edit town, "allot").starts_with("  shed: gains roof")
  expect send(edit town, "materials").contains("in town: 30 for shed, 20 spare")
}

test "allotting takes back a surplus, unless it's protected, but nothing that a project needs" {
  var town = town_after(
    "{tin_for_one_roof}\nstock screws 500\nstock tin 70\nassign shed tin 70\nprotect shed"
  )
  expect not send(edit town, "allot").contains("house")

  play(edit town, "unprotect shed")
  expect send(edit town, "allot").starts_with("  house: gains roof")
  expect send(edit town, "materials").contains("in town: 30 for shed, 40 for house\n")
}

test "a plan warns when there were too many to try, and says whether a closing-in may be missed" {
  (closing, warning, closed_in) = each(
    ("roof", "(no plan closes in more, but one might finish more stages)", 40),
    ("lining", "(there were too many plans to try, so a better one may exist)", 20),
  )
  var town = town_after("season 2027-07-01 2027-10-01\nmaterial tin 1 1 1\nstock tin 20")
  for number in 0..40 {
    play(edit town, """
      project h{number} 1
      stage h{number} roof 1
      stage h{number} lining 1 tin=1
      weathertight h{number} {closing}
      """)
  }

  expect send(edit town, "allot")
    .ends_with("  {warning}\nok {closed_in} of 40 closed in by 2027-10-01")
}

// ## Against the model

fn july(day: Int) -> Text { "2027-07-{day.zero_pad(2)}" }

const roofs: Roofs = Map.of_pairs([("p0", "roof"), ("p1", "roof"), ("p2", "roof"), ("p3", "roof")])

// Three projects, two materials and a ten-day season. A project's roof closes it in, and its first
// stage may have been started.
fn small_town(edit rng: Rng) -> Town {
  var town = town_after("season {july(1)} {july(11)}")
  for material in ["a", "b"] {
    play(edit town, "material {material} {1 + rng.below(2)} {1 + rng.below(2)} {1 + rng.below(2)}")
    play(edit town, "stock {material} {rng.below(2)}")
  }

  for project in ["p0", "p1", "p2"] {
    play(edit town, "project {project} {1 + rng.below(3)}")
    if rng.below(4) == 0 {
      play(edit town, "stage {project} footings {1 + rng.below(3)}")
    }

    for stage in ["frame", "roof", "lining"] {
      if stage != "roof" and rng.below(2) == 0 { continue }
      needs = ["", "a=1", "b=1", "a=2", "b=2", "a=1 b=1"][rng.below(6)]
      play(edit town, "stage {project} {stage} {1 + rng.below(4)} {needs}")
    }

    play(edit town, "weathertight {project} roof")
    _ = send(edit town, "assign {project} {["a", "b"][rng.below(2)]} 1")
    if rng.below(2) == 0 { _ = send(edit town, "start {project}") }
    if rng.below(4) == 0 { play(edit town, "protect {project}") }
  }

  for sailing in ["s0", "s1"] {
    play(
      edit town,
      "sailing {sailing} {july(1 + rng.below(9))} {1 + rng.below(3)} {1 + rng.below(3)}",
    )
  }

  town
}

// The four ranks in NOTES.md. `had` is what was possible before, and `reach` is what each project
// could build if it got all the material that could be in time.
data Judge { town: Town, had: List<Size>, reach: List<Size> }

fn judge_of(town: Town, fixed: [Unit], loose: [Unit]) -> Judge {
  reach = List.filled_by(
    town.projects.size,
    at => model.build(town, fixed + loose.map(unit => Unit { ..unit, owner: at }))[at],
  )
  Judge { town, had: model.build(town, model.units_in(town)), reach }
}

fn Judge.worth(self, built: [Size]) -> (Int, Int, Int, Int) {
  var closed_in = 0, kept = 0, toward_closing = 0, stages = 0
  for at, project in @town.projects.values() {
    // A roof that has been started is the same in every plan.
    if project.stages.find_where(stage => stage.name == "roof") is some(roof) {
      if built[at] > roof { closed_in += project.priority }
      if @reach[at] > roof {
        toward_closing += min(built[at], roof + 1) * project.priority
      }
    }

    kept += min(@had[at], built[at]) * project.priority
    stages += built[at] * project.priority
  }

  (closed_in, kept, toward_closing, stages)
}

// No outcome is worth more, or gives some project a stage at no cost to the others.
fn Judge.expect_best(self, built: List<Size>, outcomes: Set<List<Size>>) {
  expect outcomes.has(built)
  for other in outcomes {
    expect @worth(other) <= @worth(built)
    expect other == built or List.filled_by(built.size, at => other[at] < built[at]).has(true)
  }
}

fn built_in(town: Town) -> List<Size> { model.build(town, model.units_in(town)) }

// The units that `load` and `allot` have to leave with their owners, and those that they may give
// out. An unprotected project keeps its earliest, up to what its stages need.
fn held_and_spare(town: Town) -> (List<Unit>, List<Unit>) {
  var held = List<Unit>(), spare = List<Unit>()
  for unit in model.units_in(town).sorted_by(unit => unit.arrives) {
    is_held = unit.owner is some(at) and {
      project = town.projects.value_at(at)
      kept = held.count(other => other.owner == at and other.material == unit.material)
      project.is_protected
        or kept < project.stages.sum(stage => stage.needs.get(unit.material) else 0)
    }

    if is_held { held.push(unit) } else { spare.push(unit) }
  }

  (held, spare)
}

test "no choice of crates beats the load, and it can't do without any of its own, in small towns" {
  var loads = 0, started = 0
  for seed in 0..1_000 {
    var rng = random.new(seed), town = small_town(edit rng)
    play(edit town, "load s0")
    if rng.below(3) == 0 { _ = send(edit town, "eta s0 {july(1 + rng.below(9))}") }
    if rng.below(3) == 0 { play(edit town, "stock a {rng.below(3)}") }
    if rng.below(3) == 0 { _ = send(edit town, "drop p{rng.below(3)} frame") }
    before = copy town
    play(edit town, "load s1")

    if expect_best_load(before, "s1", town)[0].is_empty() { continue }
    loads += 1
    if town.projects.any((_, project) => not project.started.is_empty()) { started += 1 }
  }

  expect loads >= 400 and started >= 200
}

test "a load names just the stages that are too big for its ship, in small towns" {
  var named = 0
  for seed in 0..2_000 {
    var rng = random.new(seed), town = small_town(edit rng)
    for sailing in ["s0", "s1"] {
      plan = send(edit town, "plan {sailing}")
      reply = send(edit town, "load {sailing}")
      expect plan.starts_with(reply)
      scales.expect_told_of_big_stages(reply, [sailing], town)
      named += reply.count("too big")
      if rng.below(3) == 0 { play(edit town, "stock a {rng.below(3)}") }
    }
  }

  expect named >= 500
}

test "no way of sharing out what's spare beats allotting, in small towns" {
  var gains = 0
  for seed in 0..400 {
    var rng = random.new(seed), town = small_town(edit rng)
    play(edit town, "load s0\nstock a {rng.below(4)}\nstock b {rng.below(3)}")
    _ = send(edit town, "release p{rng.below(3)}")
    _ = send(edit town, "assign p{rng.below(3)} a 2")
    before = copy town
    if send(edit town, "allot").contains("gains") { gains += 1 }

    (held, spare) = held_and_spare(before)
    judge_of(before, held, spare)
      .expect_best(built_in(town), model.every_outcome(before, held, spare))
  }

  expect gains >= 150
}

test "no way of borrowing beats the proposal, in small towns" {
  var loans = 0
  for seed in 0..1_000 {
    var rng = random.new(seed), town = small_town(edit rng)
    play(edit town, "load s0\nload s1")
    _ = send(edit town, "left s{rng.below(2)} 1")
    _ = send(edit town, "eta s{rng.below(2)} {july(1 + rng.below(9))}")
    before = copy town

    var fixed = List<Unit>(), loose = List<Unit>()
    for unit in model.units_in(before) {
      is_protected = unit.owner is some(at) and before.projects.value_at(at).is_protected
      if is_protected { fixed.push(unit) } else { loose.push(unit) }
    }

    judge = judge_of(before, fixed, loose)
    proposal = send(edit town, "recover")
    if proposal.contains("borrows") { loans += 1 }
    if shown.offer_in(proposal) is some(accept) {
      play(edit town, accept)
      shown.expect_carried_out(before, proposal, town, roofs)
      expect_no_needless_loan(judge, proposal, town)
    }

    judge.expect_best(built_in(town), model.every_outcome(before, fixed, loose))
  }

  expect loans >= 150
}

fn expect_no_needless_loan(judge: Judge, proposal: Str, after: Town) {
  built = built_in(after)
  (was, now) = (judge.worth(judge.had), judge.worth(built))
  expect now > was

  // It costs a project a stage only to close in more.
  expect now.0 > was.0 or [0, 1, 2].all(at => built[at] >= judge.had[at])

  // It borrows nothing while the same is spare in town.
  for unit in model.units_in(after).filter(each => each.owner is none and each.arrives == 0) {
    expect not proposal.lines()
      .any(line => line.contains(" borrows ") and line.contains(" {unit.material} ("))
  }
}

// ## Several ships

// A third ship too. One may be loaded already, and then be late, or have crates that were resized.
fn town_with_three_ships(edit rng: Rng) -> Town {
  var town = small_town(edit rng)
  play(edit town, "sailing s2 {july(1 + rng.below(9))} {1 + rng.below(3)} {1 + rng.below(3)}")
  if rng.below(2) == 0 { play(edit town, "load s{rng.below(3)}") }
  if rng.below(2) == 0 {
    play(edit town, "eta s{rng.below(3)} {july(1 + rng.below(9))}")
  }

  if rng.below(3) == 0 {
    play(edit town, "material a {1 + rng.below(2)} {1 + rng.below(2)} {1 + rng.below(2)}")
  }

  town
}

fn some_ships(edit rng: Rng) -> Str { ["s0 s1", "s2 s1", "s0 s2", "s1 s2 s0"][rng.below(4)] }

// The crates that could be added to each ship, which never has room for more than three.
fn every_load(town: Town, sailings: [Sailing]) -> List<List<List<Text>>> {
  var loads: List<List<List<Text>>> = [[]]
  for sailing in sailings {
    for earlier in replace(edit loads, []) {
      for way in 0..16 {
        crates: List<Text> = List.filled(way / 4, "a") + List.filled(way % 4, "b")
        if scales.has_room_for(town, sailing, crates) { loads.push(earlier + [crates]) }
      }
    }
  }

  loads
}

// Returns the crates that were added to each ship.
fn expect_best_load(before: Town, names: Str, town: Town) -> List<List<Text>> {
  (held, spare) = held_and_spare(before)
  sailings = scales.earliest_first(before, names.words().list())
  added = sailings.map(sailing => scales.new_crates(before, town.sailing(sailing.name)))
  built = built_in(town)
  var outcomes = Set<List<Size>>()
  for crates in every_load(before, sailings) {
    var loose = copy spare
    for at, sailing in sailings { loose += model.cargo(before, crates[at], sailing.arrives) }
    possible = model.every_outcome(before, held, loose)
    outcomes.add_all(possible)

    // The same stages can't be built with a crate less of either material.
    if ["a", "b"].any(material => crates_of(crates, material) < crates_of(added, material)) {
      expect not possible.has(built)
    }
  }

  // No project needs more than 6 units of a material.
  plenty: List<Text> = List.filled(6, "a") + List.filled(6, "b")
  judge_of(before, held, spare + model.cargo(before, plenty, sailings[0].arrives))
    .expect_best(built, outcomes)
  added
}

fn crates_of(load: [List<Text>], material: Str) -> Int {
  load.sum(crates => crates.count(crate => crate == material))
}

test "no choice of crates beats ships loaded together, or does as well with fewer, in small towns" {
  set_time_limit(120s)
  var shared = 0
  for seed in 0..400 {
    var rng = random.new(seed), town = town_with_three_ships(edit rng)
    (before, names) = (copy town, some_ships(edit rng))
    play(edit town, "load {names}")

    added = expect_best_load(before, names, town)
    if added.count(crates => not crates.is_empty()) > 1 { shared += 1 }
  }

  expect shared >= 100
}

test "ships loaded together carry their cargo early, and name just the stages that are too big" {
  var named = 0
  for seed in 0..3_000 {
    var rng = random.new(seed), town = town_with_three_ships(edit rng)
    (before, names) = (copy town, some_ships(edit rng))
    plan = send(edit town, "plan {names.words().list().reversed().join(" ")}")
    reply = send(edit town, "load {names}")
    expect plan.starts_with(reply) and not reply.contains("  (")
    scales.expect_no_crate_overloads(before, town)
    scales.expect_cargo_early(before, names.words().list(), town)
    scales.expect_told_of_big_stages(reply, names.words().list(), town)
    named += reply.count(" and s")
  }

  expect named >= 100
}

fn worth_closed_in(town: Town) -> Int {
  model.closed_in(town, roofs).keys().sum(name => town.projects[name].priority)
}

// A town whose ships were loaded together. `gain` is the priority that this closed in, beyond what
// they would have one at a time.
data Loaded { town: Town, certainty: Certainty, gain: Int }

fn expect_together_no_worse(before: Town, names: [Str], effort: Int) -> Loaded {
  in_order: List<Name> = scales.earliest_first(before, names).map(sailing => sailing.name)
  var apart = copy before, together = copy before
  for name in in_order { _ = load(edit apart, [name], effort) }
  certainty = load(edit together, in_order.reversed(), effort)
  gain = worth_closed_in(together) - worth_closed_in(apart)
  expect gain >= 0

  ledger.expect_accounted_for(before, "load {names.join(" ")}", together)
  scales.expect_no_crate_overloads(before, together)
  scales.expect_cargo_early(before, names, together)
  expect_no_needless_crate(before, together)
  Loaded { town: together, certainty, gain }
}

// No material has a whole crate's worth spare by the day that its last new crate comes.
fn expect_no_needless_crate(before: Town, town: Town) {
  for material, packing in town.packings {
    carriers =
      town.sailings.values().filter(sailing => scales.new_crates(before, sailing).has(material))
    last = carriers.map(sailing => sailing.arrives).max() else continue
    spare = model.units_in(town)
      .count(unit => unit.material == material and unit.owner is none and unit.arrives <= last)
    expect spare < packing.units
  }
}

test "wherever a search is cut short, ships together close in as much as one at a time" {
  var cut_short = 0, gains = 0
  for seed in 0..1_000 {
    var rng = random.new(seed)
    town = town_with_three_ships(edit rng)
    for effort in [0, 20, 50, 100, 200] {
      loaded = expect_together_no_worse(town, ["s0", "s1", "s2"], effort)
      if loaded.certainty is :unsure { cut_short += 1 }
      if loaded.gain > 0 { gains += 1 }
    }
  }

  expect cut_short >= 1_000 and gains >= 100
}

test "when a booked ship is late, ships together still close in as much as one at a time" {
  var passed_on = 0
  for seed in 0..1_500 {
    var rng = random.new(seed), town = small_town(edit rng)
    play(edit town, """
      sailing late {july(1)} {2 + rng.below(4)} {2 + rng.below(4)}
      load late
      eta late {july(6 + rng.below(5))}
      eta s0 {july(1 + rng.below(3))}
      project p3 {1 + rng.below(3)}
      stage p3 roof 1 {["a=1", "b=1", "a=2"][rng.below(3)]}
      """)
    names: List<Str> = if rng.below(2) == 0 { ["s0", "late"] } else { ["s0", "s1", "late"] }
    _ = expect_together_no_worse(town, names, effort: 0)
    loaded = expect_together_no_worse(town, names, search.default_effort)
    if takes_needed_cargo(town, loaded.town) { passed_on += 1 }
  }

  expect passed_on >= 20
}

// Whether projects have gained more of a full ship's late cargo than was free before the load.
fn takes_needed_cargo(before: Town, town: Town) -> Bool {
  (_, spare) = held_and_spare(before)
  late = before.sailing("late")
  ["a", "b"].any(material => {
    was = before.supplies.lot(material, late.source()) else return false
    now = town.supplies.lot(material, late.source()) else panic("a load removes no cargo")
    gained = now.shares.map((project, share) => max(share - was.share(project), 0)).sum()
    not scales.has_room_for(before, late, [material])
      and gained > spare.count(unit => unit.material == material and unit.arrives == late.arrives)
  })
}

// ## Late cargo that's replaced

// Long jobs had their cargo booked on a ship that then slipped, and short ones came up since.
fn town_with_late_cargo(edit rng: Rng) -> Town {
  var town = town_after("season {july(1)} {july(11)}\nmaterial a 1 1 1\nmaterial b 1 1 1")
  for at, project in ["p0", "p1", "p2"] {
    play(edit town, "project {project} {1 + rng.below(3)}")
    for stage in ["roof", "lining"].first_items(1 + rng.below(2)) {
      days = if stage == "roof" { 6 - 2 * at - rng.below(2) } else { 1 }
      play(edit town, "stage {project} {stage} {days} {["a=1", "a=1", "a=2", "b=1"][rng.below(4)]}")
    }

    play(edit town, "weathertight {project} roof")
    if rng.below(6) == 0 { play(edit town, "protect {project}") }
    if at < 2 {
      play(edit town, "sailing late{at} {july(1)} {1 + rng.below(3)} 3\nload late{at}")
      play(edit town, "eta late{at} {july(6 + at + rng.below(3))}")
    }
  }

  play(
    edit town,
    "material a {1 + rng.below(2)} 1 1\nstock a {rng.below(2)}\nstock b {rng.below(2)}",
  )
  for sailing in ["s0", "s1"] {
    play(edit town, "sailing {sailing} {july(1 + rng.below(6))} {1 + rng.below(2)} 3")
  }

  town
}

test "no choice beats a load or an allotment that replaces late cargo, and none is left over" {
  set_time_limit(120s)
  var passed_on = Map<Text, Int>()
  for seed in 0..200 {
    var rng = random.new(seed)
    before = town_with_late_cargo(edit rng)
    (held, spare) = held_and_spare(before)
    for command in ["allot", "load s0", "load s0 s1"] {
      var town = copy before
      play(edit town, command)
      if command.strip_prefix("load ") is some(names) {
        _ = expect_best_load(before, names, town)
      } else {
        judge_of(before, held, spare)
          .expect_best(built_in(town), model.every_outcome(before, held, spare))
      }

      expect held_and_spare(town).1.all(unit => unit.owner is none)
      expect not send(edit town, "allot").contains("gains")
      if has_passed_on(held, town) { passed_on.increment(command) }
    }
  }

  expect passed_on.size == 3 and passed_on.all((_, count) => count >= 30)
}

// Whether a project has lost cargo that it needed before, and another has gained some like it.
fn has_passed_on(held: [Unit], town: Town) -> Bool {
  units = model.units_in(town)
  (lost, gained) = (
    held.filter(unit => units.count(other => other == unit) < held.count(other => other == unit)),
    units.filter(unit => unit.owner is not none and not held.has(unit)),
  )
  lost.any(unit => gained.any(other => other == Unit { ..unit, owner: other.owner }))
}
