// What `load` and `allot` take back from a project that has more than it needs.
import random
import ../town { Town }
import ./helpers/console { play, send, town_after }
import ./helpers/judge { built_in, expect_best_load, held_and_spare, judge_of }
import ./helpers/model { Unit }
import ./helpers/random_towns { town_with_late_cargo }
import ./helpers/towns { clinic, summer, tin_for_one_roof }

test "allotting takes back a surplus, unless it's protected, but nothing that a project needs" {
  var town = town_after(
    "{tin_for_one_roof}\nstock screws 500\nstock tin 70\nassign shed tin 70\nprotect shed"
  )
  expect not send(edit town, "allot").contains("house")

  play(edit town, "unprotect shed")
  expect send(edit town, "allot").starts_with("  house: gains roof")
  expect send(edit town, "materials").contains("in town: 30 for shed, 40 for house\n")
}

test "allot takes back a project's latest units, and says nothing of it" {
  var town = town_after("{clinic}\nsailing s 2027-07-20 200 200\nload s")
  play(edit town, "stock tin 20\nassign clinic tin 20")
  expect send(edit town, "allot") == "ok 1 of 1 closed in by 2027-10-01"
  expect send(edit town, "sailings").contains("crates 1-2: 20 tin (20 spare)\n")
  expect send(edit town, "materials").contains("in town: 20 for clinic\n")
}

// ## Late cargo that's replaced

// The clinic's tin has slipped too late for its roof, but would be in time for the house's.
const slipped = """
  material tin 10 100 100
  project clinic 9
  stage clinic roof 60 tin=20
  sailing late 2027-07-20 200 200
  load late
  eta late 2027-09-01
  project house 5
  stage house roof 5 tin=10
  """

const both_roofs = """
    clinic: gains roof; closed in on 2027-09-18
    house: gains roof; closed in on 2027-09-06
  ok 2 of 2 closed in by 2027-10-01
  """

test "a load passes on the late cargo that it replaces, and orders no crate in its place" {
  limit = each(200, 300)
  var town = summer("{slipped}\nsailing a 2027-07-20 {limit} {limit}")
  reply = """
      a arrives 2027-07-20 with 200 of {limit} kg and 200 of {limit} L
        crates 1-2: 20 tin (20 for clinic)
    {both_roofs}
    """
  expect send(edit town, "plan a") == "{reply}, if you type: load a"
  expect send(edit town, "load a") == reply
  expect send(edit town, "materials").contains("on late: 10 for house, 10 spare\n")
}

test "a protected project keeps the late cargo that a load replaces" {
  var town = summer("{slipped}\nsailing a 2027-07-20 300 300\nprotect clinic")
  expect send(edit town, "load a").contains("crates 1-3: 30 tin (20 for clinic, 10 for house)\n")
  expect send(edit town, "materials").contains("on late: 20 for clinic\n")
}

test "one allot passes on the late cargo that it replaces, whichever building is worth more" {
  var town = summer("{slipped}\nstock tin 20\nproject house {each(5, 10)}")
  expect send(edit town, "allot") == """
      clinic: gains roof; closed in on 2027-08-30
      house: gains roof; closed in on 2027-09-06
    ok 2 of 2 closed in by 2027-10-01
    """
}

test "a proposal takes back no surplus, which waits for the next allot" {
  var town = summer("{slipped}\nstock tin 20")
  expect send(edit town, "recover") == """
      proposal 1:
        clinic takes 20 tin (in town) from what's spare
        house borrows 10 tin (on late) from clinic
        clinic: gains roof; closed in on 2027-08-30
        house: gains roof; closed in on 2027-09-06
        can be closed in: clinic, house
        would stay open: none
    ok 2 of 2 closed in by 2027-10-01, if you type: accept 1
    """

  play(edit town, "accept 1")
  expect send(edit town, "materials").contains("on late: 10 for clinic, 10 for house\n")
  play(edit town, "allot")
  expect send(edit town, "materials").contains("on late: 10 for house, 10 spare\n")
}

// Loading early leaves house with tin to spare on late.
test "ships together pass on late cargo that they replace" {
  var town = summer("""
    material tin 10 100 100
    project house 9
    stage house roof 40 tin=10
    sailing late 2027-08-01 100 100
    load late
    eta late 2027-09-15
    project clinic 5
    stage clinic roof 5 tin=10
    sailing early 2027-07-20 100 100
    """)
  expect send(edit town, "load late early") == """
      early arrives 2027-07-20 with 100 of 100 kg and 100 of 100 L
        crate 1: 10 tin (10 for house)
      late arrives 2027-09-15 with 100 of 100 kg and 100 of 100 L
        crate 1: 10 tin (10 for clinic)
      house: gains roof; closed in on 2027-08-29
      clinic: gains roof; closed in on 2027-09-20
    ok 2 of 2 closed in by 2027-10-01
    """
}

test "no choice beats a load or an allotment that replaces late cargo, and none is left over" {
  set_time_limit(120s)
  var passed_on = Map<Text, Int>()
  for seed in 0..200 {
    var rng = random.new(seed)
    before = town_with_late_cargo(edit rng)
    (held, spare) = held_and_spare(before)
    for command in ["allot", "load s0", "load s0 s1"] {
      var town = copy before
      play(edit town, command)
      if command.strip_prefix("load ") is some(names) {
        _ = expect_best_load(before, names, town)
      } else {
        judge_of(before, held, spare)
          .expect_best(built_in(town), model.every_outcome(before, held, spare))
      }

      expect held_and_spare(town).1.all(unit => unit.owner is none)
      expect not send(edit town, "allot").contains("gains")
      if has_passed_on(held, town) { passed_on.increment(command) }
    }
  }

  expect passed_on.size == 3 and passed_on.all((_, count) => count >= 30)
}

// Whether a project has lost cargo that it needed before, and another has gained some like it.
fn has_passed_on(held: [Unit], town: Town) -> Bool {
  units = model.units_in(town)
  (lost, gained) = (
    held.filter(unit => units.count(other => other == unit) < held.count(other => other == unit)),
    units.filter(unit => unit.owner is not none and not held.has(unit)),
  )
  lost.any(unit => gained.any(other => other == Unit { ..unit, owner: other.owner }))
}
