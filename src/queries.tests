// Loading several ships together, as `plan` shows it and `load` then does it.
import ./tests/helpers/console { play, send, town_after }
import ./tests/helpers/towns { summer, two_ships }

test "the early ship leaves to the late one the roof that can wait" {
  var town = town_after(two_ships)
  expect send(edit town, "plan early").ends_with("""
      clinic: gains roof; closed in on 2027-07-25
    ok 1 of 2 closed in by 2027-10-01, if you type: load early
    """)

  reply = """
      early arrives 2027-07-20 with 100 of 100 kg and 100 of 100 L
        crate 1: 10 tin (10 for house)
      late arrives 2027-09-15 with 100 of 100 kg and 100 of 100 L
        crate 1: 10 tin (10 for clinic)
      clinic: gains roof; closed in on 2027-09-20
      house: gains roof; closed in on 2027-08-29
    ok 2 of 2 closed in by 2027-10-01
    """
  expect send(edit town, "plan late early") == "{reply}, if you type: load early late"
  expect town == town_after(two_ships)
  expect send(edit town, "load late early") == reply
}

test "one wrong name refuses all the ships" {
  var town = town_after(two_ships)
  verb = each("plan", "load")
  expect send(edit town, "{verb} early early") == "error invalid: expected early only once"
  expect send(edit town, "{verb} early nosuch") == "error missing: there's no sailing called nosuch"
  expect send(edit town, verb) == "error usage: {verb} SAILING [SAILING ...]"
  expect send(edit town, "sailings").count("with 0 of 100 kg") == 2
  expect send(edit town, "help").contains("\n  {verb} SAILING [SAILING ...] ")

  town = Town()
  expect send(edit town, "{verb} early").starts_with("error no_season")
}

test "ships that come on one day go by the order of sailings" {
  var town = town_after("{two_ships}\ndrop house\nsailing also 2027-09-15 100 100")
  expect send(edit town, "plan also late") == """
      late arrives 2027-09-15 with 100 of 100 kg and 100 of 100 L
        crate 1: 10 tin (10 for clinic)
      also arrives 2027-09-15 with 0 of 100 kg and 0 of 100 L
      clinic: gains roof; closed in on 2027-09-20
    ok 1 of 1 closed in by 2027-10-01, if you type: load late also
    """
}

test "a booked ship is topped up before a later one is used" {
  var town = summer("""
    material lumber 50 200 100
    project hall 9
    stage hall frame 20 lumber=200
    sailing s 2027-07-20 1000 5000
    sailing t 2027-08-20 1000 5000
    load s
    material lumber 50 100 100
    project shed 1
    stage shed frame 5 lumber=150
    """)
  expect send(edit town, "load s t") == """
      s arrives 2027-07-20 with 1000 of 1000 kg and 600 of 5000 L
        crates 1-4: 200 lumber (200 for hall)
        crates 5-6: 100 lumber (100 for shed), added
      t arrives 2027-08-20 with 100 of 1000 kg and 100 of 5000 L
        crate 1: 50 lumber (50 for shed)
      shed: gains frame; closed in on 2027-08-25
    ok 2 of 2 closed in by 2027-10-01
    """
  expect send(edit town, "status").contains("hall: closed in on 2027-08-09")
}

fn twelve_buildings() -> Town {
  var town = summer("""
    material piles 6 1400 900
    material lumber 200 1300 2600
    material plywood 50 1200 1900
    material trusses 8 700 6000
    material tin 40 600 500
    material windows 6 350 1800
    material screws 5000 40 25
    sailing first 2027-07-20 50000 100000
    sailing second 2027-08-17 50000 100000
    sailing last 2027-09-15 50000 200000
    """)
  for number in 1..=12 {
    (name, n) = ("b{number}", if number % 3 == 0 { 2 } else { 1 })
    play(edit town, """
      project {name} {number}
      stage {name} piles 6 piles={12 * n}
      stage {name} floor 7 lumber={160 * n} plywood={45 * n}
      stage {name} walls 12 lumber={380 * n} plywood={70 * n}
      stage {name} roof 9 trusses={18 * n} plywood={55 * n} tin={70 * n} screws={2400 * n}
      stage {name} openings 4 windows={8 * n}
      """)
  }

  town
}

// Each building's priority is in its name.
fn closed_in(take town: Town) -> List<Int> {
  send(edit town, "status")
    .lines()
    .filter(line => line.contains(": closed in"))
    .filter_map(line => line.cut(':').0.trim_prefix("  b").to_int())
}

test "three ships together close in eight buildings, where one at a time they close in four" {
  var town = twelve_buildings()
  play(edit town, "load first\nload second\nload last")
  expect closed_in(town).size == 4 and closed_in(town).sum() == 41

  town = twelve_buildings()
  play(edit town, "load first second last")
  expect closed_in(town) == [4, 5, 7, 8, 9, 10, 11, 12]
}
