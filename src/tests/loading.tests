// Choosing the crates for one ship.
import random
import ./helpers/console { play, send, town_after }
import ./helpers/judge { expect_best_load }
import ./helpers/random_towns { july, small_town }
import ./helpers/towns { four_crates, loaded_village, village }

test "a ship takes what closes buildings in before what lines them, and shares a crate of screws" {
  var town = town_after("{village}\nsailing aivik 2027-07-20 4500 9000")
  expect send(edit town, "load aivik") == """
      aivik arrives 2027-07-20 with 3910 of 4500 kg and 7210 of 9000 L
        crates 1-3: 150 lumber (100 for house, 50 for shed)
        crates 4-6: 60 tin (40 for house, 20 for shed)
        crate 7: 1000 screws (500 for house, 200 for shed, 300 spare)
      house: gains frame, roof; closed in on 2027-08-29
      shed: gains frame, roof; closed in on 2027-07-27
    ok 2 of 2 closed in by 2027-10-01
    """
  before = copy town
  play(edit town, "load aivik")
  expect town == before
}

test "a ship may be filled to the last kilogram and liter, and no further" {
  for (kg, liters, closed_in) in [
    (3910, 7210, 2),
    (3909, 7210, 1),
    (3910, 7209, 1),
    (1309, 9000, 0),
  ] {
    var town = town_after("{village}\nsailing aivik 2027-07-20 {kg} {liters}")
    expect send(edit town, "load aivik").ends_with("ok {closed_in} of 2 closed in by 2027-10-01")
  }
}

test "a ship that's a day too late for the roof doesn't carry it" {
  var town = town_after(
    "{village}\ndrop shed\nsailing aivik 2027-08-22 9000 9000\nsailing nanuk 2027-08-23 9000 9000"
  )
  expect send(edit town, "plan aivik").contains("house: gains frame, roof; closed in on 2027-10-01")
  expect send(edit town, "plan nanuk").contains("house: gains frame; stays open")
  expect not send(edit town, "plan nanuk").contains("tin")
}

test "a second ship finishes what the first began, and stock in town isn't shipped again" {
  var town = town_after("{village}\ndrop shed\nstock lumber 50\nstock screws 500")
  play(edit town, "sailing aivik 2027-07-20 1000 9000\nsailing nanuk 2027-09-15 2000 9000")
  expect send(edit town, "load aivik").contains("house: gains frame; stays open")
  expect send(edit town, "load nanuk") == """
      nanuk arrives 2027-09-15 with 600 of 2000 kg and 800 of 9000 L
        crates 1-2: 40 tin (40 for house)
      house: gains roof; closed in on 2027-09-25
    ok 1 of 1 closed in by 2027-10-01
    """
}

test "a frame that could still get its roof goes before one that couldn't, whatever the priority" {
  var town = town_after("{village}\nproject house 9\nstage shed frame 5 lumber=100")
  play(edit town, "sailing aivik 2027-08-25 2000 9000")
  expect send(edit town, "load aivik").contains("shed: gains frame; stays open")
}

test "one stage toward a roof goes before two, if it's worth more" {
  var town = town_after("{village}\nproject house 3\ndrop shed\nproject shed 1")
  play(edit town, """
    stage shed footings 5 lumber=50
    stage shed frame 5 lumber=50
    stage shed roof 2 tin=20
    sailing aivik 2027-07-20 2000 9000
    """)
  expect send(edit town, "load aivik").contains("crates 1-2: 100 lumber (100 for house)")
}

test "a plan changes nothing, and is what loading then does" {
  var town = town_after("{village}\nsailing aivik 2027-07-20 3000 9000")
  before = copy town
  plan = send(edit town, "plan aivik")
  expect town == before
  expect plan.starts_with(send(edit town, "load aivik"))
}

test "the next ship replaces a crate that was left behind" {
  var town = loaded_village()
  play(edit town, "left aivik 7\nsailing nanuk 2027-09-21 10 10")
  expect send(edit town, "load nanuk").ends_with("ok 2 of 2 closed in by 2027-10-01")
}

test "no choice of crates beats the load, and it can't do without any of its own, in small towns" {
  var loads = 0, started = 0
  for seed in 0..1_000 {
    var rng = random.new(seed), town = small_town(edit rng)
    play(edit town, "load s0")
    if rng.below(3) == 0 { _ = send(edit town, "eta s0 {july(1 + rng.below(9))}") }
    if rng.below(3) == 0 { play(edit town, "stock a {rng.below(3)}") }
    if rng.below(3) == 0 { _ = send(edit town, "drop p{rng.below(3)} frame") }
    before = copy town
    play(edit town, "load s1")

    if expect_best_load(before, "s1", town)[0].is_empty() { continue }
    loads += 1
    if town.projects.any((_, project) => not project.started.is_empty()) { started += 1 }
  }

  expect loads >= 400 and started >= 200
}

// ## Topping up

const lost_screws = """
  season 2027-07-01 2027-10-01
  material tin 10 100 100
  material screws 1000 10 10
  project clinic 9
  stage clinic roof 10 tin=20 screws=500
  sailing a 2027-07-20 210 210
  load a
  project house 5
  stage house roof 5 tin=10
  sailing b 2027-08-20 500 500
  load b
  left a 3
  """

test "a ship that's booked replaces a crate that was left behind, and marks it as added just once" {
  var town = town_after(lost_screws)
  expect send(edit town, "plan b").contains("500 spare), added\n")
  expect send(edit town, "load b") == """
      b arrives 2027-08-20 with 110 of 500 kg and 110 of 500 L
        crate 1: 10 tin (10 for house)
        crate 2: 1000 screws (500 for clinic, 500 spare), added
      clinic: gains roof; closed in on 2027-08-30
    ok 2 of 2 closed in by 2027-10-01
    """
  expect send(edit town, "load b") == """
      b arrives 2027-08-20 with 110 of 500 kg and 110 of 500 L
        crate 1: 10 tin (10 for house)
        crate 2: 1000 screws (500 for clinic, 500 spare)
    ok 2 of 2 closed in by 2027-10-01
    """
  expect not send(edit town, "sailings").contains("added")
}

test "a ship that has left a crate behind can't be loaded" {
  var town = town_after(lost_screws)
  expect send(edit town, each("load a b", "load b a", "plan a"))
    == "error sailed: a left a crate behind, so it has already gone"
}

test "new crates take the present sizes, and left loses the units of the crate that's named" {
  var town = town_after("{four_crates}\nmaterial lumber 20 200 100\nstage shed frame 5 lumber=40")
  expect send(edit town, "load s") == """
      s arrives 2027-07-20 with 400 of 1000 kg and 400 of 5000 L
        crates 1-4: 200 lumber (200 for hall)
      s would bring less at the present crate sizes: 80 of 200 lumber
    ok 1 of 2 closed in by 2027-10-01
    """

  play(edit town, "stage shed frame 5 lumber=20")
  expect send(edit town, "load s") == """
      s arrives 2027-07-20 with 600 of 1000 kg and 500 of 5000 L
        crates 1-4: 200 lumber (200 for hall)
        crate 5: 20 lumber (20 for shed), added
      s would bring less at the present crate sizes: 100 of 220 lumber
      shed: gains frame; closed in on 2027-07-25
    ok 2 of 2 closed in by 2027-10-01
    """

  play(edit town, "left s 5")
  expect send(edit town, "materials").contains("on s: 200 for hall\n")
  play(edit town, "left s 1")
  expect send(edit town, "materials").contains("on s: 150 for hall\n")
}

// The four crates were booked at 100 kg and 100 L each.
test "a ship is topped up to its limits at the recorded sizes or the present ones, and no further" {
  (kg, liters, room) = each((50, 1, 12), (200, 1, 1), (1, 50, 92), (1, 500, 6), (251, 1, 0))
  var town = town_after("{four_crates}\nmaterial lumber 1 {kg} {liters}")
  play(edit town, "stage shed frame 5 lumber={room + 1}")
  expect not send(edit town, "load s").contains("added")
  if room == 0 { return }

  play(edit town, "stage shed frame 5 lumber={room}")
  expect send(edit town, "load s").contains(": {room} lumber ({room} for shed), added\n")
}

test "a material with several lines on a ship shows each unit once, and still warns of overloads" {
  var town = town_after("{four_crates}\nstage hall frame 20 lumber=180")
  play(edit town, "stage shed frame 5 lumber=60\nload s")
  expect send(edit town, "sailings").contains("""
        crates 1-4: 200 lumber (180 for hall, 20 for shed)
        crate 5: 50 lumber (40 for shed, 10 spare)
    """)

  play(edit town, "left s 1 2 3 4")
  expect send(edit town, "material lumber 50 1001 1").starts_with("  s would be overloaded")
}
