// Changing a sailing's limits. What `limits` says of resized crates is in crate_sizes.tests.
import ../town { Town }
import ./helpers/console { play, send, town_after }
import ./helpers/towns { clinic, four_crates, full_ship, house }

test "higher limits keep the booked crates, and the next load uses the room" {
  var town = town_after(full_ship)
  expect send(edit town, "limits s 300 250") == "ok"
  expect not send(edit town, "load s").contains("added")

  play(edit town, "limits s 300 300")
  expect send(edit town, "sailings") == """
      s arrives 2027-07-20 with 200 of 300 kg and 200 of 300 L
        crates 1-2: 20 tin (20 for clinic)
    ok 1 sailing
    """
  expect send(edit town, "load s") == """
      s arrives 2027-07-20 with 300 of 300 kg and 300 of 300 L
        crates 1-2: 20 tin (20 for clinic)
        crate 3: 10 tin (10 for house), added
      house: gains roof; closed in on 2027-07-25
    ok 2 of 2 closed in by 2027-10-01
    """
}

test "a plan and its too-big lines go by lower limits" {
  var town = town_after("{clinic}\n{house}\nsailing s 2027-07-20 1000 1000")
  expect send(edit town, "plan s").contains("ok 2 of 2 closed in")
  expect send(edit town, "limits s 150 1000") == "ok"
  expect send(edit town, "plan s") == """
      s arrives 2027-07-20 with 100 of 150 kg and 100 of 1000 L
        crate 1: 10 tin (10 for house)
      house: gains roof; closed in on 2027-07-25
      clinic: roof is too big for s, at 200 kg and 200 L
    ok 1 of 2 closed in by 2027-10-01, if you type: load s
    """
}

test "a sailing with new limits keeps its place" {
  var town = town_after("{clinic}\n{house}")
  play(edit town, "sailing a 2027-07-20 100 100\nsailing b 2027-07-20 1000 1000\nlimits a 200 200")
  expect send(edit town, "sailings") == """
      a arrives 2027-07-20 with 0 of 200 kg and 0 of 200 L
      b arrives 2027-07-20 with 0 of 1000 kg and 0 of 1000 L
    ok 2 sailings
    """
  expect send(edit town, "plan b a").starts_with("""
      a arrives 2027-07-20 with 200 of 200 kg and 200 of 200 L
        crates 1-2: 20 tin (20 for clinic)
      b arrives 2027-07-20 with 100 of 1000 kg and 100 of 1000 L
        crate 1: 10 tin (10 for house)
    """)
}

test "limits refuses a bad line, then an unknown sailing, then one that has gone" {
  var town = town_after("{clinic}\nsailing s 2027-07-20 200 200")
  for (line, reply) in [
    ("limits s 300", "error usage: limits SAILING KG LITERS"),
    ("limits s 0 300 300", "error usage: limits SAILING KG LITERS"),
    ("limits s 0 300", "error invalid: expected kilograms from 1 to 100000000"),
    ("limits s 300 100000001", "error invalid: expected liters from 1 to 100000000"),
    ("limits nosuch 0 300", "error invalid: expected kilograms from 1 to 100000000"),
    ("limits nosuch 300 300", "error missing: there's no sailing called nosuch"),
  ] {
    expect send(edit town, line) == reply
  }

  play(edit town, "load s\nleft s 1")
  expect send(edit town, each("limits s 300 300", "limits s 1 1"))
    == "error sailed: s left a crate behind, so it has already gone"
  expect send(edit town, "sailings").contains("with 200 of 200 kg and 200 of 200 L")
}

test "help lists limits after sailing" {
  var town = Town()
  after_sailing = send(edit town, "help").cut_text("open a sailing\n").1 else ""
  expect after_sailing.starts_with("  limits SAILING KG LITERS ")
}

test "even the same limits again withdraw a proposal" {
  var town = town_after("{clinic}\nstock tin 20\nsailing s 2027-07-20 200 200")
  expect send(edit town, "recover").ends_with("accept 1")
  expect send(edit town, "limits s 200 200") == "ok"
  expect send(edit town, "accept 1").starts_with("error stale")
}

// The four crates were booked at 100 kg and 100 L each, and the fifth at 30 kg and 50 L.
test "limits go down as far as the booked crates and no further, however small those are now" {
  var town = town_after("{four_crates}\nmaterial lumber 50 30 50\nstage shed frame 5 lumber=50")
  play(edit town, "load s")
  expect send(edit town, "limits s {each("429 450", "430 449", "429 9000", "9000 449", "1 1")}")
    == "error booked: s has 430 kg and 450 L booked, so to go lower, cancel it and open it again"
  expect send(edit town, "limits s 430 450") == "ok"
  expect send(edit town, "sailings").contains("with 430 of 430 kg and 450 of 450 L")
}
