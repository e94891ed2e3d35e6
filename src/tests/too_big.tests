// The line that says a stage is too big for the ships that were named.
import random
import ./helpers/console { play, send, town_after }
import ./helpers/random_towns { small_town }
import ./helpers/scales
import ./helpers/towns { hall, summer }

test "a plan says when a stage is too big for a ship that would bring it in time" {
  var town = town_after("{hall}\nmaterial lumber 50 1000 2000")
  expect send(edit town, "plan s") == """
      s arrives 2027-07-20 with 0 of 10000 kg and 0 of 50000 L
      hall: frame is too big for s, at 12000 kg and 24000 L
    ok 0 of 1 closed in by 2027-10-01, if you type: load s
    """

  for line in ["stock lumber 60", "eta s 2027-09-11"] {
    play(edit town, line)
    expect send(edit town, "plan s").contains("frame is too big for s, at 11000 kg and 22000 L\n")
  }

  play(edit town, "eta s 2027-09-12")
  expect not send(edit town, "plan s").contains("too big")

  play(edit town, "eta s 2027-07-20\nstock lumber 100")
  expect send(edit town, "plan s") == """
      s arrives 2027-07-20 with 10000 of 10000 kg and 20000 of 50000 L
        crates 1-10: 500 lumber (500 for hall)
      hall: gains frame; closed in on 2027-08-09
    ok 1 of 1 closed in by 2027-10-01, if you type: load s
    """
}

test "stages that are too big follow the gains, and one that's only crowded out isn't among them" {
  var town = town_after("""
    {hall}
    material lumber 50 1000 2000
    material foam 1 1 30000
    project shed 1
    stage shed frame 1 lumber=300
    project barn 2
    stage barn frame 1 lumber=300
    stage barn roof 1 foam=2
    """)
  expect send(edit town, "load s") == """
      s arrives 2027-07-20 with 6000 of 10000 kg and 12000 of 50000 L
        crates 1-6: 300 lumber (300 for shed)
      shed: gains frame; closed in on 2027-07-21
      hall: frame is too big for s, at 12000 kg and 24000 L
    ok 1 of 3 closed in by 2027-10-01
    """

  play(edit town, "cancel s\ndrop shed\nsailing s 2027-07-20 10000 50000")
  expect send(edit town, "load s").ends_with("""
      barn: gains frame; stays open
      hall: frame is too big for s, at 12000 kg and 24000 L
      barn: roof is too big for s, at 2 kg and 60000 L
    ok 0 of 2 closed in by 2027-10-01
    """)
}

test "a stage that waits for a later ship is too big only if its own crates would save it" {
  (footings, is_named) = each(("piles=1", false), ("lumber=50", true))
  var town = town_after("""
    season 2027-07-01 2027-10-01
    material lumber 50 1000 2000
    material piles 1 1 1
    project hall 9
    stage hall footings 10 {footings}
    stage hall frame 20 lumber=600
    sailing late 2027-09-10 10000 50000
    load late
    sailing s 2027-07-20 10000 50000
    """)
  expect send(edit town, "plan s").contains("frame is too big for s, at 12000 kg") == is_named

  // A ship that's big enough takes the frame in just the same case.
  play(edit town, "sailing big 2027-07-20 12000 24000")
  expect send(edit town, "plan big").contains("hall: gains frame") == is_named
}

test "a load names just the stages that are too big for its ship, in small towns" {
  var named = 0
  for seed in 0..2_000 {
    var rng = random.new(seed), town = small_town(edit rng)
    for sailing in ["s0", "s1"] {
      plan = send(edit town, "plan {sailing}")
      reply = send(edit town, "load {sailing}")
      expect plan.starts_with(reply)
      scales.expect_told_of_big_stages(reply, [sailing], town)
      named += reply.count("too big")
      if rng.below(3) == 0 { play(edit town, "stock a {rng.below(3)}") }
    }
  }

  expect named >= 500
}

// ## With several ships

test "a stage is split between ships that come in time, and is too big for just those" {
  var town = summer("""
    material lumber 50 1000 2000
    project hall 9
    stage hall frame 20 lumber=600
    sailing a 2027-07-20 10000 50000
    sailing b 2027-08-20 10000 50000
    """)
  expect send(edit town, "plan a b") == """
      a arrives 2027-07-20 with 10000 of 10000 kg and 20000 of 50000 L
        crates 1-10: 500 lumber (500 for hall)
      b arrives 2027-08-20 with 2000 of 10000 kg and 4000 of 50000 L
        crates 1-2: 100 lumber (100 for hall)
      hall: gains frame; closed in on 2027-09-09
    ok 1 of 1 closed in by 2027-10-01, if you type: load a b
    """

  play(edit town, "eta b 2027-09-11")
  expect send(edit town, "plan a b").contains("hall: gains frame; closed in on 2027-10-01")

  play(edit town, "eta b 2027-09-12")
  expect send(edit town, "plan a b") == """
      a arrives 2027-07-20 with 0 of 10000 kg and 0 of 50000 L
      b arrives 2027-09-12 with 0 of 10000 kg and 0 of 50000 L
      hall: frame is too big for a, at 12000 kg and 24000 L
    ok 0 of 1 closed in by 2027-10-01, if you type: load a b
    """

  play(edit town, "eta b 2027-08-20\nstage hall frame 20 lumber=1050")
  expect send(edit town, "plan b a") == """
      a arrives 2027-07-20 with 0 of 10000 kg and 0 of 50000 L
      b arrives 2027-08-20 with 0 of 10000 kg and 0 of 50000 L
      hall: frame is too big for a and b, at 21000 kg and 42000 L
    ok 0 of 1 closed in by 2027-10-01, if you type: load a b
    """
}

test "whole crates are fitted to the last kilogram, and too many of one material are too big" {
  var town = summer("""
    material w5 1 5 1
    material w4 1 4 1
    material w3 1 3 1
    material w2 1 2 1
    project hall 9
    stage hall frame 20 w5=1 w4=1 w3=3 w2=1
    sailing a 2027-07-20 10 100
    sailing b 2027-08-20 10 100
    """)
  reply = send(edit town, "plan a b")
  expect reply.count("with 10 of 10 kg") == 2
  expect reply.contains("hall: gains frame; closed in on 2027-09-09\nok 1 of 1")

  play(edit town, "stage hall frame 20 w4=5")
  expect send(edit town, "plan a b") == """
      a arrives 2027-07-20 with 0 of 10 kg and 0 of 100 L
      b arrives 2027-08-20 with 0 of 10 kg and 0 of 100 L
      hall: frame is too big for a and b, at 20 kg and 5 L
    ok 0 of 1 closed in by 2027-10-01, if you type: load a b
    """
}
