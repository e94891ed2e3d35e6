// The order of borrowing: which lenders part with which units, and who is delayed by it.
import random
import ../town { Town }
import ./helpers/console { play, send, town_after }
import ./helpers/shown
import ./helpers/towns { screws_at_sea }

test "a lender that can wait gets what the next ship brings, and both are closed in" {
  var town = town_after("{screws_at_sea}\nleft aivik 2\nproject hut 1\nstage hut roof 1 screws=1")
  play(edit town, "sailing nanuk 2027-09-25 10 10\nload nanuk")
  expect send(edit town, "recover") == """
      proposal 2:
        clinic borrows 400 screws (in town) from shed
        shed takes 400 screws (on nanuk) from what's spare
        clinic: gains roof; closed in on 2027-07-30
        shed: now closed in on 2027-09-27
        can be closed in: clinic, shed, hut
        would stay open: none
    ok 3 of 3 closed in by 2027-10-01, if you type: accept 2
    """
}

// The loans in the proposal that a command brings.
fn loans(take town: Town, command: Str) -> Text {
  lines = send(edit town, command).lines().map(line => "{line.trim()}")
  lines.filter(line => line.contains(" from ")).join("\n")
}

test "what's spare is used before anything is borrowed" {
  expect loans(town_after("{screws_at_sea}\nstock screws 600"), "left aivik 2") == """
    clinic takes 100 screws (in town) from what's spare
    clinic borrows 300 screws (in town) from shed
    """
}

test "screws that nobody is using are lent first, from the lowest priority up" {
  var town = town_after("{screws_at_sea}\nleft aivik 2\nproject hut 2\nstage hut roof 1 screws=1")
  play(edit town, """
    sailing nanuk 2027-09-25 10 10
    load nanuk
    stock screws 1100
    project barn 4
    assign barn screws 300
    project coop 3
    assign coop screws 300
    """)
  expect loans(town, "recover") == """
    clinic borrows 300 screws (in town) from coop
    clinic borrows 100 screws (in town) from barn
    """
}

test "a lender parts with its latest screws, and isn't delayed" {
  town = town_after("""
    season 2027-07-01 2027-10-01
    material screws 500 10 10
    stock screws 500
    project shed 1
    stage shed roof 2 screws=1000
    sailing aivik 2027-07-20 1000 1000
    load aivik
    stage shed roof 2 screws=500
    project clinic 5
    stage clinic roof 10 screws=400
    """)
  expect loans(town, "recover") == "clinic borrows 400 screws (on aivik) from shed"
}

test "two stages are given up to save one that's worth more" {
  town = town_after("""
    season 2027-07-01 2027-10-01
    material tin 40 300 400
    material screws 500 10 10
    stock screws 800
    project shed 1
    stage shed footings 1 screws=400
    stage shed frame 1
    stage shed roof 1 tin=1
    project house 3
    stage house frame 1 screws=400
    stage house roof 1 tin=1
    allot
    project clinic 1
    stage clinic roof 10 screws=400
    """)
  expect loans(town, "recover") == "clinic borrows 400 screws (in town) from shed"
}

test "in a town too large to search in full, saving one building costs bystanders no stage" {
  var town = town_after("""
    {screws_at_sea}
    material board 1 1 1
    stock board 40
    project school 2
    stage school roof 1
    stage school floor 1
    stage school lining 1 board=10
    weathertight school roof
    """)
  for number in 0..40 {
    play(edit town, """
      project h{number} 1
      stage h{number} roof 1
      stage h{number} lining 1 board=1
      weathertight h{number} roof
      assign h{number} board 1
      """)
  }

  expect loans(town, "left aivik 2") == "clinic borrows 400 screws (in town) from shed"
}

// The screws were left behind, so the barn's tin is idle, and so is the house's on the ship.
const idle_barn = """
  season 2027-07-01 2027-10-01
  material tin 10 100 100
  material screws 20 1 1
  stock tin 20
  project house 2
  stage house roof 5 tin=10
  stage house porch 5 tin=10 screws=10
  weathertight house roof
  project barn 5
  stage barn roof 5 tin=10 screws=10
  assign house tin 10
  assign barn tin 10
  sailing s 2027-09-20 1000 1000
  load s
  left s 2
  project clinic 9
  stage clinic roof 30 tin=10
  """

test "idle tin is borrowed before tin that a lower priority would use today" {
  var town = town_after(idle_barn)
  expect send(edit town, "recover") == """
      proposal 1:
        clinic borrows 10 tin (in town) from barn
        clinic: gains roof; closed in on 2027-07-31
        can be closed in: house, clinic
        would stay open: barn
    ok 2 of 3 closed in by 2027-10-01, if you type: accept 1
    """

  play(edit town, "stage clinic roof 30 tin=20")
  expect send(edit town, "recover").starts_with("""
      proposal 2:
        clinic borrows 10 tin (in town) from barn
        clinic borrows 10 tin (in town) from house
        house: now closed in on 2027-09-25
    """)
}

// The barn's tin is too late for the clinic, but what's on early is in time for the house.
test "idle tin replaces what a lender parts with, if that saves it from waiting for a later ship" {
  owner = each("barn", "house")
  var town = town_after("""
    season 2027-07-01 2027-10-01
    material tin 10 100 100
    material screws 20 1 1
    stock tin 10
    project house 2
    stage house frame 45
    stage house roof 5 tin=10
    assign house tin 10
    project barn 5
    stage barn roof 5 tin=10
    sailing early 2027-08-10 100 100
    load early
    stage {owner} roof 5 tin=20
    sailing late 2027-09-20 100 100
    load late
    stage house roof 5 tin=10
    stage barn roof 5 tin=10 screws=1
    project clinic 9
    stage clinic roof 60 tin=10
    """)
  expect send(edit town, "materials").contains("on late: 10 for {owner}\n")
  expect send(edit town, "recover") == """
      proposal 1:
        clinic borrows 10 tin (in town) from house
        house borrows 10 tin (on early) from barn
        clinic: gains roof; closed in on 2027-08-30
        can be closed in: house, clinic
        would stay open: barn
    ok 2 of 3 closed in by 2027-10-01, if you type: accept 1
    """
}

// The barn won't use its tin until after the ship has brought more.
test "the lowest priority lends first, even where a higher one could lend without being delayed" {
  var town = town_after("""
    season 2027-07-01 2027-10-01
    material tin 10 100 100
    stock tin 20
    project house 2
    stage house roof 5 tin=10
    project barn 5
    stage barn frame 85
    stage barn roof 5 tin=10
    allot
    project hut 1
    stage hut roof 1 tin=1
    sailing s 2027-09-20 100 100
    load s
    drop hut
    project clinic 9
    stage clinic roof 30 tin=10
    """)
  expect send(edit town, "recover") == """
      proposal 1:
        clinic borrows 10 tin (in town) from house
        house takes 10 tin (on s) from what's spare
        house: now closed in on 2027-09-25
        clinic: gains roof; closed in on 2027-07-31
        can be closed in: house, barn, clinic
        would stay open: none
    ok 3 of 3 closed in by 2027-10-01, if you type: accept 1
    """

  play(edit town, "project barn 1")
  expect send(edit town, "recover") == """
      proposal 2:
        clinic borrows 10 tin (in town) from barn
        barn takes 10 tin (on s) from what's spare
        clinic: gains roof; closed in on 2027-07-31
        can be closed in: house, barn, clinic
        would stay open: none
    ok 3 of 3 closed in by 2027-10-01, if you type: accept 2
    """
}

// Each lender has tin in town and on ships, and then finds that some of its stages can't be built.
test "whoever holds idle tin, and wherever, no lender is delayed while it would serve instead" {
  var delayed = 0
  for seed in 0..1_000 {
    var rng = random.new(seed)
    var town = town_after("""
      season 2027-07-01 2027-07-21
      material tin 1 1 1
      material screws 1 99 99
      """)
    for at in 0..3 {
      play(edit town, "project p{at} {1 + rng.below(3)}")
      if rng.below(2) == 0 { play(edit town, "stage p{at} footings {1 + rng.below(14)}") }
    }

    for number, stage in ["frame", "roof", "porch"] {
      for at in 0..3 {
        play(edit town, "stage p{at} {stage} {1 + rng.below(3)} tin={1 + rng.below(2)}")
      }

      play(edit town, "sailing s{number} 2027-07-01 {3 + rng.below(4)} 9\nload s{number}")
    }

    for number in 1..3 {
      play(edit town, "eta s{number} 2027-07-{(7 * number + rng.below(5)).zero_pad(2)}")
    }

    for at in 0..3 {
      stuck = ["frame", "roof", "porch", "lining"][rng.below(4)]
      play(edit town, "stage p{at} {stuck} 1 screws=1\nweathertight p{at} frame")
      if rng.below(8) == 0 { play(edit town, "protect p{at}") }
    }

    play(
      edit town,
      "project clinic 9\nstage clinic roof {1 + rng.below(19)} tin={1 + rng.below(4)}",
    )
    before = copy town
    play(edit town, shown.offer_in(send(edit town, "recover")) else continue)
    delayed += shown.expect_no_needless_delay(before, town)
  }

  expect delayed >= 100
}
