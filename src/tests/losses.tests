// Crates that are left behind, and counts that come out lower.
import random
import ./helpers/console { play, send, town_after }
import ./helpers/ledger
import ./helpers/towns { clinic, house, loaded_village, three_owners }

// ## Reporting crates

test "a crate left behind stops counting, once" {
  var town = loaded_village()
  expect send(edit town, "left aivik 6 7").contains("house can no longer be closed in")
  expect send(edit town, "sailings").contains("""
        crates 4-6: 40 tin (20 for house, 20 for shed), with 6 left behind
        crate 7: 0 screws, with 7 left behind
    """)
  expect send(edit town, "left aivik 7")
    == "error reported: crate 7 is already known to be left behind"
  expect send(edit town, "left aivik 1 8") == "error no_crate: aivik has no crate 8"
  expect send(edit town, "sailings").contains("crates 1-3: 150 lumber")
}

test "a crate that's typed twice isn't said to be on record" {
  var town = loaded_village()
  expect send(edit town, "left aivik 7 7") == "error invalid: expected crate 7 only once"
}

test "whichever crates are reported, they're all recorded, or the refusal is true" {
  var town = loaded_village()
  play(edit town, "left aivik 2")
  crates: List<Int> = List.filled_by(each(1..=3), _ => each(1, 2, 6, 7, 8))
  reply = send(edit town, "left aivik {crates.map(crate => "{crate}").join(" ")}")
  recorded = town.sailing("aivik").left_behind
  if not reply.starts_with("error") {
    expect recorded == (crates + [2]).sorted()
    return
  }

  expect crates.any(crate => {
    is_repeated = crates.count(other => other == crate) > 1
    (is_repeated and reply.ends_with("expected crate {crate} only once"))
      or (recorded.has(crate)
        and reply.ends_with("crate {crate} is already known to be left behind"))
      or (crate > 7 and reply.ends_with("aivik has no crate {crate}"))
  })
}

// ## Who bears a loss

test "a loss falls on spare stock, then on low priorities, and on a protected project last" {
  var town = town_after(three_owners)
  for (count, shares) in [
    (32, "10 for clinic, 10 for house, 10 for shed, 2 spare"),
    (27, "10 for clinic, 10 for house, 7 for shed"),
    (11, "10 for clinic, 1 for house"),
    (4, "4 for clinic"),
    (9, "4 for clinic, 5 spare"),
  ] {
    play(edit town, "stock tin {count}")
    expect send(edit town, "materials").lines()[1] == "    in town: {shares}"
  }
}

test "protection outlasts a change of priority, and outweighs the highest" {
  var town = town_after("{three_owners}\nproject clinic 1\nproject house 100\nstock tin 10")
  expect send(edit town, "materials").contains("in town: 10 for clinic\n")
}

// Both of the clinic's crates are booked, but it has come to need only one.
const one_too_many = """
  {clinic}
  sailing s 2027-07-20 1000 1000
  load s
  protect clinic
  stage clinic roof 5 tin=10
  {house}
  """

test "a crate left behind comes out of what a protected project doesn't need, and then the others" {
  var town = town_after(one_too_many)
  expect send(edit town, "load s").contains("crate 3: 10 tin (10 for house), added")
  expect send(edit town, "left s 2") == """
      found no borrowing that helps
      can be closed in: clinic, house
      would stay open: none
    ok 2 of 2 closed in by 2027-10-01
    """
  expect send(edit town, "materials").contains("on s: 10 for clinic, 10 for house\n")

  expect send(edit town, "left s 1").starts_with("  house can no longer be closed in\n  found")
  expect send(edit town, "materials").contains("on s: 10 for clinic\n")
}

test "a lower count comes out of what a project doesn't need, which is its latest units" {
  var town = town_after("{one_too_many}\nstock tin 30\nassign clinic tin 20\nassign house tin 10")
  expect send(edit town, "stock tin 20") == "ok"
  expect send(edit town, "materials")
    .contains("in town: 10 for clinic, 10 for house\n    on s: 20 for clinic\n")

  expect send(edit town, "stock tin 10") == "  house can no longer be closed in\nok"
  expect send(edit town, "status").contains("clinic: closed in on 2027-07-06")
}

test "ships that come on one day are equally late, so a project can do without units on either" {
  var town = town_after("""
    {clinic}
    sailing a 2027-07-20 100 100
    sailing b 2027-07-20 100 100
    load a b
    protect clinic
    stage clinic roof 5 tin=10
    {house}
    limits a 200 200
    """)
  expect send(edit town, "load a").contains("crate 2: 10 tin (10 for house), added\n")
  expect send(edit town, "left a 2").ends_with("\nok 2 of 2 closed in by 2027-10-01")
  expect send(edit town, "materials").contains("on a: 10 for house\n    on b: 10 for clinic\n")
}

// Three projects have tin in town and on two ships, which may come on one day. Then their needs
// change.
test "whoever holds too much, and wherever, a loss falls on what's needed last" {
  for seed in 0..500 {
    var rng = random.new(seed)
    var town = town_after("season 2027-07-01 2027-10-01\nmaterial tin 1 1 1\nstock tin 7")
    for at in 0..3 {
      play(edit town, "project p{at} {1 + rng.below(2)}")
      _ = send(edit town, "assign p{at} tin {rng.below(3)}")
    }

    play(edit town, "stock tin {rng.below(7)}")
    for number, ship in ["s", "t"] {
      for at in 0..3 {
        play(edit town, "stage p{at} roof 1 tin={2 + 2 * number + rng.below(2)}")
      }

      play(edit town, "sailing {ship} 2027-07-0{1 + rng.below(3)} 9 9\nload {ship}")
    }

    for at in 0..3 {
      play(edit town, "stage p{at} roof 1 tin={1 + rng.below(3)}")
      if rng.below(2) == 0 { play(edit town, "stage p{at} porch 1 tin=1") }
      if rng.below(3) == 0 { play(edit town, "protect p{at}") }
    }

    for crate in 1..=6 {
      command = ["left s {crate}", "left t {crate}", "stock tin {rng.below(5)}"][rng.below(3)]
      before = copy town
      if send(edit town, command).starts_with("error no_crate") { continue }
      ledger.expect_accounted_for(before, command, town)
    }
  }
}
