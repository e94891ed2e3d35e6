// Giving spare material to the stages that it completes, and freeing it again.
import random
import ./helpers/console { play, send, town_after }
import ./helpers/judge { built_in, held_and_spare, judge_of }
import ./helpers/model
import ./helpers/random_towns { small_town }
import ./helpers/towns { three_owners, tin_for_one_roof }

test "stock that could roof either building goes to one, by priority" {
  var town = town_after("{tin_for_one_roof}\nstock screws 500")
  expect send(edit town, "allot") == """
      house: gains roof; closed in on 2027-07-06
    ok 1 of 2 closed in by 2027-10-01
    """
  expect send(edit town, "materials").contains("in town: 40 for house, 10 spare")
}

test "nothing is tied up in a roof that lacks its screws" {
  var town = town_after("{tin_for_one_roof}\nstock screws 399")
  expect send(edit town, "allot").starts_with("  shed: gains roof")
  expect send(edit town, "materials").contains("in town: 30 for shed, 20 spare")
}

test "a plan warns when there were too many to try, and says whether a closing-in may be missed" {
  (closing, warning, closed_in) = each(
    ("roof", "(no plan closes in more, but one might finish more stages)", 40),
    ("lining", "(there were too many plans to try, so a better one may exist)", 20),
  )
  var town = town_after("season 2027-07-01 2027-10-01\nmaterial tin 1 1 1\nstock tin 20")
  for number in 0..40 {
    play(edit town, """
      project h{number} 1
      stage h{number} roof 1
      stage h{number} lining 1 tin=1
      weathertight h{number} {closing}
      """)
  }

  expect send(edit town, "allot")
    .ends_with("  {warning}\nok {closed_in} of 40 closed in by 2027-10-01")
}

test "no way of sharing out what's spare beats allotting, in small towns" {
  var gains = 0
  for seed in 0..400 {
    var rng = random.new(seed), town = small_town(edit rng)
    play(edit town, "load s0\nstock a {rng.below(4)}\nstock b {rng.below(3)}")
    _ = send(edit town, "release p{rng.below(3)}")
    _ = send(edit town, "assign p{rng.below(3)} a 2")
    before = copy town
    if send(edit town, "allot").contains("gains") { gains += 1 }

    (held, spare) = held_and_spare(before)
    judge_of(before, held, spare)
      .expect_best(built_in(town), model.every_outcome(before, held, spare))
  }

  expect gains >= 150
}

test "releasing or dropping a project frees its material, unless it's protected" {
  var town = town_after(three_owners)
  expect send(edit town, "assign shed tin 11") == "error short: only 10 tin are spare in town"
  expect send(edit town, "release clinic") == "error protected: unprotect clinic first"
  expect send(edit town, "drop clinic") == "error protected: unprotect clinic first"

  play(edit town, "unprotect clinic\nrelease clinic\ndrop house")
  expect send(edit town, "materials").contains("in town: 10 for shed, 30 spare")
}
