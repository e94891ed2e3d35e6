// Whether a proposal is made, what it closes in, and accepting it. Whose units it moves is in
// borrowing.tests.
import random
import ../supplies { Transfer }
import ../town { Town }
import ./helpers/console { play, send, town_after }
import ./helpers/judge { Judge, built_in, judge_of }
import ./helpers/model { Unit }
import ./helpers/random_towns { july, named_roofs, small_town }
import ./helpers/shown
import ./helpers/towns { screws_at_sea }

test "a crate left behind brings a proposal, which changes nothing until it's accepted" {
  var town = town_after(screws_at_sea)
  expect send(edit town, "left aivik 2") == """
      clinic can no longer be closed in
      proposal 1:
        clinic borrows 400 screws (in town) from shed
        clinic: gains roof; closed in on 2027-07-30
        shed: loses roof; stays open
        can be closed in: clinic
        would stay open: shed
    ok 1 of 2 closed in by 2027-10-01, if you type: accept 1
    """
  expect send(edit town, "status").contains("shed: closed in")
  expect send(edit town, "accept 1") == """
      clinic: closed in on 2027-07-30, 1 of 1 stages
      shed: stays open, 0 of 1 stages; roof lacks 400 screws
    ok 1 of 2 closed in by 2027-10-01
    """
  expect send(edit town, "accept 1").starts_with("error stale")
}

test "nothing is borrowed from a protected project, or to swap one building for its equal" {
  var town = town_after("{screws_at_sea}\n{each("protect shed", "project shed 5")}")
  expect send(edit town, "left aivik 2") == """
      clinic can no longer be closed in
      found no borrowing that helps
      can be closed in: shed
      would stay open: clinic
    ok 1 of 2 closed in by 2027-10-01
    """
}

test "a protected project may borrow" {
  var town = town_after("{screws_at_sea}\nprotect clinic")
  expect send(edit town, "left aivik 2").contains("clinic borrows 400 screws")
}

test "any change withdraws a proposal, so protecting the lender comes in time" {
  var town = town_after("{screws_at_sea}\nleft aivik 2\nprotect shed")
  expect send(edit town, "accept 1").starts_with("error stale")

  play(edit town, "unprotect shed\nrecover")
  expect send(edit town, "accept 1").starts_with("error stale")
  expect send(edit town, "accept 2").contains("clinic: closed in")
}

test "the town itself refuses a loan from a protected project" {
  var town = town_after("{screws_at_sea}\nprotect shed")
  town.propose([
    Transfer { material: "screws", source: :town, from: "shed", to: "clinic", units: 1 },
  ])
  expect send(edit town, "accept 1") == "error protected: unprotect shed first"
}

test "in a town too large to search in full, the one loan that saves a building is still found" {
  var town = town_after("{screws_at_sea}\nproject clinic 100\nproject shed 2\nstock tin 40")
  for number in 0..40 {
    play(edit town, "project h{number} 1\nstage h{number} roof 1 tin=1\nassign h{number} tin 1")
  }

  reply = send(edit town, "left aivik 2")
  expect reply.contains("clinic borrows 400 screws (in town) from shed")
  expect reply.ends_with("ok 41 of 42 closed in by 2027-10-01, if you type: accept 1")
}

// ## Against the model

test "no way of borrowing beats the proposal, in small towns" {
  var loans = 0
  for seed in 0..1_000 {
    var rng = random.new(seed), town = small_town(edit rng)
    play(edit town, "load s0\nload s1")
    _ = send(edit town, "left s{rng.below(2)} 1")
    _ = send(edit town, "eta s{rng.below(2)} {july(1 + rng.below(9))}")
    before = copy town

    var fixed = List<Unit>(), loose = List<Unit>()
    for unit in model.units_in(before) {
      is_protected = unit.owner is some(at) and before.projects.value_at(at).is_protected
      if is_protected { fixed.push(unit) } else { loose.push(unit) }
    }

    judge = judge_of(before, fixed, loose)
    proposal = send(edit town, "recover")
    if proposal.contains("borrows") { loans += 1 }
    if shown.offer_in(proposal) is some(accept) {
      play(edit town, accept)
      shown.expect_carried_out(before, proposal, town, named_roofs)
      expect_no_needless_loan(judge, proposal, town)
    }

    judge.expect_best(built_in(town), model.every_outcome(before, fixed, loose))
  }

  expect loans >= 150
}

fn expect_no_needless_loan(judge: Judge, proposal: Str, after: Town) {
  built = built_in(after)
  (was, now) = (judge.worth(judge.had), judge.worth(built))
  expect now > was

  // It costs a project a stage only to close in more.
  expect now.0 > was.0 or [0, 1, 2].all(at => built[at] >= judge.had[at])

  // It borrows nothing while the same is spare in town.
  for unit in model.units_in(after).filter(each => each.owner is none and each.arrives == 0) {
    expect not proposal.lines()
      .any(line => line.contains(" borrows ") and line.contains(" {unit.material} ("))
  }
}
