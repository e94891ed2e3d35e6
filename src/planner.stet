// What `allot`, `load` and `recover` do: each surveys the town, chooses a plan and carries it out.
// To preview one, run it on a copy of the town.
import ./borrowing
import ./handout
import ./measures { Name }
import ./search { Certainty }
import ./supplies { Transfer, has_same_units, has_transferred }
import ./surplus { has_no_surplus, takes_only_surplus }
import ./survey { Survey }
import ./town { Town, changes_only_cargo, changes_only_supplies, keeps_bookings }
import ./yardstick

// Gives spare material to the stages that it completes.
pub fn allot(edit town: Town) -> Certainty {
  claim has_same_units(old town.supplies, town.supplies)
  claim takes_only_surplus(old town, town)
  claim if succeeds { has_no_surplus(town) }

  surplus.take_back_all(edit town)
  plan = Survey.without_lenders(town).choose_plan()
  handout.give_spare_and_take_back_surplus(edit town, plan.deadlines(town))
  plan.certainty
}

// Books the crates that, along with what's spare, complete the most useful stages.
pub fn load(edit town: Town, names: [Name], effort: Int = search.default_effort) -> Certainty {
  claim changes_only_cargo(old town, town, names)
  claim keeps_bookings(old town, town)
  claim takes_only_surplus(old town, town)
  claim if succeeds { has_no_surplus(town) }

  surplus.take_back_all(edit town)
  survey = Survey.without_lenders(town)
  sailings = town.earliest_first(names)

  // A search that's cut short could do worse than one ship at a time, unless it starts from there.
  apart = if sailings.size > 1 { yardstick.one_at_a_time(town, sailings, effort) } else { none }
  plan = survey.choose_plan(sailings, effort, precedent: apart)
  plan.carry_out(edit town, names)
  if apart is some(least) and not yardstick.is_met(town, least) {
    panic("ships together close in as much as one at a time")
  }

  plan.certainty
}

pub data Proposal { transfers: List<Transfer>, certainty: Certainty }

// Shares out again whatever is spare or belongs to an unprotected project.
pub fn recover(edit town: Town) -> Proposal {
  claim changes_only_supplies(old town, town)
  claim if succeeds {
    has_transferred(old town.supplies, result.transfers, town.supplies)
  }

  lenders = borrowing.lenders_in(town)
  plan = Survey.with_lenders(town, lenders).choose_plan()
  transfers = borrowing.borrow_for(edit town, plan.deadlines(town), lenders)
  Proposal { transfers, certainty: plan.certainty }
}
