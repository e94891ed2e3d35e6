// What `allot`, `load` and `recover` do: each surveys the town, chooses a plan and carries it out.
// To preview one, run it on a copy of the town.
import ./handout
import ./measures { Name }
import ./plans { Plan }
import ./sailings { Sailing }
import ./schedule
import ./search { Certainty }
import ./supplies { Transfer, has_same_units, has_transferred }
import ./survey { Survey }
import ./town {
  Town, changes_only_cargo, changes_only_supplies, has_no_surplus, keeps_bookings,
  takes_only_surplus,
}

// Gives spare material to the stages that it completes.
pub fn allot(edit town: Town) -> Certainty {
  claim has_same_units(old town.supplies, town.supplies)
  claim takes_only_surplus(old town, town)
  claim if succeeds { has_no_surplus(town) }

  town.release_surplus()
  plan = Survey.without_lenders(town).choose_plan()
  handout.give_spare(edit town, plan.deadlines(town))
  plan.certainty
}

// Books the crates that, along with what's spare, complete the most useful stages.
pub fn load(edit town: Town, names: [Name], effort: Int = search.default_effort) -> Certainty {
  claim changes_only_cargo(old town, town, names)
  claim keeps_bookings(old town, town)
  claim takes_only_surplus(old town, town)
  claim if succeeds { has_no_surplus(town) }

  town.release_surplus()
  (plan, at_least) = decide_load(town, names, effort)
  plan.carry_out(edit town, names)
  if at_least is some(priority) and priority_closed_in(town, possible_stages(town)) < priority {
    panic("ships together close in as much as one at a time")
  }

  plan.certainty
}

// With several ships, this also returns the priority that they'd close in one at a time.
fn decide_load(town: Town, names: [Name], effort: Int) -> (Plan, Int?) {
  survey = Survey.without_lenders(town)
  sailings = town.earliest_first(names)
  if sailings.size == 1 { return (survey.choose_plan(sailings, effort), none) }

  // A search that's cut short could do worse than one ship at a time, unless it starts from there.
  apart = one_at_a_time(town, sailings, effort)
  (survey.choose_plan(sailings, effort, apart), priority_closed_in(town, apart.stages))
}

fn one_at_a_time(town: Town, sailings: [Sailing], effort: Int) -> Plan {
  var draft = copy town, crates = List.filled(town.packings.size, List<Int>())
  for sailing in sailings {
    plan = Survey.without_lenders(draft).choose_plan([sailing], effort)
    plan.carry_out(edit draft, [sailing.name])
    for pool, edit each in crates { each += plan.crates[pool] }
  }

  Plan { stages: possible_stages(draft), crates, certainty: :unsure }
}

// Of the buildings that would be closed in by so many more stages of each project.
fn priority_closed_in(town: Town, stages: [Size]) -> Int {
  var priority = 0
  for at, count in stages {
    project = town.projects.value_at(at)
    if 0 < project.stages_to_close_in() <= count { priority += project.priority }
  }

  priority
}

fn possible_stages(town: Town) -> List<Size> {
  season = town.season()
  town.projects.map((_, project) => schedule.start_days(project, town.supplies, season).size)
}

pub data Proposal { transfers: List<Transfer>, certainty: Certainty }

// Shares out again whatever is spare or belongs to an unprotected project.
pub fn recover(edit town: Town) -> Proposal {
  claim changes_only_supplies(old town, town)
  claim if succeeds {
    has_transferred(old town.supplies, result.transfers, town.supplies)
  }

  unprotected = town.projects.values().filter(project => not project.is_protected)
  lenders: List<Name> =
    unprotected.sorted_by(project => project.rank()).map(project => project.name)
  plan = Survey.with_lenders(town, lenders).choose_plan()
  transfers = handout.meet(edit town, plan.deadlines(town), lenders)
  Proposal { transfers, certainty: plan.certainty }
}
