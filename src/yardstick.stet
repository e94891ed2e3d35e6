// Ships that are loaded together have to close in as much as they would one at a time. This works
// out what that is.
import ./plans { Plan }
import ./sailings { Sailing }
import ./schedule
import ./survey { Survey }
import ./town { Town }

// What loading each of these sailings in turn would add up to.
pub fn one_at_a_time(town: Town, sailings: [Sailing], effort: Int) -> Plan {
  var draft = copy town, crates = List.filled(town.packings.size, List<Int>())
  for sailing in sailings {
    plan = Survey.without_lenders(draft).choose_plan([sailing], effort)
    plan.carry_out(edit draft, [sailing.name])
    for material, edit by_ship in crates { by_ship += plan.crates[material] }
  }

  Plan { stages: possible_stages(draft), crates, certainty: :unsure }
}

// Whether the town, now that it's loaded, closes in as much priority as that plan would have.
pub fn is_met(town: Town, apart: Plan) -> Bool {
  priority_closed_in(town, possible_stages(town)) >= priority_closed_in(town, apart.stages)
}

// Of the buildings that would be closed in by so many more stages of each project.
fn priority_closed_in(town: Town, stages: [Size]) -> Int {
  var priority = 0
  for at, count in stages {
    project = town.projects.value_at(at)
    if 0 < project.stages_to_close_in() <= count { priority += project.priority }
  }

  priority
}

fn possible_stages(town: Town) -> List<Size> {
  season = town.season()
  town.projects.map((_, project) => schedule.start_days(project, town.supplies, season).size)
}
