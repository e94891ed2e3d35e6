// Decides which of a project's stages are possible, and when. Whatever the console calls possible
// comes from here, and not from the planner.
import ./measures { Day, Name, Season }
import ./projects { Project, Stage }
import ./supplies { Supplies }

// How much of a material these stages use between them.
pub fn needed(stages: [Stage], material: Name) -> Size {
  stages.sum(stage => stage.needs.get(material) else 0)
}

// The earliest day on which each stage can start. The list stops at the first stage that can't be
// finished by freeze-up.
pub fn start_days(project: Project, supplies: Supplies, season: Season) -> List<Day> {
  var starts = List<Day>(), crew_free = project.crew_free(season.today)
  for at, stage in project.stages {
    start = first_day_supplied(project, at, supplies, crew_free) else break
    if start + stage.days > season.freeze_up { break }
    starts.push(start)
    crew_free = start + stage.days
  }

  starts
}

// The first day, from `earliest` on, when the project has its materials for the stage at `at`, on
// top of what the stages before it use.
fn first_day_supplied(project: Project, at: Size, supplies: Supplies, earliest: Day) -> Day? {
  var day = earliest
  for material, _ in project.stages[at].needs {
    units = needed(project.stages[..at + 1], material)
    day = try supplies.first_day_holding(project.name, material, units, day)
  }

  day
}

// The day on which the building will be weathertight, or none if that can't be by freeze-up.
pub fn closed_in_day(project: Project, supplies: Supplies, season: Season) -> Day? {
  if project.started.first_where(stage => project.is_closing(stage.name)) is some(stage) {
    return if stage.ends <= season.freeze_up { stage.ends } else { none }
  }

  closing = project.stages_to_close_in() - 1
  start = try start_days(project, supplies, season).get(closing)
  start + project.stages[closing].days
}
