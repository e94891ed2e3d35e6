// Works backward from freeze-up, to find when a project's materials are due.
import ./measures { Day, Name, Season }
import ./projects { Project }
import ./schedule

// By this day the project must have this much of a material, counting what's due earlier. `stage`
// is a position among those that are still to start.
pub data Deadline { project: Name, stage: Size, material: Name, day: Day, units: Size }

// What it takes for the first `count` stages to be possible, in order of day. Returns none if the
// season is too short for them.
pub fn for_stages(project: Project, count: Size, season: Season) -> List<Deadline>? {
  if count == 0 { return [] }
  stages = project.stages[..count]
  var day = season.freeze_up - stages.sum(stage => stage.days)
  if day < project.crew_free(season.today) { return none }

  var deadlines = List<Deadline>()
  for at, stage in stages {
    for material, _ in stage.needs {
      units = schedule.needed(stages[..at + 1], material)
      deadlines.push(Deadline { project: project.name, stage: at, material, day, units })
    }

    day += stage.days
  }

  deadlines
}
