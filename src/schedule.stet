// Decides which of a project's stages are possible, and when. Whatever the console calls possible
// comes from here, and not from the planner.
import ./measures { Day, Name, Season }
import ./projects { Project, Stage, end_in_order }
import ./supplies { Supplies, has_kept, waiting_loses_nothing }

// A project could start its first stages on these days.
pub spec fn is_workable(
  project: Project,
  supplies: Supplies,
  season: Season,
  starts: [Day],
) -> Bool {
  starts.size <= project.stages.size and every at in 0..starts.size {
    starts[at] >= season.today
      and starts[at] + project.stages[at].days <= season.freeze_up
      and (if at > 0 {
        starts[at] >= starts[at - 1] + project.stages[at - 1].days
      } else {
        project.started.size == 0 or starts[at] >= project.started[project.started.size - 1].ends
      })
      and is_supplied(project, at, supplies, starts[at])
  }
}

// By this day, the project has the materials for one stage, on top of what earlier ones use.
spec fn is_supplied(project: Project, at: Int, supplies: Supplies, day: Int) -> Bool {
  0 <= at < project.stages.size and every material, _ in project.stages[at].needs {
    supplies.owned(project.name, material, day)
      >= project.stages[..at + 1].sum(stage => stage.needs.get(material) else 0)
  }
}

// How much of a material these stages use between them.
pub fn needed(stages: [Stage], material: Name) -> Size {
  stages.sum(stage => stage.needs.get(material) else 0)
}

// The earliest day on which each stage can start. The list stops at the first stage that can't be
// finished by freeze-up.
pub fn start_days(project: Project, supplies: Supplies, season: Season) -> List<Day> {
  // A stage counts as possible only when its materials and the earlier stages are in time.
  claim is_workable(project, supplies, season, result)

  // No stage is given up that could be built, or put off that could start sooner.
  claim every other: List<Day> {
    if is_workable(project, supplies, season, other) {
      other.size <= result.size and every at in 0..other.size { result[at] <= other[at] }
    }
  }

  var starts = List<Day>(), crew_free = project.crew_free(season.today)
  for at, stage in project.stages {
    // The timetable so far works, and no other is ever ahead of it.
    invariant starts.size == at and is_workable(project, supplies, season, starts)
    invariant crew_free
      == if at == 0 {
        project.crew_free(season.today)
      } else {
        starts[at - 1] + project.stages[at - 1].days
      }

    invariant every other: List<Day> {
      if is_workable(project, supplies, season, other) {
        every done in 0..min(at, other.size) { starts[done] <= other[done] }
      }
    }

    start = first_day_supplied(project, at, supplies, crew_free) else break
    if start + stage.days > season.freeze_up { break }
    starts.push(start)
    crew_free = start + stage.days
  }

  starts
}

// The first day, from `earliest` on, when the project has its materials for the stage at `at`, on
// top of what the stages before it use.
fn first_day_supplied(project: Project, at: Size, supplies: Supplies, earliest: Day) -> Day? {
  claim if result is some(first) {
    first >= earliest and is_supplied(project, at, supplies, first)
  }

  claim every other: Int {
    if other >= earliest and is_supplied(project, at, supplies, other) {
      result is some(first) and first <= other
    }
  }

  var day = earliest
  for material, _ in project.stages[at].needs {
    invariant day >= earliest
    invariant every other: Int {
      if other >= earliest and is_supplied(project, at, supplies, other) { day <= other }
    }

    units = needed(project.stages[..at + 1], material)
    later = try supplies.first_day_holding(project.name, material, units, day)
    proof waiting_loses_nothing(supplies, project.name, day, later)
    day = later
  }

  day
}

// With its next stages starting on these days, the project is weathertight on `day`, which is in
// time.
pub spec fn closes_in(project: Project, season: Season, starts: [Day], day: Int) -> Bool {
  day <= season.freeze_up
    and ((any at in 0..project.started.size {
      project.is_weathertight_after(at) and day == project.started[at].ends
    })
      or any at in 0..min(starts.size, project.stages.size) {
        project.is_weathertight_after(project.started.size + at)
          and day == starts[at] + project.stages[at].days
      })
}

// The day on which the building will be weathertight, or none if that can't be by freeze-up.
pub fn closed_in_day(project: Project, supplies: Supplies, season: Season) -> Day? {
  claim if result is some(day) { day <= season.freeze_up }

  // A building counts as closed in only if a workable timetable makes it weathertight that day.
  claim if result is some(day) {
    any starts: List<Day> {
      is_workable(project, supplies, season, starts) and closes_in(project, season, starts, day)
    }
  }

  // No building is left open that could be closed in, or closed in later than it could be.
  claim every other: List<Day> {
    every day: Int {
      if is_workable(project, supplies, season, other) and closes_in(project, season, other, day) {
        result is some(first) and first <= day
      }
    }
  }

  // Nobody is told that a building is closed in while a crew is still at work on what holds it up.
  claim if result is some(day) and end_in_order(project.started) {
    every at in 0..project.started.size {
      project.started[at].ends <= day or any roof in 0..at { project.is_weathertight_after(roof) }
    }
  }

  if project.started.first_where(stage => project.is_closing(stage.name)) is some(stage) {
    prove is_workable(project, supplies, season, [])
    return if stage.ends <= season.freeze_up { stage.ends } else { none }
  }

  closing = project.stages_to_close_in() - 1
  start = try start_days(project, supplies, season).get(closing)
  start + project.stages[closing].days
}

// The project has lost nothing, apart from what none of its stages would use.
pub spec fn has_kept_needs(project: Project, before: Supplies, after: Supplies) -> Bool {
  every material: Name {
    every day: Int {
      after.owned(project.name, material, day) >= min(
        before.owned(project.name, material, day),
        project.stages.sum(stage => stage.needs.get(material) else 0),
      )
    }
  }
}

// The project has nothing that none of its stages would use.
pub spec fn has_only_needs(project: Project, supplies: Supplies) -> Bool {
  every material: Name {
    every day: Int {
      supplies.owned(project.name, material, day)
        <= project.stages.sum(stage => stage.needs.get(material) else 0)
    }
  }
}

// A project that has kept its material, or just what it needs, can keep its timetable, loses no
// stage, and is closed in as early as before.
pub proof fn keeping_undoes_nothing(
  project: Project,
  before: Supplies,
  after: Supplies,
  season: Season,
) {
  require has_kept(before, after, project.name) or has_kept_needs(project, before, after)

  claim if start_days(project, before, season) returns had {
    is_workable(project, after, season, had)
      and if start_days(project, after, season) returns has { has.size >= had.size }
  }

  claim if closed_in_day(project, before, season) returns had and had is some(was) {
    if closed_in_day(project, after, season) returns has { has is some(day) and day <= was }
  }
}
