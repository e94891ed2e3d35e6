// Finds the stages that some ships couldn't take even with nothing else aboard, so that a load can
// say why it left them out.
import ./deadlines
import ./measures { Name, Packing }
import ./projects { Project }
import ./sailings { Bulk, Sailing }
import ./schedule
import ./town { Town }

// A stage, the ships that it's too big for, and what its crates would take.
pub data Oversize { stage: Name, ships: List<Name>, bulk: Bulk }

// The project's first stage that isn't possible, if it's too big for those of these ships that
// would bring its crates in time.
pub fn holding_up(town: Town, project: Project, sailings: [Sailing]) -> Oversize? {
  at = schedule.start_days(project, town.supplies, town.season()).size
  stage = try project.stages.get(at)
  lack = try crates_lacking(town, project, at)
  in_time = sailings.filter(sailing => sailing.arrives <= lack.due)
  if in_time.is_empty() or not lack.is_too_big_for(in_time) { return none }
  Oversize { stage: stage.name, ships: in_time.map(sailing => sailing.name), bulk: lack.bulk }
}

// Some crates of each of several materials, what they all take, and the day by which they must
// come.
data Lack { crates: List<(Int, Packing)> = [], bulk: Bulk = Bulk {}, due: Int }

// Whether the crates break these ships' limits added together, or one material's don't go into them
// whole, even if they're empty.
fn Lack.is_too_big_for(self, sailings: [Sailing]) -> Bool {
  @bulk.kg > sailings.sum(sailing => sailing.max_kg)
    or @bulk.liters > sailings.sum(sailing => sailing.max_liters)
    or @crates.any(
      ((count, packing)) => count > sailings.sum(sailing => sailing.limits().holds(packing))
    )
}

// The fewest crates that cover what the stage at `at` lacks, less what's spare in time. Returns
// none if the stage couldn't end by freeze-up even with those crates.
fn crates_lacking(town: Town, project: Project, at: Size) -> Lack? {
  season = town.season()
  due = try deadlines.for_stages(project, at + 1, season)
  last_start = season.freeze_up - project.stages[at].days
  var lack = Lack { due: last_start }, shipped = Map<Name, Int>()

  // The stage's own deadlines are the latest, and settle what's shipped. The stages before it may
  // use that too, if they'd otherwise wait too long.
  for deadline in reverse due {
    short = deadline.units
      - town.supplies.held(project.name, deadline.material, deadline.day)
      - town.supplies.spare(deadline.material, deadline.day)
    if short <= 0 { continue }
    if deadline.day == last_start {
      packing = town.packing(deadline.material)
      crates = short.ceil_div(packing.units)
      lack.crates.push((crates, packing))
      lack.bulk.add(crates, packing)
      shipped[deadline.material] = crates * packing.units
    }

    if short > (shipped.get(deadline.material) else 0) { return none }
    lack.due = deadline.day
  }

  lack
}
