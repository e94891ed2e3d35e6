// Everything that the coordinator has told the server, and the ways in which it can change. A
// method that fails may leave a town half changed, so callers work on a draft.
import server/store
import ./lots { Source }
import ./measures { Day, Kilograms, Liters, Name, Packing, Priority, Season, Stock, Units, date }
import ./projects { Project, Stage, Started }
import ./refusal { Refusal }
import ./sailings { Batch, Sailing }
import ./schedule { closed_in_day, start_days }
import ./supplies {
  Supplies, Transfer, has_given_nothing, has_kept, has_kept_earliest, has_moved, has_same_units,
  has_transferred,
}

// The town is saved whole, and these quotas keep that quick.
const max_materials = 300
const max_projects = 100
const max_needs = 25
const max_sailings = 8

pub type Town {
  pub readonly calendar: Season? = none,
  pub readonly packings: Map<Name, Packing> = Map(),  // By material.
  pub readonly supplies: Supplies = Supplies(),
  pub readonly projects: Map<Name, Project> = Map(),
  pub readonly sailings: Map<Name, Sailing> = Map(),  // Those that have yet to land.
  proposal: List<Transfer> = [],                      // The borrowing that's on offer, if any.
  pub readonly proposal_number: Int = 0,
  pub readonly landed: Day? = none,  // The day of the latest landing, if one is on record.
}
  claim every name, project in @projects { project.name == name }

  // Stock counts from today on, and today is never before the latest landing.
  claim if @landed is some(day) { @calendar is some(season) and day <= season.today }

pub Town is store.Row

pub fn Town.new() -> Town { Town {} }

pub spec fn changes_only_supplies(before: Town, after: Town) -> Bool {
  identical(after, Town { ..before, supplies: after.supplies })
}

// ## The season

pub fn Town.season(self) -> Season { @calendar else fail Refusal.no_season }

pub fn Town.set_season(edit self, season: Season) {
  // An overdue ship's cargo would count as being here.
  for name, sailing in @sailings {
    if sailing.arrives < season.today { fail Refusal.overdue(name) }
  }

  // Stock has no date, so on an earlier day it would include cargo that was still at sea.
  if @landed is some(day) and season.today < day { fail Refusal.landed(day) }

  @calendar = season
}

// ## Materials

pub fn Town.packing(self, material: Name) -> Packing {
  @packings.get(material) else fail Refusal.missing(:material, material)
}

pub fn Town.set_packing(edit self, material: Name, packing: Packing) {
  if not @packings.has(material) and @packings.size >= max_materials {
    fail Refusal.full("materials", max_materials)
  }

  @packings[material] = packing
}

pub fn Town.count_stock(edit self, material: Name, units: Stock) {
  _ = @packing(material)
  @recount(material, :town, units)
}

fn Town.recount(edit self, material: Name, source: Source, units: Size) {
  @supplies.recount(
    material,
    source,
    units,
    needs: project => schedule.needed(@projects[project].stages, material),
    rank: project => @projects[project].rank(),
  )
}

pub fn Town.assign_stock(edit self, project: Name, material: Name, units: Units) {
  _ = @project(project)
  _ = @packing(material)
  spare = @supplies.lot(material, :town)?.spare() else 0
  if units > spare { fail Refusal.short(material, spare) }
  @transfer(Transfer { material, source: :town, to: project, units })
}

pub fn Town.transfer(edit self, transfer: Transfer) {
  claim if succeeds { has_transferred(old @supplies, [transfer], @supplies) }
  claim changes_only_supplies(old self, self)
  claim has_same_units(old @supplies, @supplies)
  claim every name: Name {
    transfer.from == name or has_kept(old @supplies, @supplies, name)
  }

  claim every name, project in @projects {
    if project.is_protected { has_kept(old @supplies, @supplies, name) }
  }

  if transfer.from is some(lender) and @project(lender).is_protected {
    fail Refusal.protected(lender)
  }

  @supplies.transfer(transfer)
}

// Makes all of a project's material spare.
pub fn Town.release(edit self, project: Name) {
  claim changes_only_supplies(old self, self)
  claim fails or not (old self).protects(project)
  claim has_same_units(old @supplies, @supplies)
  claim every other: Name {
    other == project or has_kept(old @supplies, @supplies, other)
  }

  claim has_given_nothing(old @supplies, @supplies)
  claim if succeeds {
    every material: Name {
      every day: Int { @supplies.owned(project, material, day) == 0 }
    }
  }

  if @project(project).is_protected { fail Refusal.protected(project) }
  materials = @supplies.lots.keys()
  for done, material in materials {
    invariant every at in 0..done {
      every day: Int { @supplies.owned(project, materials[at], day) == 0 }
    }

    @supplies.keep_earliest(project, material, units: 0)
  }
}

// Makes a project's share of one material spare, apart from its earliest `units`.
pub fn Town.keep_earliest(edit self, project: Name, material: Name, units: Size) {
  proved require not @protects(project)
  claim changes_only_supplies(old self, self)
  claim has_same_units(old @supplies, @supplies)
  claim has_kept_earliest(old @supplies, project, material, units, @supplies)

  @supplies.keep_earliest(project, material, units)
}

// ## Projects

pub fn Town.project(self, name: Name) -> read Project {
  @projects.get(name) else fail Refusal.missing(:project, name)
}

fn Town.project_to_edit(edit self, name: Name) -> edit Project fails Refusal {
  edit project = @projects.get(name) else fail Refusal.missing(:project, name)
  project
}

pub fn Town.set_project(edit self, name: Name, priority: Priority) {
  if not @projects.has(name) and @projects.size >= max_projects {
    fail Refusal.full("projects", max_projects)
  }

  @projects.get_or_insert(name, Project(name, priority)).priority = priority
}

pub spec fn Town.protects(self, name: Name) -> Bool { @projects.get(name)?.is_protected else false }

pub fn Town.set_protection(edit self, project: Name, is_protected: Bool) {
  @project_to_edit(project).is_protected = is_protected
}

pub fn Town.set_stage(edit self, project: Name, stage: Stage) {
  if stage.needs.size > max_needs { fail Refusal.full("materials in a stage", max_needs) }
  for material, _ in stage.needs { _ = @packing(material) }
  @project_to_edit(project).set_stage(stage)
}

pub fn Town.set_closing(edit self, project: Name, stage: Name) {
  @project_to_edit(project).set_closing(stage)
}

// How much of a material the project's next stage uses.
pub spec fn Town.next_need(self, name: Name, material: Name) -> Int {
  project = @projects.get(name) else return 0
  stage = project.stages.first() else return 0
  stage.needs.get(material) else 0
}

pub fn Town.start_stage(edit self, project: Name) {
  claim every other: Name {
    other == project or has_kept(old @supplies, @supplies, other)
  }

  claim if succeeds {
    every material: Name {
      every place: Source {
        @supplies.units(material, place)
          == (old @supplies).units(material, place)
            - if place == :town { (old self).next_need(project, material) } else { 0 }
      }
    }
  }

  claim if succeeds {
    @latest_stage(project) is some(started)
      and @calendar is some(season)
      and started.began == season.today
  }

  today = @season().today
  stage = @project_to_edit(project).start_next(today)
  for material, units in stage.needs {
    invariant every each: Name {
      every place: Source {
        @supplies.units(each, place)
          == (old @supplies).units(each, place)
            - if place == :town and not _rest.has(each) { stage.needs.get(each) else 0 } else { 0 }
      }
    }

    held = @supplies.lot(material, :town)?.share(project) else 0
    if held < units {
      fail Refusal.not_ready("{project} has {held} of {units} {material} in town")
    }

    @supplies.use_up(project, material, units)
  }
}

pub spec fn Town.latest_stage(self, name: Name) -> Started? {
  project = @projects.get(name) else return none
  project.started.last()
}

pub fn Town.set_stage_end(edit self, project: Name, ends: Day) {
  if @project(project).started.is_empty() {
    fail Refusal.not_ready("{project} hasn't started a stage")
  }

  today = @season().today
  @project_to_edit(project).set_end_of_latest(ends, today)
}

pub fn Town.drop_stage(edit self, project: Name, stage: Name) {
  @project_to_edit(project).drop_stage(stage)
}

pub fn Town.drop_project(edit self, project: Name) {
  claim every name, was in old @projects {
    if was.is_protected { @projects.has(name) }
  }

  @release(project)
  @projects.retain((name, _) => name != project)
}

// ## Sailings

pub fn Town.sailing(self, name: Name) -> read Sailing {
  @sailings.get(name) else fail Refusal.missing(:sailing, name)
}

// By arrival, and on one day in the order in which they were opened.
pub fn Town.earliest_first(self, names: [Name]) -> List<Sailing> {
  claim if succeeds {
    every sailing in result { names.has(sailing.name) }
  }

  for name in names { _ = @sailing(name) }
  @sailings.values().filter(sailing => names.has(sailing.name)).sorted_by(each => each.arrives)
}

pub spec fn Town.is_hold_of(self, name: Name, place: Source) -> Bool {
  @sailings.get(name) is some(sailing) and place == sailing.source()
}

pub spec fn Town.is_any_hold_of(self, names: [Name], place: Source) -> Bool {
  any name in names { @is_hold_of(name, place) }
}

// Nothing was gained, lost or moved, except perhaps aboard these sailings.
pub spec fn changes_only_cargo(before: Town, after: Town, sailings: [Name]) -> Bool {
  every place: Source {
    (every name: Name {
      after.is_hold_of(name, place) == before.is_hold_of(name, place)
    })
      and (before.is_any_hold_of(sailings, place) or every material: Name {
        after.supplies.units(material, place) == before.supplies.units(material, place)
      })
  }
}

// Every sailing is as it was, except that it may have more crates after those that it had.
pub spec fn keeps_bookings(before: Town, after: Town) -> Bool {
  every name, was in before.sailings {
    after.sailings.get(name) is some(now) and now.is_topped_up_from(was)
  }
}

// Every sailing is the same voyage, with just the same crates under the same numbers.
pub spec fn has_same_crates(before: Town, after: Town) -> Bool {
  every name, was in before.sailings {
    after.sailings.get(name) is some(now)
      and now.source() == was.source()
      and now.manifest == was.manifest
      and now.left_behind == was.left_behind
  }
}

pub fn Town.open_sailing(edit self, name: Name, arrives: Day, kg: Kilograms, liters: Liters) {
  if @sailings.has(name) { fail Refusal.exists(name) }
  if @sailings.size >= max_sailings { fail Refusal.full("sailings", max_sailings) }
  @check_not_past(arrives)
  @sailings[name] = Sailing(name, arrives, kg, liters)
}

fn Town.check_not_past(self, day: Day) {
  today = @season().today
  if day < today { fail Refusal.past(today) }
}

pub fn Town.set_limits(edit self, name: Name, kg: Kilograms, liters: Liters) {
  if @sailing(name).has_sailed() { fail Refusal.sailed(name) }
  @sailings[name].set_limits(kg, liters)
}

// Adds the cargo to the supplies, as spare material.
pub fn Town.book(edit self, name: Name, manifest: List<Batch>) {
  claim changes_only_cargo(old self, self, [name])
  claim keeps_bookings(old self, self)
  claim identical(@projects, old @projects) and @calendar == old @calendar
  claim every project: Name { has_kept(old @supplies, @supplies, project) }
  claim has_given_nothing(old @supplies, @supplies)

  if @sailing(name).has_sailed() { fail Refusal.sailed(name) }
  @sailings[name].load(manifest, @packings)
  source = @sailings[name].source()
  for batch in manifest {
    @supplies.add(batch.material, source, batch.crates * batch.packing.units)
  }
}

pub fn Town.leave_behind(edit self, name: Name, crate: Int) {
  claim has_given_nothing(old @supplies, @supplies)
  claim changes_only_cargo(old self, self, [name])

  var sailing = copy @sailing(name)
  batch = sailing.leave_behind(crate)
  material = sailing.manifest[batch].material
  @recount(material, sailing.source(), sailing.units_of(material))
  @sailings[name] = sailing
}

pub fn Town.reschedule(edit self, name: Name, arrives: Day) {
  claim if succeeds {
    (old @sailings).get(name) is some(sailing)
      and has_moved(old @supplies, sailing.source(), :ship(sailing.name, arrives), @supplies)
  }

  was = @sailing(name).source()
  @check_not_past(arrives)
  @sailings[name].arrives = arrives
  @supplies.move_all(was, @sailings[name].source())
}

// Its cargo becomes stock. The calendar moves up to its arrival and can't go back before it, so
// that no work is scheduled for a day when that cargo was still at sea.
pub fn Town.land(edit self, name: Name) {
  claim if succeeds {
    (old @sailings).get(name) is some(was)
      and has_moved(old @supplies, was.source(), :town, @supplies)
  }

  claim every project: Name { has_kept(old @supplies, @supplies, project) }
  claim if succeeds and (old @landed) is some(was) { @landed is some(day) and day >= was }

  sailing = copy @sailing(name)
  @set_season(Season { ..@season(), today: sailing.arrives })
  @landed = sailing.arrives
  @supplies.move_all(sailing.source(), :town)
  @sailings.retain((each, _) => each != name)
}

// Takes the coordinator's word that everything landed so far was here by this day.
pub fn Town.correct_landing(edit self, day: Day) {
  recorded = @landed else fail Refusal.invalid("a landing to correct, but none is on record")
  if day > recorded {
    fail Refusal.invalid("a date up to {date(recorded)}, when a ship landed")
  }

  @landed = day
}

// No stage is scheduled for a day when cargo that has since landed was still at sea.
pub proof fn no_work_before_landing(town: Town, project: Project) {
  claim if town.landed is some(day) and town.calendar is some(season) {
    if start_days(project, town.supplies, season) returns starts {
      every start in starts { start >= day }
    }
  }
}

pub fn Town.cancel(edit self, name: Name) {
  @supplies.remove_all(@sailing(name).source())
  @sailings.retain((each, _) => each != name)
}

// ## Borrowing

pub fn Town.propose(edit self, transfers: List<Transfer>) {
  @proposal = transfers
  @proposal_number += 1
}

pub fn Town.withdraw_proposal(edit self) { @proposal.clear() }

pub spec fn Town.on_offer(self) -> [Transfer] { @proposal }

// `after` is how the town is once its proposal has been carried out.
pub spec fn Town.accepts_to(self, after: Town) -> Bool {
  identical(after.projects, @projects)
    and after.calendar == @calendar
    and has_transferred(@supplies, @proposal, after.supplies)
}

pub fn Town.accept(edit self, number: Int) {
  // Only the proposal that's on offer is accepted, and only once.
  claim if succeeds {
    number == old @proposal_number and (old self).accepts_to(self) and @proposal.is_empty()
  }

  // Borrowing takes nothing from a protected project. `schedule.keeping_undoes_nothing` shows that
  // all its stages can then go ahead as they would have.
  claim identical(@projects, old @projects) and @calendar == old @calendar
  claim every name, project in @projects {
    if project.is_protected { has_kept(old @supplies, @supplies, name) }
  }

  claim has_same_units(old @supplies, @supplies)

  if number != @proposal_number or @proposal.is_empty() { fail Refusal.stale }
  transfers = replace(edit @proposal, [])
  for at, transfer in transfers {
    invariant has_transferred(old @supplies, transfers[..at], @supplies)

    @transfer(transfer)
  }
}

// What I accept is what I was shown. `reports.recovery` describes one of these towns, and `accept`
// leaves the other.
pub proof fn accepting_is_as_shown(
  town: Town,
  shown: Town,
  accepted: Town,
  project: Project,
  season: Season,
) {
  require town.accepts_to(shown) and town.accepts_to(accepted)

  claim if start_days(project, shown.supplies, season) returns promised {
    if start_days(project, accepted.supplies, season) returns actual { actual == promised }
  }

  claim if closed_in_day(project, shown.supplies, season) returns promised {
    if closed_in_day(project, accepted.supplies, season) returns actual { actual == promised }
  }

  schedule.keeping_undoes_nothing(project, shown.supplies, accepted.supplies, season)
  schedule.keeping_undoes_nothing(project, accepted.supplies, shown.supplies, season)
}
