// The order of borrowing: which units a proposal moves, once its stages have been chosen.
//
// The earliest deadline is served first, as in handout.stet. If its project has lent what that
// stage needs, that's replaced where it can be. Whatever it still lacks comes from what's spare,
// and then from each `Step` in turn.
import ./deadlines { Deadline }
import ./handout { shortage, spare_for, transfer_for }
import ./lots { Lot }
import ./measures { Day, Name }
import ./schedule
import ./supplies { Transfer, has_same_units, has_transferred }
import ./town { Town, changes_only_supplies }

// What a lender may be asked for, from what costs it least to what costs it most.
type Step =
  | idle      // Its latest units, beyond the needs of the stages that the proposal leaves it.
  | can_wait  // What it can do without by waiting for its own later cargo.
  | made_up   // What has to be made up to it, when the turn of its own deadline comes.

// The unprotected projects, from the lowest priority up. Each step asks them in that order, even
// where a later one could lend without being delayed.
pub fn lenders_in(town: Town) -> List<Name> {
  unprotected = town.projects.values().filter(project => not project.is_protected)
  unprotected.sorted_by(project => project.rank()).map(project => project.name)
}

// Meets a proposal's deadlines, and returns the transfers that it made. There has to be enough
// material, between what's spare and what the lenders hold.
pub fn borrow_for(edit town: Town, deadlines: [Deadline], lenders: [Name]) -> List<Transfer> {
  claim changes_only_supplies(old town, town)
  claim if succeeds { has_transferred(old town.supplies, result, town.supplies) }
  claim has_same_units(old town.supplies, town.supplies)

  var lending = Lending(town, deadlines, lenders), transfers = List<Transfer>()
  for deadline in deadlines.sorted_by(each => each.day) {
    invariant has_transferred(old town.supplies, transfers, town.supplies)

    while lending.replacement(town, deadline) is some(transfer) {
      invariant has_transferred(old town.supplies, transfers, town.supplies)

      town.transfer(transfer)
      transfers.push(transfer)
    }

    while shortage(town, deadline) > 0 {
      transfer = lending.next_in_order(town, deadline)
      town.transfer(transfer)
      transfers.push(transfer)
    }
  }

  transfers
}

type Lending {
  lenders: [Name],
  deadlines: Map<(Name, Name), List<Deadline>>,  // By project and material, earliest first.
  timetables: Map<Name, List<Day>>,  // When each project's stages would start without any loans.
  none_spare_or_idle_by: Map<Name, Day> = Map(),  // By material.
}

fn Lending.new(town: Town, deadlines: [Deadline], lenders: [Name]) -> Lending {
  from lenders

  season = town.season()
  Lending {
    lenders,
    deadlines: deadlines.group_by(each => (copy each.project, copy each.material)),
    timetables: Map.of(
      town.projects.values(),
      project => (project.name, schedule.start_days(project, town.supplies, season)),
    ),
  }
}

// What a lender has parted with is replaced from what's spare or idle, if that comes by the day
// that its stage would have started.
fn Lending.replacement(edit self, town: Town, deadline: Deadline) -> Transfer? {
  start = try @timetables[deadline.project].get(deadline.stage)
  if start >= deadline.day { return none }
  undelayed = Deadline { ..deadline, day: start }
  if shortage(town, undelayed) <= 0 { return none }
  @spare_or_idle(town, undelayed)
}

fn Lending.next_in_order(edit self, town: Town, deadline: Deadline) -> Transfer {
  @spare_or_idle(town, deadline)
    else @loan(town, deadline, :can_wait)
    else @loan(town, deadline, :made_up)
    else panic("the search counted enough material")
}

// Once there's neither by some day, no transfer can change that, so the lenders aren't asked again.
fn Lending.spare_or_idle(edit self, town: Town, deadline: Deadline) -> Transfer? {
  if @none_spare_or_idle_by.get(deadline.material) is some(day) and deadline.day <= day {
    return none
  }

  transfer = spare_for(town, deadline) else @loan(town, deadline, :idle)
  if transfer is none { @none_spare_or_idle_by[deadline.material] = deadline.day }
  transfer
}

// From the first lender that has any to lend at this step. It parts with its latest material first,
// which delays it least.
fn Lending.loan(self, town: Town, deadline: Deadline, step: Step) -> Transfer? {
  material = deadline.material
  lots = town.supplies.lots_of(material)
  for lender in @lenders {
    if lender == deadline.project { continue }

    // A deadline that can't do without this lot can't do without an earlier one either.
    lot = lots.last_where(each => each.source.is_here_by(deadline.day) and each.share(lender) > 0)
      else continue
    own = @deadlines_of(lender, material)
    units = match step {
      :idle => units_idle(town, lender, material, lot, own)
      :can_wait => units_not_needed_for(town, lender, material, lot, own)
      :made_up => units_not_needed_for(town, lender, material, lot, due_by(own, deadline.day))
    }

    if units > 0 {
      return transfer_for(town, deadline, lot, from: lender, available: units)
    }
  }

  none
}

fn Lending.deadlines_of(self, project: Name, material: Name) -> [Deadline] {
  from self

  if @deadlines.get((project, material)) is some(found) { found } else { [] }
}

fn due_by(deadlines: [Deadline], day: Day) -> [Deadline] {
  deadlines[..deadlines.partition_point(each => each.day <= day)]
}

// The lender's units in this lot that come after all those which its own deadlines call for.
fn units_idle(town: Town, lender: Name, material: Name, lot: Lot, own: [Deadline]) -> Int {
  uses = own.last()?.units else return lot.share(lender)
  min(lot.share(lender), town.supplies.held(lender, material, lot.source.order()) - uses)
}

// The lender's units in this lot that it could part with, and still meet these deadlines.
fn units_not_needed_for(
  town: Town,
  lender: Name,
  material: Name,
  lot: Lot,
  to_meet: [Deadline],
) -> Int {
  var units: Int = lot.share(lender)
  for own in reverse to_meet {  // The last is the likeliest to leave nothing over.
    if not lot.source.is_here_by(own.day) { continue }
    units = min(units, town.supplies.held(lender, material, own.day) - own.units)
    if units <= 0 { break }
  }

  units
}
