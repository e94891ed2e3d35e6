// Finds the actual units with which to meet the deadlines that the planner has chosen.
//
// The earliest deadline is served first. Whatever is in time for it is in time for the later ones
// too, so no choice that's made here can leave one of those short.
import ./deadlines { Deadline }
import ./lots { Lot }
import ./measures { Day, Name }
import ./schedule
import ./supplies { Transfer, has_same_units, has_transferred }
import ./surplus { has_no_surplus, takes_only_surplus }
import ./town { Town, changes_only_supplies }

// Meets the deadlines from what's spare. A project that's given material in time may no longer need
// its late cargo, which is then spare for later deadlines.
pub fn give_spare_and_take_back_surplus(edit town: Town, deadlines: [Deadline]) {
  claim changes_only_supplies(old town, town)
  claim has_same_units(old town.supplies, town.supplies)
  claim takes_only_surplus(old town, town)
  claim if succeeds and has_no_surplus(old town) { has_no_surplus(town) }

  for deadline in deadlines.sorted_by(each => each.day) {
    while shortage(town, deadline) > 0 {
      transfer = spare_offer(town, deadline) else panic("the search counted enough material")
      surplus.give_and_take_back(edit town, transfer)
    }
  }
}

// Returns the transfers that it made. There has to be enough material, between what's spare and
// what the lenders hold. They're asked in the order given.
pub fn meet(edit town: Town, deadlines: [Deadline], lenders: [Name]) -> List<Transfer> {
  claim changes_only_supplies(old town, town)
  claim if succeeds { has_transferred(old town.supplies, result, town.supplies) }
  claim has_same_units(old town.supplies, town.supplies)

  var lending = Lending(town, deadlines, lenders), transfers = List<Transfer>()
  for deadline in deadlines.sorted_by(each => each.day) {
    while lending.next_for(town, deadline) is some(transfer) {
      town.transfer(transfer)
      transfers.push(transfer)
    }
  }

  transfers
}

fn shortage(town: Town, deadline: Deadline) -> Int {
  deadline.units - town.supplies.held(deadline.project, deadline.material, deadline.day)
}

fn spare_offer(town: Town, deadline: Deadline) -> Transfer? {
  lot = try town.supplies.lots_of(deadline.material)
    .first_where(lot => lot.source.is_here_by(deadline.day) and lot.spare() > 0)
  offer_of(town, lot, none, lot.spare(), deadline)
}

fn offer_of(town: Town, lot: Lot, from: Name?, available: Size, deadline: Deadline) -> Transfer {
  units = min(available, shortage(town, deadline))
  Transfer { material: deadline.material, source: lot.source, from, to: deadline.project, units }
}

type Lending {
  lenders: [Name],
  deadlines: Map<(Name, Name), List<Deadline>>,  // By project and material.
  timetables: Map<Name, List<Day>>,  // When each project's stages would start without any loans.
  none_unused_by: Map<Name, Day> = Map(),  // By material.
}

fn Lending.new(town: Town, deadlines: [Deadline], lenders: [Name]) -> Lending {
  from lenders

  season = town.season()
  Lending {
    lenders,
    deadlines: deadlines.group_by(each => (copy each.project, copy each.material)),
    timetables: Map.of(
      town.projects.values(),
      project => (project.name, schedule.start_days(project, town.supplies, season)),
    ),
  }
}

// The next transfer for a deadline, or none once it's been served.
fn Lending.next_for(edit self, town: Town, deadline: Deadline) -> Transfer? {
  // A lender keeps to its timetable, if what it has lent can be replaced in time at no cost.
  if @timetables[deadline.project].get(deadline.stage) is some(day) and day < deadline.day {
    as_planned = Deadline { ..deadline, day }
    if shortage(town, as_planned) > 0 and @unused_offer(town, as_planned) is some(offer) {
      return offer
    }
  }

  if shortage(town, deadline) <= 0 { return none }

  // The last resort is material that a lender needs later on. It's made up to the lender when that
  // deadline's turn comes.
  @unused_offer(town, deadline)
    else @offer(town, deadline, :deadlines_through(town.season().freeze_up))
    else @offer(town, deadline, :deadlines_through(deadline.day))
    else panic("the search counted enough material")
}

// What's spare, or else idle. Once there's neither by some day, no transfer can change that.
fn Lending.unused_offer(edit self, town: Town, deadline: Deadline) -> Transfer? {
  if @none_unused_by.get(deadline.material) is some(day) and deadline.day <= day { return none }
  offer = spare_offer(town, deadline) else @offer(town, deadline, :all_it_uses)
  if offer is none { @none_unused_by[deadline.material] = deadline.day }
  offer
}

// What a loan leaves the lender. If that's all that it uses, it lends only what's idle, and isn't
// delayed. If it's just enough for its deadlines, it may have to wait for later cargo.
type Keeps = all_it_uses | deadlines_through(last_day: Day)

// A lender parts with its latest material first, which delays it least.
fn Lending.offer(self, town: Town, deadline: Deadline, keeps: Keeps) -> Transfer? {
  lots = town.supplies.lots_of(deadline.material)
  for lender in @lenders {
    if lender == deadline.project { continue }

    // A deadline that can't do without this lot can't do without an earlier one either.
    lot = lots.last_where(each => each.source.is_here_by(deadline.day) and each.share(lender) > 0)
      else continue
    units = match keeps {
      :all_it_uses => @idle(town, lender, deadline.material, lot)
      :deadlines_through(last_day) => @lendable(town, lender, deadline.material, lot, last_day)
    }

    if units > 0 { return offer_of(town, lot, lender, units, deadline) }
  }

  none
}

// The lender's units in this lot that come after all those which its deadlines call for.
fn Lending.idle(self, town: Town, lender: Name, material: Name, lot: Lot) -> Int {
  uses = @deadlines.get((lender, material))?.last()?.units else 0
  min(lot.share(lender), town.supplies.held(lender, material, lot.source.order()) - uses)
}

fn Lending.lendable(
  self,
  town: Town,
  lender: Name,
  material: Name,
  lot: Lot,
  last_day: Day,
) -> Int {
  var units: Int = lot.share(lender)
  own_deadlines = @deadlines.get((lender, material)) else return units
  for own in reverse own_deadlines {  // The last is the likeliest to leave nothing over.
    if own.day > last_day or not lot.source.is_here_by(own.day) { continue }
    units = min(units, town.supplies.held(lender, material, own.day) - own.units)
    if units <= 0 { break }
  }

  units
}
