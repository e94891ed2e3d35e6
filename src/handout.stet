// Finds the spare units with which to meet a plan's deadlines. A proposal goes on from here to what
// other projects hold, in borrowing.stet.
//
// The earliest deadline is served first. Whatever is in time for it is in time for the later ones
// too, so no choice that's made here can leave one of those short.
import ./deadlines { Deadline }
import ./lots { Lot }
import ./measures { Name }
import ./supplies { Transfer, has_same_units }
import ./surplus { has_no_surplus, takes_only_surplus }
import ./town { Town, changes_only_supplies }

// How `load` and `allot` meet their deadlines. A project that's given material in time may no
// longer need its late cargo, which is then spare for later deadlines.
pub fn give_spare_and_take_back_surplus(edit town: Town, deadlines: [Deadline]) {
  claim changes_only_supplies(old town, town)
  claim has_same_units(old town.supplies, town.supplies)
  claim takes_only_surplus(old town, town)
  claim if succeeds and has_no_surplus(old town) { has_no_surplus(town) }

  for deadline in deadlines.sorted_by(each => each.day) {
    while shortage(town, deadline) > 0 {
      transfer = spare_for(town, deadline) else panic("the search counted enough material")
      surplus.give_and_take_back(edit town, transfer)
    }
  }
}

pub fn shortage(town: Town, deadline: Deadline) -> Int {
  deadline.units - town.supplies.held(deadline.project, deadline.material, deadline.day)
}

// From the earliest lot that has any spare in time.
pub fn spare_for(town: Town, deadline: Deadline) -> Transfer? {
  lot = try town.supplies.lots_of(deadline.material)
    .first_where(lot => lot.source.is_here_by(deadline.day) and lot.spare() > 0)
  transfer_for(town, deadline, lot, from: none, available: lot.spare())
}

// As many of the available units as the deadline is short of.
pub fn transfer_for(
  town: Town,
  deadline: Deadline,
  lot: Lot,
  from: Name?,
  available: Size,
) -> Transfer {
  units = min(available, shortage(town, deadline))
  Transfer { material: deadline.material, source: lot.source, from, to: deadline.project, units }
}
