// Finds the actual units with which to meet the deadlines that the planner has chosen.
import ./deadlines { Deadline }
import ./supplies { Transfer }
import ./town { Town }

// Returns the transfers that it made. There has to be enough material.
//
// The earliest deadline is served first. Whatever is in time for it is in time for the later ones
// too, so no choice that's made here can leave one of those short.
pub fn meet(edit town: Town, deadlines: [Deadline]) -> List<Transfer> {
  var transfers = List<Transfer>()
  for deadline in deadlines.sorted_by(each => each.day) {
    loop {
      short = deadline.units - town.supplies.held(deadline.project, deadline.material, deadline.day)
      if short <= 0 { break }
      transfer = from_spare(town, deadline, short) else panic("the search counted enough material")
      town.transfer(transfer)
      transfers.push(transfer)
    }
  }

  transfers
}

fn from_spare(town: Town, deadline: Deadline, short: Size) -> Transfer? {
  lot = try town.supplies.lots_of(deadline.material)
    .first_where(lot => lot.source.is_here_by(deadline.day) and lot.spare() > 0)
  Transfer {
    material: deadline.material,
    source: lot.source,
    to: deadline.project,
    units: min(short, lot.spare()),
  }
}
