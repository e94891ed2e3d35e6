// A plan is what the planner has chosen to do, before any of it is done.
import ./deadlines { Deadline }
import ./handout
import ./measures { Name }
import ./sailings { Batch }
import ./search { Certainty }
import ./stowage { CrateCounts }
import ./surplus { has_no_surplus, takes_only_surplus }
import ./town { Town, changes_only_cargo, keeps_bookings }

pub data Plan {
  stages: List<Size>,   // How many more are to be possible, for each project in order.
  crates: CrateCounts,  // Just the new ones.
  certainty: Certainty,
}

// What each project must have, and by when, for the plan's stages to be possible.
pub fn Plan.deadlines(self, town: Town) -> List<Deadline> {
  season = town.season()
  var due = List<Deadline>()
  for at, count in @stages {
    due += deadlines.for_stages(town.projects.value_at(at), count, season)
      else panic("the search only picks stages for which there's time")
  }

  due
}

// Books the plan's crates on the sailings that it was made for, and supplies its stages.
pub fn Plan.carry_out(self, edit town: Town, names: [Name]) {
  claim changes_only_cargo(old town, town, names)
  claim keeps_bookings(old town, town)
  claim takes_only_surplus(old town, town)
  claim if succeeds and has_no_surplus(old town) { has_no_surplus(town) }

  sailings = town.earliest_first(names)
  for at, sailing in sailings {
    invariant changes_only_cargo(old town, town, names)
    invariant keeps_bookings(old town, town)

    town.book(sailing.name, @manifest(town, at))
  }

  handout.give_spare_and_take_back_surplus(edit town, @deadlines(town))
}

fn Plan.manifest(self, town: Town, ship: Size) -> List<Batch> {
  var batches = List<Batch>()
  for material, entry in town.packings.entry_list() {
    crates = @crates[material][ship]
    if crates > 0 {
      batches.push(Batch { material: entry.key, packing: entry.value, crates })
    }
  }

  batches
}
