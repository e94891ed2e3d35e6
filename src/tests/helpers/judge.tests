// Ranks what the planner chose among all the outcomes that the model finds, in a town from
// random_towns.tests. Like the model, it calls none of the planner's logic.
import ../../sailings { Sailing }
import ../../town { Town }
import ./model { Unit }
import ./scales

// The four ranks in NOTES.md. `had` is what was possible before, and `reach` is what each project
// could build if it got all the material that could be in time.
pub data Judge { town: Town, had: List<Size>, reach: List<Size> }

pub fn judge_of(town: Town, fixed: [Unit], loose: [Unit]) -> Judge {
  reach = List.filled_by(
    town.projects.size,
    at => model.build(town, fixed + loose.map(unit => Unit { ..unit, owner: at }))[at],
  )
  Judge { town, had: model.build(town, model.units_in(town)), reach }
}

pub fn Judge.worth(self, built: [Size]) -> (Int, Int, Int, Int) {
  var closed_in = 0, kept = 0, toward_closing = 0, stages = 0
  for at, project in @town.projects.values() {
    // A roof that has been started is the same in every plan.
    if project.stages.find_where(stage => stage.name == "roof") is some(roof) {
      if built[at] > roof { closed_in += project.priority }
      if @reach[at] > roof {
        toward_closing += min(built[at], roof + 1) * project.priority
      }
    }

    kept += min(@had[at], built[at]) * project.priority
    stages += built[at] * project.priority
  }

  (closed_in, kept, toward_closing, stages)
}

// No outcome is worth more, or gives some project a stage at no cost to the others.
pub fn Judge.expect_best(self, built: List<Size>, outcomes: Set<List<Size>>) {
  expect outcomes.has(built)
  for other in outcomes {
    expect @worth(other) <= @worth(built)
    expect other == built or List.filled_by(built.size, at => other[at] < built[at]).has(true)
  }
}

pub fn built_in(town: Town) -> List<Size> { model.build(town, model.units_in(town)) }

// The units that `load` and `allot` have to leave with their owners, and those that they may give
// out. An unprotected project keeps its earliest, up to what its stages need.
pub fn held_and_spare(town: Town) -> (List<Unit>, List<Unit>) {
  var held = List<Unit>(), spare = List<Unit>()
  for unit in model.units_in(town).sorted_by(unit => unit.arrives) {
    is_held = unit.owner is some(at) and {
      project = town.projects.value_at(at)
      kept = held.count(other => other.owner == at and other.material == unit.material)
      project.is_protected
        or kept < project.stages.sum(stage => stage.needs.get(unit.material) else 0)
    }

    if is_held { held.push(unit) } else { spare.push(unit) }
  }

  (held, spare)
}

// The crates that could be added to each ship, which never has room for more than three.
fn every_load(town: Town, sailings: [Sailing]) -> List<List<List<Text>>> {
  var loads: List<List<List<Text>>> = [[]]
  for sailing in sailings {
    for earlier in replace(edit loads, []) {
      for way in 0..16 {
        crates: List<Text> = List.filled(way / 4, "a") + List.filled(way % 4, "b")
        if scales.has_room_for(town, sailing, crates) { loads.push(earlier + [crates]) }
      }
    }
  }

  loads
}

// Returns the crates that were added to each ship.
pub fn expect_best_load(before: Town, names: Str, town: Town) -> List<List<Text>> {
  (held, spare) = held_and_spare(before)
  sailings = scales.earliest_first(before, names.words().list())
  added = sailings.map(sailing => scales.new_crates(before, town.sailing(sailing.name)))
  built = built_in(town)
  var outcomes = Set<List<Size>>()
  for crates in every_load(before, sailings) {
    var loose = copy spare
    for at, sailing in sailings { loose += model.cargo(before, crates[at], sailing.arrives) }
    possible = model.every_outcome(before, held, loose)
    outcomes.add_all(possible)

    // The same stages can't be built with a crate less of either material.
    if ["a", "b"].any(material => crates_of(crates, material) < crates_of(added, material)) {
      expect not possible.has(built)
    }
  }

  // No project needs more than 6 units of a material.
  plenty: List<Text> = List.filled(6, "a") + List.filled(6, "b")
  judge_of(before, held, spare + model.cargo(before, plenty, sailings[0].arrives))
    .expect_best(built, outcomes)
  added
}

fn crates_of(load: [List<Text>], material: Str) -> Int {
  load.sum(crates => crates.count(crate => crate == material))
}
