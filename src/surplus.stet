// A surplus is what an unprotected project holds of a material beyond the needs of all its stages,
// which is its latest units. `load` and `allot` take back every surplus before they plan, and then
// each one that they create, by giving a project in time what it also has coming too late.
import ./measures { Name }
import ./schedule
import ./supplies { Transfer, has_given_nothing, has_kept, has_same_units }
import ./town { Town, changes_only_supplies }

// A protected project has all that it had, and any other has all that it had and needs.
pub spec fn takes_only_surplus(before: Town, after: Town) -> Bool {
  identical(after.projects, before.projects)
    and after.calendar == before.calendar
    and every name, project in before.projects {
      schedule.has_kept_needs(project, before.supplies, after.supplies)
        and if project.is_protected { has_kept(before.supplies, after.supplies, name) }
    }
}

// No unprotected project has more than all its stages need.
pub spec fn has_no_surplus(town: Town) -> Bool {
  every _, project in town.projects {
    project.is_protected or schedule.has_only_needs(project, town.supplies)
  }
}

// The project is protected, or has no more of this material than all its stages need.
spec fn has_no_surplus_of(town: Town, name: Name, material: Name) -> Bool {
  project = town.projects.get(name) else return true
  project.is_protected or every day: Int {
    town.supplies.owned(name, material, day)
      <= project.stages.sum(stage => stage.needs.get(material) else 0)
  }
}

// Makes a project's surplus of one material spare.
fn take_back(edit town: Town, name: Name, material: Name) {
  claim changes_only_supplies(old town, town)
  claim has_same_units(old town.supplies, town.supplies)
  claim takes_only_surplus(old town, town)
  claim has_given_nothing(old town.supplies, town.supplies)
  claim has_no_surplus_of(town, name, material)

  project = town.projects[name]
  if project.is_protected { return }
  needed = schedule.needed(project.stages, material)
  town.keep_earliest(name, material, needed)
}

pub fn take_back_all(edit town: Town) {
  claim changes_only_supplies(old town, town)
  claim has_same_units(old town.supplies, town.supplies)
  claim takes_only_surplus(old town, town)
  claim has_no_surplus(town)

  (names, materials) = (town.projects.keys(), town.supplies.lots.keys())
  for done, name in names {
    invariant has_given_nothing(old town.supplies, town.supplies)
    invariant every at in 0..done {
      every material in materials { has_no_surplus_of(town, names[at], material) }
    }

    spec before = town.supplies
    for next, material in materials {
      invariant has_given_nothing(before, town.supplies)
      invariant every at in 0..next { has_no_surplus_of(town, name, materials[at]) }

      take_back(edit town, name, material)
    }
  }
}

// Gives a project spare material, and takes back any later units of it that this replaces.
pub fn give_and_take_back(edit town: Town, transfer: Transfer) {
  proved require transfer.from is none
  claim changes_only_supplies(old town, town)
  claim has_same_units(old town.supplies, town.supplies)
  claim takes_only_surplus(old town, town)
  claim if has_no_surplus(old town) { has_no_surplus(town) }

  town.transfer(transfer)
  take_back(edit town, transfer.to, transfer.material)
}
