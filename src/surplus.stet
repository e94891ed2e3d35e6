// A surplus is what an unprotected project holds of a material beyond the needs of all its stages,
// which is its latest units. `load` and `allot` take back every surplus before they plan, and then
// each one that they create, by giving a project in time what it also has coming too late.
import ./balance { Portion }
import ./measures { Day, Name }
import ./projects { Project }
import ./schedule
import ./supplies { Supplies, Transfer, has_given_nothing, has_kept, has_same_units }
import ./town { Town, changes_only_supplies }

// A protected project has all that it had, and any other has all that it had and needs.
pub spec fn takes_only_surplus(before: Town, after: Town) -> Bool {
  identical(after.projects, before.projects)
    and after.calendar == before.calendar
    and every name, project in before.projects {
      schedule.has_kept_needs(project, before.supplies, after.supplies)
        and if project.is_protected { has_kept(before.supplies, after.supplies, name) }
    }
}

// No unprotected project has more than all its stages need.
pub spec fn has_no_surplus(town: Town) -> Bool {
  every _, project in town.projects {
    project.is_protected or schedule.has_only_needs(project, town.supplies)
  }
}

// The project is protected, or has no more of this material than all its stages need.
spec fn has_no_surplus_of(town: Town, name: Name, material: Name) -> Bool {
  project = town.projects.get(name) else return true
  project.is_protected or every day: Int {
    town.supplies.owned(name, material, day)
      <= project.stages.sum(stage => stage.needs.get(material) else 0)
  }
}

// Makes a project's surplus of one material spare.
fn take_back(edit town: Town, name: Name, material: Name) {
  claim changes_only_supplies(old town, town)
  claim has_same_units(old town.supplies, town.supplies)
  claim takes_only_surplus(old town, town)
  claim has_given_nothing(old town.supplies, town.supplies)
  claim has_no_surplus_of(town, name, material)

  project = town.projects[name]
  if project.is_protected { return }
  needed = schedule.needed(project.stages, material)
  town.keep_earliest(name, material, needed)
}

pub fn take_back_all(edit town: Town) {
  claim changes_only_supplies(old town, town)
  claim has_same_units(old town.supplies, town.supplies)
  claim takes_only_surplus(old town, town)
  claim has_given_nothing(old town.supplies, town.supplies)
  claim has_no_surplus(town)

  (names, materials) = (town.projects.keys(), town.supplies.lots.keys())
  for done, name in names {
    invariant has_given_nothing(old town.supplies, town.supplies)
    invariant every at in 0..done {
      every material in materials { has_no_surplus_of(town, names[at], material) }
    }

    spec before = town.supplies
    for next, material in materials {
      invariant has_given_nothing(before, town.supplies)
      invariant every at in 0..next { has_no_surplus_of(town, name, materials[at]) }

      take_back(edit town, name, material)
    }
  }
}

// Gives a project spare material, and takes back any later units of it that this replaces.
pub fn give_and_take_back(edit town: Town, transfer: Transfer) {
  proved require transfer.from is none
  claim changes_only_supplies(old town, town)
  claim has_same_units(old town.supplies, town.supplies)
  claim takes_only_surplus(old town, town)
  claim if has_no_surplus(old town) { has_no_surplus(town) }

  town.transfer(transfer)
  take_back(edit town, transfer.to, transfer.material)
}

// ## Foretelling it
// A plan counts on the surplus that it will create. So the search has to be told beforehand what
// `give_and_take_back` would take from a project, for each choice that it could make.

// By pool, for the materials of which one project could be left with too much.
pub type Forecast { cargo: Map<Size, Cargo> = Map() }

// A project's shares of one material at sea, earliest first, and how much more its stages need.
data Cargo { shares: List<Portion>, lacking: Int }

pub fn Forecast.new(
  project: Project,
  supplies: Supplies,
  pool_of: fn(Name) -> Size,
  wave_of: fn(Day) -> Size,
) -> Forecast {
  var forecast = Forecast {}
  if project.is_protected { return forecast }
  for material, lots in supplies.lots {
    shares = lots.filter_map(lot => {
      :ship(_, arrives) = lot.source else return none
      units = try lot.shares.get(project.name)
      Portion { pool: pool_of(material), wave: wave_of(arrives), units }
    })

    pool = shares.first()?.pool else continue
    lacking = schedule.needed(project.stages, material) - lots.sum(lot => lot.share(project.name))
    forecast.cargo[pool] = Cargo { shares, lacking }
  }

  forecast
}

// The project's surplus once it has been given these portions, latest first. That's never more than
// it has been given by then, so a larger choice never leaves the others more.
pub fn Forecast.surplus_after(self, given: [Portion]) -> List<Portion> {
  var totals = Map<Size, Int>()
  for portion in given {
    if @cargo.has(portion.pool) { totals.get_or_insert(portion.pool, 0) += portion.units }
  }

  var surplus = List<Portion>()
  for pool, total in totals {
    var too_many = total - @cargo[pool].lacking
    for share in reverse @cargo[pool].shares {
      if too_many <= 0 { break }
      surplus.push(Portion { ..share, units: min(share.units, too_many) })
      too_many -= share.units
    }
  }

  surplus
}
