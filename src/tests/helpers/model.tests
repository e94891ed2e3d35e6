// A slow, plain model of the spec. It follows single units, builds day by day, and finds the best
// plan by trying every owner for every unit. It reads a town's fields, and calls none of its logic.
import ../../projects { Project }
import ../../sailings { Batch, Sailing }
import ../../town { Town }

// `owner` is a project's position.
pub data Unit { material: Text, arrives: Int, owner: Size? }

pub fn units_in(town: Town) -> List<Unit> {
  var units = List<Unit>()
  for material, found in town.supplies.lots {
    for lot in found {
      arrives = if lot.source is :ship(name, _) { town.sailings[name].arrives } else { 0 }
      var owners = List<Size?>()
      for project, share in lot.shares { owners.grow_by(share, town.projects.position(project)) }
      expect owners.size <= lot.units
      owners.grow_to(lot.units, none)
      for owner in owners { units.push(Unit { material, arrives, owner }) }
    }
  }

  units
}

// One item for each crate, in the order of their numbers, whether or not it was left behind.
pub fn crates_booked(sailing: Sailing) -> List<Batch> {
  sailing.manifest.flat_map(batch => List.filled(batch.crates, Batch { ..batch, crates: 1 }))
}

pub fn crates_aboard(sailing: Sailing) -> List<Batch> {
  var crates = List<Batch>()
  for at, crate in crates_booked(sailing) {
    if not sailing.left_behind.has(at + 1) { crates.push(crate) }
  }

  crates
}

// The units in these crates, each of which is given by its material.
pub fn cargo(town: Town, crates: [Text], arrives: Int) -> List<Unit> {
  crates.flat_map(material => List.filled(town.packings[material].units, Unit {
    material,
    arrives,
    owner: none,
  }))
}

// How many more stages each project finishes, if its crew starts each one as soon as it can.
pub fn build(town: Town, units: [Unit]) -> List<Size> {
  List.filled_by(town.projects.size, at => end_days(town, at, units).size)
}

// The day on which each of a project's stages ends, started or not, up to the first that isn't in
// time.
pub fn days_in_time(town: Town, at: Size, units: [Unit]) -> List<Int> {
  season = town.calendar else panic("the model needs a season")
  started: List<Int> = town.projects.value_at(at).started.map(stage => stage.ends)
  days = started + end_days(town, at, units)
  copy days[..days.find_where(day => day > season.freeze_up) else days.size]
}

// The stage that the coordinator has called weathertight, by project.
pub type Roofs = Map<Text, Text>

// Started or not, in order.
pub fn stage_names(project: Project) -> List<Text> {
  project.started.map(stage => "{stage.name}") + project.stages.map(stage => "{stage.name}")
}

// The stage that closes a building in, if it has any.
pub fn roof_of(project: Project, roofs: Roofs) -> Text? {
  roofs.get(project.name) else stage_names(project).last()
}

// The buildings that are closed in, and when.
pub fn closed_in(town: Town, roofs: Roofs) -> Map<Text, Int> {
  units = units_in(town)
  var days = Map<Text, Int>()
  for at, project in town.projects.values() {
    roof = roof_of(project, roofs) else continue
    closing = stage_names(project).find(roof) else panic("{project.name} has no {roof}")
    days[project.name] = days_in_time(town, at, units).get(closing) else continue
  }

  days
}

fn end_days(town: Town, at: Size, units: [Unit]) -> List<Int> {
  var yard = units.filter(unit => unit.owner == at)
  season = town.calendar else panic("the model needs a season")
  project = town.projects.value_at(at)
  var ends = List<Int>(), busy_until: Int = project.started.last()?.ends else 0
  for day in season.today..season.freeze_up {
    stage = project.stages.get(ends.size) else break
    is_supplied = stage.needs.all(
      (material, count) => yard.count(unit => unit.material == material and unit.arrives <= day)
        >= count
    )
    if day < busy_until or not is_supplied or day + stage.days > season.freeze_up { continue }

    for material, count in stage.needs {
      for _ in 0..count {
        used = yard.find_where(unit => unit.material == material and unit.arrives <= day)
        _ = yard.remove(used else panic("it was counted"))
      }
    }

    busy_until = day + stage.days
    ends.push(busy_until)
  }

  ends
}

// Whether a project has all that its stages need of this unit's material, and no later than it,
// among some others.
pub fn can_do_without(town: Town, unit: Unit, others: [Unit]) -> Bool {
  project = town.projects.value_at(unit.owner else return true)
  others.count(
    other => other.owner == unit.owner
      and other.material == unit.material
      and other.arrives <= unit.arrives
  ) >= project.stages.sum(stage => stage.needs.get(unit.material) else 0)
}

// What `build` gives for every way to share out the loose units. The others stay put, unless that
// leaves an unprotected project with more than it needs. Then its latest may go to anyone.
pub fn every_outcome(town: Town, fixed: [Unit], loose: [Unit]) -> Set<List<Size>> {
  var ways: List<List<Size>> = [[]]  // An owner for each unit so far.
  for at, unit in loose {
    for way in replace(edit ways, []) {
      // Swapping the owners of two units that are alike would change nothing.
      lowest = if at > 0 and loose[at - 1] == unit { way[at - 1] } else { 0 }
      for owner in lowest..town.projects.size { ways.push(way + [owner]) }
    }
  }

  var deals =
    ways.map(way => List.filled_by(loose.size, at => Unit { ..loose[at], owner: way[at] }))
  for unit in fixed.sorted_by(each => each.arrives) {
    is_protected = unit.owner is some(at) and town.projects.value_at(at).is_protected
    for deal in replace(edit deals, []) {
      if is_protected or not can_do_without(town, unit, deal) {
        deals.push(deal + [unit])
      } else {
        for owner in 0..town.projects.size { deals.push(deal + [Unit { ..unit, owner }]) }
      }
    }
  }

  Set.of(deals.map(deal => build(town, deal)))
}
