// The warnings with which a command's reply begins.
import ./measures { Name, date }
import ./projects { Project }
import ./protocol { Command }
import ./sailings { Sailing }
import ./schedule
import ./town { Town }

// Which command warns of what, and in what order.
pub fn for_command(command: Command, before: Town, after: Town) -> List<Text> {
  match command {
    :season(_) | :today(_) => rewind(before, after) + setbacks(before, after)
    :material(material, _) => resizing(after, material)
    :limits(sailing, _, _) => overload(after, after.sailing(sailing))
    :land(sailing) =>
      shortfalls(before, before.sailing(sailing), before.packings.keys()) + setbacks(before, after)
    :drop_stage(project, _) =>
      new_closing(before.project(project), after.project(project)) + setbacks(before, after)

    // The replies to these say how the buildings stand, and a load's lists its ships in full.
    :allot | :load(_) | :recover | :accept(_) => []
    else => setbacks(before, after)
  }
}

// ## Buildings and the calendar

// Stock has no date, so all of it counts from the earlier day. That's refused only if a later
// landing is on record.
fn rewind(before: Town, after: Town) -> List<Text> {
  was = before.calendar?.today else return []
  now = after.season().today
  if now >= was { return [] }
  ["the calendar went back from {date(was)}, so cargo that has landed counts from {date(now)} on"]
}

// Dropping the last stage leaves another to close the building in, unless one has been named.
fn new_closing(before: Project, after: Project) -> List<Text> {
  last = after.last_stage() else return []
  if before.is_closing(last) or not after.is_closing(last) { return [] }
  ["{after.name}: {last} is now its last stage, and so closes it in"]
}

// A warning for each building that was going to be closed in, and now isn't.
fn setbacks(before: Town, after: Town) -> List<Text> {
  season = after.calendar else return []
  earlier_season = before.calendar else return []
  var lines = List<Text>()
  for name, project in after.projects {
    was = before.projects.get(name) else continue
    if schedule.closed_in_day(was, before.supplies, earlier_season) is none { continue }
    if schedule.closed_in_day(project, after.supplies, season) is not none { continue }
    lines.push("{name} can no longer be closed in")
  }

  lines
}

// ## Crates whose size has been corrected since they were booked

// What the present sizes mean for a sailing: that it's overloaded, and then that it would bring
// less of any of these materials.
pub fn at_present_sizes(town: Town, sailing: Sailing, materials: [Name]) -> List<Text> {
  overload(town, sailing) + shortfalls(town, sailing, materials)
}

fn resizing(town: Town, material: Name) -> List<Text> {
  var lines = List<Text>()
  for _, sailing in town.sailings {
    if sailing.carries(material) { lines += at_present_sizes(town, sailing, [material]) }
  }

  lines
}

fn overload(town: Town, sailing: Sailing) -> List<Text> {
  bulk = sailing.bulk_at(town.packings)
  if sailing.can_carry(bulk) { return [] }
  ["{sailing.name} would be overloaded at the present crate sizes: {sailing.against_limits(bulk)}"]
}

fn shortfalls(town: Town, sailing: Sailing, materials: [Name]) -> List<Text> {
  materials.filter_map(material => {
    lost = sailing.units_lost_at(material, town.packings[material])
    if lost <= 0 { return none }
    booked = sailing.units_of(material)
    units = "{booked - lost} of {booked} {material}"
    "{sailing.name} would bring less at the present crate sizes: {units}"
  })
}
