// Puts the town into words.
import ./lots { Lot, Source }
import ./measures { Day, Name, Packing, Season, date }
import ./oversize { Oversize }
import ./planner { Proposal }
import ./projects { Project, Stage }
import ./reply { Reply }
import ./sailings { Bulk, Sailing }
import ./schedule
import ./search { Certainty }
import ./supplies { Supplies, Transfer }
import ./town { Town }

pub fn materials(town: Town) -> Reply {
  var details = List<Text>()
  for material, packing in town.packings {
    details.push("{material}: {packing.units} to a crate of {packing.kg} kg and {packing.liters} L")
    for lot in town.supplies.lots_of(material) {
      if lot.units > 0 {
        details.push("  {describe_source(lot.source)}: {describe_shares(lot, 0, lot.units)}")
      }
    }
  }

  Reply { details, summary: town.packings.size.with_noun("material", "materials") }
}

fn describe_source(source: Source) -> Text {
  match source {
    :town => "in town"
    :ship(sailing, _) => "on {sailing}"
  }
}

// Whose units these are, if the lot is laid out a project at a time, with what's spare at the end.
fn describe_shares(lot: Lot, from: Int, to: Int) -> Text {
  var parts = List<Text>(), start = 0
  for project, share in lot.shares {
    units = min(start + share, to) - max(start, from)
    if units > 0 { parts.push("{units} for {project}") }
    start += share
  }

  spare = to - max(start, from)
  if spare > 0 { parts.push("{spare} spare") }
  parts.join(", ")
}

pub fn sailings(town: Town) -> Reply {
  var details = List<Text>()
  for _, sailing in town.sailings { details += describe_sailing(town, sailing, sailing) }
  Reply { details, summary: town.sailings.size.with_noun("sailing", "sailings") }
}

// What a material's present crate size means for each sailing that carries it.
pub fn resizing(town: Town, material: Name) -> List<Text> {
  var lines = List<Text>()
  for _, sailing in town.sailings {
    if not sailing.carries(material) { continue }
    if overload(town, sailing) is some(warning) { lines.push(warning) }
    if shortfall(sailing, material, town.packing(material)) is some(warning) { lines.push(warning) }
  }

  lines
}

// New limits have room for the crates as they were booked, but perhaps not at their present sizes.
pub fn limits(town: Town, sailing: Sailing) -> Reply {
  warning = overload(town, sailing) else return Reply {}
  Reply { details: [warning] }
}

fn overload(town: Town, sailing: Sailing) -> Text? {
  bulk = sailing.bulk_at(town.packings)
  if sailing.can_carry(bulk) { return none }
  "{sailing.name} would be overloaded at the present crate sizes: {against_limits(bulk, sailing)}"
}

// A warning for each material whose crates aboard would hold less at the present size.
pub fn shortfalls(town: Town, sailing: Sailing) -> List<Text> {
  town.packings.filter_map((material, packing) => shortfall(sailing, material, packing))
}

fn shortfall(sailing: Sailing, material: Name, packing: Packing) -> Text? {
  lost = sailing.units_lost_at(material, packing)
  if lost <= 0 { return none }
  booked = sailing.units_of(material)
  units = "{booked - lost} of {booked} {material}"
  "{sailing.name} would bring less at the present crate sizes: {units}"
}

fn against_limits(bulk: Bulk, sailing: Sailing) -> Text {
  "{bulk.kg} of {sailing.max_kg} kg and {bulk.liters} of {sailing.max_liters} L"
}

// Marks the crates that were added since it `was` as given, unless it had none then.
fn describe_sailing(town: Town, sailing: Sailing, was: Sailing) -> List<Text> {
  booked = against_limits(sailing.bulk_booked(), sailing)
  var lines: List<Text> = ["{sailing.name} arrives {date(sailing.arrives)} with {booked}"]
  var shown = Map<Name, Int>()  // The units of each material that are on earlier lines.
  for at, batch in sailing.manifest {
    first = sailing.first_crate(at)
    numbers = if batch.crates == 1 {
      "crate {first}"
    } else {
      "crates {first}-{first + batch.crates - 1}"
    }

    lot = town.supplies.lot(batch.material, sailing.source()) else panic("each batch has a lot")
    units = sailing.units_aboard(at)
    edit earlier = shown.get_or_insert(batch.material, 0)
    var line = "  {numbers}: {units} {batch.material}"
    if units > 0 {
      line.add(" ({describe_shares(lot, earlier, earlier + units)})")
    }

    earlier += units
    left = sailing.left_behind_in(at).map(crate => "{crate}")
    if not left.is_empty() { line.add(", with {left.join(" and ")} left behind") }
    if was.is_loaded() and at >= was.manifest.size { line.add(", added") }
    lines.push(line)
  }

  if overload(town, sailing) is some(warning) { lines.push(warning) }
  lines + shortfalls(town, sailing)
}

pub fn status(town: Town) -> Reply {
  season = town.season()
  var details = List<Text>()
  for name, project in town.projects {
    day = schedule.closed_in_day(project, town.supplies, season)
    starts = schedule.start_days(project, town.supplies, season)
    in_time = project.started.count(stage => stage.ends <= season.freeze_up) + starts.size
    stages = "{in_time} of {project.started.size + project.stages.size} stages"
    var line = "{name}: {describe_closing(day)}, {stages}"
    if project.is_protected { line.add(", protected") }
    if project.stages.get(starts.size) is some(stuck) {
      line.add("; {stuck.name} {obstacle(project, starts, town.supplies, season)}")
    }

    details.push(line)
  }

  Reply { details, summary: tally(town) }
}

fn tally(town: Town) -> Text {
  season = town.season()
  closed_in = town.projects.count(
    (_, project) => schedule.closed_in_day(project, town.supplies, season) is not none
  )
  "{closed_in} of {town.projects.size} closed in by {date(season.freeze_up)}"
}

fn describe_closing(day: Day?) -> Text {
  if day is some(closed) { "closed in on {date(closed)}" } else { "stays open" }
}

pub fn project(town: Town, project: Project) -> Reply {
  var details = List<Text>()
  for stage in project.stages {
    closes = if project.is_closing(stage.name) { ", weathertight" } else { "" }
    needs = stage.needs.map((material, units) => " {material}={units}").join("")
    details.push("{stage.name} ({stage.days.with_noun("day", "days")}{closes}){needs}")
  }

  if town.calendar is some(season) {
    for at, outlook in stage_outlooks(project, town.supplies, season) {
      details[at].add(": {outlook}")
    }
  }

  started: List<Text> = project.started.map(stage => {
    closes = if project.is_closing(stage.name) { " (weathertight)" } else { "" }
    "{stage.name}{closes}: started, ends {date(stage.ends)}"
  })

  Reply { details: started + details, summary: "priority {project.priority}" }
}

fn stage_outlooks(project: Project, supplies: Supplies, season: Season) -> List<Text> {
  starts = schedule.start_days(project, supplies, season)
  var outlooks = List<Text>()
  for at, stage in project.stages {
    outlooks.push(
      if starts.get(at) is some(start) {
        "{date(start)} to {date(start + stage.days)}"
      } else if at == starts.size {
        obstacle(project, starts, supplies, season)
      } else {
        "waits for {project.stages[starts.size].name}"
      }
    )
  }

  outlooks
}

// Why the first stage that has no start day isn't possible.
fn obstacle(project: Project, starts: [Day], supplies: Supplies, season: Season) -> Text {
  at = starts.size
  stage = project.stages[at]
  crew_free = if starts.last() is some(start) {
    start + project.stages[at - 1].days
  } else {
    project.crew_free(season.today)
  }

  last_start = season.freeze_up - stage.days
  if crew_free > last_start { return "would end after freeze-up" }

  var shortages = List<Text>()
  for material, _ in stage.needs {
    held = supplies.held(project.name, material, last_start)
    short = schedule.needed(project.stages[..at + 1], material) - held
    if short <= 0 { continue }
    spare = supplies.spare(material, last_start)
    shortages.push(
      if spare > 0 { "{short} {material} ({spare} spare)" } else { "{short} {material}" }
    )
  }

  "lacks {shortages.join(", ")}"
}

// ## Changes

pub fn plan(before: Town, after: Town, certainty: Certainty) -> Reply {
  Reply { details: effects(before, after) + doubts(certainty), summary: tally(after) }
}

fn doubts(certainty: Certainty) -> List<Text> {
  match certainty {
    :best => []
    :most_closed_in => ["(no plan closes in more, but one might finish more stages)"]
    :unsure => ["(there were too many plans to try, so a better one may exist)"]
  }
}

pub fn load(before: Town, after: Town, names: [Name], certainty: Certainty) -> Reply {
  sailings = after.earliest_first(names)
  var details = List<Text>()
  for sailing in sailings {
    details += describe_sailing(after, sailing, before.sailing(sailing.name))
  }

  details += effects(before, after) + stages_too_big(after, sailings) + doubts(certainty)
  Reply { details, summary: tally(after) }
}

fn stages_too_big(town: Town, sailings: [Sailing]) -> List<Text> {
  town.projects.filter_map((name, project) => {
    Oversize { stage, ships, bulk } = try oversize.holding_up(town, project, sailings)
    listed_ships = ships.map(ship => "{ship}").join(" and ")
    "{name}: {stage} is too big for {listed_ships}, at {bulk.kg} kg and {bulk.liters} L"
  })
}

// `after` is how the town would be if its proposal were accepted.
pub fn recovery(before: Town, after: Town, proposed: Proposal) -> Reply {
  proved require proposed.transfers == before.on_offer() and before.accepts_to(after)

  reply = plan(before, after, proposed.certainty)
  outcome = reply.details + who_is_closed_in(after)
  if proposed.transfers.is_empty() {
    return Reply { details: ["found no borrowing that helps"] + outcome, summary: reply.summary }
  }

  number = before.proposal_number
  var details: List<Text> = ["proposal {number}:"]
  for line in proposed.transfers.map(transfer => describe_transfer(transfer)) + outcome {
    details.push("  {line}")
  }

  Reply { details, summary: "{reply.summary}, if you type: accept {number}" }
}

fn describe_transfer(transfer: Transfer) -> Text {
  what = "{transfer.units} {transfer.material} ({describe_source(transfer.source)})"
  match transfer.from {
    some(lender) => "{transfer.to} borrows {what} from {lender}"
    none => "{transfer.to} takes {what} from what's spare"
  }
}

fn who_is_closed_in(town: Town) -> List<Text> {
  season = town.season()
  var closed = List<Text>(), open = List<Text>()
  for name, project in town.projects {
    edit list = if schedule.closed_in_day(project, town.supplies, season) is none {
      open
    } else {
      closed
    }

    list.push(name)
  }

  ["can be closed in: {listed(closed)}", "would stay open: {listed(open)}"]
}

fn listed(items: [Text]) -> Text {
  if items.is_empty() { "none" } else { items.join(", ") }
}

// Stock has no date, so all of it counts from the earlier day. That's refused only if a later
// landing is on record.
pub fn rewind(before: Town, after: Town) -> List<Text> {
  was = before.calendar?.today else return []
  now = after.season().today
  if now >= was { return [] }
  ["the calendar went back from {date(was)}, so cargo that has landed counts from {date(now)} on"]
}

// Dropping the last stage leaves another to close the building in, unless one has been named.
pub fn new_closing(before: Project, after: Project) -> List<Text> {
  last = after.last_stage() else return []
  if before.is_closing(last) or not after.is_closing(last) { return [] }
  ["{after.name}: {last} is now its last stage, and so closes it in"]
}

// A warning for each building that was going to be closed in, and now isn't.
pub fn setbacks(before: Town, after: Town) -> List<Text> {
  season = after.calendar else return []
  earlier_season = before.calendar else return []
  var lines = List<Text>()
  for name, project in after.projects {
    was = before.projects.get(name) else continue
    if schedule.closed_in_day(was, before.supplies, earlier_season) is none { continue }
    if schedule.closed_in_day(project, after.supplies, season) is not none { continue }
    lines.push("{name} can no longer be closed in")
  }

  lines
}

// A line for each project that gains or loses a stage, or is closed in on another day.
fn effects(before: Town, after: Town) -> List<Text> {
  season = after.season()
  var lines = List<Text>()
  for name, project in after.projects {
    had = schedule.start_days(project, before.supplies, season).size
    has = schedule.start_days(project, after.supplies, season).size
    day = schedule.closed_in_day(project, after.supplies, season)
    if has > had {
      lines.push("{name}: gains {names_of(project.stages[had..has])}; {describe_closing(day)}")
    } else if has < had {
      lines.push("{name}: loses {names_of(project.stages[has..had])}; {describe_closing(day)}")
    } else if day != schedule.closed_in_day(project, before.supplies, season) {
      lines.push("{name}: now {describe_closing(day)}")
    }
  }

  lines
}

fn names_of(stages: [Stage]) -> Text { stages.map(stage => "{stage.name}").join(", ") }
