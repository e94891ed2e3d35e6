// Puts the town into words.
import ./lots { Lot, Source }
import ./measures { Day, Name, Season, date }
import ./oversize { Oversize }
import ./planner { Proposal }
import ./projects { Project, Stage }
import ./reply { Reply }
import ./sailings { Sailing }
import ./schedule
import ./search { Certainty }
import ./supplies { Supplies, Transfer }
import ./town { Town }
import ./warnings

pub fn materials(town: Town) -> Reply {
  var details = List<Text>()
  for material, packing in town.packings {
    details.push("{material}: {packing.units} to a crate of {packing.kg} kg and {packing.liters} L")
    for lot in town.supplies.lots_of(material) {
      if lot.units > 0 {
        details.push("  {describe_source(lot.source)}: {describe_shares(lot, 0, lot.units)}")
      }
    }
  }

  Reply { details, summary: town.packings.size.with_noun("material", "materials") }
}

fn describe_source(source: Source) -> Text {
  match source {
    :town => "in town"
    :ship(sailing, _) => "on {sailing}"
  }
}

// Whose units these are, if the lot is laid out a project at a time, with what's spare at the end.
fn describe_shares(lot: Lot, from: Int, to: Int) -> Text {
  var parts = List<Text>(), start = 0
  for project, share in lot.shares {
    units = min(start + share, to) - max(start, from)
    if units > 0 { parts.push("{units} for {project}") }
    start += share
  }

  spare = to - max(start, from)
  if spare > 0 { parts.push("{spare} spare") }
  parts.join(", ")
}

pub fn sailings(town: Town) -> Reply {
  var details = List<Text>()
  for _, sailing in town.sailings { details += describe_sailing(town, sailing) }
  Reply { details, summary: town.sailings.size.with_noun("sailing", "sailings") }
}

// The batches from `first_added` on are marked as added.
fn describe_sailing(town: Town, sailing: Sailing, first_added: Size? = none) -> List<Text> {
  booked = sailing.against_limits(sailing.bulk_booked())
  var lines: List<Text> = ["{sailing.name} arrives {date(sailing.arrives)} with {booked}"]
  var shown = Map<Name, Int>()  // The units of each material that are on earlier lines.
  for at, batch in sailing.manifest {
    first = sailing.first_crate(at)
    numbers = if batch.crates == 1 {
      "crate {first}"
    } else {
      "crates {first}-{first + batch.crates - 1}"
    }

    lot = town.supplies.lot(batch.material, sailing.source()) else panic("each batch has a lot")
    units = sailing.units_aboard(at)
    edit earlier = shown.get_or_insert(batch.material, 0)
    var line = "  {numbers}: {units} {batch.material}"
    if units > 0 {
      line.add(" ({describe_shares(lot, earlier, earlier + units)})")
    }

    earlier += units
    left = sailing.left_behind_in(at).map(crate => "{crate}")
    if not left.is_empty() { line.add(", with {left.join(" and ")} left behind") }
    if first_added is some(added) and at >= added { line.add(", added") }
    lines.push(line)
  }

  lines + warnings.at_present_sizes(town, sailing, town.packings.keys())
}

pub fn status(town: Town) -> Reply {
  season = town.season()
  var details = List<Text>()
  for name, project in town.projects {
    day = schedule.closed_in_day(project, town.supplies, season)
    starts = schedule.start_days(project, town.supplies, season)
    in_time = project.started.count(stage => stage.ends <= season.freeze_up) + starts.size
    stages = "{in_time} of {project.started.size + project.stages.size} stages"
    var line = "{name}: {describe_closing(day)}, {stages}"
    if project.is_protected { line.add(", protected") }
    if project.stages.get(starts.size) is some(stuck) {
      line.add("; {stuck.name} {obstacle(project, starts, town.supplies, season)}")
    }

    details.push(line)
  }

  Reply { details, summary: tally(town) }
}

fn tally(town: Town) -> Text {
  season = town.season()
  closed_in = town.projects.count(
    (_, project) => schedule.closed_in_day(project, town.supplies, season) is not none
  )
  "{closed_in} of {town.projects.size} closed in by {date(season.freeze_up)}"
}

fn describe_closing(day: Day?) -> Text {
  if day is some(closed) { "closed in on {date(closed)}" } else { "stays open" }
}

pub fn project(town: Town, project: Project) -> Reply {
  var details = List<Text>()
  for stage in project.stages {
    closes = if project.is_closing(stage.name) { ", weathertight" } else { "" }
    needs = stage.needs.map((material, units) => " {material}={units}").join("")
    details.push("{stage.name} ({stage.days.with_noun("day", "days")}{closes}){needs}")
  }

  if town.calendar is some(season) {
    for at, outlook in stage_outlooks(project, town.supplies, season) {
      details[at].add(": {outlook}")
    }
  }

  started: List<Text> = project.started.map(stage => {
    closes = if project.is_closing(stage.name) { " (weathertight)" } else { "" }
    "{stage.name}{closes}: started, ends {date(stage.ends)}"
  })

  Reply { details: started + details, summary: "priority {project.priority}" }
}

fn stage_outlooks(project: Project, supplies: Supplies, season: Season) -> List<Text> {
  starts = schedule.start_days(project, supplies, season)
  var outlooks = List<Text>()
  for at, stage in project.stages {
    outlooks.push(
      if starts.get(at) is some(start) {
        "{date(start)} to {date(start + stage.days)}"
      } else if at == starts.size {
        obstacle(project, starts, supplies, season)
      } else {
        "waits for {project.stages[starts.size].name}"
      }
    )
  }

  outlooks
}

// Why the first stage that has no start day isn't possible.
fn obstacle(project: Project, starts: [Day], supplies: Supplies, season: Season) -> Text {
  at = starts.size
  stage = project.stages[at]
  crew_free = if starts.last() is some(start) {
    start + project.stages[at - 1].days
  } else {
    project.crew_free(season.today)
  }

  last_start = season.freeze_up - stage.days
  if crew_free > last_start { return "would end after freeze-up" }

  var shortages = List<Text>()
  for material, _ in stage.needs {
    held = supplies.held(project.name, material, last_start)
    short = schedule.needed(project.stages[..at + 1], material) - held
    if short <= 0 { continue }
    spare = supplies.spare(material, last_start)
    shortages.push(
      if spare > 0 { "{short} {material} ({spare} spare)" } else { "{short} {material}" }
    )
  }

  "lacks {shortages.join(", ")}"
}

// ## Changes

pub fn plan(before: Town, after: Town, certainty: Certainty) -> Reply {
  Reply { details: effects(before, after) + doubts(certainty), summary: tally(after) }
}

fn doubts(certainty: Certainty) -> List<Text> {
  match certainty {
    :best => []
    :most_closed_in => ["(no plan closes in more, but one might finish more stages)"]
    :unsure => ["(there were too many plans to try, so a better one may exist)"]
  }
}

pub fn load(before: Town, after: Town, names: [Name], certainty: Certainty) -> Reply {
  sailings = after.earliest_first(names)
  var details = List<Text>()
  for sailing in sailings {
    // All of a ship's first load is new, so only what tops it up is marked.
    was = before.sailing(sailing.name)
    first_added = if was.is_loaded() { was.manifest.size } else { none }
    details += describe_sailing(after, sailing, first_added)
  }

  details += effects(before, after) + stages_too_big(after, sailings) + doubts(certainty)
  Reply { details, summary: tally(after) }
}

fn stages_too_big(town: Town, sailings: [Sailing]) -> List<Text> {
  town.projects.filter_map((name, project) => {
    Oversize { stage, ships, bulk } = try oversize.holding_up(town, project, sailings)
    listed_ships = ships.map(ship => "{ship}").join(" and ")
    "{name}: {stage} is too big for {listed_ships}, at {bulk.kg} kg and {bulk.liters} L"
  })
}

// `after` is how the town would be if its proposal were accepted.
pub fn recovery(before: Town, after: Town, proposed: Proposal) -> Reply {
  proved require proposed.transfers == before.on_offer() and before.accepts_to(after)

  reply = plan(before, after, proposed.certainty)
  outcome = reply.details + who_is_closed_in(after)
  if proposed.transfers.is_empty() {
    return Reply { details: ["found no borrowing that helps"] + outcome, summary: reply.summary }
  }

  number = before.proposal_number
  var details: List<Text> = ["proposal {number}:"]
  for line in proposed.transfers.map(transfer => describe_transfer(transfer)) + outcome {
    details.push("  {line}")
  }

  Reply { details, summary: "{reply.summary}, if you type: accept {number}" }
}

fn describe_transfer(transfer: Transfer) -> Text {
  what = "{transfer.units} {transfer.material} ({describe_source(transfer.source)})"
  match transfer.from {
    some(lender) => "{transfer.to} borrows {what} from {lender}"
    none => "{transfer.to} takes {what} from what's spare"
  }
}

fn who_is_closed_in(town: Town) -> List<Text> {
  season = town.season()
  var closed = List<Text>(), open = List<Text>()
  for name, project in town.projects {
    edit list = if schedule.closed_in_day(project, town.supplies, season) is none {
      open
    } else {
      closed
    }

    list.push(name)
  }

  ["can be closed in: {listed(closed)}", "would stay open: {listed(open)}"]
}

fn listed(items: [Text]) -> Text {
  if items.is_empty() { "none" } else { items.join(", ") }
}

// A line for each project that gains or loses a stage, or is closed in on another day.
fn effects(before: Town, after: Town) -> List<Text> {
  season = after.season()
  var lines = List<Text>()
  for name, project in after.projects {
    had = schedule.start_days(project, before.supplies, season).size
    has = schedule.start_days(project, after.supplies, season).size
    day = schedule.closed_in_day(project, after.supplies, season)
    if has > had {
      lines.push("{name}: gains {names_of(project.stages[had..has])}; {describe_closing(day)}")
    } else if has < had {
      lines.push("{name}: loses {names_of(project.stages[has..had])}; {describe_closing(day)}")
    } else if day != schedule.closed_in_day(project, before.supplies, season) {
      lines.push("{name}: now {describe_closing(day)}")
    }
  }

  lines
}

fn names_of(stages: [Stage]) -> Text { stages.map(stage => "{stage.name}").join(", ") }
