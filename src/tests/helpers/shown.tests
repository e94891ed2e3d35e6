// Holds replies to their word. What a proposal printed is compared with the town after `accept`,
// the lines on a ship's crates with its cargo, and `status` with the model.
import ./console { number, send }
import ./ledger
import ../../measures { date }
import ./model { Roofs, Unit }
import ../../town { Town }

// The command that a reply invites the coordinator to type, if any.
pub fn offer_in(reply: Str) -> Text? { reply.cut_text("if you type: ").1.map(line => "{line}") }

pub fn expect_carried_out(before: Town, proposal: Str, after: Town, roofs: Roofs) {
  lines = proposal.lines().filter(line => line.starts_with("    ")).map(line => line.trim())
  loans = lines.count(line => line.words().get(1) is some("borrows" | "takes"))
  ledger.expect_loans_made(before, lines[..loans], after)

  closed = model.closed_in(after, roofs)
  open = after.projects.filter_map((name, _) => if closed.has(name) { none } else { "{name}" })
  outcome = effects(before, after, roofs)
    + ["can be closed in: {listed(closed.keys())}", "would stay open: {listed(open)}"]
  expect lines[loans..].join("\n") == outcome.join("\n")
  expect proposal.contains("\nok {closed.size} of {after.projects.size} closed in")
  _ = expect_no_needless_delay(before, after)
}

// No lender's work is put off while idle material would serve it, or its borrower, instead. Returns
// how many lenders were delayed.
pub fn expect_no_needless_delay(before: Town, after: Town) -> Int {
  (had, has) = (model.units_in(before), model.units_in(after))
  built = model.build(after, has)
  var delayed = 0
  for lender in 0..after.projects.size {
    (were, are) = (model.days_in_time(before, lender, had), model.days_in_time(after, lender, has))
    if not is_put_off(were, are) { continue }
    delayed += 1

    // It couldn't have kept its days even with all that's idle.
    var yard = copy has
    for at in 0..yard.size {
      if is_idle(after, yard, at) { yard[at].owner = lender }
    }

    expect is_put_off(were, model.days_in_time(after, lender, yard).first_items(are.size))

    // Nor did it lend a unit that it could use, where an idle one would have done as well.
    for at, unit in has {
      borrower = unit.owner else continue
      if not is_gained(unit, had, has) or not is_gained(Unit { ..unit, owner: lender }, has, had) {
        continue
      }

      for other, idle in has {
        if idle.material != unit.material or not is_idle(after, has, other) { continue }
        var swapped = copy has
        (swapped[at].owner, swapped[other].owner) = (lender, borrower)
        expect is_idle(after, swapped, at)
          or model.build(after, swapped)[borrower] < built[borrower]
      }
    }
  }

  delayed
}

fn is_put_off(were: [Int], are: [Int]) -> Bool {
  List.filled_by(min(were.size, are.size), at => are[at] > were[at]).has(true)
}

fn is_gained(unit: Unit, had: [Unit], has: [Unit]) -> Bool {
  has.count(other => other == unit) > had.count(other => other == unit)
}

// Whether a unit is spare, or its owner may lend it and has enough as early for its possible
// stages.
fn is_idle(town: Town, units: [Unit], at: Size) -> Bool {
  owner = units[at].owner else return true
  project = town.projects.value_at(owner)
  stages = project.stages[..model.build(town, units)[owner]]
  as_early =
    units.count(unit => Unit { ..unit, arrives: max(unit.arrives, units[at].arrives) } == units[at])
  not project.is_protected
    and as_early > stages.sum(stage => stage.needs.get(units[at].material) else 0)
}

fn listed(names: [Text]) -> Text {
  if names.is_empty() { "none" } else { names.join(", ") }
}

// What the model says has changed for each project.
fn effects(before: Town, after: Town, roofs: Roofs) -> List<Text> {
  had = model.build(before, model.units_in(before))
  has = model.build(after, model.units_in(after))
  (was, now) = (model.closed_in(before, roofs), model.closed_in(after, roofs))
  var lines = List<Text>()
  for at, project in after.projects.values() {
    name = project.name
    outlook = if now.get(name) is some(day) { "closed in on {date(day)}" } else { "stays open" }
    changed =
      project.stages[min(had[at], has[at])..max(had[at], has[at])].map(stage => "{stage.name}")
    if not changed.is_empty() {
      verb = if has[at] > had[at] { "gains" } else { "loses" }
      lines.push("{name}: {verb} {changed.join(", ")}; {outlook}")
    } else if now.get(name) != was.get(name) {
      lines.push("{name}: now {outlook}")
    }
  }

  lines
}

// Each line has just the units in its crates, and between them they show each unit aboard once.
pub fn expect_cargo_listed(reply: Str, town: Town) {
  var listed = List<(Text, Text, Text)>(), ship = "", next = 1
  for line in reply.lines() {
    if line.words().list() is [name, "arrives", ..] { (ship, next) = (name, 1) }
    ["crate" | "crates", numbers, units, material, ..] = line.words().list() else continue
    sailing = town.sailings[ship]
    crates = model.crates_booked(sailing)
    (first, last) = numbers.trim_suffix(":").cut('-')
    expect number(first) == next
    var aboard = 0
    while next <= number(last else first) {
      if not sailing.left_behind.has(next) { aboard += crates[next - 1].packing.units }
      next += 1
    }

    expect number(units) == aboard
    shares = line.cut('(').1 else continue
    had = listed.size
    for share in shares.cut(')').0.split(',') {
      words = share.words().list()
      listed.grow_by(number(words[0]), (copy ship, "{material}", "{words[words.size - 1]}"))
    }

    expect listed.size - had == aboard
  }

  expect listed.sorted() == ledger.cargo_in(town)
}

pub fn expect_true_status(take town: Town, roofs: Roofs) {
  lines = send(edit town, "status").lines().map(line => "{line}")
  (closed, units) = (model.closed_in(town, roofs), model.units_in(town))
  for at, project in town.projects.values() {
    outlook = if closed.get(project.name) is some(day) {
      "closed in on {date(day)}"
    } else {
      "stays open"
    }

    in_time = model.days_in_time(town, at, units).size
    stages = project.started.size + project.stages.size
    expect lines[at].starts_with("  {project.name}: {outlook}, {in_time} of {stages} stages")
  }

  expect lines[town.projects.size].starts_with("ok {closed.size} of {town.projects.size} closed in")
}
