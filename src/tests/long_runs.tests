// Long runs of random commands, in which every reply and every change is held to all the rules.
import random
import ../measures
import ../schedule
import ../state { counts_only_cargo_aboard }
import ../town { Town }
import ./helpers/closings
import ./helpers/console { play, random_command, send, town_after }
import ./helpers/history { History }
import ./helpers/ledger
import ./helpers/model { Roofs }
import ./helpers/scales
import ./helpers/shown

test "the rules hold through long runs of random commands" {
  var moves = Map<Text, Int>()  // How often each verb changed the supplies.
  var overloads = 0, shortfalls = 0, top_ups = 0, cuts_refused = 0, cuts_warned_of = 0
  for seed in 0..150 {
    var rng = random.new(seed), town = town_after("season 2027-07-01 2027-07-16")
    var roofs = Roofs(), history = History {}
    var last_reply = ""  // To the last command that was confirmed.
    for n in 0..3 { play(edit town, "material m{n} 2 1 1\nproject p{n} 1") }
    for _ in 0..250 {
      before = copy town
      were_closed = model.closed_in(town, roofs)
      offer = shown.offer_in(last_reply)
      command = if offer is some(line) and rng.below(2) == 0 {
        copy line
      } else {
        random_command(edit rng, town)
      }

      reply = send(edit town, command)
      history.expect_fair_reply(before, command, reply)
      scales.expect_fair_limits(before, command, reply, town)
      closings.expect_fair_drop(before, roofs, command, reply)
      if reply.starts_with("error booked") { cuts_refused += 1 }

      // Just the latest proposal can be accepted, and only until anything else is confirmed.
      if command.starts_with("accept") { expect reply.starts_with("error") == (offer != command) }
      if reply.starts_with("error") { continue }
      if town.supplies != before.supplies { moves.increment(command.cut(' ').0) }
      closings.follow_roofs(edit roofs, before, command, reply, town)
      history.note(before, command)
      history.expect_no_early_work(town)
      expect_rules_kept(before, command, town)
      ledger.expect_accounted_for(before, command, town)
      scales.expect_told_of_crate_sizes(before, command, reply, town)
      if reply.contains("bring less") { shortfalls += 1 }
      if reply.contains("overloaded") { overloads += 1 }
      if reply.contains("overloaded") and command.starts_with("limits") { cuts_warned_of += 1 }
      scales.expect_no_crate_overloads(before, town)
      shown.expect_cargo_listed(send(edit town, "sailings"), town)
      if reply.contains(", added") { top_ups += 1 }
      if command.strip_prefix("load ") is some(names) {
        scales.expect_told_of_big_stages(reply, names.words().list(), town)
        scales.expect_cargo_early(before, names.words().list(), town)
      }

      shown.expect_true_status(town, roofs)
      expect_told_of_earlier_stock(before, reply, town)
      if command.starts_with("accept") {
        shown.expect_carried_out(before, last_reply, town, roofs)
      } else {
        expect_warnings(were_closed, reply, town, roofs)
      }

      last_reply = reply
    }
  }

  for verb in "stock assign allot release drop load left accept eta land cancel start".words() {
    expect moves[verb] >= 30
  }

  expect overloads >= 10 and shortfalls >= 10 and top_ups >= 30
  expect cuts_refused >= 30 and cuts_warned_of >= 5
}

// A reply warns of just those buildings that its command leaves open.
fn expect_warnings(were_closed: Map<Text, Int>, reply: Str, town: Town, roofs: Roofs) {
  closed = model.closed_in(town, roofs)
  for name, _ in town.projects {
    expect reply.contains("{name} can no longer be closed in")
      == (were_closed.has(name) and not closed.has(name))
  }
}

// What's in town counts from today on, whenever it came. So no command may bring that day forward
// without saying so.
fn expect_told_of_earlier_stock(before: Town, reply: Str, town: Town) {
  (was, now) = (before.season().today, town.season().today)
  expect reply.contains("cargo that has landed counts from {measures.date(now)} on") == (now < was)
}

fn expect_rules_kept(before: Town, command: Str, take town: Town) {
  play(edit town, "status\nmaterials\nsailings")
  expect counts_only_cargo_aboard(town)

  // The console calls possible just what a crew could build.
  built = model.build(town, model.units_in(town))
  season = town.season()
  expect built
    == town.projects.map((_, project) => schedule.start_days(project, town.supplies, season).size)

  verb = command.cut(' ').0
  if verb is not "allot" | "load" | "recover" | "accept" { return }

  // Planning costs no project a stage, except that borrowing may if it's unprotected.
  had = model.build(before, model.units_in(before))
  for at, project in town.projects.values() {
    if verb != "accept" or project.is_protected { expect built[at] >= had[at] }
  }

  // Only a ship adds material.
  if verb != "load" { expect all_material(town) == all_material(before) }

  // No search in so small a town is cut short, so it leaves nothing to be gained.
  if verb is "allot" | "load" { expect not send(edit town, "allot").contains("gains") }
}

fn all_material(town: Town) -> List<(Text, Int)> {
  model.units_in(town).map(unit => (unit.material, unit.arrives)).sorted()
}
