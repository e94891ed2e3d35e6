import random { Rng }
import ./console { play, send, town_after }
import ./measures
import ./model
import ./schedule

fn random_command(edit rng: Rng, town: Town) -> Text {
  (project, sailing) = ("p{rng.below(4)}", "s{rng.below(3)}")
  (material, count) = ("m{rng.below(3)}", 1 + rng.below(5))
  today = town.calendar?.today else panic("the season is set")
  (soon, later) = (measures.date(today + rng.below(3)), measures.date(today + rng.below(14)))
  match rng.below(26) {
    0 => "today {soon}"
    1 => "season {soon} {measures.date(today + 8 + rng.below(12))}"
    2 => "material {material} {count} {1 + rng.below(3)} {1 + rng.below(3)}"
    3 => "stock {material} {rng.below(9)}"
    4 => "project {project} {count}"
    5..=8 =>
      "stage {project} t{rng.below(3)} {1 + rng.below(5)} {material}={count} m{rng.below(3)}=1"
    9 => "weathertight {project} t{rng.below(3)}"
    10 => ["drop {project} t{rng.below(3)}", "drop {project}", "release {project}"][rng.below(3)]
    11 => "assign {project} {material} {count}"
    12 => if rng.below(2) == 0 { "protect {project}" } else { "unprotect {project}" }
    13 => "allot"
    14..=15 => "sailing {sailing} {later} {1 + rng.below(12)} {1 + rng.below(12)}"
    16..=17 => "load {sailing}"
    18..=19 => "left {sailing} {count}"
    20 => "eta {sailing} {later}"
    21 => if rng.below(4) == 0 { "cancel {sailing}" } else { "land {sailing}" }
    22 => if rng.below(4) == 0 { "finish {project} {soon}" } else { "start {project}" }
    23 => "recover"
    else => "accept {town.proposal_number}"
  }
}

test "the rules hold through long runs of random commands" {
  var accepted = 0
  for seed in 0..60 {
    var rng = random.new(seed), town = town_after("season 2027-07-01 2027-07-16")
    for n in 0..3 { play(edit town, "material m{n} 2 1 1\nproject p{n} 1") }
    for _ in 0..250 {
      before = copy town
      command = random_command(edit rng, town)
      if send(edit town, command).starts_with("error") { continue }
      if command.starts_with("accept") { accepted += 1 }
      expect_rules_kept(before, command, town)
    }
  }

  expect accepted >= 20
}

fn expect_rules_kept(before: Town, command: Str, take town: Town) {
  play(edit town, "status\nmaterials\nsailings")
  expect counts_only_cargo_aboard(town)

  // The console calls possible just what a crew could build.
  built = model.build(town, model.units_in(town))
  season = town.season()
  expect built
    == town.projects.map((_, project) => schedule.start_days(project, town.supplies, season).size)

  verb = command.cut(' ').0
  if verb is not "allot" | "load" | "recover" | "accept" { return }

  // Planning costs no project a stage, except that borrowing may if it's unprotected.
  had = model.build(before, model.units_in(before))
  for at, project in town.projects.values() {
    if verb != "accept" or project.is_protected { expect built[at] >= had[at] }
  }

  // Only a ship adds material.
  if verb != "load" { expect all_material(town) == all_material(before) }
}

fn all_material(town: Town) -> List<(Text, Int)> {
  model.units_in(town).map(unit => (unit.material, unit.arrives)).sorted()
}
