import random { Rng }
import ./console { play, send, town_after }
import ./model { Roofs, Unit }
import ./shown

const two_roofs = """
  season 2027-07-01 2027-10-01
  material screws 500 10 10
  material tin 20 300 400
  project shed 1
  stage shed roof 5 tin=30 screws=100
  project house 2
  stage house roof 5 tin=40 screws=400
  stock tin 50
  """

test "stock that could roof either building goes to one, by priority" {
  var town = town_after("{two_roofs}\nstock screws 500")
  expect send(edit town, "allot") == """
      house: gains roof; closed in on 2027-07-06
    ok 1 of 2 closed in by 2027-10-01
    """
  expect send(edit town, "materials").contains("in town: 40 for house, 10 spare")
}

test "nothing is tied up in a roof that lacks its screws" {
  var town = town_after("{two_roofs}\nstock screws 399")
  expect send(edit town, "allot").starts_with("  shed: gains roof")
  expect send(edit town, "materials").contains("in town: 30 for shed, 20 spare")
}

test "allotting takes back a surplus, unless it's protected, but nothing that a project needs" {
  var town =
    town_after("{two_roofs}\nstock screws 500\nstock tin 70\nassign shed tin 70\nprotect shed")
  expect not send(edit town, "allot").contains("house")

  play(edit town, "unprotect shed")
  expect send(edit town, "allot").starts_with("  house: gains roof")
  expect send(edit town, "materials").contains("in town: 30 for shed, 40 for house\n")
}

// ## Against the model

fn july(day: Int) -> Text { "2027-07-{day.zero_pad(2)}" }

const roofs: Roofs = Map.of_pairs([("p0", "roof"), ("p1", "roof"), ("p2", "roof")])

// Three projects, two materials and a ten-day season. A project's roof closes it in.
fn small_town(edit rng: Rng) -> Town {
  var town = town_after("season {july(1)} {july(11)}")
  for material in ["a", "b"] {
    play(edit town, "material {material} {1 + rng.below(2)} {1 + rng.below(2)} {1 + rng.below(2)}")
    play(edit town, "stock {material} {rng.below(2)}")
  }

  for project in ["p0", "p1", "p2"] {
    play(edit town, "project {project} {1 + rng.below(3)}")
    for stage in ["frame", "roof", "lining"] {
      if stage != "roof" and rng.below(2) == 0 { continue }
      needs = ["", "a=1", "b=1", "a=2", "b=2", "a=1 b=1"][rng.below(6)]
      play(edit town, "stage {project} {stage} {1 + rng.below(4)} {needs}")
    }

    play(edit town, "weathertight {project} roof")
    _ = send(edit town, "assign {project} {["a", "b"][rng.below(2)]} 1")
    if rng.below(4) == 0 { play(edit town, "protect {project}") }
  }

  for sailing in ["s0", "s1"] {
    play(
      edit town,
      "sailing {sailing} {july(1 + rng.below(9))} {1 + rng.below(3)} {1 + rng.below(3)}",
    )
  }

  town
}

// The priority that's closed in, and then that of the stages which were possible and still are.
fn worth(town: Town, before: [Size], built: [Size]) -> (Int, Int) {
  var closed_in = 0, kept = 0
  for at, project in town.projects.values() {
    if project.stages[..built[at]].any(stage => stage.name == "roof") {
      closed_in += project.priority
    }

    kept += min(before[at], built[at]) * project.priority
  }

  (closed_in, kept)
}

// No outcome is worth more, or gives some project a stage at no cost to the others.
fn expect_best(before: Town, after: Town, outcomes: Set<List<Size>>) {
  had = model.build(before, model.units_in(before))
  built = model.build(after, model.units_in(after))
  expect outcomes.has(built)
  for other in outcomes {
    expect worth(before, had, other) <= worth(before, had, built)
    expect other == built or [0, 1, 2].any(at => other[at] < built[at])
  }
}

test "no choice of crates beats the load, in small towns" {
  for seed in 0..400 {
    var rng = random.new(seed), town = small_town(edit rng)
    play(edit town, "load s0")
    town.release_surplus()
    before = copy town
    play(edit town, "load s1")

    units = model.units_in(before)
    (sailing, a, b) = (before.sailing("s1"), before.packing("a"), before.packing("b"))
    var outcomes = Set<List<Size>>()
    for crates_a in 0..=3 {
      for crates_b in 0..=3 {
        if crates_a * a.kg + crates_b * b.kg > sailing.max_kg { continue }
        if crates_a * a.liters + crates_b * b.liters > sailing.max_liters { continue }
        var loose = units.filter(unit => unit.owner is none)
        loose.grow_by(crates_a * a.units, Unit {
          material: "a",
          arrives: sailing.arrives,
          owner: none,
        })

        loose.grow_by(crates_b * b.units, Unit {
          material: "b",
          arrives: sailing.arrives,
          owner: none,
        })

        outcomes.add_all(
          model.every_outcome(before, units.filter(unit => unit.owner is not none), loose)
        )
      }
    }

    expect_best(before, town, outcomes)
  }
}

test "no way of borrowing beats the proposal, in small towns" {
  var loans = 0
  for seed in 0..400 {
    var rng = random.new(seed), town = small_town(edit rng)
    play(edit town, "load s0\nload s1")
    _ = send(edit town, "left s{rng.below(2)} 1")
    _ = send(edit town, "eta s{rng.below(2)} {july(1 + rng.below(9))}")
    before = copy town
    proposal = send(edit town, "recover")
    if proposal.contains("borrows") { loans += 1 }
    if shown.offer_in(proposal) is some(accept) {
      play(edit town, accept)
      shown.expect_carried_out(before, proposal, town, roofs)
    }

    var fixed = List<Unit>(), loose = List<Unit>()
    for unit in model.units_in(before) {
      is_protected = unit.owner is some(at) and before.projects.value_at(at).is_protected
      if is_protected { fixed.push(unit) } else { loose.push(unit) }
    }

    expect_best(before, town, model.every_outcome(before, fixed, loose))
  }

  expect loans >= 40
}
