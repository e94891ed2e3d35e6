// Towns that are small enough for the model to try every choice in them. Their materials are a and
// b.
import random { Rng }
import ../../town { Town }
import ./console { play, send, town_after }
import ./model { Roofs }

pub fn july(day: Int) -> Text { "2027-07-{day.zero_pad(2)}" }

// In all of these towns, the stage that's called roof closes its building in.
pub const named_roofs: Roofs =
  Map.of_pairs([("p0", "roof"), ("p1", "roof"), ("p2", "roof"), ("p3", "roof")])

// Three projects, two materials and a ten-day season. A project's roof closes it in, and its first
// stage may have been started.
pub fn small_town(edit rng: Rng) -> Town {
  var town = town_after("season {july(1)} {july(11)}")
  for material in ["a", "b"] {
    play(edit town, "material {material} {1 + rng.below(2)} {1 + rng.below(2)} {1 + rng.below(2)}")
    play(edit town, "stock {material} {rng.below(2)}")
  }

  for project in ["p0", "p1", "p2"] {
    play(edit town, "project {project} {1 + rng.below(3)}")
    if rng.below(4) == 0 {
      play(edit town, "stage {project} footings {1 + rng.below(3)}")
    }

    for stage in ["frame", "roof", "lining"] {
      if stage != "roof" and rng.below(2) == 0 { continue }
      needs = ["", "a=1", "b=1", "a=2", "b=2", "a=1 b=1"][rng.below(6)]
      play(edit town, "stage {project} {stage} {1 + rng.below(4)} {needs}")
    }

    play(edit town, "weathertight {project} roof")
    _ = send(edit town, "assign {project} {["a", "b"][rng.below(2)]} 1")
    if rng.below(2) == 0 { _ = send(edit town, "start {project}") }
    if rng.below(4) == 0 { play(edit town, "protect {project}") }
  }

  for sailing in ["s0", "s1"] {
    play(
      edit town,
      "sailing {sailing} {july(1 + rng.below(9))} {1 + rng.below(3)} {1 + rng.below(3)}",
    )
  }

  town
}

// A third ship too. One may be loaded already, and then be late, or have crates that were resized.
pub fn town_with_three_ships(edit rng: Rng) -> Town {
  var town = small_town(edit rng)
  play(edit town, "sailing s2 {july(1 + rng.below(9))} {1 + rng.below(3)} {1 + rng.below(3)}")
  if rng.below(2) == 0 { play(edit town, "load s{rng.below(3)}") }
  if rng.below(2) == 0 {
    play(edit town, "eta s{rng.below(3)} {july(1 + rng.below(9))}")
  }

  if rng.below(3) == 0 {
    play(edit town, "material a {1 + rng.below(2)} {1 + rng.below(2)} {1 + rng.below(2)}")
  }

  town
}

pub fn some_ships(edit rng: Rng) -> Str { ["s0 s1", "s2 s1", "s0 s2", "s1 s2 s0"][rng.below(4)] }

// Long jobs had their cargo booked on a ship that then slipped, and short ones came up since.
pub fn town_with_late_cargo(edit rng: Rng) -> Town {
  var town = town_after("season {july(1)} {july(11)}\nmaterial a 1 1 1\nmaterial b 1 1 1")
  for at, project in ["p0", "p1", "p2"] {
    play(edit town, "project {project} {1 + rng.below(3)}")
    for stage in ["roof", "lining"].first_items(1 + rng.below(2)) {
      days = if stage == "roof" { 6 - 2 * at - rng.below(2) } else { 1 }
      play(edit town, "stage {project} {stage} {days} {["a=1", "a=1", "a=2", "b=1"][rng.below(4)]}")
    }

    play(edit town, "weathertight {project} roof")
    if rng.below(6) == 0 { play(edit town, "protect {project}") }
    if at < 2 {
      play(edit town, "sailing late{at} {july(1)} {1 + rng.below(3)} 3\nload late{at}")
      play(edit town, "eta late{at} {july(6 + at + rng.below(3))}")
    }
  }

  play(
    edit town,
    "material a {1 + rng.below(2)} 1 1\nstock a {rng.below(2)}\nstock b {rng.below(2)}",
  )
  for sailing in ["s0", "s1"] {
    play(edit town, "sailing {sailing} {july(1 + rng.below(6))} {1 + rng.below(2)} 3")
  }

  town
}
