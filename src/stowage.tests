// Fitting crates aboard by itself, on problems that are made up without a town.
import random { Rng }

fn crate(kg: Int, liters: Int) -> Packing { Packing { units: 1, kg, liters } }

data Problem { packings: List<Packing>, rooms: List<Bulk>, due: CrateCounts }

fn Problem.stower(self) -> Stower { Stower(@packings, @rooms) }

fn Problem.attempt(self, effort: Int) -> Attempt { @stower().stow(@due, effort).0 }

fn Problem.has_room(self, counts: CrateCounts) -> Bool {
  for ship, room in @rooms {
    var kg = 0, liters = 0
    for material, packing in @packings {
      kg += counts[material][ship] * packing.kg
      liters += counts[material][ship] * packing.liters
    }

    if kg > room.kg or liters > room.liters { return false }
  }

  true
}

// Just the crates that are due are aboard, in time and within the limits.
fn Problem.expect_solved(self, counts: CrateCounts) {
  expect @has_room(counts)
  for material, due in @due {
    expect counts[material].all(crates => crates >= 0) and counts[material].sum() == due.last()
    for ship, crates in due { expect counts[material][..ship + 1].sum() >= crates }
  }
}

// Tries every ship for each crate. One is its material and the last ship on which it's in time.
// allow(may-not-terminate): each call has one crate fewer.
fn Problem.has_way(self, crates: [(Size, Size)], edit counts: CrateCounts) -> Bool {
  if not @has_room(counts) { return false }
  (material, last) = crates.first() else return true
  for ship in 0..=last {
    counts[material][ship] += 1
    if @has_way(crates[1..], edit counts) { return true }
    counts[material][ship] -= 1
  }

  false
}

fn small_problem(edit rng: Rng) -> (Problem, Bool) {
  packings = List.filled_by(1 + rng.below(4), _ => crate(1 + rng.below(5), 1 + rng.below(5)))
  rooms = List.filled_by(1 + rng.below(4), _ => Bulk { kg: rng.below(16), liters: rng.below(16) })
  none_yet = List.filled(packings.size, List.filled(rooms.size, 0))
  var due = none_yet, crates = List<(Size, Size)>()
  for _ in 0..rng.below(9) {
    (material, last) = (rng.below(packings.size), min(rng.below(8), rooms.size - 1))
    crates.push((material, last))
    for ship in last..rooms.size { due[material][ship] += 1 }
  }

  problem = Problem { packings, rooms, due }
  var counts = none_yet
  (problem, problem.has_way(crates, edit counts))
}

test "crates are stowed just when some ship for each would do, unless it says that it gave up" {
  var stowed = 0, refused = 0, gave_up = 0
  for seed in 0..4_000 {
    var rng = random.new(seed)
    (problem, has_way) = small_problem(edit rng)
    var was_stowed = false
    for effort in [0, 30, 100, 100_000] {
      match problem.attempt(effort) {
        :stowed(counts) => {
          problem.expect_solved(counts)
          was_stowed = true
        }
        :impossible => expect not has_way
        :gave_up => {
          expect effort < 100_000 and not was_stowed
          gave_up += 1
        }
      }
    }

    if was_stowed { stowed += 1 } else { refused += 1 }
  }

  expect stowed >= 1_000 and refused >= 1_000 and gave_up >= 100
}

test "once crates are brought forward, none would fit on an earlier ship" {
  for seed in 0..2_000 {
    var rng = random.new(seed)
    (problem, _) = small_problem(edit rng)
    :stowed(stowed) = problem.attempt(100_000) else continue
    var counts = stowed
    problem.stower().bring_forward(edit counts)
    problem.expect_solved(counts)
    for material, crates in counts {
      last_used = crates.find_last_where(count => count > 0) else continue
      for earlier in 0..last_used {
        var more = copy counts
        more[material][earlier] += 1
        expect not problem.has_room(more)
      }
    }
  }
}

test "nine crates that each need a ship of their own are known not to fit on eight" {
  problem = Problem {
    packings: List.filled_by(9, at => crate(51 + at, 1)),
    rooms: List.filled(8, Bulk { kg: 100, liters: 100 }),
    due: List.filled(9, [0, 0, 0, 0, 0, 0, 0, 1]),
  }

  expect problem.attempt(1_000_000) is :impossible
}

// Ships of many shapes, each with a load that fits. Each is then given room for `slack` crates
// more.
fn planted_problem(edit rng: Rng, materials: Size, ships: Size, most: Size, slack: Int) -> Problem {
  packings = List.filled_by(materials, _ => crate(1 + rng.below(500), 1 + rng.below(500)))
  var rooms = List.filled(ships, Bulk { kg: 500 * slack, liters: 500 * slack })
  var due = List.filled(materials, List.filled(ships, 0))
  for ship, edit room in rooms {
    for material, packing in packings {
      crates = rng.below(2) * rng.below(most)
      room.add(crates, packing)
      for later in min(ship + rng.below(ships), ships - 1)..ships { due[material][later] += crates }
    }
  }

  Problem { packings, rooms, due }
}

test "a guess alone stows large loads that leave each ship room for one more crate" {
  (materials, ships, most) = (each(2, 7, 300), each(2, 3, 8), each(4, 1_000))
  for seed in 0..10 {
    var rng = random.new(seed)
    problem = planted_problem(edit rng, materials, ships, most, slack: 1)
    :stowed(counts) = problem.attempt(0) else panic("seed {seed} wasn't stowed")
    problem.expect_solved(counts)
  }
}

test "a search stows a few materials to the last kilogram and liter" {
  for seed in 0..100 {
    var rng = random.new(seed)
    problem = planted_problem(edit rng, materials: 3, ships: 3, most: 30, slack: 0)
    :stowed(counts) = problem.attempt(300_000) else panic("seed {seed} wasn't stowed")
    problem.expect_solved(counts)
  }
}
