import random
import ./balance { Pool, Ship }
import ./measures { Packing }

// A ship, and one material that comes a kilogram to a crate.
fn empty_ship(kg: Int) -> Balance {
  pool = Pool { packing: Packing { units: 1, kg: 1, liters: 1 }, by_wave: [0] }
  Balance([pool], Ship { wave: 0, kg, liters: kg })
}

// A building that's closed in by its last stage. Each weight includes the stages before it.
fn building(priority: Int, weights: [Size]) -> Candidate {
  var choices: List<Choice> = [Choice { score: Score {}, draws: [] }]
  for at, units in weights {
    closed_in = if at + 1 == weights.size { priority } else { 0 }
    stages = (at + 1) * priority
    score = Score { closed_in, toward_closing: stages, stages }
    choices.push(Choice { score, draws: [Draw { pool: 0, wave: 0, units }] })
  }

  Candidate { choices, least: 0, current: 0 }
}

test "one closed-in building outweighs any number of stages, which get the room that's left" {
  outcome = choose([building(9, [1, 2, 3, 50]), building(1, [9])], empty_ship(10))
  expect outcome == Outcome { picks: [1, 1], certainty: :best }
}

test "the most promising building is passed over if two others are worth more" {
  outcome = choose([building(7, [6]), building(5, [5]), building(5, [5])], empty_ship(10))
  expect outcome.picks == [0, 1, 1]
}

test "no candidates, and no effort, both leave things as they are" {
  expect choose([], empty_ship(1)) == Outcome { picks: [], certainty: :best }
  expect choose([building(1, [1])], empty_ship(1), effort: 0)
    == Outcome { picks: [0], certainty: :unsure }
}

// The textbook solution of the knapsack problem.
fn most_priority(buildings: [(Int, Size)], kg: Size) -> Int {
  var best = List.filled(kg + 1, 0)
  for (priority, weight) in buildings {
    for room in reverse weight..kg + 1 {
      best[room] = max(best[room], best[room - weight] + priority)
    }
  }

  best[kg]
}

test "a search of 100 buildings that's cut short says so, fits, and is within 2% of the best" {
  var rng = random.new(each(1, 2, 3, 4, 5))
  buildings: List<(Int, Size)> = List.filled_by(100, _ => (1 + rng.below(9), 20 + rng.below(200)))
  candidates = buildings.map(((priority, weight)) => building(priority, [weight / 2, weight]))
  outcome = choose(candidates, empty_ship(4_000), effort: 100_000)
  expect outcome.certainty is :unsure

  chosen = List.filled_by(100, at => candidates[at].choices[outcome.picks[at]])
  expect chosen.sum(choice => choice.draws.sum(draw => draw.units)) <= 4_000
  expect 100 * chosen.sum(choice => choice.score.closed_in) >= 98 * most_priority(buildings, 4_000)
}
