// The search by itself, on problems that are made up without a town.
import random { Rng }
import ./balance { Pool, Portion, Ship }
import ./measures { Packing }

// A ship, and one material that comes a kilogram to a crate.
fn empty_ship(kg: Int) -> Balance {
  pool = Pool { packing: Packing { units: 1, kg: 1, liters: 1 }, by_wave: [0] }
  Balance([pool], [Ship { wave: 0, kg, liters: kg }])
}

// A building that's closed in by its last stage. Each weight includes the stages before it.
fn building(priority: Int, weights: [Size]) -> Candidate {
  var choices: List<Choice> = [Choice { score: Score {}, demand: Demand([]) }]
  for at, units in weights {
    closed_in = if at + 1 == weights.size { priority } else { 0 }
    stages = (at + 1) * priority
    score = Score { closed_in, toward_closing: stages, stages }
    choices.push(Choice { score, demand: Demand([Portion { pool: 0, wave: 0, units }]) })
  }

  Candidate { choices, least: 0, current: 0 }
}

test "one closed-in building outweighs any number of stages, which get the room that's left" {
  outcome = choose([building(9, [1, 2, 3, 50]), building(1, [9])], empty_ship(10))
  expect outcome == Outcome { picks: [1, 1], certainty: :best }
}

test "the most promising building is passed over if two others are worth more" {
  outcome = choose([building(7, [6]), building(5, [5]), building(5, [5])], empty_ship(10))
  expect outcome.picks == [0, 1, 1]
}

test "no candidates, and no effort, both leave things as they are" {
  expect choose([], empty_ship(1)) == Outcome { picks: [], certainty: :best }
  expect choose([building(1, [1])], empty_ship(1), effort: 0)
    == Outcome { picks: [0], certainty: :unsure }
}

// The textbook solution of the knapsack problem.
fn most_priority(buildings: [(Int, Size)], kg: Size) -> Int {
  var best = List.filled(kg + 1, 0)
  for (priority, weight) in buildings {
    for room in reverse weight..kg + 1 {
      best[room] = max(best[room], best[room - weight] + priority)
    }
  }

  best[kg]
}

test "a search of 100 buildings that's cut short says so, fits, and is within 2% of the best" {
  var rng = random.new(each(1, 2, 3, 4, 5))
  buildings: List<(Int, Size)> = List.filled_by(100, _ => (1 + rng.below(9), 20 + rng.below(200)))
  candidates = buildings.map(((priority, weight)) => building(priority, [weight / 2, weight]))
  outcome = choose(candidates, empty_ship(4_000), effort: 100_000)
  expect outcome.certainty is :unsure

  chosen = List.filled_by(100, at => candidates[at].choices[outcome.picks[at]])
  expect chosen.sum(choice => choice.demand.draws.sum(draw => draw.units)) <= 4_000
  expect 100 * chosen.sum(choice => choice.score.closed_in) >= 98 * most_priority(buildings, 4_000)
}

// ## With any amount of effort

// A building that has some of its stages already, and may or may not have to keep them.
fn building_under_way(edit rng: Rng) -> Candidate {
  (priority, stages) = (1 + rng.below(3), 1 + rng.below(3))
  (closing, current) = (1 + rng.below(stages), rng.below(stages + 1))
  least = if rng.below(3) == 0 { current } else { 0 }
  var choices = List<Choice>(), units = 0
  for count in 0..=stages {
    if count > least { units += rng.below(4) }
    score = Score {
      closed_in: if count >= closing { priority } else { 0 },
      kept: min(count, current) * priority,
      toward_closing: min(count, closing) * priority,
      stages: count * priority,
    }

    choices.push(Choice { score, demand: Demand([Portion { pool: 0, wave: 0, units }]) })
  }

  Candidate { choices, least, current }
}

data Total { kg: Int, ranks: (Int, Int, Int, Int) }

fn total(candidates: [Candidate], picks: [Size]) -> Total {
  chosen = List.filled_by(picks.size, at => candidates[at].choices[picks[at]])
  ranks = (
    chosen.sum(choice => choice.score.closed_in),
    chosen.sum(choice => choice.score.kept),
    chosen.sum(choice => choice.score.toward_closing),
    chosen.sum(choice => choice.score.stages),
  )
  Total { kg: chosen.sum(choice => choice.demand.draws[0].units), ranks }
}

fn every_way_to_pick(candidates: [Candidate]) -> List<List<Size>> {
  var ways: List<List<Size>> = [[]]
  for candidate in candidates {
    for way in replace(edit ways, []) {
      for pick in candidate.least..candidate.choices.size { ways.push(way + [pick]) }
    }
  }

  ways
}

test "wherever a search is cut short, it fits, makes nothing worse, and claims no more than it knows" {
  var verdicts = Map<Certainty, Int>()
  for seed in 0..100 {
    var rng = random.new(seed)
    candidates = List.filled_by(5, _ => building_under_way(edit rng))
    now = total(candidates, candidates.map(candidate => candidate.current))
    kg = now.kg + 1 + rng.below(4)
    ways = every_way_to_pick(candidates)
    fitting = ways.map(way => total(candidates, way)).filter(way => way.kg <= kg)
    best = fitting.map(way => way.ranks).max() else panic("the current choices fit")

    for effort in 0..300 by 10 {
      outcome = choose(candidates, empty_ship(kg), effort)
      found = total(candidates, outcome.picks)
      expect ways.has(outcome.picks) and found.kg <= kg and found.ranks >= now.ranks
      match outcome.certainty {
        :best => { expect found.ranks == best }
        :most_closed_in => { expect found.ranks.0 == best.0 }
        :unsure => {}
      }

      verdicts.increment(outcome.certainty)
    }
  }

  expect Certainty.all.all(certainty => verdicts[certainty] >= 100)
}

// Whether part of a plan could be left undone, so that a project keeps a stage that it has now, and
// just the same buildings are closed in.
fn has_needless_loss(candidates: [Candidate], picks: [Size], fitting: [List<Size>]) -> Bool {
  fitting.any(way => {
    for at, candidate in candidates {
      (now, planned, other) = (candidate.current, picks[at], way[at])
      if other < min(now, planned) or other > max(now, planned) { return false }
      if candidate.choices[other].score.closed_in != candidate.choices[planned].score.closed_in {
        return false
      }
    }

    total(candidates, way).ranks.1 > total(candidates, picks).ranks.1
  })
}

test "wherever a search is cut short, a stage is given up only if a closing-in needs it" {
  var losses = 0
  for seed in 0..300 {
    var rng = random.new(seed)
    candidates = List.filled_by(5, _ => building_under_way(edit rng))
    kg = total(candidates, candidates.map(candidate => candidate.current)).kg + 1
    fitting = every_way_to_pick(candidates).filter(way => total(candidates, way).kg <= kg)
    for effort in 0..150 by 10 {
      Outcome { picks, certainty } = choose(candidates, empty_ship(kg), effort)
      expect not has_needless_loss(candidates, picks, fitting)
      has_loss = [0, 1, 2, 3, 4].any(at => picks[at] < candidates[at].current)
      if has_loss and certainty is not :best { losses += 1 }
    }
  }

  expect losses >= 100
}

// ## With several ships

// Every crate's weight is even and each ship's limit is odd, so they can't fill both ships.
test "a search that gives up on fitting crates aboard says so, and picks what does fit" {
  pools = List.filled_by(40, at => Pool {
    packing: Packing { units: 1, kg: 102 + 2 * at, liters: 1 },
    by_wave: [0],
  })

  kg = pools.sum(pool => pool.packing.kg) + 1
  ship = Ship { wave: 0, kg, liters: 99 }
  portions = List.filled_by(40, pool => Portion { pool, wave: 0, units: 2 })
  var hall = building(1, [1])
  hall.choices[1].demand = Demand(portions)
  outcome = choose([hall], Balance(pools, [ship, Ship { ..ship, kg: kg - 2 }]))
  expect outcome == Outcome { picks: [0], certainty: :unsure }
}
