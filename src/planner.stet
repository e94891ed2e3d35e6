// Turns the town into a problem for the search, and carries out the answer. To preview a plan, run
// it on a copy of the town.
import ./balance { Balance, Draw, Pool, Ship }
import ./deadlines { Deadline }
import ./handout
import ./measures { Day, Name, Season }
import ./plans { Plan }
import ./projects { Project }
import ./sailings { Sailing }
import ./schedule
import ./search { Candidate, Certainty, Choice, Score }
import ./supplies { Transfer, has_same_units, has_transferred }
import ./town {
  Town, changes_only_cargo, changes_only_supplies, has_no_surplus, keeps_bookings,
  takes_only_surplus,
}

// Gives spare material to the stages that it completes.
pub fn allot(edit town: Town) -> Certainty {
  claim has_same_units(old town.supplies, town.supplies)
  claim takes_only_surplus(old town, town)
  claim if succeeds { has_no_surplus(town) }

  town.release_surplus()
  plan = Survey(town, []).decide()
  handout.give_spare(edit town, plan.deadlines(town))
  plan.certainty
}

// Books the crates that, along with what's spare, complete the most useful stages.
pub fn load(edit town: Town, names: [Name], effort: Int = search.default_effort) -> Certainty {
  claim changes_only_cargo(old town, town, names)
  claim keeps_bookings(old town, town)
  claim takes_only_surplus(old town, town)
  claim if succeeds { has_no_surplus(town) }

  town.release_surplus()
  (plan, at_least) = decide_load(town, names, effort)
  plan.carry_out(edit town, names)
  if at_least is some(priority) and priority_closed_in(town, possible_stages(town)) < priority {
    panic("ships together close in as much as one at a time")
  }

  plan.certainty
}

// With several ships, this also returns the priority that they'd close in one at a time.
fn decide_load(town: Town, names: [Name], effort: Int) -> (Plan, Int?) {
  survey = Survey(town, [], effort)
  sailings = town.earliest_first(names)
  if sailings.size == 1 { return (survey.decide(sailings), none) }

  // A search that's cut short could do worse than one ship at a time, unless it starts from there.
  apart = one_at_a_time(town, sailings, effort)
  (survey.decide(sailings, apart), priority_closed_in(town, apart.stages))
}

fn one_at_a_time(town: Town, sailings: [Sailing], effort: Int) -> Plan {
  var draft = copy town, crates = List.filled(town.packings.size, List<Int>())
  for sailing in sailings {
    plan = Survey(draft, [], effort).decide([sailing])
    plan.carry_out(edit draft, [sailing.name])
    for pool, edit each in crates { each += plan.crates[pool] }
  }

  Plan { stages: possible_stages(draft), crates, certainty: :unsure }
}

// Of the buildings that would be closed in by so many more stages of each project.
fn priority_closed_in(town: Town, stages: [Size]) -> Int {
  var priority = 0
  for at, count in stages {
    project = town.projects.value_at(at)
    if 0 < project.stages_to_close_in() <= count { priority += project.priority }
  }

  priority
}

fn possible_stages(town: Town) -> List<Size> {
  season = town.season()
  town.projects.map((_, project) => schedule.start_days(project, town.supplies, season).size)
}

pub data Proposal { transfers: List<Transfer>, certainty: Certainty }

// Shares out again whatever is spare or belongs to an unprotected project.
pub fn recover(edit town: Town) -> Proposal {
  claim changes_only_supplies(old town, town)
  claim if succeeds {
    has_transferred(old town.supplies, result.transfers, town.supplies)
  }

  unprotected = town.projects.values().filter(project => not project.is_protected)
  lenders: List<Name> =
    unprotected.sorted_by(project => project.rank()).map(project => project.name)
  plan = Survey(town, lenders).decide()
  transfers = handout.meet(edit town, plan.deadlines(town), lenders)
  Proposal { transfers, certainty: plan.certainty }
}

// The town as the search sees it. Pools are in the order of the town's materials. What a lender
// holds goes into the pools, and it draws on them for all that it needs. Any other project that's
// given material in time may then have too much coming later, which goes in unless it's protected.
type Survey { town: read Town, lenders: Set<Name>, season: Season, waves: List<Day>, effort: Int }

fn Survey.new(town: Town, lenders: [Name], effort: Int = search.default_effort) -> Survey {
  season = town.season()
  var waves: List<Day> = town.sailings.map((_, sailing) => sailing.arrives)
  waves.push(season.today)
  waves.sort()
  waves.dedup()
  Survey { town, lenders: Set.of(lenders), season, waves, effort }
}

// `sailings` are those to load, earliest first. The search starts from the precedent, if that
// works with what's in the pools.
fn Survey.decide(self, sailings: [Sailing] = [], precedent: Plan? = none) -> Plan {
  pools = @town.packings.map((material, packing) => Pool {
    packing,
    by_wave: @waves.map(day => @available(material, day)),
  })

  ships = sailings.map(sailing => {
    room = sailing.room(@town.packings)
    Ship { wave: @wave_of(sailing.arrives), kg: room.kg, liters: room.liters }
  })

  balance = Balance(pools, ships)
  candidates = @town.projects.map((_, project) => @candidate(project, balance))
  var start: List<Size>? = none
  if precedent is some(Plan { stages, crates, .. }) {
    if after_picks(balance, candidates, stages).needed_among(crates) is not none { start = stages }
  }

  outcome = search.choose(candidates, balance, @effort, start)
  crates = after_picks(balance, candidates, outcome.picks).stowage(precedent?.crates)
    else panic("the search only picks what fits")
  Plan { stages: outcome.picks, crates, certainty: outcome.certainty }
}

fn after_picks(take balance: Balance, candidates: [Candidate], picks: [Size]) -> Balance {
  for at, pick in picks { balance.draw(candidates[at].choices[pick].draws) }
  balance
}

fn Survey.available(self, material: Name, day: Day) -> Int {
  var units = @town.supplies.spare(material, day)
  for lender in @lenders { units += @town.supplies.held(lender, material, day) }
  units
}

fn Survey.pool_of(self, material: Name) -> Size {
  @town.packings.position(material) else panic("every material has a crate size")
}

fn Survey.wave_of(self, day: Day) -> Size {
  @waves.find_last_where(start => start <= day) else panic("nothing is due before today")
}

fn Survey.candidate(self, project: Project, balance: Balance) -> Candidate {
  var draws = List<List<Draw>>()
  for count in 0..=project.stages.size {
    draws.push(@draws_for(deadlines.for_stages(project, count, @season) else break))
  }

  current = schedule.start_days(project, @town.supplies, @season).size
  closing = project.stages_to_close_in()
  can_close = closing > 0 and draws.get(closing) is some(needed) and balance.has_time_for(needed)
  cargo = @cargo_of(project)
  choices = List.filled_by(draws.size, count => {
    score = Score {
      closed_in: if can_close and count >= closing { project.priority } else { 0 },
      kept: min(count, current) * project.priority,
      toward_closing: if can_close { min(count, closing) * project.priority } else { 0 },
      stages: count * project.priority,
    }

    Choice { score, draws: surplus_after(cargo, draws[count]) + draws[count] }
  })

  Candidate { choices, least: if @lenders.has(project.name) { 0 } else { current }, current }
}

// What one project needs from the pools, beyond what it keeps.
fn Survey.draws_for(self, due: [Deadline]) -> List<Draw> {
  var draws = List<Draw>(), drawn = Map<Name, Int>()
  for deadline in due {
    held = if @lenders.has(deadline.project) {
      0
    } else {
      @town.supplies.held(deadline.project, deadline.material, deadline.day)
    }

    edit earlier = drawn.get_or_insert(deadline.material, 0)
    units = deadline.units - held - earlier
    if units <= 0 { continue }
    earlier += units
    draws.push(Draw { pool: @pool_of(deadline.material), wave: @wave_of(deadline.day), units })
  }

  draws
}

// A project's cargo of one material, as draws that give it back, and how much more of that material
// its stages need.
data Cargo { returns: List<Draw>, lacking: Int }

// By pool, for the materials of which it could be left with too much.
fn Survey.cargo_of(self, project: Project) -> Map<Size, Cargo> {
  var cargo = Map<Size, Cargo>()
  if project.is_protected or @lenders.has(project.name) { return cargo }
  for material, lots in @town.supplies.lots {
    returns = lots.filter_map(lot => {
      :ship(_, arrives) = lot.source else return none
      units = try lot.shares.get(project.name)
      Draw { pool: @pool_of(material), wave: @wave_of(arrives), units: -units }
    })

    pool = returns.first()?.pool else continue
    held = lots.sum(lot => lot.share(project.name))
    cargo[pool] = Cargo { returns, lacking: schedule.needed(project.stages, material) - held }
  }

  cargo
}

// What `handout.give_spare` would take back, latest first, once a project has been given these
// draws. It's never more than has been drawn by then, so a larger choice never leaves the others
// more.
fn surplus_after(cargo: Map<Size, Cargo>, draws: [Draw]) -> List<Draw> {
  var given = Map<Size, Int>()
  for draw in draws {
    if cargo.has(draw.pool) { given.get_or_insert(draw.pool, 0) += draw.units }
  }

  var returns = List<Draw>()
  for pool, units in given {
    var surplus = units - cargo[pool].lacking
    for whole in reverse cargo[pool].returns {
      if surplus <= 0 { break }
      returns.push(Draw { ..whole, units: max(whole.units, -surplus) })
      surplus += whole.units
    }
  }

  returns
}
