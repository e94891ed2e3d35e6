// Turns the town into a problem for the search, and the search's answer into a plan.
import ./balance { Balance, Draw, Pool, Ship }
import ./deadlines { Deadline }
import ./measures { Day, Name, Season }
import ./plans { Plan }
import ./projects { Project }
import ./sailings { Sailing }
import ./schedule
import ./search { Candidate, Choice, Score }
import ./town { Town }

// The town as the search sees it. Pools are in the order of the town's materials. What a lender
// holds goes into the pools, and it draws on them for all that it needs. Any other project that's
// given material in time may then have too much coming later, which goes in unless it's protected.
pub type Survey { town: read Town, season: Season, waves: List<Day>, lenders: Set<Name> = Set() }

// For a load or an allotment, in which every project keeps what it holds and needs.
pub fn Survey.without_lenders(town: Town) -> Survey {
  season = town.season()
  var waves: List<Day> = town.sailings.map((_, sailing) => sailing.arrives)
  waves.push(season.today)
  waves.sort()
  waves.dedup()
  Survey { town, season, waves }
}

// For a proposal, which may share out again all that the lenders hold.
pub fn Survey.with_lenders(town: Town, lenders: [Name]) -> Survey {
  Survey { ..Survey.without_lenders(town), lenders: Set.of(lenders) }
}

// `sailings` are those to load, earliest first. The search starts from the precedent, if that
// works with what's in the pools.
pub fn Survey.choose_plan(
  self,
  sailings: [Sailing] = [],
  effort: Int = search.default_effort,
  precedent: Plan? = none,
) -> Plan {
  pools = @town.packings.map((material, packing) => Pool {
    packing,
    by_wave: @waves.map(day => @available(material, day)),
  })

  ships = sailings.map(sailing => {
    room = sailing.room(@town.packings)
    Ship { wave: @wave_of(sailing.arrives), kg: room.kg, liters: room.liters }
  })

  balance = Balance(pools, ships)
  candidates = @town.projects.map((_, project) => @candidate(project, balance))
  var start: List<Size>? = none
  if precedent is some(Plan { stages, crates, .. }) {
    if after_picks(balance, candidates, stages).needed_among(crates) is not none { start = stages }
  }

  outcome = search.choose(candidates, balance, effort, start)
  crates = after_picks(balance, candidates, outcome.picks).stowage(precedent?.crates)
    else panic("the search only picks what fits")
  Plan { stages: outcome.picks, crates, certainty: outcome.certainty }
}

fn after_picks(take balance: Balance, candidates: [Candidate], picks: [Size]) -> Balance {
  for at, pick in picks { balance.draw(candidates[at].choices[pick].draws) }
  balance
}

fn Survey.available(self, material: Name, day: Day) -> Int {
  var units = @town.supplies.spare(material, day)
  for lender in @lenders { units += @town.supplies.held(lender, material, day) }
  units
}

fn Survey.pool_of(self, material: Name) -> Size {
  @town.packings.position(material) else panic("every material has a crate size")
}

fn Survey.wave_of(self, day: Day) -> Size {
  @waves.find_last_where(start => start <= day) else panic("nothing is due before today")
}

fn Survey.candidate(self, project: Project, balance: Balance) -> Candidate {
  var draws = List<List<Draw>>()
  for count in 0..=project.stages.size {
    draws.push(@draws_for(deadlines.for_stages(project, count, @season) else break))
  }

  current = schedule.start_days(project, @town.supplies, @season).size
  closing = project.stages_to_close_in()
  can_close = closing > 0 and draws.get(closing) is some(needed) and balance.has_time_for(needed)
  cargo = @cargo_of(project)
  choices = List.filled_by(draws.size, count => {
    score = Score {
      closed_in: if can_close and count >= closing { project.priority } else { 0 },
      kept: min(count, current) * project.priority,
      toward_closing: if can_close { min(count, closing) * project.priority } else { 0 },
      stages: count * project.priority,
    }

    Choice { score, draws: surplus_after(cargo, draws[count]) + draws[count] }
  })

  Candidate { choices, least: if @lenders.has(project.name) { 0 } else { current }, current }
}

// What one project needs from the pools, beyond what it keeps.
fn Survey.draws_for(self, due: [Deadline]) -> List<Draw> {
  var draws = List<Draw>(), drawn = Map<Name, Int>()
  for deadline in due {
    held = if @lenders.has(deadline.project) {
      0
    } else {
      @town.supplies.held(deadline.project, deadline.material, deadline.day)
    }

    edit earlier = drawn.get_or_insert(deadline.material, 0)
    units = deadline.units - held - earlier
    if units <= 0 { continue }
    earlier += units
    draws.push(Draw { pool: @pool_of(deadline.material), wave: @wave_of(deadline.day), units })
  }

  draws
}

// A project's cargo of one material, as draws that give it back, and how much more of that material
// its stages need.
data Cargo { returns: List<Draw>, lacking: Int }

// By pool, for the materials of which it could be left with too much.
fn Survey.cargo_of(self, project: Project) -> Map<Size, Cargo> {
  var cargo = Map<Size, Cargo>()
  if project.is_protected or @lenders.has(project.name) { return cargo }
  for material, lots in @town.supplies.lots {
    returns = lots.filter_map(lot => {
      :ship(_, arrives) = lot.source else return none
      units = try lot.shares.get(project.name)
      Draw { pool: @pool_of(material), wave: @wave_of(arrives), units: -units }
    })

    pool = returns.first()?.pool else continue
    held = lots.sum(lot => lot.share(project.name))
    cargo[pool] = Cargo { returns, lacking: schedule.needed(project.stages, material) - held }
  }

  cargo
}

// What `surplus.give_and_take_back` would take back, latest first, once a project has been given
// these draws. It's never more than has been drawn by then, so a larger choice never leaves the
// others more.
fn surplus_after(cargo: Map<Size, Cargo>, draws: [Draw]) -> List<Draw> {
  var given = Map<Size, Int>()
  for draw in draws {
    if cargo.has(draw.pool) { given.get_or_insert(draw.pool, 0) += draw.units }
  }

  var returns = List<Draw>()
  for pool, units in given {
    var surplus = units - cargo[pool].lacking
    for whole in reverse cargo[pool].returns {
      if surplus <= 0 { break }
      returns.push(Draw { ..whole, units: max(whole.units, -surplus) })
      surplus += whole.units
    }
  }

  returns
}
