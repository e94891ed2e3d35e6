// Turns the town into a problem for the search, and the search's answer into a plan.
import ./balance { Balance, Demand, Pool, Portion, Ship }
import ./deadlines { Deadline }
import ./measures { Day, Name, Season }
import ./plans { Plan }
import ./projects { Project }
import ./sailings { Sailing }
import ./schedule
import ./search { Candidate, Choice, Score }
import ./surplus { Forecast }
import ./town { Town }

// The town as the search sees it. Pools are in the order of the town's materials. What a lender
// holds goes into the pools, and it draws on them for all that it needs. Any other project draws
// only what it lacks, and gives back the surplus that this leaves it with.
pub type Survey { town: read Town, season: Season, waves: List<Day>, lenders: Set<Name> = Set() }

// For a load or an allotment, in which every project keeps what it holds and needs.
pub fn Survey.without_lenders(town: Town) -> Survey {
  season = town.season()
  var waves: List<Day> = town.sailings.map((_, sailing) => sailing.arrives)
  waves.push(season.today)
  waves.sort()
  waves.dedup()
  Survey { town, season, waves }
}

// For a proposal, which may share out again all that the lenders hold.
pub fn Survey.with_lenders(town: Town, lenders: [Name]) -> Survey {
  Survey { ..Survey.without_lenders(town), lenders: Set.of(lenders) }
}

// `sailings` are those to load, earliest first. The search starts from the precedent, if that
// works with what's in the pools.
pub fn Survey.choose_plan(
  self,
  sailings: [Sailing] = [],
  effort: Int = search.default_effort,
  precedent: Plan? = none,
) -> Plan {
  pools = @town.packings.map((material, packing) => Pool {
    packing,
    by_wave: @waves.map(day => @available(material, day)),
  })

  ships = sailings.map(sailing => {
    room = sailing.room(@town.packings)
    Ship { wave: @wave_of(sailing.arrives), kg: room.kg, liters: room.liters }
  })

  balance = Balance(pools, ships)
  candidates = @town.projects.map((_, project) => @candidate(project, balance))
  var start: List<Size>? = none
  if precedent is some(Plan { stages, crates, .. }) {
    if after_picks(balance, candidates, stages).needed_among(crates) is not none { start = stages }
  }

  outcome = search.choose(candidates, balance, effort, start)
  crates = after_picks(balance, candidates, outcome.picks).stowage(precedent?.crates)
    else panic("the search only picks what fits")
  Plan { stages: outcome.picks, crates, certainty: outcome.certainty }
}

fn after_picks(take balance: Balance, candidates: [Candidate], picks: [Size]) -> Balance {
  for at, pick in picks { balance.draw(candidates[at].choices[pick].demand) }
  balance
}

fn Survey.available(self, material: Name, day: Day) -> Int {
  var units = @town.supplies.spare(material, day)
  for lender in @lenders { units += @town.supplies.held(lender, material, day) }
  units
}

fn Survey.pool_of(self, material: Name) -> Size {
  @town.packings.position(material) else panic("every material has a crate size")
}

fn Survey.wave_of(self, day: Day) -> Size {
  @waves.find_last_where(start => start <= day) else panic("nothing is due before today")
}

fn Survey.candidate(self, project: Project, balance: Balance) -> Candidate {
  var takes = List<List<Portion>>()  // For each number of stages that there's time for.
  for count in 0..=project.stages.size {
    takes.push(
      @portions_for(project.name, deadlines.for_stages(project, count, @season) else break)
    )
  }

  current = schedule.start_days(project, @town.supplies, @season).size
  closing = project.stages_to_close_in()
  can_close =
    closing > 0 and takes.get(closing) is some(needed) and balance.has_time_for(Demand(needed))
  forecast = @forecast(project)
  choices = List.filled_by(takes.size, count => {
    score = Score {
      closed_in: if can_close and count >= closing { project.priority } else { 0 },
      kept: min(count, current) * project.priority,
      toward_closing: if can_close { min(count, closing) * project.priority } else { 0 },
      stages: count * project.priority,
    }

    gives_back = forecast?.surplus_after(takes[count]) else []
    Choice { score, demand: Demand(takes[count], gives_back) }
  })

  Candidate { choices, least: if @lenders.has(project.name) { 0 } else { current }, current }
}

// What one project needs from the pools, beyond what it keeps.
fn Survey.portions_for(self, project: Name, due: [Deadline]) -> List<Portion> {
  is_lender = @lenders.has(project)
  var portions = List<Portion>(), drawn = Map<Name, Int>()
  for deadline in due {
    held = if is_lender {
      0
    } else {
      @town.supplies.held(project, deadline.material, deadline.day)
    }

    edit earlier = drawn.get_or_insert(deadline.material, 0)
    units = deadline.units - held - earlier
    if units <= 0 { continue }
    earlier += units
    portions.push(Portion {
      pool: @pool_of(deadline.material),
      wave: @wave_of(deadline.day),
      units,
    })
  }

  portions
}

// A lender has nothing to give back, since all that it holds is in the pools already.
fn Survey.forecast(self, project: Project) -> Forecast? {
  if @lenders.has(project.name) { return none }
  Forecast(project, @town.supplies, material => @pool_of(material), day => @wave_of(day))
}
