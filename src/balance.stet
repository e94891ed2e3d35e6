// The search's running account of supply and demand, and of the crates that would cover the gap.
//
// Time is cut into waves. A wave begins today or when a ship arrives, so nothing turns up in the
// middle of one.
import ./measures { Packing }
import ./sailings { Bulk }
import ./stowage { CrateCounts, Stower }

// How much work one attempt to stow the crates may take, at most.
const max_stowing_effort = 2_000_000

// A material, and how much of it the search may hand out, counting all that has come by each wave.
pub data Pool { packing: Packing, by_wave: List<Int> }

// Some units of one pool, and the wave by which they're needed or with which they come. `pool` is a
// position.
pub data Portion { pool: Size, wave: Size, units: Size }

// One change to the balance. It's negative if it gives units back.
pub data Draw { pool: Size, wave: Size, units: Int }

// What a choice takes from the pools, and what it gives back to them.
pub type Demand { pub readonly draws: List<Draw> }

// What's given back goes first. `try_exchange` stops once the ships are overfilled, which is right
// only if no later draw can make room.
pub fn Demand.new(takes: [Portion], gives_back: [Portion] = []) -> Demand {
  var draws = gives_back.map(each => Draw { pool: each.pool, wave: each.wave, units: -each.units })
  draws.reserve(takes.size)
  for each in takes {
    draws.push(Draw { pool: each.pool, wave: each.wave, units: each.units })
  }

  Demand { draws }
}

// A ship that's being loaded, and the room that it has left.
pub data Ship { wave: Size, kg: Int, liters: Int }

// The demand on one pool. `is_late` means that some is due before the first ship is.
data Account {
  pool: Pool,
  drawn: List<Int>,  // In each wave alone.
  is_late: Bool = false,
  is_settled: Bool = true,
}

pub type Balance {
  ships: List<Ship>,  // Earliest first.
  accounts: List<Account>,
  unsettled: List<Size> = [],  // The accounts that an exchange has changed so far.
  stower: Stower,
  due: CrateCounts,   // The fewest crates that must be on each ship or an earlier one.
  loads: List<Bulk>,  // What all those crates take, for each ship.
  late_pools: Int = 0,
  stowing_effort: Int = max_stowing_effort,
  stowing_steps: Int = 0,
  pub readonly has_given_up: Bool = false,  // Whether `fits` has refused crates that might fit.
}

pub fn Balance.new(pools: [Pool], take ships: List<Ship>) -> Balance {
  rooms = ships.map(ship => Bulk { kg: ship.kg, liters: ship.liters })
  Balance {
    accounts: pools.map(pool => Account { pool, drawn: List.filled(pool.by_wave.size, 0) }),
    stower: Stower(pools.map(pool => pool.packing), rooms),
    due: List.filled(pools.size, List.filled(ships.size, 0)),
    loads: List.filled(ships.size, Bulk {}),
    ships,
  }
}

pub fn Balance.draw(edit self, demand: Demand) { @redraw([], demand.draws) }

pub fn Balance.exchange(edit self, put_back: Demand, demand: Demand) {
  @redraw(put_back.draws, demand.draws)
}

// Makes an exchange if everything fits after it.
//
// The search spends most of its time here, with ships that are nearly full. So this skips the draws
// that the two demands begin with, and stops as soon as the others have overfilled the ships.
pub fn Balance.try_exchange(edit self, put_back: Demand, demand: Demand) -> Bool {
  (undone, draws) = (put_back.draws[..], demand.draws[..])
  var same = 0
  while same < min(undone.size, draws.size) and undone[same] == draws[same] { same += 1 }
  @redraw(undone[same..], [])

  var made = same
  while made < draws.size and @is_within_totals() {
    next = draws[made..].first_items(made - same + 1)
    @redraw([], next)
    made += next.size
  }

  if @fits() { return true }
  @redraw(draws[same..made], undone[same..])
  false
}

// Puts some draws back, and makes others. Each pool's crates are worked out just once.
fn Balance.redraw(edit self, put_back: [Draw], draws: [Draw]) {
  for draw in put_back { @adjust(draw, -draw.units) }
  for draw in draws { @adjust(draw, draw.units) }
  while @unsettled.pop() is some(pool) { @settle(pool) }
}

// Whether nothing is late, and the crates due by each ship are within the room so far, added up.
fn Balance.is_within_totals(self) -> Bool {
  var room = Bulk {}
  for at, ship in @ships {
    room = Bulk { kg: room.kg + ship.kg, liters: room.liters + ship.liters }
    if not @loads[at].is_within(room) { return false }
  }

  @late_pools == 0
}

// Whether every demand can be met in time. With several ships, it may give up and say no.
fn Balance.fits(edit self) -> Bool {
  if not @is_within_totals() { return false }
  if @ships.size <= 1 { return true }

  // Each attempt leaves the next less to spend, so hard ones can't take all the search's effort.
  (attempt, steps) = @stower.stow(@due, @stowing_effort)
  @stowing_steps += steps
  @stowing_effort -= if attempt is :gave_up { @stowing_effort / 2 } else { steps / 8 }
  if attempt is :gave_up { @has_given_up = true }
  attempt is :stowed(_)
}

// The work of making so many draws, and of all the stowing so far. It's the same on every machine.
pub fn Balance.work(self, draws: Int) -> Int {
  draws * (@accounts.first()?.drawn.size else 0) + @stowing_steps
}

// Whether this demand could be met too, if the ships had no limits.
pub fn Balance.has_time_for(self, demand: Demand) -> Bool {
  var trial = copy self
  trial.draw(demand)
  trial.late_pools == 0
}

// The fewest crates that meet the demand, each on the earliest ship that has room. It finds them
// whenever `fits` would, or if they're among some that are `known` to fit.
pub fn Balance.stowage(self, known: CrateCounts? = none) -> CrateCounts? {
  if @ships.is_empty() { return @due }
  var counts = match @stower.stow(@due, max_stowing_effort).0 {
    :stowed(found) => found
    :impossible | :gave_up => try @needed_among(try known)
  }

  @stower.bring_forward(edit counts)
  counts
}

// Those of these crates that the demand calls for, or none if they don't meet it.
pub fn Balance.needed_among(self, take counts: CrateCounts) -> CrateCounts? {
  if @late_pools > 0 { return none }
  for pool, due in @due {
    var kept = 0
    for ship, edit crates in counts[pool] {
      crates = min(crates, due[due.size - 1] - kept)
      kept += crates
      if kept < due[ship] { return none }
    }
  }

  counts
}

// How much of the ships the crates take, by weight or by space, whichever is more. It goes by the
// earlier ships alone if what's due on those takes more of them.
pub fn Balance.fullness(self) -> F64 {
  var most = 0.0, kg = 0, liters = 0
  for at, ship in @ships {
    (kg, liters) = (kg + ship.kg, liters + ship.liters)
    most = max(most, max(share(@loads[at].kg, kg), share(@loads[at].liters, liters)))
  }

  most
}

fn share(part: Int, whole: Int) -> F64 {
  if part == 0 { 0.0 } else { F64(part) / F64(whole) }
}

fn Balance.adjust(edit self, draw: Draw, units: Int) {
  edit account = @accounts[draw.pool]
  account.drawn[draw.wave] += units
  if replace(edit account.is_settled, false) { @unsettled.push(draw.pool) }
}

// Works out again what the demand on a pool calls for.
fn Balance.settle(edit self, pool: Size) {
  edit account = @accounts[pool]
  var wave = 0, drawn = 0, short = 0
  for ship in 0..@ships.size + 1 {
    // What's short before this ship arrives has to come on an earlier one.
    arrival = @ships.get(ship)?.wave else account.drawn.size
    while wave < arrival {
      drawn += account.drawn[wave]
      short = max(short, drawn - account.pool.by_wave[wave])
      wave += 1
    }

    if ship == 0 {
      was_late = replace(edit account.is_late, short > 0)
      @late_pools += Int(short > 0) - Int(was_late)
    } else {
      crates = short.ceil_div(account.pool.packing.units)
      was = replace(edit @due[pool][ship - 1], crates)
      @loads[ship - 1].add(crates - was, account.pool.packing)
    }
  }

  account.is_settled = true
}
