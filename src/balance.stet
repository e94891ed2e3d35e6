// The search's running account of supply and demand, and of the crates that would cover the gap.
//
// Time is cut into waves. A wave begins today or when a ship arrives, so nothing turns up in the
// middle of one.
import ./measures { Packing }

// A material, and how much of it the search may hand out, counting all that has come by each wave.
pub data Pool { packing: Packing, by_wave: List<Int> }

// A demand that has to be met from this wave or an earlier one. `pool` is a position.
pub data Draw { pool: Size, wave: Size, units: Size }

// The ship that's being loaded, and the room that it has left.
pub data Ship { wave: Size, kg: Int, liters: Int }

// What the demand on one pool calls for. `is_late` means that some is due before the ship is.
data Gap { crates: Int = 0, is_late: Bool = false }

pub type Balance {
  ship: Ship?,
  pools: List<Pool>,  // What's left of each, which is negative where it's overdrawn.
  gaps: List<Gap>,
  late_pools: Int = 0,
  kg: Int = 0,
  liters: Int = 0,
  pub readonly steps: Int = 0,  // A measure of the work done, which is the same on every machine.
}

pub fn Balance.new(take pools: List<Pool>, ship: Ship?) -> Balance {
  Balance { ship, gaps: List.filled(pools.size, Gap {}), pools }
}

pub fn Balance.draw(edit self, draws: [Draw]) {
  for draw in draws { @adjust(draw, -draw.units) }
}

pub fn Balance.put_back(edit self, draws: [Draw]) {
  for draw in draws { @adjust(draw, draw.units) }
}

// Whether every demand can be met in time.
pub fn Balance.fits(self) -> Bool {
  @late_pools == 0 and @kg <= (@ship?.kg else 0) and @liters <= (@ship?.liters else 0)
}

// Whether these demands could be met too, if the ship had no limits.
pub fn Balance.has_time_for(self, draws: [Draw]) -> Bool {
  var trial = copy self
  trial.draw(draws)
  trial.late_pools == 0
}

// The fewest crates that meet the demand on a pool.
pub fn Balance.crates(self, pool: Size) -> Int { @gaps[pool].crates }

// How much of the ship the crates take, by weight or by space, whichever is more.
pub fn Balance.fullness(self) -> F64 {
  ship = @ship else return 0.0
  max(share(@kg, ship.kg), share(@liters, ship.liters))
}

fn share(part: Int, whole: Int) -> F64 {
  if part == 0 { 0.0 } else { F64(part) / F64(whole) }
}

fn Balance.adjust(edit self, draw: Draw, change: Int) {
  edit pool = @pools[draw.pool]
  for wave in draw.wave..pool.by_wave.size { pool.by_wave[wave] += change }

  gap = gap_in(pool, @ship)
  was = replace(edit @gaps[draw.pool], gap)
  @kg += (gap.crates - was.crates) * pool.packing.kg
  @liters += (gap.crates - was.crates) * pool.packing.liters
  if gap.is_late != was.is_late {
    @late_pools += if gap.is_late { 1 } else { -1 }
  }

  @steps += pool.by_wave.size
}

fn gap_in(pool: Pool, ship: Ship?) -> Gap {
  ship_wave = ship?.wave else pool.by_wave.size
  var short = 0
  for wave, left in pool.by_wave {
    if left >= 0 { continue }
    if wave < ship_wave { return Gap { is_late: true } }
    short = max(short, -left)
  }

  Gap { crates: short.ceil_div(pool.packing.units) }
}
