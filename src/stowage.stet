// Fits whole crates aboard several ships, so that each crate comes in time.
//
// The ships are filled from the last to the first. A crate that's in time on one ship is in time on
// all the earlier ones, so each ship can choose freely among the crates that aren't due before it.
import ./measures { Packing }
import ./sailings { Bulk }

// What guessing costs for each kind of crate, in the steps that effort is measured in.
const guess_steps = 4

// A number of crates for each material, and then for each ship, earliest first.
pub type CrateCounts = List<List<Int>>

// `gave_up` means that the crates might fit.
pub type Attempt = stowed(CrateCounts) | impossible | gave_up

// `packings` are the materials' sizes, and `rooms` are what each ship can still take.
pub type Stower {
  packings: List<Packing>,
  rooms: List<Bulk>,
  by_density: List<Size>,  // The materials, from the least weight in a liter to the most.
}

pub fn Stower.new(take packings: List<Packing>, take rooms: List<Bulk>) -> Stower {
  var by_density: List<Size> = List.filled_by(packings.size, material => material)
  by_density.sort_with(
    (a, b) => packings[a].kg * packings[b].liters < packings[b].kg * packings[a].liters
  )
  Stower { packings, rooms, by_density }
}

// `due` has how many crates must be on each ship or an earlier one. Returns the steps taken too.
// Whatever is stowed with some effort is stowed with more.
pub fn Stower.stow(self, due: CrateCounts, effort: Int) -> (Attempt, Int) {
  last = @rooms.size - 1
  kinds = @by_density
    .filter(material => due[material][last] > 0)
    .map(material => Kind { material, packing: @packings[material], due: due[material] })
  var trial = Trial {
    kinds,
    rooms: @rooms,
    ashore: kinds.map(kind => kind.due[last]),
    aboard: List.filled(@rooms.size, List.filled(kinds.size, 0)),
    effort,
  }

  if not trial.search() {
    return (if trial.has_given_up { :gave_up } else { :impossible }, trial.steps)
  }

  var counts = List.filled(@packings.size, List.filled(@rooms.size, 0))
  for at, kind in kinds {
    for ship, crates in trial.aboard { counts[kind.material][ship] = crates[at] }
  }

  (:stowed(counts), trial.steps)
}

// Moves crates until no ship has room for one that's on a later ship.
pub fn Stower.bring_forward(self, edit counts: CrateCounts) {
  for ship, whole_room in @rooms {
    var room = whole_room
    for material, packing in @packings { room.add(-counts[material][ship], packing) }
    for later in ship + 1..@rooms.size {
      for material, packing in @packings {
        moved = min(counts[material][later], room.holds(packing))
        counts[material][later] -= moved
        counts[material][ship] += moved
        room.add(-moved, packing)
      }
    }
  }
}

// ## One attempt

// A material of which some crates are due.
data Kind { material: Size, packing: Packing, due: [Int] }

type Trial {
  kinds: [Kind],  // By density.
  rooms: [Bulk],
  ashore: List<Int>,        // The crates of each kind that have no ship yet.
  aboard: List<List<Int>>,  // By ship, and then by kind.
  // A ship, and crates that it and earlier ones can't take.
  dead_ends: Set<(Size, List<Int>)> = Set(),
  effort: Int,
  steps: Int = 0,
  has_given_up: Bool = false,
}

// How many of the crates ashore would be in time on this ship.
fn Trial.waiting(self, ship: Size, at: Size) -> Int {
  @ashore[at] - if ship > 0 { @kinds[at].due[ship - 1] } else { 0 }
}

fn Trial.put_aboard(edit self, ship: Size, at: Size, crates: Int) {
  @ashore[at] -= crates
  @aboard[ship][at] += crates
}

fn Trial.put_all_aboard(edit self, ship: Size, crates: [Int]) {
  for at, count in crates { @put_aboard(ship, at, count) }
}

fn Trial.search(edit self) -> Bool {
  if @follow_guesses() { return true }
  for ship in 0..@rooms.size - 1 {
    if @excess(ship, @kinds.map(kind => kind.due[ship])) is none { return false }
  }

  @fill(@rooms.size - 1)
}

// The weight and space that this ship has to take of these crates, since the earlier ones have no
// room for it. Returns none if they plainly don't fit on all of those ships.
fn Trial.excess(edit self, ship: Size, crates: [Int]) -> Bulk? {
  @steps += @kinds.size * (ship + 1)
  var bulk = Bulk {}
  for at, kind in @kinds {
    if crates[at] > @rooms[..ship + 1].sum(room => room.holds(kind.packing)) { return none }
    bulk.add(crates[at], kind.packing)
  }

  excess = Bulk {
    kg: bulk.kg - @rooms[..ship].sum(room => room.kg),
    liters: bulk.liters - @rooms[..ship].sum(room => room.liters),
  }

  if excess.is_within(@rooms[ship]) { excess } else { none }
}

// Puts all that's ashore on this ship and the earlier ones, or else leaves it there.
// allow(may-not-terminate): each call is for an earlier ship, and there are at most 8.
fn Trial.fill(edit self, ship: Size) -> Bool {
  excess = @excess(ship, copy @ashore) else return false
  if ship == 0 {
    @put_all_aboard(ship, copy @ashore)
    return true
  }

  if @dead_ends.has((ship, copy @ashore)) { return false }
  if @choose(ship, @guess(ship), 0, @rooms[ship], excess) { return true }
  @dead_ends.add((ship, @ashore))
  false
}

// Tries every number of each kind from `at` on, in the room that the ship has left, and those
// nearest the guess first. They have to make up `excess`.
// allow(may-not-terminate): each call is for a later kind, and there are at most 300.
fn Trial.choose(edit self, ship: Size, guess: [Int], at: Size, room: Bulk, excess: Bulk) -> Bool {
  @steps += @kinds.size
  if not @could_take(ship, at, room, excess) { return false }

  // Leaving a crate for the earlier ships never helps, if there's room for it here.
  if at == @kinds.size { return @is_full(ship, room) and @fill(ship - 1) }

  packing = @kinds[at].packing
  most = min(@waiting(ship, at), room.holds(packing))
  least = if at + 1 == @kinds.size { most } else { 0 }
  var below = guess[at].clamp(least, most), above = below + 1
  while below >= least or above <= most {
    is_up = above <= most and (below < least or above - guess[at] <= guess[at] - below)
    crates = if is_up { above } else { below }
    if is_up { above += 1 } else { below -= 1 }

    @has_given_up = @steps > @effort
    if @has_given_up { return false }
    var room_left = room, excess_left = excess
    room_left.add(-crates, packing)
    excess_left.add(-crates, packing)
    @put_aboard(ship, at, crates)
    if @choose(ship, guess, at + 1, room_left, excess_left) { return true }
    @put_aboard(ship, at, -crates)
  }

  false
}

fn Trial.is_full(self, ship: Size, room: Bulk) -> Bool {
  for at, kind in @kinds {
    if @waiting(ship, at) > 0 and room.holds(kind.packing) > 0 { return false }
  }

  true
}

// Whether the kinds from `first` on could make up `excess` in this room, even if crates could be
// cut. The densest put the most weight in its space, and the lightest the most space in its weight.
fn Trial.could_take(self, ship: Size, first: Size, room: Bulk, excess: Bulk) -> Bool {
  var most = Bulk {}, left = room
  for at in reverse first..@kinds.size {
    Packing { kg, liters, .. } = @kinds[at].packing
    space = min(@waiting(ship, at) * liters, left.liters)
    most.kg += space * kg / liters
    left.liters -= space
  }

  for at in first..@kinds.size {
    Packing { kg, liters, .. } = @kinds[at].packing
    weight = min(@waiting(ship, at) * kg, left.kg)
    most.liters += weight * liters / kg
    left.kg -= weight
  }

  excess.is_within(most)
}

// ## Guessing

// Fills each ship as guessed, and keeps that if the first can take what's left. This is all that's
// needed unless the fit is very tight, and it's done however little effort is allowed.
fn Trial.follow_guesses(edit self) -> Bool {
  (ashore, aboard) = (copy @ashore, copy @aboard)
  for ship in reverse 1..@rooms.size { @put_all_aboard(ship, @guess(ship)) }
  if @excess(0, copy @ashore) is not none { return @fill(0) }
  (@ashore, @aboard) = (ashore, aboard)
  false
}

// A load that comes near both of a ship's limits, made of the kinds whose density is nearest to
// that of its room. That saves the densest and the lightest, which can be mixed to suit any ship.
fn Trial.guess(edit self, ship: Size) -> List<Int> {
  @steps += guess_steps * @kinds.size
  room = @rooms[ship]
  var hold = Hold {
    kinds: @kinds,
    room,
    waiting: List.filled_by(@kinds.size, at => @waiting(ship, at)),
    taken: List.filled(@kinds.size, 0),
  }

  var dense: Int =
    @kinds.partition_point(kind => kind.packing.kg * room.liters < room.kg * kind.packing.liters)
  var light = dense - 1
  while light >= 0 and dense < @kinds.size {
    if hold.waiting[light] == 0 {
      light -= 1
    } else if hold.waiting[dense] == 0 {
      dense += 1
    } else if not hold.mix(light, dense) {
      break
    }
  }

  for at in dense..@kinds.size { hold.add(at, hold.waiting[at]) }
  for at in reverse 0..light + 1 { hold.add(at, hold.waiting[at]) }
  hold.taken
}

// A ship whose load is being guessed. The lists are by kind.
type Hold { kinds: [Kind], room: Bulk, waiting: List<Int>, taken: List<Int> }

// Takes as many of these crates as are waiting, and fit.
fn Hold.add(edit self, at: Size, wanted: Int) {
  if @waiting[at] == 0 { return }
  crates = min(min(wanted, @waiting[at]), @room.holds(@kinds[at].packing))
  @waiting[at] -= crates
  @taken[at] += crates
  @room.add(-crates, @kinds[at].packing)
}

// Takes two kinds in the proportion that would fill both limits. Returns whether one ran out.
fn Hold.mix(edit self, light: Size, dense: Size) -> Bool {
  (a, b) = (@kinds[light].packing, @kinds[dense].packing)
  spread = b.kg * a.liters - a.kg * b.liters
  lights = ((b.kg * @room.liters - @room.kg * b.liters) / spread).clamp(0, @room.holds(a))
  denses = ((@room.kg * a.liters - a.kg * @room.liters) / spread).clamp(0, @room.holds(b))
  (light_left, dense_left) = (@waiting[light], @waiting[dense])
  @add(light, if denses > dense_left { lights * dense_left / denses } else { lights })
  @add(dense, if lights > light_left { denses * light_left / lights } else { denses })
  @waiting[light] == 0 or @waiting[dense] == 0
}
