// One voyage of a supply ship, and the crates that are booked on it.
import server/store
import ./lots { Source }
import ./measures { Day, Kilograms, Liters, Name, Packing }
import ./refusal { Refusal }

const max_left_behind = 1_000

// Every crate weighs something, so no ship holds more than this.
pub type Crates = Int where 1 <= it <= measures.max_kg

// The crates of one material that one load booked, packed as they were then.
pub data Batch { material: Name, packing: Packing, crates: Crates }

pub fn Batch.kg(self) -> Int { @crates * @packing.kg }
pub fn Batch.liters(self) -> Int { @crates * @packing.liters }

// The weight and space that some crates take, or that a ship has for them.
pub data Bulk { kg: Int = 0, liters: Int = 0 }

pub fn Bulk.add(edit self, crates: Int, packing: Packing) {
  @kg += crates * packing.kg
  @liters += crates * packing.liters
}

pub fn Bulk.is_within(self, room: Bulk) -> Bool { @kg <= room.kg and @liters <= room.liters }

// How many whole crates fit in this room.
pub fn Bulk.holds(self, packing: Packing) -> Int { min(@kg / packing.kg, @liters / packing.liters) }

pub type Sailing {
  pub readonly name: Name,
  pub arrives: Day,
  pub readonly max_kg: Kilograms,
  pub readonly max_liters: Liters,
  pub readonly manifest: List<Batch> = [],
  pub readonly left_behind: List<Int> = [],  // Crate numbers, in order.
}
  // No sailing exceeds its limits.
  claim @manifest.sum(batch => batch.crates * batch.packing.kg) <= @max_kg
  claim @manifest.sum(batch => batch.crates * batch.packing.liters) <= @max_liters

pub Sailing is store.Row

pub fn Sailing.new(name: Name, arrives: Day, max_kg: Kilograms, max_liters: Liters) -> Sailing {
  Sailing { name, arrives, max_kg, max_liters }
}

pub fn Sailing.source(self) -> Source { :ship(@name, @arrives) }

pub fn Sailing.is_loaded(self) -> Bool { not @manifest.is_empty() }

// A crate can only be left behind by a ship that has gone.
pub fn Sailing.has_sailed(self) -> Bool { not @left_behind.is_empty() }

pub fn Sailing.limits(self) -> Bulk { Bulk { kg: @max_kg, liters: @max_liters } }

// The booked crates all stay, so the limits can't go below them.
pub fn Sailing.set_limits(edit self, kg: Kilograms, liters: Liters) {
  booked = @bulk_booked()
  if not booked.is_within(Bulk { kg, liters }) {
    fail Refusal.booked(@name, booked.kg, booked.liters)
  }

  @max_kg = kg
  @max_liters = liters
}

pub fn Sailing.can_carry(self, bulk: Bulk) -> Bool { bulk.is_within(@limits()) }

pub fn Sailing.against_limits(self, bulk: Bulk) -> Text {
  "{bulk.kg} of {@max_kg} kg and {bulk.liters} of {@max_liters} L"
}

// What more it can take, and stay within its limits at both the recorded sizes and these.
pub fn Sailing.room(self, packings: Map<Name, Packing>) -> Bulk {
  (booked, present) = (@bulk_booked(), @bulk_at(packings))
  if not @can_carry(present) { return Bulk {} }
  Bulk {
    kg: @max_kg - max(booked.kg, present.kg),
    liters: @max_liters - max(booked.liters, present.liters),
  }
}

// The same voyage, with the same crates under the same numbers, and perhaps more after them.
pub spec fn Sailing.is_topped_up_from(self, was: Sailing) -> Bool {
  @source() == was.source()
    and @max_kg == was.max_kg
    and @max_liters == was.max_liters
    and @left_behind == was.left_behind
    and was.manifest.size <= @manifest.size
    and every at in 0..was.manifest.size { @manifest[at] == was.manifest[at] }
}

// `packings` are the present sizes, at which the ship has to stay within its limits too.
pub fn Sailing.load(edit self, batches: [Batch], packings: Map<Name, Packing>) {
  require (@manifest + batches).sum(batch => batch.crates * batch.packing.kg) <= @max_kg
  require (@manifest + batches).sum(batch => batch.crates * batch.packing.liters) <= @max_liters
  claim @is_topped_up_from(old self)

  if batches.is_empty() { return }
  @manifest.extend(batches)
  if not @can_carry(@bulk_at(packings)) { panic("a load only takes the room that there is") }
}

// Crates are numbered from 1, in the manifest's order.
pub fn Sailing.first_crate(self, batch: Size) -> Int {
  1 + @manifest[..batch].sum(each => each.crates)
}

pub fn Sailing.left_behind_in(self, batch: Size) -> List<Int> {
  if @left_behind.is_empty() { return [] }
  first = @first_crate(batch)
  @left_behind.filter(crate => first <= crate < first + @manifest[batch].crates)
}

fn Sailing.crates_aboard(self, batch: Size) -> Int {
  @manifest[batch].crates - @left_behind_in(batch).size
}

pub fn Sailing.units_aboard(self, batch: Size) -> Size {
  @crates_aboard(batch) * @manifest[batch].packing.units
}

// A ship that was topped up may have several batches of one material.
pub fn Sailing.units_of(self, material: Name) -> Size {
  var units = 0
  for at, batch in @manifest {
    if batch.material == material { units += @units_aboard(at) }
  }

  units
}

pub fn Sailing.carries(self, material: Name) -> Bool { @units_of(material) > 0 }

pub fn Sailing.bulk_booked(self) -> Bulk {
  Bulk { kg: @manifest.sum(batch => batch.kg()), liters: @manifest.sum(batch => batch.liters()) }
}

// What the crates aboard would take at these sizes, in place of those that were booked.
pub fn Sailing.bulk_at(self, packings: Map<Name, Packing>) -> Bulk {
  var bulk = Bulk {}
  for at, batch in @manifest { bulk.add(@crates_aboard(at), packings[batch.material]) }
  bulk
}

// How many fewer units of a material would be aboard if each of its crates were packed like this.
pub fn Sailing.units_lost_at(self, material: Name, packing: Packing) -> Int {
  var lost = 0
  for at, batch in @manifest {
    if batch.material != material or batch.packing == packing { continue }
    lost += @crates_aboard(at) * (batch.packing.units - packing.units)
  }

  lost
}

// Returns the position of the crate's batch.
pub fn Sailing.leave_behind(edit self, crate: Int) -> Size {
  if @left_behind.has(crate) { fail Refusal.reported(crate) }
  if @left_behind.size >= max_left_behind {
    fail Refusal.full("crates left behind", max_left_behind)
  }

  var first = 1
  for at, batch in @manifest {
    if first <= crate < first + batch.crates {
      @left_behind.push(crate)
      @left_behind.sort()
      return at
    }

    first += batch.crates
  }

  fail Refusal.no_crate(@name, crate)
}
