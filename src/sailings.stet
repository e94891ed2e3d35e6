// One voyage of a supply ship, and the crates that are booked on it.
import server/store
import ./lots { Source }
import ./measures { Day, Kilograms, Liters, Name, Packing }
import ./refusal { Refusal }

const max_left_behind = 1_000

// Every crate weighs something, so no ship holds more than this.
pub type Crates = Int where 1 <= it <= measures.max_kg

// A sailing's crates of one material, packed as they were when it was loaded.
pub data Batch { material: Name, packing: Packing, crates: Crates }

pub fn Batch.kg(self) -> Int { @crates * @packing.kg }
pub fn Batch.liters(self) -> Int { @crates * @packing.liters }

pub type Sailing {
  pub readonly name: Name,
  pub arrives: Day,
  pub readonly max_kg: Kilograms,
  pub readonly max_liters: Liters,
  pub readonly manifest: List<Batch> = [],
  pub readonly left_behind: List<Int> = [],  // Crate numbers, in order.
}
  // No sailing exceeds its limits.
  claim @manifest.sum(batch => batch.crates * batch.packing.kg) <= @max_kg
  claim @manifest.sum(batch => batch.crates * batch.packing.liters) <= @max_liters

pub Sailing is store.Row

pub fn Sailing.new(name: Name, arrives: Day, max_kg: Kilograms, max_liters: Liters) -> Sailing {
  Sailing { name, arrives, max_kg, max_liters }
}

pub fn Sailing.source(self) -> Source { :ship(@name, @arrives) }

pub fn Sailing.is_loaded(self) -> Bool { not @manifest.is_empty() }

pub fn Sailing.load(edit self, manifest: List<Batch>) {
  require manifest.sum(batch => batch.crates * batch.packing.kg) <= @max_kg
  require manifest.sum(batch => batch.crates * batch.packing.liters) <= @max_liters

  @manifest = manifest
}

// Crates are numbered from 1, in the manifest's order.
pub fn Sailing.first_crate(self, batch: Size) -> Int {
  1 + @manifest[..batch].sum(each => each.crates)
}

pub fn Sailing.left_behind_in(self, batch: Size) -> List<Int> {
  first = @first_crate(batch)
  @left_behind.filter(crate => first <= crate < first + @manifest[batch].crates)
}

pub fn Sailing.units_aboard(self, batch: Size) -> Size {
  (@manifest[batch].crates - @left_behind_in(batch).size) * @manifest[batch].packing.units
}

// Returns the position of the crate's batch.
pub fn Sailing.leave_behind(edit self, crate: Int) -> Size {
  if @left_behind.has(crate) { fail Refusal.reported(crate) }
  if @left_behind.size >= max_left_behind {
    fail Refusal.full("crates left behind", max_left_behind)
  }

  var first = 1
  for at, batch in @manifest {
    if first <= crate < first + batch.crates {
      @left_behind.push(crate)
      @left_behind.sort()
      return at
    }

    first += batch.crates
  }

  fail Refusal.no_crate(@name, crate)
}
