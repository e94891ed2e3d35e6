// One voyage of a supply ship, and the crates that are booked on it.
import server/store
import ./lots { Source }
import ./measures { Day, Kilograms, Liters, Name, Packing }

// Every crate weighs something, so no ship holds more than this.
pub type Crates = Int where 1 <= it <= measures.max_kg

// A sailing's crates of one material, packed as they were when it was loaded.
pub data Batch { material: Name, packing: Packing, crates: Crates }

pub fn Batch.kg(self) -> Int { @crates * @packing.kg }
pub fn Batch.liters(self) -> Int { @crates * @packing.liters }

pub type Sailing {
  pub readonly name: Name,
  pub arrives: Day,
  pub readonly max_kg: Kilograms,
  pub readonly max_liters: Liters,
  pub readonly manifest: List<Batch> = [],
}
  // No sailing exceeds its limits.
  claim @manifest.sum(batch => batch.crates * batch.packing.kg) <= @max_kg
  claim @manifest.sum(batch => batch.crates * batch.packing.liters) <= @max_liters

pub Sailing is store.Row

pub fn Sailing.new(name: Name, arrives: Day, max_kg: Kilograms, max_liters: Liters) -> Sailing {
  Sailing { name, arrives, max_kg, max_liters }
}

pub fn Sailing.source(self) -> Source { :ship(@name, @arrives) }

pub fn Sailing.is_loaded(self) -> Bool { not @manifest.is_empty() }

pub fn Sailing.load(edit self, manifest: List<Batch>) {
  require manifest.sum(batch => batch.crates * batch.packing.kg) <= @max_kg
  require manifest.sum(batch => batch.crates * batch.packing.liters) <= @max_liters

  @manifest = manifest
}

// Crates are numbered from 1, in the manifest's order.
pub fn Sailing.first_crate(self, batch: Size) -> Int {
  1 + @manifest[..batch].sum(each => each.crates)
}
