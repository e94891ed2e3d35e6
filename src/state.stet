// What's saved on disk.
import server/saved_state
import server/store
import ./town { Town }

pub data State { town: Town = Town() }

pub State is store.Tables

pub const database = saved_state.Database<State>.new()

pub State is saved_state.Stored {
  // This runs after every change, and nothing is saved if a rule is broken.
  fn rules(_before: State, after: State, edit tx: saved_state.Tx) {
    tx.guard_rule("cargo is counted only if it's aboard", counts_only_cargo_aboard(after.town))
  }
}

// Each lot at sea is exactly the crates that its sailing carries, and is due when that is.
pub fn counts_only_cargo_aboard(town: Town) -> Bool {
  for material, found in town.supplies.lots {
    for lot in found {
      :ship(name, arrives) = lot.source else continue
      sailing = town.sailings.get(name) else return false
      if arrives != sailing.arrives or lot.units != sailing.units_of(material) { return false }
      if not sailing.manifest.any(batch => batch.material == material) { return false }
    }
  }

  true
}
