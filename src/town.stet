// Everything that the coordinator has told the server, and the ways in which it can change. A
// method that fails may leave a town half changed, so callers work on a draft.
import server/store
import ./measures { Name, Packing, Stock }
import ./refusal { Refusal }
import ./supplies { Supplies }

// The town is saved whole, and these quotas keep that quick.
const max_materials = 300

pub type Town {
  pub readonly packings: Map<Name, Packing> = Map(),  // By material.
  pub readonly supplies: Supplies = Supplies(),
}

pub Town is store.Row

pub fn Town.new() -> Town { Town {} }

// ## Materials

pub fn Town.packing(self, material: Name) -> Packing {
  @packings.get(material) else fail Refusal.missing(:material, material)
}

pub fn Town.set_packing(edit self, material: Name, packing: Packing) {
  if not @packings.has(material) and @packings.size >= max_materials {
    fail Refusal.full("materials", max_materials)
  }

  @packings[material] = packing
}

pub fn Town.count_stock(edit self, material: Name, units: Stock) {
  _ = @packing(material)
  @supplies.recount(material, :town, units)
}
