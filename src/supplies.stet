// All the material that the town has or expects.
import server/store
import ./lots { Lot, Source }
import ./measures { Name }

// The keys are materials. Each has one lot for each source that brings it.
pub type Supplies { pub readonly lots: Map<Name, List<Lot>> = Map() }

pub Supplies is store.Row

pub fn Supplies.new() -> Supplies { Supplies {} }

pub fn Supplies.lots_of(self, material: Name) -> [Lot] {
  if @lots.get(material) is some(found) { found } else { [] }
}

pub fn Supplies.recount(edit self, material: Name, source: Source, units: Size) {
  @lot_to_edit(material, source).recount(units)
}

// Adds an empty lot if there isn't one.
fn Supplies.lot_to_edit(edit self, material: Name, source: Source) -> edit Lot {
  edit found = @lots.get_or_insert(material, [])
  at = found.find_where(lot => lot.source == source) else found.size
  if at == found.size { found.push(Lot(source)) }
  found[at]
}
