// A storekeeper's check on each confirmed command: every unit has to be where NOTES.md puts it.
// Like the model, it reads a town's fields, and calls none of its logic.
import ./console { number }
import ./model
import ../../town { Town }

// One unit. `place` is a sailing or "town", and `owner` is a project or "spare".
data Item { material: Text, place: Text, owner: Text }

Item is Ordered

fn items_in(town: Town) -> List<Item> {
  var items = List<Item>()
  for material, found in town.supplies.lots {
    for lot in found {
      place: Text = if lot.source is :ship(name, _) { name } else { "town" }
      end = items.size + lot.units
      for owner, share in lot.shares { items.grow_by(share, Item { material, place, owner }) }
      items.grow_to(end, Item { material, place, owner: "spare" })
    }
  }

  items.sorted()
}

// The sailing, the material and the owner of each unit at sea, in order.
pub fn cargo_in(town: Town) -> List<(Text, Text, Text)> {
  at_sea = items_in(town).filter(item => item.place != "town")
  at_sea.map(item => (item.place, item.material, item.owner)).sorted()
}

pub fn expect_accounted_for(before: Town, command: Str, after: Town) {
  var items = items_in(before)
  found = items_in(after)
  match command.words().list() {
    ["stock", material, units] => {
      expect_recounted(items, before, material, "town", number(units), found)
      return
    }
    ["left", sailing, crate] => {
      lost = copy model.crates_booked(before.sailings[sailing])[number(crate) - 1]
      aboard = items.count(item => item.material == lost.material and item.place == sailing)
      expect_recounted(items, before, lost.material, sailing, aboard - lost.packing.units, found)
      return
    }
    ["load", ..] => {
      for place, sailing in after.sailings {
        booked = before.sailings[place].manifest
        expect sailing.manifest.first_items(booked.size) == booked
        for batch in sailing.manifest[booked.size..] {
          expect command.words().has(place)
          units = batch.crates * before.packings[batch.material].units
          items.grow_by(units, Item { material: batch.material, place, owner: "spare" })
        }
      }

      expect unowned(items) == unowned(found)
      return
    }
    ["allot"] | ["accept", _] => {
      expect unowned(items) == unowned(found)
      return
    }
    ["assign", owner, material, units] => {
      remove(edit items, Item { material, place: "town", owner: "spare" }, number(units))
      items.grow_by(number(units), Item { material, place: "town", owner })
    }
    ["release", project] | ["drop", project] => {
      for edit item in items {
        if item.owner == project { item.owner = "spare" }
      }
    }
    ["start", owner] => {
      for material, units in before.projects[owner].stages[0].needs {
        remove(edit items, Item { material, place: "town", owner }, units)
      }
    }
    ["land", sailing] => {
      for edit item in items {
        if item.place == sailing { item.place = "town" }
      }
    }
    ["cancel", sailing] => items.retain(item => item.place != sailing)
    else => {}
  }

  expect found == items.sorted()
}

// Exactly these units have changed hands. Each line is worded as in a proposal.
pub fn expect_loans_made(before: Town, loans: [Str], after: Town) {
  var items = items_in(before)
  for loan in loans {
    (lender, borrower, units, material, place) = match loan.words().list() {
      [to, "borrows", units, material, _, place, "from", from] => (from, to, units, material, place)
      [to, "takes", units, material, _, place, "from", "what's", "spare"] =>
        ("spare", to, units, material, place)
      else => panic("{loan} isn't a loan")
    }

    item = Item { material, place: place.trim_suffix(")"), owner: lender }
    remove(edit items, item, number(units))
    items.grow_by(number(units), Item { ..item, owner: borrower })
  }

  expect items_in(after) == items.sorted()
}

fn remove(edit items: List<Item>, item: Item, count: Size) {
  for _ in 0..count {
    _ = items.remove(items.find(item) else panic("there's no {item} left"))
  }
}

fn unowned(items: [Item]) -> List<Item> {
  items.map(item => Item { ..item, owner: "spare" }).sorted()
}

fn standing(item: Item, town: Town) -> (Bool, Int) {
  project = town.projects.get(item.owner) else return (false, 0)
  (project.is_protected, project.priority)
}

// NOTES.md doesn't say which of two equals bears a loss, so this doesn't tell them apart.
fn by_standing(items: [Item], town: Town) -> List<Item> {
  items.map(item => Item { ..item, owner: "{standing(item, town)}" }).sorted()
}

fn arrival(item: Item, town: Town) -> Int { town.sailings.get(item.place)?.arrives else 0 }

// Whether its owner would have too little for all its stages without it, or have to wait longer.
fn is_needed(item: Item, items: [Item], town: Town) -> Bool {
  project = town.projects.get(item.owner) else return false
  as_early = items.count(other => {
    other.owner == item.owner
      and other.material == item.material
      and arrival(other, town) <= arrival(item, town)
  })

  as_early <= project.stages.sum(stage => stage.needs.get(item.material) else 0)
}

// Each unit that's lost is one that nobody needs if there's any, and is from whoever stands lowest.
fn expect_recounted(
  before: [Item],
  town: Town,
  material: Str,
  place: Str,
  units: Size,
  found: [Item],
) {
  spare = Item { material, place, owner: "spare" }
  var items = copy before
  loop {
    lot = items.filter(item => Item { ..item, owner: "spare" } == spare)
    items.grow_by(max(units - lot.size, 0), spare)
    if lot.size <= units { break }
    lost = lot.min_by(item => (is_needed(item, items, town), standing(item, town)))
    remove(edit items, lost else panic("the lot isn't empty"), 1)
  }

  expect by_standing(items, town) == by_standing(found, town)

  // Nobody goes short while anyone, even an equal, keeps a unit there that they don't need.
  if found.all(item => Item { ..item, owner: "spare" } != spare or is_needed(item, found, town)) {
    return
  }

  var kept = copy before
  for item in before.filter(each => each.owner != "spare") {
    if kept.count(other => other == item) <= found.count(other => other == item) { continue }
    expect not is_needed(item, kept, town)
    remove(edit kept, item, 1)
  }
}
