// All the material that the town has or expects.
import server/store
import ./lots { Lot, Source }
import ./measures { Day, Name }

// Gives units of one lot to a project. They come from another project, or else are spare.
pub data Transfer { material: Name, source: Source, from: Name? = none, to: Name, units: Size }

// The keys are materials.
pub type Supplies { pub readonly lots: Map<Name, List<Lot>> = Map() }
  // allow(slow-guard): a material has a lot in town, and at most one on each of 8 sailings.
  claim every _, found in @lots { is_in_order(found) }

// There's one lot for each source, earliest first.
spec fn is_in_order(found: [Lot]) -> Bool {
  every later in 0..found.size {
    every earlier in 0..later {
      found[earlier].source != found[later].source
        and found[earlier].source.order() <= found[later].source.order()
    }
  }
}

pub Supplies is store.Row

pub fn Supplies.new() -> Supplies { Supplies {} }

pub fn Supplies.lots_of(self, material: Name) -> [Lot] {
  if @lots.get(material) is some(found) { found } else { [] }
}

pub fn Supplies.lot(self, material: Name, source: Source) -> read Lot? {
  @lots_of(material).first_where(lot => lot.source == source)
}

// How much of a material the project has, without waiting past this day.
pub fn Supplies.held(self, project: Name, material: Name, day: Int) -> Int {
  claim result == @owned(project, material, day)

  @lots_of(material).sum(lot => if lot.source.is_here_by(day) { lot.share(project) } else { 0 })
}

pub fn Supplies.spare(self, material: Name, day: Int) -> Int {
  @lots_of(material).sum(lot => if lot.source.is_here_by(day) { lot.spare() } else { 0 })
}

// The first day, from `earliest` on, when the project has this much of a material.
pub fn Supplies.first_day_holding(
  self,
  project: Name,
  material: Name,
  units: Int,
  earliest: Day,
) -> Day? {
  claim if result is some(first) {
    first >= earliest and @owned(project, material, first) >= units
  }

  claim every other: Int {
    if other >= earliest and @owned(project, material, other) >= units {
      result is some(first) and first <= other
    }
  }

  var day = earliest
  while @held(project, material, day) < units {
    invariant day >= earliest

    day = try @next_arrival(material, day)
  }

  day
}

fn Supplies.next_arrival(self, material: Name, after: Day) -> Day? {
  claim if result is some(first) { first > after }
  claim every lot in @lots_of(material) {
    if lot.source is :ship(_, arrives) and arrives > after {
      result is some(first) and first <= arrives
    }
  }

  var next: Day? = none
  for lot in @lots_of(material) {
    if lot.source is :ship(_, arrives) and arrives > after {
      next = min(arrives, next else arrives)
    }
  }

  next
}

pub fn Supplies.transfer(edit self, transfer: Transfer) {
  claim has_transferred(old self, [transfer], self)
  claim has_same_units(old self, self)
  claim every project: Name {
    transfer.from == project or has_kept(old self, self, project)
  }

  edit found = @lots[transfer.material]
  at = found.find_where(lot => lot.source == transfer.source) else panic("a transfer names a lot")
  if transfer.from is some(lender) { found[at].release(lender, transfer.units) }
  found[at].assign(transfer.to, transfer.units)
}

// Makes a project's share of one material spare, apart from its earliest `units`.
pub fn Supplies.keep_earliest(edit self, project: Name, material: Name, units: Size) {
  claim has_same_units(old self, self)
  claim has_kept_earliest(old self, project, material, units, self)

  if edit @lots.get(material) is some(found) { keep_earliest_in(edit found, project, units) }
}

fn keep_earliest_in(edit found: List<Lot>, project: Name, units: Size) {
  proved require is_in_order(found)
  claim is_in_order(found)
  claim every place: Source { units_in(found, place) == units_in(old found, place) }
  claim every day: Int {
    owned_in(found, project, day) == min(owned_in(old found, project, day), units)
  }

  claim every other: Name {
    other == project or every day: Int {
      owned_in(found, other, day) == owned_in(old found, other, day)
    }
  }

  var to_keep = units
  for at, edit lot in found {
    invariant every i in 0..found.size {
      found[i].source == (old found)[i].source and every other: Name {
        other == project or found[i].share(other) == (old found)[i].share(other)
      }
    }

    invariant every day: Int {
      owned_in(found[..at], project, day) == min(owned_in((old found)[..at], project, day), units)
    }

    // Whenever the latest lot so far has come, so have all those before it.
    invariant every day: Int {
      if at == 0 or (old found)[at - 1].source.is_here_by(day) {
        to_keep == units - owned_in(found[..at], project, day)
      }
    }

    kept = min(to_keep, lot.share(project))
    lot.release(project, lot.share(project) - kept)
    to_keep -= kept
  }
}

// The new units are spare.
pub fn Supplies.add(edit self, material: Name, source: Source, units: Size) {
  claim every project: Name { has_kept(old self, self, project) }
  claim has_given_nothing(old self, self)
  claim every each: Name {
    every place: Source {
      @units(each, place)
        == (old self).units(each, place)
          + if each == material and place == source { units } else { 0 }
    }
  }

  edit found = @lots.get_or_insert(material, [])
  at = make_lot(edit found, source)
  found[at].add(units)
}

// `needs` is how much of the material a project's stages use.
pub fn Supplies.recount(
  edit self,
  material: Name,
  source: Source,
  units: Size,
  needs: fn(Name) -> Size,
  rank: fn(Name) -> Int,
) {
  claim has_given_nothing(old self, self)
  claim every each: Name {
    every place: Source {
      @units(each, place)
        == if each == material and place == source { units } else { (old self).units(each, place) }
    }
  }

  // A project needs of this lot whatever its other lots don't bring as early.
  var needs_here = Map<Name, Size>()
  if @lot(material, source) is some(lot) {
    for project, share in lot.shares {
      elsewhere = @held(project, material, source.order()) - share
      needs_here[project] = max(needs(project) - elsewhere, 0)
    }
  }

  edit found = @lots.get_or_insert(material, [])
  at = make_lot(edit found, source)
  found[at].recount(units, needs_here, rank)
}

pub fn Supplies.use_up(edit self, project: Name, material: Name, units: Size) {
  claim every other: Name { other == project or has_kept(old self, self, other) }
  claim every each: Name {
    every place: Source {
      @units(each, place)
        == (old self).units(each, place)
          - if each == material and place == :town { units } else { 0 }
    }
  }

  edit found = @lots.get_or_insert(material, [])
  at = make_lot(edit found, :town)
  found[at].use_up(project, units)
}

// Moves a source's lots to another, along with the projects' shares of them.
pub fn Supplies.move_all(edit self, from: Source, to: Source) {
  claim if to == :town {
    every project: Name { has_kept(old self, self, project) }
  }

  claim has_moved(old self, from, to, self)

  for _, edit found in @lots { move_lot(edit found, from, to) }
}

fn move_lot(edit found: List<Lot>, from: Source, to: Source) {
  proved require is_in_order(found)
  claim is_in_order(found)
  claim every place: Source {
    units_in(found, place)
      == (if place == from { 0 } else { units_in(old found, place) })
        + if place == to { units_in(old found, from) } else { 0 }
  }

  claim if to == :town {
    every project: Name {
      every day: Int {
        owned_in(found, project, day) >= owned_in(old found, project, day)
      }
    }
  }

  lot = found.remove(found.find_where(each => each.source == from) else return)
  at = make_lot(edit found, to)
  found[at].absorb(lot)
}

pub fn Supplies.remove_all(edit self, source: Source) {
  claim every material: Name {
    every place: Source {
      @units(material, place) == if place == source { 0 } else { (old self).units(material, place) }
    }
  }

  for _, edit found in @lots { found.retain(lot => lot.source != source) }
}

// Returns the position of the source's lot. Adds an empty one if there isn't one.
fn make_lot(edit found: List<Lot>, source: Source) -> Size {
  proved require is_in_order(found)
  claim is_in_order(found) and result < found.size and found[result].source == source
  claim every place: Source { units_in(found, place) == units_in(old found, place) }
  claim every project: Name {
    every day: Int {
      owned_in(found, project, day) == owned_in(old found, project, day)
    }
  }

  if found.find_where(lot => lot.source == source) is some(at) { return at }
  at = found.find_where(lot => lot.source.order() > source.order()) else found.size
  found.insert(at, Lot(source))
  at
}

// ## The terms that claims use, and lemmas about them

// What the claims mean by how much of a material there is in one place, whoever it's for.
pub spec fn Supplies.units(self, material: Name, source: Source) -> Int {
  found = @lots.get(material) else return 0
  units_in(found, source)
}

spec fn units_in(found: [Lot], source: Source) -> Int {
  found.sum(lot => if lot.source == source { lot.units } else { 0 })
}

// Material may have changed hands, but none was gained, lost or moved.
pub spec fn has_same_units(before: Supplies, after: Supplies) -> Bool {
  every material: Name {
    every source: Source {
      after.units(material, source) == before.units(material, source)
    }
  }
}

// What's at `place` once all of a material has gone from one source to another.
pub spec fn Supplies.units_once_moved(
  self,
  material: Name,
  place: Source,
  from: Source,
  to: Source,
) -> Int {
  stays = if place == from { 0 } else { @units(material, place) }
  stays + if place == to { @units(material, from) } else { 0 }
}

pub spec fn has_moved(before: Supplies, from: Source, to: Source, after: Supplies) -> Bool {
  every material: Name {
    every place: Source {
      after.units(material, place) == before.units_once_moved(material, place, from, to)
    }
  }
}

// What the claims mean by having a material: a share that's in town, or on a ship that's in by
// then.
pub spec fn Supplies.owned(self, project: Name, material: Name, day: Int) -> Int {
  found = @lots.get(material) else return 0
  owned_in(found, project, day)
}

spec fn owned_in(found: [Lot], project: Name, day: Int) -> Int {
  found.sum(lot => if lot.source is :ship(_, arrives) and arrives > day {
    0
  } else {
    lot.shares.get(project) else 0
  })
}

// The project has as much of everything as it had before, and has it as early.
pub spec fn has_kept(before: Supplies, after: Supplies, project: Name) -> Bool {
  every material: Name {
    every day: Int {
      after.owned(project, material, day) >= before.owned(project, material, day)
    }
  }
}

// The project has just its earliest `units` of this material, and no other share has changed.
pub spec fn has_kept_earliest(
  before: Supplies,
  project: Name,
  material: Name,
  units: Int,
  after: Supplies,
) -> Bool {
  every name: Name {
    every each: Name {
      every day: Int {
        had = before.owned(name, each, day)
        after.owned(name, each, day)
          == if name == project and each == material { min(had, units) } else { had }
      }
    }
  }
}

// No project has more of anything than it had before, or has it earlier.
pub spec fn has_given_nothing(before: Supplies, after: Supplies) -> Bool {
  every project: Name { has_kept(after, before, project) }
}

// What a transfer adds to all that a project has of a material by this day. It's negative for the
// lender.
spec fn gain(transfer: Transfer, project: Name, material: Name, day: Int) -> Int {
  if transfer.material != material or not transfer.source.is_here_by(day) { return 0 }
  received = if transfer.to == project { transfer.units } else { 0 }
  received - if transfer.from == project { transfer.units } else { 0 }
}

// Just these units have changed hands.
pub spec fn has_transferred(before: Supplies, transfers: [Transfer], after: Supplies) -> Bool {
  every project: Name {
    every material: Name {
      every day: Int {
        after.owned(project, material, day)
          == before.owned(project, material, day)
            + transfers.sum(transfer => gain(transfer, project, material, day))
      }
    }
  }
}

pub proof fn waiting_loses_nothing(supplies: Supplies, project: Name, day: Int, later: Int) {
  require day <= later

  claim every material: Name {
    supplies.owned(project, material, day) <= supplies.owned(project, material, later)
  }
}

// Between them, two projects never count on more than has arrived.
pub proof fn nothing_counts_twice(supplies: Supplies, a: Name, b: Name, material: Name, day: Int) {
  require a != b

  claim supplies.owned(a, material, day) + supplies.owned(b, material, day)
    <= supplies.lots_of(material).sum(lot => if lot.source.is_here_by(day) { lot.units } else { 0 })
}
