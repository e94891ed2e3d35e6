// A lot is all of one material that comes from one place. Parts of it are assigned to projects, and
// the rest is spare.
import server/store
import ./measures { Day, Name }

pub type Source = town | ship(sailing: Name, arrives: Day)

// Cargo can be used on the day that it arrives.
pub fn Source.is_here_by(self, day: Int) -> Bool {
  match self {
    :town => true
    :ship(_, arrives) => arrives <= day
  }
}

// What's in town sorts first, and then cargo by its arrival.
pub fn Source.order(self) -> Int {
  if self is :ship(_, arrives) { arrives } else { Int.min_value() }
}

pub type Lot {
  pub readonly source: Source,
  pub readonly units: Size = 0,
  pub readonly shares: Map<Name, Size> = Map(),  // By project.
}
  // No material is counted toward two projects.
  claim @shares.values().sum() <= @units

pub Lot is store.Row

pub fn Lot.new(source: Source) -> Lot { Lot { source } }

pub fn Lot.share(self, project: Name) -> Size { @shares.get(project) else 0 }

pub fn Lot.spare(self) -> Size { @units - @shares.values().sum() }

pub fn Lot.assign(edit self, project: Name, units: Size) {
  require units <= @spare()
  claim @source == old @source and @units == old @units
  claim every name: Name {
    @share(name) == (old self).share(name) + if name == project { units } else { 0 }
  }

  if units > 0 { @shares[project] = @share(project) + units }
}

pub fn Lot.release(edit self, project: Name, units: Size) {
  require units <= @share(project)
  claim @source == old @source and @units == old @units
  claim every name: Name {
    @share(name) == (old self).share(name) - if name == project { units } else { 0 }
  }

  kept = @share(project) - units
  if kept > 0 { @shares[project] = kept } else { _ = @shares.swap_remove(project) }
}

pub fn Lot.use_up(edit self, project: Name, units: Size) {
  require units <= @share(project)

  @release(project, units)
  @units -= units
}

pub fn Lot.add(edit self, units: Size) { @units += units }

pub fn Lot.absorb(edit self, other: Lot) {
  claim @source == old @source and @units == old @units + other.units
  claim every name: Name { @share(name) == (old self).share(name) + other.share(name) }

  @units += other.units
  for project, units in other.shares { @assign(project, units) }
}

// A loss comes out of what's spare, then out of what projects hold beyond their `needs` of this
// lot, and then out of the rest. Each step goes from the lowest rank up.
pub fn Lot.recount(edit self, units: Size, needs: Map<Name, Size>, rank: fn(Name) -> Int) {
  claim @source == old @source and @units == units
  claim every name: Name { @share(name) <= (old self).share(name) }

  // Nobody goes short while anyone keeps more than they need.
  claim (every project, need in needs { @share(project) >= min(need, (old self).share(project)) })
    or every project, need in needs { @share(project) <= need }

  while @shares.values().sum() > units {
    projects = @shares.keys()
    loser = projects.min_by(project => (@share(project) <= needs[project], rank(project)))
      else panic("some project has a share")
    keeps = if @share(loser) > needs[loser] { needs[loser] } else { 0 }
    @release(loser, min(@share(loser) - keeps, @shares.values().sum() - units))
  }

  @units = units
}
