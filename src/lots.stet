// A lot is all of one material that comes from one place.

import server/store

pub type Source = town

pub type Lot { pub source: Source, pub readonly units: Size = 0 }

pub Lot is store.Row

pub fn Lot.new(source: Source) -> Lot { Lot { source } }

pub fn Lot.recount(edit self, units: Size) { @units = units }
