// Only code that sits beside town.stet can write a town's fields. So this spoils towns for
// state.tests, in ways that no command can.

pub const ways_to_spoil = 5

// Makes the cargo that's counted on a sailing differ from the crates aboard, which are of tin.
pub fn spoil_cargo(edit town: Town, sailing: Name, way: Int) {
  source = town.sailings[sailing].source()
  match way {
    0 => _ = town.sailings[sailing].leave_behind(1)
    1 => town.sailings[sailing].arrives += 1
    2 => town.supplies.add("tin", source, 1)
    3 => town.supplies.add("tar", source, 1)
    else => forget_sailings(edit town)
  }
}

// Their cargo is still counted.
pub fn forget_sailings(edit town: Town) { town.sailings.clear() }
