import ./console { town_after }
import ./state { counts_only_cargo_aboard }

test "the rule on saving refuses cargo that doesn't match its sailing" {
  var town = town_after("""
    season 2027-07-01 2027-10-01
    material tin 20 300 400
    project shed 1
    stage shed roof 2 tin=40
    sailing aivik 2027-07-20 1000 1000
    load aivik
    """)
  expect counts_only_cargo_aboard(town)

  match each(0..3) {
    0 => _ = town.sailings["aivik"].leave_behind(1)
    1 => town.sailings["aivik"].arrives += 1
    else => town.sailings.clear()
  }

  expect not counts_only_cargo_aboard(town)
}
