import ./tests/helpers/console { play, send, town_after }
import ./tests/helpers/towns { clinic, loaded_village, village }

test "a sailing has a name of its own, a date that's still to come, and a quota" {
  var town = town_after("{village}\nsailing s0 2027-07-01 1 1")
  expect send(edit town, "sailing s0 2027-07-20 1 1") == "error exists: s0 is already open"
  expect send(edit town, "sailing s1 2027-06-30 1 1") == "error past: today is 2027-07-01"
  expect send(edit town, "today 2027-07-02").starts_with("error overdue: s0 is due before then")
  expect send(edit town, "load s1") == "error missing: there's no sailing called s1"

  for number in 1..8 { play(edit town, "sailing s{number} 2027-07-20 1 1") }
  expect send(edit town, "sailing s8 2027-07-20 1 1") == "error full: there's room for 8 sailings"
}

test "a delay warns of the buildings that it leaves open, and can be taken back" {
  var town = loaded_village()
  expect send(edit town, "eta aivik 2027-08-22") == "ok"
  expect send(edit town, "eta aivik 2027-08-23") == "  house can no longer be closed in\nok"
  play(edit town, "eta aivik 2027-09-02")
  expect send(edit town, "status")
    .contains("house: stays open, 0 of 3 stages; frame lacks 100 lumber\n")
  expect send(edit town, "eta aivik 2027-06-30") == "error past: today is 2027-07-01"

  play(edit town, "eta aivik 2027-07-20\neta aivik 2027-07-20")
  expect town.supplies == loaded_village().supplies
}

test "a canceled sailing's cargo no longer counts" {
  var town = loaded_village()
  expect send(edit town, "cancel aivik")
    == "  house can no longer be closed in\n  shed can no longer be closed in\nok"
  expect send(edit town, "sailings") == "ok 0 sailings"
  expect not send(edit town, "materials").contains("aivik")
}

test "a sailing has room for 1,000 crates left behind" {
  var town = town_after("""
    season 2027-07-01 2027-10-01
    material nails 1 1 1
    project shed 1
    stage shed roof 2 nails=1001
    sailing aivik 2027-07-20 1001 1001
    load aivik
    """)
  for crate in 1..=1_000 { play(edit town, "left aivik {crate}") }
  expect send(edit town, "left aivik 1001")
    == "error full: there's room for 1000 crates left behind"
  expect send(edit town, "materials").contains("on aivik: 1 for shed")
}

// ## Losses

test "a comment hides the rest of a line, even a crate's number" {
  var town = town_after("{clinic}\nsailing s 2027-07-20 200 200\nload s\nleft s 1 #2")
  expect send(edit town, "sailings")
    .contains("crates 1-2: 10 tin (10 for clinic), with 1 left behind\n")
  expect send(edit town, "stock tin 7 # counted") == "ok"
  expect send(edit town, "materials").contains("in town: 7 spare\n")
}
