// Opening, delaying and canceling a sailing.
import ./helpers/console { play, send, town_after }
import ./helpers/towns { loaded_village, village }

test "a sailing has a name of its own, a date that's still to come, and a quota" {
  var town = town_after("{village}\nsailing s0 2027-07-01 1 1")
  expect send(edit town, "sailing s0 2027-07-20 1 1") == "error exists: s0 is already open"
  expect send(edit town, "sailing s1 2027-06-30 1 1") == "error past: today is 2027-07-01"
  expect send(edit town, "today 2027-07-02").starts_with("error overdue: s0 is due before then")
  expect send(edit town, "load s1") == "error missing: there's no sailing called s1"

  for number in 1..8 { play(edit town, "sailing s{number} 2027-07-20 1 1") }
  expect send(edit town, "sailing s8 2027-07-20 1 1") == "error full: there's room for 8 sailings"
}

test "a delay warns of the buildings that it leaves open, and can be taken back" {
  var town = loaded_village()
  expect send(edit town, "eta aivik 2027-08-22") == "ok"
  expect send(edit town, "eta aivik 2027-08-23") == "  house can no longer be closed in\nok"
  play(edit town, "eta aivik 2027-09-02")
  expect send(edit town, "status")
    .contains("house: stays open, 0 of 3 stages; frame lacks 100 lumber\n")
  expect send(edit town, "eta aivik 2027-06-30") == "error past: today is 2027-07-01"

  play(edit town, "eta aivik 2027-07-20\neta aivik 2027-07-20")
  expect town.supplies == loaded_village().supplies
}

test "a canceled sailing's cargo no longer counts" {
  var town = loaded_village()
  expect send(edit town, "cancel aivik")
    == "  house can no longer be closed in\n  shed can no longer be closed in\nok"
  expect send(edit town, "sailings") == "ok 0 sailings"
  expect not send(edit town, "materials").contains("aivik")
}
