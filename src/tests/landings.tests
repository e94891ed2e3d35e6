// Landing a ship, and how the day of the latest landing holds the calendar.
import ./helpers/console { play, send, town_after }
import ./helpers/towns { loaded_village }

test "landing adds the cargo to the stock, with its owners, and brings no work forward" {
  var town = loaded_village()
  play(edit town, "stock screws 5")
  status = send(edit town, "status")
  expect send(edit town, "land aivik") == "ok"
  expect send(edit town, "status") == status
  expect send(edit town, "materials").contains("in town: 500 for house, 200 for shed, 305 spare")
  expect send(edit town, "land aivik") == "error missing: there's no sailing called aivik"
}

test "ships land in order" {
  var town = loaded_village()
  play(edit town, "sailing nanuk 2027-07-21 1 1")
  expect send(edit town, "land nanuk").starts_with("error overdue: aivik")
}

// ## The day of the latest landing

const late_tin = """
  season 2027-07-01 2027-10-01
  material tin 10 1 1
  project a 1
  stage a roof 20 tin=10
  sailing s 2027-09-01 100 100
  load s
  eta s 2027-09-25
  """

test "the calendar can't go back before a landing, which would hide a late ship" {
  var town = town_after("{late_tin}\nland s")
  for line in ["today 2027-07-01", "today 2027-09-24", "season 2027-07-01 2027-10-02"] {
    expect send(edit town, line)
      == "error landed: a ship landed on 2027-09-25, so if it came sooner, type landed DATE first"
  }

  expect send(edit town, "status") == """
      a: stays open, 0 of 1 stages; roof would end after freeze-up
    ok 0 of 1 closed in by 2027-10-01
    """
  play(edit town, "today 2027-09-28\ntoday 2027-09-25")
}

test "landed says that the cargo came sooner, and leaves the calendar alone" {
  var town = town_after(late_tin)
  expect send(edit town, "landed 2027-07-01")
    == "error invalid: expected a landing to correct, but none is on record"

  play(edit town, "land s")
  expect send(edit town, "landed 2027-09-26")
    == "error invalid: expected a date up to 2027-09-25, when a ship landed"
  expect send(edit town, "landed 2027-09-25") == "ok"
  expect send(edit town, "landed 2027-08-25") == "ok"
  expect send(edit town, "status").contains("a: stays open")

  play(edit town, "today 2027-08-25")
  expect send(edit town, "status").contains("a: closed in on 2027-09-14")
  expect send(edit town, "today 2027-08-24")
    .starts_with("error landed: a ship landed on 2027-08-25")
  expect send(edit town, "help").contains("\n  landed DATE ")
}

test "moving the calendar back to a corrected landing warns that the cargo counts sooner" {
  var town = loaded_village()
  play(edit town, "eta aivik 2027-08-25\nland aivik\nlanded 2027-07-01")
  expect send(edit town, "status").contains("house: stays open")
  expect send(edit town, each("season 2027-07-01 2027-10-02", "today 2027-07-01")) == """
      the calendar went back from 2027-08-25, so cargo that has landed counts from 2027-07-01 on
    ok
    """
}
