// Which stages are possible, and on what days.
import ../town { Town }
import ./helpers/console { play, send, town_after }
import ./helpers/towns { month_long_house }

test "a stage needs its own materials on top of those that earlier stages use" {
  var town = town_after("{month_long_house}\nassign house tin 40\nassign house nails 149")
  expect send(edit town, "status") == """
      house: stays open, 1 of 2 stages; roof lacks 1 nails (1 spare)
    ok 0 of 1 closed in by 2027-07-31
    """

  play(edit town, "assign house nails 1")
  expect send(edit town, "status") == """
      house: closed in on 2027-07-31, 2 of 2 stages
    ok 1 of 1 closed in by 2027-07-31
    """
}

test "a stage that has its materials still waits for the one before it" {
  var town = town_after("{month_long_house}\nstage house roof 10 tin=40\nassign house tin 40")
  expect send(edit town, "show house") == """
      frame (20 days) nails=100: lacks 100 nails (150 spare)
      roof (10 days, weathertight) tin=40: waits for frame
    ok priority 1
    """
}

test "a stage isn't possible if it would end a day after freeze-up" {
  var town =
    town_after("{month_long_house}\nassign house tin 40\nassign house nails 150\ntoday 2027-07-02")
  expect send(edit town, "show house") == """
      frame (20 days) nails=100: 2027-07-02 to 2027-07-22
      roof (10 days, weathertight) tin=40 nails=50: would end after freeze-up
    ok priority 1
    """
}

test "a project with no stages is never closed in" {
  var town = town_after("season 2027-07-01 2027-07-31\nproject plot 1")
  expect send(edit town, "status").starts_with("  plot: stays open, 0 of 0 stages\n")
}

test "the calendar's ends are handled like any other days" {
  var town = town_after("{month_long_house}\nassign house tin 40\nassign house nails 150")
  play(edit town, "season 0001-01-01 9999-12-31")
  expect send(edit town, "status").contains("closed in on 0001-01-31")
  play(edit town, "today 9999-12-31")
  expect send(edit town, "status").contains("frame would end after freeze-up")
  expect send(edit town, "start house")
    == "error invalid: expected a stage that ends by the year 9999"
}

test "nothing is scheduled until there's a season" {
  var town = Town()
  for line in ["status", "today 2027-07-01"] {
    expect send(edit town, line) == "error no_season: begin with season TODAY FREEZE-UP"
  }

  expect send(edit town, "season 2027-07-01 2027-02-30").starts_with("error invalid")
}
