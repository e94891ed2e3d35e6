import ./tests/helpers/console { play, send, town_after }
import ./town { Town }

const month_long_house = """
  season 2027-07-01 2027-07-31
  material nails 100 5 5
  material tin 20 300 400
  stock nails 150
  stock tin 40
  project house 1
  stage house frame 20 nails=100
  stage house roof 10 tin=40 nails=50
  """

test "a stage needs its own materials on top of those that earlier stages use" {
  var town = town_after("{month_long_house}\nassign house tin 40\nassign house nails 149")
  expect send(edit town, "status") == """
      house: stays open, 1 of 2 stages; roof lacks 1 nails (1 spare)
    ok 0 of 1 closed in by 2027-07-31
    """

  play(edit town, "assign house nails 1")
  expect send(edit town, "status") == """
      house: closed in on 2027-07-31, 2 of 2 stages
    ok 1 of 1 closed in by 2027-07-31
    """
}

test "a stage that has its materials still waits for the one before it" {
  var town = town_after("{month_long_house}\nstage house roof 10 tin=40\nassign house tin 40")
  expect send(edit town, "show house") == """
      frame (20 days) nails=100: lacks 100 nails (150 spare)
      roof (10 days, weathertight) tin=40: waits for frame
    ok priority 1
    """
}

test "a stage isn't possible if it would end a day after freeze-up" {
  var town =
    town_after("{month_long_house}\nassign house tin 40\nassign house nails 150\ntoday 2027-07-02")
  expect send(edit town, "show house") == """
      frame (20 days) nails=100: 2027-07-02 to 2027-07-22
      roof (10 days, weathertight) tin=40 nails=50: would end after freeze-up
    ok priority 1
    """
}

test "a project with no stages is never closed in" {
  var town = town_after("season 2027-07-01 2027-07-31\nproject plot 1")
  expect send(edit town, "status").starts_with("  plot: stays open, 0 of 0 stages\n")
}

test "the calendar's ends are handled like any other days" {
  var town = town_after("{month_long_house}\nassign house tin 40\nassign house nails 150")
  play(edit town, "season 0001-01-01 9999-12-31")
  expect send(edit town, "status").contains("closed in on 0001-01-31")
  play(edit town, "today 9999-12-31")
  expect send(edit town, "status").contains("frame would end after freeze-up")
  expect send(edit town, "start house")
    == "error invalid: expected a stage that ends by the year 9999"
}

test "nothing is scheduled until there's a season" {
  var town = Town()
  for line in ["status", "today 2027-07-01"] {
    expect send(edit town, line) == "error no_season: begin with season TODAY FREEZE-UP"
  }

  expect send(edit town, "season 2027-07-01 2027-02-30").starts_with("error invalid")
}

fn framing_house() -> Town { town_after("{month_long_house}\nallot\nstart house") }

test "a started stage uses up its materials, and holds its place as the days pass" {
  var town = framing_house()
  expect send(edit town, "materials").contains("in town: 50 for house\n")
  expect send(edit town, "today 2027-07-21") == "ok"
  expect send(edit town, "start house") == "ok"
  expect send(edit town, "show house") == """
      frame: started, ends 2027-07-21
      roof (weathertight): started, ends 2027-07-31
    ok priority 1
    """
  expect send(edit town, "status").contains("house: closed in on 2027-07-31, 2 of 2 stages")

  expect send(edit town, "finish house 2027-08-01") == "  house can no longer be closed in\nok"
  expect send(edit town, "status").contains("house: stays open, 1 of 2 stages")
  expect send(edit town, "start house") == "error not_ready: house has no stage left to start"
}

test "a stage that runs late holds up the next, and can't be restated or dropped" {
  var town = framing_house()
  expect send(edit town, "start house") == "error not_ready: the stage before it isn't finished"
  expect send(edit town, "finish house 2027-07-22") == "  house can no longer be closed in\nok"
  for line in ["stage house frame 1", "drop house frame"] {
    expect send(edit town, line) == "error started: frame has already been started"
  }
}

test "a stage can't be finished before the one before it, which would hide a late frame" {
  var town =
    town_after("{month_long_house}\nallot\ntoday 2027-07-12\nstart house\ntoday 2027-08-01")
  play(edit town, "start house")
  expect send(edit town, "finish house 2027-07-31")
    == "error invalid: expected a date from 2027-08-01 on, when frame ends"
  expect send(edit town, "finish house 2027-08-01") == "ok"
  expect send(edit town, "status").contains("house: stays open, 0 of 2 stages")
}

test "a stage can't start on materials that are at sea or aren't its own" {
  var town = town_after("{month_long_house}\nstock nails 60\nsailing aivik 2027-07-01 99 99")
  expect send(edit town, "start house") == "error not_ready: house has 0 of 100 nails in town"
  play(edit town, "load aivik")
  expect send(edit town, "start house") == "error not_ready: house has 60 of 100 nails in town"
  expect send(edit town, "finish house 2027-07-02")
    == "error not_ready: house hasn't started a stage"
  play(edit town, "land aivik\nstart house")
}

const late_roof = """
  season 2027-07-01 2027-10-01
  project a 1
  stage a frame 2
  stage a roof 20
  start a
  today 2027-10-05
  start a
  """

test "a stage can't be finished before it was started, which would hide a late roof" {
  var town = town_after(late_roof)
  for day in ["2027-07-01", "2027-07-03", "2027-10-04"] {
    expect send(edit town, "finish a {day}")
      == "error invalid: expected a date from 2027-10-05 on, when roof was started"
  }

  play(edit town, "today 2027-10-20\nfinish a 2027-10-05")
  expect send(edit town, "status").contains("a: stays open")
}

test "earlier work is recorded by moving the calendar back first" {
  var town = town_after("{late_roof}\ntoday 2027-10-20\nfinish a 2027-10-05\ntoday 2027-09-01")
  expect send(edit town, "finish a 2027-08-31")
    == "error invalid: expected a date from 2027-09-01 on, which is today"
  expect send(edit town, "finish a 2027-09-21") == "ok"
  expect send(edit town, "status").contains("a: closed in on 2027-09-21")
}

test "with no season, finish still says that no stage has started" {
  var town = town_after("project a 1")
  expect send(edit town, "finish a 2027-07-01") == "error not_ready: a hasn't started a stage"
}
