// Recording work with `start` and `finish`.
import ../town { Town }
import ./helpers/console { play, send, town_after }
import ./helpers/history { History }
import ./helpers/towns { clinic, month_long_house }

fn framing_house() -> Town { town_after("{month_long_house}\nallot\nstart house") }

test "a started stage uses up its materials, and holds its place as the days pass" {
  var town = framing_house()
  expect send(edit town, "materials").contains("in town: 50 for house\n")
  expect send(edit town, "today 2027-07-21") == "ok"
  expect send(edit town, "start house") == "ok"
  expect send(edit town, "show house") == """
      frame: started, ends 2027-07-21
      roof (weathertight): started, ends 2027-07-31
    ok priority 1
    """
  expect send(edit town, "status").contains("house: closed in on 2027-07-31, 2 of 2 stages")

  expect send(edit town, "finish house 2027-08-01") == "  house can no longer be closed in\nok"
  expect send(edit town, "status").contains("house: stays open, 1 of 2 stages")
  expect send(edit town, "start house") == "error not_ready: house has no stage left to start"
}

test "a stage that runs late holds up the next, and can't be restated or dropped" {
  var town = framing_house()
  expect send(edit town, "start house") == "error not_ready: the stage before it isn't finished"
  expect send(edit town, "finish house 2027-07-22") == "  house can no longer be closed in\nok"
  for line in ["stage house frame 1", "drop house frame"] {
    expect send(edit town, line) == "error started: frame has already been started"
  }
}

test "a stage can't start on materials that are at sea or aren't its own" {
  var town = town_after("{month_long_house}\nstock nails 60\nsailing aivik 2027-07-01 99 99")
  expect send(edit town, "start house") == "error not_ready: house has 0 of 100 nails in town"
  play(edit town, "load aivik")
  expect send(edit town, "start house") == "error not_ready: house has 60 of 100 nails in town"
  expect send(edit town, "finish house 2027-07-02")
    == "error not_ready: house hasn't started a stage"
  play(edit town, "land aivik\nstart house")
}

// ## The dates that finish takes

test "a stage can't be finished before the one before it, which would hide a late frame" {
  var town =
    town_after("{month_long_house}\nallot\ntoday 2027-07-12\nstart house\ntoday 2027-08-01")
  play(edit town, "start house")
  expect send(edit town, "finish house 2027-07-31")
    == "error invalid: expected a date from 2027-08-01 on, when frame ends"
  expect send(edit town, "finish house 2027-08-01") == "ok"
  expect send(edit town, "status").contains("house: stays open, 0 of 2 stages")
}

const late_roof = """
  season 2027-07-01 2027-10-01
  project a 1
  stage a frame 2
  stage a roof 20
  start a
  today 2027-10-05
  start a
  """

test "a stage can't be finished before it was started, which would hide a late roof" {
  var town = town_after(late_roof)
  for day in ["2027-07-01", "2027-07-03", "2027-10-04"] {
    expect send(edit town, "finish a {day}")
      == "error invalid: expected a date from 2027-10-05 on, when roof was started"
  }

  play(edit town, "today 2027-10-20\nfinish a 2027-10-05")
  expect send(edit town, "status").contains("a: stays open")
}

test "earlier work is recorded by moving the calendar back first" {
  var town = town_after("{late_roof}\ntoday 2027-10-20\nfinish a 2027-10-05\ntoday 2027-09-01")
  expect send(edit town, "finish a 2027-08-31")
    == "error invalid: expected a date from 2027-09-01 on, which is today"
  expect send(edit town, "finish a 2027-09-21") == "ok"
  expect send(edit town, "status").contains("a: closed in on 2027-09-21")
}

test "work that began before the latest landing is recorded by start and then finish" {
  var town = town_after("{clinic}\nstock tin 20\nallot\nsailing s 2027-07-20 100 100\nland s")
  expect send(edit town, "today 2027-07-18").starts_with("error landed")
  expect send(edit town, "start clinic") == "ok"
  expect send(edit town, "finish clinic 2027-07-23") == "ok"
  expect send(edit town, "status").contains("clinic: closed in on 2027-07-23, 1 of 1 stages\n")
}

test "with no season, finish still says that no stage has started" {
  var town = town_after("project a 1")
  expect send(edit town, "finish a 2027-07-01") == "error not_ready: a hasn't started a stage"
}

// The long runs seldom bring all of these days close together, so this tries them in every order.
test "finish takes just the dates that could be true" {
  var town =
    town_after("season 2027-07-01 2027-10-01\nproject a 1\nstage a frame 1\nstage a roof 9")
  var history = History {}
  for command in [
    "start a",
    "finish a 2027-07-0{each(1..=3)}",
    "sailing s 2027-07-0{each(1, 3)} 1 1",
    "land s",
    "today 2027-07-0{each(3, 4)}",
    "start a",
    "landed 2027-07-0{each(1..=3)}",
    "today 2027-07-0{each(1..=5)}",
    "finish a 2027-07-0{each(1..=5)}",
  ] {
    before = copy town
    reply = send(edit town, command)
    history.expect_fair_reply(before, command, reply)
    if not reply.starts_with("error") { history.note(before, command) }
    history.expect_no_early_work(town)
  }
}
