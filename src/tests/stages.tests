// Listing a project's stages, and which of them closes it in.
import ./helpers/closings
import ./helpers/console { play, send, town_after }
import ./helpers/model { Roofs }
import ./helpers/shown
import ./helpers/towns { clinic }

test "stages keep their order when one is restated, and the last closes in unless another is named" {
  var town = town_after("""
    material tin 20 300 400
    project house 3
    stage house frame 9
    stage house roof 5 tin=40
    stage house paint 1
    stage house frame 10 tin=2
    """)
  expect send(edit town, "show house") == """
      frame (10 days) tin=2
      roof (5 days) tin=40
      paint (1 day, weathertight)
    ok priority 3
    """

  play(edit town, "weathertight house roof\nproject house 4")
  expect send(edit town, "show house").contains("roof (5 days, weathertight)")

  play(edit town, "weathertight house paint\ndrop house roof")
  expect send(edit town, "show house")
    == "  frame (10 days) tin=2\n  paint (1 day, weathertight)\nok priority 4"

  play(edit town, "drop house")
  expect send(edit town, "show house") == "error missing: there's no project called house"
}

test "a stage is refused if anything in it is wrong" {
  var town = town_after("material tin 20 300 400\nproject house 1")
  for (line, reply) in [
    ("stage shed roof 5", "error missing: there's no project called shed"),
    ("stage house roof 5 tar=1", "error missing: there's no material called tar"),
    ("stage house roof 5 tin", "error invalid: expected MATERIAL=UNITS"),
    ("stage house roof 5 tin=1 tin=2", "error invalid: expected tin only once"),
    ("stage house roof 0", "error invalid: expected days from 1 to 365"),
    ("weathertight house roof", "error missing: there's no stage called roof"),
  ] {
    expect send(edit town, line) == reply
  }
}

// ## Dropping the stage that closes a building in

test "the stage that weathertight has named can be dropped only when it's the only one" {
  var town = town_after("{clinic}\nstage clinic lining 5\nweathertight clinic roof")
  expect send(edit town, "drop clinic roof")
    == "error weathertight: roof closes clinic in, so name another stage first"
  expect send(edit town, "status").contains("clinic: stays open, 0 of 2 stages; roof lacks 20 tin")

  expect send(edit town, "drop clinic lining") == "ok"
  expect send(edit town, "drop clinic roof") == "ok"
  expect send(edit town, "status").contains("clinic: stays open")
}

test "dropping the last stage says which one now closes the building in, if none is named" {
  var town = town_after("""
    {clinic}
    project shed 1
    stage shed frame 2
    stage shed trim 1
    stage shed roof 5 tin=10
    start shed
    """)
  expect send(edit town, "drop shed trim") == "ok"
  expect send(edit town, "drop shed roof")
    == "  shed: frame is now its last stage, and so closes it in\nok"

  play(edit town, "stage shed roof 5 tin=10")
  expect send(edit town, "status").contains("shed: stays open")

  play(edit town, "weathertight shed roof")
  expect send(edit town, "drop shed roof").starts_with("error weathertight")

  play(edit town, "weathertight shed frame")
  expect send(edit town, "drop shed frame").starts_with("error started")
  expect send(edit town, "drop shed roof") == "ok"
}

// The long runs seldom drop a stage, so this tries every one, in every small project.
test "whichever stages are dropped, no other closes the building in unannounced" {
  var town = town_after("season 2027-07-01 2027-10-01\nproject a 1"), roofs = Roofs()
  for number in 0..each(1..=3) { play(edit town, "stage a t{number} 1") }
  for command in [
    each("start a", "status"),
    "weathertight a t{each(0..=3)}",
    "drop a t{each(0..3)}",
    "drop a t{each(0..3)}",
    "stage a t3 1",
  ] {
    before = copy town
    reply = send(edit town, command)
    closings.expect_fair_drop(before, roofs, command, reply)
    if not reply.starts_with("error") {
      closings.follow_roofs(edit roofs, before, command, reply, town)
    }

    shown.expect_true_status(town, roofs)
  }
}
