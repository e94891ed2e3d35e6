import ./tests/helpers/console { play, send, town_after }
import ./tests/helpers/towns { clinic }

test "a malformed line is told what's wrong" {
  var town = town_after("material tin 20 300 400")
  for (line, reply) in [
    ("fly", "error unknown: there's no such command, so try help"),
    ("stock tin", "error usage: stock MATERIAL UNITS"),
    ("stock Tin 1", "error invalid: expected a name of 1 to 32 small letters, digits and hyphens"),
    ("stock tin -1", "error invalid: expected units from 0 to 1000000000"),
    ("stock tin 99999999999999999999", "error invalid: expected units from 0 to 1000000000"),
    ("stock tar 1", "error missing: there's no material called tar"),
    ("material tar 1 0 1", "error invalid: expected kilograms from 1 to 100000000"),
  ] {
    expect send(edit town, line) == reply
  }
}

test "a full catalog takes no new material, but one can still be corrected" {
  var town = Town()
  for number in 0..300 { play(edit town, "material m{number} 1 1 1") }
  expect send(edit town, "material tin 1 1 1") == "error full: there's room for 300 materials"
  expect send(edit town, "material m7 2 2 2") == "ok"
}

test "stages keep their order when one is restated, and the last closes in unless another is named" {
  var town = town_after("""
    material tin 20 300 400
    project house 3
    stage house frame 9
    stage house roof 5 tin=40
    stage house paint 1
    stage house frame 10 tin=2
    """)
  expect send(edit town, "show house") == """
      frame (10 days) tin=2
      roof (5 days) tin=40
      paint (1 day, weathertight)
    ok priority 3
    """

  play(edit town, "weathertight house roof\nproject house 4")
  expect send(edit town, "show house").contains("roof (5 days, weathertight)")

  play(edit town, "weathertight house paint\ndrop house roof")
  expect send(edit town, "show house")
    == "  frame (10 days) tin=2\n  paint (1 day, weathertight)\nok priority 4"

  play(edit town, "drop house")
  expect send(edit town, "show house") == "error missing: there's no project called house"
}

test "a stage is refused if anything in it is wrong" {
  var town = town_after("material tin 20 300 400\nproject house 1")
  for (line, reply) in [
    ("stage shed roof 5", "error missing: there's no project called shed"),
    ("stage house roof 5 tar=1", "error missing: there's no material called tar"),
    ("stage house roof 5 tin", "error invalid: expected MATERIAL=UNITS"),
    ("stage house roof 5 tin=1 tin=2", "error invalid: expected tin only once"),
    ("stage house roof 0", "error invalid: expected days from 1 to 365"),
    ("weathertight house roof", "error missing: there's no stage called roof"),
  ] {
    expect send(edit town, line) == reply
  }
}

test "projects, their stages and their needs have quotas" {
  var town = Town()
  for number in 0..100 {
    play(edit town, "project p{number} 1\nmaterial m{number} 1 1 1")
  }

  expect send(edit town, "project more 1") == "error full: there's room for 100 projects"

  for number in 0..12 { play(edit town, "stage p0 s{number} 1") }
  expect send(edit town, "stage p0 more 1") == "error full: there's room for 12 stages in a project"

  needs = List.filled_by(25, number => "m{number}=1").join(" ")
  expect send(edit town, "stage p0 s0 1 {needs}") == "ok"
  expect send(edit town, "stage p0 s0 1 {needs} m25=1")
    == "error full: there's room for 25 materials in a stage"
}

// ## Dropping the stage that closes a building in

test "the stage that weathertight has named can be dropped only when it's the only one" {
  var town = town_after("{clinic}\nstage clinic lining 5\nweathertight clinic roof")
  expect send(edit town, "drop clinic roof")
    == "error weathertight: roof closes clinic in, so name another stage first"
  expect send(edit town, "status").contains("clinic: stays open, 0 of 2 stages; roof lacks 20 tin")

  expect send(edit town, "drop clinic lining") == "ok"
  expect send(edit town, "drop clinic roof") == "ok"
  expect send(edit town, "status").contains("clinic: stays open")
}

test "dropping the last stage says which one now closes the building in, if none is named" {
  var town = town_after("""
    {clinic}
    project shed 1
    stage shed frame 2
    stage shed trim 1
    stage shed roof 5 tin=10
    start shed
    """)
  expect send(edit town, "drop shed trim") == "ok"
  expect send(edit town, "drop shed roof")
    == "  shed: frame is now its last stage, and so closes it in\nok"

  play(edit town, "stage shed roof 5 tin=10")
  expect send(edit town, "status").contains("shed: stays open")

  play(edit town, "weathertight shed roof")
  expect send(edit town, "drop shed roof").starts_with("error weathertight")

  play(edit town, "weathertight shed frame")
  expect send(edit town, "drop shed frame").starts_with("error started")
  expect send(edit town, "drop shed roof") == "ok"
}
