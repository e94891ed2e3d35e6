import ./console { play, send, town_after }

test "a malformed line is told what's wrong" {
  var town = town_after("material tin 20 300 400")
  for (line, reply) in [
    ("fly", "error unknown: there's no such command, so try help"),
    ("stock tin", "error usage: stock MATERIAL UNITS"),
    ("stock Tin 1", "error invalid: expected a name of 1 to 32 small letters, digits and hyphens"),
    ("stock tin -1", "error invalid: expected units from 0 to 1000000000"),
    ("stock tin 99999999999999999999", "error invalid: expected units from 0 to 1000000000"),
    ("stock tar 1", "error missing: there's no material called tar"),
    ("material tar 1 0 1", "error invalid: expected kilograms from 1 to 100000000"),
  ] {
    expect send(edit town, line) == reply
  }
}

test "a full catalog takes no new material, but one can still be corrected" {
  var town = Town()
  for number in 0..300 { play(edit town, "material m{number} 1 1 1") }
  expect send(edit town, "material tin 1 1 1") == "error full: there's room for 300 materials"
  expect send(edit town, "material m7 2 2 2") == "ok"
}
