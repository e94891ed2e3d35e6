// Reading a line. What a connection does with one is in main.tests.
import ./helpers/console { send, town_after }
import ./helpers/towns { clinic }

test "a malformed line is told what's wrong" {
  var town = town_after("material tin 20 300 400")
  for (line, reply) in [
    ("fly", "error unknown: there's no such command, so try help"),
    ("stock tin", "error usage: stock MATERIAL UNITS"),
    ("stock Tin 1", "error invalid: expected a name of 1 to 32 small letters, digits and hyphens"),
    ("stock tin -1", "error invalid: expected units from 0 to 1000000000"),
    ("stock tin 99999999999999999999", "error invalid: expected units from 0 to 1000000000"),
    ("stock tar 1", "error missing: there's no material called tar"),
    ("material tar 1 0 1", "error invalid: expected kilograms from 1 to 100000000"),
  ] {
    expect send(edit town, line) == reply
  }
}

test "a comment hides the rest of a line, even a crate's number" {
  var town = town_after("{clinic}\nsailing s 2027-07-20 200 200\nload s\nleft s 1 #2")
  expect send(edit town, "sailings")
    .contains("crates 1-2: 10 tin (10 for clinic), with 1 left behind\n")
  expect send(edit town, "stock tin 7 # counted") == "ok"
  expect send(edit town, "materials").contains("in town: 7 spare\n")
}
