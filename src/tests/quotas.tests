// How much a town has room for. The quota on sailings is in sailings.tests.
import ../town { Town }
import ./helpers/console { play, send, town_after }

test "a full catalog takes no new material, but one can still be corrected" {
  var town = Town()
  for number in 0..300 { play(edit town, "material m{number} 1 1 1") }
  expect send(edit town, "material tin 1 1 1") == "error full: there's room for 300 materials"
  expect send(edit town, "material m7 2 2 2") == "ok"
}

test "projects, their stages and their needs have quotas" {
  var town = Town()
  for number in 0..100 {
    play(edit town, "project p{number} 1\nmaterial m{number} 1 1 1")
  }

  expect send(edit town, "project more 1") == "error full: there's room for 100 projects"

  for number in 0..12 { play(edit town, "stage p0 s{number} 1") }
  expect send(edit town, "stage p0 more 1") == "error full: there's room for 12 stages in a project"

  needs = List.filled_by(25, number => "m{number}=1").join(" ")
  expect send(edit town, "stage p0 s0 1 {needs}") == "ok"
  expect send(edit town, "stage p0 s0 1 {needs} m25=1")
    == "error full: there's room for 25 materials in a stage"
}

test "a sailing has room for 1,000 crates left behind" {
  var town = town_after("""
    season 2027-07-01 2027-10-01
    material nails 1 1 1
    project shed 1
    stage shed roof 2 nails=1001
    sailing aivik 2027-07-20 1001 1001
    load aivik
    """)
  for crate in 1..=1_000 { play(edit town, "left aivik {crate}") }
  expect send(edit town, "left aivik 1001")
    == "error full: there's room for 1000 crates left behind"
  expect send(edit town, "materials").contains("on aivik: 1 for shed")
}
