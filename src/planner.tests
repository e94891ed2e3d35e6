import ./console { play, send, town_after }

const two_roofs = """
  season 2027-07-01 2027-10-01
  material screws 500 10 10
  material tin 20 300 400
  project shed 1
  stage shed roof 5 tin=30 screws=100
  project house 2
  stage house roof 5 tin=40 screws=400
  stock tin 50
  """

test "stock that could roof either building goes to one, by priority" {
  var town = town_after("{two_roofs}\nstock screws 500")
  expect send(edit town, "allot") == """
      house: gains roof; closed in on 2027-07-06
    ok 1 of 2 closed in by 2027-10-01
    """
  expect send(edit town, "materials").contains("in town: 40 for house, 10 spare")
}

test "nothing is tied up in a roof that lacks its screws" {
  var town = town_after("{two_roofs}\nstock screws 399")
  expect send(edit town, "allot").starts_with("  shed: gains roof")
  expect send(edit town, "materials").contains("in town: 30 for shed, 20 spare")
}

test "allotting takes back a surplus, unless it's protected, but nothing that a project needs" {
  var town =
    town_after("{two_roofs}\nstock screws 500\nstock tin 70\nassign shed tin 70\nprotect shed")
  expect not send(edit town, "allot").contains("house")

  play(edit town, "unprotect shed")
  expect send(edit town, "allot").starts_with("  house: gains roof")
  expect send(edit town, "materials").contains("in town: 30 for shed, 40 for house\n")
}
