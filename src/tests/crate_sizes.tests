// Crates whose size is corrected after they were booked, and the warnings that follow.
import ./helpers/console { play, send, town_after }
import ./helpers/scales
import ./helpers/towns { clinic, four_crates, hall, house, two_ships }

// ## Overloads

test "correcting a crate's size warns of a ship that it would overload" {
  var town = town_after("{hall}\nload s")
  expect send(edit town, "material lumber 50 833 2000") == "ok"
  expect send(edit town, "material lumber 50 900 2000") == """
      s would be overloaded at the present crate sizes: 10800 of 10000 kg and 24000 of 50000 L
    ok
    """
  expect send(edit town, "sailings") == """
      s arrives 2027-07-20 with 1200 of 10000 kg and 24000 of 50000 L
        crates 1-12: 600 lumber (600 for hall)
      s would be overloaded at the present crate sizes: 10800 of 10000 kg and 24000 of 50000 L
    ok 1 sailing
    """

  play(edit town, "left s 1")
  expect not send(edit town, "sailings").contains("overloaded")
}

test "each named ship that's overloaded is warned of straight after its own crates" {
  var town = town_after("{two_ships}\nload early late\nmaterial tin 10 101 100")
  verb = each("plan", "load")
  expect send(edit town, "{verb} late early").starts_with("""
      early arrives 2027-07-20 with 100 of 100 kg and 100 of 100 L
        crate 1: 10 tin (10 for house)
      early would be overloaded at the present crate sizes: 101 of 100 kg and 100 of 100 L
      late arrives 2027-09-15 with 100 of 100 kg and 100 of 100 L
        crate 1: 10 tin (10 for clinic)
      late would be overloaded at the present crate sizes: 101 of 100 kg and 100 of 100 L
    ok 2 of 2 closed in by 2027-10-01
    """)
  expect not send(edit town, "{verb} late").contains("early")
}

test "an overloaded ship says why it takes nothing, and is topped up once its limits are raised" {
  var town =
    town_after("{clinic}\nsailing s 2027-07-20 300 400\nload s\nmaterial tin 10 200 100\n{house}")
  reply = """
      s arrives 2027-07-20 with 200 of 300 kg and 200 of 400 L
        crates 1-2: 20 tin (20 for clinic)
      s would be overloaded at the present crate sizes: 400 of 300 kg and 200 of 400 L
    ok 1 of 2 closed in by 2027-10-01
    """
  expect send(edit town, "load s") == reply
  expect send(edit town, "plan s") == "{reply}, if you type: load s"

  expect send(edit town, "limits s 600 400") == "ok"
  expect send(edit town, "load s") == """
      s arrives 2027-07-20 with 400 of 600 kg and 300 of 400 L
        crates 1-2: 20 tin (20 for clinic)
        crate 3: 10 tin (10 for house), added
      house: gains roof; closed in on 2027-07-25
    ok 2 of 2 closed in by 2027-10-01
    """
}

test "limits warns whenever it leaves its ship overloaded at the present crate sizes" {
  var town = town_after("{four_crates}\nmaterial lumber 50 200 300\nsailing t 2027-07-20 1 1")
  for (kg, liters) in [(400, 400), (799, 1200), (800, 1199)] {
    expect send(edit town, "limits s {kg} {liters}") == """
        s would be overloaded at the present crate sizes: 800 of {kg} kg and 1200 of {liters} L
      ok
      """
    expect send(edit town, "limits t 2 2") == "ok"
  }

  expect send(edit town, "limits s 800 1200") == "ok"
}

// Each ship is booked to the last kilogram and liter. s has lumber and then tin, and t only tin.
test "whichever crates are resized or left behind, just the overloaded ships are named" {
  var town = town_after("""
    season 2027-07-01 2027-10-01
    material lumber 1 2 2
    material tin 1 2 2
    project hall 1
    stage hall frame 1 lumber=2 tin=1
    stage hall roof 1 tin=2
    sailing s 2027-07-20 6 6
    sailing t 2027-07-21 4 4
    load s
    load t
    """)
  for command in [
    "material lumber {each(1, 9)} {each(1, 2, 4)} 2",
    "left s {each(1, 3)}",
    "material tin 1 {each(2, 3, 5)} {each(2, 3, 5)}",
    "material lumber 1 2 {each(2, 5)}",
    "plan t",
    "load t",
  ] {
    before = copy town
    reply = send(edit town, command)
    expect not reply.starts_with("error")
    scales.expect_told_of_crate_sizes(before, command, reply, town)
  }
}

// ## Crates that hold less than was booked

test "smaller crates still count as booked, and are warned of until their ship has landed" {
  var town = town_after("{clinic}\nsailing s 2027-07-20 200 200\nload s")
  expect send(edit town, "material tin 11 100 100") == "ok"
  warnings = """
      s would be overloaded at the present crate sizes: 300 of 200 kg and 200 of 200 L
      s would bring less at the present crate sizes: 10 of 20 tin
    """
  expect send(edit town, "material tin 5 150 100") == "{warnings}\nok"
  for line in ["sailings", "plan s", "load s"] {
    expect send(edit town, line).contains("crates 1-2: 20 tin (20 for clinic)\n{warnings}\nok")
  }

  expect send(edit town, "status").contains("clinic: closed in on 2027-07-25")

  play(edit town, "left s 1")
  warning = "  s would bring less at the present crate sizes: 5 of 10 tin"
  expect send(edit town, "sailings").contains("with 1 left behind\n{warning}\nok")
  expect send(edit town, "land s") == "{warning}\nok"
  expect send(edit town, "materials").contains("in town: 10 for clinic\n")
}

test "land warns of smaller crates before the buildings that it leaves open" {
  var town = town_after("{clinic}\nsailing s 2027-07-20 200 200\nload s\nmaterial tin 5 150 100")
  play(edit town, "project shed 1\nstage shed roof 80")
  expect send(edit town, "land s") == """
      s would bring less at the present crate sizes: 10 of 20 tin
      shed can no longer be closed in
    ok
    """
}

test "limits and eta don't warn of smaller crates, and land does in the order of materials" {
  var town = town_after("""
    {clinic}
    material screws 100 1 1
    stage clinic roof 5 screws=100 tin=20
    sailing s 2027-07-20 1000 1000
    load s
    material screws 50 1 1
    material tin 9 100 100
    """)
  expect send(edit town, "limits s 900 900") == "ok"
  expect send(edit town, "eta s 2027-07-22") == "ok"
  expect send(edit town, "land s") == """
      s would bring less at the present crate sizes: 18 of 20 tin
      s would bring less at the present crate sizes: 50 of 100 screws
    ok
    """
}

// s has tin, then lumber, and then tin in crates of another size. t has only tin.
test "whichever crates are resized or left behind, just the materials that fall short are named" {
  var town = town_after("""
    season 2027-07-01 2027-10-01
    material lumber 2 1 1
    material tin 2 1 1
    project hall 1
    stage hall frame 1 tin=2
    sailing s 2027-07-20 3 3
    sailing t 2027-07-21 2 2
    load s
    material tin 4 1 1
    stage hall roof 1 lumber=2 tin=4
    stage hall porch 1 tin=8
    load s t
    """)
  for command in [
    "material tin {each(1..=5)} {each(1, 2)} 1",
    "material lumber {each(1..=3)} 1 1",
    "plan t s",
    "limits s 3 3",
    "left s {each(1..=3)}",
    "load t",
    "land s",
    "land t",
  ] {
    before = copy town
    reply = send(edit town, command)
    expect not reply.starts_with("error")
    scales.expect_told_of_crate_sizes(before, command, reply, town)
  }
}
