// These tests run the real main on a simulated network, disk and clock. They sit beside main.stet
// because `main` is private.
import random
import tasks
import server/scenarios { power_loss, set_disk_fault, start, write_bytes, write_bytes_until }
import ./tests/helpers/console
import ./tests/helpers/shown
import ./tests/helpers/towns { four_crates, full_ship, screws_at_sea, two_ships }
import ./town { Town }

with scenarios

fn with_server(scenario: fn()) { scenarios.run(main, settings: ["--port", "8090"], scenario) }

// Sends lines on the named connection, which stays open, and returns what comes back after the
// greeting.
fn send(connection: Str, lines: Str) -> Text {
  reply = write_bytes_until(connection, "{lines}\n", 10s, sent => is_answered(sent.bytes()))
  without_greeting(reply.bytes())
}

fn is_answered(bytes: [u8]) -> Bool { not without_greeting(bytes).is_empty() }

fn without_greeting(bytes: [u8]) -> Text {
  bytes.utf8_lossy().lines().filter(line => not line.starts_with("ok Last Ship")).join("\n")
}

fn send_each(script: Str) {
  for line in script.lines() { expect last_line(send("setup", line)).starts_with("ok") }
}

fn last_line(reply: Str) -> Text { reply.lines().last() else "" }

// ## Connections

test "a client is greeted, may send comments and typos, and can quit" {
  with_server(() => {
    expect write_bytes("a", "", 1s).bytes().starts_with("ok Last Ship Before Freeze-Up.")
    expect send("a", "\n# nothing yet\r\nmaterials\r") == "ok 0 materials"
    expect send("a", "matrials").starts_with("error unknown")

    reply = write_bytes("a", "quit\nmaterials\n", 1s)
    expect reply.bytes() == "ok goodbye\n" and reply.is_closed()
  })
}

test "a client that doesn't begin with a command is cut off before it can change anything" {
  with_server(() => {
    expect write_bytes("stranger", "\nEHLO x\nmaterial tin 1 1 1\n", 1s).is_closed()
    expect send("a", "materials") == "ok 0 materials"
  })
}

const try_help = "error unknown: there's no such command, so try help"
const connect_again = "error unknown: there's no such command, so connect again and try help"

test "a typo as the first line says to connect again, and a later one doesn't" {
  with_server(() => {
    reply = write_bytes("a", "HELP\n", 1s)
    expect without_greeting(reply.bytes()) == connect_again and reply.is_closed()

    expect send("b", "materials") == "ok 0 materials"
    expect send("b", "HELP") == try_help
    expect send("b", "materials") == "ok 0 materials"
  })
}

test "whatever came before a typo, its advice can be followed" {
  (earlier, is_recognized) = each(
    ("", false),
    ("\n# a comment\n", false),
    ("help\n", true),
    ("stock\n", true),
    ("status\n", true),
    ("project a 1\nfly\n", true),
  )
  not_utf8: List<u8> = [0xff]
  typo = each(copy "HELP".bytes, copy "stauts now".bytes, not_utf8)
  with_server(() => {
    reply = write_bytes("a", concat([earlier, typo, "\n"]), 1s)
    expect reply.is_closed() == (not is_recognized)

    advice = last_line(without_greeting(reply.bytes()))
    expect advice == if reply.is_closed() { connect_again } else { try_help }
    expect last_line(send(if reply.is_closed() { "again" } else { "a" }, "help")) == "ok"
  })
}

test "a line that's too long ends the connection" {
  with_server(() => {
    expect send("a", "x".repeat(5_000)) == "error long: a line may have 4096 bytes"
  })
}

// ## Refusals and power failures

test "a command that's refused partway changes nothing" {
  with_server(() => {
    send_each(screws_at_sea)
    before = send("a", "sailings")
    expect send("a", "left aivik 2 3") == "error no_crate: aivik has no crate 3"
    expect send("a", "sailings") == before
  })
}

test "confirmed changes survive a power failure" {
  with_server(() => {
    expect send("before", "material tin 20 300 400") == "ok"
    expect send("before", "stock tin 7") == "ok"
    power_loss()
    start([])
    expect send("after", "materials")
      == "  tin: 20 to a crate of 300 kg and 400 L\n    in town: 7 spare\nok 1 material"
  })
}

test "a proposal outlasts a power failure, and its number isn't used again after one" {
  with_server(() => {
    send_each(screws_at_sea)
    expect send("a", "left aivik 2").ends_with("accept 1")
    power_loss()
    start([])
    expect send("b", "recover").ends_with("accept 2")
    power_loss()
    start([])
    expect send("c", "accept 1").starts_with("error stale")
    expect send("c", "accept 2").contains("clinic: closed in")
  })
}

test "the day of a landing outlasts a power failure, and so does its correction" {
  with_server(() => {
    send_each(screws_at_sea)
    expect send("a", "land aivik") == "ok"
    power_loss()
    start([])
    for line in ["today 2027-07-01", "today 2027-07-19", "season 2027-07-01 2027-10-02"] {
      expect send("b", line).starts_with("error landed: a ship landed on 2027-07-20")
    }

    expect send("b", "landed 2027-07-10") == "ok"
    power_loss()
    start([])
    expect send("c", "today 2027-07-09").starts_with("error landed: a ship landed on 2027-07-10")
  })
}

test "the day on which a stage was started outlasts a power failure" {
  with_server(() => {
    for line in ["season 2027-10-05 2027-10-01", "project a 1", "stage a roof 20", "start a"] {
      expect send("a", line) == "ok"
    }

    power_loss()
    start([])
    for line in ["finish a 2027-07-03", "finish a 2027-10-04"] {
      expect send("b", line).starts_with("error invalid: expected a date from 2027-10-05 on")
    }
  })
}

test "ships that were loaded together are both booked after a power failure" {
  with_server(() => {
    send_each("{two_ships}\nload late early")
    power_loss()
    start([])
    expect send("after", "sailings").count("with 100 of 100 kg") == 2
  })
}

test "crates that were added keep their own sizes through a power failure" {
  with_server(() => {
    send_each("{four_crates}\nmaterial lumber 20 200 100\nstage shed frame 5 lumber=20\nload s")
    power_loss()
    start([])
    expect last_line(send("a", "left s 5")).starts_with("ok")
    expect send("a", "materials").contains("on s: 200 for hall\n")
    expect last_line(send("a", "left s 1")).starts_with("ok")
    expect send("a", "materials").contains("on s: 150 for hall\n")
  })
}

test "smaller crates are still warned of after a power failure" {
  with_server(() => {
    send_each("{full_ship}\nmaterial tin 5 150 100")
    power_loss()
    start([])
    for line in ["sailings", "plan s", "load s"] {
      expect send("after", line).contains("""
            crates 1-2: 20 tin (20 for clinic)
          s would be overloaded at the present crate sizes: 300 of 200 kg and 200 of 250 L
          s would bring less at the present crate sizes: 10 of 20 tin
        """)
    }
  })
}

test "new limits, and the sailing's crates and place, outlast a power failure" {
  with_server(() => {
    send_each("{full_ship}\nsailing a 2027-07-20 1 1\nlimits s 300 250\nload s\nlimits s 300 300")
    power_loss()
    start([])
    expect send("after", "sailings") == """
        s arrives 2027-07-20 with 200 of 300 kg and 200 of 300 L
          crates 1-2: 20 tin (20 for clinic)
        a arrives 2027-07-20 with 0 of 1 kg and 0 of 1 L
      ok 2 sailings
      """
    expect send("after", "load s").contains("crate 3: 10 tin (10 for house), added")
  })
}

// The town in memory takes a command whole or not at all, and forgets nothing.
test "through refusals and power failures, the server answers as a town in memory does" {
  var rng = random.new(each(0..4)), town = Town(), reply = "", restarts = 0
  with_server(() => {
    var opening: List<Text> = ["season 2027-07-01 2027-07-16"]
    for n in 0..3 { opening += ["material m{n} 2 1 1", "project p{n} 1"] }
    for line in opening { expect send("c0", line) == console.send(edit town, line) }

    for _ in 0..250 {
      line = shown.offer_in(reply) else console.random_command(edit rng, town)
      reply = console.send(edit town, line)
      expect send("c{restarts}", line) == reply
      if rng.below(20) > 0 { continue }

      power_loss()
      start([])
      restarts += 1
      for query in ["status", "materials", "sailings"] {
        expect send("c{restarts}", query) == console.send(edit town, query)
      }
    }
  })
}

// ## Faults during a change

test "a change that can't be saved isn't confirmed or shown" {
  with_server(() => {
    set_disk_fault(:full)
    expect send("writer", "material tin 1 1 1").starts_with("error down")
    expect send("reader", "materials") == "ok 0 materials"
  })
}

test "whatever fails, a loan is made whole or not at all, and a confirmed one is kept" {
  with_server(() => {
    send_each(screws_at_sea)
    expect send("writer", "left aivik 2").ends_with("accept 1")
    reply = simulate(() => send("writer", "accept 1"))

    stock = send("reader", "materials")
    was_saved = stock.contains("in town: 100 for shed, 400 for clinic\n")
    was_dropped = stock.contains("in town: 500 for shed\n")
    expect was_saved or (was_dropped and not last_line(reply).starts_with("ok"))
  })
}

test "whatever fails, ships that are loaded together are all booked or none" {
  with_server(() => {
    send_each(two_ships)
    reply = simulate(() => send("writer", "load late early"))
    booked = send("reader", "sailings").count("crate 1: 10 tin")
    expect booked == 2 or (booked == 0 and not last_line(reply).starts_with("ok"))
  })
}

test "whatever fails, both limits change or neither, and confirmed ones are kept" {
  with_server(() => {
    send_each(full_ship)
    reply = simulate(() => send("writer", "limits s 300 400"))
    ship = send("reader", "sailings")
    expect ship.contains("200 of 300 kg and 200 of 400 L")
      or (ship.contains("200 of 200 kg and 200 of 250 L") and reply != "ok")
  })
}

// ## Clients that race

test "when two clients assign the same stock at once, only one gets it" {
  with_server(() => {
    for line in ["material tin 1 1 1", "stock tin 10", "project p0 1", "project p1 1"] {
      expect send("setup", line) == "ok"
    }

    replies = simulate(only: [], () => tasks.map_index(2, i => send("c{i}", "assign p{i} tin 6")))
    expect replies.sorted() == ["error short: only 4 tin are spare in town", "ok"]
  })
}

test "when protecting and accepting race, a project that was protected first lends nothing" {
  with_server(() => {
    send_each(screws_at_sea)
    expect send("setup", "left aivik 2").ends_with("accept 1")
    (accepted, protected) = simulate(
      only: [],
      () => tasks.all(() => send("a", "accept 1"), () => send("b", "protect shed")),
    )
    expect protected == "ok"
    shed_kept_all = send("c", "materials").contains("500 for shed")
    expect shed_kept_all == accepted.starts_with("error stale")
  })
}

test "when two clients load the same ships at once, the cargo is booked only once" {
  with_server(() => {
    send_each(two_ships.replace("20 100 100", "20 900 900"))
    replies = simulate(only: [], () => tasks.map_index(2, i => send("c{i}", "load early late")))
    expect replies.count(reply => reply.contains("gains")) == 1
    expect send("a", "materials").contains("on early: 10 for house, 10 for clinic\nok")
  })
}

test "when a cut and a load race, one of them gives way, and the ship stays within its limits" {
  with_server(() => {
    send_each("{full_ship}\nlimits s 300 300")
    (cut, loaded) = simulate(
      only: [],
      () => tasks.all(() => send("a", "limits s 200 200"), () => send("b", "load s")),
    )
    ship = send("c", "sailings")
    if loaded.contains("added") {
      expect cut.starts_with("error booked") and ship.contains("with 300 of 300 kg")
    } else {
      expect cut == "ok" and ship.contains("with 200 of 200 kg")
    }
  })
}
