// The rule that's checked before each change is saved. What outlasts a power failure is in
// main.tests.
import error
import system { FakeDisk, FakeEnv, FakeLog }
import server/rules
import ./tests/helpers/console { town_after }
import ./town { forget_sailings, spoil_cargo, ways_to_spoil }

fn tin_at_sea() -> Town {
  town_after("""
    season 2027-07-01 2027-10-01
    material tin 20 300 400
    project shed 1
    stage shed roof 2 tin=40
    sailing aivik 2027-07-20 1000 1000
    load aivik
    """)
}

test "the rule on saving refuses cargo that doesn't match its sailing" {
  var town = tin_at_sea()
  expect counts_only_cargo_aboard(town)

  spoil_cargo(edit town, "aivik", each(0..ways_to_spoil))
  expect not counts_only_cargo_aboard(town)
}

test "a change that breaks the rule on saving is rejected"
    with Fs, Disk, FileInfo, FileControl = FakeDisk.new(), Env = FakeEnv {}, Log = FakeLog {} {
  town = tin_at_sea()
  with saved_state.Store = database.open_in("data", saved_state.Options {}) {
    database.change(rules.no_caller(), (state, _) => { state.town = town })
    expect database.change(
      rules.no_caller(),
      (state, _) => forget_sailings(edit state.town),
    ) fails error.Error { .. }
    expect database.state().town == town
  }
}
