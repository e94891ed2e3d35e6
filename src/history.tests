// Remembers when things really happened, from what was typed, and holds the town to those days.
// It never reads the town's own record of them.
import time
import ./console { send }
import ./measures { Day, date }
import ./town { Town }

pub data History {
  landed: Day? = none,  // By this day, everything that has landed was here.
}

// Takes note of a confirmed command.
pub fn History.note(edit self, before: Town, command: Str) {
  match command.words().list() {
    ["land", sailing] => {
      arrives = before.sailings[sailing].arrives
      @landed = max(arrives, @landed else arrives)
    }
    ["landed", day] => @landed = day_of(day)
    else => {}
  }
}

// A date is refused just when it contradicts what happened.
pub fn History.expect_fair_reply(self, command: Str, reply: Str) {
  match command.words().list() {
    ["today", day] | ["season", day, _] if @landed is some(landed) and day_of(day) < landed =>
      expect reply.starts_with("error landed") and reply.contains("{date(landed)}")
    ["landed", day] if @landed is some(landed) and day_of(day) <= landed => expect reply == "ok"
    ["landed", _] => expect reply.starts_with("error invalid")
    else => expect not reply.starts_with("error landed")
  }
}

// What has landed can go to any stage that's still to start, so none may be shown as starting
// sooner.
pub fn History.expect_no_early_work(self, take town: Town) {
  landed = @landed else return
  for name in town.projects.keys() {
    for line in send(edit town, "show {name}").lines() {
      if line.words().list() is [.., starts, "to", _] { expect day_of(starts) >= landed }
    }
  }
}

fn day_of(word: Str) -> Day {
  date = time.Date.parse(word) else panic("{word} isn't a date")
  date.day_number()
}
