// Remembers when things really happened, from what was typed, and holds the town to those days.
// It never reads the town's own record of them.
import time
import ./console { send }
import ../../measures { Day, date }
import ../../town { Town }

pub data History {
  landed: Day? = none,               // By this day, everything that has landed was here.
  starts: Map<Text, Start> = Map(),  // Of each project's latest stage.
}

// `supplied` is the day by which all the cargo that the stage could have used was here.
pub data Start { day: Day, supplied: Day? }

// Takes note of a confirmed command.
pub fn History.note(edit self, before: Town, command: Str) {
  match command.words().list() {
    ["land", sailing] => {
      arrives = before.sailings[sailing].arrives
      @landed = max(arrives, @landed else arrives)
    }
    ["landed", day] => {
      @landed = day_of(day)
      for _, edit start in @starts {
        start.supplied = start.supplied.map(was => min(was, day_of(day)))
      }
    }
    ["start", project] => @starts[project] = Start { day: before.season().today, supplied: @landed }
    ["drop", project] => _ = @starts.swap_remove(project)
    else => {}
  }
}

// A date is refused just when it contradicts what happened.
pub fn History.expect_fair_reply(self, before: Town, command: Str, reply: Str) {
  match command.words().list() {
    ["today", day] | ["season", day, _] if @landed is some(landed) and day_of(day) < landed =>
      expect reply.starts_with("error landed") and reply.contains("{date(landed)}")
    ["landed", day] if @landed is some(landed) and day_of(day) <= landed => expect reply == "ok"
    ["landed", _] => expect reply.starts_with("error invalid")
    ["finish", project, day] if @starts.get(project) is some(start) => {
      started = before.projects[project].started
      previous_end = started.get(started.size - 2)?.ends
      var earliest = day_of(day)
      while (earliest < before.season().today and earliest < start.day)
          or (previous_end is some(end) and earliest < end) {
        earliest += 1
      }

      if earliest == day_of(day) {
        expect reply.ends_with("ok")
      } else {
        expect reply.starts_with("error invalid: expected a date from {date(earliest)} on")
      }
    }
    else => expect not reply.starts_with("error landed")
  }
}

// No stage is over before its cargo came. What has landed can go to any stage that's still to
// start, so none of those may be shown as starting sooner.
pub fn History.expect_no_early_work(self, take town: Town) {
  for name, start in @starts {
    supplied = start.supplied else continue
    expect town.projects[name].started.last() is some(stage) and stage.ends >= supplied
  }

  landed = @landed else return
  for name in town.projects.keys() {
    for line in send(edit town, "show {name}").lines() {
      if line.words().list() is [.., starts, "to", _] { expect day_of(starts) >= landed }
    }
  }
}

fn day_of(word: Str) -> Day {
  date = time.Date.parse(word) else panic("{word} isn't a date")
  date.day_number()
}
