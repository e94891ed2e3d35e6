// Helpers that run lines against a town as talk.stet does, but with no network or disk.
import random { Rng }
import ../../commands
import ../../measures
import ../../protocol
import ../../queries
import ../../town { Town }

// Returns the reply, without its last newline.
pub fn send(edit town: Town, line: Str) -> Text {
  var draft = copy town
  reply = respond(edit draft, line) catch refusal { return refusal.line() }
  town = draft
  reply.trim_end()
}

fn respond(edit town: Town, line: Str) -> Text {
  match protocol.parse(line) {
    some(:query(query)) => queries.run(town, query).text()
    some(:command(command)) => commands.run(edit town, command).text()
    some(:quit) | none => "ok"
  }
}

// Sends each line of a script, and expects it to be accepted.
pub fn play(edit town: Town, script: Str) {
  for line in script.lines() {
    reply = send(edit town, line)
    if reply.starts_with("error") { panic("{line} gave {reply}") }
  }
}

pub fn town_after(script: Str) -> Town {
  var town = Town()
  play(edit town, script)
  town
}

// Reads a word of a command or a reply.
pub fn number(word: Str) -> Size { word.to_int() else panic("{word} isn't a number") }

// A command for a small town that has a season. Many are refused.
pub fn random_command(edit rng: Rng, town: Town) -> Text {
  (project, sailing) = ("p{rng.below(4)}", "s{rng.below(3)}")
  (material, count) = ("m{rng.below(3)}", 1 + rng.below(5))
  today = town.calendar?.today else panic("the season is set")
  (soon, later) = (measures.date(today + rng.below(3)), measures.date(today + rng.below(14)))
  lately = measures.date(today - rng.below(8))
  match rng.below(31) {
    0 => "today {soon}"
    1 => "season {soon} {measures.date(today + 8 + rng.below(12))}"
    2 => "material {material} {count} {1 + rng.below(3)} {1 + rng.below(3)}"
    3 => "stock {material} {rng.below(9)}"
    4 => "project {project} {count}"
    5..=8 =>
      "stage {project} t{rng.below(3)} {1 + rng.below(5)} {material}={count} m{rng.below(3)}=1"
    9 => "weathertight {project} t{rng.below(3)}"
    10 => ["drop {project} t{rng.below(3)}", "drop {project}", "release {project}"][rng.below(3)]
    11 => "assign {project} {material} {count}"
    12 => if rng.below(2) == 0 { "protect {project}" } else { "unprotect {project}" }
    13 => "allot"
    14..=15 => "sailing {sailing} {later} {1 + rng.below(12)} {1 + rng.below(12)}"
    16 => "load {sailing}"
    17 => "load {sailing} {["s0", "s1", "s2", "s0 s1", ""][rng.below(5)]}".trim_end()
    18..=19 => "left {sailing} {count}"
    20 => "eta {sailing} {later}"
    21 => if rng.below(4) == 0 { "cancel {sailing}" } else { "land {sailing}" }
    22 => if rng.below(4) == 0 { "finish {project} {soon}" } else { "start {project}" }
    23 => "recover"
    24 => ["today {lately}", "finish {project} {lately}", "season {lately} {soon}"][rng.below(3)]
    25 => "start {project}"
    26 => "landed {lately}"
    27..=28 => "limits {sailing} {1 + rng.below(12)} {1 + rng.below(12)}"
    else => "accept {max(1, town.proposal_number - rng.below(2))}"
  }
}
