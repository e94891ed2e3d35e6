// Helpers that run lines against a town as talk.stet does, but with no network or disk.
import ./commands
import ./protocol
import ./queries
import ./town { Town }

// Returns the reply, without its last newline.
pub fn send(edit town: Town, line: Str) -> Text {
  var draft = copy town
  reply = respond(edit draft, line) catch refusal { return refusal.line() }
  town = draft
  reply.trim_end()
}

fn respond(edit town: Town, line: Str) -> Text {
  match protocol.parse(line) {
    some(:query(query)) => queries.run(town, query).text()
    some(:command(command)) => commands.run(edit town, command).text()
    some(:quit) | none => "ok"
  }
}

// Sends each line of a script, and expects it to be accepted.
pub fn play(edit town: Town, script: Str) {
  for line in script.lines() {
    reply = send(edit town, line)
    if reply.starts_with("error") { panic("{line} gave {reply}") }
  }
}

pub fn town_after(script: Str) -> Town {
  var town = Town()
  play(edit town, script)
  town
}
