// Handles one connection. A change is confirmed only once it's on disk.
import cores
import error
import net
import server/listener
import server/rules
import ./commands
import ./protocol { Command, Query }
import ./queries
import ./refusal { Refusal }
import ./reply { Reply }
import ./state { database }

const max_line_size = 4_096
const greeting = "ok Last Ship Before Freeze-Up. Type help for the commands.\n"

pub const options: listener.Options = listener.Options {
  idle_timeout: 1h,  // The client is a person, who may be on the phone to the carrier.
  shutdown_timeout: 4s,
  memory_per_connection: 32 << 20,  // Planning works on copies of the town.
}

pub fn handle_connection(edit connection: listener.Connection) {
  connection.send(greeting)
  var has_sent_command = false
  loop {
    connection.mark_idle()
    line = connection.read_line(max_line_size)
    reply = respond(line) catch e {
      match e {
        // A client that begins like this may be speaking another protocol, so its later lines
        // mustn't run as commands.
        Refusal(:unknown) if not has_sent_command => {
          return connection.send(
            "error unknown: there's no such command, so connect again and try help\n"
          )
        }
        Refusal(refusal) => "{refusal.line()}\n"
        error.Error(failure) => {
          Log.line("can't finish a command: {failure}")
          return connection.send(
            "error down: check whether that took effect before you repeat it\n"
          )
        }
      }
    }

    text = reply else return connection.send("ok goodbye\n")
    if text.is_empty() { continue }
    has_sent_command = true
    connection.send(text)
  }
}

pub fn send_goodbye(socket: net.Conn, reason: listener.EndReason) {
  match reason {
    :full => _ = Net.write(socket, "error busy: there are too many connections\n")
    :too_long => _ = Net.write(socket, "error long: a line may have {max_line_size} bytes\n")
    :draining | :idle | :stopped(_) | :closed | :aborted => {}
  }
}

// Returns what to send, or none if the client has quit.
fn respond(line: [u8]) -> Text? {
  match protocol.parse(line) else return "" {
    :query(query) => ask(query).text()
    :command(command) => change(command).text()
    :quit => none
  }
}

fn ask(query: Query) -> Reply {
  town = copy database.state().town
  cores.compute(() => queries.run(town, query)) else fail error.other("the query was canceled")
}

fn change(command: Command) -> Reply {
  database.change(rules.no_caller(), (state, _) => commands.run(edit state.town, command))
}
