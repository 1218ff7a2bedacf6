// Handles one connection: it reads each request, has it answered, and sends the reply.
import net
import shared_state
import tasks
import server/listener
import ./catalog { Catalog }
import ./refusal { Refusal }
import ./replies
import ./requests { Command }
import ./state { Shared }

const max_line_size = 1024

pub const options: listener.Options = listener.Options {
  shutdown_timeout: 4s,
  files_per_connection: 0,
  memory_per_connection: 256 << 10,  // A whole catalog, or the longest reply.
  limits: tasks.Limits { cpu: :per_slice(10s), memory: 16 << 20 },
}

pub fn handle_connection(edit connection: listener.Connection) {
  loop {
    connection.mark_idle()  // A shutdown doesn't wait for a connection that is between requests.
    command = read_command(edit connection) catch Refusal(refusal) {
      connection.send("{replies.refused(refusal)}\n")
      continue
    }

    // The client may be speaking some other protocol, so this closes the connection.
    known = command else return connection.send("ERR command that isn't a command\n")
    connection.send("{answer(known)}\n")
  }
}

fn read_command(edit connection: listener.Connection) -> Command? {
  match requests.parse_opening(connection.read_line(max_line_size)) {
    :whole(command) => command
    :catalog(entries) => :load_catalog(read_catalog(edit connection, entries))
    :not_a_command => none
  }
}

// Reads all the entries even after a bad one, so that the rest aren't taken for commands.
fn read_catalog(edit connection: listener.Connection, entries: Int) -> Catalog {
  var linens = Catalog.empty()
  for number in 1..=entries {
    line = connection.read_line(max_line_size)
    requests.add_entry(edit linens, line) catch refusal {
      for _ in number..entries { _ = connection.read_line(max_line_size) }

      fail Refusal { ..refusal, message: "entry {number}: {refusal.message}" }
    }
  }

  linens
}

fn answer(command: Command) -> Text {
  shared_state.change(
    Shared,
    (state, _) => state.answer(command, Clock.monotonic()),
  ) catch refusal {
    replies.refused(refusal)
  }
}

// The listener calls this whenever a connection ends, unless handle_connection returned normally.
pub fn send_goodbye(socket: net.Conn, reason: listener.EndReason) {
  match reason {
    :full => _ = Net.write(socket, "ERR overloaded the server has no room for this connection\n")
    :too_long => _ = Net.write(socket, "ERR too_long a line may have {max_line_size} bytes\n")
    :draining | :idle | :stopped(_) | :closed | :aborted => {}
  }
}
