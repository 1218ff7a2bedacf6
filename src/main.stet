// folder --listen HOST:PORT [--manual-clock]
//
// A simulated folding machine for a laundry. README.md lists its commands.

import cli
import codec
import net
import tasks
import server/listener
import ./state { Shared }
import ./talk

data Options is cli.Cli {
  listen: net.Address,  // where clients connect
  manual_clock: Bool,   // move the belt only when a client sends ADVANCE
}

// The exit code is 2 for a bad option, and 1 for any other failure.
pub fn main() {
  Options { listen: address, manual_clock } = cli.read<Options>("folder")
  started = if manual_clock { none } else { Clock.monotonic() }

  // Nothing is saved and a clock can repeat itself, so only chance can keep two runs' names apart.
  run_name = codec.hex(Random.bytes(16))
  with Shared = state.new(run_name, started) {
    has_listened = listener.serve(
      address.host,
      address.port,
      talk.options,
      port => Console.line("listening on {address.line_with_port(port)}"),
      connection => talk.handle_connection(edit connection),
      talk.send_goodbye,
    )
    if not has_listened { tasks.quit(1) }
  }
}
