// station --listen HOST:PORT [--seed N]
//
// Plays a robotic total station on a made-up lot. README.md describes the protocol.
import cli
import net
import shared_state
import tasks
import server/listener
import ./simulator { Simulator }
import ./talk { Instrument }

data Options is cli.Cli {
  listen: net.Address,  // where callers connect
  seed: Int = 1,        // chooses the hidden errors, the noise and where the circle's zero lies
}

// The exit code is 2 for a bad option, and 1 for any other failure.
fn main() {
  Options { listen: address, seed } = cli.read<Options>("station")
  with Instrument = shared_state.new(Simulator(seed)) {
    has_listened = listener.serve(
      address.host,
      address.port,
      talk.options,
      port => Console.line("listening on {address.line_with_port(port)}"),
      connection => talk.handle_connection(edit connection),
      talk.send_goodbye,
      background: talk.run_clock,
    )
    if not has_listened { tasks.quit(1) }
  }
}
