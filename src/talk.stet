// Handles one connection: it reads each line, runs it, and sends the reply.
import net
import shared_state { SharedState }
import tasks
import server/listener
import ./assistant { tick }
import ./commands
import ./requests
import ./station { Station }

const max_line_size = 1024

// There's one instrument, whoever calls.
pub shared port Instrument = SharedState<Station>

pub const options: listener.Options = listener.Options {
  idle_timeout: 10m,  // A surveyor may think for a while between two shots.
  files_per_connection: 0,
  shutdown_timeout: 4s,
}

// Moves the simulation on in real time, until the server stops.
pub fn run_clock() {
  var due = Clock.monotonic() + tick
  while tasks.sleep(max(due - Clock.monotonic(), 0s)) is :woke {
    shared_state.change(Instrument, (station, _) => station.tick())
    due += tick
  }
}

pub fn handle_connection(edit connection: listener.Connection) {
  loop {
    connection.mark_idle()
    line = connection.read_line(max_line_size).utf8_lossy()
    if line.is_blank() { continue }

    request = requests.parse(line) catch problem {
      connection.send("ERR {problem.name}\n")

      // The caller may be speaking some other protocol.
      if problem is :unknown_command { return }
      continue
    }

    reply = shared_state.change(Instrument, (station, _) => commands.run(edit station, request))
    connection.send("{reply.line()}\n")
  }
}

pub fn send_goodbye(socket: net.Conn, reason: listener.EndReason) {
  match reason {
    :full => _ = Net.write(socket, "ERR server_full\n")
    :too_long => _ = Net.write(socket, "ERR line_too_long\n")
    :draining | :idle | :stopped(_) | :closed | :aborted => {}
  }
}
