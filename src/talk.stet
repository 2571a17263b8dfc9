// Handles one connection: it reads each line, runs it, and sends the reply.
import net
import shared_state { SharedState }
import tasks
import server/listener
import ./assistant { tick }
import ./requests { Request }
import ./simulator { CallerId, Simulator }

const max_line_size = 1024
const ticks_per_event = 2
const ticked = tasks.Notify.new()

// There's one instrument, whoever calls.
pub shared port Instrument = SharedState<Simulator>

// However a connection ends, it gives up its turn at the instrument.
unique type Caller { id: CallerId } cleanup release(id)

fn release(id: CallerId) {
  shared_state.change(Instrument, (simulator, _) => simulator.release(id))
}

pub const options: listener.Options = listener.Options {
  idle_timeout: 10m,  // A surveyor may think for a while between two shots.
  read_timeout: 60s,
  files_per_connection: 0,
  shutdown_timeout: 4s,
}

// Moves the simulation on in real time, until the server stops.
pub fn run_clock() {
  var due = Clock.monotonic() + tick
  while tasks.sleep(max(due - Clock.monotonic(), 0s)) is :woke {
    shared_state.change(Instrument, (simulator, tx) => {
      simulator.tick()
      tx.wake_all(ticked)
    })

    due += tick
  }
}

pub fn handle_connection(edit connection: listener.Connection) {
  caller = Caller { id: shared_state.change(Instrument, (simulator, _) => simulator.admit()) }
  var event_due: Int? = none  // While the caller is tracking, the tick of its next measurement.
  loop {
    if event_due is some(due) and current_tick() >= due {
      // A caller that reads slowly misses measurements, and none pile up here.
      connection.send("EVENT {run(caller.id, :measure(:current))}\n")
      event_due = current_tick() + ticks_per_event
    }

    line = next_line(edit connection, event_due) else continue
    if line.is_blank() { continue }

    request = requests.parse(line) catch problem {
      connection.send("ERR {problem.name}\n")

      // The caller may be speaking some other protocol.
      if problem is :unknown_command { return }
      continue
    }

    connection.send("{run(caller.id, request)}\n")
    if request is :track(is_on) {
      event_due = if is_on { event_due else (current_tick() + ticks_per_event) } else { none }
      connection.idle_timeout = if is_on { forever } else { options.idle_timeout }
    }
  }
}

// Returns none if an event falls due first.
fn next_line(edit connection: listener.Connection, event_due: Int?) -> Text? {
  connection.mark_idle()
  due = event_due else return connection.read_line(max_line_size).utf8_lossy()
  connection.read_line_or(max_line_size, ticked, () => current_tick() >= due)?.utf8_lossy()
}

fn current_tick() -> Int {
  shared_state.read(Instrument, simulator => simulator.station.ticks)
}

fn run(caller: CallerId, request: Request) -> Text {
  shared_state.change(Instrument, (simulator, _) => simulator.run(caller, request)).line()
}

pub fn send_goodbye(socket: net.Conn, reason: listener.EndReason) {
  match reason {
    :full => _ = Net.write(socket, "ERR server_full\n")
    :too_long => _ = Net.write(socket, "ERR line_too_long\n")
    :draining | :idle | :stopped(_) | :closed | :aborted => {}
  }
}
