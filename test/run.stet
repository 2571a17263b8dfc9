// Tries the built server, for what a simulation can't show: real sockets, real time and many
// callers.
import exec
import net
import settings
import tasks
import server/listener { Connection }

const max_files = 400  // This leaves the server room for the 200 trackers, and not many more.

// These are the most points that there can be, with the longest names.
const names: List<Text> = List.filled_by(500, number => number.zero_pad(16))

fn main() {
  program = Env.get("PROGRAM") else panic("PROGRAM isn't set")
  port = settings.port("PORT") else panic("PORT isn't set")
  command = exec.any_program(program, ["--listen", "127.0.0.1:{port}", "--seed", "7"])
  limits = [exec.ResourceLimit { resource: :files, soft: max_files, hard: max_files }]
  :started(server) = exec.start(command, exec.Start { output: :pipe, error: :inherit, limits })
    else panic("the server didn't start")
  if Exec.stream(server, :output)?.next() is none { panic("the server didn't start") }

  socket = net.connect("127.0.0.1", port)
  var surveyor = listener.wrap_outgoing(socket.id(), 30s)
  set_up(edit surveyor)
  find(edit surveyor, "assistant")
  peg_full_drawing(edit surveyor)
  revise_full_drawing(edit surveyor)

  // This is the longest route that fits on a line.
  ask(edit surveyor, "SIM WALK{" 9 9 9 5".repeat(127)}", "OK")
  _ = tasks.map_index(200, _ => watch(port))

  ask(edit surveyor, "SIM BUMP", "OK setup=invalid")
  surveyor.send("MEASURE\n".repeat(2000))
  for _ in 0..2000 { hear(edit surveyor, "ERR out_of_level setup=invalid") }

  fill_up(port)
  ask(edit surveyor, "LEVEL", "OK setup=invalid")

  if exec.stop(server, :term, 10s) is not :exited(0) { panic("the server didn't stop cleanly") }
}

fn set_up(edit surveyor: Connection) {
  for mark in ["A", "C", "D"] {
    find(edit surveyor, mark)
    ask(edit surveyor, "SIGHT {mark}", "OK hz=")
  }

  ask(edit surveyor, "FIT", "OK station=")
}

// Pegs every point where the assistant stands.
fn peg_full_drawing(edit surveyor: Connection) {
  for name in names {
    ask(edit surveyor, "POINT {name} 60 44 -10000", "OK")
    ask(edit surveyor, "STAKE {name}", "OK hz=")
    ask(edit surveyor, "PEG", "OK hz=")
  }

  ask(edit surveyor, "POINT MORE 1 1 1", "ERR too_many_points")
  ask(edit surveyor, "PEGS", "OK pegged={names.join(",")} left=none setup=valid")
}

// Raises every point, which keeps its peg, and then shifts half of them off theirs.
fn revise_full_drawing(edit surveyor: Connection) {
  for name in names {
    ask(edit surveyor, "REVISE {name} 60 44 10000", "OK setup=valid")
  }

  (shifted, kept) = (names[..250], names[250..])
  for name in shifted {
    ask(edit surveyor, "REVISE {name} -10000 10000 0", "OK erased=")
  }

  ask(edit surveyor, "PEGS", "OK pegged={kept.join(",")} left={shifted.join(",")} setup=valid")
}

fn find(edit surveyor: Connection, reflector: Str) {
  for _ in 0..13 {
    ask(edit surveyor, "SEARCH", "OK hz=")
    surveyor.send("SIM TRUTH\n")
    if surveyor.read_line(1024).contains(" reflector={reflector} ") { return }
  }

  panic("{reflector} wasn't found")
}

// Tracks for a second, in which the assistant is walking in plain sight.
fn watch(port: net.Port) {
  socket = net.connect("127.0.0.1", port)
  var watcher = listener.wrap_outgoing(socket.id(), 30s)
  ask(edit watcher, "TRACK ON", "OK")
  for _ in 0..5 { hear(edit watcher, "EVENT OK hz=") }
}

// Holds connections open until the server says that it's full.
fn fill_up(port: net.Port) {
  var sockets = List<net.Conn>()
  for _ in 0..max_files {
    socket = net.connect("127.0.0.1", port)
    var caller = listener.wrap_outgoing(socket.id(), 30s)
    caller.send("RELEASE\n")
    reply = caller.read_line(1024).utf8_lossy()
    if reply == "ERR server_full" { return }
    if not reply.starts_with("OK") { panic("expected OK, and got {reply}") }
    sockets.push(socket)
  }

  panic("the server was never full")
}

fn ask(edit connection: Connection, line: Str, start: Str) {
  connection.send("{line}\n")
  hear(edit connection, start)
}

fn hear(edit connection: Connection, start: Str) {
  reply = connection.read_line(10_000).utf8_lossy()
  if not reply.starts_with(start) { panic("expected {start}, and got {reply}") }
}
