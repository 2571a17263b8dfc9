// How a scene talks to the server, and reads what it says.
import tasks
import server/scenarios { write_bytes, write_bytes_until }

// ## Sending

// Sends a line on the named connection, which stays open, and returns the reply.
pub fn ask(line: Str, caller: Str = "surveyor") -> Text {
  write_bytes(caller, "{line}\n", 1s).bytes().utf8_lossy().trim()
}

pub fn send_all(lines: [Str]) {
  for line in lines { expect ask(line).starts_with("OK") }
}

// Sends text, and returns the lines that arrive in the next while.
pub fn listen(caller: Str, text: Str, time: Duration) -> List<Text> {
  heard = write_bytes_until(caller, text, time, _ => false).bytes().utf8_lossy()
  heard.lines().map(line => "{line}")
}

// Sends each line from its caller at the same time, and returns their replies.
pub fn race(steps: [(Str, Str)]) -> List<Text> {
  simulate(only: [], () => tasks.map(steps, ((line, caller)) => ask(line, caller)))
}

// ## Events

// Turns tracking on, and returns the first second's events.
pub fn track(caller: Str) -> List<Text> {
  heard = listen(caller, "TRACK ON\n", 1s)
  expect heard[1..].size >= 4
  heard[1..]
}

// Sends a line from the surveyor, who's tracking, and returns a second's events from after `reply`.
pub fn events_after(line: Str, reply: Str) -> List<Text> {
  heard = listen("surveyor", "{line}\n", 1s)
  events = heard[(heard.find(reply) else panic("no reply")) + 1..]
  expect events.size >= 4
  events
}

// ## Reading replies

// The value of a reply's `name=value` field.
pub fn field(reply: Str, name: Str) -> Text {
  for word in reply.words() {
    if word.strip_prefix("{name}=") is some(value) { return value }
  }

  panic("there's no {name} in {reply}")
}

pub fn number(reply: Str, name: Str) -> F64 {
  field(reply, name).to_float() else panic("{name} isn't a number in {reply}")
}

pub fn coordinate(triple: Str, axis: Int) -> F64 {
  triple.split(',').get(axis)?.to_float() else panic("{triple} isn't three numbers")
}

// Whether two replies agree about a field's three coordinates, by default to 3 mm.
pub fn agree(name: Str, reply: Str, truth: Str, tolerance: F64 = 0.0031) -> Bool {
  (ours, theirs) = (field(reply, name), field(truth, name))
  [0, 1, 2].all(axis => coordinate(ours, axis).is_near(coordinate(theirs, axis), tolerance))
}

// Whether a reply has these words in a row. Its lengths may differ by 3 mm, and its angles by 0.01.
pub fn says(reply: Str, wanted: Str) -> Bool {
  (ours, theirs) = (reply.words().list(), wanted.words().list())
  any start in 0..=ours.size - theirs.size {
    every at, word in theirs { is_like(ours[start + at], word) }
  }
}

fn is_like(ours: Str, theirs: Str) -> Bool {
  (name, value) = theirs.cut('=')
  if ours.cut('=').0 != name { return false }
  match name {
    "hz" | "v" => number(ours, name).is_near(number(theirs, name), 0.01)
    "away" | "right" | "fill" | "moved" | "residual" =>
      number(ours, name).is_near(number(theirs, name), 0.0031)
    "station" | "point" | "peg" | "erased" if value != "none" => agree(name, ours, theirs)
    else => ours == theirs
  }
}

// Whether a shot has coordinates, and no directions after them.
pub fn lacks_directions(shot: Str) -> Bool { shot.contains(" point={field(shot, "point")} warn=") }
