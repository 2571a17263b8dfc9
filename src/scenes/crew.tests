// The jobs that a survey crew does in many scenes. The aims are for a seed of 1.
import server/scenarios { wait }
import ./client { ask, field, send_all }

// ## Aiming and walking

// Searches until it's on the named reflector, by what only the simulator knows.
pub fn find(reflector: Str) {
  for _ in 0..20 {
    _ = ask("SEARCH")
    if field(ask("SIM TRUTH"), "reflector") == reflector { return }
  }

  panic("{reflector} wasn't found")
}

pub fn lock_at(aim: Str) { send_all(["TURN {aim}", "LOCK"]) }

// Sends the assistant off, and waits out any walk of up to 70 m.
pub fn walk(line: Str) {
  expect ask(line) == "OK setup=valid"
  wait(50s)
}

// ## Setting up

// Sights these marks, and returns the reply to FIT.
pub fn set_up(marks: [Str]) -> Text {
  for mark in marks {
    find(mark)
    expect ask("SIGHT {mark}").starts_with("OK")
  }

  ask("FIT")
}

// README.md's first setup, as far as its MEASURE BOTH. It leaves the lock on the assistant.
pub fn first_setup() {
  send_all([
    "SEARCH", "SIGHT B", "TURN 105 90", "LOCK", "SIGHT C", "TURN 281 91", "LOCK", "SIGHT A", "FIT",
    "TURN 42.5 87", "LOCK", "MEASURE BOTH",
  ])
}

// Bumps the tripod, which shifts and twists it a little, and sets up again there.
pub fn bump_and_set_up() {
  send_all(["SIM BUMP 0"])
  expect field(set_up(["B", "C", "A"]), "setup") == "valid"
}

// Replaces the first setup with one that's 0.5 m low, and returns the reply to its FIT.
pub fn set_up_too_low() -> Text {
  send_all(["FORGET"])
  sight_assistant_as("E", "50 71", "334.4 88.7")
  sight_assistant_as("B", "90 72", "25.75 88.3")
  sight_assistant_as("C", "85 10", "105 89")
  ask("FIT")
}

// Sights the assistant's prism over a mark, which is 0.5 m above that mark's own.
fn sight_assistant_as(mark: Str, spot: Str, aim: Str) {
  walk("SIM WALK {spot}")
  lock_at(aim)
  expect field(ask("SIGHT {mark}"), "warn") == "crowded,mark_mismatch"
}

// ## Staking

// Makes the first setup, and pegs P1 as README.md does. P1 stays current, and the assistant stays
// there.
pub fn set_up_and_peg() {
  first_setup()
  send_all(["POINT P1 62 47 102", "STAKE P1", "SIM STEP 2.971 -2.043"])
  wait(3s)
  send_all(["PEG"])
}
