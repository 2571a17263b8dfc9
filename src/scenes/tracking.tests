// Following the assistant, and the events that a tracking caller gets.
import server/scenarios { checkpoint, wait }
import /src/main { with_server }
import ./client { agree, ask, coordinate, field, listen }
import ./crew { find, set_up }

// ## Following a walk

test "the telescope follows the assistant in real time" with scenarios {
  with_server(() => {
    _ = set_up(["A", "C", "D"])
    find("assistant")
    expect ask("SIM WALK 60 10", "trainer") == "ERR no_room setup=valid"
    expect ask("SIM WALK 60 30", "trainer") == "OK setup=valid"
    wait(5s)
    expect coordinate(field(ask("MEASURE"), "point"), 1).is_near(44.0 - 5.0 * 1.4, 0.3)
    expect ask("MEASURE BOTH") == "ERR target_moving setup=valid"

    _ = ask("SIM HALT", "trainer")
    expect field(ask("SIM TRUTH"), "assistant") == field(ask("SIM TRUTH"), "point")
    expect agree("point", ask("MEASURE BOTH"), ask("SIM TRUTH"))
  })
}

test "a tracking caller hears of the walk, the tree and the relock" with scenarios {
  with_server(() => {
    find("assistant")
    _ = ask("SIM WALK 66 52 64 56 58 58", "trainer")
    heard = listen("surveyor", "TRACK ON\n", 16s)
    expect heard[0] == "OK setup=unset" and 79 <= heard.size - 1 <= 80

    var story = heard[1..].map(line => if line.starts_with("EVENT OK hz=") {
      field(line, "warn")
    } else {
      line
    })

    story.dedup()
    expect story == ["none", "EVENT ERR lost_sight setup=unset", "relocked"]

    expect listen("surveyor", "TRACK OFF\n", 2s).last() == "OK setup=unset"
  })
}

// ## The rate of events

// Sends text over and over for 4 s, and counts the events that come back.
fn events_while_sending(text: Str) -> Int {
  end = checkpoint().at + 4000
  var events = 0
  while checkpoint().at < end {
    events += listen("surveyor", text, 50ms).count(line => line.starts_with("EVENT "))
  }

  events
}

test "events keep coming while TRACK ON is repeated" with scenarios {
  with_server(() => {
    _ = ask("TRACK ON")
    expect 19 <= events_while_sending("TRACK ON\n") <= 21
  })
}

const lines: List<Text> = [
  "MARKS", "ANGLES", "TURN 1 90", "FLIP", "LOCK", "SEARCH", "MEASURE", "MEASURE BOTH", "TRACK ON",
  "TILT", "LEVEL", "SIGHT A", "FORGET", "FIT", "RELEASE", "SIM BUMP", "SIM PLACE 5 5",
  "SIM WALK 60 30", "TRACK", "", "POINT P 1 1 1", "DROP P", "POLE 1", "STAKE P", "PEG", "PEGS",
  "SIM STEP 1 1", "REVISE P 2 2 2", "POLE",
]

type Line = Int where 0 <= it < lines.size
type Lines = List<Line> where it.size <= 4

test "whatever else a tracking caller sends, it gets five events a second" (picks: Lines)
    with scenarios {
  with_server(() => {
    _ = ask("TRACK ON")
    expect 19 <= events_while_sending(picks.map(pick => "{lines[pick]}\n").join("")) <= 21
  })
}
