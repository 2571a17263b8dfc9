// Keeping design points, choosing one, and being directed to it.
import server/scenarios { close, wait }
import /src/main { with_server }
import ./client { ask, events_after, field, lacks_directions, listen, number, says, send_all }
import ./crew { first_setup, lock_at, walk }

// ## Points

test "design points need no setup, and outlast the caller that added them" with scenarios {
  with_server(() => {
    for line in ["POINT p2 -1 2.5 1e2", "POINT none 0 0 0", "POINT P1 1 1 1", "DROP p1"] {
      expect ask(line, "ann") == "OK setup=unset"
    }

    expect ask("DROP P9", "bo") == "ERR busy setup=unset"
    expect ask("PEGS P9", "bo") == "ERR no_such_point setup=unset"
    close("ann")
    wait(1s)
    expect ask("DROP P9", "bo") == "ERR no_such_point setup=unset"
    expect ask("PEGS") == "OK pegged=none left=P2,NONE setup=unset"
    expect ask("PEGS p2") == "OK stake=P2 design=-1.000,2.500,100.000 peg=none setup=unset"
  })
}

// ## STAKE

test "STAKE needs a setup, and replies as ANGLES does" with scenarios {
  with_server(() => {
    _ = ask("POINT P2 70 40 101.8")
    expect ask("STAKE P2") == "ERR no_setup setup=unset"
    expect ask("STAKE") == "OK setup=unset"

    first_setup()
    expect ask("STAKE p2") == ask("ANGLES")
    _ = ask("TURN 0 90")
    expect ask("POLE 1.2") == "OK setup=valid"
    aim = ask("STAKE P2")
    expect aim == ask("ANGLES") and number(aim, "v").is_near(90.0, 0.01)
  })
}

// ## Directions

test "every caller's shots and events have directions while they have a point" with scenarios {
  with_server(() => {
    first_setup()
    send_all(["POINT P1 62 47 102", "STAKE P1", "TRACK ON"])
    shots = [ask("MEASURE", "bo"), ask("MEASURE BOTH"), listen("surveyor", "", 1s)[0]]
    expect shots.all(shot => shot.contains(" point={field(shot, "point")} stake=P1 away=2.9"))

    after = events_after("SIM BUMP 0", reply: "OK setup=invalid")
    expect after.all(line => line.ends_with(" face=one warn=none setup=invalid"))
  })
}

test "a sight has no directions, and nor has any shot after STAKE alone" with scenarios {
  with_server(() => {
    first_setup()
    send_all(["POINT P1 62 47 102", "STAKE P1"])
    expect lacks_directions(ask("SIGHT E"))
    expect ask("STAKE") == "OK setup=valid"
    expect lacks_directions(ask("MEASURE BOTH"))
  })
}

// ## The boundary

test "a shot's directions lead to a corner of the lot, where it can be pegged" with scenarios {
  with_server(() => {
    first_setup()
    send_all(["POINT K 100 0 102", "STAKE K"])
    for _ in 0..5 {
      walk("SIM WALK 99 1")
      lock_at("102.9 89.1")
      shot = ask("MEASURE BOTH")
      walk("SIM STEP {field(shot, "away")} {field(shot, "right")}")
      expect says(ask("PEG"), "point=100.000,0.000,104.000")
    }
  })
}
