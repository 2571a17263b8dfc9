// Keeping design points, choosing one, and being directed to it.
import server/scenarios { close, wait }
import /src/main { with_server }
import ./client { ask, events_after, field, lacks_directions, listen, number, says, send_all }
import ./crew { find, first_setup, lock_at, set_up, set_up_and_peg, walk }

// ## Points

test "design points need no setup, and outlast the caller that added them" with scenarios {
  with_server(() => {
    for line in ["POINT p2 -1 2.5 1e2", "POINT none 0 0 0", "POINT P1 1 1 1", "DROP p1"] {
      expect ask(line, "ann") == "OK setup=unset"
    }

    expect ask("DROP P9", "bo") == "ERR busy setup=unset"
    expect ask("PEGS P9", "bo") == "ERR no_such_point setup=unset"
    close("ann")
    wait(1s)
    expect ask("DROP P9", "bo") == "ERR no_such_point setup=unset"
    expect ask("PEGS") == "OK pegged=none left=P2,NONE setup=unset"
    expect ask("PEGS p2") == "OK stake=P2 design=-1.000,2.500,100.000 peg=none setup=unset"
  })
}

// ## STAKE

test "STAKE needs a setup, and replies as ANGLES does" with scenarios {
  with_server(() => {
    _ = ask("POINT P2 70 40 101.8")
    expect ask("STAKE P2") == "ERR no_setup setup=unset"
    expect ask("STAKE") == "OK setup=unset"

    first_setup()
    expect ask("STAKE p2") == ask("ANGLES")
    _ = ask("TURN 0 90")
    expect ask("POLE 1.2") == "OK setup=valid"
    aim = ask("STAKE P2")
    expect aim == ask("ANGLES") and number(aim, "v").is_near(90.0, 0.01)
  })
}

test "STAKE turns a free telescope to the point, in either face" with scenarios {
  with_server(() => {
    first_setup()
    send_all(["POINT P2 70 40 101.8", "TURN 0 90"])
    expect says(ask("STAKE P2"), "OK hz=64.4236 v=87.7094 target=unlocked warn=none setup=valid")
    send_all(["TURN 0 270"])
    expect says(ask("STAKE P2"), "hz=244.4236 v=272.2906")
  })
}

test "a refused POINT or STAKE says why, and the current point stays" with scenarios {
  with_server(() => {
    set_up_and_peg()
    send_all(["POINT P2 70 40 101.8", "STAKE P2"])
    expect ask("POINT p2 1 1 1") == "ERR name_taken setup=valid"
    expect ask("POINT a,b 1 1 1") == "ERR bad_argument"
    expect ask("POINT P9 10001 1 1") == "ERR bad_argument"
    expect ask("STAKE P9") == "ERR no_such_point setup=valid"
    send_all(["POINT near 51 40 101.4"])
    expect ask("STAKE NEAR") == "ERR too_close setup=valid"
    expect ask("PEGS") == "OK pegged=P1 left=P2,NEAR setup=valid"
    find("shed")
    expect field(ask("MEASURE"), "stake") == "P2"
  })
}

// ## Directions

test "STAKE keeps the lock, and the next shot says how to get to the point" with scenarios {
  with_server(() => {
    first_setup()
    expect ask("POINT p1 62 47 102") == "OK setup=valid"
    expect field(ask("STAKE P1"), "target") == "locked"
    expect field(ask("SIM TRUTH"), "reflector") == "assistant"
    expect says(
      ask("MEASURE BOTH"),
      "point=60.000,44.000,103.640 stake=P1 away=2.971 right=-2.043 fill=0.360 pole=2.000"
        + " warn=none setup=valid",
    )
  })
}

test "every caller's shots and events have directions while they have a point" with scenarios {
  with_server(() => {
    first_setup()
    send_all(["POINT P1 62 47 102", "STAKE P1", "TRACK ON"])
    shots = [ask("MEASURE", "bo"), ask("MEASURE BOTH"), listen("surveyor", "", 1s)[0]]
    expect shots.all(shot => shot.contains(" point={field(shot, "point")} stake=P1 away=2.9"))

    after = events_after("SIM BUMP 0", reply: "OK setup=invalid")
    expect after.all(line => line.ends_with(" face=one warn=none setup=invalid"))
  })
}

test "a sight has no directions, and nor has any shot after STAKE alone" with scenarios {
  with_server(() => {
    first_setup()
    send_all(["POINT P1 62 47 102", "STAKE P1"])
    expect lacks_directions(ask("SIGHT E"))
    expect ask("STAKE") == "OK setup=valid"
    expect lacks_directions(ask("MEASURE BOTH"))
  })
}

test "a bump stops the staking, and a new setup goes on with the same point and pole"
    with scenarios {
  with_server(() => {
    first_setup()
    send_all([
      "POINT P1 62 47 102",
      "POINT AT-B 90 72 102.52",
      "POLE 1.5",
      "STAKE AT-B",
      "SIM BUMP 0",
    ])
    expect ask("MEASURE").words().map(word => word.cut('=').0)
      == ["OK", "hz", "v", "sd", "face", "warn", "setup"]
    expect ask("STAKE P1") == "ERR no_setup setup=invalid"
    expect ask("PEG") == "ERR no_setup setup=invalid"

    expect field(set_up(["B", "C", "A"]), "setup") == "valid"
    find("B")
    expect says(ask("MEASURE BOTH"), "stake=AT-B away=0.000 right=0.000 fill=0.000")
  })
}

test "dropping the current point ends the directions, and takes just its own peg" with scenarios {
  with_server(() => {
    set_up_and_peg()
    send_all(["POINT P2 70 40 101.8", "POINT P3 62 47 102", "STAKE P3", "PEG", "DROP P3"])
    expect lacks_directions(ask("MEASURE BOTH"))
    expect ask("PEGS") == "OK pegged=P1 left=P2 setup=valid"
  })
}

// ## The boundary

test "a shot's directions lead to a corner of the lot, where it can be pegged" with scenarios {
  with_server(() => {
    first_setup()
    send_all(["POINT K 100 0 102", "STAKE K"])
    for _ in 0..5 {
      walk("SIM WALK 99 1")
      lock_at("102.9 89.1")
      shot = ask("MEASURE BOTH")
      expect says(shot, "away=1.405 right=0.160")
      walk("SIM STEP {field(shot, "away")} {field(shot, "right")}")
      peg = ask("PEG")
      expect says(peg, "point=100.000,0.000,104.000")
        and says(peg, "fill=0.000 pole=2.000 warn=none")
    }
  })
}

test "a step may aim 10 cm past a corner and stop there, and a walk may not" with scenarios {
  with_server(() => {
    first_setup()
    walk("SIM WALK 100 0")
    for line in ["SIM STEP 0.12 0", "SIM WALK 100.01 0"] {
      expect ask(line) == "ERR no_room setup=valid"
    }

    walk("SIM STEP 0.09 0")
    expect field(ask("SIM TRUTH"), "assistant") == "100.000,0.000,104.000"
  })
}
