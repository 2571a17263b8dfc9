// Giving a design point new coordinates.
import server/scenarios { wait }
import /src/main { with_server }
import ./client { ask, events_after, field, lacks_directions, number, race, says, send_all, track }
import ./crew { bump_and_set_up, first_setup, lock_at, set_up_and_peg }

// ## Points

test "a revised point keeps its place, and STAKE turns to where it now is" with scenarios {
  with_server(() => {
    set_up_and_peg()
    send_all(["POINT P2 70 40 101.8", "POINT NEAR 51 40 101.4"])
    bump_and_set_up()
    send_all(["REVISE P2 64 45 101.9", "TURN 0 90"])
    expect ask("PEGS P2") == "OK stake=P2 design=64.000,45.000,101.900 peg=none setup=valid"
    expect ask("PEGS") == "OK pegged=P1 left=P2,NEAR setup=valid"
    expect says(ask("STAKE P2"), "OK hz=44.8330 v=86.5353 target=unlocked warn=none setup=valid")
  })
}

test "revising the current point doesn't turn the telescope" with scenarios {
  with_server(() => {
    first_setup()
    send_all(["POINT P2 64 45 101.9", "TURN 0 90"])
    aim = ask("STAKE P2")
    expect ask("REVISE P2 50.5 40 101.4") == "OK setup=valid"
    expect ask("ANGLES") == aim
  })
}

test "a refused revision says why, and changes nothing" with scenarios {
  with_server(() => {
    first_setup()
    send_all(["POINT NEAR 51 40 101.4"])
    expect ask("REVISE P9 1 1 1") == "ERR no_such_point setup=valid"
    for line in ["REVISE NEAR 10001 1 1", "REVISE NEAR 1 1", "REVISE a,b 1 1 1"] {
      expect ask(line) == "ERR bad_argument"
    }

    expect ask("POINT NEAR 1 1 1") == "ERR name_taken setup=valid"
    expect ask("REVISE NEAR 1 1 1", "bo") == "ERR busy setup=valid"
    expect ask("REVISE P9 1 1 1", "bo") == "ERR busy setup=valid"
    expect ask("PEGS NEAR") == "OK stake=NEAR design=51.000,40.000,101.400 peg=none setup=valid"
  })
}

test "a revision needs no setup" with scenarios {
  with_server(() => {
    send_all(["POINT NEAR 51 40 101.4", "SIM BUMP 0"])
    expect ask("REVISE NEAR -10000 10000 0") == "OK setup=invalid"
    expect ask("PEGS NEAR")
      == "OK stake=NEAR design=-10000.000,10000.000,0.000 peg=none setup=invalid"
  })
}

test "a full drawing can be revised" with scenarios {
  with_server(() => {
    set_up_and_peg()
    send_all(["POINT NEAR 51 40 101.4", "SIM BUMP 0"])
    for count in 1..=498 { send_all(["POINT MORE-{count} 1 1 1"]) }
    expect ask("POINT LAST 1 1 1") == "ERR too_many_points setup=invalid"
    expect ask("REVISE NEAR 55 40 101.5") == "OK setup=invalid"
    expect ask("PEGS").starts_with("OK pegged=P1 left=NEAR,")
  })
}

// ## Pegs

test "a new level keeps the peg, and changes its fill" with scenarios {
  with_server(() => {
    set_up_and_peg()
    send_all(["POLE 1.5"])
    bump_and_set_up()
    peg = field(ask("PEGS P1"), "peg")
    expect ask("REVISE p1 62 47 102.15") == "OK setup=valid"
    expect says(
      ask("PEGS P1"),
      "OK stake=P1 design=62.000,47.000,102.150 peg=62.000,47.000,101.710 fill=0.440 pole=2.000"
        + " warn=none setup=valid",
    )

    expect ask("REVISE P1 62 47 101.5") == "OK setup=valid"
    record = ask("PEGS P1")
    expect field(record, "peg") == peg and says(record, "fill=-0.210")
    expect ask("REVISE P1 62 47 101.5") == "OK setup=valid"
    expect ask("PEGS P1") == record
  })
}

test "a point that's revised onto another's peg is pegged apart from it" with scenarios {
  with_server(() => {
    set_up_and_peg()
    record = ask("PEGS P1")
    send_all([
      "POINT P2 64 45 101.9",
      "POINT NEAR 51 40 101.4",
      "STAKE P2",
      "REVISE P2 62 47 101.6",
    ])
    expect says(ask("PEG"), "stake=P2 away=0.000 right=0.000 fill=-0.110 pole=2.000 warn=none")
    expect ask("PEGS") == "OK pegged=P1,P2 left=NEAR setup=valid"
    expect ask("PEGS P1") == record
  })
}

test "a corner that's shifted off its peg is left to peg again, in its old place" with scenarios {
  with_server(() => {
    set_up_and_peg()
    send_all(["POINT P2 2 2 2", "REVISE P1 62.5 47 102"])
    expect ask("PEGS") == "OK pegged=none left=P1,P2 setup=valid"
    expect ask("PEGS P1") == "OK stake=P1 design=62.500,47.000,102.000 peg=none setup=valid"
    expect ask("PEG") == "ERR off_point setup=valid"

    shot = ask("MEASURE BOTH")
    send_all(["SIM STEP {field(shot, "away")} {field(shot, "right")}"])
    wait(1s)
    send_all(["PEG"])
    expect ask("PEGS") == "OK pegged=P1 left=P2 setup=valid"
  })
}

test "a mistyped revision that erases a peg says where it was" with scenarios {
  with_server(() => {
    first_setup()
    send_all(["POINT P1 60 44 102", "STAKE P1", "PEG"])
    peg = field(ask("PEGS P1"), "peg")
    expect ask("REVISE P1 60 44 102.1") == "OK setup=valid"
    reply = ask("REVISE P1 60.02 44 102")
    expect reply == "OK erased={peg} setup=valid" and says(reply, "erased=60.000,44.000,101.640")

    expect ask("REVISE P1 60 44 102") == "OK setup=valid"
    expect ask("PEGS P1") == "OK stake=P1 design=60.000,44.000,102.000 peg=none setup=valid"
  })
}

test "a revision erases a peg even while none could be measured again" with scenarios {
  with_server(() => {
    first_setup()
    lock_at("25.75 88.87")
    send_all(["POINT Q 90 72 102", "STAKE Q", "PEG", "SIM BUMP 900"])
    expect ask("PEG") == "ERR no_setup setup=invalid"
    expect says(ask("REVISE Q 91 72 102"), "OK erased=90.000,72.000,102.020 setup=invalid")
    expect ask("PEGS") == "OK pegged=none left=Q setup=invalid"
  })
}

// ## Directions

test "a revision doesn't make its point current" with scenarios {
  with_server(() => {
    set_up_and_peg()
    send_all(["STAKE", "REVISE P1 62 47 101.5"])
    expect lacks_directions(ask("MEASURE"))
  })
}

test "shots and events lead to the current point as it was last revised" with scenarios {
  with_server(() => {
    set_up_and_peg()
    bump_and_set_up()
    lock_at("34.2 87.1")
    send_all([
      "POINT P2 70 40 101.8",
      "STAKE P2",
      "REVISE P2 50.5 40 101.4",
      "REVISE P2 64 45 101.9",
    ])
    point = "point=62.000,47.000,103.710"
    expect says(ask("MEASURE BOTH"), "{point} stake=P2 away=0.724 right=2.734 fill=0.190")

    send_all(["REVISE P2 63 49 101.6"])
    expect says(ask("MEASURE BOTH"), "{point} stake=P2 away=1.869 right=-1.227 fill=-0.110")
    events = track("watcher")
    expect events.all(event => field(event, "stake") == "P2")
    for (name, length) in [("away", 1.869), ("right", -1.227), ("fill", -0.11)] {
      expect events.all(event => number(event, name).is_near(length, 0.010))
    }
  })
}

test "a caller that's already tracking gets new directions from its next event on" with scenarios {
  with_server(() => {
    first_setup()
    send_all(["POINT P1 62 47 102", "STAKE P1", "TRACK ON"])
    after = events_after("REVISE P1 60 44 101.64", reply: "OK setup=valid")
    for name in ["away", "right", "fill"] {
      expect after.all(event => number(event, name).is_near(0.0, 0.010))
    }
  })
}

test "a shot that races two revisions has all its directions from one design" with scenarios {
  with_server(() => {
    first_setup()
    send_all(["POINT P1 62 47 102", "STAKE P1", "RELEASE"])
    replies =
      race([("REVISE P1 60 44 103", "ann"), ("REVISE P1 60 44 104", "bo"), ("MEASURE", "cy")])
    first = replies.find("OK setup=valid") else panic("nobody revised it")
    expect replies[1 - first] == "ERR busy setup=valid"
    expect field(ask("PEGS P1"), "design") == "60.000,44.000,{103 + first}.000"

    (away, fill) = (number(replies[2], "away"), number(replies[2], "fill"))
    expect (away.is_near(2.971, 0.010) and fill.is_near(0.36, 0.010))
      or (away.is_near(0.0, 0.010) and fill.is_near(1.36 + F64(first), 0.010))
  })
}
