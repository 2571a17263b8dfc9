// Giving a design point new coordinates.
import server/scenarios
import /src/main { with_server }
import ./client { ask, events_after, field, number, race, send_all }
import ./crew { first_setup }

// ## Pegs

test "a mistyped revision that erases a peg says where it was" with scenarios {
  with_server(() => {
    first_setup()
    send_all(["POINT P1 60 44 102", "STAKE P1", "PEG"])
    peg = field(ask("PEGS P1"), "peg")
    expect ask("REVISE P1 60.02 44 102") == "OK erased={peg} setup=valid"
    expect ask("REVISE P1 60 44 102") == "OK setup=valid"
    expect field(ask("PEGS P1"), "peg") == "none"
  })
}

// ## Directions

test "a caller that's already tracking gets new directions from its next event on" with scenarios {
  with_server(() => {
    first_setup()
    send_all(["POINT P1 62 47 102", "STAKE P1", "TRACK ON"])
    after = events_after("REVISE P1 60 44 101.64", reply: "OK setup=valid")
    for name in ["away", "right", "fill"] {
      expect after.all(event => number(event, name).is_near(0.0, 0.010))
    }
  })
}

test "a shot that races two revisions has all its directions from one design" with scenarios {
  with_server(() => {
    first_setup()
    send_all(["POINT P1 62 47 102", "STAKE P1", "RELEASE"])
    replies =
      race([("REVISE P1 60 44 103", "ann"), ("REVISE P1 60 44 104", "bo"), ("MEASURE", "cy")])
    first = replies.find("OK setup=valid") else panic("nobody revised it")
    expect replies[1 - first] == "ERR busy setup=valid"
    expect field(ask("PEGS P1"), "design") == "60.000,44.000,{103 + first}.000"

    (away, fill) = (number(replies[2], "away"), number(replies[2], "fill"))
    expect (away.is_near(2.971, 0.010) and fill.is_near(0.36, 0.010))
      or (away.is_near(0.0, 0.010) and fill.is_near(1.36 + F64(first), 0.010))
  })
}
