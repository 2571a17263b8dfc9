// Whose turn it is to operate the instrument.
import server/scenarios { close, wait }
import /src/main { with_server }
import ./client { ask, field, listen, race, send_all, track }
import ./crew { first_setup, set_up, set_up_and_peg }

// ## Taking turns

test "one caller operates at a time, until it lets go or hangs up" with scenarios {
  with_server(() => {
    _ = ask("SEARCH", "ann")
    for line in ["TURN 0 90", "SEARCH", "MEASURE BOTH", "SIGHT A", "FORGET", "FIT"] {
      expect ask(line, "bo") == "ERR busy setup=unset"
    }

    expect ask("MEASURE", "bo").starts_with("OK hz=")
    _ = ask("RELEASE", "bo")
    expect ask("FLIP", "bo") == "ERR busy setup=unset"

    _ = ask("RELEASE", "ann")
    expect ask("FLIP", "bo").starts_with("OK")
    expect ask("FLIP", "ann") == "ERR busy setup=unset"

    close("bo")
    wait(1s)
    expect ask("FLIP", "ann").starts_with("OK")
  })
}

test "a refused request takes the turn, and a malformed one doesn't" with scenarios {
  with_server(() => {
    first_setup()
    send_all(["RELEASE"])
    expect ask("POLE 9", "bo") == "ERR bad_argument"
    send_all(["FLIP", "RELEASE"])

    expect ask("STAKE NOPE", "bo") == "ERR no_such_point setup=valid"
    expect ask("FLIP") == "ERR busy setup=valid"
    expect ask("POLE") == "OK pole=2.000 setup=valid"
  })
}

test "while one caller stakes out, another can only watch" with scenarios {
  with_server(() => {
    set_up_and_peg()
    send_all(["POINT P2 70 40 101.8", "POINT P3 62 47 102", "POINT P4 1 1 1", "STAKE P3", "PEG"])
    for line in ["POINT X 1 1 1", "DROP P1", "POLE 2", "STAKE P1", "STAKE", "PEG"] {
      expect ask(line, "bo") == "ERR busy setup=valid"
    }

    expect ask("PEGS", "bo") == "OK pegged=P1,P3 left=P2,P4 setup=valid"
    expect track("bo").all(event => field(event, "stake") == "P3")
  })
}

test "of callers that turn the telescope at once, just one does" with scenarios {
  with_server(() => {
    replies = race([("TURN 0 90", "ann"), ("TURN 1 90", "bo"), ("TURN 2 90", "cy")])
    expect replies.count(reply => reply == "ERR busy setup=unset") == 2
    expect replies.has(ask("ANGLES"))
  })
}

test "of callers that add the same point at once, just one does" with scenarios {
  with_server(() => {
    replies = race([("POINT P 0 0 0", "ann"), ("POINT P 1 0 0", "bo"), ("POINT P 2 0 0", "cy")])
    expect replies.count(reply => reply == "ERR busy setup=unset") == 2
    first = replies.find("OK setup=unset") else panic("nobody added it")
    expect field(ask("PEGS P"), "design") == "{first}.000,0.000,0.000"
  })
}

// ## Silent operators

test "an operator that falls silent loses its turn, and the setup is kept" with scenarios {
  with_server(() => {
    _ = set_up(["A", "C", "D"])
    _ = ask("TURN 0 90")
    wait(10m)
    expect ask("FLIP", "bo").ends_with(" target=unlocked warn=none setup=valid")
  })
}

test "a silent operator keeps its turn for 10 minutes, or as long as it tracks" with scenarios {
  set_time_limit(120s)
  with_server(() => {
    _ = ask("FLIP")
    _ = ask("TRACK ON")
    for _ in 0..11 { _ = listen("surveyor", "", 1m) }
    expect ask("FLIP", "bo") == "ERR busy setup=unset"

    _ = ask("TRACK OFF")
    wait(9m + 50s)
    expect ask("FLIP", "cy") == "ERR busy setup=unset"
    wait(20s)
    expect ask("FLIP", "cy").starts_with("OK")
  })
}
