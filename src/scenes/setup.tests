// Fitting a setup to sights of marks, and losing it to a bump.
import server/scenarios
import /src/main { with_server }
import ./client { agree, ask, events_after, field, race, says, send_all, track }
import ./crew { find, first_setup, lock_at, set_up, set_up_too_low }

// ## Fits

test "a refused fit says why, and can be mended" with scenarios {
  with_server(() => {
    expect ask("SIGHT Z") == "ERR bad_argument"
    expect set_up(["A", "E", "B"]) == "ERR marks_in_line setup=unset"
    expect set_up(["C", "H"]).starts_with("ERR misfit worst=H residual=0.0")
    expect ask("FORGET H") == "OK setup=unset"
    expect field(ask("FIT"), "marks") == "A,E,B,C"
  })
}

test "a mark that's sighted again goes last, and one with no sight can be forgotten"
    with scenarios {
  with_server(() => {
    first_setup()
    expect ask("FORGET G") == "OK setup=valid"
    lock_at("25.75 88.87")
    send_all(["SIGHT B"])
    fitted = ask("FIT")
    expect field(fitted, "marks") == "C,A,B" and not fitted.contains("moved")
  })
}

test "a fit that moves the station says how far, and leaves the pegs alone" with scenarios {
  with_server(() => {
    first_setup()
    send_all(["POINT P1 60 44 102", "STAKE P1", "PEG"])
    record = ask("PEGS P1")
    wrong = set_up_too_low()
    expect says(wrong, "station=50.000,40.000,102.500") and says(wrong, "moved=0.500 setup=valid")
    expect ask("PEGS P1") == record

    // They also outlast a sight that disputes the setup, a refused fit and the fit that mends it.
    expect set_up(["A"]).starts_with("ERR misfit")
    send_all(["FORGET E"])
    expect says(set_up(["B", "C"]), "moved=0.500 setup=valid")
    expect ask("PEGS P1") == record
  })
}

// ## Bumps

test "a fit gives coordinates, and a bump takes them away until it's redone" with scenarios {
  with_server(() => {
    find("shed")
    before = ask("MEASURE")
    expect field(before, "setup") == "unset" and not before.contains("point=")

    fitted = set_up(["A", "C", "D"])
    expect field(fitted, "marks") == "A,C,D" and field(fitted, "setup") == "valid"
    expect agree("station", fitted, ask("SIM TRUTH"))
    find("shed")
    expect agree("point", ask("MEASURE BOTH"), ask("SIM TRUTH"))

    // This bump is too slight to show on the level.
    expect ask("SIM BUMP 0", "trainer") == "OK setup=invalid"
    for line in ["MEASURE", "MEASURE BOTH", "ANGLES", "LEVEL", "SIGHT A", "FORGET", "MEASURE"] {
      reply = ask(line)
      expect reply.starts_with("OK") and reply.ends_with(" setup=invalid")
      expect not reply.contains("point=")
    }

    expect field(set_up(["B", "C", "F"]), "setup") == "valid"
    find("shed")
    expect agree("point", ask("MEASURE BOTH"), ask("SIM TRUTH"))
  })
}

test "sights from before a bump don't count toward a fit" with scenarios {
  with_server(() => {
    expect set_up(["A", "C"]) == "ERR too_few_marks setup=unset"
    _ = ask("SIM BUMP 0", "trainer")
    expect set_up(["D"]) == "ERR too_few_marks setup=invalid"
  })
}

test "every event after a bump says so" with scenarios {
  with_server(() => {
    _ = set_up(["A", "C", "D"])
    expect track("surveyor").all(line => line.contains(" point="))

    after = events_after("SIM BUMP 0", reply: "OK setup=invalid")
    expect after.all(line => line.ends_with(" face=one warn=none setup=invalid"))
  })
}

test "a bump that races a fit leaves the setup invalid, whichever comes first" with scenarios {
  with_server(() => {
    _ = set_up(["A", "C", "D"])
    replies = race([("FIT", "surveyor"), ("SIM BUMP 0", "trainer")])
    expect replies[0].ends_with(" setup=valid") or replies[0] == "ERR too_few_marks setup=invalid"
    expect field(ask("MEASURE"), "setup") == "invalid"
  })
}
