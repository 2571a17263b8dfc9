// Which replies have each warning.
import server/scenarios { wait }
import /src/main { with_server }
import ./client { ask, field, number, says, send_all, track }
import ./crew { find, first_setup, lock_at, set_up, set_up_too_low, walk }

// ## crowded and relocked

test "a search warns of a reflector on the same bearing, however much higher" with scenarios {
  with_server(() => {
    find("E")
    aim = ask("ANGLES")

    // The assistant stands 5 m away and 1 cm off the line to E, with the prism 5 degrees above it.
    _ = ask("SIM WALK 49.99 45", "trainer")
    wait(10s)
    _ = ask("TURN {number(aim, "hz") - 1.0} {number(aim, "v")}")
    found = ask("SEARCH 2")
    expect field(ask("SIM TRUTH"), "reflector") == "assistant"
    expect field(found, "warn") == "crowded"
  })
}

test "a crowded lock that's lost and found has both warnings, in either face" with scenarios {
  with_server(() => {
    // The assistant stands in front of mark E, and then goes behind a tree.
    _ = ask("SIM WALK 50 70", "trainer")
    wait(25s)
    find("assistant")
    _ = ask("SIM WALK 32 70", "trainer")
    wait(15s)
    for line in ["ANGLES", "MEASURE", "FLIP", "MEASURE", "MEASURE BOTH"] {
      expect field(ask(line), "warn") == "crowded,relocked"
    }

    expect field(track("watcher")[0], "warn") == "crowded,relocked"
    expect field(ask("LOCK"), "warn") == "none"
  })
}

// ## mark_mismatch

test "a caller hears of a mismatch on a crowded lock" with scenarios {
  with_server(() => {
    _ = set_up(["A", "C", "D"])
    find("sign")
    expect field(ask("SIGHT B"), "warn") == "crowded,mark_mismatch"
  })
}

test "a caller hears of a mismatch that only shows in height" with scenarios {
  with_server(() => {
    // A is as far from E as B is, but it's downhill.
    find("E")
    expect field(ask("SIGHT E"), "warn") == "none"
    find("A")
    expect field(ask("SIGHT B"), "warn") == "mark_mismatch"
  })
}

// ## setup_disputed

test "once a true sight disputes the setup, every shot, event and peg says so" with scenarios {
  with_server(() => {
    first_setup()
    _ = set_up_too_low()
    lock_at("281 91")
    expect says(ask("MEASURE BOTH"), "point=10.000,70.000,101.900 warn=none")
    expect field(ask("SIGHT A"), "warn") == "mark_mismatch"
    expect says(ask("MEASURE BOTH"), "point=10.000,70.000,101.900 warn=setup_disputed setup=valid")

    walk("SIM WALK 70 30")
    find("assistant")
    send_all(["POINT P1 70 30 102", "STAKE P1"])
    expect track("watcher").all(event => field(event, "warn") == "setup_disputed")
    for line in ["MEASURE", "MEASURE BOTH", "PEG", "PEGS P1"] {
      expect field(ask(line), "warn") == "setup_disputed"
    }

    for line in ["ANGLES", "FLIP", "LOCK", "STAKE P1"] { expect field(ask(line), "warn") == "none" }
  })
}

test "a wrong setup stays disputed until it's mended, though misfit blames the true sight"
    with scenarios {
  with_server(() => {
    first_setup()
    _ = set_up_too_low()
    send_all(["TURN 281 91", "LOCK", "SIGHT A"])
    expect says(ask("FIT"), "ERR misfit worst=A residual=0.375 setup=valid")
    expect field(ask("MEASURE BOTH"), "warn") == "setup_disputed"

    send_all([
      "FORGET E", "TURN 25.75 88.87", "LOCK", "SIGHT B", "TURN 105 89.64", "LOCK", "SIGHT C",
    ])
    mended = ask("FIT")
    expect says(mended, "station=50.000,40.000,103.000") and says(mended, "moved=0.500 setup=valid")
    lock_at("281 91")
    expect says(ask("MEASURE BOTH"), "point=10.000,70.000,102.400 warn=none")
  })
}

test "a sight of the knocked mark disputes a good setup, until it's forgotten" with scenarios {
  with_server(() => {
    first_setup()
    lock_at("64.5 89")
    expect field(ask("SIGHT H"), "warn") == "mark_mismatch"
    expect says(ask("MEASURE BOTH"), "point=92.070,39.950,103.740 warn=setup_disputed")
    expect says(ask("FIT"), "ERR misfit worst=H residual=0.064 setup=valid")

    send_all(["POINT P1 60 44 102"])
    expect field(ask("STAKE P1"), "warn") == "none"
    expect field(ask("MEASURE"), "warn") == "setup_disputed,on_mark"
    expect track("watcher").all(event => field(event, "warn") == "setup_disputed,on_mark")

    send_all(["FORGET H"])
    expect field(ask("MEASURE"), "warn") == "on_mark"
    fitted = ask("FIT")
    expect fitted.starts_with("OK") and not fitted.contains("moved")
  })
}

// ## on_mark

test "directions and pegs that come from a mark's reflector say so" with scenarios {
  with_server(() => {
    first_setup()
    lock_at("281 91")
    for (name, design, move) in [
      ("P1", "62 47 102", "away=-55.400 right=12.800"),
      ("P2", "60 44 102", "away=-55.600 right=9.200"),
    ] {
      send_all(["POINT {name} {design}", "STAKE {name}"])
      expect says(
        ask("MEASURE BOTH"),
        "point=10.000,70.000,102.400 stake={name} {move} fill=1.600 pole=2.000 warn=on_mark",
      )
    }

    expect field(ask("MEASURE"), "warn") == "on_mark"
    expect track("watcher").all(event => field(event, "warn") == "on_mark")

    send_all(["POINT A 10 70 100.9", "STAKE A"])
    for line in ["PEG", "PEGS A"] { expect says(ask(line), "fill=0.500 pole=2.000 warn=on_mark") }
  })
}

test "a mark's reflector isn't warned of where there are no directions" with scenarios {
  with_server(() => {
    first_setup()
    send_all(["POINT P1 60 44 102", "STAKE P1", "TURN 281 91"])
    for line in ["LOCK", "SIGHT A"] { expect field(ask(line), "warn") == "none" }
    send_all(["STAKE"])
    expect field(ask("MEASURE BOTH"), "warn") == "none"
  })
}

test "the pole's reflector isn't taken for the mark that's 0.5 m below it" with scenarios {
  with_server(() => {
    first_setup()
    send_all(["POINT P1 60 44 102", "STAKE P1"])
    walk("SIM WALK 50 71")
    lock_at("334.4 88.7")
    shot = ask("MEASURE BOTH")
    expect says(shot, "point=50.000,71.000,103.710 stake=P1") and field(shot, "warn") == "crowded"
  })
}

// ## Several at once

test "warnings come in order, and a peg keeps one that later shots have lost" with scenarios {
  with_server(() => {
    first_setup()
    lock_at("64.5 89")
    send_all(["SIGHT H"])
    lock_at("25.75 88.87")
    send_all(["POINT Q 90 72 102", "STAKE Q"])
    expect says(ask("PEG"), "fill=-0.020 pole=2.000 warn=crowded,setup_disputed,on_mark")

    send_all(["FORGET H"])
    expect field(ask("MEASURE BOTH"), "warn") == "crowded,on_mark"
    expect field(ask("PEGS Q"), "warn") == "crowded,setup_disputed,on_mark"
  })
}
