// Which replies have each warning.
import server/scenarios { wait }
import /src/main { with_server }
import ./client { ask, field, number, says, send_all, track }
import ./crew { find, first_setup, lock_at, set_up, set_up_too_low, walk }

// ## crowded and relocked

test "a search warns of a reflector on the same bearing, however much higher" with scenarios {
  with_server(() => {
    find("E")
    aim = ask("ANGLES")

    // The assistant stands 5 m away and 1 cm off the line to E, with the prism 5 degrees above it.
    _ = ask("SIM WALK 49.99 45", "trainer")
    wait(10s)
    _ = ask("TURN {number(aim, "hz") - 1.0} {number(aim, "v")}")
    found = ask("SEARCH 2")
    expect field(ask("SIM TRUTH"), "reflector") == "assistant"
    expect field(found, "warn") == "crowded"
  })
}

test "a crowded lock that's lost and found has both warnings, in either face" with scenarios {
  with_server(() => {
    // The assistant stands in front of mark E, and then goes behind a tree.
    _ = ask("SIM WALK 50 70", "trainer")
    wait(25s)
    find("assistant")
    _ = ask("SIM WALK 32 70", "trainer")
    wait(15s)
    for line in ["ANGLES", "MEASURE", "FLIP", "MEASURE", "MEASURE BOTH"] {
      expect field(ask(line), "warn") == "crowded,relocked"
    }

    expect field(track("watcher")[0], "warn") == "crowded,relocked"
    expect field(ask("LOCK"), "warn") == "none"
  })
}

// ## mark_mismatch

test "a caller hears of a mismatch on a crowded lock" with scenarios {
  with_server(() => {
    _ = set_up(["A", "C", "D"])
    find("sign")
    expect field(ask("SIGHT B"), "warn") == "crowded,mark_mismatch"
  })
}

test "a caller hears of a mismatch that only shows in height" with scenarios {
  with_server(() => {
    // A is as far from E as B is, but it's downhill.
    find("E")
    expect field(ask("SIGHT E"), "warn") == "none"
    find("A")
    expect field(ask("SIGHT B"), "warn") == "mark_mismatch"
  })
}

// ## setup_disputed

test "once a true sight disputes the setup, every shot, event and peg says so" with scenarios {
  with_server(() => {
    first_setup()
    _ = set_up_too_low()
    lock_at("281 91")
    expect field(ask("SIGHT A"), "warn") == "mark_mismatch"
    expect says(ask("MEASURE BOTH"), "point=10.000,70.000,101.900 warn=setup_disputed setup=valid")

    walk("SIM WALK 70 30")
    find("assistant")
    send_all(["POINT P1 70 30 102", "STAKE P1"])
    expect track("watcher").all(event => field(event, "warn") == "setup_disputed")
    for line in ["MEASURE", "MEASURE BOTH", "PEG", "PEGS P1"] {
      expect field(ask(line), "warn") == "setup_disputed"
    }

    for line in ["ANGLES", "FLIP", "LOCK", "STAKE P1"] { expect field(ask(line), "warn") == "none" }
  })
}

// ## on_mark

test "directions and pegs that come from a mark's reflector say so" with scenarios {
  with_server(() => {
    first_setup()
    lock_at("281 91")
    send_all(["POINT P1 62 47 102", "STAKE P1"])
    expect says(ask("MEASURE BOTH"), "away=-55.400 right=12.800 fill=1.600 pole=2.000 warn=on_mark")
    expect track("watcher").all(event => field(event, "warn") == "on_mark")

    send_all(["POINT A 10 70 100.9", "STAKE A"])
    for line in ["PEG", "PEGS A"] { expect field(ask(line), "warn") == "on_mark" }
  })
}
