// Recording pegs, and what they keep.
import server/scenarios
import /src/main { with_server }
import ./client { ask, field, listen, race, says, send_all }
import ./crew { first_setup, lock_at, set_up_and_peg }

// ## Pegging

test "PEG needs a current point, with the pole standing on it" with scenarios {
  with_server(() => {
    first_setup()
    expect ask("PEGS") == "OK pegged=none left=none setup=valid"
    expect ask("PEG") == "ERR no_stake setup=valid"

    send_all(["POINT P1 62 47 102", "STAKE P1"])
    expect ask("PEG") == "ERR off_point setup=valid"
    expect ask("PEGS p1") == "OK stake=P1 design=62.000,47.000,102.000 peg=none setup=valid"
  })
}

test "once the assistant has stepped to the point, PEG records the pole's foot" with scenarios {
  with_server(() => {
    first_setup()
    send_all(["POINT P1 62 47 102", "STAKE P1"])
    expect listen("surveyor", "SIM STEP 2.971 -2.043\nPEG\n", 3s)
      == ["OK setup=valid", "ERR target_moving setup=valid"]
    expect says(
      ask("PEG"),
      "face=both point=62.000,47.000,103.710 stake=P1 away=0.000 right=0.000 fill=0.290"
        + " pole=2.000 warn=none",
    )
    expect says(
      ask("PEGS P1"),
      "OK stake=P1 design=62.000,47.000,102.000 peg=62.000,47.000,101.710 fill=0.290 pole=2.000"
        + " warn=none setup=valid",
    )
  })
}

test "a peg keeps its shot's warnings" with scenarios {
  with_server(() => {
    first_setup()
    lock_at("25.75 88.87")
    send_all(["POINT at-b 90 72 102.52", "POLE 1.5", "STAKE AT-B"])
    expect field(ask("SIM TRUTH"), "reflector") == "B"
    expect field(ask("PEG"), "warn") == "crowded,on_mark"
    expect says(
      ask("PEGS AT-B"),
      "peg=90.000,72.000,102.520 fill=0.000 pole=1.500 warn=crowded,on_mark",
    )
  })
}

test "DROP takes a peg away with its point, and doesn't say erased" with scenarios {
  with_server(() => {
    first_setup()
    send_all(["POLE 0", "POINT Z 60 44 103.64", "STAKE Z"])
    expect says(ask("PEG"), "fill=0.000 pole=0.000 warn=none")
    expect says(ask("PEGS Z"), "peg=60.000,44.000,103.640")
    expect ask("DROP Z") == "OK setup=valid"
    expect ask("PEGS") == "OK pegged=none left=none setup=valid"
  })
}

// ## Bumps

test "a peg outlasts a bump" with scenarios {
  with_server(() => {
    set_up_and_peg()
    record = ask("PEGS P1")
    send_all(["SIM BUMP 0"])
    expect ask("PEG") == "ERR no_setup setup=invalid"
    expect ask("PEGS P1") == record.replace("setup=valid", "setup=invalid")
  })
}

test "a peg that races a bump is on record just when it was measured first" with scenarios {
  with_server(() => {
    first_setup()
    send_all(["POINT P1 60 44 101", "STAKE P1"])
    replies = race([("PEG", "surveyor"), ("SIM BUMP 0", "trainer")])
    if replies[0] == "ERR no_setup setup=invalid" {
      expect ask("PEGS") == "OK pegged=none left=P1 setup=invalid"
    } else {
      expect replies[0].ends_with(" warn=none setup=valid")
      expect says(ask("PEGS P1"), "peg=60.000,44.000,101.640")
    }
  })
}
