// Aiming the telescope, and measuring with it.
import server/scenarios
import /src/main { with_server }
import ./client { agree, ask, field, listen, number, send_all, track }
import ./crew { find, first_setup, lock_at, set_up }

// ## Aiming

test "the telescope turns and flips, and every caller sees the same one" with scenarios {
  with_server(() => {
    expect ask("TURN 270.5 85.0025").starts_with("OK hz=270.5000 v=85.0025 target=unlocked")
    expect ask("FLIP").starts_with("OK hz=90.5000 v=274.9975 target=unlocked")
    expect ask("ANGLES", "trainer").starts_with("OK hz=90.5000 v=274.9975 target=unlocked")
    expect ask("LOCK").starts_with("ERR no_target")
  })
}

test "searches go round the reflectors, and warn of the two that are close" with scenarios {
  with_server(() => {
    found = List.filled_by(12, _ => ask("SEARCH"))
    expect Set.of(found).size == 12 and found.all(reply => field(reply, "target") == "locked")
    expect found.count(reply => field(reply, "warn") == "crowded") == 2
    expect ask("SEARCH") == found[0]
    expect ask("SEARCH -360") == found[11]

    // A rough aim is enough to lock onto one again.
    _ = ask("TURN {number(found[0], "hz") + 0.3} {number(found[0], "v") - 0.3}")
    expect ask("LOCK") == found[0]
  })
}

test "a search that finds nothing lets go, and stops at the end of its sweep" with scenarios {
  with_server(() => {
    first_setup()
    lock_at("25.75 88.87")
    expect ask("SEARCH -5") == "ERR no_target setup=valid"
    expect ask("ANGLES") == "OK hz=20.7507 v=88.8726 target=unlocked warn=none setup=valid"
    expect ask("MEASURE") == "ERR no_target setup=valid"
  })
}

// ## Two faces

test "the two faces disagree, and MEASURE BOTH gives their mean" with scenarios {
  with_server(() => {
    expect ask("MEASURE").starts_with("ERR no_target")
    _ = ask("SEARCH")
    one = ask("MEASURE")
    _ = ask("FLIP")
    two = ask("MEASURE")
    both = ask("MEASURE BOTH")
    expect [one, two, both].map(reply => field(reply, "face")) == ["one", "two", "both"]

    (first_zenith, second_zenith) = (number(one, "v"), 360.0 - number(two, "v"))
    expect (first_zenith - second_zenith).abs() > 0.01
    expect number(both, "v").is_near((first_zenith + second_zenith) / 2.0, 0.0007)
    expect number(both, "sd").is_near(number(one, "sd"), 0.0031)
  })
}

test "a shot or an event in either face is off by no more than the misalignment" with scenarios {
  with_server(() => {
    _ = set_up(["A", "C", "D"])
    find("shed")
    truth = ask("SIM TRUTH")
    for face in ["one", "two"] {
      for shot in [ask("MEASURE"), track("watcher-{face}")[0]] {
        expect field(shot, "face") == face
        expect agree("point", shot, truth, 0.005 + 0.00042 * number(shot, "sd"))
      }

      _ = ask("FLIP")
    }
  })
}

// ## Level

test "a bumped instrument gives no distance until it's leveled" with scenarios {
  with_server(() => {
    expect field(ask("SEARCH -360"), "warn") == "none"
    expect ask("SIM BUMP", "trainer").starts_with("OK")
    expect ask("TILT").starts_with("OK tilt=600 level=no")
    expect ask("MEASURE").starts_with("ERR out_of_level")
    expect field(ask("ANGLES"), "warn") == "out_of_level"

    expect ask("LEVEL").starts_with("OK")
    expect ask("TILT").starts_with("OK tilt=0 level=yes")
    expect number(ask("MEASURE"), "sd") > 1.5
  })
}

test "a slighter bump doesn't lessen the lean" with scenarios {
  with_server(() => {
    send_all(["SIM BUMP 900", "SIM BUMP 100"])
    expect ask("TILT") == "OK tilt=900 level=no setup=invalid"
  })
}

test "no event has a distance while the instrument is out of level" with scenarios {
  with_server(() => {
    find("shed")
    _ = ask("SIM BUMP 181", "trainer")
    expect track("watcher").all(line => line == "EVENT ERR out_of_level setup=invalid")

    _ = ask("LEVEL")
    expect listen("watcher", "", 1s).last()?.contains(" sd=") == true
  })
}

test "the tripod can be put anywhere that has room, and then needs leveling" with scenarios {
  with_server(() => {
    expect ask("SIM PLACE 58 52").starts_with("ERR no_room")
    expect ask("SIM PLACE 101 5").starts_with("ERR no_room")
    expect field(ask("SIM TRUTH"), "station") == "50.000,40.000,103.000"

    expect ask("SIM PLACE 10 20").starts_with("OK")
    expect field(ask("SIM TRUTH"), "station") == "10.000,20.000,102.000"
    expect field(ask("TILT"), "level") == "no"
  })
}
