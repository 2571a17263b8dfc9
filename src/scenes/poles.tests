// The pole's length, and the fills that are worked out with it.
import server/scenarios { close, wait }
import /src/main { with_server }
import ./client { ask, field, listen, number, race, says, send_all }
import ./crew { first_setup, set_up_and_peg }

test "the pole changes the fill, and neither the coordinates nor a peg" with scenarios {
  with_server(() => {
    set_up_and_peg()
    record = ask("PEGS P1")
    for (pole, fill) in [("2.5", "0.790"), ("1.5", "-0.210")] {
      send_all(["POLE {pole}"])
      shot = ask("MEASURE BOTH")
      expect says(shot, "point=62.000,47.000,103.710") and says(shot, "fill={fill}")
    }

    expect ask("PEGS P1") == record
    expect ask("POLE 5.001") == "ERR bad_argument"
  })
}

test "a peg has the pole that an earlier caller left, until it's pegged again" with scenarios {
  with_server(() => {
    expect ask("POLE 1.5", "ann") == "OK setup=unset"
    close("ann")
    wait(1s)
    first_setup()
    send_all(["POINT P1 60 44 102", "STAKE P1"])
    expect says(ask("PEG"), "fill=-0.140 pole=1.500 warn=none setup=valid")

    send_all(["POLE 2"])
    expect says(
      ask("PEGS P1"),
      "OK stake=P1 design=60.000,44.000,102.000 peg=60.000,44.000,102.140 fill=-0.140 pole=1.500"
        + " warn=none setup=valid",
    )
    for line in ["PEG", "PEGS P1"] { expect says(ask(line), "fill=0.360 pole=2.000") }
  })
}

test "any caller can ask for the pole's length, and that takes no turn" with scenarios {
  with_server(() => {
    first_setup()
    expect ask("POLE", "bo") == "OK pole=2.000 setup=valid"
    send_all(["POLE 1.5"])
    expect ask("POLE", "bo") == "OK pole=1.500 setup=valid"

    send_all(["RELEASE"])
    expect ask("pole", "bo") == "OK pole=1.500 setup=valid"
    send_all(["POLE 2"])
  })
}

// The assistant's reflector is at a height of 103.640, and one face may put it 10 mm out.
fn check_fill(reply: Str, design: F64, pole: F64) {
  expect reply.contains(" fill={field(reply, "fill")} pole={pole.to_fixed(3)} warn=")
  expect number(reply, "fill").is_near(design - (103.64 - pole), 0.010)
}

type Decimeters = Int where 0 <= it <= 50
type Errand = pole(Decimeters) | revise(height: Decimeters) | peg | hand_over
type Errands = List<Errand> where it.size <= 6

test "whoever set the pole, each fill follows from the length that comes with it" (errands: Errands)
    with scenarios {
  with_server(() => {
    first_setup()
    send_all(["POINT P1 60 44 102", "STAKE P1", "PEG"])
    var caller = "surveyor", design = 102.0, pole = 2.0, pegged_with = 2.0
    for turn, errand in errands + [Errand.hand_over] {
      match errand {
        :pole(length) => {
          pole = F64(length) / 10.0
          expect ask("POLE {pole}", caller) == "OK setup=valid"
        }
        :revise(height) => {
          design = 100.0 + F64(height) / 10.0
          expect ask("REVISE P1 60 44 {design}", caller) == "OK setup=valid"
        }
        :peg => {
          check_fill(ask("PEG", caller), design, pole)
          pegged_with = pole
        }
        :hand_over => {
          close(caller)
          wait(1s)
          caller = "caller-{turn}"
        }
      }

      for line in ["MEASURE", "MEASURE BOTH"] { check_fill(ask(line, caller), design, pole) }
      check_fill(listen("watcher-{turn}", "TRACK ON\n", 400ms)[1], design, pole)
      check_fill(ask("PEGS P1", "visitor"), design, pegged_with)
      expect ask("POLE", "visitor") == "OK pole={pole.to_fixed(3)} setup=valid"
    }
  })
}

test "a shot that races a wrong sight and a new pole is all from before or after each"
    with scenarios {
  with_server(() => {
    first_setup()
    send_all(["POINT P1 60 44 102", "STAKE P1"])
    replies = race([("SIGHT E\nPOLE 1.5", "surveyor"), ("MEASURE", "bo"), ("POLE", "cy")])
    shot = replies[1]
    check_fill(shot, 102.0, number(shot, "pole"))
    expect [("2.000", "none"), ("2.000", "setup_disputed"), ("1.500", "setup_disputed")].any(
      ((pole, warning)) => field(shot, "pole") == pole and field(shot, "warn") == warning
    )
    expect ["2.000", "1.500"].any(pole => replies[2] == "OK pole={pole} setup=valid")
    expect says(ask("MEASURE", "bo"), "pole=1.500 warn=setup_disputed")
  })
}
