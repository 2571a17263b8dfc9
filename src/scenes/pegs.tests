// Recording pegs, and what they keep.
import server/scenarios
import /src/main { with_server }
import ./client { ask, race, says, send_all }
import ./crew { first_setup }

test "a peg that races a bump is on record just when it was measured first" with scenarios {
  with_server(() => {
    first_setup()
    send_all(["POINT P1 60 44 101", "STAKE P1"])
    replies = race([("PEG", "surveyor"), ("SIM BUMP 0", "trainer")])
    if replies[0] == "ERR no_setup setup=invalid" {
      expect ask("PEGS") == "OK pegged=none left=P1 setup=invalid"
    } else {
      expect replies[0].ends_with(" warn=none setup=valid")
      expect says(ask("PEGS P1"), "peg=60.000,44.000,101.640")
    }
  })
}
