// These scenes run the real main on a simulated network and clock. Those in scenes/ do too, with a
// file for each subject.
import server/scenarios { checkpoint, close, send_sigterm, write_bytes }
import ./scenes/client { ask, field, number, says, send_all, track }
import ./scenes/crew { first_setup, lock_at, set_up_too_low, walk }

pub fn with_server(scenario: fn()) {
  scenarios.run(main, settings: ["--listen", "127.0.0.1:8090"], scenario)
}

// ## Lines

test "MARKS lists the published coordinates" with scenarios {
  with_server(() => {
    expect ask("MARKS")
      == "OK A=10.000,70.000,102.400 B=90.000,72.000,104.020 C=85.000,10.000,103.300"
        + " D=12.000,8.000,101.820 E=50.000,71.000,103.210 F=15.000,14.000,101.940"
        + " G=60.000,5.000,102.750 H=92.000,40.000,103.740 setup=unset"
    expect ask("\r\n  marks \r") == ask("MARKS")
  })
}

test "a bad argument keeps the connection, and a line that's no command ends it" with scenarios {
  with_server(() => {
    reply = write_bytes("a", "MARKS please\nDANCE\nMARKS\n", 1s)
    expect reply.bytes() == "ERR bad_argument\nERR unknown_command\n"
    expect reply.is_closed()

    expect ask("MARKS{" ".repeat(1019)}").starts_with("OK A=")
    long = write_bytes("b", "MARKS{" ".repeat(1020)}\n", 1s)
    expect long.bytes() == "ERR line_too_long\n"
    expect long.is_closed()
  })
}

// Pegs P1 with each of two poles, and then revises it off its peg.
fn peg_and_erase() {
  expect ask("POLE", "bo") == "OK pole=2.000 setup=valid"
  send_all(["POLE 1.5", "POINT P1 60 44 102", "STAKE P1"])
  expect says(ask("PEG"), "fill=-0.140 pole=1.500 warn=none setup=valid")
  send_all(["POLE 2"])
  expect says(
    ask("PEGS P1"),
    "OK stake=P1 design=60.000,44.000,102.000 peg=60.000,44.000,102.140 fill=-0.140 pole=1.500"
      + " warn=none setup=valid",
  )
  for line in ["PEG", "PEGS P1"] { expect says(ask(line), "fill=0.360 pole=2.000") }

  expect ask("REVISE P1 60 44 102.1") == "OK setup=valid"
  expect says(ask("REVISE P1 60.02 44 102"), "OK erased=60.000,44.000,101.640 setup=valid")
  expect ask("REVISE P1 60 44 102") == "OK setup=valid"
  expect ask("PEGS P1") == "OK stake=P1 design=60.000,44.000,102.000 peg=none setup=valid"
}

// Pegs A on its mark's own reflector.
fn peg_mark() {
  send_all(["TURN 281 91"])
  expect field(ask("LOCK"), "warn") == "none"
  expect says(
    ask("MEASURE BOTH"),
    "point=10.000,70.000,102.400 stake=P1 away=-55.600 right=9.200 fill=1.600 pole=2.000"
      + " warn=on_mark",
  )
  expect field(ask("MEASURE"), "warn") == "on_mark"
  expect field(ask("SIGHT A"), "warn") == "none"

  send_all(["POINT A 10 70 100.9", "STAKE A"])
  for line in ["PEG", "PEGS A"] { expect says(ask(line), "fill=0.500 pole=2.000 warn=on_mark") }
  send_all(["STAKE"])
  expect field(ask("MEASURE BOTH"), "warn") == "none"
}

// Disputes a good setup with the knocked mark, and then forgets that.
fn dispute_good_setup() {
  lock_at("64.5 89")
  expect field(ask("SIGHT H"), "warn") == "mark_mismatch"
  expect says(ask("MEASURE BOTH"), "point=92.070,39.950,103.740 warn=setup_disputed")
  expect says(ask("FIT"), "ERR misfit worst=H residual=0.064 setup=valid")
  expect field(ask("STAKE P1"), "warn") == "none"
  expect field(ask("MEASURE"), "warn") == "setup_disputed,on_mark"
  expect track("cy").all(event => field(event, "warn") == "setup_disputed,on_mark")
  close("cy")

  send_all(["FORGET H"])
  expect field(ask("MEASURE"), "warn") == "on_mark"
  fitted = ask("FIT")
  expect fitted.starts_with("OK") and not fitted.contains("moved")
}

// Makes a setup that's 0.5 m low, disputes it with a true sight, and mends it.
fn dispute_wrong_setup() {
  send_all(["FORGET"])
  walk("SIM WALK 50 71")
  lock_at("334.4 88.7")
  shot = ask("MEASURE BOTH")
  expect says(shot, "point=50.000,71.000,103.710 stake=P1") and field(shot, "warn") == "crowded"
  send_all(["STAKE"])
  wrong = set_up_too_low()
  expect says(wrong, "station=50.000,40.000,102.500") and says(wrong, "moved=0.500 setup=valid")

  lock_at("281 91")
  expect says(ask("MEASURE BOTH"), "point=10.000,70.000,101.900 warn=none")
  expect field(ask("SIGHT A"), "warn") == "mark_mismatch"
  expect says(ask("FIT"), "ERR misfit worst=A residual=0.375 setup=valid")
  expect field(ask("MEASURE BOTH"), "warn") == "setup_disputed"

  send_all(["FORGET E", "TURN 25.75 88.87", "LOCK", "SIGHT B", "TURN 105 89.64", "LOCK", "SIGHT C"])
  mended = ask("FIT")
  expect says(mended, "station=50.000,40.000,103.000") and says(mended, "moved=0.500 setup=valid")
  lock_at("281 91")
  expect says(ask("MEASURE BOTH"), "point=10.000,70.000,102.400 warn=none")
}

fn peg_corner() {
  walk("SIM WALK 99 1")
  send_all(["POINT K 100 0 102", "STAKE K"])
  lock_at("102.9 89.1")
  expect says(ask("MEASURE BOTH"), "away=1.405 right=0.160")
  walk("SIM STEP 1.405 0.160")
  shot = ask("PEG")
  expect says(shot, "point=100.000,0.000,104.000") and says(shot, "fill=0.000 pole=2.000 warn=none")

  walk("SIM WALK 100 0")
  for line in ["SIM STEP 0.12 0", "SIM WALK 100.01 0"] {
    expect ask(line) == "ERR no_room setup=valid"
  }

  walk("SIM STEP 0.09 0")
  expect field(ask("SIM TRUTH"), "assistant") == "100.000,0.000,104.000"
}

test "a day's slips are each shown, from a wrong pole to a wrong setup" with scenarios {
  with_server(() => {
    first_setup()
    peg_and_erase()
    peg_mark()
    record = ask("PEGS A")
    dispute_good_setup()
    dispute_wrong_setup()
    expect ask("PEGS A") == record
    peg_corner()
  })
}

// ## Starting and stopping

test "the seed chooses where the circle's zero lies" with scenarios {
  seed = each(1, 2)
  scenarios.run(main, settings: ["--listen", "127.0.0.1:8090", "--seed", "{seed}"], () => {
    // README.md's first setup fits this heading, with a seed of 1.
    expect number(ask("SIM TRUTH"), "heading").is_near(25.5764, 0.0003) == (seed == 1)
  })
}

test "a shutdown doesn't wait for an idle caller, or a tracking one" with scenarios {
  with_server(() => {
    expect ask("MARKS").starts_with("OK")
    expect ask("TRACK ON", "tracker").starts_with("OK")
    since = checkpoint()
    send_sigterm()
    expect since.exit_codes() == [0]
    expect checkpoint().at - since.at < 1000
  })
}
