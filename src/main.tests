// These scenes run the real main on a simulated network and clock. Those in scenes/ do too, with a
// file for each subject.
import server/scenarios { checkpoint, send_sigterm, write_bytes }
import ./scenes/client { ask, number }

pub fn with_server(scenario: fn()) {
  scenarios.run(main, settings: ["--listen", "127.0.0.1:8090"], scenario)
}

// ## Lines

test "MARKS lists the published coordinates" with scenarios {
  with_server(() => {
    expect ask("MARKS")
      == "OK A=10.000,70.000,102.400 B=90.000,72.000,104.020 C=85.000,10.000,103.300"
        + " D=12.000,8.000,101.820 E=50.000,71.000,103.210 F=15.000,14.000,101.940"
        + " G=60.000,5.000,102.750 H=92.000,40.000,103.740 setup=unset"
    expect ask("\r\n  marks \r") == ask("MARKS")
  })
}

test "a bad argument keeps the connection, and a line that's no command ends it" with scenarios {
  with_server(() => {
    reply = write_bytes("a", "MARKS please\nDANCE\nMARKS\n", 1s)
    expect reply.bytes() == "ERR bad_argument\nERR unknown_command\n"
    expect reply.is_closed()

    expect ask("MARKS{" ".repeat(1019)}").starts_with("OK A=")
    long = write_bytes("b", "MARKS{" ".repeat(1020)}\n", 1s)
    expect long.bytes() == "ERR line_too_long\n"
    expect long.is_closed()
  })
}

// ## Starting and stopping

test "the seed chooses where the circle's zero lies" with scenarios {
  seed = each(1, 2)
  scenarios.run(main, settings: ["--listen", "127.0.0.1:8090", "--seed", "{seed}"], () => {
    // README.md's first setup fits this heading, with a seed of 1.
    expect number(ask("SIM TRUTH"), "heading").is_near(25.5764, 0.0003) == (seed == 1)
  })
}

test "a shutdown doesn't wait for an idle caller, or a tracking one" with scenarios {
  with_server(() => {
    expect ask("MARKS").starts_with("OK")
    expect ask("TRACK ON", "tracker").starts_with("OK")
    since = checkpoint()
    send_sigterm()
    expect since.exit_codes() == [0]
    expect checkpoint().at - since.at < 1000
  })
}
