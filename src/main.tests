// These tests run the real main on a simulated network and clock.
import server/scenarios { checkpoint, send_sigterm, write_bytes }

fn with_server(scenario: fn()) {
  scenarios.run(main, settings: ["--listen", "127.0.0.1:8090"], scenario)
}

// Sends a line on the named connection, which stays open, and returns the reply.
fn ask(line: Str, caller: Str = "surveyor") -> Text {
  write_bytes(caller, "{line}\n", 1s).bytes().utf8_lossy().trim()
}

test "MARKS lists the published coordinates" with scenarios {
  with_server(() => {
    expect ask("MARKS").starts_with("OK A=10.000,70.000,102.400 B=90.000,72.000,104.020 C=")
    expect ask("\r\n  marks \r") == ask("MARKS")
  })
}

test "a bad argument keeps the connection, and a line that's no command ends it" with scenarios {
  with_server(() => {
    reply = write_bytes("a", "MARKS please\nDANCE\nMARKS\n", 1s)
    expect reply.bytes() == "ERR bad_argument\nERR unknown_command\n"
    expect reply.is_closed()

    long = write_bytes("b", "MARKS{" ".repeat(1020)}\n", 1s)
    expect long.bytes() == "ERR line_too_long\n"
    expect long.is_closed()
  })
}

test "a shutdown doesn't wait for an idle caller" with scenarios {
  with_server(() => {
    expect ask("MARKS").starts_with("OK")
    since = checkpoint()
    send_sigterm()
    expect since.exit_codes() == [0]
    expect checkpoint().at - since.at < 1000
  })
}
