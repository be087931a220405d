// These tests run the real main on a simulated network, disk and clock.
import server/scenarios { checkpoint, close, power_loss, send_sigterm, start, write_bytes }

with scenarios

fn token_of(name: Str) -> Text { "the-secret-token-of-{name}" }

fn roster(names: [Str]) -> Text {
  "DELEGATIONS={names.map(name => "{name}:{token_of(name)}").join(",")}"
}

fn with_relay(scenario: fn()) {
  delegations = roster(["faroes", "greenland", "iceland", "norway"])
  scenarios.run(main, settings: [delegations, "--listen", "127.0.0.1:8090"], scenario)
}

// Sends a line on the named connection, which stays open, and returns what arrives.
fn send(connection: Str, line: Str) -> Text {
  write_bytes(connection, "{line}\n", 1s).bytes().utf8_lossy().trim_end()
}

// Opens a connection that has the delegation's name.
fn sign_in(name: Str) { expect send(name, "hello {token_of(name)}") == "ok {name}" }

test "a submission belongs to its sender, and survives a power failure" {
  with_relay(() => {
    sign_in("iceland")
    expect send("iceland", "submit catch 9 season 1 share 1; catch 7 season 1 share 2") == "ok"

    power_loss()
    close("iceland")
    start([])
    sign_in("iceland")
    sign_in("norway")
    expect send("iceland", "status") == "ok packages 2"
    expect send("norway", "status") == "ok packages 0"
  })
}

test "a stranger is turned away, and the lines that follow aren't run" {
  with_relay(() => {
    for first_line in ["hello iceland", "hello", "status", ""] {
      reply = write_bytes("stranger {first_line}", "{first_line}\nstatus\n", 1s)
      expect reply.bytes() == "error bad-token: begin with hello and your token\n"
      expect reply.is_closed()
    }
  })
}

test "a typing mistake leaves the connection open, and quit or an endless line closes it" {
  with_relay(() => {
    sign_in("iceland")
    expect send("iceland", "stats").starts_with("error unknown-command:")
    quit = write_bytes("iceland", "quit\nstatus\n", 1s)
    expect quit.bytes() == "ok\n" and quit.is_closed()

    sign_in("norway")
    endless = write_bytes("norway", "x".repeat(5_000), 1s)
    expect endless.bytes().starts_with("error too-long:") and endless.is_closed()
  })
}

test "a shutdown doesn't wait for an idle delegation" {
  with_relay(() => {
    sign_in("iceland")
    since = checkpoint()
    send_sigterm()
    expect since.exit_codes() == [0]
    elapsed_ms = checkpoint().at - since.at
    expect elapsed_ms < 1000
  })
}
