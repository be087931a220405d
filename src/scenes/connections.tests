// Signing in, what each role may ask, and how a connection ends.
import server/scenarios { checkpoint, close, power_loss, send_sigterm, wait, write_bytes }
import ../main {
  ask_for, in_rounds, invitation, mediator_setting, open_a_room, receive, restart, send, sign_in,
  Start, token_of, with_relay,
}

with scenarios

test "a stranger is turned away, and the lines that follow aren't run" {
  with_relay(() => {
    for first_line in ["hello a", "hello", "status", ""] {
      reply = write_bytes("stranger {first_line}", "{first_line}\nstatus\n", 1s)
      expect reply.bytes() == "error bad-token: begin with hello and your token\n"
      expect reply.is_closed()
    }
  })
}

test "a delegation may have six connections, and gets one back however it ends" {
  with_relay(() => {
    for line in 1..6 { sign_in("a", "line {line}") }
    seventh = write_bytes("seventh", "hello {token_of("a")}\nstatus\n", 1s)
    expect seventh.bytes() == "error no-connections: close one of your other connections first\n"
    expect seventh.is_closed()
    sign_in("b", "another of b's")

    if each(true, false) {
      close("a")
    } else {
      _ = write_bytes("a", each("quit\n", "x".repeat(5_000), "half a line"), 1s)
    }

    wait(2m)
    sign_in("a", "line 6")
  })
}

test "a typing mistake leaves the connection open, and quit or an endless line closes it" {
  with_relay(() => {
    expect send("a", "stats").starts_with("error unknown-command:")
    quit = write_bytes("a", "quit\nstatus\n", 1s)
    expect quit.bytes() == "ok\n" and quit.is_closed()

    endless = write_bytes("b", "x".repeat(5_000), 1s)
    expect endless.bytes().starts_with("error too-long:") and endless.is_closed()
  })
}

test "a line may end with CR LF, and its words have to be in lower case" {
  with_relay(() => {
    expect send("crlf", "hello {token_of("a")}\r") == "ok a news 0"
    expect send("crlf", "submit catch 100 season 1 share 50\r") == "ok revisions 5"
    _ = ask_for("b", 50)
    _ = receive("crlf")
    expect send("crlf", "say 1 hello\r").starts_with("ok\n")
    expect write_bytes("b", "", 1s).bytes() == "news 2 room 1 said a hello\n"

    for (line, code) in [
      ("", "unknown-command"),
      ("STATUS", "unknown-command"),
      ("aside 1 without Zed", "bad-syntax"),
      ("aside 1 without zed", "bad-names"),
    ] {
      expect send("crlf", "{line}\r").starts_with("error {code}:")
    }
  })
}

test "a shutdown doesn't wait for an idle delegation" {
  with_relay(() => {
    since = checkpoint()
    send_sigterm()
    expect since.exit_codes() == [0]
    elapsed_ms = checkpoint().at - since.at
    expect elapsed_ms < 1000
  })
}

test "news waits for a delegation, which can say how much it has already heard" {
  with_relay(() => {
    open_a_room()
    power_loss()
    restart()
    hello = "hello {token_of("a")}"
    expect send("from the start", hello) == "ok a news 1\n{invitation}"
    expect send("up to date", "{hello} 1") == "ok a news 1"
    expect send("ahead", "{hello} 2").starts_with("error no-news:")
  })
}

// ## The mediator

test "the mediator has six connections, no news and none of a delegation's requests" {
  with_relay(in_rounds, () => {
    for request in ["status", "show 1", "withdraw", "submit", "submit catch 1 season 1 share 1"] {
      expect send("mediator", request).starts_with("error unknown-command:")
    }

    hello = "hello {token_of("mediator")}"
    expect send("ahead", "{hello} 1").starts_with("error no-news:")
    for line in 1..6 { sign_in("mediator", "line {line}") }
    expect send("seventh", hello).starts_with("error no-connections:")

    quit = write_bytes("mediator", "quit\n", 1s)
    expect quit.bytes() == "ok\n" and quit.is_closed()
  })
}

test "a delegation has none of the mediator's requests" {
  with_relay(in_rounds, () => {
    for request in ["roll", "call 1", "treaties", "adjourn"] {
      expect send("a", request).starts_with("error unknown-command:")
    }
  })
}

test "without rounds, the mediator's token is nobody's" {
  with_relay(Start { margin: none, variables: [mediator_setting] }, () => {
    expect send("mediator", "hello {token_of("mediator")}").starts_with("error bad-token:")
  })
}

test "without rounds, a delegation named mediator is like any other" {
  with_relay(
    Start { names: ["a", "mediator"], margin: none, variables: [mediator_setting] },
    () => {
      expect send("mediator", "status") == "ok packages 0 revisions 6 messages 2000"
      expect send("mediator", "roll").starts_with("error unknown-command:")
    },
  )
}
