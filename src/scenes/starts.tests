// Which settings the relay starts with, and which it refuses.
import json
import server/scenarios { checkpoint, send_sigterm, set_disk_fault, start }
import ../main {
  expect_refusal, in_rounds, mediator_setting, news_from, open_a_room, restart, roster, send, Start,
  token_of, with_relay,
}

with scenarios

test "the relay won't start with a roster or a quorum that doesn't suit its talks" {
  with_relay(() => {
    open_a_room()
    (how, complaint) = each(
      (Start { names: ["a", "b", "Zed"] }, "a name in DELEGATIONS"),
      (Start { names: ["a", "b"], quorum: 3 }, "too few names"),
      (Start { names: List.filled_by(65, at => "state-{at}") }, "at most 64"),
      (Start { names: ["a", "c"] }, "has to withdraw"),
      (Start { quorum: 3 }, "began with --quorum 2"),
    )

    // The margin is wrong too, but these complaints come first.
    expect_refusal(Start { ..how, margin: 5 }, complaint)
  })
}

test "the margin is from 0 to 50, and is fixed at the first start" {
  with_relay(Start { margin: none }, () => {
    (how, complaint) = each(
      (Start { margin: 10 }, "began with --margin 5,"),
      (Start { margin: 0 }, "began with --margin 5,"),
      (Start { margin: 51, flags: "--data fresh" }, "--margin"),
      (Start { margin: none, flags: "--margin 2.5 --data fresh" }, "--margin"),
    )
    expect_refusal(how, complaint)
  })
}

test "rounds need a mediator that's no delegation, and talks that began with them" {
  with_relay(() => {
    (variables, data, complaint): (List<Text>, Text, Text) = each(
      ([], "fresh", "MEDIATOR"),
      (["MEDIATOR="], "fresh", "MEDIATOR"),
      (["MEDIATOR={token_of("a")}"], "fresh", "can't be a delegation's"),
      ([mediator_setting, roster(["a", "mediator"])], "fresh", "be named mediator"),
      ([mediator_setting], "data", "began without --rounds"),
    )
    expect_refusal(Start { flags: "--rounds --data {data}", variables }, complaint)
  })
}

test "talks that began with rounds can't go on without them" {
  with_relay(in_rounds, () => { expect_refusal(Start {}, "began with --rounds") })
}

test "a restart with the same settings has nothing to save, so a full disk doesn't stop it" {
  with_relay(() => {
    send_sigterm()
    set_disk_fault(:full, optional: true)
    restart()
    expect news_from("a", 1) == []
  })
}

// ## Tokens

// Returns a start with rounds, in which this is a's token or the mediator's.
fn start_with_token(owner: Str, token: Str) -> Start {
  variable = if owner == "mediator" {
    "MEDIATOR={token}"
  } else {
    "DELEGATIONS=b:{token_of("b")},a:{token}"
  }

  Start { ..in_rounds, variables: [mediator_setting, variable] }
}

test "a token with a space, or of over 4,000 bytes, stops the start and isn't shown" {
  with_relay(in_rounds, () => {
    (owner, setting) = each(("a", "DELEGATIONS"), ("mediator", "MEDIATOR"))
    token = each("correct horse battery staple", "x".repeat(4_001))
    expect_refusal(start_with_token(owner, token), setting, secrets: ["horse", "xxxx"])
  })
}

test "a token of 4,000 bytes can sign in" {
  with_relay(in_rounds, () => {
    (owner, token) = (each("a", "mediator"), "x".repeat(4_000))
    start(start_with_token(owner, token).settings())
    expect send("new", "hello {token} 0") == "ok {owner} news 0"
  })
}

const token_pieces: List<Text> = [
  "x",
  "7",
  " ",
  "\t",
  "\n",
  "\r",
  "é",
  "\u{a0}",
  ":",
  ",",
  "\"",
  "\\",
  "\{",
  "x".repeat(1_995),
]

type TokenPiece = Int where 0 <= it < 14
type TokenPieces = List<TokenPiece> where it.size <= 5
type TokenPlace = in_list | in_json | for_mediator

test "every token that the relay starts with can sign in" (pieces: TokenPieces, place: TokenPlace) {
  token = "begin-{pieces.map(piece => token_pieces[piece]).join("")}-end"
  owner = if place is :for_mediator { "mediator" } else { "a" }
  var how = start_with_token(owner, token)
  if place is :in_json {
    how.variables[1] =
      "DELEGATIONS={json.object().put(token, "a").put(token_of("b"), "b").finish()}"
  }

  with_relay(in_rounds, () => {
    send_sigterm()
    since = checkpoint()
    start(how.settings())
    if since.exit_codes() == [2] {
      expect token.size > 4_000
        or token.bytes.any(byte => byte is ' ' | '\t' | '\n' | '\r')
        or (place is :in_list and (token.contains(",") or token.contains("\"")))
    } else {
      expect send("new", "hello {token} 0") == "ok {owner} news 0"
    }
  })
}
