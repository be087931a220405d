import ./helpers { Relay }
import ./policy { Policy }
import ./terms { Name }

const names: Roster = ["a", "b", "c", "d"]

fn relay_with_rounds() -> Relay {
  Relay {
    policy: Policy { quorum: 2, revisions: 6, messages: 9 },
    roster: names,
    state: State { rounds: Rounds() },
  }
}

fn Relay.ask_for(edit self, name: Name, share: Int) -> Text {
  @send(name, "submit catch 100 season 1 share {share}")
}

test "a submission is paid for and makes its sender new, but invites nobody" {
  var relay = relay_with_rounds()
  for name in ["a", "b", "d", "a"] { expect relay.ask_for(name, 50) == "ok revisions 5" }
  expect relay.send("d", "withdraw") == "ok"
  expect relay.preside("roll") == "ok round 0 a=new b=new c=none d=none"
  for name in names { expect relay.news(name) == [] }
}

test "the roll doesn't show that a margin has put a package out of reach" {
  var relay = Relay { ..relay_with_rounds(), margin: 5 }
  _ = relay.ask_for("a", each(1, 100))
  expect relay.preside("roll") == "ok round 0 a=new b=none c=none d=none"
}

fn invitation(room: Int, shares: Str) -> Text {
  "room {room} invited draft 1 catch 100 season 1 shares {shares}"
}

test "a round seats everyone who fits, in whatever order they submitted, and only once" {
  var relay = relay_with_rounds()
  var waiting: List<(Name, Int)> = [("a", 20), ("b", 25), ("c", 30), ("d", 25)]
  for at in [each(0..4), each(0..3), each(0..2), 0] {
    (name, share) = waiting.remove(at)
    _ = relay.ask_for(name, share)
  }

  expect relay.preside("call 1") == "ok round 1 rooms 1"
  for name in names {
    expect relay.news(name) == ["round 1 called", invitation(1, "a=20 b=25 c=30 d=25")]
  }

  expect relay.ask_for("a", 10) == "ok revisions 4"
  expect relay.preside("call 2") == "ok round 2 rooms 0"
  for name in names { expect relay.news(name) == ["round 2 called"] }
}

test "a round goes by guarded shares" (_seed: Int) {
  var relay = Relay { ..relay_with_rounds(), margin: 5 }
  for name in ["a", "b"] { _ = relay.ask_for(name, 50) }
  expect relay.preside("call 1") == "ok round 1 rooms 0"

  _ = relay.ask_for("a", 40)
  expect relay.preside("call 2") == "ok round 2 rooms 1"
  [a, b] = relay.state.venue.room("a", 1).terms.shares else panic("only two have submitted")
  expect a.tonnes >= 41 and b.tonnes >= 51
}

test "only new packages make a delegation new, and they take it out of a room at once" {
  var relay = relay_with_rounds()
  for name in names { relay.submit(name, "catch 100-1000000000 season 1 share 25") }
  expect relay.preside("call 1") == "ok round 1 rooms 1"
  expect relay.send("a", "amend 1 draft 1 catch 100 season 1 shares a=25 b=25 c=25 d=25")
    == "ok revisions 4"
  expect relay.send("b", "aside 1 without c d") == "ok revisions 4"
  _ = relay.news("c")

  expect relay.ask_for("c", 26) == "ok revisions 4"
  expect relay.news("c") == ["room 1 left c"]
  expect relay.preside("roll") == "ok round 1 a=standing b=standing c=new d=standing"
}

test "treaties are listed as they were agreed, in that order, and no other text is" {
  var relay = relay_with_rounds()
  relay.submit("a", "catch 100-1000000000 season 1-3 share 40")
  for at, name in names[1..] {
    relay.submit(name, "catch 100-1000000000 season {at + 1} share 60")
  }

  expect relay.preside("call 1") == "ok round 1 rooms 3"

  texts = [1, 2, 3].map(season => "catch 100 season {season} shares a=40 {names[season]}=60")
  for at, text in texts {
    expect relay.send("a", "amend {at + 1} draft 1 {text}").starts_with("ok")
    expect relay.send("a", "accept {at + 1} draft 2") == "ok"
  }

  expect relay.send("c", "leave 1") == "ok"
  expect relay.preside("treaties") == "ok lines 0"
  for name in ["d", "b", "d"] { expect relay.send(name, "accept 1 draft 2") == "ok" }
  expect relay.preside("treaties").lines() == ["ok lines 2", texts[2], texts[0]]
}

test "after an adjournment, no submission is taken, but a delegation can still withdraw" {
  var relay = relay_with_rounds()
  for share in 1..=6 { _ = relay.ask_for("a", share) }
  expect relay.preside("adjourn") == "ok"
  expect relay.ask_for("a", each(6, 7)) == "error talks-over"
  expect relay.send("a", "submit catch 100") == "error bad-syntax"
  expect relay.ask_for("a", 101) == "error bad-package"
  expect relay.preside("roll") == "ok round 0 a=new b=none c=none d=none"
  expect relay.send("a", "withdraw") == "ok"
}

test "a call is refused for its syntax, then for an adjournment, and then for its number" {
  var relay = relay_with_rounds()
  expect relay.preside("call 2") == "error wrong-round"
  expect relay.preside("adjourn") == "ok"
  expect relay.preside("call {each(1, 2)}") == "error talks-over"
  expect relay.preside("call one") == "error bad-syntax"
}
