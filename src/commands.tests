import clock
import ./helpers { Relay }
import ./policy { Policy }

test "a room opens when the last of a quorum submits, and not before" {
  var relay = Relay {}
  relay.submit("c", "catch 50-100 season 10-20 share 20")
  relay.submit("a", "catch 1 season 1 share 1; catch 100-200 season 20-30 share 50")
  relay.submit("d", "catch 100 season 20 share 81")
  relay.submit("b", "catch 90-110 season 0-366 share 31")
  for name in ["a", "b", "c", "d"] { expect relay.news(name) == [] }

  relay.submit("b", "catch 90-110 season 0-366 share 30")
  for name in ["a", "b", "c"] {
    expect relay.news(name) == ["room 1 invited draft 1 catch 100 season 20 shares a=50 b=30 c=20"]
  }

  expect relay.news("d") == []
}

test "a group that's already in a room gets no other, but a larger group does" {
  var relay = Relay {}
  for name in ["a", "b", "c"] { relay.submit(name, "catch 90 season 5 share 20") }
  expect relay.news("a").size == 1

  relay.submit("a", "catch 90 season 5 share 0")
  expect relay.news("a") == []

  relay.submit("d", "catch 90 season 5 share 50")
  text = "invited draft 1 catch 90 season 5 shares a=0 b=20 c=20 d=50"
  expect relay.news("a") == ["room 2 {text}"]
  expect relay.news("d") == ["room 1 {text}"]
}

// Returns a relay in which a, b and c have read their invitations to a room. Each would take a
// catch of 90 to 120, a season of 5 to 9 days and a share of 30.
fn relay_with_a_room() -> Relay {
  var relay = Relay {}
  for name in ["a", "b", "c"] { relay.submit(name, "catch 90-120 season 5-9 share 30") }
  for name in ["a", "b", "c"] { expect relay.news(name).size == 1 }
  relay
}

test "a message reaches the whole room, until its sender's quota is used" {
  var relay = relay_with_a_room()
  expect relay.send("a", "say 1 Good morning") == "ok"
  expect relay.send("a", "say 1 Shall we?") == "ok"
  expect relay.send("a", "say 1 Well?") == "error no-messages"
  expect relay.send("b", "say 1 Yes") == "ok"
  for name in ["a", "b", "c"] {
    expect relay.news(name)
      == ["room 1 said a Good morning", "room 1 said a Shall we?", "room 1 said b Yes"]
  }
}

test "an outsider gets the same refusal whether or not a room exists" {
  var relay = if each(true, false) { relay_with_a_room() } else { Relay {} }
  expect relay.send(
    "d",
    each(
      "say 0 hello",
      "say 1 hello",
      "show 1",
      "accept 1 draft 1",
      "leave 1",
      "aside 1 without a",
    ),
  ) == "error no-room"
  expect relay.news("a") == []
}

test "a text is agreed when the last party accepts it, and accepting twice counts once" {
  var relay = Relay {}
  for name in ["a", "b", "c"] { relay.submit(name, "catch 3000 season 1 share 1000") }
  _ = relay.news("a")
  for name in ["b", "b", "a"] { expect relay.send(name, "accept 1 draft 1") == "ok" }
  expect relay.send("c", "accept 1 draft 2") == "error stale-draft"
  expect relay.news("a") == ["room 1 accepted b draft 1", "room 1 accepted a draft 1"]
  expect relay.send("c", "show 1").lines() == [
    "ok lines 7",
    "Draft 1 (open), accepted by b, a",
    "Article 1. The total catch shall be 3,000 tonnes.",
    "Article 2. The season shall last 1 day.",
    "Article 3. The catch shall be shared as follows:",
    "  a: 1,000 tonnes",
    "  b: 1,000 tonnes",
    "  c: 1,000 tonnes",
  ]

  for _ in 0..2 { expect relay.send("c", "accept 1 draft 1") == "ok" }
  expect relay.news("a") == [
    "room 1 accepted c draft 1",
    "room 1 agreed draft 1 catch 3000 season 1 shares a=1000 b=1000 c=1000",
  ]
  expect relay.send("a", "say 1 Wait") == "error room-over"
}

test "an amendment that suits everyone replaces the text, and has to be accepted afresh" {
  var relay = relay_with_a_room()
  for name in ["a", "b"] { expect relay.send(name, "accept 1 draft 1") == "ok" }
  _ = relay.news("b")

  expect relay.send("c", "amend 1 draft 1 catch 120 season 9 shares c=60 a=30 b=30")
    == "ok revisions 2"
  expect relay.send("c", "accept 1 draft 1") == "error stale-draft"
  expect relay.send("c", "accept 1 draft 2") == "ok"
  expect relay.news("b") == [
    "room 1 amended c draft 2 catch 120 season 9 shares a=30 b=30 c=60",
    "room 1 accepted c draft 2",
  ]
}

test "a declined amendment costs a revision, and doesn't say which limit it broke" {
  var relay = relay_with_a_room()
  relay.submit("a", "catch 0-500 season 0-99 share 0")
  for (left, terms) in [
    (1, "catch 121 season 9 shares a=61 b=30 c=30"),
    (
      0,
      each("catch 120 season 4 shares a=60 b=30 c=30", "catch 120 season 9 shares a=61 b=30 c=29"),
    ),
  ] {
    expect relay.send("a", "amend 1 draft 1 {terms}") == "declined revisions {left}"
  }

  for share in [29, 30] {
    expect relay.send(
      "a",
      "amend 1 draft 1 catch 120 season 9 shares a={90 - share} b=30 c={share}",
    ) == "error no-revisions"
  }

  expect relay.send("a", "submit catch 9 season 9 share 9") == "error no-revisions"
  expect relay.news("b") == []
}

test "an amendment can't take its catch from one package and its season from another" {
  var relay = Relay {}
  relay.submit("a", "catch 3 season 1 share 1; catch 6 season 2 share 1")
  for name in ["b", "c"] { relay.submit(name, "catch 3-6 season 1-2 share 1") }
  expect relay.send("b", "amend 1 draft 1 catch 6 season 1 shares a=2 b=2 c=2")
    == "declined revisions 2"
}

test "an amendment that tests nobody else's limits is refused for free" {
  var relay = Relay {}
  for name in ["a", "b", "c"] { relay.submit(name, "catch 90 season 5 share 30") }
  for (request, code) in [
    ("2 draft 1 catch 90 season 5 shares a=31 b=30 c=29", "no-room"),
    ("1 draft 2 catch 90 season 5 shares a=31 b=30 c=29", "stale-draft"),
    ("1 draft 1 catch 90 season 5 shares a=31 b=30 c=30", "bad-shares"),
    ("1 draft 1 catch 90 season 5 shares a=45 b=45", "bad-shares"),
    ("1 draft 1 catch 90 season 5 shares a=30 b=30 c=30 d=0", "bad-shares"),
    ("1 draft 1 catch 90 season 5 shares a=30 b=30 c=30", "unchanged"),
    ("1 draft 1 catch 90 season 5 shares a=29 b=31 c=30", "own-limits"),
  ] {
    expect relay.send("a", "amend {request}") == "error {code}"
  }

  expect relay.send("a", "status") == "ok packages 1 revisions 3 messages 2"
}

test "after one leaves, a quorum goes on without it, and it hears no more" {
  var relay = Relay {}
  for name in ["a", "b", "c", "d"] { relay.submit(name, "catch 120 season 5 share 30") }
  for name in ["a", "b", "c"] { expect relay.send(name, "accept 2 draft 1") == "ok" }
  for name in ["a", "d"] { _ = relay.news(name) }

  expect relay.send("d", each("leave 1", "withdraw", "submit catch 120 season 6 share 30"))
    .starts_with("ok")
  expect relay.send("b", "say 2 Good riddance") == "ok"
  expect relay.news("a") == [
    "room 2 left d",
    "room 2 redrafted draft 2 catch 120 season 5 shares a=40 b=40 c=40",
    "room 2 said b Good riddance",
  ]
  expect relay.send("a", "show 2").contains("Draft 2 (open), accepted by nobody")
  expect relay.news("d") == ["room 1 left d"]
  expect relay.send("d", "show 1") == "error no-room"
}

test "a room closes when it loses its quorum, and nobody can accept its text any more" {
  var relay = relay_with_a_room()
  for name in ["a", "b"] { expect relay.send(name, "accept 1 draft 1") == "ok" }
  _ = relay.news("c")
  expect relay.send("a", "leave 1") == "ok"
  expect relay.news("c") == ["room 1 left a", "room 1 closed"]
  expect relay.send(each("a", "c"), each("accept 1 draft 1", "leave 1", "say 1 Wait"))
    == "error room-over"
}

test "a revision that rules out a room's text may open another room" {
  var relay = Relay {}
  for name in ["a", "b"] { relay.submit(name, "catch 90 season 5-6 share 30") }
  relay.submit("c", "catch 90 season 5 share 30")
  _ = relay.news("a")
  relay.submit("c", "catch 90 season 6 share 30")
  expect relay.news("a") == [
    "room 1 left c",
    "room 1 closed",
    "room 2 invited draft 1 catch 90 season 6 shares a=30 b=30 c=30",
  ]
}

test "withdrawing gives no revision back, and doesn't undo an agreement" {
  var relay = relay_with_a_room()
  for name in ["a", "b", "c"] { expect relay.send(name, "accept 1 draft 1") == "ok" }
  agreed = relay.send("b", "show 1")
  expect relay.send("a", "leave 1") == "error room-over"
  expect relay.send("a", "withdraw") == "ok"
  expect relay.send("a", "status") == "ok packages 0 revisions 3 messages 2"
  expect relay.send("b", "show 1") == agreed
}

// The search used to try e's highest catch first, so a and b could tell from their text where it
// lay.
test "a delegation that can deal with nobody has no say in the text" (seed: u64) {
  heard = [10, 20].map(highest => with Random = clock.FakeRandom { seed } {
    var relay = Relay { policy: Policy { quorum: 2, revisions: 1, messages: 0 } }
    relay.submit("e", "catch {highest} season 300 share 0")
    relay.submit("a", "catch 10 season 1 share 5; catch 20 season 1 share 15")
    relay.submit("b", "catch 10-20 season 1 share 5")
    relay.news("b")
  })

  expect heard[0].size == 1 and heard[0] == heard[1]
}

// If the greediest package that fitted always won, each revision would ask b four questions.
test "a text doesn't show which of a delegation's other packages would have fitted" {
  var catches = Set<Text>()
  for _ in 0..100 {
    var relay = Relay { policy: Policy { quorum: 2, revisions: 1, messages: 0 } }
    relay.submit("b", "catch 600-1000 season 30 share 300")
    ladder = [(1000, 800), (999, 600), (998, 400), (997, 200)]
    relay.submit(
      "a",
      ladder.map(((total, share)) => "catch {total} season 30 share {share}").join(";"),
    )
    catches.add(relay.news("a")[0].words().list()[6])
  }

  expect catches.keys().sorted() == ["997", "998", "999"]
}

// ## Margins

const quorum_of_two = Policy { quorum: 2, revisions: 6, messages: 0 }
const any_deal = "catch 0-1000000000000 season 0-366 share 0"

test "a deal with nothing to spare only gets a room if there are no margins" {
  var relay = Relay { policy: quorum_of_two, margin: each(5, 0) }
  for name in ["a", "b"] {
    expect relay.send(name, "submit catch 1000 season 30 share 500") == "ok revisions 5"
  }

  invitation = "room 1 invited draft 1 catch 1000 season 30 shares a=500 b=500"
  for name in ["a", "b"] {
    expect relay.news(name) == if relay.margin == 0 { [invitation] } else { [] }
  }
}

test "a first text is above the minimums, and an amendment can bargain down to them" (_seed: Int) {
  var relay = Relay { policy: quorum_of_two, margin: 10 }
  relay.submit("a", "catch 1000 season 30 share 400")
  relay.submit("b", "catch 1000 season 30 share 500")
  expect relay.news("a").size == 1 and relay.news("b").size == 1
  terms = relay.state.venue.room("a", 1).terms
  expect terms.shares[0].tonnes >= 401 and terms.shares[1].tonnes >= 501

  amendment = "amend 1 draft 1 catch 1000 season 30 shares"
  expect relay.send("b", "{amendment} a=399 b=601") == "declined revisions 4"
  expect relay.send("b", "{amendment} a=400 b=600") == "ok revisions 3"

  // New packages only have to allow the text, too.
  _ = relay.news("b")
  relay.submit("a", "catch 1000 season 30-31 share 400")
  expect relay.news("b") == []
}

test "a package whose guarded share is more than its catch is taken, but opens no room" {
  var relay = Relay { policy: quorum_of_two, margin: 5 }
  most = each(1, 100, 1_000_000_000_000)
  relay.submit("x", any_deal)
  expect relay.send("a", "submit catch {most} season 1 share {most}") == "ok revisions 5"
  expect relay.send("a", "status") == "ok packages 1 revisions 5 messages 0"
  expect relay.news("x") == []

  relay.submit("a", "catch {most} season 1 share {most}; catch 2 season 2 share 1")
  expect relay.news("x") == ["room 1 invited draft 1 catch 2 season 2 shares a=2 x=0"]
}

// ## Stepping aside

// Returns a relay in which a has room 1 with b, room 2 with b and c, and room 3 with b, c and d.
fn relay_with_three_rooms(revisions: Size = 6) -> Relay {
  var relay = Relay { policy: Policy { ..quorum_of_two, revisions } }
  for (name, share) in [("a", 20), ("b", 25), ("c", 30), ("d", 25)] {
    relay.submit(name, "catch 100 season 1 share {share}")
  }

  expect relay.news("a").last()
    == "room 3 invited draft 1 catch 100 season 1 shares a=20 b=25 c=30 d=25"
  for name in ["b", "c", "d"] { _ = relay.news(name) }
  relay
}

test "those who step aside split the others' shares, and the old room goes on as it was" {
  var relay = relay_with_three_rooms()
  old_room = relay.send("a", "show 3")
  expect relay.send("a", "aside 3 without c b") == "ok revisions 4"

  text = "invited draft 1 catch 100 season 1 shares a=48 d=52"
  expect relay.news("a") == ["room 4 {text}"] and relay.news("d") == ["room 2 {text}"]
  expect relay.news("b") == [] and relay.news("c") == []
  expect relay.send("a", "show 3") == old_room
  expect relay.send("d", "status") == "ok packages 1 revisions 5 messages 0"
}

test "a refusal to step aside is free, and comes before a lack of revisions" {
  revisions = each(6, 2)
  var relay = relay_with_three_rooms(revisions)
  expect relay.send("a", "aside 3 without c b").starts_with("ok")
  for (request, code) in [
    ("3 without", "bad-syntax"),
    ("9 without b", "no-room"),
    ("3 without a", "bad-names"),
    ("3 without b b", "bad-names"),
    ("3 without zed", "bad-names"),
    ("2 without d", "bad-names"),
    ("3 without b c d", "bad-names"),
    ("3 without b c", "already-met"),
    ("3 without c d", "already-met"),
  ] {
    expect relay.send("a", "aside {request}") == "error {code}"
  }

  expect relay.send("a", "leave 1") == "ok"
  expect relay.send("a", "aside 1 without b") == "error room-over"
  expect relay.send("a", "status") == "ok packages 1 revisions {revisions - 2} messages 0"
}

test "stepping aside takes a revision, and without one nobody hears of it" {
  var relay = Relay { policy: Policy { ..quorum_of_two, revisions: 1 } }
  relay.submit("x", any_deal)
  for name in ["a", "b"] { relay.submit(name, "catch 100 season 1 share 50") }
  for name in ["a", "b", "x"] { _ = relay.news(name) }
  expect relay.send("a", "aside 2 without x") == "error no-revisions"
  for name in ["a", "b", "x"] { expect relay.news(name) == [] }
}

test "a room that has agreed or closed doesn't keep its members from meeting again" {
  var relay = relay_with_three_rooms()
  if each(true, false) {
    for name in ["a", "b"] { expect relay.send(name, "accept 1 draft 1") == "ok" }
  } else {
    expect relay.send("b", "leave 1") == "ok"
  }

  expect relay.send("a", "aside 3 without c d") == "ok revisions 4"
}

test "a room to the side starts from the current text, with no acceptances, and is like any other" {
  var relay = Relay { policy: quorum_of_two }
  for name in ["d", "c", "b", "a"] { relay.submit(name, "catch 100-200 season 1-9 share 10") }
  expect relay.send("a", "amend 1 draft 1 catch 150 season 7 shares a=10 b=20 c=100 d=20")
    == "ok revisions 4"
  expect relay.send("a", "accept 1 draft 2") == "ok"
  _ = relay.news("a")

  expect relay.send("a", "aside 1 without d") == "ok revisions 3"
  expect relay.send("a", "show 2").contains("Draft 1 (open), accepted by nobody")
  expect relay.send("a", "aside 2 without c") == "ok revisions 2"
  expect relay.send("b", "withdraw") == "ok"
  expect relay.news("a") == [
    "room 2 invited draft 1 catch 150 season 7 shares a=17 b=27 c=106",
    "room 3 invited draft 1 catch 150 season 7 shares a=70 b=80",
    "room 1 left b",
    "room 1 redrafted draft 3 catch 150 season 7 shares a=17 c=107 d=26",
    "room 2 left b",
    "room 2 redrafted draft 2 catch 150 season 7 shares a=31 c=119",
    "room 3 left b",
    "room 3 closed",
  ]
}

// ## Leftover rooms

test "a room with an outsider in it shows nothing of an agreement, and can still agree" {
  var relay = relay_with_three_rooms()
  shown = relay.send("d", "show 1")
  for (name, room) in [("a", 2), ("b", 2), ("c", 1)] {
    expect relay.send(name, "accept {room} draft 1") == "ok"
  }

  expect relay.news("a").filter(line => line.ends_with(" closed")) == ["room 1 closed"]
  expect relay.news("d") == [] and relay.send("d", "show 1") == shown

  for (name, room) in [("a", 3), ("b", 3), ("c", 2), ("d", 1)] {
    expect relay.send(name, "accept {room} draft 1") == "ok"
  }

  for room in [2, 3] {
    expect relay.send("a", "show {room}").contains("Draft 1 (agreed)")
  }
}

test "which rooms are leftovers goes by who is in them when the text is agreed" {
  var relay = relay_with_three_rooms()
  expect relay.send("c", "leave 2") == "ok"
  has_left_both = each(false, true)
  if has_left_both { expect relay.send("c", "leave 1") == "ok" }
  _ = relay.news("c")

  for (name, room) in [("a", 3), ("b", 3), ("d", 1)] {
    expect relay.send(name, "accept {room} draft 2") == "ok"
  }

  expect relay.news("a").filter(line => line.ends_with(" closed"))
    == if has_left_both { ["room 1 closed", "room 2 closed"] } else { ["room 1 closed"] }
  expect relay.news("c") == []
}

test "a leftover room may be newer than the one that agrees, and have all of its parties" {
  var relay = relay_with_three_rooms()
  expect relay.send("c", "leave 1") == "ok"
  for name in ["a", "b"] { expect relay.send(name, "accept 1 draft 1") == "ok" }
  expect relay.news("a").filter(line => line.ends_with(" closed")) == ["room 2 closed"]
}

// ## Holds

const amendment_by_a = "amend 1 draft 1 catch 119 season 9 shares a=59 b=30 c=30"

test "an amendment that a partner overtakes gets back its own hold, and not one that was lost" {
  var relay = relay_with_a_room()
  for _ in 0..2 { expect relay.begin("a", amendment_by_a) is none }
  expect relay.send("a", "status") == "ok packages 1 revisions 1 messages 2"

  (request, code) = each(
    ("amend 1 draft 1 catch 118 season 9 shares a=30 b=58 c=30", "stale-draft"),
    ("withdraw", "room-over"),
  )
  expect relay.send("b", request).starts_with("ok")
  expect relay.finish("a", amendment_by_a) == "error {code}"
  expect relay.send("a", "status") == "ok packages 1 revisions 2 messages 2"
}

test "holds that are never finished use up the allowance, and tell nobody anything" {
  var relay = relay_with_a_room()
  requests = [amendment_by_a, "submit catch 1 season 1 share 1"]
  for _ in 0..3 { expect relay.begin("a", requests[each(0, 1)]) is none }
  for request in requests { expect relay.send("a", request) == "error no-revisions" }
  for name in ["a", "b", "c"] { expect relay.news(name) == [] }
}

// ## Limits to secrecy
// These show what a delegation can still work out.

// README.md gives this one as a limit.
test "whether new packages keep their sender in a room goes by its real minimum" {
  var relay = Relay { policy: quorum_of_two, margin: 10 }
  for name in ["a", "b"] { relay.submit(name, "catch 1000 season 30-31 share 400") }
  expect relay.send("b", "amend 1 draft 1 catch 1000 season 30 shares a=600 b=400")
    .starts_with("ok")
  _ = relay.news("b")

  share = each(600, 601)
  relay.submit("a", "catch 1000 season 30 share {share}")
  expect relay.news("b") == if share == 600 { [] } else { ["room 1 left a", "room 1 closed"] }
}

// If a knew that a, b and n could deal, the missing invitation would tell it that b has found other
// partners.
test "a partner that's placed in a larger group isn't also offered a smaller one" {
  var relay = Relay {}
  relay.submit("a", "catch 100 season 1 share 5")
  relay.submit("b", "catch 100 season 1-2 share 55")
  relay.submit("c", "catch 100 season 1 share 45")
  has_other_partners = each(false, true)
  if has_other_partners {
    for name in ["e", "f"] { relay.submit(name, "catch 100 season 2 share 10") }
  }

  relay.submit("n", "catch 100 season 1-2 share 10")
  rooms_with_b = relay.news("a").map(line => line.contains(" b="))
  expect rooms_with_b.sorted() == if has_other_partners { [false] } else { [false, true] }
}

test "an invitation to more than a quorum shows that the others already have a room" {
  var relay = relay_with_a_room()
  relay.submit("d", "catch 120 season 5 share 30")
  expect relay.news("d") == ["room 1 invited draft 1 catch 120 season 5 shares a=30 b=30 c=30 d=30"]
}

test "the partner that's in both of a sender's rooms is the one that asked for least" {
  var relay = Relay {}
  modest = each("a", "b", "c")
  for name in ["a", "b", "c"] {
    relay.submit(name, "catch 100 season 1 share {if name == modest { 39 } else { 40 }}")
  }

  relay.submit("n", "catch 100 season 1 share 0")
  expect relay.news("n").map(line => line.contains(" {modest}=")) == [true, true]
}

test "the search puts a delegation that would take any deal in every room" {
  var relay = Relay { policy: Policy { quorum: 2, revisions: 2, messages: 0 } }
  relay.submit("x", any_deal)
  for name in ["a", "b"] { relay.submit(name, "catch 100 season 1 share 50") }
  for name in ["a", "b"] { expect relay.send(name, "withdraw") == "ok" }
  for name in ["a", "b"] { relay.submit(name, "catch 100 season 1 share 50") }
  invitations = relay.news("b").filter(line => line.contains(" invited "))
  expect invitations.map(line => line.contains(" x=")) == [true, true]
}
