// These tests run the real main on a simulated network, disk and clock.
import shlex
import tasks
import server/scenarios {
  checkpoint, close, power_loss, send_sigterm, set_disk_fault, start, wait, write_bytes,
}

with scenarios

// ## Starting the relay

pub const letters: List<Text> = ["a", "b", "c", "d"]

pub fn token_of(name: Str) -> Text { "the-secret-token-of-{name}" }

pub fn roster(names: [Text]) -> Text {
  "DELEGATIONS={names.map(name => "{name}:{token_of(name)}").join(",")}"
}

pub const mediator_setting: Text = "MEDIATOR={token_of("mediator")}"

// How the relay is started. A variable in `variables` takes the place of any other of its name.
pub data Start {
  names: List<Text> = letters,
  quorum: Int = 2,
  margin: Int? = 0,  // With no margins, a test can say exactly what a text will be.
  flags: Text = "",
  variables: List<Text> = [],
}

// The names are listed backward, so that no test takes their order for name order.
pub const in_rounds = Start {
  names: letters.reversed(),
  flags: "--rounds",
  variables: [mediator_setting],
}

pub fn Start.settings(self) -> List<Text> {
  margin = @margin.map(percent => "--margin {percent}") else ""
  flags = "--listen 127.0.0.1:8090 --quorum {@quorum} {margin} {@flags}"
  [roster(@names), "NO_TLS=1"] + @variables + flags.words().map(word => "{word}")
}

fn Start.has_mediator(self) -> Bool { @flags.contains("--rounds") }

// Starts the relay on fresh data, and runs the scene once everyone has signed in.
pub fn with_relay(how: Start = Start {}, scene: fn()) {
  scenarios.run(main, settings: how.settings(), () => {
    for name in how.names { sign_in(name) }
    if how.has_mediator() { sign_in("mediator") }
    scene()
  })
}

// Stops the relay if it's running, and starts it again on the same disk. Everyone signs in again,
// and reads its old news.
pub fn restart(how: Start = Start {}) {
  start(how.settings())
  for name in how.names { _ = rejoin(name) }
  if how.has_mediator() { expect rejoin("mediator") == [] }
}

// Stops the relay if it's running, and checks that it won't start this way. Its message has to have
// the complaint in it, and none of the secrets.
pub fn expect_refusal(how: Start, complaint: Str, secrets: [Str] = []) {
  if scenarios.program_is_running() { send_sigterm() }
  result = scenarios.run_command(shlex.join(how.settings()))
  expect result.exit_code == 2 and result.stdout == ""
  expect result.stderr.contains("error: ") and result.stderr.contains(complaint)
  for secret in secrets { expect not result.stderr.contains(secret) }
}

// ## Connections

// Sends a line on the named connection, which stays open, and returns what arrives.
pub fn send(connection: Str, line: Str) -> Text {
  write_bytes(connection, "{line}\n", 1s).bytes().utf8_lossy().trim_end()
}

pub fn receive(connection: Str) -> Text {
  write_bytes(connection, "", 1s).bytes().utf8_lossy().trim_end()
}

// Opens a connection for a delegation that has no news, or for the mediator. The connection has its
// owner's name unless it's given another.
pub fn sign_in(name: Str, connection: Str? = none) {
  expect send(connection else name, "hello {token_of(name)}") == "ok {name} news 0"
}

// Signs in afresh, in place of any connection of that name, and returns the news after `heard`.
pub fn rejoin(name: Str, connection: Str? = none, heard: Int = 0) -> List<Text> {
  _ = write_bytes(connection else name, "", 1ms)  // A scene can only close one that it has used.
  close(connection else name)
  reply = send(connection else name, "hello {token_of(name)} {heard}")
  news = reply.lines()[1..].map(line => "{line}")
  expect reply.lines()[0] == "ok {name} news {heard + news.size}"
  news
}

// Returns a delegation's saved news from this number on, and leaves its connections as they are.
pub fn news_from(name: Str, number: Int) -> List<Text> {
  news = rejoin(name, "reader", number - 1)
  close("reader")
  news
}

// The same for each of the letters, from the start.
pub fn all_news() -> List<Text> { letters.map(name => news_from(name, 1).join("\n")) }

// ## Steps that several subjects take

pub fn ask_for(name: Str, share: Int) -> Text {
  send(name, "submit catch 100 season 1 share {share}")
}

// Has each delegation accept the first draft in the room that it has this number for.
pub fn accept_all(seats: [(Str, Int)]) {
  for (name, room) in seats {
    _ = receive(name)
    expect send(name, "accept {room} draft 1").starts_with("ok\n")
  }

  for (name, _) in seats { _ = receive(name) }
}

pub const invitation = "news 1 room 1 invited draft 1 catch 100 season 30 shares a=60 b=40"

// Gets a and b into a room with that invitation.
pub fn open_a_room() {
  expect send("a", "submit catch 80-100 season 30-50 share 60") == "ok revisions 5"
  expect send("b", "submit catch 90-150 season 10-30 share 40") == "ok revisions 5\n{invitation}"
  expect receive("a") == invitation
}

// Gets a and b into a room, and then into another with c.
pub fn open_rooms_of_two_and_three() {
  for (name, share) in [("a", 30), ("b", 30), ("c", 40)] { _ = ask_for(name, share) }
}

pub const even_split = "invited draft 1 catch 100 season 1 shares a=50 b=50"

// With rounds, gets a and b into a room with that text.
pub fn hold_first_round() {
  for name in ["a", "b"] { expect ask_for(name, 50) == "ok revisions 5" }
  expect receive("a") == ""
  expect send("mediator", "roll") == "ok round 0 a=new b=new c=none d=none"
  expect send("mediator", "call 1") == "ok round 1 rooms 1"
  for name in ["a", "b"] {
    expect receive(name) == "news 1 round 1 called\nnews 2 room 1 {even_split}"
  }

  for name in ["c", "d"] { expect receive(name) == "news 1 round 1 called" }
}

// ## Tests

// ## Rounds

test "the roll has each listed delegation once, in name order" {
  names: List<Text> = ["b", "a-1", "aa", "a", "9"]
  variables: List<Text> = ["{roster(names)},b:another-secret-token", mediator_setting]
  with_relay(Start { names, margin: none, flags: "--rounds", variables }, () => {
    expect send("deputy", "hello another-secret-token") == "ok b news 0"
    expect send("mediator", "roll") == "ok round 0 9=none a=none a-1=none aa=none b=none"
  })
}

test "a round leaves the new standing, even after a retry or a restart" {
  with_relay(in_rounds, () => {
    hold_first_round()
    roll = "ok round 1 a=standing b=standing c=none d=none"
    expect send("mediator", "roll") == roll
    expect ask_for("a", 50) == "ok revisions 5"
    expect send("mediator", "roll") == roll
    power_loss()
    restart(in_rounds)
    expect send("mediator", "roll") == roll
  })
}

test "rounds come in order, and only seat a group that has a new member" {
  with_relay(in_rounds, () => {
    hold_first_round()
    expect send("mediator", "call").starts_with("error bad-syntax:")
    for round in [0, 1, 3] {
      expect send("mediator", "call {round}").starts_with("error wrong-round:")
    }

    expect send("b", "leave 1").ends_with("news 4 room 1 closed")
    expect ask_for("c", 90) == "ok revisions 5" and ask_for("d", 50) == "ok revisions 5"
    expect send("d", "withdraw") == "ok"
    roll = "ok round 1 a=standing b=standing c=new d=none"
    expect send("mediator", "roll") == roll
    power_loss()
    restart(in_rounds)
    expect send("mediator", "roll") == roll

    expect send("mediator", "call 2") == "ok round 2 rooms 0"
    for name in ["a", "b"] { expect receive(name) == "news 5 round 2 called" }
    for name in ["c", "d"] { expect receive(name) == "news 2 round 2 called" }

    expect send("b", "submit catch 100 season 1-2 share 50") == "ok revisions 4"
    expect send("mediator", "call 3") == "ok round 3 rooms 1"
    for name in ["a", "b"] {
      expect receive(name) == "news 6 round 3 called\nnews 7 room 2 {even_split}"
    }
  })
}

const with_b = "invited draft 1 catch 100 season 1 shares a=40 b=60"
const with_c = "invited draft 1 catch 100 season 1 shares a=40 c=60"

// What a, b, c and d hear of a round, after `ask_for_two_rooms`.
const news_of_two_rooms: List<Text> = [
  "news 1 round 1 called\nnews 2 room 1 {with_b}\nnews 3 room 2 {with_c}",
  "news 1 round 1 called\nnews 2 room 1 {with_b}",
  "news 1 round 1 called\nnews 2 room 1 {with_c}",
  "news 1 round 1 called",
]

fn ask_for_two_rooms() {
  for (name, share) in [("d", 70), ("c", 60), ("b", 60), ("a", 40)] {
    expect ask_for(name, share) == "ok revisions 5"
  }
}

fn open_two_rooms() {
  ask_for_two_rooms()
  expect send("mediator", "call 1") == "ok round 1 rooms 2"
  expect letters.map(name => receive(name)) == news_of_two_rooms
}

test "an adjournment closes the open rooms for good, and agreements stand" {
  with_relay(in_rounds, () => {
    open_two_rooms()
    for room in [1, 2] {
      expect send("a", "accept {room} draft 1").starts_with("ok\n")
    }

    expect send("mediator", "treaties") == "ok lines 0"
    expect send("c", "accept 1 draft 1").contains(" agreed ")
    treaties = "ok lines 1\ncatch 100 season 1 shares a=40 c=60"
    expect send("mediator", "treaties") == treaties

    for name in letters { _ = receive(name) }
    expect send("mediator", "adjourn") == "ok"
    expect letters.map(name => receive(name)) == [
      "news 8 room 1 closed\nnews 9 adjourned",
      "news 4 room 1 closed\nnews 5 adjourned",
      "news 6 adjourned",
      "news 2 adjourned",
    ]

    power_loss()
    restart(in_rounds)
    expect send("b", "accept 1 draft 1").starts_with("error room-over:")
    for share in [70, 10] { expect ask_for("d", share).starts_with("error talks-over:") }
    expect send("d", "status") == "ok packages 1 revisions 5 messages 2000"
    expect send("mediator", "call 2").starts_with("error talks-over:")
    expect send("mediator", "adjourn") == "ok"
    for name in letters { expect receive(name) == "" }
    expect send("mediator", "treaties") == treaties
  })
}

test "whatever fails, a round is saved whole or not at all" {
  with_relay(in_rounds, () => {
    ask_for_two_rooms()
    reply = simulate(() => send("mediator", "call 1"))
    wait(1m)

    expect rejoin("mediator") == []
    roll = send("mediator", "roll")
    if roll == "ok round 0 a=new b=new c=new d=new" {
      expect all_news() == ["", "", "", ""] and not reply.starts_with("ok")
    } else {
      expect roll == "ok round 1 a=standing b=standing c=standing d=standing"
      expect all_news() == news_of_two_rooms
    }
  })
}

test "whatever fails, an adjournment is saved whole or not at all" {
  with_relay(in_rounds, () => {
    open_two_rooms()
    reply = simulate(() => send("mediator", "adjourn"))
    wait(1m)

    expect rejoin("mediator") == []
    if send("mediator", "call 9").starts_with("error talks-over:") {
      counts = all_news().map(news => (news.count(" closed"), news.count(" adjourned")))
      expect counts == [(2, 1), (1, 1), (1, 1), (0, 1)]
    } else {
      expect all_news() == news_of_two_rooms and not reply.starts_with("ok")
    }
  })
}

test "calls at once hold one round, and a submission that races them is in it or is still new" {
  with_relay(in_rounds, () => {
    sign_in("mediator", "deputy")
    _ = ask_for("a", 50)
    (one, other, _) = simulate(only: [], () => {
      tasks.all(
        () => send("mediator", "call 1"),
        () => send("deputy", "call 1"),
        () => ask_for("b", 50),
      )
    })

    replies = [one, other].sorted()
    expect replies[0].starts_with("error wrong-round:")
    (rooms, stance) = if all_news()[1].contains(even_split) { (1, "standing") } else { (0, "new") }

    expect replies[1] == "ok round 1 rooms {rooms}"
    expect send("mediator", "roll") == "ok round 1 a=standing b={stance} c=none d=none"
  })
}

test "a last acceptance that races an adjournment makes a treaty or is refused" {
  with_relay(in_rounds, () => {
    hold_first_round()
    _ = send("a", "accept 1 draft 1")
    _ = receive("b")
    (reply, _) = simulate(only: [], () => {
      tasks.all(() => send("b", "accept 1 draft 1"), () => send("mediator", "adjourn"))
    })

    is_agreed = reply.starts_with("ok\n")
    expect reply.contains("error room-over:") != is_agreed
    expect receive("a").contains(" closed") != is_agreed
    expect send("mediator", "treaties").lines().size == if is_agreed { 2 } else { 1 }
  })
}

test "a delegation that's listed later joins the roll, and only hears of later rounds" {
  with_relay(in_rounds, () => {
    hold_first_round()
    power_loss()
    restart(Start { ..in_rounds, names: ["a", "b", "e"] })
    expect send("mediator", "roll") == "ok round 1 a=standing b=standing e=none"
    expect send("mediator", "call 2") == "ok round 2 rooms 0"
    expect receive("e") == "news 1 round 2 called"
  })
}

// ## Leftover rooms

const room_of_three: List<(Str, Int)> = [("a", 2), ("b", 2), ("c", 1)]
const agreed_by_three = "agreed draft 1 catch 100 season 1 shares a=30 b=30 c=40"

test "an agreement closes a smaller room for free, and only that room's members hear of it" {
  with_relay(() => {
    open_rooms_of_two_and_three()
    accept_all(room_of_three)
    for name in ["a", "b"] {
      expect news_from(name, 5) == [
        "news 5 room 2 accepted c draft 1",
        "news 6 room 2 {agreed_by_three}",
        "news 7 room 1 closed",
      ]
    }

    expect news_from("c", 5) == ["news 5 room 1 {agreed_by_three}"]
    expect send("a", "status") == "ok packages 1 revisions 5 messages 2000"
  })
}

test "a leftover room keeps its text and its acceptances, and stays closed after a restart" {
  with_relay(() => {
    open_rooms_of_two_and_three()
    accept_all([("a", 1)])
    shown = send("a", "show 1")
    expect shown.starts_with("ok lines 6\nDraft 1 (open), accepted by a\n")
    accept_all(room_of_three)
    if each(false, true) {
      power_loss()
      restart()
    }

    for request in ["accept 1 draft 1", "say 1 hello", "leave 1", "aside 1 without a"] {
      expect send("b", request).starts_with("error room-over:")
    }

    expect send("a", "accept 1 draft 1").starts_with("error room-over:")
    expect send("b", "show 1") == shown.replace("(open)", "(closed)")
    for name in ["a", "b"] { expect news_from(name, 8) == ["news 8 room 1 closed"] }
  })
}

test "each party hears its leftover rooms close in the order of its own numbers" {
  with_relay(() => {
    for name in letters { _ = ask_for(name, 25) }
    accept_all([("a", 3), ("b", 3), ("c", 2), ("d", 1)])
    agreed = "agreed draft 1 catch 100 season 1 shares a=25 b=25 c=25 d=25"
    for name in ["a", "b"] {
      expect news_from(name, 8)
        == ["news 8 room 3 {agreed}", "news 9 room 1 closed", "news 10 room 2 closed"]
    }

    expect news_from("c", 7) == ["news 7 room 2 {agreed}", "news 8 room 1 closed"]
    expect news_from("d", 6) == ["news 6 room 1 {agreed}"]
  })
}

test "a room that opens after an agreement outlasts another acceptance of it, and a restart" {
  with_relay(() => {
    open_rooms_of_two_and_three()
    accept_all(room_of_three)
    expect send("c", "withdraw") == "ok"
    expect ask_for("a", 20).starts_with("ok revisions 4\nnews 8 room 3 invited ")
    expect receive("b").starts_with("news 8 room 3 invited ")

    expect send("a", "accept 2 draft 1") == "ok"
    for name in letters { expect receive(name) == "" }
    expect send("b", "say 3 hello") == "ok\nnews 9 room 3 said b hello"
    power_loss()
    restart()
    expect send("b", "say 3 hello") == "ok\nnews 10 room 3 said b hello"
  })
}

test "a new agreement leaves an earlier one standing" {
  with_relay(() => {
    for name in ["a", "b"] { _ = ask_for(name, 30) }
    accept_all([("a", 1), ("b", 1)])
    _ = ask_for("c", 40)
    accept_all(room_of_three)
    expect news_from("a", 9) == ["news 9 room 2 {agreed_by_three}"]
    expect send("a", "show 1").starts_with("ok lines 6\nDraft 1 (agreed)")
  })
}

test "an agreement leaves other delegations' rooms alone" {
  with_relay(() => {
    for name in ["a", "b"] { _ = ask_for(name, 50) }
    for name in ["c", "d"] { _ = send(name, "submit catch 100 season 2 share 50") }
    accept_all([("a", 1), ("b", 1)])
    text = "draft 1 catch 100 season 2 shares c=50 d=50"
    for name in ["c", "d"] {
      expect news_from(name, 1) == ["news 1 room 1 invited {text}"]
    }

    accept_all([("c", 1), ("d", 1)])
    for name in ["c", "d"] { expect news_from(name, 4) == ["news 4 room 1 agreed {text}"] }
  })
}

test "with rounds, an agreement closes a leftover room, and the roll stays as it is" {
  with_relay(in_rounds, () => {
    for name in ["a", "b"] { _ = ask_for(name, 30) }
    expect send("mediator", "call 1") == "ok round 1 rooms 1"
    _ = ask_for("c", 40)
    expect send("mediator", "call 2") == "ok round 2 rooms 1"
    accept_all(room_of_three)
    for name in ["a", "b"] { expect news_from(name, 9) == ["news 9 room 1 closed"] }

    expect send("mediator", "treaties") == "ok lines 1\ncatch 100 season 1 shares a=30 b=30 c=40"
    expect send("mediator", "roll") == "ok round 2 a=standing b=standing c=standing d=none"
    expect send("mediator", "adjourn") == "ok"
    for name in ["a", "b"] { expect receive(name) == "news 10 adjourned" }
  })
}

test "whatever fails, an agreement and its closings are saved whole or not at all" {
  with_relay(() => {
    for name in letters { _ = ask_for(name, 25) }
    accept_all([("a", 3), ("b", 3), ("c", 2)])
    reply = simulate(() => send("d", "accept 1 draft 1"))
    wait(1m)

    counts = all_news().map(news => (news.count(" agreed "), news.count(" closed")))
    _ = rejoin("a")
    standings = [1, 2, 3].map(room => "{send("a", "show {room}").words().list()[5]}")
    if standings[2] == "(agreed)," {
      expect standings[..2] == ["(closed),", "(closed),"]
      expect counts == [(1, 2), (1, 2), (1, 1), (1, 0)]
    } else {
      expect standings == ["(open),", "(open),", "(open),"]
      expect counts == List.filled(4, (0, 0)) and not reply.starts_with("ok")
    }
  })
}

test "when last acceptances race, a smaller room agrees first or not at all" {
  with_relay(() => {
    open_rooms_of_two_and_three()
    accept_all([("a", 1), ("a", 2), ("b", 2)])
    (reply, _) = simulate(only: [], () => {
      tasks.all(() => send("b", "accept 1 draft 1"), () => send("c", "accept 1 draft 1"))
    })

    endings = news_from("a", 6).filter(line => not line.contains(" accepted "))
    if reply.contains("error room-over:") {
      expect endings == ["news 7 room 2 {agreed_by_three}", "news 8 room 1 closed"]
    } else {
      expect reply.starts_with("ok\n") and endings[0].starts_with("news 7 room 1 agreed ")
      expect endings[1..] == ["news 9 room 2 {agreed_by_three}"]
    }
  })
}

// ## Removal

fn talk_in_private() {
  open_rooms_of_two_and_three()
  _ = receive("b")
  expect send("b", "say 1 Between us") == "ok\nnews 3 room 1 said b Between us"
}

test "removing a delegation withdraws it once, and shows nobody its talks" {
  with_relay(() => {
    talk_in_private()
    since = checkpoint()
    redrafted = "redrafted draft 2 catch 100 season 1 shares b=45 c=55"
    for _ in 0..2 {
      restart(Start { names: ["b", "c"], flags: "--remove a" })
      expect news_from("b", 4) == [
        "news 4 room 1 left a",
        "news 5 room 1 closed",
        "news 6 room 2 left a",
        "news 7 room 2 {redrafted}",
      ]
      expect news_from("c", 2) == ["news 2 room 1 left a", "news 3 room 1 {redrafted}"]
    }

    for text in ["Between us", "draft", "a=30"] {
      expect not since.was_logged(text) and not since.output().contains(text)
    }

    restart()
    expect send("a", "status") == "ok packages 0 revisions 5 messages 2000"
  })
}

test "a start that's refused for its settings removes nobody" {
  with_relay(() => {
    talk_in_private()
    without_a = Start { names: ["b", "c"], flags: "--remove a", variables: [mediator_setting] }
    (how, complaint) = each(
      (Start { ..without_a, names: ["a", "b", "c"] }, "still lists"),
      (Start { ..without_a, names: ["a", "b", "c"], flags: "--remove Zed" }, "--remove"),
      (Start { ..without_a, flags: "--remove d" }, `"a" has to withdraw`),
      (Start { ..without_a, names: ["b", "d"] }, `"c" has to withdraw`),
      (Start { ..without_a, margin: 5 }, "began with --margin 0"),
      (Start { ..without_a, flags: "--rounds --remove a" }, "began without --rounds"),
    )
    expect_refusal(how, complaint)

    restart()
    expect send("a", "status") == "ok packages 1 revisions 5 messages 2000"
    expect news_from("b", 4) == []
  })
}

test "a treaty stands when one of its parties is removed" {
  with_relay(in_rounds, () => {
    hold_first_round()
    accept_all([("a", 1), ("b", 1)])
    restart(Start { ..in_rounds, names: ["b", "c"], flags: "--rounds --remove a" })
    expect news_from("b", 6) == []
    expect send("mediator", "roll") == "ok round 1 b=standing c=none"
    expect send("mediator", "treaties") == "ok lines 1\ncatch 100 season 1 shares a=50 b=50"
  })
}

// A step is a sender, a kind of request and a number for it.
type Small = Int where 0 <= it <= 3
type Steps = List<(Small, Small, Small)> where it.size <= 6

// Holds some talks on fresh data, and returns each delegation's news once the leaver has gone.
fn news_after_departure(leaver: Text, steps: Steps, is_removed: Bool) -> List<List<Text>> {
  data = "--data {is_removed}"
  restart(Start { flags: data })

  // With a catch of 0, no text is left to chance.
  for name in letters[..3] { _ = send(name, "submit catch 0 season 0 share 0") }
  for (sender, kind, number) in steps {
    requests = [
      "submit catch 0 season {number / 2} share 0",
      "accept {number} draft 1",
      "aside {number} without c",
      "say {number} Between us",
    ]
    _ = send(letters[sender], requests[kind])
  }

  if is_removed {
    since = checkpoint()
    restart(Start {
      names: letters.filter(name => name != leaver),
      flags: "{data} --remove {leaver}",
    })

    expect since.output().lines() == ["listening on 127.0.0.1:8090"]
    for text in ["Between us", "draft", "room"] { expect not since.was_logged(text) }
  } else {
    _ = send(leaver, "withdraw")
  }

  restart(Start { flags: data })
  letters.map(name => news_from(name, 1))
}

test "after any talks, a removal looks just like a withdrawal" (leaver: Small, steps: Steps) {
  with_relay(() => {
    expect news_after_departure(letters[leaver], steps, is_removed: true)
      == news_after_departure(letters[leaver], steps, is_removed: false)
  })
}
