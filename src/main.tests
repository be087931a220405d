// What the tests in src/scenes share. They run the real main on a simulated machine.
import shlex
import server/scenarios { close, send_sigterm, start, write_bytes }

// ## Starting the relay

pub const letters: List<Text> = ["a", "b", "c", "d"]

pub fn token_of(name: Str) -> Text { "the-secret-token-of-{name}" }

pub fn roster(names: [Text]) -> Text {
  "DELEGATIONS={names.map(name => "{name}:{token_of(name)}").join(",")}"
}

pub const mediator_setting: Text = "MEDIATOR={token_of("mediator")}"

// How the relay is started. A variable in `variables` takes the place of any other of its name.
pub data Start {
  names: List<Text> = letters,
  quorum: Int = 2,
  margin: Int? = 0,  // With no margins, a test can say exactly what a text will be.
  flags: Text = "",
  variables: List<Text> = [],
}

// The names are listed backward, so that no test takes their order for name order.
pub const in_rounds = Start {
  names: letters.reversed(),
  flags: "--rounds",
  variables: [mediator_setting],
}

pub fn Start.settings(self) -> List<Text> {
  margin = @margin.map(percent => "--margin {percent}") else ""
  flags = "--listen 127.0.0.1:8090 --quorum {@quorum} {margin} {@flags}"
  [roster(@names), "NO_TLS=1"] + @variables + flags.words().map(word => "{word}")
}

fn Start.has_mediator(self) -> Bool { @flags.contains("--rounds") }

// Starts the relay on fresh data, and runs the scene once everyone has signed in.
pub fn with_relay(how: Start = Start {}, scene: fn()) {
  scenarios.run(main, settings: how.settings(), () => {
    for name in how.names { sign_in(name) }
    if how.has_mediator() { sign_in("mediator") }
    scene()
  })
}

// Stops the relay if it's running, and starts it again on the same disk. Everyone signs in again,
// and reads its old news.
pub fn restart(how: Start = Start {}) {
  start(how.settings())
  for name in how.names { _ = rejoin(name) }
  if how.has_mediator() { expect rejoin("mediator") == [] }
}

// Stops the relay if it's running, and checks that it won't start this way. Its message has to have
// the complaint in it, and none of the secrets.
pub fn expect_refusal(how: Start, complaint: Str, secrets: [Str] = []) {
  if scenarios.program_is_running() { send_sigterm() }
  result = scenarios.run_command(shlex.join(how.settings()))
  expect result.exit_code == 2 and result.stdout == ""
  expect result.stderr.contains("error: ") and result.stderr.contains(complaint)
  for secret in secrets { expect not result.stderr.contains(secret) }
}

// ## Connections

// Sends a line on the named connection, which stays open, and returns what arrives.
pub fn send(connection: Str, line: Str) -> Text {
  write_bytes(connection, "{line}\n", 1s).bytes().utf8_lossy().trim_end()
}

pub fn receive(connection: Str) -> Text {
  write_bytes(connection, "", 1s).bytes().utf8_lossy().trim_end()
}

// Opens a connection for a delegation that has no news, or for the mediator. The connection has its
// owner's name unless it's given another.
pub fn sign_in(name: Str, connection: Str? = none) {
  expect send(connection else name, "hello {token_of(name)}") == "ok {name} news 0"
}

// Signs in afresh, in place of any connection of that name, and returns the news after `heard`.
pub fn rejoin(name: Str, connection: Str? = none, heard: Int = 0) -> List<Text> {
  _ = write_bytes(connection else name, "", 1ms)  // A scene can only close one that it has used.
  close(connection else name)
  reply = send(connection else name, "hello {token_of(name)} {heard}")
  news = reply.lines()[1..].map(line => "{line}")
  expect reply.lines()[0] == "ok {name} news {heard + news.size}"
  news
}

// Returns a delegation's saved news from this number on, and leaves its connections as they are.
pub fn news_from(name: Str, number: Int) -> List<Text> {
  news = rejoin(name, "reader", number - 1)
  close("reader")
  news
}

// The same for each of the letters, from the start.
pub fn all_news() -> List<Text> { letters.map(name => news_from(name, 1).join("\n")) }

// ## Steps that several subjects take

pub fn ask_for(name: Str, share: Int) -> Text {
  send(name, "submit catch 100 season 1 share {share}")
}

// Has each delegation accept the first draft in the room that it has this number for.
pub fn accept_all(seats: [(Str, Int)]) {
  for (name, room) in seats {
    _ = receive(name)
    expect send(name, "accept {room} draft 1").starts_with("ok\n")
  }

  for (name, _) in seats { _ = receive(name) }
}

pub const invitation = "news 1 room 1 invited draft 1 catch 100 season 30 shares a=60 b=40"

// Gets a and b into a room with that invitation.
pub fn open_a_room() {
  expect send("a", "submit catch 80-100 season 30-50 share 60") == "ok revisions 5"
  expect send("b", "submit catch 90-150 season 10-30 share 40") == "ok revisions 5\n{invitation}"
  expect receive("a") == invitation
}

// Gets a and b into a room, and then into another with c.
pub fn open_rooms_of_two_and_three() {
  for (name, share) in [("a", 30), ("b", 30), ("c", 40)] { _ = ask_for(name, share) }
}

pub const even_split = "invited draft 1 catch 100 season 1 shares a=50 b=50"

// With rounds, gets a and b into a room with that text.
pub fn hold_first_round() {
  for name in ["a", "b"] { expect ask_for(name, 50) == "ok revisions 5" }
  expect receive("a") == ""
  expect send("mediator", "roll") == "ok round 0 a=new b=new c=none d=none"
  expect send("mediator", "call 1") == "ok round 1 rooms 1"
  for name in ["a", "b"] {
    expect receive(name) == "news 1 round 1 called\nnews 2 room 1 {even_split}"
  }

  for name in ["c", "d"] { expect receive(name) == "news 1 round 1 called" }
}
