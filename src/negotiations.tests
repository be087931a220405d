// Random negotiations, judged only by the lines that the delegations send and receive.
import sim
import ./helpers { give_margin, guarded, Relay }
import ./policy { Policy }
import ./protocol
import ./rounds { Rounds }
import ./terms { Name }

const names: List<Name> = ["a", "b", "c", "d", "e"]
const step_count = 60

// A package, as the test remembers sending it.
data Limits { min_catch: Int, max_catch: Int, min_season: Int, max_season: Int, min_share: Int }

fn random_limits() -> Limits {
  (min_catch, min_season) = (6 + Sim.below(6), Sim.below(3))
  Limits {
    min_catch,
    max_catch: min_catch + Sim.below(9),
    min_season,
    max_season: min_season + Sim.below(4),
    min_share: Sim.below(5),
  }
}

fn Limits.words(self) -> Text {
  "catch {@min_catch}-{@max_catch} season {@min_season}-{@max_season} share {@min_share}"
}

fn Limits.allows(self, total_catch: Int, season: Int) -> Bool {
  @min_catch <= total_catch <= @max_catch and @min_season <= season <= @max_season
}

// A room's text, as a member reads it from its news.
data Draft { number: Int, total_catch: Int, season: Int, shares: Map<Text, Int> }

fn number_in(word: Str) -> Int { word.to_int() else panic("that isn't a number") }

fn draft_in(line: Str) -> Draft? {
  (head, shares) = line.cut_text(" shares ")
  words = head.words().list()
  ["draft", number, "catch", total_catch, "season", season] = words.last_items(6) else return none
  var draft = Draft {
    number: number_in(number),
    total_catch: number_in(total_catch),
    season: number_in(season),
    shares: Map(),
  }

  for word in (try shares).words() {
    (name, tonnes) = word.cut('=')
    draft.shares[name] = number_in(try tonnes)
  }

  draft
}

// What one delegation knows of one room. `key` is the same for all members, whatever their numbers.
// `is_open` is false once the room has ended, or the delegation has left it.
data KnownRoom { key: Text, draft: Draft, accepted: Set<Text> = Set(), is_open: Bool = true }

fn KnownRoom.is_open_to(self, group: [Name]) -> Bool {
  @is_open and group.all(name => @draft.shares.has(name))
}

// A relay, with what each delegation has told it and heard from it. The margins are in millionths.
data World {
  relay: Relay,
  margins: Map<Name, Int>,
  limits: Map<Text, List<Limits>> = Map.of(names, name => (name, [])),
  rooms: Map<Text, List<KnownRoom>> = Map.of(names, name => (name, [])),
  transcripts: Map<Text, List<Text>> = Map.of(names, name => (name, [])),
  treaties: Map<Text, Text> = Map(),  // The agreed texts, by their rooms' keys.
}

// A request. `room` is a room's key, and stands for the sender's number for it.
data Step {
  sender: Name,
  verb: Text,
  room: Text? = none,
  rest: Text = "",
  limits: List<Limits> = [],
  left_out: List<Name> = [],
}

fn submission(sender: Name, limits: List<Limits>) -> Step {
  Step { sender, verb: "submit", rest: limits.map(each => each.words()).join(";"), limits }
}

fn aside_step(sender: Name, room: Text, left_out: [Name]) -> Step {
  Step {
    sender,
    verb: "aside",
    room,
    rest: "without {left_out.join(" ")}",
    left_out: copy left_out,
  }
}

fn World.random_step(self) -> Step {
  if @relay.state.rounds is some(so_far) and Sim.below(6) == 0 {
    if Sim.below(20) == 0 { return Step { sender: "mediator", verb: "adjourn" } }
    return Step { sender: "mediator", verb: "call", rest: "{so_far.next()}" }
  }

  sender = names[Sim.below(names.size)]
  rooms = @rooms[sender]
  if rooms.is_empty() or Sim.below(6) == 0 {
    return match Sim.below(8) {
      0 => Step { sender, verb: "withdraw" }
      1 if not @limits[sender].is_empty() => submission(sender, @limits[sender])
      else => submission(sender, List.filled_by(1 + Sim.below(2), _ => random_limits()))
    }
  }

  KnownRoom { key, draft, .. } = rooms[rooms.size - 1 - Sim.below(min(rooms.size, 3))]
  match Sim.below(14) {
    0 => Step { sender, verb: "leave", room: key }
    1 => Step { sender, verb: "show", room: key }
    2 => Step { sender, verb: "say", room: key, rest: "hello" }
    3 => Step { sender, verb: "status" }
    4..=6 => Step { sender, verb: "amend", room: key, rest: random_amendment(draft) }
    7 | 8 => aside_step(sender, key, List.filled_by(1 + Sim.below(4) / 3, _ => sim.one_of(names)))
    else => Step { sender, verb: "accept", room: key, rest: "draft {draft.number}" }
  }
}

fn random_amendment(draft: Draft) -> Text {
  var shares = copy draft.shares
  for _, edit tonnes in shares { tonnes = max(tonnes + Sim.below(3) - 1, 0) }
  words = shares.map((name, tonnes) => "{name}={tonnes}").join(" ")
  season = draft.season + Sim.below(2)
  "draft {draft.number} catch {shares.values().sum()} season {season} shares {words}"
}

fn World.number_of(self, name: Str, key: Str) -> Int? {
  try @rooms[name].find_where(room => room.key == key) + 1
}

fn World.take_step(edit self, time: Int, step: Step) {
  room: Text = match step.room {
    some(key) => "{@number_of(step.sender, key) else panic("the sender wasn't invited")}"
    none => ""
  }

  request = "{step.verb} {room} {step.rest}"
  reply = if step.sender == "mediator" {
    @relay.preside(request)
  } else {
    @relay.send(step.sender, request)
  }

  @transcripts.get_or_insert(step.sender, []).push(reply)
  if (step.verb == "submit" or step.verb == "withdraw") and reply.starts_with("ok") {
    @limits[step.sender] = step.limits
  }

  for name in names {
    for line in @relay.news(name) { @hear(time, name, line) }
  }
}

fn World.would_accept(self, name: Str, draft: Draft) -> Bool {
  @limits[name].any(limits => {
    limits.allows(draft.total_catch, draft.season) and limits.min_share <= draft.shares[name]
  })
}

fn World.hear(edit self, time: Int, name: Str, line: Str) {
  @transcripts[name].push("at {time}: {line}")
  if line.words().list() is ["round", _, "called"] | ["adjourned"] { return }
  ["room", number, verb, ..] = line.words().list() else panic("that isn't news")
  at = number_in(number) - 1
  if verb == "accepted" { @rooms[name][at].accepted.add(line.words().list()[3]) }
  if verb == "agreed" or verb == "closed" or line == "room {number} left {name}" {
    @rooms[name][at].is_open = false
  }

  draft = draft_in(line) else return
  expect draft.shares.has(name) and draft.shares.size >= @relay.policy.quorum
  expect draft.shares.values().sum() == draft.total_catch
  expect @would_accept(name, draft)

  if verb == "invited" {
    expect at == @rooms[name].size
    @rooms[name].push(KnownRoom { key: "{time} {draft.shares.keys()}", draft })
  } else if verb == "agreed" {
    expect draft == @rooms[name][at].draft
    expect @rooms[name][at].accepted == Set.of(draft.shares.keys())
    @treaties[@rooms[name][at].key] = line.words().list()[5..].join(" ")
  } else {
    @rooms[name][at] = KnownRoom { key: @rooms[name][at].key, draft }
  }
}

fn new_world(quorum: policy.Quorum, revisions: Size, has_rounds: Bool) -> World {
  has_margins = Sim.below(2) == 0
  margins = Map.of(names, name => (name, if has_margins { 1 + Sim.below(500_000) } else { 0 }))
  var relay = Relay { policy: Policy { quorum, revisions, messages: step_count } }
  for name in names { give_margin(edit relay.state.vault, name, margins[name]) }
  if has_rounds { (relay.roster, relay.state.rounds) = (names, Rounds()) }
  World { relay, margins }
}

test "every text suits all who are sent it, and is agreed only once all have accepted it" (
  _seed: Int,
) {
  var world = new_world(2 + Sim.below(3), revisions: 5, has_rounds: each(false, true))
  for time in 0..step_count {
    world.take_step(time, world.random_step())
    for name, rooms in world.rooms {
      expect rooms.all(room => not room.is_open or world.would_accept(name, room.draft))
    }
  }
}

// ## Invitations

// A slow model of the search, which tries every catch and season that `random_limits` could allow.
fn World.could_agree(self, group: [Name]) -> Bool {
  for total_catch in 6..20 {
    for season in 0..6 {
      needs = group.filter_map(name => {
        fitting = @limits[name].filter(limits => limits.allows(total_catch, season))
        fitting.map(limits => guarded(limits.min_share, @margins[name])).min()
      })

      if needs.size == group.size and needs.sum() <= total_catch { return true }
    }
  }

  false
}

// Returns every quorum with this delegation in it that could strike a deal.
fn World.quorums_with(self, name: Name) -> List<List<Name>> {
  var groups: List<List<Name>> = [[name]]
  for other in names.filter(other => other != name) {
    groups += groups.map(group => group + [other]).filter(group => @could_agree(group))
  }

  groups.filter(group => group.size >= @relay.policy.quorum).map(group => group.sorted())
}

fn World.revisions_used(self, name: Name) -> Int { @relay.state.vault.revisions_used(name) }

// Compares the rooms that a paid submission opened with trying every group. `known` is how many
// rooms the sender had been invited to before it.
fn World.check_invitations(self, sender: Name, known: Int) {
  possible = @quorums_with(sender)
  rooms = @rooms[sender]
  for group in possible {
    for partner in group {
      expect @rooms[partner].any(room => {
        room.is_open_to([sender, partner]) and room.draft.shares.size >= group.size
      })
    }
  }

  for at in known..rooms.size {
    group = names.filter(name => rooms[at].draft.shares.has(name))
    expect possible.has(group)
    expect not rooms[..at].any(earlier => earlier.is_open_to(group))
    expect group.any(
      partner => possible.all(other => other.size <= group.size or not other.has(partner))
    )
  }
}

fn World.room_keys(self, invitees: [Name]) -> Set<Text> {
  Set.of(invitees.flat_map(name => @rooms[name].map(room => room.key)))
}

// A slow model, which returns the text of the room that this step should open, if any.
fn World.text_aside(self, step: Step) -> Draft? {
  rooms = @rooms[step.sender]
  room = try rooms.first_where(each => each.key == step.room and each.is_open)
  staying = names.filter(name => room.draft.shares.has(name) and not step.left_out.has(name))
  is_refused = not staying.has(step.sender)
    or staying.size + step.left_out.size != room.draft.shares.size
    or staying.size < @relay.policy.quorum
    or rooms.any(other => other.is_open_to(staying) and other.draft.shares.size == staying.size)
    or @revisions_used(step.sender) == @relay.policy.revisions
  if is_refused { return none }

  var shares = Map<Text, Int>()
  for name in staying { shares[name] = room.draft.shares[name] }
  for tonne in 0..step.left_out.sum(name => room.draft.shares[name]) {
    shares[staying[tonne % staying.size]] += 1
  }

  Draft { ..room.draft, number: 1, shares }
}

test "a paid submission invites each partner to its largest group, an aside invites those who stay, and nothing else invites anyone" (
  _seed: Int,
) {
  var world = new_world(2 + Sim.below(3), revisions: 8, has_rounds: false)
  for time in 0..step_count {
    step = world.random_step()
    (keys, known) = (world.room_keys(names), world.rooms[step.sender].size)
    used = world.revisions_used(step.sender)
    aside = if step.verb == "aside" { world.text_aside(step) } else { none }
    world.take_step(time, step)

    opened = world.room_keys(names).difference(keys)
    if step.verb == "submit" and world.revisions_used(step.sender) > used {
      expect world.room_keys([step.sender]).has_all(opened)
      world.check_invitations(step.sender, known)
    } else if aside is some(draft) {
      expect opened.size == 1 and world.revisions_used(step.sender) == used + 1
      for name in names {
        invited_to = world.rooms[name].filter(room => opened.has(room.key)).map(room => room.draft)
        expect invited_to == if draft.shares.has(name) { [draft] } else { [] }
      }
    } else {
      expect opened.is_empty()
    }
  }
}

// ## Rounds

// Compares the rooms that a round opened with trying every group.
fn World.check_round(self, newcomers: Set<Name>, opened: Set<Text>) {
  for name in names {
    counting = @quorums_with(name).filter(group => group.any(member => newcomers.has(member)))
    rooms = @rooms[name]
    for group in counting {
      expect rooms.any(room => room.is_open and room.draft.shares.size >= group.size)
    }

    for at, room in rooms {
      if not opened.has(room.key) { continue }
      group = names.filter(member => room.draft.shares.has(member))
      expect counting.has(group) and not rooms[..at].any(earlier => earlier.is_open_to(group))
    }
  }
}

fn World.expected_roll(self, round: Int, newcomers: Set<Name>) -> Text {
  stances = names.map(name => {
    stance = if newcomers.has(name) { "new" } else { "standing" }
    "{name}={if @limits[name].is_empty() { "none" } else { stance }}"
  })

  "ok round {round} {stances.join(" ")}"
}

test "each round seats everyone as well as it could, and the mediator sees only the roll, a count and the treaties" (
  _seed: Int,
) {
  var world = new_world(2 + Sim.below(3), revisions: 8, has_rounds: true)
  var newcomers = Set<Name>(), round = 0
  for time in 0..step_count {
    step = world.random_step()
    (keys, used) = (world.room_keys(names), world.revisions_used(step.sender))
    world.take_step(time, step)

    opened = world.room_keys(names).difference(keys)
    if step.verb == "call" and not world.relay.state.is_adjourned() {
      round += 1
      expect world.transcripts["mediator"].last() == "ok round {round} rooms {opened.size}"
      world.check_round(newcomers, opened)
      newcomers = Set()
    } else if step.verb != "aside" {
      expect opened.is_empty()
    }

    if step.verb == "submit" and world.revisions_used(step.sender) > used {
      newcomers.add(step.sender)
    }

    expect world.relay.preside("roll") == world.expected_roll(round, newcomers)
    expect world.relay.preside("treaties")
      == (["ok lines {world.treaties.size}"] + world.treaties.values()).join("\n")
  }

  expect world.relay.news("mediator") == []
}

test "at an adjournment, each delegation hears just its own open rooms close, in order" (
  _seed: Int,
) {
  var world = new_world(2 + Sim.below(2), revisions: 8, has_rounds: true)
  for time in 0..step_count {
    step = world.random_step()
    if step.verb == "adjourn" { break }
    world.take_step(time, step)
  }

  expect world.relay.preside("adjourn") == "ok"
  for name in names {
    var expected = List<Text>()
    for at, room in world.rooms[name] {
      if room.is_open { expected.push("room {at + 1} closed") }
    }

    expect world.relay.news(name) == expected + ["adjourned"]
  }
}

// ## Leftover rooms

// A slow model of what a delegation hears after this room's `agreed`.
fn World.expected_closings(self, name: Name, agreed: KnownRoom) -> List<Text> {
  var lines = List<Text>()
  for at, room in @rooms[name] {
    is_among_parties = room.draft.shares.all((member, _) => agreed.draft.shares.has(member))
    if room.is_open and room.key != agreed.key and is_among_parties {
      lines.push("room {at + 1} closed")
    }
  }

  lines
}

// Has an open room agree, in a copy of the relay.
fn World.check_agreement(self, room: KnownRoom) {
  var relay = copy @relay
  parties = names.filter(name => room.draft.shares.has(name))
  for name in parties + parties {
    number = @number_of(name, room.key) else panic("each party was invited")
    expect relay.send(name, "accept {number} draft {room.draft.number}") == "ok"
  }

  for name in names {
    heard = relay.news(name)
    if parties.has(name) {
      acceptances = parties.size - room.accepted.size
      expect heard[acceptances].contains(" agreed ")
      expect heard[acceptances + 1..] == @expected_closings(name, room)
    } else {
      expect heard == []
    }
  }
}

test "whichever room agrees, just the rooms among its parties close, and nobody else hears of it" (
  _seed: Int,
) {
  var world = new_world(2 + Sim.below(2), revisions: 8, has_rounds: each(false, true))
  for time in 0..step_count {
    world.take_step(time, world.random_step())
    rooms = world.rooms[sim.one_of(names)].filter(room => room.is_open)
    if not rooms.is_empty() { world.check_agreement(sim.one_of(rooms)) }
  }
}

// ## Holdouts

// Has some of an open room's members step aside and agree, while the rest do nothing.
fn World.check_way_on(edit self, room: KnownRoom, willing: [Name], holdouts: [Name]) {
  before = copy @transcripts
  @take_step(step_count, aside_step(sim.one_of(willing), room.key, holdouts))
  own = @rooms[willing[0]].first_where(each => {
    each.is_open_to(willing) and each.draft.shares.size == willing.size
  })

  KnownRoom { key, draft, .. } = own else panic("they have no room of their own")
  for sender in willing {
    @take_step(step_count, Step { sender, verb: "accept", room: key, rest: "draft {draft.number}" })
  }

  for name in names {
    if willing.has(name) {
      expect @transcripts[name][before[name].size..].any(line => line.contains(" agreed "))
    } else {
      expect @transcripts[name] == before[name]
    }
  }
}

test "any quorum of an open room can agree without its other members, and nobody else hears of it" (
  _seed: Int,
) {
  var world = new_world(2 + Sim.below(2), revisions: step_count + 1, has_rounds: each(false, true))
  for time in 0..step_count {
    world.take_step(time, world.random_step())
    rooms = world.rooms[sim.one_of(names)].filter(room => room.is_open)
    if rooms.is_empty() { continue }

    room = sim.one_of(rooms)
    members = names.filter(name => room.draft.shares.has(name))
    holdouts = members.filter(_ => Sim.below(3) == 0)
    willing = members.filter(name => not holdouts.has(name))
    if holdouts.is_empty() or willing.size < world.relay.policy.quorum { continue }

    var trial = copy world
    trial.check_way_on(room, willing, holdouts)
  }
}

// ## Secrets

// With this, one room's draws don't depend on how many were made for others.
type Middling {}

Middling is Random {
  fn below(self, n: Int) -> Int { max(n / 2, 0) }
  fn bytes(self, n: Int) -> List<u8> { List.filled(n, u8(0)) }
}

test "a delegation hears exactly the same if nothing ever happens in the rooms that it wasn't invited to" (
  _seed: Int,
) with Random = Middling {} {
  var busy = new_world(2 + Sim.below(2), revisions: step_count, has_rounds: each(false, true))
  var quiet_worlds = Map.of(names, watcher => (watcher, copy busy))
  for time in 0..step_count {
    step = busy.random_step()
    busy.take_step(time, step)
    for watcher, edit quiet in quiet_worlds {
      is_hidden = step.room is some(key) and busy.number_of(watcher, key) is none
      is_left_out = step.sender != watcher and step.left_out.has(watcher)
      if not is_hidden and not is_left_out { quiet.take_step(time, step) }
    }
  }

  for watcher, quiet in quiet_worlds {
    expect busy.transcripts[watcher] == quiet.transcripts[watcher]
  }
}

// Changes a delegation's packages as this step would, but opens no room.
fn World.revise_silently(edit self, step: Step) {
  @limits[step.sender] = step.limits
  if protocol.parse_request("{step.verb} {step.rest}") is :command(:submit(packages)) {
    _ = @relay.state.vault.submit(step.sender, packages, @relay.policy, @relay.state.rounds?.next())
  } else {
    @relay.state.vault.withdraw(step.sender)
  }
}

fn World.is_seated(self, name: Name, key: Str) -> Bool {
  @rooms[name].any(room => room.key == key and room.is_open)
}

fn World.close_rooms_without(edit self, time: Int, watcher: Name) {
  for sender in names {
    for room in copy @rooms[sender] {
      if room.is_open and not @is_seated(watcher, room.key) {
        @take_step(time, Step { sender, verb: "leave", room: room.key })
      }
    }
  }
}

// Returns the replies to every kind of request about each room number that could be in use.
fn World.probe(edit self, name: Name, room_count: Int) -> List<Text> {
  var replies = List<Text>()
  for room in 0..=room_count + 1 {
    for request in [
      "show {room}",
      "amend {room} draft 1 catch 9 season 1 shares a=4 b=5",
      "accept {room} draft 1",
      "say {room} hello",
      "aside {room} without c",
      "leave {room}",
    ] {
      replies.push(@relay.send(name, request))
    }
  }

  replies + [@relay.send(name, "status")] + @relay.news(name)
}

// In the quiet world, a submission or a withdrawal that sends the watcher no news only changes the
// packages. Any other room closes as soon as it opens without the watcher, or the watcher leaves.
test "a delegation can't tell whether other rooms open at all, even by guessing their numbers" (
  _seed: Int,
) with Random = Middling {} {
  watcher = sim.one_of(names)
  var busy = new_world(2 + Sim.below(2), revisions: step_count, has_rounds: each(false, true))
  var quiet = copy busy
  for time in 0..step_count {
    (step, heard) = (busy.random_step(), busy.transcripts[watcher].size)
    is_elsewhere = step.room is some(key) and not busy.is_seated(watcher, key)
    busy.take_step(time, step)
    if is_elsewhere and step.sender != watcher { continue }

    is_unnoticed = busy.transcripts[watcher].size == heard
    if is_unnoticed and (step.verb == "submit" or step.verb == "withdraw") {
      quiet.revise_silently(step)
    } else {
      quiet.take_step(time, step)
      quiet.close_rooms_without(time, watcher)
    }
  }

  expect busy.transcripts[watcher] == quiet.transcripts[watcher]
  room_count = busy.room_keys(names).size
  expect busy.probe(watcher, room_count) == quiet.probe(watcher, room_count)
}

const far_season = 50

// Returns a submission whose possible deals don't depend on `unmatched` or `reach`. The first is a
// package for a season that nobody else would take, and the second is how far the wider ranges go
// beyond those of `random_limits`.
fn Step.with_hidden_limits(self, unmatched: Limits, reach: Int) -> Step {
  stretched = @limits.filter(limits => limits.min_season != far_season).map(limits => Limits {
    min_catch: if limits.min_catch == 6 { 6 - reach } else { limits.min_catch },
    max_catch: if limits.max_catch >= 14 { 19 + reach } else { limits.max_catch },
    min_season: limits.min_season,
    max_season: if limits.max_season >= 4 { 5 + reach } else { limits.max_season },
    min_share: limits.min_share,
  })

  extra = Limits { ..unmatched, min_season: far_season, max_season: far_season + reach }
  submission(@sender, stretched + [extra])
}

test "the others hear exactly the same if a delegation's limits differ only where no deal is possible" (
  _seed: Int,
) with Random = Middling {} {
  owner = sim.one_of(names)
  quorum = 2 + Sim.below(2)
  var worlds =
    List.filled(2, new_world(quorum, revisions: step_count, has_rounds: each(false, true)))
  unmatched = [random_limits(), random_limits()]
  for time in 0..step_count {
    step = worlds[0].random_step()
    for at, edit world in worlds {
      is_secret = step.sender == owner and step.verb == "submit"
      world.take_step(
        time,
        if is_secret { step.with_hidden_limits(unmatched[at], 3 * at) } else { step },
      )
    }
  }

  for name in names.filter(name => name != owner) {
    expect worlds[0].transcripts[name] == worlds[1].transcripts[name]
  }
}
