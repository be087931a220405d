// What the tests of commands share.
import server/saved_state
import ./chair
import ./commands
import ./limits/vault { Vault }
import ./policy { MarginPercent, Policy }
import ./protocol
import ./state { State }
import ./terms { Name, Roster }

const quorum_of_three = Policy { quorum: 3, revisions: 4, messages: 2 }

// The relay without its disk and network.
pub data Relay {
  policy: Policy = quorum_of_three,
  margin: MarginPercent = 0,
  roster: Roster = [],  // Only the mediator's requests use this.
  state: State = State {},
  heard: Map<Name, Int> = Map(),
}

// Returns the reply, without a refusal's advice. As in the store, a refusal discards any edits.
pub fn Relay.send(edit self, name: Name, line: Str) -> Text {
  @begin(name, line) else @finish(name, line)
}

// Returns none if the request has only got as far as its hold.
pub fn Relay.begin(edit self, name: Name, line: Str) -> Text? {
  @state.vault.draw_margins([name], @margin)  // Main does this for all of them when it starts.
  var draft = copy @state
  reply: Text? = match protocol.parse_request(line) {
    :query(query) => commands.answer(draft, @policy, name, query)
    :command(command) => commands.begin(edit draft, @policy, name, command)
    :quit => "ok"
  } catch reason {
    return "error {reason.code}"
  }

  @save(draft)
  reply
}

pub fn Relay.finish(edit self, name: Name, line: Str) -> Text {
  :command(command) = protocol.parse_request(line) else panic("only a command gets a hold")
  var draft = copy @state
  reply = commands.finish(edit draft, @policy, name, command)
  @save(draft)
  reply.cut(':').0
}

// Like `send`, for the mediator.
pub fn Relay.preside(edit self, line: Str) -> Text {
  var draft = copy @state
  reply: Text = match protocol.parse_mediator_request(line) {
    :roll => chair.roll(draft, @roster)
    :treaties => chair.treaties(draft)
    :call(round) => chair.call_round(edit draft, @policy.quorum, @roster, round)
    :adjourn => chair.adjourn(edit draft, @roster)
    :quit => "ok"
  } catch reason {
    return "error {reason.code}"
  }

  @save(draft)
  reply
}

fn Relay.save(edit self, take draft: State) {
  var tx = saved_state.fake_tx("", Moment.epoch())
  saved_state.run_rules(@state, draft, edit tx)
  expect tx.broken_rule is none
  @state = draft
}

pub fn Relay.submit(edit self, name: Name, packages: Str) {
  expect @send(name, "submit {packages}").starts_with("ok")
}

// Returns a delegation's news since the last call, without the numbers at the start of each line.
pub fn Relay.news(edit self, name: Name) -> List<Text> {
  var lines = List<Text>()
  edit heard = @heard.get_or_insert(name, 0)
  while @state.venue.notice(name, heard + 1) is some(notice) {
    heard += 1
    lines.push(notice.line().trim_prefix("news {heard} "))
  }

  lines
}

type Rigged { draw: Int }

Rigged is Random {
  fn below(self, n: Int) -> Int { @draw.clamp(0, max(n - 1, 0)) }
  fn bytes(self, n: Int) -> List<u8> { List.filled(n, u8(0)) }
}

// Gives a delegation a margin that the test knows, of up to 500,000 millionths.
pub fn give_margin(edit vault: Vault, name: Name, millionths: Int) {
  with Random = Rigged { draw: millionths - 1 } {
    vault.draw_margins([name], if millionths == 0 { 0 } else { 50 })
  }
}

// A slow model of a guarded share.
pub fn guarded(min_share: Int, millionths: Int) -> Int {
  exact = min_share * (1_000_000 + millionths)
  exact / 1_000_000 + if exact % 1_000_000 > 0 { 1 } else { 0 }
}
