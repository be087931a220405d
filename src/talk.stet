// Handles one connection. Replies and news are sent only once what they report is on disk.
import error
import net
import sha256
import tls
import server/auth_throttle
import server/config
import server/listener
import server/rules
import server/slots
import ./chair
import ./commands
import ./policy { Policy }
import ./protocol { MediatorRequest, Request }
import ./refusal { Refusal }
import ./saving
import ./state { database }
import ./terms { Name, Roster }
import ./venue { Venue }

const max_line_size = 4_096

// With the usual 1,024 file descriptors, the listener has 448 slots. A full conference can't fill
// them, so no delegation can keep another out.
const max_connections = 6
const connections_per_delegation = slots.Limit { name: "connections", max_per_key: max_connections }

pub const options: listener.Options = listener.Options {
  request_read_timeout: 60s,
  shutdown_timeout: 4s,
}

// The mediator's token, in two shapes. `tokens` is a table of just that token, which the throttle
// on wrong tries needs. But it counts every miss, so `sign_in` can't try one table and then the
// other, or a right token would count as a wrong try. `hash` tells it which table to try.
pub data MediatorToken { hash: [u8; 32], tokens: config.Tokens }

// `identity` is the relay's certificate, or none if the mediator has turned TLS off.
// `mediator` is none without rounds.
pub data Setup {
  identity: tls.Identity?,
  tokens: config.Tokens,
  roster: Roster,
  mediator: MediatorToken?,
  policy: Policy,
}

pub fn handle_connection(edit connection: listener.Connection, setup: Setup) {
  // **Sign-in.** Every request is made, and all news is read, in the name that signed in.
  claim before carry_out(policy, sender, _) {
    last sign_in returned session
      and session.name == sender
      and session.role is :delegation
      and policy == setup.policy
  }

  claim before preside { last sign_in returned session and session.role is :mediator }

  claim before Venue.notice(_, reader, _) {
    last sign_in returned session and session.name == reader
  }

  if setup.identity is some(identity) {
    connection.start_tls(socket => Tls.accept(socket, identity, [], none) is :secured)
  }

  connection.mark_idle()  // A shutdown doesn't wait for a connection that is between requests.
  first_line = connection.read_line(max_line_size)
  session = sign_in(connection.socket, first_line, setup) catch reason {
    return connection.send("{reason.line()}\n")
  }

  name = session.name
  slots.try_run(connections_per_delegation, name, () => {
    connection.send("ok {name} news {database.state().venue.news_count(name)}\n")
    converse(edit connection, setup, session)
  }) else connection.send("{Refusal.no_connections.line()}\n")
}

// Sends a delegation its news and answers its requests, until the connection ends. The mediator has
// no news, since its name is no delegation's.
fn converse(edit connection: listener.Connection, setup: Setup, session: Session) {
  connection.idle_timeout = forever  // It may wait for days. TCP keepalive drops a dead one.
  name = session.name
  var sent = session.heard
  loop {
    while database.state().venue.notice(name, sent + 1) is some(notice) {
      connection.send("{notice.line()}\n")
      sent += 1
    }

    news = database.watch(state => state.venue.notice(name, sent + 1) is not none) catch _ {
      fail listener.EndReason.aborted
    }

    connection.mark_idle()
    line = connection.read_line_or(max_line_size, news.key, () => news.is_due()) else continue
    reply = respond(setup, session, line)
    connection.send("{reply.text}\n")
    if reply.is_last { return }
  }
}

type Role = delegation | mediator

data Session { name: Name, role: Role, heard: Size }

fn sign_in(socket: net.Conn, line: [u8], setup: Setup) -> Session {
  hello = protocol.parse_hello(line)
  var role: Role = :delegation, tokens = setup.tokens
  if setup.mediator is some(mediator)
      and sha256.constant_time_eq(sha256.sha256(hello.token), mediator.hash) {
    (role, tokens) = (:mediator, mediator.tokens)
  }

  name = match auth_throttle.verify_token_text(socket, hello.token, tokens) {
    :valid(owner) => Name.of(owner) else panic("main has checked the names")
    :invalid => fail Refusal.bad_token
    :try_later => fail Refusal.try_later
  }

  if hello.heard > database.state().venue.news_count(name) { fail Refusal.no_news }
  Session { name, role, heard: hello.heard }
}

// If `is_last` is set, the connection ends after this reply.
data Reply { text: Text, is_last: Bool = false }

fn respond(setup: Setup, session: Session, line: [u8]) -> Reply {
  match session.role {
    :delegation => {
      request = protocol.parse_request(line)
      in_turn(session.name, request, () => carry_out(setup.policy, session.name, request))
    }
    :mediator => preside(setup, protocol.parse_mediator_request(line))
  } catch e {
    match e {
      Refusal(reason) => Reply { text: reason.line() }
      error.Error(failure) => {
        Log.line("can't save a change: {failure}")
        Reply { text: "error down: that may or may not have been saved", is_last: true }
      }
    }
  }
}

// A command that gets a hold takes two changes, and its sender's other connections mustn't see the
// hold between them. So it takes all of the delegation's turns, where any other request takes one.
fn in_turn(name: Name, request: Request, work: fn() -> Reply fails Refusal | error.Error) -> Reply {
  may_get_hold = request is :command(command) and commands.may_get_hold(command)
  turns = if may_get_hold { max_connections } else { 1 }
  slots.run_when_free_by_size("turns of {name}", turns, max_connections, forever, work)
    else fail error.new(503, "the relay is stopping")
}

fn carry_out(policy: Policy, name: Name, request: Request) -> Reply {
  claim before commands.answer(_, used, sender, _) { sender == name and used == policy }
  claim before commands.run(_, used, sender, _) { sender == name and used == policy }

  match request {
    :query(query) => Reply { text: commands.answer(database.state(), policy, name, query) }
    :command(command) => Reply { text: saving.save(policy, name, command) }
    :quit => Reply { text: "ok", is_last: true }
  }
}

fn preside(setup: Setup, request: MediatorRequest) -> Reply {
  match request {
    :roll => Reply { text: chair.roll(database.state(), setup.roster) }
    :treaties => Reply { text: chair.treaties(database.state()) }
    :call(round) => Reply {
      text: database.change(rules.no_caller(), (state, _) => {
        claim before chair.call_round(_, quorum, _, _) { quorum == setup.policy.quorum }

        chair.call_round(edit state, setup.policy.quorum, setup.roster, round)
      }),
    }
    :adjourn => Reply {
      text: database.change(rules.no_caller(), (state, _) => {
        chair.adjourn(edit state, setup.roster)
      }),
    }
    :quit => Reply { text: "ok", is_last: true }
  }
}

pub fn send_goodbye(socket: net.Conn, reason: listener.EndReason) {
  match reason {
    :full => _ = Net.write(socket, "error full: try again later\n")
    :too_long => _ = Net.write(socket, "error too-long: a line has at most {max_line_size} bytes\n")
    :draining | :idle | :stopped(_) | :closed | :aborted => {}
  }
}
