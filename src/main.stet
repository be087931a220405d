// DELEGATIONS=name:token,… TLS_CERT=FILE TLS_KEY=FILE relay --listen HOST:PORT --quorum N
//
// A mediator's relay. It takes delegations' secret limits, and opens a private room when enough of
// them could accept the same deal. README.md describes the protocol.
import cli
import json
import net
import settings
import system
import tasks
import server/config
import server/listener
import server/rules
import server/saved_state
import ./chair
import ./commands
import ./limits/vault { Vault }
import ./policy { MarginPercent, Policy, Quorum }
import ./protocol { max_token_size }
import ./refusal { Refusal }
import ./rounds { Rounds }
import ./saving
import ./secrecy
import ./state { database, State }
import ./talk
import ./terms { max_delegations, Name, Roster }
import ./venue { Venue }

// **Limits.** They're only consulted by the two calls that charge for it, by a round, and by the
// State's rules, apart from a proposer's own. Only `commands.run` makes those two calls, and its
// claims say that the charge stands. A round's claims say that each of its rooms has a member that
// has paid for it.
claim never uses Vault.all_bids except [Vault.submit, chair.call_round]

claim never uses Vault.admits_share except [
  Vault.test_amendment,
  Vault.hold_for_amendment,
  State.rules,
]

claim never uses Vault.submit except [commands.run]
claim never uses Vault.test_amendment except [commands.run]

// **Holds.** Every command goes through `saving.save`, whose claims say that it's paid for first.
claim never uses commands.run except [saving.save]
claim never uses Vault.release_hold except [saving.save_finish]
claim never uses saving.save_finish except [saving.save]

// **Talks.** News and texts are only read for a connection, in the name that it signed in with.
claim never uses Venue.notice except [talk.handle_connection]
claim never uses commands.answer except [talk.handle_connection]

data Options is cli.Cli {
  listen: net.Address,  // where delegations connect
  quorum: Quorum,  // how many delegations it takes to open a room
  margin: MarginPercent = 5,  // the largest secret margin on a minimum share, in percent
  revisions: Size = 6,  // how often each delegation may submit, amend or step aside, in all
  messages: Size = 2_000,  // how many messages each delegation may send, in all
  rounds: Bool = false,  // match only in rounds, which the holder of the token in MEDIATOR calls
  remove: Name?,  // a delegation that's no longer in DELEGATIONS, to withdraw before listening
  data: cli.File?,  // the folder that holds the talks (data by default)
}

const bad_setting: u8 = 2  // The exit code, which is also the one for a bad flag.

// A delegation leaves all of its rooms in one change. If that could be refused for its size, it
// could never withdraw, and could stall the relay for free by trying again. The allowance of
// revisions limits how many rooms there are.
const store_options = saved_state.Options { max_change_bytes: system.no_limit }

fn main() {
  system.private_file_modes()  // so that this machine's other users can't read the limits
  options = cli.read<Options>("relay")
  tokens = read_delegations()
  names = check_roster(tokens.names(), options.quorum)
  if options.remove is some(leaver) and tokens.has(leaver) {
    fail config.exit_error(bad_setting, "--remove names a delegation that DELEGATIONS still lists")
  }

  mediator: talk.MediatorToken? = if options.rounds { read_mediator(tokens) } else { none }
  policy = Policy {
    quorum: options.quorum,
    revisions: options.revisions,
    messages: options.messages,
  }

  identity = config.identity_from_settings("NO_TLS", "TLS_CERT", "TLS_KEY")

  data: Path = options.data?.path() else "data"
  with saved_state.Store = database.open_in(data, store_options) {
    database.upkeep().run(() => {
      check_against_saved_talks(tokens, options)
      begin_talks(names, options)
      if options.remove is some(leaver) { remove(leaver, policy, options.listen) }
      serve(options.listen, talk.Setup { identity, tokens, roster: names, mediator, policy })
    })
  }
}

fn read_delegations() -> config.Tokens {
  tokens = config.tokens_from_env("DELEGATIONS")
  for token in listed_tokens(secret_text("DELEGATIONS")) { check_token("DELEGATIONS", token) }
  tokens
}

// A config.Tokens only keeps hashes, so this finds the tokens again in a setting that it has taken.
// That's either `name:token,…` or a JSON object of tokens and their names.
fn listed_tokens(setting: Str) -> List<Text> {
  listing = json.parse(setting) catch _ {
    return setting.split(',').map(pair => "{pair.cut(':').1 else pair}")
  }

  listing.root().entries().map(member => "{member.name}")
}

fn secret_text(setting: Literal) -> Text {
  secret = settings.secret(setting) else panic("config has already read this setting")
  copy Str(secret.expose())
}

fn check_token(setting: Literal, token: Str) {
  if not protocol.is_token(token) {
    fail config.invalid(setting, "a token can't have a space, or over {max_token_size} bytes")
  }
}

fn check_roster(names: [Text], quorum: Quorum) -> Roster {
  if names.size < quorum {
    fail config.exit_error(bad_setting, "DELEGATIONS lists too few names for a quorum")
  }

  if names.size > max_delegations {
    fail config.exit_error(bad_setting, "DELEGATIONS may list at most {max_delegations} names")
  }

  names.map(
    name => Name.of(name) else fail config.exit_error(
      bad_setting,
      "a name in DELEGATIONS has to be 1 to 32 of a-z, 0-9 and -",
    )
  )
}

fn read_mediator(delegations: config.Tokens) -> talk.MediatorToken {
  if delegations.has("mediator") {
    fail config.exit_error(bad_setting, "with --rounds, no delegation may be named mediator")
  }

  tokens = config.token_from_env("MEDIATOR", "mediator")
  if tokens.overlaps(delegations) {
    fail config.exit_error(bad_setting, "the token in MEDIATOR can't be a delegation's")
  }

  hash = config.secret_hash("MEDIATOR")
  check_token("MEDIATOR", secret_text("MEDIATOR"))
  talk.MediatorToken { hash, tokens }
}

fn check_against_saved_talks(tokens: config.Tokens, options: Options) {
  // Its packages would go on opening rooms that could never agree.
  for name in database.state().vault.bidders() {
    if not tokens.has(name) and options.remove != name {
      fail config.exit_error(
        bad_setting,
        "{name} has to withdraw before it's dropped from DELEGATIONS, or be named in --remove",
      )
    }
  }

  // The delegations gave their limits on the understanding that no smaller group could test them.
  if database.state().quorum is some(saved) and saved != options.quorum {
    fail config.exit_error(
      bad_setting,
      "these talks began with --quorum {saved}, which can't change",
    )
  }

  // Their margins were drawn for this one, and are never drawn again.
  if database.state().margin_percent is some(saved) and saved != options.margin {
    fail config.exit_error(
      bad_setting,
      "these talks began with --margin {saved}, which can't change",
    )
  }

  // Every first start has saved a quorum, even from before there were rounds.
  had_rounds = database.state().rounds is not none
  if database.state().quorum is not none and had_rounds != options.rounds {
    fail config.exit_error(
      bad_setting,
      "these talks began {if had_rounds { "with" } else { "without" }} --rounds, which can't change",
    )
  }
}

// Saves what's fixed from now on. After the first start, this only changes anything for a
// delegation that's new.
fn begin_talks(names: [Name], options: Options) {
  database.change(rules.no_caller(), (state, _) => {
    state.quorum = options.quorum
    state.margin_percent = options.margin
    if options.rounds and state.rounds is none { state.rounds = Rounds() }
    state.vault.draw_margins(names, options.margin)
  })
}

// Withdraws a delegation on its behalf.
fn remove(name: Name, policy: Policy, address: net.Address) {
  config.reserve_port(address.host, address.port)  // A start with a wrong address removes nobody.
  _ = saving.save(policy, name, :withdraw) catch Refusal(_) {
    panic("a withdrawal is never refused")
  }
}

fn serve(address: net.Address, setup: talk.Setup) {
  has_listened = listener.serve(
    address.host,
    address.port,
    talk.options,
    port => Console.line("listening on {address.line_with_port(port)}"),
    connection => talk.handle_connection(edit connection, setup),
    talk.send_goodbye,
  )
  if not has_listened { tasks.quit(1) }
}
