// Reads the relay's flags and settings, and stops a start that they don't suit.
import cli
import error
import json
import net
import settings
import sha256
import server/config
import ./policy { MarginPercent, Policy, Quorum }
import ./protocol { max_token_size }
import ./state { State }
import ./talk { MediatorToken, Setup }
import ./terms { max_delegations, Name, Roster }

pub data Options is cli.Cli {
  listen: net.Address,  // where delegations connect
  quorum: Quorum,  // how many delegations it takes to open a room
  margin: MarginPercent = 5,  // the largest secret margin on a minimum share, in percent
  revisions: Size = 6,  // how often each delegation may submit, amend or step aside, in all
  messages: Size = 2_000,  // how many messages each delegation may send, in all
  rounds: Bool = false,  // match only in rounds, which the holder of the token in MEDIATOR calls
  remove: Name?,  // a delegation that's no longer in DELEGATIONS, to withdraw before listening
  data: cli.File?,  // the folder that holds the talks (data by default)
}

// The exit code is the same as for a bad flag.
fn bad_setting(take message: LogLine) -> error.Error { config.exit_error(2, message) }

// Reads the settings that go with these flags, and makes the checks that need no saved data.
pub fn Options.read_setup(self) -> Setup {
  tokens = read_delegations()
  roster = check_roster(tokens.names(), @quorum)
  if @remove is some(leaver) and roster.has(leaver) {
    fail bad_setting("--remove names a delegation that DELEGATIONS still lists")
  }

  mediator: MediatorToken? = if @rounds { read_mediator(tokens) } else { none }
  identity = config.identity_from_settings("NO_TLS", "TLS_CERT", "TLS_KEY")
  policy = Policy { quorum: @quorum, revisions: @revisions, messages: @messages }
  Setup { identity, tokens, roster, mediator, policy }
}

fn check_roster(names: [Text], quorum: Quorum) -> Roster {
  if names.size < quorum {
    fail bad_setting("DELEGATIONS lists too few names for a quorum")
  }

  if names.size > max_delegations {
    fail bad_setting("DELEGATIONS may list at most {max_delegations} names")
  }

  names.map(name => {
    Name.of(name) else fail bad_setting("a name in DELEGATIONS has to be 1 to 32 of a-z, 0-9 and -")
  })
}

// ## Tokens
//
// The library reads each setting into a config.Tokens, which only keeps hashes. So whether `hello`
// could carry a token has to be checked on the setting's own text.

fn read_delegations() -> config.Tokens {
  tokens = config.tokens_from_env("DELEGATIONS")
  for token in listed_tokens(secret_text("DELEGATIONS")) { check_token("DELEGATIONS", token) }
  tokens
}

fn read_mediator(delegations: config.Tokens) -> MediatorToken {
  if delegations.has("mediator") {
    fail bad_setting("with --rounds, no delegation may be named mediator")
  }

  tokens = config.token_from_env("MEDIATOR", "mediator")
  if tokens.overlaps(delegations) {
    fail bad_setting("the token in MEDIATOR can't be a delegation's")
  }

  token = secret_text("MEDIATOR")
  check_token("MEDIATOR", token)
  MediatorToken { hash: sha256.sha256(token), tokens }
}

fn secret_text(setting: Literal) -> Text {
  secret = settings.secret(setting) else panic("config has already read this setting")
  copy Str(secret.expose())
}

// The setting is either `name:token,…` or a JSON object of tokens and their names.
fn listed_tokens(setting: Str) -> List<Text> {
  listing = json.parse(setting) catch _ {
    return setting.split(',').map(pair => "{pair.cut(':').1 else pair}")
  }

  listing.root().entries().map(member => "{member.name}")
}

fn check_token(setting: Literal, token: Str) {
  if not protocol.is_token(token) {
    fail config.invalid(setting, "a token can't have a space, or over {max_token_size} bytes")
  }
}

// ## Saved talks

// Fails unless the talks that were saved can go on with these flags and delegations.
pub fn Options.check_against(self, saved: State, roster: Roster) {
  // Its packages would go on opening rooms that could never agree.
  for name in saved.vault.bidders() {
    if not roster.has(name) and @remove != name {
      fail bad_setting(
        "{name} has to withdraw before it's dropped from DELEGATIONS, or be named in --remove"
      )
    }
  }

  if @changed_flag(saved) is some(began) {
    fail bad_setting("these talks began {began}, which can't change")
  }
}

// Returns how the talks began, if these flags would change something that the first start fixed.
fn Options.changed_flag(self, saved: State) -> LogLine? {
  // The delegations gave their limits on the understanding that no smaller group could test them.
  if saved.quorum is some(quorum) and quorum != @quorum { return "with --quorum {quorum}" }

  // Their margins were drawn for this one, and are never drawn again.
  if saved.margin_percent is some(margin) and margin != @margin { return "with --margin {margin}" }

  // Every first start has saved a quorum, even from before there were rounds.
  had_rounds = saved.rounds is not none
  if saved.quorum is none or had_rounds == @rounds { return none }
  if had_rounds { "with --rounds" } else { "without --rounds" }
}
