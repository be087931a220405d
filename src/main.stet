// DELEGATIONS=name:token,… TLS_CERT=FILE TLS_KEY=FILE relay --listen HOST:PORT --quorum N
//
// A mediator's relay. It takes delegations' secret limits, and opens a private room when enough of
// them could accept the same deal. README.md describes the protocol.
import cli
import net
import system
import tasks
import server/config
import server/listener
import server/rules
import server/saved_state
import ./chair
import ./commands
import ./limits/vault { Vault }
import ./options { Options }
import ./policy { Policy }
import ./refusal { Refusal }
import ./rounds { Rounds }
import ./saving
import ./secrecy
import ./state { database, State }
import ./talk
import ./terms { Name }
import ./venue { Venue }

// **Limits.** They're only consulted by the two calls that charge for it, by a round, and by the
// State's rules, apart from a proposer's own. Only `commands.run` makes those two calls, and its
// claims say that the charge stands. A round's claims say that each of its rooms has a member that
// has paid for it.
claim never uses Vault.all_bids except [Vault.submit, chair.call_round]

claim never uses Vault.admits_share except [
  Vault.test_amendment,
  Vault.hold_for_amendment,
  State.rules,
]

claim never uses Vault.submit except [commands.run]
claim never uses Vault.test_amendment except [commands.run]

// **Holds.** Every command goes through `saving.save`, whose claims say that it's paid for first.
claim never uses commands.run except [saving.save]
claim never uses Vault.release_hold except [saving.save_finish]
claim never uses saving.save_finish except [saving.save]

// **Talks.** News and texts are only read for a connection, in the name that it signed in with.
claim never uses Venue.notice except [talk.handle_connection]
claim never uses commands.answer except [talk.handle_connection]

// A delegation leaves all of its rooms in one change. If that could be refused for its size, it
// could never withdraw, and could stall the relay for free by trying again. The allowance of
// revisions limits how many rooms there are.
const store_options = saved_state.Options { max_change_bytes: system.no_limit }

fn main() {
  system.private_file_modes()  // so that this machine's other users can't read the limits
  options = cli.read<Options>("relay")
  setup = options.read_setup()

  data: Path = options.data?.path() else "data"
  with saved_state.Store = database.open_in(data, store_options) {
    database.upkeep().run(() => {
      options.check_against(database.state(), setup.roster)
      begin_talks(setup.roster, options)
      if options.remove is some(leaver) { remove(leaver, setup.policy, options.listen) }
      serve(options.listen, setup)
    })
  }
}

// Saves what's fixed from now on. After the first start, this only changes anything for a
// delegation that's new.
fn begin_talks(names: [Name], options: Options) {
  database.change(rules.no_caller(), (state, _) => {
    state.quorum = options.quorum
    state.margin_percent = options.margin
    if options.rounds and state.rounds is none { state.rounds = Rounds() }
    state.vault.draw_margins(names, options.margin)
  })
}

// Withdraws a delegation on its behalf.
fn remove(name: Name, policy: Policy, address: net.Address) {
  config.reserve_port(address.host, address.port)  // A start with a wrong address removes nobody.
  _ = saving.save(policy, name, :withdraw) catch Refusal(_) {
    panic("a withdrawal is never refused")
  }
}

fn serve(address: net.Address, setup: talk.Setup) {
  has_listened = listener.serve(
    address.host,
    address.port,
    talk.options,
    port => Console.line("listening on {address.line_with_port(port)}"),
    connection => talk.handle_connection(edit connection, setup),
    talk.send_goodbye,
  )
  if not has_listened { tasks.quit(1) }
}
