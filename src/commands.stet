// Carries out a delegation's requests, and returns the replies. Nothing here waits. A command edits
// a draft of the State, which is discarded if the command fails.
import ./limits/packages { Packages }
import ./policy { Policy }
import ./protocol { Command, Query }
import ./state { State }
import ./terms { Name }

pub fn answer(state: State, policy: Policy, name: Name, query: Query) -> Text {
  match query {
    :status => {
      packages = state.vault.package_count(name)
      "ok packages {packages} revisions {revisions_left(state, policy, name)}"
    }
  }
}

pub fn run(edit state: State, policy: Policy, name: Name, command: Command) -> Text {
  match command {
    :submit(packages) => submit(edit state, policy, name, packages)
  }
}

// The mediator may have lowered the allowance to less than was already used.
fn revisions_left(state: State, policy: Policy, name: Name) -> Int {
  max(policy.revisions - state.vault.revisions_used(name), 0)
}

fn submit(edit state: State, policy: Policy, name: Name, packages: Packages) -> Text {
  if state.vault.submit(name, packages, policy.revisions) {
    for terms in state.vault.proposals_with(name, policy.quorum) { state.venue.convene(terms) }
  }

  "ok revisions {revisions_left(state, policy, name)}"
}
