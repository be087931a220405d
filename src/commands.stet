// Carries out a delegation's requests, and returns the replies. Nothing here waits. A command edits
// a draft of the State, which is discarded if the command fails.
import ./protocol { Command, Query }
import ./state { State }
import ./terms { Name }

pub fn answer(state: State, name: Name, query: Query) -> Text {
  match query {
    :status => "ok packages {state.vault.package_count(name)}"
  }
}

pub fn run(edit state: State, name: Name, command: Command) -> Text {
  match command {
    :submit(packages) => state.vault.submit(name, packages)
  }

  "ok"
}
