// Carries out the mediator's requests, and returns the replies.
import ./rounds { Rounds }
import ./state { State }
import ./terms { Roster }

fn rounds_of(state: State) -> Rounds {
  state.rounds else panic("the mediator can only sign in to talks with rounds")
}

pub fn roll(state: State, roster: Roster) -> Text {
  so_far = rounds_of(state)
  stances = roster.map(name => "{name}={state.vault.stance(name, so_far.next()).word}")
  "ok round {so_far.called} {stances.join(" ")}"
}
