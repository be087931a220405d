// How far the talks have got, when the mediator chairs them in rounds. Nothing here is secret.
import server/store

pub type Rounds {
  pub readonly called: Size = 0,  // The number of the last round.
}

pub Rounds is store.Row
pub Rounds is Equal

pub fn Rounds.new() -> Rounds { Rounds {} }
