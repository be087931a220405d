// How far the talks have got, when the mediator chairs them in rounds. Nothing here is secret.
import server/store

pub type Rounds {
  pub readonly called: Size = 0,  // The number of the last round.
}

pub Rounds is store.Row
pub Rounds is Equal

pub fn Rounds.new() -> Rounds { Rounds {} }

pub fn Rounds.next(self) -> Int { @called + 1 }

// Whether a delegation has packages, and whether it has paid for them since the last round.
pub table Stance | word: Str {
  absent         | "none"
  new            | "new"
  standing       | "standing"
}
