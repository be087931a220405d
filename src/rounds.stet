// How far the talks have got, when the mediator chairs them in rounds. Nothing here is secret.
import server/store
import ./refusal { Refusal }

pub type Rounds {
  pub readonly called: Size = 0,  // The number of the last round.
  pub readonly is_adjourned: Bool = false,
}

pub Rounds is store.Row
pub Rounds is Equal

pub fn Rounds.new() -> Rounds { Rounds {} }

pub fn Rounds.next(self) -> Int { @called + 1 }

// The mediator says which round it means, so that it's safe to retry after a lost reply.
pub fn Rounds.after_call(self, round: Size) -> Rounds {
  if @is_adjourned { fail Refusal.talks_over }
  if round != @next() { fail Refusal.wrong_round }
  Rounds { ..self, called: round }
}

pub fn Rounds.adjourned(self) -> Rounds { Rounds { ..self, is_adjourned: true } }

// Whether a delegation has packages, and whether it has paid for them since the last round.
pub table Stance | word: Str {
  absent         | "none"
  new            | "new"
  standing       | "standing"
}
