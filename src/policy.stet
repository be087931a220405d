// The mediator's choices.
import ./terms

// How many delegations it takes to open a room.
pub type Quorum = Int where 2 <= it <= terms.max_delegations

pub const max_margin_percent = 50

// The most that a delegation's secret margin adds to its minimum shares.
pub type MarginPercent = Int where 0 <= it <= max_margin_percent

pub data Policy {
  quorum: Quorum,
  revisions: Size,  // How often each delegation may submit, amend or step aside, in all.
  messages: Size,   // How many messages each delegation may send, in all.
}
