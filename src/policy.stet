// The mediator's choices.
import ./terms

// How many delegations it takes to open a room.
pub type Quorum = Int where 2 <= it <= terms.max_delegations

pub data Policy {
  quorum: Quorum,
  revisions: Size,  // How often each delegation may test the others' limits, in all.
  messages: Size,   // How many messages each delegation may send, in all.
}
