// Carries out the mediator's requests, and returns the replies.
import ./limits/vault { Vault }
import ./policy { Quorum }
import ./refusal { Refusal }
import ./rounds { Rounds }
import ./state { State }
import ./terms { Roster, Terms }

fn rounds_of(state: State) -> Rounds {
  state.rounds else panic("the mediator can only sign in to talks with rounds")
}

pub fn roll(state: State, roster: Roster) -> Text {
  so_far = rounds_of(state)
  stances = roster.map(name => "{name}={state.vault.stance(name, so_far.next()).word}")
  "ok round {so_far.called} {stances.join(" ")}"
}

pub fn treaties(state: State) -> Text {
  agreed = state.venue.treaties()
  var reply = "ok lines {agreed.size}"
  for terms in agreed { reply.add("\n{terms.words()}") }
  reply
}

pub fn call_round(edit state: State, quorum: Quorum, roster: Roster, round: Size) -> Text {
  // **Rounds.** Only the next one can be held, and it's one search.
  claim if old state.is_adjourned() {
    fails Refusal.talks_over and identical(state, old state)
  } else if old state.rounds is some(was) and round == was.called + 1 {
    succeeds and state.rounds?.called == round
  } else {
    fails Refusal.wrong_round and identical(state, old state)
  }

  claim Vault.proposals_for_round.calls.size == if succeeds { 1 } else { 0 }
  claim identical(state.vault, old state.vault)

  // Each party to any deal that counts is then in an open room that's at least as large.
  claim if succeeds {
    every deal: Terms {
      if state.vault.counts_in_round(deal, round, quorum) {
        every share in deal.shares {
          state.venue.seats_together(share.holder, share.holder, deal.shares.size)
        }
      }
    }
  }

  claim only_adds_rooms_that_count(state, old state, round, quorum)
  claim if succeeds { state.keeps_rules(old state) }
  claim if old state.venue.has_quorums(quorum) { state.venue.has_quorums(quorum) }

  state.rounds = rounds_of(state).after_call(round)
  state.venue.broadcast(roster, :round_called(round))
  proposals = state.vault.proposals_for_round(round, quorum)
  earlier_rooms = state.venue.room_count()
  for at, terms in proposals {
    invariant every done in proposals[..at] { state.venue.has_open_room_for(done) }
    invariant only_adds_rooms_that_count(state, old state, round, quorum)
    invariant state.keeps_rules(old state)

    state.venue.convene(terms)
  }

  "ok round {round} rooms {state.venue.room_count() - earlier_rooms}"
}

// True if earlier rooms are as they were, and each new one's text is a deal with a new party.
spec fn only_adds_rooms_that_count(state: State, before: State, round: Int, quorum: Int) -> Bool {
  every id: Int {
    identical(state.venue.room_row(id), before.venue.room_row(id))
      or (before.venue.room_row(id) is none
        and state.venue.room_row(id) is some(room)
        and before.vault.counts_in_round(room.terms, round, quorum))
  }
}

pub fn adjourn(edit state: State, roster: Roster) -> Text {
  // **Adjournment.** Every open room closes, and no other changes. A second one does nothing.
  claim state.is_adjourned() and identical(state.vault, old state.vault)
  claim if old state.is_adjourned() {
    identical(state, old state)
  } else {
    state.venue.has_no_open_room()
  }

  claim every id: Int { state.venue.is_kept_or_closed(old state.venue, id) }
  claim state.keeps_rules(old state)

  if state.is_adjourned() { return "ok" }
  state.rounds = rounds_of(state).adjourned()
  state.venue.close_rooms()
  state.venue.broadcast(roster, :adjourned)
  "ok"
}
