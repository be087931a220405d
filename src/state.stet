// The saved data, and the rules that every change to it has to follow.
import server/saved_state
import server/store
import ./limits/vault { Vault }
import ./policy { MarginPercent, Quorum }
import ./rounds { Rounds }
import ./terms { Name, Terms }
import ./venue { Venue }

pub type State {
  pub quorum: Quorum? = none,                 // The one that the relay first started with.
  pub margin_percent: MarginPercent? = none,  // Likewise.
  pub rounds: Rounds? = none,                 // This is none if it first started without --rounds.
  pub vault: Vault = Vault.new(),
  pub venue: Venue = Venue.new(),
}

pub State is store.Tables

pub fn State.is_adjourned(self) -> Bool { @rounds is some(so_far) and so_far.is_adjourned }

// **Texts.** Each open room's text lies within a current package of each of its parties.
pub spec fn State.is_valid(self) -> Bool {
  @venue.is_valid() and every id: Int {
    if @venue.room_row(id) is some(room) and room.status is :open {
      every share in room.terms.shares { @vault.covers(room.terms, share) }
    }
  }
}

// All that `rules` asks of a change, in a form that's easier to prove.
pub spec fn State.keeps_rules(self, before: State) -> Bool {
  @venue.keeps_endings(before.venue)
    and @venue.has_only_told_members_of(before.venue, @venue)
    and @vault.keeps_spent_revisions(before.vault)
    and @vault.keeps_margins(before.vault)
    and @keeps_rounds(before)
    and (not before.is_valid() or (@is_valid() and @changed_texts_fit(before)))
}

// If a round could be held again, one revision would pay for two searches.
fn State.keeps_rounds(self, before: State) -> Bool {
  was = before.rounds else return true
  @rounds is some(now) and if was.is_adjourned { now == was } else { now.called >= was.called }
}

// True if each room that has changed, even by agreeing, has closed or has a text that fits.
spec fn State.changed_texts_fit(self, before: State) -> Bool {
  every id: Int {
    if @venue.room_row(id) is some(room)
        and room.status is not :closed
        and not identical(some(room), before.venue.room_row(id)) {
      every share in room.terms.shares { @vault.covers(room.terms, share) }
    }
  }
}

// True if whoever could strike a deal in a quorum with this delegation, with a guarded share for
// each party, is in an open room with it that has at least as many members as the deal has parties.
spec fn State.seats_partners_of(self, name: Name, quorum: Int) -> Bool {
  every deal: Terms {
    if @vault.is_possible(deal, name, quorum) {
      every share in deal.shares {
        share.holder == name or @venue.seats_together(name, share.holder, deal.shares.size)
      }
    }
  }
}

// True if this delegation's new packages have been matched, or will be in the next round.
pub spec fn State.has_taken_up(self, name: Name, quorum: Int) -> Bool {
  so_far = @rounds else return @seats_partners_of(name, quorum)
  @vault.stance(name, so_far.next()) is :new
}

pub proof fn new_state_is_valid() { claim State {}.is_valid() }

pub const database = saved_state.Database<State>.new()

pub State is saved_state.Stored {
  // This runs after every change. If a rule is broken, nothing is saved and no news is sent.
  fn rules(before: State, after: State, edit tx: saved_state.Tx) {
    new_texts_fit = after.venue.all_live_texts(before.venue, terms => after.vault.suits_all(terms))
    tx.guard_rule("a room's text lies within a package of each party", new_texts_fit)

    old_texts_fit = after.vault.all_revisers(before.vault, name => {
      after.venue.all_open_texts(name, terms => after.vault.suits(name, terms))
    })

    tx.guard_rule("nobody stays in a room whose text it has ruled out", old_texts_fit)

    is_private = after.venue.is_news_for_members(before.venue)
    tx.guard_rule("a room's news goes only to its members", is_private)

    is_final = after.venue.are_endings_final(before.venue)
    kept_final = tx.keeps_rule("an agreed or closed room never changes", is_final)
    proved require kept_final

    is_paid_for = after.vault.are_submissions_paid_for(before.vault)
    kept_paid_for = tx.keeps_rule("a submission costs a revision for good", is_paid_for)
    proved require kept_paid_for

    are_margins_kept = after.vault.are_margins_kept(before.vault)
    kept_margins = tx.keeps_rule("a delegation's margin never changes", are_margins_kept)
    proved require kept_margins

    kept_rounds = tx.keeps_rule("no round or adjournment is undone", after.keeps_rounds(before))
    proved require kept_rounds

    if not tx.skips_proof {
      proved require if before.is_valid() { after.is_valid() }
      proved require if before.is_valid() { new_texts_fit }
      proved require if before.is_valid() { old_texts_fit }
      proved require if before.is_valid() { is_private }
    }
  }
}
