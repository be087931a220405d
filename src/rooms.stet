// One room, and the rules for changing it. Its members are the parties to its text.
import server/store
import ./policy { Quorum }
import ./refusal { Refusal }
import ./terms { Name, Terms }

pub type Status = open | agreed | closed

pub type Room {
  pub readonly terms: Terms,
  pub readonly draft: Size = 1,            // This counts the room's texts.
  pub readonly accepted: List<Name> = [],  // Who has accepted this draft.
  pub readonly status: Status = :open,
}
  // **Agreement.** A room has agreed only if every party has accepted.
  // allow(slow-guard): a room has at most `terms.max_delegations` members
  claim if @status is :agreed {
    every share in @terms.shares { @accepted.has(share.holder) }
  }

pub Room is store.Row
pub Room is Equal

pub fn Room.new(terms: Terms) -> Room { Room { terms } }

pub fn Room.has(self, name: Name) -> Bool {
  claim result == any share in @terms.shares { share.holder == name }

  @terms.share_of(name) is not none
}

pub fn Room.is_open_to(self, name: Name) -> Bool { @status is :open and @has(name) }

// Returns whether the room is open, and all of its members are parties to the treaty.
pub fn Room.is_leftover_of(self, treaty: Terms) -> Bool {
  claim result
    == (@status is :open and every share in @terms.shares { treaty.has_party(share.holder) })

  @status is :open and @terms.shares.all(share => treaty.share_of(share.holder) is not none)
}

pub fn Room.check_open(self) {
  if @status is not :open { fail Refusal.room_over }
}

// A member says which draft it means, since another may have replaced it on the way.
fn Room.check_current(self, draft: Size) {
  @check_open()
  if draft != @draft { fail Refusal.stale_draft }
}

// Returns false if the member had already accepted this draft.
pub fn Room.accept(edit self, name: Name, draft: Size) -> Bool {
  // An acceptance is only ever recorded for its sender, and for the draft that it names.
  claim if succeeds and result {
    old @status is :open
      and draft == @draft
      and @accepted == old @accepted + [name]
      and (@status is :agreed) == every share in @terms.shares { @accepted.has(share.holder) }
  } else {
    identical(self, old self)
  }

  claim @terms == old @terms and @draft == old @draft

  // An acceptance of an open room's current draft always counts, and never closes the room.
  claim if old @status is :open and draft == @draft {
    succeeds and @accepted.has(name) and @status is not :closed
  }

  if @status is not :closed and draft == @draft and @accepted.has(name) { return false }
  @check_current(draft)
  @accepted.push(name)
  if @terms.shares.all(share => @accepted.has(share.holder)) { @status = :agreed }
  true
}

// Makes the checks on an amendment that don't depend on anyone's limits.
pub fn Room.check_amendment(self, draft: Size, terms: Terms) {
  @check_current(draft)
  if terms.parties() != @terms.parties() { fail Refusal.bad_shares }
  if terms == @terms { fail Refusal.unchanged }
}

pub fn Room.amend(edit self, draft: Size, terms: Terms) {
  // Only an open room's text can change, and a new text has a new number and no acceptances.
  claim if succeeds { @is_redraft(terms, old self) } else { identical(self, old self) }

  claim every name: Name { @has(name) == old @has(name) }

  // It has to be the current draft that's amended, and for the same parties.
  claim succeeds
    == (old @status is :open
      and draft == old @draft
      and terms.parties() == (old @terms).parties()
      and terms != old @terms)

  @check_amendment(draft, terms)
  @replace_text(terms)
}

// The others go on with a new draft if they're still a quorum. Otherwise the room closes as it is.
pub fn Room.leave(edit self, name: Name, quorum: Quorum) {
  claim succeeds == (old @status is :open)
  claim if fails { identical(self, old self) }

  // **Departures.** The room closes exactly if fewer than a quorum would remain.
  claim if succeeds {
    if old @terms.shares.size - 1 >= quorum {
      @is_redraft((old @terms).without([name]), old self) and @terms.shares.size >= quorum
    } else {
      @is_closure_of(old self)
    }
  }

  claim if succeeds { @is_left_by(name, old self) }

  // Nobody else is put out of the room, or loses any of its share.
  claim every share in old @terms.shares {
    share.holder == name
      or any kept in @terms.shares { kept.holder == share.holder and kept.tonnes >= share.tonnes }
  }

  @check_open()
  if @terms.shares.size > quorum { @replace_text(@terms.without([name])) } else { @close() }
}

pub fn Room.close(edit self) {
  require @status is :open

  @status = :closed
}

// Returns the first text of a new room, for the members that the sender doesn't leave out.
pub fn Room.text_aside(self, sender: Name, left_out: [Name], quorum: Quorum) -> Terms {
  claim if @status is not :open {
    fails Refusal.room_over
  } else if not @can_leave_out(sender, left_out, quorum) {
    fails Refusal.bad_names
  } else {
    succeeds and identical(result, @terms.without(left_out))
  }

  @check_open()
  for at, name in left_out {
    if name == sender or not @has(name) or left_out[..at].has(name) { fail Refusal.bad_names }
  }

  if @terms.shares.size - left_out.size < quorum { fail Refusal.bad_names }
  @terms.without(left_out)
}

fn Room.replace_text(edit self, terms: Terms) { self = Room { terms, draft: @draft + 1 } }

// Returns the room's text in words, under a line that says how it stands.
pub fn Room.document(self) -> List<Text> {
  accepted = if @accepted.is_empty() { "nobody" } else { @accepted.join(", ") }
  var lines: List<Text> = [
    "Draft {@draft} ({@status.name}), accepted by {accepted}",
    "Article 1. The total catch shall be {in_tonnes(@terms.total_catch)}.",
    "Article 2. The season shall last {@terms.season.with_noun("day", "days")}.",
    "Article 3. The catch shall be shared as follows:",
  ]
  for share in @terms.shares { lines.push("  {share.holder}: {in_tonnes(share.tonnes)}") }
  lines
}

fn in_tonnes(tonnes: Int) -> Text { tonnes.with_noun("tonne", "tonnes") }

// ## For claims

pub spec fn Room.is_accepted_by(self, name: Name, was: Room) -> Bool {
  is_unanimous = every share in @terms.shares { @accepted.has(share.holder) }
  @terms == was.terms
    and @draft == was.draft
    and @accepted == was.accepted + [name]
    and if is_unanimous { @status is :agreed } else { @status is :open }
}

pub spec fn Room.is_redraft(self, terms: Terms, was: Room) -> Bool {
  @status is :open and @terms == terms and @draft == was.draft + 1 and @accepted.is_empty()
}

pub spec fn Room.is_closure_of(self, was: Room) -> Bool {
  @status is :closed and @terms == was.terms and @draft == was.draft and @accepted == was.accepted
}

// True if this could be an open room once a member has left it, at no cost to the others.
pub spec fn Room.is_left_by(self, name: Name, was: Room) -> Bool {
  was.status is :open
    and @terms.is_no_worse_than(was.terms)
    and (@status is :closed or (@status is :open and not @has(name)))
}

// True if these are other members than the sender, each named once, and a quorum would remain.
pub spec fn Room.can_leave_out(self, sender: Name, left_out: [Name], quorum: Int) -> Bool {
  left_out.all_distinct(name => name)
    and @terms.shares.size - left_out.size >= quorum
    and every name in left_out { name != sender and @terms.has_party(name) }
}
