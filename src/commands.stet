// Carries out a delegation's requests, and returns the replies. Nothing here waits. A command edits
// a draft of the State, which is discarded if the command fails.
import ./limits/packages { Packages }
import ./limits/vault { Vault }
import ./policy { Policy }
import ./protocol { Command, Query }
import ./refusal { Refusal }
import ./state { State }
import ./terms { Name, Terms }
import ./venue { Act }

pub fn answer(state: State, policy: Policy, name: Name, query: Query) -> Text {
  match query {
    :status => {
      packages = state.vault.package_count(name)
      revisions = revisions_left(state, policy, name)
      messages = remaining(policy.messages, state.venue.messages_sent(name))
      "ok packages {packages} revisions {revisions} messages {messages}"
    }
    :show(room) => {
      lines = state.venue.room(name, room).document()
      "ok lines {lines.size}\n{lines.join("\n")}"
    }
  }
}

// What a command would ask of the others' limits.
type Probe = search(read Packages) | amendment(room: Size, draft: Size, read Terms)

// Only these commands can get a hold.
fn probe_of(command: Command) -> Probe? {
  match command {
    :submit(packages) => :search(packages)
    :amend(room, draft, terms) => :amendment(room, draft, terms)
    :say(_, _) | :accept(_, _) | :aside(_, _) | :leave(_) | :withdraw => none
  }
}

pub fn may_get_hold(command: Command) -> Bool { probe_of(command) is not none }

// Carries out a command and returns its reply, unless it would test the others' limits. Then it
// only holds a revision and returns none, and `finish` does the rest once that's on disk.
pub fn begin(edit state: State, policy: Policy, name: Name, command: Command) -> Text? {
  // **Holds.** Nobody else's packages are looked at yet.
  claim Vault.proposals_with never called and Vault.test_amendment never called
  claim before Vault.admits_share(_, _, share) { share.holder == name }
  claim if succeeds and result is none {
    old state.vault.charges(name) < policy.revisions
      and state.vault.has_charged(old state.vault, name)
      and identical(state, State { ..old state, vault: state.vault })
  }

  // Any reply is `run`'s, and a command that needs no hold is left to it.
  claim if command is not :amend(_, _, _)
      and (command is not :submit(_) or old state.rounds is not none) {
    run.calls.size == 1 and (fails or result is not none) and succeeds == (run returned _)
  }

  claim before run(_, used, sender, given) {
    sender == name and used == policy and identical(given, command)
  }

  claim if succeeds and result is some(reply) {
    any run returned same { same == reply }
  }

  // A hold is only refused for a reason that its sender can see.
  spec has_revisions = old state.vault.charges(name) < policy.revisions
  claim if command is :submit(_) and has_revisions and not old state.is_adjourned() { succeeds }
  claim if old state.venue.is_valid() and command is :amend(room, draft, terms) {
    if old state.venue.room_seen(name, room) is some(seen) {
      if seen.status is not :open {
        fails Refusal.room_over
      } else if seen.draft != draft {
        fails Refusal.stale_draft
      } else if seen.terms.parties() != terms.parties() {
        fails Refusal.bad_shares
      } else if seen.terms == terms {
        fails Refusal.unchanged
      } else if not may_propose(old state, name, room, draft, terms) {
        fails Refusal.own_limits
      } else if not has_revisions {
        fails Refusal.no_revisions
      } else {
        succeeds and result is none
      }
    } else {
      fails Refusal.no_room
    }
  }

  claim if succeeds { state.keeps_rules(old state) }

  match probe_of(command) {
    some(:search(packages)) => {
      is_held = state.rounds is none  // With rounds, the search waits for the mediator's call.
        and state.vault.hold_for_submission(name, packages, policy.revisions)
      if is_held { return none }
    }
    some(:amendment(room, draft, terms)) => {
      state.venue.room(name, room).check_amendment(draft, terms)
      state.vault.hold_for_amendment(name, terms, policy.revisions)
      return none
    }
    none => {}
  }

  run(edit state, policy, name, command)
}

// Carries out a command that `begin` has held a revision for, and puts its charge in the hold's
// place. A partner may have changed the room meanwhile. That refusal is free like any other, so
// it's a reply and not a failure, which would leave the hold.
pub fn finish(edit state: State, policy: Policy, name: Name, command: Command) -> Text {
  // **Holds.** The revision is only given back if nothing was asked of the others' limits.
  claim if Vault.proposals_with called or Vault.test_amendment returned _ {
    state.vault.charges(name) == old state.vault.charges(name)
  }

  claim state.vault.charges(name) >= old state.vault.charges(name) - 1

  // Apart from that, it's just `run`.
  claim run.calls.size == 1 and every run returned reply { result == reply }
  claim before run(_, used, sender, given) {
    sender == name and used == policy and identical(given, command)
  }

  claim state.keeps_rules(old state)

  state.vault.release_hold(name)
  run(edit state, policy, name, command) catch reason { reason.line() }
}

pub fn run(edit state: State, policy: Policy, name: Name, command: Command) -> Text {
  // **Probing.** A command puts at most one question to the others' limits, in its sender's name.
  claim Vault.submit.calls.size + Vault.test_amendment.calls.size <= 1
  claim Vault.proposals_with.calls.size <= 1
  claim before Vault.submit(_, sender, _, rules) { sender == name and rules == policy }
  claim before Vault.test_amendment(_, sender, _, allowance) {
    sender == name and allowance == policy.revisions
  }

  // Once it has an answer it can't be refused, which would give the revision back.
  spec used = old state.vault.charges(name)
  claim if Vault.proposals_with called or Vault.test_amendment returned _ {
    succeeds and used < policy.revisions and state.vault.charges(name) == used + 1
  }

  // **Invitations.** New packages are taken while the allowance lasts. Without rounds, everyone who
  // could be in a quorum with their sender, going by the guarded shares, is then in an open room
  // with it.
  claim if command is :submit(packages)
      and not old state.vault.has_filed(name, packages)
      and used < policy.revisions
      and not old state.is_adjourned() {
    succeeds and state.vault.has_filed(name, packages) and state.has_taken_up(name, policy.quorum)
  }

  // **Rounds.** With them, no delegation starts a search, or moves the talks on.
  claim if old state.rounds is not none { Vault.proposals_with never called }
  claim state.rounds == old state.rounds

  // **Adjournment.** After it, a submission is refused for free, and no command opens a room.
  claim if old state.is_adjourned() and command is :submit(_) {
    fails Refusal.talks_over and identical(state, old state)
  }

  claim if old state.is_adjourned() and old state.venue.has_no_open_room() {
    state.venue.has_no_open_room()
  }

  // **Withdrawals.** One is never refused, and leaves its sender no packages and no open rooms.
  claim if command is :withdraw {
    succeeds
      and state.vault.package_count(name) == 0
      and (not old state.venue.is_valid() or not state.venue.meets(name, name))
  }

  // **Talks.** A message or an amendment is only refused for a reason that its sender can see.
  claim if old state.venue.is_valid() and command is :say(room, _) {
    sent = old state.venue.messages_sent(name)
    succeeds == (old state.venue.refusal_to_act(name, room) is none and sent < policy.messages)
      and (fails or state.venue.messages_sent(name) == sent + 1)
  }

  claim if old state.venue.is_valid() and command is :amend(room, draft, terms) {
    succeeds == (may_propose(old state, name, room, draft, terms) and used < policy.revisions)
  }

  // **Asides.** Nor is stepping aside, which tests nobody's limits.
  claim if old state.venue.is_valid() and command is :aside(room, left_out) {
    succeeds
      == (old state.venue.refusal_to_step_aside(name, room, left_out, policy.quorum) is none
        and used < policy.revisions)
  }

  claim if command is :aside(_, _) {
    Vault.submit never called and Vault.test_amendment never called
  }

  // **Leftovers.** An agreement leaves no room open among its parties. No acceptance touches a room
  // that has anyone else in it, and one that makes no new agreement touches no other room at all.
  claim if succeeds and old state.venue.is_valid() and command is :accept(room, _) {
    state.venue.has_closed_just_leftovers(old state.venue, name, room)
  }

  // **Rules.** It keeps those in State.rules, and leaves no room short of a quorum.
  claim if succeeds { state.keeps_rules(old state) } else { identical(state, old state) }
  claim if old state.venue.has_quorums(policy.quorum) { state.venue.has_quorums(policy.quorum) }

  // **Rooms.** A command in a room does just what `Venue.shows_act` says, or nothing.
  claim if old state.venue.is_valid() and act_of(command, policy) is some((room, act)) {
    state.venue.is_valid()
      and state.vault.only_differs_for(old state.vault, name)
      and state.venue.speaks_only_for(old state.venue, name)
      and if succeeds and is_acceptable(old state, act) {
        state.venue.shows_act(old state.venue, name, room, act)
      } else {
        identical(state.venue, old state.venue)
      }
  }

  claim if act_of(command, policy) is some((_, act)) {
    if succeeds and act is :amend(_) | :aside(_) {
      state.vault.has_charged(old state.vault, name)
    } else {
      identical(state.vault, old state.vault)
    }
  }

  // Any other only shows in its sender's open rooms, and in invitations.
  claim if old state.venue.is_valid() and act_of(command, policy) is none {
    state.venue.is_valid()
      and state.vault.only_differs_for(old state.vault, name)
      and state.venue.speaks_only_for(old state.venue, name)
      and every watcher: Name {
        old state.venue.meets(name, watcher)
          or state.venue.shows_only_invitations(old state.venue, watcher)
      }
  }

  match command {
    :submit(packages) => submit(edit state, policy, name, packages)
    :say(room, message) => {
      state.venue.say(name, room, message, policy.messages)
      "ok"
    }
    :accept(room, draft) => {
      state.venue.accept(name, room, draft)
      "ok"
    }
    :amend(room, draft, terms) => amend(edit state, policy, name, room, draft, terms)
    :aside(room, left_out) => step_aside(edit state, policy, name, room, left_out)
    :leave(room) => {
      state.venue.leave(name, room, policy.quorum)
      "ok"
    }
    :withdraw => {
      state.vault.withdraw(name)
      state.venue.leave_rooms(name, policy.quorum, _ => true)
      "ok"
    }
  }
}

// What a command asks of a room, and its sender's number for that room.
pub spec fn act_of(command: Command, policy: Policy) -> (Size, Act)? {
  match command {
    :say(room, message) => (room, :say(message))
    :accept(room, draft) => (room, :accept(draft))
    :amend(room, _, terms) => (room, :amend(terms))
    :aside(room, left_out) => (room, :aside(left_out))
    :leave(room) => (room, :leave(policy.quorum))
    :submit(_) | :withdraw => none
  }
}

// True if these are new terms for an open room's current draft and parties, and suit their
// proposer.
pub spec fn may_propose(state: State, name: Name, room: Size, draft: Size, terms: Terms) -> Bool {
  state.venue.room_seen(name, room) is some(seen)
    and seen.status is :open
    and seen.draft == draft
    and seen.terms.parties() == terms.parties()
    and seen.terms != terms
    and any share in terms.shares { share.holder == name and state.vault.covers(terms, share) }
}

// False only of an amendment that's outside some party's packages.
pub spec fn is_acceptable(state: State, act: Act) -> Bool {
  :amend(terms) = act else return true
  every share in terms.shares { state.vault.covers(terms, share) }
}

// The mediator may have lowered an allowance to less than was already used.
fn remaining(allowance: Size, used: Int) -> Int { max(allowance - used, 0) }

fn revisions_left(state: State, policy: Policy, name: Name) -> Int {
  remaining(policy.revisions, state.vault.revisions_used(name))
}

// The reply to a command that costs a revision.
fn receipt(is_ok: Bool, revisions: Int) -> Text {
  "{if is_ok { "ok" } else { "declined" }} revisions {revisions}"
}

fn submit(edit state: State, policy: Policy, name: Name, own: Packages) -> Text {
  claim if old state.is_adjourned() {
    fails Refusal.talks_over and identical(state, old state)
  } else if old state.vault.has_filed(name, own) {
    succeeds and identical(state, old state)
  } else if old state.vault.charges(name) < policy.revisions {
    succeeds
      and state.vault.has_filed(name, own)
      and state.vault.charges(name) == old state.vault.charges(name) + 1
  } else {
    fails Refusal.no_revisions and identical(state, old state)
  }

  claim if succeeds {
    result == receipt(true, remaining(policy.revisions, state.vault.charges(name)))
  }

  claim if succeeds and not old state.vault.has_filed(name, own) {
    state.has_taken_up(name, policy.quorum)
  }

  // It stays in each room whose text it would still accept.
  claim every id: Int {
    if old state.venue.room_row(id) is some(was) and packages.admit(own, name, was.terms) {
      identical(state.venue.room_row(id), some(was))
    }
  }

  claim if old state.venue.is_valid() {
    state.venue.is_valid() and every watcher: Name {
      old state.venue.meets(name, watcher)
        or state.venue.shows_only_invitations(old state.venue, watcher)
    }
  }

  claim state.vault.only_differs_for(old state.vault, name)
  claim state.venue.speaks_only_for(old state.venue, name)
  claim if succeeds { state.keeps_rules(old state) }
  claim if old state.venue.has_quorums(policy.quorum) { state.venue.has_quorums(policy.quorum) }

  if state.is_adjourned() { fail Refusal.talks_over }
  if state.vault.submit(name, own, policy, state.rounds?.next()) is some(proposals) {
    // A delegation can't stay in a room whose text it would no longer accept. To the others, this
    // looks the same as if it had chosen to leave.
    state.venue.leave_rooms(name, policy.quorum, terms => not packages.admit(own, name, terms))
    for at, terms in proposals {
      invariant every done in proposals[..at] { state.venue.has_open_room_for(done) }
      invariant state.keeps_rules(old state)

      state.venue.convene(terms)
    }
  }

  receipt(true, revisions_left(state, policy, name))
}

// An amendment that's declined isn't a failure, since that would give its revision back. Its
// proposer isn't told whose limit it broke, and the others aren't told at all.
fn amend(
  edit state: State,
  policy: Policy,
  name: Name,
  room: Size,
  draft: Size,
  terms: Terms,
) -> Text {
  claim if succeeds { state.keeps_rules(old state) }
  claim if old state.venue.has_quorums(policy.quorum) { state.venue.has_quorums(policy.quorum) }
  claim state.vault.only_differs_for(old state.vault, name)
  claim if succeeds {
    state.vault.has_charged(old state.vault, name)
  } else {
    identical(state.vault, old state.vault)
  }

  claim if succeeds {
    left = remaining(policy.revisions, state.vault.charges(name))
    result == receipt(is_acceptable(old state, :amend(terms)), left)
  }

  claim if old state.venue.is_valid() {
    succeeds
      == (may_propose(old state, name, room, draft, terms)
        and old state.vault.charges(name) < policy.revisions)
  }

  claim if old state.venue.is_valid() { state.venue.is_valid() }
  claim if old state.venue.is_valid() {
    if succeeds and is_acceptable(old state, :amend(terms)) {
      state.venue.shows_act(old state.venue, name, room, :amend(terms))
    } else {
      identical(state.venue, old state.venue)
    }
  }

  state.venue.room(name, room).check_amendment(draft, terms)
  suits_all = state.vault.test_amendment(name, terms, policy.revisions)
  if suits_all { state.venue.amend(name, room, draft, terms) }
  receipt(suits_all, revisions_left(state, policy, name))
}

// Opens a room for some of a room's members. The old room goes on as it was.
fn step_aside(
  edit state: State,
  policy: Policy,
  name: Name,
  room: Size,
  left_out: List<Name>,
) -> Text {
  claim if succeeds { state.keeps_rules(old state) }
  claim if old state.venue.has_quorums(policy.quorum) { state.venue.has_quorums(policy.quorum) }
  claim state.vault.only_differs_for(old state.vault, name)
  claim if succeeds {
    state.vault.has_charged(old state.vault, name)
      and result == receipt(true, remaining(policy.revisions, state.vault.charges(name)))
  } else {
    identical(state, old state)
  }

  claim if old state.venue.is_valid() {
    if old state.venue.refusal_to_step_aside(name, room, left_out, policy.quorum) is some(reason) {
      fails reason
    } else if old state.vault.charges(name) >= policy.revisions {
      fails Refusal.no_revisions
    } else {
      succeeds
        and state.venue.is_valid()
        and state.venue.shows_act(old state.venue, name, room, :aside(left_out))
    }
  }

  terms = state.venue.text_aside(name, room, left_out, policy.quorum)
  state.vault.charge_for_aside(name, policy.revisions)
  state.venue.open_room(terms)
  prove if old state.venue.is_valid() {
    old state.venue.room_seen(name, room) is some(was)
      and state.venue.shows_aside(old state.venue, was, left_out)
  }

  receipt(true, revisions_left(state, policy, name))
}
