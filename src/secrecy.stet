// Proves that a delegation learns nothing of other rooms, and nothing of the others' limits unless
// it pays. Nothing calls this code.
//
// Each proof takes two states that look the same to one delegation, the watcher. They may differ in
// everything else: the others' packages and allowances, and how many rooms there are without the
// watcher, who is in them and what has happened there.
import ./commands { act_of, is_acceptable }
import ./policy { Policy }
import ./protocol { Command, Query }
import ./refusal { Refusal }
import ./state { State }
import ./terms { Name, Terms }
import ./venue { Run }

spec fn look_alike(one: State, other: State, watcher: Name) -> Bool {
  one.venue.is_valid()
    and other.venue.is_valid()
    and one.venue.looks_the_same_to(other.venue, watcher)
    and one.vault.looks_the_same_to(other.vault, watcher)
    and one.rounds == other.rounds
}

type Outcome = replied(Text) | refused(Refusal)

fn ask(state: State, policy: Policy, name: Name, query: Query) -> Outcome {
  :replied(commands.answer(state, policy, name, query) catch reason { return :refused(reason) })
}

// The watcher reads the same in both: any query's reply or refusal, its count of news and each
// item.
pub fn reads_the_same(
  one: State,
  other: State,
  policy: Policy,
  watcher: Name,
  query: Query,
  number: Int,
) -> Bool fails nothing {
  proved require look_alike(one, other, watcher)
  claim result

  ask(one, policy, watcher, query) == ask(other, policy, watcher, query)
    and one.venue.news_count(watcher) == other.venue.news_count(watcher)
    and one.venue.notice(watcher, number) == other.venue.notice(watcher, number)
}

fn run(edit state: State, policy: Policy, name: Name, command: Command) -> Outcome {
  :replied(commands.run(edit state, policy, name, command) catch reason { return :refused(reason) })
}

// The watcher's own command in a room gets the same reply or refusal in both, and leaves them
// looking alike. Whether an amendment suits everyone is the one thing that it pays to learn.
pub fn own_command_ends_the_same(
  edit one: State,
  edit other: State,
  policy: Policy,
  watcher: Name,
  command: Command,
) -> ProofOnly<Bool> fails nothing {
  proved require look_alike(one, other, watcher)
  proved require act_of(command, policy) is some((_, act))
    and is_acceptable(one, act) == is_acceptable(other, act)
  claim result

  first = run(edit one, policy, watcher, command)
  second = run(edit other, policy, watcher, command)

  // Both are refused or neither is, so both are charged alike, and so the replies agree.
  prove (first is :replied(_)) == (second is :replied(_))
  prove one.vault.looks_the_same_to(other.vault, watcher)
  prove first == second
  prove one.venue.shows_the_same(other.venue, watcher) by {
    if first is :replied(_)
        and act_of(command, policy) is some((room, act))
        and is_acceptable(old one, act) {
      venue.an_act_looks_the_same(
        Run { before: old one.venue, after: one.venue, number: room },
        Run { before: old other.venue, after: other.venue, number: room },
        watcher,
        act,
        watcher,
      )
    }
  }

  proof_only(first == second and look_alike(one, other, watcher))
}

// Its submission or withdrawal gets the same reply or refusal too. So all that a search can tell it
// is in the invitations.
pub fn own_filing_is_answered_the_same(
  edit one: State,
  edit other: State,
  policy: Policy,
  watcher: Name,
  command: Command,
) -> Bool fails nothing {
  proved require look_alike(one, other, watcher) and act_of(command, policy) is none
  claim result

  first = run(edit one, policy, watcher, command)
  second = run(edit other, policy, watcher, command)

  // The reply only counts the revisions that are left.
  prove one.vault.charges(watcher) == other.vault.charges(watcher)
  first == second
}

fn begin(edit state: State, policy: Policy, name: Name, command: Command) -> Outcome? {
  reply = commands.begin(edit state, policy, name, command) catch reason { return :refused(reason) }
  :replied(try reply)
}

// Whether its submission or amendment gets a hold is the same in both, and so is the reply or
// refusal if it doesn't. So nothing that it sees before it has paid depends on the others' limits.
pub fn own_hold_is_taken_the_same(
  edit one: State,
  edit other: State,
  policy: Policy,
  watcher: Name,
  command: Command,
) -> ProofOnly<Bool> fails nothing {
  proved require look_alike(one, other, watcher) and command is :submit(_) | :amend(_, _, _)
  claim result

  prove if command is :amend(room, draft, terms) {
    identical(one.venue.room_seen(watcher, room), other.venue.room_seen(watcher, room))
      and commands.may_propose(one, watcher, room, draft, terms)
        == commands.may_propose(other, watcher, room, draft, terms)
  }

  first = begin(edit one, policy, watcher, command)
  second = begin(edit other, policy, watcher, command)
  prove (first is none) == (second is none)
  prove if command is :submit(_) { first == second }
  proof_only(first == second and (first is not none or look_alike(one, other, watcher)))
}

// Another member's command in the watcher's room leaves them looking alike, whatever that member's
// numbers for the room are. It has to be carried out in both, since its sender may have used up an
// allowance in one.
pub fn a_partners_command_looks_the_same(
  edit one: State,
  edit other: State,
  policy: Policy,
  watcher: Name,
  sender: Name,
  command: Command,
  twin: Command,
) -> ProofOnly<Bool> fails nothing {
  proved require look_alike(one, other, watcher) and sender != watcher
  proved require act_of(command, policy) is some((room, act))
    and act_of(twin, policy) is some((twin_room, twin_act))
    and identical(act, twin_act)
    and is_acceptable(one, act) == is_acceptable(other, act)
    and one.venue.shared_number(sender, room, watcher) is some(own)
    and other.venue.shared_number(sender, twin_room, watcher) == own
  claim result

  :replied(_) = run(edit one, policy, sender, command) else return proof_only(true)
  :replied(_) = run(edit other, policy, sender, twin) else return proof_only(true)
  prove one.venue.shows_the_same(other.venue, watcher) by {
    if act_of(command, policy) is some((room, act))
        and act_of(twin, policy) is some((twin_room, _))
        and is_acceptable(old one, act) {
      venue.an_act_looks_the_same(
        Run { before: old one.venue, after: one.venue, number: room },
        Run { before: old other.venue, after: other.venue, number: twin_room },
        sender,
        act,
        watcher,
      )
    }
  }

  proof_only(look_alike(one, other, watcher))
}

// A command in a room that the watcher isn't in changes nothing that the watcher sees.
pub fn a_command_elsewhere_is_unseen(
  edit state: State,
  policy: Policy,
  watcher: Name,
  sender: Name,
  command: Command,
) -> ProofOnly<Bool> fails nothing {
  proved require state.venue.is_valid() and sender != watcher
  proved require act_of(command, policy) is some((room, _))
    and state.venue.shared_number(sender, room, watcher) is none
  claim result

  outcome = run(edit state, policy, sender, command)
  prove state.venue.shows_the_same(old state.venue, watcher) by {
    if outcome is :replied(_)
        and act_of(command, policy) is some((room, act))
        and is_acceptable(old state, act) {
      venue.an_act_elsewhere_is_unseen(
        Run { before: old state.venue, after: state.venue, number: room },
        sender,
        act,
        watcher,
      )
    }
  }

  proof_only(look_alike(state, old state, watcher))
}

// Nor does stepping aside without the watcher, even from a room that the watcher is in.
pub fn an_aside_without_the_watcher_is_unseen(
  edit state: State,
  policy: Policy,
  watcher: Name,
  sender: Name,
  command: Command,
) -> ProofOnly<Bool> fails nothing {
  proved require state.venue.is_valid() and sender != watcher
  proved require command is :aside(_, left_out) and left_out.has(watcher)
  claim result

  _ = run(edit state, policy, sender, command)
  proof_only(look_alike(state, old state, watcher))
}

// Nor does a submission or a withdrawal by a delegation that shares no open room with the watcher,
// unless it gets the watcher invited.
pub fn a_strangers_command_is_unseen(
  edit state: State,
  policy: Policy,
  watcher: Name,
  sender: Name,
  command: Command,
) -> ProofOnly<Bool> fails nothing {
  proved require state.venue.is_valid() and sender != watcher
  proved require act_of(command, policy) is none and not state.venue.meets(sender, watcher)
  claim result

  _ = run(edit state, policy, sender, command)
  proof_only(
    state.venue.seat_count(watcher) > old state.venue.seat_count(watcher)
      or look_alike(state, old state, watcher)
  )
}

// A text that a search has found leaves the two looking alike, whether or not the watcher is a
// party.
pub fn an_invitation_looks_the_same(
  edit one: State,
  edit other: State,
  watcher: Name,
  terms: Terms,
) -> ProofOnly<Bool> fails nothing {
  proved require look_alike(one, other, watcher)
  claim result

  prove one.venue.sits_with_all(watcher, terms) == other.venue.sits_with_all(watcher, terms)
  one.venue.convene(terms)
  other.venue.convene(terms)
  proof_only(look_alike(one, other, watcher))
}
