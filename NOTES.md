# Notes

## Rules that must always hold
1. I'm only invited to a room when a quorum of us could all accept the same deal.
2. Every text that's put to us lies within one package of each delegation that it names, and its
   shares add up exactly to the catch.
3. Nobody is shown the limits that I submitted. Nor is the mediator shown margins, messages, or a text
   that isn't agreed.
4. I learn nothing about a room to which I'm not invited, even one that others open by stepping aside
   without me. There are two limits. Who is invited with me can hint that another room exists, and how
   long my replies take can hint that one is busy.
5. Nobody gets to test my limits without paying a revision, or more often than their allowance. That
   holds however they reconnect, whenever the relay restarts, and even when it can't save.
6. A text is agreed only when all of us have accepted that very text. After that it never changes, and
   no later agreement undoes it.
7. When someone's packages let a quorum with me in it strike a deal that gives each of us a guarded
   share, I'm invited to talk with them. With rounds, I'm promised this instead: right after a round,
   I'm in an open room at least as large as my best group, if I have one.
8. Which groups the search invites, and the texts that it draws, depend on my minimums only through
   my guarded shares, and my margin never changes.
9. Whether I submit first or last makes no difference to the groups that a round takes.
10. Once we've agreed a text, no other room that was open among us can go on to agree. A room is among
    us if all of its members are parties to that text. Any other stays open, since rule 4 gets no
    exception.
11. Removing me shows nobody my talks, and looks to my partners just like my withdrawal.
12. Every token that the relay starts with can sign in.

## Other rules
- The mediator sets the quorum.
- Submissions, amendments and asides are all revisions. They share one allowance, which never refills.
- Which rooms an agreement closes goes by who is in each room at that moment. Whoever has left the room
  that agrees is an outsider to it, like one that was never invited.
- Rule 10 doesn't reach back. A room that an agreement left open under an older relay can still agree.
- The relay only searches when someone submits, or with rounds when the mediator calls one, and not
  when a room closes.
- Without rounds, a submission puts each possible partner in the largest group that it could share
  with the sender. That may open several rooms, but not one for every possible group.
- Among groups of one size, the search prefers the highest catch, then the shortest season, then the
  lowest guarded shares, and then earlier names.
- A room's first text comes from one package of each member, chosen at random among those that leave
  a deal for the group. A package's place in its submission, and its width, give it no preference.
- The search gives a group no new room while all of its members are in one open room. A larger group
  gets one, and the smaller group's room stays open.
- The first submission counts as a revision. Sending the same packages again, in the same order, is
  free, and starts no search. With rounds it doesn't make their sender `new`, and nor does an amendment
  or an aside.
- If new packages rule out an open room's text, by their real minimums, their sender leaves that room.
  The others can't tell that from a `leave`. Otherwise it stays, even with less than its guarded share.
- An amendment is refused for free if it's malformed, stale, unchanged, for other parties or outside
  its proposer's own packages. It doesn't count as its proposer's acceptance.
- The other members aren't told of a declined amendment.
- An amendment that a partner's request overtakes after its hold is refused for free, as if it had come
  later. If that refusal can't be saved, it gets `error down` and costs its revision.
- With rounds, a submission needs no hold, since it starts no search. It's saved whole or not at all.
- A delegation's other requests wait while one of its submissions or amendments is being saved.
- In `aside`, as in `amend`, a word that couldn't be anyone's name, such as `Zed`, is `bad-syntax`.
- An acceptance can only be taken back by leaving, or by an amendment that passes.
- An agreed or closed room takes no more messages, but its last members can still `show` it. An
  agreement stands even if a party later revises or withdraws.
- Whoever leaves a room that goes on keeps its old news, but can no longer `show` it.
- A delegation may have six connections. They share its allowances, and each gets all its news. A
  seventh is refused. One whose peer has vanished counts until TCP notices, which takes minutes.
- A restart may raise or lower `--revisions` and `--messages`, and what was used still counts.
- A delegation gets its margin at the first start that lists it, and keeps it even if it's dropped
  from `DELEGATIONS` and put back. A minimum share of 0 has a guarded share of 0.
- Of several `--remove` flags, only the last counts, as with any other flag.
- A round counts even if nobody is `new`. `call 0` is `wrong-round`.
- `treaties` has a line for each room that agreed, even if two agreed the same text.
- After `adjourn`, a malformed `submit` still gets `bad-syntax`, `bad-package` or `too-many-packages`.
  `withdraw`, `status`, `show` and `roll` still work, and whoever was `new` stays so.
- A delegation only hears of a round or of the adjournment if it's listed at the time.
