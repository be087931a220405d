# Notes

## Rules that must always hold
1. I'm only invited to a room when a quorum of us could all accept the same deal.
2. Every text that's put to us lies within one package of each delegation that it names, and its
   shares add up exactly to the catch.
3. Nobody is shown the limits that I submitted. Nor is the mediator shown margins, messages, or a text
   that isn't agreed.
4. I learn nothing about a room to which I'm not invited, even one that others open by stepping aside
   without me. There are two limits. Who is invited with me can hint that another room exists, and how
   long my replies take can hint that one is busy.
5. Nobody gets to test my limits without paying a revision, or more often than their allowance. That
   holds however they reconnect, whenever the relay restarts, and even when it can't save.
6. A text is agreed only when all of us have accepted that very text. After that it never changes, and
   no later agreement undoes it.
7. When someone's packages let a quorum with me in it strike a deal that gives each of us a guarded
   share, I'm invited to talk with them. With rounds, I'm promised this instead: right after a round,
   I'm in an open room at least as large as my best group, if I have one.
8. Which groups the search invites, and the texts that it draws, depend on my minimums only through
   my guarded shares, and my margin never changes.
9. Whether I submit first or last makes no difference to the groups that a round takes.
10. Once we've agreed a text, no other room that was open among us can go on to agree. A room is among
    us if all of its members are parties to that text. Any other stays open, since rule 4 gets no
    exception. This doesn't reach back to agreements in older data.
11. Removing me shows nobody my talks, and looks to my partners just like my withdrawal.
12. Every token that the relay starts with can sign in.

## Other rules
- A delegation gets its margin at the first start that lists it, and keeps it even if it's dropped
  from `DELEGATIONS` and put back. A minimum share of 0 has a guarded share of 0.
- A room's first text comes from one package of each member, chosen at random among those that leave
  a deal for the group. A package's place in its submission, and its width, give it no preference.
- A delegation whose new packages allow a room's text stays in that room, even with less than its
  guarded share.
- An acceptance can only be taken back by leaving, or by an amendment that passes.
- An agreement stands even if a party later revises or withdraws.
- Which rooms an agreement closes goes by who is in each room at that moment. Whoever has left the room
  that agrees is an outsider to it, like one that was never invited.
- Whoever leaves a room keeps its old news. It can still `show` that room if it closed as it left, and
  not if it went on.
- In `aside`, as in `amend`, a word that couldn't be anyone's name, such as `Zed`, is `bad-syntax`.
- An amendment that a partner's request overtakes after its hold is refused for free, as if it had come
  later. If that refusal can't be saved, it gets `error down` and costs its revision.
- With rounds, a submission needs no hold, since it starts no search. It's saved whole or not at all.
- A delegation's connections share its allowances, and each gets all its news. Its other requests wait
  while one of its submissions or amendments is being saved.
- A connection whose peer has vanished counts toward the six until TCP notices, which takes minutes.
- A round counts even if nobody is `new`.
- `treaties` has a line for each room that agreed, even if two agreed the same text.
- After `adjourn`, a malformed `submit` still gets `bad-syntax`, `bad-package` or `too-many-packages`.
  `withdraw`, `status`, `show` and `roll` still work, and whoever was `new` stays so.
- Of several `--remove` flags, only the last counts, as with any other flag.
