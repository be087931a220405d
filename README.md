# Room When Terms Overlap
This is a mediator's relay for a fisheries treaty, whose delegations won't admit what they would settle
for. Each one dials in over TCP and privately submits a few *packages* that it could accept. A package
has a range for the total catch, a range for the season's length, and the least share that the delegation
would take. When a *quorum* of them could all accept the same deal, the relay invites them into a private
room with a proposed text, and carries their talks until they agree or leave.

The relay never shows anyone a package, and two things make packages hard to work out:

- Each delegation has only a few *revisions*, and pays one whenever it submits or amends.
- The relay adds a small secret *margin* to each delegation's minimum shares before it looks for deals.
  So **a deal with less than the margins to spare may get no room.**

## From the start to a treaty
Build the relay, make a certificate, and start it with a token for each delegation:

    stet build
    openssl req -x509 -newkey rsa:2048 -nodes -subj /CN=localhost -keyout tmp/key.pem -out tmp/cert.pem
    export DELEGATIONS=faroes:the-secret-token-of-faroes,iceland:the-secret-token-of-iceland
    export TLS_CERT=tmp/cert.pem TLS_KEY=tmp/key.pem
    tmp/main --listen 127.0.0.1:7400 --quorum 2 --margin 0 --data tmp/example

Then open two more terminals, one for each delegation, and connect from both with any TLS client:

    openssl s_client -quiet -verify_return_error -CAfile tmp/cert.pem -connect localhost:7400

Each line below begins with the terminal that it belongs to. Type what follows `>`, and the relay sends
what follows `<`. First, both delegations sign in and submit. A room's first text is drawn at random from
the deals that fit, but here only one does.

    faroes  > hello the-secret-token-of-faroes
    faroes  < ok faroes news 0
    faroes  > submit catch 600-900 season 30-60 share 400
    faroes  < ok revisions 5
    iceland > hello the-secret-token-of-iceland
    iceland < ok iceland news 0
    iceland > submit catch 900-1200 season 60-90 share 500; catch 2000 season 30 share 900
    iceland < ok revisions 5
    iceland < news 1 room 1 invited draft 1 catch 900 season 60 shares faroes=400 iceland=500
    faroes  < news 1 room 1 invited draft 1 catch 900 season 60 shares faroes=400 iceland=500

Iceland tries for a longer season, which is outside the Faroes' package, and so is declined. It asks
them, they widen their package, and the same amendment passes.

    iceland > amend 1 draft 1 catch 900 season 70 shares faroes=400 iceland=500
    iceland < declined revisions 4
    iceland > say 1 Could you manage 70 days?
    iceland < ok
    iceland < news 2 room 1 said iceland Could you manage 70 days?
    faroes  < news 2 room 1 said iceland Could you manage 70 days?
    faroes  > submit catch 600-900 season 30-70 share 400
    faroes  < ok revisions 4
    iceland > amend 1 draft 1 catch 900 season 70 shares faroes=400 iceland=500
    iceland < ok revisions 3
    iceland < news 3 room 1 amended iceland draft 2 catch 900 season 70 shares faroes=400 iceland=500
    faroes  < news 3 room 1 amended iceland draft 2 catch 900 season 70 shares faroes=400 iceland=500

Once both have accepted the new draft, it's a treaty.

    iceland > accept 1 draft 2
    iceland < ok
    iceland < news 4 room 1 accepted iceland draft 2
    faroes  < news 4 room 1 accepted iceland draft 2
    faroes  > accept 1 draft 2
    faroes  < ok
    faroes  < news 5 room 1 accepted faroes draft 2
    faroes  < news 6 room 1 agreed draft 2 catch 900 season 70 shares faroes=400 iceland=500
    iceland < news 5 room 1 accepted faroes draft 2
    iceland < news 6 room 1 agreed draft 2 catch 900 season 70 shares faroes=400 iceland=500

Ctrl-C stops the relay. To run the example again, remove tmp/example first.

For real talks, make each token with `openssl rand -hex 16`, use a new data folder, and leave out
`--margin 0`. The example turns margins off so that its numbers are exact, and its text shows both
minimums as a result. With margins, its deal would have got no room.

## What is proved, and what is only tested
These rules are proved, for requests that don't panic and that the relay manages to save:

- A text's shares add up exactly to its catch, and an open room's text lies within a package of each party.
- When new packages let a quorum strike a deal with their margins to spare, each of them gets into an
  open room, either at once or in the mediator's next round.
- A text is agreed exactly when every party has accepted that draft, and it never changes after that.
- A delegation's request only tests the others' limits once a revision has been charged for it on disk.
- The reply to a delegation's request depends on no room that it isn't in, and on nobody else's limits,
  apart from the paid answer to an amendment.

The proofs of secrecy are each about one request. That a whole negotiation gives no other room away is
only tested. So are exactly which groups and texts the search picks, reading and writing the lines,
tokens, TLS, races, recovery from crashes and a failing disk, and the largest sizes.

Nothing promises that limits can't be worked out from the texts and the paid answers, so read
[What a delegation can learn](#what-a-delegation-can-learn) before real talks.
[Proofs and tests in full](#proofs-and-tests-in-full) has the exact lists.

# Reference

## Settings
| Setting | Meaning |
|-|-|
| `DELEGATIONS` | Up to 64 delegations, and at least a quorum, as `NAME:TOKEN,…` or as the JSON object `{"TOKEN": "NAME", …}`. Only JSON can hold a token with a comma or a quote. A name is 1 to 32 of `a-z`, `0-9` and `-` |
| `MEDIATOR` | With `--rounds`, the mediator's token. It can't be a delegation's, and no delegation may be named `mediator` |
| `TLS_CERT`, `TLS_KEY` | The relay's certificate and key. For plain TCP, set `NO_TLS=1` in their place |
| `STET_MEMORY` | The limit on [memory](#memory-and-time). The default is the container's limit, or the machine's memory |
| `--listen HOST:PORT` | Where delegations connect |
| `--quorum N` | How many delegations it takes to open a room, from 2 to 64 |
| `--margin P` | The largest [margin](#margins), as a whole percentage from 0 to 50 (5). With 0 there are none |
| `--rounds` | The mediator chairs the talks in [rounds](#rounds) |
| `--revisions N` | How often each delegation may submit, amend or step aside, in all (6) |
| `--messages N` | How many messages each delegation may send, in all (2,000) |
| `--remove NAME` | [Removes a delegation](#removing-a-delegation). A name that begins with a dash needs the form `--remove=NAME` |
| `--data DIR` | Where everything is saved (`data`). It holds the limits and margins unencrypted, so guard it |

`--quorum`, `--margin` and `--rounds` are fixed at the first start. A restart may raise or lower
`--revisions` and `--messages`, and what was used still counts.

A bad setting stops the start with exit code 2. That includes a token that has a space or is over 4,000
bytes, for which the message names the setting and never shows the token.

## The protocol
A request is one line of up to 4,096 bytes, which ends with LF or CR LF. Its reply begins with `ok`,
`declined` or `error CODE:`. Catches and shares are whole tonnes, up to 10^12, and seasons are days, up
to 366. A range includes both ends, and may be written as a single number.

| Request | What it does |
|-|-|
| `hello TOKEN [N]` | Signs in, and says how much news there is. All news after number N follows, or all of it |
| `submit PACKAGE; …` | Replaces your packages with one to four of `catch LOW-HIGH season LOW-HIGH share MIN`. **Costs a revision,** even the first time. Sending your current packages again, in the same order, is free and does nothing |
| `withdraw` | Removes your packages, and takes you out of your open rooms |
| `status` | Counts your packages, and the revisions and messages that you have left |
| `show ROOM` | Replies `ok lines N`, and then the text as articles, with who has accepted it. It still works once the room has agreed or closed |
| `say ROOM MESSAGE` | Sends a message to the room |
| `amend ROOM draft N catch C season S shares NAME=TONNES …` | Replaces draft N, with a draft that nobody has accepted yet, if that suits everyone. Otherwise it's `declined`, with no reason given, and the others aren't told. **Costs a revision either way** |
| `accept ROOM draft N` | Accepts that draft. It's agreed once every member has, and then the [leftover rooms](#leftover-rooms) close |
| `aside ROOM without NAME …` | [Steps aside](#stepping-aside) into a new room, with that open room's other members. **Costs a revision** |
| `leave ROOM` | Leaves. If a quorum remains, they get a new draft with your share split evenly. If not, the room closes |
| `quit` | Hangs up |

News can arrive between any two replies, as `news NUMBER room ROOM` and then one of these, where
TEXT is `draft N catch C season S shares …`. Each delegation has its own numbers for news and rooms.

    invited TEXT    said NAME MESSAGE    amended NAME TEXT    accepted NAME draft N
    agreed TEXT     left NAME            redrafted TEXT       closed

### Refusals
A refusal costs nothing. After any of these, the relay hangs up:

| Code | Why |
|-|-|
| `bad-token` | The first line isn't `hello` with a listed token |
| `try-later` | Too many wrong tokens have come from your address. A token of 16 bytes or more is always checked |
| `no-news` | The N in `hello` is more news than you have. If it isn't a number, that's `bad-syntax` |
| `no-connections` | You already have six connections, which is the most for a delegation or the mediator |
| `full` | The relay has no room for another connection |
| `too-long` | The line is over the limit |

After these, the connection stays open:

| Code | Why |
|-|-|
| `unknown-command` | The first word isn't one of your requests, in lower case |
| `bad-syntax` | The other words or numbers are wrong or missing |
| `bad-package` | A range runs backward, or the share is more than the highest catch |
| `too-many-packages` | A submission has more than four |
| `bad-message` | The message is empty, is over 1,000 bytes or has a control character |
| `no-room` | You aren't in a room with that number |
| `room-over` | That room has agreed or closed |
| `stale-draft` | That isn't the room's current draft |
| `bad-shares` | An amendment doesn't give one share to each member and nobody else, or they don't add up to its catch |
| `unchanged` | An amendment is the same as the current text |
| `own-limits` | An amendment is outside your own packages |
| `bad-names` | In an `aside`, a name is repeated, is your own or isn't a member's, or fewer than a quorum would remain |
| `already-met` | An open room has exactly the members that an `aside` would leave |
| `no-revisions`, `no-messages` | You have none left |
| `talks-over` | The mediator has adjourned, so there's no more `submit` or `call` |
| `wrong-round` | A `call` doesn't name the next round |

`error down` isn't a refusal. It means that [the relay can't save](#when-the-relay-cant-save).

## How rooms open
### Margins
Each delegation has one secret margin, drawn evenly from above 0 up to `--margin` percent, in steps of
a millionth of the share. It's never shown, even to its owner, and never changes. A package's *guarded
share* is its minimum plus that margin, rounded up to a tonne.

The search goes by guarded shares, in choosing groups and packages and in drawing first texts. So a
package whose guarded share is more than its highest catch is taken, but opens no room. Everything else
goes by the real minimums, so amendments can still bargain down to them.

### The search
The relay searches when a delegation pays for a submission, or with rounds when the mediator calls one,
and at no other time. It looks for groups of at least a quorum that could all accept the same deal.
Without rounds, it puts each possible partner in the largest group that it could share with the sender.
That may open several rooms, but not one for every possible group.

A tie between groups of one size goes to the highest catch, the shortest season, the lowest guarded
shares, and then earlier names. A group gets no new room while all of its members are in one open room.
A larger group does, and the smaller group's room stays open. A room's first text is drawn at random from
all of the deals that fit its group's guarded shares, so it isn't a midpoint or an even split.

With or without rounds, new packages take their sender out of each open room whose text they rule out.
To the others, that looks like a `leave`.

### Rounds
With `--rounds`, a submission costs the same, but isn't matched until the mediator calls a round. A
delegation is `none` if it has no packages, `new` if it has paid for a submission since the last round,
and otherwise `standing`.

The mediator signs in by `hello`, and gets no news. It has `quit` and the requests below, and none of a
delegation's others.

| Request | What it does |
|-|-|
| `roll` | Replies `ok round N a=new b=none …`, with the last round called or 0, and each listed delegation in name order |
| `call N` | Holds the next round, numbered from 1, and replies `ok round N rooms R`, counting the rooms that it opened. Its refusals, in order, are `bad-syntax`, `talks-over` and `wrong-round` |
| `treaties` | Replies `ok lines N`, and then `catch C season S shares …` for each agreed text, in the order agreed |
| `adjourn` | Ends the talks for good, and replies `ok` |

In a round, each delegation that's listed at the time first hears `news NUMBER round N called`. Then
everyone is matched at once, and whoever was `new` becomes `standing`. Earlier rooms go on as they were.

1. A delegation's *best group* is the largest that it could be in, of at least a quorum and with a
   `new` member.
2. The delegations take turns by the size of their best groups, largest first, and then by name. Each
   one's best group is taken, unless it's in a group that this round has already taken.
3. The groups that were taken get their rooms in that order. Ties, and groups that are already in one
   open room, go as in any search.

At an adjournment, every open room closes, and agreements stand. Each delegation that's listed at the time
hears `closed` for its own rooms, in order, and then `news NUMBER adjourned`. Another `adjourn` tells
nobody, and no round is held twice, so it's safe to send either request again after a lost reply.

### Stepping aside
A member that stays silent blocks its room's agreement, and one that would take any deal is put in
every room. `aside` lets a quorum go on without it. The new room's first text has the old room's
current catch and season, with the named delegations' shares added together and split as `leave`
splits one. Nobody has accepted it yet. The old room goes on as it was, and those left out hear
nothing, even if the new room agrees. The reply is `ok revisions N`, or else the first that applies of
`bad-syntax`, `no-room`, `room-over`, `bad-names`, `already-met` and `no-revisions`.

## Leftover rooms
When a room agrees, **each other open room closes if all of its members are parties to that agreement,**
with or without rounds. Each party hears `accepted` and `agreed`, and then `closed` for each of its own
rooms that closes, in the order of its numbers. Nobody is said to have left. Such a room keeps its text
and its acceptances.

**A room with anyone else in it stays open, and can still agree.** Closing it would tell that member of
a room that it isn't in, or that the others had stepped aside. So a delegation can still be a party to
several treaties. If you don't want another, `leave` those rooms or `withdraw`, since any acceptances
that you gave there still count.

The closings are saved with the agreement, whole or not at all. They cost no revision, start no search,
and leave the packages, the `roll` and earlier agreements as they are. They only happen at the moment of
agreement. Accepting an agreed draft again closes nothing, and rooms that open later go on as usual.

## What a delegation can learn
No limit is ever sent, but limits can be worked out. A text shows that its parties could accept it,
and `declined` or a missing invitation shows that one of them couldn't. Margins and random texts blur
that, but only so far:

- **Texts can still show a guarded share, and so a minimum to within the margin.** If the shares
  don't all fit in the catch, the texts come very close to them, and a delegation that's invited to
  many rooms can read them off for one revision. A round minimum is then easy to guess. Six
  submissions that are aimed at one partner can typically find its guarded share to within a
  thousandth of the catch.
- **Catches and seasons have no margin,** so a few submissions can find the exact end of a partner's range.
- **Paid amendments can get closer,** since they test the real minimums, and allies can pool what they
  learn. Keep `--revisions` low.
- If your new packages rule out a room's text, you leave that room. So the rooms that you leave and
  stay in can also say more of your new minimum than the margin would.

A delegation learns nothing about other rooms, with two limits:

- **Invitations can hint that another room exists.** Each partner is placed only in its largest group
  with the sender, so a missing invitation can show that a partner was placed elsewhere. An invitation
  to more than a quorum shows that the others could already meet. The same goes for the best groups of
  a round.
- **Timing can hint that another room is busy,** since a request waits while another is saved. A last
  acceptance also takes longer the more rooms there are, and the more of them it closes.

The mediator is never shown limits, margins, messages, or a text that isn't agreed. It does learn who
has submitted and how many rooms each round opens, which can show that some delegations could deal.

## Looking after the relay
### Removing a delegation
The relay won't start if a delegation that has packages is missing from `DELEGATIONS`. To remove one,
take it out of that list, and start with `--remove NAME`. Before it listens, the relay withdraws that
delegation, just as its own `withdraw` would, and prints nothing of its talks. If it has no packages,
nothing happens, so it's safe to start that way again. If it's listed again later, it has its old news,
and what it had used of its allowances still counts.

A name that's still listed, or that couldn't be a name, is a bad setting. A start that's refused for its
settings, or that can't have its address, removes nobody.

### When the relay can't save
After `error down` or no reply, a request may or may not have been saved. Sign in again, and look
at `status` and your news.

The relay puts a *hold* on a revision, and saves that, before it searches or tests an amendment. So a
request that costs nothing shows nothing of the others' limits, whether disk or memory stops its save.

**A submission or an amendment that gets `error down`, or no reply, may cost its one revision and do
nothing else.** You then keep your old packages and rooms, and nobody hears anything. Sending it again
is a new request, which costs another. The mediator can make up for that afterward, by restarting with
a higher `--revisions`. That raises everyone's allowance.

### Memory and time
The relay keeps everything in memory. **`STET_MEMORY=2G` is enough for the largest conference,** with the
default allowances, to withdraw, adjourn or close its leftovers.

That was measured with 64 delegations in 10,200 open rooms, the most found for six revisions
each. They had sent all of their messages at full length, and all but one had accepted in every room
(slow/most_memory.py). News is never dropped, so more rounds of departures and acceptances would add to this.

| What happened next | Time | Peak memory |
|-|-|-|
| An agreement closed every other room | 11 s | 0.9 GB |
| The mediator adjourned | 11 s | 0.9 GB |
| The delegation that was in every room withdrew | 30 s | 1.0 GB |
| The other 63 then withdrew in turn | up to 12 s each | 1.2 GB |
| The relay started with `--remove` for the one in every room | 52 s, with the start | 0.9 GB |

The relay only lets a change use about three quarters of the limit, so the first three all failed with `1G`.
**With too little, such a request saves nothing.** It may hold up the others for as long as it would have
taken, and then its connection is reset with no reply. Its rooms stay open, and a start with `--remove`
exits with code 1 and removes nobody. Restart with a higher limit, and try again. Once the data alone
takes three quarters of the limit, requests that add to it get `error down`, and if it takes the whole
limit, the relay can't accept connections.

Rooms pile up with each revision, and other commands wait while a delegation leaves all of its own. These
are the slowest times found for 64 delegations with other allowances. Any of the times here can double on
a busy machine.

| Request | Time | Script |
|-|-|-|
| Any, after two revisions each | 0.9 s | test/largest.py |
| A round of 64 | 0.4 s | test/largest_round.py |
| A round, among the 14,000 open rooms of eight revisions each | 2.3 s | slow/most_rounds.py |
| Adjourning those rooms | 16 to 17 s | slow/most_rounds.py |
| Withdrawing from all of them | 37 s | slow/most_rooms.py |
| An agreement that closes few of them | 0.02 s | slow/most_leftovers.py |
| An agreement that closes them all | 18 s | slow/most_leftovers.py |

### Older data
The relay opens data that an earlier version saved, but an earlier version may not open it afterward.

- Data from before there were margins keeps its rooms as they are, and gets its margins at its next
  start. An older relay can't open it after that.
- Data from before there were rounds can't take them up, and a relay from that time can't open data
  that has them.
- A start closes no leftover rooms, so one that an agreement left open under an older relay can still agree.
- A relay from before there were holds can't open data in which a request was left at its hold.
- The proofs start from an empty store, so older data has only the tests and the checks that are made
  on every change.

## Proofs and tests in full
### Proved
The proofs trust the store. Apart from *Holds*, they're about requests that don't panic and that it
manages to save. For a request with a hold, they go by how things stand once that's been saved.

- *Texts.* A text's shares add up exactly to its catch, and no party has two. Every room has at least
  a quorum. An open room's text lies within a current package of each party, and so does an agreed
  one at the moment that it's agreed.
- *Talks.* A member's message to an open room is taken if it has messages left, and not otherwise. Its
  amendment is taken if it has revisions left, and the amendment names the current draft, changes the
  text, keeps the parties and suits its own packages. That amendment passes exactly if it lies within a
  package of each party.
- *Invitations.* New packages are taken while their sender has revisions left and the talks aren't over.
  Without rounds, if a quorum that includes the sender could strike a deal with a guarded share for each,
  then each of the others is in an open room with the sender, at least as large as that group. Every text
  that the search proposes includes the sender, and gives each party at least its guarded share. That a
  submission opens no rooms but these is only tested.
- *Rounds.* With rounds, a paid submission makes its sender `new`, and starts no search. A `call` is
  taken exactly if it names the next round and the talks aren't over, and no round is held twice.
  Right afterward, each delegation is in an open room at least as large as its best group. Each new
  room has a `new` member and a guarded share for each party, and earlier rooms don't change.
- *Adjournment.* It closes every open room, changes no other, and is never undone. A second one changes
  nothing. After it, a submission or a `call` is refused and changes nothing, and no room opens.
- *Treaties.* `treaties` only gathers texts that rooms have agreed. That it misses none is only tested.
- *Margins.* A margin is at most `--margin`, is only 0 if `--margin` is, and never changes. A guarded share
  is exactly the minimum plus the margin, rounded up. The search is handed the packages with their
  guarded shares in place of their minimums.
- *Departures.* When a member leaves, its room closes exactly if fewer than a quorum would remain.
  Otherwise the others all stay, with the same catch and season, and no less of a share. That's proved
  for `leave`. When the member goes by `withdraw` or by new packages, it's only tested that a quorum keeps
  its room. New packages never take their sender out of a room whose text they allow. A delegation that
  withdraws has no packages and no open rooms.
- *Asides.* A well-formed `aside` is refused exactly for the reasons under [Stepping aside](#stepping-aside),
  in that order, and then changes nothing. Otherwise it costs one revision, and invites just the remaining
  members, with the same catch and season and no less of a share. It tests nobody's limits, the old room
  doesn't change, and those left out see no change at all.
- *Agreement.* A room is agreed exactly when every party has accepted. An acceptance only counts for
  its sender and for the draft that it names, and a new draft starts with none. No request changes an
  agreed or closed room.
- *Leftovers.* A new agreement closes each open room whose members are all parties to it, and no other
  room. Those rooms keep their texts and acceptances. After `agreed`, each party hears `closed` for just
  its own rooms, in the order of its room numbers. A delegation that isn't a party sees no change at all.
  An acceptance that makes no new agreement changes no other room. No acceptance changes anyone's packages
  or revisions, or starts a search.
- *Revisions.* A delegation's request makes at most one search or one test of an amendment. If it makes
  either, its sender had a revision left, and pays it whatever the answer. Packages are only replaced at
  that cost, and no request gives back a revision that an earlier one used.
- *Holds.* A delegation's request only searches, or tests an amendment, after the store has saved a
  hold on one of its revisions. Whether a submission or an amendment gets a hold, and its reply if it
  doesn't, depend on nobody else's limits. A request releases no more than the hold that it made, and
  if it has searched or tested, it pays that revision in the same change.
- *Replies.* The reply or refusal to a delegation's request depends only on its own packages,
  allowances and rooms, and on the rounds and adjournment that everyone is told of. The one exception
  is whether an amendment suits everyone, which is paid for.
- *News.* A room's news is saved for each of its members and for nobody else, under the reader's own
  numbers. Sending it is only tested. What a member sees of a message, an acceptance, an amendment, an
  `aside`, a `leave` or an invitation to a given text doesn't depend on any room that it isn't in.
  Another delegation only sees a submission or a withdrawal if it shares an open room with the sender,
  or gets invited. The mediator can see either in the `roll`.
- *Sign-in.* A connection's requests are made, and its news is read, in the name and the role that it
  signed in with. That a token gives the right name and role is only tested.

src/secrecy.stet has the proofs about what a delegation can learn. Each is about a single request, and
shows that what's hidden from the delegation makes no difference to what it sees. They don't cover:
- which groups the search chooses, and which numbers it draws
- what a submission or a withdrawal shows to those who do hear of it
- what a whole round or adjournment shows
- timing, or the fact that a partner can use up its allowances in another room

### Enforced by the compiler
Once a submission has been parsed, code outside src/limits/ can't read its numbers, and it can never read
a margin. It can only start a search by a submission or a round, and only test a text against the saved
packages by an amendment or in the checks below. Only the mediator's requests can ask for the count of all
rooms, or for the list of treaties. News and the replies to `show` are only read for a connection, so a
removal can't print them.

### Checked on every change
Before anything is saved or sent, the relay also checks that texts fit the packages, a room's news goes
only to members, ended rooms and margins don't change, no round or adjournment is undone, and submissions
are paid for. The check on texts reads their parties' packages even for a free request, but only for a
text that's already known to fit.

### Only tested
- That over a whole negotiation, each delegation hears exactly the same whether or not other rooms
  open, and whatever happens in them.
- That the others hear exactly the same if a delegation's limits differ only where no deal is
  possible, that no limit is logged, and that texts are drawn from all the deals that fit the
  guarded shares, with no package preferred.
- That the search finds the same groups and texts as one that's only told the guarded shares, that
  margins are drawn evenly, and that each delegation has one before the relay listens, even on
  older data.
- That each new room is some partner's largest group and wasn't already in one room, by comparing
  the invitations with trying every group.
- That a round takes exactly the groups described above, in that order, whoever submitted first, and
  leaves the `new` standing. That everyone listed hears of it first, and hears just its own rooms
  close at an adjournment, in order. That a round or an adjournment is saved whole or not at all.
- That an agreement and its closings are saved whole or not at all, and that a start on older data
  closes nothing.
- That the mediator gets no news, and that its replies hold exactly the roll, the count of new rooms,
  and every treaty in order.
- That any quorum of an open room can go on to agree without the rest, and that a freed share is
  split evenly.
- That with any amount of room on the disk, a request that suits a partner costs the same as one that
  doesn't, and that on a full disk it takes no longer. A file size limit stands in for the disk.
- That a request that fails after its hold does nothing else, that a refusal is free even if the room
  changed during the hold, and that a delegation's other connections never see a hold.
- That `--remove` gives everyone the same news as a withdrawal, and that a refused start removes nobody.
- That every token that the relay starts with can sign in.
- That no request panics. It's proved that each group that the search finds has a deal to draw up.
- Reading and writing the lines, including the count of news in the reply to `hello`, the settings,
  tokens, TLS, races, and recovery from crashes and a failing disk, including that saved revisions
  stay spent.
- That no delegation can keep another out by holding connections, given 1,024 file descriptors.
- The largest conference, as under [Memory and time](#memory-and-time). The gate doesn't run the scripts
  in slow/.
