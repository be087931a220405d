# Room When Terms Overlap
A mediator's relay for a fisheries treaty. Each delegation dials in over TCP and privately submits
a few packages that it could accept. When a quorum could all accept the same deal, the relay invites
them into a private room with a proposed text, and carries their talks until they agree or leave.

## Running it
Build it with `stet build`, which writes tmp/main. Then give each delegation a token, and start it:

    openssl req -x509 -newkey rsa:2048 -nodes -subj /CN=localhost -keyout tmp/key.pem -out tmp/cert.pem
    export DELEGATIONS="faroes:$(openssl rand -hex 16),iceland:$(openssl rand -hex 16)"
    echo "$DELEGATIONS"
    TLS_CERT=tmp/cert.pem TLS_KEY=tmp/key.pem tmp/main --listen 127.0.0.1:7400 --quorum 2

| Setting | Meaning |
|-|-|
| `DELEGATIONS` | Up to 64 of `name:token`. A name is 1 to 32 of `a-z`, `0-9` and `-` |
| `TLS_CERT`, `TLS_KEY` | The relay's certificate and key. For plain TCP, set `NO_TLS=1` in their place |
| `--quorum N` | How many delegations it takes to open a room. It's fixed at the first start |
| `--margin P` | The most that a delegation's secret margin adds to its minimum shares, as a whole percentage from 0 to 50 (5). It's fixed at the first start |
| `--rounds` | The mediator chairs the talks in rounds, as described below. It's fixed at the first start, and older data has no rounds |
| `MEDIATOR` | With `--rounds`, the mediator's token. It can't be a delegation's, and no delegation may be named `mediator` |
| `--revisions N` | How often each delegation may submit, amend or step aside, in all (6) |
| `--messages N` | How many messages each delegation may send, in all (2,000) |
| `--remove NAME` | Withdraws one delegation that's no longer in `DELEGATIONS`, as described below |
| `--data DIR` | Where everything is saved (`data`). It holds the limits and margins unencrypted, so guard it |

A token that has a space, or is over 4,000 bytes, stops the start with exit code 2. The message names
the setting, and never shows the token.

A delegation connects with any TLS client:

    openssl s_client -quiet -verify_return_error -CAfile tmp/cert.pem -connect localhost:7400

Here the Faroes have already sent `submit catch 600-1000 season 30-80 share 300`, and go on to accept
draft 2. Iceland's lines are marked `>`. The first draft's numbers are random.

    > hello TOKEN
    ok iceland news 0
    > submit catch 900-1200 season 60-90 share 500; catch 2000 season 30 share 900
    ok revisions 5
    news 1 room 1 invited draft 1 catch 962 season 71 shares faroes=388 iceland=574
    > say 1 We would like a longer season.
    ok
    news 2 room 1 said iceland We would like a longer season.
    > amend 1 draft 1 catch 1000 season 90 shares faroes=400 iceland=600
    declined revisions 4
    > amend 1 draft 1 catch 1000 season 80 shares faroes=400 iceland=600
    ok revisions 3
    news 3 room 1 amended iceland draft 2 catch 1000 season 80 shares faroes=400 iceland=600
    > accept 1 draft 2
    ok
    news 4 room 1 accepted iceland draft 2
    news 5 room 1 accepted faroes draft 2
    news 6 room 1 agreed draft 2 catch 1000 season 80 shares faroes=400 iceland=600

## Memory
The relay keeps everything in memory, and `STET_MEMORY` limits that. The default is the container's
limit, or the machine's memory. **`STET_MEMORY=2G` is enough for the largest conference,** with the
default allowances, to withdraw, adjourn or close its leftovers.

That was measured with 64 delegations in 10,200 open rooms, the most found for six revisions
each. They had sent all of their messages at full length, and all but one had accepted in every room
(slow/most_memory.py). News is never dropped, so more rounds of departures and acceptances would add to this.

| What happened next | Time | Peak memory |
|-|-|-|
| An agreement closed every other room | 11 s | 0.9 GB |
| The mediator adjourned | 11 s | 0.9 GB |
| The delegation that was in every room withdrew | 30 s | 1.0 GB |
| The other 63 then withdrew in turn | up to 12 s each | 1.2 GB |
| The relay started with `--remove` for the one in every room | 52 s, with the start | 0.9 GB |

The relay only lets a change use about three quarters of the limit, so the first three all failed with `1G`.
**With too little, such a request saves nothing.** It may hold up the others for as long as it would have
taken, and then its connection is reset with no reply. Its rooms stay open, and a start with `--remove`
exits with code 1 and removes nobody. Restart with a higher limit, and try again. Once the data alone
takes three quarters of the limit, requests that add to it get `error down`, and if it takes the whole
limit, the relay can't accept connections.

## The protocol
A request is one line of up to 4,096 bytes. Its reply begins with `ok`, `declined` or `error CODE:`.
Catches and shares are whole tonnes, up to 10^12, and seasons are days, up to 366. Ranges include
both ends.

| Request | What it does |
|-|-|
| `hello TOKEN [N]` | Signs in, and says how much news there is. All news after number N follows, or all of it |
| `submit PACKAGE; …` | Replaces your packages with one to four of `catch LOW-HIGH season LOW-HIGH share MIN`. **Costs a revision** |
| `withdraw` | Removes your packages, and takes you out of your open rooms |
| `status` | Counts your packages, and the revisions and messages that you have left |
| `show ROOM` | Replies `ok lines N`, and then the text as articles, with who has accepted it |
| `say ROOM MESSAGE` | Sends up to 1,000 bytes to the room |
| `amend ROOM draft N catch C season S shares NAME=TONNES …` | Replaces draft N if that suits everyone, and is otherwise `declined`, with no reason given. **Costs a revision either way** |
| `accept ROOM draft N` | Accepts that draft. It's agreed once every member has, and then the leftover rooms close, as described below |
| `aside ROOM without NAME …` | Opens a new room for that open room's other members, as described below. **Costs a revision** |
| `leave ROOM` | Leaves. If a quorum remains, they get a new draft with your share split evenly. If not, the room closes |
| `quit` | Hangs up |

News can arrive between any two replies, as `news NUMBER room ROOM` and then one of these, where
TEXT is `draft N catch C season S shares …`. Each delegation has its own numbers for news and rooms.

    invited TEXT    said NAME MESSAGE    amended NAME TEXT    accepted NAME draft N
    agreed TEXT     left NAME            redrafted TEXT       closed

## When the relay can't save
After `error down` or no reply, a request may or may not have been saved. Sign in again, and look
at `status` and your news.

The relay puts a *hold* on a revision, and saves that, before it searches or tests an amendment. So a
request that costs nothing shows nothing of the others' limits, whether disk or memory stops its save.

**A submission or an amendment that gets `error down`, or no reply, may cost its one revision and do
nothing else.** You then keep your old packages and rooms, and nobody hears anything. Sending it again
is a new request, which costs another. The mediator can make up for that afterward, by restarting with
a higher `--revisions`. That raises everyone's allowance.

A relay from before there were holds can't open data in which a request was left at its hold.

## Removing a delegation
The relay won't start if a delegation that has packages is missing from `DELEGATIONS`. To remove one,
take it out of that list, and start with `--remove NAME`. Before it listens, the relay withdraws that
delegation, just as its own `withdraw` would, and prints nothing of its talks. If it has no packages,
nothing happens, so it's safe to start that way again. If it's listed again later, it has its old news,
and what it had used of its allowances still counts.

A name that's still listed, or that couldn't be a name, stops the start with exit code 2. A start
that's refused for its settings, or that can't have its address, removes nobody.

## Leftover rooms
When a room agrees, **each other open room closes if all of its members are parties to that agreement,**
with or without rounds. Each party hears `accepted` and `agreed`, and then `closed` for each of its own
rooms that closes, in the order of its numbers. Nobody is said to have left. Such a room keeps its text
and its acceptances. Its members can still `show` it, and their other requests to it get `room-over`.

**A room with anyone else in it stays open, and can still agree.** Closing it would tell that member of
a room that it isn't in, or that the others had stepped aside. So a delegation can still be a party to
several treaties. If you don't want another, `leave` those rooms or `withdraw`, since any acceptances
that you gave there still count.

The closings are saved with the agreement, whole or not at all. They cost no revision, start no search,
and leave the packages, the `roll` and earlier agreements as they are. They only happen at the moment of
agreement. Accepting an agreed draft again closes nothing, nor does a start on older data, and rooms
that open later go on as usual.

## Rounds
Without `--rounds`, each submission is matched as it arrives. With it, a submission costs the same,
and still takes its sender out of rooms that it rules out, but isn't matched until the mediator calls
a round. A delegation is `none` if it has no packages, `new` if it has paid for a submission since the
last round, and otherwise `standing`.

The mediator signs in by `hello`, may have six connections, and gets no news. Apart from `quit`, its
requests and the delegations' are `unknown-command` to each other.

| Request | What it does |
|-|-|
| `roll` | Replies `ok round N a=new b=none …`, with the last round called or 0, and each listed delegation in name order |
| `call N` | Holds the next round, numbered from 1, and replies `ok round N rooms R`, counting the rooms that it opened. Its refusals, in order, are `bad-syntax`, `talks-over` and `wrong-round` |
| `treaties` | Replies `ok lines N`, and then `catch C season S shares …` for each agreed text, in the order agreed |
| `adjourn` | Ends the talks for good, and replies `ok` |

In a round, each listed delegation first hears `news NUMBER round N called`. Then everyone is matched
at once, by guarded shares, and whoever was `new` becomes `standing`. Earlier rooms go on as they were.

1. A delegation's *best group* is the largest that it could be in, of at least a quorum and with a
   `new` member. A tie goes to the highest catch, the shortest season, the lowest guarded shares, and
   then earlier names.
2. The delegations take turns by the size of their best groups, largest first, and then by name. Each
   one's best group is taken, unless it's in a group that this round has already taken.
3. Each group taken gets a room, in that order, unless all its members are in one open room.

At an adjournment, every open room closes, and agreements stand. Each listed delegation hears `closed`
for its own rooms, in order, and then `news NUMBER adjourned`. After that, a well-formed `submit` or
`call` is refused for free with `talks-over`, and another `adjourn` tells nobody. So it's safe to send
`call N` or `adjourn` again after a lost reply.

A relay from before there were rounds can't open data that has them.

## Stepping aside
A member that stays silent blocks its room's agreement, and one that would take any deal is put in
every room. `aside` lets a quorum go on without it. The new room's first text has the old room's
current catch and season, with the named delegations' shares added together and split as `leave`
splits one. Nobody has accepted it yet. The old room goes on as it was, and those left out hear
nothing, even if the new room agrees. The reply is `ok revisions N`, or else the first of these
refusals, which are free:

| Refusal | Why |
|-|-|
| `bad-syntax` | The line is malformed, or has no names |
| `no-room`, `room-over` | You aren't in that room, or it has agreed or closed |
| `bad-names` | A name is repeated, is your own or isn't a member's, or fewer than a quorum would remain |
| `already-met` | An open room has exactly the remaining members |
| `no-revisions` | You have none left |

## Margins
Each delegation has one secret margin, drawn evenly from above 0 up to `--margin` percent, in steps of
a millionth of the share. It's never shown, even to its owner, and never changes. A package's *guarded
share* is its minimum plus that margin, rounded up to a tonne.

The search goes by guarded shares, in choosing groups and packages and in drawing first texts. So **a
deal with less than the margin to spare may get no room,** and a package whose guarded share is more
than its highest catch is taken, but opens none. Everything else goes by the real minimums, so
amendments can still bargain down to them. With `--margin 0` there are no margins.

Data from before there were margins keeps its rooms as they are, and gets its margins at its next
start. An older relay can't open it after that.

## What a delegation can learn
No limit is ever sent, but limits can be worked out. A text shows that its parties could accept it,
and `declined` or a missing invitation shows that one of them couldn't. A room's first text is drawn
at random from all of the deals that fit its group's guarded shares, so it isn't a midpoint or an
even split. Even so:

- **Texts can still show a guarded share, and so a minimum to within the margin.** If the shares
  don't all fit in the catch, the texts come very close to them, and a delegation that's invited to
  many rooms can read them off for one revision. A round minimum is then easy to guess. Six
  submissions that are aimed at one partner can typically find its guarded share to within a
  thousandth of the catch.
- **Catches and seasons have no margin,** so a few submissions can find the exact end of a partner's range.
- **Paid amendments can get closer,** since they test the real minimums, and allies can pool what they
  learn. Keep `--revisions` low.
- If your new packages rule out a room's text, you leave that room. So the rooms that you leave and
  stay in can also say more of your new minimum than the margin would.

A delegation learns nothing about other rooms, with two limits:

- **Invitations can hint that another room exists.** Each partner is placed only in its largest group
  with the sender, so a missing invitation can show that a partner was placed elsewhere. An invitation
  to more than a quorum shows that the others could already meet. The same goes for the best groups of
  a round.
- **Timing can hint that another room is busy,** since a request waits while another is saved. A last
  acceptance also takes longer the more rooms there are, and the more of them it closes.

The mediator is never shown limits, margins, messages, or a text that isn't agreed. It does learn who
has submitted and how many rooms each round opens, which can show that some delegations could deal.

## How sure it is
**Proved.** The proofs trust the store. Apart from *Holds*, they're about requests that don't panic and
that it manages to save. For a request with a hold, they go by how things stand once that's been saved.
- *Texts.* A text's shares add up exactly to its catch, and no party has two. Every room has at least
  a quorum. An open room's text lies within a current package of each party, and so does an agreed
  one at the moment that it's agreed.
- *Talks.* A member's message to an open room is taken if it has messages left, and not otherwise. Its
  amendment is taken if it has revisions left, and the amendment names the current draft, changes the
  text, keeps the parties and suits its own packages. That amendment passes exactly if it lies within a
  package of each party.
- *Invitations.* New packages are taken while their sender has revisions left and the talks aren't over.
  Without rounds, if a quorum that includes the sender could strike a deal with a guarded share for each,
  then each of the others is in an open room with the sender, at least as large as that group. Every text
  that the search proposes includes the sender, and gives each party at least its guarded share. That a
  submission opens no rooms but these is only tested.
- *Rounds.* With rounds, a paid submission makes its sender `new`, and starts no search. A `call` is
  taken exactly if it names the next round and the talks aren't over, and no round is held twice.
  Right afterward, each delegation is in an open room at least as large as its best group. Each new
  room has a `new` member and a guarded share for each party, and earlier rooms don't change.
- *Adjournment.* It closes every open room, changes no other, and is never undone. A second one changes
  nothing. After it, a submission or a `call` is refused and changes nothing, and no room opens.
- *Treaties.* `treaties` only gathers texts that rooms have agreed. That it misses none is only tested.
- *Margins.* A margin is at most `--margin`, is only 0 if `--margin` is, and never changes. A guarded share
  is exactly the minimum plus the margin, rounded up. The search is handed the packages with their
  guarded shares in place of their minimums.
- *Departures.* When a member leaves, its room closes exactly if fewer than a quorum would remain.
  Otherwise the others all stay, with the same catch and season, and no less of a share. That's proved
  for `leave`. When the member goes by `withdraw` or by new packages, it's only tested that a quorum keeps
  its room. New packages never take their sender out of a room whose text they allow. A delegation that
  withdraws has no packages and no open rooms.
- *Asides.* A well-formed `aside` is refused exactly for the reasons in the table above, in that order,
  and then changes nothing. Otherwise it costs one revision, and invites just the remaining members, with
  the same catch and season and no less of a share. It tests nobody's limits, the old room doesn't
  change, and those left out see no change at all.
- *Agreement.* A room is agreed exactly when every party has accepted. An acceptance only counts for
  its sender and for the draft that it names, and a new draft starts with none. No request changes an
  agreed or closed room.
- *Leftovers.* A new agreement closes each open room whose members are all parties to it, and no other
  room. Those rooms keep their texts and acceptances. After `agreed`, each party hears `closed` for just
  its own rooms, in the order of its room numbers. A delegation that isn't a party sees no change at all.
  An acceptance that makes no new agreement changes no other room. No acceptance changes anyone's packages
  or revisions, or starts a search.
- *Revisions.* A delegation's request makes at most one search or one test of an amendment. If it makes
  either, its sender had a revision left, and pays it whatever the answer. Packages are only replaced at
  that cost, and no request gives back a revision that an earlier one used.
- *Holds.* A delegation's request only searches, or tests an amendment, after the store has saved a
  hold on one of its revisions. Whether a submission or an amendment gets a hold, and its reply if it
  doesn't, depend on nobody else's limits. A request releases no more than the hold that it made, and
  if it has searched or tested, it pays that revision in the same change.
- *Replies.* The reply or refusal to a delegation's request depends only on its own packages,
  allowances and rooms, and on the rounds and adjournment that everyone is told of. The one exception
  is whether an amendment suits everyone, which is paid for.
- *News.* A room's news is saved for each of its members and for nobody else, under the reader's own
  numbers. Sending it is only tested. What a member sees of a message, an acceptance, an amendment, an
  `aside`, a `leave` or an invitation to a given text doesn't depend on any room that it isn't in.
  Another delegation only sees a submission or a withdrawal if it shares an open room with the sender,
  or gets invited. The mediator can see either in the `roll`.
- *Sign-in.* A connection's requests are made, and its news is read, in the name and the role that it
  signed in with. That a token gives the right name and role is only tested.

src/secrecy.stet has the proofs about what a delegation can learn. Each is about a single request, and
shows that what's hidden from the delegation makes no difference to what it sees. They don't cover:
- which groups the search chooses, and which numbers it draws
- what a submission or a withdrawal shows to those who do hear of it
- what a whole round or adjournment shows
- timing, or the fact that a partner can use up its allowances in another room

**Enforced by the compiler:** once a submission has been parsed, code outside src/limits/ can't read its
numbers, and it can never read a margin. It can only start a search by a submission or a round, and only
test a text against the saved packages by an amendment or in the checks below. Only the mediator's
requests can ask for the count of all rooms, or for the list of treaties. News and the replies to `show`
are only read for a connection, so a removal can't print them.

**Also checked on every change, before anything is saved or sent:** that texts fit the packages, a
room's news goes only to members, ended rooms and margins don't change, no round or adjournment is
undone, and submissions are paid for. The proofs start from an empty store, so data that an earlier
version saved has only these checks and the tests. The check on texts reads their parties' packages even for a
free request, but only for a text that's already known to fit.

**Only tested**
- That over a whole negotiation, each delegation hears exactly the same whether or not other rooms
  open, and whatever happens in them.
- That the others hear exactly the same if a delegation's limits differ only where no deal is
  possible, that no limit is logged, and that texts are drawn from all the deals that fit the
  guarded shares, with no package preferred.
- That the search finds the same groups and texts as one that's only told the guarded shares, that
  margins are drawn evenly, and that each delegation has one before the relay listens, even on
  older data.
- That each new room is some partner's largest group and wasn't already in one room, by comparing
  the invitations with trying every group.
- That a round takes exactly the groups described above, in that order, whoever submitted first, and
  leaves the `new` standing. That everyone listed hears of it first, and hears just its own rooms
  close at an adjournment, in order. That a round or an adjournment is saved whole or not at all.
- That an agreement and its closings are saved whole or not at all, and that a start on older data
  closes nothing.
- That the mediator gets no news, and that its replies hold exactly the roll, the count of new rooms,
  and every treaty in order.
- That any quorum of an open room can go on to agree without the rest, and that a freed share is
  split evenly.
- That with any amount of room on the disk, a request that suits a partner costs the same as one that
  doesn't, and that on a full disk it takes no longer. A file size limit stands in for the disk.
- That a request that fails after its hold does nothing else, that a refusal is free even if the room
  changed during the hold, and that a delegation's other connections never see a hold.
- That `--remove` gives everyone the same news as a withdrawal, and that a refused start removes nobody.
- That every token that the relay starts with can sign in.
- That no request panics. It's proved that each group that the search finds has a deal to draw up.
- Reading and writing the lines, including the count of news in the reply to `hello`, the settings,
  tokens, TLS, races, and recovery from crashes and a failing disk, including that saved revisions
  stay spent.
- That no delegation can keep another out by holding connections, given 1,024 file descriptors.
- The largest conference, of 64 delegations. After two revisions each, the slowest request took about
  0.9 s. Rooms pile up with more, and other commands wait while a delegation leaves all of its own.
  In the worst case found, that took 30 s after six revisions each (slow/most_memory.py), and 37 s after
  eight (slow/most_rooms.py). A round of 64 took about 0.4 s, or up to 2.3 s among 14,000 open rooms,
  and adjourning those took 16 to 17 s (slow/most_rounds.py). An agreement among that many took 0.02 s if
  it closed few, and 18 s if it closed them all (slow/most_leftovers.py). These times can double on a busy
  machine. The gate doesn't run the scripts in slow/.
