# Reviews

## 2027-01-08, at 7cfbdcf
One bug, which needs a nearly full disk. I found none in closing leftover rooms.

### Bug: on a nearly full disk, a delegation can test another's limits for free
**Input.** Start with `--quorum 2` and the delegations a and b. b sends `submit catch 100 season 1 share 30`,
and a sends the same with `share 0`, which opens their room 1. Leave the store room for just 100 more
bytes. I stood in for the disk with `prlimit --pid PID --fsize=N:`, where N is 100 more than the size of
data/state.1 without its trailing zeros. a then sends `amend 1 draft 1 catch 100 season 1 shares a=55 b=45`,
then `a=56 b=44` and so on, signing in again 2 s after each.

**Right answer.** a pays for each answer, or else can't tell an amendment that suits b from one that
doesn't. SPEC.md says that nobody can cheaply probe another's limits, and rule 5 in NOTES.md allows no
more tests than the allowance, of which a had five left.

**What it did.** All 16 amendments that suited b, up to `a=70 b=30`, got `error down` and cost nothing.
`a=71 b=29` got `declined revisions 4`. So a had 17 answers and b's exact minimum for one revision, and b
heard nothing.

Submissions do it too. With room for 150 bytes, 11 in a row that overlapped b's got `error down` for free,
and the first that didn't got `ok revisions 5`. The range of free space that allows this grows with the
conference. Among 51 delegations, a submission that matched nobody saved 100 bytes, and one that matched
saved 45 KB. I didn't try a real full disk.

### For the owner to decide
I saw each of these. None breaks a rule as NOTES.md words it, but each could hurt a delegation.
1. **The ticket's own story can still end in four treaties.** With `--quorum 3`, six delegations in turn
   ask for 10 of 100. If their rooms agree from the smallest up, a is a party to all four. This is the
   open question in NOTES.md. Two more ways to a second treaty follow from it:
   - a and b accept in a room with c, step aside, and agree. c's `accept` alone then makes a second
     treaty, with nothing more from a or b.
   - a and b agree in their own room, and c then leaves the room of three. That room is now just a and
     b, stays open, and can agree.
2. **Catches and seasons have no margin, so their ends can be found exactly.** With the default settings,
   six submissions found a partner's longest season, known only to be from 60 to 180 days, exactly in 16
   of 20 tries, and to within a day in the rest. README.md only spelled this out for shares.
3. **One revision can show everyone's minimum to within the margin,** as README.md warns. A delegation
   that would take any deal got 71 rooms from 20 others' first submissions. Each one's lowest share in
   those texts was 0.1% to 4.8% above its minimum.
4. **One free request can hold up every other change.** With 64 delegations and the default allowance, on
   a busy machine, a `withdraw` from 6,000 rooms took 16 s, and the next seven took about 7 s each. With
   `--revisions 14`, a last `accept` that closed 23,000 rooms took 34 s.
5. **Timing shows that another room is busy,** as rule 4 allows. An outsider had 143 slow replies in a
   second while a room talked, and 36 while it was quiet.
6. **A token with a space in it is taken at the start, but can never sign in,** in `DELEGATIONS` or in
   `MEDIATOR`. Its `hello` gets `bad-syntax` or `bad-token`.

### What else I tried, and found right
- 532 random negotiations, with 76,000 requests, against a model written from README.md and NOTES.md that
  tries every group. They had three to six delegations, no margins, rounds or none, and `kill -9` at random.
  Every reply and item of news matched, through 1,427 agreements and 336 leftover rooms.
- Odd lines: messages that look like news or HTTP, other scripts, control characters, bad UTF-8, huge
  numbers, the longest line, a line cut off by a hang-up, and delegations named `shares` and `without`.
- Six connections racing for one allowance, a seventh, 600 strangers holding connections, and two
  minutes of silence.
- A second relay on the same data, data behind a link, both sets of older data, and each of the store's
  files cut short or missing. It either kept the revisions spent or refused to start.
- 128,000 messages of 1,000 bytes in a room of 64. That took under 300 MB, 6 s to restart and 2 s to replay.

All of this was over plain TCP.

## 2027-01-08, a second look, at e35895d
One bug, which is another way to break rule 5 when the disk is full. I found none on a healthy disk.

### Bug: on a completely full disk, the time that `error down` takes gives free answers
The bug above needs a narrow range of free space, and goes by the reply. This one works with no space at
all, where every reply is the same, so making the replies alike wouldn't end it.

**Input.** Start with `--quorum 2`, TLS and 50 delegations.
1. 48 of them send `submit catch 1000 season 1-366 share 10`.
2. b sends `submit catch 1000 season 60-S share 10`, where S is a secret from 60 to 180.
3. a sends `submit catch 1000 season 1 share 0`, which puts it in a room with everyone but b.
4. The disk fills. I stood in for that with `prlimit --pid PID --fsize=0:`.
5. a sends `submit catch 1000 season 1 share 0; catch 1000 season N share 0` and times the reply, signing
   in again after each. It takes the median of 15 tries each for N, 60 and 181, sees which of those two N
   is closer to, and so halves the range.

**Right answer.** a learns nothing of b's limits from requests that it doesn't pay for. SPEC.md says that
nobody can cheaply probe another's limits, and rule 5 allows a five more tests. The timing that rule 4
allows is only about busy rooms, and README.md only warns of a nearly full disk.

**What it did.** Every reply was `error down` and cost nothing, but came about 0.3 ms later if N suited b.
a found S exactly in 10 of 10 tries, each with about 300 requests in half a minute. It still had five
revisions, and b heard nothing.

It needs a large conference. With 20 delegations, a found S exactly in one of five tries, and to within
five days in three more. With two, neither submissions nor amendments found anything. This was over
loopback, so a real network would take more requests. I didn't try a real full disk.

### For the owner to decide
1. **Removing a delegation as NOTES.md says shows its talks to whoever does it.** I gave a a new token, and
   signed in with that to `withdraw`. The relay replayed all of a's news, with b's private message and a
   text that wasn't agreed. That's likely to be the mediator, who by rule 11 is never shown those. Only
   `hello TOKEN N` avoids it, and the reply that gives N is followed by the news.
2. **Under a memory limit, a delegation in very many rooms can't withdraw.** 64 delegations submitted as in
   slow/most_rooms.py, but five times each, which left one in some 8,000 rooms. The relay then used 70 MB,
   but that one's `withdraw` took it to 320 MB. With `STET_MEMORY=256M`, each try ran for 7 s, saved nothing
   and ended in a reset with no reply. With `512M` it worked. README.md doesn't say how much memory to allow.

### What else I tried, and found right
- 962 random negotiations over TLS, with 220,000 requests, against a model that tries every group. They had
  five to ten delegations with names such as `-`, `10` and `news`, margins of 1%, 5% and 50%, and catches up
  to 10^12. Their 7,000 restarts changed the roster and the allowances. Every reply and item of news matched,
  though a reply can come just ahead of the news of another's earlier change.
- 245 of those began on a build from before margins, rounds or closings, and went through each later one.
  Builds from before margins or rounds refused data that had them, and left it usable.
- TLS 1.2 and 1.3: README.md's client, news in the middle of a record or a line, 5,000 requests at once,
  half-closes, a corrupt record, plain text, and killing the TLS helper.
- With 1,024 file descriptors, 600 stalled or silent TLS connections, and 1,300 that quit without reading
  their news. Another delegation always got in.
- Four connections watching an amendment that couldn't be saved. None of 32,000 replies showed its draft.
- A reset during a long change, which didn't get its revision back, and SIGTERM, SIGINT and SIGHUP during
  one, which saved none of it.
- The data removed, moved or replaced while in use, which soon gave `error down`, and 24 odd settings.
