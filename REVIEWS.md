# Reviews

## 2027-01-08, at 7cfbdcf
One bug, which needs a nearly full disk. I found none in closing leftover rooms.

### Bug: on a nearly full disk, a delegation can test another's limits for free
**Input.** Start with `--quorum 2` and the delegations a and b. b sends `submit catch 100 season 1 share 30`,
and a sends the same with `share 0`, which opens their room 1. Leave the store room for just 100 more
bytes. I stood in for the disk with `prlimit --pid PID --fsize=N:`, where N is 100 more than the size of
data/state.1 without its trailing zeros. a then sends `amend 1 draft 1 catch 100 season 1 shares a=55 b=45`,
then `a=56 b=44` and so on, signing in again 2 s after each.

**Right answer.** a pays for each answer, or else can't tell an amendment that suits b from one that
doesn't. SPEC.md says that nobody can cheaply probe another's limits, and rule 5 in NOTES.md allows no
more tests than the allowance, of which a had five left.

**What it did.** All 16 amendments that suited b, up to `a=70 b=30`, got `error down` and cost nothing.
`a=71 b=29` got `declined revisions 4`. So a had 17 answers and b's exact minimum for one revision, and b
heard nothing.

Submissions do it too. With room for 150 bytes, 11 in a row that overlapped b's got `error down` for free,
and the first that didn't got `ok revisions 5`. The range of free space that allows this grows with the
conference. Among 51 delegations, a submission that matched nobody saved 100 bytes, and one that matched
saved 45 KB. I didn't try a real full disk.

### For the owner to decide
I saw each of these. None breaks a rule as NOTES.md words it, but each could hurt a delegation.
1. **The ticket's own story can still end in four treaties.** With `--quorum 3`, six delegations in turn
   ask for 10 of 100. If their rooms agree from the smallest up, a is a party to all four. This is the
   open question in NOTES.md. Two more ways to a second treaty follow from it:
   - a and b accept in a room with c, step aside, and agree. c's `accept` alone then makes a second
     treaty, with nothing more from a or b.
   - a and b agree in their own room, and c then leaves the room of three. That room is now just a and
     b, stays open, and can agree.
2. **Catches and seasons have no margin, so their ends can be found exactly.** With the default settings,
   six submissions found a partner's longest season, known only to be from 60 to 180 days, exactly in 16
   of 20 tries, and to within a day in the rest. README.md only spelled this out for shares.
3. **One revision can show everyone's minimum to within the margin,** as README.md warns. A delegation
   that would take any deal got 71 rooms from 20 others' first submissions. Each one's lowest share in
   those texts was 0.1% to 4.8% above its minimum.
4. **One free request can hold up every other change.** With 64 delegations and the default allowance, on
   a busy machine, a `withdraw` from 6,000 rooms took 16 s, and the next seven took about 7 s each. With
   `--revisions 14`, a last `accept` that closed 23,000 rooms took 34 s.
5. **Timing shows that another room is busy,** as rule 4 allows. An outsider had 143 slow replies in a
   second while a room talked, and 36 while it was quiet.
6. **A token with a space in it is taken at the start, but can never sign in,** in `DELEGATIONS` or in
   `MEDIATOR`. Its `hello` gets `bad-syntax` or `bad-token`.

### What else I tried, and found right
- 532 random negotiations, with 76,000 requests, against a model written from README.md and NOTES.md that
  tries every group. They had three to six delegations, no margins, rounds or none, and `kill -9` at random.
  Every reply and item of news matched, through 1,427 agreements and 336 leftover rooms.
- Odd lines: messages that look like news or HTTP, other scripts, control characters, bad UTF-8, huge
  numbers, the longest line, a line cut off by a hang-up, and delegations named `shares` and `without`.
- Six connections racing for one allowance, a seventh, 600 strangers holding connections, and two
  minutes of silence.
- A second relay on the same data, data behind a link, both sets of older data, and each of the store's
  files cut short or missing. It either kept the revisions spent or refused to start.
- 128,000 messages of 1,000 bytes in a room of 64. That took under 300 MB, 6 s to restart and 2 s to replay.

All of this was over plain TCP.
