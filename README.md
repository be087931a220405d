# Room When Terms Overlap
A mediator's relay for a fisheries treaty. Each delegation dials in over TCP and privately submits
a few packages that it could accept. When a quorum could all accept the same deal, the relay invites
them into a private room with a proposed text, and carries their talks until they agree or leave.

## Running it
Build it with `stet build`, which writes tmp/main. Then give each delegation a token, and start it:

    openssl req -x509 -newkey rsa:2048 -nodes -subj /CN=localhost -keyout tmp/key.pem -out tmp/cert.pem
    export DELEGATIONS="faroes:$(openssl rand -hex 16),iceland:$(openssl rand -hex 16)"
    echo "$DELEGATIONS"
    TLS_CERT=tmp/cert.pem TLS_KEY=tmp/key.pem tmp/main --listen 127.0.0.1:7400 --quorum 2

| Setting | Meaning |
|-|-|
| `DELEGATIONS` | Up to 64 of `name:token`. A name is 1 to 32 of `a-z`, `0-9` and `-` |
| `TLS_CERT`, `TLS_KEY` | The relay's certificate and key. For plain TCP, set `NO_TLS=1` in their place |
| `--quorum N` | How many delegations it takes to open a room. It can't change once talks have begun |
| `--revisions N` | How often each delegation may submit or amend, in all (6) |
| `--messages N` | How many messages each delegation may send, in all (2,000) |
| `--data DIR` | Where everything is saved (`data`). It holds the limits unencrypted, so guard it |

A delegation connects with any TLS client:

    openssl s_client -quiet -verify_return_error -CAfile tmp/cert.pem -connect localhost:7400

Here the Faroes have already sent `submit catch 600-1000 season 30-80 share 300`, and go on to accept
draft 2. Iceland's lines are marked `>`. The first draft's numbers are random.

    > hello TOKEN
    ok iceland news 0
    > submit catch 900-1200 season 60-90 share 500; catch 2000 season 30 share 900
    ok revisions 5
    news 1 room 1 invited draft 1 catch 962 season 71 shares faroes=388 iceland=574
    > say 1 We would like a longer season.
    ok
    news 2 room 1 said iceland We would like a longer season.
    > amend 1 draft 1 catch 1000 season 90 shares faroes=400 iceland=600
    declined revisions 4
    > amend 1 draft 1 catch 1000 season 80 shares faroes=400 iceland=600
    ok revisions 3
    news 3 room 1 amended iceland draft 2 catch 1000 season 80 shares faroes=400 iceland=600
    > accept 1 draft 2
    ok
    news 4 room 1 accepted iceland draft 2
    news 5 room 1 accepted faroes draft 2
    news 6 room 1 agreed draft 2 catch 1000 season 80 shares faroes=400 iceland=600

## The protocol
A request is one line of up to 4,096 bytes. Its reply begins with `ok`, `declined` or `error CODE:`.
Catches and shares are whole tonnes, up to 10^12, and seasons are days, up to 366. Ranges include
both ends.

| Request | What it does |
|-|-|
| `hello TOKEN [N]` | Signs in, and says how much news there is. All news after number N follows, or all of it |
| `submit PACKAGE; …` | Replaces your packages with one to four of `catch LOW-HIGH season LOW-HIGH share MIN`. **Costs a revision** |
| `withdraw` | Removes your packages, and takes you out of your open rooms |
| `status` | Counts your packages, and the revisions and messages that you have left |
| `show ROOM` | Replies `ok lines N`, and then the text as articles, with who has accepted it |
| `say ROOM MESSAGE` | Sends up to 1,000 bytes to the room |
| `amend ROOM draft N catch C season S shares NAME=TONNES …` | Replaces draft N if that suits everyone, and is otherwise `declined`, with no reason given. **Costs a revision either way** |
| `accept ROOM draft N` | Accepts that draft. It's agreed once every member has |
| `leave ROOM` | Leaves. If a quorum remains, they get a new draft with your share split evenly. If not, the room closes |
| `quit` | Hangs up |

News can arrive between any two replies, as `news NUMBER room ROOM` and then one of these, where
TEXT is `draft N catch C season S shares …`. Each delegation has its own numbers for news and rooms.

    invited TEXT    said NAME MESSAGE    amended NAME TEXT    accepted NAME draft N
    agreed TEXT     left NAME            redrafted TEXT       closed

After `error down` or no reply, a request may or may not have been saved. Sign in again, and look
at `status` and your news.

## What a delegation can learn
A text shows that its parties could accept it, and `declined` shows that one of them couldn't. So
each revision narrows down the others' limits a little, and allies can pool what they learn. Keep
`--revisions` low. To give away no more than that, a room's first text is drawn at random from the
deals that fit, and isn't a midpoint or an even split. The relay doesn't disguise how long it takes
to reply, which depends on its load.

## How sure it is
**Proved**
- A text's shares add up exactly to its catch, and no party has two.
- Each text that's drawn up for an invitation is for at least a quorum, and lies within a package of
  each of its parties.
- The test of an amendment passes exactly if it lies within a package of each party.
- A leaver's departure keeps the catch and the season, and lowers nobody's share.
- A delegation's packages are only replaced, and an amendment is only tested, at the cost of one
  revision from within the allowance. No command gives a revision back.
- A room is agreed only if every party has accepted. An acceptance only counts for the draft that it
  names, and a new draft starts with none. No command changes an agreed or closed room.

**Enforced by the compiler:** code outside src/limits/ can't read a package's numbers.

**Checked on every change, before anything is saved or sent:** each open room's text lies within a
current package of each party, and news goes only to a room's members.

**Only tested**
- That the search misses nobody who could be in a quorum, by comparing it with trying every group.
- That a delegation hears exactly the same whatever happens in rooms to which it wasn't invited.
- That no limit appears in a reply or the log, and that texts are drawn from all the deals that fit.
- Reading and writing the lines, that each command is run for its sender with the mediator's
  settings, sign-in, TLS, races, and recovery from crashes and a failing disk.
- The largest conference, of 64 delegations, in which the slowest request took about 0.3 s.
