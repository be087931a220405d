// Talks that the mediator chairs in rounds, and their adjournment.
import tasks
import server/scenarios { power_loss, wait }
import ../main {
  accept_all, all_news, ask_for, even_split, hold_first_round, in_rounds, letters, mediator_setting,
  receive, rejoin, restart, roster, send, sign_in, Start, with_relay,
}

with scenarios

test "the roll has each listed delegation once, in name order" {
  names: List<Text> = ["b", "a-1", "aa", "a", "9"]
  variables: List<Text> = ["{roster(names)},b:another-secret-token", mediator_setting]
  with_relay(Start { names, margin: none, flags: "--rounds", variables }, () => {
    expect send("deputy", "hello another-secret-token") == "ok b news 0"
    expect send("mediator", "roll") == "ok round 0 9=none a=none a-1=none aa=none b=none"
  })
}

test "a round leaves the new standing, even after a retry or a restart" {
  with_relay(in_rounds, () => {
    hold_first_round()
    roll = "ok round 1 a=standing b=standing c=none d=none"
    expect send("mediator", "roll") == roll
    expect ask_for("a", 50) == "ok revisions 5"
    expect send("mediator", "roll") == roll
    power_loss()
    restart(in_rounds)
    expect send("mediator", "roll") == roll
  })
}

test "rounds come in order, and only seat a group that has a new member" {
  with_relay(in_rounds, () => {
    hold_first_round()
    expect send("mediator", "call").starts_with("error bad-syntax:")
    for round in [0, 1, 3] {
      expect send("mediator", "call {round}").starts_with("error wrong-round:")
    }

    expect send("b", "leave 1").ends_with("news 4 room 1 closed")
    expect ask_for("c", 90) == "ok revisions 5" and ask_for("d", 50) == "ok revisions 5"
    expect send("d", "withdraw") == "ok"
    roll = "ok round 1 a=standing b=standing c=new d=none"
    expect send("mediator", "roll") == roll
    power_loss()
    restart(in_rounds)
    expect send("mediator", "roll") == roll

    expect send("mediator", "call 2") == "ok round 2 rooms 0"
    for name in ["a", "b"] { expect receive(name) == "news 5 round 2 called" }
    for name in ["c", "d"] { expect receive(name) == "news 2 round 2 called" }

    expect send("b", "submit catch 100 season 1-2 share 50") == "ok revisions 4"
    expect send("mediator", "call 3") == "ok round 3 rooms 1"
    for name in ["a", "b"] {
      expect receive(name) == "news 6 round 3 called\nnews 7 room 2 {even_split}"
    }
  })
}

const with_b = "invited draft 1 catch 100 season 1 shares a=40 b=60"
const with_c = "invited draft 1 catch 100 season 1 shares a=40 c=60"

// What a, b, c and d hear of a round, after `ask_for_two_rooms`.
const news_of_two_rooms: List<Text> = [
  "news 1 round 1 called\nnews 2 room 1 {with_b}\nnews 3 room 2 {with_c}",
  "news 1 round 1 called\nnews 2 room 1 {with_b}",
  "news 1 round 1 called\nnews 2 room 1 {with_c}",
  "news 1 round 1 called",
]

fn ask_for_two_rooms() {
  for (name, share) in [("d", 70), ("c", 60), ("b", 60), ("a", 40)] {
    expect ask_for(name, share) == "ok revisions 5"
  }
}

fn open_two_rooms() {
  ask_for_two_rooms()
  expect send("mediator", "call 1") == "ok round 1 rooms 2"
  expect letters.map(name => receive(name)) == news_of_two_rooms
}

test "an adjournment closes the open rooms for good, and agreements stand" {
  with_relay(in_rounds, () => {
    open_two_rooms()
    for room in [1, 2] {
      expect send("a", "accept {room} draft 1").starts_with("ok\n")
    }

    expect send("mediator", "treaties") == "ok lines 0"
    expect send("c", "accept 1 draft 1").contains(" agreed ")
    treaties = "ok lines 1\ncatch 100 season 1 shares a=40 c=60"
    expect send("mediator", "treaties") == treaties

    for name in letters { _ = receive(name) }
    expect send("mediator", "adjourn") == "ok"
    expect letters.map(name => receive(name)) == [
      "news 8 room 1 closed\nnews 9 adjourned",
      "news 4 room 1 closed\nnews 5 adjourned",
      "news 6 adjourned",
      "news 2 adjourned",
    ]

    power_loss()
    restart(in_rounds)
    expect send("b", "accept 1 draft 1").starts_with("error room-over:")
    for share in [70, 10] { expect ask_for("d", share).starts_with("error talks-over:") }
    expect send("d", "status") == "ok packages 1 revisions 5 messages 2000"
    expect send("mediator", "call 2").starts_with("error talks-over:")
    expect send("mediator", "adjourn") == "ok"
    for name in letters { expect receive(name) == "" }
    expect send("mediator", "treaties") == treaties
  })
}

test "whatever fails, a round is saved whole or not at all" {
  with_relay(in_rounds, () => {
    ask_for_two_rooms()
    reply = simulate(() => send("mediator", "call 1"))
    wait(1m)

    expect rejoin("mediator") == []
    roll = send("mediator", "roll")
    if roll == "ok round 0 a=new b=new c=new d=new" {
      expect all_news() == ["", "", "", ""] and not reply.starts_with("ok")
    } else {
      expect roll == "ok round 1 a=standing b=standing c=standing d=standing"
      expect all_news() == news_of_two_rooms
    }
  })
}

test "whatever fails, an adjournment is saved whole or not at all" {
  with_relay(in_rounds, () => {
    open_two_rooms()
    reply = simulate(() => send("mediator", "adjourn"))
    wait(1m)

    expect rejoin("mediator") == []
    if send("mediator", "call 9").starts_with("error talks-over:") {
      counts = all_news().map(news => (news.count(" closed"), news.count(" adjourned")))
      expect counts == [(2, 1), (1, 1), (1, 1), (0, 1)]
    } else {
      expect all_news() == news_of_two_rooms and not reply.starts_with("ok")
    }
  })
}

test "calls at once hold one round, and a submission that races them is in it or is still new" {
  with_relay(in_rounds, () => {
    sign_in("mediator", "deputy")
    _ = ask_for("a", 50)
    (one, other, _) = simulate(only: [], () => {
      tasks.all(
        () => send("mediator", "call 1"),
        () => send("deputy", "call 1"),
        () => ask_for("b", 50),
      )
    })

    replies = [one, other].sorted()
    expect replies[0].starts_with("error wrong-round:")
    (rooms, stance) = if all_news()[1].contains(even_split) { (1, "standing") } else { (0, "new") }

    expect replies[1] == "ok round 1 rooms {rooms}"
    expect send("mediator", "roll") == "ok round 1 a=standing b={stance} c=none d=none"
  })
}

test "a last acceptance that races an adjournment makes a treaty or is refused" {
  with_relay(in_rounds, () => {
    hold_first_round()
    _ = send("a", "accept 1 draft 1")
    _ = receive("b")
    (reply, _) = simulate(only: [], () => {
      tasks.all(() => send("b", "accept 1 draft 1"), () => send("mediator", "adjourn"))
    })

    is_agreed = reply.starts_with("ok\n")
    expect reply.contains("error room-over:") != is_agreed
    expect receive("a").contains(" closed") != is_agreed
    expect send("mediator", "treaties").lines().size == if is_agreed { 2 } else { 1 }
  })
}

test "a delegation that's listed later joins the roll, and only hears of later rounds" {
  with_relay(in_rounds, () => {
    hold_first_round()
    power_loss()
    restart(Start { ..in_rounds, names: ["a", "b", "e"] })
    expect send("mediator", "roll") == "ok round 1 a=standing b=standing e=none"
    expect send("mediator", "call 2") == "ok round 2 rooms 0"
    expect receive("e") == "news 1 round 2 called"
  })
}

test "a delegation that isn't listed at a round or an adjournment never hears of it" {
  with_relay(in_rounds, () => {
    expect send("mediator", "call 1") == "ok round 1 rooms 0"
    restart(Start { ..in_rounds, names: ["a", "b"] })
    expect send("mediator", "call 2") == "ok round 2 rooms 0"
    expect send("mediator", "adjourn") == "ok"

    restart(in_rounds)
    expect rejoin("c") == ["news 1 round 1 called"]
    expect ask_for("c", 50).starts_with("error talks-over:")
    expect send("mediator", "adjourn") == "ok"
    expect receive("c") == ""
  })
}

test "a text that two rooms have agreed is two treaties" {
  with_relay(in_rounds, () => {
    hold_first_round()
    accept_all([("a", 1), ("b", 1)])
    expect send("a", "submit catch 100 season 1-2 share 50") == "ok revisions 4"
    expect send("mediator", "call 2") == "ok round 2 rooms 1"
    accept_all([("a", 2), ("b", 2)])

    treaty = "catch 100 season 1 shares a=50 b=50"
    expect send("mediator", "treaties") == "ok lines 2\n{treaty}\n{treaty}"
  })
}
