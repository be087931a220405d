// The rooms that an agreement closes.
import tasks
import server/scenarios { power_loss, wait }
import ../main {
  accept_all, all_news, ask_for, in_rounds, letters, news_from, open_rooms_of_two_and_three,
  receive, rejoin, restart, send, with_relay,
}

with scenarios

const room_of_three: List<(Str, Int)> = [("a", 2), ("b", 2), ("c", 1)]
const agreed_by_three = "agreed draft 1 catch 100 season 1 shares a=30 b=30 c=40"

test "an agreement closes a smaller room for free, and only that room's members hear of it" {
  with_relay(() => {
    open_rooms_of_two_and_three()
    accept_all(room_of_three)
    for name in ["a", "b"] {
      expect news_from(name, 5) == [
        "news 5 room 2 accepted c draft 1",
        "news 6 room 2 {agreed_by_three}",
        "news 7 room 1 closed",
      ]
    }

    expect news_from("c", 5) == ["news 5 room 1 {agreed_by_three}"]
    expect send("a", "status") == "ok packages 1 revisions 5 messages 2000"
  })
}

test "a leftover room keeps its text and its acceptances, and stays closed after a restart" {
  with_relay(() => {
    open_rooms_of_two_and_three()
    accept_all([("a", 1)])
    shown = send("a", "show 1")
    expect shown.starts_with("ok lines 6\nDraft 1 (open), accepted by a\n")
    accept_all(room_of_three)
    if each(false, true) {
      power_loss()
      restart()
    }

    for request in ["accept 1 draft 1", "say 1 hello", "leave 1", "aside 1 without a"] {
      expect send("b", request).starts_with("error room-over:")
    }

    expect send("a", "accept 1 draft 1").starts_with("error room-over:")
    expect send("b", "show 1") == shown.replace("(open)", "(closed)")
    for name in ["a", "b"] { expect news_from(name, 8) == ["news 8 room 1 closed"] }
  })
}

test "each party hears its leftover rooms close in the order of its own numbers" {
  with_relay(() => {
    for name in letters { _ = ask_for(name, 25) }
    accept_all([("a", 3), ("b", 3), ("c", 2), ("d", 1)])
    agreed = "agreed draft 1 catch 100 season 1 shares a=25 b=25 c=25 d=25"
    for name in ["a", "b"] {
      expect news_from(name, 8)
        == ["news 8 room 3 {agreed}", "news 9 room 1 closed", "news 10 room 2 closed"]
    }

    expect news_from("c", 7) == ["news 7 room 2 {agreed}", "news 8 room 1 closed"]
    expect news_from("d", 6) == ["news 6 room 1 {agreed}"]
  })
}

test "a room that opens after an agreement outlasts another acceptance of it, and a restart" {
  with_relay(() => {
    open_rooms_of_two_and_three()
    accept_all(room_of_three)
    expect send("c", "withdraw") == "ok"
    expect ask_for("a", 20).starts_with("ok revisions 4\nnews 8 room 3 invited ")
    expect receive("b").starts_with("news 8 room 3 invited ")

    expect send("a", "accept 2 draft 1") == "ok"
    for name in letters { expect receive(name) == "" }
    expect send("b", "say 3 hello") == "ok\nnews 9 room 3 said b hello"
    power_loss()
    restart()
    expect send("b", "say 3 hello") == "ok\nnews 10 room 3 said b hello"
  })
}

test "a new agreement leaves an earlier one standing" {
  with_relay(() => {
    for name in ["a", "b"] { _ = ask_for(name, 30) }
    accept_all([("a", 1), ("b", 1)])
    _ = ask_for("c", 40)
    accept_all(room_of_three)
    expect news_from("a", 9) == ["news 9 room 2 {agreed_by_three}"]
    expect send("a", "show 1").starts_with("ok lines 6\nDraft 1 (agreed)")
  })
}

test "an agreement leaves other delegations' rooms alone" {
  with_relay(() => {
    for name in ["a", "b"] { _ = ask_for(name, 50) }
    for name in ["c", "d"] { _ = send(name, "submit catch 100 season 2 share 50") }
    accept_all([("a", 1), ("b", 1)])
    text = "draft 1 catch 100 season 2 shares c=50 d=50"
    for name in ["c", "d"] {
      expect news_from(name, 1) == ["news 1 room 1 invited {text}"]
    }

    accept_all([("c", 1), ("d", 1)])
    for name in ["c", "d"] { expect news_from(name, 4) == ["news 4 room 1 agreed {text}"] }
  })
}

test "with rounds, an agreement closes a leftover room, and the roll stays as it is" {
  with_relay(in_rounds, () => {
    for name in ["a", "b"] { _ = ask_for(name, 30) }
    expect send("mediator", "call 1") == "ok round 1 rooms 1"
    _ = ask_for("c", 40)
    expect send("mediator", "call 2") == "ok round 2 rooms 1"
    accept_all(room_of_three)
    for name in ["a", "b"] { expect news_from(name, 9) == ["news 9 room 1 closed"] }

    expect send("mediator", "treaties") == "ok lines 1\ncatch 100 season 1 shares a=30 b=30 c=40"
    expect send("mediator", "roll") == "ok round 2 a=standing b=standing c=standing d=none"
    expect send("mediator", "adjourn") == "ok"
    for name in ["a", "b"] { expect receive(name) == "news 10 adjourned" }
  })
}

test "whatever fails, an agreement and its closings are saved whole or not at all" {
  with_relay(() => {
    for name in letters { _ = ask_for(name, 25) }
    accept_all([("a", 3), ("b", 3), ("c", 2)])
    reply = simulate(() => send("d", "accept 1 draft 1"))
    wait(1m)

    counts = all_news().map(news => (news.count(" agreed "), news.count(" closed")))
    _ = rejoin("a")
    standings = [1, 2, 3].map(room => "{send("a", "show {room}").words().list()[5]}")
    if standings[2] == "(agreed)," {
      expect standings[..2] == ["(closed),", "(closed),"]
      expect counts == [(1, 2), (1, 2), (1, 1), (1, 0)]
    } else {
      expect standings == ["(open),", "(open),", "(open),"]
      expect counts == List.filled(4, (0, 0)) and not reply.starts_with("ok")
    }
  })
}

test "when last acceptances race, a smaller room agrees first or not at all" {
  with_relay(() => {
    open_rooms_of_two_and_three()
    accept_all([("a", 1), ("a", 2), ("b", 2)])
    (reply, _) = simulate(only: [], () => {
      tasks.all(() => send("b", "accept 1 draft 1"), () => send("c", "accept 1 draft 1"))
    })

    endings = news_from("a", 6).filter(line => not line.contains(" accepted "))
    if reply.contains("error room-over:") {
      expect endings == ["news 7 room 2 {agreed_by_three}", "news 8 room 1 closed"]
    } else {
      expect reply.starts_with("ok\n") and endings[0].starts_with("news 7 room 1 agreed ")
      expect endings[1..] == ["news 9 room 2 {agreed_by_three}"]
    }
  })
}
