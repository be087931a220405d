// Invitations without rounds, and the talks in a room.
import tasks
import server/scenarios { close, power_loss, set_disk_fault, wait }
import ../main {
  ask_for, invitation, news_from, open_a_room, open_rooms_of_two_and_three, receive, rejoin,
  restart, send, sign_in, Start, with_relay,
}

with scenarios

test "an invitation is pushed to those invited, and to nobody else however long they wait" {
  with_relay(() => {
    open_a_room()
    wait(5m)
    expect send("c", "status").starts_with("ok packages 0")
    expect receive("c") == ""
  })
}

test "delegations that submit at once get one room between them" {
  with_relay(() => {
    names = ["a", "b"]
    _ = simulate(only: [], () => {
      tasks.map(names, name => send(name, "submit catch 2 season 1 share 1"))
    })

    for name in names {
      expect news_from(name, 1) == ["news 1 room 1 invited draft 1 catch 2 season 1 shares a=1 b=1"]
    }
  })
}

test "whatever fails, an invitation is saved for all or none, and never without its revision" {
  with_relay(() => {
    expect send("a", "submit catch 100 season 30 share 60") == "ok revisions 5"
    reply = simulate(() => send("b", "submit catch 100 season 30 share 40"))
    wait(1m)  // A slow flush may still be under way, and mustn't land between the looks below.

    news = [rejoin("a"), rejoin("b")]
    status = send("b", "status")
    if news[0].is_empty() {
      expect news[1].is_empty() and not reply.starts_with("ok")
      expect [5, 6].any(left => status == "ok packages 0 revisions {left} messages 2000")
    } else {
      expect news == [[invitation], [invitation]]
      expect status.starts_with("ok packages 1 revisions 5")
    }
  })
}

test "an invitation waits for a slow disk, and reaches both even if its sender has gone" {
  with_relay(() => {
    expect send("a", "submit catch 100 season 30 share 60") == "ok revisions 5"
    set_disk_fault(:slow(4s))
    expect send("b", "submit catch 100 season 30 share 40") == ""
    close("b")
    sign_in("b", "b again")
    expect receive("a") == ""

    wait(10s)
    for connection in ["a", "b again"] { expect receive(connection) == invitation }
  })
}

// ## Talks

test "members who speak at once all hear the same talks in the same order" {
  with_relay(() => {
    open_a_room()
    names = ["a", "b"]
    heard = simulate(only: [], () => {
      tasks.map(names, name => send(name, "say 1 one\nsay 1 two") + "\n" + receive(name))
    })

    talks = heard.map(text => text.lines().filter(line => line.starts_with("news ")))
    expect talks[0].size == 4 and talks[0] == talks[1]
  })
}

test "an acceptance that races an amendment never counts for the new text" {
  with_relay(() => {
    for name in ["a", "b"] { _ = send(name, "submit catch 1000000 season 1 share 0") }
    _ = simulate(
      only: [],
      () => tasks.all(
        () => send("a", "accept 1 draft 1"),
        () => send(
          "b",
          "amend 1 draft 1 catch 1000000 season 1 shares a=0 b=1000000\naccept 1 draft 2",
        ),
      ),
    )
    expect send("a", "show 1").contains("Draft 2 (open), accepted by b\n")
  })
}

test "the mediator can lower or raise the quota of messages, and those that were sent still count" {
  with_relay(() => {
    for name in ["a", "b"] { _ = ask_for(name, 50) }
    _ = receive("a")
    for message in ["one", "two"] { expect send("a", "say 1 {message}").starts_with("ok\n") }

    restart(Start { flags: "--messages 1" })
    expect send("a", "status") == "ok packages 1 revisions 5 messages 0"
    expect send("a", "say 1 three").starts_with("error no-messages:")
    expect send("b", "status") == "ok packages 1 revisions 5 messages 1"

    restart(Start { flags: "--messages 3" })
    expect send("a", "status") == "ok packages 1 revisions 5 messages 1"
    expect send("a", "say 1 three").starts_with("ok\n")
  })
}

test "a leaver keeps its news, and can show a room that it closed but not one that goes on" {
  with_relay(() => {
    open_rooms_of_two_and_three()
    _ = receive("a")
    for room in [1, 2] { expect send("a", "leave {room}").starts_with("ok\n") }
    expect send("a", "show 1").starts_with("ok lines 6\nDraft 1 (closed), accepted by nobody\n")
    expect send("a", "show 2").starts_with("error no-room:")

    restart()
    expect news_from("a", 3)
      == ["news 3 room 1 left a", "news 4 room 1 closed", "news 5 room 2 left a"]
  })
}

// ## Stepping aside

test "two delegations can agree without one that would take any deal, and it hears nothing of that" {
  with_relay(() => {
    _ = send("c", "submit catch 0-1000000000000 season 0-366 share 0")
    for name in ["a", "b"] { _ = send(name, "submit catch 100 season 1 share 50") }
    expect receive("a") == "news 2 room 2 invited draft 1 catch 100 season 1 shares a=50 b=50 c=0"

    text = "draft 1 catch 100 season 1 shares a=50 b=50"
    expect send("a", "aside 2 without c") == "ok revisions 4\nnews 3 room 3 invited {text}"
    expect receive("b") == "news 2 room 2 invited {text}"
    expect send("a", "accept 3 draft 1").starts_with("ok\n")
    expect send("b", "accept 2 draft 1").ends_with("news 5 room 2 agreed {text}")

    heard = receive("c")
    expect heard.lines().map(line => line.contains(" invited ")) == [true, true]

    power_loss()
    restart()
    expect news_from("c", 1).join("\n") == heard
    expect send("c", "show 2").starts_with("ok lines 7\nDraft 1 (open), accepted by nobody\n")
  })
}

test "members who step aside at once get one room between them, and only one of them pays" {
  with_relay(() => {
    names = ["c", "a", "b"]
    for name in names { _ = send(name, "submit catch 90 season 1 share 30") }
    _ = receive("a")
    heard = simulate(only: [], () => {
      tasks.map([("a", 2), ("b", 1)], ((name, room)) => {
        send(name, "aside {room} without c") + "\n" + receive(name)
      })
    })

    expect heard.all(text => text.count(" invited ") == 1)
    expect heard.count(text => text.contains("ok revisions 4")) == 1
    expect heard.count(text => text.contains("error already-met:")) == 1
  })
}
