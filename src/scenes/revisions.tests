// What a delegation pays for, and the holds that make it pay when the relay can't save.
import tasks
import server/scenarios { power_loss, set_disk_fault }
import ../main {
  all_news, ask_for, news_from, receive, rejoin, restart, send, sign_in, Start, with_relay,
}

with scenarios

test "a submission belongs to its sender, and survives a power failure" {
  with_relay(() => {
    expect send("a", "submit catch 9 season 1 share 1; catch 7 season 1 share 2")
      == "ok revisions 5"

    power_loss()
    restart()
    expect all_news() == ["", "", "", ""]
    expect send("a", "status") == "ok packages 2 revisions 5 messages 2000"
    expect send("b", "status") == "ok packages 0 revisions 6 messages 2000"
  })
}

test "the same packages are free however they're written, but not reordered or after a withdrawal" {
  with_relay(() => {
    (first, second) = ("catch 100 season 1 share 10", "catch 200 season 2 share 20")
    expect send("a", "submit {first}; {second}") == "ok revisions 5"
    expect send("a", "submit catch 100-100 season 1-1 share 10; {second}") == "ok revisions 5"
    expect send("a", "submit {second}; {first}") == "ok revisions 4"
    expect send("a", "withdraw") == "ok"
    expect send("a", "submit {second}; {first}") == "ok revisions 3"
  })
}

const three_revisions = Start { flags: "--revisions 3" }

test "revisions run out, and neither a retry nor a restart changes how many are left" {
  with_relay(three_revisions, () => {
    for (share, left) in [(1, 2), (1, 2), (2, 1), (3, 0), (3, 0)] {
      expect send("a", "submit catch 9 season 1 share {share}") == "ok revisions {left}"
    }

    power_loss()
    restart(three_revisions)
    expect news_from("a", 1) == []
    expect send("a", "submit catch 9 season 1 share 4").starts_with("error no-revisions:")
  })
}

test "the mediator can raise or lower the allowance, and what was used still counts" {
  with_relay(three_revisions, () => {
    for share in 1..=3 { _ = send("a", "submit catch 9 season 1 share {share}") }
    (allowance, left) = each((5, 2), (1, 0))
    restart(Start { flags: "--revisions {allowance}" })
    expect news_from("a", 1) == []
    expect send("a", "status") == "ok packages 1 revisions {left} messages 2000"
  })
}

test "connections that submit at once share one allowance" {
  with_relay(three_revisions, () => {
    for line in 0..5 { sign_in("a", "line {line}") }
    replies = simulate(only: [], () => {
      tasks.map_index(5, line => send("line {line}", "submit catch 9 season 1 share {line}"))
    })

    expect replies.filter(reply => reply.starts_with("ok")).sorted()
      == ["ok revisions 0", "ok revisions 1", "ok revisions 2"]
  })
}

// ## Holds

const down = "error down: that may or may not have been saved"

fn amendment_for_b(share: Int) -> Text {
  "amend 1 draft 1 catch 100 season 1 shares a={100 - share} b={share}"
}

// Gets a and b into a room. Its text gives b just 30, which a would let rise to 70.
fn open_a_room_for_amendments() {
  for (name, share) in [("b", 30), ("a", 70)] { _ = ask_for(name, share) }
  _ = send("a", "submit catch 100 season 1 share 30")
  _ = send("b", "submit catch 100 season 1-2 share 30")
  for name in ["a", "b"] { expect news_from(name, 1).size == 1 and receive(name) == "" }
}

test "a full disk doesn't show for free whether an amendment would have passed" {
  with_relay(() => {
    for name in ["a", "b"] { _ = send(name, "submit catch 1000000 season 30 share 40") }
    _ = receive("a")

    set_disk_fault(:full)
    share = each(39, 40)
    amendment = "amend 1 draft 1 catch 1000000 season 30 shares a={1_000_000 - share} b={share}"
    expect send("a", amendment) == "error down: that may or may not have been saved"
    expect receive("b") == ""
  })
}

test "a request that fails after its hold costs a revision, and does nothing else" {
  with_relay(() => {
    open_a_room_for_amendments()
    shown = send("a", "show 1")
    request = each(
      "submit catch 100 season 2 share 70",
      "submit catch 100 season 2 share 71",
      amendment_for_b(31),
      amendment_for_b(29),
    )

    set_disk_fault(:error_after(1))
    expect send("a", request) == down
    set_disk_fault(:ok)
    power_loss()
    restart()

    expect send("a", "status") == "ok packages 1 revisions 3 messages 2000"
    expect send("a", "submit catch 100 season 1 share 30") == "ok revisions 3"
    expect send("a", "show 1") == shown
    for name in ["a", "b"] { expect news_from(name, 2) == [] }
    expect send("a", request).lines()[0].ends_with(" revisions 2")
  })
}

test "free refusals and the same packages again stay free on a full disk" {
  with_relay(() => {
    open_a_room_for_amendments()
    set_disk_fault(:full, optional: true)
    expect send("a", amendment_for_b(71)).starts_with("error own-limits:")
    expect send("a", amendment_for_b(30)).starts_with("error unchanged:")
    expect send("a", "submit catch 100 season 1 share 30") == "ok revisions 4"
  })
}

test "six amendments at once get one answer for the last revision" {
  with_relay(Start { flags: "--revisions 2" }, () => {
    for (name, share) in [("b", 30), ("a", 0)] { _ = ask_for(name, share) }
    for line in 1..6 { _ = rejoin("a", "a {line}") }
    replies = simulate(only: [], () => {
      tasks.map(["a", "a 1", "a 2", "a 3", "a 4", "a 5"], line => send(line, amendment_for_b(29)))
    })

    expect replies.count(reply => reply == "declined revisions 0") == 1
    expect replies.count(reply => reply.starts_with("error no-revisions:")) == 5
    expect ask_for("a", 0) == "ok revisions 0"
  })
}

test "a delegation's other connections never see its hold" {
  with_relay(Start { flags: "--revisions 1" }, () => {
    for line in 0..3 { sign_in("a", "line {line}") }
    (one, other, status) = simulate(only: [], () => {
      tasks.all(
        () => ask_for("line 0", 30),
        () => ask_for("line 1", 30),
        () => send("line 2", "status"),
      )
    })

    expect one == "ok revisions 0" and other == "ok revisions 0"
    expect status == "ok packages 0 revisions 1 messages 2000"
      or status == "ok packages 1 revisions 0 messages 2000"
  })
}

test "when two members amend at once, the later one is refused for free" {
  with_relay(() => {
    open_a_room_for_amendments()
    names = ["a", "b"]
    heard = simulate(only: [], () => tasks.map(names, name => send(name, amendment_for_b(50))))

    winner = heard.find_where(text => text.contains("ok revisions 3")) else panic("neither passed")
    expect heard[1 - winner].contains("error stale-draft:")
    for at, name in names {
      _ = receive(name)
      left = if at == winner { 3 } else { 4 }
      expect send(name, "status") == "ok packages 1 revisions {left} messages 2000"
    }
  })
}
