// Removing a delegation with --remove.
import server/scenarios { checkpoint }
import ../main {
  accept_all, ask_for, expect_refusal, hold_first_round, in_rounds, letters, mediator_setting,
  news_from, open_rooms_of_two_and_three, receive, restart, send, Start, with_relay,
}

with scenarios

fn talk_in_private() {
  open_rooms_of_two_and_three()
  _ = receive("b")
  expect send("b", "say 1 Between us") == "ok\nnews 3 room 1 said b Between us"
}

test "removing a delegation withdraws it once, and shows nobody its talks" {
  with_relay(() => {
    talk_in_private()
    since = checkpoint()
    redrafted = "redrafted draft 2 catch 100 season 1 shares b=45 c=55"
    for _ in 0..2 {
      restart(Start { names: ["b", "c"], flags: "--remove a" })
      expect news_from("b", 4) == [
        "news 4 room 1 left a",
        "news 5 room 1 closed",
        "news 6 room 2 left a",
        "news 7 room 2 {redrafted}",
      ]
      expect news_from("c", 2) == ["news 2 room 1 left a", "news 3 room 1 {redrafted}"]
    }

    for text in ["Between us", "draft", "a=30"] {
      expect not since.was_logged(text) and not since.output().contains(text)
    }

    restart()
    expect send("a", "status") == "ok packages 0 revisions 5 messages 2000"
  })
}

test "a start that's refused for its settings removes nobody" {
  with_relay(() => {
    talk_in_private()
    without_a = Start { names: ["b", "c"], flags: "--remove a", variables: [mediator_setting] }
    (how, complaint) = each(
      (Start { ..without_a, names: ["a", "b", "c"] }, "still lists"),
      (Start { ..without_a, names: ["a", "b", "c"], flags: "--remove Zed" }, "--remove"),
      (Start { ..without_a, flags: "--remove d" }, `"a" has to withdraw`),
      (Start { ..without_a, names: ["b", "d"] }, `"c" has to withdraw`),
      (Start { ..without_a, margin: 5 }, "began with --margin 0"),
      (Start { ..without_a, flags: "--rounds --remove a" }, "began without --rounds"),
    )
    expect_refusal(how, complaint)

    restart()
    expect send("a", "status") == "ok packages 1 revisions 5 messages 2000"
    expect news_from("b", 4) == []
  })
}

test "a removal that would leave too few names for a quorum removes nobody" {
  pair = Start { names: ["a", "b"] }
  with_relay(pair, () => {
    _ = ask_for("a", 50)
    expect_refusal(Start { names: ["b"], flags: "--remove a" }, "too few names")
    restart(pair)
    expect send("a", "status") == "ok packages 1 revisions 5 messages 2000"
  })
}

test "only the last --remove counts, and it can name a delegation that begins with a dash" {
  with_x = Start { names: ["a", "b", "c", "-x"] }
  with_relay(with_x, () => {
    _ = ask_for("-x", 50)
    without_x = Start { names: ["a", "b", "c"], flags: "--remove=-x --remove d" }
    expect_refusal(without_x, `"-x" has to withdraw`)
    restart(Start { ..without_x, flags: "--remove d --remove=-x" })
    restart(with_x)
    expect send("-x", "status") == "ok packages 0 revisions 5 messages 2000"
  })
}

test "a treaty stands when one of its parties is removed" {
  with_relay(in_rounds, () => {
    hold_first_round()
    accept_all([("a", 1), ("b", 1)])
    restart(Start { ..in_rounds, names: ["b", "c"], flags: "--rounds --remove a" })
    expect news_from("b", 6) == []
    expect send("mediator", "roll") == "ok round 1 b=standing c=none"
    expect send("mediator", "treaties") == "ok lines 1\ncatch 100 season 1 shares a=50 b=50"
  })
}

// A step is a sender, a kind of request and a number for it.
type Small = Int where 0 <= it <= 3
type Steps = List<(Small, Small, Small)> where it.size <= 6

// Holds some talks on fresh data, and returns each delegation's news once the leaver has gone.
fn news_after_departure(leaver: Text, steps: Steps, is_removed: Bool) -> List<List<Text>> {
  data = "--data {is_removed}"
  restart(Start { flags: data })

  // With a catch of 0, no text is left to chance.
  for name in letters[..3] { _ = send(name, "submit catch 0 season 0 share 0") }
  for (sender, kind, number) in steps {
    requests = [
      "submit catch 0 season {number / 2} share 0",
      "accept {number} draft 1",
      "aside {number} without c",
      "say {number} Between us",
    ]
    _ = send(letters[sender], requests[kind])
  }

  if is_removed {
    since = checkpoint()
    restart(Start {
      names: letters.filter(name => name != leaver),
      flags: "{data} --remove {leaver}",
    })

    expect since.output().lines() == ["listening on 127.0.0.1:8090"]
    for text in ["Between us", "draft", "room"] { expect not since.was_logged(text) }
  } else {
    _ = send(leaver, "withdraw")
  }

  restart(Start { flags: data })
  letters.map(name => news_from(name, 1))
}

test "after any talks, a removal looks just like a withdrawal" (leaver: Small, steps: Steps) {
  with_relay(() => {
    expect news_after_departure(letters[leaver], steps, is_removed: true)
      == news_after_departure(letters[leaver], steps, is_removed: false)
  })
}
