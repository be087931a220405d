import ./helpers { Relay }
import ./policy { Policy }
import ./terms { Name }

const names: Roster = ["a", "b", "c", "d"]

fn relay_with_rounds() -> Relay {
  Relay {
    policy: Policy { quorum: 2, revisions: 6, messages: 9 },
    roster: names,
    state: State { rounds: Rounds() },
  }
}

fn Relay.ask_for(edit self, name: Name, share: Int) -> Text {
  @send(name, "submit catch 100 season 1 share {share}")
}

test "a submission is paid for and makes its sender new, but invites nobody" {
  var relay = relay_with_rounds()
  for name in ["a", "b", "d", "a"] { expect relay.ask_for(name, 50) == "ok revisions 5" }
  expect relay.send("d", "withdraw") == "ok"
  expect relay.preside("roll") == "ok round 0 a=new b=new c=none d=none"
  for name in names { expect relay.news(name) == [] }
}

test "the roll doesn't show that a margin has put a package out of reach" {
  var relay = Relay { ..relay_with_rounds(), margin: 5 }
  _ = relay.ask_for("a", each(1, 100))
  expect relay.preside("roll") == "ok round 0 a=new b=none c=none d=none"
}
