// These tests break the rules in `State.rules` on purpose, which the commands never do.
import ./limits/packages { Package }
import ./policy { Policy }
import ./refusal
import ./terms { Share, Terms, Tonnes }

const lenient = Policy { quorum: 2, revisions: 9, messages: 9 }

fn terms_with(share_of_a: Tonnes) -> Terms {
  Terms(10, 1, [
    Share { holder: "a", tonnes: share_of_a },
    Share { holder: "b", tonnes: 10 - share_of_a },
  ])
}

// Returns whether the rules allow this edit, when a and b each want 4 of 10 and have been
// offered 5.
fn is_allowed(make_edit: fn(edit State) fails refusal.Refusal) -> Bool {
  var before = State {}
  before.vault.draw_margins(["a", "b"], 0)
  for name in ["a", "b"] {
    _ = before.vault.submit(name, [Package((10, 10), (1, 1), 4)], lenient)
  }

  before.venue.convene(terms_with(5))

  var after = copy before, tx = saved_state.fake_tx("", Moment.epoch())
  make_edit(edit after)
  saved_state.run_rules(before, after, edit tx)
  tx.broken_rule is none
}

test "a text can't go below a party's minimum share" {
  expect is_allowed(state => state.venue.amend("a", 1, 1, terms_with(6)))
  expect not is_allowed(state => state.venue.amend("a", 1, 1, terms_with(7)))
}

test "a party's packages can't move away from an open room's text" {
  expect is_allowed(state => {
    _ = state.vault.submit("a", [Package((10, 10), (1, 1), 5)], lenient)
  })

  expect not is_allowed(state => {
    _ = state.vault.submit("a", [Package((10, 10), (1, 1), 6)], lenient)
  })

  expect not is_allowed(state => state.vault.withdraw("a"))
}

test "a round or an adjournment can't be taken back" {
  first = Rounds().after_call(1)
  before = State { rounds: each(first.after_call(2), first.adjourned()) }
  var tx = saved_state.fake_tx("", Moment.epoch())
  saved_state.run_rules(before, State { rounds: each(none, some(first)) }, edit tx)
  expect tx.broken_rule is not none
}
