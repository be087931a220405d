import clock
import ../helpers { give_margin, guarded }
import ./packages { Package }

// This makes edits that no method of Vault does, to see that its rule would catch them.
test "a free submission and a refund are caught" {
  var before = Vault.new()
  before.draw_margins(["a"], 0)
  _ = before.submit("a", [Package((1, 1), (1, 1), 1)], Policy {
    quorum: 2,
    revisions: 9,
    messages: 9,
  })

  expect before.are_submissions_paid_for(Vault.new())

  var after = copy before
  if each(true, false) {
    after.filings.put("a", Filing { packages: [Package((2, 2), (1, 1), 1)] })
  } else {
    after.revisions.remove(("a", 1))
  }

  expect not after.are_submissions_paid_for(before)
}

test "a delegation keeps its margin when others join, and a new or lost one is caught" {
  var before = Vault.new()
  before.draw_margins(["a", "b"], 50)

  var after = copy before
  after.draw_margins(["b", "c"], 50)
  expect after.margins.size() == 3 and after.are_margins_kept(before)

  if each(true, false) { after.margins.put("a", Margin.draw(0)) } else { after.margins.remove("a") }
  expect not after.are_margins_kept(before)
}

const highest_catch = 3
const longest_season = 1

fn random_range(limit: Int) -> (Int, Int) {
  (one, other) = (Random.below(limit + 1), Random.below(limit + 1))
  (min(one, other), max(one, other))
}

fn random_packages() -> Packages {
  List.filled_by(1 + Random.below(packages.max_packages), _ => {
    catches = random_range(highest_catch)
    Package(catches, random_range(longest_season), Random.below(catches.1 + 1))
  })
}

// Returns every text for these parties that `random_packages` could allow.
fn all_texts(parties: [Name]) -> List<Terms> {
  var splits: List<List<Share>> = [[]], texts = List<Terms>()
  for holder in parties {
    splits = splits.flat_map(shares => {
      List.filled_by(highest_catch + 1, tonnes => shares + [Share { holder, tonnes }])
    })
  }

  for shares in splits {
    total_catch = shares.sum(share => share.tonnes)
    for season in 0..=longest_season { texts.push(Terms(total_catch, season, shares)) }
  }

  texts
}

test "a first text may be any that suits its parties, so it rules out no other" (seed: u64)
    with Random = clock.FakeRandom { seed } {
  parties: List<Name> = if Random.below(2) == 0 { ["a", "b"] } else { ["a", "b", "c"] }
  rules = Policy { quorum: parties.size, revisions: 1, messages: 0 }
  var vault = Vault.new()
  vault.draw_margins(parties, 0)
  for name in parties { _ = vault.submit(name, random_packages(), rules) }

  sender = parties[Random.below(parties.size)]
  var unseen = all_texts(parties).filter(text => vault.suits_all(text))
  for _ in 0..20_000 {
    if unseen.is_empty() { break }
    drawn = vault.proposals_with(:sender(sender), rules.quorum)
    unseen.retain(text => not drawn.has(text))
  }

  expect unseen.map(text => text.words()) == []
}

// The second vault is never told a real minimum, so its texts can't give one away.
test "the search finds the same as if the guarded shares had been submitted, with no margins" (
  seed: u64,
) with Random = clock.FakeRandom { seed } {
  rules = Policy { quorum: 2 + Random.below(2), revisions: 1, messages: 0 }
  scale = [10, 1_000_000, terms.max_tonnes][Random.below(3)]
  var real = Vault.new(), blind = Vault.new()
  for name in ["a", "b", "c", "d", "e", "f"] {
    millionths = 1 + Random.below(500_000)
    give_margin(edit real, name, millionths)
    give_margin(edit blind, name, 0)

    var submitted = List<Package>(), raised = List<Package>()
    for _ in 0..=Random.below(packages.max_packages) {
      (catches, seasons) = (random_range(scale), random_range(longest_season))
      min_share = Random.below(catches.1 / (1 + Random.below(4)) + 1)
      submitted.push(Package(catches, seasons, min_share))
      share = guarded(min_share, millionths)
      if share <= catches.1 { raised.push(Package(catches, seasons, share)) }
    }

    found = with Random = clock.FakeRandom { seed } { real.submit(name, submitted, rules) }
    expected = with Random = clock.FakeRandom { seed } {
      if raised.is_empty() { some(List<Terms>()) } else { blind.submit(name, raised, rules) }
    }

    expect found == expected
  }
}
