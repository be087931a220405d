import sim
import ./packages { Package }

fn bid(name: Name, total_catch: (Tonnes, Tonnes), season: (Days, Days), share: Tonnes) -> Bid {
  Bid { name, package: Package(total_catch, season, share) }
}

fn names_of(groups: [List<Bid>]) -> List<Text> {
  groups.map(group => group.map(bid => bid.name).join(" "))
}

test "overlapping ranges aren't enough if the shares don't fit" {
  bids = [
    bid("c", (0, 100), (1, 1), 30),
    bid("b", (0, 100), (1, 1), 30),
    bid("a", (0, 100), (1, 1), 41),
  ]
  expect groups_with(:sender("a"), bids, 3) == []
  expect names_of(groups_with(:sender("a"), bids, 2)) == ["a b", "a c"]
}

test "a delegation counts once, however many of its packages fit" {
  bids = [bid("a", (9, 9), (1, 1), 1), bid("a", (9, 9), (1, 1), 2), bid("b", (9, 9), (1, 1), 1)]
  expect groups_with(:sender(each("a", "b")), bids, 3) == []
}

test "a newcomer that could join either of two blocs finds both" {
  bids = [
    bid("a", (10, 10), (1, 1), 1),
    bid("b", (10, 10), (1, 1), 1),
    bid("n", (10, 20), (1, 2), 1),
    bid("x", (20, 20), (2, 2), 1),
    bid("y", (20, 20), (2, 2), 1),
    bid("z", (20, 20), (2, 2), 1),
  ]
  expect names_of(groups_with(:sender("n"), bids, 3)) == ["n x y z", "a b n"]
}

const names: List<Name> = ["a", "b", "c", "d", "e"]

fn random_bids() -> List<Bid> {
  var bids = List<Bid>()
  for name in names {
    for _ in 0..=Sim.below(2) {
      (min_catch, min_season) = (Sim.below(7), Sim.below(3))
      max_catch = min_catch + Sim.below(6)
      season = (min_season, min_season + Sim.below(3))
      bids.push(bid(name, (min_catch, max_catch), season, Sim.below(min(max_catch, 4) + 1)))
    }
  }

  bids
}

// A slow model, which tries every catch and season that `random_bids` could allow.
fn could_agree(group: [Name], bids: [Bid]) -> Bool {
  for total_catch in 0..12 {
    for season in 0..5 {
      needs = group.filter_map(
        name => bids
          .filter(
            bid => bid.name == name
              and bid.package.min_catch <= total_catch <= bid.package.max_catch
              and bid.package.min_season <= season <= bid.package.max_season
          )
          .map(bid => bid.package.min_share)
          .min()
      )
      if needs.size == group.size and needs.sum() <= total_catch { return true }
    }
  }

  false
}

fn subsets_with_a() -> List<List<Name>> {
  var subsets: List<List<Name>> = [["a"]]
  for name in names[1..] { subsets += subsets.map(subset => subset + [name]) }
  subsets
}

test "the search agrees with trying every group and every deal" (_seed: Int) {
  (bids, quorum) = (random_bids(), 2 + Sim.below(3))
  possible = subsets_with_a().filter(group => group.size >= quorum and could_agree(group, bids))
  groups = groups_with(:sender("a"), bids, quorum)
  for group in groups { expect bids_are_met(group, bids) }

  found = groups.map(group => group.map(bid => bid.name))
  expect found.all(group => possible.has(group))
  for name in names {
    expect found.filter(group => group.has(name)).map(group => group.size).max()
      == possible.filter(group => group.has(name)).map(group => group.size).max()
  }
}

fn bids_are_met(group: [Bid], bids: [Bid]) -> Bool {
  group.all(bid => bids.has(bid)) and could_agree(group.map(bid => bid.name), group)
}

fn is_in_a_quorum_with_a(bid: Bid, bids: [Bid], quorum: Size) -> Bool {
  with_this_package = bids.filter(other => other.name != bid.name) + [bid]
  subsets_with_a().any(group => {
    group.size >= quorum and group.has(bid.name) and could_agree(group, with_this_package)
  })
}

test "a package that's in no deal with the newcomer makes no difference to the search" (
  _seed: Int,
) {
  (bids, quorum) = (random_bids(), 2 + Sim.below(3))
  relevant = bids.filter(bid => is_in_a_quorum_with_a(bid, bids, quorum))
  expect groups_with(:sender("a"), bids, quorum) == groups_with(:sender("a"), relevant, quorum)
}

// ## Rounds

test "in a round, a newcomer needs no other, and the rest need one" {
  bids = [
    bid("a", (100, 100), (1, 1), 10),
    bid("b", (100, 100), (1, 1), 10),
    bid("c", (100, 100), (1, 1), 20),
    bid("m", (100, 100), (1, 1), 75),
    bid("n", (100, 100), (1, 1), 80),
  ]
  expect names_of(groups_with(:round(["m", "n"]), bids, 2)) == ["a b m", "a b n", "c m"]
  expect groups_with(:round([]), bids, 2) == []
}

// A slow model. Returns every quorum with a newcomer that could agree, from the best to the worst.
fn ranked_quorums(newcomers: [Name], bids: [Bid], quorum: Size) -> List<List<Name>> {
  var ranked = List<(Int, Int, Int, Int, List<Name>)>()
  for total_catch in 0..12 {
    for season in 0..5 {
      var choices: List<List<Bid>> = [[]]
      for name in names {
        own = bids.filter(bid => {
          bid.name == name and bid.package.allows(total_catch, season, total_catch)
        })

        choices += choices.flat_map(choice => own.map(bid => choice + [bid]))
      }

      for choice in choices {
        (group, shares) = (choice.map(bid => bid.name), choice.sum(bid => bid.package.min_share))
        if group.size >= quorum
            and shares <= total_catch
            and group.any(name => newcomers.has(name)) {
          ranked.push((-group.size, -total_catch, season, shares, group))
        }
      }
    }
  }

  ranked.sorted().map(rank => rank.4)
}

// Returns the groups that are taken if each of these delegations has a turn.
fn groups_taken(ranked: [List<Name>], turns: [Name]) -> List<Text> {
  best =
    turns.filter_map(name => some((name, copy try ranked.first_where(group => group.has(name)))))
  var taken = List<List<Name>>()
  for (name, group) in best.sorted_by(((name, group)) => (-group.size, name[..])) {
    if not taken.any(earlier => earlier.has(name)) { taken.push(group) }
  }

  taken.map(group => group.join(" "))
}

test "the search takes exactly the best groups, in turn, whatever order the bids come in" (
  _seed: Int,
) {
  (bids, quorum) = (random_bids(), 2 + Sim.below(3))
  var shuffled = List<Bid>()
  for each in bids { shuffled.insert(Sim.below(shuffled.size + 1), each) }

  newcomers = names.filter(_ => Sim.below(2) == 0)
  expect names_of(groups_with(:round(newcomers), shuffled, quorum))
    == groups_taken(ranked_quorums(newcomers, bids, quorum), names)

  sender = sim.one_of(names)
  expect names_of(groups_with(:sender(sender), shuffled, quorum))
    == groups_taken(ranked_quorums([sender], bids, quorum), names.filter(name => name != sender))
}
