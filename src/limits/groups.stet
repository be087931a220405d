// Finds the groups of delegations that could all accept the same deal.
//
// If a group can accept any deal, it can accept one with the lowest of its maximum catches, which
// leaves the most to share, and the highest of its minimum seasons. So only those catches and
// seasons have to be tried, and at each, the largest group is the one that asks for least.
//
// A tie goes to the highest catch, the shortest season, the lowest shares, and then earlier names.
// That order has to be fixed. If it came from the bids, a package that's in no deal could decide
// who is invited, and on what terms.
part groups_claims

import ../terms { Days, Name, Terms, Tonnes }
import ./drafts { Bid, can_be_met }
import ./packages { lies_within, overlaps, Package }

// The bid at position `at`, in a form that's quick to copy. Bidders are numbered in name order.
data Ask { at: Size, bidder: Size, package: Package }

// Who has paid for a search: the sender of a submission, or all who are new in a round.
internal type Newcomers = sender(Name) | round(List<Name>)

internal fn Newcomers.has(self, name: Name) -> Bool {
  match self {
    :sender(sender) => name == sender
    :round(names) => names.has(name)
  }
}

// Returns groups that include a newcomer, largest first, each with one bid from each member in the
// order of their names.
internal fn groups_with(newcomers: Newcomers, bids: [Bid], quorum: Size) -> List<List<Bid>> {
  claim every group in result {
    group.size >= quorum and every bid in group { bids.has(bid) }
  }

  claim if quorum > 0 {
    every group in result { newcomers.are_in(group) and can_be_met(group) }
  }

  // **Search.** Whoever could be in a quorum with a newcomer in it is in one of the groups, and
  // it's as large as any such quorum.
  claim every deal: Terms {
    if deal.shares.size >= quorum and newcomers.are_party_to(deal) and is_met_by(deal, bids) {
      every share in deal.shares {
        newcomers == :sender(share.holder) or any group in result {
          group.size >= deal.shares.size and has_bidder(group, share.holder)
        }
      }
    }
  }

  names = Set.of(bids.map(bid => bid.name)).keys().sorted()
  prove every bid in bids { names.has(bid.name) }
  is_new = names.map(name => newcomers.has(name))
  if not is_new.has(true) { return [] }
  asks = asks_of(bids, names)
  var largest = largest_groups(asks, is_new)
  proof every_deal_is_served(bids, names, asks, newcomers, is_new, largest)

  // A sender is in every other bidder's group, so it has no turn of its own.
  if newcomers is :sender(name) and names.find(name) is some(sender) { largest[sender] = [] }
  chosen = choose_groups(largest, quorum)
  groups = chosen.map(group => bids_of(group, bids))
  proof groups_carry_over(bids, names, asks, newcomers, is_new, largest, chosen, groups, quorum)
  groups
}

// Returns them from the lowest share up, and by name among equal shares.
fn asks_of(bids: [Bid], names: [Name]) -> List<Ask> {
  claim is_ascending(result) and are_asks_of(result, bids, names)
  claim are_their_bids(result, bids)

  var asks = List.filled_by(bids.size, at => Ask {
    at,
    bidder: names.find(bids[at].name) else panic("every bidder is in `names`"),
    package: bids[at].package,
  })

  asks.sort_by(ask => (ask.package.min_share, ask.bidder))
  asks
}

// Puts them in the order of their names, since any other would show who asked for less than whom.
fn bids_of(group: [Ask], bids: [Bid]) -> List<Bid> {
  claim result.size == group.size and every bid in result { bids.has(bid) }
  claim are_bids_for(result, group, bids)

  by_name = group.sorted_by(ask => ask.bidder)
  chosen = by_name.map(ask => bids[ask.at])
  prove if are_their_bids(group, bids) {
    chosen.sum(bid => bid.package.min_share) == asked(group)
  } by {
    prove every ask in by_name { ask.at < bids.size and bids[ask.at].package == ask.package }
    prove chosen.sum(bid => bid.package.min_share) == asked(by_name)
  }

  chosen
}

// Returns the largest group with a newcomer that each bidder could be in, or an empty one.
fn largest_groups(asks: [Ask], is_new: [Bool]) -> List<List<Ask>> {
  proved require is_ascending(asks)
  claim result.size == is_new.size and are_groups_by_bidder(result, asks, is_new)
  claim every deal: Deal {
    if is_possible(deal, asks, is_new) { is_served(deal.parts, result) }
  }

  var largest = List.filled(is_new.size, List<Ask>())
  catches = catches_to_try(asks)
  for at, total_catch in catches {
    invariant every deal: Deal {
      if is_possible(deal, asks, is_new) and catches[..at].has(deal.total_catch) {
        is_served(deal.parts, largest)
      }
    }

    try_catch(edit largest, is_new, asks, total_catch)
  }

  prove every deal: Deal {
    if is_possible(deal, asks, is_new) { is_served(deal.parts, largest) }
  } by {
    if catches.first_where(each => stands_in_for_catch(each, deal.total_catch, asks))
        is some(higher) {
      prove is_possible(Deal { ..deal, total_catch: higher }, asks, is_new)
    }
  }

  largest
}

// Returns the maximum catches, highest first.
fn catches_to_try(asks: [Ask]) -> List<Tonnes> {
  claim are_enough_catches(result, asks)

  catches = Set.of(asks.map(ask => ask.package.max_catch)).keys().sorted().reversed()
  proof maximum_catches_suffice(catches, asks)
  catches
}

// Returns the minimum seasons, shortest first.
fn seasons_to_try(asks: [Ask]) -> List<Days> {
  claim are_enough_seasons(result, asks)

  seasons = Set.of(asks.map(ask => ask.package.min_season)).keys().sorted()
  proof minimum_seasons_suffice(seasons, asks)
  seasons
}

// Notes the groups that this catch allows, in any season.
fn try_catch(edit largest: List<List<Ask>>, is_new: [Bool], asks: [Ask], total_catch: Tonnes) {
  proved require is_ascending(asks) and are_groups_by_bidder(largest, asks, is_new)
  claim has_grown(largest, old largest) and are_groups_by_bidder(largest, asks, is_new)
  claim every deal: Deal {
    if is_possible(deal, asks, is_new) and deal.total_catch == total_catch {
      is_served(deal.parts, largest)
    }
  }

  willing = asks.filter(ask => ask.package.allows_catch(total_catch))
  seasons = seasons_to_try(willing)
  for at, season in seasons {
    invariant every deal: Deal {
      if is_possible(deal, asks, is_new)
          and deal.total_catch == total_catch
          and seasons[..at].has(deal.season) {
        is_served(deal.parts, largest)
      }
    }

    lowest = lowest_asks(willing, season, largest.size)
    note_groups(edit largest, is_new, lowest, total_catch)
  }

  prove every deal: Deal {
    if is_possible(deal, asks, is_new) and deal.total_catch == total_catch {
      is_served(deal.parts, largest)
    }
  } by {
    prove any ask in willing { ask.package.allows_season(deal.season) }
    if seasons.first_where(each => stands_in_for_season(each, deal.season, willing))
        is some(shorter) {
      prove is_possible(Deal { ..deal, season: shorter }, asks, is_new)
    }
  }
}

// Returns the first ask of each delegation that allows this season.
fn lowest_asks(asks: [Ask], season: Days, bidder_count: Size) -> List<Ask> {
  proved require is_ascending(asks)
  claim is_ascending(result) and result.all_distinct(ask => ask.bidder)
  claim every ask in result { asks.has(ask) and ask.package.allows_season(season) }
  claim every ask in asks {
    if ask.package.allows_season(season) { backs(result, ask.bidder, ask.package.min_share) }
  }

  var is_taken = List.filled(bidder_count, false), lowest = List<Ask>()
  for ask in asks {
    invariant every bidder, taken in is_taken {
      taken == any low in lowest { low.bidder == bidder }
    }

    if is_taken[ask.bidder] or not ask.package.allows_season(season) { continue }
    is_taken[ask.bidder] = true
    lowest.push(ask)
  }

  lowest
}

// For each bidder in `asks`, which go from the lowest share up, finds the largest group that fits
// in this catch with it and a newcomer. That becomes its place in `largest`, if it's the best yet.
fn note_groups(edit largest: List<List<Ask>>, is_new: [Bool], asks: [Ask], total_catch: Tonnes) {
  proved require is_ascending(asks) and asks.all_distinct(ask => ask.bidder)
  proved require all_overlap(asks) and every ask in asks { ask.package.allows_catch(total_catch) }
  claim has_grown(largest, old largest)
  claim every bidder, group in largest {
    group == (old largest)[bidder] or is_group_for(group, asks, is_new, bidder)
  }

  claim every parts: List<Part> {
    if fits(parts, is_new, total_catch) and is_backed(parts, asks) { is_served(parts, largest) }
  }

  lowest_new = asks.find_where(ask => is_new[ask.bidder]) else return
  totals = running_totals(asks)
  fitting = count_within(totals, total_catch)
  for at, ask in asks {
    // Groups only grow.
    invariant has_grown(largest, old largest)

    // Each new one could agree.
    invariant every bidder, group in largest {
      group == (old largest)[bidder] or is_group_for(group, asks, is_new, bidder)
    }

    // Those done so far can't do better here.
    invariant every done in asks[..at] {
      done.bidder < largest.size
        and is_unbeaten(largest[done.bidder].size, done.bidder, asks, is_new, total_catch)
    }

    proof no_group_beats_the_lowest(fitting, ask.bidder, asks, is_new, total_catch)
    if largest[ask.bidder].size >= fitting { continue }

    newcomer = if is_new[ask.bidder] { at } else { lowest_new }
    found = largest_lineup(asks, totals, min(at, newcomer), max(at, newcomer), total_catch)
    proof no_group_beats_a_lineup(found?.size() else 0, at, newcomer, asks, is_new, total_catch)
    if found is some(lineup) and lineup.size() > largest[ask.bidder].size {
      group = lineup.group(asks)
      prove is_group_for(group, asks, is_new, ask.bidder)
      largest[ask.bidder] = group
    }
  }
}

// A group, as the `lowest` few of some asks, and the places of up to two more.
data Lineup { lowest: Size, one: Size? = none, other: Size? = none }

fn Lineup.size(self) -> Int {
  @lowest + (if @one is none { 0 } else { 1 }) + (if @other is none { 0 } else { 1 })
}

fn Lineup.group(self, asks: [Ask]) -> List<Ask> {
  proved require @is_of(asks) and asks.all_distinct(ask => ask.bidder)
  claim result.size == @size() and asked(result) == @asked(asks)
  claim result.all_distinct(ask => ask.bidder) and every ask in result { asks.has(ask) }
  claim every at, ask in asks {
    if @has(at) { result.has(ask) }
  }

  var group = copy asks[..@lowest]
  if @one is some(at) { group.push(asks[at]) }
  if @other is some(at) { group.push(asks[at]) }
  group
}

// Returns the largest group that fits in the catch with the asks at these places, which may be the
// same. If either isn't among the lowest, it takes the place of some that are.
fn largest_lineup(
  asks: [Ask],
  totals: [Int],
  low: Size,
  high: Size,
  total_catch: Tonnes,
) -> Lineup? {
  proved require low <= high < asks.size and are_totals_of(totals, asks)
  claim if result is some(lineup) {
    lineup.is_of(asks)
      and lineup.has(low)
      and lineup.has(high)
      and lineup.asked(asks) <= total_catch
  }

  claim every size: Int {
    if has_room_for(size, low, high, asks, total_catch) {
      result is some(lineup) and lineup.size() >= size
    }
  }

  var spare: Int = total_catch
  var lowest = count_within(totals, spare)
  if high < lowest { return Lineup { lowest } }

  spare -= asks[high].package.min_share
  if spare < 0 { return none }
  lowest = count_within(totals, spare)
  if low < lowest or low == high { return Lineup { lowest, one: high } }

  spare -= asks[low].package.min_share
  if spare < 0 { return none }
  Lineup { lowest: count_within(totals, spare), one: high, other: low }
}

fn running_totals(asks: [Ask]) -> List<Int> {
  claim are_totals_of(result, asks)

  var totals = List<Int>()
  for ask in asks { totals.push((totals.last() else 0) + ask.package.min_share) }
  totals
}

fn count_within(totals: [Int], limit: Int) -> Size {
  proved require every later in 0..totals.size {
    every earlier in 0..later { totals[earlier] <= totals[later] }
  }

  claim result <= totals.size and every at, total in totals { (total <= limit) == (at < result) }

  totals.partition_point(total => total <= limit)
}

// Takes each bidder's group if it's a quorum, unless the bidder is in one that's already taken.
fn choose_groups(largest: [List<Ask>], quorum: Size) -> List<List<Ask>> {
  claim every group in result { group.size >= quorum and largest.has(group) }
  claim every bidder in 0..largest.size { is_placed(bidder, largest, result, quorum) }

  var groups = List<List<Ask>>()
  bidders =
    List.filled_by(largest.size, bidder => bidder).sorted_by(bidder => -largest[bidder].size)
  for at, bidder in bidders {
    invariant every done in bidders[..at] { is_placed(done, largest, groups, quorum) }
    invariant every group in groups {
      every later in bidders[at..] { group.size >= largest[later].size }
    }

    is_in_one = groups.any(group => group.any(ask => ask.bidder == bidder))
    if largest[bidder].size >= quorum and not is_in_one { groups.push(largest[bidder]) }
  }

  groups
}
