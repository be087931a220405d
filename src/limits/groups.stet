// Finds the groups of delegations that could all accept the same deal.
//
// If a group can accept any deal, it can accept one with the lowest of its maximum catches, which
// leaves the most to share, and the highest of its minimum seasons. So only those catches and
// seasons have to be tried, and at each, the largest group is the one that asks for least.
//
// A tie goes to the highest catch, and then to the shortest season. That order has to be fixed. If
// it came from the bids, a package that's in no deal could decide who is invited, and on what
// terms.
part groups_claims

import ../terms { Days, Name, Terms, Tonnes }
import ./drafts { Bid, can_be_met }
import ./packages { lies_within, overlaps, Package }

// The bid at position `at`, in a form that's quick to copy. Bidders are numbered in name order.
data Ask { at: Size, bidder: Size, package: Package }

// Returns groups that include `newcomer`, largest first, each with one bid from each member in the
// order of their names.
internal fn groups_with(newcomer: Name, bids: [Bid], quorum: Size) -> List<List<Bid>> {
  claim every group in result {
    group.size >= quorum and every bid in group { bids.has(bid) }
  }

  claim if quorum > 0 {
    every group in result { has_bidder(group, newcomer) and can_be_met(group) }
  }

  // **Search.** Whoever could be in a quorum with the newcomer is in one of the groups, and it's as
  // large as any that the two could share.
  claim every deal: Terms {
    if deal.shares.size >= quorum
        and deal.share_of(newcomer) is not none
        and is_met_by(deal, bids) {
      every share in deal.shares {
        share.holder == newcomer or any group in result {
          group.size >= deal.shares.size and has_bidder(group, share.holder)
        }
      }
    }
  }

  names = Set.of(bids.map(bid => bid.name)).keys().sorted()
  prove every bid in bids { names.has(bid.name) }
  own_number = names.find(newcomer) else return []
  asks = asks_of(bids, names)
  largest = largest_groups(asks, own_number, names.size)
  proof every_deal_is_served(bids, names, asks, own_number, largest)
  chosen = choose_groups(largest, quorum)
  groups = chosen.map(group => bids_of(group, bids))
  proof groups_carry_over(bids, names, asks, own_number, largest, chosen, groups, quorum)
  groups
}

// Returns them from the lowest share up.
fn asks_of(bids: [Bid], names: [Name]) -> List<Ask> {
  claim is_ascending(result) and are_asks_of(result, bids, names)
  claim are_their_bids(result, bids)

  var asks = List.filled_by(bids.size, at => Ask {
    at,
    bidder: names.find(bids[at].name) else panic("every bidder is in `names`"),
    package: bids[at].package,
  })

  asks.sort_by(ask => ask.package.min_share)
  asks
}

// Puts them in the order of their names, since any other would show who asked for less than whom.
fn bids_of(group: [Ask], bids: [Bid]) -> List<Bid> {
  claim result.size == group.size and every bid in result { bids.has(bid) }
  claim are_bids_for(result, group, bids)

  by_name = group.sorted_by(ask => ask.bidder)
  chosen = by_name.map(ask => bids[ask.at])
  prove if are_their_bids(group, bids) {
    chosen.sum(bid => bid.package.min_share) == asked(group)
  } by {
    prove every ask in by_name { ask.at < bids.size and bids[ask.at].package == ask.package }
    prove chosen.sum(bid => bid.package.min_share) == asked(by_name)
  }

  chosen
}

// Returns the largest group that each bidder could share with the newcomer, or an empty one.
fn largest_groups(asks: [Ask], newcomer: Size, bidder_count: Size) -> List<List<Ask>> {
  proved require is_ascending(asks)
  claim result.size == bidder_count and are_pairings(result, asks, newcomer)
  claim every deal: Deal {
    if is_possible(deal, asks, newcomer) { is_served(deal.parts, result, newcomer) }
  }

  var largest = List.filled(bidder_count, List<Ask>())
  catches = catches_to_try(asks)
  for at, total_catch in catches {
    invariant every deal: Deal {
      if is_possible(deal, asks, newcomer) and catches[..at].has(deal.total_catch) {
        is_served(deal.parts, largest, newcomer)
      }
    }

    try_catch(edit largest, newcomer, asks, total_catch)
  }

  prove every deal: Deal {
    if is_possible(deal, asks, newcomer) { is_served(deal.parts, largest, newcomer) }
  } by {
    if catches.first_where(each => stands_in_for_catch(each, deal.total_catch, asks))
        is some(higher) {
      prove is_possible(Deal { ..deal, total_catch: higher }, asks, newcomer)
    }
  }

  largest
}

// Returns the maximum catches, highest first.
fn catches_to_try(asks: [Ask]) -> List<Tonnes> {
  claim are_enough_catches(result, asks)

  catches = Set.of(asks.map(ask => ask.package.max_catch)).keys().sorted().reversed()
  proof maximum_catches_suffice(catches, asks)
  catches
}

// Returns the minimum seasons, shortest first.
fn seasons_to_try(asks: [Ask]) -> List<Days> {
  claim are_enough_seasons(result, asks)

  seasons = Set.of(asks.map(ask => ask.package.min_season)).keys().sorted()
  proof minimum_seasons_suffice(seasons, asks)
  seasons
}

// Notes the groups that this catch allows, in any season.
fn try_catch(edit largest: List<List<Ask>>, newcomer: Size, asks: [Ask], total_catch: Tonnes) {
  proved require is_ascending(asks) and are_pairings(largest, asks, newcomer)
  claim has_grown(largest, old largest) and are_pairings(largest, asks, newcomer)
  claim every deal: Deal {
    if is_possible(deal, asks, newcomer) and deal.total_catch == total_catch {
      is_served(deal.parts, largest, newcomer)
    }
  }

  willing = asks.filter(ask => ask.package.allows_catch(total_catch))
  seasons = seasons_to_try(willing)
  for at, season in seasons {
    invariant every deal: Deal {
      if is_possible(deal, asks, newcomer)
          and deal.total_catch == total_catch
          and seasons[..at].has(deal.season) {
        is_served(deal.parts, largest, newcomer)
      }
    }

    lowest = lowest_asks(willing, season, largest.size)
    note_groups(edit largest, newcomer, lowest, total_catch)
  }

  prove every deal: Deal {
    if is_possible(deal, asks, newcomer) and deal.total_catch == total_catch {
      is_served(deal.parts, largest, newcomer)
    }
  } by {
    prove any ask in willing { ask.package.allows_season(deal.season) }
    if seasons.first_where(each => stands_in_for_season(each, deal.season, willing))
        is some(shorter) {
      prove is_possible(Deal { ..deal, season: shorter }, asks, newcomer)
    }
  }
}

// Returns the first ask of each delegation that allows this season.
fn lowest_asks(asks: [Ask], season: Days, bidder_count: Size) -> List<Ask> {
  proved require is_ascending(asks)
  claim is_ascending(result) and result.all_distinct(ask => ask.bidder)
  claim every ask in result { asks.has(ask) and ask.package.allows_season(season) }
  claim every ask in asks {
    if ask.package.allows_season(season) { backs(result, ask.bidder, ask.package.min_share) }
  }

  var is_taken = List.filled(bidder_count, false), lowest = List<Ask>()
  for ask in asks {
    invariant every bidder, taken in is_taken {
      taken == any low in lowest { low.bidder == bidder }
    }

    if is_taken[ask.bidder] or not ask.package.allows_season(season) { continue }
    is_taken[ask.bidder] = true
    lowest.push(ask)
  }

  lowest
}

// For each partner in `asks`, which go from the lowest share up, finds the largest group that fits
// in this catch with it and the newcomer. That becomes its place in `largest`, if it's the best
// yet.
fn note_groups(
  edit largest: List<List<Ask>>,
  newcomer: Size,
  take asks: List<Ask>,
  total_catch: Tonnes,
) {
  proved require is_ascending(asks) and asks.all_distinct(ask => ask.bidder)
  proved require all_overlap(asks) and every ask in asks { ask.package.allows_catch(total_catch) }
  claim has_grown(largest, old largest)
  claim every partner, group in largest {
    group == (old largest)[partner] or is_pairing(group, asks, newcomer, partner)
  }

  claim every parts: List<Part> {
    if fits(parts, newcomer, total_catch) and is_backed(parts, asks) {
      is_served(parts, largest, newcomer)
    }
  }

  own_place = asks.find_where(ask => ask.bidder == newcomer) else return
  own = asks.remove(own_place)
  totals = running_totals(asks)
  spare = total_catch - own.package.min_share
  fitting = count_within(totals, spare)
  for at, partner in asks {
    invariant has_grown(largest, old largest)
    invariant every bidder, group in largest {
      group == (old largest)[bidder] or is_pairing(group, old asks, newcomer, bidder)
    }

    invariant every done in 0..at { has_best_group(largest, asks, done, spare) }

    if partner.package.min_share > spare { break }

    // A partner who isn't among the lowest bidders takes the place of some who are.
    is_among_lowest = at < fitting
    kept = if is_among_lowest {
      fitting
    } else {
      count_within(totals, spare - partner.package.min_share)
    }

    size = kept + if is_among_lowest { 1 } else { 2 }
    if size <= largest[partner.bidder].size { continue }

    var group = copy asks[..kept]
    group.push(own)
    if not is_among_lowest { group.push(partner) }
    prove kept <= at or is_among_lowest
    prove asked(asks[..kept]) + (if is_among_lowest { 0 } else { partner.package.min_share })
      <= spare
    prove asked(group) <= total_catch
    prove group.all_distinct(ask => ask.bidder)
    prove every ask in group { (old asks).has(ask) }
    prove is_pairing(group, old asks, newcomer, partner.bidder)
    largest[partner.bidder] = group
  }

  prove every at in 0..asks.size { has_best_group(largest, asks, at, spare) }
  prove every parts: List<Part> {
    if fits(parts, newcomer, total_catch) and is_backed(parts, old asks) {
      is_served(parts, largest, newcomer)
    }
  } by {
    best_groups_serve(parts, old asks, own_place, largest, total_catch)
  }
}

fn running_totals(asks: [Ask]) -> List<Int> {
  claim result.size == asks.size and every at, total in result { total == asked(asks[..at + 1]) }
  claim every later in 0..result.size {
    every earlier in 0..later { result[earlier] <= result[later] }
  }

  var totals = List<Int>()
  for ask in asks { totals.push((totals.last() else 0) + ask.package.min_share) }
  totals
}

fn count_within(totals: [Int], limit: Int) -> Size {
  proved require every later in 0..totals.size {
    every earlier in 0..later { totals[earlier] <= totals[later] }
  }

  claim result <= totals.size and every at, total in totals { (total <= limit) == (at < result) }

  totals.partition_point(total => total <= limit)
}

// Takes each partner's group if it's a quorum, unless the partner is in one that's already taken.
fn choose_groups(by_partner: [List<Ask>], quorum: Size) -> List<List<Ask>> {
  claim every group in result { group.size >= quorum and by_partner.has(group) }
  claim every partner in 0..by_partner.size { is_placed(partner, by_partner, result, quorum) }

  var groups = List<List<Ask>>()
  partners = List
    .filled_by(by_partner.size, partner => partner)
    .sorted_by(partner => -by_partner[partner].size)
  for at, partner in partners {
    invariant every done in partners[..at] { is_placed(done, by_partner, groups, quorum) }
    invariant every group in groups {
      every later in partners[at..] { group.size >= by_partner[later].size }
    }

    is_in_one = groups.any(group => group.any(ask => ask.bidder == partner))
    if by_partner[partner].size >= quorum and not is_in_one { groups.push(by_partner[partner]) }
  }

  groups
}
