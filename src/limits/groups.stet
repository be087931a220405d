// Finds the groups of delegations that could all accept the same deal.
//
// If a group can accept any deal, it can accept one with the lowest of its maximum catches, which
// leaves the most to share, and the highest of its minimum seasons. So only those catches and
// seasons have to be tried, and at each, the largest group is the one that asks for least.
//
// A tie goes to the highest catch, and then to the shortest season. That order has to be fixed. If
// it came from the bids, a package that's in no deal could decide who is invited, and on what
// terms.
import ../terms { Days, Name, Tonnes }
import ./drafts { Bid }
import ./packages { Package }

// The bid at position `at`, in a form that's quick to copy. Bidders are numbered in name order.
data Ask { at: Size, bidder: Size, package: Package }

// Returns groups that include `newcomer`, largest first, each with one bid from each member in the
// order of their names. Whoever could be in a quorum with the newcomer is in one of them, and it's
// as large as any that the two could share.
internal fn groups_with(newcomer: Name, bids: [Bid], quorum: Size) -> List<List<Bid>> {
  claim every group in result {
    group.size >= quorum and every bid in group { bids.has(bid) }
  }

  names = Set.of(bids.map(bid => bid.name)).keys().sorted()
  own_number = names.find(newcomer) else return []
  var asks = List.filled_by(bids.size, at => Ask {
    at,
    bidder: names.find(bids[at].name) else panic("every bidder is in `names`"),
    package: bids[at].package,
  })

  asks.sort_by(ask => ask.package.min_share)

  var largest = List.filled(names.size, List<Ask>())
  for total_catch in reverse Set.of(asks.map(ask => ask.package.max_catch)).keys().sorted() {
    willing = asks.filter(ask => ask.package.allows_catch(total_catch))
    for season in Set.of(willing.map(ask => ask.package.min_season)).keys().sorted() {
      note_groups(edit largest, own_number, lowest_asks(willing, season, names.size), total_catch)
    }
  }

  choose_groups(largest, quorum).map(group => bids_of(group, bids))
}

// Puts them in the order of their names, since any other would show who asked for less than whom.
fn bids_of(group: [Ask], bids: [Bid]) -> List<Bid> {
  claim result.size == group.size and every bid in result { bids.has(bid) }

  group.sorted_by(ask => ask.bidder).map(ask => bids[ask.at])
}

// Returns the first ask of each delegation that allows this season.
fn lowest_asks(asks: [Ask], season: Days, bidder_count: Size) -> List<Ask> {
  var is_taken = List.filled(bidder_count, false), lowest = List<Ask>()
  for ask in asks {
    if is_taken[ask.bidder] or not ask.package.allows_season(season) { continue }
    is_taken[ask.bidder] = true
    lowest.push(ask)
  }

  lowest
}

// For each partner in `asks`, which go from the lowest share up, finds the largest group that fits
// in this catch with it and the newcomer. That becomes its place in `largest`, if it's the best
// yet.
fn note_groups(
  edit largest: List<List<Ask>>,
  newcomer: Size,
  take asks: List<Ask>,
  total_catch: Tonnes,
) {
  own = asks.remove(asks.find_where(ask => ask.bidder == newcomer) else return)
  var running_totals = List<Int>()
  for ask in asks {
    running_totals.push((running_totals.last() else 0) + ask.package.min_share)
  }

  spare = total_catch - own.package.min_share
  fitting = running_totals.partition_point(total => total <= spare)
  for at, partner in asks {
    if partner.package.min_share > spare { break }

    // A partner who isn't among the lowest bidders takes the place of some who are.
    is_among_lowest = at < fitting
    kept = if is_among_lowest {
      fitting
    } else {
      running_totals.partition_point(total => total <= spare - partner.package.min_share)
    }

    size = kept + if is_among_lowest { 1 } else { 2 }
    if size <= largest[partner.bidder].size { continue }

    var group = copy asks[..kept]
    group.push(own)
    if not is_among_lowest { group.push(partner) }
    largest[partner.bidder] = group
  }
}

// Takes each partner's group if it's a quorum, unless the partner is in one that's already taken.
fn choose_groups(by_partner: [List<Ask>], quorum: Size) -> List<List<Ask>> {
  claim every group in result { group.size >= quorum }

  var groups = List<List<Ask>>()
  partners = List.filled_by(by_partner.size, partner => partner)
  for partner in partners.sorted_by(partner => -by_partner[partner].size) {
    is_placed = groups.any(group => group.any(ask => ask.bidder == partner))
    if by_partner[partner].size >= quorum and not is_placed { groups.push(by_partner[partner]) }
  }

  groups
}
