// Finds the groups of delegations that could all accept the same deal.
//
// If a group can accept any deal, it can accept one with the lowest of its maximum catches, which
// leaves the most to share, and the highest of its minimum seasons. So only those catches and
// seasons have to be tried, and at each, the largest group is the one that asks for least.
import ../terms { Days, Name, Tonnes }
import ./drafts { Bid }

// Returns groups that include `newcomer`, largest first, each with one bid from each member in the
// order of their names. Whoever could be in a quorum with the newcomer is in one of them, and it's
// as large as any that the two could share.
internal fn groups_with(newcomer: Name, all_bids: [Bid], quorum: Size) -> List<List<Bid>> {
  bids = all_bids.sorted_by(bid => bid.package.min_share)
  var largest = Map<Name, List<Bid>>()
  for total_catch in Set.of(bids.map(bid => bid.package.max_catch)) {
    willing = bids.filter(bid => bid.package.allows_catch(total_catch))
    for season in Set.of(willing.map(bid => bid.package.min_season)) {
      note_groups(edit largest, newcomer, lowest_bids(willing, season), total_catch)
    }
  }

  without_repeats(largest.entry_list().filter(entry => entry.value.size >= quorum))
}

// Returns the first bid of each delegation that allows this season.
fn lowest_bids(bids: [Bid], season: Days) -> List<Bid> {
  var seen = Set<Name>()
  bids.filter(bid => bid.package.allows_season(season) and seen.add(bid.name))
}

// For each partner in `bids`, which go from the lowest share up, finds the largest group that fits
// in this catch with it and the newcomer. Puts that in `largest` if it beats what's there.
fn note_groups(
  edit largest: Map<Name, List<Bid>>,
  newcomer: Name,
  bids: [Bid],
  total_catch: Tonnes,
) {
  own = bids.first_where(bid => bid.name == newcomer) else return
  others = bids.filter(bid => bid.name != newcomer)
  var running_totals = List<Int>()
  for other in others {
    running_totals.push((running_totals.last() else 0) + other.package.min_share)
  }

  spare = total_catch - own.package.min_share
  fitting = running_totals.partition_point(total => total <= spare)
  for at, partner in others {
    if partner.package.min_share > spare { break }

    // A partner who isn't among the lowest bidders takes the place of some who are.
    is_among_lowest = at < fitting
    kept = if is_among_lowest {
      fitting
    } else {
      running_totals.partition_point(total => total <= spare - partner.package.min_share)
    }

    size = kept + if is_among_lowest { 1 } else { 2 }
    if size <= (largest.get(partner.name)?.size else 0) { continue }

    var group = copy others[..kept]
    group.push(own)
    if not is_among_lowest { group.push(partner) }
    largest[partner.name] = group
  }
}

// Leaves out a partner's group if the partner is already in one that's at least as large.
fn without_repeats(by_partner: [MapEntry<Name, List<Bid>>]) -> List<List<Bid>> {
  var groups = List<List<Bid>>()
  for entry in by_partner.sorted_by(entry => (-entry.value.size, entry.key[..])) {
    if groups.any(group => group.any(bid => bid.name == entry.key)) { continue }

    // Any other order would show who asked for less than whom.
    groups.push(entry.value.sorted_by(bid => bid.name[..]))
  }

  groups
}
