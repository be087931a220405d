// The terms in which claims describe the search, and the proof that it misses nobody. None of this
// runs.
part of groups

// True if the deal lies within a bid of each of its parties.
internal spec fn is_met_by(deal: Terms, bids: [Bid]) -> Bool {
  every share in deal.shares {
    any bid in bids {
      bid.name == share.holder
        and lies_within(deal.total_catch, deal.season, share.tonnes, bid.package)
    }
  }
}

internal spec fn has_bidder(group: [Bid], name: Name) -> Bool {
  any bid in group { bid.name == name }
}

// ## Asks

spec fn are_asks_of(asks: [Ask], bids: [Bid], names: [Name]) -> Bool {
  (every ask in asks {
    ask.at < bids.size and ask.bidder < names.size and names[ask.bidder] == bids[ask.at].name
  })
    and every bid in bids {
      any ask in asks {
        names.find(bid.name) == ask.bidder and ask.package == bid.package
      }
    }
}

// True if each ask has its bid's package, and no name has two numbers.
spec fn are_their_bids(asks: [Ask], bids: [Bid]) -> Bool {
  opaque
  (every ask in asks { ask.at < bids.size and ask.package == bids[ask.at].package })
    and every ask in asks {
      every other in asks {
        if bids[ask.at].name == bids[other.at].name { ask.bidder == other.bidder }
      }
    }
}

spec fn is_ascending(asks: [Ask]) -> Bool {
  every later in 0..asks.size {
    every earlier in 0..later {
      asks[earlier].package.min_share <= asks[later].package.min_share
    }
  }
}

spec fn asked(asks: [Ask]) -> Int { asks.sum(ask => ask.package.min_share) }

spec fn stands_in_for_catch(tried: Tonnes, wanted: Tonnes, asks: [Ask]) -> Bool {
  tried >= wanted and every ask in asks {
    if ask.package.allows_catch(wanted) { ask.package.allows_catch(tried) }
  }
}

spec fn stands_in_for_season(tried: Days, wanted: Days, asks: [Ask]) -> Bool {
  every ask in asks {
    if ask.package.allows_season(wanted) { ask.package.allows_season(tried) }
  }
}

spec fn are_enough_catches(tried: [Tonnes], asks: [Ask]) -> Bool {
  every wanted: Tonnes {
    if any ask in asks { ask.package.allows_catch(wanted) } {
      any each in tried { stands_in_for_catch(each, wanted, asks) }
    }
  }
}

spec fn are_enough_seasons(tried: [Days], asks: [Ask]) -> Bool {
  every wanted: Days {
    if any ask in asks { ask.package.allows_season(wanted) } {
      any each in tried { stands_in_for_season(each, wanted, asks) }
    }
  }
}

// ## Deals
// These name bidders by their numbers, and may leave some of the catch unshared.

data Part { bidder: Size, tonnes: Tonnes }
data Deal { total_catch: Tonnes, season: Days, parts: List<Part> }

spec fn given(parts: [Part]) -> Int { parts.sum(part => part.tonnes) }

spec fn fits(parts: [Part], newcomer: Size, total_catch: Tonnes) -> Bool {
  parts.all_distinct(part => part.bidder)
    and given(parts) <= total_catch
    and any part in parts { part.bidder == newcomer }
}

spec fn is_possible(deal: Deal, asks: [Ask], newcomer: Size) -> Bool {
  fits(deal.parts, newcomer, deal.total_catch) and every part in deal.parts {
    any ask in asks {
      ask.bidder == part.bidder
        and lies_within(deal.total_catch, deal.season, part.tonnes, ask.package)
    }
  }
}

// True if this bidder asks for no more than this.
spec fn backs(asks: [Ask], bidder: Size, tonnes: Tonnes) -> Bool {
  any ask in asks { ask.bidder == bidder and ask.package.min_share <= tonnes }
}

spec fn is_backed(parts: [Part], asks: [Ask]) -> Bool {
  every part in parts { backs(asks, part.bidder, part.tonnes) }
}

// ## Each partner's largest group

spec fn has_ask_of(group: [Ask], bidder: Int) -> Bool {
  any ask in group { ask.bidder == bidder }
}

spec fn all_overlap(asks: [Ask]) -> Bool {
  every ask in asks {
    every other in asks { overlaps(ask.package, other.package) }
  }
}

spec fn could_strike_a_deal(group: [Ask]) -> Bool {
  opaque
  group.all_distinct(ask => ask.bidder)
    and all_overlap(group)
    and every ask in group { asked(group) <= ask.package.max_catch }
}

// True if this is a group of some of the asks that could agree, with both of these bidders in it.
spec fn is_pairing(group: [Ask], asks: [Ask], newcomer: Size, partner: Int) -> Bool {
  could_strike_a_deal(group)
    and has_ask_of(group, newcomer)
    and has_ask_of(group, partner)
    and every ask in group { asks.has(ask) }
}

spec fn are_pairings(largest: [List<Ask>], asks: [Ask], newcomer: Size) -> Bool {
  every partner, group in largest {
    group.is_empty() or is_pairing(group, asks, newcomer, partner)
  }
}

spec fn has_grown(largest: [List<Ask>], before: [List<Ask>]) -> Bool {
  largest.size == before.size
    and every partner, group in largest { group.size >= before[partner].size }
}

spec fn has_group_of(largest: [List<Ask>], partner: Size, size: Int) -> Bool {
  partner < largest.size and largest[partner].size >= size
}

// True if each partner in a deal has a group that's at least as large as the deal's.
spec fn is_served(parts: [Part], largest: [List<Ask>], newcomer: Size) -> Bool {
  every part in parts {
    part.bidder == newcomer or has_group_of(largest, part.bidder, parts.size)
  }
}

// True if the partner at this place has as large a group as any run of the lowest asks could give
// it.
spec fn has_best_group(largest: [List<Ask>], asks: [Ask], at: Int, spare: Int) -> Bool {
  partner = asks.get(at) else return true
  every count in 0..=asks.size {
    if at < count {
      asked(asks[..count]) > spare
        or partner.package.min_share > spare
        or has_group_of(largest, partner.bidder, count + 1)
    } else {
      asked(asks[..count]) + partner.package.min_share > spare
        or has_group_of(largest, partner.bidder, count + 2)
    }
  }
}

spec fn is_placed(
  partner: Int,
  by_partner: [List<Ask>],
  groups: [List<Ask>],
  quorum: Size,
) -> Bool {
  own = by_partner.get(partner) else return true
  own.size < quorum
    or not has_ask_of(own, partner)
    or any group in groups { group.size >= own.size and has_ask_of(group, partner) }
}

spec fn are_bids_for(chosen: [Bid], group: [Ask], bids: [Bid]) -> Bool {
  chosen.size == group.size
    and (every ask in group { ask.at < bids.size and chosen.has(bids[ask.at]) })
    and (not (could_strike_a_deal(group) and are_their_bids(group, bids)) or can_be_met(chosen))
}

// ## Lemmas

// The lowest maximum that's no less than a catch does as well as that catch.
proof fn maximum_catches_suffice(catches: [Tonnes], asks: [Ask]) {
  require every ask in asks { catches.has(ask.package.max_catch) }
  claim are_enough_catches(catches, asks)

  prove every wanted: Tonnes {
    if any ask in asks { ask.package.allows_catch(wanted) } {
      any each in catches { stands_in_for_catch(each, wanted, asks) }
    }
  } by {
    willing = asks.filter(ask => ask.package.allows_catch(wanted))
    if willing.min_by(ask => ask.package.max_catch) is some(tightest) {
      prove stands_in_for_catch(tightest.package.max_catch, wanted, asks)
    }
  }
}

// The highest minimum that's no more than a season does as well as that season.
proof fn minimum_seasons_suffice(seasons: [Days], asks: [Ask]) {
  require every ask in asks { seasons.has(ask.package.min_season) }
  claim are_enough_seasons(seasons, asks)

  prove every wanted: Days {
    if any ask in asks { ask.package.allows_season(wanted) } {
      any each in seasons { stands_in_for_season(each, wanted, asks) }
    }
  } by {
    willing = asks.filter(ask => ask.package.allows_season(wanted))
    if willing.max_by(ask => ask.package.min_season) is some(tightest) {
      prove stands_in_for_season(tightest.package.min_season, wanted, asks)
    }
  }
}

// No bidders ask for less than the same number of the lowest do.
proof fn the_lowest_ask_least(parts: [Part], asks: [Ask]) {
  require is_ascending(asks) and parts.all_distinct(part => part.bidder) and is_backed(parts, asks)
  claim parts.size <= asks.size and asked(asks[..parts.size]) <= given(parts)
  decreases asks.size

  if parts.is_empty() { return }
  at = parts.find_where(part => part.bidder == asks[0].bidder) else 0
  rest = parts.without(at)

  the_lowest_ask_least(rest, asks[1..])
}

proof fn best_groups_serve(
  parts: [Part],
  asks: [Ask],
  own_place: Int,
  largest: [List<Ask>],
  total_catch: Tonnes,
) {
  require 0 <= own_place < asks.size and is_ascending(asks) and asks.all_distinct(ask => ask.bidder)
  require fits(parts, asks[own_place].bidder, total_catch) and is_backed(parts, asks)
  require every at in 0..asks.size - 1 {
    has_best_group(
      largest,
      asks.without(own_place),
      at,
      total_catch - asks[own_place].package.min_share,
    )
  }

  claim is_served(parts, largest, asks[own_place].bidder)

  (own, others) = (asks[own_place], asks.without(own_place))
  spare = total_catch - own.package.min_share
  own_part = parts.find_where(part => part.bidder == own.bidder) else return
  rest = parts.without(own_part)

  prove every at in 0..rest.size { has_group_of(largest, rest[at].bidder, parts.size) } by {
    a_best_group_serves(rest, at, others, largest, spare)
  }
}

proof fn a_best_group_serves(
  parts: [Part],
  at: Int,
  asks: [Ask],
  largest: [List<Ask>],
  spare: Int,
) {
  require is_ascending(asks) and parts.all_distinct(part => part.bidder) and is_backed(parts, asks)
  require 0 <= at < parts.size and given(parts) <= spare
  require every place in 0..asks.size { has_best_group(largest, asks, place, spare) }
  claim has_group_of(largest, parts[at].bidder, parts.size + 1)

  place = asks.find_where(
    ask => ask.bidder == parts[at].bidder and ask.package.min_share <= parts[at].tonnes
  ) else return
  prove has_best_group(largest, asks, place, spare)
  the_lowest_ask_least(parts.without(at), asks)
}

proof fn a_deal_is_served(
  terms: Terms,
  bids: [Bid],
  names: [Name],
  asks: [Ask],
  newcomer: Size,
  largest: [List<Ask>],
) {
  require are_asks_of(asks, bids, names) and is_met_by(terms, bids)
  require newcomer < names.size
    and names.find(names[newcomer]) == newcomer
    and terms.share_of(names[newcomer]) is not none
  require every deal: Deal {
    if is_possible(deal, asks, newcomer) { is_served(deal.parts, largest, newcomer) }
  }

  claim every share in terms.shares {
    share.holder == names[newcomer]
      or (names.find(share.holder) is some(partner)
        and has_group_of(largest, partner, terms.shares.size))
  }

  prove every share in terms.shares { names.has(share.holder) }

  parts = terms.shares.map(share => Part {
    bidder: Size.of(names.find(share.holder) else 0) else 0,
    tonnes: share.tonnes,
  })

  prove every at, share in terms.shares { names.find(share.holder) == parts[at].bidder }
  prove parts.all_distinct(part => part.bidder)
  prove given(parts) == terms.total_catch
  deal = Deal { total_catch: terms.total_catch, season: terms.season, parts }
  prove is_possible(deal, asks, newcomer)
}

proof fn every_deal_is_served(
  bids: [Bid],
  names: [Name],
  asks: [Ask],
  newcomer: Size,
  largest: [List<Ask>],
) {
  require are_asks_of(asks, bids, names)
  require newcomer < names.size and names.find(names[newcomer]) == newcomer
  require every deal: Deal {
    if is_possible(deal, asks, newcomer) { is_served(deal.parts, largest, newcomer) }
  }

  claim every deal: Terms {
    if deal.share_of(names[newcomer]) is not none and is_met_by(deal, bids) {
      every share in deal.shares {
        share.holder == names[newcomer]
          or (names.find(share.holder) is some(partner)
            and has_group_of(largest, partner, deal.shares.size))
      }
    }
  } by {
    a_deal_is_served(deal, bids, names, asks, newcomer, largest)
  }
}

// What's known of the chosen groups of asks is also true of their bids.
proof fn groups_carry_over(
  bids: [Bid],
  names: [Name],
  asks: [Ask],
  newcomer: Size,
  largest: [List<Ask>],
  chosen: [List<Ask>],
  groups: [List<Bid>],
  quorum: Size,
) {
  require are_asks_of(asks, bids, names) and are_their_bids(asks, bids)
  require newcomer < names.size
    and largest.size == names.size
    and are_pairings(largest, asks, newcomer)
  require every group in chosen { largest.has(group) }
  require every partner in 0..largest.size { is_placed(partner, largest, chosen, quorum) }
  require groups.size == chosen.size
    and every at, group in chosen { are_bids_for(groups[at], group, bids) }
  claim every group in groups {
    group.is_empty() or (has_bidder(group, names[newcomer]) and can_be_met(group))
  }

  claim every partner, best in largest {
    if best.size >= max(quorum, 1) {
      any group in groups {
        group.size >= best.size and has_bidder(group, names[partner])
      }
    }
  }
}
