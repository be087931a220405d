// The terms in which claims describe the search, and the proof that it misses nobody. None of this
// runs.
part of groups

// True if the deal lies within a bid of each of its parties.
internal spec fn is_met_by(deal: Terms, bids: [Bid]) -> Bool {
  every share in deal.shares {
    any bid in bids {
      bid.name == share.holder
        and lies_within(deal.total_catch, deal.season, share.tonnes, bid.package)
    }
  }
}

internal spec fn has_bidder(group: [Bid], name: Name) -> Bool {
  any bid in group { bid.name == name }
}

internal spec fn Newcomers.are_in(self, group: [Bid]) -> Bool {
  any bid in group { @has(bid.name) }
}

internal spec fn Newcomers.are_party_to(self, deal: Terms) -> Bool {
  any share in deal.shares { @has(share.holder) }
}

spec fn Newcomers.are_marked_in(self, is_new: [Bool], names: [Name]) -> Bool {
  is_new.size == names.size and every bidder, name in names { is_new[bidder] == @has(name) }
}

// ## Asks

spec fn are_asks_of(asks: [Ask], bids: [Bid], names: [Name]) -> Bool {
  (every ask in asks {
    ask.at < bids.size and ask.bidder < names.size and names[ask.bidder] == bids[ask.at].name
  })
    and every bid in bids {
      any ask in asks {
        names.find(bid.name) == ask.bidder and ask.package == bid.package
      }
    }
}

// True if each ask has its bid's package, and no name has two numbers.
spec fn are_their_bids(asks: [Ask], bids: [Bid]) -> Bool {
  opaque
  (every ask in asks { ask.at < bids.size and ask.package == bids[ask.at].package })
    and every ask in asks {
      every other in asks {
        if bids[ask.at].name == bids[other.at].name { ask.bidder == other.bidder }
      }
    }
}

spec fn is_ascending(asks: [Ask]) -> Bool {
  every later in 0..asks.size {
    every earlier in 0..later {
      asks[earlier].package.min_share <= asks[later].package.min_share
    }
  }
}

spec fn asked(asks: [Ask]) -> Int { asks.sum(ask => ask.package.min_share) }

spec fn are_totals_of(totals: [Int], asks: [Ask]) -> Bool {
  totals.size == asks.size and every later, total in totals {
    total == asked(asks[..later + 1]) and every earlier in 0..later { totals[earlier] <= total }
  }
}

spec fn stands_in_for_catch(tried: Tonnes, wanted: Tonnes, asks: [Ask]) -> Bool {
  tried >= wanted and every ask in asks {
    if ask.package.allows_catch(wanted) { ask.package.allows_catch(tried) }
  }
}

spec fn stands_in_for_season(tried: Days, wanted: Days, asks: [Ask]) -> Bool {
  every ask in asks {
    if ask.package.allows_season(wanted) { ask.package.allows_season(tried) }
  }
}

spec fn are_enough_catches(tried: [Tonnes], asks: [Ask]) -> Bool {
  every wanted: Tonnes {
    if any ask in asks { ask.package.allows_catch(wanted) } {
      any each in tried { stands_in_for_catch(each, wanted, asks) }
    }
  }
}

spec fn are_enough_seasons(tried: [Days], asks: [Ask]) -> Bool {
  every wanted: Days {
    if any ask in asks { ask.package.allows_season(wanted) } {
      any each in tried { stands_in_for_season(each, wanted, asks) }
    }
  }
}

// ## Deals
// These name bidders by their numbers, and may leave some of the catch unshared.

data Part { bidder: Size, tonnes: Tonnes }
data Deal { total_catch: Tonnes, season: Days, parts: List<Part> }

spec fn given(parts: [Part]) -> Int { parts.sum(part => part.tonnes) }

spec fn fits(parts: [Part], is_new: [Bool], total_catch: Tonnes) -> Bool {
  parts.all_distinct(part => part.bidder)
    and given(parts) <= total_catch
    and any part in parts { is_new.get(part.bidder) == true }
}

spec fn is_possible(deal: Deal, asks: [Ask], is_new: [Bool]) -> Bool {
  fits(deal.parts, is_new, deal.total_catch) and every part in deal.parts {
    any ask in asks {
      ask.bidder == part.bidder
        and lies_within(deal.total_catch, deal.season, part.tonnes, ask.package)
    }
  }
}

// True if this bidder asks for no more than this.
spec fn backs(asks: [Ask], bidder: Size, tonnes: Tonnes) -> Bool {
  any ask in asks { ask.bidder == bidder and ask.package.min_share <= tonnes }
}

spec fn is_backed(parts: [Part], asks: [Ask]) -> Bool {
  every part in parts { backs(asks, part.bidder, part.tonnes) }
}

// ## Each bidder's largest group

spec fn has_ask_of(group: [Ask], bidder: Int) -> Bool {
  any ask in group { ask.bidder == bidder }
}

spec fn all_overlap(asks: [Ask]) -> Bool {
  every ask in asks {
    every other in asks { overlaps(ask.package, other.package) }
  }
}

spec fn could_strike_a_deal(group: [Ask]) -> Bool {
  opaque
  group.all_distinct(ask => ask.bidder)
    and all_overlap(group)
    and every ask in group { asked(group) <= ask.package.max_catch }
}

// True if this is a group of some of the asks that could agree, with a newcomer and this bidder.
spec fn is_group_for(group: [Ask], asks: [Ask], is_new: [Bool], bidder: Int) -> Bool {
  could_strike_a_deal(group)
    and (any ask in group { is_new.get(ask.bidder) == true })
    and has_ask_of(group, bidder)
    and every ask in group { asks.has(ask) }
}

// True if each bidder has such a group at its place in the list, or an empty one.
spec fn are_groups_by_bidder(largest: [List<Ask>], asks: [Ask], is_new: [Bool]) -> Bool {
  every bidder, group in largest {
    group.is_empty() or is_group_for(group, asks, is_new, bidder)
  }
}

spec fn has_grown(largest: [List<Ask>], before: [List<Ask>]) -> Bool {
  largest.size == before.size
    and every bidder, group in largest { group.size >= before[bidder].size }
}

spec fn has_group_of(largest: [List<Ask>], bidder: Size, size: Int) -> Bool {
  bidder < largest.size and largest[bidder].size >= size
}

// True if each party to a deal has a group that's at least as large as the deal's.
spec fn is_served(parts: [Part], largest: [List<Ask>]) -> Bool {
  every part in parts { has_group_of(largest, part.bidder, parts.size) }
}

// True if no deal on these asks, with a newcomer and this bidder, has more parties than `size`.
spec fn is_unbeaten(
  size: Int,
  bidder: Size,
  asks: [Ask],
  is_new: [Bool],
  total_catch: Tonnes,
) -> Bool {
  every parts: List<Part> {
    if fits(parts, is_new, total_catch) and is_backed(parts, asks) {
      every part in parts { part.bidder != bidder or parts.size <= size }
    }
  }
}

spec fn Lineup.has(self, at: Int) -> Bool { at < @lowest or @one == at or @other == at }

spec fn Lineup.is_of(self, asks: [Ask]) -> Bool {
  @lowest <= asks.size
    and (if @one is some(at) { @lowest <= at < asks.size })
    and (if @other is some(at) { @lowest <= at < asks.size and @one != at })
}

spec fn Lineup.asked(self, asks: [Ask]) -> Int {
  asked(asks.first_items(@lowest))
    + (if @one is some(at) { share_at(asks, at) } else { 0 })
    + (if @other is some(at) { share_at(asks, at) } else { 0 })
}

spec fn share_at(asks: [Ask], at: Int) -> Int { asks.get(at)?.package.min_share else 0 }

// What has to be true of the lowest asks, if a group of this size fits with the two at these
// places.
spec fn has_room_for(size: Int, low: Int, high: Int, asks: [Ask], total_catch: Int) -> Bool {
  spare = total_catch - share_at(asks, high)
  1 <= size <= asks.size
    and asked(asks[..size]) <= total_catch
    and asked(asks[..size - 1]) <= spare
    and (low == high or (size >= 2 and asked(asks[..size - 2]) <= spare - share_at(asks, low)))
}

spec fn is_placed(bidder: Int, largest: [List<Ask>], groups: [List<Ask>], quorum: Size) -> Bool {
  own = largest.get(bidder) else return true
  own.size < quorum
    or not has_ask_of(own, bidder)
    or any group in groups { group.size >= own.size and has_ask_of(group, bidder) }
}

spec fn are_bids_for(chosen: [Bid], group: [Ask], bids: [Bid]) -> Bool {
  chosen.size == group.size
    and (every ask in group { ask.at < bids.size and chosen.has(bids[ask.at]) })
    and (not (could_strike_a_deal(group) and are_their_bids(group, bids)) or can_be_met(chosen))
}

// ## Lemmas

// The lowest maximum that's no less than a catch does as well as that catch.
proof fn maximum_catches_suffice(catches: [Tonnes], asks: [Ask]) {
  require every ask in asks { catches.has(ask.package.max_catch) }
  claim are_enough_catches(catches, asks)

  prove every wanted: Tonnes {
    if any ask in asks { ask.package.allows_catch(wanted) } {
      any each in catches { stands_in_for_catch(each, wanted, asks) }
    }
  } by {
    willing = asks.filter(ask => ask.package.allows_catch(wanted))
    if willing.min_by(ask => ask.package.max_catch) is some(tightest) {
      prove stands_in_for_catch(tightest.package.max_catch, wanted, asks)
    }
  }
}

// The highest minimum that's no more than a season does as well as that season.
proof fn minimum_seasons_suffice(seasons: [Days], asks: [Ask]) {
  require every ask in asks { seasons.has(ask.package.min_season) }
  claim are_enough_seasons(seasons, asks)

  prove every wanted: Days {
    if any ask in asks { ask.package.allows_season(wanted) } {
      any each in seasons { stands_in_for_season(each, wanted, asks) }
    }
  } by {
    willing = asks.filter(ask => ask.package.allows_season(wanted))
    if willing.max_by(ask => ask.package.min_season) is some(tightest) {
      prove stands_in_for_season(tightest.package.min_season, wanted, asks)
    }
  }
}

// No bidders ask for less than the same number of the lowest do.
proof fn the_lowest_ask_least(parts: [Part], asks: [Ask]) {
  require is_ascending(asks) and parts.all_distinct(part => part.bidder) and is_backed(parts, asks)
  claim parts.size <= asks.size and asked(asks[..parts.size]) <= given(parts)
  decreases asks.size

  if parts.is_empty() { return }
  at = parts.find_where(part => part.bidder == asks[0].bidder) else 0
  rest = parts.without(at)

  the_lowest_ask_least(rest, asks[1..])
}

proof fn no_group_beats_the_lowest(
  fitting: Size,
  bidder: Size,
  asks: [Ask],
  is_new: [Bool],
  total_catch: Tonnes,
) {
  require is_ascending(asks)
  require every at in fitting..asks.size { asked(asks[..at + 1]) > total_catch }
  claim is_unbeaten(fitting, bidder, asks, is_new, total_catch)

  prove every parts: List<Part> {
    if fits(parts, is_new, total_catch) and is_backed(parts, asks) { parts.size <= fitting }
  } by {
    the_lowest_ask_least(parts, asks)
  }
}

// A bidder that isn't new does best with the newcomer that asks for least.
spec fn is_best_newcomer(newcomer: Size, at: Size, asks: [Ask], is_new: [Bool]) -> Bool {
  at < asks.size
    and newcomer < asks.size
    and (newcomer == at
      or (is_new.get(asks[at].bidder) != true
        and every ask in asks[..newcomer] { is_new.get(ask.bidder) != true }))
}

proof fn no_group_beats_a_lineup(
  best: Int,
  at: Size,
  newcomer: Size,
  asks: [Ask],
  is_new: [Bool],
  total_catch: Tonnes,
) {
  require is_ascending(asks) and asks.all_distinct(ask => ask.bidder)
  require is_best_newcomer(newcomer, at, asks, is_new)
  require every size: Int {
    if has_room_for(size, min(at, newcomer), max(at, newcomer), asks, total_catch) { size <= best }
  }

  claim is_unbeaten(best, asks[at].bidder, asks, is_new, total_catch)

  prove every parts: List<Part> {
    if fits(parts, is_new, total_catch)
        and is_backed(parts, asks)
        and any part in parts { part.bidder == asks[at].bidder } {
      parts.size <= best
    }
  } by {
    a_deal_has_room(parts, at, newcomer, asks, is_new, total_catch)
  }
}

proof fn a_deal_has_room(
  parts: [Part],
  at: Size,
  newcomer: Size,
  asks: [Ask],
  is_new: [Bool],
  total_catch: Tonnes,
) {
  require is_ascending(asks) and asks.all_distinct(ask => ask.bidder)
  require is_best_newcomer(newcomer, at, asks, is_new)
  require fits(parts, is_new, total_catch) and is_backed(parts, asks)
  require any part in parts { part.bidder == asks[at].bidder }
  claim has_room_for(parts.size, min(at, newcomer), max(at, newcomer), asks, total_catch)

  own = parts.find_where(part => part.bidder == asks[at].bidder) else return
  others = parts.without(own)
  the_lowest_ask_least(parts, asks)
  the_lowest_ask_least(others, asks)
  if newcomer == at { return }

  new = parts.find_where(part => is_new.get(part.bidder) == true) else return

  // Whichever newcomer the deal has, it gets no less than the lowest newcomer asks for.
  prove share_at(asks, newcomer) <= parts[new].tonnes
  the_lowest_ask_least(parts.without(new), asks)
  the_lowest_ask_least(others.without(if new < own { new } else { new - 1 }), asks)
}

proof fn a_deal_is_served(
  terms: Terms,
  bids: [Bid],
  names: [Name],
  asks: [Ask],
  newcomers: Newcomers,
  is_new: [Bool],
  largest: [List<Ask>],
) {
  require are_asks_of(asks, bids, names) and is_met_by(terms, bids)
  require newcomers.are_marked_in(is_new, names) and newcomers.are_party_to(terms)
  require every deal: Deal {
    if is_possible(deal, asks, is_new) { is_served(deal.parts, largest) }
  }

  claim every share in terms.shares {
    names.find(share.holder) is some(bidder) and has_group_of(largest, bidder, terms.shares.size)
  }

  prove every share in terms.shares { names.has(share.holder) }

  parts = terms.shares.map(share => Part {
    bidder: Size.of(names.find(share.holder) else 0) else 0,
    tonnes: share.tonnes,
  })

  prove every at, share in terms.shares { names.find(share.holder) == parts[at].bidder }
  prove parts.all_distinct(part => part.bidder)
  prove given(parts) == terms.total_catch
  deal = Deal { total_catch: terms.total_catch, season: terms.season, parts }
  prove is_possible(deal, asks, is_new)
}

proof fn every_deal_is_served(
  bids: [Bid],
  names: [Name],
  asks: [Ask],
  newcomers: Newcomers,
  is_new: [Bool],
  largest: [List<Ask>],
) {
  require are_asks_of(asks, bids, names) and newcomers.are_marked_in(is_new, names)
  require every deal: Deal {
    if is_possible(deal, asks, is_new) { is_served(deal.parts, largest) }
  }

  claim every deal: Terms {
    if newcomers.are_party_to(deal) and is_met_by(deal, bids) {
      every share in deal.shares {
        names.find(share.holder) is some(bidder) and has_group_of(largest, bidder, deal.shares.size)
      }
    }
  } by {
    a_deal_is_served(deal, bids, names, asks, newcomers, is_new, largest)
  }
}

// What's known of the chosen groups of asks is also true of their bids.
proof fn groups_carry_over(
  bids: [Bid],
  names: [Name],
  asks: [Ask],
  newcomers: Newcomers,
  is_new: [Bool],
  largest: [List<Ask>],
  chosen: [List<Ask>],
  groups: [List<Bid>],
  quorum: Size,
) {
  require are_asks_of(asks, bids, names) and are_their_bids(asks, bids)
  require newcomers.are_marked_in(is_new, names)
    and largest.size == names.size
    and are_groups_by_bidder(largest, asks, is_new)
  require every group in chosen { largest.has(group) }
  require every bidder in 0..largest.size { is_placed(bidder, largest, chosen, quorum) }
  require groups.size == chosen.size
    and every at, group in chosen { are_bids_for(groups[at], group, bids) }
  claim every group in groups {
    group.is_empty() or (newcomers.are_in(group) and can_be_met(group))
  }

  claim every bidder, best in largest {
    if best.size >= max(quorum, 1) {
      any group in groups { group.size >= best.size and has_bidder(group, names[bidder]) }
    }
  }
}
