// The proof that every member is left a package to choose. None of this runs.
part of choices

spec fn needed(members: [Member], total_catch: Tonnes, season: Days) -> Int {
  members.sum(member => member.need(total_catch, season))
}

// True if the chosen bids and the other members can all be met here, with exactly this to spare.
spec fn Corner.suits(self, chosen: [Bid], others: [Member]) -> Bool {
  opaque
  asked = chosen.sum(bid => bid.package.min_share) + needed(others, @total_catch, @season)
  @spare >= 0 and @spare == @total_catch - asked and every bid in chosen {
    bid.package.allows_catch(@total_catch) and bid.package.allows_season(@season)
  }
}

spec fn has_corner(members: [Member]) -> Bool {
  offered = members.flat_map(member => member.packages)
  any one in offered {
    any other in offered {
      needed(members, one.max_catch, other.min_season) <= one.max_catch
    }
  }
}

// It's at the lowest of the bids' maximum catches, and the highest of their minimum seasons.
proof fn a_group_has_a_corner(group: [Bid], members: [Member]) {
  require can_be_met(group) and members.size == group.size
  require every at, bid in group { members[at].packages.has(bid.package) }
  claim members.is_empty() or has_corner(members)

  one = group.min_by(bid => bid.package.max_catch) else return
  other = group.max_by(bid => bid.package.min_season) else return
  (total_catch, season) = (one.package.max_catch, other.package.min_season)

  prove needed(members, total_catch, season) <= group.sum(bid => bid.package.min_share)
}

proof fn a_corner_still_suits(corner: Corner, chosen: [Bid], members: [Member], at: Int, bid: Bid) {
  require 0 <= at < members.size and corner.suits(chosen, members[at..])
  claim if corner.after(members[at], bid.package) is some(next) {
    next.suits(chosen + [bid], members[at + 1..])
  }

  prove members[at..] == [members[at]] + members[at + 1..]
}

proof fn bids_meet_at(corner: Corner, chosen: [Bid]) {
  require corner.suits(chosen, []) and chosen.all_distinct(bid => bid.name)
  claim can_be_met(chosen)
}

proof fn a_member_has_a_package(corner: Corner, chosen: [Bid], members: [Member], at: Int) {
  require 0 <= at < members.size and corner.suits(chosen, members[at..])
  claim any package in members[at].packages { corner.after(members[at], package) is not none }

  prove members[at..][0].need(corner.total_catch, corner.season) <= corner.total_catch
}
