// Draws up a text that a group could accept.
//
// Every number is drawn at random from all that the group would accept. A fixed rule would give the
// limits away: from the middle of a range you can work out its other end, and if what's spare were
// split evenly, your own part of it would tell you everyone's minimum share.
import ../terms { Days, Name, Share, Terms, Tonnes }
import ./packages { lies_within, overlaps, Package }

// One package of one delegation. Its `min_share` is the guarded share, and not the real minimum.
internal data Bid { name: Name, package: Package }

// True if the bids are from different delegations, and some deal would meet them all.
internal spec fn can_be_met(group: [Bid]) -> Bool {
  opaque
  group.all_distinct(bid => bid.name) and every bid in group {
    group.sum(each => each.package.min_share) <= bid.package.max_catch
      and every other in group { overlaps(bid.package, other.package) }
  }
}

// The catches and seasons on which some bids can all be met.
data Overlap { min_catch: Tonnes, max_catch: Tonnes, min_season: Days, max_season: Days }
  where min_catch <= max_catch and min_season <= max_season

fn overlap_of(group: [Bid]) -> Overlap? {
  claim if can_be_met(group) { result is not none }
  claim if result is some(overlap) {
    overlap.min_catch >= group.sum(bid => bid.package.min_share) and every bid in group {
      bid.package.min_catch <= overlap.min_catch
        and overlap.max_catch <= bid.package.max_catch
        and bid.package.min_season <= overlap.min_season
        and overlap.max_season <= bid.package.max_season
    }
  }

  var min_catch = try Tonnes.of(group.sum(bid => bid.package.min_share))
  var max_catch: Tonnes = terms.max_tonnes, min_season: Days = 0, max_season: Days = terms.max_days
  for bid in group {
    invariant if can_be_met(group) {
      min_catch <= max_catch and min_season <= max_season and every other in group {
        min_catch <= other.package.max_catch
          and other.package.min_catch <= max_catch
          and group.sum(each => each.package.min_share) <= max_catch
          and min_season <= other.package.max_season
          and other.package.min_season <= max_season
      }
    }

    min_catch = max(min_catch, bid.package.min_catch)
    max_catch = min(max_catch, bid.package.max_catch)
    min_season = max(min_season, bid.package.min_season)
    max_season = min(max_season, bid.package.max_season)
  }

  if min_catch > max_catch or min_season > max_season { return none }
  Overlap { min_catch, max_catch, min_season, max_season }
}

// Returns none if no deal meets all of the bids. Each has to be from a different delegation.
internal fn draw_up(group: [Bid]) -> Terms? {
  require 1 <= group.size <= terms.max_delegations

  claim if can_be_met(group) { result is not none }

  // **Texts.** Each member of the group has a share, and the text lies within the package it bid.
  claim if result is some(text) {
    text.shares.size == group.size and every at in 0..group.size {
      text.shares[at].holder == group[at].name
        and lies_within(text.total_catch, text.season, text.shares[at].tonnes, group[at].package)
    }
  }

  overlap = try overlap_of(group)
  total_catch = Tonnes(between(overlap.min_catch, overlap.max_catch))
  season = Days(between(overlap.min_season, overlap.max_season))
  extras = split(total_catch - group.sum(bid => bid.package.min_share), group.size)
  shares = List.filled_by(group.size, at => Share {
    holder: group[at].name,
    tonnes: group[at].package.min_share + extras[at],
  })

  Terms(total_catch, season, shares) catch _ { panic("a delegation is in the group twice") }
}

fn between(low: Tonnes, high: Tonnes) -> Tonnes {
  require low <= high

  claim low <= result <= high

  low + Random.below(high - low + 1)
}

// Cuts an amount at random places, which favors no part over another.
fn split(amount: Tonnes, part_count: Size) -> List<Tonnes> {
  require part_count > 0

  var cuts: List<Tonnes> = [0, amount]
  for _ in 1..part_count { cuts.push(between(0, amount)) }
  cuts.sort()
  List.filled_by(part_count, at => Tonnes(cuts[at + 1] - cuts[at]))
}
