// Chooses which package of each member a group's text is drawn from.
//
// Each member in turn gets one at random, from those that still leave a deal for the rest. With a
// fixed preference, a text would show that the packages ahead of its own didn't fit, and so answer
// four questions for one revision. A wide package is no likelier than a narrow one, or its owner
// could set that preference itself.
part choices_claims

import ../terms { Days, Name, Tonnes }
import ./drafts { Bid, can_be_met }
import ./packages { Package }

data Member { name: Name, packages: List<Package> }

// A catch and a season that a group could agree on, and what's left once each member has the least
// that it would take. As in the search, only maximum catches and minimum seasons have to be tried.
data Corner { total_catch: Tonnes, season: Days, spare: Int }

const out_of_reach = terms.max_tonnes + 1

type Need = Int where 0 <= it <= out_of_reach

// Returns a bid for each member of the group. It doesn't depend on which bids the group has now.
internal fn choose_bids(group: [Bid], bids: [Bid]) -> List<Bid> {
  proved require can_be_met(group) and every bid in group { bids.has(bid) }
  claim can_be_met(result) and every bid in result { bids.has(bid) }
  claim result.size == group.size and every at, bid in result { bid.name == group[at].name }

  members = group.map(bid => member_of(bid.name, bids))
  proof a_group_has_a_corner(group, members)
  var corners = corners_of(members), chosen = List<Bid>()
  for at, member in members {
    invariant corners.size > 0 or members.is_empty()
    invariant chosen.size == at
      and every place, each in chosen { each.name == group[place].name and bids.has(each) }
    invariant every corner in corners { corner.suits(chosen, members[at..]) }

    possible = member.packages.filter(package => {
      corners.any(corner => corner.after(member, package) is not none)
    })

    proof a_member_has_a_package(corners[0], chosen, members, at)
    package = one_of(possible)
    bid = Bid { name: member.name, package }
    prove every corner in corners {
      if corner.after(member, package) is some(next) {
        next.suits(chosen + [bid], members[at + 1..])
      }
    } by {
      a_corner_still_suits(corner, chosen, members, at, bid)
    }

    corners = corners.filter_map(corner => corner.after(member, package))
    chosen.push(bid)
  }

  proof if corners.first() is some(corner) { bids_meet_at(corner, chosen) }
  chosen
}

fn one_of(possible: [Package]) -> Package {
  // A panic would cost the sender its revision, and its invitations.
  proved require possible.size > 0

  possible[Random.below(possible.size)]
}

fn member_of(name: Name, bids: [Bid]) -> Member {
  claim result.name == name
  claim every package in result.packages { bids.has(Bid { name, package }) }
  claim every bid in bids { bid.name != name or result.packages.has(bid.package) }

  Member { name, packages: bids.filter(bid => bid.name == name).map(bid => bid.package) }
}

// Returns the lowest share that the member would take, or `out_of_reach` if none would do.
fn Member.need(self, total_catch: Tonnes, season: Days) -> Need {
  claim every package in @packages {
    if package.allows_catch(total_catch) and package.allows_season(season) {
      result <= package.min_share
    }
  }

  claim result == out_of_reach or any package in @packages {
    package.allows(total_catch, season, package.min_share) and result == package.min_share
  }

  var lowest: Need = out_of_reach
  for package in @packages {
    if package.allows_catch(total_catch) and package.allows_season(season) {
      lowest = min(lowest, package.min_share)
    }
  }

  lowest
}

fn corners_of(members: [Member]) -> List<Corner> {
  claim every corner in result { corner.suits([], members) }
  claim if has_corner(members) { result.size > 0 }

  offered = members.flat_map(member => member.packages)
  seasons = Set.of(offered.map(package => package.min_season)).keys()
  catches = Set.of(offered.map(package => package.max_catch)).keys()
  var corners = List<Corner>()
  for row, total_catch in catches {
    invariant corners.size > 0 or every done in catches[..row] {
      every season in seasons { needed(members, done, season) > done }
    }

    for column, season in seasons {
      invariant corners.size > 0
        or every done in seasons[..column] { needed(members, total_catch, done) > total_catch }

      if corner_at(members, total_catch, season) is some(corner) { corners.push(corner) }
    }
  }

  corners
}

fn corner_at(members: [Member], total_catch: Tonnes, season: Days) -> Corner? {
  claim (result is none) == (needed(members, total_catch, season) > total_catch)
  claim if result is some(corner) { corner.suits([], members) }

  var spare: Int = total_catch
  for member in members {
    spare -= member.need(total_catch, season)
    if spare < 0 { return none }
  }

  Corner { total_catch, season, spare }
}

// Returns this corner once the member is held to this package, unless that rules it out.
fn Corner.after(self, member: Member, package: Package) -> Corner? {
  if not (package.allows_catch(@total_catch) and package.allows_season(@season)) { return none }
  spare = @spare + member.need(@total_catch, @season) - package.min_share
  if spare < 0 { none } else { Corner { ..self, spare } }
}
