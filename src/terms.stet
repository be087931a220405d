// The vocabulary of a treaty. Nothing here is secret.
import server/store
import ./refusal { Refusal }

pub const max_delegations = 64  // The largest fisheries commissions have about 50 members.
pub const max_tonnes = 1_000_000_000_000
pub const max_days = 366

pub type Tonnes = Int where 0 <= it <= max_tonnes
pub type Days = Int where 0 <= it <= max_days

// A delegation's name. It's a single word, so it can't pass for another part of a line.
pub type Name = Text
  where 1 <= it.size <= 32 and it.bytes.all(byte => byte is 'a'..='z' | '0'..='9' | '-')

// The listed delegations, once each and in name order.
pub type Roster = List<Name>
  where every later in 0..it.size {
    every earlier in 0..later { it[earlier] < it[later] }
  }

pub data Share { holder: Name, tonnes: Tonnes }

// A deal: the total catch, the season's length, and who gets how much of the catch.
pub type Terms {
  pub readonly total_catch: Tonnes,
  pub readonly season: Days,
  pub readonly shares: List<Share>,
} where shares.size <= max_delegations
  // **Shares.** They add up exactly to the catch, and nobody has two.
  claim @shares.sum(share => share.tonnes) == @total_catch
  claim every later in 0..@shares.size {
    every earlier in 0..later { @shares[earlier].holder != @shares[later].holder }
  }

pub Terms is store.Row
pub Terms is Equal

// Fails unless the shares divide up the catch.
pub fn Terms.new(total_catch: Tonnes, season: Days, shares: [Share]) -> Terms {
  claim if succeeds {
    result.total_catch == total_catch and result.season == season and result.shares == shares
  }

  if shares.size > max_delegations { fail Refusal.bad_shares }
  if shares.sum(share => share.tonnes) != total_catch { fail Refusal.bad_shares }
  for at, share in shares {
    if shares[..at].any(earlier => earlier.holder == share.holder) { fail Refusal.bad_shares }
  }

  Terms { total_catch, season, shares: copy shares }
}

pub fn Terms.parties(self) -> List<Name> { @shares.map(share => share.holder) }

pub fn Terms.share_of(self, name: Name) -> Tonnes? {
  @shares.first_where(share => share.holder == name)?.tonnes
}

pub spec fn Terms.has_party(self, name: Name) -> Bool {
  any share in @shares { share.holder == name }
}

// True if each party had a share in the earlier terms too, and no more than it has in these.
pub spec fn Terms.is_no_worse_than(self, earlier: Terms) -> Bool {
  @total_catch == earlier.total_catch and @season == earlier.season and every share in @shares {
    any was in earlier.shares { was.holder == share.holder and was.tonnes <= share.tonnes }
  }
}

// Returns these terms with some parties' shares added together, and split evenly among the others.
// Nobody's share falls, so whoever could accept the old terms can accept these, and no limits have
// to be consulted.
pub fn Terms.without(self, leavers: [Name]) -> Terms {
  require @shares.size > leavers.size

  claim result.total_catch == @total_catch and result.season == @season
  claim result.shares.size == @shares.size - leavers.size
  claim every share in result.shares {
    not leavers.has(share.holder) and any earlier in @shares {
      earlier.holder == share.holder and earlier.tonnes <= share.tonnes
    }
  }

  claim every share in @shares { leavers.has(share.holder) or result.has_party(share.holder) }

  var shares = copy @shares, freed = 0
  for leaver in leavers {
    at = shares.find_where(share => share.holder == leaver) else panic("each leaver is a party")
    freed += shares.remove(at).tonnes
  }

  (part, left_over) = (freed / shares.size, freed % shares.size)
  for place, edit share in shares {
    invariant shares.sum(each => each.tonnes)
      == @total_catch - freed + place * part + min(place, left_over)

    share.tonnes += part + if place < left_over { 1 } else { 0 }
  }

  Terms { total_catch: @total_catch, season: @season, shares }
}

// Returns the terms as the protocol writes them.
pub fn Terms.words(self) -> Text {
  shares = @shares.map(share => "{share.holder}={share.tonnes}").join(" ")
  "catch {@total_catch} season {@season} shares {shares}"
}
