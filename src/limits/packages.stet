// A delegation's secret limits. Code outside this folder can make a package, but can't read one.
import server/store
import ../refusal { Refusal }
import ../terms { Days, Name, Terms, Tonnes }

pub const max_packages = 4

// One kind of deal that a delegation would accept. Each range includes both of its ends.
pub type Package {
  internal min_catch: Tonnes,
  internal max_catch: Tonnes,
  internal min_season: Days,
  internal max_season: Days,
  internal min_share: Tonnes,
} where min_catch <= max_catch and min_season <= max_season and min_share <= max_catch

pub Package is store.Row
pub Package is Equal

pub type Packages = List<Package> where 1 <= it.size <= max_packages

// Fails if no deal could lie within the package.
pub fn Package.new(
  total_catch: (Tonnes, Tonnes),
  season: (Days, Days),
  min_share: Tonnes,
) -> Package {
  (min_catch, max_catch) = total_catch
  (min_season, max_season) = season
  if min_catch > max_catch or min_season > max_season or min_share > max_catch {
    fail Refusal.bad_package
  }

  Package { min_catch, max_catch, min_season, max_season, min_share }
}

// What it means for a deal to lie within a package. Claims use this, and the code doesn't.
internal spec fn lies_within(total_catch: Int, season: Int, share: Int, package: Package) -> Bool {
  package.min_catch <= total_catch <= package.max_catch
    and package.min_season <= season <= package.max_season
    and package.min_share <= share
}

// True if they have a catch and a season in common.
internal spec fn overlaps(one: Package, other: Package) -> Bool {
  max(one.min_catch, other.min_catch) <= min(one.max_catch, other.max_catch)
    and max(one.min_season, other.min_season) <= min(one.max_season, other.max_season)
}

internal fn Package.allows_catch(self, total_catch: Tonnes) -> Bool {
  @min_catch <= total_catch <= @max_catch
}

internal fn Package.allows_season(self, season: Days) -> Bool {
  @min_season <= season <= @max_season
}

internal fn Package.allows(self, total_catch: Tonnes, season: Days, share: Tonnes) -> Bool {
  @allows_catch(total_catch) and @allows_season(season) and share >= @min_share
}

// Returns whether the terms give this party a deal that lies within one of these packages. No
// package comes out of the vault, so a caller can only ask about those that it was just sent.
pub fn admit(packages: [Package], name: Name, terms: Terms) -> Bool {
  claim result == any share in terms.shares {
    share.holder == name and any package in packages {
      lies_within(terms.total_catch, terms.season, share.tonnes, package)
    }
  }

  tonnes = terms.share_of(name) else return false
  packages.any(package => package.allows(terms.total_catch, terms.season, tonnes))
}
