// A delegation's secret margin. The search adds it to each of its minimum shares, so that even a
// text with nothing to spare doesn't show them.
import server/store
import ../policy { MarginPercent }
import ./packages { Package }

const million = 1_000_000
const one_percent = million / 100

type Millionths = Int where 0 <= it <= policy.max_margin_percent * one_percent

internal type Margin { millionths: Millionths }

pub Margin is store.Row
pub Margin is Equal

internal fn Margin.draw(percent: MarginPercent) -> Margin {
  claim result.is_within(percent)

  Margin { millionths: if percent == 0 { 0 } else { 1 + Random.below(percent * one_percent) } }
}

// Returns the package with its guarded share in place of its minimum, or none if that's more than
// its highest catch.
internal fn Margin.guard(self, package: Package) -> Package? {
  // **Guarded shares.** One is the least whole share that clears the margin.
  claim if result is some(guarded) {
    identical(guarded, Package { ..package, min_share: guarded.min_share }) and every share: Int {
      (share >= guarded.min_share) == @is_cleared_by(share, package.min_share)
    }
  } else {
    not @is_cleared_by(package.max_catch, package.min_share)
  }

  // It's above the minimum, unless the margin or the minimum is 0.
  claim if result is some(guarded) {
    guarded.min_share >= package.min_share
      and (guarded.min_share > package.min_share) == (@millionths > 0 and package.min_share > 0)
  }

  min_share = package.min_share + (package.min_share * @millionths).ceil_div(million)
  if min_share > package.max_catch { none } else { Package { ..package, min_share } }
}

// ## For claims

// True if it's no more than the mediator's, and is only 0 if that is.
internal spec fn Margin.is_within(self, percent: Int) -> Bool {
  (@millionths == 0) == (percent == 0) and @millionths <= percent * 10_000
}

// True if the share is at least the minimum plus this margin.
internal spec fn Margin.is_cleared_by(self, share: Int, min_share: Int) -> Bool {
  share * 1_000_000 >= min_share * (1_000_000 + @millionths)
}
