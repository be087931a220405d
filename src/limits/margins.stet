// A delegation's secret margin. The search adds it to each of its minimum shares, so that even a
// text with nothing to spare doesn't show them.
import server/store
import ../policy { MarginPercent }

const million = 1_000_000
const one_percent = million / 100

type Millionths = Int where 0 <= it <= policy.max_margin_percent * one_percent

internal type Margin { millionths: Millionths }

pub Margin is store.Row
pub Margin is Equal

internal fn Margin.draw(percent: MarginPercent) -> Margin {
  // **Margins.** One is never more than the mediator's, and is only 0 if that is.
  claim (result.millionths == 0) == (percent == 0) and result.millionths <= percent * 10_000

  Margin { millionths: if percent == 0 { 0 } else { 1 + Random.below(percent * one_percent) } }
}

// True if the share is at least the minimum plus this margin. Claims use this, and the code
// doesn't.
internal spec fn Margin.is_cleared_by(self, share: Int, min_share: Int) -> Bool {
  share * 1_000_000 >= min_share * (1_000_000 + @millionths)
}
