// What happens in a room, and the line that tells a member about it.
import ./terms { Terms }

pub type Event = invited(Terms)

// Both numbers are the reader's own. A count that others shared would show their activity.
pub data Notice { number: Int, room: Int, event: Event }

pub fn Notice.line(self) -> Text {
  what = match @event {
    :invited(terms) => "invited draft 1 {terms.words()}"
  }

  "news {@number} room {@room} {what}"
}
