// What happens in the talks, and the line that tells a delegation about it.
import ./terms { Name, Terms }

// With a control character, such as CR, a message could pass for a line from the relay.
pub type Message = Text
  where 1 <= it.size <= 1_000 and not it.chars.any(c => c.is_unsafe_to_print())

// News for everyone, which is about no room.
pub type Bulletin = round_called(Size) | adjourned

pub type Event =
  | invited(Terms)
  | said(Name, Message)
  | amended(Name, draft: Size, Terms)
  | left(Name)
  | redrafted(draft: Size, Terms)
  | closed
  | accepted(Name, draft: Size)
  | agreed(draft: Size, Terms)
  | bulletin(Bulletin)

// Both numbers are the reader's own. A count that others shared would show their activity.
pub data Notice { number: Int, room: Int?, event: Event }

pub fn Notice.line(self) -> Text {
  what = match @event {
    :invited(terms) => "invited draft 1 {terms.words()}"
    :said(name, message) => "said {name} {message}"
    :amended(name, draft, terms) => "amended {name} draft {draft} {terms.words()}"
    :left(name) => "left {name}"
    :redrafted(draft, terms) => "redrafted draft {draft} {terms.words()}"
    :closed => "closed"
    :accepted(name, draft) => "accepted {name} draft {draft}"
    :agreed(draft, terms) => "agreed draft {draft} {terms.words()}"
    :bulletin(:round_called(round)) => "round {round} called"
    :bulletin(:adjourned) => "adjourned"
  }

  if @room is some(room) { "news {@number} room {room} {what}" } else { "news {@number} {what}" }
}
