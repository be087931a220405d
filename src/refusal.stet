// Why a request is turned down. No reason names a delegation or holds a number, so none can give
// away a limit.
pub table Refusal   | code: Str           | advice: Str {
  unknown_command   | "unknown-command"   | "that isn't a command here"
  bad_token         | "bad-token"         | "begin with hello and your token"
  try_later         | "try-later"         | "too many wrong tokens have come from your address"
  no_news           | "no-news"           | "you haven't had that much news"
  no_connections    | "no-connections"    | "close one of your other connections first"
  bad_syntax        | "bad-syntax"        | "the command's words or numbers are wrong"
  bad_package       | "bad-package"       | "a range runs backward, or the share is more than the catch"
  too_many_packages | "too-many-packages" | "send at most four"
  bad_shares        | "bad-shares"        | "give each party one share, and make them add up to the catch"
  no_revisions      | "no-revisions"      | "you have used all of your revisions"
  bad_message       | "bad-message"       | "a message is 1 to 1,000 bytes, with no control characters"
  no_messages       | "no-messages"       | "you have used all of your messages"
  no_room           | "no-room"           | "you aren't in a room with that number"
  room_over         | "room-over"         | "that room has agreed or closed"
  stale_draft       | "stale-draft"       | "that isn't the room's current draft"
  unchanged         | "unchanged"         | "that's the text already"
  bad_names         | "bad-names"         | "name other members, once each, and leave a quorum"
  already_met       | "already-met"       | "you already have an open room with just those members"
  own_limits        | "own-limits"        | "that's outside your own packages"
  wrong_round       | "wrong-round"       | "that isn't the next round"
  talks_over        | "talks-over"        | "the mediator has adjourned the talks"
}

pub fn Refusal.line(self) -> Text { "error {@code}: {@advice}" }
