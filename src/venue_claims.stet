// The terms in which claims describe the venue. None of this runs.
part of venue

// What the proofs rely on. Every change is proved to keep it true.
pub spec fn Venue.is_valid(self) -> Bool {
  @members_have_seats() and @seats_are_numbered() and @news_is_readable()
}

spec fn Venue.members_have_seats(self) -> Bool {
  every id: RoomId {
    if @rooms.row(id) is some(room) {
      every share in room.terms.shares { @seats.row((share.holder, id)) is not none }
    }
  }
}

spec fn Venue.seats_are_numbered(self) -> Bool {
  every name: Name {
    every id: RoomId {
      if @seats.row((name, id)) is some(seat) {
        @rooms.row(id) is not none
          and seat.number <= @seat_count(name)
          and @id_of(name, seat.number) == id
      }
    }
  }
}

spec fn Venue.news_is_readable(self) -> Bool {
  every name: Name {
    every number: Int {
      if @inboxes.row((name, number)) is some(delivery) {
        @entries.row(delivery.entry) is some(entry) and @seats.row((name, entry.room)) is not none
      }
    }
  }
}

// ## Rooms

pub spec fn Venue.room_row(self, id: Int) -> Room? { @rooms.row(id) }

pub spec fn Venue.has_quorums(self, quorum: Int) -> Bool {
  every id: RoomId {
    if @rooms.row(id) is some(room) { room.terms.shares.size >= quorum }
  }
}

// True if no room has gone, and only open ones have changed.
pub spec fn Venue.keeps_endings(self, before: Venue) -> Bool {
  every id: RoomId {
    if before.rooms.row(id) is some(was) {
      @rooms.row(id) is some(room) and (was.status is :open or identical(room, was))
    }
  }
}

// True if the room is as it was, or this member has left it at no cost to the others.
pub spec fn Venue.is_kept_or_left(self, before: Venue, id: Int, name: Name) -> Bool {
  identical(@rooms.row(id), before.rooms.row(id))
    or (before.rooms.row(id) is some(was)
      and @rooms.row(id) is some(room)
      and room.is_left_by(name, was))
}

// True if putting this in a room's place would let nobody join it.
spec fn Venue.admits_nobody(self, id: RoomId, room: Room) -> Bool {
  @rooms.row(id) is some(was) and every name: Name {
    if room.has(name) { was.has(name) }
  }
}

// ## What a delegation sees

pub spec fn Venue.seat_count(self, name: Name) -> Int { @seats.count_in(:under(name)) }

pub spec fn Venue.inbox_size(self, name: Name) -> Int { @inboxes.count_in(:under(name)) }

// The room that has this number for this delegation.
spec fn Venue.id_of(self, name: Name, number: Int) -> RoomId? { number_to_id(@seats, name, number) }

spec fn number_to_id(
  seats: store.Table<(Name, RoomId), Seat, store.InMemory, SeatIndexes>,
  name: Name,
  number: Int,
) -> RoomId? {
  opaque

  claim if result is some(id) {
    seats.row((name, id)) is some(seat) and seat.number == number
  } else {
    every id: RoomId {
      if seats.row((name, id)) is some(seat) { seat.number != number }
    }
  }

  ((_, id), _) = try seats.entries()
    .first_where((((holder, _), seat)) => holder == name and seat.number == number)
  id
}

// The same room, unless the delegation has left it.
pub spec fn Venue.room_seen(self, name: Name, number: Int) -> Room? {
  room = try @rooms.row(try @id_of(name, number))
  if room.has(name) { room } else { none }
}

pub spec fn Venue.heard(self, name: Name, number: Int) -> Notice? {
  delivery = try @inboxes.row((name, number))
  entry = try @entries.row(delivery.entry)
  seat = try @seats.row((name, entry.room))
  Notice { number, room: seat.number, event: entry.event }
}

// True if nothing that this delegation can read or count differs between the two venues.
pub spec fn Venue.looks_the_same_to(self, other: Venue, name: Name) -> Bool {
  @shows_the_same(other, name) and @speakers.row(name) == other.speakers.row(name)
}

spec fn Venue.shows_the_same(self, other: Venue, name: Name) -> Bool {
  @seat_count(name) == other.seat_count(name)
    and @inbox_size(name) == other.inbox_size(name)
    and (every number: Int {
      identical(@room_seen(name, number), other.room_seen(name, number))
    })
    and (every number: Int { @heard(name, number) == other.heard(name, number) })
}

// The watcher's number for the room that the sender has this number for, if both are in it.
pub spec fn Venue.shared_number(self, sender: Name, number: Int, watcher: Name) -> Size? {
  id = try @id_of(sender, number)
  seat = try @seats.row((watcher, id))
  if @has_member(id, sender) and @has_member(id, watcher) { seat.number } else { none }
}

// True if a room's members see it as it is now and have heard these events, and nobody else can
// tell that anything happened. A leaver only hears the first event.
spec fn Venue.shows_change(self, before: Venue, id: RoomId, events: [Event]) -> Bool {
  @rooms.row(id) is some(now) and every watcher: Name {
    if before.has_member(id, watcher) {
      count = if now.has(watcher) { events.size } else { min(events.size, 1) }
      before.seats.row((watcher, id)) is some(seat)
        and @seat_count(watcher) == before.seat_count(watcher)
        and @shows_room(before, watcher, seat.number, now)
        and @shows_news(before, watcher, seat.number, events, count)
    } else {
      @shows_the_same(before, watcher)
    }
  }
}

// Two changes to a room are one, as long as nobody joins and no leaver misses its first event.
proof fn changes_add_up(
  before: Venue,
  between: Venue,
  after: Venue,
  id: RoomId,
  first: [Event],
  second: [Event],
) {
  claim if between.shows_change(before, id, first)
      and after.shows_change(between, id, second)
      and identical(between.seats, before.seats)
      and identical(after.seats, before.seats)
      and (every name: Name {
        if between.has_member(id, name) { before.has_member(id, name) }
      })
      and (every name: Name {
        if after.has_member(id, name) {
          between.has_member(id, name)
        } else if before.has_member(id, name) {
          first.size == 1 and (second.is_empty() or not between.has_member(id, name))
        }
      }) {
    after.shows_change(before, id, first + second)
  }
}

spec fn Venue.shows_room(self, before: Venue, watcher: Name, own: Int, now: Room) -> Bool {
  every number: Int {
    if number != own {
      @room_seen(watcher, number) == before.room_seen(watcher, number)
    } else if now.has(watcher) {
      @room_seen(watcher, number) == now
    } else {
      @room_seen(watcher, number) is none
    }
  }
}

spec fn Venue.shows_news(
  self,
  before: Venue,
  watcher: Name,
  own: Int,
  events: [Event],
  count: Int,
) -> Bool {
  size = before.inbox_size(watcher)
  @inbox_size(watcher) == size + count and every number: Int {
    if size < number <= size + count and events.get(number - size - 1) is some(event) {
      @heard(watcher, number) is some(notice)
        and notice.number == number
        and notice.room == own
        and notice.event == event
    } else {
      @heard(watcher, number) == before.heard(watcher, number)
    }
  }
}

// True if old news is as it was, and the rest is about a room that its reader is in, either in
// `before` or in `other`.
pub spec fn Venue.has_only_told_members_of(self, before: Venue, other: Venue) -> Bool {
  keeps_entries = every entry: EventId {
    before.entries.row(entry) is none or identical(@entries.row(entry), before.entries.row(entry))
  }

  keeps_entries and every name: Name {
    every number: Int {
      @inboxes.row((name, number)) == before.inboxes.row((name, number))
        or (@inboxes.row((name, number)) is some(delivery)
          and @entries.row(delivery.entry) is some(entry)
          and (other.has_member(entry.room, name) or before.has_member(entry.room, name)))
    }
  }
}

// ## What each request does
// Each of these depends only on the one room, as its sender sees it.

spec fn Venue.refusal_to_act(self, name: Name, number: Int) -> Refusal? {
  room = @room_seen(name, number) else return :no_room
  if room.status is :open { none } else { :room_over }
}

spec fn Venue.refusal_to_accept(self, name: Name, number: Int, draft: Int) -> Refusal? {
  room = @room_seen(name, number) else return :no_room
  if room.status is :agreed and room.draft == draft and room.accepted.has(name) { return none }
  if room.status is not :open {
    :room_over
  } else if room.draft != draft {
    :stale_draft
  } else {
    none
  }
}

spec fn Venue.shows_acceptance(self, before: Venue, name: Name, number: Int, draft: Size) -> Bool {
  id = before.id_of(name, number) else return false
  (some(was), some(now)) = (before.rooms.row(id), @rooms.row(id)) else return false
  if was.accepted.has(name) { return identical(self, before) }
  now.is_accepted_by(name, was)
    and if now.status is :agreed {
      @shows_change(before, id, [:accepted(name, draft), :agreed(draft, now.terms)])
    } else {
      @shows_change(before, id, [:accepted(name, draft)])
    }
}

spec fn Venue.shows_amendment(self, before: Venue, name: Name, number: Int, terms: Terms) -> Bool {
  id = before.id_of(name, number) else return false
  (some(was), some(now)) = (before.rooms.row(id), @rooms.row(id)) else return false
  now.is_redraft(terms, was) and @shows_change(before, id, [:amended(name, now.draft, terms)])
}

spec fn Venue.shows_leaving(self, before: Venue, name: Name, number: Int, quorum: Int) -> Bool {
  before.id_of(name, number) is some(id) and @shows_departure(before, name, id, quorum)
}

spec fn Venue.shows_departure(self, before: Venue, name: Name, id: RoomId, quorum: Int) -> Bool {
  (some(was), some(now)) = (before.rooms.row(id), @rooms.row(id)) else return false
  if was.terms.shares.size > quorum and was.terms.shares.size >= 2 {
    now.is_redraft(was.terms.without(name), was)
      and @shows_change(before, id, [:left(name), :redrafted(now.draft, now.terms)])
  } else {
    now.is_closure_of(was) and @shows_change(before, id, [:left(name), :closed])
  }
}

// ## Loops over a text's parties

// True if the delegation has one more seat, in this room, exactly if it holds one of these shares.
spec fn Venue.has_seated(self, before: Venue, id: RoomId, name: Name, shares: [Share]) -> Bool {
  is_party = any share in shares { share.holder == name }
  @seat_count(name) == before.seat_count(name) + (if is_party { 1 } else { 0 })
    and every other: RoomId {
      if is_party and other == id {
        @seats.row((name, other)) is some(seat) and seat.number == @seat_count(name)
      } else {
        @seats.row((name, other)) == before.seats.row((name, other))
      }
    }
}

// The same for its inbox.
spec fn Venue.has_delivered(
  self,
  before: Venue,
  entry: EventId,
  name: Name,
  shares: [Share],
) -> Bool {
  is_party = any share in shares { share.holder == name }
  @inbox_size(name) == before.inbox_size(name) + (if is_party { 1 } else { 0 })
    and every number: Int {
      if is_party and number == @inbox_size(name) {
        @inboxes.row((name, number)) == Delivery { entry }
      } else {
        @inboxes.row((name, number)) == before.inboxes.row((name, number))
      }
    }
}
