// The terms in which claims describe the venue. None of this runs.
part of venue

// What the proofs rely on. Every change is proved to keep it true.
pub spec fn Venue.is_valid(self) -> Bool {
  @members_have_seats() and @seats_are_numbered() and @news_is_readable()
}

spec fn Venue.members_have_seats(self) -> Bool {
  every id: RoomId {
    if @rooms.row(id) is some(room) {
      every share in room.terms.shares { @seats.row((share.holder, id)) is not none }
    }
  }
}

spec fn Venue.seats_are_numbered(self) -> Bool {
  every name: Name {
    every id: RoomId {
      if @seats.row((name, id)) is some(seat) {
        @rooms.row(id) is not none and seat.number <= @seat_count(name) and every other: RoomId {
          if @seats.row((name, other)) is some(twin) and twin.number == seat.number { other == id }
        }
      }
    }
  }
}

spec fn Venue.news_is_readable(self) -> Bool {
  every name: Name {
    every number: Int {
      if @inboxes.row((name, number)) is some(delivery) {
        @entries.row(delivery.entry) is some(entry) and @seats.row((name, entry.room)) is not none
      }
    }
  }
}

// ## Rooms

pub spec fn Venue.room_row(self, id: Int) -> Room? { @rooms.row(id) }

pub spec fn Venue.has_quorums(self, quorum: Int) -> Bool {
  every id: RoomId {
    if @rooms.row(id) is some(room) { room.terms.shares.size >= quorum }
  }
}

// True if the room is as it was, or this member has left it at no cost to the others.
pub spec fn Venue.is_kept_or_left(self, before: Venue, id: Int, name: Name) -> Bool {
  identical(@rooms.row(id), before.rooms.row(id))
    or (before.rooms.row(id) is some(was)
      and @rooms.row(id) is some(room)
      and room.is_left_by(name, was))
}

// ## What a delegation sees

pub spec fn Venue.seat_count(self, name: Name) -> Int { @seats.count_in(:under(name)) }

pub spec fn Venue.inbox_size(self, name: Name) -> Int { @inboxes.count_in(:under(name)) }

// The room that has this number for this delegation.
spec fn Venue.id_of(self, name: Name, number: Int) -> RoomId? { number_to_id(@seats, name, number) }

spec fn number_to_id(
  seats: store.Table<(Name, RoomId), Seat, store.InMemory, SeatIndexes>,
  name: Name,
  number: Int,
) -> RoomId? {
  opaque

  claim if result is some(id) {
    seats.row((name, id)) is some(seat) and seat.number == number
  } else {
    every id: RoomId {
      if seats.row((name, id)) is some(seat) { seat.number != number }
    }
  }

  ((_, id), _) = try seats.entries()
    .first_where((((holder, _), seat)) => holder == name and seat.number == number)
  id
}

// The same room, unless the delegation has left it.
pub spec fn Venue.room_seen(self, name: Name, number: Int) -> Room? {
  room = try @rooms.row(try @id_of(name, number))
  if room.has(name) { room } else { none }
}

pub spec fn Venue.heard(self, name: Name, number: Int) -> Notice? {
  delivery = try @inboxes.row((name, number))
  entry = try @entries.row(delivery.entry)
  seat = try @seats.row((name, entry.room))
  Notice { number, room: seat.number, event: entry.event }
}

// True if old news is as it was, and the rest is about a room that its reader is in, either in
// `before` or in `other`.
pub spec fn Venue.has_only_told_members_of(self, before: Venue, other: Venue) -> Bool {
  keeps_entries = every entry: EventId {
    before.entries.row(entry) is none or identical(@entries.row(entry), before.entries.row(entry))
  }

  keeps_entries and every name: Name {
    every number: Int {
      @inboxes.row((name, number)) == before.inboxes.row((name, number))
        or (@inboxes.row((name, number)) is some(delivery)
          and @entries.row(delivery.entry) is some(entry)
          and (other.has_member(entry.room, name) or before.has_member(entry.room, name)))
    }
  }
}

// ## Loops over a text's parties

// True if the delegation has one more seat, in this room, exactly if it holds one of these shares.
spec fn Venue.has_seated(self, before: Venue, id: RoomId, name: Name, shares: [Share]) -> Bool {
  is_party = any share in shares { share.holder == name }
  @seat_count(name) == before.seat_count(name) + (if is_party { 1 } else { 0 })
    and every other: RoomId {
      if is_party and other == id {
        @seats.row((name, other)) is some(seat) and seat.number == @seat_count(name)
      } else {
        @seats.row((name, other)) == before.seats.row((name, other))
      }
    }
}

// The same for its inbox.
spec fn Venue.has_delivered(
  self,
  before: Venue,
  entry: EventId,
  name: Name,
  shares: [Share],
) -> Bool {
  is_party = any share in shares { share.holder == name }
  @inbox_size(name) == before.inbox_size(name) + (if is_party { 1 } else { 0 })
    and every number: Int {
      if is_party and number == @inbox_size(name) {
        @inboxes.row((name, number)) == Delivery { entry }
      } else {
        @inboxes.row((name, number)) == before.inboxes.row((name, number))
      }
    }
}
