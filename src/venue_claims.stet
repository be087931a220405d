// The terms in which claims describe the venue. None of this runs.
part of venue

// What the proofs rely on. Every change is proved to keep it true.
pub spec fn Venue.is_valid(self) -> Bool {
  @members_have_seats()
    and @seats_are_numbered()
    and @seats_are_in_order()
    and @news_is_readable()
    and @agreements_are_real()
}

spec fn Venue.members_have_seats(self) -> Bool {
  every id: RoomId {
    if @rooms.row(id) is some(room) {
      every share in room.terms.shares { @seats.row((share.holder, id)) is not none }
    }
  }
}

spec fn Venue.seats_are_numbered(self) -> Bool {
  every name: Name {
    every id: RoomId {
      if @seats.row((name, id)) is some(seat) {
        @rooms.row(id) is not none
          and seat.number <= @seat_count(name)
          and @id_of(name, seat.number) == id
      }
    }
  }
}

// A later room has a higher id, and a higher number for each of its members.
spec fn Venue.seats_are_in_order(self) -> Bool {
  numbers_rise_with_ids(@seats)
    and every id: RoomId { @rooms.row(id) is none or id <= @rooms.count_in(:all) }
}

spec fn numbers_rise_with_ids(
  seats: store.Table<(Name, RoomId), Seat, store.InMemory, SeatIndexes>,
) -> Bool {
  opaque

  every name: Name {
    every id: RoomId {
      every later: RoomId {
        if id < later
            and seats.row((name, id)) is some(seat)
            and seats.row((name, later)) is some(next) {
          seat.number < next.number
        }
      }
    }
  }
}

spec fn Venue.news_is_readable(self) -> Bool {
  every name: Name {
    every number: Int {
      if @inboxes.row((name, number)) is some(delivery) {
        @entries.row(delivery.entry) is some(entry)
          and if entry.room is some(id) { @seats.row((name, id)) is not none }
      }
    }
  }
}

spec fn Venue.agreements_are_real(self) -> Bool {
  every key: EventId {
    if @entries.row(key) is some(entry) and entry.event is :agreed(_, terms) {
      entry.room is some(id) and @has_agreed(id, terms)
    }
  }
}

// ## Rooms

spec fn Venue.has_agreed(self, id: RoomId, terms: Terms) -> Bool {
  @rooms.row(id) is some(room) and room.status is :agreed and room.terms == terms
}

pub spec fn Venue.room_row(self, id: Int) -> Room? { @rooms.row(id) }

pub spec fn Venue.has_quorums(self, quorum: Int) -> Bool {
  every id: RoomId {
    if @rooms.row(id) is some(room) { room.terms.shares.size >= quorum }
  }
}

// True if no room has gone, and only open ones have changed.
pub spec fn Venue.keeps_endings(self, before: Venue) -> Bool {
  every id: RoomId {
    if before.rooms.row(id) is some(was) {
      @rooms.row(id) is some(room) and (was.status is :open or identical(room, was))
    }
  }
}

// True if the room is as it was, or this member has left it at no cost to the others.
pub spec fn Venue.is_kept_or_left(self, before: Venue, id: Int, name: Name) -> Bool {
  identical(@rooms.row(id), before.rooms.row(id))
    or (before.rooms.row(id) is some(was)
      and @rooms.row(id) is some(room)
      and room.is_left_by(name, was))
}

// True if the room is as it was, or was open and has only closed.
pub spec fn Venue.is_kept_or_closed(self, before: Venue, id: Int) -> Bool {
  identical(@rooms.row(id), before.rooms.row(id))
    or (before.rooms.row(id) is some(was)
      and was.status is :open
      and @rooms.row(id) is some(room)
      and room.is_closure_of(was))
}

pub spec fn Venue.has_no_open_room(self) -> Bool {
  every id: RoomId {
    if @rooms.row(id) is some(room) { room.status is not :open }
  }
}

// True if the room is open, and putting this in its place would let nobody join it.
spec fn Venue.can_become(self, id: RoomId, room: Room) -> Bool {
  @rooms.row(id) is some(was) and was.status is :open and every name: Name {
    if room.has(name) { was.has(name) }
  }
}

// ## What a delegation sees

pub spec fn Venue.seat_count(self, name: Name) -> Int { @seats.count_in(:under(name)) }

pub spec fn Venue.inbox_size(self, name: Name) -> Int { @inboxes.count_in(:under(name)) }

// The room that has this number for this delegation.
spec fn Venue.id_of(self, name: Name, number: Int) -> RoomId? { number_to_id(@seats, name, number) }

spec fn number_to_id(
  seats: store.Table<(Name, RoomId), Seat, store.InMemory, SeatIndexes>,
  name: Name,
  number: Int,
) -> RoomId? {
  opaque

  claim if result is some(id) {
    seats.row((name, id)) is some(seat) and seat.number == number
  } else {
    every id: RoomId {
      if seats.row((name, id)) is some(seat) { seat.number != number }
    }
  }

  ((_, id), _) = try seats.entries()
    .first_where((((holder, _), seat)) => holder == name and seat.number == number)
  id
}

// The same room, unless the delegation has left it.
pub spec fn Venue.room_seen(self, name: Name, number: Int) -> Room? {
  room = try @rooms.row(try @id_of(name, number))
  if room.has(name) { room } else { none }
}

pub spec fn Venue.heard(self, name: Name, number: Int) -> Notice? {
  delivery = try @inboxes.row((name, number))
  entry = try @entries.row(delivery.entry)
  id = entry.room else return Notice { number, room: none, event: entry.event }
  seat = try @seats.row((name, id))
  Notice { number, room: seat.number, event: entry.event }
}

// True if nothing that this delegation can read or count differs between the two venues.
pub spec fn Venue.looks_the_same_to(self, other: Venue, name: Name) -> Bool {
  @shows_the_same(other, name) and @speakers.row(name) == other.speakers.row(name)
}

// True if nobody else's count of messages has changed.
pub spec fn Venue.speaks_only_for(self, before: Venue, name: Name) -> Bool {
  every other: Name {
    other == name or @speakers.row(other) == before.speakers.row(other)
  }
}

pub spec fn Venue.shows_the_same(self, other: Venue, name: Name) -> Bool {
  @seat_count(name) == other.seat_count(name)
    and @inbox_size(name) == other.inbox_size(name)
    and (every number: Int {
      identical(@room_seen(name, number), other.room_seen(name, number))
    })
    and (every number: Int { @heard(name, number) == other.heard(name, number) })
}

// The watcher's number for the room that the sender has this number for, if both are in it.
pub spec fn Venue.shared_number(self, sender: Name, number: Int, watcher: Name) -> Size? {
  id = try @id_of(sender, number)
  seat = try @seats.row((watcher, id))
  if @has_member(id, sender) and @has_member(id, watcher) { seat.number } else { none }
}

// True if a room's members see it as it is now and have heard these events, and nobody else can
// tell that anything happened. A leaver only hears the first event.
spec fn Venue.shows_change(self, before: Venue, id: RoomId, events: [Event]) -> Bool {
  @rooms.row(id) is some(now) and every watcher: Name {
    if before.has_member(id, watcher) {
      count = if now.has(watcher) { events.size } else { min(events.size, 1) }
      before.seats.row((watcher, id)) is some(seat)
        and @seat_count(watcher) == before.seat_count(watcher)
        and @shows_room(before, watcher, seat.number, now)
        and @shows_news(before, watcher, seat.number, events, count)
    } else {
      @shows_the_same(before, watcher)
    }
  }
}

// Two changes to a room are one, as long as nobody joins and no leaver misses its first event.
proof fn changes_add_up(
  before: Venue,
  between: Venue,
  after: Venue,
  id: RoomId,
  first: [Event],
  second: [Event],
) {
  claim if between.shows_change(before, id, first)
      and after.shows_change(between, id, second)
      and identical(between.seats, before.seats)
      and identical(after.seats, before.seats)
      and (every name: Name {
        if between.has_member(id, name) { before.has_member(id, name) }
      })
      and (every name: Name {
        if after.has_member(id, name) {
          between.has_member(id, name)
        } else if before.has_member(id, name) {
          first.size == 1 and (second.is_empty() or not between.has_member(id, name))
        }
      }) {
    after.shows_change(before, id, first + second)
  }
}

spec fn Venue.shows_room(self, before: Venue, watcher: Name, own: Int, now: Room) -> Bool {
  every number: Int {
    if number != own {
      @room_seen(watcher, number) == before.room_seen(watcher, number)
    } else if now.has(watcher) {
      @room_seen(watcher, number) == now
    } else {
      @room_seen(watcher, number) is none
    }
  }
}

spec fn Venue.shows_news(
  self,
  before: Venue,
  watcher: Name,
  own: Int?,
  events: [Event],
  count: Int,
) -> Bool {
  size = before.inbox_size(watcher)
  @inbox_size(watcher) == size + count and every number: Int {
    if size < number <= size + count and events.get(number - size - 1) is some(event) {
      @heard(watcher, number) is some(notice)
        and notice.number == number
        and notice.room == own
        and notice.event == event
    } else {
      @heard(watcher, number) == before.heard(watcher, number)
    }
  }
}

// True if old news is as it was, and the rest is a bulletin or about a room that its reader is in,
// either in `before` or in `other`.
pub spec fn Venue.has_only_told_members_of(self, before: Venue, other: Venue) -> Bool {
  keeps_entries = every entry: EventId {
    before.entries.row(entry) is none or identical(@entries.row(entry), before.entries.row(entry))
  }

  keeps_entries and every name: Name {
    every number: Int {
      @inboxes.row((name, number)) == before.inboxes.row((name, number))
        or (@inboxes.row((name, number)) is some(delivery)
          and @entries.row(delivery.entry) is some(entry)
          and if entry.room is some(id) {
            other.has_member(id, name) or before.has_member(id, name)
          } else {
            entry.event is :bulletin(_)
          })
    }
  }
}

// ## What each request does
// Each of these depends only on its sender's rooms, as it sees them.

pub spec fn Venue.refusal_to_act(self, name: Name, number: Int) -> Refusal? {
  room = @room_seen(name, number) else return :no_room
  if room.status is :open { none } else { :room_over }
}

spec fn Venue.refusal_to_accept(self, name: Name, number: Int, draft: Int) -> Refusal? {
  room = @room_seen(name, number) else return :no_room
  if room.status is :agreed and room.draft == draft and room.accepted.has(name) { return none }
  if room.status is not :open {
    :room_over
  } else if room.draft != draft {
    :stale_draft
  } else {
    none
  }
}

pub spec fn Venue.refusal_to_step_aside(
  self,
  name: Name,
  number: Int,
  left_out: [Name],
  quorum: Quorum,
) -> Refusal? {
  room = @room_seen(name, number) else return :no_room
  if room.status is not :open {
    :room_over
  } else if not room.can_leave_out(name, left_out, quorum) {
    :bad_names
  } else if @sits_with_just(name, room.terms.without(left_out)) {
    :already_met
  } else {
    none
  }
}

// A request about a room, without its sender's number for that room.
pub type Act = say(Message) | accept(draft: Size) | amend(Terms) | aside(List<Name>) | leave(Quorum)

// True if the act was carried out in the room that its sender has this number for.
pub spec fn Venue.shows_act(self, before: Venue, sender: Name, number: Int, act: Act) -> Bool {
  opaque
  before.id_of(sender, number) is some(id)
    and before.has_member(id, sender)
    and @shows_act_in(before, sender, id, act)
}

spec fn Venue.shows_act_in(self, before: Venue, sender: Name, id: RoomId, act: Act) -> Bool {
  (some(was), some(now)) = (before.rooms.row(id), @rooms.row(id)) else return false
  if act is :accept(_) and was.accepted.has(sender) { return identical(self, before) }
  is_outcome(now, was, sender, act) and match act {
    :aside(left_out) => @shows_aside(before, was, left_out)
    :accept(_) if now.status is :agreed =>
      @shows_agreement(before, id, events_of(now, sender, act), now.terms)
    else => @shows_change(before, id, events_of(now, sender, act))
  }
}

// True if the room's members who weren't left out have a new room, and nobody else can tell.
pub spec fn Venue.shows_aside(self, before: Venue, room: Room, left_out: [Name]) -> Bool {
  if room.terms.shares.size <= left_out.size { return false }
  terms = room.terms.without(left_out)
  every watcher: Name {
    if room.has(watcher) and not left_out.has(watcher) {
      @shows_invitation(before, watcher, terms)
    } else {
      @shows_the_same(before, watcher)
    }
  }
}

spec fn is_outcome(now: Room, was: Room, sender: Name, act: Act) -> Bool {
  match act {
    :say(_) | :aside(_) => now == was
    :accept(_) => now.is_accepted_by(sender, was)
    :amend(terms) => now.is_redraft(terms, was)
    :leave(quorum) if was.terms.shares.size > quorum =>
      now.is_redraft(was.terms.without([sender]), was)
    :leave(_) => now.is_closure_of(was)
  }
}

spec fn events_of(now: Room, sender: Name, act: Act) -> [Event] {
  match act {
    :say(message) => [:said(sender, message)]
    :accept(draft) if now.status is :agreed => [:accepted(sender, draft), :agreed(draft, now.terms)]
    :accept(draft) => [:accepted(sender, draft)]
    :amend(terms) => [:amended(sender, now.draft, terms)]
    :aside(_) => []
    :leave(_) if now.status is :closed => [:left(sender), :closed]
    :leave(_) => [:left(sender), :redrafted(now.draft, now.terms)]
  }
}

// One venue's state before and after an act, and its sender's number for the room.
pub spec data Run { before: Venue, after: Venue, number: Int }

pub proof fn an_act_looks_the_same(one: Run, other: Run, sender: Name, act: Act, watcher: Name) {
  require one.before.is_valid() and other.before.is_valid()
  require one.before.shows_the_same(other.before, watcher)
  require one.after.shows_act(one.before, sender, one.number, act)
  require other.after.shows_act(other.before, sender, other.number, act)
  require one.before.shared_number(sender, one.number, watcher) is some(own)
    and other.before.shared_number(sender, other.number, watcher) == own
  claim one.after.shows_the_same(other.after, watcher)

  own = one.before.shared_number(sender, one.number, watcher) else return
  id = one.before.id_of(sender, one.number) else return
  other_id = other.before.id_of(sender, other.number) else return
  prove one.after.shows_act_in(one.before, sender, id, act)
  prove other.after.shows_act_in(other.before, sender, other_id, act)
  was = one.before.rooms.row(id) else return
  prove identical(one.before.room_seen(watcher, own), some(was))
  prove identical(other.before.room_seen(watcher, own), other.before.rooms.row(other_id))
  prove identical(other.before.rooms.row(other_id), some(was))
  if act is :accept(_) and was.accepted.has(sender) { return }
  if act is :aside(_) { return }

  now = one.after.rooms.row(id) else return
  prove identical(other.after.rooms.row(other_id), some(now))
  events = events_of(now, sender, act)
  if act is :accept(_) and now.status is :agreed {
    an_agreement_looks_the_same(one, other, id, other_id, events, now, watcher)
    return
  }

  count = if now.has(watcher) { events.size } else { min(events.size, 1) }
  prove one.after.shows_room(one.before, watcher, own, now)
    and one.after.shows_news(one.before, watcher, own, events, count)
  prove other.after.shows_room(other.before, watcher, own, now)
    and other.after.shows_news(other.before, watcher, own, events, count)
}

pub proof fn an_act_elsewhere_is_unseen(run: Run, sender: Name, act: Act, watcher: Name) {
  require run.before.is_valid() and run.after.shows_act(run.before, sender, run.number, act)
  require run.before.shared_number(sender, run.number, watcher) is none
  claim run.after.shows_the_same(run.before, watcher)

  id = run.before.id_of(sender, run.number) else return
  prove not run.before.has_member(id, watcher)
}

// ## Leftover rooms

// True if the sender's room has just agreed, and each other room that was open among its parties
// has closed. Any other room has to be as it was.
pub spec fn Venue.has_closed_just_leftovers(
  self,
  before: Venue,
  sender: Name,
  number: Int,
) -> Bool {
  id = before.id_of(sender, number) else return false
  (some(was), some(now)) = (before.rooms.row(id), @rooms.row(id)) else return false
  has_just_agreed = was.status is :open and now.status is :agreed
  every other: RoomId {
    other == id
      or if has_just_agreed
          and before.rooms.row(other) is some(room)
          and room.is_leftover_of(now.terms) {
            @rooms.row(other) is some(closed) and closed.is_closure_of(room)
          } else {
            identical(@rooms.row(other), before.rooms.row(other))
          }
  }
}

// True if a room's members have heard these events, and then its treaty's leftovers have closed.
spec fn Venue.shows_agreement(
  self,
  before: Venue,
  id: RoomId,
  events: [Event],
  treaty: Terms,
) -> Bool {
  any agreed: Venue {
    agreed.shows_change(before, id, events)
      and identical(agreed.rooms.row(id), @rooms.row(id))
      and @shows_leftovers_closed(agreed, treaty)
  }
}

// True if each party has seen its own leftover rooms close, and nobody else can tell.
spec fn Venue.shows_leftovers_closed(self, before: Venue, treaty: Terms) -> Bool {
  every watcher: Name {
    if treaty.has_party(watcher) {
      @shows_closings(
        before,
        watcher,
        before.leftovers_seen(watcher, treaty, before.seat_count(watcher)),
      )
    } else {
      @shows_the_same(before, watcher)
    }
  }
}

// True if just the watcher's rooms with these numbers have closed, and it has heard so in this
// order.
spec fn Venue.shows_closings(self, before: Venue, watcher: Name, closed: [Int]) -> Bool {
  size = before.inbox_size(watcher)
  shows_rooms = every own: Int {
    if closed.has(own) {
      before.room_seen(watcher, own) is some(was)
        and @room_seen(watcher, own) is some(now)
        and now.is_closure_of(was)
    } else {
      identical(@room_seen(watcher, own), before.room_seen(watcher, own))
    }
  }

  shows_rooms
    and @seat_count(watcher) == before.seat_count(watcher)
    and @inbox_size(watcher) == size + closed.size
    and every number: Int {
      if closed.get(number - size - 1) is some(own) {
        @heard(watcher, number) is some(notice)
          and notice.number == number
          and notice.room == own
          and notice.event is :closed
      } else {
        @heard(watcher, number) == before.heard(watcher, number)
      }
    }
}

// The watcher's numbers for the treaty's leftovers, up to `last`, going only by what it can see.
spec fn Venue.leftovers_seen(self, watcher: Name, treaty: Terms, last: Int) -> [Int] {
  decreases last + 1
  claim is_rising(result) and every own in result { own <= last }
  claim every own: Int {
    result.has(own) == (0 <= own <= last and @sees_leftover(watcher, own, treaty))
  }

  if last < 0 { return [] }
  earlier = @leftovers_seen(watcher, treaty, last - 1)
  if @sees_leftover(watcher, last, treaty) { earlier + [last] } else { earlier }
}

spec fn Venue.sees_leftover(self, watcher: Name, own: Int, treaty: Terms) -> Bool {
  @room_seen(watcher, own) is some(room) and room.is_leftover_of(treaty)
}

// The watcher's numbers for those of these rooms that are open to it.
spec fn Venue.open_numbers(self, watcher: Name, ids: [RoomId]) -> [Int] {
  claim every own in result {
    any id in ids { @open_number(watcher, id) == own }
  }

  claim every id in ids {
    if @open_number(watcher, id) is some(own) { result.has(own) }
  }

  last = ids.last() else return []
  earlier = @open_numbers(watcher, ids[..ids.size - 1])
  if @open_number(watcher, last) is some(own) { earlier + [own] } else { earlier }
}

spec fn Venue.open_number(self, watcher: Name, id: RoomId) -> Int? {
  (room, seat) = (try @rooms.row(id), try @seats.row((watcher, id)))
  if room.is_open_to(watcher) { seat.number } else { none }
}

spec fn is_rising(numbers: [Int]) -> Bool {
  every later in 0..numbers.size {
    every earlier in 0..later { numbers[earlier] < numbers[later] }
  }
}

// True if these are the treaty's leftovers, oldest first.
spec fn Venue.are_leftovers(self, ids: [RoomId], treaty: Terms) -> Bool {
  is_rising(ids) and every id: RoomId {
    ids.has(id) == (@rooms.row(id) is some(room) and room.is_leftover_of(treaty))
  }
}

proof fn open_numbers_rise(venue: Venue, watcher: Name, ids: [RoomId]) {
  require numbers_rise_with_ids(venue.seats) and is_rising(ids)
  claim is_rising(venue.open_numbers(watcher, ids))

  if not ids.is_empty() { open_numbers_rise(venue, watcher, ids[..ids.size - 1]) }
}

// Going by id, each member's leftovers come in the order of its own numbers.
proof fn leftovers_come_in_order(venue: Venue, watcher: Name, ids: [RoomId], treaty: Terms) {
  require venue.is_valid() and venue.are_leftovers(ids, treaty)
  claim identical(
    venue.open_numbers(watcher, ids),
    venue.leftovers_seen(watcher, treaty, venue.seat_count(watcher)),
  )

  numbers = venue.open_numbers(watcher, ids)
  seen = venue.leftovers_seen(watcher, treaty, venue.seat_count(watcher))
  open_numbers_rise(venue, watcher, ids)
  prove every own in numbers { seen.has(own) }
  prove every own in seen { numbers.has(own) } by {
    prove seen.has(own)
    prove venue.sees_leftover(watcher, own, treaty)
    if venue.id_of(watcher, own) is some(id) {
      prove ids.has(id)
      prove venue.open_number(watcher, id) == own
    }
  }

  same_members_sorted(numbers, seen, (a, b) => a < b)
}

proof fn closings_add_up(
  before: Venue,
  between: Venue,
  after: Venue,
  watcher: Name,
  closed: [Int],
  own: Int,
) {
  require between.shows_closings(before, watcher, closed)
  require after.shows_closings(between, watcher, [own])
  claim after.shows_closings(before, watcher, closed + [own])
}

proof fn leftovers_look_the_same(
  one: Venue,
  other: Venue,
  watcher: Name,
  treaty: Terms,
  last: Int,
) {
  require one.shows_the_same(other, watcher)
  decreases last + 1
  claim identical(
    one.leftovers_seen(watcher, treaty, last),
    other.leftovers_seen(watcher, treaty, last),
  )

  if last >= 0 {
    leftovers_look_the_same(one, other, watcher, treaty, last - 1)
  }
}

proof fn an_agreement_looks_the_same(
  one: Run,
  other: Run,
  id: RoomId,
  other_id: RoomId,
  events: [Event],
  now: Room,
  watcher: Name,
) {
  require one.before.shows_the_same(other.before, watcher) and now.has(watcher)
  require one.before.has_member(id, watcher) and other.before.has_member(other_id, watcher)
  require one.before.seats.row((watcher, id)) == other.before.seats.row((watcher, other_id))
  require one.after.rooms.row(id) == now and other.after.rooms.row(other_id) == now
  require one.after.shows_agreement(one.before, id, events, now.terms)
  require other.after.shows_agreement(other.before, other_id, events, now.terms)
  claim one.after.shows_the_same(other.after, watcher)

  prove every agreed: Venue {
    every twin: Venue {
      if agreed.shows_change(one.before, id, events)
          and twin.shows_change(other.before, other_id, events)
          and agreed.rooms.row(id) == now
          and twin.rooms.row(other_id) == now
          and one.after.shows_leftovers_closed(agreed, now.terms)
          and other.after.shows_leftovers_closed(twin, now.terms) {
        one.after.shows_the_same(other.after, watcher)
      }
    }
  } by {
    // The two look alike just before the closings, so the watcher has the same leftovers in both.
    prove agreed.shows_the_same(twin, watcher)
    leftovers_look_the_same(agreed, twin, watcher, now.terms, agreed.seat_count(watcher))
  }
}

// ## Invitations

spec fn is_open_to_all(room: Room, terms: Terms) -> Bool {
  room.status is :open and every share in terms.shares { room.has(share.holder) }
}

pub spec fn Venue.has_open_room_for(self, terms: Terms) -> Bool {
  any id: RoomId { @rooms.row(id) is some(room) and is_open_to_all(room, terms) }
}

// True if both are in an open room that has at least this many members.
pub spec fn Venue.seats_together(self, name: Name, partner: Name, size: Int) -> Bool {
  any id: RoomId {
    @rooms.row(id) is some(room)
      and room.is_open_to(name)
      and room.has(partner)
      and room.terms.shares.size >= size
  }
}

proof fn a_room_for_all_is_as_large(room: Room, terms: Terms) {
  about is_open_to_all(room, terms)
  claim if is_open_to_all(room, terms) { room.terms.shares.size >= terms.shares.size }

  if is_open_to_all(room, terms) {
    pigeonhole(terms.shares, share => share.holder, room.terms.shares.map(share => share.holder))
  }
}

// True if the watcher can see an open room that all of the parties are in.
pub spec fn Venue.sits_with_all(self, watcher: Name, terms: Terms) -> Bool {
  any number: Int {
    @room_seen(watcher, number) is some(room) and is_open_to_all(room, terms)
  }
}

// The same, for a room that has no other members.
pub spec fn Venue.sits_with_just(self, watcher: Name, terms: Terms) -> Bool {
  any number: Int {
    @room_seen(watcher, number) is some(room)
      and is_open_to_all(room, terms)
      and room.terms.shares.size == terms.shares.size
  }
}

// True if the watcher has one more room, and one more item of news that invites it there.
pub spec fn Venue.shows_invitation(self, before: Venue, watcher: Name, terms: Terms) -> Bool {
  @seat_count(watcher) == before.seat_count(watcher) + 1
    and @shows_room(before, watcher, @seat_count(watcher), Room(terms))
    and @shows_news(before, watcher, @seat_count(watcher), [:invited(terms)], 1)
}

proof fn new_seats_come_last(before: Venue, after: Venue, id: RoomId, terms: Terms) {
  require before.seats_are_numbered() and before.seats_are_in_order()
  require id > before.rooms.count_in(:all)
  require every name: Name { after.has_seated(before, id, name, terms.shares) }
  claim numbers_rise_with_ids(after.seats)
}

proof fn only_parties_see_a_new_room(before: Venue, after: Venue, id: RoomId, terms: Terms) {
  require before.is_valid() and before.rooms.row(id) is none
  require id == before.rooms.count_in(:all) + 1 and id == after.rooms.count_in(:all)
  require after.rooms.differs_only_at(before.rooms, id) and after.rooms.row(id) == Room(terms)
  require every name: Name { after.has_seated(before, id, name, terms.shares) }
  require identical(after.inboxes, before.inboxes) and identical(after.entries, before.entries)
  claim after.is_valid()
  claim every watcher: Name {
    if terms.has_party(watcher) {
      after.shows_room(before, watcher, after.seat_count(watcher), Room(terms))
    } else {
      every number: Int {
        identical(after.room_seen(watcher, number), before.room_seen(watcher, number))
      }
    }
  }

  claim every watcher: Name {
    every number: Int {
      after.heard(watcher, number) == before.heard(watcher, number)
    }
  }

  prove every watcher: Name {
    every number: Int {
      if terms.has_party(watcher) and number == after.seat_count(watcher) {
        after.id_of(watcher, number) == id
      } else {
        after.id_of(watcher, number) == before.id_of(watcher, number)
      }
    }
  } by {
    prove after.has_seated(before, id, watcher, terms.shares)
  }

  new_seats_come_last(before, after, id, terms)
}

// True if the watcher has been invited to another room, or else can't tell that anything happened.
pub spec fn Venue.shows_only_invitations(self, before: Venue, watcher: Name) -> Bool {
  @seat_count(watcher) > before.seat_count(watcher) or @shows_the_same(before, watcher)
}

// True if both are in some open room.
pub spec fn Venue.meets(self, name: Name, other: Name) -> Bool {
  any id: RoomId {
    @rooms.row(id) is some(room) and room.is_open_to(name) and room.has(other)
  }
}

// ## Loops over a text's parties

// True if the delegation has one more seat, in this room, exactly if it holds one of these shares.
spec fn Venue.has_seated(self, before: Venue, id: RoomId, name: Name, shares: [Share]) -> Bool {
  is_party = any share in shares { share.holder == name }
  @seat_count(name) == before.seat_count(name) + (if is_party { 1 } else { 0 })
    and every other: RoomId {
      if is_party and other == id {
        @seats.row((name, other)) is some(seat) and seat.number == @seat_count(name)
      } else {
        @seats.row((name, other)) == before.seats.row((name, other))
      }
    }
}

// True if the delegation has one more item of news, which is this entry, exactly if it's a reader.
spec fn Venue.has_delivered(
  self,
  before: Venue,
  entry: EventId,
  name: Name,
  is_reader: Bool,
) -> Bool {
  @inbox_size(name) == before.inbox_size(name) + (if is_reader { 1 } else { 0 })
    and every number: Int {
      if is_reader and number == @inbox_size(name) {
        @inboxes.row((name, number)) == Delivery { entry }
      } else {
        @inboxes.row((name, number)) == before.inboxes.row((name, number))
      }
    }
}
