// All of the rooms, and each delegation's news of them.
//
// A delegation numbers its rooms from 1, in the order that it was invited. That's its only way to
// name one, so it can't even ask about a room to which it wasn't invited.
import server/store
import ./news { Event, Message, Notice }
import ./policy { Quorum }
import ./refusal { Refusal }
import ./rooms { Room }
import ./terms { Name, Terms }

// These count across all delegations, so they mustn't leave this module.
type RoomId = Int
type EventId = Int

// A seat is kept after its holder leaves, so that its number is never used again.
data Seat { number: Size }
data SeatIndexes { number: store.Index<(Name, Size)> }

SeatIndexes is store.Indexes<(Name, RoomId), Seat> {
  fn add_keys(edit self, key: (Name, RoomId), seat: Seat) {
    @number.add_unique((key.0, seat.number))
  }
}

data Speaker { messages_sent: Size }
data Entry { room: RoomId, event: Event }
data Delivery { entry: EventId }

pub type Venue {
  rooms: store.Table<RoomId, Room> = store.Table(),
  seats: store.Table<(Name, RoomId), Seat, store.InMemory, SeatIndexes> = store.Table(),
  entries: store.Table<EventId, Entry> = store.Table(),
  inboxes: store.Table<(Name, Int), Delivery> = store.Table(),
  speakers: store.Table<Name, Speaker> = store.Table(),
}

pub Venue is store.Tables

pub fn Venue.new() -> Venue { Venue {} }

fn Venue.room_at(self, id: RoomId) -> Room { @rooms.get(id) else panic("no room is ever removed") }

// Every request about a room goes through this.
fn Venue.find_room(self, name: Name, number: Size) -> RoomId {
  ((_, id), _) = @seats.find(it => it.number, (name, number)) else fail Refusal.no_room
  if not @room_at(id).has(name) { fail Refusal.no_room }
  id
}

// ## Rooms

pub fn Venue.room(self, name: Name, number: Size) -> Room { @room_at(@find_room(name, number)) }

// Returns each room to which the delegation was ever invited.
fn Venue.room_ids(self, name: Name) -> List<RoomId> {
  @seats.all().under(name).keys().map(((_, id)) => id)
}

// Opens a room for the parties to a text, unless they're all in an open one already. Each of them
// knows of that room, so the missing invitation tells them nothing.
pub fn Venue.convene(edit self, terms: Terms) {
  parties = terms.parties()
  if @are_in_one_room(parties) { return }

  id = @rooms.size() + 1
  @rooms.insert(id, Room(terms))
  for name in parties {
    @seats.insert((name, id), Seat { number: @seats.count_under(name) + 1 })
  }

  @announce(id, :invited(terms))
}

fn Venue.are_in_one_room(self, names: [Name]) -> Bool {
  @room_ids(names[0]).any(id => {
    if not names.all(name => @seats.has((name, id))) { return false }
    room = @room_at(id)
    room.status is :open and names.all(name => room.has(name))
  })
}

// ## Talks

pub fn Venue.messages_sent(self, name: Name) -> Size { @speakers.get(name)?.messages_sent else 0 }

// The quota is the sender's. One on an inbox would show how busy its owner's other rooms were.
pub fn Venue.say(edit self, name: Name, number: Size, message: Message, quota: Size) {
  id = @find_room(name, number)
  @room_at(id).check_open()
  sent = @messages_sent(name)
  if sent >= quota { fail Refusal.no_messages }
  @speakers.put(name, Speaker { messages_sent: sent + 1 })
  @announce(id, :said(name, message))
}

pub fn Venue.accept(edit self, name: Name, number: Size, draft: Size) {
  id = @find_room(name, number)
  var room = @room_at(id)
  if not room.accept(name, draft) { return }
  @rooms.put(id, room)
  @announce(id, :accepted(name, draft))
  if room.status is :agreed { @announce(id, :agreed(draft, room.terms)) }
}

// The terms must have passed `Vault.test_amendment`.
pub fn Venue.amend(edit self, name: Name, number: Size, draft: Size, terms: Terms) {
  id = @find_room(name, number)
  var room = @room_at(id)
  room.amend(draft, terms)
  @rooms.put(id, room)
  @announce(id, :amended(name, room.draft, room.terms))
}

pub fn Venue.leave(edit self, name: Name, number: Size, quorum: Quorum) {
  @unseat(name, @find_room(name, number), quorum)
}

// Takes a delegation out of each of its open rooms whose text it rejects.
pub fn Venue.leave_rooms(edit self, name: Name, quorum: Quorum, rejects: pure fn(Terms) -> Bool) {
  for id in @room_ids(name) {
    room = @room_at(id)
    if room.status is :open and room.has(name) and rejects(room.terms) { @unseat(name, id, quorum) }
  }
}

fn Venue.unseat(edit self, name: Name, id: RoomId, quorum: Quorum) {
  var room = @room_at(id)
  room.leave(name, quorum)
  @announce(id, :left(name))  // This comes first, so that the leaver hears it too.
  @rooms.put(id, room)
  @announce(id, if room.status is :closed { :closed } else { :redrafted(room.draft, room.terms) })
}

// ## News

// This is the only way into an inbox.
fn Venue.announce(edit self, id: RoomId, take event: Event) {
  entry = @entries.size() + 1
  @entries.insert(entry, Entry { room: id, event })
  for name in @room_at(id).terms.parties() {
    @inboxes.insert((name, @news_count(name) + 1), Delivery { entry })
  }
}

pub fn Venue.news_count(self, name: Name) -> Int { @inboxes.count_under(name) }

// A delegation's news is numbered from 1.
pub fn Venue.notice(self, name: Name, number: Int) -> Notice? {
  delivery = try @inboxes.get((name, number))
  entry = @entries.get(delivery.entry) else panic("no entry is ever removed")
  seat = @seats.get((name, entry.room)) else panic("only a room's members get its news")
  Notice { number, room: seat.number, event: entry.event }
}

// ## For State.rules

// Returns whether `rule` holds of the text of each room that has changed, unless it has closed.
pub fn Venue.all_live_texts(self, before: Venue, rule: fn(Terms) -> Bool) -> Bool {
  @rooms.all_changes(before.rooms, (_, _, changed) => {
    changed is some(room) and (room.status is :closed or rule(room.terms))
  })
}

// Returns whether `rule` holds of the text of each open room that the delegation is in.
pub fn Venue.all_open_texts(self, name: Name, rule: fn(Terms) -> Bool) -> Bool {
  @room_ids(name).all(id => {
    room = @room_at(id)
    room.status is not :open or not room.has(name) or rule(room.terms)
  })
}

pub fn Venue.are_endings_final(self, before: Venue) -> Bool {
  @rooms.all_old_rows(before.rooms, room => room.status is :open)
}

// Someone who leaves during a change counts as a member for it.
pub fn Venue.is_news_for_members(self, before: Venue) -> Bool {
  @inboxes.all_changes(before.inboxes, ((name, _), _, changed) => {
    delivery = changed else return false
    entry = @entries.get(delivery.entry) else return false
    @has_member(entry.room, name) or before.has_member(entry.room, name)
  })
}

fn Venue.has_member(self, id: RoomId, name: Name) -> Bool {
  @rooms.get(id) is some(room) and room.has(name)
}
