// All of the rooms, and each delegation's news of them.
//
// A delegation numbers its rooms from 1, in the order that it was invited. That's its only way to
// name one, so it can't even ask about a room to which it wasn't invited.
part venue_claims

import server/store
import ./news { Bulletin, Event, Message, Notice }
import ./policy { Quorum }
import ./refusal { Refusal }
import ./rooms { Room }
import ./terms { Name, Roster, Share, Terms }

// These count across all delegations, so they mustn't leave this module.
type RoomId = Int
type EventId = Int

// A seat is kept after its holder leaves, so that its number is never used again.
data Seat { number: Size }
data SeatIndexes { number: store.Index<(Name, Size)> }

SeatIndexes is store.Indexes<(Name, RoomId), Seat> {
  fn add_keys(edit self, key: (Name, RoomId), seat: Seat) {
    @number.add_unique((key.0, seat.number))
  }
}

data Speaker { messages_sent: Size }
data Entry { room: RoomId?, event: Event }  // A bulletin has no room.
data Delivery { entry: EventId }

pub type Venue {
  rooms: store.Table<RoomId, Room> = store.Table(),
  seats: store.Table<(Name, RoomId), Seat, store.InMemory, SeatIndexes> = store.Table(),
  entries: store.Table<EventId, Entry> = store.Table(),
  inboxes: store.Table<(Name, Int), Delivery> = store.Table(),
  speakers: store.Table<Name, Speaker> = store.Table(),
}

pub Venue is store.Tables

pub fn Venue.new() -> Venue { Venue {} }

// ## Finding rooms

fn Venue.room_at(self, id: RoomId) -> Room { @rooms.get(id) else panic("no room is ever removed") }

// Every request about a room goes through this.
fn Venue.find_room(self, name: Name, number: Size) -> RoomId {
  claim if @is_valid() {
    if succeeds {
      @id_of(name, number) == result and @has_member(result, name)
    } else {
      @room_seen(name, number) is none
    }
  }

  ((_, id), _) = @seats.find(it => it.number, (name, number)) else fail Refusal.no_room
  if not @room_at(id).has(name) { fail Refusal.no_room }
  id
}

pub fn Venue.room(self, name: Name, number: Size) -> Room { @room_at(@find_room(name, number)) }

// This counts across all delegations, so package.stet keeps it for the mediator's requests.
pub fn Venue.room_count(self) -> Size { @rooms.size() }

// Returns each room to which the delegation was ever invited.
fn Venue.room_ids(self, name: Name) -> List<RoomId> {
  claim every id: RoomId { result.has(id) == (@seats.row((name, id)) is not none) }

  @seats.all().under(name).keys().map(((_, id)) => id)
}

// ## Opening rooms

// Opens a room for the parties to a text, unless they're all in an open one already. Each of them
// knows of that room, so the missing invitation tells them nothing.
pub fn Venue.convene(edit self, terms: Terms) {
  claim if old @is_valid() { @is_valid() }
  claim @has_only_told_members_of(old self, self)
  claim every id: RoomId {
    identical(@rooms.row(id), old @rooms.row(id))
      or (old @rooms.row(id) is none and @rooms.row(id) == Room(terms))
  }

  // **Invitations.** Whether a party is invited depends only on its own rooms, and nobody else can
  // tell. Either way, they all sit in one open room afterward.
  claim if old @is_valid() {
    every watcher: Name {
      if terms.has_party(watcher) and not old @sits_with_all(watcher, terms) {
        @shows_invitation(old self, watcher, terms)
      } else {
        @shows_the_same(old self, watcher)
      }
    }
  }

  claim @has_open_room_for(terms)

  if @are_in_one_room(terms) { return }

  prove if @is_valid() {
    every watcher: Name { not @sits_with_all(watcher, terms) }
  }

  @open_room(terms)
}

// Invites the parties to a text into a new room.
pub fn Venue.open_room(edit self, terms: Terms) {
  claim if old @is_valid() { @is_valid() }
  claim @has_only_told_members_of(old self, self)
  claim every id: RoomId {
    identical(@rooms.row(id), old @rooms.row(id))
      or (old @rooms.row(id) is none and @rooms.row(id) == Room(terms))
  }

  claim if old @is_valid() {
    every watcher: Name {
      if terms.has_party(watcher) {
        @shows_invitation(old self, watcher, terms)
      } else {
        @shows_the_same(old self, watcher)
      }
    }
  }

  claim @has_open_room_for(terms)

  id = @rooms.size() + 1
  @rooms.insert(id, Room(terms))
  @give_seats(id, terms)
  proof if old @is_valid() { only_parties_see_a_new_room(old self, self, id, terms) }
  @announce(id, :invited(terms))
}

fn Venue.give_seats(edit self, id: RoomId, terms: Terms) {
  claim every name: Name { @has_seated(old self, id, name, terms.shares) }

  for at, share in terms.shares {
    invariant every name: Name { @has_seated(old self, id, name, terms.shares[..at]) }

    @seats.insert((share.holder, id), Seat { number: @seats.count_under(share.holder) + 1 })
  }
}

fn Venue.are_in_one_room(self, terms: Terms) -> Bool {
  claim if result { @has_open_room_for(terms) }
  claim if @is_valid() and @has_open_room_for(terms) { result }

  @room_ids(terms.shares[0].holder).any(id => {
    if not terms.shares.all(share => @seats.has((share.holder, id))) { return false }
    room = @room_at(id)
    room.status is :open and terms.shares.all(share => room.has(share.holder))
  })
}

// Makes the checks on stepping aside from a room, and returns the new room's first text.
pub fn Venue.text_aside(self, name: Name, number: Size, left_out: [Name], quorum: Quorum) -> Terms {
  claim if @is_valid() {
    if @refusal_to_step_aside(name, number, left_out, quorum) is some(reason) {
      fails reason
    } else {
      succeeds
        and @room_seen(name, number) is some(room)
        and identical(result, room.terms.without(left_out))
        and every other: Name {
          result.has_party(other) == (room.has(other) and not left_out.has(other))
        }
    }
  }

  // It's for a quorum of an open room, none of whom is worse off.
  claim if succeeds {
    result.shares.size >= quorum and any id: RoomId {
      @rooms.row(id) is some(room) and room.status is :open and result.is_no_worse_than(room.terms)
    }
  }

  terms = @room(name, number).text_aside(name, left_out, quorum)
  if @has_room_of_just(name, terms) { fail Refusal.already_met }
  terms
}

// Returns whether the delegation is in an open room whose members are exactly these parties.
fn Venue.has_room_of_just(self, name: Name, terms: Terms) -> Bool {
  claim if @is_valid() { result == @sits_with_just(name, terms) }

  @room_ids(name).any(id => {
    room = @room_at(id)
    room.terms.shares.size == terms.shares.size
      and room.is_open_to(name)
      and terms.shares.all(share => room.has(share.holder))
  })
}

// ## Talks

pub fn Venue.messages_sent(self, name: Name) -> Size { @speakers.get(name)?.messages_sent else 0 }

// The quota is the sender's. One on an inbox would show how busy its owner's other rooms were.
pub fn Venue.say(edit self, name: Name, number: Size, message: Message, quota: Size) {
  claim if old @is_valid() { @is_valid() }
  claim if succeeds and old @is_valid() { @shows_act(old self, name, number, :say(message)) }

  id = @find_room(name, number)
  @room_at(id).check_open()
  sent = @messages_sent(name)
  if sent >= quota { fail Refusal.no_messages }
  @speakers.put(name, Speaker { messages_sent: sent + 1 })
  @announce(id, :said(name, message))
}

pub fn Venue.accept(edit self, name: Name, number: Size, draft: Size) {
  claim if old @is_valid() {
    @is_valid()
      and if old @refusal_to_accept(name, number, draft) is some(reason) {
        fails reason and identical(self, old self)
      } else {
        succeeds and @shows_act(old self, name, number, :accept(draft))
      }
  }

  claim if succeeds and old @is_valid() { @has_closed_just_leftovers(old self, name, number) }

  id = @find_room(name, number)
  var room = @room_at(id)
  if not room.accept(name, draft) { return }
  agreement: Event? = if room.status is :agreed { :agreed(draft, room.terms) } else { none }
  @change_room(id, room, :accepted(name, draft), agreement)
  if room.status is not :agreed { return }

  spec agreed = self
  @close_leftovers(room.terms)

  spec events = events_of(room, name, :accept(draft))

  // Before the closings, only the room that agreed had changed.
  prove if old @is_valid() { agreed.shows_change(old self, id, events) }

  // An agreement is that change to one room, and then the closings.
  prove if old @is_valid() { @shows_agreement(old self, id, events, room.terms) }
}

// The terms must have passed `Vault.test_amendment`.
pub fn Venue.amend(edit self, name: Name, number: Size, draft: Size, terms: Terms) {
  claim if old @is_valid() { @is_valid() }
  claim if succeeds and old @is_valid() { @shows_act(old self, name, number, :amend(terms)) }
  claim if old @is_valid()
      and old @room_seen(name, number) is some(was)
      and was.check_amendment(draft, terms) succeeds {
    succeeds
  }

  id = @find_room(name, number)
  var room = @room_at(id)
  room.amend(draft, terms)
  @change_room(id, room, :amended(name, room.draft, room.terms), none)
}

// ## Departures

pub fn Venue.leave(edit self, name: Name, number: Size, quorum: Quorum) {
  claim if old @is_valid() {
    @is_valid()
      and if old @refusal_to_act(name, number) is some(reason) {
        fails reason and identical(self, old self)
      } else {
        succeeds and @shows_act(old self, name, number, :leave(quorum))
      }
  }

  @unseat(name, @find_room(name, number), quorum)
}

// Takes a delegation out of each of its open rooms whose text it rejects.
pub fn Venue.leave_rooms(edit self, name: Name, quorum: Quorum, rejects: pure fn(Terms) -> Bool) {
  claim succeeds
  claim if old @is_valid() { @is_valid() }
  claim if old @has_quorums(quorum) { @has_quorums(quorum) }
  claim every id: RoomId { @is_kept_or_left(old self, id, name) }
  claim @has_only_told_members_of(old self, old self)

  claim if old @is_valid() {
    every watcher: Name {
      old @meets(name, watcher) or @shows_the_same(old self, watcher)
    }
  }

  // It leaves every such room, and no other.
  claim every id: RoomId {
    if old @rooms.row(id) is some(was) and not (was.is_open_to(name) and rejects(was.terms)) {
      identical(@rooms.row(id), some(was))
    }
  }

  claim if old @is_valid() {
    every id: RoomId {
      if @rooms.row(id) is some(room) and room.is_open_to(name) { not rejects(room.terms) }
    }
  }

  ids = @room_ids(name)
  for at, id in ids {
    invariant if old @is_valid() { @is_valid() }
    invariant @has_only_told_members_of(old self, old self)
    invariant if old @is_valid() {
      every watcher: Name {
        old @meets(name, watcher) or @shows_the_same(old self, watcher)
      }
    }

    invariant every any_id: RoomId { @is_kept_or_left(old self, any_id, name) }

    invariant every done in ids[..at] {
      if @rooms.row(done) is some(room) and room.is_open_to(name) { not rejects(room.terms) }
    }

    room = @room_at(id)
    if not (room.is_open_to(name) and rejects(room.terms)) { continue }
    prove identical(old @rooms.row(id), some(room))

    @unseat(name, id, quorum)
  }
}

fn Venue.unseat(edit self, name: Name, id: RoomId, quorum: Quorum) {
  claim if old @is_valid() { @is_valid() }
  claim if old @has_quorums(quorum) { @has_quorums(quorum) }
  claim @has_only_told_members_of(old self, old self)
  claim @rooms.differs_only_at(old @rooms, id) or identical(@rooms, old @rooms)
  claim if succeeds and old @is_valid() { @shows_act_in(old self, name, id, :leave(quorum)) }
  claim if old @is_valid() {
    every watcher: Name {
      old @has_member(id, watcher) or @shows_the_same(old self, watcher)
    }
  }

  claim old @rooms.row(id) is some(was) and succeeds == (was.status is :open)
  claim if succeeds {
    old @rooms.row(id) is some(was) and @rooms.row(id) is some(room) and room.is_left_by(name, was)
  }

  var room = @room_at(id)
  room.leave(name, quorum)
  outcome: Event = if room.status is :closed { :closed } else { :redrafted(room.draft, room.terms) }
  @change_room(id, room, :left(name), outcome)
}

// ## Closing rooms

// Closes the rooms that are still open among a treaty's parties. A room with anyone else in it has
// to stay open, or that member would learn of a room that it isn't in.
fn Venue.close_leftovers(edit self, treaty: Terms) {
  claim if old @is_valid() { @is_valid() and @shows_leftovers_closed(old self, treaty) }
  claim @has_only_told_members_of(old self, old self)
  claim every id: RoomId {
    if old @rooms.row(id) is some(was) and was.is_leftover_of(treaty) {
      @rooms.row(id) is some(room) and room.is_closure_of(was)
    } else {
      identical(@rooms.row(id), old @rooms.row(id))
    }
  }

  ids = @rooms.all().keys().filter(id => @room_at(id).is_leftover_of(treaty))
  prove @are_leftovers(ids, treaty)
  @close_each(ids)
  prove every watcher: Name {
    if old @is_valid() {
      @shows_closings(
        old self,
        watcher,
        (old self).leftovers_seen(watcher, treaty, old @seat_count(watcher)),
      )
    }
  } by {
    leftovers_come_in_order(old self, watcher, ids, treaty)
  }

  prove every watcher: Name {
    if not treaty.has_party(watcher) { (old self).open_numbers(watcher, ids).is_empty() }
  }
}

// Closes every open room.
pub fn Venue.close_rooms(edit self) {
  claim if old @is_valid() { @is_valid() }
  claim @has_only_told_members_of(old self, old self)
  claim @has_no_open_room() and every id: RoomId { @is_kept_or_closed(old self, id) }

  @close_each(@rooms.all().keys())
}

// Closes those of these rooms that are open. The order of their ids is also the order of each
// member's own numbers.
fn Venue.close_each(edit self, ids: [RoomId]) {
  proved require is_rising(ids)
  claim @has_only_told_members_of(old self, old self)
  claim every id: RoomId { @is_kept_or_closed(old self, id) }
  claim every id: RoomId {
    if ids.has(id) {
      @rooms.row(id)?.status != :open
    } else {
      identical(@rooms.row(id), old @rooms.row(id))
    }
  }

  claim if old @is_valid() {
    @is_valid() and every watcher: Name {
      @shows_closings(old self, watcher, old @open_numbers(watcher, ids))
    }
  }

  for at, id in ids {
    invariant every any_id: RoomId { @is_kept_or_closed(old self, any_id) }
    invariant every done in ids[..at] { @rooms.row(done)?.status != :open }
    invariant every any_id: RoomId {
      ids[..at].has(any_id) or identical(@rooms.row(any_id), old @rooms.row(any_id))
    }

    invariant if old @is_valid() { @is_valid() }
    invariant if old @is_valid() {
      every watcher: Name {
        @shows_closings(old self, watcher, (old self).open_numbers(watcher, ids[..at]))
      }
    }

    spec so_far = self
    prove identical(@rooms.row(id), old @rooms.row(id))
    @close_if_open(id)
    prove every watcher: Name {
      if old @is_valid() {
        @shows_closings(old self, watcher, (old self).open_numbers(watcher, ids[..at + 1]))
      }
    } by {
      prove so_far.open_number(watcher, id) == (old self).open_number(watcher, id)
      prove identical(ids[..at + 1][..at], ids[..at])
      if so_far.open_number(watcher, id) is some(own) {
        closings_add_up(
          old self,
          so_far,
          self,
          watcher,
          (old self).open_numbers(watcher, ids[..at]),
          own,
        )
      }
    }
  }
}

fn Venue.close_if_open(edit self, id: RoomId) {
  claim @has_only_told_members_of(old self, old self)
  claim @rooms.differs_only_at(old @rooms, id) or identical(@rooms, old @rooms)
  claim @is_kept_or_closed(old self, id) and @rooms.row(id)?.status != :open
  claim if old @is_valid() {
    @is_valid() and every watcher: Name {
      if old @open_number(watcher, id) is some(own) {
        @shows_closings(old self, watcher, [own])
      } else {
        @shows_the_same(old self, watcher)
      }
    }
  }

  var room = @room_at(id)
  if room.status is not :open { return }
  room.close()
  @change_room(id, room, :closed, none)
}

// ## Changing a room

// Tells the members what has happened, and saves the room. Any outcome is only told to those who
// are still in it.
fn Venue.change_room(edit self, id: RoomId, room: Room, event: Event, outcome: Event?) {
  proved require @can_become(id, room) and event is not :agreed(_, _)
  proved require if outcome is some(:agreed(_, terms)) {
    room.status is :agreed and room.terms == terms
  }

  claim @rooms.differs_only_at(old @rooms, id) and identical(@rooms.row(id), some(room))
  claim if old @is_valid() { @is_valid() }
  claim @has_only_told_members_of(old self, old self)
  claim if old @is_valid() {
    @shows_change(old self, id, if outcome is some(next) { [event, next] } else { [event] })
  }

  @announce(id, event)
  spec told = self
  @save_room(id, room)
  proof changes_add_up(old self, told, self, id, [event], [])
  if outcome is some(next) {
    spec saved = self
    @announce(id, next)
    proof changes_add_up(old self, saved, self, id, [event], [next])
  }
}

fn Venue.save_room(edit self, id: RoomId, room: Room) {
  proved require @can_become(id, room)
  claim @rooms.differs_only_at(old @rooms, id) and identical(@rooms.row(id), some(room))
  claim if old @is_valid() { @is_valid() }
  claim if old @is_valid() { @shows_change(old self, id, []) }

  @rooms.put(id, room)
  prove if old @is_valid() {
    every watcher: Name {
      if old @has_member(id, watcher) {
        @seats.row((watcher, id)) is some(seat)
          and @shows_room(old self, watcher, seat.number, room)
      } else {
        every number: Int {
          @room_seen(watcher, number) == old @room_seen(watcher, number)
        }
      }
    }
  }
}

// ## News

// This and `broadcast` are the only ways into an inbox.
fn Venue.announce(edit self, id: RoomId, take event: Event) {
  proved require if event is :agreed(_, terms) { @has_agreed(id, terms) }
  claim @has_only_told_members_of(old self, self)

  // **News.** Each member gets it next, under its own numbers. Nobody else's news changes.
  claim if old @is_valid() { @is_valid() }
  claim if old @is_valid() { @shows_change(old self, id, [old event]) }

  entry = @entries.size() + 1
  @entries.insert(entry, Entry { room: id, event })
  @deliver(entry, @room_at(id).terms)
}

fn Venue.deliver(edit self, entry: EventId, terms: Terms) {
  claim every name: Name { @has_delivered(old self, entry, name, terms.has_party(name)) }

  for at, share in terms.shares {
    invariant every name: Name {
      @has_delivered(old self, entry, name, any done in terms.shares[..at] { done.holder == name })
    }

    @add_to_inbox(share.holder, entry)
  }
}

pub fn Venue.broadcast(edit self, roster: Roster, bulletin: Bulletin) {
  claim @has_only_told_members_of(old self, self)

  // **Bulletins.** Each listed delegation gets it next. Nobody else's news changes.
  claim if old @is_valid() { @is_valid() }
  claim if old @is_valid() {
    every watcher: Name {
      @shows_news(
        old self,
        watcher,
        none,
        [:bulletin(bulletin)],
        if roster.has(watcher) { 1 } else { 0 },
      )
    }
  }

  entry = @entries.size() + 1
  @entries.insert(entry, Entry { room: none, event: :bulletin(bulletin) })
  for at, reader in roster {
    invariant every name: Name {
      @has_delivered(old self, entry, name, roster[..at].has(name))
    }

    @add_to_inbox(reader, entry)
  }
}

fn Venue.add_to_inbox(edit self, name: Name, entry: EventId) {
  @inboxes.insert((name, @news_count(name) + 1), Delivery { entry })
}

pub fn Venue.news_count(self, name: Name) -> Int {
  claim result == @inbox_size(name)

  @inboxes.count_under(name)
}

// A delegation's news is numbered from 1.
pub fn Venue.notice(self, name: Name, number: Int) -> Notice? {
  claim result == @heard(name, number)

  delivery = try @inboxes.get((name, number))
  entry = @entries.get(delivery.entry) else panic("no entry is ever removed")
  id = entry.room else return Notice { number, room: none, event: entry.event }
  seat = @seats.get((name, id)) else panic("only a room's members get its news")
  Notice { number, room: seat.number, event: entry.event }
}

// Returns every agreed text, in the order agreed. This is only for the mediator's requests, too.
pub fn Venue.treaties(self) -> List<Terms> {
  // **Treaties.** Each is the text of a room that has agreed.
  claim if @is_valid() {
    every terms in result {
      any id: RoomId { @has_agreed(id, terms) }
    }
  }

  var agreed = List<Terms>()
  for row in @entries.all() {
    invariant every key, entry in _rest.rows_left() { identical(@entries.row(key), some(entry)) }

    if row.value().event is :agreed(_, terms) { agreed.push(terms) }
  }

  agreed
}

// ## For State.rules

// Returns whether `rule` holds of the text of each room that has changed, unless it has closed.
pub fn Venue.all_live_texts(self, before: Venue, rule: fn(Terms) -> Bool) -> Bool {
  @rooms.all_changes(before.rooms, (_, _, changed) => {
    changed is some(room) and (room.status is :closed or rule(room.terms))
  })
}

// Returns whether `rule` holds of the text of each open room that the delegation is in.
pub fn Venue.all_open_texts(self, name: Name, rule: fn(Terms) -> Bool) -> Bool {
  @room_ids(name).all(id => {
    room = @room_at(id)
    not room.is_open_to(name) or rule(room.terms)
  })
}

pub fn Venue.are_endings_final(self, before: Venue) -> Bool {
  @rooms.all_old_rows(before.rooms, room => room.status is :open)
}

// Someone who leaves during a change counts as a member for it.
pub fn Venue.is_news_for_members(self, before: Venue) -> Bool {
  @inboxes.all_changes(before.inboxes, ((name, _), _, changed) => {
    delivery = changed else return false
    entry = @entries.get(delivery.entry) else return false
    id = entry.room else return entry.event is :bulletin(_)
    @has_member(id, name) or before.has_member(id, name)
  })
}

fn Venue.has_member(self, id: RoomId, name: Name) -> Bool {
  @rooms.get(id) is some(room) and room.has(name)
}
