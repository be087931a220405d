// These tests make edits that no method of Venue does, to see that its rules would catch them.
import ./terms { Share }

fn venue_with_a_room() -> Venue {
  var venue = Venue.new()
  venue.convene(Terms(2, 1, [Share { holder: "a", tonnes: 1 }, Share { holder: "b", tonnes: 1 }]))
  venue
}

test "news for an outsider is caught" {
  before = venue_with_a_room()
  name = each("a", "c")
  var after = copy before
  after.inboxes.insert((name, 2), Delivery { entry: 1 })
  expect after.is_news_for_members(before) == (name == "a")
}

test "reopening an agreed room is caught" {
  var before = venue_with_a_room()
  for name in ["a", "b"] { before.accept(name, 1, 1) }
  var after = copy before
  after.rooms.put(1, Room(before.room_at(1).terms))
  expect not after.are_endings_final(before)
}

test "a bulletin reaches those who are listed, each under its own number" {
  before = venue_with_a_room()
  var after = copy before
  after.broadcast(["a", "c"], :round_called(7))
  expect after.is_news_for_members(before)
  expect after.notice("a", 2)?.line() == "news 2 round 7 called"
  expect after.notice("c", 1)?.line() == "news 1 round 7 called"
  expect after.news_count("b") == 1
}

test "a room's news that's passed off as a bulletin is caught" {
  before = venue_with_a_room()
  var after = copy before
  after.entries.insert(2, Entry { room: none, event: :said("a", "Between us") })
  after.add_to_inbox("c", 2)
  expect not after.is_news_for_members(before)
}
