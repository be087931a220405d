fn bid(name: Name, total_catch: (Tonnes, Tonnes), season: (Days, Days), share: Tonnes) -> Bid {
  Bid { name, package: Package(total_catch, season, share) }
}

test "when only one deal would do, that's the text" {
  group = [bid("a", (50, 100), (10, 20), 30), bid("b", (80, 200), (20, 30), 70)]
  expect draw_up(group)
    == Terms(100, 20, [Share { holder: "a", tonnes: 30 }, Share { holder: "b", tonnes: 70 }])
}

test "there's no text if the catches, the seasons or the shares miss by one" {
  other = each(
    bid("b", (101, 200), (20, 30), 70),
    bid("b", (80, 200), (21, 30), 70),
    bid("b", (80, 200), (20, 30), 71),
  )
  expect draw_up([bid("a", (50, 100), (10, 20), 30), other]) is none
}

test "any deal that the group would accept may be drawn, so a text doesn't point to the limits" {
  group = [bid("a", (5, 9), (1, 2), 3), bid("b", (8, 12), (0, 5), 4)]
  var drawn = Set<(Int, Int, Int)>()
  for _ in 0..500 {
    text = draw_up(group) else panic("the bids overlap")
    drawn.add((text.total_catch, text.season, text.shares[0].tonnes))
  }

  var acceptable = Set<(Int, Int, Int)>()
  for season in 1..=2 {
    for (total_catch, share) in [(8, 3), (8, 4), (9, 3), (9, 4), (9, 5)] {
      acceptable.add((total_catch, season, share))
    }
  }

  expect drawn == acceptable
}

test "what's spare is split without favor" {
  var totals = [0, 0, 0]
  for _ in 0..3_000 {
    for at, part in split(900, 3) { totals[at] += part }
  }

  expect totals.all(total => 280 < total / 3_000 < 320)
}
