test "a margin is drawn evenly, in millionths, from above 0 up to the mediator's" {
  drawn = List.filled_by(200_000, _ => Margin.draw(1).millionths)
  expect drawn.min() == 1 and drawn.max() == 10_000 and Set.of(drawn).size == 10_000
  for tenth in 0..10 {
    expect 19_000 < drawn.count(each => (each - 1) / 1_000 == tenth) < 21_000
  }
}

test "a guarded share is rounded up to a tonne, and has to fit in the highest catch" {
  (min_share, millionths, expected) = each(
    (0, 500_000, 0),
    (1, 1, 2),
    (400, 0, 400),
    (400, 50_000, 420),
    (400, 50_001, 421),
    (666_666_666_666, 500_000, 999_999_999_999),
  )
  margin = Margin { millionths }
  expect margin.guard(Package((0, expected), (1, 2), min_share))
    == Package((0, expected), (1, 2), expected)

  if expected > min_share {
    expect margin.guard(Package((0, expected - 1), (1, 2), min_share)) is none
  }
}
