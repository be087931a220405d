test "a margin is drawn evenly, in millionths, from above 0 up to the mediator's" {
  drawn = List.filled_by(200_000, _ => Margin.draw(1).millionths)
  expect drawn.min() == 1 and drawn.max() == 10_000 and Set.of(drawn).size == 10_000
  for tenth in 0..10 {
    expect 19_000 < drawn.count(each => (each - 1) / 1_000 == tenth) < 21_000
  }
}
