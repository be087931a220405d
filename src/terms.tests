fn share(holder: Name, tonnes: Tonnes) -> Share { Share { holder, tonnes } }

test "shares have to add up exactly to the catch, with one for each party" {
  expect Terms(10, 1, [share("a", 4), share("b", 6)]).parties() == ["a", "b"]
  expect Terms(each(9, 11), 1, [share("a", 4), share("b", 6)]) fails :bad_shares
  expect Terms(10, 1, [share("a", 4), share("b", 0), share("a", 6)]) fails :bad_shares
}

test "a leaver's share is split evenly, down to the last tonne" {
  terms = Terms(20, 1, [share("a", 1), share("b", 8), share("c", 0), share("d", 11)])
  expect terms.without(["b"]) == Terms(20, 1, [share("a", 4), share("c", 3), share("d", 13)])
}

// Splitting one and then the other would give a both of the odd tonnes.
test "several leavers' shares are added together before they're split" {
  terms = Terms(2, 1, [share("a", 0), share("b", 0), share("c", 1), share("d", 1)])
  expect terms.without(each(["c", "d"], ["d", "c"])) == Terms(2, 1, [share("a", 1), share("b", 1)])
}
