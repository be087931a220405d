test "each package that fits is as likely as another, however wide it is and wherever it's listed" {
  bids: List<Bid> = [
    Bid { name: "a", package: Package((600, 1000), (30, 80), 0) },
    Bid { name: "a", package: Package((1000, 1000), (30, 30), 701) },
    Bid { name: "a", package: Package((1000, 1000), (30, 30), 700) },
    Bid { name: "a", package: Package((700, 800), (40, 50), 100) },
    Bid { name: "b", package: Package((600, 1000), (30, 80), 300) },
  ]
  chosen = List.filled_by(3_000, _ => choose_bids([bids[0], bids[4]], bids)[0])
  expect not chosen.has(bids[1])
  for at in [0, 2, 3] { expect 880 < chosen.count(bid => bid == bids[at]) < 1_120 }
}
