// These tests make edits that no method of Vault does, to see that its rule would catch them.
import ./packages { Package }

test "a free submission and a refund are caught" {
  var before = Vault.new()
  _ = before.submit("a", [Package((1, 1), (1, 1), 1)], Policy {
    quorum: 2,
    revisions: 9,
    messages: 9,
  })

  expect before.are_submissions_paid_for(Vault.new())

  var after = copy before
  if each(true, false) {
    after.filings.put("a", Filing { packages: [Package((2, 2), (1, 1), 1)] })
  } else {
    after.revisions.remove(("a", 1))
  }

  expect not after.are_submissions_paid_for(before)
}
