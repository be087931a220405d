// The terms in which claims describe the vault. None of this runs.
part of vault

// True if the terms lie within one of the packages that this share's holder has filed.
pub spec fn Vault.covers(self, terms: Terms, share: Share) -> Bool {
  @filings.row(share.holder) is some(filing) and any package in filing.packages {
    lies_within(terms.total_catch, terms.season, share.tonnes, package)
  }
}

// True if this delegation's own packages and revisions are the same in both.
pub spec fn Vault.looks_the_same_to(self, other: Vault, name: Name) -> Bool {
  identical(@filings.row(name), other.filings.row(name)) and @charges(name) == other.charges(name)
}

pub spec fn Vault.only_differs_for(self, before: Vault, name: Name) -> Bool {
  every other: Name { other == name or @looks_the_same_to(before, other) }
}

pub spec fn Vault.has_filed(self, name: Name, packages: Packages) -> Bool {
  @filings.row(name) is some(filing) and filing.packages == packages
}

// How many revisions the delegation has used, with those that are held.
pub spec fn Vault.charges(self, name: Name) -> Int { @spent(name) + @holds.count_in(:under(name)) }

spec fn Vault.spent(self, name: Name) -> Int { @revisions.count_in(:under(name)) }

// True if the delegation has paid one revision, and kept its packages.
pub spec fn Vault.has_charged(self, before: Vault, name: Name) -> Bool {
  @charges(name) == before.charges(name) + 1 and identical(@filings, before.filings)
}

// True if no spent revision was given back, and whoever has new packages has spent one on them.
pub spec fn Vault.keeps_spent_revisions(self, before: Vault) -> Bool {
  keeps_rows = every key: (Name, Int) {
    before.revisions.row(key) is none or @revisions.row(key) == before.revisions.row(key)
  }

  keeps_rows and every name: Name {
    @filings.row(name) is none
      or identical(@filings.row(name), before.filings.row(name))
      or @spent(name) > before.spent(name)
  }
}

// True if whoever had a margin still has the same one.
pub spec fn Vault.keeps_margins(self, before: Vault) -> Bool {
  every name: Name {
    before.margins.row(name) is none or identical(@margins.row(name), before.margins.row(name))
  }
}

// ## The search

// Like `covers`, but the share has to reach the package's guarded share, and not just its minimum.
spec fn Vault.covers_with_margin(self, terms: Terms, share: Share) -> Bool {
  @filings.row(share.holder) is some(filing)
    and @margins.row(share.holder) is some(margin)
    and any package in filing.packages {
      lies_within(terms.total_catch, terms.season, share.tonnes, package)
        and margin.is_cleared_by(share.tonnes, package.min_share)
    }
}

// True if this is a deal for a quorum, which all of them could accept, and which gives each its
// guarded share.
spec fn Vault.is_deal(self, deal: Terms, quorum: Int) -> Bool {
  deal.shares.size >= quorum and every share in deal.shares { @covers_with_margin(deal, share) }
}

// The same, with this delegation in it.
pub spec fn Vault.is_possible(self, deal: Terms, name: Name, quorum: Int) -> Bool {
  @is_deal(deal, quorum) and deal.has_party(name)
}

// The same, with a party that's new in this round.
pub spec fn Vault.counts_in_round(self, deal: Terms, round: Int, quorum: Int) -> Bool {
  @is_deal(deal, quorum) and any share in deal.shares { @stance(share.holder, round) is :new }
}

spec fn has_place_for(proposals: [Terms], name: Name, size: Int) -> Bool {
  any terms in proposals { terms.shares.size >= size and terms.has_party(name) }
}

pub spec fn Vault.are_proposals(self, proposals: [Terms], name: Name, quorum: Int) -> Bool {
  every terms in proposals { @is_possible(terms, name, quorum) }
}

// True if each partner in any possible deal is party to a proposal that's at least as large.
pub spec fn Vault.leave_nobody_out(self, proposals: [Terms], name: Name, quorum: Int) -> Bool {
  every deal: Terms {
    if @is_possible(deal, name, quorum) {
      every share in deal.shares {
        share.holder == name or has_place_for(proposals, share.holder, deal.shares.size)
      }
    }
  }
}

spec fn is_for(terms: Terms, group: [Bid]) -> Bool {
  terms.shares.size == group.size and every bid in group { terms.has_party(bid.name) }
}

spec fn Vault.has_bid(self, bid: Bid) -> Bool {
  @filings.row(bid.name) is some(filing)
    and @margins.row(bid.name) is some(margin)
    and any package in filing.packages { margin.guard(package) == bid.package }
}

spec fn Vault.has_bids_of(self, bids: [Bid], name: Name, packages: [Package]) -> Bool {
  @margins.row(name) is some(margin) and every package in packages {
    if margin.guard(package) is some(guarded) {
      any bid in bids { bid.name == name and bid.package == guarded }
    }
  }
}
