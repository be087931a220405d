// Keeps every delegation's packages. They go in, and never come out again, even for their owner.
// Whatever lets a delegation test the others' packages costs it a revision.
part vault_claims

import server/store
import ../policy { MarginPercent, Policy, Quorum }
import ../refusal { Refusal }
import ../rounds { Stance }
import ../terms { Name, Share, Terms }
import ./choices
import ./drafts { Bid, can_be_met }
import ./groups { Newcomers }
import ./margins { Margin }
import ./packages { lies_within, Package, Packages }

// `round` is the one that they were submitted for, if the talks have rounds.
data Filing { packages: Packages, round: Int? = none }

type Revision = submission | amendment | aside

pub type Vault {
  filings: store.Table<Name, Filing> = store.Table(),
  revisions: store.Table<(Name, Int), Revision> = store.Table(),

  // Revisions that are taken in advance of a search or a test, and count as used. If the request is
  // never finished, its hold stays for good.
  holds: store.Table<(Name, Int), Revision> = store.Table(),

  // These outlast the filings. With a fresh margin, a few texts would close in on the minimum.
  margins: store.Table<Name, Margin> = store.Table(),
}

pub Vault is store.Tables

pub fn Vault.new() -> Vault { Vault {} }

pub fn Vault.bidders(self) -> List<Name> { @filings.all().keys() }

pub fn Vault.package_count(self, name: Name) -> Size { @filings.get(name)?.packages.size else 0 }

// Returns how a delegation stands ahead of this round.
pub fn Vault.stance(self, name: Name, round: Int) -> Stance {
  filing = @filings.get(name) else return :absent
  if filing.round == round { :new } else { :standing }
}

// Gives a margin to each of these delegations that has none yet.
pub fn Vault.draw_margins(edit self, names: [Name], percent: MarginPercent) {
  // **Margins.** Each keeps the one that it had, or gets one that's within the mediator's.
  claim @keeps_margins(old self) and identical(self, Vault { ..old self, margins: @margins })
  claim every name in names { @margins.row(name) is not none }
  claim every name: Name {
    if old @margins.row(name) is none and @margins.row(name) is some(margin) {
      margin.is_within(percent)
    }
  }

  for name in names {
    if not @margins.has(name) { @margins.insert(name, Margin.draw(percent)) }
  }
}

// ## Paying
//
// A search or a test is paid for in two changes. The first only holds a revision, so that the
// charge is on disk before there's any answer. The second releases that hold, spends the revision
// and gets the answer.
//
// Both make the same checks, by the three functions below. The first makes them so that a free
// request never gets a hold, which would cost a revision if the second change were lost. The second
// makes them so that it's safe by itself, since an aside and a submission for a round have no hold.

fn Vault.check_allowance(self, name: Name, allowance: Size) {
  if @revisions_used(name) >= allowance { fail Refusal.no_revisions }
}

fn Vault.is_resubmission(self, name: Name, packages: Packages) -> Bool {
  @filings.get(name) is some(filing) and filing.packages == packages
}

// This looks at nobody else's limits, so its refusal is free.
fn Vault.check_own_limits(self, proposer: Name, terms: Terms) {
  if not @suits(proposer, terms) { fail Refusal.own_limits }
}

pub fn Vault.revisions_used(self, name: Name) -> Int {
  claim result == @charges(name)

  @revisions.count_under(name) + @holds.count_under(name)
}

fn Vault.spend_revision(edit self, name: Name, revision: Revision, allowance: Size) {
  @check_allowance(name, allowance)
  @revisions.insert((name, @revisions.count_under(name) + 1), revision)
}

fn Vault.hold_revision(edit self, name: Name, revision: Revision, allowance: Size) {
  claim if old @charges(name) < allowance {
    succeeds and @has_charged(old self, name)
  } else {
    fails Refusal.no_revisions and identical(self, old self)
  }

  claim @keeps_spent_revisions(old self) and @only_differs_for(old self, name)

  @check_allowance(name, allowance)
  @holds.insert((name, @holds.count_under(name) + 1), revision)
}

// Comes before `submit`. Returns false, and holds nothing, if that will be free.
pub fn Vault.hold_for_submission(
  edit self,
  name: Name,
  packages: Packages,
  allowance: Size,
) -> Bool {
  if @is_resubmission(name, packages) { return false }
  @hold_revision(name, :submission, allowance)
  true
}

// Comes before `test_amendment`.
pub fn Vault.hold_for_amendment(edit self, proposer: Name, terms: Terms, allowance: Size) {
  @check_own_limits(proposer, terms)
  @hold_revision(proposer, :amendment, allowance)
}

// Gives back the delegation's newest hold.
pub fn Vault.release_hold(edit self, name: Name) {
  claim @charges(name) == old @charges(name) - 1 and @only_differs_for(old self, name)
  claim identical(self, Vault { ..old self, holds: @holds })

  newest = (name, @holds.count_under(name))
  if not @holds.has(newest) { panic("a request only releases the hold that it has saved") }
  @holds.remove(newest)
}

// Stepping aside tests nothing, but it opens a room, and the allowance limits how many there are.
pub fn Vault.charge_for_aside(edit self, name: Name, allowance: Size) {
  claim if old @charges(name) < allowance {
    succeeds and @has_charged(old self, name)
  } else {
    fails Refusal.no_revisions and identical(self, old self)
  }

  claim @keeps_spent_revisions(old self) and @only_differs_for(old self, name)

  @spend_revision(name, :aside, allowance)
}

// ## Submissions and the search

// Replaces a delegation's packages, and returns a text for each group that could now strike a deal
// with it, unless they're to wait for a round. Sending the same ones again is free, so that it's
// safe to retry after a lost reply. That starts no search, and returns none.
pub fn Vault.submit(
  edit self,
  name: Name,
  packages: Packages,
  policy: Policy,
  round: Int? = none,
) -> List<Terms>? {
  // **Revisions.** Packages only change, and there's only a search, at the cost of a revision,
  // which has to be in the allowance.
  spec used = old @charges(name)
  claim if succeeds and result is not none {
    used < policy.revisions and @charges(name) == used + 1
  } else {
    identical(self, old self) and Vault.proposals_with never called
  }

  claim Vault.proposals_with.calls.size <= 1
  claim if used < policy.revisions or old @has_filed(name, packages) {
    succeeds
  } else {
    fails Refusal.no_revisions
  }

  claim if succeeds {
    @has_filed(name, packages) and (result is none) == old @has_filed(name, packages)
  }

  claim @keeps_spent_revisions(old self) and @only_differs_for(old self, name)

  // **Invitations.** Each text is for a quorum with the sender in it, and lies within a package of
  // each of its parties, at no less than its guarded share. Nobody who could be in such a quorum is
  // left out.
  claim if succeeds and result is some(proposals) {
    @are_proposals(proposals, name, policy.quorum)
      and if round is some(number) {
        proposals.is_empty() and @stance(name, number) is :new
      } else {
        @leave_nobody_out(proposals, name, policy.quorum)
      }
  }

  claim if round is not none { Vault.proposals_with never called }

  if @is_resubmission(name, packages) { return none }
  @spend_revision(name, :submission, policy.revisions)
  @filings.put(name, Filing { packages, round })
  if round is none { @proposals_with(:sender(name), policy.quorum) } else { List<Terms>() }
}

// This is free, since it tests nothing.
pub fn Vault.withdraw(edit self, name: Name) { @filings.remove(name) }

// Returns a text for each group that a round takes. Those who are new in it have paid for this.
pub fn Vault.proposals_for_round(self, round: Int, quorum: Quorum) -> List<Terms> {
  claim every terms in result { @counts_in_round(terms, round, quorum) }
  claim every deal: Terms {
    if @counts_in_round(deal, round, quorum) {
      every share in deal.shares { has_place_for(result, share.holder, deal.shares.size) }
    }
  }

  newcomers = @bidders().filter(name => @stance(name, round) is :new)
  prove every name: Name { newcomers.has(name) == (@stance(name, round) is :new) }
  @proposals_with(:round(newcomers), quorum)
}

// Returns texts for groups of at least `quorum`, with a newcomer in each, that could strike a deal.
fn Vault.proposals_with(self, newcomers: Newcomers, quorum: Quorum) -> List<Terms> {
  claim every terms in result { @is_deal(terms, quorum) and newcomers.are_party_to(terms) }
  claim every deal: Terms {
    if @is_deal(deal, quorum) and newcomers.are_party_to(deal) {
      every share in deal.shares {
        newcomers == :sender(share.holder) or has_place_for(result, share.holder, deal.shares.size)
      }
    }
  }

  bids = @all_bids()
  found = groups.groups_with(newcomers, bids, quorum)
  var proposals = List<Terms>()
  for at, group in found {
    invariant proposals.size == at and every done, text in proposals { is_for(text, found[done]) }

    proposals.push(@draw_up(choices.choose_bids(group, bids)))
  }

  prove every deal: Terms {
    if @is_deal(deal, quorum) { groups.is_met_by(deal, bids) }
  }

  proposals
}

// This is all that the search gets to see, and it has guarded shares in place of the minimums.
fn Vault.all_bids(self) -> List<Bid> {
  claim every bid in result { @has_bid(bid) }
  claim every name: Name {
    if @filings.row(name) is some(filing) { @has_bids_of(result, name, filing.packages) }
  }

  var bids = List<Bid>()
  rows = @filings.all().to_list()
  for at, (name, filing) in rows {
    invariant every (earlier, filed) in rows[..at] { @has_bids_of(bids, earlier, filed.packages) }

    margin = @margins.get(name) else panic("every delegation gets a margin when the relay starts")
    guarded = filing.packages.filter_map(package => margin.guard(package))
    bids.append(guarded.map(package => Bid { name, package }))
  }

  bids
}

fn Vault.draw_up(self, group: [Bid]) -> Terms {
  proved require can_be_met(group) and every bid in group { @has_bid(bid) }
  claim is_for(result, group)
    and every share in result.shares { @covers_with_margin(result, share) }

  text = drafts.draw_up(group)

  // A panic would cost the sender its revision, and its invitations.
  prove text is not none
  text else panic("the search only finds groups that overlap")
}

// ## Testing a text

fn Vault.admits_share(self, terms: Terms, share: Share) -> Bool {
  filing = @filings.get(share.holder) else return false
  filing.packages.any(package => package.allows(terms.total_catch, terms.season, share.tonnes))
}

// Returns whether the terms lie within one of this party's packages. This and `suits_all` charge
// nobody, so package.stet lets no other module call them, apart from State.rules.
pub fn Vault.suits(self, name: Name, terms: Terms) -> Bool {
  claim result == any share in terms.shares { share.holder == name and @covers(terms, share) }

  terms.shares.any(share => share.holder == name and @admits_share(terms, share))
}

pub fn Vault.suits_all(self, terms: Terms) -> Bool {
  claim result == every share in terms.shares { @covers(terms, share) }

  terms.shares.all(share => @admits_share(terms, share))
}

// Returns whether an amendment suits every party, and charges its proposer for the answer either
// way. One that doesn't even suit the proposer is refused for free, without looking at the others.
pub fn Vault.test_amendment(edit self, proposer: Name, terms: Terms, allowance: Size) -> Bool {
  // **Amendments.** One passes exactly if it lies within a package of each party.
  claim if succeeds {
    result == every share in terms.shares { (old self).covers(terms, share) }
  }

  // Every answer costs a revision, and whether there's an answer depends on nobody else's limits.
  spec used = old @charges(proposer)
  claim if succeeds { @charges(proposer) == used + 1 }
  claim if not any share in terms.shares {
    share.holder == proposer and (old self).covers(terms, share)
  } {
    fails Refusal.own_limits and identical(self, old self)
  } else if used >= allowance {
    fails Refusal.no_revisions and identical(self, old self)
  } else {
    succeeds
  }

  claim @keeps_spent_revisions(old self) and @only_differs_for(old self, proposer)

  @check_own_limits(proposer, terms)
  @spend_revision(proposer, :amendment, allowance)
  @suits_all(terms)
}

// ## For State.rules

// Returns whether `rule` holds of each delegation whose packages have changed or gone.
pub fn Vault.all_revisers(self, before: Vault, rule: fn(Name) -> Bool) -> Bool {
  @filings.all_changes(before.filings, (name, _, _) => rule(name))
}

pub fn Vault.are_submissions_paid_for(self, before: Vault) -> Bool {
  @revisions.all_old_rows(before.revisions, _ => false)
    and @filings.all_changes(before.filings, (name, _, filing) => {
      filing is none or @revisions.count_under(name) > before.revisions.count_under(name)
    })
}

pub fn Vault.are_margins_kept(self, before: Vault) -> Bool {
  @margins.all_old_rows(before.margins, _ => false)
}
