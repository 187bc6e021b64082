// How a closed round's grants stand now, and what an amendment does to them.
part proofs/awards

import json { Json }
import ./allocation { Contest, Donor }
import ./choices { Opening }
import ./cuts
import ./history
import ./money { Cents }
import ./outcome { Account, Entrant, Grant, Outcome, Share }

// The most that an applicant may have from now on. 0 takes it out.
pub data Limit is Json { applicant: Text, cents: Cents }

pub type Limits = List<Limit>
  where not it.is_empty() and lists_each_once(it), "must list an applicant, and none of them twice"

fn lists_each_once(limits: [Limit]) -> Bool {
  every j in 0..limits.size {
    every i in 0..j { limits[i].applicant != limits[j].applicant }
  }
}

// `limits` is by applicants' ids. Before any amendment it's empty, and `outcome` is closing's.
pub data Awards { outcome: Outcome, limits: Map<Text, Cents> = Map() }

pub fn Awards.is_below_minimum(self, limit: Limit) -> Bool {
  @outcome.grants.any(
    grant => grant.applicant == limit.applicant and 0 < limit.cents < grant.minimum_cents
  )
}

pub fn Awards.is_raised_by(self, limit: Limit) -> Bool {
  @limits.get(limit.applicant) is some(saved) and limit.cents > saved
}

// No grant is above its limit.
pub spec fn Awards.keeps_limits(self) -> Bool {
  every grant in @outcome.grants {
    if @limits.get(grant.applicant) is some(limit) { grant.cents <= limit }
  }
}

// The same applicants, minimums, donors, pledges and step, in the same order.
pub spec fn is_same_round(before: Outcome, after: Outcome) -> Bool {
  after.step_cents == before.step_cents
    and after.grants.size == before.grants.size
    and after.donors.size == before.donors.size
    and (every i, grant in before.grants {
      after.grants[i].applicant == grant.applicant
        and after.grants[i].name == grant.name
        and after.grants[i].minimum_cents == grant.minimum_cents
    })
    and every d, account in before.donors {
      after.donors[d].donor == account.donor
        and after.donors[d].supplied_cents == account.supplied_cents
    }
}

// Neither the grant nor any of these donors' shares of it is lower than it was.
pub spec fn is_undiminished(before: Grant, after: Grant, donors: [Text]) -> Bool {
  after.cents >= before.cents and every name in donors {
    outcome.credited(after.shares, name) >= outcome.credited(before.shares, name)
  }
}

// `stored` is the contest of all that the round has stored, including any late conflicts that
// closing never saw. Its applicants and donors are in the outcome's order.
pub fn Awards.amended(self, listed: Limits, stored: Contest) -> Awards {
  require stored.minimums.size == @outcome.grants.size
  require stored.donors.size == @outcome.donors.size
  proved require every limit in listed { not @is_below_minimum(limit) and not @is_raised_by(limit) }
  claim is_same_round(@outcome, result.outcome)

  // The listed limits are saved and no others change, so limits only go down.
  claim every limit in listed { result.limits.get(limit.applicant) == some(limit.cents) }
  claim every id: Text {
    result.limits.get(id) == @limits.get(id) or any limit in listed { limit.applicant == id }
  }

  claim every id, earlier in @limits { result.limits.get(id) is some(limit) and limit <= earlier }
  claim result.keeps_limits()

  // The money balances for each donor and in all, and each grant is its minimum or nothing.
  claim if @outcome.is_sound() and @keeps_limits() {
    result.outcome.is_sound()
      and result.outcome.grants.sum(grant => grant.cents)
          + result.outcome.donors.sum(account => account.unspent_cents)
        == result.outcome.donors.sum(account => account.supplied_cents)
  }

  // Nothing is taken from an applicant unless this amendment limits it to less than it has.
  claim every i, grant in @outcome.grants {
    is_spared = every limit in listed {
      limit.applicant != grant.applicant or limit.cents >= grant.cents
    }

    if @keeps_limits() and is_spared {
      is_undiminished(grant, result.outcome.grants[i], @outcome.names())
    }
  }

  // Nor is more taken than its limit asks.
  claim every i, grant in @outcome.grants {
    if result.limits.get(grant.applicant) is some(limit) and limit < grant.cents {
      result.outcome.grants[i].cents == limit
    }
  }

  // A donor's share rises only if they trust a reviewer who has no conflict with the applicant.
  claim every i, grant in @outcome.grants {
    every d, name in @outcome.names() {
      outcome.credited(result.outcome.grants[i].shares, name)
          <= outcome.credited(grant.shares, name)
        or outcome.may_fund(stored, d, i)
    }
  }

  // Nobody is marked as dropped who has money, or whom the committee took out.
  claim every grant in result.outcome.grants {
    if grant.is_dropped { grant.cents == 0 and result.limits.get(grant.applicant) != 0 }
  }

  // The grants are cut, and then the money is handed on.
  claim result.outcome == hand_on(cuts.cut_to(@outcome, result.limits), result.limits, stored)

  limits = @limits_after(listed)
  kept = cuts.cut_to(@outcome, limits)
  prove kept.names() == @outcome.names()

  // A limit is 0 or at least the minimum, so a cut leaves nobody short.
  prove if @outcome.is_sound() and @keeps_limits() { kept.is_sound() }
  handed = hand_on(kept, limits, stored)
  prove if handed.is_sound() {
    handed.grants.sum(grant => grant.cents) + handed.donors.sum(account => account.unspent_cents)
      == handed.donors.sum(account => account.supplied_cents)
  } by {
    balances_in_all(handed)
  }

  Awards { outcome: handed, limits }
}

fn Awards.limits_after(self, listed: Limits) -> Map<Text, Cents> {
  claim every limit in listed { result.get(limit.applicant) == some(limit.cents) }
  claim every id: Text {
    result.get(id) == @limits.get(id) or any limit in listed {
      limit.applicant == id and result.get(id) == some(limit.cents)
    }
  }

  var limits = copy @limits
  for limit in listed { limits[limit.applicant] = limit.cents }
  limits
}

// The stored contest, but for the money that's unspent, and from where the grants stand.
fn contest_for(kept: Outcome, limits: Map<Text, Cents>, stored: Contest) -> Contest {
  claim identical(result.opinions, stored.opinions)
  claim result.minimums.size == kept.grants.size and every i, grant in kept.grants {
    result.openings[i].held == grant.cents
      and result.openings[i].limit == limits.get(grant.applicant)
      and grant.cents + result.minimums[i] == max(grant.cents, grant.minimum_cents)
  }

  claim result.donors.size == kept.donors.size and every d, donor in result.donors {
    donor.funds == kept.donors[d].unspent_cents and donor.weights == stored.donors[d].weights
  }

  Contest {
    minimums: kept.grants.map(grant => Cents(max(grant.minimum_cents - grant.cents, 0))),
    openings: kept.grants.map(grant => Opening {
      held: grant.cents,
      limit: limits.get(grant.applicant),
    }),
    opinions: stored.opinions,
    donors: List.filled_by(kept.donors.size, d => Donor {
      funds: kept.donors[d].unspent_cents,
      weights: stored.donors[d].weights,
    }),
  }
}

fn hand_on(kept: Outcome, limits: Map<Text, Cents>, stored: Contest) -> Outcome {
  require stored.minimums.size == kept.grants.size and stored.donors.size == kept.donors.size
  claim is_same_round(kept, result) and outcome.are_distinct(result.names())
  claim if kept.is_sound() { result.is_sound() }

  // All that changes is what one allocation of the unspent money adds, so its claims carry over.
  spec allocated = allocation.allocate(contest_for(kept, limits, stored))
  claim every d, account in result.donors { account.unspent_cents == allocated.unspent[d] }
  claim every i, grant in result.grants {
    grant.cents == kept.grants[i].cents + allocated.standings[i].received
      and every d, name in kept.names() {
        outcome.credited(grant.shares, name)
          == outcome.credited(kept.grants[i].shares, name) + outcome.traced(allocated.gifts, d, i)
      }
  }

  claim every i, grant in result.grants {
    grant.is_dropped
      == (grant.cents == 0
        and limits.get(grant.applicant) != 0
        and (kept.grants[i].is_dropped or history.was_dropped(allocated.moves, i)))
  }

  claim every i, grant in result.grants { is_undiminished(kept.grants[i], grant, kept.names()) }
  claim every i, grant in result.grants {
    if limits.get(grant.applicant) is some(limit) {
      grant.cents <= max(limit, kept.grants[i].cents)
    }
  }

  claim every i, grant in result.grants {
    every d, name in kept.names() {
      outcome.credited(grant.shares, name) == outcome.credited(kept.grants[i].shares, name)
        or outcome.may_fund(stored, d, i)
    }
  }

  entrants = kept.grants.map(grant => Entrant { id: grant.applicant, name: grant.name })
  donors = kept.donors.map(account => account.donor)
  added = outcome.decide(contest_for(kept, limits, stored), entrants, donors)
  handed = Outcome {
    step_cents: kept.step_cents,
    grants: List.filled_by(kept.grants.size, i => {
      top_up(kept.grants[i], added.grants[i], limits.get(kept.grants[i].applicant), donors)
    }),
    donors: List.filled_by(kept.donors.size, d => Account {
      ..kept.donors[d],
      unspent_cents: added.donors[d].unspent_cents,
    }),
  }

  // Each donor's shares grow by just what their unspent money falls by.
  prove handed.names() == donors and kept.names() == donors and added.names() == donors
  prove every account in handed.donors {
    handed.grants.sum(grant => outcome.credited(grant.shares, account.donor))
      == kept.grants.sum(grant => outcome.credited(grant.shares, account.donor))
        + added.grants.sum(grant => outcome.credited(grant.shares, account.donor))
  }

  handed
}

// An earlier mark only has to last while the applicant has nothing. Once it has a grant, only a
// limit of 0 can leave it with nothing again, and that limit is final.
fn top_up(kept: Grant, added: Grant, limit: Cents?, donors: [Text]) -> Grant {
  proved require outcome.are_distinct(donors)
  claim result.cents == kept.cents + added.cents
  claim every name in donors {
    outcome.credited(result.shares, name)
      == outcome.credited(kept.shares, name) + outcome.credited(added.shares, name)
  }

  claim if kept.is_sound(donors) and added.is_sound(donors) {
    result.shares.sum(share => share.cents) == result.cents
      and every share in result.shares { share.cents > 0 and donors.has(share.donor) }
  }

  cents = kept.cents + added.cents
  shares = donors.map(donor => Share { donor, cents: kept.share_of(donor) + added.share_of(donor) })

  // The names differ, so every old and new share is counted once.
  prove every d, name in donors { outcome.credited(shares, name) == shares[d].cents }
  prove if kept.is_sound(donors) and added.is_sound(donors) {
    shares.sum(share => share.cents) == cents
  } by {
    credits_add_up(kept.shares, donors)
    credits_add_up(added.shares, donors)
  }

  Grant {
    ..kept,
    cents,
    is_dropped: cents == 0 and limit != 0 and (kept.is_dropped or added.is_dropped),
    shares: shares.filter(share => share.cents != 0),
  }
}
