// How a closed round's grants stand now, and what an amendment does to them.
import json { Json }
import ./allocation { Contest, Donor }
import ./choices { Opening }
import ./cuts
import ./money { Cents }
import ./outcome { Account, Entrant, Grant, Outcome, Share }

// The most that an applicant may have from now on. 0 takes it out.
pub data Limit is Json { applicant: Text, cents: Cents }

pub type Limits = List<Limit>
  where not it.is_empty() and lists_each_once(it), "must list an applicant, and none of them twice"

fn lists_each_once(limits: [Limit]) -> Bool {
  every j in 0..limits.size {
    every i in 0..j { limits[i].applicant != limits[j].applicant }
  }
}

// `limits` is by applicants' ids. Before any amendment it's empty, and `outcome` is closing's.
pub data Awards { outcome: Outcome, limits: Map<Text, Cents> = Map() }

pub fn Awards.is_below_minimum(self, limit: Limit) -> Bool {
  @outcome.grants.any(
    grant => grant.applicant == limit.applicant and 0 < limit.cents < grant.minimum_cents
  )
}

pub fn Awards.is_raised_by(self, limit: Limit) -> Bool {
  @limits.get(limit.applicant) is some(saved) and limit.cents > saved
}

// `closing` is the round's contest, whose applicants and donors are in the outcome's order.
pub fn Awards.amended(self, listed: Limits, closing: Contest) -> Awards {
  require closing.minimums.size == @outcome.grants.size
  require closing.donors.size == @outcome.donors.size

  var limits = copy @limits
  for limit in listed { limits[limit.applicant] = limit.cents }
  Awards { outcome: hand_on(cuts.cut_to(@outcome, limits), limits, closing), limits }
}

// Closing's contest again, for the money that's unspent, and from where the grants stand.
fn contest_for(kept: Outcome, limits: Map<Text, Cents>, closing: Contest) -> Contest {
  Contest {
    minimums: kept.grants.map(grant => Cents(max(grant.minimum_cents - grant.cents, 0))),
    openings: kept.grants.map(grant => Opening {
      held: grant.cents,
      limit: limits.get(grant.applicant),
    }),
    opinions: closing.opinions,
    donors: List.filled_by(kept.donors.size, d => Donor {
      funds: kept.donors[d].unspent_cents,
      weights: closing.donors[d].weights,
    }),
  }
}

fn hand_on(kept: Outcome, limits: Map<Text, Cents>, closing: Contest) -> Outcome {
  entrants = kept.grants.map(grant => Entrant { id: grant.applicant, name: grant.name })
  donors = kept.donors.map(account => account.donor)
  added = outcome.decide(contest_for(kept, limits, closing), entrants, donors)
  Outcome {
    step_cents: kept.step_cents,
    grants: List.filled_by(kept.grants.size, i => {
      top_up(kept.grants[i], added.grants[i], limits.get(kept.grants[i].applicant), donors)
    }),
    donors: List.filled_by(kept.donors.size, d => Account {
      ..kept.donors[d],
      unspent_cents: added.donors[d].unspent_cents,
    }),
  }
}

// An earlier mark only has to last while the applicant has nothing. Once it has a grant, only a
// limit of 0 can leave it with nothing again, and that limit is final.
fn top_up(kept: Grant, added: Grant, limit: Cents?, donors: [Text]) -> Grant {
  cents = kept.cents + added.cents
  shares = donors.map(donor => Share { donor, cents: kept.share_of(donor) + added.share_of(donor) })
  Grant {
    ..kept,
    cents,
    is_dropped: cents == 0 and limit != 0 and (kept.is_dropped or added.is_dropped),
    shares: shares.filter(share => share.cents != 0),
  }
}
