// The reply that shows a closed round's grants, whether as its results or as its awards.
import format
import json { Json }
import ./awards { Awards }
import ./money { Cents }
import ./outcome { Account, Grant, Outcome }

// The results leave `limit_cents` out. In the awards it's null for a grant that has no limit.
pub data Line { grant: format.Flat<Grant>, limit_cents: Cents?? }
pub Line is Json { writes_null = true }

pub data Report is Json {
  supplied_cents: Int,
  granted_cents: Int,
  unspent_cents: Int,
  step_cents: Int,
  grants: List<Line>,
  donors: List<Account>,
}

pub fn of_results(outcome: Outcome) -> Report { describe(outcome, limits: none) }

pub fn of_awards(current: Awards) -> Report { describe(current.outcome, current.limits) }

fn describe(outcome: Outcome, limits: read Map<Text, Cents>?) -> Report {
  claim result.grants.map(line => line.grant.value) == outcome.grants
  claim every line in result.grants { (line.limit_cents is none) == (limits is none) }
  claim result.donors == outcome.donors
  claim result.supplied_cents == outcome.donors.sum(account => account.supplied_cents)
  claim result.granted_cents == outcome.grants.sum(grant => grant.cents)
  claim result.unspent_cents == outcome.donors.sum(account => account.unspent_cents)

  Report {
    supplied_cents: outcome.supplied(),
    granted_cents: outcome.granted(),
    unspent_cents: outcome.unspent(),
    step_cents: outcome.step_cents,
    grants: outcome.grants.map(grant => Line {
      grant: format.Flat(grant),
      limit_cents: if limits is some(saved) { some(saved.get(grant.applicant)) } else { none },
    }),
    donors: outcome.donors,
  }
}
