// An allocation as the committee sees it, with each grant traced to its donors. It leaves out which
// reviewer directed what, since that would give away the donors' weights.
import json { Json }
import ./allocation { Allocation, Contest }
import ./history
import ./money { Cents }

pub data Share { donor: Text, cents: Int }

// `is_dropped` says that money was taken back from the applicant for being short of its minimum,
// and that it ended with nothing.
pub data Grant {
  applicant: Text,
  name: Text,
  minimum_cents: Cents,
  cents: Cents,
  is_dropped: Bool,
  shares: List<Share>,
}

pub data Account { donor: Text, supplied_cents: Cents, unspent_cents: Cents }

pub data Outcome is Json { step_cents: Int, grants: List<Grant>, donors: List<Account> }

pub fn Outcome.supplied(self) -> Int { @donors.sum(account => Int(account.supplied_cents)) }

pub fn Outcome.granted(self) -> Int { @grants.sum(grant => Int(grant.cents)) }

pub fn Outcome.unspent(self) -> Int { @donors.sum(account => Int(account.unspent_cents)) }

pub fn Outcome.account_of(self, donor: Str) -> Account? {
  @donors.first_where(account => account.donor == donor)
}

pub fn Grant.share_of(self, donor: Str) -> Int {
  @shares.sum(share => if share.donor == donor { share.cents } else { 0 })
}

pub data Entrant { id: Text, name: Text }

// `entrants` and `donors` name the contest's applicants and donors, in its order.
pub fn decide(contest: Contest, entrants: [Entrant], donors: [Text]) -> Outcome {
  require entrants.size == contest.minimums.size and donors.size == contest.donors.size
  claim result.grants.sum(grant => grant.cents)
      + result.donors.sum(account => account.unspent_cents)
    == contest.donors.sum(donor => donor.funds)
  claim result.grants.size == entrants.size and every i, grant in result.grants {
    grant.applicant == entrants[i].id and (grant.cents == 0 or grant.cents >= contest.minimums[i])
  }

  claim every grant in result.grants { grant.shares.sum(share => share.cents) == grant.cents }

  // An applicant is marked as dropped exactly when it was sent money, and ends with none.
  claim every i, grant in result.grants {
    grant.is_dropped
      == (grant.cents == 0 and history.was_sent_money(allocation.allocate(contest).moves, i))
  }

  // Nobody is told that they fell short of a minimum that they met, or never had.
  claim every grant in result.grants {
    if grant.is_dropped { grant.cents < grant.minimum_cents }
  }

  allocated = allocation.allocate(contest)
  Outcome {
    step_cents: allocated.step,
    grants: List.filled_by(entrants.size, applicant => Grant {
      applicant: entrants[applicant].id,
      name: entrants[applicant].name,
      minimum_cents: contest.minimums[applicant],
      cents: allocated.standings[applicant].received,
      is_dropped: allocated.standings[applicant].was_dropped
        and allocated.standings[applicant].received == 0,
      shares: shares_in(allocated, applicant, donors),
    }),
    donors: List.filled_by(donors.size, donor => Account {
      donor: donors[donor],
      supplied_cents: contest.donors[donor].funds,
      unspent_cents: allocated.unspent[donor],
    }),
  }
}

fn shares_in(allocated: Allocation, applicant: Size, donors: [Text]) -> List<Share> {
  claim result.sum(share => share.cents) == allocation.given_to(allocated.gifts, applicant)

  var shares = donors.map(donor => Share { donor, cents: 0 })
  for at, gift in allocated.gifts {
    invariant shares.sum(share => share.cents)
      == allocation.given_to(allocated.gifts[..at], applicant)

    if gift.applicant == applicant { shares[gift.donor].cents += gift.cents }
  }

  shares.filter(share => share.cents != 0)
}
