// An allocation as the committee sees it, with each grant traced to its donors. It leaves out which
// reviewer directed what, since that would give away the donors' weights.
import json { Json }
import ./allocation { Allocation, Contest, Gift }
import ./history
import ./money { Cents }

pub data Share { donor: Text, cents: Int }

// `is_dropped` says that money was taken back from the applicant for being short of its minimum,
// and that it ended with nothing.
pub data Grant {
  applicant: Text,
  name: Text,
  minimum_cents: Cents,
  cents: Cents,
  is_dropped: Bool,
  shares: List<Share>,
}

pub data Account { donor: Text, supplied_cents: Cents, unspent_cents: Cents }

pub data Outcome is Json { step_cents: Int, grants: List<Grant>, donors: List<Account> }

pub fn Outcome.supplied(self) -> Int { @donors.sum(account => Int(account.supplied_cents)) }

pub fn Outcome.granted(self) -> Int { @grants.sum(grant => Int(grant.cents)) }

pub fn Outcome.unspent(self) -> Int { @donors.sum(account => Int(account.unspent_cents)) }

pub fn Outcome.account_of(self, donor: Str) -> Account? {
  @donors.first_where(account => account.donor == donor)
}

pub spec fn credited(shares: [Share], donor: Str) -> Int {
  shares.sum(share => if share.donor == donor { share.cents } else { 0 })
}

// Under each donor's name, their shares and their unspent money add up to what they supplied.
pub spec fn Outcome.balances_by_name(self) -> Bool {
  every account in @donors {
    @grants.sum(grant => credited(grant.shares, account.donor)) + account.unspent_cents
      == account.supplied_cents
  }
}

pub spec fn Outcome.names(self) -> [Text] { @donors.map(account => account.donor) }

// The grant is its minimum or nothing, and is made of these donors' shares.
pub spec fn Grant.is_sound(self, donors: [Text]) -> Bool {
  (@cents == 0 or @cents >= @minimum_cents)
    and @shares.sum(share => share.cents) == @cents
    and every share in @shares { share.cents > 0 and donors.has(share.donor) }
}

// What closing gives, and every amendment keeps.
pub spec fn Outcome.is_sound(self) -> Bool {
  @balances_by_name() and every grant in @grants { grant.is_sound(@names()) }
}

pub fn Grant.share_of(self, donor: Str) -> Int {
  claim result == credited(@shares, donor)

  @shares.sum(share => if share.donor == donor { share.cents } else { 0 })
}

// How much of this donor's money these gifts send to this applicant.
pub spec fn traced(gifts: [Gift], donor: Int, applicant: Int) -> Int {
  gifts.sum(gift => if gift.donor == donor and gift.applicant == applicant {
    gift.cents
  } else {
    0
  })
}

// The shares say just how much each donor sent the applicant, and name nobody else.
pub spec fn are_traced(shares: [Share], gifts: [Gift], applicant: Int, donors: [Text]) -> Bool {
  (every d, name in donors { credited(shares, name) == traced(gifts, d, applicant) })
    and every share in shares { share.cents > 0 and donors.has(share.donor) }
}

// The donor trusts some reviewer who has no conflict with the applicant.
pub spec fn may_fund(contest: Contest, donor: Int, applicant: Int) -> Bool {
  0 <= donor < contest.donors.size
    and 0 <= applicant < contest.minimums.size
    and any reviewer, row in contest.opinions {
      contest.donors[donor].weights[reviewer] > 0 and not row[applicant].has_conflict
    }
}

// Every amount in the outcome is the allocation's. `donors` has their names.
pub spec fn reports(outcome: Outcome, allocated: Allocation, donors: [Text]) -> Bool {
  outcome.step_cents == allocated.step
    and outcome.grants.size == allocated.standings.size
    and outcome.donors.size == allocated.unspent.size
    and (every d, account in outcome.donors { account.unspent_cents == allocated.unspent[d] })
    and every i, grant in outcome.grants {
      grant.cents == allocated.standings[i].received
        and are_traced(grant.shares, allocated.gifts, i, donors)
    }
}

pub data Entrant { id: Text, name: Text }

pub fn are_distinct(names: [Text]) -> Bool {
  every j in 0..names.size {
    every i in 0..j { names[i] != names[j] }
  }
}

// `entrants` and `donors` name the contest's applicants and donors, in its order.
pub fn decide(contest: Contest, entrants: [Entrant], donors: [Text]) -> Outcome {
  require entrants.size == contest.minimums.size and donors.size == contest.donors.size
  require are_distinct(donors)
  claim result.grants.sum(grant => grant.cents)
      + result.donors.sum(account => account.unspent_cents)
    == contest.donors.sum(donor => donor.funds)
  claim result.grants.size == entrants.size and every i, grant in result.grants {
    grant.applicant == entrants[i].id
      and grant.name == entrants[i].name
      and grant.minimum_cents == contest.minimums[i]
      and (grant.cents == 0 or grant.cents >= contest.minimums[i])
  }

  claim every grant in result.grants { grant.shares.sum(share => share.cents) == grant.cents }

  // Each donor has one account, and the money balances under their name.
  claim result.donors.size == donors.size and every d, account in result.donors {
    account.donor == donors[d] and account.supplied_cents == contest.donors[d].funds
  }

  claim result.balances_by_name()
  claim result.is_sound()

  // The results report the allocation, and put nobody's money under another name.
  claim reports(result, allocation.allocate(contest), donors)

  // Nobody's name is on a grant unless they trust a reviewer who has no conflict with it.
  claim every i, grant in result.grants {
    every d, name in donors { credited(grant.shares, name) == 0 or may_fund(contest, d, i) }
  }

  // An applicant is marked as dropped exactly when it was sent money, and ends with none.
  claim every i, grant in result.grants {
    grant.is_dropped
      == (grant.cents == 0 and history.was_sent_money(allocation.allocate(contest).moves, i))
  }

  // Nobody is told that they fell short of a minimum that they met, or never had.
  claim every grant in result.grants {
    if grant.is_dropped { grant.cents < grant.minimum_cents }
  }

  allocated = allocation.allocate(contest)
  decided = Outcome {
    step_cents: allocated.step,
    grants: List.filled_by(entrants.size, applicant => Grant {
      applicant: entrants[applicant].id,
      name: entrants[applicant].name,
      minimum_cents: contest.minimums[applicant],
      cents: allocated.standings[applicant].received,
      is_dropped: allocated.standings[applicant].was_dropped
        and allocated.standings[applicant].received == 0,
      shares: shares_in(allocated, applicant, donors),
    }),
    donors: List.filled_by(donors.size, donor => Account {
      donor: donors[donor],
      supplied_cents: contest.donors[donor].funds,
      unspent_cents: allocated.unspent[donor],
    }),
  }

  // A donor's shares, added up over the grants, are all of that donor's gifts.
  prove reports(decided, allocated, donors)
  prove decided.names() == donors
  prove every d, account in decided.donors {
    decided.grants.sum(grant => credited(grant.shares, account.donor))
      == allocation.given_by(allocated.gifts, d)
  } by {
    adds_up_by_donor(allocated.gifts, d, entrants.size)
    prove decided.grants.sum(grant => credited(grant.shares, account.donor))
      == range_list(0, entrants.size).sum(applicant => traced(allocated.gifts, d, applicant))
  }

  // A share is made of gifts, and every gift was permitted.
  prove every gift in allocated.gifts { may_fund(contest, gift.donor, gift.applicant) }
  prove every i in 0..entrants.size {
    every d in 0..donors.size {
      if not may_fund(contest, d, i) { traced(allocated.gifts, d, i) == 0 }
    }
  }

  decided
}

proof fn adds_up_by_donor(gifts: [Gift], donor: Int, applicants: Size) {
  require every gift in gifts { gift.applicant < applicants }
  claim range_list(0, applicants).sum(applicant => traced(gifts, donor, applicant))
    == allocation.given_by(gifts, donor)

  if gifts.last() is some(last) {
    earlier = gifts[..gifts.size - 1]
    adds_up_by_donor(earlier, donor, applicants)
    sum_differs_at(
      range_list(0, applicants),
      last.applicant,
      applicant => traced(gifts, donor, applicant),
      applicant => traced(earlier, donor, applicant),
    )
  }
}

fn shares_in(allocated: Allocation, applicant: Size, donors: [Text]) -> List<Share> {
  proved require are_distinct(donors)
  claim are_traced(result, allocated.gifts, applicant, donors)
  claim result.sum(share => share.cents) == allocation.given_to(allocated.gifts, applicant)

  var shares = donors.map(donor => Share { donor, cents: 0 })
  for at, gift in allocated.gifts {
    invariant shares.sum(share => share.cents)
      == allocation.given_to(allocated.gifts[..at], applicant)

    invariant shares.size == donors.size and every d, share in shares {
      share.donor == donors[d] and share.cents == traced(allocated.gifts[..at], d, applicant)
    }

    if gift.applicant == applicant { shares[gift.donor].cents += gift.cents }
  }

  prove every d, name in donors { credited(shares, name) == shares[d].cents }
  shares.filter(share => share.cents != 0)
}
