// Which applicants could never reach their minimums, whatever became of the others. Openings play
// no part: one that holds a grant needs no more, and a limit is either 0 or at least the minimum.
part proofs/hope

import ./allocation { Contest, Donor, Gift }
import ./choices { Opening, Standing }
import ./history { Move }
import ./money { Cents }

// The reviewer sees value in the applicant, has no conflict with it, and is trusted by a donor who
// has money.
pub spec fn supports(contest: Contest, reviewer: Int, applicant: Int) -> Bool {
  0 <= reviewer < contest.opinions.size
    and 0 <= applicant < contest.minimums.size
    and contest.opinions[reviewer][applicant].wants(Opening {}, Standing {})
    and any donor in contest.donors { donor.funds > 0 and donor.weights[reviewer] > 0 }
}

pub spec fn trusts_a_supporter(contest: Contest, donor: Donor, applicant: Int) -> Bool {
  any reviewer, weight in donor.weights { weight > 0 and supports(contest, reviewer, applicant) }
}

// Some supporter's curve goes at least as far as `cents`.
pub spec fn is_supported_to(contest: Contest, applicant: Int, cents: Int) -> Bool {
  any reviewer, row in contest.opinions {
    supports(contest, reviewer, applicant)
      and row[applicant].curve is some(curve)
      and curve.reach >= cents
  }
}

// All the money of the donors who trust a supporter.
pub spec fn funds_for(contest: Contest, applicant: Int) -> Int {
  contest.donors.sum(donor => {
    if trusts_a_supporter(contest, donor, applicant) { donor.funds } else { 0 }
  })
}

pub spec fn is_hopeless(contest: Contest, applicant: Int) -> Bool {
  require 0 <= applicant < contest.minimums.size

  minimum = contest.minimums[applicant]
  not is_supported_to(contest, applicant, minimum) or funds_for(contest, applicant) < minimum
}

pub spec fn flags(contest: Contest) -> [Bool] {
  opaque

  claim result.size == contest.minimums.size
  claim every i, flag in result { flag == is_hopeless(contest, i) }

  range_list(0, contest.minimums.size).map(i => is_hopeless(contest, i))
}

// Whether each applicant is hopeless.
pub fn find_hopeless(contest: Contest) -> List<Bool> {
  claim result == flags(contest)

  List.filled_by(contest.minimums.size, applicant => not has_hope(contest, applicant))
}

fn has_hope(contest: Contest, applicant: Size) -> Bool {
  require applicant < contest.minimums.size
  claim result == not is_hopeless(contest, applicant)

  minimum = contest.minimums[applicant]
  var funds = 0, is_in_reach = false
  for at, donor in contest.donors {
    invariant is_in_reach == any each in contest.donors[..at] {
      each.funds > 0 and any reviewer, row in contest.opinions {
        each.weights[reviewer] > 0 and row[applicant].reach() >= max(minimum, 1)
      }
    }

    reach = trusted_reach(contest, donor, applicant)
    if donor.funds == 0 or reach == 0 { continue }
    funds += donor.funds
    if reach >= minimum { is_in_reach = true }
  }

  is_in_reach and funds >= minimum
}

// The furthest that any of this donor's reviewers would take the applicant.
fn trusted_reach(contest: Contest, donor: Donor, applicant: Size) -> Cents {
  require applicant < contest.minimums.size and donor.weights.size == contest.opinions.size
  claim every reviewer, row in contest.opinions {
    if donor.weights[reviewer] > 0 { row[applicant].reach() <= result }
  }

  claim result == 0 or any reviewer, row in contest.opinions {
    donor.weights[reviewer] > 0 and row[applicant].reach() == result
  }

  var furthest: Cents = 0
  for reviewer, row in contest.opinions {
    if donor.weights[reviewer] > 0 { furthest = max(furthest, row[applicant].reach()) }
  }

  furthest
}
