// Cuts grants to their limits, and returns the money to the donors that it came from.
import ./money { Cents }
import ./outcome { Account, Grant, Outcome, Share }

// Divides a cut in proportion to the shares, rounding down. The leftover cents go one each to the
// largest remainders, and in a tie to the earlier share.
fn refunds(shares: [Cents], cut: Cents) -> List<Int> {
  whole = shares.sum(share => Int(share))
  var refunded = shares.map(share => Int(i128(share) * cut / whole))
  var remainders = shares.map(share => Int(i128(share) * cut % whole))
  for _ in 0..cut - refunded.sum() {
    largest = remainders.find_min_by(remainder => -remainder) else panic("a cut has a share")
    refunded[largest] += 1
    remainders[largest] -= whole
  }

  refunded
}

// A grant's shares are in order of their donors' names, which settles ties.
fn cut_grant(grant: Grant, limit: Cents?) -> Grant {
  cents = limit else return grant
  if grant.cents <= cents { return grant }

  refunded = refunds(grant.shares.map(share => Cents(share.cents)), grant.cents - cents)
  shares = List.filled_by(grant.shares.size, i => Share {
    donor: grant.shares[i].donor,
    cents: grant.shares[i].cents - refunded[i],
  })

  Grant { ..grant, cents, shares: shares.filter(share => share.cents != 0) }
}

// `limits` is by applicants' ids.
pub fn cut_to(before: Outcome, limits: Map<Text, Cents>) -> Outcome {
  grants = before.grants.map(grant => cut_grant(grant, limits.get(grant.applicant)))
  donors = before.donors.map(account => Account {
    ..account,
    unspent_cents: account.supplied_cents - grants.sum(grant => grant.share_of(account.donor)),
  })

  Outcome { step_cents: before.step_cents, grants, donors }
}
