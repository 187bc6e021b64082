// Cuts grants to their limits, and returns the money to the donors that it came from.
import ./money { Cents }
import ./outcome { Account, Grant, Outcome, Share }

// The refund is less than a cent from this share's exact part of the cut.
spec fn is_in_proportion(refund: Int, share: Int, cut: Int, whole: Int) -> Bool {
  -whole < share * cut - refund * whole < whole
}

// Divides a cut in proportion to the shares, rounding down. The leftover cents go one each to the
// largest remainders, and in a tie to the earlier share.
fn refunds(shares: [Cents], cut: Cents) -> List<Int> {
  require 0 < cut <= shares.sum(share => Int(share))
  claim result.size == shares.size and result.sum() == cut
  claim every i, refund in result { 0 <= refund <= shares[i] }
  claim every i, refund in result { is_in_proportion(refund, shares[i], cut, shares.sum()) }

  whole = shares.sum(share => Int(share))
  var refunded = shares.map(share => Int(i128(share) * cut / whole))
  var remainders = shares.map(share => Int(i128(share) * cut % whole))
  prove every i, share in shares { refunded[i] * whole + remainders[i] == share * cut }
  proof parts_add_up(shares, cut, whole, refunded, remainders)
  leftover = cut - refunded.sum()
  prove leftover >= 0
  for given in 0..leftover {
    invariant refunded.size == shares.size and remainders.size == shares.size
    invariant refunded.sum() == cut - leftover + given
    invariant remainders.sum() == (leftover - given) * whole
    invariant every i, share in shares {
      refunded[i] * whole + remainders[i] == share * cut and -whole < remainders[i] < whole
    }

    largest = remainders.find_min_by(remainder => -remainder) else panic("a cut has a share")
    prove remainders[largest] > 0
    refunded[largest] += 1
    remainders[largest] -= whole
  }

  refunded
}

proof fn parts_add_up(shares: [Cents], cut: Int, whole: Int, quotients: [Int], remainders: [Int]) {
  require quotients.size == shares.size and remainders.size == shares.size
  require every i, share in shares { quotients[i] * whole + remainders[i] == share * cut }
  claim quotients.sum() * whole + remainders.sum() == shares.sum() * cut

  if not shares.is_empty() {
    rest = shares.size - 1
    parts_add_up(shares[..rest], cut, whole, quotients[..rest], remainders[..rest])
  }
}

// A grant that's above its limit is brought down to it. Each share falls in proportion, and is left
// out if nothing remains of it. Any other grant is untouched.
pub spec fn is_cut(before: Grant, limit: Cents?, after: Grant) -> Bool {
  if limit is some(cents) and cents < before.cents {
    (cut, whole) = (before.cents - cents, before.shares.sum(share => share.cents))
    after == Grant { ..before, cents, shares: after.shares }
      and after.shares.sum(share => share.cents) == whole - cut
      and (every earlier in before.shares {
        is_in_proportion(earlier.cents, earlier.cents, cut, whole) or any share in after.shares {
          share.donor == earlier.donor
            and is_in_proportion(earlier.cents - share.cents, earlier.cents, cut, whole)
        }
      })
      and (every share in after.shares {
        share.cents > 0 and any earlier in before.shares { earlier.donor == share.donor }
      })
      and every name: Text {
        outcome.credited(after.shares, name) <= outcome.credited(before.shares, name)
      }
  } else {
    after == before
  }
}

// A grant's shares are in order of their donors' names, which settles ties.
fn cut_grant(grant: Grant, limit: Cents?) -> Grant {
  claim is_cut(grant, limit, result)

  cents = limit else return grant
  if grant.cents <= cents { return grant }

  refunded = refunds(grant.shares.map(share => Cents(share.cents)), grant.cents - cents)
  shares = List.filled_by(grant.shares.size, i => Share {
    donor: grant.shares[i].donor,
    cents: grant.shares[i].cents - refunded[i],
  })

  Grant { ..grant, cents, shares: shares.filter(share => share.cents != 0) }
}

// `limits` is by applicants' ids.
pub fn cut_to(before: Outcome, limits: Map<Text, Cents>) -> Outcome {
  claim result.step_cents == before.step_cents and result.balances_by_name()
  claim result.grants.size == before.grants.size and every i, grant in before.grants {
    is_cut(grant, limits.get(grant.applicant), result.grants[i])
  }

  claim result.donors.size == before.donors.size and every d, account in before.donors {
    result.donors[d].donor == account.donor
      and result.donors[d].supplied_cents == account.supplied_cents
  }

  grants = before.grants.map(grant => cut_grant(grant, limits.get(grant.applicant)))
  donors = before.donors.map(account => Account {
    ..account,
    unspent_cents: account.supplied_cents - grants.sum(grant => grant.share_of(account.donor)),
  })

  Outcome { step_cents: before.step_cents, grants, donors }
}
