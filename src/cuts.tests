test "a cut is divided in proportion to the shares" {
  expect refunds([800_000, 400_000], 600_000) == [400_000, 200_000]
  expect refunds([7, 1, 3], 11) == [7, 1, 3]
}

test "leftover cents go one each to the largest remainders, and in a tie to the earlier share" {
  expect refunds([1, 5, 4], 4) == [0, 2, 2]
  expect refunds([10_000, 10_000, 20_000], 2) == [1, 0, 1]
  expect refunds([1, 1, 1], 2) == [1, 1, 0]
}

test "the largest grant is cut exactly" {
  shares: List<Cents> = [60_000_000_000, 30_000_000_000, 10_000_000_000]
  expect refunds(shares, 99_999_999_993) == [59_999_999_996, 29_999_999_998, 9_999_999_999]
}

fn grant_of(applicant: Str, dans: Cents, dees: Cents) -> Grant {
  shares: List<Share> = [Share { donor: "dan", cents: dans }, Share { donor: "dee", cents: dees }]
  Grant {
    applicant,
    name: applicant,
    minimum_cents: 0,
    cents: dans + dees,
    is_dropped: false,
    shares: shares.filter(share => share.cents > 0),
  }
}

test "only grants above their limits are cut, and their donors get the money back" {
  before = Outcome {
    step_cents: 100,
    grants: ["a", "b", "c", "d"].map(id => grant_of(id, 300, 100)),
    donors: [
      Account { donor: "dan", supplied_cents: 1_205, unspent_cents: 5 },
      Account { donor: "dee", supplied_cents: 400, unspent_cents: 0 },
    ],
  }

  after = cut_to(before, Map.of_pairs([("a", 0), ("b", 200), ("c", 401)]))
  expect after.grants
    == [grant_of("a", 0, 0), grant_of("b", 150, 50), before.grants[2], before.grants[3]]
  expect after.donors.map(account => account.unspent_cents) == [455, 150]
}
