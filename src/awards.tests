import ./drawing { flat }

// An earlier release dropped the affordable clinic before the hopeless building, and left its mark
// off. Today's rules would give the clinic all of the money.
test "an amendment starts from the saved results, even where today's rules would differ" {
  closing = Contest {
    minimums: [1_200, 500, 0],
    openings: List.filled(3, Opening {}),
    opinions: [[flat(100, 900), flat(50, 2_000), flat(1, 2_000)]],
    donors: [Donor { funds: 1_000, weights: [1] }],
  }

  saved = Outcome {
    step_cents: 700,
    grants: List.filled_by(3, i => Grant {
      applicant: "{i}",
      name: "",
      minimum_cents: closing.minimums[i],
      cents: if i == 2 { 1_000 } else { 0 },
      is_dropped: false,
      shares: if i == 2 { [Share { donor: "dan", cents: 1_000 }] } else { [] },
    }),
    donors: [Account { donor: "dan", supplied_cents: 1_000, unspent_cents: 0 }],
  }

  (cents, grants, marks) = each(
    (1_000, [0, 0, 1_000], [false, false, false]),
    (501, [0, 0, 501], [true, true, false]),
    (500, [0, 500, 500], [true, false, false]),
  )
  listed = Limits.of([Limit { applicant: "2", cents }]) else panic("there's one limit")
  amended = Awards { outcome: saved }.amended(listed, closing).outcome
  expect amended.grants.map(grant => Int(grant.cents)) == grants and amended.step_cents == 700
  expect amended.grants.map(grant => grant.is_dropped) == marks
}
