import ./allocation { Donor }
import ./choices { Opening }
import ./drawing { flat, silent }

test "each grant is traced to the donors whose money it is" {
  contest = Contest {
    minimums: [0, 0, 9_000],
    openings: List.filled(3, Opening {}),
    opinions: [[flat(9, 400), flat(1, 250), silent], [flat(9, 400), silent, flat(1, 9_000)]],
    donors: [Donor { funds: 1_000, weights: [1, 0] }, Donor { funds: 700, weights: [0, 1] }],
  }

  entrants = ["a", "b", "c"].map(id => Entrant { id, name: id })
  outcome = decide(contest, entrants, ["dan", "dee"])

  expect outcome.grants.map(grant => (grant.cents, grant.is_dropped))
    == [(400, false), (250, false), (0, true)]
  expect outcome.grants[0].shares
    == [Share { donor: "dan", cents: 200 }, Share { donor: "dee", cents: 200 }]
  expect outcome.grants[1].shares == [Share { donor: "dan", cents: 250 }]
  expect outcome.grants[2].shares == []
  expect outcome.donors.map(account => account.unspent_cents) == [550, 500]
  expect (outcome.supplied(), outcome.granted(), outcome.unspent()) == (1_700, 650, 1_050)
}
