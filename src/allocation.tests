import random
import ./drawing { conflicted, flat, line, silent }

fn donor(funds: Cents, take weights: List<Weight>) -> Donor { Donor { funds, weights } }

fn run(
  take minimums: List<Cents>,
  take opinions: List<List<Opinion>>,
  take donors: List<Donor>,
) -> Allocation {
  allocate(Contest { openings: minimums.map(_ => Opening {}), minimums, opinions, donors })
}

fn Allocation.grants(self) -> List<Cents> { @standings.map(standing => standing.received) }

test "money is spread until each applicant's next dollar is worth the same" {
  opinions = [line(100, 0, 1_000_000), line(50, 0, 1_000_000)]
  allocation = run([0, 0], [opinions], [donor(800_000, [1])])
  expect allocation.grants() == [600_000, 200_000] and allocation.unspent == [0]
}

test "donors take turns, and the last step is whatever is left" {
  allocation = run([0], [[flat(1, 9_000)]], [donor(350, [1]), donor(101, [1])])
  expect allocation.gifts.map(gift => (gift.donor, gift.cents))
    == [(0, 100), (1, 100), (0, 100), (1, 1), (0, 100), (0, 50)]
}

test "a step stops where the value does, and the rest is unspent" {
  allocation = run([0], [[flat(1, 251)]], [donor(1_000, [1]), donor(1_000, [1])])
  expect allocation.grants() == [251] and allocation.unspent == [849, 900]
}

test "weights divide a donor's money, however large a reviewer's numbers are" {
  (loud, quiet) = (flat(1_000_000, 900_000), flat(1, 900_000))
  allocation = run([0, 0], [[loud, silent], [silent, quiet]], [donor(40_000, [1, 3])])
  expect allocation.grants() == [10_000, 30_000]
}

test "whatever the others pledge, each reviewer directs their share of a donor's money" {
  var rng = random.new(1)
  for _ in 0..200 {
    // Each reviewer backs an applicant of their own. The pledges run from cents to $100 million.
    // Among two or three, the Sainte-Laguë method always comes within a step of each share.
    count = 2 + rng.below(2)
    backed = flat(1, 100_000_000_000)
    opinions =
      List.filled_by(count, r => List.filled_by(count, a => if a == r { backed } else { silent }))
    donors = List.filled_by(3, _ => {
      donor(
        rng.below(Int(10).pow(2 + rng.below(9))),
        List.filled_by(count, _ => Weight(1 + rng.below(9))),
      )
    })

    gifts = run(List.filled(count, 0), opinions, donors).gifts
    for d, Donor { funds, weights } in donors {
      for r, weight in weights {
        directed = gifts.sum(gift => if gift.donor == d and gift.reviewer == r {
          Int(gift.cents)
        } else {
          0
        })

        share = funds * weight / weights.sum(each => Int(each))
        expect (directed - share).abs() <= funds / 100 + 100
      }
    }
  }
}

test "a reviewer counts what other reviewers have already sent" {
  pantry = flat(9, 1_000)
  allocation = run(
    [0, 0],
    [[pantry, flat(1, 9_000)], [pantry, silent]],
    [donor(2_000, [1, 0]), donor(500, [0, 1])],
  )
  expect allocation.grants() == [1_000, 1_500]
}

test "a reviewer who sees no more value passes their share on, but only to those who are trusted" {
  opinions = [
    [flat(1, 200), silent, silent],
    [silent, flat(1, 700), silent],
    [silent, silent, flat(1, 900)],
  ]
  allocation = run([0, 0, 0], opinions.map(row => copy row[..]), [donor(1_000, [9, 1, 0])])
  expect allocation.grants() == [200, 700, 0] and allocation.unspent == [100]
}

test "a conflict stops one reviewer, and not the others" {
  allocation = run(
    [0, 0],
    [[conflicted(flat(9, 9_000)), flat(1, 9_000)], [flat(9, 9_000), flat(1, 9_000)]],
    [donor(1_000, [4, 1])],
  )
  expect allocation.grants() == [200, 800]
}

test "with nobody to give, to judge or to receive, nothing is granted" {
  expect run([0], [[flat(1, 100)]], []).grants() == [0]
  expect run([0], [], [donor(500, [])]).unspent == [500]
  expect run([], [[]], [donor(500, [1])]).unspent == [500]
}

test "a grant of exactly the minimum stands, and one cent less doesn't" {
  expect run([1_050], [[flat(1, 9_000)]], [donor(1_050, [1])]).grants() == [1_050]
  expect run([1_050], [[flat(1, 9_000)]], [donor(1_049, [1])]).unspent == [1_049]
}

test "one applicant's released money can lift another to its minimum" {
  allocation = run([900, 800], [[flat(1, 9_000), flat(1, 9_000)]], [donor(1_000, [1])])
  expect allocation.grants() == [0, 1_000]
}

test "released money goes back to its own donor, and follows that donor's trust" {
  allocation = run(
    [5_000, 0, 0],
    [[flat(9, 9_000), flat(1, 9_000), silent], [flat(9, 9_000), silent, flat(1, 200)]],
    [donor(1_000, [1, 0]), donor(700, [0, 1])],
  )
  expect allocation.grants() == [0, 1_000, 200] and allocation.unspent == [0, 500]
}

test "a reviewer directs their released money again" {
  allocation = run(
    [5_000, 0, 0],
    [[flat(9, 9_000), flat(1, 9_000), silent], [silent, silent, flat(1, 9_000)]],
    [donor(1_000, [1, 1])],
  )
  expect allocation.grants() == [0, 500, 500]
}

test "a hopeless applicant is dropped first, though another is further short" {
  // The first has 10% of its minimum. The second has 14%, and can never reach its own.
  allocation = run([10_000, 100_000], [[flat(1, 20_000), flat(2, 14_000)]], [donor(15_000, [1])])
  expect allocation.grants() == [15_000, 0] and not allocation.standings[0].was_dropped
}

// What each applicant is sent, where one reviewer directs one donor's money.
fn sent_after(
  take openings: List<Opening>,
  take opinions: List<Opinion>,
  funds: Cents,
) -> List<Cents> {
  minimums = openings.map(_ => Cents(0))
  allocate(Contest { minimums, openings, opinions: [opinions], donors: [donor(funds, [1])] })
    .grants()
}

test "a curve is read from what its applicant already holds" {
  opinions = [line(100, 0, 1_000_000), line(50, 0, 1_000_000)]
  expect sent_after([Opening { held: 500_000 }, Opening {}], opinions, 300_000)
    == [100_000, 200_000]
  expect sent_after([Opening { held: 2_000_000 }, Opening {}], opinions, 300_000) == [0, 300_000]
}

test "a step stops at a limit, which counts what's already held" {
  openings: List<Opening> = [Opening { held: 100, limit: 351 }, Opening { limit: 0 }, Opening {}]
  expect sent_after(openings, [flat(9, 9_000), flat(5, 9_000), flat(1, 9_000)], 1_000)
    == [251, 0, 749]
}
