import ./drawing { conflicted, flat, line, silent }

fn having(amounts: [Cents]) -> List<Standing> { amounts.map(received => Standing { received }) }

// The favorite where nobody held anything at the start, or has a limit.
fn first_favorite(opinions: [Opinion], standings: [Standing]) -> Size? {
  favorite(opinions, opinions.map(_ => Opening {}), standings)
}

test "a step is a dollar, until that would take over 10,000 steps" {
  expect step_for(0) == 100 and step_for(1_000_000) == 100
  expect step_for(1_000_001) == 200 and step_for(100_000_000) == 10_000
}

test "a donor's step is a hundredth of their pledge in whole dollars, or the round's if it's less" {
  expect donor_step(500, 1) == 100 and donor_step(500, 10_000) == 100
  expect donor_step(500, 10_001) == 200 and donor_step(500, 50_001) == 500
}

test "the favorite is the applicant whose next dollar is worth the most" {
  opinions = [line(100, 0, 1_000), flat(40, 5_000)]
  expect first_favorite(opinions, having([599, 0])) == 0
  expect first_favorite(opinions, having([601, 0])) == 1
  expect first_favorite(opinions, having([1_000, 5_000])) is none
}

test "a tie goes to the applicant with less, and then to the earlier one" {
  opinions = [flat(5, 1_000), flat(5, 1_000)]
  expect first_favorite(opinions, having([100, 0])) == 1
  expect first_favorite(opinions, having([100, 100])) == 0
  expect favorite(opinions, [Opening { held: 101 }, Opening {}], having([0, 100])) == 1
}

test "a conflict, a missing curve or being dropped rules an applicant out" {
  opinions = [conflicted(flat(9, 1_000)), silent, flat(8, 1_000), flat(1, 1_000)]
  standings = [Standing {}, Standing {}, Standing { is_out: true }, Standing {}]
  expect first_favorite(opinions, standings) == 3
}

test "the next reviewer is the one furthest behind their share" {
  nobody = [false, false]
  expect next_reviewer([1, 3], [0, 0], nobody, 100) == 1
  expect next_reviewer([1, 3], [0, 200], nobody, 100) == 0
  expect next_reviewer([2, 2], [100, 100], nobody, 100) == 0
}

test "a reviewer who isn't trusted, or is done, directs nothing" {
  expect next_reviewer([0, 1], [0, 900], [false, false], 100) == 1
  expect next_reviewer([0, 1], [0, 0], [false, true], 100) is none
}

test "the next to drop has the smallest fraction of its minimum" {
  hopeless = each(false, true)
  expect next_to_drop([10_000, 500, 900], [hopeless; 3], having([9_000, 100, 0])) == 1
  expect next_to_drop([200, 400], [hopeless; 2], having([100, 200])) == 1
  expect next_to_drop([200, 400], [hopeless; 2], having([200, 0])) is none
}

test "a hopeless applicant is dropped first, if it holds money" {
  expect next_to_drop([900, 900], [true, false], having([800, 100])) == 0
  expect next_to_drop([900, 900], [false, true], having([100, 800])) == 1
  expect next_to_drop([900, 900], [true, false], having([0, 100])) == 1
}
