// Which applicants closing drops for being short of their minimums, and which it marks as dropped.
import server/scenarios { kill, start }
import ./helpers { Entry, Round, dropped_in, grants_in, line, with_server }
import ./samples { bid, town }

with scenarios

test "the results tell a dropped applicant from one that nobody backed, even after a restart" {
  with_server(() => {
    round = town(1_000_000, [
      bid("Pantry", minimum: 900_000, value: 5, reach: 2_000_000),
      bid("Clinic", minimum: 800_000, value: 5, reach: 2_000_000),
      Entry { name: "Library" },
    ])
    closed = round.close()
    expect grants_in(closed) == [0, 1_000_000, 0] and dropped_in(closed) == [true, false, false]

    kill()
    start([])
    expect round.get("/results").body == closed.body
  })
}

test "an applicant is marked as dropped whether or not a cent is left for its second try" {
  with_server(() => {
    unspent = each(0, 1)
    closed = town(1_000_000, [
      bid("Pantry", value: 5, reach: if unspent == 0 { 2_000_000 } else { 999_999 }),
      bid("Clinic", minimum: 600_000, value: 9, reach: 400_000),
    ]).close()
    expect grants_in(closed) == [1_000_000 - unspent, 0] and dropped_in(closed) == [false, true]
    expect closed.int_at("unspent_cents") == unspent
  })
}

test "an applicant that gets a hopeless one's money isn't marked as dropped" {
  with_server(() => {
    closed = town(15_000, [
      bid("Pantry", minimum: 10_000, value: 1, reach: 20_000),
      bid("Clinic", minimum: 100_000, value: 2, reach: 14_000),
    ]).close()
    expect grants_in(closed) == [15_000, 0] and dropped_in(closed) == [false, true]
  })
}

test "an applicant that was never sent a cent isn't marked as dropped" {
  with_server(() => {
    closed = town(100_000, [
      bid("Pantry", value: 9, reach: 200_000),
      bid("Clinic", minimum: 50_000, value: 1, reach: 200_000),
    ]).close()
    expect grants_in(closed) == [100_000, 0] and dropped_in(closed) == [false, false]
  })
}

test "an applicant is marked as dropped when the money that's left can't reach it" {
  with_server(() => {
    var round = town(100_000, [
      bid("Pantry", value: 5, reach: 200_000),
      bid("Clinic", minimum: 60_000, value: 9, reach: 40_000),
    ])
    round.add("raj", "reviewer")
    round.add("dee", "donor")
    expect round.by("dee").pledge(50_000, `{"raj":1}`).status() == 204
    closed = round.close()
    expect grants_in(closed) == [100_000, 0] and dropped_in(closed) == [false, true]
    expect closed.json_at("donors.1")
      == `{"donor":"dee","supplied_cents":50000,"unspent_cents":50000}`
  })
}

test "an applicant that wins a grant on its second try isn't marked as dropped" {
  with_server(() => {
    stepped = `[{"cents":0,"value":5},{"cents":14000,"value":5},`
      + `{"cents":14100,"value":1},{"cents":18000,"value":1}]`
    closed = town(20_000, [
      bid("Library", value: 9, reach: 5_000),
      Entry { name: "Clinic", minimum: 18_000, curves: [("rita", stepped)] },
      bid("Pantry", minimum: 10_000, value: 2, reach: 20_000),
    ]).close()
    expect grants_in(closed) == [5_000, 0, 15_000] and dropped_in(closed) == [false, true, false]
  })
}

// Rita values a building most, then a clinic, and a mural least. Her curve for the building runs
// from 100 to `last` at `reach`.
fn building_round(minimum: Int, last: Int, reach: Int) -> Round {
  town(1_000_000, [
    Entry { name: "Building", minimum, curves: [("rita", line(100, last, reach))] },
    bid("Clinic", minimum: 500_000, value: 50, reach: 2_000_000),
    bid("Mural", value: 1, reach: 2_000_000),
  ])
}

test "an applicant whose minimum is past its curve doesn't knock out an affordable one" {
  with_server(() => {
    closed = building_round(minimum: each(1_200_000, 950_000), last: 100, reach: 900_000).close()
    expect grants_in(closed) == [0, 1_000_000, 0] and dropped_in(closed) == [true, false, false]
  })
}

test "an applicant is hopeless if its minimum is a cent more than its donors pledged" {
  with_server(() => {
    closed = building_round(minimum: 1_000_001, last: 0, reach: 1_600_000).close()
    expect grants_in(closed) == [0, 1_000_000, 0] and dropped_in(closed) == [true, false, false]
  })
}

test "an applicant isn't hopeless if its minimum is just what its donors pledged" {
  with_server(() => {
    closed = building_round(minimum: 1_000_000, last: 0, reach: 1_600_000).close()
    expect grants_in(closed) == [1_000_000, 0, 0] and dropped_in(closed) == [false, true, false]
  })
}

// The building needs Dee's money too, and she trusts only Raj.
fn shared_building_round() -> Round {
  var round = building_round(minimum: 1_200_000, last: 0, reach: 1_600_000)
  round.add("raj", "reviewer")
  round.add("dee", "donor")
  expect round.by("raj").draw("Building", line(100, 0, 1_600_000)).status() == 204
  expect round.by("dee").pledge(500_000, `{"raj":1}`).status() == 204
  round
}

test "a reviewer who has a conflict with an applicant isn't its supporter" {
  with_server(() => {
    round = shared_building_round()
    expect round.declare("raj", "Building").status() == 204
    closed = round.close()
    expect grants_in(closed) == [0, 1_000_000, 0] and dropped_in(closed) == [true, false, false]
    expect closed.int_at("donors.1.unspent_cents") == 500_000
  })
}

test "in the test of removing a reviewer, that reviewer isn't a supporter" {
  with_server(() => {
    round = shared_building_round()
    expect round.close().status() == 200
    expect grants_in(round.get("/results/without/raj"), "without_cents") == [0, 1_000_000, 0]
  })
}
