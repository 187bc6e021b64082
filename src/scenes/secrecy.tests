// Nobody else learns a curve or a weight. Each test runs in two worlds that differ only in Ann's
// secret. The chair, who has every role, then tries every route, and has to get the same replies in
// both.
import server/scenarios
import server/two_worlds
import ./helpers {
  Entry, Round, dropped_in, flat, grants_in, is_refused, line, set_up, with_server,
}

with scenarios

// Ann and the chair are both reviewers and donors.
fn round_with_ann(applicants: [Entry]) -> Round {
  round = set_up(strangers: ["ann"], applicants: applicants)
  expect round.set_roles("ann", ["reviewer", "donor"]).status() == 204
  expect round.set_roles("chair", ["committee", "reviewer", "donor"]).status() == 204
  round
}

// These tests leave closing out, since their secrets would give different grants.

test "nobody else can tell what a reviewer drew" {
  set_time_limit(5m)
  two_worlds.run(with_server, except: ["POST /rounds/:round/close"], worlds => {
    round = round_with_ann([Entry { name: "Pantry" }])
    ann = round.by("ann")
    _ = worlds.secretly_either(
      owner: ann.sender,
      outsiders: [round.sender],
      () => ann.draw("Pantry", line(7, 0, 800)),
      () => ann.draw("Pantry", line(3, 2, 600)),
    )

    expect is_refused(round.amend([("Pantry", 600)]), 409, "not_closed")
  })
}

test "a merge shows nobody else the curve that it moves" {
  set_time_limit(5m)
  two_worlds.run(with_server, except: ["POST /rounds/:round/close"], worlds => {
    round = round_with_ann([Entry { name: "Pantry" }, Entry { name: "Twin" }])
    ann = round.by("ann")

    // In one world her curve is the same as the chair's, which a comparison would give away.
    expect round.draw("Pantry", line(7, 0, 800)).status() == 204
    _ = worlds.secretly_either(
      owner: ann.sender,
      outsiders: [round.sender],
      () => ann.draw("Twin", line(7, 0, 800)),
      () => ann.draw("Twin", line(3, 2, 600)),
    )

    expect round.merge("Twin", into: "Pantry").status() == 200
    expect is_refused(round.amend([("Pantry", 600)]), 409, "not_closed")
  })
}

test "nobody else can tell which of a reviewer's curves a merge kept" {
  set_time_limit(5m)
  two_worlds.run(with_server, except: ["POST /rounds/:round/close"], worlds => {
    round = round_with_ann([Entry { name: "Pantry" }, Entry { name: "Twin" }])
    ann = round.by("ann")
    expect ann.draw("Twin", line(7, 0, 800)).status() == 204
    _ = worlds.secretly_either(
      owner: ann.sender,
      outsiders: [round.sender],
      () => ann.draw("Pantry", flat(0, 600)),
      () => ann.draw("Pantry", line(3, 0, 600)),
    )

    expect round.merge("Twin", into: "Pantry").status() == 200
    expect is_refused(round.amend([("Pantry", 600)]), 409, "not_closed")
  })
}

test "nobody else can tell whom a donor trusts" {
  set_time_limit(5m)
  two_worlds.run(with_server, except: ["POST /rounds/:round/close"], worlds => {
    round = round_with_ann([Entry { name: "Pantry" }])
    ann = round.by("ann")
    expect round.draw("Pantry", line(7, 0, 800)).status() == 204
    _ = worlds.secretly_either(
      owner: ann.sender,
      outsiders: [round.sender],
      () => ann.pledge(900, `{"ann":1}`),
      () => ann.pledge(900, `{"chair":5}`),
    )

    expect is_refused(round.amend([("Pantry", 800)]), 409, "not_closed")
  })
}

test "nobody else can tell whether a donor trusted a reviewer who has gone" {
  set_time_limit(5m)
  two_worlds.run(with_server, except: ["POST /rounds/:round/close"], worlds => {
    var round = round_with_ann([Entry { name: "Pantry" }])
    round.add("raj", "reviewer")
    ann = round.by("ann")
    expect round.draw("Pantry", line(7, 0, 800)).status() == 204
    _ = worlds.secretly_either(
      owner: ann.sender,
      outsiders: [round.sender],
      () => ann.pledge(800, `{"raj":7}`),
      () => ann.pledge(800, `{"chair":7}`),
    )

    expect round.remove("raj").status() == 204 and round.lost_reviewers() == [`["raj"]`, "[]"]
    expect is_refused(round.amend([("Pantry", 800)]), 409, "not_closed")
  })
}

// The rest go on past closing. Ann's secrets give the same grants, with and without each reviewer.
// But different reviewers direct the money, so a reply that told how the grants came about would
// differ.

// Every reviewer sends money to the theater first, which is dropped. Raj and the chair would each
// fill the pantry, and Ann hasn't drawn its curve yet.
//
// These scenes reuse a few numbers, since two_worlds tries every pair of a scene's words in each
// route, and can't compare that many replies if there are many more.
fn contested_round() -> Round {
  var round = round_with_ann([Entry { name: "Pantry" }, Entry { name: "Theater", minimum: 1_200 }])
  round.add("raj", "reviewer")
  for name in ["ann", "raj", "chair"] {
    expect round.by(name).draw("Theater", flat(9, 600)).status() == 204
  }

  for name in ["raj", "chair"] {
    expect round.by(name).draw("Pantry", line(1, 0, 600)).status() == 204
  }

  round
}

fn close_contested(round: Round) {
  closed = round.close()
  expect grants_in(closed) == [600, 0] and dropped_in(closed) == [false, true]
  expect grants_in(round.amend([("Pantry", 100)])) == [100, 0]
  expect round.declare("ann", "Pantry").status() == 204

  // two_worlds can't make these up, since they no longer succeed.
  for reply in [
    round.withdraw("Pantry"),
    round.erase_curve("Pantry"),
    round.lift("ann", "Pantry"),
  ] {
    expect reply.status() == 409
  }
}

test "after closing, nobody else learns more of a curve than the grants say" {
  set_time_limit(5m)
  two_worlds.run(with_server, worlds => {
    round = contested_round()
    ann = round.by("ann")
    expect round.pledge(1_200, `{"ann":1,"chair":1,"raj":1}`).status() == 204
    bent = `[{"cents":0,"value":9},{"cents":100,"value":1},{"cents":600,"value":1}]`
    _ = worlds.secretly_either(
      owner: ann.sender,
      outsiders: [round.sender],
      () => ann.draw("Pantry", bent),
      () => ann.draw("Pantry", flat(0, 100)),
    )

    close_contested(round)
  })
}

test "after closing, nobody else learns more of a donor's weights than the grants say" {
  set_time_limit(5m)
  two_worlds.run(with_server, worlds => {
    round = contested_round()
    ann = round.by("ann")
    expect ann.draw("Pantry", flat(1, 600)).status() == 204
    expect round.pledge(600, `{"ann":1,"chair":1}`).status() == 204
    _ = worlds.secretly_either(
      owner: ann.sender,
      outsiders: [round.sender],
      () => ann.pledge(600, `{"ann":1,"raj":9}`),
      () => ann.pledge(600, `{"ann":9,"chair":1,"raj":0}`),
    )

    close_contested(round)
  })
}
