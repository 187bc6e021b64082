// Closing a round, what it freezes, and the results, statements and tests of removing a reviewer.
import tasks
import server/scenarios { power_loss, start }
import ./helpers { grants_in, is_refused, line, with_server }
import ./samples { split_round, spring }

with scenarios

test "closing gives the committee grants traced to donors, which outlast a power failure" {
  with_server(() => {
    round = spring()
    rita = round.by("rita")
    expect round.get("/results").text_at("error") == "not_closed"
    expect rita.close().status() == 403
    expect rita.get().text_at("status") == "open"

    // The theater can't reach its minimum, so Raj sends its money to the clinic, until that's full.
    closed = round.close()
    expect grants_in(closed) == [3_000, 2_500, 0]
    expect closed.json_at("grants.0.shares") == `[{"donor":"dan","cents":3000}]`
    expect closed.json_at("grants.1.shares")
      == `[{"donor":"dan","cents":1000},{"donor":"dee","cents":1500}]`
    expect closed.json_at("grants.2.is_dropped") == "true"
    expect closed.json_at("donors.1") == `{"donor":"dee","supplied_cents":2001,"unspent_cents":501}`
    expect ["supplied", "granted", "unspent"].map(total => closed.int_at("{total}_cents"))
      == [6_001, 5_500, 501]

    power_loss()
    start([])
    expect round.get("/results").body == closed.body and round.close().body == closed.body
    expect rita.get().text_at("status") == "closed"
    for name in ["rita", "dan"] { expect round.by(name).get("/results").status() == 403 }
  })
}

test "a small donor's money follows their weights in a large round" {
  with_server(() => {
    round = split_round([("dan", 99_990_000, `{"rita":1}`), ("dee", 10_000, `{"rita":1,"raj":1}`)])
    closed = round.close()
    expect closed.int_at("step_cents") == 10_000 and grants_in(closed) == [99_995_000, 5_000]
    expect grants_in(round.by("dee").get("/statement")) == [5_000, 5_000]
  })
}

test "a huge pledge that trusts nobody doesn't upset a small donor's weights" {
  with_server(() => {
    round = split_round([("dan", 100_000_000_000, `{}`), ("dee", 800_000, `{"rita":3,"raj":1}`)])
    closed = round.close()
    expect closed.int_at("step_cents") == 10_000_100 and grants_in(closed) == [600_000, 200_000]
    expect closed.int_at("donors.0.unspent_cents") == 100_000_000_000
  })
}

test "after closing, nothing that went into the round can change" {
  with_server(() => {
    var round = spring()
    rita = round.by("rita")
    expect rita.declare("rita", "Clinic").status() == 204
    expect round.close().status() == 200
    round.add("vice", "committee")

    application = `{"name":"Late","minimum_cents":0}`
    for reply in [
      rita.draw("Pantry", line(1, 0, 500)),
      rita.erase_curve("Pantry"),
      round.by("dan").pledge(1, `{"raj":1}`),
      round.lift("rita", "Clinic"),
      round.post("/applicants", application),
      round.put(round.route_of("Pantry"), application),
      round.withdraw("Pantry"),
      round.remove("rita"),
      round.set_roles("vice", ["donor"]),
    ] {
      expect reply.status() == 409 and reply.text_at("message") == "This round is closed."
    }
  })
}

test "after closing, a request that changes nothing can still be repeated" {
  with_server(() => {
    round = spring()
    rita = round.by("rita")
    expect rita.declare("rita", "Clinic").status() == 204
    closed = round.close()
    for reply in [
      rita.draw("Pantry", line(9, 0, 90_000)),
      rita.declare("rita", "Clinic"),
      round.by("dan").pledge(4_000, `{"raj":1,"rita":3}`),
      round.put(round.route_of("Pantry"), `{"name":"Pantry","minimum_cents":0}`),
      round.set_roles("rita", ["reviewer"]),
    ] {
      expect reply.status() == 204
    }

    // A reviewer can join the committee, and keeps their curves.
    expect round.set_roles("rita", ["committee", "reviewer"]).status() == 204
    expect rita.curves()[0] == line(9, 0, 90_000)
    expect rita.get("/results").body == closed.body
  })
}

test "a pledge that races two closings is counted if it's accepted, and only then" {
  with_server(() => {
    round = spring()
    replies = simulate(only: [], () => tasks.map_index(3, i => {
      if i == 1 { round.by("dee").pledge(700, `{"raj":1}`) } else { round.close() }
    }))

    expect replies[0].status() == 200 and replies[0].body == replies[2].body
    expect (replies[1].status(), replies[0].int_at("supplied_cents")) is (204, 4_700) | (409, 6_001)
  })
}

// This runs many times, with a crash, a power loss or a failed write at each point in turn.
test "whatever fails while closing, trying again gives the same grants" {
  with_server(() => {
    round = spring().with_key("k")
    first = simulate(() => round.close())
    if first.end is :status(200) { expect round.get("/results").body == first.body }

    expect grants_in(round.close()) == [3_000, 2_500, 0]
    expect grants_in(round.get("/results")) == [3_000, 2_500, 0]
  })
}

test "a donor sees where their own money went" {
  with_server(() => {
    var round = spring()
    round.add("late", "donor")
    dee = round.by("dee")
    expect dee.get("/statement").text_at("error") == "not_closed"
    expect round.close().status() == 200

    shown = dee.get("/statement")
    expect shown.int_at("supplied_cents") == 2_001 and shown.int_at("unspent_cents") == 501
    expect grants_in(shown) == [1_500] and shown.text_at("grants.0.name") == "Clinic"
    expect round.by("late").get("/statement").body
      == `{"supplied_cents":0,"unspent_cents":0,"grants":[]}`
    expect round.by("rita").get("/statement").status() == 403
  })
}

test "the committee tests removing a reviewer, and the real grants stay" {
  with_server(() => {
    round = spring()
    expect round.get("/results/without/raj").text_at("error") == "not_closed"
    closed = round.close()

    // All of Dan's money follows Rita, and Dee is left with nobody to trust.
    trial = round.get("/results/without/raj")
    expect grants_in(trial, "without_cents") == [4_000, 0, 0]
    expect grants_in(trial, "change_cents") == [1_000, -2_500, 0]
    expect trial.json_at("unspent")
      == `{"actual_cents":501,"without_cents":2001,"change_cents":1500}`
    expect not trial.contains("dee")

    expect round.get("/results/without/dan").status() == 404
    expect round.by("dan").get("/results/without/raj").status() == 403
    expect round.get("/results").body == closed.body
  })
}

test "the test without a reviewer matches a round that they really left" {
  with_server(() => {
    (kept, left) = (spring("a"), spring("b"))
    name = each("rita", "raj")
    expect left.remove("b{name}").status() == 204
    expect kept.close().status() == 200
    trial = kept.get("/results/without/a{name}")
    expect grants_in(trial, "without_cents") == grants_in(left.close())
  })
}
