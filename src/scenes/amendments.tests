// Amending a closed round's awards. conflicts.tests has what a late conflict does to an amendment.
import json
import tasks
import server/scenarios { Reply, power_loss, start }
import ./helpers {
  Entry, Round, dropped_in, flat, grants_in, is_refused, set_up, sign_up, with_server,
}
import ./samples { bid, town }

with scenarios

fn open_town() -> Round {
  town(1_000_000, [
    bid("Pantry", minimum: 200_000, value: 9, reach: 600_000),
    bid("Clinic", minimum: 500_000, value: 5, reach: 500_000),
    bid("Library", minimum: 300_000, value: 3, reach: 400_000),
    bid("Mural", value: 1, reach: 150_000),
  ])
}

const none_dropped: List<Bool> = [false, false, false, false]
const clinic_dropped: List<Bool> = [false, true, false, false]

fn closed_town() -> Round {
  round = open_town()
  closed = round.close()
  expect grants_in(closed) == [600_000, 0, 400_000, 0] and dropped_in(closed) == clinic_dropped
  round
}

fn count_amendments(round: Round) -> Int { round.get("/amendments").int_at("amendments.size") }

// Where the money goes.

test "the awards start as the results, with no limits" {
  with_server(() => {
    round = closed_town()
    shown = round.get("/awards")
    for i in 0..4 { expect shown.json_at("grants.{i}.limit_cents") == "null" }
    expect shown.body.replace(`,"limit_cents":null`, "") == round.close().body
    expect round.get("/amendments").body == `{"amendments":[]}`
  })
}

test "a declined grant is handed on, and only the awards and statements show it" {
  with_server(() => {
    round = closed_town()
    (closed, trial) = (round.get("/results"), round.get("/results/without/rita"))

    first = round.amend([("Pantry", 0)])
    expect grants_in(first) == [0, 500_000, 400_000, 100_000] and dropped_in(first) == none_dropped
    expect first.int_at("grants.0.limit_cents") == 0 and first.body == round.get("/awards").body
    again = round.amend([("Pantry", 0)])
    expect again.status() == 200 and again.body == first.body
    expect count_amendments(round) == 1

    last = round.amend([("Clinic", 0)])
    expect grants_in(last) == [0, 0, 400_000, 150_000] and dropped_in(last) == none_dropped
    expect last.int_at("unspent_cents") == 450_000 and last.int_at("granted_cents") == 550_000

    listed = round.get("/amendments")
    if each(false, true) {
      power_loss()
      start([])
    }

    expect round.get("/awards").body == last.body and round.get("/amendments").body == listed.body
    statement = round.by("dan").get("/statement")
    expect grants_in(statement) == [400_000, 150_000]
    expect statement.int_at("unspent_cents") == 450_000
    expect [0, 1].map(i => statement.text_at("grants.{i}.name")) == ["Library", "Mural"]
    expect round.get("/results").body == closed.body and round.close().body == closed.body
    expect round.get("/results/without/rita").body == trial.body
  })
}

test "money that several amendments free adds up to a dropped applicant's minimum" {
  with_server(() => {
    round = closed_town()
    first = round.amend([("Pantry", 200_000)])
    expect grants_in(first) == [200_000, 0, 400_000, 150_000]
    expect dropped_in(first) == clinic_dropped and first.int_at("unspent_cents") == 250_000

    second = round.amend([("Library", 300_000)])
    expect grants_in(second) == [200_000, 0, 300_000, 150_000]
    expect second.int_at("unspent_cents") == 350_000

    third = round.amend([("Pantry", 0)])
    expect grants_in(third) == [0, 500_000, 300_000, 150_000] and dropped_in(third) == none_dropped
    expect third.int_at("unspent_cents") == 50_000
  })
}

test "a limit on an applicant that has nothing holds when money is freed later" {
  with_server(() => {
    round = closed_town()
    first = round.amend([("Clinic", 0), ("Mural", 120_050)])
    expect grants_in(first) == [600_000, 0, 400_000, 0] and dropped_in(first) == none_dropped
    expect round.get("/amendments").json_at("amendments.0.changes") == "[]"

    second = round.amend([("Pantry", 0)])
    expect grants_in(second) == [0, 0, 400_000, 120_050]
    expect second.int_at("unspent_cents") == 479_950
  })
}

// An applicant for which Rita and Raj draw the same curve.
fn agreed(name: Str, points: Str) -> Entry {
  Entry { name, curves: [("rita", points), ("raj", points)] }
}

test "freed money follows its own donor's weights, and respects conflicts" {
  with_server(() => {
    round = set_up(
      applicants: [
        agreed("Pantry", flat(9, 1_200_000)),
        agreed("Clinic", flat(5, 2_000_000)),
        agreed("Mural", flat(1, 2_000_000)),
      ],
      pledges: [("dan", 800_000, `{"rita":3,"raj":1}`), ("dee", 400_000, `{"raj":1}`)],
    )
    expect round.by("raj").declare("raj", "Clinic").status() == 204
    expect grants_in(round.close()) == [1_200_000, 0, 0]

    amended = round.amend([("Pantry", 600_000)])
    expect [0, 1, 2].map(i => amended.json_at("grants.{i}.shares")) == [
      `[{"donor":"dan","cents":400000},{"donor":"dee","cents":200000}]`,
      `[{"donor":"dan","cents":300000}]`,
      `[{"donor":"dan","cents":100000},{"donor":"dee","cents":200000}]`,
    ]
  })
}

// Ann, Bob and Cy give all of their pledges to the pantry, which is then limited. They're seated in
// the opposite order to their names.
fn cut_pantry(ann: Int, bob: Int, cy: Int, limit: Int) -> Reply {
  round = set_up(applicants: [bid("Pantry", value: 5, reach: 100_000_000_000)], pledges: [
    ("cy", cy, `{"rita":1}`),
    ("Bob", bob, `{"rita":1}`),
    ("ann", ann, `{"rita":1}`),
  ])
  expect grants_in(round.close()) == [ann + bob + cy]
  round.amend([("Pantry", limit)])
}

test "a cut's leftover cent goes by donors' names, whatever their case" {
  with_server(() => {
    amended = cut_pantry(10_000, 10_000, 20_000, limit: 39_998)
    expect [0, 1, 2].map(i => amended.text_at("donors.{i}.donor")) == ["ann", "Bob", "cy"]
    expect [0, 1, 2].map(i => amended.int_at("donors.{i}.unspent_cents")) == [1, 0, 1]
  })
}

test "a grant of a billion dollars is cut to the cent" {
  with_server(() => {
    amended = cut_pantry(60_000_000_000, 30_000_000_000, 10_000_000_000, limit: 7)
    expect [0, 1, 2].map(i => amended.int_at("grants.0.shares.{i}.cents")) == [4, 2, 1]
  })
}

test "two limits at once can fund an applicant that they wouldn't one at a time" {
  with_server(() => {
    round = town(600_000, [
      bid("Pantry", value: 9, reach: 300_000),
      bid("Garden", value: 8, reach: 300_000),
      bid("Clinic", minimum: 500_000, value: 5, reach: 500_000),
      bid("Mural", value: 1, reach: 2_000_000),
    ])

    closed = round.close()
    expect grants_in(closed) == [300_000, 300_000, 0, 0] and dropped_in(closed) == none_dropped
    if each(false, true) {
      expect grants_in(round.amend([("Pantry", 0), ("Garden", 0)])) == [0, 0, 500_000, 100_000]
    } else {
      (first, second) = (round.amend([("Pantry", 0)]), round.amend([("Garden", 0)]))
      expect grants_in(first) == [0, 300_000, 0, 300_000]
      expect grants_in(second) == [0, 0, 0, 600_000]
      for reply in [first, second] { expect dropped_in(reply) == [false, false, true, false] }
    }
  })
}

// The record, and refusals.

fn change(round: Round, name: Str, before: Int, after: Int) -> Text {
  json.object()
    .put("applicant", round.ids[name])
    .put("name", name)
    .put("before_cents", before)
    .put("after_cents", after)
    .finish()
}

test "the amendments say who sent what, and which grants changed" {
  with_server(() => {
    var round = closed_town()
    round.add("Vice", "committee")
    expect round.amend([("Pantry", 0)]).status() == 200
    first = round.get("/amendments").json_at("amendments.0")
    changes = [
      change(round, "Pantry", 600_000, 0),
      change(round, "Clinic", 0, 500_000),
      change(round, "Mural", 0, 100_000),
    ]
    expect first
      == `{"number":1,"by":"chair","reason":"Declined","limits":`
        + "[\{\"applicant\":\"{round.ids["Pantry"]}\",\"cents\":0}],"
        + "\"changes\":[{changes.join(",")}]}"

    // These aren't in the order entered, and one of them is already saved.
    body = round.amendment([("Mural", 70_000), ("Pantry", 0), ("Library", 350_000)])
    expect round.by("Vice").post("/amendments", body).status() == 200
    expect round.remove("Vice").status() == 204
    listed = round.get("/amendments")
    expect listed.json_at("amendments.0") == first
    expect listed.int_at("amendments.1.number") == 2 and listed.text_at("amendments.1.by") == "Vice"
    expect body.ends_with("\"limits\":{listed.json_at("amendments.1.limits")}}")
    expect listed.json_at("amendments.1.changes")
      == "[{change(round, "Library", 400_000, 350_000)},{change(round, "Mural", 100_000, 70_000)}]"
  })
}

// What the sender gets from each of the three routes, where the amendment is a valid one.
fn try_each_route(round: Round) -> List<Reply> {
  [round.get("/awards"), round.get("/amendments"), round.amend([("Pantry", 0)])]
}

test "only the committee amends or reads amendments, and only after closing" {
  with_server(() => {
    var round = open_town()
    round.people["zed"] = sign_up("zed")
    expect try_each_route(round).all(reply => is_refused(reply, 409, "not_closed"))
    expect round.close().status() == 200
    for (name, status) in [("rita", 403), ("dan", 403), ("zed", 404)] {
      expect try_each_route(round.by(name)).all(reply => reply.status() == status)
    }

    expect count_amendments(round) == 0
  })
}

test "an amendment with any fault is refused whole" {
  with_server(() => {
    var round = closed_town()
    before = round.get("/awards")
    other = set_up(chair: "other", applicants: [Entry { name: "Pantry" }])
    round.ids["Foreign"] = other.ids["Pantry"]
    expect is_refused(round.amend([("Pantry", 0), ("Library", 299_999)]), 409, "below_minimum")
    expect is_refused(round.amend([("Clinic", 1)]), 409, "below_minimum")
    expect round.amend([("Pantry", 0), ("Foreign", 0)]).status() == 404
    expect round.amend([("Pantry", 1), ("Foreign", 0)]).status() == 404
    for reply in [
      round.amend([]),
      round.amend([("Pantry", 0), ("Pantry", 0)]),
      round.amend([("Pantry", -1)]),
      round.amend([("Pantry", 100_000_000_001)]),
      round.amend([("Pantry", 0)], reason: " "),
      round.amend([("Pantry", 0)], reason: ""),
      round.amend([("Pantry", 0)], reason: "é".repeat(201)),
    ] {
      expect reply.status() == 400
    }

    expect round.get("/awards").body == before.body and count_amendments(round) == 0

    expect round.amend([("Mural", 50_000)]).status() == 200
    expect is_refused(round.amend([("Mural", 50_001)]), 409, "limit_raised")
    expect is_refused(round.amend([("Pantry", 0), ("Mural", 50_001)]), 409, "limit_raised")
    expect is_refused(round.amend([("Mural", 50_001), ("Pantry", 1)]), 409, "below_minimum")
    expect grants_in(round.get("/awards")) == [600_000, 0, 400_000, 0]
    expect round.amend([("Pantry", 100_000_000_000)], reason: "é".repeat(200)).status() == 200
  })
}

test "a round takes 200 amendments, and after that only repeats" {
  with_server(() => {
    round = town(1_000, [bid("Pantry", value: 9, reach: 1_000)])
    expect round.close().status() == 200
    for number in 1..=200 {
      expect grants_in(round.amend([("Pantry", 1_000 - number)])) == [1_000 - number]
    }

    refused = round.amend([("Pantry", 799)])
    expect refused.status() == 409
    expect refused.text_at("message") == "A round can have at most 200 amendments."
    expect grants_in(round.amend([("Pantry", 800)])) == [800]

    listed = round.get("/amendments")
    expect listed.int_at("amendments.size") == 200
    expect [8, 9, 199].map(i => listed.int_at("amendments.{i}.changes.0.after_cents"))
      == [991, 990, 800]
  })
}

// Races, failures and repeats.

test "two amendments at once act as if one followed the other" {
  with_server(() => {
    var round = closed_town()
    round.add("vice", "committee")
    (senders, declined) = ([round, round.by("vice")], ["Pantry", "Library"])
    statuses = simulate(only: [], () => {
      tasks.map_index(2, i => senders[i].amend([(declined[i], 0)]).status())
    })

    (shown, listed) = (round.get("/awards"), round.get("/amendments"))
    expect statuses == [200, 200]
    expect [0, 1].map(i => listed.int_at("amendments.{i}.number")) == [1, 2]
    expect grants_in(shown) == [0, 500_000, 0, 150_000] and shown.int_at("unspent_cents") == 350_000
  })
}

test "of two limits for one applicant at once, the lower stands, and a twin is saved once" {
  with_server(() => {
    round = closed_town()
    statuses = simulate(only: [], () => tasks.map_index(3, i => {
      round.amend([("Pantry", if i == 1 { 300_000 } else { 200_000 })]).status()
    }))

    expect statuses[0] == 200 and statuses[2] == 200
    expect (statuses[1], count_amendments(round)) is (200, 2) | (409, 1)
    expect grants_in(round.get("/awards")) == [200_000, 0, 400_000, 150_000]
  })
}

test "whatever fails, an amendment is saved whole or not at all, and can be sent again" {
  with_server(() => {
    round = closed_town()
    first = simulate(() => round.amend([("Pantry", 0)]))
    count = count_amendments(round)
    if first.end is :status(200) { expect count == 1 }
    expect grants_in(round.get("/awards"))
      == if count == 0 { [600_000, 0, 400_000, 0] } else { [0, 500_000, 400_000, 100_000] }

    expect grants_in(round.amend([("Pantry", 0)])) == [0, 500_000, 400_000, 100_000]
    expect count_amendments(round) == 1
  })
}

test "an amendment that repeats its idempotency key gets its first reply, if its sender may see it" {
  with_server(() => {
    var round = closed_town()
    round.add("vice", "committee")
    keyed = round.by("vice").with_key("k")
    first = keyed.amend([("Pantry", 300_000)])
    expect first.status() == 200 and round.amend([("Pantry", 0)]).status() == 200
    expect keyed.amend([("Pantry", 300_000)]).body == first.body
    expect is_refused(keyed.amend([("Library", 0)]), 409, "key_reused")
    expect count_amendments(round) == 2

    expect round.remove("vice").status() == 204
    expect keyed.amend([("Pantry", 300_000)]).status() == 404
  })
}
