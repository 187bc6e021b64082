// Amending a closed round's awards. conflicts.tests has what a late conflict does to an amendment.
import json
import tasks
import server/scenarios { Reply, power_loss, start }
import ./helpers { Entry, Round, dropped_in, flat, grants_in, is_refused, set_up, with_server }
import ./samples { bid, town }

with scenarios

fn open_town() -> Round {
  town(1_000_000, [
    bid("Pantry", minimum: 200_000, value: 9, reach: 600_000),
    bid("Clinic", minimum: 500_000, value: 5, reach: 500_000),
    bid("Library", minimum: 300_000, value: 3, reach: 400_000),
    bid("Mural", value: 1, reach: 150_000),
  ])
}

const none_dropped: List<Bool> = [false, false, false, false]
const clinic_dropped: List<Bool> = [false, true, false, false]

fn closed_town() -> Round {
  round = open_town()
  closed = round.close()
  expect grants_in(closed) == [600_000, 0, 400_000, 0] and dropped_in(closed) == clinic_dropped
  round
}

fn count_amendments(round: Round) -> Int { round.get("/amendments").int_at("amendments.size") }

// Where the money goes.

test "the awards start as the results, with no limits" {
  with_server(() => {
    round = closed_town()
    shown = round.get("/awards")
    for i in 0..4 { expect shown.json_at("grants.{i}.limit_cents") == "null" }
    expect shown.body.replace(`,"limit_cents":null`, "") == round.close().body
    expect round.get("/amendments").body == `{"amendments":[]}`
  })
}

test "a declined grant is handed on, and only the awards and statements show it" {
  with_server(() => {
    round = closed_town()
    (closed, trial) = (round.get("/results"), round.get("/results/without/rita"))

    first = round.amend([("Pantry", 0)])
    expect grants_in(first) == [0, 500_000, 400_000, 100_000] and dropped_in(first) == none_dropped
    expect first.int_at("grants.0.limit_cents") == 0 and first.body == round.get("/awards").body
    again = round.amend([("Pantry", 0)])
    expect again.status() == 200 and again.body == first.body
    expect count_amendments(round) == 1

    last = round.amend([("Clinic", 0)])
    expect grants_in(last) == [0, 0, 400_000, 150_000] and dropped_in(last) == none_dropped
    expect last.int_at("unspent_cents") == 450_000 and last.int_at("granted_cents") == 550_000

    listed = round.get("/amendments")
    if each(false, true) {
      power_loss()
      start([])
    }

    expect round.get("/awards").body == last.body and round.get("/amendments").body == listed.body
    statement = round.by("dan").get("/statement")
    expect grants_in(statement) == [400_000, 150_000]
    expect statement.int_at("unspent_cents") == 450_000
    expect [0, 1].map(i => statement.text_at("grants.{i}.name")) == ["Library", "Mural"]
    expect round.get("/results").body == closed.body and round.close().body == closed.body
    expect round.get("/results/without/rita").body == trial.body
  })
}

test "money that several amendments free adds up to a dropped applicant's minimum" {
  with_server(() => {
    round = closed_town()
    first = round.amend([("Pantry", 200_000)])
    expect grants_in(first) == [200_000, 0, 400_000, 150_000]
    expect dropped_in(first) == clinic_dropped and first.int_at("unspent_cents") == 250_000

    second = round.amend([("Library", 300_000)])
    expect grants_in(second) == [200_000, 0, 300_000, 150_000]
    expect second.int_at("unspent_cents") == 350_000

    third = round.amend([("Pantry", 0)])
    expect grants_in(third) == [0, 500_000, 300_000, 150_000] and dropped_in(third) == none_dropped
    expect third.int_at("unspent_cents") == 50_000
  })
}

test "a limit on an applicant that has nothing holds when money is freed later" {
  with_server(() => {
    round = closed_town()
    first = round.amend([("Clinic", 0), ("Mural", 120_050)])
    expect grants_in(first) == [600_000, 0, 400_000, 0] and dropped_in(first) == none_dropped
    expect round.get("/amendments").json_at("amendments.0.changes") == "[]"

    second = round.amend([("Pantry", 0)])
    expect grants_in(second) == [0, 0, 400_000, 120_050]
    expect second.int_at("unspent_cents") == 479_950
  })
}

// An applicant for which Rita and Raj draw the same curve.
fn agreed(name: Str, points: Str) -> Entry {
  Entry { name, curves: [("rita", points), ("raj", points)] }
}

test "freed money follows its own donor's weights, and respects conflicts" {
  with_server(() => {
    round = set_up(
      applicants: [
        agreed("Pantry", flat(9, 1_200_000)),
        agreed("Clinic", flat(5, 2_000_000)),
        agreed("Mural", flat(1, 2_000_000)),
      ],
      pledges: [("dan", 800_000, `{"rita":3,"raj":1}`), ("dee", 400_000, `{"raj":1}`)],
    )
    expect round.by("raj").declare("raj", "Clinic").status() == 204
    expect grants_in(round.close()) == [1_200_000, 0, 0]

    amended = round.amend([("Pantry", 600_000)])
    expect [0, 1, 2].map(i => amended.json_at("grants.{i}.shares")) == [
      `[{"donor":"dan","cents":400000},{"donor":"dee","cents":200000}]`,
      `[{"donor":"dan","cents":300000}]`,
      `[{"donor":"dan","cents":100000},{"donor":"dee","cents":200000}]`,
    ]
  })
}

// Ann, Bob and Cy give all of their pledges to the pantry, which is then limited. They're seated in
// the opposite order to their names.
fn cut_pantry(ann: Int, bob: Int, cy: Int, limit: Int) -> Reply {
  round = set_up(applicants: [bid("Pantry", value: 5, reach: 100_000_000_000)], pledges: [
    ("cy", cy, `{"rita":1}`),
    ("Bob", bob, `{"rita":1}`),
    ("ann", ann, `{"rita":1}`),
  ])
  expect grants_in(round.close()) == [ann + bob + cy]
  round.amend([("Pantry", limit)])
}

test "a cut's leftover cent goes by donors' names, whatever their case" {
  with_server(() => {
    amended = cut_pantry(10_000, 10_000, 20_000, limit: 39_998)
    expect [0, 1, 2].map(i => amended.text_at("donors.{i}.donor")) == ["ann", "Bob", "cy"]
    expect [0, 1, 2].map(i => amended.int_at("donors.{i}.unspent_cents")) == [1, 0, 1]
  })
}

test "a grant of a billion dollars is cut to the cent" {
  with_server(() => {
    amended = cut_pantry(60_000_000_000, 30_000_000_000, 10_000_000_000, limit: 7)
    expect [0, 1, 2].map(i => amended.int_at("grants.0.shares.{i}.cents")) == [4, 2, 1]
  })
}

test "two limits at once can fund an applicant that they wouldn't one at a time" {
  with_server(() => {
    round = town(600_000, [
      bid("Pantry", value: 9, reach: 300_000),
      bid("Garden", value: 8, reach: 300_000),
      bid("Clinic", minimum: 500_000, value: 5, reach: 500_000),
      bid("Mural", value: 1, reach: 2_000_000),
    ])

    closed = round.close()
    expect grants_in(closed) == [300_000, 300_000, 0, 0] and dropped_in(closed) == none_dropped
    if each(false, true) {
      expect grants_in(round.amend([("Pantry", 0), ("Garden", 0)])) == [0, 0, 500_000, 100_000]
    } else {
      (first, second) = (round.amend([("Pantry", 0)]), round.amend([("Garden", 0)]))
      expect grants_in(first) == [0, 300_000, 0, 300_000]
      expect grants_in(second) == [0, 0, 0, 600_000]
      for reply in [first, second] { expect dropped_in(reply) == [false, false, true, false] }
    }
  })
}
