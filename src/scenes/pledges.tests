// Donors' pledges and weights.
import json
import server/scenarios { power_loss, start }
import ./helpers { grants_in, set_up, with_server }
import ./samples { pantry_and_clinic, split_round, spring }

with scenarios

test "a donor pledges funds, and weights the round's reviewers" {
  with_server(() => {
    round = set_up(reviewers: ["rita", "raj"], donors: ["dan"])
    dan = round.by("dan")
    expect dan.get("/pledge").body == `{"cents":0,"weights":{"raj":0,"rita":0}}`

    expect round.by("rita").pledge(900, `{"rita":1}`).status() == 403
    expect dan.pledge(-1, `{"rita":1}`).status() == 400
    for bad in [`{"chair":1}`, `{"nobody":1}`, `{"rita":-1}`, `{"rita":1,"RITA":2}`] {
      expect dan.pledge(900, bad).status() == 400
    }

    expect dan.pledge(900, `{"Rita":3}`).status() == 204
    expect dan.get("/pledge").body == `{"cents":900,"weights":{"raj":0,"rita":3}}`
    expect round.get("/pledge").status() == 403

    expect round.remove("dan").status() == 204 and round.set_roles("dan", ["donor"]).status() == 204
    expect dan.get("/pledge").int_at("cents") == 0
  })
}

test "pledging during a slip keeps the weight of someone who is still in the round" {
  with_server(() => {
    round = split_round([("dan", 400_000, `{"rita":3,"raj":1}`), ("dee", 0, `{}`)])
    (dan, has_left) = (round.by("dan"), each(false, true))
    slip = if has_left { round.remove("rita") } else { round.set_roles("rita", ["committee"]) }
    expect slip.status() == 204
    expect dan.get("/pledge").body == `{"cents":400000,"weights":{"raj":1}}`
    expect dan.pledge(800_000, `{"rita":3,"raj":1}`).status() == 400
    expect dan.put("/pledge", dan.get("/pledge").body).status() == 204
    expect dan.pledge(800_000, `{"raj":1}`).status() == 204
    expect dan.get("/pledge").body == `{"cents":800000,"weights":{"raj":1}}`

    power_loss()
    start([])
    expect round.set_roles("rita", ["reviewer"]).status() == 204
    expect dan.get("/pledge").json_at("weights")
      == if has_left { `{"raj":1,"rita":0}` } else { `{"raj":1,"rita":3}` }
    expect grants_in(round.close()) == if has_left { [0, 800_000] } else { [600_000, 200_000] }
  })
}

test "a pledge that was read during a slip, and is sent back after it, sets that weight to 0" {
  with_server(() => {
    round = set_up(reviewers: ["raj"], applicants: pantry_and_clinic(), pledges: [
      ("dan", 1_000_000, `{"rita":3,"raj":1}`),
    ])
    dan = round.by("dan")
    expect round.set_roles("rita", ["committee"]).status() == 204
    stale = dan.get("/pledge").body
    expect round.set_roles("rita", ["reviewer"]).status() == 204
    expect dan.put("/pledge", stale).status() == 204
    expect dan.get("/pledge").body == `{"cents":1000000,"weights":{"raj":1,"rita":0}}`
  })
}

test "after closing, a donor can send back the pledge that they're shown" {
  with_server(() => {
    round = spring()
    dee = round.by("dee")
    expect round.close().status() == 200
    shown = dee.get("/pledge").body
    expect shown == `{"cents":2001,"weights":{"raj":1,"rita":0}}`
    expect dee.put("/pledge", shown).status() == 204
  })
}

// Every way to weight these reviewers by 0 or 1, or to leave them out.
fn all_weights(reviewers: [Str]) -> List<Map<Text, Int>> {
  var all: List<Map<Text, Int>> = [Map()]
  for name in reviewers {
    for weights in copy all {
      for weight in [0, 1] {
        var more = copy weights
        more[name] = weight
        all.push(more)
      }
    }
  }

  all
}

test "after closing, a pledge is refused exactly when it differs from the one that counted" {
  with_server(() => {
    round = set_up(reviewers: ["rita", "raj"], donors: ["dan"])
    dan = round.by("dan")
    if each(false, true) {
      expect dan.pledge(100, json.encode(each(all_weights(["rita", "raj"])))).status() == 204
    }

    raj_left = each(false, true)
    if raj_left { expect round.remove("raj").status() == 204 }

    reviewers: List<Str> = if raj_left { ["rita"] } else { ["rita", "raj"] }
    expect round.close().status() == 200

    counted = dan.get("/pledge")
    for cents in [0, 100] {
      for weights in all_weights(reviewers) {
        is_same = cents == counted.int_at("cents")
          and reviewers.all(name => (weights.get(name) else 0) == counted.int_at("weights.{name}"))
        expect dan.pledge(cents, json.encode(weights)).status() == if is_same { 204 } else { 409 }
      }
    }

    expect dan.get("/pledge").body == counted.body
  })
}
