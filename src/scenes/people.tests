// Seating and removing people, and the work that's kept while someone lacks a role.
import tasks
import server/scenarios { kill, start }
import ./helpers { Round, flat, grants_in, line, set_up, sign_up, with_server }
import ./samples { pantry_and_clinic, split_round, town }

with scenarios

test "the committee seats people, who then find the round" {
  with_server(() => {
    round = set_up(strangers: ["rita"])
    rita = round.by("rita")
    expect rita.get().status() == 404 and rita.sender.get("/rounds").int_at("rounds.size") == 0

    expect round.set_roles("RITA", ["donor", "reviewer", "donor"]).status() == 204
    expect rita.sender.get("/rounds").json_at("rounds.0.roles") == `["reviewer","donor"]`
    shown = rita.get()
    expect shown.json_at("committee") == `["chair"]` and shown.json_at("reviewers") == `["rita"]`

    expect rita.set_roles("rita", ["committee"]).status() == 403
    expect round.set_roles("nobody", ["donor"]).status() == 404
    expect round.set_roles("rita", []).status() == 400
    expect round.set_roles("rita", ["boss"]).status() == 400

    expect round.remove("rita").status() == 204
    expect rita.get().status() == 404
  })
}

test "someone who was seated can leave, but can't remove anyone else" {
  with_server(() => {
    dan = set_up(donors: ["dan"]).by("dan")
    expect dan.remove("chair").status() == 403
    expect dan.remove("dan").status() == 204
    expect dan.sender.get("/rounds").int_at("rounds.size") == 0
  })
}

test "removing someone who has no role changes nothing, before closing or after" {
  with_server(() => {
    round = town(1_000_000, pantry_and_clinic())
    _ = sign_up("zed")
    if each(false, true) { expect round.close().status() == 200 }

    before = ["", "/progress"].map(route => round.get(route).body)
    expect round.remove("zed").status() == 204
    expect ["", "/progress"].map(route => round.get(route).body) == before
    expect round.by("dan").remove("zed").status() == 403
    expect round.remove("nobody").status() == 404
  })
}

test "when the last two on a committee resign at once, one has to stay" {
  with_server(() => {
    round = set_up(committee: ["vice"])
    both = ["chair", "vice"]
    statuses = simulate(only: [], () => {
      tasks.map_index(2, i => round.by(both[i]).remove(both[i]).status())
    })

    expect statuses.sorted() == [204, 409]
  })
}

// Rita and Dee have done their work, and then been left with only a place on the committee.
fn round_with_kept_work() -> Round {
  round = split_round([("dan", 800_000, `{"rita":1,"raj":1}`), ("dee", 100_000, `{"raj":1}`)])
  for name in ["rita", "dee"] { expect round.set_roles(name, ["committee"]).status() == 204 }
  round
}

fn restore_roles(round: Round) -> List<Int> {
  [round.set_roles("rita", ["reviewer"]).status(), round.set_roles("dee", ["donor"]).status()]
}

test "work is sealed while its owner lacks the role, and returns with the role" {
  with_server(() => {
    round = round_with_kept_work()
    (rita, dee) = (round.by("rita"), round.by("dee"))
    for reply in [
      rita.get("/curves"),
      rita.draw("Pantry", line(1, 0, 500)),
      rita.erase_curve("Pantry"),
      dee.get("/pledge"),
      dee.pledge(1, `{}`),
    ] {
      expect reply.status() == 403
    }

    expect round.get("/progress").body
      == `{"reviewers":[{"name":"raj","curves":1}],`
        + `"donors":[{"name":"dan","pledged_cents":800000,"lost_reviewers":["rita"]}]}`

    kill()
    start([])
    expect restore_roles(round) == [204, 204]
    expect rita.curves()[0] == flat(5, 200_000_000)
    expect dee.get("/pledge").body == `{"cents":100000,"weights":{"raj":1,"rita":0}}`
    expect grants_in(round.close()) == [400_000, 500_000]
  })
}

test "removing someone from an open round erases their kept work" {
  with_server(() => {
    round = round_with_kept_work()
    expect round.remove("rita").status() == 204 and round.remove("dee").status() == 204
    expect restore_roles(round) == [204, 204]
    expect round.by("rita").curves()[0] == "null"
    expect round.by("dee").get("/pledge").body == `{"cents":0,"weights":{"raj":0,"rita":0}}`
  })
}

test "withdrawing an applicant erases just its own kept curves" {
  with_server(() => {
    round = round_with_kept_work()
    (withdrawn, left) = each(("Pantry", 0), ("Clinic", 1))
    expect round.withdraw(withdrawn).status() == 204 and restore_roles(round) == [204, 204]
    progress = round.get("/progress")
    expect progress.text_at("reviewers.1.name") == "rita"
    expect progress.int_at("reviewers.1.curves") == left
  })
}

test "kept work moves no money, and doesn't keep its owner in a closed round" {
  with_server(() => {
    round = round_with_kept_work()
    closed = round.close()
    expect closed.int_at("supplied_cents") == 800_000 and grants_in(closed) == [0, 800_000]
    expect closed.json_at("donors") == `[{"donor":"dan","supplied_cents":800000,"unspent_cents":0}]`
    expect restore_roles(round) == [409, 409]

    expect round.remove("rita").status() == 204 and round.remove("dee").status() == 204
    expect round.get().json_at("committee") == `["chair"]`
    expect round.get("/results").body == closed.body
  })
}
