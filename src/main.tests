// These tests run the real server on a simulated network, disk and clock.
import json
import tasks
import server/scenarios { Reply, TestClient, anonymous, as_user, kill, start }

fn with_server(scenario: fn()) { scenarios.run(main, scenario) }

fn sign_up(name: Str) -> TestClient {
  as_user(name).with_login(anonymous().post("/join", "name={name}&password={name}+password", :form))
}

test "a member founds a round once for each idempotency key, even across a crash" with scenarios {
  with_server(() => {
    chair = sign_up("chair").with_header("idempotency-key", "k")
    founded = chair.post("/rounds", `{"title":"Spring"}`)
    expect founded.status() == 201 and founded.text_at("title") == "Spring"

    kill()
    start([])
    expect chair.post("/rounds", `{"title":"Spring"}`).text_at("id") == founded.text_at("id")
  })
}

test "a round needs a signed-in founder and a title" with scenarios {
  with_server(() => {
    expect anonymous().post("/rounds", `{"title":"Spring"}`).status() == 401
    expect sign_up("chair").post("/rounds", `{"title":" "}`).status() == 400
  })
}

// A round, as its first committee member sees it.
data Round { path: Text, chair: TestClient }

fn found_round(chair: Str = "chair") -> Round {
  client = sign_up(chair)
  id = client.post("/rounds", `{"title":"Spring"}`).text_at("id")
  Round { path: "/rounds/{id}", chair: client }
}

fn Round.set_roles(self, name: Str, roles: [Str]) -> Int {
  body = json.object().put("roles", roles.map(role => "{role}")).finish()
  @chair.put("{@path}/people/{name}", body).status()
}

// Signs someone up, and seats them.
fn Round.add(self, name: Str, role: Str) -> TestClient {
  client = sign_up(name)
  expect @set_roles(name, [role]) == 204
  client
}

test "the committee seats people, who then find the round" with scenarios {
  with_server(() => {
    round = found_round()
    rita = sign_up("rita")
    expect rita.get(round.path).status() == 404 and rita.get("/rounds").int_at("rounds.size") == 0

    expect round.set_roles("RITA", ["donor", "reviewer", "donor"]) == 204
    expect rita.get("/rounds").json_at("rounds.0.roles") == `["reviewer","donor"]`
    shown = rita.get(round.path)
    expect shown.json_at("committee") == `["chair"]` and shown.json_at("reviewers") == `["rita"]`

    expect rita.put("{round.path}/people/rita", `{"roles":["committee"]}`).status() == 403
    expect round.set_roles("nobody", ["donor"]) == 404
    expect round.set_roles("rita", []) == 400 and round.set_roles("rita", ["boss"]) == 400

    expect round.chair.delete("{round.path}/people/rita").status() == 204
    expect rita.get(round.path).status() == 404
  })
}

test "when the last two on a committee resign at once, one has to stay" with scenarios {
  with_server(() => {
    round = found_round()
    both = [round.chair, round.add("vice", "committee")]
    statuses = simulate(only: [], () => {
      tasks.map_index(2, i => both[i].delete("{round.path}/people/{both[i].name}").status())
    })

    expect statuses.sorted() == [204, 409]
  })
}

// Enters an applicant, and returns its path.
fn Round.enter(self, name: Str, minimum: Int = 0) -> Text {
  body = json.object().put("name", name).put("minimum_cents", minimum).finish()
  id = @chair.post("{@path}/applicants", body).text_at("id")
  "{@path}/applicants/{id}"
}

test "the committee enters, revises and withdraws applicants" with scenarios {
  with_server(() => {
    round = found_round()
    rita = round.add("rita", "reviewer")
    (pantry, clinic) = (round.enter("Pantry"), round.enter("Clinic", 700))
    revised = `{"name":"Food pantry","minimum_cents":500}`
    expect rita.put(pantry, revised).status() == 403 and rita.delete(clinic).status() == 403
    expect round.chair.put(pantry, `{"name":"Pantry","minimum_cents":-1}`).status() == 400
    expect round.chair.put(pantry, revised).status() == 204

    listed = rita.get("{round.path}/applicants")
    expect listed.text_at("applicants.0.name") == "Food pantry"
    expect listed.int_at("applicants.0.minimum_cents") == 500
    expect listed.text_at("applicants.1.name") == "Clinic"

    expect round.chair.delete(clinic).status() == 204
    expect round.chair.put(clinic, revised).status() == 404
    expect rita.get("{round.path}/applicants").int_at("applicants.size") == 1
  })
}

test "a reviewer can declare their own conflict, but can't get rid of it" with scenarios {
  with_server(() => {
    round = found_round()
    (rita, raj) = (round.add("rita", "reviewer"), round.add("raj", "reviewer"))
    pantry = round.enter("Pantry")
    conflict = "{pantry}/conflicts/rita"
    expect raj.put(conflict, "").status() == 403
    expect round.chair.put("{pantry}/conflicts/chair", "").status() == 404
    expect rita.put(conflict, "").status() == 204 and rita.delete(conflict).status() == 403

    // Neither giving up the role nor joining the committee helps.
    expect round.set_roles("rita", ["committee"]) == 204
    expect round.set_roles("rita", ["committee", "reviewer"]) == 204
    expect rita.delete(conflict).text_at("error") == "own_conflict"
    expect raj.get("{round.path}/applicants").json_at("applicants.0.conflicts") == `["rita"]`

    expect round.chair.delete(conflict).status() == 204
    expect raj.get("{round.path}/applicants").json_at("applicants.0.conflicts") == "[]"
  })
}

// Draws a straight line, from `first` at nothing to `last` at `cents`.
fn draw(reviewer: TestClient, applicant: Str, first: Int, last: Int, cents: Int) -> Reply {
  reviewer.put(
    "{applicant}/curve",
    "\{\"points\":[\{\"cents\":0,\"value\":{first}},\{\"cents\":{cents},\"value\":{last}}]}",
  )
}

test "a reviewer draws, reads and erases their own curves" with scenarios {
  with_server(() => {
    round = found_round()
    (rita, raj) = (round.add("rita", "reviewer"), round.add("raj", "reviewer"))
    (pantry, curves) = (round.enter("Pantry"), "{round.path}/curves")
    expect draw(round.chair, pantry, 9, 0, 500).status() == 403
    expect draw(rita, "{round.path}/applicants/other", 9, 0, 500).status() == 404
    expect draw(rita, pantry, 1, 2, 500).text_at("message").contains("never rise")
    expect rita.put("{pantry}/curve", `{"points":[]}`).status() == 400

    expect draw(rita, pantry, 9, 0, 500).status() == 204
    expect rita.get(curves).json_at("curves.0.points")
      == `[{"cents":0,"value":9},{"cents":500,"value":0}]`
    expect raj.get(curves).json_at("curves.0.points") == "null"
    expect round.chair.get(curves).status() == 403

    expect raj.delete("{pantry}/curve").status() == 404
    expect rita.delete("{pantry}/curve").status() == 204
    expect rita.get(curves).json_at("curves.0.points") == "null"

    expect rita.put("{pantry}/conflicts/rita", "").status() == 204
    expect draw(rita, pantry, 9, 0, 500).text_at("error") == "conflict_of_interest"
  })
}

test "curves go when their reviewer or their applicant does" with scenarios {
  with_server(() => {
    round = found_round()
    (rita, pantry) = (round.add("rita", "reviewer"), round.enter("Pantry"))
    expect draw(rita, pantry, 9, 0, 500).status() == 204
    expect round.set_roles("rita", ["donor"]) == 204
      and round.set_roles("rita", ["reviewer"]) == 204
    expect rita.get("{round.path}/curves").json_at("curves.0.points") == "null"

    expect draw(rita, pantry, 9, 0, 500).status() == 204
    expect round.chair.delete(pantry).status() == 204
    expect rita.get("{round.path}/curves").int_at("curves.size") == 0
  })
}

fn Round.pledge(self, donor: TestClient, cents: Int, weights: Str) -> Reply {
  donor.put("{@path}/pledge", "\{\"cents\":{cents},\"weights\":{weights}}")
}

test "a donor pledges funds, and weights the round's reviewers" with scenarios {
  with_server(() => {
    round = found_round()
    (rita, _) = (round.add("rita", "reviewer"), round.add("raj", "reviewer"))
    (dan, pledge) = (round.add("dan", "donor"), "{round.path}/pledge")
    expect dan.get(pledge).body == `{"cents":0,"weights":{"raj":0,"rita":0}}`

    expect round.pledge(rita, 900, `{"rita":1}`).status() == 403
    expect round.pledge(dan, -1, `{"rita":1}`).status() == 400
    for bad in [`{"chair":1}`, `{"nobody":1}`, `{"rita":-1}`, `{"rita":1,"RITA":2}`] {
      expect round.pledge(dan, 900, bad).status() == 400
    }

    expect round.pledge(dan, 900, `{"Rita":3}`).status() == 204
    expect dan.get(pledge).body == `{"cents":900,"weights":{"raj":0,"rita":3}}`
    expect round.chair.get(pledge).status() == 403

    expect round.set_roles("dan", ["reviewer"]) == 204 and round.set_roles("dan", ["donor"]) == 204
    expect dan.get(pledge).int_at("cents") == 0
  })
}

test "the committee sees how far everyone has got" with scenarios {
  with_server(() => {
    round = found_round()
    (rita, dan) = (round.add("rita", "reviewer"), round.add("dan", "donor"))
    expect draw(rita, round.enter("Pantry"), 9, 0, 500).status() == 204
    expect round.pledge(dan, 900, `{"rita":1}`).status() == 204
    expect round.chair.get("{round.path}/progress").body
      == `{"reviewers":[{"name":"rita","curves":1}],"donors":[{"name":"dan","pledged_cents":900}]}`
    expect rita.get("{round.path}/progress").status() == 403
  })
}
