// These tests run the real server on a simulated network, disk and clock.
import json { Json }
import tasks
import server/scenarios { Reply, TestClient, anonymous, as_user, kill, power_loss, start }
import server/verbs { Verbs }
import ./state { Role }

fn with_server(scenario: fn()) { scenarios.run(main, scenario) }

fn sign_up(name: Str) -> TestClient {
  as_user(name).with_login(anonymous().post("/join", "name={name}&password={name}+password", :form))
}

// A round, as its first committee member sees it.
data Round { path: Text, chair: TestClient }

fn found_round(chair: Str = "chair") -> Round {
  client = sign_up(chair)
  id = client.post("/rounds", `{"title":"Spring"}`).text_at("id")
  Round { path: "/rounds/{id}", chair: client }
}

fn Round.set_roles(self, name: Str, roles: [Str]) -> Int {
  body = json.object().put("roles", roles.map(role => "{role}")).finish()
  @chair.put("{@path}/people/{name}", body).status()
}

fn Round.remove(self, name: Str) -> Int { @chair.delete("{@path}/people/{name}").status() }

// Signs someone up, and seats them.
fn Round.add(self, name: Str, role: Str) -> TestClient {
  client = sign_up(name)
  expect @set_roles(name, [role]) == 204
  client
}

fn try_founding(founder: TestClient) -> Reply { founder.post("/rounds", `{"title":"Fall"}`) }

fn is_turned_away(reply: Reply) -> Bool {
  reply.status() == 403 and reply.text_at("error") == "not_a_founder"
}

fn join_as(name: Str, route: Str = "/join") -> Reply {
  anonymous()
    .post(route, json.object().put("name", name).put("password", "a long password").finish())
}

// The server, with one more route that accepts an address as a name, as earlier releases did.
fn serve_with_old_join() {
  with settings.Given = settings.give(founders.from_settings()),
      saved_state.Store = database.open() {
    http.serve("127.0.0.1", 8090, http.Config {}, sign_in, http.coded_errors, router => {
      add_routes(edit router)
      router.with(members.slow, group => group.write("POST /old-join", old_join))
    }, store: database.upkeep())
  }
}

fn old_main() -> u8 {
  serve_with_old_join() catch _ { return 1 }
  0
}

fn old_join(_: http.Anyone<http.NoLimit>, request: http.Request) -> http.Response {
  members.sign_up_by_name(request, database)
}

test "a founder who once joined under an email address can leave, or be removed" with scenarios {
  scenarios.run(old_main, () => {
    ed = as_user("ed").with_login(join_as("ed@example.org", route: "/old-join"))
    id = ed.post("/rounds", `{"title":"Spring"}`).text_at("id")
    round = Round { path: "/rounds/{id}", chair: ed }
    (vice, rita) = (round.add("vice", "committee"), round.add("rita", "reviewer"))
    seat = "{round.path}/people/ed@example.org"
    expect rita.delete(seat).status() == 403

    remover = if each(false, true) { ed } else { vice }
    expect remover.delete(seat).status() == 204
    expect ed.get(round.path).status() == 404
  })
}

test "an older account under an email address can be listed as a founder" with scenarios {
  scenarios.run(old_main, settings: ["FOUNDERS=Ed@example.org"], () => {
    ed = as_user("ed").with_login(join_as("ed@example.org", route: "/old-join"))
    expect try_founding(ed).status() == 201 and is_turned_away(try_founding(sign_up("zed")))
  })
}

// Enters an applicant, and returns its path.
fn Round.enter(self, name: Str, minimum: Int = 0) -> Text {
  body = json.object().put("name", name).put("minimum_cents", minimum).finish()
  id = @chair.post("{@path}/applicants", body).text_at("id")
  "{@path}/applicants/{id}"
}

test "a reviewer can declare their own conflict, but can't get rid of it" with scenarios {
  with_server(() => {
    round = found_round()
    (rita, raj) = (round.add("rita", "reviewer"), round.add("raj", "reviewer"))
    pantry = round.enter("Pantry")
    conflict = "{pantry}/conflicts/rita"
    expect raj.put(conflict, "").status() == 403
    _ = sign_up("zed")
    expect round.chair.put("{pantry}/conflicts/zed", "").status() == 404
    expect rita.put(conflict, "").status() == 204 and rita.delete(conflict).status() == 403

    // Neither giving up the role nor joining the committee helps.
    expect round.set_roles("rita", ["committee"]) == 204
    expect round.set_roles("rita", ["committee", "reviewer"]) == 204
    expect rita.delete(conflict).text_at("error") == "own_conflict"
    expect raj.get("{round.path}/applicants").json_at("applicants.0.conflicts") == `["rita"]`

    expect round.chair.delete(conflict).status() == 204
    expect raj.get("{round.path}/applicants").json_at("applicants.0.conflicts") == "[]"
  })
}

// Draws a straight line, from `first` at nothing to `last` at `cents`.
fn draw(reviewer: TestClient, applicant: Str, first: Int, last: Int, cents: Int) -> Reply {
  reviewer.put(
    "{applicant}/curve",
    "\{\"points\":[\{\"cents\":0,\"value\":{first}},\{\"cents\":{cents},\"value\":{last}}]}",
  )
}

fn Round.pledge(self, donor: TestClient, cents: Int, weights: Str) -> Reply {
  donor.put("{@path}/pledge", "\{\"cents\":{cents},\"weights\":{weights}}")
}

fn Round.close(self) -> Reply { @chair.post("{@path}/close", "") }

// A round that's ready to close. Dan trusts Rita three times as much as Raj, and Dee trusts only
// Raj.
data Spring {
  round: Round,
  rita: TestClient,
  raj: TestClient,
  dan: TestClient,
  dee: TestClient,
  pantry: Text,
  clinic: Text,
}

fn spring(prefix: Str = "") -> Spring {
  round = found_round("{prefix}chair")
  (rita, raj) = (round.add("{prefix}rita", "reviewer"), round.add("{prefix}raj", "reviewer"))
  (dan, dee) = (round.add("{prefix}dan", "donor"), round.add("{prefix}dee", "donor"))
  (pantry, clinic) = (round.enter("{prefix}Pantry"), round.enter("{prefix}Clinic", 1_000))
  theater = round.enter("{prefix}Theater", 50_000)
  replies = [
    draw(rita, pantry, 9, 0, 90_000),
    draw(raj, theater, 9, 9, 90_000),
    draw(raj, clinic, 5, 0, 2_500),
    round.pledge(dan, 4_000, json.object().put(rita.name, 3).put(raj.name, 1).finish()),
    round.pledge(dee, 2_001, json.object().put(raj.name, 1).finish()),
  ]
  expect replies.all(reply => reply.status() == 204)
  Spring { round, rita, raj, dan, dee, pantry, clinic }
}

fn grants_in(results: Reply) -> List<Int> {
  List.filled_by(results.int_at("grants.size"), i => results.int_at("grants.{i}.cents"))
}

// Rita draws this applicant's curve flat, at `value` up to `reach`.
data Bid { minimum: Int, value: Int, reach: Int }

test "a conflict that's declared after the curve was drawn still counts" with scenarios {
  with_server(() => {
    Spring { round, clinic, .. } = spring()
    expect round.chair.put("{clinic}/conflicts/raj", "").status() == 204
    expect grants_in(round.close()) == [4_000, 0, 0]
  })
}

// A round in which Rita has drawn every curve flat. `applicants` has their paths.
data Town { round: Round, rita: TestClient, dan: TestClient, applicants: Map<Text, Text> }

// Dan pledges `funds`, and trusts only Rita.
fn town_of(funds: Int, bids: [(Str, Bid)]) -> Town {
  round = found_round()
  (rita, dan) = (round.add("rita", "reviewer"), round.add("dan", "donor"))
  var applicants = Map<Text, Text>()
  for (name, Bid { minimum, value, reach }) in bids {
    applicants[name] = round.enter(name, minimum)
    expect draw(rita, applicants[name], value, value, reach).status() == 204
  }

  expect round.pledge(dan, funds, `{"rita":1}`).status() == 204
  Town { round, rita, dan, applicants }
}

data SentLimit is Json { applicant: Text, cents: Int }

fn id_in(path: Str) -> Text { path.cut_last('/').1 else panic("a path has a slash") }

// Each limit has an applicant's path.
fn amendment(limits: [(Str, Int)], reason: Str = "Declined") -> Text {
  sent = limits.map(((path, cents)) => SentLimit { applicant: id_in(path), cents })
  json.object().put("reason", reason).put("limits", sent).finish()
}

fn Round.amend(self, body: Str) -> Reply { @chair.post("{@path}/amendments", body) }

fn Round.awards(self) -> Reply { @chair.get("{@path}/awards") }

fn Round.amendments(self) -> Reply { @chair.get("{@path}/amendments") }

// Each limit has an applicant's name.
fn Town.amendment(self, limits: [(Str, Int)]) -> Text {
  amendment(limits.map(((name, cents)) => (@applicants[name][..], cents)))
}

fn Town.limit(self, name: Str, cents: Int) -> Reply { @round.amend(@amendment([(name, cents)])) }

fn is_refused(reply: Reply, code: Str) -> Bool {
  reply.status() == 409 and reply.text_at("error") == code
}

// A round in which the pantry was entered twice. Rita drew `pantry`, and Raj drew `food_pantry`.
data Twice {
  round: Round,
  rita: TestClient,
  raj: TestClient,
  dan: TestClient,
  pantry: Text,
  clinic: Text,
  food_pantry: Text,
}

fn twice() -> Twice {
  round = found_round()
  (rita, raj) = (round.add("rita", "reviewer"), round.add("raj", "reviewer"))
  dan = round.add("dan", "donor")
  (pantry, clinic) = (round.enter("Pantry", 300_000), round.enter("Clinic"))
  food_pantry = round.enter("Food Pantry", 250_000)
  replies = [
    draw(rita, pantry, 9, 9, 400_000),
    draw(rita, clinic, 5, 5, 1_000_000),
    draw(raj, food_pantry, 8, 8, 500_000),
    draw(raj, clinic, 2, 2, 1_000_000),
    round.pledge(dan, 1_000_000, `{"rita":1,"raj":1}`),
  ]
  expect replies.all(reply => reply.status() == 204)
  Twice { round, rita, raj, dan, pantry, clinic, food_pantry }
}

// Both applicants are given by their paths.
fn merge(sender: TestClient, duplicate: Str, into: Str) -> Reply {
  sender.post("{into}/merge", json.object().put("duplicate", id_in(duplicate)).finish())
}

fn Round.applicants(self) -> Reply { @chair.get("{@path}/applicants") }

fn Round.applicant_names(self) -> List<Text> {
  listed = @applicants()
  List.filled_by(listed.int_at("applicants.size"), i => listed.text_at("applicants.{i}.name"))
}

// The JSON of this reviewer's points for each applicant, in the order entered.
fn Round.curves_of(self, reviewer: TestClient) -> List<Text> {
  shown = reviewer.get("{@path}/curves")
  List.filled_by(shown.int_at("curves.size"), i => shown.json_at("curves.{i}.points"))
}

// How many curves each reviewer has, in order of their names.
fn Round.curve_counts(self) -> List<Int> {
  shown = @chair.get("{@path}/progress")
  List.filled_by(shown.int_at("reviewers.size"), i => shown.int_at("reviewers.{i}.curves"))
}

fn flat(value: Int, cents: Int) -> Text {
  "[\{\"cents\":0,\"value\":{value}},\{\"cents\":{cents},\"value\":{value}}]"
}

test "a merge gives the kept entry a curve that was drawn only for the duplicate" with scenarios {
  with_server(() => {
    Twice { round, raj, pantry, food_pantry, .. } = twice()
    merged = merge(round.chair, food_pantry, into: pantry)
    expect merged.status() == 200 and merged.text_at("id") == id_in(pantry)
    expect merged.text_at("name") == "Pantry" and merged.int_at("minimum_cents") == 300_000
    if each(false, true) {
      power_loss()
      start([])
    }

    expect round.applicant_names() == ["Pantry", "Clinic"]
    expect round.applicants().json_at("applicants.0") == merged.body
    expect round.curves_of(raj) == [flat(8, 500_000), flat(2, 1_000_000)]
    expect round.curve_counts() == [2, 2]
    expect grants_in(round.close()) == [500_000, 500_000]
    trial = round.chair.get("{round.path}/results/without/raj")
    expect [0, 1].map(i => trial.int_at("grants.{i}.without_cents")) == [400_000, 600_000]
  })
}

test "a reviewer who drew both entries keeps the kept entry's curve" with scenarios {
  with_server(() => {
    Twice { round, rita, pantry, food_pantry, .. } = twice()
    expect draw(rita, food_pantry, 9, 9, 900_000).status() == 204
    expect merge(round.chair, food_pantry, into: pantry).status() == 200
    expect round.curves_of(rita) == [flat(9, 400_000), flat(5, 1_000_000)]
    expect round.curve_counts() == [2, 2] and grants_in(round.close()) == [500_000, 500_000]
  })
}

test "the later entry can be the kept one, with its own place and minimum" with scenarios {
  with_server(() => {
    Twice { round, rita, pantry, food_pantry, .. } = twice()
    expect draw(rita, food_pantry, 9, 9, 900_000).status() == 204
    expect merge(round.chair, pantry, into: food_pantry).int_at("minimum_cents") == 250_000
    expect round.applicant_names() == ["Clinic", "Food Pantry"]
    expect grants_in(round.close()) == [250_000, 750_000]
  })
}

test "a merge moves a kept curve, which is still its owner's to erase" with scenarios {
  with_server(() => {
    Twice { round, raj, pantry, food_pantry, .. } = twice()
    expect round.set_roles("raj", ["donor"]) == 204
    expect merge(round.chair, food_pantry, into: pantry).status() == 200
    expect round.set_roles("raj", ["reviewer"]) == 204
    expect round.curves_of(raj) == [flat(8, 500_000), flat(2, 1_000_000)]
    expect raj.delete("{pantry}/curve").status() == 204
    expect grants_in(round.close()) == [400_000, 600_000]
  })
}

test "the kept entry can be merged again" with scenarios {
  with_server(() => {
    Twice { round, rita, raj, pantry, food_pantry, .. } = twice()
    the_pantry = round.enter("The Pantry")
    expect merge(round.chair, food_pantry, into: pantry).status() == 200
    expect merge(round.chair, pantry, into: the_pantry).status() == 200
    expect round.applicant_names() == ["Clinic", "The Pantry"]
    expect round.curves_of(rita)[1] == flat(9, 400_000)
      and round.curves_of(raj)[1] == flat(8, 500_000)
    expect grants_in(round.close()) == [500_000, 500_000]
  })
}

test "only the committee merges, and only two of the round's own applicants" with scenarios {
  with_server(() => {
    Twice { round, rita, raj, dan, pantry, food_pantry, .. } = twice()
    for (client, status) in [(rita, 403), (dan, 403), (sign_up("zed"), 404)] {
      expect merge(client, food_pantry, into: pantry).status() == status
      expect merge(client, pantry, into: pantry).status() == status
    }

    for body in [`{}`, `{"duplicate":7}`, `{"duplicate":null}`] {
      expect round.chair.post("{pantry}/merge", body).status() == 400
    }

    expect merge(round.chair, pantry, into: pantry).status() == 400
    foreign = id_in(found_round("other").enter("Pantry"))
    for id in [foreign, "", "\u{0}", "x".repeat(60_000)] {
      expect merge(round.chair, "/{id}", into: pantry).status() == 404
    }

    expect merge(round.chair, pantry, into: "{round.path}/applicants/{foreign}").status() == 404
    expect round.applicant_names() == ["Pantry", "Clinic", "Food Pantry"]

    expect merge(round.chair, food_pantry, into: pantry).status() == 200
    expect merge(round.chair, food_pantry, into: pantry).status() == 404
    expect draw(raj, food_pantry, 8, 8, 500_000).status() == 404
  })
}

test "a closed round's applicants can't be merged" with scenarios {
  with_server(() => {
    Twice { round, pantry, food_pantry, .. } = twice()
    expect round.close().status() == 200
    expect merge(round.chair, food_pantry, into: pantry).status() == 409
    expect grants_in(round.chair.get("{round.path}/results")) == [400_000, 100_000, 500_000]
  })
}

test "a conflict with either entry keeps a reviewer from funding the merged applicant"
    with scenarios {
  with_server(() => {
    Twice { round, rita, raj, pantry, food_pantry, .. } = twice()
    declared = each(pantry, food_pantry)
    expect rita.put("{declared}/conflicts/rita", "").status() == 204
    expect raj.put("{declared}/conflicts/raj", "").status() == 204
    expect merge(round.chair, food_pantry, into: pantry).json_at("conflicts") == `["raj","rita"]`
    expect is_refused(draw(raj, pantry, 8, 8, 900_000), "conflict_of_interest")

    // His curve has moved all the same, and counts once the conflict is lifted.
    is_lifted = each(false, true)
    if is_lifted {
      expect round.chair.delete("{pantry}/conflicts/raj").status() == 204
    }

    expect grants_in(round.close()) == if is_lifted { [500_000, 500_000] } else { [0, 1_000_000] }
  })
}

test "a merge carries the conflict of someone who has lost the role, or left" with scenarios {
  with_server(() => {
    Twice { round, raj, pantry, food_pantry, .. } = twice()
    expect raj.put("{food_pantry}/conflicts/raj", "").status() == 204
    status = if each(false, true) { round.remove("raj") } else { round.set_roles("raj", ["donor"]) }
    expect status == 204 and merge(round.chair, food_pantry, into: pantry).status() == 200
    expect round.set_roles("raj", ["reviewer"]) == 204
    expect is_refused(draw(raj, pantry, 8, 8, 500_000), "conflict_of_interest")
  })
}

test "someone on the committee can't shed their own conflict by a merge" with scenarios {
  with_server(() => {
    Twice { round, raj, pantry, food_pantry, .. } = twice()
    expect round.set_roles("raj", ["committee", "reviewer"]) == 204
    expect raj.put("{food_pantry}/conflicts/raj", "").status() == 204
    expect merge(raj, food_pantry, into: pantry).json_at("conflicts") == `["raj"]`
  })
}

test "a merge that would make over 200 conflicts is refused whole" with scenarios {
  with_server(() => {
    Twice { round, raj, pantry, food_pantry, .. } = twice()
    for i in 0..=200 {
      _ = round.add("r{i}", "reviewer")
      if i <= 100 {
        expect round.chair.put("{pantry}/conflicts/r{i}", "").status() == 204
      }

      if i >= 50 {
        expect round.chair.put("{food_pantry}/conflicts/r{i}", "").status() == 204
      }

      expect round.remove("r{i}") == 204
    }

    (listed, drawn) = (round.applicants().body, round.curves_of(raj))
    expect merge(round.chair, food_pantry, into: pantry).status() == 409
    expect round.applicants().body == listed and round.curves_of(raj) == drawn

    expect round.chair.delete("{pantry}/conflicts/r0").status() == 204
    expect merge(round.chair, food_pantry, into: pantry).int_at("conflicts.size") == 200
  })
}

test "two entries that are merged both ways at once become one, with both curves" with scenarios {
  with_server(() => {
    Twice { round, rita, raj, pantry, food_pantry, .. } = twice()
    (senders, entries) = ([round.chair, round.add("vice", "committee")], [pantry, food_pantry])
    statuses = simulate(only: [], () => {
      tasks.map_index(2, i => merge(senders[i], entries[1 - i], into: entries[i]).status())
    })

    expect statuses.sorted() == [200, 404] and round.applicant_names().size == 2
    kept = if statuses[0] == 200 { 0 } else { 1 }
    expect round.curves_of(rita)[kept] == flat(9, 400_000)
    expect round.curves_of(raj)[kept] == flat(8, 500_000)
  })
}

test "a curve or a conflict that races a merge is carried over if it's accepted, and only then"
    with scenarios {
  with_server(() => {
    Twice { round, rita, raj, pantry, food_pantry, .. } = twice()
    statuses = simulate(only: [], () => tasks.map_index(3, i => match i {
      0 => draw(raj, food_pantry, 7, 7, 100).status()
      1 => merge(round.chair, food_pantry, into: pantry).status()
      else => rita.put("{food_pantry}/conflicts/rita", "").status()
    }))

    expect statuses is [204 | 404, 200, 204 | 404]
    expect round.curves_of(raj)[0]
      == if statuses[0] == 204 { flat(7, 100) } else { flat(8, 500_000) }
    expect round.applicants().json_at("applicants.0.conflicts")
      == if statuses[2] == 204 { `["rita"]` } else { "[]" }
  })
}

test "a merge that races closing counts if it's accepted, and only then" with scenarios {
  with_server(() => {
    Twice { round, pantry, food_pantry, .. } = twice()
    replies = simulate(only: [], () => tasks.map_index(2, i => {
      if i == 0 { round.close() } else { merge(round.chair, food_pantry, into: pantry) }
    }))

    expect (replies[1].status(), grants_in(replies[0])) is (200, [500_000, 500_000])
      | (409, [400_000, 100_000, 500_000])
  })
}

test "whatever fails, a merge is saved whole or not at all, and its idempotency key repeats it"
    with scenarios {
  with_server(() => {
    Twice { round, rita, raj, pantry, food_pantry, .. } = twice()
    expect rita.put("{food_pantry}/conflicts/rita", "").status() == 204
    seen = [round.applicants().body] + round.curves_of(raj)
    keyed = round.chair.with_header("idempotency-key", "k")
    first = simulate(() => merge(keyed, food_pantry, into: pantry))
    seen_next = [round.applicants().body] + round.curves_of(raj)

    again = merge(keyed, food_pantry, into: pantry)
    expect again.status() == 200 and again.json_at("conflicts") == `["rita"]`
    expect round.curves_of(raj) == [flat(8, 500_000), flat(2, 1_000_000)]
    is_saved = seen_next == [round.applicants().body] + round.curves_of(raj)
    expect is_saved or seen_next == seen
    if first.end is :status(200) { expect is_saved and again.body == first.body }
  })
}

// Rita values the clinic most, then the pantry, and then the choir. Each could use all Dan's money.
fn small_town() -> Town {
  town_of(1_000_000, [
    ("Pantry", Bid { minimum: 0, value: 5, reach: 1_000_000 }),
    ("Clinic", Bid { minimum: 0, value: 9, reach: 1_000_000 }),
    ("Choir", Bid { minimum: 0, value: 1, reach: 1_000_000 }),
  ])
}

// The path of someone's conflict with an applicant.
fn Town.conflict(self, name: Str, applicant: Str) -> Text {
  "{@applicants[applicant]}/conflicts/{name}"
}

// The JSON of the `conflicts` and the `late_conflicts` of the applicant in this place.
fn Round.conflicts_at(self, place: Int) -> List<Text> {
  listed = @applicants()
  ["conflicts", "late_conflicts"].map(kind => listed.json_at("applicants.{place}.{kind}"))
}

test "a conflict that's found after closing counts in later amendments" with scenarios {
  with_server(() => {
    town = small_town()
    Town { round, rita, dan, .. } = town
    (closed, conflict) = (round.close(), town.conflict("rita", "Pantry"))
    awards = round.awards()
    for _ in 0..2 {
      expect rita.put(conflict, "").status() == 204
      expect round.conflicts_at(0) == ["[]", `["rita"]`] and round.awards().body == awards.body
    }

    expect dan.put(conflict, "").status() == 403 and rita.delete(conflict).status() == 403
    expect round.chair.delete(conflict).status() == 409
    curves = rita.get("{round.path}/curves")
    expect [0, 1].map(i => curves.json_at("curves.{i}.has_conflict")) == ["true", "false"]
    expect is_refused(
      draw(rita, town.applicants["Pantry"], 5, 5, 1_000_000),
      "conflict_of_interest",
    )

    power_loss()
    start([])
    expect grants_in(town.limit("Clinic", 0)) == [0, 0, 1_000_000]
    expect grants_in(closed) == [0, 1_000_000, 0]
    expect round.chair.get("{round.path}/results").body == closed.body
  })
}

// Dan trusts Raj as much as Rita. Raj values the clinic most too, and the pantry only up to $2,000.
fn closed_town_with_raj() -> Town {
  town = small_town()
  raj = town.round.add("raj", "reviewer")
  replies = [
    draw(raj, town.applicants["Clinic"], 9, 9, 1_000_000),
    draw(raj, town.applicants["Pantry"], 5, 5, 200_000),
    town.round.pledge(town.dan, 1_000_000, `{"rita":1,"raj":1}`),
  ]
  expect replies.all(reply => reply.status() == 204)
  expect grants_in(town.round.close()) == [0, 1_000_000, 0]
  town
}

test "a late conflict doesn't keep other reviewers from funding its applicant" with scenarios {
  with_server(() => {
    town = closed_town_with_raj()
    expect town.round.chair.put(town.conflict("rita", "Pantry"), "").status() == 204
    expect grants_in(town.limit("Clinic", 0)) == [200_000, 0, 800_000]
  })
}

test "a late conflict takes back no grant, and the test of removing a reviewer ignores it"
    with scenarios {
  with_server(() => {
    town = closed_town_with_raj()
    round = town.round
    expect round.chair.put(town.conflict("rita", "Clinic"), "").status() == 204
    expect grants_in(round.close()) == [0, 1_000_000, 0]
    trial = round.chair.get("{round.path}/results/without/raj")
    expect [0, 1, 2].map(i => trial.int_at("grants.{i}.without_cents")) == [0, 1_000_000, 0]
    expect grants_in(town.limit("Choir", 0)) == [0, 1_000_000, 0]
  })
}

test "late conflicts are listed in order of names, whatever their case" with scenarios {
  with_server(() => {
    town = small_town()
    for name in ["Sam", "ann"] { _ = town.round.add(name, "reviewer") }
    expect town.round.close().status() == 200
    for name in ["rita", "sam", "ANN"] {
      expect town.round.chair.put(town.conflict(name, "Choir"), "").status() == 204
    }

    expect town.round.conflicts_at(2) == ["[]", `["ann","rita","Sam"]`]
  })
}

test "while a round is closing, a conflict can be repeated but not declared" with scenarios {
  with_server(() => {
    town = small_town()
    Town { round, rita, .. } = town
    expect rita.put(town.conflict("rita", "Choir"), "").status() == 204
    _ = simulate(() => round.close())

    expect rita.put(town.conflict("rita", "Choir"), "").status() == 204
    expect round.conflicts_at(2) == [`["rita"]`, "[]"]
    declared = rita.put(town.conflict("rita", "Clinic"), "").status()
    listed = round.conflicts_at(1)
    match rita.get(round.path).text_at("status") {
      "open" => expect declared == 204 and listed == [`["rita"]`, "[]"]
      "closing" => expect declared == 409 and listed == ["[]", "[]"]
      else => expect declared == 204 and listed == ["[]", `["rita"]`]
    }
  })
}

test "an amendment that's under way isn't saved past a late conflict" with scenarios {
  with_server(() => {
    town = small_town()
    Town { round, rita, .. } = town
    expect round.close().status() == 200
    keyed = Round { ..round, chair: round.chair.with_header("idempotency-key", "k") }
    body = town.amendment([("Clinic", 0)])
    replies = simulate(only: [], () => tasks.map_index(2, i => {
      if i == 0 { return keyed.amend(body) }
      expect rita.put(town.conflict("rita", "Pantry"), "").status() == 204
      round.amendments()
    }))

    status = replies[0].status()
    expect status is 200 | 503
    if status == 503 {
      expect grants_in(round.awards()) == [0, 1_000_000, 0] and keyed.amend(body).status() == 200
    }

    // The pantry gets the money only if the amendment was saved first.
    grants = grants_in(round.awards())
    may_be_first = replies[1].int_at("amendments.size") == 1
    expect grants == [0, 0, 1_000_000] or (may_be_first and grants == [1_000_000, 0, 0])
  })
}

type OneOfTwo = Int where 0 <= it < 2
type OneOfThree = Int where 0 <= it < 3

// Something that happens to a reviewer or an applicant, which are given by their positions.
type Event =
  | declare(reviewer: OneOfTwo, applicant: OneOfThree)
  | lift(reviewer: OneOfTwo, applicant: OneOfThree)
  | set_role(reviewer: OneOfTwo, role: Role)
  | decline(OneOfThree)

// Each reviewer directs one donor's whole pledge. `holders` says which applicant has each of those.
data Tally {
  conflicts: Set<(Int, Int)> = Set(),
  roles: List<Role> = [:reviewer, :reviewer],
  declined: Set<Int> = Set(),
  holders: List<Int?> = [none, none],
}

const preferences: List<List<Int>> = [[0, 1, 2], [1, 0, 2]]
const pledged: List<Int> = [100, 200]

// Returns the grants, once each pledge that's free has gone to the best applicant that it may.
fn Tally.hand_out(edit self) -> List<Int> {
  for reviewer, liked in preferences {
    if @roles[reviewer] is not :reviewer { continue }
    if @holders[reviewer] is some(holder) and not @declined.has(holder) { continue }
    @holders[reviewer] =
      liked.first_where(it => { not @declined.has(it) and not @conflicts.has((reviewer, it)) })
  }

  [0, 1, 2].map(applicant => [0, 1].sum(i => if @holders[i] == applicant { pledged[i] } else { 0 }))
}

fn Round.play(self, event: Event, applicants: [Text], is_closed: Bool, edit tally: Tally) {
  match event {
    :declare(reviewer, applicant) => {
      expect @chair.put("{applicants[applicant]}/conflicts/r{reviewer}", "").status() == 204
      tally.conflicts.add((reviewer, applicant))
    }
    :lift(reviewer, applicant) => {
      status = @chair.delete("{applicants[applicant]}/conflicts/r{reviewer}").status()
      stands = tally.conflicts.has((reviewer, applicant))
      expect status == if not stands { 404 } else if is_closed { 409 } else { 204 }
      if status == 204 { _ = tally.conflicts.swap_remove((reviewer, applicant)) }
    }
    :set_role(reviewer, role) => if not is_closed {
      expect @set_roles("r{reviewer}", [role.name]) == 204
      tally.roles[reviewer] = role
    }
    :decline(applicant) => if is_closed {
      tally.declined.add(applicant)
      expect grants_in(@amend(amendment([(applicants[applicant], 0)]))) == tally.hand_out()
    }
  }
}

test "a conflict can always be declared, and all money that moves afterwards respects it" (
  while_open: List<Event>,
  once_closed: List<Event>,
) with scenarios {
  with_server(() => {
    round = found_round()
    applicants = ["Pantry", "Clinic", "Choir"].map(name => round.enter(name))
    for i, liked in preferences {
      (reviewer, donor) = (round.add("r{i}", "reviewer"), round.add("d{i}", "donor"))
      expect round.pledge(donor, pledged[i], json.object().put("r{i}", 1).finish()).status() == 204
      for rank, applicant in liked {
        expect draw(reviewer, applicants[applicant], 9 - rank, 9 - rank, 1_000).status() == 204
      }
    }

    var tally = Tally {}
    for event in while_open { round.play(event, applicants, is_closed: false, edit tally) }
    expect grants_in(round.close()) == tally.hand_out()

    // These last two move whatever money the drawn events left in place.
    for event in once_closed + [Event.decline(0), Event.decline(1)] {
      round.play(event, applicants, is_closed: true, edit tally)
    }
  })
}

test "a conflict can be declared during a slip in roles" with scenarios {
  with_server(() => {
    town = small_town()
    Town { round, rita, .. } = town
    conflict = town.conflict("rita", "Clinic")
    expect round.set_roles("rita", ["donor"]) == 204
    expect rita.put(conflict, "").status() == 204 and round.conflicts_at(1) == [`["rita"]`, "[]"]

    _ = (sign_up("zed"), round.add("raj", "reviewer"))
    expect round.remove("raj") == 204
    for name in ["zed", "raj"] {
      expect round.chair.put(town.conflict(name, "Clinic"), "").status() == 404
    }

    expect round.set_roles("rita", ["reviewer"]) == 204
    expect grants_in(round.close()) == [1_000_000, 0, 0]
    expect rita.put(conflict, "").status() == 204 and round.conflicts_at(1) == [`["rita"]`, "[]"]
  })
}

// Rita has drawn the food pantry flat at 9, and the pantry from `first` down to 0 at `reach`.
fn town_with_double_entry(first: Int, reach: Int) -> Town {
  worthless = Bid { minimum: 0, value: 0, reach: 1_000_000 }
  town = town_of(1_000_000, [("Pantry", worthless), ("Food Pantry", Bid { ..worthless, value: 9 })])
  expect draw(town.rita, town.applicants["Pantry"], first, 0, reach).status() == 204
  town
}

fn Town.merge(self, duplicate: Str, into: Str) -> Int {
  merge(@round.chair, @applicants[duplicate], into: @applicants[into]).status()
}

test "a merge keeps the curve that has value, whichever entry it was drawn for" with scenarios {
  with_server(() => {
    town = town_with_double_entry(first: 0, reach: 1_000_000)
    (duplicate, kept) = each(("Food Pantry", "Pantry"), ("Pantry", "Food Pantry"))
    expect town.round.set_roles("rita", [each("reviewer", "donor")]) == 204
    expect town.merge(duplicate, into: kept) == 200
    expect town.round.set_roles("rita", ["reviewer"]) == 204
    expect town.round.curves_of(town.rita) == [flat(9, 1_000_000)]
    expect grants_in(town.round.close()) == [1_000_000]
  })
}

test "a merge keeps the kept entry's curve if neither has value" with scenarios {
  with_server(() => {
    town = town_with_double_entry(first: 0, reach: 500_000)
    expect draw(town.rita, town.applicants["Food Pantry"], 0, 0, 900_000).status() == 204
    expect town.merge("Food Pantry", into: "Pantry") == 200
    expect town.round.curves_of(town.rita) == [flat(0, 500_000)]
  })
}

test "a merge keeps the kept entry's curve if it has any value at all" with scenarios {
  with_server(() => {
    town = town_with_double_entry(first: 1, reach: 500_000)
    expect town.merge("Food Pantry", into: "Pantry") == 200
    expect town.round.curves_of(town.rita) == [`[{"cents":0,"value":1},{"cents":500000,"value":0}]`]
    expect grants_in(town.round.close()) == [500_000]
  })
}
