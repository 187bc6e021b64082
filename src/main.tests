// These tests run the real server on a simulated network, disk and clock.
import json { Json }
import tasks
import server/scenarios { Reply, TestClient, anonymous, as_user, kill, power_loss, start }
import server/verbs { Verbs }
import ./state { Role }

fn with_server(scenario: fn()) { scenarios.run(main, scenario) }

fn sign_up(name: Str) -> TestClient {
  as_user(name).with_login(anonymous().post("/join", "name={name}&password={name}+password", :form))
}

// A round, as its first committee member sees it.
data Round { path: Text, chair: TestClient }

fn found_round(chair: Str = "chair") -> Round {
  client = sign_up(chair)
  id = client.post("/rounds", `{"title":"Spring"}`).text_at("id")
  Round { path: "/rounds/{id}", chair: client }
}

fn Round.set_roles(self, name: Str, roles: [Str]) -> Int {
  body = json.object().put("roles", roles.map(role => "{role}")).finish()
  @chair.put("{@path}/people/{name}", body).status()
}

fn Round.remove(self, name: Str) -> Int { @chair.delete("{@path}/people/{name}").status() }

// Signs someone up, and seats them.
fn Round.add(self, name: Str, role: Str) -> TestClient {
  client = sign_up(name)
  expect @set_roles(name, [role]) == 204
  client
}

fn try_founding(founder: TestClient) -> Reply { founder.post("/rounds", `{"title":"Fall"}`) }

fn is_turned_away(reply: Reply) -> Bool {
  reply.status() == 403 and reply.text_at("error") == "not_a_founder"
}

fn join_as(name: Str, route: Str = "/join") -> Reply {
  anonymous()
    .post(route, json.object().put("name", name).put("password", "a long password").finish())
}

// The server, with one more route that accepts an address as a name, as earlier releases did.
fn serve_with_old_join() {
  with settings.Given = settings.give(founders.from_settings()),
      saved_state.Store = database.open() {
    http.serve("127.0.0.1", 8090, http.Config {}, sign_in, http.coded_errors, router => {
      add_routes(edit router)
      router.with(members.slow, group => group.write("POST /old-join", old_join))
    }, store: database.upkeep())
  }
}

fn old_main() -> u8 {
  serve_with_old_join() catch _ { return 1 }
  0
}

fn old_join(_: http.Anyone<http.NoLimit>, request: http.Request) -> http.Response {
  members.sign_up_by_name(request, database)
}

test "a founder who once joined under an email address can leave, or be removed" with scenarios {
  scenarios.run(old_main, () => {
    ed = as_user("ed").with_login(join_as("ed@example.org", route: "/old-join"))
    id = ed.post("/rounds", `{"title":"Spring"}`).text_at("id")
    round = Round { path: "/rounds/{id}", chair: ed }
    (vice, rita) = (round.add("vice", "committee"), round.add("rita", "reviewer"))
    seat = "{round.path}/people/ed@example.org"
    expect rita.delete(seat).status() == 403

    remover = if each(false, true) { ed } else { vice }
    expect remover.delete(seat).status() == 204
    expect ed.get(round.path).status() == 404
  })
}

test "an older account under an email address can be listed as a founder" with scenarios {
  scenarios.run(old_main, settings: ["FOUNDERS=Ed@example.org"], () => {
    ed = as_user("ed").with_login(join_as("ed@example.org", route: "/old-join"))
    expect try_founding(ed).status() == 201 and is_turned_away(try_founding(sign_up("zed")))
  })
}

// Enters an applicant, and returns its path.
fn Round.enter(self, name: Str, minimum: Int = 0) -> Text {
  body = json.object().put("name", name).put("minimum_cents", minimum).finish()
  id = @chair.post("{@path}/applicants", body).text_at("id")
  "{@path}/applicants/{id}"
}

test "a reviewer can declare their own conflict, but can't get rid of it" with scenarios {
  with_server(() => {
    round = found_round()
    (rita, raj) = (round.add("rita", "reviewer"), round.add("raj", "reviewer"))
    pantry = round.enter("Pantry")
    conflict = "{pantry}/conflicts/rita"
    expect raj.put(conflict, "").status() == 403
    _ = sign_up("zed")
    expect round.chair.put("{pantry}/conflicts/zed", "").status() == 404
    expect rita.put(conflict, "").status() == 204 and rita.delete(conflict).status() == 403

    // Neither giving up the role nor joining the committee helps.
    expect round.set_roles("rita", ["committee"]) == 204
    expect round.set_roles("rita", ["committee", "reviewer"]) == 204
    expect rita.delete(conflict).text_at("error") == "own_conflict"
    expect raj.get("{round.path}/applicants").json_at("applicants.0.conflicts") == `["rita"]`

    expect round.chair.delete(conflict).status() == 204
    expect raj.get("{round.path}/applicants").json_at("applicants.0.conflicts") == "[]"
  })
}

// Draws a straight line, from `first` at nothing to `last` at `cents`.
fn draw(reviewer: TestClient, applicant: Str, first: Int, last: Int, cents: Int) -> Reply {
  reviewer.put(
    "{applicant}/curve",
    "\{\"points\":[\{\"cents\":0,\"value\":{first}},\{\"cents\":{cents},\"value\":{last}}]}",
  )
}

fn Round.pledge(self, donor: TestClient, cents: Int, weights: Str) -> Reply {
  donor.put("{@path}/pledge", "\{\"cents\":{cents},\"weights\":{weights}}")
}

fn Round.close(self) -> Reply { @chair.post("{@path}/close", "") }

// A round that's ready to close. Dan trusts Rita three times as much as Raj, and Dee trusts only
// Raj.
data Spring {
  round: Round,
  rita: TestClient,
  raj: TestClient,
  dan: TestClient,
  dee: TestClient,
  pantry: Text,
  clinic: Text,
}

fn spring(prefix: Str = "") -> Spring {
  round = found_round("{prefix}chair")
  (rita, raj) = (round.add("{prefix}rita", "reviewer"), round.add("{prefix}raj", "reviewer"))
  (dan, dee) = (round.add("{prefix}dan", "donor"), round.add("{prefix}dee", "donor"))
  (pantry, clinic) = (round.enter("{prefix}Pantry"), round.enter("{prefix}Clinic", 1_000))
  theater = round.enter("{prefix}Theater", 50_000)
  replies = [
    draw(rita, pantry, 9, 0, 90_000),
    draw(raj, theater, 9, 9, 90_000),
    draw(raj, clinic, 5, 0, 2_500),
    round.pledge(dan, 4_000, json.object().put(rita.name, 3).put(raj.name, 1).finish()),
    round.pledge(dee, 2_001, json.object().put(raj.name, 1).finish()),
  ]
  expect replies.all(reply => reply.status() == 204)
  Spring { round, rita, raj, dan, dee, pantry, clinic }
}

fn grants_in(results: Reply) -> List<Int> {
  List.filled_by(results.int_at("grants.size"), i => results.int_at("grants.{i}.cents"))
}

// Rita draws this applicant's curve flat, at `value` up to `reach`.
data Bid { minimum: Int, value: Int, reach: Int }

test "a conflict that's declared after the curve was drawn still counts" with scenarios {
  with_server(() => {
    Spring { round, clinic, .. } = spring()
    expect round.chair.put("{clinic}/conflicts/raj", "").status() == 204
    expect grants_in(round.close()) == [4_000, 0, 0]
  })
}

// A round in which Rita has drawn every curve flat. `applicants` has their paths.
data Town { round: Round, rita: TestClient, dan: TestClient, applicants: Map<Text, Text> }

// Dan pledges `funds`, and trusts only Rita.
fn town_of(funds: Int, bids: [(Str, Bid)]) -> Town {
  round = found_round()
  (rita, dan) = (round.add("rita", "reviewer"), round.add("dan", "donor"))
  var applicants = Map<Text, Text>()
  for (name, Bid { minimum, value, reach }) in bids {
    applicants[name] = round.enter(name, minimum)
    expect draw(rita, applicants[name], value, value, reach).status() == 204
  }

  expect round.pledge(dan, funds, `{"rita":1}`).status() == 204
  Town { round, rita, dan, applicants }
}

data SentLimit is Json { applicant: Text, cents: Int }

fn id_in(path: Str) -> Text { path.cut_last('/').1 else panic("a path has a slash") }

// Each limit has an applicant's path.
fn amendment(limits: [(Str, Int)], reason: Str = "Declined") -> Text {
  sent = limits.map(((path, cents)) => SentLimit { applicant: id_in(path), cents })
  json.object().put("reason", reason).put("limits", sent).finish()
}

fn Round.amend(self, body: Str) -> Reply { @chair.post("{@path}/amendments", body) }

fn Round.awards(self) -> Reply { @chair.get("{@path}/awards") }

fn Round.amendments(self) -> Reply { @chair.get("{@path}/amendments") }

// Each limit has an applicant's name.
fn Town.amendment(self, limits: [(Str, Int)]) -> Text {
  amendment(limits.map(((name, cents)) => (@applicants[name][..], cents)))
}

fn Town.limit(self, name: Str, cents: Int) -> Reply { @round.amend(@amendment([(name, cents)])) }

fn is_refused(reply: Reply, code: Str) -> Bool {
  reply.status() == 409 and reply.text_at("error") == code
}

fn Round.applicants(self) -> Reply { @chair.get("{@path}/applicants") }

// Rita values the clinic most, then the pantry, and then the choir. Each could use all Dan's money.
fn small_town() -> Town {
  town_of(1_000_000, [
    ("Pantry", Bid { minimum: 0, value: 5, reach: 1_000_000 }),
    ("Clinic", Bid { minimum: 0, value: 9, reach: 1_000_000 }),
    ("Choir", Bid { minimum: 0, value: 1, reach: 1_000_000 }),
  ])
}

// The path of someone's conflict with an applicant.
fn Town.conflict(self, name: Str, applicant: Str) -> Text {
  "{@applicants[applicant]}/conflicts/{name}"
}

// The JSON of the `conflicts` and the `late_conflicts` of the applicant in this place.
fn Round.conflicts_at(self, place: Int) -> List<Text> {
  listed = @applicants()
  ["conflicts", "late_conflicts"].map(kind => listed.json_at("applicants.{place}.{kind}"))
}

test "a conflict that's found after closing counts in later amendments" with scenarios {
  with_server(() => {
    town = small_town()
    Town { round, rita, dan, .. } = town
    (closed, conflict) = (round.close(), town.conflict("rita", "Pantry"))
    awards = round.awards()
    for _ in 0..2 {
      expect rita.put(conflict, "").status() == 204
      expect round.conflicts_at(0) == ["[]", `["rita"]`] and round.awards().body == awards.body
    }

    expect dan.put(conflict, "").status() == 403 and rita.delete(conflict).status() == 403
    expect round.chair.delete(conflict).status() == 409
    curves = rita.get("{round.path}/curves")
    expect [0, 1].map(i => curves.json_at("curves.{i}.has_conflict")) == ["true", "false"]
    expect is_refused(
      draw(rita, town.applicants["Pantry"], 5, 5, 1_000_000),
      "conflict_of_interest",
    )

    power_loss()
    start([])
    expect grants_in(town.limit("Clinic", 0)) == [0, 0, 1_000_000]
    expect grants_in(closed) == [0, 1_000_000, 0]
    expect round.chair.get("{round.path}/results").body == closed.body
  })
}

// Dan trusts Raj as much as Rita. Raj values the clinic most too, and the pantry only up to $2,000.
fn closed_town_with_raj() -> Town {
  town = small_town()
  raj = town.round.add("raj", "reviewer")
  replies = [
    draw(raj, town.applicants["Clinic"], 9, 9, 1_000_000),
    draw(raj, town.applicants["Pantry"], 5, 5, 200_000),
    town.round.pledge(town.dan, 1_000_000, `{"rita":1,"raj":1}`),
  ]
  expect replies.all(reply => reply.status() == 204)
  expect grants_in(town.round.close()) == [0, 1_000_000, 0]
  town
}

test "a late conflict doesn't keep other reviewers from funding its applicant" with scenarios {
  with_server(() => {
    town = closed_town_with_raj()
    expect town.round.chair.put(town.conflict("rita", "Pantry"), "").status() == 204
    expect grants_in(town.limit("Clinic", 0)) == [200_000, 0, 800_000]
  })
}

test "a late conflict takes back no grant, and the test of removing a reviewer ignores it"
    with scenarios {
  with_server(() => {
    town = closed_town_with_raj()
    round = town.round
    expect round.chair.put(town.conflict("rita", "Clinic"), "").status() == 204
    expect grants_in(round.close()) == [0, 1_000_000, 0]
    trial = round.chair.get("{round.path}/results/without/raj")
    expect [0, 1, 2].map(i => trial.int_at("grants.{i}.without_cents")) == [0, 1_000_000, 0]
    expect grants_in(town.limit("Choir", 0)) == [0, 1_000_000, 0]
  })
}

test "late conflicts are listed in order of names, whatever their case" with scenarios {
  with_server(() => {
    town = small_town()
    for name in ["Sam", "ann"] { _ = town.round.add(name, "reviewer") }
    expect town.round.close().status() == 200
    for name in ["rita", "sam", "ANN"] {
      expect town.round.chair.put(town.conflict(name, "Choir"), "").status() == 204
    }

    expect town.round.conflicts_at(2) == ["[]", `["ann","rita","Sam"]`]
  })
}

test "while a round is closing, a conflict can be repeated but not declared" with scenarios {
  with_server(() => {
    town = small_town()
    Town { round, rita, .. } = town
    expect rita.put(town.conflict("rita", "Choir"), "").status() == 204
    _ = simulate(() => round.close())

    expect rita.put(town.conflict("rita", "Choir"), "").status() == 204
    expect round.conflicts_at(2) == [`["rita"]`, "[]"]
    declared = rita.put(town.conflict("rita", "Clinic"), "").status()
    listed = round.conflicts_at(1)
    match rita.get(round.path).text_at("status") {
      "open" => expect declared == 204 and listed == [`["rita"]`, "[]"]
      "closing" => expect declared == 409 and listed == ["[]", "[]"]
      else => expect declared == 204 and listed == ["[]", `["rita"]`]
    }
  })
}

test "an amendment that's under way isn't saved past a late conflict" with scenarios {
  with_server(() => {
    town = small_town()
    Town { round, rita, .. } = town
    expect round.close().status() == 200
    keyed = Round { ..round, chair: round.chair.with_header("idempotency-key", "k") }
    body = town.amendment([("Clinic", 0)])
    replies = simulate(only: [], () => tasks.map_index(2, i => {
      if i == 0 { return keyed.amend(body) }
      expect rita.put(town.conflict("rita", "Pantry"), "").status() == 204
      round.amendments()
    }))

    status = replies[0].status()
    expect status is 200 | 503
    if status == 503 {
      expect grants_in(round.awards()) == [0, 1_000_000, 0] and keyed.amend(body).status() == 200
    }

    // The pantry gets the money only if the amendment was saved first.
    grants = grants_in(round.awards())
    may_be_first = replies[1].int_at("amendments.size") == 1
    expect grants == [0, 0, 1_000_000] or (may_be_first and grants == [1_000_000, 0, 0])
  })
}

type OneOfTwo = Int where 0 <= it < 2
type OneOfThree = Int where 0 <= it < 3

// Something that happens to a reviewer or an applicant, which are given by their positions.
type Event =
  | declare(reviewer: OneOfTwo, applicant: OneOfThree)
  | lift(reviewer: OneOfTwo, applicant: OneOfThree)
  | set_role(reviewer: OneOfTwo, role: Role)
  | decline(OneOfThree)

// Each reviewer directs one donor's whole pledge. `holders` says which applicant has each of those.
data Tally {
  conflicts: Set<(Int, Int)> = Set(),
  roles: List<Role> = [:reviewer, :reviewer],
  declined: Set<Int> = Set(),
  holders: List<Int?> = [none, none],
}

const preferences: List<List<Int>> = [[0, 1, 2], [1, 0, 2]]
const pledged: List<Int> = [100, 200]

// Returns the grants, once each pledge that's free has gone to the best applicant that it may.
fn Tally.hand_out(edit self) -> List<Int> {
  for reviewer, liked in preferences {
    if @roles[reviewer] is not :reviewer { continue }
    if @holders[reviewer] is some(holder) and not @declined.has(holder) { continue }
    @holders[reviewer] =
      liked.first_where(it => { not @declined.has(it) and not @conflicts.has((reviewer, it)) })
  }

  [0, 1, 2].map(applicant => [0, 1].sum(i => if @holders[i] == applicant { pledged[i] } else { 0 }))
}

fn Round.play(self, event: Event, applicants: [Text], is_closed: Bool, edit tally: Tally) {
  match event {
    :declare(reviewer, applicant) => {
      expect @chair.put("{applicants[applicant]}/conflicts/r{reviewer}", "").status() == 204
      tally.conflicts.add((reviewer, applicant))
    }
    :lift(reviewer, applicant) => {
      status = @chair.delete("{applicants[applicant]}/conflicts/r{reviewer}").status()
      stands = tally.conflicts.has((reviewer, applicant))
      expect status == if not stands { 404 } else if is_closed { 409 } else { 204 }
      if status == 204 { _ = tally.conflicts.swap_remove((reviewer, applicant)) }
    }
    :set_role(reviewer, role) => if not is_closed {
      expect @set_roles("r{reviewer}", [role.name]) == 204
      tally.roles[reviewer] = role
    }
    :decline(applicant) => if is_closed {
      tally.declined.add(applicant)
      expect grants_in(@amend(amendment([(applicants[applicant], 0)]))) == tally.hand_out()
    }
  }
}

test "a conflict can always be declared, and all money that moves afterwards respects it" (
  while_open: List<Event>,
  once_closed: List<Event>,
) with scenarios {
  with_server(() => {
    round = found_round()
    applicants = ["Pantry", "Clinic", "Choir"].map(name => round.enter(name))
    for i, liked in preferences {
      (reviewer, donor) = (round.add("r{i}", "reviewer"), round.add("d{i}", "donor"))
      expect round.pledge(donor, pledged[i], json.object().put("r{i}", 1).finish()).status() == 204
      for rank, applicant in liked {
        expect draw(reviewer, applicants[applicant], 9 - rank, 9 - rank, 1_000).status() == 204
      }
    }

    var tally = Tally {}
    for event in while_open { round.play(event, applicants, is_closed: false, edit tally) }
    expect grants_in(round.close()) == tally.hand_out()

    // These last two move whatever money the drawn events left in place.
    for event in once_closed + [Event.decline(0), Event.decline(1)] {
      round.play(event, applicants, is_closed: true, edit tally)
    }
  })
}

test "a conflict can be declared during a slip in roles" with scenarios {
  with_server(() => {
    town = small_town()
    Town { round, rita, .. } = town
    conflict = town.conflict("rita", "Clinic")
    expect round.set_roles("rita", ["donor"]) == 204
    expect rita.put(conflict, "").status() == 204 and round.conflicts_at(1) == [`["rita"]`, "[]"]

    _ = (sign_up("zed"), round.add("raj", "reviewer"))
    expect round.remove("raj") == 204
    for name in ["zed", "raj"] {
      expect round.chair.put(town.conflict(name, "Clinic"), "").status() == 404
    }

    expect round.set_roles("rita", ["reviewer"]) == 204
    expect grants_in(round.close()) == [1_000_000, 0, 0]
    expect rita.put(conflict, "").status() == 204 and round.conflicts_at(1) == [`["rita"]`, "[]"]
  })
}
