// The tests in this folder run the real server on a simulated network, disk and clock. This file
// has the one way to set up a round, and the requests that several subjects send.
import json { Json }
import server/scenarios { Reply, TestClient, anonymous, as_user }
import ../main

pub fn with_server(scene: fn()) { scenarios.run(main.main, scene) }

pub fn sign_up(name: Str) -> TestClient {
  as_user(name).with_login(anonymous().post("/join", "name={name}&password={name}+password", :form))
}

// Signs up or logs in under any name, and leaves the reply to the test.
pub fn join_as(name: Str, route: Str = "/join") -> Reply {
  anonymous()
    .post(route, json.object().put("name", name).put("password", "a long password").finish())
}

pub fn is_refused(reply: Reply, status: Int, code: Str) -> Bool {
  reply.status() == status and reply.text_at("error") == code
}

// A round, which knows its people and its applicants' ids by name. Its requests come from `sender`,
// who is its chair unless `by` picks someone else.
pub data Round {
  path: Text,
  sender: TestClient,
  people: Map<Text, TestClient> = Map(),
  ids: Map<Text, Text> = Map(),
}

// An applicant, with reviewers' names and the points that they draw for it.
pub data Entry { name: Text, minimum: Int = 0, curves: List<(Text, Text)> = [] }

// Founds an open round. Whoever draws a curve is seated as a reviewer, and whoever pledges as a
// donor, so `reviewers` and `donors` need only list those who haven't started. `strangers` have an
// account, but no role. A pledge has its donor's name, its cents and its weights.
pub fn set_up(
  chair: Str = "chair",
  committee: [Str] = [],
  reviewers: [Str] = [],
  donors: [Str] = [],
  strangers: [Str] = [],
  applicants: [Entry] = [],
  pledges: [(Str, Int, Str)] = [],
) -> Round {
  var round = found(sign_up(chair))
  for name in committee { round.add(name, "committee") }
  for name in reviewers { round.add(name, "reviewer") }
  for name in donors { round.add(name, "donor") }
  for name in strangers { round.people[name] = sign_up(name) }
  for Entry { name, minimum, curves } in applicants {
    round.enter(name, minimum)
    for (reviewer, points) in curves {
      if not round.people.has(reviewer) { round.add(reviewer, "reviewer") }
      expect round.by(reviewer).draw(name, points).status() == 204
    }
  }

  for (donor, cents, weights) in pledges {
    if not round.people.has(donor) { round.add(donor, "donor") }
    expect round.by(donor).pledge(cents, weights).status() == 204
  }

  round
}

pub fn try_founding(founder: TestClient, title: Str = "Spring") -> Reply {
  founder.post("/rounds", json.object().put("title", title).finish())
}

// The first step of `set_up`, for a chair who already has an account.
pub fn found(chair: TestClient, title: Str = "Spring") -> Round {
  founded = try_founding(chair, title)
  expect founded.status() == 201
  Round {
    path: "/rounds/{founded.text_at("id")}",
    sender: chair,
    people: Map.of_pairs([(chair.name, chair)]),
  }
}

// Signs someone up, and seats them.
pub fn Round.add(edit self, name: Str, role: Str) {
  @people[name] = sign_up(name)
  expect @set_roles(name, [role]).status() == 204
}

pub fn Round.enter(edit self, name: Str, minimum: Int = 0) {
  body = json.object().put("name", name).put("minimum_cents", minimum).finish()
  @ids[name] = @post("/applicants", body).text_at("id")
}

// Who sends a request.

pub fn Round.by(self, name: Str) -> Round { Round { ..self, sender: @people[name] } }

pub fn Round.with_key(self, key: Str) -> Round {
  Round { ..self, sender: @sender.with_header("idempotency-key", key) }
}

// Requests. A route starts after the round's own path.

pub fn Round.get(self, route: Str = "") -> Reply { @sender.get("{@path}{route}") }

pub fn Round.post(self, route: Str, body: Str) -> Reply { @sender.post("{@path}{route}", body) }

pub fn Round.put(self, route: Str, body: Str) -> Reply { @sender.put("{@path}{route}", body) }

pub fn Round.delete(self, route: Str) -> Reply { @sender.delete("{@path}{route}") }

pub fn Round.route_of(self, applicant: Str) -> Text { "/applicants/{@ids[applicant]}" }

pub fn Round.set_roles(self, name: Str, roles: [Str]) -> Reply {
  @put("/people/{name}", json.object().put("roles", roles.map(role => "{role}")).finish())
}

pub fn Round.remove(self, name: Str) -> Reply { @delete("/people/{name}") }

pub fn Round.withdraw(self, applicant: Str) -> Reply { @delete(@route_of(applicant)) }

pub fn Round.declare(self, name: Str, applicant: Str) -> Reply {
  @put("{@route_of(applicant)}/conflicts/{name}", "")
}

pub fn Round.lift(self, name: Str, applicant: Str) -> Reply {
  @delete("{@route_of(applicant)}/conflicts/{name}")
}

pub fn Round.draw(self, applicant: Str, points: Str) -> Reply {
  @put("{@route_of(applicant)}/curve", "\{\"points\":{points}}")
}

pub fn Round.erase_curve(self, applicant: Str) -> Reply { @delete("{@route_of(applicant)}/curve") }

pub fn Round.pledge(self, cents: Int, weights: Str) -> Reply {
  @put("/pledge", "\{\"cents\":{cents},\"weights\":{weights}}")
}

pub fn Round.close(self) -> Reply { @post("/close", "") }

pub fn Round.merge(self, duplicate: Str, into: Str) -> Reply {
  @post("{@route_of(into)}/merge", json.object().put("duplicate", @ids[duplicate]).finish())
}

data SentLimit is Json { applicant: Text, cents: Int }

// The body of an amendment. Each limit has an applicant's name.
pub fn Round.amendment(self, limits: [(Str, Int)], reason: Str = "Declined") -> Text {
  sent = limits.map(((name, cents)) => SentLimit { applicant: @ids[name], cents })
  json.object().put("reason", reason).put("limits", sent).finish()
}

pub fn Round.amend(self, limits: [(Str, Int)], reason: Str = "Declined") -> Reply {
  @post("/amendments", @amendment(limits, reason))
}

// The JSON of a curve's points: a straight line, from `first` at nothing to `last` at `cents`.
pub fn line(first: Int, last: Int, cents: Int) -> Text {
  "[\{\"cents\":0,\"value\":{first}},\{\"cents\":{cents},\"value\":{last}}]"
}

pub fn flat(value: Int, cents: Int) -> Text { line(value, value, cents) }

// Reading replies.

// The JSON of one field of each item in a list.
pub fn column(reply: Reply, list: Str, field: Str) -> List<Text> {
  List.filled_by(reply.int_at("{list}.size"), i => reply.json_at("{list}.{i}.{field}"))
}

pub fn grants_in(reply: Reply, field: Str = "cents") -> List<Int> {
  column(reply, "grants", field).map(cents => json.decode<Int>(cents))
}

pub fn dropped_in(reply: Reply) -> List<Bool> {
  column(reply, "grants", "is_dropped").map(mark => json.decode<Bool>(mark))
}

// The JSON of the sender's points for each applicant, in the order entered.
pub fn Round.curves(self) -> List<Text> { column(@get("/curves"), "curves", "points") }

// The JSON of each donor's lost reviewers, in order of the donors' names.
pub fn Round.lost_reviewers(self) -> List<Text> {
  column(@get("/progress"), "donors", "lost_reviewers")
}
