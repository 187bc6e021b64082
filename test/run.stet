// Takes the largest and slowest round that the limits allow through the built server, with real
// sockets and files. It runs in an empty folder, with the program's path in PROGRAM, a free port in
// PORT, and its address in URL.
import exec
import json { Json }
import settings
import tasks
import unix
import web

pub const people = 50
pub const applicants = 200
pub const billion_dollars = 100_000_000_000
const funds = billion_dollars - 1
const small_pledge = 1_000_000

data Login is Json { name: Text, password: Text }
data Joined is Json { token: Text }
pub data Added is Json { id: Text }
pub data Application is Json { name: Text, minimum_cents: Int }
pub data Point { cents: Int, value: Int }
pub data Curve is Json { points: List<Point> }
pub data Offer is Json { cents: Int, weights: Map<Text, Int> }
pub data Grant { applicant: Text, cents: Int, is_dropped: Bool }
pub data Results is Json { grants: List<Grant> }
data Effect { change_cents: Int }
data Trial is Json { grants: List<Effect> }
pub data Limit { applicant: Text, cents: Int }
data NewAmendment is Json { reason: Text, limits: List<Limit> }
data Listed { late_conflicts: List<Text> }
data Applicants is Json { applicants: List<Listed> }

// Starts the server, and waits until it says that it's ready.
pub fn start(founders: Setting) -> exec.Child {
  program = settings.program("PROGRAM") else panic("PROGRAM isn't set")
  options = exec.Start {
    output: :pipe,
    error: :discard,
    settings: [exec.EnvVar { name: "FOUNDERS", value: founders }],
    overrides: exec.any_environment(),
  }

  :started(server) = exec.start(program, options) else panic("the server didn't start")
  if Exec.stream(server, :output)?.next() is none { panic("the server didn't start") }
  server
}

pub fn join(name: Str) -> web.Client {
  url = settings.url("URL") else panic("URL isn't set")
  var client = web.Client { site: web.site(url), timeout: 120s }
  login = Login { name, password: "a long password" }
  token = client.post_json<Joined>("/join", json.encode(login)).token
  client.auth = web.bearer_from_secret(copy token, url)
  client
}

pub fn put(client: web.Client, path: Url, body: Str) {
  _ = client.request(path, web.Request { method: "PUT", body: :bytes("application/json", body) })
}

pub fn seat_all(chair: web.Client, round: Str, body: Str) {
  for p in 0..people { put(chair, "/rounds/{round}/people/p{p}", body) }
}

// The first half of the applicants have no minimum. Each gets one step, which takes it to the last
// and lowest part of its curve. Each of the other half's curves lies wholly above the one before,
// so each in turn takes all the rest of the money, falls short and releases it.
fn has_minimum(applicant: Int) -> Bool { applicant >= applicants / 2 }

pub fn curve_for(applicant: Int) -> Curve {
  Curve {
    points: List.filled_by(32, i => Point {
      cents: if i == 31 { billion_dollars } else { i },
      value: if has_minimum(applicant) {
        100 * applicant - i
      } else if i == 0 {
        1_000_000
      } else {
        32 - i
      },
    }),
  }
}

// One donor takes nearly all of the round's 10,000 steps, and each of the others 100 smaller ones.
pub fn pledge_of(donor: Int) -> Int {
  if donor == 0 { funds - (people - 1) * small_pledge } else { small_pledge }
}

// Returns the round's id. Everyone but the chair is both a reviewer and a donor.
fn fill_round(chair: web.Client, members: [web.Client]) -> Text {
  round = chair.post_json<Added>("/rounds", `{"title":"Largest"}`).id
  ids = List.filled_by(applicants, i => {
    minimum_cents = if has_minimum(i) { billion_dollars } else { 0 }
    application = Application { name: "é".repeat(200), minimum_cents }
    chair.post_json<Added>("/rounds/{round}/applicants", json.encode(application)).id
  })

  seat_all(chair, round, `{"roles":["reviewer","donor"]}`)
  weights = Map.of_pairs(List.filled_by(people, i => ("p{i}", 1_000_000 - i)))
  _ = tasks.map_index(people, p => {
    member = members[p]
    put(member, "/rounds/{round}/pledge", json.encode(Offer { cents: pledge_of(p), weights }))
    for i, id in ids {
      put(member, "/rounds/{round}/applicants/{id}/curve", json.encode(curve_for(i)))
    }

    _ = member.get("/rounds/{round}/curves")
  })

  round
}

pub fn amend(chair: web.Client, round: Str, take limits: List<Limit>) -> Results {
  body = json.encode(NewAmendment { reason: "é".repeat(200), limits })
  chair.post_json<Results>("/rounds/{round}/amendments", body)
}

// Only the first grant is cut, so the others are all still in the running. The applicants that have
// minimums each take that money and release it, in about as many steps as at closing.
fn amend_slowly(chair: web.Client, round: Str, results: Results) -> Results {
  limits = List.filled_by(applicants, i => Limit {
    applicant: results.grants[i].applicant,
    cents: if i == 0 { 1 } else { billion_dollars },
  })

  began = Clock.monotonic()
  awards = amend(chair, round, limits)
  Console.print("amending took {Clock.monotonic() - began}")
  if awards.grants[0].cents != 1 { panic("the grant wasn't cut") }
  if awards.grants.sum(grant => grant.cents) != funds { panic("the money wasn't handed on") }
  for i, grant in awards.grants {
    if grant.is_dropped != has_minimum(i) { panic("the wrong awards are marked as dropped") }
  }

  awards
}

// Every reviewer finds a conflict with every applicant, so a declined grant has nowhere to go.
fn declare_late(chair: web.Client, members: [web.Client], round: Str, before: Results) -> Results {
  _ = tasks.map_index(people, p => {
    for grant in before.grants {
      put(members[p], "/rounds/{round}/applicants/{grant.applicant}/conflicts/p{p}", "")
    }
  })

  listed = chair.get_json<Applicants>("/rounds/{round}/applicants").applicants
  if listed.any(it => it.late_conflicts.size != people) { panic("a late conflict is lost") }

  declined = before.grants[1]
  awards = amend(chair, round, [Limit { applicant: declined.applicant, cents: 0 }])
  if awards.grants.sum(grant => grant.cents) != funds - declined.cents {
    panic("money went past a late conflict")
  }

  awards
}

fn main() {
  var server = start(founders: "Chair")
  chair = join("chair")
  members = List.filled_by(people, i => join("p{i}"))
  round = fill_round(chair, members)
  _ = chair.get("/rounds/{round}/applicants")

  began = Clock.monotonic()
  results = chair.post_json<Results>("/rounds/{round}/close", "\{}")
  Console.print("closing took {Clock.monotonic() - began}")
  if results.grants.sum(grant => grant.cents) != funds { panic("money was left over") }
  for i, grant in results.grants {
    if (grant.cents == 0) != has_minimum(i) { panic("the wrong applicants were funded") }
    if grant.is_dropped != has_minimum(i) { panic("the wrong applicants are marked as dropped") }
  }

  awards = declare_late(chair, members, round, amend_slowly(chair, round, results))

  // The round is really on the disk.
  _ = exec.stop(server, :kill, 0s)
  server = start(founders: "")
  if chair.get_json<Results>("/rounds/{round}/results") != results { panic("the results are lost") }
  if chair.get_json<Results>("/rounds/{round}/awards") != awards { panic("the awards are lost") }
  _ = members[0].get("/rounds/{round}/statement")

  trial = chair.get_json<Trial>("/rounds/{round}/results/without/p0")
  if trial.grants.any(effect => effect.change_cents != 0) { panic("the reviewers all agreed") }

  // FOUNDERS is now set and empty, which a scene can't arrange.
  founding = web.Request { method: "POST", body: :bytes("application/json", `{"title":"Next"}`) }
  if not (chair.send("/rounds", founding) is :response(reply) and reply.status == 403) {
    panic("an empty FOUNDERS let someone found a round")
  }

  // On Windows, :term is a kill.
  stopped = exec.stop(server, :term, 10s)
  if stopped is not :exited(0) and Process.system() is not :windows {
    panic("the server didn't stop cleanly")
  }
}
