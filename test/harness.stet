// What the scripts in this folder share. Each drives the built server through real sockets and
// files. It runs in an empty folder, with the program's path in PROGRAM, a free port in PORT, and
// its address in URL.
import exec
import json { Json }
import settings
import web

// The most that the server allows. `people` is for each role.
pub const people = 50
pub const applicants = 200
pub const billion_dollars = 100_000_000_000

data Login is Json { name: Text, password: Text }
data Joined is Json { token: Text }
data NewRound is Json { title: Text }
data Added is Json { id: Text }
data NewSeat is Json { roles: List<Text> }
data Application is Json { name: Text, minimum_cents: Int }
pub data Point { cents: Int, value: Int }
pub data Curve is Json { points: List<Point> }
pub data Offer is Json { cents: Int, weights: Map<Text, Int> }
pub data Grant { applicant: Text, cents: Int, is_dropped: Bool }
pub data Results is Json { grants: List<Grant> }
pub data Limit { applicant: Text, cents: Int }
data NewAmendment is Json { reason: Text, limits: List<Limit> }

// Starts the server, and waits until it says that it's ready.
pub fn start(founders: Setting) -> exec.Child {
  program = settings.program("PROGRAM") else panic("PROGRAM isn't set")
  options = exec.Start {
    output: :pipe,
    error: :discard,
    settings: [exec.EnvVar { name: "FOUNDERS", value: founders }],
    overrides: exec.any_environment(),
  }

  :started(server) = exec.start(program, options) else panic("the server didn't start")
  if Exec.stream(server, :output)?.next() is none { panic("the server didn't start") }
  server
}

pub fn join(name: Str) -> web.Client {
  url = settings.url("URL") else panic("URL isn't set")
  var client = web.Client { site: web.site(url), timeout: 120s }
  login = Login { name, password: "a long password" }
  token = client.post_json<Joined>("/join", json.encode(login)).token
  client.auth = web.bearer_from_secret(copy token, url)
  client
}

// Enough members to fill a role. Member number 0 is named p0, and so on.
pub fn join_members() -> List<web.Client> { List.filled_by(people, p => join("p{p}")) }

fn put(client: web.Client, path: Url, body: Str) {
  _ = client.request(path, web.Request { method: "PUT", body: :bytes("application/json", body) })
}

pub data Round { id: Text, chair: web.Client }

pub fn found(chair: web.Client, title: Str) -> Round {
  Round { id: chair.post_json<Added>("/rounds", json.encode(NewRound { title })).id, chair }
}

pub fn Round.seat(self, member: Int, roles: [Text]) {
  put(@chair, "/rounds/{@id}/people/p{member}", json.encode(NewSeat { roles }))
}

pub fn Round.seat_all(self, roles: [Text]) {
  for member in 0..people { @seat(member, roles) }
}

// Enters as many applicants as a round can have, all under one name, and returns their ids.
pub fn Round.enter_all(self, name: Str, minimum_of: fn(Int) -> Int) -> List<Text> {
  List.filled_by(applicants, i => {
    application = Application { name, minimum_cents: minimum_of(i) }
    @chair.post_json<Added>("/rounds/{@id}/applicants", json.encode(application)).id
  })
}

pub fn Round.draw(self, reviewer: web.Client, applicant: Str, curve: Curve) {
  put(reviewer, "/rounds/{@id}/applicants/{applicant}/curve", json.encode(curve))
}

pub fn Round.declare(self, sender: web.Client, member: Int, applicant: Str) {
  put(sender, "/rounds/{@id}/applicants/{applicant}/conflicts/p{member}", "")
}

pub fn Round.pledge(self, donor: web.Client, offer: Offer) {
  put(donor, "/rounds/{@id}/pledge", json.encode(offer))
}

pub fn Round.close(self) -> Results { @chair.post_json<Results>("/rounds/{@id}/close", "\{}") }

pub fn Round.amend(self, take limits: List<Limit>) -> Results {
  body = json.encode(NewAmendment { reason: "é".repeat(200), limits })
  @chair.post_json<Results>("/rounds/{@id}/amendments", body)
}

// A curve with the most points. They're a cent apart, but for the last, at a billion dollars.
pub fn longest_curve(value_of: fn(Int) -> Int) -> Curve {
  Curve {
    points: List.filled_by(32, i => Point {
      cents: if i == 31 { billion_dollars } else { i },
      value: value_of(i),
    }),
  }
}

// What `pledge_of` adds up to, which is a cent short of the largest minimum.
pub const funds = billion_dollars - 1
const small_pledge = 1_000_000

// One donor takes nearly all of the round's 10,000 steps, and each of the others 100 smaller ones.
pub fn pledge_of(donor: Int) -> Int {
  if donor == 0 { funds - (people - 1) * small_pledge } else { small_pledge }
}
