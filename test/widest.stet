// Takes the most kept weights, the longest list of amendments and the largest merge that the limits
// allow through the built server.
import exec
import json { Json }
import web
import ./run {
  Added, amend, applicants, Application, Curve, curve_for, join, Limit, Offer, people, Point, put,
  Results, seat_all,
}

const amendments = 200
const conflicts = 200

data Change { after_cents: Int }
data Amendment { changes: List<Change> }
data Amendments is Json { amendments: List<Amendment> }
data Merger is Json { duplicate: Text }
data Merged is Json { conflicts: List<Text> }
data Drawn { points: List<Point>? }
data Curves is Json { curves: List<Drawn> }
data DonorProgress { lost_reviewers: List<Text> }
data Progress is Json { donors: List<DonorProgress> }

// Every donor pledges again while none of the reviewers has the role.
fn pledge_during_slip(chair: web.Client, members: [web.Client]) {
  round = chair.post_json<Added>("/rounds", `{"title":"Slipped"}`).id
  offer = Offer { cents: 1, weights: Map.of_pairs(List.filled_by(people, i => ("p{i}", 1 + i))) }
  seat_all(chair, round, `{"roles":["reviewer","donor"]}`)
  for member in members { put(member, "/rounds/{round}/pledge", json.encode(offer)) }

  seat_all(chair, round, `{"roles":["donor"]}`)
  donors = chair.get_json<Progress>("/rounds/{round}/progress").donors
  if donors.count(donor => donor.lost_reviewers.size == people) != people {
    panic("a lost reviewer isn't listed")
  }

  for member in members {
    put(member, "/rounds/{round}/pledge", `{"cents":1,"weights":{}}`)
  }

  seat_all(chair, round, `{"roles":["reviewer","donor"]}`)
  for member in members {
    if member.get_json<Offer>("/rounds/{round}/pledge") != offer { panic("a weight is lost") }
  }
}

// In this round every donor has a share of every grant, every amendment changes every grant, and
// the names are as long as JSON can make them.
fn amend_often(chair: web.Client, members: [web.Client]) {
  round = chair.post_json<Added>("/rounds", `{"title":"Longest"}`).id
  for p, member in members {
    put(chair, "/rounds/{round}/people/p{p}", `{"roles":["reviewer","donor"]}`)
    offer = Offer { cents: 100 * applicants, weights: Map.of_pairs([("p0", 1)]) }
    put(member, "/rounds/{round}/pledge", json.encode(offer))
  }

  grant = 100 * people
  ids = List.filled_by(applicants, i => {
    application = Application { name: "\u{1}".repeat(200), minimum_cents: 0 }
    id = chair.post_json<Added>("/rounds/{round}/applicants", json.encode(application)).id
    curve = Curve { points: [0, grant].map(cents => Point { cents, value: 1 + i }) }
    put(members[0], "/rounds/{round}/applicants/{id}/curve", json.encode(curve))
    id
  })

  _ = chair.post_json<Results>("/rounds/{round}/close", "\{}")
  for number in 1..=amendments {
    _ = amend(chair, round, ids.map(applicant => Limit { applicant, cents: grant - number }))
  }

  began = Clock.monotonic()
  body = chair.request("/rounds/{round}/amendments", web.Request { max_body: 100 << 20 }).body
  Console.print("listing the amendments took {Clock.monotonic() - began}, for {body.size} bytes")
  listed = json.decode<Amendments>(body).amendments
  if listed.size != amendments { panic("an amendment is lost") }
  for i, Amendment { changes } in listed {
    if changes.count(change => change.after_cents == grant - 1 - i) != applicants {
      panic("a change is lost")
    }
  }
}

// Every seat but the chair's has a curve to move, and half of those replace one that has no value.
// Those who left bring the duplicate's conflicts up to their limit.
fn merge_largest(chair: web.Client, members: [web.Client]) {
  round = chair.post_json<Added>("/rounds", `{"title":"Twice"}`).id
  ids = List.filled_by(applicants, _ => {
    application = Application { name: "é".repeat(200), minimum_cents: 0 }
    chair.post_json<Added>("/rounds/{round}/applicants", json.encode(application)).id
  })

  (kept, duplicate) = (ids[0], ids[applicants - 1])
  worthless = Curve { points: List.filled_by(32, cents => Point { cents, value: 0 }) }
  for p in reverse 0..conflicts {
    member = if p < people { members[p] } else { join("p{p}") }
    put(chair, "/rounds/{round}/people/p{p}", `{"roles":["reviewer"]}`)
    put(member, "/rounds/{round}/applicants/{duplicate}/curve", json.encode(curve_for(p)))
    if p % 2 == 0 {
      put(member, "/rounds/{round}/applicants/{kept}/curve", json.encode(worthless))
    }

    put(member, "/rounds/{round}/applicants/{duplicate}/conflicts/p{p}", "")
    if p >= 3 * people - 1 {
      _ = chair.request("/rounds/{round}/people/p{p}", web.Request { method: "DELETE" })
    } else if p >= people {
      role = if p < 2 * people { "donor" } else { "committee" }
      put(chair, "/rounds/{round}/people/p{p}", "\{\"roles\":[\"{role}\"]}")
    }
  }

  began = Clock.monotonic()
  body = json.encode(Merger { duplicate })
  merged = chair.post_json<Merged>("/rounds/{round}/applicants/{kept}/merge", body)
  Console.print("merging took {Clock.monotonic() - began}")
  if merged.conflicts.size != conflicts { panic("a conflict is lost") }
  for p, member in members {
    curves = member.get_json<Curves>("/rounds/{round}/curves").curves
    if curves.size != applicants - 1 { panic("the duplicate is still listed") }
    if curves[0].points != curve_for(p).points { panic("a curve is lost") }
  }
}

fn main() {
  var server = run.start(founders: "chair")
  chair = join("chair")
  members = List.filled_by(people, i => join("p{i}"))
  pledge_during_slip(chair, members)
  amend_often(chair, members)
  merge_largest(chair, members)

  // It can start again on all of that.
  _ = exec.stop(server, :kill, 0s)
  server = run.start(founders: "chair")
  _ = chair.get("/rounds")
  _ = exec.stop(server, :term, 10s)
}
