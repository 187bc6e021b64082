// Takes an amendment that has far more to work out than closing had through the built server.
import exec
import json
import ./run {
  Added, applicants, Application, billion_dollars, Curve, Limit, Offer, people, Point, put, Results,
}

// The first applicant takes all the money at closing. Once it declines, each of the others in turn
// takes it all, falls short and releases it.
fn curve_for(applicant: Int) -> Curve {
  Curve {
    points: List.filled_by(32, i => Point {
      cents: if i == 31 { billion_dollars } else { i },
      value: if applicant == 0 { 1_000_000 } else { 100 * applicant - i },
    }),
  }
}

fn main() {
  server = run.start(founders: "chair")
  chair = run.join("chair")
  round = chair.post_json<Added>("/rounds", `{"title":"Declined"}`).id
  members = List.filled_by(people, p => run.join("p{p}"))
  for p, member in members {
    put(chair, "/rounds/{round}/people/p{p}", `{"roles":["reviewer","donor"]}`)
    offer = Offer { cents: run.pledge_of(p), weights: Map.of_pairs([("p0", 1)]) }
    put(member, "/rounds/{round}/pledge", json.encode(offer))
  }

  for i in 0..applicants {
    minimum_cents = if i == 0 { 0 } else { billion_dollars }
    application = Application { name: "Applicant {i}", minimum_cents }
    id = chair.post_json<Added>("/rounds/{round}/applicants", json.encode(application)).id
    put(members[0], "/rounds/{round}/applicants/{id}/curve", json.encode(curve_for(i)))
  }

  grantee = chair.post_json<Results>("/rounds/{round}/close", "\{}").grants[0].applicant
  began = Clock.monotonic()
  awards = run.amend(chair, round, [Limit { applicant: grantee, cents: 0 }])
  Console.print("amending took {Clock.monotonic() - began}")
  if awards.grants.count(grant => grant.is_dropped) != applicants - 1 {
    panic("an applicant wasn't tried")
  }

  _ = exec.stop(server, :term, 10s)
}
