// Takes the longest lists of lost reviewers, kept weights and amendments, and the largest merge,
// that the limits allow through the built server.
import exec
import json { Json }
import web
import ./harness { applicants, Curve, Limit, Offer, people, Point }

const amendments = 200
const conflicts = 200

data Change { after_cents: Int }
data Amendment { changes: List<Change> }
data Amendments is Json { amendments: List<Amendment> }
data Merger is Json { duplicate: Text }
data Merged is Json { conflicts: List<Text> }
data Drawn { points: List<Point>? }
data Curves is Json { curves: List<Drawn> }
data DonorProgress { lost_reviewers: List<Text> }
data Progress is Json { donors: List<DonorProgress> }

// Every donor pledges again while none of the reviewers has the role.
fn pledge_during_slip(chair: web.Client, members: [web.Client]) {
  round = harness.found(chair, "Slipped")
  offer = Offer { cents: 1, weights: Map.of_pairs(List.filled_by(people, i => ("p{i}", 1 + i))) }
  round.seat_all(["reviewer", "donor"])
  for member in members { round.pledge(member, offer) }

  round.seat_all(["donor"])
  donors = chair.get_json<Progress>("/rounds/{round.id}/progress").donors
  if donors.count(donor => donor.lost_reviewers.size == people) != people {
    panic("a lost reviewer isn't listed")
  }

  for member in members { round.pledge(member, Offer { cents: 1, weights: Map() }) }

  round.seat_all(["reviewer", "donor"])
  for member in members {
    if member.get_json<Offer>("/rounds/{round.id}/pledge") != offer { panic("a weight is lost") }
  }
}

// In this round every donor has a share of every grant, every amendment changes every grant, and
// the names are as long as JSON can make them.
fn amend_often(chair: web.Client, members: [web.Client]) {
  round = harness.found(chair, "Longest")
  round.seat_all(["reviewer", "donor"])
  offer = Offer { cents: 100 * applicants, weights: Map.of_pairs([("p0", 1)]) }
  for member in members { round.pledge(member, offer) }

  grant = 100 * people
  ids = round.enter_all("\u{1}".repeat(200), _ => 0)
  for i, id in ids {
    curve = Curve { points: [0, grant].map(cents => Point { cents, value: 1 + i }) }
    round.draw(members[0], id, curve)
  }

  _ = round.close()
  for number in 1..=amendments {
    _ = round.amend(ids.map(applicant => Limit { applicant, cents: grant - number }))
  }

  began = Clock.monotonic()
  body = chair.request("/rounds/{round.id}/amendments", web.Request { max_body: 100 << 20 }).body
  Console.print("listing the amendments took {Clock.monotonic() - began}, for {body.size} bytes")
  listed = json.decode<Amendments>(body).amendments
  if listed.size != amendments { panic("an amendment is lost") }
  for i, Amendment { changes } in listed {
    if changes.count(change => change.after_cents == grant - 1 - i) != applicants {
      panic("a change is lost")
    }
  }
}

fn curve_of(member: Int) -> Curve { harness.longest_curve(i => 1_000_000 - member - i) }

// Every seat but the chair's has a curve to move, and half of those replace one that has no value.
// Those who left bring the duplicate's conflicts up to their limit.
fn merge_largest(chair: web.Client, members: [web.Client]) {
  round = harness.found(chair, "Twice")
  ids = round.enter_all("é".repeat(200), _ => 0)
  (kept, duplicate) = (ids[0], ids[applicants - 1])
  worthless = Curve { points: List.filled_by(32, cents => Point { cents, value: 0 }) }
  for p in reverse 0..conflicts {
    member = if p < people { members[p] } else { harness.join("p{p}") }
    round.seat(p, ["reviewer"])
    round.draw(member, duplicate, curve_of(p))
    if p % 2 == 0 { round.draw(member, kept, worthless) }
    round.declare(member, p, duplicate)
    if p >= 3 * people - 1 {
      _ = chair.request("/rounds/{round.id}/people/p{p}", web.Request { method: "DELETE" })
    } else if p >= people {
      round.seat(p, [if p < 2 * people { "donor" } else { "committee" }])
    }
  }

  began = Clock.monotonic()
  body = json.encode(Merger { duplicate })
  merged = chair.post_json<Merged>("/rounds/{round.id}/applicants/{kept}/merge", body)
  Console.print("merging took {Clock.monotonic() - began}")
  if merged.conflicts.size != conflicts { panic("a conflict is lost") }
  for p, member in members {
    curves = member.get_json<Curves>("/rounds/{round.id}/curves").curves
    if curves.size != applicants - 1 { panic("the duplicate is still listed") }
    if curves[0].points != curve_of(p).points { panic("a curve is lost") }
  }
}

fn main() {
  var server = harness.start(founders: "chair")
  chair = harness.join("chair")
  members = harness.join_members()
  pledge_during_slip(chair, members)
  amend_often(chair, members)
  merge_largest(chair, members)

  // It can start again on all of that.
  _ = exec.stop(server, :kill, 0s)
  server = harness.start(founders: "chair")
  _ = chair.get("/rounds")
  _ = exec.stop(server, :term, 10s)
}
