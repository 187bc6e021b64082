// Takes an amendment that has far more to work out than closing had through the built server.
import exec
import ./harness { applicants, billion_dollars, Curve, Limit, Offer }

// The first applicant takes all the money at closing. Once it declines, each of the others in turn
// takes it all, falls short and releases it.
fn curve_for(applicant: Int) -> Curve {
  harness.longest_curve(i => if applicant == 0 { 1_000_000 } else { 100 * applicant - i })
}

fn main() {
  server = harness.start(founders: "chair")
  round = harness.found(harness.join("chair"), "Declined")
  members = harness.join_members()
  round.seat_all(["reviewer", "donor"])
  for p, member in members {
    round.pledge(member, Offer { cents: harness.pledge_of(p), weights: Map.of_pairs([("p0", 1)]) })
  }

  ids = round.enter_all("Applicant", i => if i == 0 { 0 } else { billion_dollars })
  for i, id in ids { round.draw(members[0], id, curve_for(i)) }

  grantee = round.close().grants[0].applicant
  began = Clock.monotonic()
  awards = round.amend([Limit { applicant: grantee, cents: 0 }])
  Console.print("amending took {Clock.monotonic() - began}")
  if awards.grants.count(grant => grant.is_dropped) != applicants - 1 {
    panic("an applicant wasn't tried")
  }

  _ = exec.stop(server, :term, 10s)
}
