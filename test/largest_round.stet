// Closes and amends a round that has the most people, applicants and points that the limits allow,
// and then starts the built server again on what it saved.
import exec
import json { Json }
import tasks
import unix
import web
import ./harness { applicants, billion_dollars, Curve, funds, Limit, Offer, people, Results, Round }

data Effect { change_cents: Int }
data Trial is Json { grants: List<Effect> }
data Listed { late_conflicts: List<Text> }
data Applicants is Json { applicants: List<Listed> }

// The first half of the applicants have no minimum. Each gets one step, which takes it to the last
// and lowest part of its curve. Each of the other half's curves lies wholly above the one before,
// so each in turn takes all the rest of the money, falls short and releases it.
fn has_minimum(applicant: Int) -> Bool { applicant >= applicants / 2 }

fn curve_for(applicant: Int) -> Curve {
  harness.longest_curve(i => {
    if has_minimum(applicant) { 100 * applicant - i } else if i == 0 { 1_000_000 } else { 32 - i }
  })
}

// Everyone but the chair is both a reviewer and a donor.
fn fill(round: Round, members: [web.Client]) {
  ids = round.enter_all("é".repeat(200), i => if has_minimum(i) { billion_dollars } else { 0 })
  round.seat_all(["reviewer", "donor"])
  weights = Map.of_pairs(List.filled_by(people, i => ("p{i}", 1_000_000 - i)))
  _ = tasks.map_index(people, p => {
    member = members[p]
    round.pledge(member, Offer { cents: harness.pledge_of(p), weights })
    for i, id in ids { round.draw(member, id, curve_for(i)) }
    _ = member.get("/rounds/{round.id}/curves")
  })
}

// Only the first grant is cut, so the others are all still in the running. The applicants that have
// minimums each take that money and release it, in about as many steps as at closing.
fn amend_slowly(round: Round, results: Results) -> Results {
  limits = List.filled_by(applicants, i => Limit {
    applicant: results.grants[i].applicant,
    cents: if i == 0 { 1 } else { billion_dollars },
  })

  began = Clock.monotonic()
  awards = round.amend(limits)
  Console.print("amending took {Clock.monotonic() - began}")
  if awards.grants[0].cents != 1 { panic("the grant wasn't cut") }
  if awards.grants.sum(grant => grant.cents) != funds { panic("the money wasn't handed on") }
  for i, grant in awards.grants {
    if grant.is_dropped != has_minimum(i) { panic("the wrong awards are marked as dropped") }
  }

  awards
}

// Every reviewer finds a conflict with every applicant, so a declined grant has nowhere to go.
fn declare_late(round: Round, members: [web.Client], before: Results) -> Results {
  _ = tasks.map_index(people, p => {
    for grant in before.grants { round.declare(members[p], p, grant.applicant) }
  })

  listed = round.chair.get_json<Applicants>("/rounds/{round.id}/applicants").applicants
  if listed.any(it => it.late_conflicts.size != people) { panic("a late conflict is lost") }

  declined = before.grants[1]
  awards = round.amend([Limit { applicant: declined.applicant, cents: 0 }])
  if awards.grants.sum(grant => grant.cents) != funds - declined.cents {
    panic("money went past a late conflict")
  }

  awards
}

fn main() {
  var server = harness.start(founders: "Chair")
  chair = harness.join("chair")
  members = harness.join_members()
  round = harness.found(chair, "Largest")
  fill(round, members)
  _ = chair.get("/rounds/{round.id}/applicants")

  began = Clock.monotonic()
  results = round.close()
  Console.print("closing took {Clock.monotonic() - began}")
  if results.grants.sum(grant => grant.cents) != funds { panic("money was left over") }
  for i, grant in results.grants {
    if (grant.cents == 0) != has_minimum(i) { panic("the wrong applicants were funded") }
    if grant.is_dropped != has_minimum(i) { panic("the wrong applicants are marked as dropped") }
  }

  awards = declare_late(round, members, amend_slowly(round, results))

  // The round is really on the disk.
  _ = exec.stop(server, :kill, 0s)
  server = harness.start(founders: "")
  if chair.get_json<Results>("/rounds/{round.id}/results") != results {
    panic("the results are lost")
  }

  if chair.get_json<Results>("/rounds/{round.id}/awards") != awards { panic("the awards are lost") }
  _ = members[0].get("/rounds/{round.id}/statement")

  trial = chair.get_json<Trial>("/rounds/{round.id}/results/without/p0")
  if trial.grants.any(effect => effect.change_cents != 0) { panic("the reviewers all agreed") }

  // FOUNDERS is now set and empty, which a scene can't arrange.
  founding = web.Request { method: "POST", body: :bytes("application/json", `{"title":"Next"}`) }
  if not (chair.send("/rounds", founding) is :response(reply) and reply.status == 403) {
    panic("an empty FOUNDERS let someone found a round")
  }

  // On Windows, :term is a kill.
  stopped = exec.stop(server, :term, 10s)
  if stopped is not :exited(0) and Process.system() is not :windows {
    panic("the server didn't stop cleanly")
  }
}
