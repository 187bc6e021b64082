// The routes that amend a closed round's awards, and show how they stand.
import error
import json { Json }
import server/http { Request, Response, SignedIn }
import server/slots
import server/verbs { Verbs }
import ./access
import ./allocation
import ./awards { Awards, Limit, Limits }
import ./outcome { Outcome }
import ./reports { Report }
import ./state { Amendment, Change, database, max_amendments, Name, State }

pub fn add_routes(edit router: http.Router<Text>) {
  router.read("GET /rounds/:round/awards", show_awards)
  router.read("GET /rounds/:round/amendments", list)

  // Work in a slot is stopped after 40 times `cpu`, whatever the route's time limit.
  options = http.Options {
    time_limit: allocation.time_to_allocate,
    cpu: allocation.time_to_allocate / 40,
  }

  router.with(options, group => group.write("POST /rounds/:round/amendments", amend))
}

fn show_awards(caller: SignedIn<Text>, request: Request, round: Str) -> Report {
  database.read(request, state => awards_for(state, caller, round))
}

pub fn awards_for(state: State, caller: SignedIn<Text>, round: Str) -> Report {
  access.viewer_for(state, caller, round).must_be(:committee)
  reports.of_awards(state.current_awards(round))
}

data ChangeReply { applicant: Text, name: Text, before_cents: Int, after_cents: Int }

data AmendmentReply {
  number: Int,
  by: Text,
  reason: Text,
  limits: List<Limit>,
  changes: List<ChangeReply>,
}

pub data AmendmentsReply is Json { amendments: List<AmendmentReply> }

// The list can run to tens of megabytes, so it's encoded inside the read, which lets others run.
fn list(caller: SignedIn<Text>, request: Request, round: Str) -> Response {
  database.read(request, state => http.json_of(200, amendments_for(state, caller, round)))
}

pub fn amendments_for(state: State, caller: SignedIn<Text>, round: Str) -> AmendmentsReply {
  access.viewer_for(state, caller, round).must_be(:committee)
  grants = state.saved_outcome(round).grants
  names = Map.of(grants, grant => (grant.applicant, grant.name))
  rows = state.amendments.all().under(round).to_list()
  AmendmentsReply {
    amendments: rows.map((((_, number), amendment)) => AmendmentReply {
      number,
      by: amendment.by,
      reason: amendment.reason,
      limits: amendment.limits,
      changes: amendment.changes.map(change => ChangeReply {
        applicant: change.applicant,
        name: names.get(change.applicant) else panic("a change is to one of the round's grants"),
        before_cents: change.before_cents,
        after_cents: change.after_cents,
      }),
    }),
  }
}

data NewAmendment is Json { reason: Name, limits: Limits }

// Handing money on is too long for a change, which holds up every other writer. So a round's
// amendments take turns, and each is worked out from the last one's awards, and then saved.
fn amend(caller: SignedIn<Text>, request: Request, round: Str, new: NewAmendment) -> Response {
  // This comes first so that nobody else can queue for a turn, or be sent a stored reply.
  access.viewer_for(database.state(), caller, round).must_be(:committee)

  slots.run_when_free("amending {round}", () => 1, allocation.time_to_allocate, () => {
    plan_and_save(caller, request, round, new)
  }) else fail busy()
}

fn plan_and_save(
  caller: SignedIn<Text>,
  request: Request,
  round: Str,
  new: NewAmendment,
) -> Response {
  plan = database.read(request, state => plan_for(state, caller, round, new)) catch refusal {
    return replay_or_refuse(caller, request, refusal)
  }

  database.write(request, caller, (state, tx) => {
    access.writer_for(state, tx, round).must_be(:committee)
    save(edit state, round, plan)
    http.json_of(200, reports.of_awards(plan.awards))
  })
}

// An amendment that once succeeded may be refused by now, if its limits have since been lowered. So
// the refusal goes through `write`, which sends the first reply if the idempotency key is a repeat.
fn replay_or_refuse(caller: SignedIn<Text>, request: Request, refusal: error.Error) -> Response {
  database.write(request, caller, (_, _) => fail refusal)
}

fn save(edit state: State, round: Str, plan: Plan) {
  amendment = plan.amendment else return
  if not state.outcomes.has(round) { panic("a closed round stays closed") }
  must_be_current(state, round, plan)
  state.amendments.insert((round, plan.number), amendment)
  state.awards.put(round, plan.awards)
}

// Refuses a plan if the round has changed since it was worked out.
fn must_be_current(state: State, round: Str, plan: Plan) {
  // A request that was stopped while it saved may have given up its turn too soon.
  if state.amendments.count_under(round) + 1 != plan.number { fail busy() }

  // Late conflicts don't wait for a turn. None is ever lifted, so counting finds a new one.
  if state.late_conflicts.count_under(round) != plan.late_conflicts {
    fail error.new(503, "a conflict was declared while this amendment was worked out")
  }
}

fn busy() -> error.Error {
  error.new(503, "another amendment of this round was in the way")
}

// What to save, and the awards after it. `amendment` is none if the limits are all saved already.
// `late_conflicts` is how many the round had when this was worked out.
data Plan { number: Int, late_conflicts: Int, amendment: Amendment?, awards: Awards }

fn plan_for(state: State, caller: SignedIn<Text>, round: Str, new: NewAmendment) -> Plan {
  viewer = access.viewer_for(state, caller, round)
  viewer.must_be(:committee)
  for limit in new.limits { state.must_have_applicant(round, limit.applicant) }
  before = state.current_awards(round)
  must_be_allowed(before, new.limits)

  number = state.amendments.count_under(round) + 1
  late_conflicts = state.late_conflicts.count_under(round)
  if new.limits.all(limit => before.limits.get(limit.applicant) == limit.cents) {
    return Plan { number, late_conflicts, amendment: none, awards: before }
  }

  if number > max_amendments {
    fail error.conflict("A round can have at most {max_amendments} amendments.")
  }

  after = access.amend(state, viewer, before, new.limits)
  changes = changes_between(before.outcome, after.outcome)
  amendment = Amendment { by: viewer.name, reason: new.reason, limits: new.limits, changes }
  Plan { number, late_conflicts, amendment, awards: after }
}

fn must_be_allowed(before: Awards, listed: [Limit]) {
  claim succeeds == every limit in listed {
    (every grant in before.outcome.grants {
      grant.applicant != limit.applicant or limit.cents == 0 or limit.cents >= grant.minimum_cents
    }) and if before.limits.get(limit.applicant) is some(saved) { limit.cents <= saved }
  }

  if listed.any(limit => before.is_below_minimum(limit)) {
    fail error.conflict(
      "a limit has to be 0, or at least its applicant's minimum",
      code: "below_minimum",
    )
  }

  if listed.any(limit => before.is_raised_by(limit)) {
    fail error.conflict("limits only go down", code: "limit_raised")
  }
}

fn changes_between(before: Outcome, after: Outcome) -> List<Change> {
  all = List.filled_by(before.grants.size, i => Change {
    applicant: before.grants[i].applicant,
    before_cents: before.grants[i].cents,
    after_cents: after.grants[i].cents,
  })

  all.filter(change => change.before_cents != change.after_cents)
}
