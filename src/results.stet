// The routes that close a round, and show what came of it.
import error
import json { Json }
import server/http { Request, Response, SignedIn }
import server/verbs { Verbs }
import ./access
import ./outcome { Account, Grant, Outcome }
import ./state { database, State }

pub fn add_routes(edit router: http.Router<Text>) {
  router.read("GET /rounds/:round/results", show)

  // The largest round can take seconds to allocate.
  router.with(http.Options { time_limit: 120s }, group => {
    group.write("POST /rounds/:round/close", close)
  })
}

data ResultsReply is Json {
  supplied_cents: Int,
  granted_cents: Int,
  unspent_cents: Int,
  step_cents: Int,
  grants: List<Grant>,
  donors: List<Account>,
}

fn describe(outcome: Outcome) -> ResultsReply {
  ResultsReply {
    supplied_cents: outcome.supplied(),
    granted_cents: outcome.granted(),
    unspent_cents: outcome.unspent(),
    step_cents: outcome.step_cents,
    grants: outcome.grants,
    donors: outcome.donors,
  }
}

fn saved_outcome(state: State, round: Str) -> Outcome {
  state.outcomes.get(round)
    else fail error.conflict("this round isn't closed yet", code: "not_closed")
}

// An allocation is too long for a change, which holds up every other writer. So one change seals
// the round, and a second saves what was worked out in between. If the server stops between the
// two, the round is left "closing", and sending this again finishes the job.
fn close(caller: SignedIn<Text>, request: Request, round: Str) -> Response {
  sealed = database.write(request, caller, (state, tx) => {
    access.writer_for(state, tx, round).must_be(:committee)
    _ = state.rounds.update(round, row => { row.is_sealed = true })
    http.empty(204)
  })

  if sealed.status != 204 { return sealed }

  outcome = database.read(request, state => {
    viewer = access.viewer_for(state, caller, round)
    viewer.must_be(:committee)
    state.outcomes.get(round) else access.allocate(state, viewer)
  })

  // Anyone who closed it at the same time has worked out the same outcome.
  database.change(caller, (state, _) => {
    if not state.outcomes.has(round) { state.outcomes.insert(round, outcome) }
  })

  http.json_of(200, describe(outcome))
}

fn show(caller: SignedIn<Text>, request: Request, round: Str) -> ResultsReply {
  database.read(request, state => {
    access.viewer_for(state, caller, round).must_be(:committee)
    describe(saved_outcome(state, round))
  })
}
