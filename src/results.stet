// The routes that close a round, and show what came of it.
import format
import json { Json }
import server/http { Request, Response, SignedIn }
import server/members
import server/verbs { Verbs }
import ./access
import ./accounts
import ./allocation
import ./outcome { Outcome }
import ./reports { Report }
import ./state { database, Person, State }

pub fn add_routes(edit router: http.Router<Text>) {
  router.read("GET /rounds/:round/results", show)
  router.read("GET /rounds/:round/statement", show_statement)
  router.with(http.Options { time_limit: allocation.time_to_allocate }, group => {
    group.write("POST /rounds/:round/close", close)
    group.read("GET /rounds/:round/results/without/:name", try_without)
  })
}

// An allocation is too long for a change, which holds up every other writer. So one change
// freezes the round, and a second saves what was worked out in between. If the server stops between
// the two, the round is left "closing", and sending this again finishes the job.
fn close(caller: SignedIn<Text>, request: Request, round: Str) -> Response {
  freezing = database.write(request, caller, (state, tx) => {
    access.writer_for(state, tx, round).must_be(:committee)
    _ = state.rounds.update(round, row => { row.is_frozen = true })
    http.empty(204)
  })

  if freezing.status != 204 { return freezing }

  outcome = database.read(request, state => {
    viewer = access.viewer_for(state, caller, round)
    viewer.must_be(:committee)
    state.outcomes.get(round) else access.allocate(state, viewer)
  })

  // Anyone who closed it at the same time has worked out the same outcome.
  database.change(caller, (state, _) => {
    if not state.is_frozen(round) { panic("a frozen round stays frozen") }
    if not state.outcomes.has(round) { state.outcomes.insert(round, outcome) }
  })

  http.json_of(200, reports.of_results(outcome))
}

fn show(caller: SignedIn<Text>, request: Request, round: Str) -> Report {
  database.read(request, state => results_for(state, caller, round))
}

pub fn results_for(state: State, caller: SignedIn<Text>, round: Str) -> Report {
  access.viewer_for(state, caller, round).must_be(:committee)
  reports.of_results(state.saved_outcome(round))
}

data StatementLine { applicant: Text, name: Text, cents: Int }

pub data StatementReply is Json {
  supplied_cents: Int,
  unspent_cents: Int,
  grants: List<StatementLine>,
}

// Shows a donor where their own money is, after any amendments.
fn show_statement(caller: SignedIn<Text>, request: Request, round: Str) -> StatementReply {
  database.read(request, state => statement_for(state, caller, round))
}

pub fn statement_for(state: State, caller: SignedIn<Text>, round: Str) -> StatementReply {
  viewer = access.viewer_for(state, caller, round)
  viewer.must_be(:donor)
  itemize(state.current_awards(round).outcome, viewer.name)
}

fn itemize(saved: Outcome, donor: Str) -> StatementReply {
  // A statement adds up, and has only this donor's amounts.
  claim if saved.balances_by_name() {
    result.grants.sum(line => line.cents) + result.unspent_cents == result.supplied_cents
  }

  claim any account in saved.donors {
    account.donor == donor
      and account.supplied_cents == result.supplied_cents
      and account.unspent_cents == result.unspent_cents
  }

  claim every line in result.grants {
    any grant in saved.grants {
      grant.applicant == line.applicant and line.cents == outcome.credited(grant.shares, donor)
    }
  }

  account = saved.account_of(donor) else panic("every donor has an account")
  lines = saved.grants.map(grant => StatementLine {
    applicant: grant.applicant,
    name: grant.name,
    cents: grant.share_of(donor),
  })

  StatementReply {
    supplied_cents: account.supplied_cents,
    unspent_cents: account.unspent_cents,
    grants: lines.filter(line => line.cents != 0),
  }
}

data Effect { actual_cents: Int, without_cents: Int, change_cents: Int }

fn effect(actual: Int, without: Int) -> Effect {
  Effect { actual_cents: actual, without_cents: without, change_cents: without - actual }
}

data GrantEffect { applicant: Text, name: Text, effect: format.Flat<Effect> }
pub data TrialReply is Json { without: Text, grants: List<GrantEffect>, unspent: Effect }

// Shows how the grants would differ without one reviewer, and saves nothing. It has no amounts by
// donor, which would show at a glance who had trusted that reviewer.
fn try_without(caller: SignedIn<Text>, request: Request, round: Str, name: Str) -> TrialReply {
  everyone = database.members()
  database.read(request, state => trial_for(state, caller, round, everyone, name))
}

pub fn trial_for(
  state: State,
  caller: SignedIn<Text>,
  round: Str,
  everyone: members.Members,
  name: Str,
) -> TrialReply {
  viewer = access.viewer_for(state, caller, round)
  viewer.must_be(:committee)
  reviewer = accounts.named(everyone, name)
  state.must_have_reviewer(round, reviewer.id)
  compare_without(state, viewer, reviewer, state.saved_outcome(round))
}

fn compare_without(
  state: State,
  viewer: access.Viewer,
  reviewer: Person,
  actual: Outcome,
) -> TrialReply {
  // Each saved grant is set beside what the allocation gives without the reviewer who is named.
  claim result.without == reviewer.name and result.grants.size == actual.grants.size
  claim every i, line in result.grants {
    line.applicant == actual.grants[i].applicant
      and line.effect.value.actual_cents == actual.grants[i].cents
      and access.allocate(state, viewer, without: reviewer.id).grants.get(i) is some(grant)
      and line.effect.value.without_cents == grant.cents
      and line.effect.value.change_cents == grant.cents - actual.grants[i].cents
  }

  trial = access.allocate(state, viewer, without: reviewer.id)
  TrialReply {
    without: reviewer.name,
    grants: List.filled_by(actual.grants.size, i => GrantEffect {
      applicant: actual.grants[i].applicant,
      name: actual.grants[i].name,
      effect: format.Flat(effect(actual.grants[i].cents, trial.grants[i].cents)),
    }),
    unspent: effect(actual.unspent(), trial.unspent()),
  }
}
