// Proves that what a member reads doesn't depend on anyone else's curves or weights, except through
// the grants. Nothing calls this code. Each GET handler only passes its inputs to a function that's
// named here, so add a new one to `replies`.
import error
import server/http { SignedIn }
import server/members
import server/private_rows { Private }
import ./access
import ./amendments
import ./applicants
import ./curve_routes
import ./money { Cents }
import ./pledges
import ./reports { Report }
import ./results
import ./rounds
import ./state { Drawing, Pledge, State, Trust }

// A curve or a donor's weights, with its row's key. The second part of each key is its owner.
pub type Secret =
  | curve((Text, Text, Text), Private<Drawing>)
  | weights((Text, Text), Private<Trust>)

// Returns false if there's no such secret, or if it's the caller's own.
fn replace_secret(edit state: State, caller: Str, other: Secret) -> Bool {
  match other {
    :curve(key, curve) => {
      if key.1 == caller or not state.curves.has(key) { return false }
      state.curves.put(key, curve)
    }
    :weights(key, trust) => {
      if key.1 == caller { return false }
      pledge = state.pledges.get(key) else return false
      state.pledges.put(key, Pledge { ..pledge, trust })
    }
  }

  true
}

// A refusal could give a secret away too, so those are compared as well.
type Answer<T> = replied(T) | refused(error.Error)

fn answer<T>(reply: fn() -> T fails error.Error) -> Answer<T> {
  :replied(reply() catch refusal { return :refused(refusal) })
}

data Replies {
  rounds: Answer<rounds.RoundsReply>,
  round: Answer<rounds.RoundReply>,
  progress: Answer<rounds.ProgressReply>,
  applicants: Answer<applicants.ApplicantsReply>,
  curves: Answer<curve_routes.CurvesReply>,
  pledge: Answer<pledges.Offer>,
  results: Answer<Report>,
  statement: Answer<results.StatementReply>,
  awards: Answer<Report>,
  amendments: Answer<amendments.AmendmentsReply>,
}

fn replies(state: State, caller: SignedIn<Text>, round: Str, cursor: Str) -> Replies {
  Replies {
    rounds: answer(() => rounds.rounds_for(state, caller, cursor)),
    round: answer(() => rounds.round_for(state, caller, round)),
    progress: answer(() => rounds.progress_for(state, caller, round)),
    applicants: answer(() => applicants.applicants_for(state, caller, round)),
    curves: answer(() => curve_routes.curves_for(state, caller, round)),
    pledge: answer(() => pledges.pledge_for(state, caller, round)),
    results: answer(() => results.results_for(state, caller, round)),
    statement: answer(() => results.statement_for(state, caller, round)),
    awards: answer(() => amendments.awards_for(state, caller, round)),
    amendments: answer(() => amendments.amendments_for(state, caller, round)),
  }
}

// Someone else's secret makes no difference to any of those replies. A closed round's results,
// awards, amendments and statements come only of what it saved.
pub fn secret_changes_no_reply(
  edit state: State,
  caller: SignedIn<Text>,
  round: Str,
  cursor: Str,
  other: Secret,
) -> ProofOnly<Bool> fails nothing {
  claim result

  before = replies(state, caller, round, cursor)
  if not replace_secret(edit state, caller.id, other) { return proof_only(true) }
  after = replies(state, caller, round, cursor)
  proof_only(identical(before, after))
}

// What each applicant would get without a reviewer, and how much would be unspent in all. It's none
// if that's not for this caller to know.
fn amounts_without(
  state: State,
  caller: SignedIn<Text>,
  round: Str,
  everyone: members.Members,
  name: Str,
) -> (List<Cents>, Int)? {
  if not (state.outcomes.has(round) and state.has_role(round, caller.id, :committee)) {
    return none
  }

  viewer = access.viewer_for(state, caller, round) catch _ { return none }
  reviewer = try everyone.by_name(name)
  if not state.has_role(round, reviewer.id, :reviewer) { return none }
  trial = access.allocate(state, viewer, without: reviewer.id)
  (trial.grants.map(grant => grant.cents), trial.unspent())
}

// The test of removing a reviewer tells no more of a secret than those amounts do.
pub fn trial_tells_only_amounts(
  edit state: State,
  caller: SignedIn<Text>,
  round: Str,
  everyone: members.Members,
  name: Str,
  other: Secret,
) -> ProofOnly<Bool> fails nothing {
  claim result

  amounts = amounts_without(state, caller, round, everyone, name)
  before = answer(() => results.trial_for(state, caller, round, everyone, name))
  if not replace_secret(edit state, caller.id, other) { return proof_only(true) }
  if amounts_without(state, caller, round, everyone, name) != amounts { return proof_only(true) }
  after = answer(() => results.trial_for(state, caller, round, everyone, name))
  proof_only(identical(before, after))
}
