// The routes for a round's applicants, and for reviewers' conflicts with them.
import error
import json { Json }
import server/http { Created, Reply, Request, Response, SignedIn }
import server/verbs { Verbs }
import ./access
import ./accounts
import ./money { Cents }
import ./state { Applicant, Conflict, database, Name, State }

pub fn add_routes(edit router: http.Router<Text>) {
  router.read("GET /rounds/:round/applicants", list)
  router.write("POST /rounds/:round/applicants", create)
  router.write("PUT /rounds/:round/applicants/:applicant", revise)
  router.write("DELETE /rounds/:round/applicants/:applicant", withdraw)
  router.write("POST /rounds/:round/applicants/:applicant/merge", merge)
  router.write("PUT /rounds/:round/applicants/:applicant/conflicts/:name", declare_conflict)
  router.write("DELETE /rounds/:round/applicants/:applicant/conflicts/:name", lift_conflict)
}

data Application is Json { name: Name, minimum_cents: Cents }
data ApplicantReply is Json { id: Text, name: Text, minimum_cents: Int, conflicts: List<Text> }
pub data ApplicantsReply is Json { applicants: List<ApplicantReply> }

fn describe(state: State, round: Str, id: Str, applicant: Applicant) -> ApplicantReply {
  conflicts =
    state.conflicts.all().under((round, id)).values().map(conflict => conflict.reviewer_name)
  ApplicantReply {
    id,
    name: applicant.name,
    minimum_cents: applicant.minimum,
    conflicts: conflicts.sorted(),
  }
}

fn list(caller: SignedIn<Text>, request: Request, round: Str) -> ApplicantsReply {
  database.read(request, state => applicants_for(state, caller, round))
}

pub fn applicants_for(state: State, caller: SignedIn<Text>, round: Str) -> ApplicantsReply {
  _ = access.viewer_for(state, caller, round)
  ApplicantsReply {
    applicants: state.applicants_in(round).map(((id, row)) => describe(state, round, id, row)),
  }
}

fn create(caller: SignedIn<Text>, request: Request, round: Str, new: Application) -> Response {
  database.write(request, caller, (state, tx) => {
    access.writer_for(state, tx, round).must_be(:committee)
    state.must_be_open(round)
    id = tx.new_id()
    applicant = Applicant { name: new.name, minimum: new.minimum_cents }
    state.applicants.insert((round, id), applicant)
    Created(describe(state, round, id, applicant)).respond()
  })
}

fn revise(
  caller: SignedIn<Text>,
  request: Request,
  round: Str,
  applicant: Str,
  new: Application,
) -> Response {
  database.write(request, caller, (state, tx) => {
    access.writer_for(state, tx, round).must_be(:committee)
    state.must_have_applicant(round, applicant)
    revised = Applicant { name: new.name, minimum: new.minimum_cents }
    if state.applicants.get((round, applicant)) != revised { state.must_be_open(round) }
    state.applicants.put((round, applicant), revised)
    http.empty(204)
  })
}

fn withdraw(caller: SignedIn<Text>, request: Request, round: Str, applicant: Str) -> Response {
  database.write(request, caller, (state, tx) => {
    access.writer_for(state, tx, round).must_be(:committee)
    state.must_have_applicant(round, applicant)
    state.must_be_open(round)
    remove_entry(edit state, round, applicant)
    http.empty(204)
  })
}

fn remove_entry(edit state: State, round: Str, applicant: Str) {
  state.applicants.remove((round, applicant))
  _ = state.conflicts.remove_range(:under((round, applicant)))
  erase_curves(edit state, round, applicant)
}

// This goes through every seat, since someone who is no longer a reviewer may still have a curve.
fn erase_curves(edit state: State, round: Str, applicant: Str) {
  seats = state.seats.keys_in(:under(round))
  for done, (_, member) in seats {
    invariant every i in 0..done { state.curves.row((round, seats[i].1, applicant)) is none }

    state.curves.remove((round, member, applicant))
  }
}

data Merger is Json { duplicate: Text }

fn merge(
  caller: SignedIn<Text>,
  request: Request,
  round: Str,
  applicant: Str,
  merger: Merger,
) -> Response {
  database.write(request, caller, (state, tx) => {
    access.writer_for(state, tx, round).must_be(:committee)
    if merger.duplicate == applicant {
      fail error.bad_request("an applicant can't be merged into itself")
    }

    state.must_have_applicant(round, applicant)
    state.must_have_applicant(round, merger.duplicate)
    state.must_be_open(round)
    merge_entries(edit state, round, applicant, merger.duplicate)
    kept = state.applicants.get((round, applicant)) else panic("a merge keeps this entry")
    http.json_of(200, describe(state, round, applicant, kept))
  })
}

// Gives `kept` the curves and conflicts that only `duplicate` has, and then removes `duplicate`.
fn merge_entries(edit state: State, round: Str, kept: Str, duplicate: Str) {
  require kept != duplicate

  copy_conflicts(edit state, round, kept, duplicate)
  copy_curves(edit state, round, kept, duplicate)
  remove_entry(edit state, round, duplicate)
}

// This doesn't go through the seats, since a conflict outlasts its reviewer's.
fn copy_conflicts(edit state: State, round: Str, kept: Str, duplicate: Str) {
  for ((_, _, reviewer), conflict) in state.conflicts.all().under((round, duplicate)).to_list() {
    state.conflicts.put((round, kept, reviewer), conflict)
  }
}

// The curves stay sealed. As in `erase_curves`, anyone with a seat may have one.
fn copy_curves(edit state: State, round: Str, kept: Str, duplicate: Str) {
  for (_, member) in state.seats.keys_in(:under(round)) {
    if state.curves.has((round, member, kept)) { continue }
    sealed = state.curves.get((round, member, duplicate)) else continue
    state.curves.put((round, member, kept), sealed)
  }
}

fn declare_conflict(
  caller: SignedIn<Text>,
  request: Request,
  round: Str,
  applicant: Str,
  name: Str,
) -> Response {
  database.write(request, caller, (state, tx) => {
    writer = access.writer_for(state, tx, round)
    reviewer = accounts.named(tx.members, name)
    writer.must_be_able_to_declare_conflict(reviewer.id)
    state.must_have_applicant(round, applicant)
    state.must_have_reviewer(round, reviewer.id)
    conflict = Conflict { reviewer_name: reviewer.name }
    if state.conflicts.get((round, applicant, reviewer.id)) != conflict {
      state.must_be_open(round)
    }

    state.conflicts.put((round, applicant, reviewer.id), conflict)
    http.empty(204)
  })
}

fn lift_conflict(
  caller: SignedIn<Text>,
  request: Request,
  round: Str,
  applicant: Str,
  name: Str,
) -> Response {
  database.write(request, caller, (state, tx) => {
    writer = access.writer_for(state, tx, round)
    reviewer = accounts.named(tx.members, name)
    writer.must_be_able_to_lift_conflict(reviewer.id)
    _ = error.found(state.conflicts.get((round, applicant, reviewer.id)))
    state.must_be_open(round)
    state.conflicts.remove((round, applicant, reviewer.id))
    http.empty(204)
  })
}
