// The routes that list, enter, revise and withdraw a round's applicants.
import json { Json }
import server/http { Created, Reply, Request, Response, SignedIn }
import server/verbs { Verbs }
import ./access
import ./money { Cents }
import ./state { Applicant, database, Name, State }

pub fn add_routes(edit router: http.Router<Text>) {
  router.read("GET /rounds/:round/applicants", list)
  router.write("POST /rounds/:round/applicants", create)
  router.write("PUT /rounds/:round/applicants/:applicant", revise)
  router.write("DELETE /rounds/:round/applicants/:applicant", withdraw)
}

data Application is Json { name: Name, minimum_cents: Cents }

pub data ApplicantReply is Json {
  id: Text,
  name: Text,
  minimum_cents: Int,
  conflicts: List<Text>,
  late_conflicts: List<Text>,
}

pub data ApplicantsReply is Json { applicants: List<ApplicantReply> }

pub fn describe(state: State, round: Str, id: Str, applicant: Applicant) -> ApplicantReply {
  conflicts =
    state.conflicts.all().under((round, id)).values().map(conflict => conflict.reviewer_name)
  late =
    state.late_conflicts.all().under((round, id)).values().map(conflict => conflict.reviewer_name)
  ApplicantReply {
    id,
    name: applicant.name,
    minimum_cents: applicant.minimum,
    conflicts: conflicts.sorted(),
    late_conflicts: late.sorted_by(name => name.lower_ascii()),
  }
}

fn list(caller: SignedIn<Text>, request: Request, round: Str) -> ApplicantsReply {
  database.read(request, state => applicants_for(state, caller, round))
}

pub fn applicants_for(state: State, caller: SignedIn<Text>, round: Str) -> ApplicantsReply {
  _ = access.viewer_for(state, caller, round)
  ApplicantsReply {
    applicants: state.applicants_in(round).map(((id, row)) => describe(state, round, id, row)),
  }
}

fn create(caller: SignedIn<Text>, request: Request, round: Str, new: Application) -> Response {
  database.write(request, caller, (state, tx) => {
    access.writer_for(state, tx, round).must_be(:committee)
    state.must_be_open(round)
    id = tx.new_id()
    applicant = Applicant { name: new.name, minimum: new.minimum_cents }
    state.applicants.insert((round, id), applicant)
    Created(describe(state, round, id, applicant)).respond()
  })
}

fn revise(
  caller: SignedIn<Text>,
  request: Request,
  round: Str,
  applicant: Str,
  new: Application,
) -> Response {
  database.write(request, caller, (state, tx) => {
    access.writer_for(state, tx, round).must_be(:committee)
    state.must_have_applicant(round, applicant)
    revised = Applicant { name: new.name, minimum: new.minimum_cents }
    if state.applicants.get((round, applicant)) != revised { state.must_be_open(round) }
    state.applicants.put((round, applicant), revised)
    http.empty(204)
  })
}

fn withdraw(caller: SignedIn<Text>, request: Request, round: Str, applicant: Str) -> Response {
  database.write(request, caller, (state, tx) => {
    access.writer_for(state, tx, round).must_be(:committee)
    state.must_have_applicant(round, applicant)
    state.must_be_open(round)
    remove_entry(edit state, round, applicant)
    http.empty(204)
  })
}

pub fn remove_entry(edit state: State, round: Str, applicant: Str) {
  state.applicants.remove((round, applicant))
  _ = state.conflicts.remove_range(:under((round, applicant)))
  erase_curves(edit state, round, applicant)
}

// The key is that of a curve for this applicant, by someone who has a seat in its round.
pub spec fn is_seated_curve(
  state: State,
  key: (Text, Text, Text),
  round: Str,
  applicant: Str,
) -> Bool {
  key.0 == round and key.2 == applicant and state.seats.row((round, key.1)) is not none
}

// This goes through every seat, since someone who is no longer a reviewer may still have a curve.
fn erase_curves(edit state: State, round: Str, applicant: Str) {
  claim identical(state, State { ..old state, curves: state.curves })
  claim every key: (Text, Text, Text) {
    state.curves.row(key)
      == if is_seated_curve(state, key, round, applicant) {
        none
      } else {
        (old state).curves.row(key)
      }
  }

  seats = state.seats.keys_in(:under(round))
  for (_, member) in seats {
    invariant every key: (Text, Text, Text) {
      is_seated_curve(state, key, round, applicant)
        or state.curves.row(key) == (old state).curves.row(key)
    }

    state.curves.remove((round, member, applicant))
  }
}
