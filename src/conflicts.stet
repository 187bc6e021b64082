// The routes that declare and lift people's conflicts with applicants.
import error
import server/http { Request, Response, SignedIn }
import server/verbs { Verbs }
import ./access
import ./accounts
import ./state { Conflict, database, not_open, Person, State }

pub fn add_routes(edit router: http.Router<Text>) {
  router.write("PUT /rounds/:round/applicants/:applicant/conflicts/:name", declare)
  router.write("DELETE /rounds/:round/applicants/:applicant/conflicts/:name", lift)
}

fn declare(
  caller: SignedIn<Text>,
  request: Request,
  round: Str,
  applicant: Str,
  name: Str,
) -> Response {
  database.write(request, caller, (state, tx) => {
    writer = access.writer_for(state, tx, round)
    person = accounts.named(tx.members, name)
    writer.must_be_able_to_declare_conflict(person.id)
    state.must_have_applicant(round, applicant)

    // Any role will do, since someone who isn't a reviewer for now may still have curves.
    if not state.seats.has((round, person.id)) { fail error.not_found("there's no such reviewer") }

    if not state.has_conflict(round, applicant, person.id) {
      record(edit state, round, applicant, person)
    }

    http.empty(204)
  })
}

// Closing counts only the conflicts that came before it began, so a late one is kept apart.
fn record(edit state: State, round: Str, applicant: Str, person: Person) {
  conflict = Conflict { reviewer_name: person.name }
  match state.status(round) {
    :open => state.conflicts.put((round, applicant, person.id), conflict)
    :closing => fail not_open()
    :closed => state.late_conflicts.put((round, applicant, person.id), conflict)
  }
}

// Only a closed round has late conflicts, so none of those is ever lifted.
fn lift(
  caller: SignedIn<Text>,
  request: Request,
  round: Str,
  applicant: Str,
  name: Str,
) -> Response {
  database.write(request, caller, (state, tx) => {
    writer = access.writer_for(state, tx, round)
    person = accounts.named(tx.members, name)
    writer.must_be_able_to_lift_conflict(person.id)
    if not state.has_conflict(round, applicant, person.id) { fail error.not_found() }
    state.must_be_open(round)
    state.conflicts.remove((round, applicant, person.id))
    http.empty(204)
  })
}
