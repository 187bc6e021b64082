// Who may do what. Every route of a round starts by getting a Viewer here, and only this module
// opens the sealed curves and weights.
import error
import server/http
import server/private_rows
import server/saved_state { Tx }
import ./allocation { Contest, Donor }
import ./choices { Opinion }
import ./curves { Curve, Points }
import ./outcome { Entrant, Outcome }
import ./state { Applicant, Person, Role, State, Trust }

// Someone with a seat in a round.
pub check Viewer {
  pub readonly round: Text,
  pub readonly id: Text,
  pub readonly name: Text,
  roles: List<Role>,
}

// To anyone without a seat, a round doesn't exist.
fn seated(state: State, round: Str, id: Str) -> Viewer {
  seat = error.found(state.seats.get((round, id)))
  Viewer { round, id, name: seat.name, roles: seat.roles }
}

pub fn viewer_for(state: State, caller: http.SignedIn<Text>, round: Str) -> Viewer {
  seated(state, round, caller.id)
}

// The same inside a change, for whoever is making it.
pub fn writer_for(state: State, tx: Tx, round: Str) -> Viewer { seated(state, round, tx.user_id) }

pub fn Viewer.must_be(self, role: Role) {
  if not @roles.has(role) {
    fail error.forbidden("your role doesn't allow this", code: "wrong_role")
  }
}

// People are seated without being asked, so anyone may leave.
pub fn Viewer.must_be_able_to_seat(self, member: Str, roles: [Role]) {
  if not (member == @id and roles.is_empty()) { @must_be(:committee) }
}

// A reviewer may declare their own conflicts, and the committee may declare anyone's.
pub fn Viewer.must_be_able_to_declare_conflict(self, reviewer: Str) {
  if reviewer != @id { @must_be(:committee) }
}

pub fn Viewer.must_be_able_to_lift_conflict(self, reviewer: Str) {
  @must_be(:committee)
  if reviewer == @id {
    fail error.forbidden("someone else has to lift your conflict", code: "own_conflict")
  }
}

pub fn own_curve(state: State, viewer: Viewer, applicant: Str) -> Points? {
  unseal_curve(state, viewer.round, viewer.id, applicant)
}

pub fn own_trust(state: State, viewer: Viewer) -> Trust {
  unseal_trust(state, viewer.round, viewer.id)
}

// Allocates a sealed round's money, as if the reviewer `without` had never taken part. This opens
// everyone's curves and weights, and only the outcome leaves it.
pub fn allocate(state: State, viewer: Viewer, without: Str? = none) -> Outcome {
  require viewer.roles.has(:committee) and state.is_sealed(viewer.round)

  round = viewer.round
  applicants = state.applicants_in(round)
  reviewers = state.people(round, :reviewer).filter(reviewer => without != some(reviewer.id[..]))
  donors = state.people(round, :donor)
  contest = contest_for(state, round, applicants, reviewers, donors)
  entrants = applicants.map(((id, applicant)) => Entrant { id, name: applicant.name })
  outcome.decide(contest, entrants, donors.map(donor => donor.name))
}

fn contest_for(
  state: State,
  round: Str,
  applicants: [(Text, Applicant)],
  reviewers: [Person],
  donors: [Person],
) -> Contest {
  // Every stored conflict reaches the allocation, at its reviewer's and its applicant's positions.
  claim result.opinions.size == reviewers.size and result.minimums.size == applicants.size
  claim every r, reviewer in reviewers {
    every a, (applicant, _) in applicants {
      result.opinions[r][a].has_conflict
        == (state.conflicts.row((round, applicant, reviewer.id)) is not none)
    }
  }

  Contest {
    minimums: applicants.map(((_, applicant)) => applicant.minimum),
    opinions: reviewers.map(reviewer => applicants.map(((applicant, _)) => Opinion {
      curve: unseal_curve(state, round, reviewer.id, applicant).map(points => Curve(points)),
      has_conflict: state.conflicts.has((round, applicant, reviewer.id)),
    })),
    donors: donors.map(donor => {
      trust = unseal_trust(state, round, donor.id)
      Donor {
        funds: state.pledged(round, donor.id),
        weights: reviewers.map(reviewer => trust.in_reviewer(reviewer.id)),
      }
    }),
  }
}

fn unseal_curve(state: State, round: Str, reviewer: Str, applicant: Str) -> Points? {
  sealed = try state.curves.get((round, reviewer, applicant))
  (sealed.read(private_rows.read_as(reviewer)) else panic("a curve belongs to its reviewer")).points
}

fn unseal_trust(state: State, round: Str, donor: Str) -> Trust {
  pledge = state.pledges.get((round, donor)) else return Trust {}
  pledge.trust.read(private_rows.read_as(donor)) else panic("a pledge belongs to its donor")
}
