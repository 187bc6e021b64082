// Who may do what. Every route of a round starts by getting a Viewer here.
import error
import server/http
import server/private_rows
import server/saved_state { Tx }
import ./curves { Points }
import ./state { Role, State, Trust }

// Someone with a seat in a round.
pub check Viewer { pub readonly round: Text, pub readonly id: Text, roles: List<Role> }

// To anyone without a seat, a round doesn't exist.
fn seated(state: State, round: Str, id: Str) -> Viewer {
  Viewer { round, id, roles: error.found(state.seats.get((round, id))).roles }
}

pub fn viewer_for(state: State, caller: http.SignedIn<Text>, round: Str) -> Viewer {
  seated(state, round, caller.id)
}

// The same inside a change, for whoever is making it.
pub fn writer_for(state: State, tx: Tx, round: Str) -> Viewer { seated(state, round, tx.user_id) }

pub fn Viewer.must_be(self, role: Role) {
  if not @roles.has(role) {
    fail error.forbidden("your role doesn't allow this", code: "wrong_role")
  }
}

// A reviewer may declare their own conflicts, and the committee may declare anyone's.
pub fn Viewer.must_be_able_to_declare_conflict(self, reviewer: Str) {
  if reviewer != @id { @must_be(:committee) }
}

pub fn Viewer.must_be_able_to_lift_conflict(self, reviewer: Str) {
  @must_be(:committee)
  if reviewer == @id {
    fail error.forbidden("someone else has to lift your conflict", code: "own_conflict")
  }
}

pub fn own_curve(state: State, viewer: Viewer, applicant: Str) -> Points? {
  sealed = try state.curves.get((viewer.round, viewer.id, applicant))
  sealed.read(private_rows.read_as(viewer.id))?.points
}

pub fn own_trust(state: State, viewer: Viewer) -> Trust {
  pledge = state.pledges.get((viewer.round, viewer.id)) else return Trust {}
  pledge.trust.read(private_rows.read_as(viewer.id)) else panic("a pledge belongs to its donor")
}
