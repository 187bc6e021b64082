// The routes by which reviewers draw their sealed curves.
import error
import json { Json }
import server/http { Request, Response, SignedIn }
import server/private_rows { Private }
import server/verbs { Verbs }
import ./access
import ./curves { Points }
import ./state { database, Drawing, State }

pub fn add_routes(edit router: http.Router<Text>) {
  router.read("GET /rounds/:round/curves", list)
  router.write("PUT /rounds/:round/applicants/:applicant/curve", draw)
  router.write("DELETE /rounds/:round/applicants/:applicant/curve", erase)
}

data NewCurve is Json { points: Points }

// `points` is none for an applicant that the reviewer hasn't drawn a curve for.
data CurveReply { applicant: Text, name: Text, has_conflict: Bool, points: Points? }
pub data CurvesReply { curves: List<CurveReply> }
CurveReply is Json { writes_null = true }
CurvesReply is Json

fn list(caller: SignedIn<Text>, request: Request, round: Str) -> CurvesReply {
  database.read(request, state => curves_for(state, caller, round))
}

pub fn curves_for(state: State, caller: SignedIn<Text>, round: Str) -> CurvesReply {
  viewer = access.viewer_for(state, caller, round)
  viewer.must_be(:reviewer)
  CurvesReply {
    curves: state.applicants_in(round).map(((id, applicant)) => CurveReply {
      applicant: id,
      name: applicant.name,
      has_conflict: state.has_conflict(round, id, viewer.id),
      points: access.own_curve(state, viewer, id),
    }),
  }
}

fn draw(
  caller: SignedIn<Text>,
  request: Request,
  round: Str,
  applicant: Str,
  new: NewCurve,
) -> Response {
  database.write(request, caller, (state, tx) => {
    access.writer_for(state, tx, round).must_be(:reviewer)
    state.must_have_applicant(round, applicant)
    if state.has_conflict(round, applicant, tx.user_id) {
      fail error.conflict("you have a conflict with this applicant", code: "conflict_of_interest")
    }

    curve = Private(tx.user_id, Drawing { points: new.points })
    if state.curves.get((round, tx.user_id, applicant)) != curve { state.must_be_open(round) }
    state.curves.put((round, tx.user_id, applicant), curve)
    http.empty(204)
  })
}

fn erase(caller: SignedIn<Text>, request: Request, round: Str, applicant: Str) -> Response {
  database.write(request, caller, (state, tx) => {
    access.writer_for(state, tx, round).must_be(:reviewer)
    _ = error.found(state.curves.get((round, tx.user_id, applicant)))
    state.must_be_open(round)
    state.curves.remove((round, tx.user_id, applicant))
    http.empty(204)
  })
}
