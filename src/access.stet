// Who may do what. Every route of a round starts by getting a Viewer here, and only this module
// opens the sealed curves and weights.
import error
import server/http
import server/private_rows { Private }
import server/saved_state { Tx }
import server/verbs
import ./allocation { Contest, Donor }
import ./awards { Awards, Limits }
import ./choices { Opening, Opinion }
import ./curves { Curve, Points }
import ./founders
import ./outcome { Entrant, Outcome }
import ./state { Applicant, database, Drawing, Person, Role, State, Trust }

// A caller who may found rounds. Others are refused before their request is read.
pub check Founder { pub readonly caller: http.SignedIn<Text> }

pub Founder is verbs.Caller<Text> {
  checks = ["founder"]
  fn admit(take by: http.SignedIn<Text>, _given: (), edit _tx: verbs.NoDatabase) -> Founder {
    if not founders.may_found(database.members(), by.id) {
      fail error.forbidden("this server doesn't let you found rounds", code: "not_a_founder")
    }

    Founder { caller: by }
  }
}

// Someone with a seat in a round.
pub check Viewer {
  pub readonly round: Text,
  pub readonly id: Text,
  pub readonly name: Text,
  roles: List<Role>,
}

// To anyone without a seat, a round doesn't exist.
fn seated(state: State, round: Str, id: Str) -> Viewer {
  seat = error.found(state.seats.get((round, id)))
  Viewer { round, id, name: seat.name, roles: seat.roles }
}

pub fn viewer_for(state: State, caller: http.SignedIn<Text>, round: Str) -> Viewer {
  seated(state, round, caller.id)
}

// The same inside a change, for whoever is making it.
pub fn writer_for(state: State, tx: Tx, round: Str) -> Viewer { seated(state, round, tx.user_id) }

pub fn Viewer.must_be(self, role: Role) {
  if not @roles.has(role) {
    fail error.forbidden("your role doesn't allow this", code: "wrong_role")
  }
}

// People are seated without being asked, so anyone may leave.
pub fn Viewer.must_be_able_to_remove(self, member: Str) {
  if member != @id { @must_be(:committee) }
}

// Anyone may declare their own conflicts, and the committee may declare anyone's.
pub fn Viewer.must_be_able_to_declare_conflict(self, member: Str) {
  if member != @id { @must_be(:committee) }
}

pub fn Viewer.must_be_able_to_lift_conflict(self, member: Str) {
  @must_be(:committee)
  if member == @id {
    fail error.forbidden("someone else has to lift your conflict", code: "own_conflict")
  }
}

pub fn own_curve(state: State, viewer: Viewer, applicant: Str) -> Points? {
  unseal_curve(state, viewer.round, viewer.id, applicant)
}

pub fn own_trust(state: State, viewer: Viewer) -> Trust {
  unseal_trust(state, viewer.round, viewer.id)
}

// Whether a merge gives up a reviewer's curve for the kept entry, for their curve for the
// duplicate. This opens both, so nothing that anyone else is sent may depend on the answer.
pub fn gives_way(kept: Private<Drawing>, duplicate: Private<Drawing>) -> Bool {
  claim result == (not has_value(kept) and has_value(duplicate))

  is_worthless(kept) and not is_worthless(duplicate)
}

// A curve never rises, so its first point decides.
fn is_worthless(sealed: Private<Drawing>) -> Bool {
  drawing = sealed.read(private_rows.read_as(sealed.owner)) else panic("its owner can read a row")
  drawing.points[0].value == 0
}

// Allocates a frozen round's money, as if the reviewer `without` had never taken part. This opens
// everyone's curves and weights, and only the outcome leaves it.
pub fn allocate(state: State, viewer: Viewer, without: Str? = none) -> Outcome {
  require viewer.roles.has(:committee) and state.is_frozen(viewer.round)

  // The outcome reports the allocation of what's stored.
  spec gathered = gather(state, viewer.round, :closing, without)
  claim outcome.reports(
    result,
    allocation.allocate(gathered.contest),
    gathered.donors.map(donor => donor.name),
  )
  claim result.grants.size == gathered.applicants.size
    and every a, (id, applicant) in gathered.applicants {
      result.grants[a].applicant == id and result.grants[a].name == applicant.name
    }

  // Each donor's stored pledge is accounted for under their name, and there's no other money.
  claim result.balances_by_name()
  claim result.donors.size == state.people(viewer.round, :donor).size
  claim every d, donor in state.people(viewer.round, :donor) {
    result.donors[d].donor == donor.name
      and result.donors[d].supplied_cents
        == (state.pledges.row((viewer.round, donor.id))?.cents else 0)
  }

  // Each grant is nothing, or at least the minimum that's stored under its applicant's id.
  claim every grant in result.grants {
    state.applicants.row((viewer.round, grant.applicant)) is some(applicant)
      and (grant.cents == 0 or grant.cents >= applicant.minimum)
  }

  gather(state, viewer.round, :closing, without).decide()
}

// Amends a closed round's awards. This opens everyone's curves and weights too, and only the awards
// leave it.
pub fn amend(state: State, viewer: Viewer, before: Awards, listed: Limits) -> Awards {
  require viewer.roles.has(:committee) and state.is_frozen(viewer.round)
  proved require every limit in listed {
    not before.is_below_minimum(limit) and not before.is_raised_by(limit)
  }

  // It's amended by the same stored curves, weights and conflicts as closing was, and by any late
  // conflicts too.
  claim identical(
    result,
    before.amended(listed, gather(state, viewer.round, :amending, without: none).contest),
  )

  gathered = gather(state, viewer.round, :amending, without: none)
  if not gathered.lines_up_with(before.outcome) { panic("a closed round keeps its order") }
  before.amended(listed, gathered.contest)
}

// A round's contest, and who is at each of its positions.
data Gathered {
  applicants: List<(Text, Applicant)>,
  reviewers: List<Person>,
  donors: List<Person>,
  contest: Contest,
}

fn Gathered.decide(self) -> Outcome {
  entrants = @applicants.map(((id, applicant)) => Entrant { id, name: applicant.name })
  outcome.decide(@contest, entrants, @donors.map(donor => donor.name))
}

fn Gathered.lines_up_with(self, saved: Outcome) -> Bool {
  saved.grants.map(grant => grant.applicant) == @applicants.map(((id, _)) => id)
    and saved.donors.map(account => account.donor) == @donors.map(donor => donor.name)
}

// The test of removing a reviewer replays closing, so only an amendment counts late conflicts.
type Occasion = closing | amending

fn gather(state: State, round: Str, occasion: Occasion, without: Str?) -> Gathered {
  // Everyone in the round takes part once, and only `without` is left out.
  claim state.are_applicants(round, result.applicants)
  claim state.are_people(round, :reviewer, result.reviewers, without)
  claim state.are_people(round, :donor, result.donors, without: none)

  // All that they stored reaches the contest, at their own positions.
  claim result.contest.minimums == result.applicants.map(((_, applicant)) => applicant.minimum)
  claim every opening in result.contest.openings { opening == Opening {} }
  claim result.contest.opinions.size == result.reviewers.size
  claim every r, reviewer in result.reviewers {
    every a, (applicant, _) in result.applicants {
      is_stored_opinion(
        state,
        round,
        occasion,
        reviewer.id,
        applicant,
        result.contest.opinions[r][a],
      )
    }
  }

  claim result.contest.donors.size == result.donors.size
  claim every d, donor in result.donors {
    is_stored_pledge(state, round, donor.id, result.reviewers, result.contest.donors[d])
  }

  applicants = state.applicants_in(round)
  reviewers = state.people(round, :reviewer).filter(reviewer => without != some(reviewer.id[..]))
  donors = state.people(round, :donor)
  contest = Contest {
    minimums: applicants.map(((_, applicant)) => applicant.minimum),
    openings: List.filled(applicants.size, Opening {}),
    opinions: reviewers.map(reviewer => applicants.map(((applicant, _)) => Opinion {
      curve: unseal_curve(state, round, reviewer.id, applicant).map(points => Curve(points)),
      has_conflict: match occasion {
        :closing => state.conflicts.has((round, applicant, reviewer.id))
        :amending => state.has_conflict(round, applicant, reviewer.id)
      },
    })),
    donors: donors.map(donor => {
      trust = unseal_trust(state, round, donor.id)
      Donor {
        funds: state.pledged(round, donor.id),
        weights: reviewers.map(reviewer => trust.in_reviewer(reviewer.id)),
      }
    }),
  }

  Gathered { applicants, reviewers, donors, contest }
}

spec fn is_stored_opinion(
  state: State,
  round: Str,
  occasion: Occasion,
  reviewer: Str,
  applicant: Str,
  opinion: Opinion,
) -> Bool {
  opinion.has_conflict
      == (state.conflicts.row((round, applicant, reviewer)) is not none
        or (occasion is :amending
          and state.late_conflicts.row((round, applicant, reviewer)) is not none))
    and match state.curves.row((round, reviewer, applicant)) {
      none => opinion.curve is none
      some(sealed) => sealed.read(private_rows.read_as(reviewer)) is some(drawing)
        and opinion.curve is some(curve)
        and curve.points == drawing.points
    }
}

spec fn is_stored_pledge(
  state: State,
  round: Str,
  id: Str,
  reviewers: [Person],
  donor: Donor,
) -> Bool {
  donor.weights.size == reviewers.size and match state.pledges.row((round, id)) {
    none => donor.funds == 0 and every weight in donor.weights { weight == 0 }
    some(pledge) => donor.funds == pledge.cents
      and pledge.trust.read(private_rows.read_as(id)) is some(trust)
      and every r, reviewer in reviewers {
        donor.weights[r] == (trust.weights.get(reviewer.id) else 0)
      }
  }
}

// There's a curve, and it isn't 0 throughout.
pub spec fn has_value(curve: Private<Drawing>?) -> Bool {
  curve is some(sealed)
    and sealed.read(private_rows.read_as(sealed.owner)) is some(drawing)
    and any point in drawing.points { point.value > 0 }
}

fn unseal_curve(state: State, round: Str, reviewer: Str, applicant: Str) -> Points? {
  sealed = try state.curves.get((round, reviewer, applicant))
  (sealed.read(private_rows.read_as(reviewer)) else panic("a curve belongs to its reviewer")).points
}

fn unseal_trust(state: State, round: Str, donor: Str) -> Trust {
  pledge = state.pledges.get((round, donor)) else return Trust {}
  pledge.trust.read(private_rows.read_as(donor)) else panic("a pledge belongs to its donor")
}
