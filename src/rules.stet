// The rules that every change to the stored data has to pass, whichever route makes it. If one is
// broken, nothing is saved. A rule with a message is the refusal that the client gets, as a 409.
// The others are for the day that a route forgets its own check, and give a 500.
//
// The rules above `check` are proved of every route, by `State.rules` in state.stet. Those from
// `check` on are only checked as the server runs.
import server/private_rows
import server/saved_state { Tx }
import ./access
import ./awards { Awards }
import ./founders
import ./outcome { Outcome }
import ./state { max_amendments, max_applicants, max_conflicts, Role, State }

pub fn may_change_seats(before: State, after: State, author: Str) -> Bool {
  after.seats.all_changes(before.seats, ((round, member), _, seat) => {
    is_leaving = member == author and seat is none
    before.has_role(round, author, :committee) or not before.rounds.has(round) or is_leaving
  })
}

pub fn may_freeze(before: State, after: State, author: Str) -> Bool {
  after.rounds.all_changes(before.rounds, (round, _, _) => {
    not after.is_frozen(round) or before.has_role(round, author, :committee)
  })
}

pub fn may_change_applicants(before: State, after: State, author: Str) -> Bool {
  after.applicants.all_changes(before.applicants, ((round, _), _, _) => {
    before.has_role(round, author, :committee)
  })
}

pub fn may_declare_conflicts(before: State, after: State, author: Str) -> Bool {
  after.conflicts.all_changes(before.conflicts, ((round, _, reviewer), _, conflict) => {
    conflict is none or reviewer == author or before.has_role(round, author, :committee)
  })
}

pub fn may_lift_conflicts(before: State, after: State, author: Str) -> Bool {
  after.conflicts.all_changes(before.conflicts, ((round, applicant, reviewer), _, conflict) => {
    conflict is not none
      or not after.applicants.has((round, applicant))
      or (reviewer != author and before.has_role(round, author, :committee))
  })
}

pub fn may_change_late_conflicts(before: State, after: State, author: Str) -> Bool {
  after.late_conflicts.all_changes(before.late_conflicts, ((round, _, reviewer), earlier, _) => {
    earlier is none
      and before.outcomes.has(round)
      and (reviewer == author or before.has_role(round, author, :committee))
  })
}

// Its reviewer changes a curve only while they have the role. Otherwise it's moved only by a merge,
// and erased only along with their seat or its applicant. Setting roles, even their own, does
// neither.
pub fn may_change_curves(before: State, after: State, author: Str) -> Bool {
  after.curves.all_changes(before.curves, ((round, reviewer, applicant), _, curve) => {
    seat = after.seats.get((round, reviewer))
    has_applicant = after.applicants.has((round, applicant))
    is_at_work = reviewer == author
      and after.has_role(round, reviewer, :reviewer)
      and seat == before.seats.get((round, reviewer))
    match curve {
      some(sealed) => has_applicant
        and ((is_at_work and sealed.owner == reviewer)
          or (seat is not none and is_moved_curve(before, after, round, reviewer, applicant)))
      none => is_at_work or seat is none or not has_applicant
    }
  })
}

// The reviewer's curve for `kept` is now just the one that they had for an applicant that this
// change removes, and any conflict that they had with that applicant has come along. If it replaces
// a curve, that one had no value, and this one has some.
fn is_moved_curve(before: State, after: State, round: Str, reviewer: Str, kept: Str) -> Bool {
  moved = after.curves.get((round, reviewer, kept)) else return false
  if before.curves.get((round, reviewer, kept)) is some(own) and not access.gives_way(own, moved) {
    return false
  }

  // `all_changes` is false if any applicant that changed is the one that the curve came from.
  not after.applicants.all_changes(before.applicants, ((its_round, duplicate), _, row) => {
    is_source = its_round == round
      and row is none
      and before.curves.get((round, reviewer, duplicate)) == moved
      and (after.conflicts.has((round, kept, reviewer))
        or not before.conflicts.has((round, duplicate, reviewer)))
    not is_source
  })
}

pub fn may_change_pledges(before: State, after: State, author: Str) -> Bool {
  after.pledges.all_changes(before.pledges, ((round, donor), _, pledge) => match pledge {
    some(new) =>
      donor == author and new.trust.owner == donor and after.has_role(round, donor, :donor)
    none => not after.seats.has((round, donor))
  })
}

// A donor can't see or set their weight for someone who is in the round but isn't a reviewer, so no
// change to their pledge alters it. This is proved and never run, so it opens nothing.
pub spec fn keeps_hidden_weights(before: State, after: State) -> Bool {
  every key: (Text, Text, Text) {
    (round, donor, member) = key
    if after.pledges.row((round, donor)) is not none
        and after.seats.row((round, member)) is some(seat)
        and not seat.roles.has(:reviewer) {
      saved_weight(after, round, donor, member) == saved_weight(before, round, donor, member)
    }
  }
}

pub spec fn saved_weight(state: State, round: Str, donor: Str, member: Str) -> Int {
  pledge = state.pledges.row((round, donor)) else return 0
  trust = pledge.trust.read(private_rows.read_as(donor)) else return 0
  trust.weights.get(member) else 0
}

// The committee sees who is in a pledge's `reviewers`, so it has all of them, trusted or not.
pub spec fn records_every_reviewer(before: State, after: State) -> Bool {
  every key: (Text, Text) {
    if after.pledges.row(key) is some(pledge) and before.pledges.row(key) != some(pledge) {
      after.are_people(key.0, :reviewer, pledge.reviewers, without: none)
    }
  }
}

// Whoever leaves an open round takes all of their work along, whatever their roles were by then.
pub fn erases_leavers_work(before: State, after: State) -> Bool {
  after.seats.all_changes(before.seats, ((round, member), _, seat) => {
    seat is not none
      or before.is_frozen(round)
      or (after.curves.count_under((round, member)) == 0 and not after.pledges.has((round, member)))
  })
}

// Nobody in a round keeps a curve for an applicant that's withdrawn, whatever their roles.
pub fn erases_withdrawn_curves(before: State, after: State) -> Bool {
  after.applicants.all_changes(before.applicants, ((round, applicant), _, row) => {
    row is not none or after.seats.keys_in(:under(round))
      .all(((_, member)) => { not after.curves.has((round, member, applicant)) })
  })
}

pub fn leaves_frozen_rounds_alone(before: State, after: State) -> Bool {
  // The committee can still change, since it has no part in the allocation. Names do, since they
  // set the order of turns, and say whose money is whose.
  same_people = after.seats.all_changes(before.seats, ((round, member), earlier, seat) => {
    not before.is_frozen(round) or [Role.reviewer, Role.donor].all(role => {
      had_role = before.has_role(round, member, role)
      after.has_role(round, member, role) == had_role
        and (not had_role or seat?.name == earlier?.name)
    })
  })

  same_people
    and after.applicants.all_changes(before.applicants, (key, _, _) => not before.is_frozen(key.0))
    and after.conflicts.all_changes(before.conflicts, (key, _, _) => not before.is_frozen(key.0))
    and after.curves.all_changes(before.curves, (key, _, _) => not before.is_frozen(key.0))
    and after.pledges.all_changes(before.pledges, (key, _, _) => not before.is_frozen(key.0))
}

pub fn unfreezes_nothing(before: State, after: State) -> Bool {
  after.rounds.all_old_rows(before.rounds, round => not round.is_frozen)
}

pub fn saves_outcomes_once(before: State, after: State) -> Bool {
  after.outcomes.all_changes(
    before.outcomes,
    (round, earlier, _) => earlier is none and before.is_frozen(round),
  )
}

pub fn may_amend(before: State, after: State, author: Str) -> Bool {
  after.amendments.all_changes(before.amendments, ((round, _), earlier, _) => {
    earlier is none and before.outcomes.has(round) and before.has_role(round, author, :committee)
  })
}

pub fn records_changes_to_awards(before: State, after: State) -> Bool {
  after.awards.all_changes(before.awards, (round, _, saved) => {
    next = (round, before.amendments.count_under(round) + 1)
    saved is not none and after.amendments.has(next) and not before.amendments.has(next)
  })
}

// The rules that aren't proved of every route.
pub fn check(before: State, after: State, edit tx: Tx) {
  tx.guard_rule(
    "only those whom the operator lists found rounds",
    after.rounds.all_changes(before.rounds, (_, earlier, _) => {
      earlier is not none or founders.may_found(tx.members, tx.user_id)
    }),
  )

  check_outcomes(before, after, edit tx)
  check_awards(before, after, edit tx)
  check_sizes(before, after, edit tx)
}

// Whether each outcome that this change saves, by closing or by amending, passes the test.
fn all_new_outcomes(before: State, after: State, passes: fn(Str, Outcome) -> Bool) -> Bool {
  after.outcomes.all_changes(before.outcomes, (round, _, saved) => {
    saved is some(outcome) and passes(round, outcome)
  })
    and after.awards.all_changes(before.awards, (round, _, saved) => {
      saved is some(amended) and passes(round, amended.outcome)
    })
}

// The allocation knows people only by their positions. These compare what comes out of it with the
// stored pledges and applicants, by name and by id.
fn check_outcomes(before: State, after: State, edit tx: Tx) {
  tx.guard_rule(
    "grants plus unspent money equal the funds supplied",
    all_new_outcomes(before, after, (round, outcome) => is_balanced(after, round, outcome)),
  )

  tx.guard_rule(
    "an applicant gets its minimum or nothing",
    all_new_outcomes(before, after, (round, outcome) => {
      outcome.grants.all(grant => {
        after.applicants.get((round, grant.applicant)) is some(applicant)
          and (grant.cents == 0 or grant.cents >= applicant.minimum)
      })
    }),
  )
}

fn is_balanced(state: State, round: Str, outcome: Outcome) -> Bool {
  donors = state.people(round, :donor)
  pledged = donors.sum(donor => Int(state.pledged(round, donor.id)))
  each_donor_adds_up = donors.all(donor => {
    outcome.account_of(donor.name) is some(account)
      and account.supplied_cents == state.pledged(round, donor.id)
      and outcome.grants.sum(grant => grant.share_of(donor.name)) + account.unspent_cents
        == account.supplied_cents
  })

  outcome.granted() + outcome.unspent() == pledged
    and each_donor_adds_up
    and outcome.grants.all(grant => grant.shares.sum(share => share.cents) == grant.cents)
}

fn check_awards(before: State, after: State, edit tx: Tx) {
  tx.guard_rule(
    "no grant is above its limit, and limits only go down",
    after.awards.all_changes(before.awards, (round, _, saved) => {
      saved is some(now) and before.awards_in(round) is some(was) and keeps_limits(was, now)
    }),
  )

  tx.guard_rule(
    "only a limit below a grant lowers it, or any share of it",
    after.awards.all_changes(before.awards, (round, _, saved) => {
      saved is some(now) and before.awards_in(round) is some(was) and keeps_grants(was, now)
    }),
  )
}

fn keeps_limits(was: Awards, now: Awards) -> Bool {
  was.limits.all((id, earlier) => now.limits.get(id) is some(limit) and limit <= earlier)
    and now.outcome.grants.all(grant => {
      not (now.limits.get(grant.applicant) is some(limit) and grant.cents > limit)
    })
}

fn keeps_grants(was: Awards, now: Awards) -> Bool {
  was.outcome.grants.all(earlier => {
    grant =
      now.outcome.grants.first_where(it => it.applicant == earlier.applicant) else return false
    if now.limits.get(grant.applicant) is some(limit) and limit < earlier.cents { return true }
    grant.cents >= earlier.cents
      and earlier.shares.all(share => grant.share_of(share.donor) >= share.cents)
  })
}

// These limits bound what one member can store, and how long an allocation takes. A rule's name and
// message have to be literals, so change their numbers along with the constants.
fn check_sizes(before: State, after: State, edit tx: Tx) {
  tx.guard_rule(
    "a member founds at most 1,000 rounds",
    after.rounds.count_by(it => it.founder, tx.user_id) <= 1_000,
    message: "You have founded too many rounds.",
  )

  tx.guard_rule(
    "a round has at most 50 people in each role",
    after.seats.all_changes(before.seats, ((round, _), _, _) => {
      Role.all.all(role => after.people(round, role).size <= 50)
    }),
    message: "A round can have at most 50 people in each role.",
  )

  tx.guard_rule(
    "a round has a committee",
    after.seats.all_changes(before.seats, ((round, _), _, _) => {
      not after.people(round, :committee).is_empty()
    }),
    message: "A round has to keep someone on its committee.",
  )

  tx.guard_rule(
    "a round has at most 200 applicants",
    after.applicants.all_changes(before.applicants, ((round, _), _, _) => {
      after.applicants.count_under(round) <= max_applicants
    }),
    message: "A round can have at most 200 applicants.",
  )

  tx.guard_rule(
    "an applicant has at most 200 conflicts",
    after.conflicts.all_changes(before.conflicts, (key, _, _) => conflicts_fit(after, key.0, key.1))
      and after.late_conflicts.all_changes(before.late_conflicts, (key, _, _) => {
        conflicts_fit(after, key.0, key.1)
      }),
    message: "An applicant can have at most 200 conflicts.",
  )

  tx.guard_rule(
    "a round has at most 200 amendments",
    after.amendments.all_changes(before.amendments, ((round, _), _, _) => {
      after.amendments.count_under(round) <= max_amendments
    }),
  )
}

fn conflicts_fit(state: State, round: Str, applicant: Str) -> Bool {
  state.conflicts.count_under((round, applicant))
      + state.late_conflicts.count_under((round, applicant))
    <= max_conflicts
}
