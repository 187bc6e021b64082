// The stored data. A key starts with its round's id, and people are known by their member ids.
import error
import json { Json }
import server/private_rows { Private }
import server/saved_state { Tx }
import server/store
import ./awards { Awards, Limits }
import ./choices { Weight }
import ./curves { Points }
import ./money { Cents }
import ./outcome { Outcome }
import ./rules

pub type Name = Text
  where 1 <= it.char_count() <= 200 and not it.is_blank(),
    "must be 1 to 200 characters, and not blank"

// A round is frozen once closing has begun, and then nothing that goes into its allocation can
// change. The field is still saved under its first name.
pub data Round { title: Name, founder: Text, is_frozen: Bool = false }
pub Round is store.Row { is_frozen as "is_sealed" }

pub data RoundIndexes { founder: store.Index<Text> }

pub RoundIndexes is store.Indexes<Text, Round> {
  fn add_keys(edit self, _id: Text, round: Round) { @founder.add(round.founder) }
}

pub type Role = committee | reviewer | donor
pub Role is Json

// A member's place in a round.
pub data Seat { name: Text, roles: List<Role> }

pub data SeatIndexes { member: store.Index<Text> }

pub SeatIndexes is store.Indexes<(Text, Text), Seat> {
  fn add_keys(edit self, key: (Text, Text), _seat: Seat) { @member.add(key.1) }
}

// `minimum` is the least that the applicant could work with.
pub data Applicant { name: Name, minimum: Cents }

// Anyone with a role can have a conflict, and not only a reviewer. It outlasts their seat, so
// leaving a round and coming back doesn't clear it.
pub data Conflict { reviewer_name: Text }

pub data Drawing { points: Points }

// A donor's weights, by reviewers' ids.
pub data Trust { weights: Map<Text, Weight> = Map() }

pub fn Trust.in_reviewer(self, id: Str) -> Weight { @weights.get(id) else 0 }

// `reviewers` is all that the round had when this was pledged, trusted or not, in order of names.
// It's empty if an earlier release saved the pledge.
pub data Pledge { cents: Cents, trust: Private<Trust>, reviewers: List<Person> = [] }

// A grant whose amount an amendment changed.
pub data Change { applicant: Text, before_cents: Cents, after_cents: Cents }

// `by` is the sender's name.
pub data Amendment { by: Text, reason: Name, limits: Limits, changes: List<Change> }

pub const max_applicants = 200  // in a round
pub const max_amendments = 200  // of a round
pub const max_conflicts = 200   // with an applicant, late ones included

// Any module can find, count and save a `Private` row, but only access.stet can look inside one.
// Curves and pledges are kept while their owners lack the role, so reach them through `people`.
pub data State {
  rounds: store.Table<Text, Round, store.InMemory, RoundIndexes> = store.Table(),

  // by round and member
  seats: store.Table<(Text, Text), Seat, store.InMemory, SeatIndexes> = store.Table(),

  // by round and applicant
  applicants: store.Table<(Text, Text), Applicant> = store.Table(),

  // by round, applicant and member
  conflicts: store.Table<(Text, Text, Text), Conflict> = store.Table(),

  // the same, for those that were declared after closing. Only amendments count them.
  late_conflicts: store.Table<(Text, Text, Text), Conflict> = store.Table(),

  // by round, reviewer and applicant
  curves: store.Table<(Text, Text, Text), Private<Drawing>> = store.Table(),

  // by round and donor
  pledges: store.Table<(Text, Text), Pledge> = store.Table(),

  // by round
  outcomes: store.Table<Text, Outcome> = store.Table(),

  // by round and number, from 1
  amendments: store.Table<(Text, Int), Amendment> = store.Table(),

  // by round, for those that have been amended. Read them through `awards_in`.
  awards: store.Table<Text, Awards> = store.Table(),
}

pub State is store.Tables

pub State is saved_state.Stored {
  keeps_members = true

  fn rules(before: State, after: State, edit tx: Tx) {
    // A new table won't compile until it's listed here. Give it its rules in rules.stet.
    State {
      rounds: _,
      seats: _,
      applicants: _,
      conflicts: _,
      late_conflicts: _,
      curves: _,
      pledges: _,
      outcomes: _,
      amendments: _,
      awards: _,
    } = after

    kept_seats = tx.keeps_rule(
      "only the committee seats people",
      rules.may_change_seats(before, after, tx.user_id),
    )
    proved require kept_seats

    kept_freezing = tx.keeps_rule(
      "only the committee freezes a round",
      rules.may_freeze(before, after, tx.user_id),
    )
    proved require kept_freezing

    kept_applicants = tx.keeps_rule(
      "only the committee enters applicants",
      rules.may_change_applicants(before, after, tx.user_id),
    )
    proved require kept_applicants

    kept_declaring = tx.keeps_rule(
      "only the committee declares someone else's conflict",
      rules.may_declare_conflicts(before, after, tx.user_id),
    )
    proved require kept_declaring

    kept_lifting = tx.keeps_rule(
      "only someone else on the committee lifts a reviewer's conflict",
      rules.may_lift_conflicts(before, after, tx.user_id),
    )
    proved require kept_lifting

    kept_late = tx.keeps_rule(
      "a late conflict is declared like any other, but once its round is closed, and for good",
      rules.may_change_late_conflicts(before, after, tx.user_id),
    )
    proved require kept_late

    kept_curves = tx.keeps_rule(
      "only its reviewer changes a curve, though a merge may move it",
      rules.may_change_curves(before, after, tx.user_id),
    )
    proved require kept_curves

    kept_pledges = tx.keeps_rule(
      "only its donor changes a pledge",
      rules.may_change_pledges(before, after, tx.user_id),
    )
    proved require kept_pledges
    proved require rules.keeps_hidden_weights(before, after)
    proved require rules.records_every_reviewer(before, after)

    kept_leaving = tx.keeps_rule(
      "leaving an open round erases one's work",
      rules.erases_leavers_work(before, after),
    )
    proved require kept_leaving

    kept_withdrawing = tx.keeps_rule(
      "withdrawing an applicant erases its curves",
      rules.erases_withdrawn_curves(before, after),
    )
    proved require kept_withdrawing

    kept_inputs = tx.keeps_rule(
      "nothing that went into a frozen round changes",
      rules.leaves_frozen_rounds_alone(before, after),
    )
    proved require kept_inputs

    kept_frozen =
      tx.keeps_rule("a frozen round stays frozen", rules.unfreezes_nothing(before, after))
    proved require kept_frozen

    kept_outcomes = tx.keeps_rule(
      "an outcome is saved once, after its round is frozen",
      rules.saves_outcomes_once(before, after),
    )
    proved require kept_outcomes

    kept_amendments = tx.keeps_rule(
      "only the committee amends a closed round, and past amendments never change",
      rules.may_amend(before, after, tx.user_id),
    )
    proved require kept_amendments

    kept_awards = tx.keeps_rule(
      "the awards change only along with a new amendment",
      rules.records_changes_to_awards(before, after),
    )
    proved require kept_awards

    rules.check(before, after, edit tx)
  }
}

pub const database = saved_state.Database<State>.new()

// Rounds are never removed, so any id that a seat has led to is here.
pub fn State.round(self, id: Str) -> Round { @rounds.get(id) else panic("a seat's round exists") }

pub fn State.is_frozen(self, round: Str) -> Bool {
  // The rules and the routes both call this, so only this claim would notice a mistake in it.
  claim result == (@rounds.row(round)?.is_frozen == true)

  @rounds.get(round) is some(row) and row.is_frozen
}

// A route calls this before it changes anything that goes into an allocation.
pub fn State.must_be_open(self, round: Str) {
  if @is_frozen(round) { fail not_open() }
}

pub fn not_open() -> error.Error { error.conflict("This round is closed.") }

pub type Status = open | closing | closed
pub Status is Json

pub fn State.status(self, round: Str) -> Status {
  if @outcomes.has(round) { :closed } else if @is_frozen(round) { :closing } else { :open }
}

// How a round's grants stand now, or none if it isn't closed.
pub fn State.awards_in(self, round: Str) -> Awards? {
  // The rules and the routes both call this, so only these claims would notice a mistake in it.
  claim if @awards.row(round) is some(saved) { result is some(found) and identical(found, saved) }
  claim if @awards.row(round) is none {
    result?.outcome == @outcomes.row(round) and if result is some(found) { found.limits.is_empty() }
  }

  @awards.get(round) else @outcomes.get(round).map(outcome => Awards { outcome })
}

// The same, for a route that refuses a round that isn't closed.
pub fn State.current_awards(self, round: Str) -> Awards { @awards_in(round) else fail not_closed() }

// What closing gave, whatever has been amended since.
pub fn State.saved_outcome(self, round: Str) -> Outcome {
  @outcomes.get(round) else fail not_closed()
}

fn not_closed() -> error.Error {
  error.conflict("this round isn't closed yet", code: "not_closed")
}

pub fn State.has_role(self, round: Str, member: Str, role: Role) -> Bool {
  // The rules and the routes both call this, so only this claim would notice a mistake in it.
  claim result == (@seats.row((round, member)) is some(seat) and seat.roles.has(role))

  @seats.get((round, member)) is some(seat) and seat.roles.has(role)
}

// Whether a conflict stands, however late it was declared.
pub fn State.has_conflict(self, round: Str, applicant: Str, member: Str) -> Bool {
  @conflicts.has((round, applicant, member)) or @late_conflicts.has((round, applicant, member))
}

pub data Person { id: Text, name: Text }

// The list has each member with this role once, but for `without`, and has nobody else.
pub spec fn State.are_people(
  self,
  round: Str,
  role: Role,
  people: [Person],
  without: Str?,
) -> Bool {
  (every person in people {
    @seats.row((round, person.id)) is some(seat)
      and seat.roles.has(role)
      and seat.name == person.name
      and without != some(person.id[..])
  })
    and (every id: Text {
      if @seats.row((round, id)) is some(seat)
          and seat.roles.has(role)
          and without != some(id[..]) {
        any person in people { person.id == id }
      }
    })
    and every j in 0..people.size {
      every i in 0..j { people[i].id != people[j].id }
    }
}

// Everyone who has a role in a round, in order of their names.
pub fn State.people(self, round: Str, role: Role) -> List<Person> {
  claim @are_people(round, role, result, without: none)
  claim every i in 1..result.size {
    result[i - 1].name.lower_ascii() <= result[i].name.lower_ascii()
  }

  rows = @seats.all().under(round).to_list()

  // The walk has each of the round's seats once. Filtering and sorting then repeat nobody.
  prove every (key, seat) in rows { key.0 == round and @seats.row(key) == some(seat) }
  prove every j in 0..rows.size {
    every i in 0..j { rows[i].0.1 != rows[j].0.1 }
  }

  prove every id: Text {
    if @seats.row((round, id)) is some(seat) {
      any (key, listed) in rows { key.1 == id and listed == seat }
    }
  }

  people = rows
    .filter(((_, seat)) => seat.roles.has(role))
    .map((((_, id), seat)) => Person { id, name: seat.name })
  prove every j in 0..people.size {
    every i in 0..j { people[i].id != people[j].id }
  }

  prove @are_people(round, role, people, without: none)
  people.sorted_by(person => person.name.lower_ascii())
}

// The list has each of the round's applicants once, as it's stored, and has no others.
pub spec fn State.are_applicants(self, round: Str, applicants: [(Text, Applicant)]) -> Bool {
  (every (id, applicant) in applicants { @applicants.row((round, id)) == some(applicant) })
    and (every id: Text {
      if @applicants.row((round, id)) is not none {
        any (listed, _) in applicants { listed == id }
      }
    })
    and every j in 0..applicants.size {
      every i in 0..j { applicants[i].0 != applicants[j].0 }
    }
}

// A round's applicants with their ids, in the order that they were entered.
pub fn State.applicants_in(self, round: Str) -> List<(Text, Applicant)> {
  claim @are_applicants(round, result)

  @applicants.all().under(round).to_list().map((((_, id), applicant)) => (id, applicant))
}

pub fn State.must_have_applicant(self, round: Str, applicant: Str) {
  if not @applicants.has((round, applicant)) { fail error.not_found("there's no such applicant") }
}

pub fn State.must_have_reviewer(self, round: Str, member: Str) {
  if not @has_role(round, member, :reviewer) { fail error.not_found("there's no such reviewer") }
}

// A donor who hasn't pledged has supplied nothing.
pub fn State.pledged(self, round: Str, donor: Str) -> Cents {
  @pledges.get((round, donor))?.cents else 0
}
