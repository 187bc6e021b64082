// These tests break each rule on purpose. The routes never break most of them, so nothing else
// would notice if one were weakened.
import settings
import server/private_rows { Private }
import ./awards { Limit, Limits }
import ./curves { Point, Points, Value }
import ./founders { Founders }
import ./money { Cents }
import ./outcome { Account, Grant, Outcome, Share }
import ./state { Amendment, Applicant, Conflict, Drawing, Name, Pledge, Round, Seat, Trust }

with settings.Given = settings.give(Founders { names: none })

fn State.seat(edit self, member: Str, role: Role) {
  @seats.put(("spring", member), Seat { name: member, roles: [role] })
}

fn State.enter(edit self, applicant: Str) {
  @applicants.put(("spring", applicant), Applicant { name: "Pantry", minimum: 500 })
}

fn State.declare(edit self, applicant: Str, reviewer: Str) {
  @conflicts.put(("spring", applicant, reviewer), Conflict { reviewer_name: reviewer })
}

fn State.draw(edit self, reviewer: Str, owner: Str, applicant: Str = "pantry", value: Value = 9) {
  points = Points.of([Point { cents: 0, value }, Point { cents: 900, value: 0 }])
  drawing = Drawing { points: points else panic("the points fall") }
  @curves.put(("spring", reviewer, applicant), Private(owner, drawing))
}

fn State.pledge(edit self, donor: Str, cents: Cents) {
  @pledges.put(("spring", donor), Pledge { cents, trust: Private(donor, Trust {}) })
}

fn open_round() -> State {
  var state = State {}
  state.rounds.insert("spring", Round { title: "Spring", founder: "chair" })
  state.seat("chair", :committee)
  state.seat("rita", :reviewer)
  state.seat("dan", :donor)
  state.enter("pantry")
  state
}

// Whether the rules let `member` make this change.
fn State.allows(self, member: Str, change: fn(edit State)) -> Bool {
  var after = copy self, tx = saved_state.fake_tx(member, Moment.epoch())
  change(edit after)
  saved_state.run_rules(self, after, edit tx)
  tx.broken_rule is none
}

test "only the committee seats people" {
  expect open_round().allows("chair", state => state.seat("rita", :committee))
  expect not open_round().allows("rita", state => state.seat("rita", :committee))
  expect not open_round().allows("rita", state => state.seats.remove(("spring", "dan")))
}

test "a round has at most 50 people in each role" {
  role = each(Role.all)
  expect open_round().allows("chair", state => for i in 1..50 { state.seat("{i}", role) })
  expect not open_round().allows("chair", state => for i in 1..51 { state.seat("{i}", role) })
}

test "a member founds at most 1,000 rounds" {
  round = Round { title: "Another", founder: "chair" }
  expect open_round().allows("chair", state => for i in 1..1_000 { state.rounds.put("{i}", round) })
  expect not open_round()
    .allows("chair", state => for i in 0..1_000 { state.rounds.put("{i}", round) })
}

test "only those whom the operator lists found rounds" {
  round = Round { title: "Another", founder: "chair" }
  expect open_round().allows("chair", state => state.rounds.put("fall", round))
  with settings.Given = settings.give(Founders { names: ["ann"] }) {
    expect not open_round().allows("chair", state => state.rounds.put("fall", round))
    expect open_round().allows("chair", state => state.freeze())
  }
}

test "only the committee enters applicants, and at most 200" {
  expect not open_round().allows("rita", state => state.enter("clinic"))
  expect open_round().allows("chair", state => for i in 1..200 { state.enter("{i}") })
  expect not open_round().allows("chair", state => for i in 0..200 { state.enter("{i}") })
}

test "only the committee declares someone else's conflict" {
  expect open_round().allows("rita", state => state.declare("pantry", "rita"))
  expect open_round().allows("chair", state => state.declare("pantry", "rita"))
  expect not open_round().allows("dan", state => state.declare("pantry", "rita"))
}

test "only someone else on the committee lifts a reviewer's conflict" {
  var before = open_round()
  for reviewer in ["rita", "chair"] { before.declare("pantry", reviewer) }
  expect before.allows("chair", state => state.conflicts.remove(("spring", "pantry", "rita")))
  expect not before.allows("dan", state => state.conflicts.remove(("spring", "pantry", "rita")))
  expect not before.allows("chair", state => state.conflicts.remove(("spring", "pantry", "chair")))
}

test "an applicant has at most 200 conflicts" {
  expect open_round().allows("chair", state => for i in 0..200 { state.declare("pantry", "{i}") })
  expect not open_round()
    .allows("chair", state => for i in 0..201 { state.declare("pantry", "{i}") })
}

test "only its reviewer changes a curve" {
  var before = open_round()
  expect before.allows("rita", state => state.draw("rita", owner: "rita"))
  expect not before.allows("chair", state => state.draw("rita", owner: "rita"))
  expect not before.allows("rita", state => state.draw("rita", owner: "chair"))
  expect not before.allows("dan", state => state.draw("dan", owner: "dan"))

  before.draw("rita", owner: "rita")
  expect not before.allows("chair", state => state.curves.remove(("spring", "rita", "pantry")))
}

test "only its donor changes a pledge" {
  var before = open_round()
  expect before.allows("dan", state => state.pledge("dan", 900))
  expect not before.allows("chair", state => state.pledge("dan", 900))
  expect not before.allows("rita", state => state.pledge("rita", 900))

  before.pledge("dan", 900)
  expect not before.allows("chair", state => state.pledges.remove(("spring", "dan")))
}

// Rita has drawn a curve and made a pledge, and now has these roles.
fn round_with_work(roles: [Role]) -> State {
  var state = open_round()
  state.draw("rita", owner: "rita")
  state.pledge("rita", 900)
  state.set_roles("rita", roles)
  state
}

fn State.set_roles(edit self, member: Str, roles: [Role]) {
  @seats.put(("spring", member), Seat { name: member, roles: copy roles })
}

fn State.erase_curve(edit self) { @curves.remove(("spring", "rita", "pantry")) }

fn State.erase_pledge(edit self) { @pledges.remove(("spring", "rita")) }

test "setting someone's roles erases nothing, even if they do it themselves" {
  (before, author) = (round_with_work(Role.all), each("chair", "rita"))
  roles = [each(Role.all)]
  expect before.allows(author, state => state.set_roles("rita", roles))
  expect not before.allows(author, state => {
    state.set_roles("rita", roles)
    if each(false, true) { state.erase_curve() } else { state.erase_pledge() }
  })
}

test "not even its owner changes kept work" {
  before = round_with_work([:committee])
  expect not before.allows("rita", state => state.erase_curve())
  expect not before.allows("rita", state => state.erase_pledge())
  expect not before.allows("rita", state => state.pledge("rita", 1))
}

test "leaving an open round erases one's work" {
  (keeps_curve, keeps_pledge) = (each(false, true), each(false, true))
  is_allowed = round_with_work([each(Role.all)]).allows("chair", state => {
    state.seats.remove(("spring", "rita"))
    if not keeps_curve { state.erase_curve() }
    if not keeps_pledge { state.erase_pledge() }
  })

  expect is_allowed == not (keeps_curve or keeps_pledge)
}

test "withdrawing an applicant erases its curves" {
  erases = each(false, true)
  is_allowed = round_with_work([each(Role.all)]).allows("chair", state => {
    state.applicants.remove(("spring", "pantry"))
    if erases { state.erase_curve() }
  })

  expect is_allowed == erases
}

// Rita has these roles, and has drawn a curve for the pantry but not for its twin.
fn round_with_twin(roles: [Role] = [:reviewer]) -> State {
  var state = round_with_work(roles)
  state.enter("twin")
  state
}

// Withdraws the pantry, and gives this reviewer a curve for `kept`. The defaults make a true merge.
fn State.merge_pantry(
  edit self,
  kept: Str = "twin",
  reviewer: Str = "rita",
  owner: Str = "rita",
  value: Value = 9,
) {
  @applicants.remove(("spring", "pantry"))
  @erase_curve()
  @draw(reviewer, owner, kept, value)
}

test "a merge moves a curve whatever its owner's roles, but can't alter it or give it away" {
  before = round_with_twin([each(Role.all)])
  expect before.allows("chair", state => state.merge_pantry())
  expect not before.allows("dan", state => state.merge_pantry())
  expect not before.allows("chair", state => state.merge_pantry(value: 8))
  expect not before.allows("chair", state => state.merge_pantry(owner: "chair"))
  expect not before.allows("chair", state => state.merge_pantry(reviewer: "dan"))
  expect not before.allows("chair", state => state.merge_pantry(kept: "nobody"))
}

test "a curve moves only from an applicant that's removed, and never replaces one that has value" {
  var before = round_with_twin()
  expect not before.allows("chair", state => state.draw("rita", "rita", "twin"))

  before.draw("rita", "rita", "twin", value: 8)
  expect not before.allows("chair", state => state.merge_pantry())
  expect before.allows("chair", state => state.merge_pantry(value: 8))
}

test "a curve that has no value is replaced only by one that has some" {
  var before = round_with_twin()
  value = each(0, 9)
  before.draw("rita", "rita", "pantry", value)
  nothing = Points.of([Point { cents: 0, value: 0 }, Point { cents: 1, value: 0 }])
  drawing = Drawing { points: nothing else panic("the points don't rise") }
  before.curves.put(("spring", "rita", "twin"), Private("rita", drawing))
  expect before.allows("chair", state => state.merge_pantry(value: value)) == (value > 0)
}

test "a curve that moves can't leave its reviewer's conflict behind" {
  var before = round_with_twin()
  before.declare("pantry", "rita")
  carries = each(false, true)
  is_allowed = before.allows("chair", state => {
    state.merge_pantry()
    state.conflicts.remove(("spring", "pantry", "rita"))
    if carries { state.declare("twin", "rita") }
  })

  expect is_allowed == carries
}

fn State.freeze(edit self, is_frozen: Bool = true) {
  expect @rounds.update("spring", round => { round.is_frozen = is_frozen })
}

test "only the committee freezes a round" {
  expect open_round().allows("chair", state => state.freeze())
  expect not open_round().allows(each("rita", "dan", "stranger"), state => state.freeze())
}

test "nothing that went into a frozen round changes" {
  var before = open_round()
  before.declare("pantry", "raj")
  before.draw("rita", owner: "rita")
  if each(false, true) { before.freeze() }

  is_open = not before.is_frozen("spring")
  renamed = Seat { name: "daniel", roles: [:donor] }
  for is_allowed in [
    before.allows("chair", state => state.seat("raj", :reviewer)),
    before.allows("chair", state => state.seat("dan", :committee)),
    before.allows("chair", state => state.seats.put(("spring", "dan"), renamed)),
    before.allows("chair", state => state.enter("clinic")),
    before.allows("chair", state => state.declare("pantry", "rita")),
    before.allows("chair", state => state.conflicts.remove(("spring", "pantry", "raj"))),
    before.allows("rita", state => state.curves.remove(("spring", "rita", "pantry"))),
    before.allows("dan", state => state.pledge("dan", 900)),
  ] {
    expect is_allowed == is_open
  }

  expect before.allows("chair", state => state.seat("vice", :committee))
}

test "a frozen round stays frozen, and gets one outcome" {
  var before = open_round()
  before.applicants.clear()
  nothing = Outcome {
    step_cents: 100,
    grants: [],
    donors: [Account { donor: "dan", supplied_cents: 0, unspent_cents: 0 }],
  }

  expect not before.allows("chair", state => state.outcomes.put("spring", nothing))

  before.freeze()
  expect not before.allows("chair", state => state.freeze(false))
  expect before.allows("chair", state => state.outcomes.put("spring", nothing))

  before.outcomes.put("spring", nothing)
  expect not before.allows("chair", state => state.outcomes.remove("spring"))
  expect not before.allows("chair", state => state.outcomes.put("spring", Outcome {
    ..nothing,
    step_cents: 200,
  }))
}

// Dan and Dee have each pledged 900, and the pantry needs 500.
fn frozen_round() -> State {
  var state = open_round()
  state.seat("dee", :donor)
  for donor in ["dan", "dee"] { state.pledge(donor, 900) }
  state.freeze()
  state
}

fn outcome_of(granted: Cents, shares: (Int, Int), unspent: (Cents, Cents)) -> Outcome {
  grant = Grant {
    applicant: "pantry",
    name: "Pantry",
    minimum_cents: 500,
    cents: granted,
    is_dropped: false,
    shares: [Share { donor: "dan", cents: shares.0 }, Share { donor: "dee", cents: shares.1 }],
  }

  donors: List<Account> = [
    Account { donor: "dan", supplied_cents: 900, unspent_cents: unspent.0 },
    Account { donor: "dee", supplied_cents: 900, unspent_cents: unspent.1 },
  ]
  Outcome { step_cents: 100, grants: [grant], donors }
}

// The pantry has this much from Dan and from Dee, and the money balances.
fn awards_of(dans: Cents, dees: Cents, limit: Cents? = none) -> Awards {
  var limits = Map<Text, Cents>()
  if limit is some(cents) { limits["pantry"] = cents }
  Awards { outcome: outcome_of(dans + dees, (dans, dees), (900 - dans, 900 - dees)), limits }
}

fn closed_round(dans: Cents = 0, dees: Cents = 0) -> State {
  var state = frozen_round()
  state.outcomes.put("spring", awards_of(dans, dees).outcome)
  state
}

fn State.record(edit self, number: Int, reason: Name = "Declined") {
  limits = Limits.of([Limit { applicant: "pantry", cents: 0 }]) else panic("there's one limit")
  @amendments.put(("spring", number), Amendment { by: "chair", reason, limits, changes: [] })
}

fn State.amend(edit self, take amended: Awards) {
  @record(@amendments.size() + 1)
  @awards.put("spring", amended)
}

// Whether closing can save this outcome. An amendment has to be given the same answer.
fn can_save(granted: Cents, shares: (Int, Int), unspent: (Cents, Cents)) -> Bool {
  outcome = outcome_of(granted, shares, unspent)
  can_close = frozen_round().allows("chair", state => state.outcomes.put("spring", outcome))
  expect closed_round().allows("chair", state => state.amend(Awards { outcome })) == can_close
  can_close
}

test "grants plus unspent money equal the funds supplied" {
  expect can_save(500, shares: (300, 200), unspent: (600, 700))
  expect not can_save(500, shares: (300, 200), unspent: (600, 699))
  expect not can_save(501, shares: (300, 200), unspent: (600, 700))
  expect not can_save(500, shares: (300, 200), unspent: (700, 600))
}

test "an applicant gets its minimum or nothing" {
  expect can_save(0, shares: (0, 0), unspent: (900, 900))
  expect not can_save(499, shares: (300, 199), unspent: (600, 701))
}

test "only the committee amends a round, once it's closed, and at most 200 times" {
  expect closed_round().allows("chair", state => for i in 1..=200 { state.record(i) })
  expect not closed_round().allows("chair", state => for i in 1..=201 { state.record(i) })
  expect not closed_round().allows(each("rita", "dan", "stranger"), state => state.record(1))
  expect not frozen_round().allows("chair", state => state.record(1))
}

test "past amendments never change, and the awards change only along with a new one" {
  var before = closed_round()
  before.amend(awards_of(0, 0))
  expect before.allows("chair", state => state.amend(awards_of(500, 0)))
  expect not before.allows("chair", state => state.awards.put("spring", awards_of(500, 0)))
  expect not before.allows("chair", state => state.awards.remove("spring"))
  expect not before.allows("chair", state => state.record(1, reason: "Rewritten"))
  expect not before.allows("chair", state => state.amendments.remove(("spring", 1)))
}

test "no grant is above its limit, and limits only go down" {
  var before = closed_round()
  expect not before.allows("chair", state => state.amend(awards_of(600, 0, limit: 599)))
  before.amend(awards_of(0, 0, limit: 600))
  expect before.allows("chair", state => state.amend(awards_of(600, 0, limit: 600)))
  expect not before.allows("chair", state => state.amend(awards_of(600, 0, limit: 601)))
  expect not before.allows("chair", state => state.amend(awards_of(600, 0)))
}

test "only a limit below a grant lowers it, or any share of it" {
  before = closed_round(400, 200)
  expect before.allows("chair", state => state.amend(awards_of(399, 200, limit: 599)))
  expect before.allows("chair", state => state.amend(awards_of(400, 300)))
  expect not before.allows("chair", state => state.amend(awards_of(399, 200, limit: 600)))
  expect not before.allows("chair", state => state.amend(awards_of(399, 300)))
}

fn State.declare_late(edit self, reviewer: Str) {
  @late_conflicts.put(("spring", "pantry", reviewer), Conflict { reviewer_name: reviewer })
}

test "a late conflict is declared like any other, but once its round is closed, and for good" {
  var before = closed_round()
  expect before.allows(each("rita", "chair"), state => state.declare_late("rita"))
  expect not before.allows("dan", state => state.declare_late("rita"))
  for unclosed in [open_round(), frozen_round()] {
    expect not unclosed.allows("chair", state => state.declare_late("rita"))
  }

  before.declare_late("rita")
  expect not before.allows("chair", state => state.late_conflicts.clear())
}

test "late conflicts count toward an applicant's 200" {
  var before = closed_round()
  for i in 0..150 { before.declare("pantry", "{i}") }
  expect before.allows("chair", state => for i in 150..200 { state.declare_late("{i}") })
  expect not before.allows("chair", state => for i in 150..201 { state.declare_late("{i}") })
}
