// These tests break each rule on purpose. The routes never break most of them, so nothing else
// would notice if one were weakened.
import settings
import server/private_rows { Private }
import ./curves { Point, Points }
import ./founders { Founders }
import ./money { Cents }
import ./outcome { Account, Grant, Outcome, Share }
import ./state { Applicant, Conflict, Drawing, Pledge, Round, Seat, Trust }

with settings.Given = settings.give(Founders { names: none })

fn State.seat(edit self, member: Str, role: Role) {
  @seats.put(("spring", member), Seat { name: member, roles: [role] })
}

fn State.enter(edit self, applicant: Str) {
  @applicants.put(("spring", applicant), Applicant { name: "Pantry", minimum: 500 })
}

fn State.declare(edit self, applicant: Str, reviewer: Str) {
  @conflicts.put(("spring", applicant, reviewer), Conflict { reviewer_name: reviewer })
}

fn State.draw(edit self, reviewer: Str, owner: Str) {
  points = Points.of([Point { cents: 0, value: 9 }, Point { cents: 900, value: 0 }])
  drawing = Drawing { points: points else panic("the points fall") }
  @curves.put(("spring", reviewer, "pantry"), Private(owner, drawing))
}

fn State.pledge(edit self, donor: Str, cents: Cents) {
  @pledges.put(("spring", donor), Pledge { cents, trust: Private(donor, Trust {}) })
}

fn open_round() -> State {
  var state = State {}
  state.rounds.insert("spring", Round { title: "Spring", founder: "chair" })
  state.seat("chair", :committee)
  state.seat("rita", :reviewer)
  state.seat("dan", :donor)
  state.enter("pantry")
  state
}

// Whether the rules let `member` make this change.
fn State.allows(self, member: Str, change: fn(edit State)) -> Bool {
  var after = copy self, tx = saved_state.fake_tx(member, Moment.epoch())
  change(edit after)
  saved_state.run_rules(self, after, edit tx)
  tx.broken_rule is none
}

test "only the committee seats people" {
  expect open_round().allows("chair", state => state.seat("rita", :committee))
  expect not open_round().allows("rita", state => state.seat("rita", :committee))
  expect not open_round().allows("rita", state => state.seats.remove(("spring", "dan")))
}

test "a round has at most 50 people in each role" {
  role = each(Role.all)
  expect open_round().allows("chair", state => for i in 1..50 { state.seat("{i}", role) })
  expect not open_round().allows("chair", state => for i in 1..51 { state.seat("{i}", role) })
}

test "a member founds at most 1,000 rounds" {
  round = Round { title: "Another", founder: "chair" }
  expect open_round().allows("chair", state => for i in 1..1_000 { state.rounds.put("{i}", round) })
  expect not open_round()
    .allows("chair", state => for i in 0..1_000 { state.rounds.put("{i}", round) })
}

test "only those whom the operator lists found rounds" {
  round = Round { title: "Another", founder: "chair" }
  expect open_round().allows("chair", state => state.rounds.put("fall", round))
  with settings.Given = settings.give(Founders { names: ["ann"] }) {
    expect not open_round().allows("chair", state => state.rounds.put("fall", round))
    expect open_round().allows("chair", state => state.seal())
  }
}

test "only the committee enters applicants, and at most 200" {
  expect not open_round().allows("rita", state => state.enter("clinic"))
  expect open_round().allows("chair", state => for i in 1..200 { state.enter("{i}") })
  expect not open_round().allows("chair", state => for i in 0..200 { state.enter("{i}") })
}

test "only the committee declares someone else's conflict" {
  expect open_round().allows("rita", state => state.declare("pantry", "rita"))
  expect open_round().allows("chair", state => state.declare("pantry", "rita"))
  expect not open_round().allows("dan", state => state.declare("pantry", "rita"))
}

test "only someone else on the committee lifts a reviewer's conflict" {
  var before = open_round()
  for reviewer in ["rita", "chair"] { before.declare("pantry", reviewer) }
  expect before.allows("chair", state => state.conflicts.remove(("spring", "pantry", "rita")))
  expect not before.allows("dan", state => state.conflicts.remove(("spring", "pantry", "rita")))
  expect not before.allows("chair", state => state.conflicts.remove(("spring", "pantry", "chair")))
}

test "an applicant has at most 200 conflicts" {
  expect open_round().allows("chair", state => for i in 0..200 { state.declare("pantry", "{i}") })
  expect not open_round()
    .allows("chair", state => for i in 0..201 { state.declare("pantry", "{i}") })
}

test "only its reviewer changes a curve" {
  var before = open_round()
  expect before.allows("rita", state => state.draw("rita", owner: "rita"))
  expect not before.allows("chair", state => state.draw("rita", owner: "rita"))
  expect not before.allows("rita", state => state.draw("rita", owner: "chair"))
  expect not before.allows("dan", state => state.draw("dan", owner: "dan"))

  before.draw("rita", owner: "rita")
  expect not before.allows("chair", state => state.curves.remove(("spring", "rita", "pantry")))
}

test "only its donor changes a pledge" {
  var before = open_round()
  expect before.allows("dan", state => state.pledge("dan", 900))
  expect not before.allows("chair", state => state.pledge("dan", 900))
  expect not before.allows("rita", state => state.pledge("rita", 900))

  before.pledge("dan", 900)
  expect not before.allows("chair", state => state.pledges.remove(("spring", "dan")))
}

// Rita has drawn a curve and made a pledge, and now has these roles.
fn round_with_work(roles: [Role]) -> State {
  var state = open_round()
  state.draw("rita", owner: "rita")
  state.pledge("rita", 900)
  state.set_roles("rita", roles)
  state
}

fn State.set_roles(edit self, member: Str, roles: [Role]) {
  @seats.put(("spring", member), Seat { name: member, roles: copy roles })
}

fn State.erase_curve(edit self) { @curves.remove(("spring", "rita", "pantry")) }

fn State.erase_pledge(edit self) { @pledges.remove(("spring", "rita")) }

test "setting someone's roles erases nothing, even if they do it themselves" {
  (before, author) = (round_with_work(Role.all), each("chair", "rita"))
  roles = [each(Role.all)]
  expect before.allows(author, state => state.set_roles("rita", roles))
  expect not before.allows(author, state => {
    state.set_roles("rita", roles)
    if each(false, true) { state.erase_curve() } else { state.erase_pledge() }
  })
}

test "not even its owner changes kept work" {
  before = round_with_work([:committee])
  expect not before.allows("rita", state => state.erase_curve())
  expect not before.allows("rita", state => state.erase_pledge())
  expect not before.allows("rita", state => state.pledge("rita", 1))
}

test "leaving an open round erases one's work" {
  (keeps_curve, keeps_pledge) = (each(false, true), each(false, true))
  is_allowed = round_with_work([each(Role.all)]).allows("chair", state => {
    state.seats.remove(("spring", "rita"))
    if not keeps_curve { state.erase_curve() }
    if not keeps_pledge { state.erase_pledge() }
  })

  expect is_allowed == not (keeps_curve or keeps_pledge)
}

test "withdrawing an applicant erases its curves" {
  erases = each(false, true)
  is_allowed = round_with_work([each(Role.all)]).allows("chair", state => {
    state.applicants.remove(("spring", "pantry"))
    if erases { state.erase_curve() }
  })

  expect is_allowed == erases
}

fn State.seal(edit self, is_sealed: Bool = true) {
  expect @rounds.update("spring", round => { round.is_sealed = is_sealed })
}

test "only the committee seals a round" {
  expect open_round().allows("chair", state => state.seal())
  expect not open_round().allows(each("rita", "dan", "stranger"), state => state.seal())
}

test "nothing that went into a sealed round changes" {
  var before = open_round()
  before.declare("pantry", "raj")
  before.draw("rita", owner: "rita")
  if each(false, true) { before.seal() }

  is_open = not before.is_sealed("spring")
  renamed = Seat { name: "daniel", roles: [:donor] }
  for is_allowed in [
    before.allows("chair", state => state.seat("raj", :reviewer)),
    before.allows("chair", state => state.seat("dan", :committee)),
    before.allows("chair", state => state.seats.put(("spring", "dan"), renamed)),
    before.allows("chair", state => state.enter("clinic")),
    before.allows("chair", state => state.declare("pantry", "rita")),
    before.allows("chair", state => state.conflicts.remove(("spring", "pantry", "raj"))),
    before.allows("rita", state => state.curves.remove(("spring", "rita", "pantry"))),
    before.allows("dan", state => state.pledge("dan", 900)),
  ] {
    expect is_allowed == is_open
  }

  expect before.allows("chair", state => state.seat("vice", :committee))
}

test "a sealed round stays sealed, and gets one outcome" {
  var before = open_round()
  before.applicants.clear()
  nothing = Outcome {
    step_cents: 100,
    grants: [],
    donors: [Account { donor: "dan", supplied_cents: 0, unspent_cents: 0 }],
  }

  expect not before.allows("chair", state => state.outcomes.put("spring", nothing))

  before.seal()
  expect not before.allows("chair", state => state.seal(false))
  expect before.allows("chair", state => state.outcomes.put("spring", nothing))

  before.outcomes.put("spring", nothing)
  expect not before.allows("chair", state => state.outcomes.remove("spring"))
  expect not before.allows("chair", state => state.outcomes.put("spring", Outcome {
    ..nothing,
    step_cents: 200,
  }))
}

// Whether this outcome can be saved, where Dan and Dee each pledged 900 and the pantry needs 500.
fn can_save(granted: Cents, shares: (Int, Int), unspent: (Cents, Cents)) -> Bool {
  var before = open_round()
  before.seat("dee", :donor)
  for donor in ["dan", "dee"] { before.pledge(donor, 900) }
  before.seal()

  grant = Grant {
    applicant: "pantry",
    name: "Pantry",
    minimum_cents: 500,
    cents: granted,
    is_dropped: false,
    shares: [Share { donor: "dan", cents: shares.0 }, Share { donor: "dee", cents: shares.1 }],
  }

  donors: List<Account> = [
    Account { donor: "dan", supplied_cents: 900, unspent_cents: unspent.0 },
    Account { donor: "dee", supplied_cents: 900, unspent_cents: unspent.1 },
  ]
  before.allows("chair", state => state.outcomes.put("spring", Outcome {
    step_cents: 100,
    grants: [grant],
    donors,
  }))
}

test "grants plus unspent money equal the funds supplied" {
  expect can_save(500, shares: (300, 200), unspent: (600, 700))
  expect not can_save(500, shares: (300, 200), unspent: (600, 699))
  expect not can_save(501, shares: (300, 200), unspent: (600, 700))
  expect not can_save(500, shares: (300, 200), unspent: (700, 600))
}

test "an applicant gets its minimum or nothing" {
  expect can_save(0, shares: (0, 0), unspent: (900, 900))
  expect not can_save(499, shares: (300, 199), unspent: (600, 701))
}
