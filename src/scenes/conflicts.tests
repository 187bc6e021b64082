// Declaring and lifting conflicts, before closing and after. merges.tests has what a merge does
// with them.
import tasks
import server/scenarios { power_loss, start }
import ../state { Role }
import ./helpers {
  Entry, Round, column, dropped_in, flat, grants_in, is_refused, set_up, sign_up, with_server,
}
import ./samples { bid, pantry_and_clinic, spring, town }

with scenarios

// Rita values the clinic most, then the pantry, and then the choir. Each could use all Dan's money.
fn small_town() -> Round {
  town(1_000_000, [
    bid("Pantry", value: 5, reach: 1_000_000),
    bid("Clinic", value: 9, reach: 1_000_000),
    bid("Choir", value: 1, reach: 1_000_000),
  ])
}

// The JSON of the `conflicts` and the `late_conflicts` of the applicant in this place.
fn conflicts_at(round: Round, place: Int) -> List<Text> {
  listed = round.get("/applicants")
  ["conflicts", "late_conflicts"].map(kind => listed.json_at("applicants.{place}.{kind}"))
}

// Before closing.

test "a reviewer can declare their own conflict, but can't get rid of it" {
  with_server(() => {
    round =
      set_up(reviewers: ["rita", "raj"], strangers: ["zed"], applicants: [Entry { name: "Pantry" }])
    (rita, raj) = (round.by("rita"), round.by("raj"))
    expect raj.declare("rita", "Pantry").status() == 403
    expect round.declare("zed", "Pantry").status() == 404
    expect rita.declare("rita", "Pantry").status() == 204
    expect rita.lift("rita", "Pantry").status() == 403

    // Neither giving up the role nor joining the committee helps.
    expect round.set_roles("rita", ["committee"]).status() == 204
    expect round.set_roles("rita", ["committee", "reviewer"]).status() == 204
    expect rita.lift("rita", "Pantry").text_at("error") == "own_conflict"
    expect conflicts_at(raj, 0) == [`["rita"]`, "[]"]

    expect round.lift("rita", "Pantry").status() == 204
    expect conflicts_at(raj, 0) == ["[]", "[]"]
  })
}

test "a conflict that's declared after the curve was drawn still counts" {
  with_server(() => {
    round = spring()
    expect round.declare("raj", "Clinic").status() == 204
    expect grants_in(round.close()) == [4_000, 0, 0]
  })
}

test "a conflict can be declared during a slip in roles" {
  with_server(() => {
    var round = small_town()
    rita = round.by("rita")
    expect round.set_roles("rita", ["donor"]).status() == 204
    expect rita.declare("rita", "Clinic").status() == 204
    expect conflicts_at(round, 1) == [`["rita"]`, "[]"]

    _ = sign_up("zed")
    round.add("raj", "reviewer")
    expect round.remove("raj").status() == 204
    for name in ["zed", "raj"] { expect round.declare(name, "Clinic").status() == 404 }

    expect round.set_roles("rita", ["reviewer"]).status() == 204
    expect grants_in(round.close()) == [1_000_000, 0, 0]
    expect rita.declare("rita", "Clinic").status() == 204
    expect conflicts_at(round, 1) == [`["rita"]`, "[]"]
  })
}

test "while a round is closing, a conflict can be repeated but not declared" {
  with_server(() => {
    round = small_town()
    rita = round.by("rita")
    expect rita.declare("rita", "Choir").status() == 204
    _ = simulate(() => round.close())

    expect rita.declare("rita", "Choir").status() == 204
    expect conflicts_at(round, 2) == [`["rita"]`, "[]"]
    declared = rita.declare("rita", "Clinic").status()
    listed = conflicts_at(round, 1)
    match rita.get().text_at("status") {
      "open" => expect declared == 204 and listed == [`["rita"]`, "[]"]
      "closing" => expect declared == 409 and listed == ["[]", "[]"]
      else => expect declared == 204 and listed == ["[]", `["rita"]`]
    }
  })
}

// After closing.

test "a conflict that's found after closing counts in later amendments" {
  with_server(() => {
    round = small_town()
    rita = round.by("rita")
    (closed, awards) = (round.close(), round.get("/awards"))
    for _ in 0..2 {
      expect rita.declare("rita", "Pantry").status() == 204
      expect conflicts_at(round, 0) == ["[]", `["rita"]`]
      expect round.get("/awards").body == awards.body
    }

    expect round.by("dan").declare("rita", "Pantry").status() == 403
    expect rita.lift("rita", "Pantry").status() == 403
    expect round.lift("rita", "Pantry").status() == 409
    expect column(rita.get("/curves"), "curves", "has_conflict") == ["true", "false", "false"]
    expect is_refused(rita.draw("Pantry", flat(5, 1_000_000)), 409, "conflict_of_interest")

    power_loss()
    start([])
    expect grants_in(round.amend([("Clinic", 0)])) == [0, 0, 1_000_000]
    expect grants_in(closed) == [0, 1_000_000, 0]
    expect round.get("/results").body == closed.body
  })
}

// Dan trusts Raj as much as Rita. Raj values the clinic most too, and the pantry only up to $2,000.
fn closed_town_with_raj() -> Round {
  var round = small_town()
  round.add("raj", "reviewer")
  replies = [
    round.by("raj").draw("Clinic", flat(9, 1_000_000)),
    round.by("raj").draw("Pantry", flat(5, 200_000)),
    round.by("dan").pledge(1_000_000, `{"rita":1,"raj":1}`),
  ]
  expect replies.all(reply => reply.status() == 204)
  expect grants_in(round.close()) == [0, 1_000_000, 0]
  round
}

test "a late conflict doesn't keep other reviewers from funding its applicant" {
  with_server(() => {
    round = closed_town_with_raj()
    expect round.declare("rita", "Pantry").status() == 204
    expect grants_in(round.amend([("Clinic", 0)])) == [200_000, 0, 800_000]
  })
}

test "a late conflict takes back no grant, and the test of removing a reviewer ignores it" {
  with_server(() => {
    round = closed_town_with_raj()
    expect round.declare("rita", "Clinic").status() == 204
    expect grants_in(round.close()) == [0, 1_000_000, 0]
    expect grants_in(round.get("/results/without/raj"), "without_cents") == [0, 1_000_000, 0]
    expect grants_in(round.amend([("Choir", 0)])) == [0, 1_000_000, 0]
  })
}

test "late conflicts are listed in order of names, whatever their case" {
  with_server(() => {
    var round = small_town()
    for name in ["Sam", "ann"] { round.add(name, "reviewer") }
    expect round.close().status() == 200
    for name in ["rita", "sam", "ANN"] { expect round.declare(name, "Choir").status() == 204 }
    expect conflicts_at(round, 2) == ["[]", `["ann","rita","Sam"]`]
  })
}

test "conflicts are listed with capitals first, and late ones aren't, whatever their people's roles" {
  with_server(() => {
    var round = town(1_000_000, pantry_and_clinic())
    round.add("ann", "donor")
    round.add("Sam", "committee")
    for name in ["ann", "Sam", "rita"] { expect round.declare(name, "Pantry").status() == 204 }
    expect round.close().status() == 200
    for name in ["ann", "Sam", "rita"] { expect round.declare(name, "Clinic").status() == 204 }
    expect conflicts_at(round, 0) == [`["Sam","ann","rita"]`, "[]"]
    expect conflicts_at(round, 1) == ["[]", `["ann","rita","Sam"]`]
  })
}

test "a late conflict can be an applicant's 200th, and after that only a repeat is accepted" {
  with_server(() => {
    var round = town(1_000_000, pantry_and_clinic())
    for i in 0..199 {
      round.add("r{i}", "reviewer")
      expect round.declare("r{i}", "Pantry").status() == 204
      expect round.remove("r{i}").status() == 204
    }

    expect round.close().status() == 200
    expect ["rita", "dan", "rita"].map(name => round.declare(name, "Pantry").status())
      == [204, 409, 204]
    expect conflicts_at(round, 0)[1] == `["rita"]`
  })
}

test "a late conflict can leave an applicant short of its minimum, and so marked as dropped" {
  with_server(() => {
    round = set_up(
      applicants: [
        Entry {
          name: "Pantry",
          minimum: 600_000,
          curves: [("rita", flat(5, 1_000_000)), ("raj", flat(5, 200_000))],
        },
        Entry {
          name: "Clinic",
          curves: [("rita", flat(9, 1_000_000)), ("raj", flat(9, 1_000_000))],
        },
      ],
      pledges: [("dan", 1_000_000, `{"rita":1,"raj":1}`)],
    )
    closed = round.close()
    expect grants_in(closed) == [0, 1_000_000] and dropped_in(closed) == [false, false]

    has_conflict = each(false, true)
    if has_conflict { expect round.declare("rita", "Pantry").status() == 204 }
    awards = round.amend([("Clinic", 0)])
    expect (grants_in(awards), awards.int_at("unspent_cents"))
      == if has_conflict { ([0, 0], 1_000_000) } else { ([1_000_000, 0], 0) }
    expect dropped_in(awards) == [has_conflict, false]
  })
}

test "an amendment that's under way isn't saved past a late conflict" {
  with_server(() => {
    round = small_town()
    expect round.close().status() == 200
    keyed = round.with_key("k")
    replies = simulate(only: [], () => tasks.map_index(2, i => {
      if i == 0 { return keyed.amend([("Clinic", 0)]) }
      expect round.by("rita").declare("rita", "Pantry").status() == 204
      round.get("/amendments")
    }))

    status = replies[0].status()
    expect status is 200 | 503
    if status == 503 {
      expect grants_in(round.get("/awards")) == [0, 1_000_000, 0]
      expect keyed.amend([("Clinic", 0)]).status() == 200
    }

    // The pantry gets the money only if the amendment was saved first.
    grants = grants_in(round.get("/awards"))
    may_be_first = replies[1].int_at("amendments.size") == 1
    expect grants == [0, 0, 1_000_000] or (may_be_first and grants == [1_000_000, 0, 0])
  })
}

// Drawn runs, against a plain tally.

type OneOfTwo = Int where 0 <= it < 2
type OneOfThree = Int where 0 <= it < 3

// Something that happens to a reviewer or an applicant, which are given by their positions.
type Event =
  | declare(reviewer: OneOfTwo, applicant: OneOfThree)
  | lift(reviewer: OneOfTwo, applicant: OneOfThree)
  | set_role(reviewer: OneOfTwo, role: Role)
  | decline(OneOfThree)

// Each reviewer directs one donor's whole pledge. `holders` says which applicant has each of those.
data Tally {
  conflicts: Set<(Int, Int)> = Set(),
  roles: List<Role> = [:reviewer, :reviewer],
  declined: Set<Int> = Set(),
  holders: List<Int?> = [none, none],
}

const applicants: List<Text> = ["Pantry", "Clinic", "Choir"]
const preferences: List<List<Int>> = [[0, 1, 2], [1, 0, 2]]
const pledged: List<Int> = [100, 200]

// Returns the grants, once each pledge that's free has gone to the best applicant that it may.
fn Tally.hand_out(edit self) -> List<Int> {
  for reviewer, liked in preferences {
    if @roles[reviewer] is not :reviewer { continue }
    if @holders[reviewer] is some(holder) and not @declined.has(holder) { continue }
    @holders[reviewer] =
      liked.first_where(it => { not @declined.has(it) and not @conflicts.has((reviewer, it)) })
  }

  [0, 1, 2].map(applicant => [0, 1].sum(i => if @holders[i] == applicant { pledged[i] } else { 0 }))
}

fn play(round: Round, event: Event, is_closed: Bool, edit tally: Tally) {
  match event {
    :declare(reviewer, applicant) => {
      expect round.declare("r{reviewer}", applicants[applicant]).status() == 204
      tally.conflicts.add((reviewer, applicant))
    }
    :lift(reviewer, applicant) => {
      status = round.lift("r{reviewer}", applicants[applicant]).status()
      stands = tally.conflicts.has((reviewer, applicant))
      expect status == if not stands { 404 } else if is_closed { 409 } else { 204 }
      if status == 204 { _ = tally.conflicts.swap_remove((reviewer, applicant)) }
    }
    :set_role(reviewer, role) => if not is_closed {
      expect round.set_roles("r{reviewer}", [role.name]).status() == 204
      tally.roles[reviewer] = role
    }
    :decline(applicant) => if is_closed {
      tally.declined.add(applicant)
      expect grants_in(round.amend([(applicants[applicant], 0)])) == tally.hand_out()
    }
  }
}

test "a conflict can always be declared, and all money that moves afterwards respects it" (
  while_open: List<Event>,
  once_closed: List<Event>,
) {
  with_server(() => {
    round = set_up(
      reviewers: ["r0", "r1"],
      applicants: applicants.map(name => Entry { name }),
      pledges: [("d0", pledged[0], `{"r0":1}`), ("d1", pledged[1], `{"r1":1}`)],
    )
    for i, liked in preferences {
      for rank, applicant in liked {
        expect round.by("r{i}").draw(applicants[applicant], flat(9 - rank, 1_000)).status() == 204
      }
    }

    var tally = Tally {}
    for event in while_open { play(round, event, is_closed: false, edit tally) }
    expect grants_in(round.close()) == tally.hand_out()

    // These last two move whatever money the drawn events left in place.
    for event in once_closed + [Event.decline(0), Event.decline(1)] {
      play(round, event, is_closed: true, edit tally)
    }
  })
}
