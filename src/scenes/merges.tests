// Merging an applicant that was entered twice.
import tasks
import server/scenarios { power_loss, start }
import ../state { max_conflicts }
import ./helpers { Entry, Round, flat, grants_in, is_refused, line, set_up, sign_up, with_server }
import ./samples { bid, town }

with scenarios

// Rita drew the pantry's first entry, and Raj its second.
fn entered_twice() -> Round {
  set_up(
    applicants: [
      Entry { name: "Pantry", minimum: 300_000, curves: [("rita", flat(9, 400_000))] },
      Entry { name: "Clinic", curves: [("rita", flat(5, 1_000_000)), ("raj", flat(2, 1_000_000))] },
      Entry { name: "Food Pantry", minimum: 250_000, curves: [("raj", flat(8, 500_000))] },
    ],
    pledges: [("dan", 1_000_000, `{"rita":1,"raj":1}`)],
  )
}

fn applicant_names(round: Round) -> List<Text> {
  listed = round.get("/applicants")
  List.filled_by(listed.int_at("applicants.size"), i => listed.text_at("applicants.{i}.name"))
}

// How many curves each reviewer has, in order of their names.
fn curve_counts(round: Round) -> List<Int> {
  shown = round.get("/progress")
  List.filled_by(shown.int_at("reviewers.size"), i => shown.int_at("reviewers.{i}.curves"))
}

// Which curve is kept.

test "a merge gives the kept entry a curve that was drawn only for the duplicate" {
  with_server(() => {
    round = entered_twice()
    merged = round.merge("Food Pantry", into: "Pantry")
    expect merged.status() == 200 and merged.text_at("id") == round.ids["Pantry"]
    expect merged.text_at("name") == "Pantry" and merged.int_at("minimum_cents") == 300_000
    if each(false, true) {
      power_loss()
      start([])
    }

    expect applicant_names(round) == ["Pantry", "Clinic"]
    expect round.get("/applicants").json_at("applicants.0") == merged.body
    expect round.by("raj").curves() == [flat(8, 500_000), flat(2, 1_000_000)]
    expect curve_counts(round) == [2, 2]
    expect grants_in(round.close()) == [500_000, 500_000]
    expect grants_in(round.get("/results/without/raj"), "without_cents") == [400_000, 600_000]
  })
}

test "a reviewer who drew both entries keeps the kept entry's curve" {
  with_server(() => {
    round = entered_twice()
    expect round.by("rita").draw("Food Pantry", flat(9, 900_000)).status() == 204
    expect round.merge("Food Pantry", into: "Pantry").status() == 200
    expect round.by("rita").curves() == [flat(9, 400_000), flat(5, 1_000_000)]
    expect curve_counts(round) == [2, 2] and grants_in(round.close()) == [500_000, 500_000]
  })
}

test "the later entry can be the kept one, with its own place and minimum" {
  with_server(() => {
    round = entered_twice()
    expect round.by("rita").draw("Food Pantry", flat(9, 900_000)).status() == 204
    expect round.merge("Pantry", into: "Food Pantry").int_at("minimum_cents") == 250_000
    expect applicant_names(round) == ["Clinic", "Food Pantry"]
    expect grants_in(round.close()) == [250_000, 750_000]
  })
}

test "a merge moves a kept curve, which is still its owner's to erase" {
  with_server(() => {
    round = entered_twice()
    expect round.set_roles("raj", ["donor"]).status() == 204
    expect round.merge("Food Pantry", into: "Pantry").status() == 200
    expect round.set_roles("raj", ["reviewer"]).status() == 204
    expect round.by("raj").curves() == [flat(8, 500_000), flat(2, 1_000_000)]
    expect round.by("raj").erase_curve("Pantry").status() == 204
    expect grants_in(round.close()) == [400_000, 600_000]
  })
}

test "the kept entry can be merged again" {
  with_server(() => {
    var round = entered_twice()
    round.enter("The Pantry")
    expect round.merge("Food Pantry", into: "Pantry").status() == 200
    expect round.merge("Pantry", into: "The Pantry").status() == 200
    expect applicant_names(round) == ["Clinic", "The Pantry"]
    expect round.by("rita").curves()[1] == flat(9, 400_000)
    expect round.by("raj").curves()[1] == flat(8, 500_000)
    expect grants_in(round.close()) == [500_000, 500_000]
  })
}

// Rita has drawn the food pantry flat at 9, and the pantry with these points.
fn drawn_twice(pantry: Str) -> Round {
  town(1_000_000, [
    Entry { name: "Pantry", curves: [("rita", pantry)] },
    bid("Food Pantry", value: 9, reach: 1_000_000),
  ])
}

test "a merge keeps the curve that has value, whichever entry it was drawn for" {
  with_server(() => {
    round = drawn_twice(pantry: flat(0, 1_000_000))
    (duplicate, kept) = each(("Food Pantry", "Pantry"), ("Pantry", "Food Pantry"))
    expect round.set_roles("rita", [each("reviewer", "donor")]).status() == 204
    expect round.merge(duplicate, into: kept).status() == 200
    expect round.set_roles("rita", ["reviewer"]).status() == 204
    expect round.by("rita").curves() == [flat(9, 1_000_000)]
    expect grants_in(round.close()) == [1_000_000]
  })
}

test "a merge keeps the kept entry's curve if neither has value" {
  with_server(() => {
    round = drawn_twice(pantry: flat(0, 500_000))
    expect round.by("rita").draw("Food Pantry", flat(0, 900_000)).status() == 204
    expect round.merge("Food Pantry", into: "Pantry").status() == 200
    expect round.by("rita").curves() == [flat(0, 500_000)]
  })
}

test "a merge keeps the kept entry's curve if it has any value at all" {
  with_server(() => {
    round = drawn_twice(pantry: line(1, 0, 500_000))
    expect round.merge("Food Pantry", into: "Pantry").status() == 200
    expect round.by("rita").curves() == [line(1, 0, 500_000)]
    expect grants_in(round.close()) == [500_000]
  })
}

// Conflicts come along.

test "a conflict with either entry keeps a reviewer from funding the merged applicant" {
  with_server(() => {
    round = entered_twice()
    declared = each("Pantry", "Food Pantry")
    for name in ["rita", "raj"] {
      expect round.by(name).declare(name, declared).status() == 204
    }

    expect round.merge("Food Pantry", into: "Pantry").json_at("conflicts") == `["raj","rita"]`
    expect is_refused(round.by("raj").draw("Pantry", flat(8, 900_000)), 409, "conflict_of_interest")

    // His curve has moved all the same, and counts once the conflict is lifted.
    is_lifted = each(false, true)
    if is_lifted { expect round.lift("raj", "Pantry").status() == 204 }

    expect grants_in(round.close()) == if is_lifted { [500_000, 500_000] } else { [0, 1_000_000] }
  })
}

test "a merge carries the conflict of someone who has lost the role, or left" {
  with_server(() => {
    round = entered_twice()
    raj = round.by("raj")
    expect raj.declare("raj", "Food Pantry").status() == 204
    slip = if each(false, true) { round.remove("raj") } else { round.set_roles("raj", ["donor"]) }
    expect slip.status() == 204 and round.merge("Food Pantry", into: "Pantry").status() == 200
    expect round.set_roles("raj", ["reviewer"]).status() == 204
    expect is_refused(raj.draw("Pantry", flat(8, 500_000)), 409, "conflict_of_interest")
  })
}

test "someone on the committee can't shed their own conflict by a merge" {
  with_server(() => {
    round = entered_twice()
    raj = round.by("raj")
    expect round.set_roles("raj", ["committee", "reviewer"]).status() == 204
    expect raj.declare("raj", "Food Pantry").status() == 204
    expect raj.merge("Food Pantry", into: "Pantry").json_at("conflicts") == `["raj"]`
  })
}

// Refusals.

test "only the committee merges, and only two of the round's own applicants" {
  with_server(() => {
    var round = entered_twice()
    round.people["zed"] = sign_up("zed")
    for (name, status) in [("rita", 403), ("dan", 403), ("zed", 404)] {
      expect round.by(name).merge("Food Pantry", into: "Pantry").status() == status
      expect round.by(name).merge("Pantry", into: "Pantry").status() == status
    }

    for body in [`{}`, `{"duplicate":7}`, `{"duplicate":null}`] {
      expect round.post("{round.route_of("Pantry")}/merge", body).status() == 400
    }

    expect round.merge("Pantry", into: "Pantry").status() == 400
    foreign = set_up(chair: "other", applicants: [Entry { name: "Pantry" }]).ids["Pantry"]
    for id in [foreign, "", "\u{0}", "x".repeat(60_000)] {
      round.ids["Unknown"] = id
      expect round.merge("Unknown", into: "Pantry").status() == 404
    }

    round.ids["Foreign"] = foreign
    expect round.merge("Pantry", into: "Foreign").status() == 404
    expect applicant_names(round) == ["Pantry", "Clinic", "Food Pantry"]

    expect round.merge("Food Pantry", into: "Pantry").status() == 200
    expect round.merge("Food Pantry", into: "Pantry").status() == 404
    expect round.by("raj").draw("Food Pantry", flat(8, 500_000)).status() == 404
  })
}

test "a closed round's applicants can't be merged" {
  with_server(() => {
    round = entered_twice()
    expect round.close().status() == 200
    expect round.merge("Food Pantry", into: "Pantry").status() == 409
    expect grants_in(round.get("/results")) == [400_000, 100_000, 500_000]
  })
}

test "a merge that would make over 200 conflicts is refused whole" {
  with_server(() => {
    var round = entered_twice()
    for i in 0..=200 {
      round.add("r{i}", "reviewer")
      if i <= 100 { expect round.declare("r{i}", "Pantry").status() == 204 }
      if i >= 50 { expect round.declare("r{i}", "Food Pantry").status() == 204 }
      expect round.remove("r{i}").status() == 204
    }

    (listed, drawn) = (round.get("/applicants").body, round.by("raj").curves())
    refused = round.merge("Food Pantry", into: "Pantry")
    expect refused.status() == 409
    expect refused.text_at("message") == "An applicant can have at most {max_conflicts} conflicts."
    expect round.get("/applicants").body == listed and round.by("raj").curves() == drawn

    expect round.lift("r0", "Pantry").status() == 204
    expect round.merge("Food Pantry", into: "Pantry").int_at("conflicts.size") == 200
  })
}

// Races and failures.

test "two entries that are merged both ways at once become one, with both curves" {
  with_server(() => {
    var round = entered_twice()
    round.add("vice", "committee")
    (senders, entries) = ([round, round.by("vice")], ["Pantry", "Food Pantry"])
    statuses = simulate(only: [], () => {
      tasks.map_index(2, i => senders[i].merge(entries[1 - i], into: entries[i]).status())
    })

    expect statuses.sorted() == [200, 404] and applicant_names(round).size == 2
    kept = if statuses[0] == 200 { 0 } else { 1 }
    expect round.by("rita").curves()[kept] == flat(9, 400_000)
    expect round.by("raj").curves()[kept] == flat(8, 500_000)
  })
}

test "a curve or a conflict that races a merge is carried over if it's accepted, and only then" {
  with_server(() => {
    round = entered_twice()
    statuses = simulate(only: [], () => tasks.map_index(3, i => match i {
      0 => round.by("raj").draw("Food Pantry", flat(7, 100)).status()
      1 => round.merge("Food Pantry", into: "Pantry").status()
      else => round.by("rita").declare("rita", "Food Pantry").status()
    }))

    expect statuses is [204 | 404, 200, 204 | 404]
    expect round.by("raj").curves()[0]
      == if statuses[0] == 204 { flat(7, 100) } else { flat(8, 500_000) }
    expect round.get("/applicants").json_at("applicants.0.conflicts")
      == if statuses[2] == 204 { `["rita"]` } else { "[]" }
  })
}

test "a merge that races closing counts if it's accepted, and only then" {
  with_server(() => {
    round = entered_twice()
    replies = simulate(only: [], () => tasks.map_index(2, i => {
      if i == 0 { round.close() } else { round.merge("Food Pantry", into: "Pantry") }
    }))

    expect (replies[1].status(), grants_in(replies[0])) is (200, [500_000, 500_000])
      | (409, [400_000, 100_000, 500_000])
  })
}

// The applicants and Raj's curves, both of which a merge of the two pantries changes.
fn entries_and_curves(round: Round) -> List<Text> {
  [round.get("/applicants").body] + round.by("raj").curves()
}

test "whatever fails, a merge is saved whole or not at all, and its idempotency key repeats it" {
  with_server(() => {
    round = entered_twice()
    expect round.by("rita").declare("rita", "Food Pantry").status() == 204
    (seen, keyed) = (entries_and_curves(round), round.with_key("k"))
    first = simulate(() => keyed.merge("Food Pantry", into: "Pantry"))
    seen_next = entries_and_curves(round)

    again = keyed.merge("Food Pantry", into: "Pantry")
    expect again.status() == 200 and again.json_at("conflicts") == `["rita"]`
    expect round.by("raj").curves() == [flat(8, 500_000), flat(2, 1_000_000)]
    is_saved = seen_next == entries_and_curves(round)
    expect is_saved or seen_next == seen
    if first.end is :status(200) { expect is_saved and again.body == first.body }
  })
}
