// Reviewers' curves.
import server/scenarios
import ./helpers { Entry, line, set_up, with_server }
import ./samples { pantry_and_clinic, town }

with scenarios

test "a reviewer draws, reads and erases their own curves" {
  with_server(() => {
    var round = set_up(reviewers: ["rita", "raj"], applicants: [Entry { name: "Pantry" }])
    round.ids["Unknown"] = "other"
    (rita, raj) = (round.by("rita"), round.by("raj"))
    expect round.draw("Pantry", line(9, 0, 500)).status() == 403
    expect rita.draw("Unknown", line(9, 0, 500)).status() == 404
    expect rita.draw("Pantry", line(1, 2, 500)).text_at("message").contains("never rise")
    expect rita.draw("Pantry", "[]").status() == 400

    expect rita.draw("Pantry", line(9, 0, 500)).status() == 204
    expect rita.curves() == [`[{"cents":0,"value":9},{"cents":500,"value":0}]`]
    expect raj.curves() == ["null"]
    expect round.get("/curves").status() == 403

    expect raj.erase_curve("Pantry").status() == 404
    expect rita.erase_curve("Pantry").status() == 204
    expect rita.curves() == ["null"]

    expect rita.declare("rita", "Pantry").status() == 204
    expect rita.draw("Pantry", line(9, 0, 500)).text_at("error") == "conflict_of_interest"
  })
}

test "curves go when their reviewer or their applicant does" {
  with_server(() => {
    round = set_up(applicants: [Entry { name: "Pantry", curves: [("rita", line(9, 0, 500))] }])
    rita = round.by("rita")
    expect round.remove("rita").status() == 204
    expect round.set_roles("rita", ["reviewer"]).status() == 204
    expect rita.curves() == ["null"]

    expect rita.draw("Pantry", line(9, 0, 500)).status() == 204
    expect round.withdraw("Pantry").status() == 204
    expect rita.curves().is_empty()
  })
}

// Points of value 9, a cent apart.
fn points(count: Size) -> Text {
  "[{List.filled_by(count, cents => "\{\"cents\":{cents},\"value\":9}").join(",")}]"
}

test "a curve can have 32 points, and no more" {
  with_server(() => {
    rita = town(1_000_000, pantry_and_clinic()).by("rita")
    expect rita.draw("Pantry", points(32)).status() == 204
    expect rita.draw("Pantry", points(33)).status() == 400
    expect rita.curves()[0] == points(32)
  })
}
