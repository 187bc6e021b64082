// What the committee is told before it closes a round.
import json
import server/scenarios { power_loss, start }
import ../state { Role }
import ./helpers { Entry, flat, line, set_up, with_server }

with scenarios

test "the committee sees how far everyone has got" {
  with_server(() => {
    round = set_up(
      applicants: [Entry { name: "Pantry", curves: [("rita", line(9, 0, 500))] }],
      pledges: [("dan", 900, `{"rita":1}`)],
    )
    expect round.get("/progress").body
      == `{"reviewers":[{"name":"rita","curves":1}],`
        + `"donors":[{"name":"dan","pledged_cents":900,"lost_reviewers":[]}]}`
    expect round.by("rita").get("/progress").status() == 403
  })
}

test "progress shows whose reviewers have gone since they pledged" {
  with_server(() => {
    var round = set_up(
      donors: ["dee", "eve"],
      applicants: [Entry { name: "Pantry", curves: [("rita", flat(5, 1_000_000))] }],
      pledges: [("dan", 1_000_000, `{"rita":1}`)],
    )

    // Raj comes after Dan's pledge, and before Dee's.
    round.add("raj", "reviewer")
    expect round.by("raj").draw("Pantry", flat(5, 1_000_000)).status() == 204
    expect round.by("dee").pledge(200_000, `{"raj":1}`).status() == 204
    expect round.lost_reviewers() == ["[]", "[]", "[]"]

    expect round.remove("rita").status() == 204
    expect round.lost_reviewers() == [`["rita"]`, `["rita"]`, "[]"]
    power_loss()
    start([])
    expect round.lost_reviewers() == [`["rita"]`, `["rita"]`, "[]"]

    expect round.by("dan").pledge(1_000_000, `{"raj":1}`).status() == 204
    expect round.lost_reviewers() == ["[]", `["rita"]`, "[]"]
    expect round.set_roles("rita", ["reviewer"]).status() == 204
    expect round.lost_reviewers() == ["[]", "[]", "[]"]
  })
}

type OneOfTwo = Int where 0 <= it < 2
type OneOfThree = Int where 0 <= it < 3

// Reviewers and donors are given by their positions.
type Turnover =
  | seat(reviewer: OneOfThree, role: Role)
  | remove(reviewer: OneOfThree)
  | pledge(donor: OneOfTwo, trusted: OneOfThree)

test "however reviewers come and go, progress names those that each donor has lost" (
  events: List<Turnover>,
) {
  with_server(() => {
    round = set_up(reviewers: ["cy", "Bob", "ann"], donors: ["yan", "zoe"])
    donors = [round.by("yan"), round.by("zoe")]
    names: List<Text> = ["ann", "Bob", "cy"]

    // Who is a reviewer now, and who was when each donor last pledged.
    var now = Set.of(names), then: List<Set<Text>> = [Set(), Set()]
    for event in [Turnover.pledge(0, 0)] + events {
      match event {
        :seat(i, role) => {
          expect round.set_roles(names[i], [role.name]).status() == 204
          if role is :reviewer { now.add(names[i]) } else { _ = now.swap_remove(names[i]) }
        }
        :remove(i) => {
          expect round.remove(names[i]).status() == 204
          _ = now.swap_remove(names[i])
        }
        :pledge(donor, i) => {
          status = donors[donor].pledge(100, json.object().put(names[i], 1).finish()).status()
          expect status == if now.has(names[i]) { 204 } else { 400 }
          if status == 204 { then[donor] = now }
        }
      }

      lost = then.map(known => json.encode(names.filter(it => known.has(it) and not now.has(it))))

      // A reviewer who has been made a donor comes before these two.
      expect round.lost_reviewers().last_items(2) == lost
    }

    // Closing isn't held up, and a pledge that's repeated after it changes nothing.
    lost = round.lost_reviewers()
    expect round.close().status() == 200
    expect donors[0].put("/pledge", donors[0].get("/pledge").body).status() == 204
    expect round.lost_reviewers() == lost
  })
}
