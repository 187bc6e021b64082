// Entering, revising and withdrawing applicants.
import server/scenarios
import ../state { max_applicants }
import ./helpers { Entry, set_up, with_server }

with scenarios

test "the committee enters, revises and withdraws applicants" {
  with_server(() => {
    round = set_up(reviewers: ["rita"], applicants: [
      Entry { name: "Pantry" },
      Entry { name: "Clinic", minimum: 700 },
    ])
    (rita, pantry, clinic) = (round.by("rita"), round.route_of("Pantry"), round.route_of("Clinic"))
    revised = `{"name":"Food pantry","minimum_cents":500}`
    expect rita.put(pantry, revised).status() == 403 and rita.withdraw("Clinic").status() == 403
    expect round.put(pantry, `{"name":"Pantry","minimum_cents":-1}`).status() == 400
    expect round.put(pantry, revised).status() == 204

    listed = rita.get("/applicants")
    expect listed.text_at("applicants.0.name") == "Food pantry"
    expect listed.int_at("applicants.0.minimum_cents") == 500
    expect listed.text_at("applicants.1.name") == "Clinic"

    expect round.withdraw("Clinic").status() == 204
    expect round.put(clinic, revised).status() == 404
    expect rita.get("/applicants").int_at("applicants.size") == 1
  })
}

test "the refusal of one applicant too many says what the limit is" {
  with_server(() => {
    round = set_up(applicants: List.filled_by(max_applicants, i => Entry { name: "{i}" }))
    refused = round.post("/applicants", `{"name":"Late","minimum_cents":0}`)
    expect refused.status() == 409
    expect refused.text_at("message") == "A round can have at most {max_applicants} applicants."
  })
}
