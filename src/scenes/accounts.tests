// Signing up and logging out, and the names that people can have.
import json
import server/scenarios { as_user, kill, start }
import ./helpers { Entry, is_refused, join_as, set_up, with_server }

with scenarios

test "logging out ends just that token, even after a restart" {
  with_server(() => {
    first = as_user("ida").with_login(join_as("ida"))
    second = as_user("ida").with_login(join_as("ida", route: "/login"))
    expect first.post("/logout", "").status() == 204
    expect [first, second].map(ida => ida.get("/rounds").status()) == [401, 200]

    kill()
    start([])
    expect [first, second].map(ida => ida.get("/rounds").status()) == [401, 200]
  })
}

test "nobody is given an account under an email address, which couldn't be seated" {
  with_server(() => {
    expect is_refused(join_as(each("rita@example.org", "rita@home")), 400, "bad_name")
  })
}

// Each printable ASCII character and some others, at the start, in the middle and at the end.
fn odd_names() -> List<Text> {
  marks = List.filled_by(95, i => "{Char(u8(32 + i))}") + ["É", "İ", "ß", "中", "😀", "%2F", "@a.b"]
  marks.map(mark => "{mark}one") + marks.map(mark => "t{mark}wo") + marks.map(mark => "three{mark}")
}

test "whoever can sign up can be named in every route that takes a name" {
  with_server(() => {
    round = set_up(donors: ["dan"], applicants: [Entry { name: "Pantry" }])
    var accepted = 0
    for name in odd_names() {
      if join_as(name).status() is 400 | 409 { continue }
      accepted += 1
      in_path = name.percent_encode()
      expect round.set_roles(in_path, ["reviewer"]).status() == 204
      expect round.by("dan").pledge(100, json.object().put(name, 1).finish()).status() == 204
      expect round.declare(in_path, "Pantry").status() == 204
      expect round.lift(in_path, "Pantry").status() == 204
      expect round.get("/results/without/{in_path}").text_at("error") == "not_closed"
      expect round.remove(in_path).status() == 204
    }

    expect accepted > 200  // Refusing every odd name wouldn't do.
  })
}
