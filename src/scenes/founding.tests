// Founding and listing rounds, and whom FOUNDERS lets found them.
import server/scenarios { Reply, anonymous, as_user, kill, start }
import ./helpers { found, is_refused, join_as, set_up, sign_up, try_founding, with_server }

with scenarios

test "a member founds a round once for each idempotency key, even across a crash" {
  with_server(() => {
    chair = sign_up("chair").with_header("idempotency-key", "k")
    founded = try_founding(chair, "Spring")
    expect founded.status() == 201 and founded.text_at("title") == "Spring"

    kill()
    start([])
    expect try_founding(chair, "Spring").text_at("id") == founded.text_at("id")
  })
}

test "a round needs a signed-in founder and a title" {
  with_server(() => {
    expect try_founding(anonymous()).status() == 401
    expect try_founding(sign_up("chair"), " ").status() == 400
  })
}

fn titles_in(page: Reply) -> List<Text> {
  List.filled_by(page.int_at("rounds.size"), i => page.text_at("rounds.{i}.title"))
}

test "a member's rounds are listed newest first, 100 at a time" {
  with_server(() => {
    ida = sign_up("ida")
    for title in 1..=101 { _ = found(ida, "{title}") }
    first = ida.get("/rounds")
    expect titles_in(first) == List.filled_by(100, i => "{101 - i}")

    last = ida.get("/rounds?from={first.text_at("next").percent_encode()}")
    expect titles_in(last) == ["1"] and last.json_at("next") == "null"
  })
}

test "the operator says who may found rounds, and nothing else is affected" {
  with_server(() => {
    var zeds = set_up(chair: "zed", strangers: ["chair"])
    (zed, chair) = (zeds.people["zed"], zeds.people["chair"])
    start(["FOUNDERS=Chair,ann"])
    var chairs = found(chair)
    expect is_refused(try_founding(zed), 403, "not_a_founder")
    expect zed.get("/rounds").int_at("rounds.size") == 1

    zeds.enter("Pantry")
    expect zeds.set_roles("chair", ["donor"]).status() == 204 and zeds.close().status() == 200
    chairs.add("newcomer", "reviewer")

    // In a scene, "FOUNDERS=" would unset it. So test/largest_round.stet tries an empty one.
    start(["FOUNDERS=,"])
    expect is_refused(try_founding(chair), 403, "not_a_founder")
    expect try_founding(anonymous()).status() == 401
  })
}

test "a name in FOUNDERS lets in just the account that it would log in to" {
  with_server(() => {
    people = ["ann", "anne", "Émile", "straße", "İpek", "mary ann"].map(name => {
      joined = join_as(name)
      (joined.text_at("id"), as_user(name).with_login(joined))
    })

    var admitted = 0
    for name in [
      "ANN", "an", "éMILE", "emile", "STRASSE", "Straße", "ipek", "Mary Ann", "mary", "*",
    ] {
      start(["FOUNDERS=nobody, {name} ,"])
      login = join_as(name, route: "/login")
      for (id, person) in people {
        is_listed = login.status() == 200 and login.text_at("id") == id
        reply = try_founding(person)
        expect if is_listed {
          reply.status() == 201
        } else {
          is_refused(reply, 403, "not_a_founder")
        }

        if is_listed { admitted += 1 }
      }
    }

    expect admitted == 4
  })
}

test "someone who isn't a founder is turned away whatever they send" {
  with_server(() => {
    zed = sign_up("zed")
    keyed = zed.with_header("idempotency-key", "k")
    expect try_founding(keyed).status() == 201
    start([each("FOUNDERS=chair", "FOUNDERS= , ")])
    for reply in [try_founding(keyed), zed.post("/rounds", "\{}")] {
      expect is_refused(reply, 403, "not_a_founder")
    }

    expect zed.get("/rounds").int_at("rounds.size") == 1
  })
}
