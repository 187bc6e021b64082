// These tests run the real server on a simulated network, disk and clock.
import json { Json }
import tasks
import server/scenarios { Reply, TestClient, anonymous, as_user, kill, power_loss, start }
import server/verbs { Verbs }
import ./state { Role }

fn sign_up(name: Str) -> TestClient {
  as_user(name).with_login(anonymous().post("/join", "name={name}&password={name}+password", :form))
}

// A round, as its first committee member sees it.
data Round { path: Text, chair: TestClient }

fn Round.set_roles(self, name: Str, roles: [Str]) -> Int {
  body = json.object().put("roles", roles.map(role => "{role}")).finish()
  @chair.put("{@path}/people/{name}", body).status()
}

// Signs someone up, and seats them.
fn Round.add(self, name: Str, role: Str) -> TestClient {
  client = sign_up(name)
  expect @set_roles(name, [role]) == 204
  client
}

fn try_founding(founder: TestClient) -> Reply { founder.post("/rounds", `{"title":"Fall"}`) }

fn is_turned_away(reply: Reply) -> Bool {
  reply.status() == 403 and reply.text_at("error") == "not_a_founder"
}

fn join_as(name: Str, route: Str = "/join") -> Reply {
  anonymous()
    .post(route, json.object().put("name", name).put("password", "a long password").finish())
}

// The server, with one more route that accepts an address as a name, as earlier releases did.
fn serve_with_old_join() {
  with settings.Given = settings.give(founders.from_settings()),
      saved_state.Store = database.open() {
    http.serve("127.0.0.1", 8090, http.Config {}, sign_in, http.coded_errors, router => {
      add_routes(edit router)
      router.with(members.slow, group => group.write("POST /old-join", old_join))
    }, store: database.upkeep())
  }
}

fn old_main() -> u8 {
  serve_with_old_join() catch _ { return 1 }
  0
}

fn old_join(_: http.Anyone<http.NoLimit>, request: http.Request) -> http.Response {
  members.sign_up_by_name(request, database)
}

test "a founder who once joined under an email address can leave, or be removed" with scenarios {
  scenarios.run(old_main, () => {
    ed = as_user("ed").with_login(join_as("ed@example.org", route: "/old-join"))
    id = ed.post("/rounds", `{"title":"Spring"}`).text_at("id")
    round = Round { path: "/rounds/{id}", chair: ed }
    (vice, rita) = (round.add("vice", "committee"), round.add("rita", "reviewer"))
    seat = "{round.path}/people/ed@example.org"
    expect rita.delete(seat).status() == 403

    remover = if each(false, true) { ed } else { vice }
    expect remover.delete(seat).status() == 204
    expect ed.get(round.path).status() == 404
  })
}

test "an older account under an email address can be listed as a founder" with scenarios {
  scenarios.run(old_main, settings: ["FOUNDERS=Ed@example.org"], () => {
    ed = as_user("ed").with_login(join_as("ed@example.org", route: "/old-join"))
    expect try_founding(ed).status() == 201 and is_turned_away(try_founding(sign_up("zed")))
  })
}
