// Accounts that earlier releases made under an email address. These tests are here since they build
// a server from main's private parts. The other tests of the routes are in scenes/.
import server/scenarios { TestClient, as_user }
import server/verbs { Verbs }
import ./scenes/helpers { found, is_refused, join_as, sign_up, try_founding }

with scenarios

// The server, with one more route that accepts an address as a name, as earlier releases did.
fn serve_with_old_join() {
  with settings.Given = settings.give(founders.from_settings()),
      saved_state.Store = database.open() {
    http.serve("127.0.0.1", 8090, http.Config {}, sign_in, http.coded_errors, router => {
      add_routes(edit router)
      router.with(members.slow, group => group.write("POST /old-join", old_join))
    }, store: database.upkeep())
  }
}

fn old_main() -> u8 {
  serve_with_old_join() catch _ { return 1 }
  0
}

fn old_join(_: http.Anyone<http.NoLimit>, request: http.Request) -> http.Response {
  members.sign_up_by_name(request, database)
}

fn sign_up_ed() -> TestClient {
  as_user("ed").with_login(join_as("ed@example.org", route: "/old-join"))
}

test "a founder who once joined under an email address can leave, or be removed" {
  scenarios.run(old_main, () => {
    var round = found(sign_up_ed())
    round.add("vice", "committee")
    round.add("rita", "reviewer")
    expect round.by("rita").remove("ed@example.org").status() == 403

    expect round.by(each("vice", "ed")).remove("ed@example.org").status() == 204
    expect round.by("ed").get().status() == 404
  })
}

test "an older account under an email address can be listed as a founder" {
  scenarios.run(old_main, settings: ["FOUNDERS=Ed@example.org"], () => {
    expect try_founding(sign_up_ed()).status() == 201
    expect is_refused(try_founding(sign_up("zed")), 403, "not_a_founder")
  })
}
