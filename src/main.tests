// These tests run the real server on a simulated network, disk and clock.
import server/scenarios { TestClient, anonymous, as_user, kill, start }

fn with_server(scenario: fn()) { scenarios.run(main, scenario) }

fn sign_up(name: Str) -> TestClient {
  as_user(name).with_login(anonymous().post("/join", "name={name}&password={name}+password", :form))
}

test "a member founds a round once for each idempotency key, even across a crash" with scenarios {
  with_server(() => {
    chair = sign_up("chair").with_header("idempotency-key", "k")
    founded = chair.post("/rounds", `{"title":"Spring"}`)
    expect founded.status() == 201 and founded.text_at("title") == "Spring"

    kill()
    start([])
    expect chair.post("/rounds", `{"title":"Spring"}`).text_at("id") == founded.text_at("id")
  })
}

test "a round needs a signed-in founder and a title" with scenarios {
  with_server(() => {
    expect anonymous().post("/rounds", `{"title":"Spring"}`).status() == 401
    expect sign_up("chair").post("/rounds", `{"title":" "}`).status() == 400
  })
}
