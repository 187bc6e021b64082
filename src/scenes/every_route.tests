// Who may send each request, and a search for requests that break a rule. Both find a new route by
// themselves, once the set-up has sent it a request that works.
import json
import server/access_test { Customer }
import server/request_search
import server/scenarios
import ./helpers { Round, found, line, with_server }
import ./samples { spring }

with scenarios

// A foundation with a closed round and an open one, so that every route has something to work on.
fn foundation(name: Str) -> Customer {
  (rita, raj, dan, pantry) = ("{name}rita", "{name}raj", "{name}dan", "{name}Pantry")
  closed = spring(name)
  expect closed.close().status() == 200
  expect closed.get("/results/without/{raj}").status() == 200
  expect closed.by(raj).declare(raj, pantry).status() == 204
  expect closed.amend([(pantry, 2_000)], reason: "{name} needs less").status() == 200

  var fall = Round { ..found(closed.sender, "{name} fall"), people: closed.people }
  expect fall.set_roles(rita, ["reviewer"]).status() == 204
  expect fall.set_roles(dan, ["donor"]).status() == 204
  (library, park) = ("{name} library", "{name} park")
  fall.enter(library, 200)
  fall.enter(park)
  expect fall.by(rita).draw(library, line(9, 0, 500)).status() == 204
  expect fall.by(rita).declare(rita, park).status() == 204
  expect fall.by(dan).pledge(300, json.object().put(rita, 1).finish()).status() == 204

  (zoo, twin) = ("{name} zoo", "{name} zoo again")
  fall.enter(zoo)
  expect fall.by(rita).draw(zoo, line(9, 0, 500)).status() == 204
  expect fall.by(rita).erase_curve(zoo).status() == 204
  expect fall.by(rita).declare(rita, zoo).status() == 204 and fall.lift(rita, zoo).status() == 204
  fall.enter(twin)
  expect fall.merge(twin, into: zoo).status() == 200 and fall.withdraw(zoo).status() == 204

  spare = "{name}spare"
  fall.add(spare, "committee")
  removal = fall.sender.new_request("DELETE", "{fall.path}/people/{spare}", "")
  Customer {
    people: [fall.sender, fall.people[rita], fall.people[dan]],
    leavers: [(fall.people[spare], removal)],
  }
}

test "each route keeps foundations apart" {
  set_time_limit(5m)

  // A committee may seat any member by name, since one person can serve several foundations.
  access_test.run(with_server, foundation, [:shared_input("/rounds/:round/people/:name", "name")])
}

// This sends thousands of generated requests, and fails if one causes a panic or a 500.
test "no sequence of requests breaks a rule" (seed: request_search.Seed) {
  set_time_limit(5m)
  request_search.run(with_server, seed, foundation)
}
