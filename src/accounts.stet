// Signing up, logging in and logging out.
import error
import server/http { Anyone, NoLimit, Request, Response, SignedIn }
import server/members
import server/verbs { Verbs }
import ./state { database, Person }

pub fn add_routes(edit router: http.Router<Text>) {
  router.write("POST /logout", log_out)

  // These hash a password, so they get a longer time limit.
  router.with(members.slow, group => {
    group.write("POST /join", join)
    group.write("POST /login", log_in)
  })
}

// server/members limits the rate of these two itself.
fn join(_: Anyone<NoLimit>, request: Request) -> Response {
  members.sign_up_and_log_in(request, members.login_in(request, "name"), database, (_, member) => {
    // `named` won't find an address until mail has confirmed it, and this server sends none.
    if member.unconfirmed {
      fail error.bad_request("a name can't look like an email address", code: "bad_name")
    }

    member.to_member().to_response()
  })
}

fn log_in(_: Anyone<NoLimit>, request: Request) -> Response {
  members.log_in_by_name(request, database)
}

fn log_out(caller: SignedIn<Text>, request: Request) -> Response {
  members.log_out(request, caller, database)
}

// Accounts are never renamed or removed, so a name always leads to the same person.
pub fn named(everyone: members.Members, name: Str) -> Person {
  member = everyone.by_name(name) else fail error.not_found("nobody has that name")
  Person { id: member.id, name: member.name }
}
