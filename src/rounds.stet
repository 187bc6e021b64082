// The routes for funding rounds.
import json { Json }
import server/http { Created, Reply, Request, Response, SignedIn }
import server/verbs { Verbs }
import ./state { database, Name, Round }

pub fn add_routes(edit router: http.Router<Text>) { router.write("POST /rounds", create) }

data NewRound is Json { title: Name }
data RoundReply is Json { id: Text, title: Text }

fn create(caller: SignedIn<Text>, request: Request, new: NewRound) -> Response {
  database.write(request, caller, (state, tx) => {
    id = tx.new_id()
    state.rounds.insert(id, Round { title: new.title, founder: tx.user_id })
    Created(RoundReply { id, title: new.title }).respond()
  })
}
