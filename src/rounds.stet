// The routes for funding rounds, and for who takes part in them.
import json { Json }
import server/http { Created, Reply, Request, Response, SignedIn }
import server/members
import server/verbs { Verbs }
import ./access
import ./accounts
import ./state { database, Name, Person, Pledge, Role, Round, Seat, State, Status }

pub fn add_routes(edit router: http.Router<Text>) {
  router.write("POST /rounds", create)
  router.read("GET /rounds", list)
  router.read("GET /rounds/:round", show)
  router.read("GET /rounds/:round/progress", show_progress)
  router.write("PUT /rounds/:round/people/:name", seat)
  router.write("DELETE /rounds/:round/people/:name", unseat)
}

pub data RoundReply is Json {
  id: Text,
  title: Text,
  status: Status,
  committee: List<Text>,
  reviewers: List<Text>,
  donors: List<Text>,
}

fn describe(state: State, id: Str) -> RoundReply {
  RoundReply {
    id,
    title: state.round(id).title,
    status: state.status(id),
    committee: state.people(id, :committee).map(person => person.name),
    reviewers: state.people(id, :reviewer).map(person => person.name),
    donors: state.people(id, :donor).map(person => person.name),
  }
}

data NewRound is Json { title: Name }

fn create(by: access.Founder, request: Request, new: NewRound) -> Response {
  database.write(request, by.caller, (state, tx) => {
    id = tx.new_id()
    founder = tx.members.get(tx.user_id) else panic("a signed-in caller is a member")
    state.rounds.insert(id, Round { title: new.title, founder: tx.user_id })
    state.seats.insert((id, tx.user_id), Seat { name: founder.name, roles: [:committee] })
    Created(describe(state, id)).respond()
  })
}

data Wanted is http.Query { from: Text = "" }
data ListedRound { id: Text, title: Text, status: Status, roles: List<Role> }
pub data RoundsReply { rounds: List<ListedRound>, next: Text? }
RoundsReply is Json { writes_null = true }

fn list(caller: SignedIn<Text>, request: Request, wanted: Wanted) -> RoundsReply {
  database.read(request, state => rounds_for(state, caller, wanted.from))
}

pub fn rounds_for(state: State, caller: SignedIn<Text>, from: Str) -> RoundsReply {
  seats = state.seats.all_with_key(it => it.member, caller.id).reversed()
  page = seats.page(from, 100, ((id, _), place) => {
    ListedRound { id, title: state.round(id).title, status: state.status(id), roles: place.roles }
  })

  RoundsReply { rounds: page.items, next: page.next }
}

fn show(caller: SignedIn<Text>, request: Request, round: Str) -> RoundReply {
  database.read(request, state => round_for(state, caller, round))
}

pub fn round_for(state: State, caller: SignedIn<Text>, round: Str) -> RoundReply {
  describe(state, access.viewer_for(state, caller, round).round)
}

data ReviewerProgress { name: Text, curves: Int }
data DonorProgress { name: Text, pledged_cents: Int, lost_reviewers: List<Text> }
pub data ProgressReply is Json { reviewers: List<ReviewerProgress>, donors: List<DonorProgress> }

// Tells the committee who it's still waiting for, without opening anything that's sealed.
fn show_progress(caller: SignedIn<Text>, request: Request, round: Str) -> ProgressReply {
  database.read(request, state => progress_for(state, caller, round))
}

pub fn progress_for(state: State, caller: SignedIn<Text>, round: Str) -> ProgressReply {
  access.viewer_for(state, caller, round).must_be(:committee)
  reviewers = state.people(round, :reviewer)
  ProgressReply {
    reviewers: reviewers.map(person => ReviewerProgress {
      name: person.name,
      curves: state.curves.count_under((round, person.id)),
    }),
    donors: state.people(round, :donor).map(person => DonorProgress {
      name: person.name,
      pledged_cents: state.pledged(round, person.id),
      lost_reviewers: lost_reviewers(state.pledges.get((round, person.id)), reviewers),
    }),
  }
}

// The names of those who were reviewers when the pledge was made, and aren't now.
fn lost_reviewers(pledge: Pledge?, now: [Person]) -> List<Text> {
  then = pledge?.reviewers else return []
  then.filter(person => not now.any(it => it.id == person.id)).map(person => person.name)
}

type Roles = List<Role> where not it.is_empty(), "must have a role"
data NewSeat is Json { roles: Roles }

// Seats someone, or changes their roles. It erases nothing, since work outlasts its owner's role.
fn seat(caller: SignedIn<Text>, request: Request, round: Str, name: Str, new: NewSeat) -> Response {
  roles = Role.all.filter(role => new.roles.has(role))
  database.write(request, caller, (state, tx) => {
    writer = access.writer_for(state, tx, round)
    person = accounts.named(tx.members, name)
    writer.must_be(:committee)
    if roles.has(:reviewer) != state.has_role(round, person.id, :reviewer)
        or roles.has(:donor) != state.has_role(round, person.id, :donor) {
      state.must_be_open(round)
    }

    if not state.seats.update((round, person.id), place => { place.roles = roles }) {
      state.seats.insert((round, person.id), Seat { name: person.name, roles })
    }

    http.empty(204)
  })
}

// Removes someone, and erases their work if the round is open.
fn unseat(caller: SignedIn<Text>, request: Request, round: Str, name: Str) -> Response {
  database.write(request, caller, (state, tx) => {
    writer = access.writer_for(state, tx, round)
    person = removable_named(state, tx.members, round, name)
    writer.must_be_able_to_remove(person.id)
    if state.has_role(round, person.id, :reviewer) or state.has_role(round, person.id, :donor) {
      state.must_be_open(round)
    }

    state.seats.remove((round, person.id))
    if not state.is_frozen(round) {
      _ = state.curves.remove_range(:under((round, person.id)))
      state.pledges.remove((round, person.id))
    }

    http.empty(204)
  })
}

// Earlier releases let people join under an email address, which `accounts.named` doesn't find. One
// who founded a round still has to be removable, so this looks on the committee first.
fn removable_named(state: State, everyone: members.Members, round: Str, name: Str) -> Person {
  on_committee = state.people(round, :committee).first_where(it => it.name == name)
  on_committee else accounts.named(everyone, name)
}
