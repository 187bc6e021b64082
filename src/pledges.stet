// The routes by which donors supply funds, and privately weight the reviewers they trust.
import error
import json { Json }
import server/http { Request, Response, SignedIn }
import server/members
import server/private_rows { Private }
import server/verbs { Verbs }
import ./access
import ./choices { Weight }
import ./money { Cents }
import ./rules
import ./state { database, Pledge, State, Trust }

pub fn add_routes(edit router: http.Router<Text>) {
  router.read("GET /rounds/:round/pledge", show)
  router.write("PUT /rounds/:round/pledge", pledge)
}

// `weights` is by reviewers' names.
pub data Offer is Json { cents: Cents, weights: Map<Text, Weight> }

// Shows a weight for each of the round's reviewers, as the allocation would count it.
fn show(caller: SignedIn<Text>, request: Request, round: Str) -> Offer {
  database.read(request, state => pledge_for(state, caller, round))
}

pub fn pledge_for(state: State, caller: SignedIn<Text>, round: Str) -> Offer {
  viewer = access.viewer_for(state, caller, round)
  viewer.must_be(:donor)
  trust = access.own_trust(state, viewer)
  Offer {
    cents: state.pledged(round, viewer.id),
    weights: Map.of(
      state.people(round, :reviewer),
      person => (person.name, trust.in_reviewer(person.id)),
    ),
  }
}

fn pledge(caller: SignedIn<Text>, request: Request, round: Str, offer: Offer) -> Response {
  database.write(request, caller, (state, tx) => {
    donor = access.writer_for(state, tx, round)
    donor.must_be(:donor)
    trust = trust_in(state, tx.members, donor, offer.weights)
    if not (state.is_frozen(round) and is_repeat(state, donor, offer.cents, trust)) {
      state.must_be_open(round)
      pledged = Pledge {
        cents: offer.cents,
        trust: Private(tx.user_id, trust),
        reviewers: state.people(round, :reviewer),
      }

      state.pledges.put((round, tx.user_id), pledged)
    }

    http.empty(204)
  })
}

// Whether the allocation would count this just as it does the donor's saved pledge. What's missing
// counts as 0, and weights for reviewers who have left don't count.
fn is_repeat(state: State, donor: access.Viewer, cents: Cents, trust: Trust) -> Bool {
  saved = access.own_trust(state, donor)
  cents == state.pledged(donor.round, donor.id)
    and state.people(donor.round, :reviewer).all(reviewer => {
      trust.in_reviewer(reviewer.id) == saved.in_reviewer(reviewer.id)
    })
}

// The weights that were sent, and those that the donor can't send: their saved ones for people who
// are still in the round, but aren't reviewers now.
//
// The refusal doesn't name the reviewer, since it's logged and weights are private.
fn trust_in(
  state: State,
  everyone: members.Members,
  donor: access.Viewer,
  by_name: Map<Text, Weight>,
) -> Trust {
  claim if succeeds {
    every id: Text {
      match state.seats.row((donor.round, id)) {
        none => not result.weights.has(id)
        some(seat) => seat.roles.has(:reviewer)
          or result.in_reviewer(id) == rules.saved_weight(state, donor.round, donor.id, id)
      }
    }
  }

  round = donor.round
  var weights = access.own_trust(state, donor).weights
  weights.retain(
    (id, _) => state.seats.has((round, id)) and not state.has_role(round, id, :reviewer)
  )
  for name, weight in by_name {
    if everyone.by_name(name) is some(member)
        and state.has_role(round, member.id, :reviewer)
        and not weights.has(member.id) {
      weights[member.id] = weight
    } else {
      fail error.bad_request("weights may only name this round's reviewers, once each")
    }
  }

  Trust { weights }
}
