// Divides the donors' money among the applicants. Everyone is known by their position in a list.
import ./choices { Opinion, Standing, Weight }
import ./money { Cents }

// `weights` has one for each reviewer.
pub data Donor { funds: Cents, weights: List<Weight> }

// All that goes into an allocation. `minimums` has one for each applicant, and `opinions` has a
// list for each reviewer, with one for each applicant. Donors take turns in this order.
pub data Contest { minimums: List<Cents>, opinions: List<List<Opinion>>, donors: List<Donor> }
  where opinions.all(row => row.size == minimums.size)
    and donors.all(donor => donor.weights.size == opinions.size)

// One step: a reviewer sends some of a donor's money to an applicant.
pub data Gift { donor: Size, reviewer: Size, applicant: Size, cents: Cents }

// `unspent` has an amount for each donor, and `standings` has one for each applicant.
pub data Allocation {
  step: Int,
  gifts: List<Gift>,
  unspent: List<Cents>,
  standings: List<Standing>,
}

pub fn allocate(contest: Contest) -> Allocation {
  var ledger = Ledger(contest)
  dropped = ledger.settle()

  // One that was dropped early may be affordable with what later ones released. So each gets a
  // second try at the money that nobody else can use, starting with the one that lasted longest.
  for applicant in reverse dropped {
    ledger.standings[applicant].is_dropped = false
    _ = ledger.settle()
  }

  Ledger { step, gifts, unspent, standings, .. } = take ledger
  Allocation { step, gifts, unspent, standings }
}

// An allocation in progress. `directed[donor][reviewer]` is how much of that donor's money the
// reviewer has placed.
type Ledger {
  contest: Contest,
  step: Int,
  gifts: List<Gift>,
  unspent: List<Cents>,
  standings: List<Standing>,
  directed: List<List<Cents>>,
}

fn Ledger.new(take contest: Contest) -> Ledger {
  unspent = contest.donors.map(donor => donor.funds)
  Ledger {
    step: choices.step_for(unspent.sum(funds => Int(funds))),
    gifts: [],
    unspent,
    standings: List.filled(contest.minimums.size, Standing {}),
    directed: List.filled(contest.donors.size, List<Cents>.filled(contest.opinions.size, 0)),
    contest,
  }
}

// Hands out money until nobody is left with less than a workable grant, and returns the applicants
// that it dropped, in order. It drops one at a time, since that one's money may lift the others.
fn Ledger.settle(edit self) -> List<Size> {
  var dropped = List<Size>()
  loop {
    @hand_out()
    applicant = choices.furthest_short(@contest.minimums, @standings) else return dropped
    @drop(applicant)
    dropped.push(applicant)
  }
}

// The donors take turns, a step at a time, until none of them can place another cent.
fn Ledger.hand_out(edit self) {
  var is_done = List.filled(@contest.opinions.size, false)
  var waiting = Deque<Size>()
  for donor in 0..@unspent.size { waiting.push_back(donor) }

  while waiting.pop_front() is some(donor) {
    gift = @next_gift(donor, edit is_done) else continue
    @record(gift)
    waiting.push_back(donor)
  }
}

// A donor's next step, if there's one to take. It marks each reviewer that turns out to see no more
// value anywhere as done, so that their share passes to the donor's other reviewers.
fn Ledger.next_gift(self, donor: Size, edit is_done: List<Bool>) -> Gift? {
  if @unspent[donor] == 0 { return none }

  loop {
    weights = @contest.donors[donor].weights
    reviewer = try choices.next_reviewer(weights, @directed[donor], is_done, @step)
    opinions = @contest.opinions[reviewer]
    if choices.favorite(opinions, @standings) is some(applicant) {
      curve = opinions[applicant].curve else panic("a favorite has a curve")
      room = curve.reach - @standings[applicant].received
      return Gift { donor, reviewer, applicant, cents: min(@step, min(@unspent[donor], room)) }
    }

    is_done[reviewer] = true
  }
}

fn Ledger.record(edit self, gift: Gift) {
  @unspent[gift.donor] -= gift.cents
  @standings[gift.applicant].received += gift.cents
  @directed[gift.donor][gift.reviewer] += gift.cents
  @gifts.push(gift)
}

// Returns an applicant's money to the donors that it came from, and to its reviewers' shares.
fn Ledger.drop(edit self, applicant: Size) {
  for gift in @gifts {
    if gift.applicant == applicant {
      @unspent[gift.donor] += gift.cents
      @directed[gift.donor][gift.reviewer] -= gift.cents
    }
  }

  @gifts.retain(gift => gift.applicant != applicant)
  @standings[applicant] = Standing { received: 0, is_dropped: true }
}
