// Divides the donors' money among the applicants. Everyone is known by their position in a list.
import ./choices { Opening, Opinion, Standing, Weight }
import ./history { Move }
import ./hope
import ./money { Cents }

// How long a request that allocates may run. The largest round takes seconds.
pub const time_to_allocate = 120s

// `weights` has one for each reviewer.
pub data Donor { funds: Cents, weights: List<Weight> }

// All that goes into an allocation. `minimums` and `openings` have one for each applicant, and a
// minimum is what it needs on top of what it holds. `opinions` has a list for each reviewer, with
// one for each applicant. Donors take turns in this order.
pub data Contest {
  minimums: List<Cents>,
  openings: List<Opening>,
  opinions: List<List<Opinion>>,
  donors: List<Donor>,
}
  where openings.size == minimums.size
    and opinions.all(row => row.size == minimums.size)
    and donors.all(donor => donor.weights.size == opinions.size)

// One step: a reviewer sends some of a donor's money to an applicant.
pub data Gift { donor: Size, reviewer: Size, applicant: Size, cents: Cents }

// `unspent` has an amount for each donor, and `standings` has one for each applicant. `moves`
// has all that was done, including the gifts that were taken back.
pub data Allocation {
  step: Int,
  gifts: List<Gift>,
  moves: ProofOnly<List<Move>>,
  unspent: List<Cents>,
  standings: List<Standing>,
}

pub spec fn given_by(gifts: [Gift], donor: Int) -> Int {
  gifts.sum(gift => if gift.donor == donor { gift.cents } else { 0 })
}

pub spec fn given_to(gifts: [Gift], applicant: Int) -> Int {
  gifts.sum(gift => if gift.applicant == applicant { gift.cents } else { 0 })
}

// Every cent that was supplied is either unspent or in one gift, and a grant is made of its gifts.
pub spec fn Contest.is_balanced(
  self,
  gifts: [Gift],
  unspent: [Cents],
  standings: [Standing],
) -> Bool {
  unspent.size == @donors.size
    and standings.size == @minimums.size
    and (every donor in 0..@donors.size {
      given_by(gifts, donor) + unspent[donor] == @donors[donor].funds
    })
    and (every applicant in 0..standings.size {
      given_to(gifts, applicant) == standings[applicant].received
    })
    and standings.sum(standing => standing.received) + unspent.sum()
      == @donors.sum(donor => donor.funds)
}

// The gift's donor trusts its reviewer, who has no conflict with its applicant.
pub spec fn Contest.permits(self, gift: Gift) -> Bool {
  gift.donor < @donors.size
    and gift.reviewer < @opinions.size
    and gift.applicant < @minimums.size
    and @donors[gift.donor].weights[gift.reviewer] > 0
    and not @opinions[gift.reviewer][gift.applicant].has_conflict
}

pub spec fn Contest.is_workable(self, standings: [Standing]) -> Bool {
  standings.size == @minimums.size and every i in 0..standings.size {
    standings[i].received == 0 or standings[i].received >= @minimums[i]
  }
}

// No applicant is sent money that takes it past its limit.
pub spec fn Contest.keeps_limits(self, standings: [Standing]) -> Bool {
  standings.size == @minimums.size and every i, standing in standings {
    if standing.received > 0 and @openings[i].limit is some(limit) {
      @openings[i].held + standing.received <= limit
    }
  }
}

// A donor has money left only if none of their reviewers sees any value in placing it.
pub spec fn Contest.leaves_nothing_idle(self, unspent: [Cents], standings: [Standing]) -> Bool {
  unspent.size == @donors.size and every donor in 0..@donors.size {
    every reviewer in 0..@opinions.size {
      if unspent[donor] > 0 and @donors[donor].weights[reviewer] > 0 {
        choices.wants_nothing(@opinions[reviewer], @openings, standings)
      }
    }
  }
}

// The donor trusts a reviewer who may send the applicant all of its minimum, and sees value in
// doing so.
pub spec fn Contest.backs(self, donor: Int, applicant: Int) -> Bool {
  require 0 <= donor < @donors.size and 0 <= applicant < @minimums.size

  any reviewer, row in @opinions {
    @donors[donor].weights[reviewer] > 0
      and not row[applicant].has_conflict
      and row[applicant].curve is some(curve)
      and @openings[applicant].has_room(curve, @minimums[applicant])
  }
}

// All that the applicant's backers have left comes to less than its minimum.
pub spec fn Contest.is_unaffordable(self, unspent: [Cents], applicant: Int) -> Bool {
  unspent.size == @donors.size
    and 0 <= applicant < @minimums.size
    and range_list(0, unspent.size).sum(donor => {
      if @backs(donor, applicant) { unspent[donor] } else { 0 }
    }) < @minimums[applicant]
}

// The applicants that were ever sent money are just those that have some or were dropped. Only one
// with a minimum is dropped, and only one that was dropped and has nothing is out of the running.
pub spec fn Contest.remembers_drops(self, moves: [Move], standings: [Standing]) -> Bool {
  standings.size == @minimums.size and every i, standing in standings {
    history.was_sent_money(moves, i) == (standing.received > 0 or standing.was_dropped)
      and history.was_dropped(moves, i) == standing.was_dropped
      and (if standing.was_dropped { @minimums[i] > 0 })
      and (if standing.is_out { standing.was_dropped and standing.received == 0 })
  }
}

pub fn allocate(contest: Contest) -> Allocation {
  claim contest.is_balanced(result.gifts, result.unspent, result.standings)
  claim every gift in result.gifts { contest.permits(gift) }
  claim contest.is_workable(result.standings)
  claim contest.keeps_limits(result.standings)
  claim contest.leaves_nothing_idle(result.unspent, result.standings)
  claim choices.is_step_for(result.step, contest.donors.sum(donor => donor.funds))
  claim terminates

  // Whoever was dropped gets a second try.
  claim every i, standing in result.standings {
    if standing.was_dropped { history.was_retried(result.moves, i) }
  }

  // No applicant is turned away while its backers still have the money for its minimum.
  claim every i, standing in result.standings {
    if standing.received < contest.minimums[i] { contest.is_unaffordable(result.unspent, i) }
  }

  // No applicant but a hopeless one is dropped while a hopeless one holds money.
  claim every move in result.moves { history.spares_the_hopeful(contest, move) }

  // An applicant is only called hopeless if it really can't get a grant.
  claim every i, standing in result.standings {
    if hope.is_hopeless(contest, i) { standing.received == 0 }
  }

  // The result came of fair moves, and of nothing else.
  claim every move in result.moves { history.is_fair(contest, result.step, move) }
  claim history.is_unbroken(contest, result.moves)
  claim history.lead_to(contest, result.moves, result.unspent, result.standings)
  claim result.gifts == history.gifts_after(result.moves)
  claim contest.remembers_drops(result.moves, result.standings)

  var ledger = Ledger(contest)
  dropped = ledger.settle()

  // One that was dropped early may be affordable with what later ones released. So each gets a
  // second try at the money that nobody else can use, starting with the one that lasted longest.
  for at, applicant in reverse dropped {
    invariant identical(ledger.contest, contest)
    invariant contest.is_workable(ledger.standings)
    invariant contest.leaves_nothing_idle(ledger.unspent, ledger.standings)
    invariant every i in 0..at {
      dropped[i] < ledger.standings.size and ledger.standings[dropped[i]].is_out
    }

    invariant every i, standing in ledger.standings {
      if standing.was_dropped { dropped[..at].has(i) or history.was_retried(ledger.moves, i) }
    }

    invariant every i, standing in ledger.standings {
      if standing.is_out {
        dropped[..at].has(i) or contest.is_unaffordable(ledger.unspent, i)
      }
    }

    ledger.retry(applicant)
  }

  Ledger { step, gifts, moves, unspent, standings, .. } = take ledger
  proof hope.hopeless_go_first(contest, step, moves)
  proof hope.hopeless_are_short(contest, step, moves, unspent, standings)
  Allocation { step, gifts, moves, unspent, standings }
}

// An allocation in progress. `directed[donor][reviewer]` is how much of that donor's money the
// reviewer has placed, and `hopeless` has a flag for each applicant.
type Ledger {
  contest: Contest,
  step: Int,
  hopeless: List<Bool>,
  gifts: List<Gift>,
  moves: ProofOnly<List<Move>>,
  unspent: List<Cents>,
  standings: List<Standing>,
  directed: List<List<Cents>>,
}
  claim @contest.is_balanced(@gifts, @unspent, @standings)
  claim every gift in @gifts { @contest.permits(gift) and gift.cents > 0 }
  claim every move in @moves { history.is_fair(@contest, @step, move) }
  claim history.is_unbroken(@contest, @moves)
  claim every i, standing in @standings { standing.is_out == history.is_out_after(@moves, i) }
  claim @gifts == history.gifts_after(@moves)
  claim @contest.remembers_drops(@moves, @standings)
  claim @contest.keeps_limits(@standings)
  claim choices.is_step_for(@step, @contest.donors.sum(donor => donor.funds))
  claim @hopeless == hope.flags(@contest)

fn Ledger.new(take contest: Contest) -> Ledger {
  claim every standing in result.standings { not standing.is_out and not standing.was_dropped }

  unspent = contest.donors.map(donor => donor.funds)
  Ledger {
    step: choices.step_for(unspent.sum(funds => Int(funds))),
    hopeless: hope.find_hopeless(contest),
    gifts: [],
    moves: proof_only([]),
    unspent,
    standings: List.filled(contest.minimums.size, Standing {}),
    directed: List.filled(contest.donors.size, List<Cents>.filled(contest.opinions.size, 0)),
    contest,
  }
}

// Hands out money until nobody is left with less than a workable grant, and returns the applicants
// that it dropped, in order. It drops one at a time, since that one's money may lift the others.
fn Ledger.settle(edit self) -> List<Size> {
  proved require every standing in @standings { not standing.was_dropped }
  claim @has_dropped(result)
  claim identical(@contest, old @contest)
  claim @contest.is_workable(@standings) and @contest.leaves_nothing_idle(@unspent, @standings)

  var dropped = List<Size>()
  loop {
    invariant @has_dropped(dropped)
    decreases @standings.count(standing => not standing.is_out)

    @hand_out()
    applicant = choices.next_to_drop(@contest.minimums, @hopeless, @standings) else return dropped
    @drop(applicant)
    dropped.push(applicant)
  }
}

// The list has each applicant that was dropped, once, and they're all still out.
spec fn Ledger.has_dropped(self, dropped: [Size]) -> Bool {
  (every applicant in dropped { applicant < @standings.size and @standings[applicant].is_out })
    and (every i, standing in @standings {
      if standing.was_dropped { dropped.has(i) }
    })
    and every j in 0..dropped.size {
      every i in 0..j { dropped[i] != dropped[j] }
    }
}

// Gives a dropped applicant its second try. Nobody else can use the money that's left, so nobody
// else can end up short.
fn Ledger.retry(edit self, applicant: Size) {
  proved require applicant < @standings.size and @standings[applicant].is_out
  proved require @contest.is_workable(@standings)
    and @contest.leaves_nothing_idle(@unspent, @standings)
  claim identical(@contest, old @contest)
  claim @contest.is_workable(@standings) and @contest.leaves_nothing_idle(@unspent, @standings)
  claim every i, standing in @standings { i == applicant or standing == (old @standings)[i] }
  claim every donor, cents in @unspent { cents <= (old @unspent)[donor] }
  claim if @standings[applicant].is_out { @contest.is_unaffordable(@unspent, applicant) }
  claim history.was_retried(@moves, applicant)
  claim (old @moves).is_prefix_of(@moves)

  spec earlier = @gifts
  prove every gift in earlier { gift.applicant != applicant }

  @moves = proof_only(@moves + [@move(:retry(applicant))])
  @standings[applicant].is_out = false
  @hand_out()

  // Every new gift went to this applicant.
  spec added = @gifts[earlier.size..]
  prove every gift in added { gift.applicant == applicant }
  prove every i, standing in @standings {
    if i != applicant { standing == (old @standings)[i] }
  } by {
    prove given_to(@gifts, i) == given_to(earlier, i)
  }

  if 0 < @standings[applicant].received < @contest.minimums[applicant] {
    // Its backers have sent all that they had, and dropping it puts everything back as it was.
    spec left = @unspent
    prove every donor in 0..left.size {
      if @contest.backs(donor, applicant) { left[donor] == 0 }
    }

    @drop(applicant)
    prove @gifts == earlier
    prove @unspent == old @unspent
    proof refund_is_too_small(@contest, left, @unspent, applicant)
  }
}

// Backers who had nothing left can't afford a minimum with a refund that's smaller than it.
proof fn refund_is_too_small(contest: Contest, before: [Cents], after: [Cents], applicant: Size) {
  require applicant < contest.minimums.size
  require before.size == contest.donors.size and after.size == contest.donors.size
  require every donor in 0..after.size {
    before[donor] <= after[donor] and (if contest.backs(donor, applicant) { before[donor] == 0 })
  }

  require after.sum() - before.sum() < contest.minimums[applicant]
  claim contest.is_unaffordable(after, applicant)
}

// The donors take turns, a step at a time, until none of them can place another cent.
fn Ledger.hand_out(edit self) {
  claim identical(@contest, old @contest)
  claim @contest.leaves_nothing_idle(@unspent, @standings)
  claim every i, standing in @standings {
    standing.is_out == (old @standings)[i].is_out
      and standing.was_dropped == (old @standings)[i].was_dropped
  }

  claim (old @moves).is_prefix_of(@moves)
  claim @has_only_added(old @gifts, old @unspent, old @standings)
  claim @standings.count(standing => not standing.is_out)
    == (old @standings).count(standing => not standing.is_out)

  var is_done = List.filled(@contest.opinions.size, false)
  var waiting = Deque<Size>()
  for donor in 0..@unspent.size { waiting.push_back(donor) }

  while waiting.pop_front() is some(donor) {
    // Totals only rise here, so a reviewer who is done stays done, and a stuck donor stays stuck.
    invariant @are_done(is_done)
    invariant @has_only_added(old @gifts, old @unspent, old @standings)
    invariant every each in 0..@unspent.size { waiting.has(each) or @is_stuck(each, is_done) }
    decreases (@unspent.sum(), waiting.size)

    gift = @next_gift(donor, edit is_done) else continue
    @record(gift)
    waiting.push_back(donor)
  }
}

// Since the ledger stood like this, it has only added gifts that could have been made then.
spec fn Ledger.has_only_added(
  self,
  gifts: [Gift],
  unspent: [Cents],
  standings: [Standing],
) -> Bool {
  unspent.size == @unspent.size
    and standings.size == @standings.size
    and (every donor, cents in @unspent { cents <= unspent[donor] })
    and (every i, standing in @standings { standing.received >= standings[i].received })
    and gifts.is_prefix_of(@gifts)
    and every gift in @gifts[gifts.size..] {
      unspent[gift.donor] > 0
        and @contest.opinions[gift.reviewer][gift.applicant].wants(
          @contest.openings[gift.applicant],
          standings[gift.applicant],
        )
    }
}

spec fn Ledger.are_done(self, is_done: [Bool]) -> Bool {
  is_done.size == @contest.opinions.size and every reviewer in 0..is_done.size {
    if is_done[reviewer] {
      choices.wants_nothing(@contest.opinions[reviewer], @contest.openings, @standings)
    }
  }
}

spec fn Ledger.is_stuck(self, donor: Int, is_done: [Bool]) -> Bool {
  require 0 <= donor < @unspent.size and is_done.size == @contest.opinions.size

  @unspent[donor] == 0 or every reviewer in 0..is_done.size {
    @contest.donors[donor].weights[reviewer] == 0 or is_done[reviewer]
  }
}

// A donor's next step, if there's one to take. It marks each reviewer that turns out to see no more
// value anywhere as done, so that their share passes to the donor's other reviewers.
fn Ledger.next_gift(self, donor: Size, edit is_done: List<Bool>) -> Gift? {
  proved require @are_done(is_done)
  claim @are_done(is_done)
  claim every reviewer, was_done in old is_done {
    if was_done { is_done[reviewer] }
  }

  claim match result {
    none => donor < @unspent.size and @is_stuck(donor, is_done)
    some(gift) => gift.donor == donor and history.is_due(@contest, @step, @standings, gift)
  }

  if @unspent[donor] == 0 { return none }

  step = choices.donor_step(@step, @contest.donors[donor].funds)
  loop {
    decreases is_done.count(done => not done)

    weights = @contest.donors[donor].weights
    reviewer = try choices.next_reviewer(weights, @directed[donor], is_done, step)
    opinions = @contest.opinions[reviewer]
    if choices.favorite(opinions, @contest.openings, @standings) is some(applicant) {
      curve = opinions[applicant].curve else panic("a favorite has a curve")
      room = @contest.openings[applicant].room(curve) - @standings[applicant].received
      return Gift { donor, reviewer, applicant, cents: min(step, min(@unspent[donor], room)) }
    }

    is_done[reviewer] = true
  }
}

spec fn Ledger.move(self, action: history.Action) -> Move {
  Move { action, unspent: @unspent, standings: @standings }
}

fn Ledger.record(edit self, gift: Gift) {
  proved require history.is_due(@contest, @step, @standings, gift)

  @moves = proof_only(@moves + [@move(:give(gift))])
  @unspent[gift.donor] -= gift.cents
  @standings[gift.applicant].received += gift.cents
  @directed[gift.donor][gift.reviewer] += gift.cents
  @gifts.push(gift)
}

// Returns an applicant's money to the donors that it came from, and to its reviewers' shares.
fn Ledger.drop(edit self, applicant: Size) {
  proved require choices.is_next_to_drop(@contest.minimums, @hopeless, @standings, applicant)
  proved require @contest.leaves_nothing_idle(@unspent, @standings)
  claim identical(@contest, old @contest)
  claim @gifts == (old @gifts).filter(gift => gift.applicant != applicant)
  claim @unspent.sum() == (old @unspent).sum() + (old @standings)[applicant].received
  claim @standings
    == (old @standings).with_item_at(applicant, Standing { is_out: true, was_dropped: true })
  claim (old @moves).is_prefix_of(@moves)

  @moves = proof_only(@moves + [@move(:drop(applicant))])
  var kept = List<Gift>()
  for at, gift in @gifts {
    invariant every donor in 0..@unspent.size {
      @unspent[donor] + given_by(kept, donor)
        == (old @unspent)[donor] + given_by(@gifts[..at], donor)
    }

    invariant every other in 0..@standings.size {
      given_to(kept, other) == if other == applicant { 0 } else { given_to(@gifts[..at], other) }
    }

    invariant @unspent.sum() == (old @unspent).sum() + given_to(@gifts[..at], applicant)

    if gift.applicant == applicant {
      @unspent[gift.donor] += gift.cents
      @directed[gift.donor][gift.reviewer] -= gift.cents
    } else {
      kept.push(gift)
    }
  }

  @gifts = kept
  @standings[applicant] = Standing { received: 0, is_out: true, was_dropped: true }
}
