// Compares the allocation and amendments with slow, plain ones that are written from README.md's
// steps. The models keep as little as they can, work the rest out, and call none of the real code.
import random
import ./allocation { Contest, Donor, Gift }
import ./awards { Awards, Limit, Limits }
import ./choices { Opening, Opinion, Weight }
import ./curves { Curve, Point, Points, Value }
import ./money { Cents }
import ./outcome { Entrant }

data Model {
  contest: Contest,
  gifts: List<Gift> = [],
  taken_back: List<Gift> = [],
  out: Set<Size> = Set(),
}

fn Model.total(self, counts: fn(Gift) -> Bool) -> Int {
  @gifts.filter(counts).sum(gift => Int(gift.cents))
}

fn Model.received(self, applicant: Size) -> Int { @total(gift => gift.applicant == applicant) }

fn Model.in_all(self, applicant: Size) -> Int {
  @contest.openings[applicant].held + @received(applicant)
}

// The numbers here are small enough that equal fractions give equal floats, and no others do.
fn height(points: [Point], cents: Int) -> F64 {
  for i in 1..points.size {
    (a, b) = (points[i - 1], points[i])
    if a.cents <= cents < b.cents {
      width = b.cents - a.cents
      return F64(a.value * width - (a.value - b.value) * (cents - a.cents)) / F64(width)
    }
  }

  0.0
}

fn Model.value(self, reviewer: Size, applicant: Size, cents: Int) -> F64 {
  opinion = @contest.opinions[reviewer][applicant]
  if opinion.has_conflict or @out.has(applicant) { return 0.0 }
  if @contest.openings[applicant].limit is some(limit) and cents >= limit { return 0.0 }
  height((opinion.curve else return 0.0).points, cents)
}

fn Model.pick(self, reviewer: Size) -> Size? {
  positions(@contest.minimums.size)
    .filter(applicant => @value(reviewer, applicant, @in_all(applicant)) > 0.0)
    .min_by(applicant => (-@value(reviewer, applicant, @in_all(applicant)), @in_all(applicant)))
}

fn Model.step(self) -> Int {
  var step = 100
  while step * 10_000 < @contest.donors.sum(donor => Int(donor.funds)) { step += 100 }
  step
}

fn Model.own_step(self, funds: Cents) -> Int {
  var hundredth = 0
  while hundredth * 100 < funds { hundredth += 100 }
  min(@step(), hundredth)
}

fn Model.turn(self, donor: Size) -> Gift? {
  Donor { funds, weights } = @contest.donors[donor]
  left = funds - @total(gift => gift.donor == donor)
  if left == 0 { return none }

  step = @own_step(funds)
  reviewer = try positions(weights.size)
    .filter(each => weights[each] > 0 and @pick(each) is not none)
    .min_by(each => {
      directed = @total(gift => gift.donor == donor and gift.reviewer == each)
      F64(directed + step / 2) / F64(weights[each])
    })

  applicant = try @pick(reviewer)
  had = @in_all(applicant)
  var cents = 0
  while cents < min(step, left) and @value(reviewer, applicant, had + cents) > 0.0 { cents += 1 }
  Gift { donor, reviewer, applicant, cents }
}

fn Model.go_round(edit self) {
  loop {
    count = @gifts.size
    for donor in positions(@contest.donors.size) {
      if @turn(donor) is some(gift) { @gifts.push(gift) }
    }

    if @gifts.size == count { return }
  }
}

// Whether the reviewer could send the applicant a cent that takes it past `cents`.
fn Model.backs_past(self, reviewer: Size, applicant: Size, cents: Int) -> Bool {
  opinion = @contest.opinions[reviewer][applicant]
  not opinion.has_conflict and opinion.curve is some(curve) and height(curve.points, cents) > 0.0
}

fn Model.is_hopeless(self, applicant: Size) -> Bool {
  (minimum, donors) = (@contest.minimums[applicant], @contest.donors)
  supporters = positions(@contest.opinions.size)
    .filter(each => @backs_past(each, applicant, 0))
    .filter(each => donors.any(donor => donor.funds > 0 and donor.weights[each] > 0))
  trusting = donors.filter(donor => supporters.any(each => donor.weights[each] > 0))
  supporters.all(each => not @backs_past(each, applicant, max(minimum - 1, 0)))
    or trusting.sum(donor => Int(donor.funds)) < minimum
}

fn Model.drop_one(edit self) -> Size? {
  holders = positions(@contest.minimums.size).reversed().filter(each => @received(each) > 0)
  hopeless = holders.filter(each => @is_hopeless(each))
  short = holders.filter(each => @received(each) < @contest.minimums[each])
  applicant = try (if hopeless.is_empty() { short } else { hopeless }).min_by(
    each => F64(@received(each)) / F64(@contest.minimums[each])
  )
  @out.add(applicant)
  @taken_back += @gifts.filter(gift => gift.applicant == applicant)
  @gifts.retain(gift => gift.applicant != applicant)
  applicant
}

fn Model.lost_money(self, applicant: Size) -> Bool {
  @taken_back.any(gift => gift.applicant == applicant)
}

fn modeled(contest: Contest) -> Model {
  var model = Model { contest }, dropped = List<Size>()
  model.go_round()
  while model.drop_one() is some(applicant) {
    dropped.push(applicant)
    model.go_round()
  }

  for applicant in reverse dropped {
    _ = model.out.swap_remove(applicant)
    model.go_round()
    _ = model.drop_one()
  }

  model
}

fn positions(count: Size) -> List<Size> { List.filled_by(count, i => Size(i)) }

// Half of the amounts are whole dollars, so that ties and exact minimums are common.
fn any_cents(edit rng: random.Rng, dollars: Int) -> Cents {
  100 * rng.below(dollars) + if rng.below(2) == 0 { 0 } else { rng.below(100) }
}

fn any_opinion(edit rng: random.Rng) -> Opinion {
  var points: List<Point> = [Point { cents: 0, value: rng.below(8) }]
  for i in 0..1 + rng.below(3) {
    cents = points[i].cents + max(any_cents(edit rng, 6), 1)
    points.push(Point { cents, value: rng.below(points[i].value + 1) })
  }

  curve = Curve(Points.of(points) else panic("the points fall"))
  Opinion { curve: if rng.below(6) == 0 { none } else { curve }, has_conflict: rng.below(5) == 0 }
}

fn any_contest(edit rng: random.Rng) -> Contest {
  (applicants, reviewers) = (1 + rng.below(5), 1 + rng.below(3))
  Contest {
    minimums: List.filled_by(applicants, _ => any_cents(edit rng, 8)),
    openings: List.filled(applicants, Opening {}),
    opinions: List.filled_by(
      reviewers,
      _ => List.filled_by(applicants, _ => any_opinion(edit rng)),
    ),
    donors: List.filled_by(1 + rng.below(3), _ => Donor {
      funds: any_cents(edit rng, 12),
      weights: List.filled_by(reviewers, _ => Weight(rng.below(4))),
    }),
  }
}

test "every step agrees with the plain model" {
  var rng = random.new(1), with_drops = 0
  for _ in 0..8_000 {
    contest = any_contest(edit rng)
    (real, model) = (allocation.allocate(contest), modeled(contest))
    expect real.gifts == model.gifts
    for applicant, standing in real.standings { expect standing.is_out == model.out.has(applicant) }

    if not model.out.is_empty() and not model.gifts.is_empty() { with_drops += 1 }
  }

  expect with_drops > 2_000  // The contests really do reach the minimums.
}

test "steps of over a dollar agree with the plain model too" {
  var rng = random.new(3), steps = Set<(Int, Int)>()
  for _ in 0..2_000 {
    // A large donor who trusts nobody makes the step larger, and gives the model no more to do.
    small = any_contest(edit rng)
    idle = Donor {
      funds: 1_000_000 * (1 + rng.below(3)),
      weights: small.opinions.map(_ => Weight(0)),
    }

    // A donor's own step passes a dollar once they pledge over $100.
    donors =
      small.donors.map(donor => Donor { ..donor, funds: donor.funds + 10_000 * rng.below(5) })
    contest = Contest { ..small, donors: donors + [idle] }
    real = allocation.allocate(contest)
    expect real.gifts == modeled(contest).gifts
    for gift in real.gifts { steps.add((real.step, gift.cents)) }
  }

  // Each of these rounds' steps is reached, and so is every donor's step that's smaller.
  for step in [200, 300, 400] {
    for own in 100..=step by 100 { expect steps.has((step, own)) }
  }
}

test "the results mark just those who had money taken back and end with nothing" {
  var rng = random.new(2), kinds = Map<(Bool, Bool), Int>()
  for _ in 0..8_000 {
    contest = any_contest(edit rng)
    model = modeled(contest)
    entrants = contest.minimums.map(_ => Entrant { id: "", name: "" })
    donors = positions(contest.donors.size).map(donor => "{donor}")
    for applicant, grant in outcome.decide(contest, entrants, donors).grants {
      (lost_money, has_nothing) = (model.lost_money(applicant), model.received(applicant) == 0)
      expect grant.is_dropped == (lost_money and has_nothing)
      kinds.increment((lost_money, has_nothing))
    }
  }

  // The contests reach all four kinds of applicant, including one that wins on its second try.
  expect kinds.size == 4 and kinds.all((_, count) => count >= 10)
}

test "steps from what's already held, and up to limits, agree with the plain model" {
  var rng = random.new(4), at_limits = 0
  for _ in 0..4_000 {
    fresh = any_contest(edit rng)
    contest = Contest {
      ..fresh,
      openings: fresh.minimums.map(_ => Opening {
        held: if rng.below(2) == 0 { 0 } else { any_cents(edit rng, 4) },
        limit: if rng.below(2) == 0 { none } else { any_cents(edit rng, 8) },
      }),
    }

    model = modeled(contest)
    expect allocation.allocate(contest).gifts == model.gifts
    if model.gifts.any(
      gift => contest.openings[gift.applicant].limit is some(limit)
        and limit == model.in_all(gift.applicant)
    ) {
      at_limits += 1
    }
  }

  expect at_limits > 200  // Limits really do stop steps.
}

// A closed round. `shares[applicant][donor]` is who has whose money, and `ever_dropped` has each
// applicant that closing marked, or that an amendment took money from for being short.
data Books {
  closing: Contest,
  shares: List<List<Int>>,
  limits: List<Cents?>,
  ever_dropped: Set<Size> = Set(),
}

fn Books.grant(self, applicant: Size) -> Int { @shares[applicant].sum() }

fn Books.unspent(self, donor: Size) -> Int {
  @closing.donors[donor].funds - @shares.sum(row => row[donor])
}

fn Books.is_dropped(self, applicant: Size) -> Bool {
  @grant(applicant) == 0 and @limits[applicant] != 0 and @ever_dropped.has(applicant)
}

fn Books.limit(edit self, applicant: Size, cents: Cents) {
  @limits[applicant] = cents
  (shares, whole) = (copy @shares[applicant], @grant(applicant))
  if whole <= cents { return }

  cut = whole - cents
  for donor, share in shares { @shares[applicant][donor] -= share * cut / whole }
  ranked = positions(shares.size).sorted_by(donor => -(shares[donor] * cut % whole))
  leftover = @grant(applicant) - cents
  for donor in ranked[..leftover] { @shares[applicant][donor] -= 1 }
}

fn Books.hand_on(edit self) {
  applicants = positions(@shares.size)
  model = modeled(Contest {
    minimums: applicants.map(a => Cents(if @grant(a) > 0 { 0 } else { @closing.minimums[a] })),
    openings: applicants.map(a => Opening { held: @grant(a), limit: @limits[a] }),
    opinions: @closing.opinions,
    donors: positions(@closing.donors.size)
      .map(d => Donor { ..@closing.donors[d], funds: @unspent(d) }),
  })

  for gift in model.gifts { @shares[gift.applicant][gift.donor] += gift.cents }
  for gift in model.taken_back { @ever_dropped.add(gift.applicant) }
}

// Closing is the same as handing on all the money, when nobody has any.
fn closed_books(closing: Contest) -> Books {
  var books = Books {
    closing,
    shares: closing.minimums.map(_ => List.filled(closing.donors.size, 0)),
    limits: List<Cents?>.filled(closing.minimums.size, none),
  }

  books.hand_on()
  books.ever_dropped = Set.of(positions(books.shares.size).filter(a => books.is_dropped(a)))
  books
}

// Any limit that the route would accept.
fn Books.any_limit(self, edit rng: random.Rng, applicant: Size) -> Cents {
  cents = min(any_cents(edit rng, 10), @limits[applicant] else 1_000)
  if cents < @closing.minimums[applicant] { 0 } else { cents }
}

test "a run of amendments agrees with the plain model" {
  var rng = random.new(5), seen = Map<Text, Int>()
  for _ in 0..4_000 {
    // An idle donor makes the round's step larger, so that each donor's own step matters.
    small = any_contest(edit rng)
    idle = Donor { funds: 1_000_000 * rng.below(3), weights: small.opinions.map(_ => Weight(0)) }
    donors = small.donors.map(donor => Donor { ..donor, funds: donor.funds + 9_500 * rng.below(2) })
    closing = Contest { ..small, donors: donors + [idle] }
    applicants = positions(closing.minimums.size)
    names = positions(closing.donors.size).map(donor => "{donor}")
    results = outcome.decide(closing, applicants.map(a => Entrant { id: "{a}", name: "" }), names)
    var real = Awards { outcome: results }, books = closed_books(closing)
    for _ in 0..3 {
      var listed = List<Limit>()
      for a in applicants {
        if rng.below(3) > 0 { continue }
        cents = books.any_limit(edit rng, a)
        listed.push(Limit { applicant: "{a}", cents })
        books.limit(a, cents)
      }

      before = real.outcome.grants
      real = real.amended(Limits.of(listed) else continue, closing)
      books.hand_on()

      expect real.outcome.step_cents == results.step_cents
      for d, account in real.outcome.donors { expect account.unspent_cents == books.unspent(d) }
      for a, grant in real.outcome.grants {
        expect grant.cents == books.grant(a) and grant.is_dropped == books.is_dropped(a)
        expect names.map(name => grant.share_of(name)) == books.shares[a]
        expect real.limits.get(grant.applicant) == books.limits[a]

        if 0 < grant.cents < before[a].cents and grant.shares.size > 1 {
          seen.increment("shared cut")
        }

        if 0 < before[a].cents < grant.cents { seen.increment("topped up") }
        if before[a].is_dropped and grant.cents > 0 { seen.increment("revived") }
        if grant.is_dropped and not before[a].is_dropped { seen.increment("newly dropped") }
      }
    }
  }

  expect seen.size == 4 and seen.all((_, count) => count >= 10)
}
