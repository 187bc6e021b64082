// The choices that an allocation makes: how large a step is, whose judgment it follows, where it
// goes, and who is dropped. Reviewers and applicants are known by their positions in the lists.
import ./curves { Curve, Worth }
import ./money { Cents }

// How far a donor trusts a reviewer, compared with the others. 0 is not at all.
pub type Weight = Int where 0 <= it <= 1_000_000

// What one reviewer thinks of one applicant.
pub data Opinion { curve: Curve?, has_conflict: Bool }

// What an applicant already holds when an allocation begins, and the most that it may have in all.
// At closing it holds nothing, and has no limit.
pub data Opening { held: Cents = 0, limit: Cents? = none }

// The applicant could be sent this much without passing its limit, or where the curve runs out.
pub spec fn Opening.has_room(self, curve: Curve, cents: Int) -> Bool {
  @held + cents <= curve.reach and if @limit is some(limit) { @held + cents <= limit }
}

// The most that the applicant could be sent along this curve. It's negative if it holds more.
pub fn Opening.room(self, curve: Curve) -> Int {
  claim @has_room(curve, result) and not @has_room(curve, result + 1)

  min(curve.reach, @limit else curve.reach) - @held
}

// How one applicant stands so far. `received` leaves out what it held at the start. Being dropped
// sets both flags. `is_out` keeps money from it until its second try, and `was_dropped` stays set.
pub data Standing { received: Cents = 0, is_out: Bool = false, was_dropped: Bool = false }

// A round's step is a dollar, or as many dollars as it takes to spend `funds` in 10,000 steps.
pub spec fn is_step_for(step: Int, funds: Int) -> Bool {
  step >= 100
    and step % 100 == 0
    and step * 10_000 >= funds
    and (step == 100 or (step - 100) * 10_000 < funds)
}

pub fn step_for(funds: Int) -> Int {
  claim is_step_for(result, funds)

  100 * max(funds.ceil_div(100 * 10_000), 1)
}

// The amount is at most a hundredth of the pledge, rounded up to a dollar. That is, the last whole
// dollar below it is less than that hundredth.
pub spec fn is_small_beside(cents: Int, pledge: Int) -> Bool {
  dollar_below = (cents - 1).floor_div(100) * 100
  dollar_below * 100 < pledge
}

// A donor's own step, which lets even a small pledge be divided by its weights.
pub fn donor_step(round_step: Int, pledge: Cents) -> Int {
  claim result <= round_step and is_small_beside(result, pledge)
  claim result == round_step or not is_small_beside(result + 1, pledge)

  min(round_step, 100 * pledge.ceil_div(100 * 100))
}

// Whether this reviewer may send the applicant more, and sees value in doing so.
pub spec fn Opinion.wants(self, opening: Opening, standing: Standing) -> Bool {
  not @has_conflict
    and not standing.is_out
    and @curve is some(curve)
    and opening.has_room(curve, standing.received + 1)
}

// The most that this reviewer would ever bring the applicant to.
pub fn Opinion.reach(self) -> Cents {
  if @has_conflict { 0 } else { @curve?.reach else 0 }
}

pub spec fn wants_nothing(opinions: [Opinion], openings: [Opening], standings: [Standing]) -> Bool {
  opinions.size == standings.size
    and openings.size == standings.size
    and every i in 0..standings.size { not opinions[i].wants(openings[i], standings[i]) }
}

// What the applicant's next dollar is worth, or none if this reviewer can't or wouldn't send it.
fn Opinion.worth(self, opening: Opening, standing: Standing) -> Worth? {
  claim (result is not none) == @wants(opening, standing)
  claim if result is not none {
    @curve is some(curve) and result == curve.worth_at(opening.held + standing.received)
  }

  if @has_conflict or standing.is_out { return none }
  curve = try @curve
  if standing.received >= opening.room(curve) { return none }
  curve.worth_at(opening.held + standing.received)
}

// This reviewer may send the chosen applicant more, and sees no greater value in any other.
pub spec fn values_most(
  opinions: [Opinion],
  openings: [Opening],
  standings: [Standing],
  chosen: Size,
) -> Bool {
  opinions.size == standings.size
    and openings.size == standings.size
    and chosen < standings.size
    and opinions[chosen].worth(openings[chosen], standings[chosen]) is some(most)
    and every i in 0..standings.size {
      if opinions[i].worth(openings[i], standings[i]) is some(other) {
        other.numerator * most.denominator <= most.numerator * other.denominator
      }
    }
}

// The applicant in which a reviewer sees the most remaining value. A tie goes to the one that has
// less in all, and then to the earlier one.
pub fn favorite(opinions: [Opinion], openings: [Opening], standings: [Standing]) -> Size? {
  require opinions.size == standings.size and openings.size == standings.size
  claim (result is none) == wants_nothing(opinions, openings, standings)
  claim if result is some(chosen) { values_most(opinions, openings, standings, chosen) }

  var best: (Size, Worth)? = none
  for applicant, standing in standings {
    invariant match best {
      none => every i in 0..applicant { not opinions[i].wants(openings[i], standings[i]) }
      some((chosen, most)) => chosen < applicant
        and opinions[chosen].worth(openings[chosen], standings[chosen]) == some(most)
        and every i in 0..applicant {
          if opinions[i].worth(openings[i], standings[i]) is some(other) {
            other.numerator * most.denominator <= most.numerator * other.denominator
          }
        }
    }

    worth = opinions[applicant].worth(openings[applicant], standing) else continue
    if best is some((leader, to_beat)) {
      wins_tie = openings[applicant].held + standing.received
        < openings[leader].held + standings[leader].received
      if to_beat.exceeds(worth) or not (worth.exceeds(to_beat) or wins_tie) { continue }
    }

    best = (applicant, worth)
  }

  best?.0
}

// The reviewer who directs a donor's next step: the one who has directed the least of that donor's
// money for their weight, leaving out any who are done. Counting half of the coming step is the
// Sainte-Laguë method, which favors neither large weights nor small ones.
pub fn next_reviewer(weights: [Weight], directed: [Cents], is_done: [Bool], step: Int) -> Size? {
  require directed.size == weights.size and is_done.size == weights.size
  claim match result {
    none => every i in 0..weights.size { weights[i] == 0 or is_done[i] }
    some(chosen) => chosen < weights.size and weights[chosen] > 0 and not is_done[chosen]
  }

  var best: Size? = none
  for reviewer, weight in weights {
    if weight == 0 or is_done[reviewer] { continue }
    if best is some(leader)
        and (2 * directed[reviewer] + step) * weights[leader]
          >= (2 * directed[leader] + step) * weight {
      continue
    }

    best = reviewer
  }

  best
}

// The chosen applicant has some money but less than its minimum. Of those that are short, it's
// hopeless if any is, and no other of its kind has a smaller fraction of its own minimum.
pub spec fn is_next_to_drop(
  minimums: [Cents],
  hopeless: [Bool],
  standings: [Standing],
  chosen: Size,
) -> Bool {
  minimums.size == standings.size
    and hopeless.size == standings.size
    and chosen < standings.size
    and 0 < standings[chosen].received < minimums[chosen]
    and every i, other in standings {
      if 0 < other.received < minimums[i] {
        if hopeless[i] == hopeless[chosen] {
          standings[chosen].received * minimums[i] <= other.received * minimums[chosen]
        } else {
          hopeless[chosen]
        }
      }
    }
}

// Of the applicants that have some money but less than their minimum, a hopeless one goes first,
// and then the one with the smallest fraction of it. In a tie, it's the later one.
pub fn next_to_drop(minimums: [Cents], hopeless: [Bool], standings: [Standing]) -> Size? {
  require minimums.size == standings.size and hopeless.size == standings.size
  claim match result {
    none => every i in 0..standings.size {
      standings[i].received == 0 or standings[i].received >= minimums[i]
    }
    some(chosen) => is_next_to_drop(minimums, hopeless, standings, chosen)
  }

  var worst: Size? = none
  for applicant, standing in standings {
    if not (0 < standing.received < minimums[applicant]) { continue }
    if worst is some(other) {
      is_nearer = i128(standing.received) * minimums[other]
        > i128(standings[other].received) * minimums[applicant]
      is_safer = if hopeless[applicant] == hopeless[other] { is_nearer } else { hopeless[other] }
      if is_safer { continue }
    }

    worst = applicant
  }

  worst
}
