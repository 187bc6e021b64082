// Why a hopeless applicant never reaches its minimum.
part of hope

// Wherever fair moves lead, a hopeless applicant that holds money is short of its minimum.
pub proof fn hopeless_are_short(
  contest: Contest,
  step: Int,
  moves: [Move],
  unspent: [Cents],
  standings: [Standing],
) {
  require every move in moves { history.is_fair(contest, step, move) }
  require history.is_unbroken(contest, moves)
  require history.lead_to(contest, moves, unspent, standings)
  claim every i, standing in standings {
    if is_hopeless(contest, i) and standing.received > 0 { standing.received < contest.minimums[i] }
  }

  gifts = history.gifts_after(moves)
  gifts_are_supported(contest, step, moves, unspent, standings)
  prove every i, standing in standings { standing.received <= funds_for(contest, i) } by {
    gifts_come_of_funds(contest, gifts, unspent, standings, i)
  }
}

// Every gift was directed by a supporter, and no applicant has more than one would give it.
proof fn gifts_are_supported(
  contest: Contest,
  step: Int,
  moves: [Move],
  unspent: [Cents],
  standings: [Standing],
) {
  require every move in moves { history.is_fair(contest, step, move) }
  require history.is_unbroken(contest, moves)
  require history.lead_to(contest, moves, unspent, standings)
  claim every gift in history.gifts_after(moves) {
    contest.permits(gift) and supports(contest, gift.reviewer, gift.applicant)
  }

  claim every i, standing in standings {
    standing.received == 0 or is_supported_to(contest, i, standing.received)
  }

  if moves.last() is some(last) {
    earlier = moves[..moves.size - 1]
    gifts_are_supported(contest, step, earlier, last.unspent, last.standings)
    prove history.is_fair(contest, step, last)
    match last.action {
      :give(gift) => {
        prove history.is_due(contest, step, last.standings, gift)
        prove allocation.given_by(history.gifts_after(moves), gift.donor) > 0
        prove contest.donors[gift.donor].funds > 0
        prove supports(contest, gift.reviewer, gift.applicant)
        prove every i, standing in standings {
          standing.received
            == last.standings[i].received + if i == gift.applicant { gift.cents } else { 0 }
        }
      }
      :drop(applicant) => {
        prove every i, standing in standings {
          standing.received == if i == applicant { 0 } else { last.standings[i].received }
        } by {
          taking_back(history.gifts_after(earlier), applicant, i)
        }
      }
      :retry(_) => {
        prove every i, standing in standings { standing.received == last.standings[i].received }
      }
    }
  }
}

// Dropping one applicant takes nothing from another.
proof fn taking_back(gifts: [Gift], dropped: Int, applicant: Int) {
  claim allocation.given_to(gifts.filter(gift => gift.applicant != dropped), applicant)
    == if applicant == dropped { 0 } else { allocation.given_to(gifts, applicant) }
}

// An applicant has no more than the donors who trust a supporter pledged.
proof fn gifts_come_of_funds(
  contest: Contest,
  gifts: [Gift],
  unspent: [Cents],
  standings: [Standing],
  applicant: Int,
) {
  require contest.is_balanced(gifts, unspent, standings)
  require every gift in gifts {
    contest.permits(gift) and supports(contest, gift.reviewer, gift.applicant)
  }

  claim allocation.given_to(gifts, applicant) <= funds_for(contest, applicant)

  gifts_come_of_donors(contest, gifts, applicant)
}

spec fn given_if_trusting(contest: Contest, gifts: [Gift], donor: Int, applicant: Int) -> Int {
  is_trusting = 0 <= donor < contest.donors.size
    and trusts_a_supporter(contest, contest.donors[donor], applicant)
  if is_trusting { allocation.given_by(gifts, donor) } else { 0 }
}

// All that an applicant has is among those donors' gifts.
proof fn gifts_come_of_donors(contest: Contest, gifts: [Gift], applicant: Int) {
  require every gift in gifts {
    contest.permits(gift) and supports(contest, gift.reviewer, gift.applicant)
  }

  claim allocation.given_to(gifts, applicant)
    <= range_list(0, contest.donors.size).sum(d => given_if_trusting(contest, gifts, d, applicant))

  if gifts.last() is some(last) {
    earlier = gifts[..gifts.size - 1]
    gifts_come_of_donors(contest, earlier, applicant)
    sum_differs_at(
      range_list(0, contest.donors.size),
      last.donor,
      d => given_if_trusting(contest, gifts, d, applicant),
      d => given_if_trusting(contest, earlier, d, applicant),
    )
  }
}

// So dropping the hopeless first, of those that are short, spares everyone else.
pub proof fn hopeless_go_first(contest: Contest, step: Int, moves: [Move]) {
  require every move in moves { history.is_fair(contest, step, move) }
  require history.is_unbroken(contest, moves)
  claim every move in moves { history.spares_the_hopeful(contest, move) }

  if moves.last() is some(last) {
    earlier = moves[..moves.size - 1]
    hopeless_go_first(contest, step, earlier)
    hopeless_are_short(contest, step, earlier, last.unspent, last.standings)
  }
}
