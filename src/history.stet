// What an allocation may do, a move at a time. Only claims use this: the running program keeps no
// history.
import ./allocation { Contest, Gift }
import ./choices { Standing }
import ./hope
import ./money { Cents }

// An applicant is sent money, loses all that it has, or is let back in for its second try.
pub type Action = give(Gift) | drop(Size) | retry(Size)

// An action, and how things stood just before it.
pub data Move { action: Action, unspent: List<Cents>, standings: List<Standing> }

// The gifts that were made, and weren't taken back.
pub spec fn gifts_after(moves: [Move]) -> [Gift] {
  last = moves.last() else return []
  earlier = gifts_after(moves[..moves.size - 1])
  match last.action {
    :give(gift) => earlier + [gift]
    :drop(applicant) => earlier.filter(gift => gift.applicant != applicant)
    :retry(_) => earlier
  }
}

// Whether the applicant was dropped, and hasn't been let back in since.
pub spec fn is_out_after(moves: [Move], applicant: Int) -> Bool {
  last = moves.last() else return false
  match last.action {
    :drop(who) if who == applicant => true
    :retry(who) if who == applicant => false
    else => is_out_after(moves[..moves.size - 1], applicant)
  }
}

pub spec fn was_sent_money(moves: [Move], applicant: Int) -> Bool {
  any move in moves { move.action is :give(gift) and gift.applicant == applicant }
}

pub spec fn was_dropped(moves: [Move], applicant: Int) -> Bool {
  any move in moves { move.action is :drop(who) and who == applicant }
}

pub spec fn was_retried(moves: [Move], applicant: Int) -> Bool {
  any move in moves { move.action is :retry(who) and who == applicant }
}

// These moves, and nothing else, account for who has what and for who is out of the running.
pub spec fn lead_to(
  contest: Contest,
  moves: [Move],
  unspent: [Cents],
  standings: [Standing],
) -> Bool {
  contest.is_balanced(gifts_after(moves), unspent, standings)
    and every i, standing in standings { standing.is_out == is_out_after(moves, i) }
}

// Each move began where the ones before it had led.
pub spec fn is_unbroken(contest: Contest, moves: [Move]) -> Bool {
  last = moves.last() else return true
  earlier = moves[..moves.size - 1]
  is_unbroken(contest, earlier) and lead_to(contest, earlier, last.unspent, last.standings)
}

// A gift is at most the round's step, and is small beside its donor's pledge. It goes where its
// reviewer sees the most remaining value, and no further than they see any, or than the
// applicant's limit.
pub spec fn is_due(contest: Contest, step: Int, standings: [Standing], gift: Gift) -> Bool {
  contest.permits(gift)
    and 0 < gift.cents <= step
    and choices.is_small_beside(gift.cents, contest.donors[gift.donor].funds)
    and choices.values_most(
      contest.opinions[gift.reviewer],
      contest.openings,
      standings,
      gift.applicant,
    )
    and contest.opinions[gift.reviewer][gift.applicant].curve is some(curve)
    and contest.openings[gift.applicant].has_room(
      curve,
      standings[gift.applicant].received + gift.cents,
    )
}

// An applicant is only dropped while it's the next to drop, and once no more money can be placed.
// A second try waits until nobody is short either.
pub spec fn is_fair(contest: Contest, step: Int, move: Move) -> Bool {
  opaque

  match move.action {
    :give(gift) => is_due(contest, step, move.standings, gift)
    :drop(applicant) => choices.is_next_to_drop(
      contest.minimums,
      hope.flags(contest),
      move.standings,
      applicant,
    ) and contest.leaves_nothing_idle(move.unspent, move.standings)
    :retry(_) => contest.is_workable(move.standings)
      and contest.leaves_nothing_idle(move.unspent, move.standings)
  }
}

// If this move drops an applicant that isn't hopeless, then no hopeless one holds any money.
pub spec fn spares_the_hopeful(contest: Contest, move: Move) -> Bool {
  :drop(dropped) = move.action else return true
  dropped < contest.minimums.size
    and move.standings.size == contest.minimums.size
    and every i, standing in move.standings {
      if hope.is_hopeless(contest, i) and standing.received > 0 {
        hope.is_hopeless(contest, dropped)
      }
    }
}
