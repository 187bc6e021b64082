# Notes

There are no open questions about the spec.

## Rules that must always hold
Rules 1 to 5 hold of closing and of every amendment.

1. Grants plus unspent money equal the funds supplied, to the cent, for the round and for each donor.
2. A reviewer never directs money to an applicant they have a conflict with. While a conflict stands, it
   binds every closing or amendment that's saved, even one already under way. A merge never lifts one,
   even for someone who has left the round, and a late one is never lifted at all.
3. An applicant gets at least its workable minimum, or nothing. It's dropped only while it's short, and
   unless it's hopeless, never while a hopeless one holds money. In an amendment, one that already has a
   grant has met its minimum, so it's neither short nor hopeless.
4. Released money is allocated again. A donor's money isn't left unspent while a reviewer they trust sees
   value in an applicant that's still in the running, and under any limit that it has. A dropped applicant
   gets a second try, and isn't turned away while its backers have its minimum left, unless its limit is 0.
5. A donor's money goes only where a reviewer they trust sees the most remaining value, and no step is
   larger than that donor's step.
6. An applicant is marked as dropped exactly when it has nothing, and lost money for being short of its
   minimum. In the awards, that means that the results marked it or an amendment dropped it, and a limit
   of 0 clears the mark.
7. Nobody else can read or write a person's curves or weights, even after closing. Progress and merges tell
   nobody anything of another's weights or points, or which curve a merge kept. The results never say
   which reviewer directed what.
8. A slip in roles or a merge never loses someone's work, and work whose owner lacks the role moves no
   money. Setting roles erases no curve or pledge, nor a donor's weight for that person, even if the donor
   pledges anew meanwhile. A merge leaves whoever drew either entry one of their own curves, unaltered,
   whatever their roles, and never swaps one that has value for one that has none.
9. Once a round is closed, nothing that went into it changes, and neither do its results or its past
   amendments. Late conflicts are kept apart from what went into it.
10. No grant is ever above its limit, and limits only go down. An amendment never lowers a grant, or any
    donor's share of it, unless it sets that applicant's limit below its grant.
11. Only the committee merges, in an open round, or amends, in a closed one. Each is saved whole or not at
    all. A merge touches no other applicant's entry, curves or conflicts, and two amendments at once act as
    if one followed the other.
12. When `FOUNDERS` is set, only those it lists found rounds.

## Other rules
### Accounts and people
- Accounts can't be renamed or deleted.
- A name looks like an email address if it has an @ after its first character. An older account with such
  a name can't be given a role, so its owner has to sign up again. It can be removed from a round that it
  founded, by its name as the round shows it.
- `FOUNDERS` is read at startup. Spaces around its names are ignored, and a name with a comma can't be
  listed. Someone it leaves out gets the 403 for any `POST /rounds`, even a malformed one, or a repeat of
  one that once succeeded.
- Removing someone who has an account but no role in the round is a 204, and a name that nobody has is a 404.
- A conflict outlasts its person's removal. So do donors' weights for a removed reviewer, which count
  again if that reviewer comes back, unless the donor has pledged anew meanwhile.
- Someone whose only work is kept from a role that they've lost can be removed from a closed round. That
  work stays stored, and nobody can ever read it.

### Order and ties
- Names are ordered ignoring the case of A to Z, in turns, ties, `late_conflicts` and `lost_reviewers`.
  Only `conflicts` has capitals first.
- A tie in value goes to the applicant with less money, counting all that it has in an amendment, and then
  to the one entered first. A tie for being dropped goes against the one entered last. A tie between
  reviewers goes by their names.

### Closing and amending
- An interrupted closing, and any amendment, follows the rules of the release that's running. An amendment
  that's saved hands on all unspent money even if it cuts nothing, so it may fund an applicant that closing
  dropped.
- The test of removing a reviewer shows no amounts by donor.

### Refusals and repeats
- Drawing a curve where one has a conflict is a 409 `conflict_of_interest`, even if it repeats the saved
  curve after a late conflict.
- After closing, a request that would change what went into the round gets a 409. One that only repeats
  what's already saved succeeds, unless an open round would refuse it too.
- A pledge is a repeat if it has the same amount, and the same weight for each of the round's reviewers.
  In an open round a repeat empties its donor's `lost_reviewers`, and after closing it doesn't.
- A merge with several faults gets the first of these: the 400 for a malformed body, the 404 or 403 for
  its caller, the 400 for naming one entry twice, the 404 for an applicant, and a 409.
- An amendment with several faults gets the first of these that applies to any of its limits: the 400,
  the 404, `not_closed`, `below_minimum`, `limit_raised`, and the 409 for being the 201st. One that only
  repeats saved limits succeeds even after the 200th.
