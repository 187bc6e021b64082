# Notes

## Rules that must always hold
Rules 1 to 5, 9 and 10 hold of closing and of every amendment.

1. Grants plus unspent money equal the funds supplied, to the cent, for the round and for each donor.
2. A reviewer never directs money to an applicant they have a conflict with. Once it's declared, and
   while it stands, that binds every closing or amendment that's saved, even one already under way.
3. An applicant gets at least its workable minimum, or nothing.
4. Released money is allocated again: a donor's money isn't left unspent while a reviewer they trust
   sees value in an applicant that's still in the running, and under any limit that it has. An
   applicant is dropped only while it's short, gets a second try, and isn't turned away while its
   backers have its minimum left, unless its limit is 0.
5. A donor's money goes only where a reviewer they trust sees the most remaining value.
6. Nobody else can read or write my curves or my weights. A merge only leaves me one of my own curves
   for the two entries, and nobody else learns which.
7. Once a round is closed, nothing that went into it changes, and neither do the results it saved. A
   late conflict is kept apart from those, and is never lifted.
8. Closing marks an applicant as dropped exactly when it lost its money for being short of its
   minimum and ended with nothing.
9. No applicant but a hopeless one is dropped while a hopeless one holds money. In an amendment, one
   that already has a grant has met its minimum, so it's never short, and doesn't count as hopeless.
10. No step is larger than its donor's step.
11. Setting someone's roles never erases their curves or pledge, and work whose owner lacks the role
    moves no money. Nor does a slip in their roles lose a donor's weight for them, even if that donor
    pledges anew meanwhile.
12. When `FOUNDERS` is set, only those it lists found rounds.
13. An amendment never lowers a grant, or any donor's share of it, unless it sets that applicant's
    limit below its grant.
14. No grant is ever above its limit, and limits only go down.
15. Only the committee amends a round, and only once it's closed. An amendment is saved whole or not
    at all, two sent at once act as if one followed the other, and past ones never change.
16. The awards mark an applicant as dropped exactly when it has nothing, its limit isn't 0, and it was
    marked in the results or lost money for being short in an amendment.
17. A merge never loses a reviewer's only curve for the two entries, swaps a curve that has value for
    one that has none, alters a curve's points, or shows a curve to anyone but its owner. That goes for
    kept curves too.
18. Only the committee merges applicants, and only in an open round. A merge is saved whole or not at
    all, and leaves all other applicants, with their curves and conflicts, as they were.
19. A merge never lifts a conflict. Whoever had one with either entry has one with the kept entry, even
    if they've left the round, since rule 2 is about the applicant and not its entry.
20. Progress and merges tell nobody anything about another's weights, or the points of their curves.

## Other rules
- A donor's weights divide that donor's money among reviewers, and each step follows one reviewer's
  curves. The curves are never averaged, so a reviewer gains no influence by drawing larger numbers.
- Short applicants are dropped one at a time, since one's money may lift the others. Hopeless ones
  take steps, get second tries and are marked as dropped like any other.
- Curves and weights stay sealed for good: closing doesn't open them, even to the committee. But the
  grants and the tests of removing a reviewer are worked out from them, so they may give away a
  donor's weights, and in a round with one reviewer the grants are that reviewer's opinion.
- Removing a reviewer is tested only after closing, and it changes no grant. Earlier, it could be
  used to probe the curves while they can still be answered.
- Anyone can sign up. Names aren't verified, so a committee has to learn from each person which name
  is theirs. Accounts can't be renamed or deleted, and rounds can't be deleted.
- `FOUNDERS` is read at startup. Spaces around its names are ignored, and a name with a comma can't be
  listed. Someone it leaves out still manages their rounds, but gets the 403 for any `POST /rounds`,
  even a malformed one, or a repeat of one that once succeeded.
- A name can't look like an email address, with an @ after its first character, since nothing here
  could confirm it. An older account with such a name can't be given a role, and its owner has to
  sign up again. It can be removed from a round that it founded, by its name as the round shows it.
- Applicants have no accounts. The committee enters them, and states their minimums for them. It's
  trusted with those entries, even if one of its members is a reviewer with a conflict.
- A pledge is only a record. No payment is taken.
- One person may have several roles, and a round always keeps someone on its committee.
- A missing curve means no value, a missing weight is 0, and a donor who hasn't pledged supplies 0.
- A reviewer can't draw a curve where they have a conflict, or repeat one after a late conflict. One
  drawn earlier is kept, and ignored.
- `late_conflicts` and `lost_reviewers` are in order of names as turns are, ignoring the case of A to Z.
  `conflicts` has capitals first.
- In an open round, sending the same pledge again empties its donor's `lost_reviewers`. After closing it
  doesn't, since nothing is saved.
- Removing someone from an open round erases their curves and pledge, kept work included, but not
  their conflicts. Donors' weights for someone who is no longer a reviewer are ignored, and count again
  if that reviewer comes back, unless the donor pledged anew while they had no role in the round.
- Someone with only kept work can be removed from a closed round. That work stays stored, as all of a
  closed round's does, and nobody can ever read it.
- Withdrawing an applicant erases its conflicts and its curves, including kept ones.
- In a merge, the curve of a reviewer who has a conflict with either entry is moved or kept like any
  other, and ignored until the conflict is lifted.
- A merge that would give the kept entry more than 200 conflicts is a 409, until some are lifted.
- A merge with several faults gets the first of these: the 400 for a malformed body, the 404 or 403 for
  its caller, the 400 for naming one entry twice, the 404 for an applicant, and a 409.
- A tie in value goes to the applicant with less money, and then to the one entered first. A tie for
  being dropped goes against the one entered last. A tie between reviewers goes by their names.
- Without a reviewer, their share passes to each donor's other reviewers. The money of a donor who
  trusted only them is unspent. The test shows no amounts by donor.
- Results never say which reviewer directed what.
- If closing is interrupted, the round stays `closing` and takes no more changes, until the committee
  asks to close it again, and is then allocated by the rules of the release that's running. A closed
  round can't be reopened, but its committee can still change.
- After closing, a request that would change what went into the round gets a 409. One that only
  repeats what's already saved still succeeds, unless an open round would refuse it too. A pledge is a
  repeat if it has the same amount, and the same weight for each of the round's reviewers.
- An amendment with several faults gets the first of these that applies to any of its limits: the 400,
  the 404, `not_closed`, `below_minimum`, `limit_raised`, and the 409 for being the 201st. One that
  only repeats saved limits isn't a new amendment, so it succeeds even after the 200th.
- Any amendment that's saved hands on all unspent money by the rules of the release that's running,
  even if it cuts nothing. So it may fund an applicant that closing dropped.
- In an amendment, a tie in value goes by all that each applicant has, old and new. Ties for a cut's
  leftover cents go by donors' names as turns do, ignoring the case of A to Z.
- A round's amendments are worked out one at a time. One that can't get its turn within two minutes
  gets a 503, and saves nothing. So does one during which any late conflict is declared in its round.
- A member can found 1,000 rounds, an applicant can have 200 conflicts, late ones included, and a title
  or an applicant's name can have 200 characters.
