# Reviews

## 2027-01-09, at 692e1d4
**No bug found.** Amounts are cents, and "flat 9 to 500" is the curve with the points (0, 9) and (500, 9).

### What I tried
All of it went through the built server.
- 900 random rounds, against a separate model of README.md's rules. They had many ties, changes of role,
  removals, conflicts, restarts, about 3,400 merges and withdrawals, and about 2,200 amendments. Every
  curve, grant, share, mark, statement and test of removing a reviewer that I compared agreed.
- 36 odd names, each either refused at sign-up or usable in the routes that take a name. Malformed and
  oversized values, a stranger, idempotency keys across a restart, paging 1,000 rounds, and README.md's
  example.
- 100 races of two opposite merges, a curve and two closings, each followed by eight amendments at once.
- Killing the server while it closed, and while it amended: nothing was lost or half saved. A second
  server on the same data, through a link, refuses to start. So does one whose data file was cut in half.
- The largest round, with 50 pledges of a billion dollars, and a variant of test/run.stet's slowest in
  which 130 applicants are dropped. That took 11 seconds to close, where README.md gives 3 to 6 for its
  own. Other callers waited at most 0.3 seconds meanwhile.

I didn't try data that an earlier release saved, or a full disk.

### For the owner to decide
Each of these follows the rules as written, and each could hurt a user. I ran them all.

1. **Greedy dropping can give everything to the applicant that's valued least.** dan pledges 1,000,000 and
   trusts rita. Pantry needs 700,000, and is flat 90 to 1,000,000. Clinic needs 900,000, and its curve is
   (0, 100), (600,000, 100), (600,001, 1), (900,000, 1). Choir needs nothing, and is flat 2 to 1,000,000.
   Pantry and Clinic are both dropped, and Choir gets it all, though Pantry was affordable. Clinic isn't
   hopeless, so the rule for hopeless applicants doesn't help. Should a second try be able to win money
   back from an applicant that's valued less?
2. **Taking turns can leave all the money unspent, when the only applicant was affordable.** Pantry needs
   1,000,000. dan pledges 600,000 and trusts rita, who draws flat 9 to 1,000,000. eve pledges 500,000 and
   trusts raj, who draws flat 9 to 500,000. Pantry is dropped, and 1,100,000 is unspent. Spending eve's
   money first would have funded it, within both curves.
3. **A reviewer on the committee can get round their own conflict, unseen.** rita has a conflict with
   Pantry, and gets a 403 for lifting it. She signs up as rita2, seats that account on the committee, lifts
   the conflict from it, and has it leave. She then directs all 1,000,000 to Pantry, and the round shows
   neither the conflict nor rita2. Withdrawing Pantry and entering it again works too. You've ruled that
   the committee is trusted with the entries. Should lifted conflicts at least stay on record?
4. **A merge can move or erase a reviewer's real opinion, for good and without telling them.** If Clinic is
   merged into Pantry by mistake, the curve that rita drew for Clinic sends 1,000,000 to Pantry. Or say
   that rita notices a double entry, and draws Pantry as flat 0 and Food Pantry as flat 9 to 1,000,000.
   Merging Food Pantry into Pantry keeps only the 0, and Pantry gets nothing. Progress still shows a curve
   for her. Should reviewers be shown which entries were merged?
5. **A donor who pledges again during a slip in someone's roles loses their weight for that person.** dan
   pledges 400,000, with weights of 3 for rita and 1 for raj. While rita lacks the reviewer's role, he
   sends back just what `GET /pledge` shows him. Her role returns, but her weight is now 0, and raj
   directs all 400,000.
6. **With `FOUNDERS` unset, which is the default, a stranger can seat you for good.** One seated rita as a
   reviewer and closed the round. Her leaving is a 409. You've chosen this default, and README.md warns
   of it.
7. **The results can give away a donor's weights exactly.** Weights of 3 and 1 gave grants of 300,000 and
   100,000. You've accepted this, and README.md warns of it.
