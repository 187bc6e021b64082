# Reviews

## 2027-01-09, at 692e1d4
**No bug found.** Amounts are cents, and "flat 9 to 500" is the curve with the points (0, 9) and (500, 9).

### What I tried
All of it went through the built server.
- 900 random rounds, against a separate model of README.md's rules. They had many ties, changes of role,
  removals, conflicts, restarts, about 3,400 merges and withdrawals, and about 2,200 amendments. Every
  curve, grant, share, mark, statement and test of removing a reviewer that I compared agreed.
- 36 odd names, each either refused at sign-up or usable in the routes that take a name. Malformed and
  oversized values, a stranger, idempotency keys across a restart, paging 1,000 rounds, and README.md's
  example.
- 100 races of two opposite merges, a curve and two closings, each followed by eight amendments at once.
- Killing the server while it closed, and while it amended: nothing was lost or half saved. A second
  server on the same data, through a link, refuses to start. So does one whose data file was cut in half.
- The largest round, with 50 pledges of a billion dollars, and a variant of test/run.stet's slowest in
  which 130 applicants are dropped. That took 11 seconds to close, where README.md gives 3 to 6 for its
  own. Other callers waited at most 0.3 seconds meanwhile.

I didn't try data that an earlier release saved, or a full disk.

### For the owner to decide
Each of these follows the rules as written, and each could hurt a user. I ran them all.

1. **Greedy dropping can give everything to the applicant that's valued least.** dan pledges 1,000,000 and
   trusts rita. Pantry needs 700,000, and is flat 90 to 1,000,000. Clinic needs 900,000, and its curve is
   (0, 100), (600,000, 100), (600,001, 1), (900,000, 1). Choir needs nothing, and is flat 2 to 1,000,000.
   Pantry and Clinic are both dropped, and Choir gets it all, though Pantry was affordable. Clinic isn't
   hopeless, so the rule for hopeless applicants doesn't help. Should a second try be able to win money
   back from an applicant that's valued less?
2. **Taking turns can leave all the money unspent, when the only applicant was affordable.** Pantry needs
   1,000,000. dan pledges 600,000 and trusts rita, who draws flat 9 to 1,000,000. eve pledges 500,000 and
   trusts raj, who draws flat 9 to 500,000. Pantry is dropped, and 1,100,000 is unspent. Spending eve's
   money first would have funded it, within both curves.
3. **A reviewer on the committee can get round their own conflict, unseen.** rita has a conflict with
   Pantry, and gets a 403 for lifting it. She signs up as rita2, seats that account on the committee, lifts
   the conflict from it, and has it leave. She then directs all 1,000,000 to Pantry, and the round shows
   neither the conflict nor rita2. Withdrawing Pantry and entering it again works too. You've ruled that
   the committee is trusted with the entries. Should lifted conflicts at least stay on record?
4. **A merge can move or erase a reviewer's real opinion, for good and without telling them.** If Clinic is
   merged into Pantry by mistake, the curve that rita drew for Clinic sends 1,000,000 to Pantry. Or say
   that rita notices a double entry, and draws Pantry as flat 0 and Food Pantry as flat 9 to 1,000,000.
   Merging Food Pantry into Pantry keeps only the 0, and Pantry gets nothing. Progress still shows a curve
   for her. Should reviewers be shown which entries were merged?
5. **A donor who pledges again during a slip in someone's roles loses their weight for that person.** dan
   pledges 400,000, with weights of 3 for rita and 1 for raj. While rita lacks the reviewer's role, he
   sends back just what `GET /pledge` shows him. Her role returns, but her weight is now 0, and raj
   directs all 400,000.
6. **With `FOUNDERS` unset, which is the default, a stranger can seat you for good.** One seated rita as a
   reviewer and closed the round. Her leaving is a 409. You've chosen this default, and README.md warns
   of it.
7. **The results can give away a donor's weights exactly.** Weights of 3 and 1 gave grants of 300,000 and
   100,000. You've accepted this, and README.md warns of it.

## 2027-01-09, at 64c3e45
**No bug found.** I read the code, and looked where the review above didn't. Its seven gaps still stand,
since the code hasn't changed.

### What I tried
All of it went through built servers.
- Data from four earlier releases (2249bca, 5eebae8, d86bfa6 and d038c77), with 120 random rounds each,
  half of them closed. Today's release read them all unchanged. The open ones merged and closed just as new
  twins did, and about 1,300 amendments balanced. The three releases from before amendments refuse to
  start on amended data, and so don't drop it.
- A full disk, imitated by a limit on file size, at different points in 200 merges, closings and
  amendments, each followed by a kill. Each was saved whole, or was a 507 that saved nothing or left the
  round `closing`. Sending it again with its key gave the right grants, once.
- Removing a caller from the committee, logging out, hanging up and SIGTERM during a slow closing, and
  removing one during a slow amendment. Three copies of a slow amendment under one key saved it once.
- The widest results, with 10,000 shares and the longest names, amended 200 times. Repeating the key of
  such an amendment, whose reply is 1.8 MB, is a 409 `already_done`, and saves nothing more.
- The slowest round on one core, and with other callers busy: 6 to 7 seconds. With 200 tests of removing a
  reviewer running on such a round, a smaller round closed at once. Another slowest one got a 500 after two
  minutes, and closed when it was asked again.
- Odd `FOUNDERS` values, someone else's paging cursor, one key used by two people, and a look at the log
  after refused curves and weights.

### For the owner to decide
These follow the rules as written too, and could hurt a user. I ran them all.

8. **A conflict that comes to light after closing can't be declared, and amendments then ignore it.** dan
   pledges 1,000,000 and trusts rita, who draws Clinic as flat 9 and Pantry as flat 5, both to 1,000,000.
   Clinic gets it all. Declaring rita's conflict with Pantry is now a 409, for her and for the chair. Clinic
   declines, and her curve sends Pantry all 1,000,000. The only guard is a limit on Pantry, which shuts out
   every other reviewer too. Should a late conflict count for later amendments?
9. **A pledge whose only trusted reviewer has gone is stranded, and progress looks complete.** dan pledges
   1,000,000 and trusts only rita. She and raj draw Pantry as flat 5 to 1,000,000, and the chair removes her.
   Progress shows raj's curve and dan's 1,000,000. Closing leaves it all unspent, dan's new weights are a 409,
   and an amendment places none of it. Should the committee be warned before closing, though that says
   something of a donor's weights?
10. **On a round that an earlier release closed, a reviewer can be blamed for a change of rules.** At 5eebae8,
    dan pledges 1,000,000 and trusts rita. Pantry needs 700,000 and is flat 90 to 1,000,000, Clinic needs
    900,000 and is flat 100 to 600,000, and Choir needs nothing and is flat 2 to 1,000,000. Choir gets it all.
    raj drew nothing and nobody trusts him, yet today's test of removing him moves all 1,000,000 to Pantry.
    README.md warns of this, but the reply doesn't. Likewise, if 2249bca closed that round, its awards still
    say that neither Pantry nor Clinic was dropped.
11. **The order in which grantees decline can decide who is funded, for good.** dan pledges 1,000,000 and
    trusts rita. Pantry is flat 9 and Clinic flat 8, both to 500,000, and they get it all. Library needs
    1,000,000 and is flat 7, and Choir is flat 1, both to 1,000,000. If both grantees decline in one
    amendment, Library gets 1,000,000. In two, Choir does. README.md warns of this.
12. **A conflict can't be declared during a slip in someone's roles, though their curve is kept.** While rita
    is only a donor, declaring her conflict with Pantry is a 404, for her and for the chair. Her role returns,
    and unless someone declares it again, her kept curve sends Pantry all of dan's 1,000,000.
13. **A stranger can take a name that looks just like a member's.** "rita" with a Cyrillic last letter signs up
    and can be seated, and the round then lists two reviewers who look the same. A name that's copied from a
    message could seat the wrong one. NOTES.md says that names aren't verified.
14. **Anyone on the committee can shut out the rest, even after closing.** raj removes the founder from a closed
    round, which is then a 404 to her. He alone can then make amendments, which are final.
15. **With `FOUNDERS` unset, one stranger can stop everyone's amendments and logins.** With 64 MB of memory, 233
    of their rounds filled it. Another round's amendment was then a 507, and its chair's login a 503. No route
    deletes a round. README.md warns of this, as in 6.
