# Notes

## Open questions about the spec
- **Does one bad branch stop the whole run?** The spec says both that the run is released only when
  it balances, and that balanced branches are released at cutoff. Here the branch is the unit: it's
  released whole or held whole.
- **When is cutoff?** When the payroll office sends `CUTOFF`. It's final. Shifts that were held back
  or are late go in a later run, which accepts earlier dates and knows what has been paid.
- **What makes two lines the same shift?** The same worker, date and start time. Shifts that only
  overlap are taken to be different, since paid hours needn't be hours on the clock. So a
  shift that was paid at 09:00, and is sent to a later run corrected to 09:15, is paid again. The
  alternative is to hold a worker's overlapping shifts.
- **Who gets a shift that two branches send?** Neither. Both are held until one takes it out, since
  the server can't tell whose amount is right. So one branch's mistake can hold up another.
- **Should payroll be able to withdraw a branch's batch?** It can't. So what a branch sent stays in
  the run after its token is taken away: it's released if it balances, and can hold up another.
- **Should a batch with none of its lines be recognized as resent?** It isn't, even if a later cover
  has the same client and totals. The branch is held until it sends the pages or drops the batch.
- **May a branch be told where else its shift is?** Yes: the other branch, batch and page, so that
  the two can settle it. That also lets a branch test a guess about who worked when for another.
- **How does a batch's mismatch point to a page?** One total for the batch can't, if each page
  agrees with itself. So a batch's cover also lists the totals of each of its pages. That also
  catches two out-of-date pages whose differences cancel out. A page with the wrong lines and just
  the totals that its cover lists is believed, so a misnumbered one can pass for a resend.
- **Can an amount be negative?** No. Taking back pay that was released is left to payroll.

## Rules that must always hold
1. The lines that are released add up exactly to the declared totals of their page, their batch and
   their branch, in count, hours and cents.
2. Two page errors that cancel out never make a batch acceptable.
3. No shift is paid twice, whatever is resent, corrected or renumbered, in one run or across runs.
4. We're only asked to resend pages that could explain a mismatch.
5. At cutoff, every branch with nothing wrong is released, and every other is listed with why.
6. What the server has confirmed survives a crash, and nothing in a run changes after its cutoff.
7. Only we can send or change our branch's timesheets, and only payroll can release them.
8. No reply to another branch gives away our hours or pay.
9. One branch's logged-in connections never keep payroll or another branch from logging in.

## Other rules
- A shift may be dated before its run's week, but not after it. It pays up to 168 hours and
  100,000,000 cents. The server doesn't check hours against cents, since it knows no rates.
- A page may have no lines, and a batch no pages. A branch with no work declares `0 0 0 0`.
- A run expects the branches that had a token when it was opened. One that's added later joins the
  run by sending something.
- Several runs may be open at once. If two have the same shift, the first to release it pays it.
- The latest copy of a section wins, even if it doesn't balance and the earlier one did. A copy that
  is refused leaves the earlier one in place.
- A cover that lists fewer pages than before discards the pages beyond them.
- A cover that doesn't add up isn't held against its pages, until a new one comes.
- Of two batches, the later is the one whose first cover came later, whatever their numbers.
- A batch that was set aside as resent still uses quota, and counts again if its replacement is
  dropped or loses one of its shifts.
- A page that doesn't balance isn't searched for repeated shifts. For a page that does, only the
  first repeated or paid shift is named.
- A retried `OPEN` or `DROP` that had gone through gets `run_exists` or `no_such_batch`.
- A connection is closed after five idle minutes, or if a request takes a minute to arrive.
  When the server is full, a branch's is closed after five idle seconds, to let another caller in.
- A branch's 17th connection is closed at once after its `ERR busy`. A client that sent more without
  waiting for that reply may see only a reset.
