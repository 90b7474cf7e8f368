# Notes

## Open questions about the spec
- **Should a branch be told when a confirmed correction is set aside afterward?** `ERR resent` is
  judged as a page comes. If batch 7 is corrected while its resend, 9, is still arriving, that gets
  `OK`, and 9's amounts count once 9 has all of the shifts. The status says only `RESENT 7 AS 9`.

## Rules that must always hold
1. The lines that are released add up exactly to the declared totals of their page, their batch and
   their branch, in count, hours and cents. A branch's totals are net of its reversals.
2. Two page errors that cancel out never make a batch acceptable.
3. No shift has two standing payments, whatever is resent, corrected or renumbered, in one run or
   across runs. No new payment shares time with another that stands for the same branch and worker.
4. We're only asked to resend pages that could explain a mismatch.
5. At cutoff, every branch with nothing wrong is released, and every other is listed with why.
6. What the server has confirmed survives a crash, and nothing in a run changes after its cutoff.
   A closed run's answers never change, even once its pay has been reversed.
7. Only we can send or change our branch's timesheets, and only payroll can release them.
8. No reply to another branch gives away our hours, pay or clients, or depends on them beyond which
   of our pages balance and which of our payments stand, and so whether we were released.
9. One branch's logged-in connections never keep payroll or another branch from logging in.
10. Each released reversal takes back exactly one payment of its own branch, in full, and no payment
    is taken back twice.
11. Each row of a worker's lookup is one that `LINES` gives for that run and branch, and is listed
    once.
12. A lookup's totals are exactly those of the rows that it lists.
13. When a page gets `OK`, each of its lines is in a batch that counts. It's never paid under
    another client.
14. A confirmed page or cover is never replaced by a different copy that the server had already
    begun to read.
15. Connections that the server has ended never keep payroll or a branch from logging in.

## Other rules
- A branch is released whole or held whole, and one that's held doesn't stop the others.
- Cutoff is when payroll sends `CUTOFF`, and it's final. Held or late shifts go in a later run.
- Two lines are the same shift if they have the same worker, date and start. Between branches only
  that clashes, and only on pay lines. Both are held until one takes it out, even if one of them is
  correcting its own payment.
- A batch with none of its lines isn't recognized as resent, even if a later cover has the same
  client and totals. The branch is held until it sends the pages or drops the batch.
- A page with the wrong lines and just the totals that its cover lists is believed, so a misnumbered
  one can pass for a resend.
- A searched reversal line that matches a payment frees it for the branch's pay lines, even while
  its page is asked for as `unpaid` or `duplicate`.
- A reversal line names no run, so it takes back whichever matching payment stands at its cutoff.
- `BRANCH` reads `-0` as 0.
- A closed run keeps its answers, even if it paid lines that overlap or are too old.
- A shift may be dated before its run's week, but not after it, even on a reversal line. It pays up
  to 168 hours and 100,000,000 cents. The server doesn't check hours against cents, since it knows
  no rates.
- A page may have no lines, and a batch no pages. A branch with no work declares `0 0 0 0`.
- A run expects the branches that had a token when it was opened. One that's added later joins the
  run by sending something.
- Several runs may be open at once. If two have the same shift, the first to release it pays it.
  If two reverse the same payment, the first to release its reversal takes it back.
- Two copies are the same if they have the same values in the same order, however they're spelled.
  One that gets `OK` makes the different copies that have begun `stale`, even if it changed nothing.
- Unless it's `stale` or `resent`, the latest copy of a section wins, even if it doesn't balance and
  the earlier one did. A copy that is refused leaves the earlier one in place.
- A cover that lists fewer pages than before discards the pages beyond them.
- A cover that doesn't add up isn't held against its pages, until a new one comes.
- Of two batches, the later is the one whose first cover came later, whatever their numbers. A cover
  that changes the client counts as a first one.
- A batch that was set aside as resent still uses quota, and counts again if its replacement is
  dropped or loses one of its shifts.
- A page that doesn't balance isn't searched for repeated shifts, overlaps or old lines, and nor is
  a resent batch. For a page that is, only the first repeated or paid shift is named.
- Of overlapped lines that start together, a released one is named, and else the first by batch and
  page. Batches go in the order that they came, whatever their numbers.
- A retried `OPEN` or `DROP` that had gone through gets `run_exists` or `no_such_batch`.
- A connection is closed after five idle minutes, or if a request takes a minute to arrive.
  When the server is full, a branch's is closed after five idle seconds, to let another caller in.
- A connection counts among its branch's 16 until its last reply has been sent.
