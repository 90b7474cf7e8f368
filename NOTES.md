# Notes

## Rules that must always hold
1. The lines that are released add up exactly to the declared totals of their page, their batch and
   their branch, in count, hours and cents. So two page errors that cancel out never make a batch
   acceptable. A branch's totals are net of its reversals.
2. No shift has two standing payments, whatever is resent, corrected or renumbered, in one run or
   across runs. No new payment shares time with another that stands for the same branch and worker.
3. A branch is only asked to resend pages that could explain a mismatch.
4. At cutoff, every branch with nothing wrong is released, and every other is listed with why.
5. What the server has confirmed survives a crash. Nothing in a run changes after its cutoff, and
   nor do its answers, even once its pay has been reversed.
6. Only a branch can send or change its own timesheets, and only payroll can release them.
7. No reply to one branch gives away another's hours, pay or clients, or depends on them beyond
   which of its pages balance and which of its payments stand, and so whether it was released.
8. Nobody is kept from logging in by one other branch's logged-in connections, or by connections
   that the server has ended.
9. Each released reversal takes back exactly one payment of its own branch, in full, and no payment
   is taken back twice.
10. A worker's lookup lists only rows that `LINES` gives for that run and branch, each of them once,
    and its totals are exactly theirs.
11. When a page gets `OK`, each of its lines is in a batch that counts. It's never paid under
    another client.
12. A confirmed page or cover is never replaced by a different copy that the server had already
    begun to read.

## Other rules
These are the rules that neither SPEC.md nor README.md gives.

### Runs
- Several runs may be open at once. If two have the same shift, the first to release it pays it.
  If two reverse the same payment, the first to release its reversal takes it back.

### Sections
- The server doesn't check hours against cents, since it knows no rates.
- A page may have no lines, and a batch no pages.
- `BRANCH` reads `-0` as 0.
- The latest copy of a section that's accepted wins, even if it doesn't balance and the earlier one
  did.
- Two copies are the same if they have the same values in the same order, however they're spelled.
  One that gets `OK` makes the different copies that have begun `stale`, even if it changed nothing.
- A retried `OPEN` or `DROP` that had gone through gets `run_exists` or `no_such_batch`.

### Resends
- Of two batches, the later is the one whose first cover came later, whatever their numbers.
- A batch with none of its lines isn't recognized as resent, even if a later cover has the same
  client and totals. The branch is held until it sends the pages or drops the batch.
- A page with the wrong lines and just the totals that its cover lists is believed, so a misnumbered
  one can pass for a resend.
- A batch that was set aside as resent still uses quota, and counts again if its replacement is
  dropped or loses one of its shifts.

### Lines that hold a branch
- Between branches, only pay lines for the same shift clash. Both are held until one takes it out,
  even if one of them is correcting its own payment.
- A page that doesn't balance isn't searched for repeated shifts, overlaps or old lines, and nor is
  a resent batch. For a page that is, only the first repeated or paid shift is named.
- Of overlapped lines that start together, a released one is named, and else the first by batch and
  page, with the batches in the order that they came.
- A searched reversal line that matches a payment frees it for the branch's pay lines, even while
  its page is asked for as `unpaid` or `duplicate`.
- A reversal line names no run, so it takes back whichever matching payment stands at its cutoff.

### Connections
- A connection is closed after five idle minutes, or if a request takes a minute to arrive.
  When the server is full, a branch's is closed after five idle seconds, to let another caller in.
- A connection counts among its branch's 16 until its last reply has been sent.
