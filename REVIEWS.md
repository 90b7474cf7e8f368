# Reviews

## 2027-01-07, at ac053ba
**No bug was found.**

### What was tried, on the built server
- 300 random histories of 14 runs each, against a new model of README.md and NOTES.md. They had
  wrong sections, resends, duplicates, overlaps, reversals, runs closed out of order, lookups and
  restarts. All 390,000 replies agreed. The order of rows was compared just in `LINES` and `WORKER`.
- The edges of dates, times, hours, cents, batch numbers and line length; odd text; requests that
  were cut short or sent without waiting; wrong tokens; and requests for another branch.
- Runs of 200,000 lines and of 200,000 reversals with the longest names, in 20,000 batches or beside
  48,000 held pages; 4,000 batches that nearly repeat each other; and a year of runs of 20,000
  lines. No cutoff took over 3 s.
- Logins and lookups during many `STATUS` requests on the largest run. The worst wait was 1.5 s.
- A kill at ten moments during and after the largest cutoff, and then two cutoffs at once. The run
  was released whole or not at all.
- A second server on the same data, which is refused, and data that's behind a link or replaced in
  use, which lost nothing. A log that's damaged or cut short stops the server from starting, unless
  it looks like a last write that a crash tore. That write is dropped, and the server logs it.

### For the owner to decide
README.md or NOTES.md allows each of these, but each could hurt a user. All were seen.
*The line* is north's `W1 2027-01-04 09:00 8 12000`, for ACME.

1. **Some corrections are paid twice, unless the branch reverses the first line.** The line was
   released, and then so was a copy in the next run with its date corrected to the 5th. So was a
   line of 0 hours and 5000 cents whose start moved from 09:00 to 09:30.
2. **Two branches can pay a worker for the same hours.** North sent the line, and south sent it with
   a start of 09:01. Both were released, for 24000 cents, and payroll got no warning.
3. **A new cover adopts the old pages, even for another client.** North sent the line as batch 1,
   and then a cover for batch 1 with BOLT and the same totals. Its new page, for W2, got
   `ERR bad_line 1`. The status said `balanced`, and the cutoff paid W1 under BOLT, and not W2.
4. **A correction to a resent batch is ignored.** North sent batch 7, resent it as 9, and then
   corrected 7 by moving an hour's pay from W1 to W2. The status said `balanced` and
   `RESENT 7 AS 9`, and the old amounts were paid.
5. **An old batch that's sent to a later run can undo a correction.** The line was paid and
   reversed. Its first batch, sent again, paid it again. The reversal batch, sent again, took that
   payment back too.
6. **One branch can hold back all of another's pay.** South sent `W1 2027-01-04 09:00 0 0`, and
   north was held, though south's own totals were wrong. Payroll can't drop south's batch.
7. **A branch whose token was taken away is still released,** if its file balanced. So after a
   token is stolen, taking it away doesn't stop what was sent with it from being paid.
8. **A branch's `STATUS` requests can take the memory that a cutoff needs.** With a limit of 400 MB,
   the largest cutoff works alone. While north repeated `STATUS` on four connections, nine `CUTOFF`
   requests in a row were closed with no reply, and the tenth worked. With 512 MB the first did.
   One such status takes about 130 MB, which README.md's figures leave out.
9. **Several branches together can shut the others out.** Five sent covers for 10,000 pages each,
   and no pages, and a sixth's first cover got `ERR over_quota`. With a limit of 256 MB, twenty
   branches kept 256 connections in use, and payroll's login got `ERR busy`.
10. **A branch can test a guess about another's shifts.** South sent the line's shift with no pay,
    was told north's run, batch and page, and dropped the batch.
11. **A branch's lookup can be just part of a worker's pay, and doesn't say so.** After case 2,
    north's `WORKER W1` gave 12000 cents. This is the open question in NOTES.md.
