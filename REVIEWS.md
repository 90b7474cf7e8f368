# Reviews

## 2027-01-07, at ac053ba
**No bug was found.**

### What was tried, on the built server
- 300 random histories of 14 runs each, against a new model of README.md and NOTES.md. They had
  wrong sections, resends, duplicates, overlaps, reversals, runs closed out of order, lookups and
  restarts. All 390,000 replies agreed. The order of rows was compared just in `LINES` and `WORKER`.
- The edges of dates, times, hours, cents, batch numbers and line length; odd text; requests that
  were cut short or sent without waiting; wrong tokens; and requests for another branch.
- Runs of 200,000 lines and of 200,000 reversals with the longest names, in 20,000 batches or beside
  48,000 held pages; 4,000 batches that nearly repeat each other; and a year of runs of 20,000
  lines. No cutoff took over 3 s.
- Logins and lookups during many `STATUS` requests on the largest run. The worst wait was 1.5 s.
- A kill at ten moments during and after the largest cutoff, and then two cutoffs at once. The run
  was released whole or not at all.
- A second server on the same data, which is refused, and data that's behind a link or replaced in
  use, which lost nothing. A log that's damaged or cut short stops the server from starting, unless
  it looks like a last write that a crash tore. That write is dropped, and the server logs it.

### For the owner to decide
README.md or NOTES.md allows each of these, but each could hurt a user. All were seen.
*The line* is north's `W1 2027-01-04 09:00 8 12000`, for ACME.

1. **Some corrections are paid twice, unless the branch reverses the first line.** The line was
   released, and then so was a copy in the next run with its date corrected to the 5th. So was a
   line of 0 hours and 5000 cents whose start moved from 09:00 to 09:30.
2. **Two branches can pay a worker for the same hours.** North sent the line, and south sent it with
   a start of 09:01. Both were released, for 24000 cents, and payroll got no warning.
3. **A new cover adopts the old pages, even for another client.** North sent the line as batch 1,
   and then a cover for batch 1 with BOLT and the same totals. Its new page, for W2, got
   `ERR bad_line 1`. The status said `balanced`, and the cutoff paid W1 under BOLT, and not W2.
4. **A correction to a resent batch is ignored.** North sent batch 7, resent it as 9, and then
   corrected 7 by moving an hour's pay from W1 to W2. The status said `balanced` and
   `RESENT 7 AS 9`, and the old amounts were paid.
5. **An old batch that's sent to a later run can undo a correction.** The line was paid and
   reversed. Its first batch, sent again, paid it again. The reversal batch, sent again, took that
   payment back too.
6. **One branch can hold back all of another's pay.** South sent `W1 2027-01-04 09:00 0 0`, and
   north was held, though south's own totals were wrong. Payroll can't drop south's batch.
7. **A branch whose token was taken away is still released,** if its file balanced. So after a
   token is stolen, taking it away doesn't stop what was sent with it from being paid.
8. **A branch's `STATUS` requests can take the memory that a cutoff needs.** With a limit of 400 MB,
   the largest cutoff works alone. While north repeated `STATUS` on four connections, nine `CUTOFF`
   requests in a row were closed with no reply, and the tenth worked. With 512 MB the first did.
   One such status takes about 130 MB, which README.md's figures leave out.
9. **Several branches together can shut the others out.** Five sent covers for 10,000 pages each,
   and no pages, and a sixth's first cover got `ERR over_quota`. With a limit of 256 MB, twenty
   branches kept 256 connections in use, and payroll's login got `ERR busy`.
10. **A branch can test a guess about another's shifts.** South sent the line's shift with no pay,
    was told north's run, batch and page, and dropped the batch.
11. **A branch's lookup can be just part of a worker's pay, and doesn't say so.** After case 2,
    north's `WORKER W1` gave 12000 cents. This is the open question in NOTES.md.

## 2027-01-07, a second review, at 3339474
**No bug was found.** Case 12 below comes closest.

### What was tried, on the built server
- Data from three earlier builds (5adfa3b, 15ee97c and 3719b7d), opened directly and by each in
  turn. It had open runs, paid overlaps, and dates back to the year 0. Closed runs kept their
  answers, old pay could be reversed, and each lookup matched `LINES`. A build from before reversals
  refuses data that has them.
- Sixty rounds of eight branches sending at once, with kills, `SIGTERM` and real write failures, and
  ten kills while the log was being rewritten. No confirmed page was lost, and none that got
  `not_saved` was kept. `SIGTERM` during the largest cutoff left it whole or undone, as it replied.
- 150 races of three cutoffs for the same shifts, while 24 connections changed their pages. No shift
  was paid twice, and each cutoff used the last confirmed page.
- 200,000 reversals with the longest names and numbers, beside 19,980 held batches whose 48,960
  pages were all wrong. That cutoff was saved. So were 16 runs of 200,000 lines, one after another.
- Resets, unread replies, a half-closed connection, a missing `END`, both timeouts, and floods of
  requests on a branch's 16 connections. A branch always got its 16 places back.
- Two tokens for one name, one token for two names, and malformed `TOKENS`.

### For the owner to decide
All were seen. The numbers go on from the list above, and *the line* is the same.

12. **One branch, or a stranger, can keep payroll out about half of the time.** With a limit of
    128 MB, north logged in 50 times a second, sent `FOO` on each connection, and went on writing to
    each every 0.2 s after its `ERR unknown_command`. In 40 s, 33 of payroll's 65 logins got
    `ERR busy`, and so did 32 of south's. With 1 GB and 200 a second, 12 of payroll's 72 did. A line
    that's too long does the same, and so does a wrong token. This is against the aim of rule 9. It
    isn't counted as a bug because those connections are no longer logged in, and it's the server
    library's way of closing them.
13. **An unfinished copy of a page can replace a newer one.** North began the line's page on one
    connection, and then sent the page with W2 in place of W1 on another, which got `OK`. When the
    first connection's `END` came, the old copy won. W1 was paid, and W2 wasn't. A client that
    retries over a stalled link could do this.
14. **Dropping a resend brings back the amounts that it corrected.** North sent batch 7, resent it
    as 9 with an hour's pay moved from W1 to W2, and dropped 9. The status said `balanced`, with 7.
15. **A mistyped year is paid.** The line was released beside copies dated 2026-01-04 and
    0027-01-04, for 36000 cents. `OPEN 2072-01-10` is accepted too, and can't be undone.
16. **A wrong page lets another branch take a disputed shift.** South sent the line's shift for 100
    cents, and got `duplicate`. North then resent its page with another line one cent off, and the
    cutoff released south. In the next run north was held as `paid`, and only south can reverse it.
17. **A cutoff can take three or four times as long as README.md says.** With random worker codes of
    32 characters, 200,000 reversals took 10 to 17 s, and not 5, and another branch's change waited
    15 s. After twelve runs, 200,000 pay lines took 8 s, and not 2. Lookups didn't wait.
18. **A server whose memory has filled only says to try later.** With 128 MB and 5,000 lines a week,
    the 98th `OPEN` got `ERR not_saved`, and `LINES` for the run that had just been released was
    closed with no reply. It answered after a restart. Payroll had no warning before that.
