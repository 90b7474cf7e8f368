# Pay run control totals
This is a TCP server that collects a staffing agency's weekly timesheets from its branches, and
tells the payroll office what to pay. It's there to catch lines that were lost, mistyped or sent
twice, before anyone is paid.

Each timesheet *line* gives the hours and the pay for one *shift*, which is a worker, a date and a
start time. A branch sends its lines in *pages*, and groups the pages into *batches*, each for one
client. Every page, batch and branch declares *control totals*, which are a count of lines and the
sums of their hours and cents. The server checks each level, and asks only for the pages that could
explain a mismatch. If a batch is resent under a new number, it's counted once.

One week's pay is a *run*. At the run's *cutoff*, the server *releases* the branches that balance,
so that payroll can pay their lines, and lists those that are *held* back, and why. A branch can
reverse or correct released pay in another run, and can look up what a worker has been paid.

## What's proved, and what's only tested
The server is written in Stet, whose compiler proves these rules about how a request is decided:
- Released lines add up exactly to the totals of their page, their batch and their branch. Two page
  errors can't cancel out.
- No shift is paid again unless its earlier payment is reversed, and no payment is reversed twice.
- A branch is only asked for what's missing or could explain a problem, and each reason is true.
- Nothing in a run changes after its cutoff.
- A branch can change only its own timesheets, and only payroll can open or close a run.

Reading a request, checking a token and writing a reply are only tested. So are the quotas, the
limits on connections, and surviving a crash. The proofs trust Stet's store, and assume that only
this server has changed its data. [How it's checked](#how-its-checked) has the whole list, and the
conditions.

## Starting the server
    stet build
    export TOKENS=payroll:example-payroll-token,north:example-north-token,south:example-south-token
    DATA=data tmp/main --listen 127.0.0.1:7000

`TOKENS` names the callers. `payroll` is the payroll office, and every other name is a branch. Use
random tokens of 16 bytes or more. The protocol is plain text, so keep it on a private network or
behind a TLS tunnel.

Everything is saved in the folder `DATA`, and a change gets its `OK` once it's on disk. The server
may use all of its machine's or its container's memory, unless you set a limit, as in
`STET_MEMORY=2G`. Read [Limits](#limits) before you use it for real pay.

## Running a week's pay
These examples run in order on a new server. Connect with any line-based client, such as
`nc 127.0.0.1 7000`, and open a new connection for each `LOGIN`. Replies are marked here with `<`.

### Payroll opens the run
A run is named by the last day of its week.

    LOGIN example-payroll-token
    < OK payroll
    OPEN 2027-01-10
    < OK

### Each branch sends its timesheets
North declares that it has one batch, with 3 lines, 19.5 hours and 29,250 cents. Then it sends the
*cover* of batch 7, for the client ACME, which lists the totals of each of the batch's two pages.

    LOGIN example-north-token
    < OK north
    BRANCH 2027-01-10 1 3 19.5 29250
    < OK
    BATCH 2027-01-10 7 ACME 3 19.5 29250
    2 15.5 23250
    1 4 6000
    END
    < OK

The pages follow, each with its own totals. An `OK` means that a page is saved, and not that it
balances.

    PAGE 2027-01-10 7 1 2 15.5 23250
    W1 2027-01-04 09:00 8 13000
    W2 2027-01-04 09:00 7.5 11250
    END
    < OK
    PAGE 2027-01-10 7 2 1 4 6000
    W1 2027-01-05 13:00 4 5000
    END
    < OK

### The branch sends whatever its status asks for
One page is 10 dollars over and the other is 10 under. The batch's total is right, but both pages
are asked for.

    STATUS 2027-01-10 north
    < OK unbalanced
    < BATCH 7 ACME 3 19.50 29250
    < SEND PAGE 7 1 off 0 0.00 1000
    < SEND PAGE 7 2 off 0 0.00 -1000
    < END

North corrects them, and now it balances.

    PAGE 2027-01-10 7 1 2 15.5 23250
    W1 2027-01-04 09:00 8 12000
    W2 2027-01-04 09:00 7.5 11250
    END
    < OK
    PAGE 2027-01-10 7 2 1 4 6000
    W1 2027-01-05 13:00 4 6000
    END
    < OK
    STATUS 2027-01-10 north
    < OK balanced
    < BATCH 7 ACME 3 19.50 29250
    < END

### Payroll closes the run, and fetches what to pay
The cutoff is final. Each branch is released whole or held whole, and one that's held doesn't stop
the others. South sent nothing, so it's held. Held or late shifts go in a later run.

    LOGIN example-payroll-token
    < OK payroll
    CUTOFF 2027-01-10
    < OK 3 19.50 29250
    < RELEASED north 3 19.50 29250
    < HELD south 0 0.00 0
    < WHY south BRANCH missing
    < END
    LINES 2027-01-10 north
    < OK 3 19.50 29250
    < LINE W1 2027-01-04 09:00 8.00 12000 ACME 7 1
    < LINE W1 2027-01-05 13:00 4.00 6000 ACME 7 2
    < LINE W2 2027-01-04 09:00 7.50 11250 ACME 7 1
    < END

### Correcting released pay
It turns out that W1 left half an hour early on the 4th. That's corrected in the next run, which
payroll opens.

    LOGIN example-payroll-token
    < OK payroll
    OPEN 2027-01-17
    < OK

North reverses the old line in one batch, and sends the right one in another. Its own totals are
net of the reversal.

    LOGIN example-north-token
    < OK north
    REVERSE 2027-01-17 1 ACME 1 8 12000
    1 8 12000
    END
    < OK
    PAGE 2027-01-17 1 1 1 8 12000
    W1 2027-01-04 09:00 8 12000
    END
    < OK
    BATCH 2027-01-17 2 ACME 1 7.5 11250
    1 7.5 11250
    END
    < OK
    PAGE 2027-01-17 2 1 1 7.5 11250
    W1 2027-01-04 09:00 7.5 11250
    END
    < OK
    BRANCH 2027-01-17 2 2 -0.5 -750
    < OK

Payroll closes that run as it did the first.

    LOGIN example-payroll-token
    < OK payroll
    CUTOFF 2027-01-17
    < OK 2 -0.50 -750
    < RELEASED north 2 -0.50 -750
    < HELD south 0 0.00 0
    < WHY south BRANCH missing
    < END
    LINES 2027-01-17 north
    < OK 2 -0.50 -750
    < REVERSAL W1 2027-01-04 09:00 -8.00 -12000 ACME 1 1 2027-01-10
    < LINE W1 2027-01-04 09:00 7.50 11250 ACME 2 1
    < END

A worker's net pay in a run can be negative, as W1's is here. Recovering it is left to payroll.

### Looking up a worker's pay
W1 rings north to ask what they've been paid. The reversed line is still listed, and totals are net.

    LOGIN example-north-token
    < OK north
    WORKER W1
    < OK 4 11.50 17250
    < RUN 2027-01-10 north 2 12.00 18000
    < LINE W1 2027-01-04 09:00 8.00 12000 ACME 7 1
    < LINE W1 2027-01-05 13:00 4.00 6000 ACME 7 2
    < RUN 2027-01-17 north 2 -0.50 -750
    < REVERSAL W1 2027-01-04 09:00 -8.00 -12000 ACME 1 1 2027-01-10
    < LINE W1 2027-01-04 09:00 7.50 11250 ACME 2 1
    < END

## The protocol
A request is a line of words, with spaces or tabs between them. A line ends with a line feed, which
may follow a carriage return. A *week* is the date of its last day, and *totals* are three words,
`lines hours cents`. Hours go in steps of 0.01. A worker's or a client's code has 1 to 32 of the
characters `A-Z`, `0-9` and `-`. A branch's name is the same, in small letters.

| Request | From | What it does |
|-|-|-|
| `LOGIN token` | anyone | Has to come first |
| `OPEN week` | payroll | Opens a run |
| `BRANCH week batches totals` | a branch | Declares how many batches it has, and their net totals |
| `BATCH week batch client totals` | a branch | Sends a batch's *cover*. Each page's `totals` follow, one to a line, and then `END` |
| `REVERSE week batch client totals` | a branch | Sends a reversal batch's cover, in the same way |
| `PAGE week batch page totals` | a branch | Sends a page of a batch whose cover has come. Lines of `worker date HH:MM hours cents` follow, and then `END` |
| `DROP week batch` | a branch | Withdraws a batch |
| `STATUS week branch` | payroll or that branch | Says `balanced` or `unbalanced`, or after cutoff `released` or `held`. Lists the batches that count, those that were resent, and what to send |
| `CUTOFF week` | payroll | Closes the run. Gives the released totals, and the totals of the lines that came from each branch, released or held |
| `LINES week branch` | payroll or that branch | Lists the released lines and reversals, each with its client, batch and page |
| `WORKER worker` | payroll or a branch | Lists that worker's released lines and reversals from all closed runs. A branch gets only its own |

A run expects the branches that had a token when it was opened. One that's added later joins the run
by sending something. A branch with no work declares `0 0 0 0`.

### Sending a section again
A *section* is a page, a cover or a branch's totals, and a branch's *file* is all of its sections in
one run. A section that's sent again replaces the earlier copy, and a second `CUTOFF` only repeats
its reply, so any request is safe to retry.

A cover that changes its batch's client acts as a `DROP` and then a first cover, in one change. The
old pages go, with their quota, and the batch becomes the latest. A cover for the same client keeps
the pages that it lists, even if it changes the kind.

A page or a cover gets `ERR stale` if, since the server read its first line, another connection has
saved a copy of that section, dropped its batch or changed its batch's client. One that's the same
as the copy now stored is never stale.

### What the server asks for
These follow `SEND` in a status, and `WHY branch` at cutoff. A *gap* has the form of totals, and is
what was added up less what was declared. A page *balances* if its lines add up to its own totals
and to its entry on the cover.

| Request for | Because |
|-|-|
| `PAGE batch page missing` | The cover lists it, and it hasn't come |
| `PAGE batch page off gap` | Its lines don't add up to its own totals |
| `PAGE batch page differs gap` | It doesn't match its entry on the cover. If the page is right, send a new cover |
| `PAGE batch page duplicate worker date start branch batch page` | That shift is also on that page |
| `PAGE batch page paid worker date start week branch batch page` | That week's run has released that shift, and the payment stands |
| `PAGE batch page overlaps worker date start date start week batch page` | That line shares time with the branch's line that has the second date and start, on that run's page |
| `PAGE batch page too_old worker date start` | That pay line is dated more than 182 days before the run's week ends |
| `PAGE batch page unpaid worker date start` | That reversal line matches no payment that stands |
| `BATCH batch off gap` | The cover's entries don't add up to its totals, in either kind of batch |
| `BRANCH missing` | The branch hasn't declared its totals |
| `BRANCH off batches gap` | The covers don't add up to the branch's count or totals. Compare the status's list of batches with your own |

### Overlaps
Hours are time on the clock, so any extra pay goes in the cents. A line lasts from its start for
exactly its hours (0.01 is 36 seconds), and every day has 24. Two pay lines *overlap* if they're
from the same branch, for the same worker, and share some time, whatever their clients. A line may
start just as another ends, and one of 0 hours overlaps nothing. A branch is held if one of its
lines overlaps another in that run, or a payment of its own that stands. The request names the
page's first overlapping line and, of the lines that it overlaps, the one that starts first. A page
that gets `duplicate` or `paid` gets just that.

### Old lines
A pay line is *too old* if it's dated more than 182 days before the last day of its run's week,
which catches a mistyped year. Older back pay goes on a recent line of 0 hours. A reversal line may
be of any age, and so may a pay line whose branch reverses a payment of the same shift in that run,
on a page that balances in a batch that counts. The request names the page's first line that's too
old. A page that gets `duplicate`, `paid` or `overlaps` gets just that.

### Resent batches
A batch is *resent* if a later one from the same branch, of the same kind and for the same client,
has every shift that has come for it. The status says `RESENT 7 AS 9`, and only the later one
*counts*, so the branch's totals should include it once. If a resend leaves out some shifts, `DROP`
the old batch.

Corrections go to the batch that counts. A page of either kind gets `ERR resent 9` if, with it in
place, its batch would be listed as resent as 9, and one of its lines isn't in batch 9 with the same
hours and cents.

A lost or misnumbered page can make a batch look resent when it wasn't. So while a branch declares
more batches than count, it's also asked for the missing and wrong sections of the resent ones. Send
those before you change the branch's totals.

### Reversals
A payment *stands* from its release until a reversal of it is released. Each line of a reversal
batch has to match a standing payment, from any run, in branch, client, worker, date, start, hours
and cents. It's a `duplicate` only of another of the branch's reversal lines in that run.

A batch's latest cover sets its kind, and a status lists a reversal batch as `REVERSE`. Both kinds
share their numbers, quotas and checks on totals, and no amount on a page or a cover is negative.
Above the batch, totals are *net*: a reversal counts as a line, and its hours and cents are
subtracted. So `BRANCH` accepts a minus sign on each of those.

A branch's pay lines are checked as though the payments that it reverses in that run were gone, as
long as the reversal's page balances and its batch counts. For other branches and runs they stand
until that cutoff is over, and a held branch reverses nothing. After that, the shift and its time
can be paid again through any branch. The run that made the payment still answers as it did.

`LINES` lists a reversal before any `LINE` for the same shift, with its hours and cents negated, its
own batch and page, and the week of the run that made the payment.

### Lookups
`WORKER` has a `RUN week branch totals` for each run and branch that released something for the
worker, by week and then by branch. Its rows follow, as `LINES` has them. The first line has the
totals of all the rows that are listed. The code has to match in full, and with nothing to list the
reply is `OK 0 0.00 0` and `END`.

### Errors
A refusal is `ERR` and a word. Except for `maybe_saved`, it means that nothing was changed. Where
several words apply, `stale` and then `resent` come after the others.

| `ERR` | What it means |
|-|-|
| `login_first` | The connection's first line wasn't `LOGIN` and a token. |
| `bad_token` | That token isn't in `TOKENS`. |
| `unknown_command` | The line doesn't begin with a request's name, in capitals. An empty line gets this, and so does a second `LOGIN`. |
| `too_long` | A line has more than 256 bytes, a page more than 500 lines, or a cover more than 1,000 entries. |
| `bad_arguments` | A word on the request's first line is missing, extra, malformed or out of range. |
| `bad_line N` | The same is true of the page's or the cover's Nth line after the first, or that line is dated after its run's week. |
| `forbidden` | This caller may not make that request, or may not ask about that branch. |
| `run_exists` | That week's run was opened before. |
| `no_such_run` | Payroll hasn't opened that week's run. |
| `run_closed` | That run is past its cutoff. Send the lines in another. |
| `not_released` | `LINES` has nothing to give, because the run is still open or the branch was held. |
| `no_such_branch` | That branch had no token when the run was opened, and has sent nothing to it since. |
| `no_such_batch` | The branch has no cover with that number in that run. A cover has to come before its pages. |
| `no_such_page` | The batch's cover doesn't list that many pages. |
| `over_quota` | The branch or the run would pass one of its [quotas](#sizes). |
| `stale` | Another connection [overtook this copy](#sending-a-section-again) while it was arriving. If it's the right one, send it again. |
| `resent N` | Batch N [counts in place of this page's batch](#resent-batches), and lacks one of its lines. Send the correction to batch N. |
| `busy` | The server is too busy or has no room for the connection, the branch has 16 connections already, or the address has tried too many wrong tokens. Try again later. |
| `not_saved` | The change couldn't be saved, as when the disk or the memory is full. The server's log says why. Try again once that's mended. |
| `maybe_saved` | Saving failed, but the change may have been made. Send it again later. |

The server closes the connection after any failed login, and after `unknown_command` or `too_long`.
It does so at once, so that ended connections keep nobody out. A client that has sent more may then
see only a reset, and not its `ERR`.

## Limits
### Sizes
A line may have 256 bytes, a page 500 lines and a batch 1,000 pages. A shift may pay up to 168 hours
and 100,000,000 cents. Each run has these quotas:

| | Batches | Pages that covers list | Lines |
|-|-|-|-|
| One branch | 1,000 | 10,000 | 50,000 |
| All branches together | 20,000 | 50,000 | 200,000 |

A branch may have 16 connections logged in at once, and payroll any number. The server has room for
about one connection for each MB of its memory.

### Time
- A cutoff of 10,000 lines takes about 0.05 s. One of 200,000 takes about 2 s, and took 8 s with
  twelve such runs stored. With random worker codes of 32 characters, 200,000 reversals took 8 to
  12 s. Other changes wait for a cutoff.
- An ordinary lookup takes under a millisecond, even with several of the largest runs stored. One
  of 400,000 rows takes about 0.6 s.
- A file is received fastest batch by batch. A page of an earlier batch has to be looked for in the
  later ones, which takes up to about 10 ms a page in the largest file.

### Memory and data
- **Memory fills without warning to payroll or the branches.** Only the server's log mentions it.
  Every run stays in memory, at under 1 KB a line, and none is ever removed. At 5,000 lines a week,
  128 MB ran out in week 87. Changes then get `ERR not_saved`, and a large request may be closed
  with no reply, until you restart the server with more memory.
- **A cutoff needs room of its own.** The largest needs about 250 MB more while it runs, or 460 MB
  for reversals. Without that room it closes the connection and leaves the run open, so restart the
  server with more memory, and send `CUTOFF` again.
- **`STATUS` requests can take the memory that a cutoff needs.** Each takes about 130 MB on the
  largest run. With 400 MB, one branch's repeated requests made nine cutoffs in a row fail.
- **Keep a backup of `DATA`.** The server won't start if its data is damaged, or if another server
  is using it. If the damage looks like a last write that a crash tore, it drops that write and
  starts.

### Mistakes that it doesn't catch
- **Some corrections are paid twice,** unless the branch reverses the first line. A line is a new
  shift if it moves to another worker or clear of its old time, or has 0 hours and a new start.
- **Two branches can pay a worker for the same hours,** if their lines have different starts.
- **An old batch that's sent to a later run can undo a correction.** It pays a reversed line again.
  An old reversal batch would then take that payment back too.
- **A resend can set aside a correction that got `OK`,** because `resent` is judged as a page comes.
  If batch 7 is corrected while its resend, 9, is still arriving, 9's amounts count once it has all
  of the shifts. The status says only `RESENT 7 AS 9`.
- **Dropping a resend brings back the earlier batch,** with any amounts that the resend corrected.
- **A request that's delayed whole counts as new,** and replaces the stored copy, since the server
  can't tell when it was sent.
- **A mistyped `OPEN` can't be undone,** and any date is accepted.
- **A branch's lookup may be only part of a worker's pay,** and doesn't say so.

### What one branch can do to another
A branch can't change another's file, but it can get in its way.
- **It can hold back all of another's pay,** by sending a pay line for one of its shifts.
- **It can take a disputed shift,** if the other branch's page doesn't balance at the cutoff. Only
  the branch that was paid can reverse that.
- **Several branches together can shut the others out,** by filling the run's quota or the server's
  connections. On a full server, even payroll's login gets `ERR busy`.
- **Taking away its token doesn't stop what it has sent from being paid,** and payroll can't
  withdraw a batch. To withdraw a closed branch's batches, or those sent with a stolen token, give
  the branch a new token in `TOKENS`, restart the server, and send `DROP` with that token.

### What a branch can learn of another
No reply to a branch has another's hours, pay, clients or totals. It can learn these things:
- **Where one of its own shifts also is.** A `duplicate` names the other branch, and its batch and
  page, and so tells that this page balances and that its batch counts. A `paid` names the run,
  branch, batch and page that released the shift. A branch can send any worker, date and start, and
  drop the batch afterward, so it can test a guess about who worked when for another branch.
- **Whether another branch's payment stands,** and so whether that branch was released, by whether a
  shift that it sent is `paid`. A released branch had no overlaps, so one who guesses two of a
  worker's starts there knows that those lines shared no time. Reversing another branch's line
  always gets `unpaid`, even if the guess is right.
- **How full the run is.** `over_quota` may come from the limits that all branches share.
- **How busy the server is,** from `busy` and from how long a reply takes.
- **Whether a worker has a great many rows at other branches,** from how long a lookup takes. It
  passes over them, which takes about 0.1 s for 400,000.

## How it's checked
### The conditions of the proofs
The proofs cover how a request is decided, and the figures and rows that are worked out for it.
Getting the request there, and making the reply from the answer, are only tested.
- A request can still fail if the server is busy, can't save, runs out of memory or panics.
- The proofs trust Stet's store to keep its tables correctly, and to save a change whole or not at
  all.
- They assume that the data began empty, and that only this server has changed it. An earlier
  version let a new client's cover take over a batch's pages, and those stay under that client.
- Two results depend on a condition that is only tested: when the store is asked for a worker's
  payments between two dates, it gives just those. The results are that no overlap with another run
  is missed, and that a lookup has all of its worker's payments and no other worker's.

### Proved
**Who is released.** Leaving out its resent batches, a branch can be released exactly when all of
these hold:
- Its stored lines add up to the count, hours and cents declared by each page and each cover, so
  page errors can't cancel out.
- Its net totals and its number of batches are what it declared.
- Each reversal line matches a standing payment, and no two match the same one.
- No shift that it pays is on another pay line in the run, on any branch's page that balances.
- No shift that it pays has a standing payment, unless it reverses that payment.
- It has no overlaps, leaving out the payments that it reverses.
- No pay line is more than 182 days old, unless the branch reverses a payment of that shift.

**What a cutoff pays.**
- It checks every branch of the run, going by just the stored sections and the standing payments.
  It saves whether each is released or held, and why. A second cutoff changes nothing.
- It pays each pay line that counts in the branches that can be released, under the page that the
  line came from. It pays nothing else.
- No shift is among those lines twice, or has another payment that still stands.
- No line that it pays shares time with another standing payment of the same branch and worker, from
  any run. Different branches' lines may share time, and so may those that an earlier version paid.
- No line that it pays is dated more than 182 days before the run's last day, unless it takes the
  place of the same branch's payment for that shift.

**Reversals.**
- Each reversal line that's released takes back one payment that stood, with the same branch,
  client, shift, hours and cents.
- Nothing else stops a payment from standing, and none is taken back twice.
- No request changes which payments and reversals a closed run has.

**Resends.**
- A batch is set aside exactly when at least one of its lines has come, and a later batch of the
  same branch, kind and client has the shift of each such line.
- It's listed once as `RESENT`, with such a batch that does count, so none of its shifts is lost.
  The later batch's hours and cents are the ones that count.
- When a page is accepted, each of its lines is in a batch that counts, of the same kind and client,
  with the same hours and cents.

**What's asked for.**
- In a batch that counts, a page is asked for exactly when one of these is true:
  - It's missing.
  - It contradicts its own totals, or a cover that adds up.
  - It balances, and has a repeated or paid shift, an overlap, a line that's too old or an unmatched
    reversal.
- That batch's cover is asked for exactly when it doesn't add up.
- A resent batch's missing pages, and its pages and cover whose totals are wrong, are asked for
  exactly while the branch declares more batches than count.
- The branch's totals are asked for exactly when they're missing or disagree with the covers.

**Each reason is true.**
- A gap has the right figures.
- A shift that's named is on that page, and on the other page or in the standing payment that's
  named.
- An `unpaid` line matches no standing payment, and a `too_old` line is too old.
- An overlap's other line does overlap it, and none that does starts earlier.

**Sending a section.**
- A section replaces its earlier copy, and leaves the rest of the file alone. The exceptions are a
  shorter cover, a cover for another client and a `DROP`, which remove the pages that they should.
- In an open run, a section is refused only for a missing cover, for a page that the cover doesn't
  list, or as `over_quota`, `stale` or `resent`.
- `resent` names the latest resend of the page's batch, which does lack one of the page's lines.
- If the server's record shows that a page or a cover was overtaken, that copy changes no stored
  page or cover. Only such a copy gets `stale`.

**Lookups.**
- Each row is a payment or a reversal that `LINES` is made from, for the released run and branch
  that it's listed under, and none comes twice.
- The rows are all of the worker's that the caller may read, and no other worker's.
- The groups go by week and then by branch, and none is empty or repeated.
- The totals that are worked out for a group, for a whole lookup and for `LINES` are the net totals
  of their rows.

**Who may do what.**
- A request is only carried out as the caller who logged in.
- A branch changes only its own file in the run that it names, and can't open, close or pay a run.
  If it asks about another branch, it gets `forbidden`.
- Payroll can't change a timesheet. It may open any new run, and close any that exists.
- Payroll and the branch itself may get its status in any run that it's part of, and its released
  lines. Any caller may look up any worker.

**Privacy.**
- A branch's status depends on nothing but its own file, its own standing payments, which balanced
  pay pages have each of its shifts, and which run, branch and page made any standing payment for
  them.
- `LINES` is made from all of that branch's payments and reversals in the run, and no others.
- A branch's lookup has none of another branch's rows.

**The stored data.** These hold after any change at all:
- No payment or reversal has been changed or lost, and nothing in a closed run has changed.
- No shift has two standing payments.
- Each payment and each reversal is a line of a released branch's stored page that balances, in a
  batch of its kind and client.
- Every stored page is listed on a cover, and every cover belongs to one of its run's branches.
- No page outlasts a change of its batch's client, so none is paid under another client.

### Checked on every change
A change isn't saved unless these hold. They're checked apart from the code that decides a release.
- A released branch's payments and reversals add up to the totals declared by each page, each cover
  and the branch, and a held one has none.
- A new reversal holds a payment that stood until then, and no longer does.
- A payment or a reversal is never changed or lost, and nothing in a run changes after its cutoff.

### Only tested
These have tests, but no proof:
- Reading a request, passing it on to be decided, and telling who is calling from their token.
- Making each reply. That includes adding up the run's total on the first line of `CUTOFF`, the
  words that say whether a branch is balanced, released or held, the minus signs on a `REVERSAL`,
  which totals go on which line, and the order of the rows in `LINES` and under a `RUN`.
- That a new run expects every branch that has a token, so that a silent one is listed as held.
- The quotas, and that `over_quota` comes just when one would be passed.
- That the record of what was overtaken is right for each connection, and that a repeat of the
  stored copy is never `stale`.
- Which line an `overlaps` names when several start together.
- The limit on a branch's connections, and that ended connections keep nobody from logging in.
- That a confirmed change survives a crash, and that a refused one is discarded.
- That the whole text of every reply to a branch, refusals included, is the same whatever the other
  branches' hours, pay and clients are, as long as the same pages balance and the same branches are
  released. That's tested below the quotas, and not for timing.

The tests work in several ways:
- A plain model gives the expected reply to every request in generated histories. Those have wrong
  sections, resends, overlaps, reversals, corrections, lookups, and several runs open at once. Other
  histories interleave pages, covers and drops on several connections.
- One test loses and misnumbers a right file's pages, and checks that sending just those asked for
  gets everyone paid.
- A simulated server meets races, crashes and disk failures, and plays the examples on this page.
- The built server is given the largest runs, with lines that are paid, held, overlapping, corrected
  and reversed, and a worker with 400,000 rows. It also gets more connections than it has room for,
  and clients that go on writing to ended ones.

To check it all, run `stet prove --thorough` and then `stet test --thorough --scripts`.
[NOTES.md](NOTES.md) has the rules that must always hold, and the finer ones that aren't given here.
