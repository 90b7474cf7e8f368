# Pay run control totals
A TCP server that receives a staffing agency's weekly timesheets. Each branch sends its lines in
pages, which are grouped into one client's batches. Every page, batch and branch declares control
totals: a count of lines, and sums of hours and cents. The server checks each level, asks only for
the pages that could explain a mismatch, and counts a batch once if it's resent under a new number.
At cutoff it releases the branches that balance, and lists what's held back and why.

## Running it
    stet build
    export TOKENS=payroll:example-payroll-token,north:example-north-token,south:example-south-token
    DATA=data tmp/main --listen 127.0.0.1:7000

`TOKENS` names the callers. `payroll` is the payroll office, and every other name is a branch. Use
random tokens of 16 bytes or more. The protocol is plain text, so keep it on a private network or
behind a TLS tunnel. Everything is saved in the folder `DATA`, and a change gets its `OK` once it's
on disk.

## An example
Connect with any line-based client, such as `nc 127.0.0.1 7000`. Replies are marked here with `<`.
Payroll opens the week:

    LOGIN example-payroll-token
    < OK payroll
    OPEN 2027-01-10
    < OK

North sends a batch of two pages. One page is 10 dollars over and the other is 10 under, so the
batch's total is right, but both are asked for.

    LOGIN example-north-token
    < OK north
    BRANCH 2027-01-10 1 3 19.5 29250
    < OK
    BATCH 2027-01-10 7 ACME 3 19.5 29250
    2 15.5 23250
    1 4 6000
    END
    < OK
    PAGE 2027-01-10 7 1 2 15.5 23250
    W1 2027-01-04 09:00 8 13000
    W2 2027-01-04 09:00 7.5 11250
    END
    < OK
    PAGE 2027-01-10 7 2 1 4 6000
    W1 2027-01-05 13:00 4 5000
    END
    < OK
    STATUS 2027-01-10 north
    < OK unbalanced
    < BATCH 7 ACME 3 19.50 29250
    < SEND PAGE 7 1 off 0 0.00 1000
    < SEND PAGE 7 2 off 0 0.00 -1000
    < END
    PAGE 2027-01-10 7 1 2 15.5 23250
    W1 2027-01-04 09:00 8 12000
    W2 2027-01-04 09:00 7.5 11250
    END
    < OK
    PAGE 2027-01-10 7 2 1 4 6000
    W1 2027-01-05 13:00 4 6000
    END
    < OK

Payroll closes the run, and fetches what to pay. South sent nothing.

    LOGIN example-payroll-token
    < OK payroll
    CUTOFF 2027-01-10
    < OK 3 19.50 29250
    < RELEASED north 3 19.50 29250
    < HELD south 0 0.00 0
    < WHY south BRANCH missing
    < END
    LINES 2027-01-10 north
    < OK 3 19.50 29250
    < LINE W1 2027-01-04 09:00 8.00 12000 ACME 7 1
    < LINE W1 2027-01-05 13:00 4.00 6000 ACME 7 2
    < LINE W2 2027-01-04 09:00 7.50 11250 ACME 7 1
    < END

## The protocol
A request is a line of words. A *week* is the date of its last day, and *totals* are three words,
`lines hours cents`. Hours have up to two decimal places. A worker's or a client's code is 1 to 32
of `A-Z`, `0-9` and `-`. A branch's name is the same, in small letters.

| Request | From | What it does |
|-|-|-|
| `LOGIN token` | anyone | Has to come first |
| `OPEN week` | payroll | Opens a run |
| `BRANCH week batches totals` | a branch | Declares how many batches it has, and their totals |
| `BATCH week batch client totals` | a branch | Sends a batch's *cover*. Each page's `totals` follow, one to a line, and then `END` |
| `PAGE week batch page totals` | a branch | Sends a page of a batch whose cover has come. Lines of `worker date HH:MM hours cents` follow, and then `END` |
| `DROP week batch` | a branch | Withdraws a batch |
| `STATUS week branch` | payroll or that branch | Says `balanced` or `unbalanced`, or after cutoff `released` or `held`. Lists the batches that count, those that were resent, and what to send |
| `CUTOFF week` | payroll | Closes the run. Gives the released totals, and the totals of the lines that came from each branch, released or held |
| `LINES week branch` | payroll or that branch | Lists the released lines, each with its client, batch and page |

A section that's sent again replaces the earlier copy, and a second `CUTOFF` only repeats its reply,
so any request is safe to retry. A section's `OK` means that it's saved, and not that it balances.

### What the server asks for
These follow `SEND` in a status, and `WHY branch` at cutoff. A *gap* has the form of totals, and is
what was added up less what was declared.

| Request for | Because |
|-|-|
| `PAGE batch page missing` | The cover lists it, and it hasn't come |
| `PAGE batch page off gap` | Its lines don't add up to its own totals |
| `PAGE batch page differs gap` | It doesn't match its entry on the cover. If the page is right, send a new cover |
| `PAGE batch page duplicate worker date start branch batch page` | That shift is also on that page |
| `PAGE batch page paid worker date start week branch batch page` | That week's run has released that shift |
| `BATCH batch off gap` | The cover's entries don't add up to its totals |
| `BRANCH missing` | The branch hasn't declared its totals |
| `BRANCH off batches gap` | The covers don't add up to the branch's count or totals. Compare the status's list of batches with your own |

A batch is *resent* if a later one from the same branch, for the same client, has every shift that
has come for it. The status says `RESENT 7 AS 9`, and only the later one counts, so the branch's
totals should include it once. If a resend leaves out some shifts, `DROP` the old batch.

### Errors and limits
A refusal is `ERR` and a word, and changes nothing. [src/rejection.stet](src/rejection.stet) explains
most of the words. `not_saved` and `busy` mean try again later, and so does `maybe_saved`, though
that change may have been made. The server closes the connection after a failed login,
`unknown_command` or `too_long`.

A line may have 256 bytes, a page 500 lines and a batch 1,000 pages. In one run, a branch may have
1,000 batches, 10,000 pages and 50,000 lines, and all branches together 20,000 batches, 50,000 pages
and 200,000 lines. A cutoff of 10,000 lines takes about 0.05 s. One of 200,000 takes about 2 s, and
other changes wait for it. Every run stays in memory, at under 1 KB a line, and none is ever removed.

## How far it's checked
**Proved,** of the audit that decides a status and a cutoff, for any files that it's given:
- Leaving out resent batches, a branch can be released exactly when its lines add up to the count,
  hours and cents declared by each page, each cover and the branch, it has as many batches as it
  declared, and none of its shifts has been paid or is on another line of a page that balances. So
  page errors can't cancel out.
- No shift is on two of the lines that can be released, or on one of them if the audit was told
  that it has been paid.
- A page that agrees with its own totals and with its cover isn't asked for over a mismatch in
  totals.
- When a batch is set aside as resent, all of its shifts are in a batch that counts.
- The payments made from a branch's file are exactly its lines.

**Checked on every change,** which isn't saved otherwise:
- A shift has at most one payment, over all runs, and a payment is never changed or removed.
- A released branch's payments add up to the totals that it declared, and a held one has none.
- Nothing in a run changes after its cutoff.

**Only tested:** reading requests and writing replies, who may do what, quotas, replacing a section,
gathering the files and the earlier payments for the audit, that a resend is recognized, and which
pages are named for a repeated shift. The tests include a plain model, simulated races, crashes and
disk failures, and a run of 200,000 lines through the built server.
