// Writes the replies that have more than one line. Each begins with OK and ends with END.
import ./audit { Report }
import ./findings { Finding, PageProblem, Place, PlacedLine }
import ./payments { Payment, Release, Reversal, RunPay }
import ./timesheet { BranchName, Kind, Shift }
import ./totals { Totals }

table standing(is_closed: Bool, is_clean: Bool) -> Str {
  false | true  => "balanced"
  false | false => "unbalanced"
  true  | true  => "released"
  true  | false => "held"
}

table cover_word(kind: Kind) -> Str {
  :pay      => "BATCH"
  :reversal => "REVERSE"
}

pub fn status(report: Report, is_closed: Bool) -> Text {
  var reply = "OK {standing(is_closed, report.is_clean())}\n"
  for batch in report.batches {
    reply.add("{cover_word(batch.kind)} {batch.number} {batch.client} {batch.declared}\n")
  }

  for resend in report.resends {
    reply.add("RESENT {resend.old_number} AS {resend.new_number}\n")
  }

  for finding in report.findings { reply.add("SEND {describe(finding)}\n") }
  reply + "END"
}

pub fn cutoff(verdicts: [(BranchName, Report)]) -> Text {
  var released = List<Totals>(), listing = ""
  for (branch, report) in verdicts {
    if report.is_clean() {
      released.push(report.counted)
      listing.add("RELEASED {branch} {report.counted}\n")
    } else {
      listing.add("HELD {branch} {report.counted}\n")
      for finding in report.findings { listing.add("WHY {branch} {describe(finding)}\n") }
    }
  }

  "OK {totals.sum(released)}\n{listing}END"
}

pub fn lines(release: Release) -> Text {
  var reply = "OK {release.totals()}\n"
  add_rows(edit reply, release)
  reply + "END"
}

pub fn worker(runs: [RunPay]) -> Text {
  var reply = "OK {payments.total_of(runs)}\n"
  for RunPay { week, branch, release } in runs {
    reply.add("RUN {week} {branch} {release.totals()}\n")
    add_rows(edit reply, release)
  }

  reply + "END"
}

fn add_rows(edit reply: Text, release: Release) {
  // The sort is stable, so a shift's reversal stays before its new payment.
  var rows = release.reversals.map(each => (each.payment.line.shift, reversal_text(each)))
  rows.append(release.payments.map(each => (each.line.shift, payment_text(each))))
  rows.sort_with((a, b) => a.0 < b.0)
  for (_, text) in rows { reply.add("{text}\n") }
}

fn payment_text(payment: Payment) -> Text {
  Payment { place, client, line, .. } = payment
  "LINE {shift_text(line.shift)} {line.hours} {line.cents} {client} {place.batch} {place.page}"
}

fn reversal_text(reversal: Reversal) -> Text {
  Payment { week, client, line, .. } = reversal.payment
  source = "{client} {reversal.batch} {reversal.page}"
  "REVERSAL {shift_text(line.shift)} {-line.hours} {-line.cents} {source} {week}"
}

fn describe(finding: Finding) -> Text {
  match finding {
    :page(batch, number, problem) => "PAGE {batch} {number} {describe_problem(problem)}"
    :cover_off(batch, gap) => "BATCH {batch} off {gap}"
    :header_missing => "BRANCH missing"
    :header_off(batches, gap) => "BRANCH off {batches} {gap}"
  }
}

fn describe_problem(problem: PageProblem) -> Text {
  match problem {
    :missing => "missing"
    :off(gap) => "off {gap}"
    :differs(gap) => "differs {gap}"
    :duplicate(shift, other) => "duplicate {shift_text(shift)} {place_text(other)}"
    :paid(shift, week, place) => "paid {shift_text(shift)} {week} {place_text(place)}"
    :overlaps(shift, PlacedLine { line, week, batch, page }) =>
      "overlaps {shift_text(shift)} {start_text(line.shift)} {week} {batch} {page}"
    :unpaid(shift) => "unpaid {shift_text(shift)}"
    :too_old(shift) => "too_old {shift_text(shift)}"
  }
}

fn shift_text(shift: Shift) -> Text { "{shift.worker} {start_text(shift)}" }

fn start_text(shift: Shift) -> Text {
  "{shift.date} {(shift.start / 60).zero_pad(2)}:{(shift.start % 60).zero_pad(2)}"
}

fn place_text(place: Place) -> Text { "{place.branch} {place.batch} {place.page}" }
