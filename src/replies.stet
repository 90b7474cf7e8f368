// Writes the replies that have more than one line. Each begins with OK and ends with END.
import ./audit { Report }
import ./findings { Finding, PageProblem, Place }
import ./timesheet { Shift }

pub fn status(report: Report) -> Text {
  var reply = "OK {if report.findings.is_empty() { "balanced" } else { "unbalanced" }}\n"
  for batch in report.batches {
    reply.add("BATCH {batch.number} {batch.client} {batch.declared}\n")
  }

  for resend in report.resends {
    reply.add("RESENT {resend.old_number} AS {resend.new_number}\n")
  }

  for finding in report.findings { reply.add("SEND {describe(finding)}\n") }
  reply + "END"
}

fn describe(finding: Finding) -> Text {
  match finding {
    :page(batch, number, problem) => "PAGE {batch} {number} {describe_problem(problem)}"
    :cover_off(batch, gap) => "BATCH {batch} off {gap}"
    :header_missing => "BRANCH missing"
    :header_off(batches, gap) => "BRANCH off {batches} {gap}"
  }
}

fn describe_problem(problem: PageProblem) -> Text {
  match problem {
    :missing => "missing"
    :off(gap) => "off {gap}"
    :differs(gap) => "differs {gap}"
    :duplicate(shift, other) => "duplicate {shift_text(shift)} {place_text(other)}"
  }
}

fn shift_text(shift: Shift) -> Text {
  "{shift.worker} {shift.date} {(shift.start / 60).zero_pad(2)}:{(shift.start % 60).zero_pad(2)}"
}

fn place_text(place: Place) -> Text { "{place.branch} {place.batch} {place.page}" }
