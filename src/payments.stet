// What a release pays.
import ./balance { batch_lines, file_lines, lines_in }
import ./findings { Place }
import ./timesheet { Batch, BranchFile, BranchName, Code, Line, Week }

pub data Payment { week: Week, place: Place, client: Code, line: Line }

pub fn for_file(week: Week, file: BranchFile) -> List<Payment> {
  // **Releases.** A release pays the lines that were checked, unchanged, and no others.
  claim result.map(payment => payment.line) == file_lines(file)

  var payments = List<Payment>()
  for batch in file.batches { payments.append(for_batch(week, file.branch, batch)) }

  payments
}

fn for_batch(week: Week, branch: BranchName, batch: Batch) -> List<Payment> {
  claim result.map(payment => payment.line) == batch_lines(batch)

  var payments = List<Payment>()
  for index, slot in batch.slots {
    place = Place { branch, batch: batch.number, page: index + 1 }
    payments.append(slot.lines().map(line => Payment { week, place, client: batch.client, line }))
  }

  payments
}
