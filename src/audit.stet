// Works out, from all that the branches have sent for a run, what holds each of them back.
import ./balance { file_balances }
import ./duplicates { searched_in, times_sent, Paid, Sightings }
import ./findings { Finding }
import ./resends { Resend }
import ./timesheet { BatchNumber, BranchFile, Code }
import ./totals { Totals }

pub data BatchSummary { number: BatchNumber, client: Code, declared: Totals }

// What a branch is told.
pub data Report {
  counted: Totals,              // of the lines that have arrived, in batches that count
  batches: List<BatchSummary>,  // those that count
  resends: List<Resend>,
  findings: List<Finding>,
}

pub fn Report.is_clean(self) -> Bool { @findings.is_empty() }

// `file` has only the batches that count.
pub data Audited { file: BranchFile, resends: List<Resend>, findings: List<Finding> }

pub fn Audited.is_releasable(self) -> Bool { @findings.is_empty() }

pub fn Audited.report(self) -> Report {
  batches = @file.batches.map(batch => BatchSummary {
    number: batch.number,
    client: batch.client,
    declared: batch.declared,
  })

  Report { counted: @file.counted(), batches, resends: @resends, findings: @findings }
}

pub fn audit(sent: [BranchFile], paid: Paid) -> List<Audited> {
  var files = List<BranchFile>(), resent = List<List<Resend>>()
  for file in sent {
    counted = resends.set_aside_resent(file)
    files.push(counted.file)
    resent.push(counted.resends)
  }

  sightings = Sightings.of(files)
  var audited = List<Audited>()
  for index, file in files {
    audited.push(Audited { file, resends: resent[index], findings: check(file, sightings, paid) })
  }

  audited
}

fn check(file: BranchFile, sightings: Sightings, paid: Paid) -> List<Finding> {
  balance.check_totals(file) + duplicates.check_shifts(file, sightings, paid)
}
