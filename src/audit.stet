// Works out, from all that the branches have sent for a run, what holds each of them back.
import ./balance
import ./findings { Finding }
import ./resends { Resend }
import ./timesheet { Batch, BatchNumber, BranchFile, BranchName, Code }
import ./totals { Totals }

pub data BatchSummary { number: BatchNumber, client: Code, declared: Totals }

pub data Report {
  branch: BranchName,
  batches: List<BatchSummary>,  // those that count
  resends: List<Resend>,
  findings: List<Finding>,
}

pub fn Report.is_clean(self) -> Bool { @findings.is_empty() }

// Returns a report for each file, in the same order.
pub fn audit(files: [BranchFile]) -> List<Report> {
  files.map(sent => {
    counted = resends.set_aside_resent(sent)
    Report {
      branch: sent.branch,
      batches: counted.file.batches.map(batch => summary(batch)),
      resends: counted.resends,
      findings: balance.check_totals(counted.file),
    }
  })
}

fn summary(batch: Batch) -> BatchSummary {
  BatchSummary { number: batch.number, client: batch.client, declared: batch.declared }
}
