// Works out, from all that the branches have sent for a run, what holds each of them back.
import ./balance
import ./findings { Finding }
import ./timesheet { BatchNumber, BranchFile, BranchName, Code }
import ./totals { Totals }

pub data BatchSummary { number: BatchNumber, client: Code, declared: Totals }

pub data Report { branch: BranchName, batches: List<BatchSummary>, findings: List<Finding> }

pub fn Report.is_clean(self) -> Bool { @findings.is_empty() }

// Returns a report for each file, in the same order.
pub fn audit(files: [BranchFile]) -> List<Report> {
  files.map(file => Report {
    branch: file.branch,
    batches: file.batches.map(batch => BatchSummary {
      number: batch.number,
      client: batch.client,
      declared: batch.declared,
    }),
    findings: balance.check_totals(file),
  })
}
