// How much a run may hold. A cutoff is saved as one change, and these keep it within what the
// store takes at once, which is 64 MiB. A run full of reversals can write about 60 MB.

// `pages` counts those that covers list, whether or not they have arrived.
pub data Usage { batches: Int = 0, pages: Int = 0, lines: Int = 0 }

const per_branch = Usage { batches: 1_000, pages: 10_000, lines: 50_000 }
const per_run = Usage { batches: 20_000, pages: 50_000, lines: 200_000 }

pub fn Usage.add(edit self, change: Usage) {
  @batches += change.batches
  @pages += change.pages
  @lines += change.lines
}

pub fn allows(branch: Usage, run: Usage) -> Bool { fits(branch, per_branch) and fits(run, per_run) }

fn fits(usage: Usage, limit: Usage) -> Bool {
  usage.batches <= limit.batches and usage.pages <= limit.pages and usage.lines <= limit.lines
}

expect allows(per_branch, per_run)
expect not allows(Usage { batches: 1_001 }, Usage {})
expect not allows(Usage { pages: 10_001 }, Usage {})
expect not allows(Usage { lines: 50_001 }, Usage {})
expect not allows(Usage {}, Usage { batches: 20_001 })
expect not allows(Usage {}, Usage { pages: 50_001 })
expect not allows(Usage {}, Usage { lines: 200_001 })
