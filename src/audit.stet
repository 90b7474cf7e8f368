// Works out, from all that the branches have sent for a run, what holds each of them back.
import ./balance { file_balances, lines_of }
import ./evidence { Evidence, OwnLines }
import ./findings { Finding, PlacedLine }
import ./line_checks
import ./old_lines { is_old }
import ./pay_lines
import ./payments { Paid }
import ./privacy
import ./resends { Resend }
import ./reversals { matched_in, reverses }
import ./searched { searched_in_batch, times_in, times_sent }
import ./sightings { Sightings }
import ./timeline { Timeline }
import ./timesheet { Batch, BatchNumber, BranchFile, Code, Kind, Line, Shift, Week }
import ./totals { Totals }

pub data BatchSummary { number: BatchNumber, client: Code, declared: Totals, kind: Kind = :pay }

// What a branch is told.
pub data Report {
  counted: Totals,              // of the lines that have arrived, in batches that count
  batches: List<BatchSummary>,  // those that count
  resends: List<Resend>,
  findings: List<Finding>,
}

pub fn Report.is_clean(self) -> Bool { @findings.is_empty() }

// `file` has only the batches that count, and `set_aside` has the others.
pub data Audited {
  file: BranchFile,
  set_aside: List<Batch>,
  resends: List<Resend>,
  findings: List<Finding>,
}

pub fn Audited.is_releasable(self) -> Bool { @findings.is_empty() }

pub spec fn Report.is_of(self, audited: Audited) -> Bool {
  @findings == audited.findings
    and @resends == audited.resends
    and balance.nets_to(audited.file.batches, @counted)
    and @batches.size == audited.file.batches.size
    and every index, batch in audited.file.batches {
      @batches[index] == BatchSummary {
        number: batch.number,
        client: batch.client,
        declared: batch.declared,
        kind: batch.kind,
      }
    }
}

pub fn Audited.report(self) -> Report {
  claim result.is_of(self)

  batches = @file.batches.map(batch => BatchSummary {
    number: batch.number,
    client: batch.client,
    declared: batch.declared,
    kind: batch.kind,
  })

  Report { counted: @file.counted(), batches, resends: @resends, findings: @findings }
}

// How many of the pay lines that would be released are for this shift.
pub spec fn times_released(audited: [Audited], shift: Shift) -> Int {
  audited.sum(each => if each.findings.size == 0 {
    times_in(lines_of(each.file, :pay), shift)
  } else {
    0
  })
}

// A reversal of this shift would be released.
pub spec fn is_taken_back(audited: [Audited], shift: Shift) -> Bool {
  any each in audited { each.findings.size == 0 and reverses(each.file, shift) }
}

// The file balances, its reversals match, and it reverses any payment of a shift that it pays.
spec fn is_sound(file: BranchFile, paid: Paid) -> Bool {
  file_balances(file)
    and reversals.all_match_once(file, paid)
    and every line in lines_of(file, :pay) {
      not paid.has(line.shift) or reverses(file, line.shift)
    }
}

// It's sound, and no shift that it pays is repeated among `files`.
pub spec fn is_sound_among(file: BranchFile, files: [BranchFile], paid: Paid) -> Bool {
  is_sound(file, paid) and every line in lines_of(file, :pay) { times_sent(files, line.shift) <= 1 }
}

spec fn has_no_repeats(file: BranchFile, sightings: Sightings) -> Bool {
  every line in lines_of(file, :pay) { sightings.count(line.shift) <= 1 }
}

// None of the file's pay lines overlaps another, or one of `released` that it doesn't reverse.
pub spec fn has_no_overlaps(file: BranchFile, released: [PlacedLine]) -> Bool {
  every line in lines_of(file, :pay) {
    every other in released {
      reverses(file, other.line.shift) or not timeline.overlap(line, other.line)
    } and every other in lines_of(file, :pay) { not timeline.overlap(line, other) }
  }
}

// Each of the file's old pay lines is for a shift that it reverses.
pub spec fn has_nothing_too_old(file: BranchFile, week: Week) -> Bool {
  every line in lines_of(file, :pay) { not is_old(line.shift, week) or reverses(file, line.shift) }
}

// Each finding is true, and each section that's wrong has one.
spec fn is_whole_truth(
  found: [Finding],
  file: BranchFile,
  set_aside: [Batch],
  evidence: Evidence,
) -> Bool {
  every finding in found {
    balance.is_true_mismatch(finding, file)
      or balance.is_true_of_set_aside(finding, file, set_aside)
      or line_checks.is_true_problem(finding, file, evidence)
  }
    and balance.asks_for_every_mismatch(found, file)
    and balance.asks_for_all_set_aside(found, file, set_aside)
    and line_checks.asks_for_every_problem(found, file, evidence)
}

// Beside each file, `released` has the lines that its branch has been paid for, and that it could
// overlap.
pub fn audit(
  week: Week,
  sent: [BranchFile],
  paid: Paid,
  released: [List<PlacedLine>],
) -> List<Audited> {
  require released.size == sent.size

  claim result.size == sent.size
  claim every index, each in result { each.file == resends.set_aside_resent(sent[index]).file }
  claim every index, each in result {
    each.resends == resends.set_aside_resent(sent[index]).resends
  }

  claim every index, each in result {
    each.set_aside == resends.set_aside_resent(sent[index]).set_aside
  }

  // This lets the claims below call `own_lines`.
  claim every index, each in result {
    matched = matched_in(each.file, paid)
    matched.size <= Size.max_items()
      and own_lines(week, each.file, released[index], matched) returns _
  }

  // **Requests.** A branch is asked for exactly the sections that are wrong, and told why.
  claim every index, each in result {
    sightings = Sightings.of(result.map(other => other.file))
    own = own_lines(week, each.file, released[index], matched_in(each.file, paid))
    evidence = Evidence { week, sightings, paid, own }
    is_whole_truth(each.findings, each.file, each.set_aside, evidence)
  }

  // privacy.stet builds on this.
  claim every index, each in result {
    sightings = Sightings.of(result.map(other => other.file))
    own = own_lines(week, each.file, released[index], matched_in(each.file, paid))
    each.findings
      == balance.check_totals(each.file)
        + balance.check_set_aside(each.file, each.set_aside)
        + privacy.told_of_file(each.file, Evidence { week, sightings, paid, own })
  }

  // **Cutoff.** A branch can be released exactly when its file is sound, and has no repeats, no
  // overlaps and nothing too old.
  claim every index, each in result {
    each.is_releasable()
      == (is_sound_among(each.file, result.map(other => other.file), paid)
        and has_no_overlaps(each.file, released[index])
        and has_nothing_too_old(each.file, week))
  }

  // **Double pay.** No shift is released twice, or while another payment of it would still stand.
  claim every shift: Shift {
    times_released(result, shift)
      <= if paid.has(shift) and not is_taken_back(result, shift) { 0 } else { 1 }
  }

  counted = sent.map(file => resends.set_aside_resent(file))
  files = counted.map(each => each.file)
  sightings = Sightings.of(files)
  audited = List.filled_by(sent.size, index => {
    each = counted[index]
    Audited {
      file: each.file,
      set_aside: each.set_aside,
      resends: each.resends,
      findings: check(week, each.file, each.set_aside, sightings, paid, released[index]),
    }
  })

  prove identical(audited.map(each => each.file), files)
  prove every shift: Shift {
    times_released(audited, shift)
      <= if paid.has(shift) and not is_taken_back(audited, shift) { 0 } else { 1 }
  } by {
    released_once(audited, files, paid, shift)
  }

  audited
}

// The payments for the reversal lines in `matched` are treated as gone.
pub fn own_lines(
  week: Week,
  file: BranchFile,
  released: [PlacedLine],
  matched: [Line],
) -> OwnLines {
  claim every shift: Shift { result.freed.has(shift) == (times_in(matched, shift) > 0) }
  claim result.timeline.lines
    == released.filter(each => not result.freed.has(each.line.shift))
      + searched.placed_lines(week, file, :pay)
  claim result.reversals.are_reversals_of(file)
  claim if file_balances(file) and matched == lines_of(file, :reversal) {
    has_no_overlaps(file, released)
      == every line in lines_of(file, :pay) { timeline.is_clear(line, result.timeline.lines) }
  }

  proof searched.all_are_searched(file, :pay)
  freed = Set.of(matched.map(line => line.shift))
  standing = released.filter(each => not freed.has(each.line.shift))
  OwnLines {
    // The released lines come first, so that they win a tie.
    timeline: Timeline.of(standing + searched.placed_lines(week, file, :pay)),
    reversals: Sightings.of_reversals(file),
    freed,
  }
}

spec fn passes_checks(file: BranchFile, evidence: Evidence) -> Bool {
  file_balances(file) and every batch in file.batches {
    line_checks.are_acceptable(searched_in_batch(batch), file.branch, batch, evidence)
  }
}

fn check(
  week: Week,
  file: BranchFile,
  set_aside: [Batch],
  sightings: Sightings,
  paid: Paid,
  released: [PlacedLine],
) -> List<Finding> {
  claim result.is_empty()
    == (is_sound(file, paid)
      and has_no_repeats(file, sightings)
      and has_no_overlaps(file, released)
      and has_nothing_too_old(file, week))

  claim matched_in(file, paid).size <= Size.max_items()
  claim own_lines(week, file, released, matched_in(file, paid)) returns _
  spec against = Evidence {
    week,
    sightings,
    paid,
    own: own_lines(week, file, released, matched_in(file, paid)),
  }

  claim is_whole_truth(result, file, set_aside, against)
  claim result
    == balance.check_totals(file)
      + balance.check_set_aside(file, set_aside)
      + privacy.told_of_file(file, against)

  own = own_lines(week, file, released, reversals.matched_lines(file, paid))
  evidence = Evidence { week, sightings, paid, own }
  proof checks_decide(file, released, evidence)
  balance.check_totals(file)
    + balance.check_set_aside(file, set_aside)
    + line_checks.check_lines(file, evidence)
}

// ## Lemmas

proof fn checks_decide(file: BranchFile, released: [PlacedLine], evidence: Evidence) {
  spec paid = evidence.paid
  spec own = evidence.own
  spec matched = matched_in(file, paid)

  require every shift: Shift { own.freed.has(shift) == (times_in(matched, shift) > 0) }
  require own.reversals.are_reversals_of(file)
  require if file_balances(file) and matched == lines_of(file, :reversal) {
    has_no_overlaps(file, released)
      == every line in lines_of(file, :pay) { timeline.is_clear(line, own.timeline.lines) }
  }

  claim passes_checks(file, evidence)
    == (is_sound(file, paid)
      and has_no_repeats(file, evidence.sightings)
      and has_no_overlaps(file, released)
      and has_nothing_too_old(file, evidence.week))

  searched.all_are_searched(file, :reversal)
  reversals.all_are_matched(file, paid)
  if file_balances(file) {
    prove every batch in file.batches {
      identical(searched_in_batch(batch), balance.batch_lines(batch))
    }
  }

  prove passes_checks(file, evidence)
    == (file_balances(file)
      and reversals.all_match_once(file, paid)
      and pay_lines.are_payable(lines_of(file, :pay), evidence))
}

// If a shift is released at all, it was sent just once, and a release has only lines that were
// sent.
proof fn released_once(audited: [Audited], files: [BranchFile], paid: Paid, shift: Shift) {
  require every each in audited {
    if each.findings.size == 0 { is_sound_among(each.file, files, paid) }
  }

  claim times_released(audited, shift) <= times_sent(audited.map(each => each.file), shift)
  claim if times_released(audited, shift) > 0 {
    times_sent(files, shift) <= 1 and (not paid.has(shift) or is_taken_back(audited, shift))
  }

  if audited.last() is some(last) {
    released_once(audited[..audited.size - 1], files, paid, shift)
    searched.all_are_searched(last.file, :pay)
  }
}
