// When one branch's workers were on the clock. It finds the lines that overlap by binary search,
// since one worker may have all of a branch's lines.
import ./findings { PlacedLine }
import ./timesheet { Code, Line }

const seconds_per_hundredth = 36

// These two are in seconds since 1970. Every day has 24 hours.
pub fn start_of(line: Line) -> Int {
  (line.shift.date.day_number() * 24 * 60 + line.shift.start) * 60
}

pub fn end_of(line: Line) -> Int { start_of(line) + line.hours.units * seconds_per_hundredth }

// Lines for the same shift are left out, so a line doesn't overlap itself. They're duplicates.
pub spec fn overlap(a: Line, b: Line) -> Bool {
  a.shift.worker == b.shift.worker
    and a.shift != b.shift
    and max(start_of(a), start_of(b)) < min(end_of(a), end_of(b))
}

pub spec fn is_clear(line: Line, others: [PlacedLine]) -> Bool {
  every other in others { not overlap(line, other.line) }
}

// Of the others that overlap the line, `found` is one that starts first.
pub spec fn is_first_overlap(found: PlacedLine, line: Line, others: [PlacedLine]) -> Bool {
  others.has(found) and overlap(line, found.line) and every other in others {
    if overlap(line, other.line) { start_of(found.line) <= start_of(other.line) }
  }
}

// ## One worker

// `lines` are in order of start, and each has some hours. Beside each, `latest_ends` has the latest
// end of the lines up to it.
type Diary { lines: List<PlacedLine>, latest_ends: List<Int> }
  claim every each in @lines { each.line.hours > 0 }
  claim every j, later in @lines {
    every i in 0..j { start_of(@lines[i].line) <= start_of(later.line) }
  }
  claim @latest_ends.size == @lines.size and are_latest_ends(@latest_ends, @lines)

spec fn are_latest_ends(ends: [Int], lines: [PlacedLine]) -> Bool {
  ends.size <= lines.size and every j, end in ends {
    (end == end_of(lines[j].line) or (j > 0 and end == ends[j - 1]))
      and end_of(lines[j].line) <= end
      and every i in 0..j { ends[i] <= end }
  }
}

fn Diary.of(take lines: List<PlacedLine>) -> Diary {
  claim every each in result.lines { (old lines).has(each) }
  claim every each in old lines { each.line.hours == 0 or result.lines.has(each) }

  lines.retain(each => each.line.hours > 0)
  lines.sort_by_int(each => start_of(each.line))
  var latest_ends = List<Int>()
  for done, each in lines {
    invariant latest_ends.size == done and are_latest_ends(latest_ends, lines)

    end = end_of(each.line)
    latest_ends.push(max(end, latest_ends.last() else end))
  }

  Diary { lines, latest_ends }
}

fn Diary.first_overlap(self, line: Line) -> PlacedLine? {
  proved require every each in @lines { each.line.shift.worker == line.shift.worker }
  claim if result is some(found) {
    is_first_overlap(found, line, @lines)
  } else {
    is_clear(line, @lines)
  }

  if line.hours == 0 { return none }
  start = start_of(line)
  unfinished = try @lines.get(@latest_ends.partition_point(end => end <= start))
  if start_of(unfinished.line) < start { return unfinished }

  next = try @lines.get(@lines.partition_point(each => start_of(each.line) <= start))
  if start_of(next.line) < end_of(line) { next } else { none }
}

// ## All of them

pub type Timeline { diaries: Map<Code, Diary>, pub readonly lines: ProofOnly<List<PlacedLine>> }
  claim every each in @lines { @diaries.has(each.line.shift.worker) }
  claim every worker, diary in @diaries { diary.is_for(worker, @lines) }

spec fn Diary.is_for(self, worker: Code, all: [PlacedLine]) -> Bool {
  every each in @lines { each.line.shift.worker == worker and all.has(each) }
    and every each in all {
      if each.line.shift.worker == worker and each.line.hours > 0 { @lines.has(each) }
    }
}

// Of lines that start together, the one that comes first here is the one that's found.
pub fn Timeline.of(lines: [PlacedLine]) -> Timeline {
  claim result.lines == lines

  var diaries = Map<Code, Diary>()
  for worker, own in lines.group_by(each => each.line.shift.worker) {
    diaries[worker] = Diary.of(own)
  }

  Timeline { diaries, lines: proof_only(lines) }
}

pub fn Timeline.first_overlap(self, line: Line) -> PlacedLine? {
  claim if result is some(found) {
    is_first_overlap(found, line, @lines)
  } else {
    is_clear(line, @lines)
  }

  (try @diaries.get(line.shift.worker)).first_overlap(line)
}
