// What a branch sends. Each value's range is part of its type, so it's checked once, where it's
// read from a request or from the disk.
import time
import ./balance
import ./totals { Hours, Totals }

pub const max_lines_per_page = 500
pub const max_pages_per_batch = 1_000

// A run is named by the last day of its week.
pub type Week = time.Date

pub type BranchName = Text where is_branch_name(it)

// A worker's or a client's code. It has no small letters, so that a shift has only one spelling.
pub type Code = Text where is_code(it)

pub type BatchNumber = Int where 1 <= it
pub type PageNumber = Int where 1 <= it <= max_pages_per_batch
pub type MinuteOfDay = Int where 0 <= it < 24 * 60
pub type ShiftHours = Hours where 0 <= it <= 168
pub type ShiftCents = Int where 0 <= it <= 100_000_000

// Two lines are for the same shift if these are equal, whatever they pay.
pub data Shift { worker: Code, date: time.Date, start: MinuteOfDay }
pub Shift is Ordered

pub data Line { shift: Shift, hours: ShiftHours, cents: ShiftCents }

pub data Page { declared: Totals, lines: List<Line> }

// Each line of a reversal batch repeats a released line, to take its payment back.
pub type Kind = pay | reversal

// A batch's cover declares its totals, and lists those of each of its pages.
pub data Cover { client: Code, declared: Totals, listed: List<Totals>, kind: Kind = :pay }

// A page's entry on the cover, and the latest copy of the page itself.
pub data Slot { listed: Totals, received: Page? }

// One client's pages, numbered from 1.
pub data Batch {
  number: BatchNumber,
  kind: Kind,
  client: Code,
  declared: Totals,
  slots: List<Slot>,
}

pub data BranchHeader { batches: Int, declared: Totals }

// All that a branch has sent for a run. Its batches are in the order that they first arrived.
pub data BranchFile { branch: BranchName, header: BranchHeader?, batches: List<Batch> }

fn is_branch_name(text: Str) -> Bool {
  1 <= text.size <= 32 and text.bytes.all(c => c is 'a'..='z' | '0'..='9' | '-')
}

fn is_code(text: Str) -> Bool {
  1 <= text.size <= 32 and text.bytes.all(c => c is 'A'..='Z' | '0'..='9' | '-')
}

// What the lines really add up to.
pub fn count(lines: [Line]) -> Totals {
  Totals {
    lines: lines.size,
    hours: lines.sum(line => line.hours),
    cents: lines.sum(line => line.cents),
  }
}

// What lines of this kind add to their branch's totals.
pub fn Kind.net(self, amount: Totals) -> Totals {
  match self {
    :pay => amount
    :reversal => Totals { lines: amount.lines, hours: -amount.hours, cents: -amount.cents }
  }
}

// The page's lines, or none of them if it hasn't arrived.
pub fn Slot.lines(self) -> [Line] {
  if @received is some(page) { page.lines } else { [] }
}

pub fn Batch.shifts(self) -> List<Shift> {
  claim result == balance.batch_lines(self).map(line => line.shift)

  @slots.flat_map(slot => slot.lines().map(line => line.shift))
}

pub fn BranchFile.shifts(self) -> List<Shift> {
  claim result == balance.file_lines(self).map(line => line.shift)

  @batches.flat_map(batch => batch.shifts())
}

// What the lines that have arrived add up to, net of reversals.
pub fn BranchFile.counted(self) -> Totals {
  claim balance.nets_to(@batches, result)

  var counted = Totals {}
  for batch in @batches { counted = counted.plus(batch.kind.net(batch.counted())) }

  counted
}

fn Batch.counted(self) -> Totals {
  claim balance.adds_up(balance.batch_lines(self), result)

  var counted = Totals {}
  for done, slot in @slots {
    invariant balance.adds_up(@slots[..done].flat_map(each => balance.lines_in(each)), counted)

    counted = counted.plus(count(slot.lines()))
  }

  counted
}
