// What the tests send. A section is built from its lines as they're written in a request, and gets
// the right totals.
import ./totals { Hours, Totals }

pub const week = "2027-01-10"
pub const next_week = "2027-01-17"
pub const third_week = "2027-01-24"

// ## Lines

pub const w1_line = "W1 2027-01-04 09:00 8 12000"
pub const w1_corrected = "W1 2027-01-04 09:00 7.5 11250"
pub const w2_line = "W2 2027-01-04 09:00 8 12000"

// For tests that only care what's paid. Each of the workers A to D has one shift.
pub fn shift(worker: Str, cents: Int) -> Text {
  date_start_and_hours = match worker {
    "A" => "2027-01-04 09:00 8.00"
    "B" => "2027-01-10 22:30 7.50"
    "C" => "2026-12-31 00:05 0.25"
    "D" => "2027-01-06 13:00 8.00"
    else => panic("there's no such worker")
  }

  "{worker} {date_start_and_hours} {cents}"
}

fn totals_of(lines: [Text]) -> Totals {
  var hours: Hours = 0, cents = 0
  for line in lines {
    words = line.words().list()
    hours += Hours.read(words[3]) else panic("those aren't hours")
    cents += words[4].to_int() else panic("those aren't cents")
  }

  Totals { lines: lines.size, hours, cents }
}

// ## Sections

pub fn header(batches: Int, lines: [Text], run: Str = week) -> Text {
  "BRANCH {run} {batches} {totals_of(lines)}"
}

pub fn cover(
  batch: Int,
  pages: [List<Text>],
  run: Str = week,
  client: Str = "ACME",
  is_reversal: Bool = false,
) -> Text {
  command = if is_reversal { "REVERSE" } else { "BATCH" }
  listed = pages.map(lines => "{totals_of(lines)}\n").join("")
  "{command} {run} {batch} {client} {totals_of(pages.flat_map(lines => lines))}\n{listed}END"
}

pub fn page(batch: Int, number: Int, lines: [Text], run: Str = week) -> Text {
  "PAGE {run} {batch} {number} {totals_of(lines)}\n{lines.map(line => "{line}\n").join("")}END"
}

// A batch's cover and all of its pages.
pub fn batch(
  number: Int,
  pages: [List<Text>],
  run: Str = week,
  client: Str = "ACME",
  is_reversal: Bool = false,
) -> List<Text> {
  var sections: List<Text> = [cover(number, pages, run, client, is_reversal)]
  for index, lines in pages { sections.push(page(number, index + 1, lines, run)) }
  sections
}

// ## Whole files

pub data SampleBatch {
  number: Int = 1,
  client: Text = "ACME",
  is_reversal: Bool = false,
  pages: List<List<Text>>,
}

pub fn pay(number: Int, line: Str) -> SampleBatch { SampleBatch { number, pages: [[line]] } }

pub fn reversal(number: Int, line: Str) -> SampleBatch {
  SampleBatch { ..pay(number, line), is_reversal: true }
}

pub fn w1_correction() -> List<SampleBatch> { [reversal(1, w1_line), pay(2, w1_corrected)] }

// Each batch's sections, and then the branch's net totals.
pub fn whole_file(batches: [SampleBatch], run: Str = week) -> List<Text> {
  var sections = List<Text>(), net = Totals {}
  for SampleBatch { number, client, is_reversal, pages } in batches {
    sections.append(batch(number, pages, run, client, is_reversal))
    Totals { lines, hours, cents } = totals_of(pages.flat_map(each => each))
    sign = if is_reversal { -1 } else { 1 }
    net = net.plus(Totals { lines, hours: hours * sign, cents: cents * sign })
  }

  sections + ["BRANCH {run} {batches.size} {net}"]
}

pub fn one_page_file(lines: [Text], run: Str = week) -> List<Text> {
  whole_file([SampleBatch { pages: [copy lines] }], run)
}
