// What the tests send. Every shift is for 8 hours, from 09:00 on the Monday of one week.

pub const week = "2027-01-10"

// A worker and what their shift pays, in cents.
pub type Pay = (Str, Int)

pub fn totals_of(lines: [Pay]) -> Text {
  "{lines.size} {8 * lines.size} {lines.sum(line => line.1)}"
}

pub fn header(batches: Int, lines: [Pay], run: Str = week) -> Text {
  "BRANCH {run} {batches} {totals_of(lines)}"
}

pub fn cover(batch: Int, pages: [List<Pay>], run: Str = week, client: Str = "ACME") -> Text {
  var text = "BATCH {run} {batch} {client} {totals_of(pages.flat_map(lines => lines))}\n"
  for lines in pages { text.add("{totals_of(lines)}\n") }
  text + "END"
}

pub fn page(batch: Int, number: Int, lines: [Pay], run: Str = week) -> Text {
  var text = "PAGE {run} {batch} {number} {totals_of(lines)}\n"
  for (worker, cents) in lines { text.add("{worker} 2027-01-04 09:00 8 {cents}\n") }
  text + "END"
}

// A batch's cover and all of its pages.
pub fn batch(number: Int, pages: [List<Pay>], run: Str = week, client: Str = "ACME") -> List<Text> {
  var sections: List<Text> = [cover(number, pages, run, client)]
  for index, lines in pages { sections.push(page(number, index + 1, lines, run)) }
  sections
}
