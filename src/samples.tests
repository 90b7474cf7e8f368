// What the tests send. Each worker has one shift, on a date and at a time of its own.
import ./totals { Hours, Totals }

pub const week = "2027-01-10"

// A worker and what their shift pays, in cents.
pub type Pay = (Str, Int)

// Returns the date and the start of the worker's shift, and its hours.
fn shift_of(worker: Str) -> (Str, Hours) {
  match worker {
    "A" => ("2027-01-04 09:00", 8)
    "B" => ("2027-01-10 22:30", 7.5)
    "C" => ("2026-12-31 00:05", 0.25)
    "D" => ("2027-01-06 13:00", 8)
    else => panic("there's no such worker")
  }
}

pub fn totals_of(lines: [Pay]) -> Text {
  "{lines.size} {lines.sum(line => shift_of(line.0).1)} {lines.sum(line => line.1)}"
}

pub fn header(batches: Int, lines: [Pay], run: Str = week) -> Text {
  "BRANCH {run} {batches} {totals_of(lines)}"
}

pub fn cover(batch: Int, pages: [List<Pay>], run: Str = week, client: Str = "ACME") -> Text {
  var text = "BATCH {run} {batch} {client} {totals_of(pages.flat_map(lines => lines))}\n"
  for lines in pages { text.add("{totals_of(lines)}\n") }
  text + "END"
}

pub fn page(batch: Int, number: Int, lines: [Pay], run: Str = week) -> Text {
  var text = "PAGE {run} {batch} {number} {totals_of(lines)}\n"
  for (worker, cents) in lines {
    (start, hours) = shift_of(worker)
    text.add("{worker} {start} {hours} {cents}\n")
  }

  text + "END"
}

// A batch's cover and all of its pages.
pub fn batch(number: Int, pages: [List<Pay>], run: Str = week, client: Str = "ACME") -> List<Text> {
  var sections: List<Text> = [cover(number, pages, run, client)]
  for index, lines in pages { sections.push(page(number, index + 1, lines, run)) }
  sections
}

// ## Lines that are written out, as they're sent

pub data Written {
  number: Int = 1,
  client: Text = "ACME",
  is_reversal: Bool = false,
  pages: List<List<Text>>,
}

fn written_totals(lines: [Text]) -> Totals {
  var hours: Hours = 0, cents = 0
  for line in lines {
    words = line.words().list()
    hours += Hours.read(words[3]) else panic("those aren't hours")
    cents += words[4].to_int() else panic("those aren't cents")
  }

  Totals { lines: lines.size, hours, cents }
}

pub fn written_page(batch: Int, number: Int, lines: [Text], run: Str = week) -> Text {
  "PAGE {run} {batch} {number} {written_totals(lines)}\n{lines.map(line => "{line}\n").join("")}END"
}

// Every section of a file, with the right totals.
pub fn written_file(batches: [Written], run: Str = week) -> List<Text> {
  var sections = List<Text>(), net = Totals {}
  for Written { number, client, is_reversal, pages } in batches {
    (command, sign) = if is_reversal { ("REVERSE", -1) } else { ("BATCH", 1) }
    declared = written_totals(pages.flat_map(each => each))
    listed = pages.map(each => "{written_totals(each)}\n").join("")
    sections.push("{command} {run} {number} {client} {declared}\n{listed}END")
    for index, each in pages { sections.push(written_page(number, index + 1, each, run)) }
    net = net.plus(Totals {
      ..declared,
      hours: declared.hours * sign,
      cents: declared.cents * sign,
    })
  }

  sections + ["BRANCH {run} {batches.size} {net}"]
}

pub fn one_page_file(lines: [Text], run: Str = week) -> List<Text> {
  written_file([Written { pages: [copy lines] }], run)
}
