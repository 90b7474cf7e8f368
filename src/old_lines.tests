// Examples of lines that are dated long before their run.
import ./in_memory { cut_off, north, opened, send_all, status }
import ./samples { next_week, one_page_file, page, pay, reversal, whole_file, SampleBatch }
import ./state { State }

fn line_on(date: Str) -> Text { "W1 {date} 09:00 8 12000" }

test "a mistyped year holds the branch, and so does a line of 183 days ago, but not one of 182" {
  var state = opened()
  lines = ["2027-01-04", "2026-01-04", "0027-01-04"].map(line_on)
  send_all(edit state, north, one_page_file(lines))
  expect status(edit state, "north")
    == ["OK unbalanced", "SEND PAGE 1 1 too_old W1 2026-01-04 09:00"]

  nearer = ["2027-01-04", "2026-07-12", "2026-07-11"].map(line_on)
  send_all(edit state, north, [page(1, 1, nearer)])
  expect cut_off(edit state) == """
    OK 0 0.00 0
    HELD north 3 24.00 36000
    WHY north PAGE 1 1 too_old W1 2026-07-11 09:00
    HELD south 0 0.00 0
    WHY south BRANCH missing
    END
    """
}

// It's as old as the first run can pay, and too old for the next.
const oldest = "W1 2026-07-12 09:00 8 12000"

fn after_paying_oldest() -> State {
  var state = opened()
  send_all(edit state, north, one_page_file([oldest]))
  expect cut_off(edit state).contains("RELEASED north 1 8.00 12000")
  send_all(edit state, :payroll, ["OPEN {next_week}"])
  state
}

test "an old payment can be reversed and corrected, but not moved to another start" {
  var state = after_paying_oldest()
  correction = [reversal(1, oldest), pay(2, "W1 2026-07-12 09:00 7.5 11250")]
  send_all(edit state, north, whole_file(correction, next_week))
  expect status(edit state, "north", next_week) == ["OK balanced"]

  send_all(edit state, north, [page(2, 1, ["W1 2026-07-12 09:30 7.5 11250"], next_week)])
  expect status(edit state, "north", next_week)
    == ["OK unbalanced", "SEND PAGE 2 1 too_old W1 2026-07-12 09:30"]

  send_all(edit state, north, ["DROP {next_week} 1", "BRANCH {next_week} 1 1 7.5 11250"])
  expect status(edit state, "north", next_week) == [
    "OK unbalanced",
    "SEND PAGE 2 1 overlaps W1 2026-07-12 09:30 2026-07-12 09:00 2027-01-10 1 1",
  ]
}

test "a reversal that matches no payment doesn't excuse an old line" {
  var state = opened()
  line = line_on("2026-01-04")
  send_all(edit state, north, whole_file([reversal(1, line), pay(2, line)]))
  expect status(edit state, "north") == [
    "OK unbalanced",
    "SEND PAGE 1 1 unpaid W1 2026-01-04 09:00",
    "SEND PAGE 2 1 too_old W1 2026-01-04 09:00",
  ]
}

test "a paid or repeated shift comes before an earlier line that's too old" {
  var state = after_paying_oldest()
  recent = line_on("2027-01-11")
  pages: List<List<Text>> = [
    [line_on("2025-01-01"), oldest],
    [line_on("2025-01-02"), recent, recent],
  ]
  send_all(edit state, north, whole_file([SampleBatch { pages }], next_week))
  expect status(edit state, "north", next_week) == [
    "OK unbalanced",
    "SEND PAGE 1 1 paid W1 2026-07-12 09:00 2027-01-10 north 1 1",
    "SEND PAGE 1 2 duplicate W1 2027-01-11 09:00 north 1 2",
  ]
}
