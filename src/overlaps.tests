// Examples of lines that share some time, and of lines that only come close.
import ./in_memory { cut_off, north, opened, release_north, send_all, south, status }
import ./samples {
  next_week, one_page_file, page, pay, w1_line, w2_line, week, whole_file, SampleBatch,
}

fn status_of(sections: [Text]) -> List<Text> {
  var state = opened()
  send_all(edit state, north, sections)
  status(edit state, "north")
}

test "both pages are asked for, whatever their clients, until one line starts as the other ends" {
  file = whole_file([
    SampleBatch { pages: [[w1_line]] },
    SampleBatch { number: 2, client: "BOLT", pages: [[w2_line], ["W1 2027-01-04 16:59 2 3000"]] },
  ])

  expect status_of(file) == [
    "OK unbalanced",
    "SEND PAGE 1 1 overlaps W1 2027-01-04 09:00 2027-01-04 16:59 2027-01-10 2 2",
    "SEND PAGE 2 2 overlaps W1 2027-01-04 16:59 2027-01-04 09:00 2027-01-10 1 1",
  ]

  expect status_of(file + [page(2, 2, ["W1 2027-01-04 17:00 2 3000"])]) == ["OK balanced"]
}

test "a hundredth of an hour is under a minute, and a line of no hours overlaps nothing" {
  later: List<Text> = ["W1 2027-01-04 09:01 8 12000", "W1 2027-01-04 12:00 0 500"]
  expect status_of(one_page_file(["W1 2027-01-04 09:00 0.01 15"] + later)) == ["OK balanced"]
  expect status_of(one_page_file(["W1 2027-01-04 09:00 0.02 15"] + later)) == [
    "OK unbalanced",
    "SEND PAGE 1 1 overlaps W1 2027-01-04 09:00 2027-01-04 09:01 2027-01-10 1 1",
  ]
}

test "a long line overlaps each line within it, but only while its page balances" {
  long = "W1 2027-01-04 06:00 12 18000"
  file = whole_file([
    SampleBatch { pages: [[long], ["W1 2027-01-04 08:00 1 1500"], ["W1 2027-01-04 15:00 1 1500"]] },
  ])

  expect status_of(file) == [
    "OK unbalanced",
    "SEND PAGE 1 1 overlaps W1 2027-01-04 06:00 2027-01-04 08:00 2027-01-10 1 2",
    "SEND PAGE 1 2 overlaps W1 2027-01-04 08:00 2027-01-04 06:00 2027-01-10 1 1",
    "SEND PAGE 1 3 overlaps W1 2027-01-04 15:00 2027-01-04 06:00 2027-01-10 1 1",
  ]

  wrong = page(1, 1, [long]).replace("18000\nEND", "18001\nEND")
  expect status_of(file + [wrong]) == ["OK unbalanced", "SEND PAGE 1 1 off 0 0.00 1"]
}

test "lines from two branches don't overlap" {
  var state = opened()
  send_all(edit state, north, one_page_file([w1_line]))
  send_all(edit state, south, one_page_file(["W1 2027-01-04 10:00 4 6000"]))
  expect cut_off(edit state)
    == "OK 2 12.00 18000\nRELEASED north 1 8.00 12000\nRELEASED south 1 4.00 6000\nEND"
}

test "a batch that was resent overlaps nothing" {
  file = whole_file([
    SampleBatch { number: 7, pages: [[w1_line]] },
    SampleBatch {
      number: 9,
      pages: [["W1 2027-01-04 09:00 4 6000", "W1 2027-01-04 13:00 4 6000"]],
    },
  ])

  expect status_of(file + ["BRANCH {week} 1 2 8 12000"]) == ["OK balanced", "RESENT 7 AS 9"]
}

test "a duplicate comes before an earlier line's overlap, and a tie goes to the batch that came first" {
  file = whole_file([
    SampleBatch { number: 9, pages: [["W1 2027-01-04 08:00 1.5 1", "W1 2027-01-04 09:00 4 1"]] },
    SampleBatch { number: 2, pages: [["W1 2027-01-04 09:00 8 1"], ["W1 2027-01-04 12:00 1 1"]] },
  ])

  expect status_of(file) == [
    "OK unbalanced",
    "SEND PAGE 9 1 duplicate W1 2027-01-04 09:00 north 2 1",
    "SEND PAGE 2 1 duplicate W1 2027-01-04 09:00 north 9 1",
    "SEND PAGE 2 2 overlaps W1 2027-01-04 12:00 2027-01-04 09:00 2027-01-10 9 1",
  ]
}

// ## Across runs

test "of two open runs whose lines overlap, the first to close releases its own" {
  var state = opened([week, next_week])
  send_all(edit state, north, one_page_file(["W1 2027-01-10 22:00 8 12000"]))
  send_all(edit state, north, one_page_file(["W1 2027-01-11 05:00 4 6000"], next_week))
  for run in [week, next_week] { expect status(edit state, "north", run) == ["OK balanced"] }

  expect cut_off(edit state, next_week).contains("RELEASED north 1 4.00 6000")
  expect status(edit state, "north") == [
    "OK unbalanced",
    "SEND PAGE 1 1 overlaps W1 2027-01-10 22:00 2027-01-11 05:00 2027-01-17 1 1",
  ]
}

test "a released line wins a tie, and holds no other branch" {
  var state = opened([week, next_week])
  release_north(edit state, [pay(1, "W1 2027-01-04 09:00 8 1")], next_week)
  send_all(edit state, south, one_page_file(["W1 2027-01-04 11:00 1 1"]))
  send_all(edit state, north, whole_file([
    SampleBatch {
      pages: [["W1 2027-01-04 08:00 2 1", "W1 2027-01-04 09:00 8 1"], ["W1 2027-01-04 10:00 1 1"]],
    },
  ]))

  expect status(edit state, "south") == ["OK balanced"]
  expect status(edit state, "north") == [
    "OK unbalanced",
    "SEND PAGE 1 1 paid W1 2027-01-04 09:00 2027-01-17 north 1 1",
    "SEND PAGE 1 2 overlaps W1 2027-01-04 10:00 2027-01-04 09:00 2027-01-17 1 1",
  ]
}

test "another branch can tell that a shift wasn't paid, but not that an overlap held it" {
  var state = opened()
  (hours, expected): (Int, List<Text>) = each(
    (4, ["OK unbalanced", "SEND PAGE 1 1 paid W1 2027-01-04 09:00 2027-01-10 north 1 1"]),
    (5, ["OK balanced"]),
  )

  send_all(edit state, north, one_page_file([
    "W1 2027-01-04 09:00 {hours} 1",
    "W1 2027-01-04 13:00 4 1",
  ]))
  _ = cut_off(edit state)
  send_all(edit state, :payroll, ["OPEN {next_week}"])
  send_all(edit state, south, one_page_file(["W1 2027-01-04 09:00 1 1"], next_week))
  expect status(edit state, "south", next_week) == expected
}

test "the longest line overlaps one that starts seven dates later, even at the calendar's ends" {
  (first, last) =
    each(("2028-02-25", "2028-03-03"), ("0000-01-01", "0000-01-08"), ("9999-12-23", "9999-12-30"))
  (long, late) = ("{first} 23:59", "{last} 23:58")
  (paid, sent) = each((long, late), (late, long))
  var state = opened([last])
  release_north(edit state, [pay(1, "W1 {paid} 168 1")], last)
  send_all(edit state, :payroll, ["OPEN 9999-12-31"])
  send_all(edit state, north, one_page_file(["W1 {sent} 168 1"], "9999-12-31"))
  expect status(edit state, "north", "9999-12-31")
    == ["OK unbalanced", "SEND PAGE 1 1 overlaps W1 {sent} {paid} {last} 1 1"]
}
