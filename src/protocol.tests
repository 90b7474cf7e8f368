fn parse_text(text: Str) -> Request {
  lines = text.lines()
  parse(lines[0], lines[1..].map(line => copy line.bytes))
}

test "a page is read with its totals and its lines" {
  request = parse_text("PAGE 2027-01-10 7 2 1 7.5 11250\nW-1  2027-01-10 09:30 7.50 11251")
  :command(:send(week, :page(7, 2, page))) = request else panic("it isn't page 2 of batch 7")
  expect "{week}" == "2027-01-10"
  expect page.declared == Totals { lines: 1, hours: 7.5, cents: 11_250 }
  expect page.lines
    == [Line { shift: Shift { worker: "W-1", date: week, start: 570 }, hours: 7.5, cents: 11_251 }]
}

test "a cover is read with the totals of each page" {
  request = parse_text("BATCH 2027-01-10 7 ACME 3 24 360\n1 8 120\n2 16 240")
  :command(:send(_, :cover(7, cover))) = request else panic("it isn't batch 7's cover")
  expect cover.client == "ACME"
  expect cover.declared == Totals { lines: 3, hours: 24, cents: 360 }
  expect cover.listed.map(listed => "{listed}") == ["1 8.00 120", "2 16.00 240"]
}

test "a section's first line is enough to tell what it would change" {
  text = each(
    "PAGE 2027-01-10 7 2 1 8 100\nW1 2027-01-04 09:00 8 100",
    "BATCH 2027-01-10 7 ACME 1 8 100\n1 8 100",
    "REVERSE 2027-01-10 7 ACME 1 8 100\n1 8 100",
  )

  :command(:send(week, section)) = parse_text(text) else panic("it isn't a section")
  expect spot_begun_by(text.lines()[0]) is some(spot) and section.spot(week) == spot
}

test "a branch's hours and cents may each be negative, and zero has no sign" {
  (sent, expected) = each(
    ("2 -0.5 -750", "2 -0.50 -750"),
    ("2 -0.25 400", "2 -0.25 400"),
    ("1 8 -5", "1 8.00 -5"),
    ("2 -0.00 -0", "2 0.00 0"),
  )

  request = parse_text("BRANCH 2027-01-10 1 {sent}")
  :command(:send(_, :header(header))) = request else panic("it isn't a branch's totals")
  expect "{header.declared}" == expected
}

test "a malformed or out-of-range argument is rejected" {
  line = each(
    "OPEN",
    "OPEN 2027-01-10 now",
    "BRANCH 2027-01-10 1 1 8",
    "BRANCH 2027-01-10 -1 1 8 5",
    "BRANCH 2027-01-10 1 -1 -8 -5",
    "BRANCH 2027-01-10 1 1 --8 5",
    "BRANCH 2027-01-10 1 1 8 --5",
    "BRANCH 2027-01-10 1 1 - 5",
    "BRANCH 2027-01-10 1 1 8 -",
    "BRANCH 2027-01-10 1 1 8 +5",
    "BRANCH 2027-01-10 1 1 8 -1000000000000001",
    "BRANCH 2027-01-10 1 1 -1000000000.01 5",
    "BRANCH 2027-01-10 1 1 8 1000000000000001",
    "BRANCH 2027-01-10 1 1 8 99999999999999999999",
    "BRANCH 2027-01-10 1 1 1000000000.01 5",
    "BRANCH 2027-01-10 1000000001 1 8 5",
    "BATCH 2027-01-10 0 ACME 1 8 5",
    "BATCH 2027-01-10 7 acme 1 8 5",
    "BATCH 2027-01-10 7 ACME 1 8 -5",
    "REVERSE 2027-01-10 7 ACME 1 8 -5",
    "PAGE 2027-01-10 7 1 1 -8 5",
    "PAGE 2027-01-10 7 0 1 8 5",
    "PAGE 2027-01-10 7 1001 1 8 5",
    "DROP 2027-01-10 seven",
  )
  expect parse_text(line) fails :bad_arguments
}

test "a bad line in a page is rejected by its number" {
  line = each(
    "",
    "W1 2027-01-04 09:00 8",
    "w1 2027-01-04 09:00 8 100",
    "W1 2027-01-11 09:00 8 100",
    "W1 2027-01-04 24:00 8 100",
    "W1 2027-01-04 09:00:30 8 100",
    "W1 2027-01-04 09:00 7.125 100",
    "W1 2027-01-04 09:00 -8 100",
    "W1 2027-01-04 09:00 1e1 100",
    "W1 2027-01-04 09:00 168.01 100",
    "W1 2027-01-04 09:00 8 1.00",
    "W1 2027-01-04 09:00 8 100000001",
  )
  expect parse_text(
    "PAGE 2027-01-10 7 1 2 16 200\nW0 2027-01-04 09:00 8 100\n{line}\n"
  ) fails :bad_line(2)
}

test "no bytes make the parser panic" (rest: List<u8>, body: List<List<u8>>) {
  for start in ["", "BRANCH 2027-01-10 ", "BATCH 2027-01-10 7 A 1 8 ", "PAGE 2027-01-10 7 1 1 8 "] {
    _ = parse(concat([start, rest]), body) catch _ { continue }
  }
}
