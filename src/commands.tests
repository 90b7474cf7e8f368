// Examples of what requests do, from a run's first section to its cutoff.
import ./in_memory { cut_off, north, opened, send, send_all, south, status }
import ./samples {
  batch, cover, header, next_week, page, shift, w1_corrected, w1_line, w2_line, week, whole_file,
  SampleBatch,
}

test "a branch is told what's still to send, until it balances" {
  var state = opened()
  expect status(edit state, "north") == ["OK unbalanced", "SEND BRANCH missing"]

  send_all(edit state, north, [header(1, [shift("A", 100), shift("B", 200)])])
  expect status(edit state, "north") == ["OK unbalanced", "SEND BRANCH off -1 -2 -15.50 -300"]

  send_all(edit state, north, [
    cover(7, [[shift("A", 100)], [shift("B", 200)]]),
    page(7, 2, [shift("B", 200)]),
  ])
  expect status(edit state, "north") == ["OK unbalanced", "SEND PAGE 7 1 missing"]

  send_all(edit state, north, [
    page(7, 1, [shift("A", 100)]).replace("09:00 8.00 100", "09:00 7.5 110"),
  ])
  expect status(edit state, "north") == ["OK unbalanced", "SEND PAGE 7 1 off 0 -0.50 10"]

  send_all(edit state, north, [page(7, 1, [shift("A", 100)])])
  expect send(edit state, north, "STATUS {week} north")
    == "OK balanced\nBATCH 7 ACME 2 15.50 300\nEND"
}

test "two pages whose hours are swapped hold the branch, though every cent is right" {
  var state = opened()
  send_all(edit state, north, [cover(7, [[shift("A", 100)], [shift("B", 100)]])])
  send_all(edit state, north, [page(7, 1, [shift("B", 100)]), page(7, 2, [shift("A", 100)])])
  send_all(edit state, north, [header(1, [shift("A", 100), shift("B", 100)])])
  expect status(edit state, "north")
    == ["OK unbalanced", "SEND PAGE 7 1 differs 0 -0.50 0", "SEND PAGE 7 2 differs 0 0.50 0"]
}

test "a corrected page replaces the old one, and balances once the totals above it follow" {
  var state = opened()
  send_all(edit state, north, batch(7, [[shift("A", 100)]]) + [header(1, [shift("A", 100)])])
  send_all(edit state, north, [page(7, 1, [shift("A", 130)]), page(7, 1, [shift("A", 130)])])
  expect status(edit state, "north") == ["OK unbalanced", "SEND PAGE 7 1 differs 0 0.00 30"]

  send_all(edit state, north, [cover(7, [[shift("A", 130)]])])
  expect status(edit state, "north") == ["OK unbalanced", "SEND BRANCH off 0 0 0.00 30"]

  send_all(edit state, north, [header(1, [shift("A", 130)])])
  expect status(edit state, "north") == ["OK balanced"]
}

test "pages that a shorter cover or a DROP removed don't come back" {
  var state = opened()
  both = cover(7, [[shift("A", 100)], [shift("B", 200)]])
  send_all(edit state, north, batch(7, [[shift("A", 100)], [shift("B", 200)]]))
  send_all(edit state, north, [
    header(1, [shift("A", 100), shift("B", 200)]),
    cover(7, [[shift("A", 100)]]),
    both,
  ])
  expect status(edit state, "north") == ["OK unbalanced", "SEND PAGE 7 2 missing"]

  send_all(edit state, north, ["DROP {week} 7", both])
  expect status(edit state, "north")
    == ["OK unbalanced", "SEND PAGE 7 1 missing", "SEND PAGE 7 2 missing"]
}

test "a branch sees only its own status" {
  var state = opened()
  expect send(edit state, south, "STATUS {week} north") == "ERR forbidden"
  expect send(edit state, south, "STATUS {week} west") == "ERR forbidden"
  expect send(edit state, :payroll, "STATUS {week} west") == "ERR no_such_branch"
  expect send(edit state, south, "STATUS 2027-01-17 south") == "ERR no_such_run"
}

// ## Resent batches

test "a batch that's resent under a new number is counted once, however it's split into pages" {
  var state = opened()
  send_all(edit state, north, batch(7, [[shift("A", 100)], [shift("B", 200)]]))
  send_all(edit state, north, batch(3, [[shift("B", 200), shift("A", 100)]]))
  send_all(edit state, north, [header(1, [shift("A", 100), shift("B", 200)])])
  expect send(edit state, north, "STATUS {week} north")
    == "OK balanced\nBATCH 3 ACME 2 15.50 300\nRESENT 7 AS 3\nEND"

  // A late repeat of the old batch doesn't make it the newer one.
  send_all(edit state, north, batch(7, [[shift("A", 100)], [shift("B", 200)]]))
  expect status(edit state, "north") == ["OK balanced", "RESENT 7 AS 3"]
}

test "a branch whose totals count a resent batch twice doesn't balance" {
  var state = opened()
  send_all(edit state, north, batch(7, [[shift("A", 100)]]) + batch(8, [[shift("A", 100)]]))
  send_all(edit state, north, [header(2, [shift("A", 100), shift("A", 100)])])
  expect status(edit state, "north")
    == ["OK unbalanced", "RESENT 7 AS 8", "SEND BRANCH off -1 -1 -8.00 -100"]
}

test "a resend replaces a batch that was cut short or had the wrong pay" {
  var state = opened()
  send_all(edit state, north, [
    cover(7, [[shift("A", 100)], [shift("B", 200)]]),
    page(7, 1, [shift("A", 100)]),
  ])
  send_all(edit state, north, batch(8, [[shift("A", 100)], [shift("B", 200)]]))
  send_all(edit state, north, batch(9, [[shift("A", 150)], [shift("B", 200)]]))
  send_all(edit state, north, [header(1, [shift("A", 150), shift("B", 200)])])
  expect status(edit state, "north") == ["OK balanced", "RESENT 7 AS 9", "RESENT 8 AS 9"]
}

test "batches with the same totals but other shifts both count, and so does one with no lines yet" {
  var state = opened()
  send_all(edit state, north, [cover(6, [[shift("C", 100)]])])
  send_all(edit state, north, batch(7, [[shift("A", 100)]]) + batch(8, [[shift("D", 100)]]))
  send_all(edit state, north, [header(3, [shift("A", 100), shift("D", 100), shift("C", 100)])])
  expect status(edit state, "north") == ["OK unbalanced", "SEND PAGE 6 1 missing"]
}

test "a page under another batch's number is asked for, though that batch now looks resent" {
  var state = opened()
  seven: List<List<Text>> = [[shift("A", 100)], [shift("B", 200)]]
  send_all(edit state, north, [
    header(2, [shift("A", 100), shift("B", 200), shift("C", 300)]),
    cover(7, seven),
  ])
  send_all(edit state, north, batch(8, [[shift("C", 300)]]) + [page(7, 1, [shift("C", 300)])])
  expect status(edit state, "north") == [
    "OK unbalanced",
    "RESENT 7 AS 8",
    "SEND BRANCH off -1 -2 -15.50 -300",
    "SEND PAGE 7 1 differs 0 -7.75 200",
    "SEND PAGE 7 2 missing",
  ]

  send_all(edit state, north, batch(7, seven)[1..])
  expect status(edit state, "north") == ["OK balanced"]
}

// ## A cover for another client

test "a batch that's sent again for another client becomes the latest" {
  var state = opened()
  send_all(edit state, north, whole_file([
    SampleBatch { pages: [[w2_line]] },
    SampleBatch { number: 2, client: "BOLT", pages: [[w1_line]] },
  ]))

  again = SampleBatch { client: "BOLT", pages: [[w1_corrected]] }
  send_all(edit state, north, whole_file([again]))
  expect send(edit state, north, "STATUS {week} north")
    == "OK balanced\nBATCH 1 BOLT 1 7.50 11250\nRESENT 2 AS 1\nEND"
}

// ## Repeated shifts

test "a shift that's on two pages holds the branch, even if every total counts it twice" {
  var state = opened()
  send_all(edit state, north, batch(7, [[shift("A", 100)], [shift("B", 200)], [shift("A", 120)]]))
  send_all(edit state, north, [header(1, [shift("A", 100), shift("B", 200), shift("A", 120)])])
  expect status(edit state, "north") == [
    "OK unbalanced",
    "SEND PAGE 7 1 duplicate A 2027-01-04 09:00 north 7 3",
    "SEND PAGE 7 3 duplicate A 2027-01-04 09:00 north 7 1",
  ]
}

test "a shift that's twice on one page holds the branch, but a worker's second shift doesn't" {
  var state = opened()
  twice: List<Text> = [shift("A", 100), shift("A", 100)]
  send_all(edit state, north, batch(7, [twice]) + [header(1, twice)])
  expect status(edit state, "north")
    == ["OK unbalanced", "SEND PAGE 7 1 duplicate A 2027-01-04 09:00 north 7 1"]

  other = each("01-04 18:00", "01-04 17:00", "01-05 09:00")
  second_shift = page(7, 1, twice).replace("01-04 09:00 8.00 100\nEND", "{other} 8.00 100\nEND")
  send_all(edit state, north, [second_shift])
  expect status(edit state, "north") == ["OK balanced"]
}

test "a shift is repeated even if its hours are different" {
  var state = opened()
  send_all(edit state, north, batch(7, [[shift("B", 200)]]) + [header(1, [shift("B", 200)])])
  longer = batch(2, [[shift("B", 200)]]).map(section => section.replace("7.50", "9"))
  send_all(edit state, south, longer)
  expect status(edit state, "north")
    == ["OK unbalanced", "SEND PAGE 7 1 duplicate B 2027-01-10 22:30 south 2 1"]
}

test "a shift that two branches send holds both, until one takes it out" {
  var state = opened()
  send_all(edit state, north, batch(7, [[shift("A", 100)]]) + [header(1, [shift("A", 100)])])
  send_all(edit state, south, batch(2, [[shift("A", 100)]]) + [header(1, [shift("A", 100)])])
  expect status(edit state, "north")
    == ["OK unbalanced", "SEND PAGE 7 1 duplicate A 2027-01-04 09:00 south 2 1"]
  expect status(edit state, "south")
    == ["OK unbalanced", "SEND PAGE 2 1 duplicate A 2027-01-04 09:00 north 7 1"]

  send_all(edit state, south, ["DROP {week} 2", header(0, [])])
  for branch in ["north", "south"] { expect status(edit state, branch) == ["OK balanced"] }
}

test "a line that strays onto another page doesn't get the good page asked for" {
  var state = opened()
  send_all(edit state, north, batch(7, [[shift("A", 100)], [shift("B", 200)]]))
  send_all(edit state, north, [header(1, [shift("A", 100), shift("B", 200)])])
  send_all(edit state, north, [page(7, 1, [shift("A", 100), shift("B", 200)])])
  expect status(edit state, "north") == ["OK unbalanced", "SEND PAGE 7 1 differs 1 7.50 200"]
}

test "batches that share only some shifts, or are for different clients, aren't taken for a resend" {
  var state = opened()
  (lines, client) =
    each(([shift("A", 100), shift("C", 5)], "ACME"), ([shift("A", 100), shift("B", 5)], "OTHER"))
  send_all(edit state, north, batch(7, [[shift("A", 100), shift("B", 5)]]))
  send_all(edit state, north, batch(8, [copy lines[..]], client: client))
  send_all(edit state, north, [header(1, lines)])
  expect status(edit state, "north") == [
    "OK unbalanced",
    "SEND BRANCH off 1 2 15.50 105",
    "SEND PAGE 7 1 duplicate A 2027-01-04 09:00 north 8 1",
    "SEND PAGE 8 1 duplicate A 2027-01-04 09:00 north 7 1",
  ]
}

// ## Cutoff

// North balances, and south's second page never comes.
fn after_cutoff() -> State {
  var state = opened()
  send_all(edit state, north, batch(7, [[shift("A", 100)]]) + [header(1, [shift("A", 100)])])
  send_all(edit state, south, batch(2, [[shift("B", 200)], [shift("C", 300)]])[..2])
  send_all(edit state, south, [header(1, [shift("B", 200), shift("C", 300)])])
  expect send(edit state, north, "CUTOFF {week}") == "ERR forbidden"
  expect cut_off(edit state) == first_cutoff
  state
}

const first_cutoff = """
  OK 1 8.00 100
  RELEASED north 1 8.00 100
  HELD south 1 7.50 200
  WHY south PAGE 2 2 missing
  END
  """

test "cutoff releases the branch that balances, holds the other, and is final" {
  var state = after_cutoff()
  expect send(edit state, south, page(2, 2, [shift("C", 300)])) == "ERR run_closed"
  expect send(edit state, north, "DROP {week} 7") == "ERR run_closed"
  expect send(edit state, :payroll, "OPEN {week}") == "ERR run_exists"
  expect cut_off(edit state) == first_cutoff
  expect status(edit state, "north") == ["OK released"]
  expect status(edit state, "south") == ["OK held", "SEND PAGE 2 2 missing"]
}

test "a silent branch is held, one with no work is released, and a new one can join" {
  var state = opened()
  send_all(edit state, south, [header(0, [])])
  send_all(
    edit state,
    :branch("west"),
    batch(1, [[shift("A", 100)]]) + [header(1, [shift("A", 100)])],
  )
  expect cut_off(edit state) == """
    OK 1 8.00 100
    HELD north 0 0.00 0
    WHY north BRANCH missing
    RELEASED south 0 0.00 0
    RELEASED west 1 8.00 100
    END
    """
}

test "the next run pays the shifts that were held back, and not those that were released" {
  var state = after_cutoff()
  send_all(edit state, :payroll, ["OPEN {next_week}"])
  send_all(edit state, north, batch(8, [[shift("A", 100)]], next_week))
  send_all(edit state, north, [header(1, [shift("A", 100)], next_week)])
  send_all(edit state, south, batch(2, [[shift("B", 200)], [shift("C", 300)]], next_week))
  send_all(edit state, south, [header(1, [shift("B", 200), shift("C", 300)], next_week)])
  expect cut_off(edit state, next_week) == """
    OK 2 7.75 500
    HELD north 1 8.00 100
    WHY north PAGE 8 1 paid A 2027-01-04 09:00 2027-01-10 north 7 1
    RELEASED south 2 7.75 500
    END
    """
  expect cut_off(edit state) == first_cutoff
}

test "the released lines are listed once each, as last corrected, and only after a release" {
  var state = opened()
  send_all(edit state, north, batch(7, [[shift("B", 200)], [shift("A", 100)]]))
  send_all(edit state, north, batch(8, [[shift("B", 200)], [shift("A", 100)]]))
  send_all(edit state, north, batch(8, [[shift("B", 200)], [shift("A", 130)]]))
  send_all(edit state, north, [header(1, [shift("A", 130), shift("B", 200)])])
  expect send(edit state, north, "LINES {week} north") == "ERR not_released"

  _ = cut_off(edit state)
  expect send(edit state, each(north, Caller.payroll), "LINES {week} north") == """
    OK 2 15.50 330
    LINE A 2027-01-04 09:00 8.00 130 ACME 8 2
    LINE B 2027-01-10 22:30 7.50 200 ACME 8 1
    END
    """
  expect send(edit state, south, "LINES {week} north") == "ERR forbidden"
  expect send(edit state, south, "LINES {week} south") == "ERR not_released"
}

// ## Quotas

test "a cover for another client that's over the quota leaves the old batch as it was" {
  var state = opened()
  pages = List.filled(1_000, List<Text>())
  for number in 1..=10 { send_all(edit state, north, [cover(number, pages[1..])]) }
  send_all(edit state, north, batch(11, [[shift("A", 100)]]))

  before = send(edit state, north, "STATUS {week} north")
  expect send(edit state, north, cover(11, pages[..11], client: "BOLT")) == "ERR over_quota"
  expect send(edit state, north, "STATUS {week} north") == before
  send_all(edit state, north, [cover(11, pages[..10], client: "BOLT")])
}

test "a branch that's at its quota can still correct, and has room again after a DROP" {
  var state = opened()
  pages = List.filled(1_000, List<Text>())
  for number in 1..=10 { send_all(edit state, north, [cover(number, pages)]) }

  one_more = cover(11, [[shift("A", 100)]])
  expect send(edit state, north, one_more) == "ERR over_quota"
  expect send(edit state, north, page(11, 1, [shift("A", 100)])) == "ERR no_such_batch"
  send_all(edit state, south, [one_more])
  send_all(edit state, north, [cover(1, pages, client: "OTHER"), "DROP {week} 1", one_more])
}
