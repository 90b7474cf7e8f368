// Examples of pages that come for a batch after it has been resent.
import ./in_memory { cut_off, north, opened, send, send_all, status }
import ./samples { batch, page, w1_line, w2_line, week, whole_file, SampleBatch }
import ./state { State }

const original: List<Text> = [w1_line, w2_line]
const corrected: List<Text> = ["W1 2027-01-04 09:00 7 10500", "W2 2027-01-04 09:00 9 13500"]

// North sends the original lines under each of these numbers in turn, and declares them once.
fn sent_as(numbers: [Int], is_reversal: Bool = false) -> State {
  var state = opened()
  batches = numbers.map(number => SampleBatch { number, is_reversal, pages: [original] })
  send_all(edit state, north, whole_file(batches) + ["BRANCH {week} 1 2 16 24000"])
  state
}

test "a correction to a resent batch is refused, and is paid once it's sent to the one that counts" {
  var state = sent_as([7, 9])
  expect send(edit state, north, page(7, 1, original)) == "OK"
  expect send(edit state, north, page(7, 1, corrected)) == "ERR resent 9"
  expect send(edit state, north, page(9, 1, corrected)) == "OK"

  _ = cut_off(edit state)
  expect send(edit state, north, "LINES {week} north") == """
    OK 2 16.00 24000
    LINE W1 2027-01-04 09:00 7.00 10500 ACME 9 1
    LINE W2 2027-01-04 09:00 9.00 13500 ACME 9 1
    END
    """
}

test "a page that makes a resent batch count again is accepted" {
  var state = sent_as([7, 9])
  expect send(edit state, north, page(7, 1, corrected)) == "ERR resent 9"

  with_w3 = page(7, 1, [corrected[0], "W3 2027-01-04 09:00 9 13500"])
  send_all(edit state, north, [with_w3, "DROP {week} 9"])
  expect send(edit state, north, "STATUS {week} north")
    == "OK balanced\nBATCH 7 ACME 2 16.00 24000\nEND"
}

test "a page of either kind is compared with the latest resend, even if it hasn't changed" {
  var state = sent_as([7, 9, 3], is_reversal: each(false, true))
  send_all(edit state, north, [page(3, 1, corrected)])
  expect status(edit state, "north").has("RESENT 7 AS 3")
  expect send(edit state, north, page(7, 1, original)) == "ERR resent 3"
  expect send(edit state, north, page(7, 1, corrected)) == "OK"
}

test "a correction is accepted while a resend is still arriving, but the resend is what's paid" {
  var state = opened()
  resend = batch(9, [[original[0]], [original[1]]])
  send_all(edit state, north, batch(7, [original]) + resend[..2])
  expect send(edit state, north, page(7, 1, corrected)) == "OK"

  send_all(edit state, north, [resend[2], "BRANCH {week} 1 2 16 24000"])
  expect send(edit state, north, "STATUS {week} north")
    == "OK balanced\nBATCH 9 ACME 2 16.00 24000\nRESENT 7 AS 9\nEND"

  _ = cut_off(edit state)
  expect send(edit state, north, "LINES {week} north") == """
    OK 2 16.00 24000
    LINE W1 2027-01-04 09:00 8.00 12000 ACME 9 1
    LINE W2 2027-01-04 09:00 8.00 12000 ACME 9 2
    END
    """
}
