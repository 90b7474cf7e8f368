// A branch's covers and declaration are right, and it resends no batch, but some of its pages are
// lost or come under the wrong number. This knows nothing of the server's rules, only which pages
// went wrong.
import ./in_memory { send_request }
import ./model { add_up, sums_of, Entry, Header, Request, Sheet }
import ./samples { week }
import ./state { State }

type Position = Int where 0 <= it < 3

// What the server gets in a page's place.
type Fate = arrives | lost | mixed_up_with(batch: Position, page: Position)
type BatchFates = List<Fate> where it.size <= 3
type FileFates = List<BatchFates> where it.size <= 3

// No two pages have the same shift or the same totals.
fn sheet(batch: Int, page: Int) -> Sheet {
  entry = Entry { shift: "W{batch}-{page} 2027-01-04 09:00", hours: 8, cents: 10 * batch + page }
  Sheet { declared: sums_of([entry]), entries: [entry] }
}

fn send_section(edit state: State, request: Request) {
  expect send_request(edit state, "north", week, request) == "OK"
}

fn declare(edit state: State, file: [BatchFates]) {
  var covers = List<model.Sums>()
  for index, pages in file {
    listed = List.filled_by(pages.size, page => sheet(index + 1, page + 1).declared)
    send_section(edit state, :cover(index + 1, :pay, "ACME", add_up(listed), listed))
    covers.push(add_up(listed))
  }

  send_section(edit state, :header(Header { batches: file.size, declared: add_up(covers) }))
}

// Returns the batch and the number of each page that didn't arrive as it should have.
fn deliver(edit state: State, file: [BatchFates]) -> List<(Int, Int)> {
  var wrong = List<(Int, Int)>()
  for batch_index, pages in file {
    for page_index, fate in pages {
      (batch, page) = (batch_index + 1, page_index + 1)
      arrived: Sheet? = match fate {
        :arrives => sheet(batch, page)
        :lost => none
        :mixed_up_with(other_batch, other_page) => sheet(other_batch + 1, other_page + 1)
      }

      if arrived is some(received) { send_section(edit state, :page(batch, page, received)) }
      if arrived != sheet(batch, page) { wrong.push((batch, page)) }
    }
  }

  wrong
}

fn pages_asked_for(edit state: State) -> List<(Int, Int)> {
  send_request(edit state, "north", week, :status("north")).lines().filter_map(line => {
    ["SEND", "PAGE", batch, page, ..] = line.words().list() else return none
    (try batch.to_int(), try page.to_int())
  })
}

test "just the pages that went wrong are asked for, and sending them gets every worker paid" (
  file: FileFates,
) {
  var state = State.new()
  expect send_request(edit state, "payroll", week, :open) == "OK"
  declare(edit state, file)
  wrong = deliver(edit state, file)
  expect pages_asked_for(edit state).sorted() == wrong

  for (batch, page) in wrong {
    send_section(edit state, :page(batch, page, sheet(batch, page)))
  }

  cutoff = send_request(edit state, "payroll", week, :cutoff)
  expect cutoff.contains("RELEASED north {file.sum(pages => pages.size)} ")
}
