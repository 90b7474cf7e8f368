// Interleaves pages, covers and drops on several connections, and compares each reply with the
// model's.
import server/scenarios { close }
import ./model { Entry, Links, Model, Request, Sheet, Sums }
import ./samples { week }
import ./scenes { begin, log_in, send, with_server }

with scenarios

type Few = Int where 1 <= it <= 2

type Part =
  | cover(batch: Few, client: Few, pages: Few)
  | page(batch: Few, number: Few, cents: Few)
  | drop(batch: Few)

type Link = Int where 0 <= it < 3

// A link finishes the section that it has begun before it sends another.
type Move = begin(Link, Part) | whole(Link, Part) | finish(Link) | hang_up(Link)
type Moves = List<Move> where it.size <= 20

// No page balances, so that a status shows which copy of it is stored.
fn Part.request(self) -> Request {
  match self {
    :cover(batch, client, pages) =>
      :cover(batch, :pay, "C{client}", Sums {}, List.filled(pages, Sums {}))
    :page(batch, number, cents) => :page(batch, number, Sheet {
      declared: Sums {},
      entries: [Entry { shift: "W1 2027-01-04 09:00", hours: 8, cents }],
    })
    :drop(batch) => :drop(batch)
  }
}

// North's links, and what the model expects of them.
type Race {
  model: Model = Model { branches: ["north"] },
  links: Links = Links { week, branch: "north" },
}

fn Race.finish(edit self, link: Link) {
  if @links.begun.has("{link}") {
    expect send("{link}", "END") == @links.finish("{link}", edit @model)
  }
}

fn Race.play(edit self, move: Move) {
  match move {
    :begin(link, sent) | :whole(link, sent) => {
      @finish(link)
      @links.begin("{link}", sent.request())
      text = sent.request().text(week)
      if move is :whole(_, _) or sent is :drop(_) {
        expect send("{link}", text) == @links.finish("{link}", edit @model)
      } else {
        begin("{link}", text)
      }
    }
    :finish(link) => @finish(link)
    :hang_up(link) => {
      close("{link}")
      _ = @links.begun.swap_remove("{link}")
      log_in("{link}", "north")
    }
  }

  expect send("north", "STATUS {week} north") == @model.reply("north", week, :status("north"))
}

fn play_moves(moves: [Move]) {
  with_server(() => {
    var race = Race {}
    expect send("payroll", "OPEN {week}") == race.model.reply("payroll", week, :open)
    for link in 0..3 { log_in("{link}", "north") }
    for move in moves { race.play(move) }
    for link in 0..3 { race.play(:finish(link)) }
  })
}

test "sections that arrive on several connections at once get the model's replies" (moves: Moves) {
  play_moves([Move.whole(0, :cover(1, 1, 2)), :whole(0, :cover(2, 1, 2))] + moves)
}

test "a section is stale just when it was overtaken, even if that has since been undone" {
  (cover, shorter, other_client) = (Part.cover(1, 1, 2), Part.cover(1, 1, 1), Part.cover(1, 2, 2))
  (own_page, correction) = (Part.page(1, 2, 1), Part.page(1, 2, 2))
  before: List<Part> = each([], [cover], [cover, correction], [shorter])
  meanwhile: List<Part> = each(
    [cover],
    [shorter],
    [correction],
    [correction, own_page],
    [:page(1, 1, 2)],
    [cover, :drop(1)],
    [:drop(1), cover],
    [cover, :drop(1), cover],
    [other_client],
    [other_client, cover],
    [shorter, cover],
    [correction, shorter, cover],
    [correction, :cover(2, 1, 1), :page(2, 1, 2)],
  )

  unrelated: List<Part> = [:cover(2, 1, 1), :cover(2, 1, 2)]
  play_moves(
    before.map(sent => Move.whole(0, sent))
      + [Move.begin(1, cover), :begin(2, own_page)]
      + (meanwhile + unrelated).map(sent => Move.whole(0, sent))
  )
}
