// Compares the server with a slow, plain model that's written from README.md, and that shares none
// of its code. There are few workers, amounts and numbers, so that steps often collide.
import ./commands
import ./samples { Pay }
import ./state { State }

type Office = north | south
type Client = acme | other
type Worker = a | b | c | d
type Small = Int where 1 <= it <= 3
data Entry { worker: Worker, cents: Small }
type Sheet = List<Entry> where it.size <= 2
type Sheets = List<Sheet> where it.size <= 2

type Step =
  | whole_batch(Office, Small, Client, Sheets)
  | cover(Office, Small, Client, Sheets)
  | page(Office, Small, Small, Sheet)
  | miskeyed_page(Office, Small, Small, Sheet)
  | drop(Office, Small)
  | next_run

data ModelPage { entries: List<Entry>, is_miskeyed: Bool }

data ModelBatch {
  office: Office,
  number: Int,
  client: Client,
  listed: List<Sheet>,
  pages: Map<Int, ModelPage> = Map(),
}

// `batches` are the open run's, oldest first.
type Model { batches: List<ModelBatch> = [], paid: List<Worker> = [] }

fn Model.position(self, office: Office, number: Int) -> Int? {
  @batches.find_where(batch => batch.office == office and batch.number == number)
}

fn ModelBatch.entries(self) -> List<Entry> { @pages.values().flat_map(page => page.entries) }

fn ModelBatch.is_good_page(self, number: Int) -> Bool {
  page = @pages.get(number) else return false
  listed = @listed[number - 1]
  not page.is_miskeyed
    and page.entries.size == listed.size
    and page.entries.sum(entry => entry.cents) == listed.sum(entry => entry.cents)
}

fn Model.counted(self) -> List<ModelBatch> {
  var counted = List<ModelBatch>()
  for index, batch in @batches {
    is_resent = not batch.entries().is_empty() and @batches[index + 1..].any(later => {
      later.office == batch.office
        and later.client == batch.client
        and batch.entries().all(entry => later.entries().any(each => each.worker == entry.worker))
    })

    if not is_resent { counted.push(batch) }
  }

  counted
}

// The pages that the office should be asked for, as "batch page", in order.
fn Model.wanted(self, office: Office) -> List<Text> {
  var seen = List<Worker>(), wanted = List<Text>()
  for batch in @counted() {
    for number, page in batch.pages {
      if batch.is_good_page(number) { seen.append(page.entries.map(entry => entry.worker)) }
    }
  }

  for batch in @counted().filter(each => each.office == office) {
    for number in 1..=batch.listed.size {
      is_fine = batch.is_good_page(number)
        and batch.pages.get(number) is some(page)
        and page.entries.all(entry => {
          seen.count(worker => worker == entry.worker) == 1 and not @paid.has(entry.worker)
        })

      if not is_fine { wanted.push("{batch.number} {number}") }
    }
  }

  wanted.sorted()
}

// ## Driving both

type Trial { state: State, model: Model = Model {}, day: Int = 10 }

fn code(worker: Worker) -> Str {
  match worker {
    :a => "A"
    :b => "B"
    :c => "C"
    :d => "D"
  }
}

fn pay(entries: [Entry]) -> List<Pay> {
  entries.map(entry => (code(entry.worker), Int(entry.cents)))
}

fn Trial.run(self) -> Text { "2027-01-{@day}" }

fn Trial.send(edit self, office: Office, text: Str) -> Text {
  commands.send(edit @state, :branch(office.name), text)
}

fn Trial.ask(edit self, text: Str) -> List<Text> {
  commands.send(edit @state, :payroll, text).lines().map(line => copy line)
}

fn Trial.send_cover(edit self, office: Office, number: Int, client: Client, sheets: Sheets) {
  text = samples.cover(number, sheets.map(sheet => pay(sheet)), @run(), client.name.upper_ascii())
  expect @send(office, text) == "OK"

  position = @model.position(office, number)
    else return @model.batches.push(ModelBatch { office, number, client, listed: sheets })
  edit batch = @model.batches[position]
  batch.client = client
  batch.listed = sheets
  batch.pages.retain((page, _) => page <= sheets.size)
}

fn Trial.send_page(edit self, office: Office, batch: Int, number: Int, page: ModelPage) {
  var text = samples.page(batch, number, pay(page.entries), @run())
  if page.is_miskeyed {
    text = text.replace(
      "{batch} {number} {samples.totals_of(pay(page.entries))}\n",
      "{batch} {number} 9 9 9\n",
    )
  }

  reply = @send(office, text)

  position = @model.position(office, batch)
  if position is some(at) and number <= @model.batches[at].listed.size {
    expect reply == "OK"
    @model.batches[at].pages[number] = page
  } else {
    expect reply == if position is none { "ERR no_such_batch" } else { "ERR no_such_page" }
  }
}

fn Trial.take_step(edit self, step: Step) {
  match step {
    :whole_batch(office, number, client, sheets) => {
      @send_cover(office, number, client, sheets)
      for index, entries in sheets {
        @send_page(office, number, index + 1, ModelPage { entries, is_miskeyed: false })
      }
    }
    :cover(office, number, client, sheets) => @send_cover(office, number, client, sheets)
    :page(office, batch, number, entries) =>
      @send_page(office, batch, number, ModelPage { entries, is_miskeyed: false })
    :miskeyed_page(office, batch, number, entries) =>
      @send_page(office, batch, number, ModelPage { entries, is_miskeyed: true })
    :drop(office, number) => {
      position = @model.position(office, number)
      expect (@send(office, "DROP {@run()} {number}") == "OK") == (position is not none)
      if position is some(at) { _ = @model.batches.remove(at) }
    }
    :next_run => if @day < 31 {
      @close_run()
      @day += 1
      expect @ask("OPEN {@run()}") == ["OK"]
    }
  }
}

// Each office declares what the model says that it should, so only its pages can hold it back.
fn Trial.close_run(edit self) {
  for office in Office.all {
    batches = @model.counted().filter(batch => batch.office == office)
    listed = batches.flat_map(batch => batch.listed.flat_map(sheet => copy sheet[..]))
    expect @send(office, samples.header(batches.size, pay(listed), @run())) == "OK"
  }

  why = @ask("CUTOFF {@run()}").filter(line => line.starts_with("WHY"))
  var released = List<Entry>()
  for office in Office.all {
    asked =
      why.filter(line => line.starts_with("WHY {office.name} ")).map(line => words(line, [3, 4]))
    expect asked.sorted() == @model.wanted(office)

    lines = @ask("LINES {@run()} {office.name}")
    if not asked.is_empty() {
      expect lines == ["ERR not_released"]
      continue
    }

    entries =
      @model.counted().filter(batch => batch.office == office).flat_map(batch => batch.entries())
    expect lines[1..lines.size - 1].map(line => words(line, [1, 5]))
      == entries.map(entry => "{code(entry.worker)} {entry.cents}").sorted()
    released.append(entries)
  }

  for entry in released {
    expect not @model.paid.has(entry.worker)  // No shift is paid twice.
    @model.paid.push(entry.worker)
  }

  @model.batches.clear()
}

fn words(line: Str, positions: [Int]) -> Text {
  all = line.words().list()
  positions.map(position => all[position]).join(" ")
}

test "the server asks for the same pages as the model, and pays the same lines" (
  steps: List<Step>,
) {
  var trial = Trial { state: State.new() }
  expect trial.ask("OPEN {trial.run()}") == ["OK"]
  for step in steps { trial.take_step(step) }
  trial.close_run()
}
