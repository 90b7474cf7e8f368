// A slow, plain model of the server, which gives the whole reply to each request. It's written from
// README.md and NOTES.md, and shares none of the server's code. It has no quotas.
import time

pub type Hours = Decimal(2)
pub data Sums { lines: Int = 0, hours: Hours = 0, cents: Int = 0 }

// `shift` is the worker, the date and the start, as they're sent.
pub data Entry { shift: Text, hours: Hours, cents: Int }
pub data Sheet { declared: Sums, entries: List<Entry> }

// `reversal_lines` isn't sent. It says how many of the declared lines were subtracted.
pub data Header { batches: Int, declared: Sums, reversal_lines: Int = 0 }

pub table Kind | word: Str | sign: Int {
  pay          | "BATCH"   | 1
  reversal     | "REVERSE" | -1
}

// Each request but the last is for one week's run.
pub type Request =
  | open
  | header(Header)
  | cover(batch: Int, kind: Kind, client: Text, declared: Sums, listed: List<Sums>)
  | page(batch: Int, number: Int, sheet: Sheet)
  | drop(batch: Int)
  | status(branch: Text)
  | cutoff
  | lines(branch: Text)
  | worker(code: Text)

// The request as it's sent.
pub fn Request.text(self, week: Str) -> Text {
  match self {
    :open => "OPEN {week}"
    :header(header) => "BRANCH {week} {header.batches} {header.declared.words()}"
    :cover(batch, kind, client, declared, listed) => {
      body = listed.map(sums => "{sums.words()}\n").join("")
      "{kind.word} {week} {batch} {client} {declared.words()}\n{body}END"
    }
    :page(batch, number, sheet) => {
      body = sheet.entries.map(entry => "{entry.shift} {entry.hours} {entry.cents}\n").join("")
      "PAGE {week} {batch} {number} {sheet.declared.words()}\n{body}END"
    }
    :drop(batch) => "DROP {week} {batch}"
    :status(branch) => "STATUS {week} {branch}"
    :cutoff => "CUTOFF {week}"
    :lines(branch) => "LINES {week} {branch}"
    :worker(code) => "WORKER {code}"
  }
}

pub fn Sums.plus(self, other: Sums, times: Int = 1) -> Sums {
  Sums {
    lines: @lines + other.lines * times,
    hours: @hours + other.hours * times,
    cents: @cents + other.cents * times,
  }
}

pub fn Sums.words(self) -> Text { "{@lines} {@hours} {@cents}" }

pub fn add_up(parts: [Sums]) -> Sums {
  var total = Sums {}
  for part in parts { total = total.plus(part) }
  total
}

pub fn sums_of(entries: [Entry]) -> Sums {
  add_up(entries.map(entry => Sums { lines: 1, hours: entry.hours, cents: entry.cents }))
}

pub fn Kind.net(self, sums: Sums) -> Sums {
  Sums { ..sums, hours: sums.hours * @sign, cents: sums.cents * @sign }
}

fn gap(added_up: Sums, declared: Sums) -> Text { added_up.plus(declared, times: -1).words() }

// ## Time on the clock

fn Entry.worker(self) -> Str { @shift.cut(' ').0 }
fn Entry.date_and_start(self) -> Str { @shift[@worker().size + 1..] }

fn Entry.start(self) -> Moment {
  time.parse("{@date_and_start().replace(" ", "T")}:00Z") else panic("that isn't a shift")
}

fn Entry.end(self) -> Moment { @start() + 36s * @hours.units }

fn share_time(a: Entry, b: Entry) -> Bool {
  a.worker() == b.worker()
    and a.hours > 0
    and b.hours > 0
    and a.start() < b.end()
    and b.start() < a.end()
}

// ## One branch's file

pub data Batch {
  number: Int,
  kind: Kind,
  client: Text,
  declared: Sums,
  listed: List<Sums>,
  sheets: Map<Int, Sheet> = Map(),
}

// `batches` are oldest first.
pub data File { header: Header? = none, batches: List<Batch> = [] }

// Unless the reply is OK, discard the File.
fn File.receive(edit self, request: Request) -> Text {
  match request {
    :header(header) => @header = header
    :cover(number, kind, client, declared, listed) => {
      @batches.retain(each => each.number != number or each.client == client)
      var batch = Batch { number, kind, client, declared, listed }
      if @position(number) is some(at) {
        batch.sheets = @batches[at].sheets
        batch.sheets.retain((page, _) => page <= listed.size)
        @batches[at] = batch
      } else {
        @batches.push(batch)
      }
    }
    :page(batch, number, sheet) => {
      at = @position(batch) else return "ERR no_such_batch"
      if number > @batches[at].listed.size { return "ERR no_such_page" }
      @batches[at].sheets[number] = sheet
      if @resent_as(at) is some(later)
          and not sheet.entries.all(each => later.entries().has(each)) {
        return "ERR resent {later.number}"
      }
    }
    :drop(batch) => {
      at = @position(batch) else return "ERR no_such_batch"
      _ = @batches.remove(at)
    }
    :open | :status(_) | :cutoff | :lines(_) | :worker(_) => panic("that isn't a section")
  }

  "OK"
}

fn File.position(self, number: Int) -> Int? { @batches.find_where(batch => batch.number == number) }

pub fn Batch.entries(self) -> List<Entry> { @sheets.values().flat_map(sheet => sheet.entries) }

// The latest batch that the one at `index` was resent as.
fn File.resent_as(self, index: Int) -> Batch? {
  batch = @batches[index]
  if batch.entries().is_empty() { return none }
  @batches[index + 1..].last_where(later => {
    later.kind == batch.kind
      and later.client == batch.client
      and batch.entries().all(entry => later.entries().any(each => each.shift == entry.shift))
  })
}

pub fn File.counted(self) -> List<Batch> {
  var counted = List<Batch>()
  for index, batch in @batches {
    if @resent_as(index) is none { counted.push(batch) }
  }

  counted
}

// What the branch is asked for over its totals.
fn File.mismatches(self) -> List<Text> {
  var asked = @counted().flat_map(batch => batch.mismatches())
  header = @header else return asked + ["BRANCH missing"]
  covers = add_up(@counted().map(batch => batch.kind.net(batch.declared)))
  if @counted().size != header.batches or covers != header.declared {
    asked.push("BRANCH off {@counted().size - header.batches} {gap(covers, header.declared)}")
  }

  if header.batches > @counted().size {
    for index, batch in @batches {
      if @resent_as(index) is not none { asked.append(batch.mismatches()) }
    }
  }

  asked
}

fn Batch.mismatches(self) -> List<Text> {
  var asked = List<Text>()
  is_cover_right = add_up(@listed) == @declared
  if not is_cover_right {
    asked.push("BATCH {@number} off {gap(add_up(@listed), @declared)}")
  }

  for index, listed in @listed {
    page = "PAGE {@number} {index + 1}"
    sheet = @sheets.get(index + 1) else {
      asked.push("{page} missing")
      continue
    }

    sums = sums_of(sheet.entries)
    if sums != sheet.declared {
      asked.push("{page} off {gap(sums, sheet.declared)}")
    } else if is_cover_right and sums != listed {
      asked.push("{page} differs {gap(sums, listed)}")
    }
  }

  asked
}

// A line of a page that balances, in a batch that counts. `page` is "batch page".
pub data Placed { entry: Entry, kind: Kind, branch: Text, client: Text, page: Text }

fn File.placed(self, branch: Str) -> List<Placed> {
  var placed = List<Placed>()
  for batch in @counted() {
    for index, listed in batch.listed {
      sheet = batch.sheets.get(index + 1) else continue
      if sums_of(sheet.entries) != sheet.declared or sheet.declared != listed { continue }
      for entry in sheet.entries {
        placed.push(Placed {
          entry,
          kind: batch.kind,
          branch,
          client: batch.client,
          page: "{batch.number} {index + 1}",
        })
      }
    }
  }

  placed
}

// ## Runs

// `verdicts` has what each branch was asked for, as of the cutoff.
data Run { files: Map<Text, File> = Map(), verdicts: Map<Text, List<Text>>? = none }

pub data Payment { week: Text, line: Placed, reversed_in: Text? = none }

fn Placed.matches(self, payment: Payment) -> Bool {
  @kind is :reversal
    and (@branch, @client, @entry) == (payment.line.branch, payment.line.client, payment.line.entry)
}

// A run expects `branches` from when it's opened.
pub data Model { branches: List<Text>, runs: Map<Text, Run> = Map(), paid: List<Payment> = [] }

pub fn Model.file(self, week: Str, branch: Str) -> File {
  run = @runs.get(week) else return File {}
  run.files.get(branch) else File {}
}

// `caller` is "payroll" or a branch.
pub fn Model.reply(edit self, caller: Str, week: Str, request: Request) -> Text {
  is_allowed = match request {
    :open | :cutoff => caller == "payroll"
    :status(branch) | :lines(branch) => caller == "payroll" or caller == branch
    :header(_) | :cover(_, _, _, _, _) | :page(_, _, _) | :drop(_) => caller != "payroll"
    :worker(_) => true
  }

  if not is_allowed { return "ERR forbidden" }
  if request is not :open | :worker(_) and not @runs.has(week) { return "ERR no_such_run" }
  match request {
    :open => @open(week)
    :status(branch) => @status(week, branch)
    :cutoff => @cut_off(week)
    :lines(branch) => @lines(week, branch)
    :worker(code) => @worker(caller, code)
    :header(_) | :cover(_, _, _, _, _) | :page(_, _, _) | :drop(_) =>
      @receive(week, caller, request)
  }
}

fn Model.is_closed(self, week: Str) -> Bool { @runs[week].verdicts is not none }

fn Model.open(edit self, week: Str) -> Text {
  if @runs.has(week) { return "ERR run_exists" }
  @runs[week] = Run { files: Map.of(@branches, branch => (copy branch, File {})) }
  "OK"
}

fn Model.receive(edit self, week: Str, branch: Str, request: Request) -> Text {
  if @is_closed(week) { return "ERR run_closed" }
  var file = @file(week, branch)
  reply = file.receive(request)
  if reply == "OK" { @runs[week].files[branch] = file }
  reply
}

fn Model.names(self, week: Str) -> List<Text> { @runs[week].files.keys().sorted() }

// All that the branch is asked for.
fn Model.asked(self, week: Str, branch: Str) -> List<Text> {
  if @runs[week].verdicts is some(verdicts) { return verdicts[branch] }

  var asked = @file(week, branch).mismatches()
  whole_run =
    @names(week).flat_map(name => @file(week, name).placed(name)).filter(line => line.kind is :pay)
  own = @file(week, branch).placed(branch)
  reversals = own.filter(line => line.kind is :reversal)
  standing = @paid.filter(payment => payment.reversed_in is none)
  left = standing.filter(payment => not reversals.any(line => line.matches(payment)))
  matched = reversals.filter(line => standing.any(payment => line.matches(payment)))
  for page, lines in own.group_by(line => line.page) {
    problems = match lines[0].kind {
      :reversal => lines.filter_map(line => reversal_problem(line, standing, reversals))
      :pay => lines.filter_map(line => shift_problem(line, left, whole_run))
        + lines.filter_map(line => overlap(week, line, left, whole_run))
        + lines.filter_map(line => too_old(week, line, matched))
    }

    if problems.first() is some(problem) { asked.push("PAGE {page} {problem}") }
  }

  asked
}

fn reversal_problem(line: Placed, paid: [Payment], reversals: [Placed]) -> Text? {
  if not paid.any(payment => line.matches(payment)) { return "unpaid {line.entry.shift}" }
  duplicate(line, reversals)
}

fn shift_problem(line: Placed, paid: [Payment], whole_run: [Placed]) -> Text? {
  shift = line.entry.shift
  if paid.first_where(payment => payment.line.entry.shift == shift) is some(payment) {
    return "paid {shift} {payment.week} {payment.line.branch} {payment.line.page}"
  }

  duplicate(line, whole_run)
}

fn duplicate(line: Placed, among: [Placed]) -> Text? {
  shift = line.entry.shift
  copies = among.filter(each => each.entry.shift == shift)
  if copies.size == 1 { return none }
  other = copies.first_where(each => each.branch != line.branch or each.page != line.page) else line
  "duplicate {shift} {other.branch} {other.page}"
}

fn overlap(week: Str, line: Placed, paid: [Payment], whole_run: [Placed]) -> Text? {
  in_run = whole_run.filter(each => each != line).map(each => Payment { week, line: each })
  others = (paid + in_run).filter(each => {
    each.line.branch == line.branch and share_time(each.line.entry, line.entry)
  })

  other = try others.min_by(each => each.line.entry.start())
  "overlaps {line.entry.shift} {other.line.entry.date_and_start()} {other.week} {other.line.page}"
}

// `matched` has the branch's reversal lines that match a payment.
fn too_old(week: Str, line: Placed, matched: [Placed]) -> Text? {
  last_day = time.parse("{week}T00:00:00Z") else panic("that isn't a week")
  if line.entry.start() >= last_day - 24h * 182 { return none }
  if matched.any(each => each.entry.shift == line.entry.shift) { return none }
  "too_old {line.entry.shift}"
}

fn Model.status(self, week: Str, branch: Str) -> Text {
  file = @runs[week].files.get(branch) else return "ERR no_such_branch"
  asked = @asked(week, branch)
  (good, bad) = if @is_closed(week) { ("released", "held") } else { ("balanced", "unbalanced") }
  var reply = "OK {if asked.is_empty() { good } else { bad }}\n"
  for batch in file.counted() {
    reply.add("{batch.kind.word} {batch.number} {batch.client} {batch.declared.words()}\n")
  }

  for index, batch in file.batches {
    if file.resent_as(index) is some(later) {
      reply.add("RESENT {batch.number} AS {later.number}\n")
    }
  }

  for section in asked { reply.add("SEND {section}\n") }
  reply + "END"
}

fn Model.cut_off(edit self, week: Str) -> Text {
  if not @is_closed(week) {
    verdicts = Map.of(@names(week), branch => (copy branch, @asked(week, branch)))
    for branch, asked in verdicts {
      if not asked.is_empty() { continue }
      lines = @file(week, branch).placed(branch)
      for edit payment in @paid {
        if payment.reversed_in is none and lines.any(line => line.matches(payment)) {
          payment.reversed_in = week
        }
      }

      @paid.append(lines.filter(line => line.kind is :pay).map(line => Payment { week, line }))
    }

    @runs[week].verdicts = verdicts
  }

  var listing = "", released = Sums {}
  for branch in @names(week) {
    asked = @asked(week, branch)
    batches = @file(week, branch).counted()
    sums = add_up(batches.map(batch => batch.kind.net(sums_of(batch.entries()))))
    if asked.is_empty() { released = released.plus(sums) }
    listing.add("{if asked.is_empty() { "RELEASED" } else { "HELD" }} {branch} {sums.words()}\n")
    for section in asked { listing.add("WHY {branch} {section}\n") }
  }

  "OK {released.words()}\n{listing}END"
}

fn Model.lines(self, week: Str, branch: Str) -> Text {
  if not @is_closed(week) { return "ERR not_released" }
  if not @runs[week].files.has(branch) { return "ERR no_such_branch" }
  if not @asked(week, branch).is_empty() { return "ERR not_released" }

  lines =
    @file(week, branch).placed(branch).sorted_by(line => (line.entry.shift[..], line.kind.sign))
  var reply = "OK {add_up(lines.map(line => line.kind.net(sums_of([line.entry])))).words()}\n"
  for line in lines {
    Sums { hours, cents, .. } = line.kind.net(sums_of([line.entry]))
    words = "{line.entry.shift} {hours} {cents} {line.client} {line.page}"
    reversed = @paid.first_where(payment => payment.reversed_in == week and line.matches(payment))
    reply.add(
      if reversed is some(payment) { "REVERSAL {words} {payment.week}\n" } else { "LINE {words}\n" }
    )
  }

  reply + "END"
}

// Does what the caller would have done by hand: fetches LINES for every run, searches it, and adds
// up.
fn Model.worker(self, caller: Str, code: Str) -> Text {
  var listing = "", total = Sums {}
  for week in @runs.keys().sorted() {
    for branch in @names(week) {
      if caller != "payroll" and caller != branch { continue }
      lines = @lines(week, branch)
      rows = lines.lines()[1..].filter(row => row.words().get(1) == code)
      if rows.is_empty() { continue }
      sums = add_up(rows.map(row => row_sums(row)))
      total = total.plus(sums)
      listing.add("RUN {week} {branch} {sums.words()}\n{rows.join("\n")}\n")
    }
  }

  "OK {total.words()}\n{listing}END"
}

fn row_sums(row: Str) -> Sums {
  words = row.words().list()
  Sums {
    lines: 1,
    hours: Hours.read(words[4]) else panic("those aren't hours"),
    cents: words[5].to_int() else panic("those aren't cents"),
  }
}

// ## Sections that take a while to arrive

// One branch's connections to one run. `begun` has the section that each is partway through, and
// whether another has overtaken it.
pub data Links { week: Text, branch: Text, begun: Map<Text, (Request, Bool)> = Map() }

pub fn Links.begin(edit self, link: Str, request: Request) { @begun[link] = (request, false) }

pub fn Links.finish(edit self, link: Str, edit model: Model) -> Text {
  (request, is_overtaken) = @begun.swap_remove(link) else panic("it hasn't begun a section")
  file = model.file(@week, @branch)
  var after = copy model
  reply = after.reply(@branch, @week, request)
  if reply != "OK" and not reply.starts_with("ERR resent") { return reply }
  if is_overtaken and not file.stores(request) { return "ERR stale" }
  if reply != "OK" { return reply }

  model = after
  for name in @begun.keys() {
    if file.overtakes(request, @begun[name].0) { @begun[name].1 = true }
  }

  reply
}

fn File.stores(self, request: Request) -> Bool {
  @batches.any(batch => {
    request == :cover(batch.number, batch.kind, batch.client, batch.declared, batch.listed)
      or batch.sheets.any((number, sheet) => request == :page(batch.number, number, sheet))
  })
}

// The file is as it was before `saved`.
fn File.overtakes(self, saved: Request, unfinished: Request) -> Bool {
  :cover(own, _, _, _, _) | :page(own, _, _) = unfinished else return false
  match saved {
    :page(batch, number, _) => batch == own and unfinished is :page(_, page, _) and page == number
    :cover(batch, _, client, _, _) => batch == own
      and (unfinished is :cover(_, _, _, _, _)
        or @batches.any(each => each.number == batch and each.client != client))
    :drop(batch) => batch == own
    else => false
  }
}
