// Turns what a client sends into a request.
import time
import ./history { Spot }
import ./rejection { Rejection }
import ./timesheet {
  BatchNumber, BranchHeader, BranchName, Code, Cover, Kind, Line, Page, PageNumber, Shift,
  ShiftCents, ShiftHours, Week,
}
import ./totals { Hours, Totals }

// These are far above what a branch can send, and low enough that adding them up can't overflow.
const max_declared_count = 1_000_000_000
const max_declared_hours: Hours = 1_000_000_000
const max_declared_cents = 1_000_000_000_000_000

// A change to the sender's own file.
pub type Section =
  | header(BranchHeader)
  | cover(batch: BatchNumber, cover: Cover)
  | page(batch: BatchNumber, number: PageNumber, page: Page)
  | drop(batch: BatchNumber)

// A branch's totals are no part of a batch.
pub fn Section.spot(self, week: Week) -> Spot? {
  match self {
    :header(_) => none
    :cover(batch, _) => Spot { week, batch, part: :cover }
    :page(batch, number, _) => Spot { week, batch, part: :page(number) }
    :drop(batch) => Spot { week, batch, part: :whole_batch }
  }
}

pub type Command = open(Week) | send(Week, Section) | cutoff(Week)
pub type Query = status(Week, BranchName) | lines(Week, BranchName) | worker(Code)

// A command changes the state, and a query only reads it.
pub type Request = command(Command) | query(Query)

// Returns the token in a connection's first line.
pub fn parse_login(line: [u8]) -> Str? {
  ["LOGIN", token] = (try line.utf8()).words().list() else return none
  token
}

// If a body follows this line, returns how many lines it may have before its END.
pub fn max_body_lines(line: [u8]) -> Int? {
  match line.utf8_lossy().words().first() else "" {
    "BATCH" | "REVERSE" => timesheet.max_pages_per_batch
    "PAGE" => timesheet.max_lines_per_page
    else => none
  }
}

// Returns what the request would change, before its body has come. Parsing it with no body is
// enough, since its first line names the run, the batch and the page, and a body may always be
// empty. That the totals then don't add up is for the audit to find, and not the parser.
pub fn spot_begun_by(line: [u8]) -> Spot? {
  request = parse(line, []) catch _ { return none }
  :command(:send(week, section)) = request else return none
  section.spot(week)
}

pub fn ends_body(line: [u8]) -> Bool { line.trim() == "END" }

// A byte that isn't UTF-8 becomes a character that no argument accepts.
pub fn parse(line: [u8], body: [List<u8>]) -> Request {
  text = line.utf8_lossy()
  words = text.words().list()
  name = words.first() else fail Rejection.unknown_command
  parse_request(name, words[1..], body) else fail Rejection.bad_arguments
}

fn parse_request(name: Str, arguments: [Str], body: [List<u8>]) -> Request? {
  match name {
    "OPEN" => :command(:open(try parse_week(arguments)))
    "BRANCH" => :command(try parse_header(arguments))
    "BATCH" => :command(try parse_cover(:pay, arguments, body))
    "REVERSE" => :command(try parse_cover(:reversal, arguments, body))
    "PAGE" => :command(try parse_page(arguments, body))
    "DROP" => :command(try parse_drop(arguments))
    "CUTOFF" => :command(:cutoff(try parse_week(arguments)))
    "STATUS" => {
      (week, branch) = try parse_week_and_branch(arguments)
      :query(:status(week, branch))
    }
    "LINES" => {
      (week, branch) = try parse_week_and_branch(arguments)
      :query(:lines(week, branch))
    }
    "WORKER" => {
      [worker] = arguments else return none
      :query(:worker(try Code.of(worker)))
    }
    else => fail Rejection.unknown_command
  }
}

// ## Commands

fn parse_week(arguments: [Str]) -> Week? {
  [week] = arguments else return none
  time.Date.parse(week)
}

fn parse_week_and_branch(arguments: [Str]) -> (Week, BranchName)? {
  [week, branch] = arguments else return none
  (try time.Date.parse(week), try BranchName.of(branch))
}

fn parse_header(arguments: [Str]) -> Command? {
  [week, batches, ..] = arguments else return none
  header = BranchHeader {
    batches: try parse_up_to(batches, max_declared_count),
    declared: try parse_net_totals(arguments[2..]),
  }

  :send(try time.Date.parse(week), :header(header))
}

fn parse_cover(kind: Kind, arguments: [Str], body: [List<u8>]) -> Command? {
  [week, batch, client, ..] = arguments else return none
  run = try time.Date.parse(week)
  number = try parse_batch_number(batch)
  cover = Cover {
    client: try Code.of(client),
    declared: try parse_totals(arguments[3..]),
    listed: parse_body(body, words => parse_totals(words)),
    kind,
  }

  :send(run, :cover(number, cover))
}

fn parse_page(arguments: [Str], body: [List<u8>]) -> Command? {
  [week, batch, page, ..] = arguments else return none
  run = try time.Date.parse(week)
  batch_number = try parse_batch_number(batch)
  number = try PageNumber.of(try page.parse_digits(10))
  declared = try parse_totals(arguments[3..])
  lines = parse_body(body, words => parse_line(words, run))
  :send(run, :page(batch_number, number, Page { declared, lines }))
}

fn parse_drop(arguments: [Str]) -> Command? {
  [week, batch] = arguments else return none
  :send(try time.Date.parse(week), :drop(try parse_batch_number(batch)))
}

// ## Their parts

fn parse_body<T: Owned>(body: [List<u8>], parse_words: fn([Str]) -> T?) -> List<T> {
  var items = List<T>()
  for index, line in body {
    text = line.utf8_lossy()
    items.push(parse_words(text.words().list()) else fail Rejection.bad_line(index + 1))
  }

  items
}

// A shift may be from before the run's week, since it may have been held back, but not after it.
fn parse_line(words: [Str], week: Week) -> Line? {
  [worker, date, start, hours, cents] = words else return none
  if start.size != "HH:MM".size { return none }
  time_of_day = try time.TimeOfDay.parse(start)
  shift = Shift {
    worker: try Code.of(worker),
    date: try time.Date.parse(date),
    start: time_of_day.hour * 60 + time_of_day.minute,
  }

  if shift.date > week { return none }
  Line {
    shift,
    hours: try ShiftHours.of(try parse_hours(hours)),
    cents: try ShiftCents.of(try cents.parse_digits(10)),
  }
}

fn parse_totals(words: [Str]) -> Totals? {
  [lines, hours, cents] = words else return none
  Totals {
    lines: try parse_up_to(lines, max_declared_count),
    hours: try parse_hours(hours),
    cents: try parse_up_to(cents, max_declared_cents),
  }
}

// A branch may take back more than it pays, so its hours and its cents may each have a minus sign.
fn parse_net_totals(words: [Str]) -> Totals? {
  [lines, hours, cents] = words else return none
  var net = try parse_totals([lines, hours.trim_prefix("-"), cents.trim_prefix("-")])
  if hours.starts_with("-") { net.hours = -net.hours }
  if cents.starts_with("-") { net.cents = -net.cents }
  net
}

fn parse_batch_number(word: Str) -> BatchNumber? { BatchNumber.of(try word.parse_digits(10)) }

fn parse_up_to(word: Str, highest: Int) -> Int? {
  number = try word.parse_digits(10)
  if number <= highest { number } else { none }
}

fn parse_hours(word: Str) -> Hours? {
  if not word.bytes.all(c => c is '0'..='9' | '.') { return none }  // No sign, and no exponent.
  hours = try Hours.read(word)
  if hours <= max_declared_hours { hours } else { none }
}
