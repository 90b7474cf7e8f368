// Takes generated steps on both the server and the model, and compares every reply. There are few
// shifts, amounts and numbers, so that steps often collide.
import ./in_memory { send_request }
import ./model { add_up, sums_of, Entry, Header, Hours, Kind, Model, Request, Sheet, Sums }
import ./samples
import ./state { State }

// West gets its token after the runs are opened.
table Office | first_shift: Int {
  north      | 0
  south      | 3
  west       | 6
}

table Run | week: Str {
  first   | samples.week
  second  | samples.next_week
  third   | samples.third_week
}

// Each office draws five of these, from its `first_shift`, so it shares some with its neighbor.
const shifts: List<Text> = [
  "A 2027-01-04 09:00",
  "A 2027-01-04 22:30",
  "A 2026-12-31 09:00",
  "B 2027-01-04 09:00",
  "B 2027-01-10 00:00",
  "B 2027-01-10 23:59",
  "B-2 2027-01-10 00:00",
  "C 2027-01-04 09:00",
  "C 2027-01-04 09:01",
  "C 2027-01-05 09:00",
  "C 2026-01-04 09:00",
]

const hours: List<Hours> = [8, 7.5, 0.25, 0, 13.5, 24]

type Small = Int where 1 <= it <= 3
type Client = acme | other
type ShiftChoice = Int where 0 <= it < 5
type Amount = Int where 0 <= it < 6
data Pick { shift: ShiftChoice, hours: Amount, cents: Amount }
type Picks = List<Pick> where it.size <= 2
type Pages = List<Picks> where it.size <= 3

// A mistake in what's declared.
type Slip = no_slip | extra_line | extra_hours | extra_cent | all_zero

// A mistake in a reversal line.
type Miss = no_miss | other_hours | other_cents | other_client

// Something that an office does in a run.
type Action =
  | whole_batch(Small, Client, Pages)
  | resend(from: Small, to: Small, extra: Picks)
  | cover(Small, Kind, Client, Pages, in_total: Slip, in_first_entry: Slip)
  | cover_again(Small, Kind, in_total: Slip, in_first_entry: Slip)
  | page(Small, Small, Picks, Slip)
  | drop(Small)
  | header(Slip, has_extra_batch: Bool)
  | reverse(Small, released: Amount, Miss)         // of any office's line
  | correct(released: Amount, replacement: Picks)  // of its own

pub type Step =
  | act(Office, Action)  // in the earliest run that's open
  | act_in(Run, Office, Action)
  | open(Run)
  | cutoff(Run)
  | overstep(Office, Run)

fn Slip.applied_to(self, sums: Sums) -> Sums {
  match self {
    :no_slip => sums
    :extra_line => sums.plus(Sums { lines: 1 })
    :extra_hours => sums.plus(Sums { hours: 0.25 })
    :extra_cent => sums.plus(Sums { cents: 1 })
    :all_zero => Sums {}
  }
}

// `name` is the caller's.
pub data Exchange { name: Text, week: Text, request: Request, reply: Text }

type Trial {
  state: State = State.new(),
  model: Model = Model { branches: ["north", "south"] },
  current: Run = :first,
  history: List<Exchange> = [],
}

// Starts with two runs open.
fn Trial.new() -> Trial {
  var trial = Trial {}
  for run in [Run.first, :second] { trial.take_step(:open(run)) }
  trial
}

fn Trial.send(edit self, name: Str, run: Run, request: Request) -> Text {
  reply = send_request(edit @state, name, run.week, request)
  expect reply == @model.reply(name, run.week, request)
  @history.push(Exchange { name, week: run.week, request, reply })
  reply
}

fn entries_of(office: Office, picks: [Pick]) -> List<Entry> {
  picks.map(pick => Entry {
    shift: shifts[office.first_shift + pick.shift],
    hours: hours[pick.hours],
    cents: 100 * pick.cents,
  })
}

fn cover_of(
  batch: Int,
  kind: Kind,
  client: Str,
  take listed: List<Sums>,
  total: Slip,
  entry: Slip,
) -> Request {
  declared = total.applied_to(add_up(listed))
  if not listed.is_empty() { listed[0] = entry.applied_to(listed[0]) }
  :cover(batch, kind, client, declared, listed)
}

fn page_of(batch: Int, number: Int, entries: [Entry], slip: Slip) -> Request {
  :page(batch, number, Sheet { declared: slip.applied_to(sums_of(entries)), entries })
}

fn whole_batch(batch: Int, client: Str, pages: [List<Entry>], kind: Kind = :pay) -> List<Request> {
  listed = pages.map(entries => sums_of(entries))
  var requests: List<Request> = [cover_of(batch, kind, client, listed, :no_slip, :no_slip)]
  for index, entries in pages { requests.push(page_of(batch, index + 1, entries, :no_slip)) }
  requests
}

// Reverses one of the payments, whether or not it still stands.
fn reversal_of(paid: [model.Payment], choice: Int, batch: Int, miss: Miss) -> List<Request> {
  if paid.is_empty() { return [] }
  var line = copy paid[choice % paid.size].line
  match miss {
    :no_miss => {}
    :other_hours => line.entry.hours += 0.25
    :other_cents => line.entry.cents += 1
    :other_client => line.client = "BOLT"
  }

  whole_batch(batch, line.client, [[line.entry]], :reversal)
}

// Returns what the office sends for the action, given what it has sent before.
fn Trial.requests(self, run: Run, office: Office, action: Action) -> List<Request> {
  file = @model.file(run.week, office.name)
  match action {
    :whole_batch(batch, client, pages) =>
      whole_batch(batch, client.name.upper_ascii(), pages.map(picks => entries_of(office, picks)))
    :resend(from, to, extra) => {
      earlier = file.batches.first_where(batch => batch.number == from) else return []
      whole_batch(
        to,
        earlier.client,
        [entries_of(office, extra), earlier.entries().reversed()],
        earlier.kind,
      )
    }
    :cover(batch, kind, client, pages, in_total, in_first_entry) => {
      listed = pages.map(picks => sums_of(entries_of(office, picks)))
      [cover_of(batch, kind, client.name.upper_ascii(), listed, in_total, in_first_entry)]
    }
    :cover_again(number, kind, in_total, in_first_entry) => {
      earlier = file.batches.first_where(batch => batch.number == number) else return []
      [cover_of(number, kind, earlier.client, earlier.listed, in_total, in_first_entry)]
    }
    :page(batch, number, picks, slip) => [page_of(batch, number, entries_of(office, picks), slip)]
    :drop(batch) => [:drop(batch)]
    :header(slip, has_extra_batch) => {
      declared =
        slip.applied_to(add_up(file.counted().map(batch => batch.kind.net(batch.declared))))
      batches = file.counted().size + if has_extra_batch { 1 } else { 0 }
      reversal_lines =
        file.counted().filter(batch => batch.kind is :reversal).sum(batch => batch.declared.lines)
      [:header(Header { batches, declared, reversal_lines })]
    }
    :reverse(batch, released, miss) => reversal_of(@model.paid, released, batch, miss)
    :correct(released, replacement) => {
      own = @model.paid.filter(payment => payment.line.branch == office.name)
      reversal_of(own, released, 1, :no_miss)
        + whole_batch(2, "ACME", [entries_of(office, replacement)])
    }
  }
}

// Unless it's a declaration, the action is followed by a right one, so that branches often balance.
fn Trial.act(edit self, run: Run, office: Office, action: Action) {
  for request in @requests(run, office, action) { _ = @send(office.name, run, request) }
  if action is not :header(_, _) { @act(run, office, :header(:no_slip, false)) }
}

fn Trial.take_step(edit self, step: Step) {
  match step {
    :act(office, action) => @act(@current, office, action)
    :act_in(run, office, action) => @act(run, office, action)
    :open(run) => _ = @send("payroll", run, :open)
    :cutoff(run) => {
      _ = @send("payroll", run, :cutoff)
      if run == @current { @current = Run.all[min(Int(run) + 1, Run.all.size - 1)] }
    }
    :overstep(office, run) => {
      _ = @send("payroll", run, :drop(1))
      for request in [Request.open, :cutoff, :status("north"), :lines("south")] {
        _ = @send(office.name, run, request)
      }
    }
  }
}

// Each office asks for all that it may see.
fn Trial.look(edit self) {
  for run in Run.all {
    for office in Office.all {
      _ = @send(office.name, run, :status(office.name))
      _ = @send(office.name, run, :lines(office.name))
    }
  }
}

// Every caller looks up every worker.
fn Trial.look_up_workers(edit self) {
  for name in ["payroll", "north", "south", "west"] {
    for code in ["A", "B", "B-2", "C", "W"] { _ = @send(name, @current, :worker(code)) }
  }
}

// Takes the steps, and then closes every run.
fn Trial.play(edit self, steps: [Step]) {
  for step in steps + [Step.cutoff(:second), :cutoff(:first), :cutoff(:third)] {
    @take_step(step)
    @look()
    @look_up_workers()
  }
}

// Generated steps seldom get this far. North is paid for a shift in the first run. In the second,
// south has that shift on one page, and one of west's on another.
fn crossed_start() -> List<Step> {
  [
    :act_in(:first, :north, :whole_batch(1, :acme, [[Pick { shift: 3, hours: 0, cents: 1 }]])),
    :cutoff(:first),
    :act(:west, :whole_batch(1, :acme, [[Pick { shift: 0, hours: 1, cents: 2 }]])),
    :act(:south, :whole_batch(1, :acme, [[Pick { shift: 0, hours: 2, cents: 3 }]])),
    :act(:south, :whole_batch(2, :acme, [[Pick { shift: 3, hours: 2, cents: 3 }]])),
    :act_in(:first, :south, :drop(1)),
  ]
}

// North's two lines would overlap if the first were much longer.
pub fn near_overlap() -> List<Step> {
  lines: Picks = [Pick { shift: 0, hours: 0, cents: 1 }, Pick { shift: 1, hours: 0, cents: 1 }]
  [:act(:north, :whole_batch(1, :acme, [lines]))]
}

// Plays the steps from the start, and then again from `crossed_start`.
fn play_both_ways(steps: [Step]) -> Trial {
  var trial = Trial.new()
  trial.play(if each(false, true) { crossed_start() + steps } else { copy steps })
  trial
}

// Returns every request that the steps led to, with its reply.
pub fn history_of(steps: [Step]) -> List<Exchange> { play_both_ways(steps).history }

test "the crossed start tells south of another branch's paid shift, and of a repeated one" {
  var trial = Trial.new()
  trial.play(crossed_start())
  expect trial.send("south", :second, :status("south")) == """
    OK held
    BATCH 1 ACME 1 0.25 300
    BATCH 2 ACME 1 0.25 300
    SEND PAGE 1 1 paid B 2027-01-04 09:00 2027-01-10 north 1 1
    SEND PAGE 2 1 duplicate B-2 2027-01-10 00:00 west 1 1
    END
    """
}

// This goes by the server's listings alone, and not by the model.
fn Trial.check_ledger(edit self) {
  var paid = List<Text>(), taken_back = List<Text>()
  for run in Run.all {
    for office in Office.all {
      for row in @send("payroll", run, :lines(office.name)).lines() {
        words = row.words().list().map(word => copy word.trim_prefix("-"))
        if words[0] == "LINE" { paid.push("{words[1..7].join(" ")} {office} {run.week}") }
        if words[0] == "REVERSAL" {
          taken_back.push("{words[1..7].join(" ")} {office} {words[9]}")
        }
      }
    }
  }

  for payment in taken_back {
    _ = paid.remove(paid.find(payment) else panic("it doesn't stand"))
  }

  for shift in shifts {
    expect paid.count(payment => payment.starts_with(shift)) <= 1
  }
}

test "the server gives the model's reply to every request, and no shift has two standing payments" (
  steps: List<Step>,
) {
  var trial = play_both_ways(steps)
  trial.check_ledger()
}

// ## Corrections, which other generated steps seldom release

type Amendment =
  | correct(Office, released: Amount, replacement: Picks)
  | reverse(Office, Small, released: Amount, Miss)

type Amendments = List<Amendment> where it.size <= 4

fn Amendment.step(self) -> Step {
  match self {
    :correct(office, released, replacement) => :act(office, :correct(released, replacement))
    :reverse(office, batch, released, miss) => :act(office, :reverse(batch, released, miss))
  }
}

test "corrections get the model's replies, and each reversal takes back one payment of its branch" (
  in_second: Amendments,
  in_third: Amendments,
) {
  lines: Picks = [Pick { shift: 0, hours: 5, cents: 1 }, Pick { shift: 2, hours: 0, cents: 2 }]
  var trial = Trial.new()
  trial.play(
    Office.all.map(office => Step.act(office, :whole_batch(1, :acme, [lines])))
      + [Step.cutoff(:first), :open(:third)]
      + in_second.map(each => each.step())
      + [Step.cutoff(:second)]
      + in_third.map(each => each.step())
  )
  trial.check_ledger()
}

// ## Batches that mostly repeat each other, and are corrected afterward

type Either = Int where 0 <= it < 2
data NearPick { shift: Small, hours: Either, cents: Either }
type NearPicks = List<NearPick> where it.size <= 3
type PageSends = List<(Small, Either, NearPicks)> where it.size <= 12

test "a page of a resent batch gets the model's reply, whatever its resends have" (
  order: List<(Small, Kind)>,
  sends: PageSends,
) {
  var trial = Trial.new()
  for (batch, kind) in order {
    trial.act(:first, :north, :cover(batch, kind, :acme, [[], []], :no_slip, :no_slip))
  }

  for (batch, page, near) in sends {
    picks = near.map(each => Pick { shift: each.shift, hours: each.hours, cents: each.cents })
    _ = trial.send("north", :first, page_of(batch, page + 1, entries_of(:north, picks), :no_slip))
    _ = trial.send("north", :first, :status("north"))
  }
}

// ## One worker's lines, which often touch or overlap

const dates: List<Text> = ["2026-12-27", "2027-01-02", "2027-01-03", "2027-01-10"]
const starts: List<Text> = ["00:00", "08:00", "23:59"]
const lengths: List<Hours> = [8, 8.01, 0, 0.01, 0.02, 24, 168]

type DateChoice = Int where 0 <= it < 4
type StartChoice = Int where 0 <= it < 3
type LengthChoice = Int where 0 <= it < 7
data Stint { date: DateChoice, start: StartChoice, length: LengthChoice }
type Stints = List<Stint> where it.size <= 2
type StintPages = List<Stints> where it.size <= 2

fn Stint.entry(self) -> Entry {
  Entry { shift: "W {dates[@date]} {starts[@start]}", hours: lengths[@length], cents: 1 }
}

test "the server names the model's overlaps, within a run and with lines that were released" (
  released: Stint,
  batches: List<(Run, Office, Small, StintPages)>,
) {
  var trial = Trial.new()
  trial.take_step(:open(:third))
  trial.send_stints(:first, :north, 1, [[released]])
  trial.take_step(:cutoff(:first))
  for (run, office, batch, pages) in batches {
    trial.send_stints(run, office, batch, pages)
    trial.look()
  }

  trial.play([])
}

fn Trial.send_stints(edit self, run: Run, office: Office, batch: Int, pages: [Stints]) {
  @send_entries(run, office, batch, pages.map(stints => stints.map(stint => stint.entry())))
}

fn Trial.send_entries(edit self, run: Run, office: Office, batch: Int, pages: [List<Entry>]) {
  for request in whole_batch(batch, "ACME", pages) { _ = @send(office.name, run, request) }
  @act(run, office, :header(:no_slip, false))
}

// ## Lines that are about as old as a run can pay

// The last three are each the earliest date that one of the runs pays.
const old_dates: List<Text> = [
  "0027-01-04", "2026-07-11", "2026-07-18", "2026-07-12", "2026-07-19", "2026-07-26",
]

data OldStint { date: Amount, start: StartChoice, length: LengthChoice }
type OldStints = List<OldStint> where it.size <= 2

fn OldStint.entry(self) -> Entry {
  Entry { shift: "W {old_dates[@date]} {starts[@start]}", hours: lengths[@length], cents: 1 }
}

type OldBatch = pay(OldStints) | pay_again | reverse(Miss)

test "old lines get the model's replies, with and without reversals of their shifts" (
  batches: List<(Run, Office, Small, OldBatch)>,
) {
  var trial = Trial.new()
  paid = OldStint { date: 3, start: 0, length: 1 }.entry()
  trial.send_entries(:first, :north, 1, [[paid]])
  for step in [Step.cutoff(:first), :open(:third)] { trial.take_step(step) }
  for (run, office, number, batch) in batches {
    match batch {
      :pay(stints) => trial.send_entries(run, office, number, [stints.map(each => each.entry())])
      :pay_again => trial.send_entries(run, office, number, [[paid]])
      :reverse(miss) => trial.act(run, office, :reverse(number, 0, miss))
    }

    trial.look()
  }

  trial.play([])
}
