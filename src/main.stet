// The command line: each run takes one turn at the queue, and then prints what happened.
import cli
import io
import system
import unicode
import ./fields { Label, Name, NewLabel, Note }
import ./journal
import ./ledger { Filter, Finding, Verdict }
import ./queue { Attempts, Change, Delivery, State }
import ./report
import ./store { Store }

// Keeps a queue of returned parcels that wait for inspection, in the folder DIR.
data Options { folder: cli.File, command: Command }

type Command =
  | init                                           // make an empty queue
  | add(parcels: Parcels, AddOptions)              // put parcels at the end of the line
  | claim(inspector: Name, ClaimOptions)           // take the first parcel that's waiting
  | ack(parcel: Label, delivery: Int, AckOptions)  // say that a parcel has been inspected
  | release(parcel: Label, delivery: Int)          // end a delivery's hold now, with no inspection
  | allow(parcel: Label, n: Attempts)              // give a parcel N attempts, counting those used
  | resolve(parcel: Label, ResolveOptions)         // take out a parcel that's set aside
  | list(ListOptions)                              // show the parcels, from the front of the line
  | records(RecordsOptions)                        // show the parcels that have left, in that order
  | forget(last: RecordNumber)                     // remove the records up to this number

data AddOptions {
  attempts: Attempts = 3,  // how often each parcel may go out
  again: Bool,             // queue a parcel that has a record, as a new return
}

data ClaimOptions {
  hold: Hold = 15m,  // how long the parcel is hidden from other inspectors
}

data AckOptions {
  verdict: Verdict?,  // what should happen to the goods
  note: Note?,        // anything else for the record
}

data ResolveOptions {
  verdict: Verdict?,  // what should happen to the goods
  note: Note?,        // anything else for the record
  by: Name?,          // who took the parcel out
}

data ListOptions {
  only: State?,  // show just the parcels in this state
}

data RecordsOptions {
  parcel: Label?,       // show just the records with this label
  verdict: Verdict?,    // show just the records with this verdict
  after: LastSeen = 0,  // show just the records with higher numbers
  times: Bool,          // add the moment when each parcel left
}

Options is cli.Cli { folder as "DIR", command as "COMMAND" }
AckOptions is cli.Cli { verdict as "--verdict", note as "--note TEXT" }

ResolveOptions is cli.Cli {
  verdict as "--verdict", note as "--note TEXT", by as "--by NAME"
}

ListOptions is cli.Cli { only as "--only" }
RecordsOptions is cli.Cli { parcel as "--parcel LABEL", verdict as "--verdict" }

type Hold = Duration where it > 0s, "has to be longer than 0s"
type LastSeen = Int where it >= 0, "has to be 0 or more"
type RecordNumber = Int where it >= 1, "has to be at least 1"
type Parcels = List<NewLabel> where it.size > 0

// If a new label was refused and has a hidden character, this says which label and which character.
// The label has to be found among the arguments again, since a `where` has only a fixed message,
// and a cli.Error gives a value's position but never the value, which might be a secret.
fn hidden_character_error(error: cli.Error) -> cli.Error? {
  if error.reason != :invalid or error.command != "add" { return none }

  arguments = Env.args()
  label = "{arguments[try error.position]}"
  hidden = try label.chars.first_where(c => fields.is_hidden(c))
  code = Int(hidden).hex(4).upper_ascii()
  cli.invalid("returnq", "the label {label} holds U+{code}, an invisible character or odd space")
}

table Exit       | code: u8 {
  refused        | 1
  none_waiting   | 3
  storage_failed | 4
  output_lost    | 5
}

data NoneWaiting {}

// The change that a command stands for, on this turn.
spec fn Command.asks_for(self, change: Change, turn: Store) -> Bool {
  match self {
    :add(parcels, options) => change is :add(added, attempts)
      and attempts == options.attempts
      and added == parcels
        .map(parcel => Text(parcel))
        .filter(label => options.again or not turn.queue.is_finished(label))
    :claim(inspector, options) => change is :deliver(parcel, holder, deadline)
      and turn.queue.is_first_waiting(parcel, turn.now)
      and holder == inspector
      and deadline == turn.now + options.hold
    :ack(parcel, delivery, options) => change == :finish_inspected(parcel, delivery, Finding {
      verdict: options.verdict,
      note: options.note,
    })
    :release(parcel, delivery) => change == :release(parcel, delivery)
    :allow(parcel, attempts) => change == :allow(parcel, attempts)
    :resolve(parcel, options) => change == :finish_resolved(
      parcel,
      Finding { verdict: options.verdict, note: options.note },
      options.by,
    )
    :forget(last) => change == :forget(last)
    :init | :list(_) | :records(_) => false
  }
}

// The command is an acknowledgment, and a record already says all that it does.
spec fn Command.repeats(self, turn: Store) -> Bool {
  self is :ack(parcel, delivery, options) and any record in turn.queue.ledger.records {
    record.is_inspection_of(parcel, delivery)
      and record.finding == Finding { verdict: options.verdict, note: options.note }
  }
}

// Returns what to print. By then the turn is over, so a slow reader holds nobody up.
fn run(folder: Path, command: Command) -> Text {
  // A command is one change, and it only succeeds once that's saved.
  claim Store.commit.calls.size <= 1
  claim if succeeds and command is not :init | :list(_) | :records(_) {
    Store.commit returned _ or any store.open(_) returned turn { command.repeats(turn) }
  }

  // It's the change that was asked for, in the folder that was named, all on one turn.
  claim store.open.calls.size <= 1
  claim before store.open(path) { path == folder }
  claim before Store.commit(turn, change) { command.asks_for(change, turn) }

  // A claim prints the delivery that was saved. It goes without only if no parcel is waiting.
  claim if succeeds and command is :claim(inspector, options) {
    any Store.commit(turn, change) returned committed {
      change is :deliver(parcel, _, _)
        and committed.items.get(parcel) is some(item)
        and item.latest_delivery == Delivery {
          number: turn.queue.next_delivery,
          inspector,
          deadline: turn.now + options.hold,
        }
        and result == report.line(parcel, item, turn.now)
    }
  }

  claim if fails NoneWaiting(_) {
    any store.open(_) returned turn {
      every _, item in turn.queue.items { item.state(turn.now) != :waiting }
    }
  }

  // `allow` prints the parcel as it was saved, in the state that it has on that turn.
  claim if succeeds and command is :allow(parcel, _) {
    any Store.commit(turn, _) returned committed {
      committed.items.get(parcel) is some(item)
        and result == report.short_line(parcel, item, turn.now)
    }
  }

  // An acknowledgment that has a record changes nothing. It's refused only if it differs from that.
  claim before Store.commit(turn, change) {
    if change is :finish_inspected(parcel, delivery, _) {
      every record in turn.queue.ledger.records { not record.is_inspection_of(parcel, delivery) }
    }
  }

  claim if fails queue.Refusal(:inspected_differently) {
    command is :ack(parcel, delivery, options) and any store.open(_) returned turn {
      any record in turn.queue.ledger.records {
        record.is_inspection_of(parcel, delivery)
          and record.finding != Finding { verdict: options.verdict, note: options.note }
      }
    }
  }

  // Any other refusal is of a change that the rules don't allow, and never of `add` or `claim`.
  claim if fails queue.Refusal(refusal) and refusal != :inspected_differently {
    command is :ack(_, _, _) | :release(_, _) | :allow(_, _) | :resolve(_, _) | :forget(_)
      and any Store.commit(turn, change) failed _ { not turn.queue.allows(change, turn.now) }
  }

  match command {
    :init => init(folder)
    :add(parcels, options) => add(folder, parcels, options)
    :claim(inspector, options) => claim_first(folder, inspector, options)
    :ack(parcel, delivery, options) => acknowledge(folder, parcel, delivery, options)
    :release(parcel, delivery) => release(folder, parcel, delivery)
    :allow(parcel, attempts) => allow(folder, parcel, attempts)
    :resolve(parcel, options) => resolve(folder, parcel, options)
    :list(options) => list_parcels(folder, options)
    :records(options) => list_records(folder, options)
    :forget(last) => forget(folder, last)
  }
}

fn init(folder: Path) -> Text {
  store.create(folder)
  ""
}

fn add(folder: Path, parcels: [NewLabel], options: AddOptions) -> Text {
  labels = parcels.map(parcel => Text(parcel))
  turn = store.open(folder)
  skipped = if options.again { Set<Text>() } else { turn.queue.finished_among(labels) }
  output = report.additions(labels, skipped, turn.queue)
  _ = turn.commit(:add(labels.filter(label => not skipped.has(label)), options.attempts))
  output
}

fn claim_first(folder: Path, inspector: Name, options: ClaimOptions) -> Text {
  turn = store.open(folder)
  now = turn.now
  parcel = turn.queue.first_waiting(now) else fail NoneWaiting {}
  committed = turn.commit(:deliver(parcel, inspector, now + options.hold))
  report.line(parcel, committed.items[parcel], now)
}

// A repeat saves nothing. It can still be trusted, since opening the store made its record durable.
fn acknowledge(folder: Path, parcel: Label, delivery: Int, options: AckOptions) -> Text {
  finding = Finding { verdict: options.verdict, note: options.note }
  turn = store.open(folder)
  if turn.queue.check_repeat(parcel, delivery, finding) { return report.already_inspected(parcel) }

  _ = turn.commit(:finish_inspected(parcel, delivery, finding))
  report.inspected(parcel)
}

fn release(folder: Path, parcel: Label, delivery: Int) -> Text {
  _ = store.open(folder).commit(:release(parcel, delivery))
  report.released(parcel)
}

fn allow(folder: Path, parcel: Label, attempts: Attempts) -> Text {
  turn = store.open(folder)
  now = turn.now
  committed = turn.commit(:allow(parcel, attempts))
  report.short_line(parcel, committed.items[parcel], now)
}

fn resolve(folder: Path, parcel: Label, options: ResolveOptions) -> Text {
  finding = Finding { verdict: options.verdict, note: options.note }
  _ = store.open(folder).commit(:finish_resolved(parcel, finding, options.by))
  report.resolved(parcel)
}

fn list_parcels(folder: Path, options: ListOptions) -> Text {
  turn = store.open(folder)
  report.listing(turn.queue, options.only, turn.now)
}

fn list_records(folder: Path, options: RecordsOptions) -> Text {
  turn = store.open(folder)
  filter = Filter { parcel: options.parcel, verdict: options.verdict, after: options.after }
  report.records(turn.queue.ledger, filter, options.times)
}

fn forget(folder: Path, last: RecordNumber) -> Text {
  turn = store.open(folder)
  count = turn.queue.ledger.records.size
  committed = turn.commit(:forget(last))
  report.forgot(count - committed.ledger.records.size)
}

fn stop(exit: Exit, message: Str) -> u8 {
  io.report(exit.code, "returnq: {system.unquoted_line(message)}")
}

// No command reaches the files in any other way.
claim never uses files except [store.create, store.open, Store.commit]

// No command takes a parcel out without a record.
claim before Store.commit(_, change) { not change.is_from_old_log() }

// No command brings in a label that passes for another through a character that can't be seen.
claim before Store.commit(_, change) {
  if change is :add(labels, _) {
    every label in labels {
      label.chars.all(c => not unicode.is_default_ignorable(c) and (c == ' ' or not c.is_space()))
    }
  }
}

fn main() -> u8 {
  claim run.calls.size <= 1
  claim cli.read failed _ or run called
  claim before run(folder, command) {
    any cli.read<Options>(_, _, _, _, _) returned options {
      folder == options.folder.path() and command == options.command
    }
  }

  // Nothing is printed before it's saved. Apart from --help, 0 means that all of it was printed.
  claim before io.with_stdout(_) { run returned _ }
  claim never uses Stdout except [io.with_stdout, cli.read, cli.report]
  claim before cli.report(_) { cli.read failed _ }
  claim if result == 0 {
    cli.read failed _ or any run(_, _) returned output { io.printed() == output.bytes }
  }

  // A command that has got as far as saving the head never says that it changed nothing.
  claim before stop(exit, message) {
    if journal.save_head called {
      (exit == :output_lost and run returned _)
        or (exit == :storage_failed
          and message.starts_with("the change may or may not have been saved"))
    }
  }

  options = cli.read<Options>("returnq", reject_repeats: true) catch e {
    return cli.report(hidden_character_error(e) else e)
  }

  output = run(options.folder.path(), options.command) catch e {
    return match e {
      queue.Refusal(refusal) => stop(:refused, "refused: {refusal.reason}")
      NoneWaiting(_) => stop(:none_waiting, "no parcel is waiting")
      journal.Missing(_) =>
        stop(:storage_failed, "there's no queue in {options.folder.text()}: make one with init")
      journal.Damaged(damaged) => stop(:storage_failed, "{damaged.file} is damaged or missing")
      journal.Unconfirmed(unconfirmed) =>
        stop(:storage_failed, "the change may or may not have been saved: {unconfirmed.cause}")
      io.Error(cause) => stop(:storage_failed, "nothing was changed: {cause}")
    }
  }

  io.with_stdout(print => print(output)) catch e {
    return stop(:output_lost, "the command was carried out, but its output was lost: {e}")
  }

  0
}
