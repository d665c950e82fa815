// A plain version of the queue, written from the spec's words. It shares no code with the program.
import server/scenarios { CommandResult }
import ./helpers { failure }

pub type Parcel = a | b | c  // With only three, steps often name the same one.
pub type Parcels = List<Parcel> where 1 <= it.size <= 3
pub type Inspector = ann | bob
pub type Attempts = Int where 1 <= it <= 3
pub type Age = Int where 0 <= it <= 3

pub type Verdict = restock | repair | scrap | reject
pub type Note = dented | wet
pub data Remarks { verdict: Verdict? = none, note: Note? = none }

pub type Number = Int where 0 <= it <= 4
pub data Search { parcel: Parcel? = none, verdict: Verdict? = none, after: Number? = none }

pub table Hold | minutes: Int {
  brief        | 5
  long         | 20
}

pub type Action =
  | init
  | add(Parcels, Attempts)
  | add_again(Parcels, Attempts)
  | claim(Inspector, Hold)
  // Age 0 is the last delivery that anyone got, and 1 the one before it.
  | ack(Parcel, Age, Remarks)
  | release(Parcel, Age)
  | allow(Parcel, Attempts)
  | resolve(Parcel, Remarks, Inspector?)
  | records(Search)
  | forget(Age)  // Age 0 is the number that the next record will get, and 1 the last one's.

pub type Step = run(Action) | later | clock_set_back | power_cut

pub data Handout { number: Int, inspector: Inspector, until: Int }
pub data Queued { parcel: Parcel, allowed: Int, handouts: List<Handout> = [] }

pub data Finished {
  number: Int,
  queued: Queued,
  how: Text,
  remarks: Remarks,
  who: Inspector?,
  minute: Int,
}

pub data Model {
  line: List<Queued> = [],
  finished: List<Finished> = [],
  minute: Int = 0,
  deliveries: Int = 0,
  departures: Int = 0,
}

fn Queued.state(self, minute: Int) -> Str {
  if @handouts.last() is some(handout) and minute < handout.until { return "held" }
  if @handouts.size == @allowed { "set-aside" } else { "waiting" }
}

// The deadline is given as its minute.
fn Queued.line(self, minute: Int) -> Text {
  delivery = if @handouts.last() is some(last) {
    "{last.number}\t{last.inspector.name}\t{last.until}"
  } else {
    "-\t-\t-"
  }

  "{@parcel.name}\t{@state(minute)}\t{@handouts.size}/{@allowed}\t{delivery}\n"
}

fn Queued.last_handout(self) -> Handout { @handouts.last() else panic("it has gone out") }

fn Finished.line(self) -> Text {
  fields: List<Text> = [
    "{@number}",
    @queued.parcel.name,
    @how,
    @remarks.verdict?.name else "-",
    "{@queued.handouts.size}/{@queued.allowed}",
    "{@queued.last_handout().number}",
    @who?.name else "-",
    @remarks.note?.name else "-",
  ]

  fields.join("\t")
}

fn option(name: Str, value: Str?) -> Text {
  if value is some(given) { " --{name} {given}" } else { "" }
}

fn Remarks.options(self) -> Text {
  option("verdict", @verdict?.name) + option("note", @note?.name)
}

fn refused(reason: Str) -> CommandResult { failure(1, "refused: the parcel {reason}") }

// Returns the action's command line, and all that it should print and exit with.
pub fn Model.run(edit self, action: Action) -> (Text, CommandResult) {
  match action {
    :init => ("init", CommandResult {})
    :add(parcels, allowed) | :add_again(parcels, allowed) => {
      again = action is :add_again(_, _)
      labels = parcels.map(parcel => parcel.name).join(" ")
      (
        "add {labels} --attempts {allowed}{if again { " --again" } else { "" }}",
        @add(parcels, allowed, again),
      )
    }
    :claim(inspector, hold) =>
      ("claim {inspector.name} --hold {hold.minutes}m", @hand_out(inspector, hold))
    :ack(parcel, age, remarks) => {
      number = @deliveries - age
      ("ack {parcel.name} {number}{remarks.options()}", @acknowledge(parcel, number, remarks))
    }
    :release(parcel, age) => {
      number = @deliveries - age
      ("release {parcel.name} {number}", @release(parcel, number))
    }
    :allow(parcel, allowed) => ("allow {parcel.name} {allowed}", @allow(parcel, allowed))
    :resolve(parcel, remarks, by) => {
      options = remarks.options() + option("by", by?.name)
      ("resolve {parcel.name}{options}", @resolve(parcel, remarks, by))
    }
    :records(search) => {
      options = option("parcel", search.parcel?.name) + option("verdict", search.verdict?.name)
      after = if search.after is some(number) { " --after {number}" } else { "" }
      ("records{options}{after}", CommandResult { stdout: @search(search) })
    }
    :forget(age) => {
      last = max(@departures + 1 - age, 1)
      ("forget {last}", @forget(last))
    }
  }
}

fn Model.position_of(self, parcel: Parcel) -> Int? {
  @line.find_where(queued => queued.parcel == parcel)
}

fn Model.add(edit self, parcels: [Parcel], allowed: Int, again: Bool) -> CommandResult {
  var stdout = ""
  for parcel in parcels {
    if @position_of(parcel) is not none {
      stdout.add("{parcel.name}\talready-queued\n")
    } else if not again and @finished.any(record => record.queued.parcel == parcel) {
      stdout.add("{parcel.name}\talready-finished\n")
    } else {
      @line.push(Queued { parcel, allowed })
      stdout.add("{parcel.name}\tadded\n")
    }
  }

  CommandResult { stdout }
}

fn Model.hand_out(edit self, inspector: Inspector, hold: Hold) -> CommandResult {
  position = @line.find_where(queued => queued.state(@minute) == "waiting")
    else return failure(3, "no parcel is waiting")

  @deliveries += 1
  handout = Handout { number: @deliveries, inspector, until: @minute + hold.minutes }
  @line[position].handouts.push(handout)
  CommandResult { stdout: @line[position].line(@minute) }
}

fn Model.acknowledge(edit self, parcel: Parcel, number: Int, remarks: Remarks) -> CommandResult {
  for record in @finished {
    if record.how != "inspected" or record.queued.parcel != parcel { continue }
    if record.queued.last_handout().number != number { continue }
    if record.remarks == remarks {
      return CommandResult { stdout: "{parcel.name}\talready-inspected\n" }
    }

    return refused("was already inspected, with another verdict or note")
  }

  position = @position_of(parcel) else return refused("isn't in the queue")
  if @line[position].handouts.last()?.number != number {
    return refused("has gone out again, or never had that delivery")
  }

  if @line[position].state(@minute) == "set-aside" {
    return refused("is set aside for a supervisor")
  }

  @finish(position, "inspected", remarks, @line[position].last_handout().inspector)
  CommandResult { stdout: "{parcel.name}\tinspected\n" }
}

fn Model.release(edit self, parcel: Parcel, number: Int) -> CommandResult {
  position = @position_of(parcel) else return refused("isn't in the queue")
  if @line[position].handouts.last()?.number != number {
    return refused("has gone out again, or never had that delivery")
  }

  if @line[position].state(@minute) != "held" { return refused("isn't held") }

  edit handouts = @line[position].handouts
  handouts[handouts.size - 1].until = @minute
  CommandResult { stdout: "{parcel.name}\treleased\n" }
}

fn Model.allow(edit self, parcel: Parcel, allowed: Int) -> CommandResult {
  position = @position_of(parcel) else return refused("isn't in the queue")
  if @line[position].state(@minute) == "held" { return refused("is held by an inspector") }

  used = @line[position].handouts.size
  left = allowed - used
  if left < 0 { return refused("has already used more attempts than that") }

  @line[position].allowed = allowed
  state = if left > 0 { "waiting" } else { "set-aside" }
  CommandResult { stdout: "{parcel.name}\t{state}\t{used}/{allowed}\n" }
}

fn Model.resolve(edit self, parcel: Parcel, remarks: Remarks, by: Inspector?) -> CommandResult {
  position = @position_of(parcel) else return refused("isn't in the queue")
  if @line[position].state(@minute) != "set-aside" { return refused("isn't set aside") }

  @finish(position, "resolved", remarks, by)
  CommandResult { stdout: "{parcel.name}\tresolved\n" }
}

fn Model.finish(edit self, position: Int, how: Text, remarks: Remarks, who: Inspector?) {
  queued = @line.remove(position)
  @departures += 1
  @finished.push(Finished { number: @departures, queued, how, remarks, who, minute: @minute })
}

fn Model.forget(edit self, last: Int) -> CommandResult {
  if last > @departures { return failure(1, "refused: no record has had that number") }

  count = @finished.count(record => record.number <= last)
  @finished.retain(record => record.number > last)
  CommandResult { stdout: "forgot\t{count}\n" }
}

// What `list` prints, for one state or for all.
pub fn Model.listing(self, only: Str?) -> Text {
  shown = @line.filter(queued => only is none or only == queued.state(@minute))
  shown.map(queued => queued.line(@minute)).join("")
}

fn Model.search(self, search: Search) -> Text {
  var found = copy @finished
  if search.parcel is some(parcel) { found.retain(record => record.queued.parcel == parcel) }
  if search.verdict is some(verdict) { found.retain(record => record.remarks.verdict == verdict) }
  if search.after is some(after) { found.retain(record => record.number > after) }
  found.map(record => "{record.line()}\n").join("")
}

// What `records --times` prints, with each moment given as its minute.
pub fn Model.records(self) -> Text {
  @finished.map(record => "{record.line()}\t{record.minute}\n").join("")
}
