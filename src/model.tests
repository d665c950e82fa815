// A plain version of the queue, written from the spec's words. It shares no code with the program.

pub type Parcel = a | b | c  // With only three, steps often name the same one.
pub type Attempts = Int where 1 <= it <= 3
pub type Age = Int where 0 <= it <= 3

pub type Action =
  | add(Parcel, Attempts)
  | claim_briefly
  | claim_for_long
  | ack(Parcel, Age)  // Age 0 is the last delivery that anyone got, and 1 the one before it.
  | resolve(Parcel)

pub type Step = run(Action) | later | clock_set_back | power_cut

pub data Handout { number: Int, until: Int }
pub data Entry { parcel: Parcel, allowed: Int, handouts: List<Handout> = [] }
pub data Model { line: List<Entry> = [], minute: Int = 0, deliveries: Int = 0 }

fn Entry.state(self, minute: Int) -> Str {
  if @handouts.last() is some(handout) and minute < handout.until { return "held" }
  if @handouts.size == @allowed { "set-aside" } else { "waiting" }
}

// Returns the action's command line, and whether it should be accepted.
pub fn Model.run(edit self, action: Action) -> (Text, Bool) {
  minute = @minute
  match action {
    :add(parcel, allowed) => {
      if not @line.any(entry => entry.parcel == parcel) { @line.push(Entry { parcel, allowed }) }
      ("add {parcel.name} --attempts {allowed}", true)
    }
    :claim_briefly => ("claim ann --hold 5m", @hand_out(5))
    :claim_for_long => ("claim ann --hold 20m", @hand_out(20))
    :ack(parcel, age) => {
      number = @deliveries - age
      is_accepted = @remove(entry => {
        entry.parcel == parcel
          and entry.handouts.last()?.number == number
          and entry.state(minute) != "set-aside"
      })

      ("ack {parcel.name} {number}", is_accepted)
    }
    :resolve(parcel) => {
      is_accepted = @remove(entry => entry.parcel == parcel and entry.state(minute) == "set-aside")
      ("resolve {parcel.name}", is_accepted)
    }
  }
}

fn Model.hand_out(edit self, minutes: Int) -> Bool {
  position = @line.find_where(entry => entry.state(@minute) == "waiting") else return false
  @deliveries += 1
  @line[position].handouts.push(Handout { number: @deliveries, until: @minute + minutes })
  true
}

fn Model.remove(edit self, matches: fn(Entry) -> Bool) -> Bool {
  position = @line.find_where(matches) else return false
  _ = @line.remove(position)
  true
}

// The lines of `list`, without their deadlines.
pub fn Model.listing(self) -> List<Text> {
  @line.map(entry => {
    delivery = if entry.handouts.last() is some(last) { "{last.number}\tann" } else { "-\t-" }
    attempts = "{entry.handouts.size}/{entry.allowed}"
    "{entry.parcel.name}\t{entry.state(@minute)}\t{attempts}\t{delivery}"
  })
}
