// The records of the parcels that have left the queue.
import bytes { Bytes }

pub type Outcome = inspected | resolved
pub type Verdict = restock | repair | scrap | reject

// What was decided about a parcel.
pub data Finding { verdict: Verdict? = none, note: Text? = none }

pub data Record {
  number: Int,
  parcel: Text,
  outcome: Outcome,
  finding: Finding,
  attempts: Int,
  allowed_attempts: Int,
  delivery: Int?,  // the number of the parcel's latest
  who: Text?,
  left_at: Moment,
}

pub spec fn Record.is_inspection_of(self, parcel: Str, delivery: Int) -> Bool {
  @outcome == :inspected and @parcel == parcel and @delivery == delivery
}

// Which records to show.
pub data Filter { parcel: Text?, verdict: Verdict?, after: Int }

pub fn Filter.matches(self, record: Record) -> Bool {
  record.number > @after
    and (@parcel is none or @parcel == record.parcel)
    and (@verdict is none or @verdict == record.finding.verdict)
}

pub type Ledger { pub readonly records: List<Record> = [], pub readonly next_number: Int = 1 }
  // The numbers start at 1 or later, and run without a gap up to the last that was given out.
  claim @records.size < @next_number
  claim every position, record in @records {
    record.number == @next_number - @records.size + position
  }

pub Ledger is Bytes

pub spec fn Ledger.is_unused(self) -> Bool { @records.is_empty() and @next_number == 1 }

pub fn Ledger.new() -> Ledger { Ledger {} }

// What was found at this delivery's inspection, or none if no record tells of one.
pub fn Ledger.inspection(self, parcel: Str, delivery: Int) -> Finding? {
  claim (result is none)
    == every record in @records { not record.is_inspection_of(parcel, delivery) }
  claim if result is some(finding) {
    any record in @records {
      record.is_inspection_of(parcel, delivery) and record.finding == finding
    }
  }

  record = try @records.last_where(record => {
    record.delivery == delivery and record.outcome == :inspected and record.parcel == parcel
  })

  record.finding
}

// The record with this number, if it's been made and isn't forgotten.
pub spec fn Ledger.numbered(self, number: Int) -> Record? {
  @records.get(number - (@next_number - @records.size))
}

pub spec fn Ledger.gains(self, record: Record, later: Ledger) -> Bool {
  later.records == @records + [record] and later.next_number == @next_number + 1
}

pub fn Ledger.add(edit self, take record: Record) {
  proved require record.number == @next_number
  claim (old self).gains(old record, self)

  @records.push(record)
  @next_number += 1
}

pub spec fn Ledger.loses(self, last: Int, later: Ledger) -> Bool {
  later.next_number == @next_number
    and later.records == @records.last_items(max(@next_number - 1 - last, 0))
}

// Removes the records that are numbered `last` or lower.
pub fn Ledger.forget(edit self, last: Int) {
  proved require 1 <= last < @next_number
  claim (old self).loses(last, self)

  first = @next_number - @records.size
  if last >= first { @records.remove_range(0, last - first + 1) }
}
