// Runs the same steps on the program and on model.tests, and compares all that they print.
import random
import time
import server/scenarios { CommandResult, move_clock, power_loss, run_command }
import ./helpers { output_of, with_queue }
import ./model { Model, Remarks, Step }

// Replaces each deadline or time with its whole minutes since `start`. Commands take some
// milliseconds, which the model doesn't count.
fn with_minutes(output: Str, start: Moment) -> Text {
  lines = output.split('\n').map(line => {
    if line.cut_last('\t') is (fields, some(last)) and time.parse(last) is some(deadline) {
      "{fields}\t{(deadline - start).ms().floor_div(60_000)}"
    } else {
      Text(line)
    }
  })

  lines.join("\n")
}

fn check_against_model(steps: [Step]) {
  start = Clock.now()
  var expected = Model {}
  for step in steps {
    match step {
      :later => {
        move_clock(7m)
        expected.minute += 7
      }
      :clock_set_back => {
        move_clock(-7m)
        expected.minute -= 7
      }
      :power_cut => power_loss()
      :run(action) => {
        (command, expected_outcome) = expected.run(action)
        outcome = run_command("q {command}")
        expect CommandResult { ..outcome, stdout: with_minutes(outcome.stdout, start) }
          == expected_outcome
      }
    }

    expect with_minutes(output_of("records --times"), start) == expected.records()
    expect with_minutes(output_of("list"), start) == expected.listing(none)
    for state in ["waiting", "held", "set-aside"] {
      expect with_minutes(output_of("list --only {state}"), start) == expected.listing(state)
    }
  }
}

// Steps in about the mix that keeps parcels moving, so that records pile up and logs are compacted.
fn likely_step(edit rng: random.Rng) -> Step {
  parcel = model.Parcel.all[rng.below(3)]
  verdict: model.Verdict? = if rng.chance(0.5) { :scrap } else { none }
  remarks = Remarks { verdict, note: if rng.chance(0.2) { :wet } else { none } }
  match rng.below(23) {
    0..=1 => :run(:add([parcel, :a], 2))
    2..=4 => :run(:add_again([parcel], 1))
    5..=7 => :run(:claim(:ann, :long))
    8 => :run(:claim(:bob, :brief))
    9..=13 => :run(:ack(parcel, rng.below(2), remarks))
    14 => :run(:release(parcel, 0))
    15 => :run(:resolve(parcel, remarks, :bob))
    16 => :run(:records(model.Search { parcel, verdict, after: rng.below(5) }))
    17 => :run(:forget(rng.below(4)))
    18 => :later
    19..=21 => :run(:allow(parcel, 1 + rng.below(3)))
    else => if rng.chance(0.5) { :clock_set_back } else { :power_cut }
  }
}

test "the commands agree with a plain model" (steps: List<Step>) with scenarios {
  with_queue(() => check_against_model(steps))
}

// Generated steps seldom get this far, so here is every state at once, and every refusal.
test "the commands agree with the model on a busy day" with scenarios {
  with_queue(() => check_against_model([
    :run(:add([:c, :a, :c], 1)),
    :run(:add([:b, :a], 2)),
    :run(:claim(:ann, :brief)),
    :run(:claim(:bob, :long)),
    :later,
    :run(:ack(:c, 1, Remarks {})),
    :run(:resolve(:a, Remarks {}, none)),
    :run(:claim(:ann, :brief)),
    :run(:claim(:bob, :brief)),
    :later,
    :clock_set_back,
    :later,
    :run(:claim(:bob, :long)),
    :power_cut,
    :run(:ack(:b, 1, Remarks {})),
    :run(:resolve(:c, Remarks {}, none)),
    :run(:resolve(:c, Remarks {}, none)),
    :run(:add([:c], 3)),
    :run(:add_again([:c], 3)),
    :run(:ack(:a, 2, Remarks {})),
    :run(:ack(:a, 2, Remarks {})),
    :run(:init),
  ]))
}

test "the commands agree with the model on a day of releases" with scenarios {
  with_queue(() => check_against_model([
    :run(:add([:a, :b], 2)),
    :run(:release(:a, 0)),
    :run(:claim(:ann, :long)),
    :run(:release(:c, 0)),
    :later,
    :run(:release(:a, 0)),
    :run(:release(:a, 0)),

    // Ann holds it again, and can release it again.
    :clock_set_back,
    :run(:release(:a, 0)),

    // Releasing the last attempt sets the parcel aside.
    :run(:claim(:bob, :long)),
    :run(:release(:a, 1)),
    :run(:release(:a, 0)),
    :power_cut,
    :run(:release(:a, 0)),
    :run(:ack(:a, 0, Remarks {})),
    :run(:resolve(:a, Remarks {}, none)),

    // An acknowledgment still counts while the parcel is waiting.
    :run(:claim(:ann, :long)),
    :run(:release(:b, 0)),
    :run(:ack(:b, 0, Remarks {})),
  ]))
}

test "the commands agree with the model on a day of changed allowances" with scenarios {
  with_queue(() => check_against_model([
    :run(:add([:a, :b], 1)),
    :run(:allow(:c, 2)),
    :run(:claim(:ann, :brief)),
    :run(:allow(:a, 2)),
    :later,
    :run(:allow(:a, 2)),

    // Ann holds it again, so the attempt that it has gained can't go to Bob.
    :clock_set_back,
    :run(:allow(:a, 3)),
    :run(:claim(:bob, :long)),
    :later,

    // Its newer delivery stands, however its allowance goes up and down.
    :run(:claim(:bob, :brief)),
    :later,
    :run(:allow(:a, 1)),
    :run(:allow(:a, 3)),
    :run(:ack(:a, 2, Remarks {})),
    :run(:allow(:a, 2)),
    :power_cut,
    :run(:resolve(:a, Remarks {}, none)),
    :run(:allow(:a, 3)),

    // A new return doesn't inherit the allowance.
    :run(:add_again([:a], 1)),
  ]))
}

test "the commands agree with the model over a long day" with scenarios {
  set_time_limit(120s)
  var rng = random.new(each(1, 2, 3))
  steps = List.filled_by(400, _ => likely_step(edit rng))
  with_queue(() => check_against_model(steps))
}
