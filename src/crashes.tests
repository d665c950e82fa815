// Commands that meet a kill, a power cut or a failing disk.
import tasks
import server/scenarios {
  check_all_or_nothing, main_host, power_loss, remove_file, run_command, set_disk_fault, write_file,
}
import ./helpers {
  SampleCommand, output_of, whole_state, with_busy_queue, with_long_log, with_queue, with_record,
  without_deadline,
}
import ./main { with_machine }

const queue_files: List<Text> = ["q/head", "q/log.a", "q/log.b"]

const nothing_changed = "returnq: nothing was changed: "
const in_doubt = "returnq: the change may or may not have been saved: "
const output_lost = "returnq: the command was carried out, but its output was lost: "

test "whatever fails, a command happens completely or not at all" with scenarios {
  set_time_limit(120s)
  with_busy_queue(() => check_all_or_nothing(each(SampleCommand.all).arguments, reads: whole_state))
}

test "whatever fails, a queue is made completely or not at all" with scenarios {
  with_machine(() => check_all_or_nothing("q init", reads: whole_state))
}

test "whatever fails, records are forgotten all together or not at all" with scenarios {
  set_time_limit(120s)
  with_record(() => {
    _ = output_of("ack b 2")
    _ = output_of("claim cat")
    _ = output_of("ack c 3")
    check_all_or_nothing("q forget 2", reads: whole_state, ignored_files: queue_files)
  })
}

test "whatever failed before, a record that the desk has seen keeps its number" with scenarios {
  set_time_limit(120s)
  with_busy_queue(() => {
    _ = simulate(() => run_command("q ack b 2 --verdict scrap"))
    seen = output_of("records")
    power_loss()
    _ = output_of("resolve a")
    expect seen + output_of("records --after {seen.lines().size}") == output_of("records")
    expect output_of("list").starts_with("b\t") == seen.is_empty()
  })
}

test "whatever failed before, an acknowledgment that's run again leaves one record" with scenarios {
  set_time_limit(120s)
  with_busy_queue(() => {
    _ = simulate(() => run_command("q ack b 2 --verdict scrap"))
    _ = output_of("ack b 2 --verdict scrap")
    power_loss()
    expect output_of("records") == "1\tb\tinspected\tscrap\t1/3\t2\tbob\t-\n"
  })
}

test "whatever fails, inspectors who claim at once keep different parcels" with scenarios {
  with_queue(() => {
    _ = output_of("add a b c")
    outcomes = simulate(() => {
      tasks.map_index(4, i => run_command("q claim inspector{i} --hold 100000h"))
    })

    // Each line that was printed is still the parcel's own, so no two are for the same parcel.
    power_loss()
    listing = output_of("list").lines().map(line => "{line}\n")
    expect listing.size == 3
    for outcome in outcomes {
      if outcome.exit_code == 0 or outcome.stdout != "" { expect listing.has(outcome.stdout) }
    }
  })
}

test "whatever failed before, what's shown and confirmed next survives a power cut" with scenarios {
  with_busy_queue(() => {
    _ = simulate(() => run_command("q add {"x".repeat(5000)}"))
    if each(false, true) { _ = output_of("ack b 2") }
    shown = output_of("list")
    power_loss()
    expect output_of("list") == shown
  })
}

// An inspector acts on the message, so it has to be true whichever call fails.
test "a command that meets a failure says truly whether its change was saved" with scenarios {
  set_time_limit(120s)
  with_busy_queue(() => {
    command = each(SampleCommand.add, :claim_one, :ack, :release, :allow, :resolve).arguments
    earlier = output_of("list")
    outcome = simulate(only: [:error, :cut_short], () => run_command(command))
    if each(false, true) { power_loss() }
    is_changed = output_of("list") != earlier

    match outcome.exit_code {
      0 => expect is_changed
      5 => expect is_changed and outcome.stderr.starts_with(output_lost)
      else => {
        expect outcome.exit_code == 4 and outcome.stdout == ""
        expect outcome.stderr.starts_with(in_doubt)
          or (outcome.stderr.starts_with(nothing_changed) and not is_changed)
      }
    }
  })
}

// A change has five syncs: the old head's name, the log's name, the log, the new head and its name.
test "a change is in doubt only once its head is being saved" with scenarios {
  with_busy_queue(() => {
    (good_syncs, message, is_shown) = each(
      (0, nothing_changed, false),
      (1, nothing_changed, false),
      (2, nothing_changed, false),
      (3, in_doubt, false),
      (4, in_doubt, true),
    )

    set_disk_fault(:error_after(good_syncs))
    outcome = run_command("q claim cat")
    expect outcome.exit_code == 4 and outcome.stdout == "" and outcome.stderr.starts_with(message)

    set_disk_fault(:ok)
    expect output_of("list").contains("cat") == is_shown
  })
}

test "a full disk changes nothing, and the queue can still be listed" with scenarios {
  with_busy_queue(() => {
    listing = output_of("list")
    set_disk_fault(:full)
    outcome = run_command("q claim cat")
    expect outcome.exit_code == 4 and outcome.stderr.starts_with(nothing_changed)
    expect output_of("list") == listing

    set_disk_fault(:ok)
    expect without_deadline(output_of("claim cat")) == "c\theld\t1/3\t3\tcat"
  })
}

test "whatever fails during a compaction, the change is whole and nothing is lost" with scenarios {
  set_time_limit(120s)
  with_long_log(() => {
    command = each("q claim cat --hold 24h", "q ack b 2", "q release b 2", "q allow a 2")
    check_all_or_nothing(command, reads: whole_state, ignored_files: queue_files)
  })
}

test "a compaction that fails is only a warning" with scenarios {
  with_long_log(() => {
    write_file("q/log.b/in-the-way", "")
    outcome = run_command("q ack b 2")
    expect outcome.exit_code == 0 and outcome.stdout == "b\tinspected\n"
    expect outcome.stderr.contains("the change is saved, but the log couldn't be compacted")
    expect output_of("list --only held") == ""

    remove_file("q/log.b/in-the-way")
    _ = main_host().edit_disk((edit disk) => disk.folders.swap_remove("q/log.b"))
  })
}
