import file_details
import system { FakeDisk }

with Fs, Disk, FileInfo, FileControl = FakeDisk.new()

fn append(entry: Str) {
  var journal = open("q")
  journal.append(entry)
}

fn rewrite(text: Str) {
  var journal = open("q")
  journal.rewrite(text)
}

fn contents() -> Text { open("q").contents().utf8_lossy() }

fn create_with_two_entries() {
  create("q")
  append("one,")
  append("two,")
}

fn goes_through<E>(write: fn() fails E) -> Bool {
  write() catch _ { return false }
  true
}

test "what was appended reads back, and creating the journal again keeps it" {
  expect open("q") fails Missing {}
  create("q")
  expect contents() == ""
  create_with_two_entries()
  create("q")
  expect contents() == "one,two,"
}

test "a half-written entry is ignored, and the next append cuts it off" {
  create_with_two_entries()
  Fs.files["q/log.a"] = copy "one,two,a long entry that was cut sh".bytes
  expect contents() == "one,two,"
  append("three,")
  expect Fs.files["q/log.a"] == "one,two,three,".bytes
}

test "any flipped bit or lost end is reported as damage" {
  create_with_two_entries()
  name = each("q/head", "q/log.a")
  whole = copy Fs.files[name]
  for at in 0..whole.size {
    Fs.files[name] = copy whole[..at]
    expect contents() fails Damaged { file: name }
    for bit in 0..8 {
      var flipped = copy whole
      flipped[at] ^= u8(1 << bit)
      Fs.files[name] = flipped
      expect contents() fails Damaged { file: name }
    }
  }
}

test "a missing file is damage, and not an empty journal" {
  create_with_two_entries()
  name = each("head", "log.a")
  io.remove("q/{name}")
  create("q") catch _ {}
  expect contents() fails Damaged { file: "q/{name}" }
}

test "a power cut during an append keeps all of it or none" {
  create_with_two_entries()
  entry = "x".repeat(10_000)
  Disk.garbles_torn_writes = true
  Disk.power_loss_after = each(0..16)
  is_confirmed = goes_through(() => append(entry))
  Disk.restart(each(0..10))
  expect contents() == "one,two,{entry}" or (not is_confirmed and contents() == "one,two,")
}

test "an append that follows a failed one survives a power cut" {
  create_with_two_entries()
  Fs.failing_changes = [each(0..12)]
  append("x".repeat(10_000)) catch _ {}
  Fs.failing_changes = []
  expected = contents() + "y".repeat(10_000)
  append("y".repeat(10_000))
  Disk.restart(each(0..10))
  expect contents() == expected
}

test "a rewrite replaces the contents, and leaves one log" {
  create_with_two_entries()
  rewrite("both,")
  append("three,")
  expect contents() == "both,three," and io.list_names("q") == ["head", "log.b"]
  rewrite("all,")
  expect contents() == "all," and io.list_names("q") == ["head", "log.a"]
}

test "a power cut during a rewrite leaves the old contents or the new" {
  create_with_two_entries()
  Disk.garbles_torn_writes = true
  Disk.power_loss_after = each(0..24)
  is_confirmed = goes_through(() => rewrite("both,"))
  Disk.restart(each(0..10))
  expect contents() == "both," or (not is_confirmed and contents() == "one,two,")

  rewrite("again,")
  expect contents() == "again,"
}

table Access | mode: Int | group: Int {
  private    | 0o600     | 0
  team       | 0o660     | 100
  everyone   | 0o666     | 200
}

type Writing = append | rewrite
type FileChanges = Int where 0 <= it <= 30
type Mishap = disk_error(FileChanges) | power_cut(FileChanges)
type Step = grant(Access) | write(Writing, Mishap?)

fn grant(access: Access) {
  for name in io.list_names("q") {
    file_details.chmod("q/{name}", access.mode)
    file_details.chown("q/{name}", none, access.group)
  }

  io.sync_tree("q")
}

// Returns true if the disk reported an error and the writing succeeded all the same.
fn write_despite(writing: Writing, mishap: Mishap?) -> Bool {
  if mishap is some(:disk_error(changes)) { Fs.failing_changes = [changes] }
  if mishap is some(:power_cut(changes)) { Disk.power_loss_after = changes }
  is_confirmed = goes_through(() => {
    if writing == :append { append("secret,") } else { rewrite("secret,") }
  })

  expect is_confirmed or mishap is not none
  had_error = mishap is some(:disk_error(_)) and Fs.failing_changes.is_empty()
  Fs.failing_changes = []
  if mishap is some(:power_cut(changes)) { Disk.restart(changes) }
  had_error and is_confirmed
}

// If chmod or chown fails, std warns and goes on with a file that nobody has more access to.
fn expect_no_more_than(access: Access) {
  for name in io.list_names("q") {
    file = file_details.metadata("q/{name}", false) else panic("it was listed")
    expect file.mode == 0o600
      or (file.mode == access.mode and (file.group == access.group or access == :everyone))
  }
}

// The files in use give exactly this access, and no leftover shows anything to an outsider.
fn expect_access(access: Access) {
  head = open("q").head
  for name in io.list_names("q") {
    file = file_details.metadata("q/{name}", false) else panic("it was listed")
    if name == head_name or (name == head.log.file_name and head.size > 0) {
      expect (file.mode, file.group) == (access.mode, access.group)
    } else if file.size > 0 {
      expect (file.mode, file.group) == (access.mode, access.group) or file.mode == 0o600
    }
  }
}

test "only the owner changes who may use the files" (first: Access, steps: List<Step>) {
  create("q")
  grant(first)
  var granted = first
  for step in steps {
    match step {
      :grant(access) => {
        grant(access)
        granted = access
      }
      :write(writing, mishap) => {
        is_error_passed_over = write_despite(writing, mishap)
        if is_error_passed_over {
          expect_no_more_than(granted)
          grant(granted)
        }
      }
    }

    expect_access(granted)
  }
}
