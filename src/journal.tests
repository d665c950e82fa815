import system { FakeDisk }

with Fs, Disk, FileInfo, FileControl = FakeDisk.new()

fn append(record: Str) {
  var journal = open("q")
  journal.append(record)
}

fn rewrite(text: Str) {
  var journal = open("q")
  journal.rewrite(text)
}

fn contents() -> Text { open("q").contents().utf8_lossy() }

fn create_with_two_records() {
  create("q")
  append("one,")
  append("two,")
}

test "what was appended reads back, and creating the journal again keeps it" {
  expect open("q") fails Missing {}
  create("q")
  expect contents() == ""
  create_with_two_records()
  create("q")
  expect contents() == "one,two,"
}

test "a half-written record is ignored, and the next append cuts it off" {
  create_with_two_records()
  Fs.files["q/log.a"] = copy "one,two,a long record that was cut sh".bytes
  expect contents() == "one,two,"
  append("three,")
  expect Fs.files["q/log.a"] == "one,two,three,".bytes
}

test "any flipped bit or lost end is reported as damage" {
  create_with_two_records()
  name = each("q/head", "q/log.a")
  whole = copy Fs.files[name]
  for at in 0..whole.size {
    Fs.files[name] = copy whole[..at]
    expect contents() fails Damaged { file: name }
    for bit in 0..8 {
      var flipped = copy whole
      flipped[at] ^= u8(1 << bit)
      Fs.files[name] = flipped
      expect contents() fails Damaged { file: name }
    }
  }
}

test "a missing file is damage, and not an empty journal" {
  create_with_two_records()
  name = each("q/head", "q/log.a")
  io.remove("q/{name.trim_prefix("q/")}")
  create("q") catch _ {}
  expect contents() fails Damaged { file: name }
}

test "a power cut during an append keeps all of it or none" {
  create_with_two_records()
  record = "x".repeat(10_000)
  Disk.garbles_torn_writes = true
  Disk.power_loss_after = each(0..16)
  is_confirmed = {
    append(record)
    true
  } catch _ {
    false
  }

  Disk.restart(each(0..10))
  expect contents() == "one,two,{record}" or (not is_confirmed and contents() == "one,two,")
}

test "an append that follows a failed one survives a power cut" {
  create_with_two_records()
  Fs.failing_changes = [each(0..12)]
  append("x".repeat(10_000)) catch _ {}
  Fs.failing_changes = []
  expected = contents() + "y".repeat(10_000)
  append("y".repeat(10_000))
  Disk.restart(each(0..10))
  expect contents() == expected
}

test "a rewrite replaces the contents, and leaves one log" {
  create_with_two_records()
  rewrite("both,")
  append("three,")
  expect contents() == "both,three," and io.list_names("q") == ["head", "log.b"]
  rewrite("all,")
  expect contents() == "all," and io.list_names("q") == ["head", "log.a"]
}

test "a power cut during a rewrite leaves the old contents or the new" {
  create_with_two_records()
  Disk.garbles_torn_writes = true
  Disk.power_loss_after = each(0..24)
  is_confirmed = {
    rewrite("both,")
    true
  } catch _ {
    false
  }

  Disk.restart(each(0..10))
  expect contents() == "both," or (not is_confirmed and contents() == "one,two,")

  rewrite("again,")
  expect contents() == "again,"
}
