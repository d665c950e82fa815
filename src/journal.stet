// Bytes in a folder, which can be added to or replaced, all or nothing.
//
// The bytes are in a log file. The file `head` says which log that is, how many of its bytes count,
// and what their checksum is. A change writes and syncs a log, and then replaces the head by a
// rename, which is the moment when it happens. So whatever lies past the head's size is
// half-written and is ignored, and whatever is wrong before it is damage and is reported.
import bytes { Bytes }
import crc
import io

const head_name = "head"

// A longer pause leaves the lock free while commands wait, and with a shorter one they take more of
// the processors from the one that's working. On four cores this suits 500 commands at once, but a
// thousand slow the queue sharply (slow/crowd.sh).
const retry_pause = 5ms

const long_wait = 10s

// Two names take turns, so that a rewrite never touches the log that's in use.
table LogFile | file_name: Str {
  a           | "log.a"
  b           | "log.b"
}

data Head { log: LogFile, size: Size, checksum: u32 }
Head is Bytes { is_saved = true }

// These are the bytes of the log that count.
spec fn Head.describes(self, contents: [u8]) -> Bool {
  @size == contents.size and @checksum == crc.crc32c_of(0, contents)
}

pub data Missing {}
pub data Damaged { file: Text }

// The head couldn't be saved for certain, so the change may or may not have happened.
pub data Unconfirmed { cause: io.Error }

// Other processes wait to open the journal until this is dropped.
pub type Journal { folder: io.Folder, lock: io.Lock, head: Head }

// Makes an empty journal, unless there's one already.
pub fn create(path: Path) {
  claim never uses files except [io.Folder.open_or_create, io.Folder.lock, read_head, save_head]
  claim before read_head(_) { io.Folder.lock(shared: false) returned _ }
  claim before save_head(_, head) { last read_head returned none and head.describes([]) }

  folder = io.Folder.open_or_create(path)
  _lock = wait_for_turn(folder)
  if read_head(folder) is none { save_head(folder, Head { log: :a, size: 0, checksum: 0 }) }
}

pub fn open(path: Path) -> Journal {
  claim never uses files except [io.Folder.open_to_edit, io.Folder.lock, read_head]

  // The head is read under the lock, which no other process shares.
  claim before read_head(_) { io.Folder.lock(shared: false) returned _ }
  claim if succeeds { last read_head returned some(head) and head == result.head }

  folder = io.Folder.open_to_edit(path) catch io.Error { reason: :missing, .. } { fail Missing {} }
  lock = wait_for_turn(folder)
  head = read_head(folder) else fail Missing {}
  Journal { folder, lock, head }
}

// Whoever tries first after a turn ends goes next, so all must try equally often. Left to wait by
// itself, `Folder.lock` tries less and less often, which favors whoever came last.
fn wait_for_turn(folder: io.Folder) -> io.Lock {
  started = Clock.monotonic()
  var is_reported = false
  loop {
    if try_lock(folder) is some(lock) { return lock }

    if not is_reported and Clock.monotonic() - started >= long_wait {
      Log.line("returnq: still waiting for other commands to finish")
      is_reported = true
    }

    if Timer.sleep(retry_pause) is not :woke { fail folder.error("", :canceled) }
  }
}

fn try_lock(folder: io.Folder) -> io.Lock? {
  folder.lock(wait: 0s) catch io.Error { reason: :busy, .. } { none }
}

// Returns what the last rewrite saved, and all that has been appended since.
pub fn Journal.contents(self) -> List<u8> {
  claim never uses files except [files.read]
  claim every log: List<u8> {
    if io.holds(@folder.name_of(@head.log.file_name), log) {
      if succeeds {
        result == log.first_items(@head.size) and result.size == @head.size
      }
    }
  }

  claim if succeeds and @head.size > 0 { @head.describes(result) }
  claim every log: List<u8> {
    if io.holds(@folder.name_of(@head.log.file_name), log)
        and io.Folder.open returned _
        and @head.describes(log.first_items(@head.size)) {
      never fails Damaged(_)
    }
  }

  if @head.size == 0 { return [] }

  log = @folder.open(@head.log.file_name) catch io.Error { reason: :missing, .. } { fail @damage() }
  if log.size() < @head.size { fail @damage() }
  contents = log.read_exact(0, @head.size) else fail @damage()
  if crc.crc32c(0, contents) != @head.checksum { fail @damage() }
  contents
}

// The failure for a log that doesn't hold what it should.
pub fn Journal.damage(self) -> Damaged { Damaged { file: @folder.name_of(@head.log.file_name) } }

// If this fails, drop the journal and open it again before another change.
pub fn Journal.append(edit self, entry: [u8]) {
  // The entry goes right after the bytes that count, and none of those is touched.
  claim never uses files except [
    Journal.make_empty,
    io.Folder.open_to_write,
    io.File.resize,
    io.File.write_at,
    io.File.sync,
    save_head,
  ]
  claim before io.Folder.open_to_write(_, name, _, _, durable) {
    name == (old @head).log.file_name and durable
  }

  claim before Journal.make_empty(_, _) { io.Folder.open_to_write never called }
  claim before io.File.resize(_, size) { size == old @head.size and io.File.write_at never called }
  claim before io.File.write_at(_, at, data) {
    io.File.resize returned _ and at == old @head.size and data == entry
  }

  // It's on the disk before the head counts it.
  claim before io.File.sync(_) { io.File.write_at returned _ }
  claim before save_head(_, _) { io.File.sync returned _ }
  claim after io.File.sync(_) returned _ { io.File.write_at never called }
  claim before save_head(_, head) {
    head.log == old @head.log and every earlier: List<u8> {
      if (old @head).describes(earlier) { head.describes(earlier + entry) }
    }
  }

  claim if succeeds { save_head(head: @head) returned _ }
  claim if fails io.Error(_) { save_head never called }

  if @head.size == 0 { @make_empty(@head.log) }
  log = @folder.open_to_write(@head.log.file_name)

  // Writing over what's left isn't enough. After a failed sync, a block that was new may never
  // reach the disk again until it has been cut off.
  log.resize(@head.size)
  log.write_at(@head.size, entry)
  log.sync()

  head = Head {
    log: @head.log,
    size: @head.size + entry.size,
    checksum: crc.crc32c(@head.checksum, entry),
  }

  save_head(@folder, head)
  @head = head
}

// Replaces the contents. If this fails, drop the journal, as after `append`.
pub fn Journal.rewrite(edit self, contents: [u8]) {
  // The log that's in use isn't written, and the new one is on the disk before the head names it.
  claim never uses files except [Journal.make_empty, io.Folder.save, io.Folder.remove]
  claim before io.Folder.save(_, name, _, _, _) {
    name != (old @head).log.file_name and save_head never returned _
  }

  claim before save_head(_, head) {
    head.describes(contents)
      and last io.Folder.save(_, name, data, _, durable) returned _
      and name == head.log.file_name
      and data == contents
      and durable
  }

  claim if succeeds { save_head(head: @head) returned _ }

  // The old log goes only when nothing can lead to it any more, and the new one stays once it's
  // saved.
  claim before io.Folder.remove(_, name, _) {
    if name == (old @head).log.file_name {
      save_head returned _
    } else {
      name != head_name and io.Folder.save never called
    }
  }

  previous = @head.log
  log: LogFile = if previous == :a { :b } else { :a }
  @make_empty(log)
  @folder.save(log.file_name, contents)

  head = Head { log, size: contents.size, checksum: crc.crc32c(0, contents) }
  save_head(@folder, head)
  @head = head
  @folder.remove(previous.file_name)
}

// Starts a log afresh, for the same people as the log that's in use, or as the head if there's none
// yet. Otherwise it would get the umask and group of whoever happened to run this command.
fn Journal.make_empty(self, log: LogFile) {
  proved require log != @head.log or @head.size == 0  // None of its bytes count.
  claim never uses files except [io.Folder.remove, io.Folder.create_new]
  claim before io.Folder.remove(_, name, _) { name == log.file_name }
  claim before io.Folder.create_new(_, name, _, _, _) { name == log.file_name }

  predecessor = if @head.size == 0 { head_name } else { @head.log.file_name }
  @folder.remove(log.file_name, durable: false)
  _ = @folder.create_new(log.file_name, replacing: predecessor)
}

// The head's own checksum comes first in its file.
spec fn Head.is_saved_as(self, saved: [u8]) -> Bool {
  saved.size >= 4
    and little_endian(saved[..4]) == crc.crc32c_of(0, saved[4..])
    and bytes.spells(saved[4..], self)
}

fn save_head(folder: io.Folder, head: Head) {
  claim never uses files except [io.Folder.save]
  claim io.Folder.save.calls.size <= 1
  claim if succeeds {
    any io.Folder.save(_, name, saved, _, durable) returned _ {
      name == head_name and head.is_saved_as(saved) and durable
    }
  }

  body = bytes.encode(head)
  folder.save(head_name, concat([crc.crc32c(0, body).le_bytes(), body])) catch cause {
    fail Unconfirmed { cause }
  }
}

// Returns none if the folder has no journal.
fn read_head(folder: io.Folder) -> Head? {
  claim never uses files except [files.read, io.Folder.sync]
  claim before io.Folder.read(_, name, _) { name == head_name }
  claim every io.Folder.read(_, _, _) returned saved {
    every head: Head {
      if head.is_saved_as(saved) { fails io.Error or (succeeds and result == head) }
    }
  }

  claim if succeeds and result is none { io.Folder.read failed io.Error { reason: :missing, .. } }
  claim if succeeds and result is not none { io.Folder.read returned _ }
  claim if succeeds and result is not none { io.Folder.sync(path: "") returned _ }

  damaged = Damaged { file: folder.name_of(head_name) }
  saved = folder.read(head_name) catch io.Error { reason: :missing, .. } {
    // The head is made first and never removed, so a log without one mustn't be started afresh.
    if LogFile.all.any(log => folder.exists(log.file_name)) { fail damaged }
    return none
  }

  checksum = saved.le32(0) else fail damaged
  if checksum != crc.crc32c(0, saved[4..]) { fail damaged }
  head = bytes.try_decode<Head>(saved[4..]) else fail damaged

  // Its writer may have been killed between the rename and the sync. No answer may rest on a head
  // that a power cut could still take back.
  folder.sync()
  head
}
