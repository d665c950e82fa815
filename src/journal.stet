// Bytes in a folder, which can be added to or replaced, all or nothing.
//
// The bytes are in a log file. The file `head` says which log that is, how many of its bytes count,
// and what their checksum is. A change writes and syncs a log, and then replaces the head by a
// rename, which is the moment when it happens. So whatever lies past the head's size is
// half-written and is ignored, and whatever is wrong before it is damage and is reported.
import bytes { Bytes }
import crc
import io

const head_name = "head"

// Two names take turns, so that a rewrite never touches the log that's in use.
table LogFile | file_name: Str {
  a           | "log.a"
  b           | "log.b"
}

data Head { log: LogFile, size: Size, checksum: u32 }
Head is Bytes { is_saved = true }

pub data Missing {}
pub data Damaged { file: Text }

// The head couldn't be saved for certain, so the change may or may not have happened.
pub data Unconfirmed { cause: io.Error }

// Other processes wait to open the journal until this is dropped.
pub type Journal { folder: io.Folder, lock: io.Lock, head: Head }

// Makes an empty journal, unless there's one already.
pub fn create(path: Path) {
  folder = io.Folder.open_or_create(path)
  _lock = folder.lock()
  if read_head(folder) is none { save_head(folder, Head { log: :a, size: 0, checksum: 0 }) }
}

pub fn open(path: Path) -> Journal {
  folder = io.Folder.open_to_edit(path) catch io.Error { reason: :missing, .. } { fail Missing {} }
  lock = folder.lock()
  head = read_head(folder) else fail Missing {}
  Journal { folder, lock, head }
}

// Returns what the last rewrite saved, and all that has been appended since.
pub fn Journal.contents(self) -> List<u8> {
  if @head.size == 0 { return [] }

  log = @folder.open(@head.log.file_name) catch io.Error { reason: :missing, .. } { fail @damage() }
  if log.size() < @head.size { fail @damage() }
  contents = log.read_exact(0, @head.size) else fail @damage()
  if crc.crc32c(0, contents) != @head.checksum { fail @damage() }
  contents
}

// The failure for a log that doesn't hold what it should.
pub fn Journal.damage(self) -> Damaged { Damaged { file: @folder.name_of(@head.log.file_name) } }

// If this fails, drop the journal and open it again before another change.
pub fn Journal.append(edit self, record: [u8]) {
  claim before save_head(_, _) { io.File.sync returned _ }
  claim after io.File.sync(_) returned _ { io.File.write_at never called }
  claim if succeeds { save_head returned _ }

  log = @folder.open_to_write(@head.log.file_name)

  // Writing over what's left isn't enough. After a failed sync, a block that was new may never
  // reach the disk again until it has been cut off.
  log.resize(@head.size)
  log.write_at(@head.size, record)
  log.sync()

  head = Head {
    log: @head.log,
    size: @head.size + record.size,
    checksum: crc.crc32c(@head.checksum, record),
  }

  save_head(@folder, head)
  @head = head
}

// Replaces the contents. If this fails, drop the journal, as after `append`.
pub fn Journal.rewrite(edit self, contents: [u8]) {
  // The old log goes only when nothing can lead to it any more.
  claim before io.Folder.remove(_, _, _) { save_head returned _ }

  previous = @head.log
  log: LogFile = if previous == :a { :b } else { :a }
  @folder.save(log.file_name, contents)

  head = Head { log, size: contents.size, checksum: crc.crc32c(0, contents) }
  save_head(@folder, head)
  @head = head
  @folder.remove(previous.file_name)
}

// The head's own checksum comes first in its file.
fn save_head(folder: io.Folder, head: Head) {
  claim if succeeds { io.Folder.save(durable: true) returned _ }

  body = bytes.encode(head)
  folder.save(head_name, concat([crc.crc32c(0, body).le_bytes(), body])) catch cause {
    fail Unconfirmed { cause }
  }
}

// Returns none if the folder has no journal.
fn read_head(folder: io.Folder) -> Head? {
  damaged = Damaged { file: folder.name_of(head_name) }
  saved = folder.read(head_name) catch io.Error { reason: :missing, .. } {
    // The head is made first and never removed, so a log without one mustn't be started afresh.
    if LogFile.all.any(log => folder.exists(log.file_name)) { fail damaged }
    return none
  }

  checksum = saved.le32(0) else fail damaged
  if checksum != crc.crc32c(0, saved[4..]) { fail damaged }
  head = bytes.try_decode<Head>(saved[4..]) else fail damaged

  // Its writer may have been killed between the rename and the sync. No answer may rest on a head
  // that a power cut could still take back.
  folder.sync()
  head
}
