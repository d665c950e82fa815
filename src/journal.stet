// Bytes in a folder, which can be added to all or nothing.
//
// The bytes are in the file `log`. The file `head` says how many of them count, and has their
// checksum. An append writes and syncs the log, and then replaces the head by a rename, which is
// the moment when it happens. So whatever lies past the head's size is half-written and is ignored,
// and whatever is wrong before it is damage and is reported.
import bytes { Bytes }
import crc
import io

const head_name = "head"
const log_name = "log"

data Head { size: Size, checksum: u32 }
Head is Bytes { is_saved = true }

pub data Missing {}
pub data Damaged { file: Text }

// The head couldn't be saved for certain, so the change may or may not have happened.
pub data Unconfirmed { cause: io.Error }

// Other processes wait to open the journal until this is dropped.
pub type Journal { folder: io.Folder, lock: io.Lock, head: Head }

// Makes an empty journal, unless there's one already.
pub fn create(path: Path) {
  folder = io.Folder.open_or_create(path)
  _lock = folder.lock()
  if read_head(folder) is none { save_head(folder, Head { size: 0, checksum: 0 }) }
}

pub fn open(path: Path) -> Journal {
  folder = io.Folder.open_to_edit(path) catch io.Error { reason: :missing, .. } { fail Missing {} }
  lock = folder.lock()
  head = read_head(folder) else fail Missing {}
  Journal { folder, lock, head }
}

// Returns all that has been appended.
pub fn Journal.contents(self) -> List<u8> {
  if @head.size == 0 { return [] }

  log = @folder.open(log_name) catch io.Error { reason: :missing, .. } { fail @damage() }
  if log.size() < @head.size { fail @damage() }
  contents = log.read_exact(0, @head.size) else fail @damage()
  if crc.crc32c(0, contents) != @head.checksum { fail @damage() }
  contents
}

// The failure for a log that doesn't hold what it should.
pub fn Journal.damage(self) -> Damaged { Damaged { file: @folder.name_of(log_name) } }

// If this fails, drop the journal and open it again before another change.
pub fn Journal.append(edit self, record: [u8]) {
  claim before save_head(_, _) { io.File.sync returned _ }
  claim after io.File.sync(_) returned _ { io.File.write_at never called }
  claim if succeeds { save_head returned _ }

  log = @folder.open_to_write(log_name)

  // Writing over what's left isn't enough. After a failed sync, a block that was new may never
  // reach the disk again until it has been cut off.
  log.resize(@head.size)
  log.write_at(@head.size, record)
  log.sync()

  head = Head { size: @head.size + record.size, checksum: crc.crc32c(@head.checksum, record) }
  save_head(@folder, head)
  @head = head
}

// The head's own checksum comes first in its file.
fn save_head(folder: io.Folder, head: Head) {
  claim if succeeds { io.Folder.save(durable: true) returned _ }

  body = bytes.encode(head)
  folder.save(head_name, concat([crc.crc32c(0, body).le_bytes(), body])) catch cause {
    fail Unconfirmed { cause }
  }
}

// Returns none if the folder has no journal.
fn read_head(folder: io.Folder) -> Head? {
  damaged = Damaged { file: folder.name_of(head_name) }
  saved = folder.read(head_name) catch io.Error { reason: :missing, .. } {
    // The head is made first and never removed, so a log without one mustn't be started afresh.
    if folder.exists(log_name) { fail damaged }
    return none
  }

  checksum = saved.le32(0) else fail damaged
  if checksum != crc.crc32c(0, saved[4..]) { fail damaged }
  head = bytes.try_decode<Head>(saved[4..]) else fail damaged

  // Its writer may have been killed between the rename and the sync. No answer may rest on a head
  // that a power cut could still take back.
  folder.sync()
  head
}
