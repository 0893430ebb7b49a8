// A list of lines, kept in a folder, that a crash can't leave half changed.
//
// The lines are in the log, which is only added to. A second file, the head, says how much of the
// log is committed and what its checksum is. An append syncs its line and then replaces the head,
// which is atomic, so that's the moment at which the line is committed.
//
// So a crash leaves at most one line past the head's size, which was never acknowledged and can go.
// A second line there means that the head is an old one. That's damage, and is reported, as is
// whatever is wrong before the head's size, even in the last line.
import crc
import io
import json { Json }

const log_name = "changes.jsonl"
const head_name = "head.json"

// This is found where one of the store's lines follows another, and nowhere else.
const line_boundary = "\n\{\"change\":"

data Head { size: Size, crc32: u32 }
Head is Json { is_saved = true }

pub table JournalError | message: Str {
  no_journal           | "there's no meet here"
  missing_head         | "head.json is missing"
  invalid_head         | "head.json can't be understood"
  short_log            | "changes.jsonl is missing or has been cut short"
  wrong_checksum       | "changes.jsonl doesn't match the checksum in head.json"
  stale_head           | "head.json is older than changes.jsonl, and leaves out saved changes"
}

// One run's turn at changing the journal. Other writers wait until it's dropped.
pub type Writer { folder: Path, lock: io.Lock, log: io.File, head: Head }

// Makes an empty journal, unless the folder has one. The head is made before the log, so that a log
// without a head can only mean damage.
pub fn create(folder: Path) {
  io.make_folders(folder)
  _lock = io.lock("{folder}/")
  _ = read_head(folder) catch JournalError.no_journal {
    return save_head(folder, Head { size: 0, crc32: 0 })
  }
}

// Returns the committed lines. It needs no lock, since committed bytes never change.
pub fn read(folder: Path) -> List<u8> {
  claim never uses files except [files.read]

  head = read_head(folder)
  (lines, leftover) = read_log(folder, head)

  // Writers may have added those lines since the head was read, but then they've replaced it too.
  if has_second_line(leftover) and read_head(folder) == head { fail JournalError.stale_head }
  lines
}

// Waits for the turn, recovers from any crash, and returns the committed lines too.
pub fn open(folder: Path) -> (Writer, List<u8>) {
  lock = io.lock("{folder}/") catch io.Error { reason: :missing, .. } {
    fail JournalError.no_journal
  }

  head = read_head(folder)
  (lines, leftover) = read_log(folder, head)
  if has_second_line(leftover) { fail JournalError.stale_head }

  // Both steps of recovery are safe to repeat. Opening the log syncs the folder, which makes the
  // head durable if its writer was killed just after replacing it. Then any uncommitted end goes.
  log = io.open_to_write("{folder}/{log_name}")
  if log.size() > head.size { log.resize(head.size) }

  (Writer { folder, lock, log, head }, lines)
}

// The line is durable when this returns. After a failure it may or may not be committed, so this
// ends the turn, and the next one finds out which.
pub fn Writer.append(take self, line: Str) {
  require not line.has('\n')
  claim before io.save(_, _, _) { last io.File.sync returned _ }
  claim before io.File.write_at(_, at, written) {
    at == old @head.size and written == "{line}\n".bytes
  }

  claim before io.File.sync(_) { last io.File.write_at returned _ }
  claim if succeeds { io.save returned _ }

  record = "{line}\n"
  @log.write_at(@head.size, record)
  @log.sync()
  save_head(@folder, Head { size: @head.size + record.size, crc32: crc.crc32(@head.crc32, record) })
}

fn save_head(folder: Path, head: Head) { io.save("{folder}/{head_name}", json.encode(head) + "\n") }

fn read_head(folder: Path) -> Head {
  // Looking for the log first keeps a journal that's being created from seeming to be damaged.
  has_log = io.exists("{folder}/{log_name}")
  saved = io.read("{folder}/{head_name}") catch io.Error { reason: :missing, .. } {
    fail if has_log { JournalError.missing_head } else { JournalError.no_journal }
  }

  json.decode_saved<Head>(saved) catch _ { fail JournalError.invalid_head }
}

// Returns the log's committed lines, and whatever comes after them.
fn read_log(folder: Path, head: Head) -> (List<u8>, List<u8>) {
  claim if succeeds {
    result.0.size == head.size and crc.crc32(0, result.0) == head.crc32
  }

  // A new journal has no log yet.
  var lines = io.read("{folder}/{log_name}") catch io.Error { reason: :missing, .. } { List<u8>() }
  if lines.size < head.size { fail JournalError.short_log }
  leftover = lines.split_off(head.size)
  if crc.crc32(0, lines) != head.crc32 { fail JournalError.wrong_checksum }
  (lines, leftover)
}

// Counting line ends would mistake some crashes for damage. A power cut can leave garbage in a
// line, or leave it on top of a longer one that recovery had cut off.
fn has_second_line(leftover: [u8]) -> Bool { leftover.contains(line_boundary) }
