// A list of lines, kept in a folder, that a crash can't leave half changed.
//
// The lines are in the log, which is only added to. A second file, the head, says how much of the
// log is committed and what its checksum is. An append syncs its line and then replaces the head,
// which is atomic, so that's the moment at which the line is committed.
//
// So recovery never has to guess. Whatever lies past the head's size was never acknowledged, and
// can go. Whatever is wrong before it is damage, even in the last line, and is reported.
import crc
import io
import json { Json }

const log_name = "changes.jsonl"
const head_name = "head.json"

data Head { size: Size, crc32: u32 }
Head is Json { is_saved = true }

pub table JournalError | message: Str {
  no_journal           | "there's no meet here"
  missing_head         | "head.json is missing"
  invalid_head         | "head.json can't be understood"
  short_log            | "changes.jsonl is missing or has been cut short"
  wrong_checksum       | "changes.jsonl doesn't match the checksum in head.json"
}

// One run's turn at changing the journal. Other writers wait until it's dropped.
pub type Writer { folder: Path, lock: io.Lock, log: io.File, head: Head }

// Makes an empty journal, unless the folder has one. The head is made before the log, so that a log
// without a head can only mean damage.
pub fn create(folder: Path) {
  io.make_folders(folder)
  _lock = io.lock("{folder}/")
  _ = read_head(folder) catch JournalError.no_journal {
    return save_head(folder, Head { size: 0, crc32: 0 })
  }
}

// Returns the committed lines. It needs no lock, since committed bytes never change.
pub fn read(folder: Path) -> List<u8> {
  claim never uses files except [files.read]

  read_committed(folder, read_head(folder))
}

// Waits for the turn, recovers from any crash, and returns the committed lines too.
pub fn open(folder: Path) -> (Writer, List<u8>) {
  lock = io.lock("{folder}/") catch io.Error { reason: :missing, .. } {
    fail JournalError.no_journal
  }

  head = read_head(folder)
  lines = read_committed(folder, head)

  // Both steps of recovery are safe to repeat. Opening the log syncs the folder, which makes the
  // head durable if its writer was killed just after replacing it. Then any uncommitted end goes.
  log = io.open_to_write("{folder}/{log_name}")
  if log.size() > head.size { log.resize(head.size) }

  (Writer { folder, lock, log, head }, lines)
}

// The line is durable when this returns. After a failure it may or may not be committed, so this
// ends the turn, and the next one finds out which.
pub fn Writer.append(take self, line: Str) {
  require not line.has('\n')
  claim before io.save(_, _, _) { last io.File.sync returned _ }
  claim before io.File.write_at(_, at, written) {
    at == old @head.size and written == "{line}\n".bytes
  }

  claim before io.File.sync(_) { last io.File.write_at returned _ }
  claim if succeeds { io.save returned _ }

  record = "{line}\n"
  @log.write_at(@head.size, record)
  @log.sync()
  save_head(@folder, Head { size: @head.size + record.size, crc32: crc.crc32(@head.crc32, record) })
}

fn save_head(folder: Path, head: Head) { io.save("{folder}/{head_name}", json.encode(head) + "\n") }

fn read_head(folder: Path) -> Head {
  // Looking for the log first keeps a journal that's being created from seeming to be damaged.
  has_log = io.exists("{folder}/{log_name}")
  saved = io.read("{folder}/{head_name}") catch io.Error { reason: :missing, .. } {
    fail if has_log { JournalError.missing_head } else { JournalError.no_journal }
  }

  json.decode_saved<Head>(saved) catch _ { fail JournalError.invalid_head }
}

fn read_committed(folder: Path, head: Head) -> List<u8> {
  claim if succeeds {
    result.size == head.size and crc.crc32(0, result) == head.crc32
  }

  lines = read_log_start(folder, head.size) else fail JournalError.short_log
  if crc.crc32(0, lines) != head.crc32 { fail JournalError.wrong_checksum }
  lines
}

// Returns none if the log has fewer bytes than that.
fn read_log_start(folder: Path, size: Size) -> List<u8>? {
  if size == 0 { return some([]) }  // The log may not have been made yet.
  log = io.open("{folder}/{log_name}") catch io.Error { reason: :missing, .. } { return none }
  if log.size() < size { return none }
  log.read_exact(0, size)
}
