// A list of lines, kept in a folder, that a crash can't leave half changed.
//
// The lines are in the log, which is only added to. A second file, the head, says how much of the
// log is committed and what its checksum is. An append syncs its line and then replaces the head,
// which is atomic, so that's the moment at which the line is committed.
//
// So a crash leaves at most one line past the head's size, which was never acknowledged and can go.
// A second line there means that the head is an old one. That's damage, and is reported, as is
// whatever is wrong before the head's size, even in the last line.
import crc
import io
import json { Json }

fn log_in(folder: Path) -> Path { "{folder}/changes.jsonl" }
fn head_in(folder: Path) -> Path { "{folder}/head.json" }
fn lock_in(folder: Path) -> Path { "{folder}/" }  // the folder itself

// This is found where one of the store's lines follows another, and nowhere else.
const line_boundary = "\n\{\"change\":"

data Head { size: Size, crc32: u32 }
Head is Json { is_saved = true }

pub table JournalError | message: Str {
  no_journal           | "there's no meet here"
  missing_head         | "head.json is missing"
  invalid_head         | "head.json can't be understood"
  short_log            | "changes.jsonl is missing or has been cut short"
  wrong_checksum       | "changes.jsonl doesn't match the checksum in head.json"
  stale_head           | "head.json is older than changes.jsonl, and leaves out saved changes"
}

// One run's turn at changing the journal. Other writers wait until it's dropped.
pub type Writer {
  folder: Path,
  lock: io.Lock,
  head: Head,
  pub readonly lines: ProofOnly<List<u8>>,  // those that are committed
}
  claim describes(@head, @lines)

spec fn describes(head: Head, lines: [u8]) -> Bool {
  head.size == lines.size and head.crc32 == crc.crc32_of(0, lines)
}

// The folder's lock has been taken, and not as one that others can share.
spec fn has_turn(folder: Path) -> Bool {
  any io.lock(locked, _, is_shared) returned _ { locked == lock_in(folder) and not is_shared }
}

// Makes an empty journal, unless the folder has one. The head is made before the log, so that a log
// without a head can only mean damage.
pub fn create(folder: Path) {
  claim before save_head(saved_in, head) {
    saved_in == folder and describes(head, []) and read_head failed JournalError.no_journal
  }

  claim before read_head(_) { has_turn(folder) }
  claim before io.make_folders(made, is_durable) { made == folder and is_durable }
  claim never uses files except [files.read, io.make_folders, io.lock, save_head]

  io.make_folders(folder)
  _lock = io.lock(lock_in(folder))
  _ = read_head(folder) catch JournalError.no_journal {
    return save_head(folder, Head { size: 0, crc32: 0 })
  }
}

// Returns the committed lines. It needs no lock, since committed bytes never change.
pub fn read(folder: Path) -> List<u8> {
  claim never uses files except [files.read]
  claim if succeeds {
    any read_log(from, head) returned log {
      from == folder and result == log.0 and read_head(folder) returned head
    }
  }

  // A second line past the head is only let through if the head has changed meanwhile.
  claim if succeeds {
    after read_log(_, head) returned log {
      not has_second_line(log.1) or any read_head(_) returned later { later != head }
    }
  }

  head = read_head(folder)
  (lines, leftover) = read_log(folder, head)

  // Writers may have added those lines since the head was read, but then they've replaced it too.
  if has_second_line(leftover) and read_head(folder) == head { fail JournalError.stale_head }
  lines
}

// Waits for the turn, and returns the committed lines too. It changes no file.
pub fn open(folder: Path) -> (Writer, List<u8>) {
  claim before read_head(_) { has_turn(folder) }
  claim before read_log(from, head) { from == folder and last read_head(folder) returned head }
  claim if succeeds {
    last read_log returned log and result.1 == log.0 and result.0.lines == log.0
  }

  claim if succeeds { result.0.folder == folder and io.sync(folder) returned _ }

  // A writer cuts off what's past the head, so there's none if that includes a second line.
  claim if succeeds { last read_log returned log and not has_second_line(log.1) }
  claim never uses files except [files.read, io.lock, io.sync]

  lock = io.lock(lock_in(folder)) catch io.Error { reason: :missing, .. } {
    fail JournalError.no_journal
  }

  head = read_head(folder)
  (lines, leftover) = read_log(folder, head)
  if has_second_line(leftover) { fail JournalError.stale_head }

  // This makes the head durable if its writer was killed just after replacing it. Even a refusal
  // needs that, since it's how a `withdraw` that's run again says that the first one was saved.
  io.sync(folder)

  (Writer { folder, lock, head, lines: proof_only(lines) }, lines)
}

// The line takes the place of anything that a crash left, and is durable when this returns. After a
// failure it may or may not be committed, so this ends the turn, and the next one finds out which.
pub fn Writer.append(take self, line: Str) {
  require not line.has('\n')
  claim before io.save(_, _, _) { last io.File.sync returned _ }
  claim before io.File.write_at(file, at, written) {
    file.name == log_in(old @folder).display()
      and at == old @head.size
      and written == "{line}\n".bytes
  }

  claim before io.File.sync(file) {
    file.name == log_in(old @folder).display() and last io.File.write_at returned _
  }

  claim if succeeds { io.save returned _ }

  // The new head has the size and the checksum of the earlier lines followed by this one.
  claim before save_head(folder, head) {
    folder == old @folder and describes(head, old @lines + line.bytes + ['\n'])
  }

  // A new log's name is durable before a head covers any of it.
  claim before io.open_to_write(path, may_create, is_durable) {
    path == log_in(old @folder) and may_create and (is_durable or old @head.size > 0)
  }

  // Recovery never erases a committed byte.
  claim before io.File.resize(_, size) { size == old @head.size and io.File.write_at never called }
  claim never uses files except [
    io.open_to_write,
    io.File.size,
    io.File.resize,
    io.File.write_at,
    io.File.sync,
    save_head,
  ]

  log = io.open_to_write(log_in(@folder), durable: @head.size == 0)
  if log.size() > @head.size { log.resize(@head.size) }

  record = "{line}\n"

  // Carrying on from the old checksum gives the checksum of the whole log.
  proof crc.crc32_of_concatenation(0, @lines, record.bytes)
  log.write_at(@head.size, record)
  log.sync()
  save_head(@folder, Head { size: @head.size + record.size, crc32: crc.crc32(@head.crc32, record) })
}

fn save_head(folder: Path, head: Head) {
  claim never uses files except [io.save]
  claim before io.save(path, saved, is_durable) {
    path == head_in(folder) and json.means_as_saved(saved, head) and is_durable
  }

  io.save(head_in(folder), json.encode(head) + "\n")
}

fn read_head(folder: Path) -> Head {
  claim if succeeds {
    last io.read(path, _) returned saved
      and path == head_in(folder)
      and json.means_as_saved(json.unmarked(saved), result)
  }

  // Looking for the log first keeps a journal that's being created from seeming to be damaged.
  has_log = io.exists(log_in(folder))
  saved = io.read(head_in(folder)) catch io.Error { reason: :missing, .. } {
    fail if has_log { JournalError.missing_head } else { JournalError.no_journal }
  }

  json.decode_saved<Head>(saved) catch _ { fail JournalError.invalid_head }
}

// Returns the log's committed lines, and whatever comes after them.
fn read_log(folder: Path, head: Head) -> (List<u8>, List<u8>) {
  claim if succeeds { describes(head, result.0) }
  claim if succeeds {
    (last io.read(path, _) returned log and path == log_in(folder) and log == result.0 + result.1)
      or (io.read failed io.Error { reason: :missing, .. }
        and result.0.is_empty()
        and result.1.is_empty())
  }

  // A new journal has no log yet.
  var lines = io.read(log_in(folder)) catch io.Error { reason: :missing, .. } { List<u8>() }
  if lines.size < head.size { fail JournalError.short_log }
  leftover = lines.split_off(head.size)
  if crc.crc32(0, lines) != head.crc32 { fail JournalError.wrong_checksum }
  (lines, leftover)
}

// Counting line ends would mistake some crashes for damage. A power cut can leave garbage in a
// line, or leave it on top of a longer one that recovery had cut off.
fn has_second_line(leftover: [u8]) -> Bool { leftover.contains(line_boundary) }

// A head never fits its lines once one of their bytes has been changed.
pub proof fn changed_byte_is_noticed(head: Head, lines: [u8], at: Int, byte: u8) {
  require describes(head, lines), 0 <= at < lines.size, byte != lines[at]
  claim not describes(head, lines.with_item_at(at, byte))
}
