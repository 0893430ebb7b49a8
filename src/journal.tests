import system { FakeDisk }

with Fs, Disk, FileInfo, FileControl = FakeDisk.new()

const log_path = "meet/changes.jsonl"
const head_path = "meet/head.json"

fn append_line(line: Str) {
  (writer, _) = open("meet")
  writer.append(line)
}

fn create_with_two_lines() {
  create("meet")
  append_line("one")
  append_line("two")
}

test "lines read back in order, and creating the journal again keeps them" {
  create_with_two_lines()
  create("meet")
  expect read("meet") == "one\ntwo\n".bytes
}

test "a journal has to be created first" {
  expect read("meet") fails JournalError.no_journal
  expect append_line("one") fails JournalError.no_journal
  create("meet")
  expect read("meet").is_empty()
}

test "readers ignore an uncommitted end, and the next writer removes it" {
  create_with_two_lines()
  leftover = each("thr", "a whole line\n", "\0\0\0\0\0\0\0\0\0")
  Fs.files[log_path].extend(leftover)
  expect read("meet") == "one\ntwo\n".bytes
  append_line("3")
  expect Fs.files[log_path] == "one\ntwo\n3\n".bytes
}

test "a power cut keeps an acknowledged line, and never part of another" {
  create_with_two_lines()
  Disk.power_loss_after = each(0..12)
  var is_acknowledged = true
  append_line("three") catch _ { is_acknowledged = false }
  Disk.restart(each(0..10))

  lines = read("meet")
  expect lines == "one\ntwo\nthree\n".bytes or (lines == "one\ntwo\n".bytes and not is_acknowledged)
}

test "a changed byte is reported, even in the last line, and the log is left as it is" {
  create_with_two_lines()
  at = each(0..8)
  Fs.files[log_path][at] ^= 1
  damaged = copy Fs.files[log_path]
  expect read("meet") fails JournalError.wrong_checksum
  expect append_line("three") fails JournalError.wrong_checksum
  expect Fs.files[log_path] == damaged
}

test "a log that has lost its end is reported, even if it lost whole lines" {
  create_with_two_lines()
  size = each(0..8)
  Fs.files[log_path].truncate(size)
  expect read("meet") fails JournalError.short_log
}

test "a missing log is reported" {
  create_with_two_lines()
  io.remove(log_path)
  expect read("meet") fails JournalError.short_log
  expect append_line("three") fails JournalError.short_log
}

test "a missing head is reported, and a new one isn't made over the log" {
  create_with_two_lines()
  io.remove(head_path)
  expect read("meet") fails JournalError.missing_head
  expect create("meet") fails JournalError.missing_head
}

test "no flipped bit in the head goes unnoticed" {
  create_with_two_lines()
  size = Fs.files[head_path].size
  (at, bit) = (each(0..size), each(0..8))
  Fs.files[head_path][at] ^= 1 << bit
  expect read("meet") fails JournalError(_)
}
