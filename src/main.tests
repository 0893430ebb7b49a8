// What the tests in end_to_end/ share. They run the real main on a simulated machine.
import crc
import server/scenarios { CommandResult, read_file, run_command, write_file }

pub fn scores(arguments: Str) -> CommandResult { run_command("meet {arguments}") }

pub fn printed(lines: [Text]) -> CommandResult { CommandResult { stdout: as_text(lines) } }

pub fn refusal(message: Str) -> CommandResult {
  CommandResult { exit_code: 1, stderr: "scores: {message}\n" }
}

pub fn as_text(lines: [Text]) -> Text { lines.join("\n") + "\n" }

pub fn with_no_meet(scene: fn()) { scenarios.run(main, autostart: false, scene) }

// Runs a test's commands on a meet in which Ann has three marks.
pub fn with_meet(scene: fn()) {
  with_no_meet(() => {
    expect scores("trim 3m --lowest 1 --highest 1") == CommandResult { stdout: "saved\n" + heading }
    for mark in ["J1 7", "J2 6", "J3 9.5"] { expect scores("record 3m Ann {mark}").exit_code == 0 }
    scene()
  })
}

pub const heading = "3m (drops 1 lowest, 1 highest)\n"

pub fn round_heading(round: Int, count: Int) -> Text {
  "3m, round {round} of {count} (drops 1 lowest, 1 highest)\n"
}

// Gives Ann and Anne a row each in round 1, and a mark each from J1 in round 2.
pub fn split_ann() {
  for command in [
    "rounds 3m 2",
    "record 3m Anne J4 8 --round 1",
    "difficulty 3m Anne 2 --round 1",
    "record 3m Ann J1 5 --round 2",
    "record 3m Anne j1 5 --round 2",
  ] {
    expect scores(command).exit_code == 0
  }
}

// What a meet's folder holds.
pub data MeetFiles { log: Text, head: Text }

// Runs a test's commands on a meet that was saved before it began.
pub fn with_saved_meet(files: MeetFiles, scene: fn()) {
  with_no_meet(() => {
    write_meet(files)
    scene()
  })
}

// Returns the log with a head that covers all of it.
pub fn committed(log: Str) -> MeetFiles {
  MeetFiles { log, head: "\{\"size\":{log.size},\"crc32\":{crc.crc32(0, log)}}" }
}

pub fn read_meet() -> MeetFiles {
  MeetFiles {
    log: read_file("meet/changes.jsonl") else panic("the meet has a log"),
    head: read_file("meet/head.json") else panic("the meet has a head"),
  }
}

pub fn write_meet(files: MeetFiles) {
  write_file("meet/changes.jsonl", files.log)
  write_file("meet/head.json", files.head)
}

// The commands have to leave both of the meet's files byte for byte as they were.
pub fn expect_no_change(commands: fn()) {
  before = read_meet()
  commands()
  expect read_meet() == before
}

// Saves an 8 from J1 without going through the command, so that the name isn't checked or matched.
pub fn add_first_mark_to_files(competitor: Str) {
  line = `{"change":{"record":[{"event":"3m","competitor":"NAME","judge":"J1"},8.00]},`
    + `"averages":[{"competitor":"NAME","average":null}]}`
  write_meet(committed(read_meet().log + line.replace("NAME", competitor) + "\n"))
}

// Each kind of command, as it would be run in `with_meet`.
pub table Sample | arguments: Str {
  open_event     | "meet trim 1m --lowest 0 --highest 0"
  retrim         | "meet trim 3m --lowest 0 --highest 1"
  record         | "meet record 3m Ann J4 8"
  rival          | "meet record 3m Ann J4 3"
  correct        | "meet correct 3m Ann J1 5"
  withdraw       | "meet withdraw 3m Ann J1"
  panel          | "meet panel 3m J1 J2 J3"
  rounds         | "meet rounds 3m 2"
  difficulty     | "meet difficulty 3m Ann 2.4"
  rename         | "meet rename 3m Ann Anne"
  show           | "meet show"
  standings      | "meet standings 3m"
}
