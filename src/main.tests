// Runs the real main on a simulated machine. The tests in end_to_end/ have a file for each subject,
// with that subject's own ledgers. This one has what several of them share, and the exit codes.
import server/scenarios { CommandResult, run_command, write_file }

pub fn run(command: Str) -> CommandResult { run_command("book {command}") }

pub fn output_of(command: Str) -> Text {
  outcome = run(command)
  expect outcome.exit_code == 0
  outcome.stdout
}

pub fn failure(exit_code: Int, message: Str) -> CommandResult {
  CommandResult { exit_code, stderr: "artefact-ledger: {message}\n" }
}

// Runs a scene on a machine where these commands have been run.
pub fn after(commands: [Text], scene: fn()) {
  scenarios.run(main, autostart: false, () => {
    for command in commands { _ = output_of(command) }
    scene()
  })
}

// Runs a scene on a machine that has these files as its ledger.
pub fn with_ledger(files: [(Str, [u8])], scene: fn()) {
  after([], () => {
    for (name, contents) in files { write_file("book/{name}", contents) }
    scene()
  })
}

// entries.end is never synced, so a power loss leaves an audit with this line.
pub const length_not_noted =
  "The ledger's length wasn't noted in this folder, so later entries may be missing.\n"

pub const start = "start --artefact R-17 --unit ohm --pilot NPL --on 2020-03-02"

// A result of the pilot's that can follow `start`.
pub const first_repeat = "result NPL --on 2020-03-03 --value 100.2 --uncertainty 0.1"

// The drift is 0.001 a day, and the pilot's repeats are on days 0 and 100.
pub const circulation: List<Text> = [
  start,
  "result NPL --on 2020-03-02 --value 100.000 --uncertainty 0.004",
  "ship PTB --on 2020-03-05",
  "receive PTB --on 2020-03-08",
  "result PTB --on 2020-04-20 --on 2020-04-22 --value 100.053 --uncertainty 0.001",
  "ship NPL --on 2020-06-01",
  "receive NPL --on 2020-06-03",
  "result NPL --on 2020-06-10 --value 100.100 --uncertainty 0.004",
  "ship LNE --on 2020-06-11",
  "receive LNE --on 2020-06-12",
  "result LNE --on 2020-07-30 --value 100.130 --uncertainty 0.003",
]

// Entry 8 of `circulation`, with other numbers.
pub fn last_repeat(value: Str, uncertainty: Str = "0.004") -> Text {
  "result NPL --on 2020-06-10 --value {value} --uncertainty {uncertainty}"
}

// After `circulation`, PTB gets the artefact a second time, and measures it on day 200.
pub const second_visit: List<Text> = [
  "ship PTB --on 2020-08-01",
  "receive PTB --on 2020-08-03",
  "result PTB --on 2020-09-18 --value 100.209 --uncertainty 0.001",
]

test "a wrong command line exits with 2" with scenarios {
  after([start], () => {
    for command in [
      "ship PTB --on 2020-02-30",
      "ship PTB --on 2020-03-05 --on 2020-03-06",
      "ship ' ' --on 2020-03-05",
      "result NPL --value 1 --uncertainty 1",
      "result NPL --on 2020-03-02 --value NaN --uncertainty 1",
      "result NPL --on 2020-03-02 --value 1 --uncertainty 0",
      "withdraw 1",
    ] {
      expect run(command).exit_code == 2
    }
  })
}

test "a missing ledger exits with 3" with scenarios {
  after([], () => {
    expect run("audit") == failure(3, "there's no ledger in that folder")
    expect run("ship PTB --on 2020-03-05") == failure(3, "there's no ledger in that folder")
  })
}
