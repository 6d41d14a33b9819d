// Runs the real main on a simulated machine. The tests in end_to_end/ have a file for each subject,
// with that subject's own ledgers. This one has what several of them share, and the exit codes.
import server/scenarios { CommandResult, move_clock, run_command, write_file }

pub fn run(command: Str) -> CommandResult { run_command("book {command}") }

pub fn output_of(command: Str) -> Text {
  outcome = run(command)
  expect outcome.exit_code == 0
  outcome.stdout
}

pub fn failure(exit_code: Int, message: Str) -> CommandResult {
  CommandResult { exit_code, stderr: "artefact-ledger: {message}\n" }
}

// Runs a scene on a machine where these commands have been run.
pub fn after(commands: [Text], scene: fn()) {
  scenarios.run(main, autostart: false, () => {
    for command in commands { _ = output_of(command) }
    scene()
  })
}

// Runs a scene on a machine that has these files as its ledger.
pub fn with_ledger(files: [(Str, [u8])], scene: fn()) {
  after([], () => {
    for (name, contents) in files { write_file("book/{name}", contents) }
    scene()
  })
}

// entries.end is never synced, so a power loss leaves an audit with this line.
pub const length_not_noted =
  "The ledger's length wasn't noted in this folder, so later entries may be missing.\n"

pub const start = "start --artefact R-17 --unit ohm --pilot NPL --on 2020-03-02"

// A result of the pilot's that can follow `start`.
pub const first_repeat = "result NPL --on 2020-03-03 --value 100.2 --uncertainty 0.1"

// The drift is 0.001 a day, and the pilot's repeats are on days 0 and 100.
pub const circulation: List<Text> = [
  start,
  "result NPL --on 2020-03-02 --value 100.000 --uncertainty 0.004",
  "ship PTB --on 2020-03-05",
  "receive PTB --on 2020-03-08",
  "result PTB --on 2020-04-20 --on 2020-04-22 --value 100.053 --uncertainty 0.001",
  "ship NPL --on 2020-06-01",
  "receive NPL --on 2020-06-03",
  "result NPL --on 2020-06-10 --value 100.100 --uncertainty 0.004",
  "ship LNE --on 2020-06-11",
  "receive LNE --on 2020-06-12",
  "result LNE --on 2020-07-30 --value 100.130 --uncertainty 0.003",
]

// Entry 8 of `circulation`, with other numbers.
pub fn last_repeat(value: Str, uncertainty: Str = "0.004") -> Text {
  "result NPL --on 2020-06-10 --value {value} --uncertainty {uncertainty}"
}

// After `circulation`, PTB gets the artefact a second time, and measures it on day 200.
pub const second_visit: List<Text> = [
  "ship PTB --on 2020-08-01",
  "receive PTB --on 2020-08-03",
  "result PTB --on 2020-09-18 --value 100.209 --uncertainty 0.001",
]

test "each entry is confirmed with its number" with scenarios {
  after([], () => {
    expect output_of(start) == "entry 1: R-17, in ohm, starts at NPL on 2020-03-02\n"
    expect run("ship PTB --on 2020-03-05")
      == CommandResult { stdout: "entry 2: shipped to PTB on 2020-03-05\n" }
    expect output_of("receive ptb --on 2020-03-08") == "entry 3: received at PTB on 2020-03-08\n"
    expect output_of(
      "result ' Ptb' --on 2020-03-10 --on 2020-03-09 --value -1.50 --uncertainty 2e-1"
    ) == "entry 4: PTB measured -1.50 (u = 2e-1) on 2020-03-09, 2020-03-10\n"
    expect output_of("correct 3 --reason 'wrong day' receive PTB --on 2020-03-07")
      == "entry 5: corrects entry 3 (wrong day): received at PTB on 2020-03-07\n"
    expect output_of("withdraw 4 --reason 'bad lead'") == "entry 6: withdraws entry 4 (bad lead)\n"
  })
}

test "a correction records each field as given, and each name in capitals" with scenarios {
  after(
    [
      start,
      "ship PTB --on 2020-03-05",
      "receive PTB --on 2020-03-08",
      "result PTB --on 2020-03-09 --value 1 --uncertainty 2",
    ],
    () => {
      expect output_of(
        "correct 4 --reason a result ptb --on 2020-03-11 --on 2020-03-10 --value 3 --uncertainty 4"
      ) == "entry 5: corrects entry 4 (a): PTB measured 3 (u = 4) on 2020-03-10, 2020-03-11\n"
      expect output_of("correct 3 --reason b receive ptb --on 2020-03-07")
        == "entry 6: corrects entry 3 (b): received at PTB on 2020-03-07\n"
      expect output_of("correct 2 --reason c ship ptb --on 2020-03-06")
        == "entry 7: corrects entry 2 (c): shipped to PTB on 2020-03-06\n"
      expect output_of(
        "correct 1 --reason d start --artefact r-71 --unit mohm --pilot lne --on 2020-03-01"
      ) == "entry 8: corrects entry 1 (d): r-71, in mohm, starts at LNE on 2020-03-01\n"
      expect output_of("status") == """
        r-71, piloted by LNE, as of entry 8. Unit: mohm.
        The artefact has been at PTB since 2020-03-07.

        from  to   shipped     received
        LNE   PTB  2020-03-06  2020-03-07

        entry  lab  value  u  dates
            4  PTB      3  4  2020-03-10, 2020-03-11

        """
    },
  )
}

test "a comparison whose start was withdrawn can be started afresh" with scenarios {
  after([start, "withdraw 1 --reason 'wrong folder'"], () => {
    for command in ["status", "ship PTB --on 2020-03-05"] {
      expect run(command) == failure(1, "the comparison hasn't been started")
    }

    _ = output_of("start --artefact K-4 --unit g --pilot LNE --on 2020-04-01")
    expect output_of("status").starts_with("K-4, piloted by LNE, as of entry 3. Unit: g.\n")
    expect output_of("status --as-of 1").starts_with("R-17, piloted by NPL, as of entry 1.")
  })
}

test "an audit shows a corrected entry as it was first recorded" with scenarios {
  after([start, "ship PTB --on 2020-03-05"], () => {
    before = output_of("audit").lines()[..2].join("\n")
    _ = output_of("correct 2 --reason typo ship LNE --on 2020-03-05")
    audit = output_of("audit")
    expect before.ends_with("shipped to PTB on 2020-03-05") and audit.starts_with(before)
    expect audit.ends_with(
      "shipped to LNE on 2020-03-05\nReplayed 3 entries by the ledger's rules.\n"
    )
  })
}

test "an audit shows when each entry was recorded" with scenarios {
  after([start], () => {
    move_clock(48h)
    _ = output_of("ship PTB --on 2020-03-05")
    lines = output_of("audit").lines()
    expect lines[0].starts_with("1  2027-03-01T09:") and lines[1].starts_with("2  2027-03-03T09:")
  })
}

test "a refusal exits with 1, and records nothing" with scenarios {
  after([start, "ship PTB --on 2020-03-05"], () => {
    before = output_of("audit")
    expect run("ship LNE --on 2020-03-06") == failure(1, "the artefact is still on its way to PTB")
    expect run("receive LNE --on 2020-03-06") == failure(1, "the artefact was shipped to PTB")
    expect run("receive PTB --on 9999-12-31") == failure(1, "9999-12-31 is in the future")
    expect run("result PTB --on 2020-03-06 --value 1 --uncertainty 1")
      == failure(1, "PTB didn't hold the artefact on 2020-03-06, when no laboratory had it")
    expect run(start) == failure(1, "the comparison has already been started")
    expect output_of("audit") == before
  })
}

test "a refused correction says why, and records nothing" with scenarios {
  after([start, first_repeat, "ship PTB --on 2020-03-05", "withdraw 3 --reason early"], () => {
    before = output_of("audit")
    for (command, reason) in [
      ("withdraw 3 --reason x", "entry 3 has been withdrawn"),
      ("withdraw 4 --reason x", "entry 4 is itself a correction, so name the original, entry 3"),
      ("withdraw 1 --reason x", "entry 2 would then be wrong: the comparison hasn't been started"),
      ("correct 2 --reason x ship PTB --on 2020-03-05", "entry 2 is a result, and has to stay one"),
      ("correct 3 --reason x {first_repeat}", "entry 3 has been withdrawn"),
      ("correct 1 --reason x {first_repeat}", "entry 1 is a start, and has to stay one"),
      ("correct 2 --reason x {first_repeat}", "entry 2 already says that"),
      (
        "correct 2 --reason x result NPL --on 9999-12-31 --value 1 --uncertainty 1",
        "9999-12-31 is in the future",
      ),
    ] {
      expect run(command) == failure(1, reason)
    }

    expect output_of("audit") == before
  })
}

test "a wrong command line exits with 2" with scenarios {
  after([start], () => {
    for command in [
      "ship PTB --on 2020-02-30",
      "ship PTB --on 2020-03-05 --on 2020-03-06",
      "ship ' ' --on 2020-03-05",
      "result NPL --value 1 --uncertainty 1",
      "result NPL --on 2020-03-02 --value NaN --uncertainty 1",
      "result NPL --on 2020-03-02 --value 1 --uncertainty 0",
      "withdraw 1",
    ] {
      expect run(command).exit_code == 2
    }
  })
}

test "a missing ledger exits with 3" with scenarios {
  after([], () => {
    expect run("audit") == failure(3, "there's no ledger in that folder")
    expect run("ship PTB --on 2020-03-05") == failure(3, "there's no ledger in that folder")
  })
}

test "the status shows what stands, now or as of an earlier entry" with scenarios {
  after([start, "result NPL --on 2020-03-03 --value 100.20 --uncertainty 0.1"], () => {
    first = output_of("status")
    _ = output_of("ship PTB --on 2020-03-05")
    _ = output_of("correct 2 --reason typo result NPL --on 2020-03-04 --value 9 --uncertainty 0.2")
    expect output_of("status") == """
      R-17, piloted by NPL, as of entry 4. Unit: ohm.
      The artefact has been on its way to PTB since 2020-03-05.

      from  to   shipped     received
      NPL   PTB  2020-03-05  not yet

      entry  lab  value    u  dates
          2  NPL      9  0.2  2020-03-04

      """
    expect output_of("status --as-of 2") == first
    expect run("status --as-of 5") == failure(1, "there's no entry 5")
  })
}

test "an uncertainty of exactly 1e-13 of the value is accepted" with scenarios {
  after([start], () => {
    expect run("result NPL --on 2020-03-02 --value 100 --uncertainty 1e-11").exit_code == 0
  })
}

test "the status lists each trip from where the last one ended" with scenarios {
  after(circulation + second_visit[..1], () => {
    expect output_of("status").contains("""
      from  to   shipped     received
      NPL   PTB  2020-03-05  2020-03-08
      PTB   NPL  2020-06-01  2020-06-03
      NPL   LNE  2020-06-11  2020-06-12
      LNE   PTB  2020-08-01  not yet
      """)
  })
}

test "every view as of an entry is what it was when that entry was the last" with scenarios {
  view = each("status", "drift", "scores", "report PTB")
  after([], () => {
    var seen = List<CommandResult>()
    for command in circulation + second_visit + [
      "correct 5 --reason typo result PTB --on 2020-04-21 --value 100.051 --uncertainty 0.002",
      "correct 1 --reason typo start --artefact R-71 --unit ohm --pilot NPL --on 2020-03-01",
      "withdraw 8 --reason noisy",
    ] {
      _ = output_of(command)
      seen.push(run(view))
    }

    for at, then in seen { expect run("{view} --as-of {at + 1}") == then }
    for entry in [0, seen.size + 1] {
      expect run("{view} --as-of {entry}") == failure(1, "there's no entry {entry}")
    }
  })
}
