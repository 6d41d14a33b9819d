// Runs the real main on a simulated machine. The tests in end_to_end/ have a file for each subject,
// with that subject's own ledgers. This one has what several of them share, and the exit codes.
import server/scenarios { CommandResult, move_clock, run_command, write_file }

pub fn run(command: Str) -> CommandResult { run_command("book {command}") }

pub fn output_of(command: Str) -> Text {
  outcome = run(command)
  expect outcome.exit_code == 0
  outcome.stdout
}

pub fn failure(exit_code: Int, message: Str) -> CommandResult {
  CommandResult { exit_code, stderr: "artefact-ledger: {message}\n" }
}

// Runs a scene on a machine where these commands have been run.
pub fn after(commands: [Text], scene: fn()) {
  scenarios.run(main, autostart: false, () => {
    for command in commands { _ = output_of(command) }
    scene()
  })
}

// Runs a scene on a machine that has these files as its ledger.
pub fn with_ledger(files: [(Str, [u8])], scene: fn()) {
  after([], () => {
    for (name, contents) in files { write_file("book/{name}", contents) }
    scene()
  })
}

// entries.end is never synced, so a power loss leaves an audit with this line.
pub const length_not_noted =
  "The ledger's length wasn't noted in this folder, so later entries may be missing.\n"

pub const start = "start --artefact R-17 --unit ohm --pilot NPL --on 2020-03-02"

// A result of the pilot's that can follow `start`.
pub const first_repeat = "result NPL --on 2020-03-03 --value 100.2 --uncertainty 0.1"

// The drift is 0.001 a day, and the pilot's repeats are on days 0 and 100.
pub const circulation: List<Text> = [
  start,
  "result NPL --on 2020-03-02 --value 100.000 --uncertainty 0.004",
  "ship PTB --on 2020-03-05",
  "receive PTB --on 2020-03-08",
  "result PTB --on 2020-04-20 --on 2020-04-22 --value 100.053 --uncertainty 0.001",
  "ship NPL --on 2020-06-01",
  "receive NPL --on 2020-06-03",
  "result NPL --on 2020-06-10 --value 100.100 --uncertainty 0.004",
  "ship LNE --on 2020-06-11",
  "receive LNE --on 2020-06-12",
  "result LNE --on 2020-07-30 --value 100.130 --uncertainty 0.003",
]

// Entry 8 of `circulation`, with other numbers.
pub fn last_repeat(value: Str, uncertainty: Str = "0.004") -> Text {
  "result NPL --on 2020-06-10 --value {value} --uncertainty {uncertainty}"
}

// After `circulation`, PTB gets the artefact a second time, and measures it on day 200.
pub const second_visit: List<Text> = [
  "ship PTB --on 2020-08-01",
  "receive PTB --on 2020-08-03",
  "result PTB --on 2020-09-18 --value 100.209 --uncertainty 0.001",
]

test "each entry is confirmed with its number" with scenarios {
  after([], () => {
    expect output_of(start) == "entry 1: R-17, in ohm, starts at NPL on 2020-03-02\n"
    expect run("ship PTB --on 2020-03-05")
      == CommandResult { stdout: "entry 2: shipped to PTB on 2020-03-05\n" }
    expect output_of("receive ptb --on 2020-03-08") == "entry 3: received at PTB on 2020-03-08\n"
    expect output_of(
      "result ' Ptb' --on 2020-03-10 --on 2020-03-09 --value -1.50 --uncertainty 2e-1"
    ) == "entry 4: PTB measured -1.50 (u = 2e-1) on 2020-03-09, 2020-03-10\n"
    expect output_of("correct 3 --reason 'wrong day' receive PTB --on 2020-03-07")
      == "entry 5: corrects entry 3 (wrong day): received at PTB on 2020-03-07\n"
    expect output_of("withdraw 4 --reason 'bad lead'") == "entry 6: withdraws entry 4 (bad lead)\n"
  })
}

test "a correction records each field as given, and each name in capitals" with scenarios {
  after(
    [
      start,
      "ship PTB --on 2020-03-05",
      "receive PTB --on 2020-03-08",
      "result PTB --on 2020-03-09 --value 1 --uncertainty 2",
    ],
    () => {
      expect output_of(
        "correct 4 --reason a result ptb --on 2020-03-11 --on 2020-03-10 --value 3 --uncertainty 4"
      ) == "entry 5: corrects entry 4 (a): PTB measured 3 (u = 4) on 2020-03-10, 2020-03-11\n"
      expect output_of("correct 3 --reason b receive ptb --on 2020-03-07")
        == "entry 6: corrects entry 3 (b): received at PTB on 2020-03-07\n"
      expect output_of("correct 2 --reason c ship ptb --on 2020-03-06")
        == "entry 7: corrects entry 2 (c): shipped to PTB on 2020-03-06\n"
      expect output_of(
        "correct 1 --reason d start --artefact r-71 --unit mohm --pilot lne --on 2020-03-01"
      ) == "entry 8: corrects entry 1 (d): r-71, in mohm, starts at LNE on 2020-03-01\n"
      expect output_of("status") == """
        r-71, piloted by LNE, as of entry 8. Unit: mohm.
        The artefact has been at PTB since 2020-03-07.

        from  to   shipped     received
        LNE   PTB  2020-03-06  2020-03-07

        entry  lab  value  u  dates
            4  PTB      3  4  2020-03-10, 2020-03-11

        """
    },
  )
}

test "a comparison whose start was withdrawn can be started afresh" with scenarios {
  after([start, "withdraw 1 --reason 'wrong folder'"], () => {
    for command in ["status", "ship PTB --on 2020-03-05"] {
      expect run(command) == failure(1, "the comparison hasn't been started")
    }

    _ = output_of("start --artefact K-4 --unit g --pilot LNE --on 2020-04-01")
    expect output_of("status").starts_with("K-4, piloted by LNE, as of entry 3. Unit: g.\n")
    expect output_of("status --as-of 1").starts_with("R-17, piloted by NPL, as of entry 1.")
  })
}

test "an audit shows a corrected entry as it was first recorded" with scenarios {
  after([start, "ship PTB --on 2020-03-05"], () => {
    before = output_of("audit").lines()[..2].join("\n")
    _ = output_of("correct 2 --reason typo ship LNE --on 2020-03-05")
    audit = output_of("audit")
    expect before.ends_with("shipped to PTB on 2020-03-05") and audit.starts_with(before)
    expect audit.ends_with(
      "shipped to LNE on 2020-03-05\nReplayed 3 entries by the ledger's rules.\n"
    )
  })
}

test "an audit shows when each entry was recorded" with scenarios {
  after([start], () => {
    move_clock(48h)
    _ = output_of("ship PTB --on 2020-03-05")
    lines = output_of("audit").lines()
    expect lines[0].starts_with("1  2027-03-01T09:") and lines[1].starts_with("2  2027-03-03T09:")
  })
}

test "a refusal exits with 1, and records nothing" with scenarios {
  after([start, "ship PTB --on 2020-03-05"], () => {
    before = output_of("audit")
    expect run("ship LNE --on 2020-03-06") == failure(1, "the artefact is still on its way to PTB")
    expect run("receive LNE --on 2020-03-06") == failure(1, "the artefact was shipped to PTB")
    expect run("receive PTB --on 9999-12-31") == failure(1, "9999-12-31 is in the future")
    expect run("result PTB --on 2020-03-06 --value 1 --uncertainty 1")
      == failure(1, "PTB didn't hold the artefact on 2020-03-06, when no laboratory had it")
    expect run(start) == failure(1, "the comparison has already been started")
    expect output_of("audit") == before
  })
}

test "a refused correction says why, and records nothing" with scenarios {
  after([start, first_repeat, "ship PTB --on 2020-03-05", "withdraw 3 --reason early"], () => {
    before = output_of("audit")
    for (command, reason) in [
      ("withdraw 3 --reason x", "entry 3 has been withdrawn"),
      ("withdraw 4 --reason x", "entry 4 is itself a correction, so name the original, entry 3"),
      ("withdraw 1 --reason x", "entry 2 would then be wrong: the comparison hasn't been started"),
      ("correct 2 --reason x ship PTB --on 2020-03-05", "entry 2 is a result, and has to stay one"),
      ("correct 3 --reason x {first_repeat}", "entry 3 has been withdrawn"),
      ("correct 1 --reason x {first_repeat}", "entry 1 is a start, and has to stay one"),
      ("correct 2 --reason x {first_repeat}", "entry 2 already says that"),
      (
        "correct 2 --reason x result NPL --on 9999-12-31 --value 1 --uncertainty 1",
        "9999-12-31 is in the future",
      ),
    ] {
      expect run(command) == failure(1, reason)
    }

    expect output_of("audit") == before
  })
}

test "a wrong command line exits with 2" with scenarios {
  after([start], () => {
    for command in [
      "ship PTB --on 2020-02-30",
      "ship PTB --on 2020-03-05 --on 2020-03-06",
      "ship ' ' --on 2020-03-05",
      "result NPL --value 1 --uncertainty 1",
      "result NPL --on 2020-03-02 --value NaN --uncertainty 1",
      "result NPL --on 2020-03-02 --value 1 --uncertainty 0",
      "withdraw 1",
    ] {
      expect run(command).exit_code == 2
    }
  })
}

test "a missing ledger exits with 3" with scenarios {
  after([], () => {
    expect run("audit") == failure(3, "there's no ledger in that folder")
    expect run("ship PTB --on 2020-03-05") == failure(3, "there's no ledger in that folder")
  })
}

test "the status shows what stands, now or as of an earlier entry" with scenarios {
  after([start, "result NPL --on 2020-03-03 --value 100.20 --uncertainty 0.1"], () => {
    first = output_of("status")
    _ = output_of("ship PTB --on 2020-03-05")
    _ = output_of("correct 2 --reason typo result NPL --on 2020-03-04 --value 9 --uncertainty 0.2")
    expect output_of("status") == """
      R-17, piloted by NPL, as of entry 4. Unit: ohm.
      The artefact has been on its way to PTB since 2020-03-05.

      from  to   shipped     received
      NPL   PTB  2020-03-05  not yet

      entry  lab  value    u  dates
          2  NPL      9  0.2  2020-03-04

      """
    expect output_of("status --as-of 2") == first
    expect run("status --as-of 5") == failure(1, "there's no entry 5")
  })
}

test "an uncertainty of exactly 1e-13 of the value is accepted" with scenarios {
  after([start], () => {
    expect run("result NPL --on 2020-03-02 --value 100 --uncertainty 1e-11").exit_code == 0
  })
}

test "the status lists each trip from where the last one ended" with scenarios {
  after(circulation + second_visit[..1], () => {
    expect output_of("status").contains("""
      from  to   shipped     received
      NPL   PTB  2020-03-05  2020-03-08
      PTB   NPL  2020-06-01  2020-06-03
      NPL   LNE  2020-06-11  2020-06-12
      LNE   PTB  2020-08-01  not yet
      """)
  })
}

test "every view as of an entry is what it was when that entry was the last" with scenarios {
  view = each("status", "drift", "scores", "report PTB")
  after([], () => {
    var seen = List<CommandResult>()
    for command in circulation + second_visit + [
      "correct 5 --reason typo result PTB --on 2020-04-21 --value 100.051 --uncertainty 0.002",
      "correct 1 --reason typo start --artefact R-71 --unit ohm --pilot NPL --on 2020-03-01",
      "withdraw 8 --reason noisy",
    ] {
      _ = output_of(command)
      seen.push(run(view))
    }

    for at, then in seen { expect run("{view} --as-of {at + 1}") == then }
    for entry in [0, seen.size + 1] {
      expect run("{view} --as-of {entry}") == failure(1, "there's no entry {entry}")
    }
  })
}

// The pilot's repeats are on days 0 and 30, and PTB's result is on day 40.
const traceable: List<Text> = [
  start,
  "result NPL --on 2020-03-02 --value 100.000 --uncertainty 0.005",
  "result NPL --on 2020-04-01 --value 100.030 --uncertainty 0.005",
  "ship PTB --on 2020-04-02",
  "receive PTB --on 2020-04-05",
  "result PTB --on 2020-04-11 --value 100.054 --uncertainty 0.004",
  "shared npl --uncertainty 0.004",
  "shared PTB --uncertainty 0.003",
]

test "a shared part is recorded, corrected, withdrawn and audited as written" with scenarios {
  after(traceable[..6], () => {
    for (command, words) in [
      ("shared npl --uncertainty 0.004", "7: NPL has u = 0.004 from the pilot's standard"),
      (
        "correct 7 --reason 'as certified' shared npl --uncertainty 4.0e-3",
        "8: corrects entry 7 (as certified): NPL has u = 4.0e-3 from the pilot's standard",
      ),
      ("withdraw 7 --reason unsure", "9: withdraws entry 7 (unsure)"),
      ("shared NPL --uncertainty +.004", "10: NPL has u = +.004 from the pilot's standard"),
    ] {
      expect output_of(command) == "entry {words}\n"
    }

    expect output_of("audit").lines()[6].ends_with("  NPL has u = 0.004 from the pilot's standard")
  })
}

test "a shared part outside its range is a wrong command line" with scenarios {
  after([start, "shared NPL --uncertainty 1e-30"], () => {
    for part in ["0", "-0.004", "NaN", "0.99999999999999999999e-30", "1.00000000000000000001e30"] {
      expect run("shared NPL --uncertainty {part}").exit_code == 2
      expect run("correct 2 --reason x shared NPL --uncertainty {part}").exit_code == 2
    }

    _ = output_of("correct 2 --reason x shared NPL --uncertainty 1e30")
  })
}

const own_part_rule = "a result's uncertainty has to be above its shared part, and leave an own part from 1e-30 to 1e30 that's at least 1e-13 of the value"

test "a new entry that clashes with a shared part names the entry in its way" with scenarios {
  after(traceable[..6], () => {
    expect run("shared PTB --uncertainty 0.003")
      == failure(1, "PTB can't have a shared part while the pilot has none")
    _ = output_of(traceable[6])
    before = output_of("audit")
    for (command, reason) in [
      ("shared NPL --uncertainty 4e-3", "entry 7 already says that"),
      ("shared NPL --uncertainty 0.003", "entry 7 already gives NPL a shared part"),
      ("shared LNE --uncertainty 0.003", "LNE isn't the pilot, and no shipment goes to it"),
      ("shared PTB --uncertainty 0.005", "PTB can't share more than the pilot's 0.004, in entry 7"),
      (
        "shared PTB --uncertainty 0.004",
        "that's too much for PTB's result in entry 6: {own_part_rule}",
      ),
      (
        "result NPL --on 2020-03-03 --value 100 --uncertainty 4e-3",
        "entry 7 says that NPL shares 0.004, and {own_part_rule}",
      ),
    ] {
      expect run(command) == failure(1, reason)
    }

    expect output_of("audit") == before
  })
}

test "so does a correction or a withdrawal" with scenarios {
  unmeasured: List<Text> = ["ship LNE --on 2020-04-12", "shared LNE --uncertainty 0.001"]
  after(traceable + unmeasured, () => {
    before = output_of("audit")
    for (command, reason) in [
      ("correct 7 shared NPL --uncertainty 0.004", "entry 7 already says that"),
      ("correct 7 shared PTB --uncertainty 3e-3", "entry 8 already says that"),
      ("correct 7 shared PTB --uncertainty 0.002", "entry 8 already gives PTB a shared part"),
      ("correct 10 shared NPL --uncertainty 0.004", "entry 7 already says that"),
      ("correct 7 ship LNE --on 2020-04-12", "entry 7 is a shared part, and has to stay one"),
      ("withdraw 9", "entry 10 would then be wrong: LNE isn't the pilot"),
      ("correct 9 ship NIM --on 2020-04-12", "entry 10 would then be wrong: LNE isn't the pilot"),
      ("correct 1 {start.replace("NPL", "NIM")}", "entry 7 would then be wrong: NPL isn't the"),
      ("withdraw 7", "entry 8 would then be wrong: PTB can't have a shared part while the pilot"),
      ("correct 7 shared NPL --uncertainty 0.002", "entry 8 would then be wrong: PTB can't share"),
      ("correct 10 shared LNE --uncertainty 0.005", "more than the pilot's 0.004, in entry 7"),
      ("correct 7 shared NPL --uncertainty 0.005", "entry 2 would then be wrong: entry 7 says"),
      ("correct 8 shared PTB --uncertainty 0.004", "entry 6 would then be wrong: entry 8 says"),
      (
        "correct 6 result PTB --on 2020-04-11 --value 100.054 --uncertainty 0.003",
        "entry 8 says that PTB shares 0.003",
      ),
    ] {
      words = command.words().list()
      outcome = run("{words[..2].join(" ")} --reason x {words[2..].join(" ")}")
      expect outcome.exit_code == 1 and outcome.stderr.contains(reason)
    }

    expect output_of("audit") == before
  })
}

test "the status ends with the shared parts that stand" with scenarios {
  after(traceable + ["correct 7 --reason digits shared NPL --uncertainty 4e-3"], () => {
    expect output_of("status").ends_with("""
          6  PTB  100.054  0.004  2020-04-11

      entry  lab  shared
          7  NPL    4e-3
          8  PTB   0.003

      """)
    expect output_of("status --as-of 7").ends_with("entry  lab  shared\n    7  NPL   0.004\n")
    for entry in [8, 7] { _ = output_of("withdraw {entry} --reason unsure") }
    expect output_of("status").lines()[1..] == output_of("status --as-of 6").lines()[1..]
  })
}

test "they're in entry order, even if the pilot's isn't first" with scenarios {
  after(
    [
      start,
      "ship LNE --on 2020-03-03",
      "receive LNE --on 2020-03-04",
      "ship PTB --on 2020-03-05",
      "receive PTB --on 2020-03-06",
      "ship NPL --on 2020-03-07",
      "shared NPL --uncertainty 1",
      "shared PTB --uncertainty 1",
      "correct 1 --reason typo {start.replace("NPL", "PTB")}",
    ],
    () => {
      expect output_of("status").ends_with("    7  NPL       1\n    8  PTB       1\n")
    },
  )
}

test "a shared part changes the scores until it's withdrawn" with scenarios {
  after(traceable + ["withdraw 8 --reason unsure", "withdraw 7 --reason unsure"], () => {
    // In thousandths, the variances are 16 + 47.2, 16 + 17 + 4², and 7 + 17 + 1².
    for (entry, row) in [
      (6, "0.0159  0.88  pass"),
      (7, "0.0140  1.00  pass"),
      (8, "0.0100  1.40  FAIL"),
      (9, "0.0140  1.00  pass"),
      (10, "0.0159  0.88  pass"),
    ] {
      expect output_of("scores --as-of {entry}")
        .ends_with("6  PTB  40.00  100.054  100.0400     0.0140  {row} (extrapolated)\n")
    }
  })
}

test "a report shows what the pilot's standard adds" with scenarios {
  after(traceable[..7], () => {
    expect output_of("report PTB") == """
      R-17, piloted by NPL, as of entry 7. Unit: ohm.

      Report for PTB
        received 2020-04-05 from NPL, still there

      The drift is fitted to 2 results from the pilot. Day 0 is 2020-03-02.
        level    100.0150 (u = 0.0021) on day 15.00
        slope    0.00100 (u = 0.00014) per day
        scatter  unknown, with only two results
        shared   u = 0.004, from the pilot's standard

      Entry 6, measured on 2020-04-11 (day 40.00)
        result     100.054 (u = 0.004)
        drift      100.0400 (u = 0.0057)
        deviation  0.0140 (u = 0.0070), U(k=2) = 0.0140
        En         1.00, pass (extrapolated)

        source                  u  sensitivity  contribution
        result             0.0040         1.00        0.0040
        drift level        0.0021        -1.00        0.0021
        drift slope       0.00014       -25.00        0.0035
        pilot's standard   0.0040        -1.00        0.0040

      """
  })
}

test "it shows how much of that cancels for a laboratory that shares it" with scenarios {
  after(traceable, () => {
    expect output_of("report PTB").ends_with("""
      Entry 6, measured on 2020-04-11 (day 40.00)
        result     100.054 (u = 0.004, of which 0.003 is shared)
        drift      100.0400 (u = 0.0057)
        deviation  0.0140 (u = 0.0050), U(k=2) = 0.0100
        En         1.40, FAIL (extrapolated)

        source                  u  sensitivity  contribution
        result             0.0026         1.00        0.0026
        drift level        0.0021        -1.00        0.0021
        drift slope       0.00014       -25.00        0.0035
        pilot's standard   0.0040        -0.25        0.0010

      """)
    _ = output_of("correct 7 --reason typo shared NPL --uncertainty 3e-3")
    expect output_of("report PTB")
      .ends_with("pilot's standard   0.0030         0.00        0.0000\n")
  })
}

test "the drift shows the pilot's shared part as written, and each whole u" with scenarios {
  after(traceable + ["correct 7 --reason typo shared NPL --uncertainty 4.96e-3"], () => {
    expect output_of("drift").ends_with("""
        level    100.01500 (u = 0.00045) on day 15.00
        slope    0.001000 (u = 0.000030) per day
        scatter  unknown, with only two results
        shared   u = 4.96e-3, from the pilot's standard

      entry    day    value      u  residual
          2   0.00  100.000  0.005    0.0000
          3  30.00  100.030  0.005    0.0000

      """)
  })
}

test "no view shows a withdrawn shared part, and no report another participant's" with scenarios {
  after(traceable[..7] + ["ship LNE --on 2020-04-12", "shared LNE --uncertainty 0.001"], () => {
    expect output_of("report PTB").lines()[1..] == output_of("report PTB --as-of 8").lines()[1..]
    for entry in [9, 7] { _ = output_of("withdraw {entry} --reason unsure") }
    for view in ["drift", "scores", "report PTB"] {
      before = output_of("{view} --as-of 6")
        .replace("still there", "shipped 2020-04-12 to another participant")
      expect output_of(view).lines()[1..] == before.lines()[1..]
    }
  })
}
