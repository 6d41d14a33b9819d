// The part of an uncertainty that comes from the pilot's standard, from `shared` to every view.
import server/scenarios
import ../main { after, failure, output_of, run, start }

// The pilot's repeats are on days 0 and 30, and PTB's result is on day 40.
const traceable: List<Text> = [
  start,
  "result NPL --on 2020-03-02 --value 100.000 --uncertainty 0.005",
  "result NPL --on 2020-04-01 --value 100.030 --uncertainty 0.005",
  "ship PTB --on 2020-04-02",
  "receive PTB --on 2020-04-05",
  "result PTB --on 2020-04-11 --value 100.054 --uncertainty 0.004",
  "shared npl --uncertainty 0.004",
  "shared PTB --uncertainty 0.003",
]

test "a shared part is recorded, corrected, withdrawn and audited as written" with scenarios {
  after(traceable[..6], () => {
    for (command, words) in [
      ("shared npl --uncertainty 0.004", "7: NPL has u = 0.004 from the pilot's standard"),
      (
        "correct 7 --reason 'as certified' shared npl --uncertainty 4.0e-3",
        "8: corrects entry 7 (as certified): NPL has u = 4.0e-3 from the pilot's standard",
      ),
      ("withdraw 7 --reason unsure", "9: withdraws entry 7 (unsure)"),
      ("shared NPL --uncertainty +.004", "10: NPL has u = +.004 from the pilot's standard"),
    ] {
      expect output_of(command) == "entry {words}\n"
    }

    expect output_of("audit").lines()[6].ends_with("  NPL has u = 0.004 from the pilot's standard")
  })
}

test "a shared part outside its range is a wrong command line" with scenarios {
  after([start, "shared NPL --uncertainty 1e-30"], () => {
    for part in ["0", "-0.004", "NaN", "0.99999999999999999999e-30", "1.00000000000000000001e30"] {
      expect run("shared NPL --uncertainty {part}").exit_code == 2
      expect run("correct 2 --reason x shared NPL --uncertainty {part}").exit_code == 2
    }

    _ = output_of("correct 2 --reason x shared NPL --uncertainty 1e30")
  })
}

const own_part_rule = "a result's uncertainty has to be above its shared part, and leave an own part from 1e-30 to 1e30 that's at least 1e-13 of the value"

test "a new entry that clashes with a shared part names the entry in its way" with scenarios {
  after(traceable[..6], () => {
    expect run("shared PTB --uncertainty 0.003")
      == failure(1, "PTB can't have a shared part while the pilot has none")
    _ = output_of(traceable[6])
    before = output_of("audit")
    for (command, reason) in [
      ("shared NPL --uncertainty 4e-3", "entry 7 already says that"),
      ("shared NPL --uncertainty 0.003", "entry 7 already gives NPL a shared part"),
      ("shared LNE --uncertainty 0.003", "LNE isn't the pilot, and no shipment goes to it"),
      ("shared PTB --uncertainty 0.005", "PTB can't share more than the pilot's 0.004, in entry 7"),
      (
        "shared PTB --uncertainty 0.004",
        "that's too much for PTB's result in entry 6: {own_part_rule}",
      ),
      (
        "result NPL --on 2020-03-03 --value 100 --uncertainty 4e-3",
        "entry 7 says that NPL shares 0.004, and {own_part_rule}",
      ),
    ] {
      expect run(command) == failure(1, reason)
    }

    expect output_of("audit") == before
  })
}

test "a correction or a withdrawal that clashes with a shared part names the entry in its way"
    with scenarios {
  unmeasured: List<Text> = ["ship LNE --on 2020-04-12", "shared LNE --uncertainty 0.001"]
  after(traceable + unmeasured, () => {
    before = output_of("audit")
    for (command, reason) in [
      ("correct 7 shared NPL --uncertainty 0.004", "entry 7 already says that"),
      ("correct 7 shared PTB --uncertainty 3e-3", "entry 8 already says that"),
      ("correct 7 shared PTB --uncertainty 0.002", "entry 8 already gives PTB a shared part"),
      ("correct 10 shared NPL --uncertainty 0.004", "entry 7 already says that"),
      ("correct 7 ship LNE --on 2020-04-12", "entry 7 is a shared part, and has to stay one"),
      ("withdraw 9", "entry 10 would then be wrong: LNE isn't the pilot"),
      ("correct 9 ship NIM --on 2020-04-12", "entry 10 would then be wrong: LNE isn't the pilot"),
      ("correct 1 {start.replace("NPL", "NIM")}", "entry 7 would then be wrong: NPL isn't the"),
      ("withdraw 7", "entry 8 would then be wrong: PTB can't have a shared part while the pilot"),
      ("correct 7 shared NPL --uncertainty 0.002", "entry 8 would then be wrong: PTB can't share"),
      ("correct 10 shared LNE --uncertainty 0.005", "more than the pilot's 0.004, in entry 7"),
      ("correct 7 shared NPL --uncertainty 0.005", "entry 2 would then be wrong: entry 7 says"),
      ("correct 8 shared PTB --uncertainty 0.004", "entry 6 would then be wrong: entry 8 says"),
      (
        "correct 6 result PTB --on 2020-04-11 --value 100.054 --uncertainty 0.003",
        "entry 8 says that PTB shares 0.003",
      ),
    ] {
      words = command.words().list()
      outcome = run("{words[..2].join(" ")} --reason x {words[2..].join(" ")}")
      expect outcome.exit_code == 1 and outcome.stderr.contains(reason)
    }

    expect output_of("audit") == before
  })
}

test "the status ends with the shared parts that stand" with scenarios {
  after(traceable + ["correct 7 --reason digits shared NPL --uncertainty 4e-3"], () => {
    expect output_of("status").ends_with("""
          6  PTB  100.054  0.004  2020-04-11

      entry  lab  shared
          7  NPL    4e-3
          8  PTB   0.003

      """)
    expect output_of("status --as-of 7").ends_with("entry  lab  shared\n    7  NPL   0.004\n")
    for entry in [8, 7] { _ = output_of("withdraw {entry} --reason unsure") }
    expect output_of("status").lines()[1..] == output_of("status --as-of 6").lines()[1..]
  })
}

test "the status lists shared parts in entry order, even if the pilot's isn't first"
    with scenarios {
  after(
    [
      start,
      "ship LNE --on 2020-03-03",
      "receive LNE --on 2020-03-04",
      "ship PTB --on 2020-03-05",
      "receive PTB --on 2020-03-06",
      "ship NPL --on 2020-03-07",
      "shared NPL --uncertainty 1",
      "shared PTB --uncertainty 1",
      "correct 1 --reason typo {start.replace("NPL", "PTB")}",
    ],
    () => {
      expect output_of("status").ends_with("    7  NPL       1\n    8  PTB       1\n")
    },
  )
}

test "a shared part changes the scores until it's withdrawn" with scenarios {
  after(traceable + ["withdraw 8 --reason unsure", "withdraw 7 --reason unsure"], () => {
    // In thousandths, the variances are 16 + 47.2, 16 + 17 + 4², and 7 + 17 + 1².
    for (entry, row) in [
      (6, "0.0159  0.88  pass"),
      (7, "0.0140  1.00  pass"),
      (8, "0.0100  1.40  FAIL"),
      (9, "0.0140  1.00  pass"),
      (10, "0.0159  0.88  pass"),
    ] {
      expect output_of("scores --as-of {entry}")
        .ends_with("6  PTB  40.00  100.054  100.0400     0.0140  {row} (extrapolated)\n")
    }
  })
}

test "the drift shows the pilot's shared part as written, and each whole u" with scenarios {
  after(traceable + ["correct 7 --reason typo shared NPL --uncertainty 4.96e-3"], () => {
    expect output_of("drift").ends_with("""
        level    100.01500 (u = 0.00045) on day 15.00
        slope    0.001000 (u = 0.000030) per day
        scatter  unknown, with only two results
        shared   u = 4.96e-3, from the pilot's standard

      entry    day    value      u  residual
          2   0.00  100.000  0.005    0.0000
          3  30.00  100.030  0.005    0.0000

      """)
  })
}

test "a report shows what the pilot's standard adds" with scenarios {
  after(traceable[..7], () => {
    expect output_of("report PTB") == """
      R-17, piloted by NPL, as of entry 7. Unit: ohm.

      Report for PTB
        received 2020-04-05 from NPL, still there

      The drift is fitted to 2 results from the pilot. Day 0 is 2020-03-02.
        level    100.0150 (u = 0.0021) on day 15.00
        slope    0.00100 (u = 0.00014) per day
        scatter  unknown, with only two results
        shared   u = 0.004, from the pilot's standard

      Entry 6, measured on 2020-04-11 (day 40.00)
        result     100.054 (u = 0.004)
        drift      100.0400 (u = 0.0057)
        deviation  0.0140 (u = 0.0070), U(k=2) = 0.0140
        En         1.00, pass (extrapolated)

        source                  u  sensitivity  contribution
        result             0.0040         1.00        0.0040
        drift level        0.0021        -1.00        0.0021
        drift slope       0.00014       -25.00        0.0035
        pilot's standard   0.0040        -1.00        0.0040

      """
  })
}

test "a report shows how much of the standard's error cancels for a laboratory that shares it"
    with scenarios {
  after(traceable, () => {
    expect output_of("report PTB").ends_with("""
      Entry 6, measured on 2020-04-11 (day 40.00)
        result     100.054 (u = 0.004, of which 0.003 is shared)
        drift      100.0400 (u = 0.0057)
        deviation  0.0140 (u = 0.0050), U(k=2) = 0.0100
        En         1.40, FAIL (extrapolated)

        source                  u  sensitivity  contribution
        result             0.0026         1.00        0.0026
        drift level        0.0021        -1.00        0.0021
        drift slope       0.00014       -25.00        0.0035
        pilot's standard   0.0040        -0.25        0.0010

      """)
    _ = output_of("correct 7 --reason typo shared NPL --uncertainty 3e-3")
    expect output_of("report PTB")
      .ends_with("pilot's standard   0.0030         0.00        0.0000\n")
  })
}

test "no view shows a withdrawn shared part, and no report another participant's" with scenarios {
  after(traceable[..7] + ["ship LNE --on 2020-04-12", "shared LNE --uncertainty 0.001"], () => {
    expect output_of("report PTB").lines()[1..] == output_of("report PTB --as-of 8").lines()[1..]
    for entry in [9, 7] { _ = output_of("withdraw {entry} --reason unsure") }
    for view in ["drift", "scores", "report PTB"] {
      before = output_of("{view} --as-of 6")
        .replace("still there", "shipped 2020-04-12 to another participant")
      expect output_of(view).lines()[1..] == before.lines()[1..]
    }
  })
}
