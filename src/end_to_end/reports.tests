// A participant's report: its results, its stays, and that it shows nothing of the others.
import server/scenarios { run_command }
import ../main { after, circulation, failure, output_of, run, second_visit, start }

test "a report has one laboratory's results, with their uncertainty budgets" with scenarios {
  after(circulation, () => {
    expect output_of("report lne") == """
      R-17, piloted by NPL, as of entry 11. Unit: ohm.

      Report for LNE
        received 2020-06-12 from NPL, still there

      The drift is fitted to 2 results from the pilot. Day 0 is 2020-03-02.
        level    100.0500 (u = 0.0028) on day 50.00
        slope    0.001000 (u = 0.000057) per day
        scatter  unknown, with only two results

      Entry 11, measured on 2020-07-30 (day 150.00)
        result     100.130 (u = 0.003)
        drift      100.1500 (u = 0.0063)
        deviation  -0.0200 (u = 0.0070), U(k=2) = 0.0140
        En         -1.43, FAIL (extrapolated)

        source              u  sensitivity  contribution
        result         0.0030         1.00        0.0030
        drift level    0.0028        -1.00        0.0028
        drift slope  0.000057      -100.00        0.0057

      """

    other = output_of("report PTB")
    expect other.contains("received 2020-03-08 from NPL, shipped 2020-06-01 to NPL")
      and not other.contains("LNE")
    expect run("report NIM") == failure(1, "NIM has no result")
    expect run("report NPL")
      == failure(1, "NPL is the pilot, whose results aren't scored (see `drift`)")
  })
}

test "a report has all of a laboratory's stays and results" with scenarios {
  after(circulation + second_visit, () => {
    // In thousandths, the second deviation's uncertainty is sqrt(1 + 8 + 72).
    lines = output_of("report PTB").lines()
    expect lines.filter(
      line => ["  received", "Entry", "  deviation", "  En"].any(label => line.starts_with(label))
    )
      == [
        "  received 2020-03-08 from NPL, shipped 2020-06-01 to NPL",
        "  received 2020-08-03 from another participant, still there",
        "Entry 5, measured on 2020-04-20, 2020-04-22 (day 50.00)",
        "  deviation  0.0030 (u = 0.0030), U(k=2) = 0.0060",
        "  En         0.50, pass",
        "Entry 14, measured on 2020-09-18 (day 200.00)",
        "  deviation  0.0090 (u = 0.0090), U(k=2) = 0.0180",
        "  En         0.50, pass (extrapolated)",
      ]
  })
}

test "a stay names its sender, and its destination before the artefact gets there" with scenarios {
  after([], () => {
    for (command, words) in [
      (
        "start --artefact M-3 --unit mg --pilot BIPM --on 2021-01-04",
        "1: M-3, in mg, starts at BIPM on 2021-01-04",
      ),
      (
        "result BIPM --on 2021-01-04 --value 0.100 --uncertainty 0.004",
        "2: BIPM measured 0.100 (u = 0.004) on 2021-01-04",
      ),
      (
        "result BIPM --on 2021-01-24 --value 0.120 --uncertainty 0.004",
        "3: BIPM measured 0.120 (u = 0.004) on 2021-01-24",
      ),
      ("ship 'NMI A' --on 2021-01-25", "4: shipped to NMI A on 2021-01-25"),
      ("receive 'NMI A' --on 2021-01-28", "5: received at NMI A on 2021-01-28"),
      (
        "result 'NMI A' --on 2021-02-03 --value 0.136 --uncertainty 0.003",
        "6: NMI A measured 0.136 (u = 0.003) on 2021-02-03",
      ),
      ("ship bipm --on 2021-02-10", "7: shipped to BIPM on 2021-02-10"),
    ] {
      expect output_of(command) == "entry {words}\n"
    }

    expect output_of("report 'nmi a'") == """
      M-3, piloted by BIPM, as of entry 7. Unit: mg.

      Report for NMI A
        received 2021-01-28 from BIPM, shipped 2021-02-10 to BIPM

      The drift is fitted to 2 results from the pilot. Day 0 is 2021-01-04.
        level    0.1100 (u = 0.0028) on day 10.00
        slope    0.00100 (u = 0.00028) per day
        scatter  unknown, with only two results

      Entry 6, measured on 2021-02-03 (day 30.00)
        result     0.136 (u = 0.003)
        drift      0.1300 (u = 0.0063)
        deviation  0.0060 (u = 0.0070), U(k=2) = 0.0140
        En         0.43, pass (extrapolated)

        source             u  sensitivity  contribution
        result        0.0030         1.00        0.0030
        drift level   0.0028        -1.00        0.0028
        drift slope  0.00028       -20.00        0.0057

      """
  })
}

fn stay_lines(command: Str) -> List<Text> {
  output_of(command)
    .lines()
    .filter_map(line => line.strip_prefix("  received "))
    .map(line => "{line}")
}

test "when the artefact goes straight between participants, neither report names the other"
    with scenarios {
  after(circulation + second_visit + ["ship NPL --on 2020-10-01"], () => {
    expect stay_lines("report LNE")
      == ["2020-06-12 from NPL, shipped 2020-08-01 to another participant"]
    expect stay_lines("report PTB") == [
      "2020-03-08 from NPL, shipped 2020-06-01 to NPL",
      "2020-08-03 from another participant, shipped 2020-10-01 to NPL",
    ]
    expect not output_of("report LNE").contains("PTB")
      and not output_of("report PTB").contains("LNE")
  })
}

test "a stay's line follows corrections, withdrawals and --as-of" with scenarios {
  after(circulation, () => {
    var seen = List<List<Text>>()
    for (command, line) in [
      ("ship PTB --on 2020-08-01", "from NPL, shipped 2020-08-01 to another participant"),
      ("correct 12 --reason x ship npl --on 2020-08-02", "from NPL, shipped 2020-08-02 to NPL"),
      ("withdraw 12 --reason x", "from NPL, still there"),
      ("result NPL --on 2020-03-03 --value 100 --uncertainty 1", "from NPL, still there"),
      ("withdraw 8 --reason x", "from NPL, still there"),
      ("correct 6 --reason x ship NIM --on 2020-06-01", "from another participant, still there"),
    ] {
      _ = output_of(command)
      seen.push(stay_lines("report LNE"))
      expect seen.last() == ["2020-06-12 {line}"]
    }

    for at, then in seen {
      expect stay_lines("report LNE --as-of {circulation.size + at + 1}") == then
    }
  })
}

test "once the start names another pilot, the former one is a participant like any other"
    with scenarios {
  after(
    [
      start,
      "ship PTB --on 2020-03-05",
      "receive PTB --on 2020-03-08",
      "result PTB --on 2020-03-09 --value 1 --uncertainty 1",
      "ship NPL --on 2020-03-10",
      "correct 1 --reason typo {start.replace("NPL", "LNE")}",
      "result LNE --on 2020-03-02 --value 1 --uncertainty 1",
      "result LNE --on 2020-03-03 --value 1 --uncertainty 1",
    ],
    () => {
      expect stay_lines("report PTB")
        == ["2020-03-08 from LNE, shipped 2020-03-10 to another participant"]
    },
  )
}

// The same comparison as `circulation` to the pilot and to PTB, but not to anyone else.
fn circulation_with_others_changed() -> List<Text> {
  circulation[..8] + [
    "ship NIM --on 2020-06-20",
    "receive NIM --on 2020-06-25",
    "result NIM --on 2020-07-01 --on 2020-07-04 --value 7 --uncertainty 0.5",
  ]
}

test "a report, or its refusal, is the same whatever the other participants did" with scenarios {
  after(circulation, () => {
    for command in circulation_with_others_changed() {
      expect run_command("other {command}").exit_code == 0
    }

    expect run_command("other scores") != run("scores")
    expect output_of("report PTB").contains("100.053")
    for lab in ["PTB", "NPL", "BEV"] {
      expect run_command("other report {lab}") == run("report {lab}")
    }
  })
}
