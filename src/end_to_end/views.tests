// `status`, `audit` and `--as-of`.
import server/scenarios { CommandResult, move_clock }
import ../main { after, circulation, failure, output_of, run, second_visit, start }

test "the status shows what stands, now or as of an earlier entry" with scenarios {
  after([start, "result NPL --on 2020-03-03 --value 100.20 --uncertainty 0.1"], () => {
    first = output_of("status")
    _ = output_of("ship PTB --on 2020-03-05")
    _ = output_of("correct 2 --reason typo result NPL --on 2020-03-04 --value 9 --uncertainty 0.2")
    expect output_of("status") == """
      R-17, piloted by NPL, as of entry 4. Unit: ohm.
      The artefact has been on its way to PTB since 2020-03-05.

      from  to   shipped     received
      NPL   PTB  2020-03-05  not yet

      entry  lab  value    u  dates
          2  NPL      9  0.2  2020-03-04

      """
    expect output_of("status --as-of 2") == first
    expect run("status --as-of 5") == failure(1, "there's no entry 5")
  })
}

test "the status lists each trip from where the last one ended" with scenarios {
  after(circulation + second_visit[..1], () => {
    expect output_of("status").contains("""
      from  to   shipped     received
      NPL   PTB  2020-03-05  2020-03-08
      PTB   NPL  2020-06-01  2020-06-03
      NPL   LNE  2020-06-11  2020-06-12
      LNE   PTB  2020-08-01  not yet
      """)
  })
}

test "an audit shows a corrected entry as it was first recorded" with scenarios {
  after([start, "ship PTB --on 2020-03-05"], () => {
    before = output_of("audit").lines()[..2].join("\n")
    _ = output_of("correct 2 --reason typo ship LNE --on 2020-03-05")
    audit = output_of("audit")
    expect before.ends_with("shipped to PTB on 2020-03-05") and audit.starts_with(before)
    expect audit.ends_with(
      "shipped to LNE on 2020-03-05\nReplayed 3 entries by the ledger's rules.\n"
    )
  })
}

test "an audit shows when each entry was recorded" with scenarios {
  after([start], () => {
    move_clock(48h)
    _ = output_of("ship PTB --on 2020-03-05")
    lines = output_of("audit").lines()
    expect lines[0].starts_with("1  2027-03-01T09:") and lines[1].starts_with("2  2027-03-03T09:")
  })
}

test "every view as of an entry is what it was when that entry was the last" with scenarios {
  view = each("status", "drift", "scores", "report PTB")
  after([], () => {
    var seen = List<CommandResult>()
    for command in circulation + second_visit + [
      "correct 5 --reason typo result PTB --on 2020-04-21 --value 100.051 --uncertainty 0.002",
      "correct 1 --reason typo start --artefact R-71 --unit ohm --pilot NPL --on 2020-03-01",
      "withdraw 8 --reason noisy",
    ] {
      _ = output_of(command)
      seen.push(run(view))
    }

    for at, then in seen { expect run("{view} --as-of {at + 1}") == then }
    for entry in [0, seen.size + 1] {
      expect run("{view} --as-of {entry}") == failure(1, "there's no entry {entry}")
    }
  })
}
