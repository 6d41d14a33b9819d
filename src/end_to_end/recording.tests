// What the recording commands confirm, and what they refuse.
import server/scenarios { CommandResult }
import ../main { after, failure, first_repeat, output_of, run, start }

test "each entry is confirmed with its number" with scenarios {
  after([], () => {
    expect output_of(start) == "entry 1: R-17, in ohm, starts at NPL on 2020-03-02\n"
    expect run("ship PTB --on 2020-03-05")
      == CommandResult { stdout: "entry 2: shipped to PTB on 2020-03-05\n" }
    expect output_of("receive ptb --on 2020-03-08") == "entry 3: received at PTB on 2020-03-08\n"
    expect output_of(
      "result ' Ptb' --on 2020-03-10 --on 2020-03-09 --value -1.50 --uncertainty 2e-1"
    ) == "entry 4: PTB measured -1.50 (u = 2e-1) on 2020-03-09, 2020-03-10\n"
    expect output_of("correct 3 --reason 'wrong day' receive PTB --on 2020-03-07")
      == "entry 5: corrects entry 3 (wrong day): received at PTB on 2020-03-07\n"
    expect output_of("withdraw 4 --reason 'bad lead'") == "entry 6: withdraws entry 4 (bad lead)\n"
  })
}

test "a correction records each field as given, and each name in capitals" with scenarios {
  after(
    [
      start,
      "ship PTB --on 2020-03-05",
      "receive PTB --on 2020-03-08",
      "result PTB --on 2020-03-09 --value 1 --uncertainty 2",
    ],
    () => {
      expect output_of(
        "correct 4 --reason a result ptb --on 2020-03-11 --on 2020-03-10 --value 3 --uncertainty 4"
      ) == "entry 5: corrects entry 4 (a): PTB measured 3 (u = 4) on 2020-03-10, 2020-03-11\n"
      expect output_of("correct 3 --reason b receive ptb --on 2020-03-07")
        == "entry 6: corrects entry 3 (b): received at PTB on 2020-03-07\n"
      expect output_of("correct 2 --reason c ship ptb --on 2020-03-06")
        == "entry 7: corrects entry 2 (c): shipped to PTB on 2020-03-06\n"
      expect output_of(
        "correct 1 --reason d start --artefact r-71 --unit mohm --pilot lne --on 2020-03-01"
      ) == "entry 8: corrects entry 1 (d): r-71, in mohm, starts at LNE on 2020-03-01\n"
      expect output_of("status") == """
        r-71, piloted by LNE, as of entry 8. Unit: mohm.
        The artefact has been at PTB since 2020-03-07.

        from  to   shipped     received
        LNE   PTB  2020-03-06  2020-03-07

        entry  lab  value  u  dates
            4  PTB      3  4  2020-03-10, 2020-03-11

        """
    },
  )
}

test "an uncertainty of exactly 1e-13 of the value is accepted" with scenarios {
  after([start], () => {
    expect run("result NPL --on 2020-03-02 --value 100 --uncertainty 1e-11").exit_code == 0
  })
}

test "a comparison whose start was withdrawn can be started afresh" with scenarios {
  after([start, "withdraw 1 --reason 'wrong folder'"], () => {
    for command in ["status", "ship PTB --on 2020-03-05"] {
      expect run(command) == failure(1, "the comparison hasn't been started")
    }

    _ = output_of("start --artefact K-4 --unit g --pilot LNE --on 2020-04-01")
    expect output_of("status").starts_with("K-4, piloted by LNE, as of entry 3. Unit: g.\n")
    expect output_of("status --as-of 1").starts_with("R-17, piloted by NPL, as of entry 1.")
  })
}

test "a refusal exits with 1, and records nothing" with scenarios {
  after([start, "ship PTB --on 2020-03-05"], () => {
    before = output_of("audit")
    expect run("ship LNE --on 2020-03-06") == failure(1, "the artefact is still on its way to PTB")
    expect run("receive LNE --on 2020-03-06") == failure(1, "the artefact was shipped to PTB")
    expect run("receive PTB --on 9999-12-31") == failure(1, "9999-12-31 is in the future")
    expect run("result PTB --on 2020-03-06 --value 1 --uncertainty 1")
      == failure(1, "PTB didn't hold the artefact on 2020-03-06, when no laboratory had it")
    expect run(start) == failure(1, "the comparison has already been started")
    expect output_of("audit") == before
  })
}

test "a refused correction says why, and records nothing" with scenarios {
  after([start, first_repeat, "ship PTB --on 2020-03-05", "withdraw 3 --reason early"], () => {
    before = output_of("audit")
    for (command, reason) in [
      ("withdraw 3 --reason x", "entry 3 has been withdrawn"),
      ("withdraw 4 --reason x", "entry 4 is itself a correction, so name the original, entry 3"),
      ("withdraw 1 --reason x", "entry 2 would then be wrong: the comparison hasn't been started"),
      ("correct 2 --reason x ship PTB --on 2020-03-05", "entry 2 is a result, and has to stay one"),
      ("correct 3 --reason x {first_repeat}", "entry 3 has been withdrawn"),
      ("correct 1 --reason x {first_repeat}", "entry 1 is a start, and has to stay one"),
      ("correct 2 --reason x {first_repeat}", "entry 2 already says that"),
      (
        "correct 2 --reason x result NPL --on 9999-12-31 --value 1 --uncertainty 1",
        "9999-12-31 is in the future",
      ),
    ] {
      expect run(command) == failure(1, reason)
    }

    expect output_of("audit") == before
  })
}
