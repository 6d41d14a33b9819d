// A result that's the same as another: it's refused when it's new, and named when an older ledger
// has it.
import server/scenarios
import ../main { after, circulation, failure, last_repeat, output_of, run, start, with_ledger }

test "a duplicate that's typed with other digits is refused, and fails nobody" with scenarios {
  duplicate = each(last_repeat("100.1"), last_repeat("100.100", "4e-3"))
  after(circulation[..8].map(command => command.replace("100.053", "100.056")), () => {
    expect run(duplicate) == failure(1, "entry 8 already says that")
    expect output_of("scores").contains("1.00  pass")
  })
}

test "a result's numbers can be rewritten, but never into a duplicate" with scenarios {
  result = "result NPL --on 2020-03-02"
  refused = failure(1, "entry 2 already says that")
  after([start], () => {
    expect output_of("{result} --value 100.100 --uncertainty 0.004")
      == "entry 2: NPL measured 100.100 (u = 0.004) on 2020-03-02\n"
    expect run("{result} --value 100.1 --uncertainty 4e-3") == refused
    expect output_of(
      "correct 2 --reason 'as certified' {result} --value 100.1000 --uncertainty 0.0040"
    )
      == "entry 3: corrects entry 2 (as certified): NPL measured 100.1000 (u = 0.0040) on 2020-03-02\n"
    expect output_of("{result} --value 100.10000000000000000001 --uncertainty 0.004")
      == "entry 4: NPL measured 100.10000000000000000001 (u = 0.004) on 2020-03-02\n"
    expect run("correct 4 --reason rounded {result} --value 1.001e2 --uncertainty 0.004") == refused
    expect run("{result} --value +100.100 --uncertainty 0.004") == refused
    expect output_of("{result} --value 100.1 --uncertainty 0.0041")
      == "entry 5: NPL measured 100.1 (u = 0.0041) on 2020-03-02\n"
  })
}

// The build that compared numbers as text wrote this ledger. It's `circulation` as far as entry 8,
// with PTB's value as 100.056. Entry 9 says what entry 8 does, with 100.1 for 100.100.
const retyped_pair = embed "retyped_pair/"

test "a ledger that has a duplicate gives the scores that it gave, and goes on" with scenarios {
  with_ledger(retyped_pair, () => {
    scores = """
      R-17, piloted by NPL, as of entry 9. Unit: ohm.

      entry  lab    day    value     drift  deviation  U(k=2)    En  verdict
          5  PTB  50.00  100.056  100.0500     0.0060  0.0053  1.13  FAIL

      Entry 9 is the same result as entry 8, and both count.

      """
    expect output_of("scores") == scores
    for command in [
      "ship LNE --on 2020-06-11",
      last_repeat("100.101"),
      "correct 2 --reason typo result NPL --on 2020-03-03 --value 100.001 --uncertainty 0.004",
      "correct 4 --reason typo receive PTB --on 2020-03-09",
      "withdraw 5 --reason noisy",
    ] {
      _ = output_of(command)
    }

    expect output_of("scores --as-of 9") == scores
    expect output_of("audit").ends_with("Replayed 14 entries by the ledger's rules.\n")
  })
}

test "the scores name a duplicate after the scatter, and only while both results stand"
    with scenarios {
  with_ledger(retyped_pair, () => {
    expect output_of("scores --as-of 8").ends_with("1.00  pass\n")
    _ = output_of(last_repeat("100.120"))
    expect output_of("scores").lines()[4..] == [
      "",
      "The pilot's results scatter with a Birge ratio of 2.89, which has widened every U.",
      "Entry 9 is the same result as entry 8, and both count.",
    ]

    expect not output_of("report PTB").contains("same result")
    _ = output_of("withdraw 5 --reason noisy")
    expect output_of("scores").lines()[1..] == ["No participant has a result yet."]
  })
}

test "a duplicate or its original can be withdrawn, or corrected to something different"
    with scenarios {
  entry = each(8, 9)
  is_withdrawn = each(false, true)
  with_ledger(retyped_pair, () => {
    if is_withdrawn {
      _ = output_of("withdraw {entry} --reason twice")
      expect output_of("scores").ends_with("1.00  pass\n")
    } else {
      _ = output_of("correct {entry} --reason typo {last_repeat("100.102")}")
      expect output_of("status").contains("{entry}  NPL  100.102")
    }
  })
}

test "a result that already has a duplicate is refused, by the lowest other entry" with scenarios {
  with_ledger(retyped_pair, () => {
    for (command, entry) in [
      (last_repeat("100.1"), 8),
      (last_repeat("100.10"), 8),
      ("correct 2 --reason x {last_repeat("100.1")}", 8),
      ("correct 9 --reason x {last_repeat("100.10")}", 8),
      ("correct 8 --reason x {last_repeat("100.10")}", 9),
      ("correct 9 --reason unchanged {last_repeat("100.1")}", 9),
    ] {
      expect run(command) == failure(1, "entry {entry} already says that")
    }

    _ = output_of("withdraw 8 --reason twice")
    expect run(last_repeat("100.100")) == failure(1, "entry 9 already says that")
    _ = output_of("correct 9 --reason 'as certified' {last_repeat("100.100")}")
  })
}
