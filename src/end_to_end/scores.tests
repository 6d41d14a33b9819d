// The figures and verdicts of `drift` and `scores`.
import server/scenarios
import ../main { after, circulation, failure, output_of, run, start }

test "the drift and the scores match a calculation by hand" with scenarios {
  after(circulation, () => {
    expect output_of("drift") == """
      R-17, piloted by NPL, as of entry 11. Unit: ohm.
      The drift is fitted to 2 results from the pilot. Day 0 is 2020-03-02.
        level    100.0500 (u = 0.0028) on day 50.00
        slope    0.001000 (u = 0.000057) per day
        scatter  unknown, with only two results

      entry     day    value      u  residual
          2    0.00  100.000  0.004    0.0000
          8  100.00  100.100  0.004    0.0000

      """

    // In thousandths, U is 2 * sqrt(1 + 8) for PTB, and 2 * sqrt(9 + 8 + 32) for LNE.
    expect output_of("scores") == """
      R-17, piloted by NPL, as of entry 11. Unit: ohm.

      entry  lab     day    value     drift  deviation  U(k=2)     En  verdict
          5  PTB   50.00  100.053  100.0500     0.0030  0.0060   0.50  pass
         11  LNE  150.00  100.130  100.1500    -0.0200  0.0140  -1.43  FAIL (extrapolated)

      """
  })
}

test "a residual is the pilot's result minus the line" with scenarios {
  after(
    [
      start,
      "result NPL --on 2020-03-02 --value 0 --uncertainty 1",
      "result NPL --on 2020-03-03 --value 3 --uncertainty 1",
      "result NPL --on 2020-03-04 --value 0 --uncertainty 1",
    ],
    () => {
      expect output_of("drift").ends_with("""
        entry   day  value  u  residual
            2  0.00      0  1      -1.0
            3  1.00      3  1       2.0
            4  2.00      0  1      -1.0

        """)
    },
  )
}

test "a result that's exactly U from the drift passes" with scenarios {
  value = each("100.044", "100.056")
  correction = "result PTB --on 2020-04-21 --value {value} --uncertainty 0.001"
  after(circulation + ["correct 5 --reason typo {correction}"], () => {
    expect output_of("scores").contains("1.00  pass")
    expect output_of("report PTB").contains("1.00, pass")
  })
}

test "scores follow corrections, and earlier ones can be made again" with scenarios {
  after(circulation, () => {
    before = output_of("scores")
    _ = output_of(
      "correct 11 --reason typo result LNE --on 2020-07-30 --value 100.15 --uncertainty 0.003"
    )
    expect output_of("scores").contains("0.00  pass (extrapolated)")
    _ = output_of("withdraw 8 --reason noisy")
    expect run("scores")
      == failure(1, "a drift line needs results from the pilot on two different dates")
    expect output_of("scores --as-of 11") == before
  })
}

test "a figure that's halfway between two roundings is printed as earlier builds printed it"
    with scenarios {
  after(
    [
      "start --artefact M-9 --unit g --pilot NPL --on 2018-11-27",
      "result NPL --on 2020-01-01 --value -0.001 --uncertainty 0.001",
      "ship PTB --on 2020-01-20",
      "receive PTB --on 2020-01-21",
      "result PTB --on 2020-01-21 --on 2020-01-26 --value -0.003 --uncertainty 0.004",
      "ship NPL --on 2020-02-09",
      "receive NPL --on 2020-02-10",
      "result NPL --on 2020-02-20 --value 0.000 --uncertainty 0.005",
    ],
    () => {
      // The deviation is exactly -0.00245.
      expect output_of("scores")
        .ends_with("5  PTB  422.50  -0.003  -0.0005    -0.0025  0.0092  -0.27  pass\n")
    },
  )
}
