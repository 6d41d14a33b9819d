// Drifts that are too steep for the fit to count its days from the start.
import server/scenarios
import ../main { after, failure, output_of, run }

// The drift is so steep, and so long after the start, that the fit counts its days from the first
// repeat. The views still have to count theirs from the start.
const steep: List<Text> = [
  "start --artefact K-4 --unit g --pilot NPL --on 2014-01-01",
  "result NPL --on 2020-03-01 --value 0.0000 --uncertainty 0.0004",
  "ship PTB --on 2020-03-02",
  "receive PTB --on 2020-03-04",
  "result PTB --on 2020-03-06 --value 15.00095 --uncertainty 0.0003",
  "ship NPL --on 2020-03-08",
  "receive NPL --on 2020-03-10",
  "result NPL --on 2020-03-11 --value 30.0003 --uncertainty 0.0004",
  "result NPL --on 2020-03-21 --value 60.0000 --uncertainty 0.0004",
  "ship LNE --on 2020-03-22",
]

test "a steep drift's center and residuals are right, with days counted from the start"
    with scenarios {
  after(steep, () => {
    expect output_of("drift") == """
      K-4, piloted by NPL, as of entry 10. Unit: g.
      The drift is fitted to 3 results from the pilot. Day 0 is 2014-01-01.
        level    30.00010 (u = 0.00023) on day 2261.00
        slope    3.000000 (u = 0.000028) per day
        scatter  Birge ratio 0.61

      entry      day    value       u  residual
          2  2251.00   0.0000  0.0004  -0.00010
          8  2261.00  30.0003  0.0004   0.00020
          9  2271.00  60.0000  0.0004  -0.00010

      """
  })
}

test "a report on a steep drift counts its days from the start" with scenarios {
  after(steep, () => {
    expect output_of("report PTB") == """
      K-4, piloted by NPL, as of entry 10. Unit: g.

      Report for PTB
        received 2020-03-04 from NPL, shipped 2020-03-08 to NPL

      The drift is fitted to 3 results from the pilot. Day 0 is 2014-01-01.
        level    30.00010 (u = 0.00023) on day 2261.00
        slope    3.000000 (u = 0.000028) per day
        scatter  Birge ratio 0.61

      Entry 5, measured on 2020-03-06 (day 2256.00)
        result     15.00095 (u = 0.0003)
        drift      15.00010 (u = 0.00027)
        deviation  0.00085 (u = 0.00040), U(k=2) = 0.00081
        En         1.05, FAIL

        source              u  sensitivity  contribution
        result        0.00030         1.00       0.00030
        drift level   0.00023        -1.00       0.00023
        drift slope  0.000028         5.00       0.00014

      """
  })
}

test "a steep drift's ledger refuses what doesn't fit, and is scored afresh after a withdrawal"
    with scenarios {
  after(steep, () => {
    expect output_of("status") == """
      K-4, piloted by NPL, as of entry 10. Unit: g.
      The artefact has been on its way to LNE since 2020-03-22.

      from  to   shipped     received
      NPL   PTB  2020-03-02  2020-03-04
      PTB   NPL  2020-03-08  2020-03-10
      NPL   LNE  2020-03-22  not yet

      entry  lab     value       u  dates
          2  NPL    0.0000  0.0004  2020-03-01
          5  PTB  15.00095  0.0003  2020-03-06
          8  NPL   30.0003  0.0004  2020-03-11
          9  NPL   60.0000  0.0004  2020-03-21

      """
    expect run("result PTB --on 2020-03-08 --on 2020-03-09 --value 22.5 --uncertainty 0.0003")
      == failure(1, "PTB didn't hold the artefact on 2020-03-09, when no laboratory had it")
    expect run("ship PTB --on 2020-03-23") == failure(1, "the artefact is still on its way to LNE")
    expect run("correct 6 --reason early ship NPL --on 2020-03-05") == failure(
      1,
      "entry 5 would then be wrong: PTB didn't hold the artefact on 2020-03-06, when no laboratory had it",
    )

    expect output_of("withdraw 9 --reason noisy") == "entry 11: withdraws entry 9 (noisy)\n"
    expect output_of("scores") == """
      K-4, piloted by NPL, as of entry 11. Unit: g.

      entry  lab      day     value     drift  deviation   U(k=2)    En  verdict
          5  PTB  2256.00  15.00095  15.00015    0.00080  0.00082  0.97  pass

      """
  })
}

test "a steep drift gives the right scores, whenever the comparison started" with scenarios {
  (began, day) =
    each(("2014-01-01", "2253.00"), ("2020-03-01", "2.00"), ("0001-01-01", "737486.00"))
  after(
    [
      "start --artefact M-8 --unit g --pilot NPL --on {began}",
      "result NPL --on 2020-03-01 --on 2020-03-01 --on 2020-03-02 --value 0 --uncertainty 1e-13",
      "ship PTB --on 2020-03-02",
      "receive PTB --on 2020-03-03",
      "result PTB --on 2020-03-03 --value 5.0000000000015 --uncertainty 6e-13",
      "result PTB --on 2020-03-03 --value 4.9999999999982 --uncertainty 6e-13",
      "ship NPL --on 2020-03-04",
      "receive NPL --on 2020-03-05",
      "result NPL --on 2020-03-05 --value 11 --uncertainty 1.1e-12",
    ],
    () => {
      expect output_of("scores").lines()[3..] == [
        "    5  PTB  {day}  5.0000000000015  5.00000000000000   0.00000000000150  0.00000000000157   0.96  pass",
        "    6  PTB  {day}  4.9999999999982  5.00000000000000  -0.00000000000180  0.00000000000157  -1.15  FAIL",
      ]

      report = output_of("report PTB")
      expect report.count("drift      5.00000000000000 (") == 2
      expect report.contains(" 0.96, pass") and report.contains(" -1.15, FAIL")
    },
  )
}
