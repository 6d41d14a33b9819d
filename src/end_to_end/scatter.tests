// Repeats that scatter more than their uncertainties allow, which widens every U.
import server/scenarios
import ../main { after, output_of, start }

// The pilot's four results are 0, but for a pair on one day that are this far either side of it.
// The Birge ratio is then that distance.
table Scatter | distance: Str | level: Str        | words: Str {
  less        | "0.5"         | "0.00 (u = 0.50)" | "Birge ratio 0.50"
  expected    | "1"           | "0.00 (u = 0.50)" | "Birge ratio 1.00"
  more        | "1.5"         | "0.00 (u = 0.75)" | "Birge ratio 1.50, which has widened both uncertainties"
}

test "the line's description says when scatter has widened its uncertainties" with scenarios {
  scatter = each(Scatter.all)
  after(
    [
      start,
      "result NPL --on 2020-03-02 --value {scatter.distance} --uncertainty 1",
      "result NPL --on 2020-03-02 --value -{scatter.distance} --uncertainty 1",
      "result NPL --on 2020-03-04 --value 0 --uncertainty 1",
      "result NPL --on 2020-03-03 --on 2020-03-05 --value 0 --uncertainty 1",
      "ship PTB --on 2020-03-05",
      "receive PTB --on 2020-03-08",
      "result PTB --on 2020-03-08 --value 0 --uncertainty 1",
    ],
    () => {
      for view in ["drift", "report PTB"] {
        lines = output_of(view).lines()
        expect lines.has("  level    {scatter.level} on day 1.00")
        expect lines.has("  scatter  {scatter.words}")
      }
    },
  )
}

// The pilot measures 10.000 on three dates, but the last entry has 10.100.
const mistyped_repeat: List<Text> = [
  "start --artefact M-4 --unit g --pilot NPL --on 2020-01-01",
  "result NPL --on 2020-01-01 --value 10.000 --uncertainty 0.001",
  "ship PTB --on 2020-01-10",
  "receive PTB --on 2020-01-12",
  "result PTB --on 2020-02-01 --value 10.020 --uncertainty 0.001",
  "ship NPL --on 2020-02-02",
  "receive NPL --on 2020-02-04",
  "result NPL --on 2020-03-04 --value 10.000 --uncertainty 0.001",
  "result NPL --on 2020-03-03 --value 10.100 --uncertainty 0.001",
]

test "the scores say so when a mistyped repeat has widened every U" with scenarios {
  after(mistyped_repeat, () => {
    expect output_of("scores") == """
      M-4, piloted by NPL, as of entry 9. Unit: g.

      entry  lab    day   value   drift  deviation  U(k=2)     En  verdict
          5  PTB  31.00  10.020  10.025     -0.005   0.088  -0.06  pass

      The pilot's results scatter with a Birge ratio of 71.27, which has widened every U.

      """
    expect output_of("scores --as-of 8") == """
      M-4, piloted by NPL, as of entry 8. Unit: g.

      entry  lab    day   value    drift  deviation  U(k=2)    En  verdict
          5  PTB  31.00  10.020  10.0000     0.0200  0.0024  8.16  FAIL

      """
    expect not output_of("report PTB").contains("every U")
    _ = output_of("withdraw 5 --reason noisy")
    expect output_of("scores").lines()[1..] == ["No participant has a result yet."]
  })
}

// The pilot's four results have u = 6 steps. All are on the level but for a pair either side of
// it, whose distance is this many 1e-20ths of a step beyond 6.
table Excess | distance: i128               | ratio: Str | widens: Bool {
  far_below  | -300_000_000_000_000_000_000 | "0.50"     | false
  just_below | -1                           | "1.00"     | false
  nothing    | 0                            | "1.00"     | false
  just_above | 1                            | "1.00"     | true
  far_above  | 900_000_000_000_000_000_000  | "2.50"     | true
}

type Step = Int where 1 <= it <= 999

test "a pass that rests on scatter is never shown without saying so" (level: i16, step: Step)
    with scenarios {
  excess = each(Excess.all)
  pair = [-1, 1].map(side => {
    steps = side * (600_000_000_000_000_000_000 + excess.distance)
    "{i128(level) * 100_000_000_000_000_000_000_000 + steps * step}e-23"
  })

  // With no widening, U is 10 steps, and this is a hair more than that from the level.
  value = "{i128(Int(level) * 1000 + 10 * step) * 1_000_000_000_000_000_000_000_000_000 + 1}e-30"
  after(
    [
      start,
      "result NPL --on 2020-03-02 --value {pair[0]} --uncertainty {6 * step}e-3",
      "result NPL --on 2020-03-02 --value {pair[1]} --uncertainty {6 * step}e-3",
      "ship PTB --on 2020-03-05",
      "receive PTB --on 2020-03-08",
      "result PTB --on 2020-03-12 --value {value} --uncertainty {4 * step}e-3",
      "ship NPL --on 2020-03-15",
      "receive NPL --on 2020-03-18",
      "result NPL --on 2020-03-22 --value {level} --uncertainty {6 * step}e-3",
      "result NPL --on 2020-03-21 --on 2020-03-23 --value {level} --uncertainty {6 * step}e-3",
    ],
    () => {
      scores = output_of("scores").lines()
      expect scores[3].ends_with("pass") == excess.widens
      note = "The pilot's results scatter with a Birge ratio of {excess.ratio}, which has widened every U."
      expect scores[4..].join("\n") == if excess.widens { "\n{note}" } else { "" }

      widened = if excess.widens { ", which has widened both uncertainties" } else { "" }
      expect output_of("drift").lines().has("  scatter  Birge ratio {excess.ratio}{widened}")
    },
  )
}
