import system { FakeDisk }
import ledger/facts { Entry, Fact, Movement, Measurement, Number }
import ledger/samples { march, measured, start_at_npl }
import ledger/store { forge }

with Fs, Disk, FileInfo, FileControl = FakeDisk.new()

// Two of these give the same result exactly when they're equal.
data Sample { is_pilots: Bool, has_two_dates: Bool, is_zero: Bool, is_precise: Bool }

// Each entry writes the numbers its own way.
fn Sample.fact(self, entry: Int) -> Fact {
  (lab, day) = if @is_pilots { ("NPL", 3) } else { ("PTB", 9) }
  zeros = "0".repeat(entry)
  :result(Measurement {
    lab,
    dates: List.filled(if @has_two_dates { 2 } else { 1 }, march(day)),
    value: Number(if @is_zero { "-0.{zeros}" } else { "1{zeros}e-{entry}" }),
    uncertainty: Number(if @is_precise { "8.{zeros}" } else { "9.{zeros}" }),
  })
}

type Fate = kept | withdrawn | corrected(Sample)

test "the scores name every duplicate, and no other result" (drawn: List<(Sample, Fate)>) {
  var changes: List<Change> = [
    :record(:start(start_at_npl())),
    :record(:result(measured("NPL", [2], "0"))),
    :record(:result(measured("NPL", [4], "0"))),
    :record(:shipment(Movement { lab: "PTB", date: march(5) })),
    :record(:receipt(Movement { lab: "PTB", date: march(8) })),
    :record(:result(measured("PTB", [8], "0"))),
  ]

  first = changes.size + 1
  for at, (sample, _) in drawn { changes.push(:record(sample.fact(first + at))) }
  var standing = List<(Int, Sample)>(), expected = List<Text>()
  for at, (recorded, fate) in drawn {
    entry = first + at
    sample = if fate is :corrected(other) { other } else { recorded }
    if fate is not :kept {
      fact = if fate is :withdrawn { none } else { some(sample.fact(changes.size + 1)) }
      changes.push(:correct(Correction { entry, reason: "a slip", fact }))
    }

    if fate is :withdrawn { continue }
    if standing.first_where(((_, earlier)) => earlier == sample) is some((lowest, _)) {
      expected.push("Entry {entry} is the same result as entry {lowest}, and both count.\n")
    }

    standing.push((entry, sample))
  }

  forge(List.filled_by(changes.size, at => Entry {
    number: at + 1,
    recorded_at: Clock.now(),
    change: changes[at],
  }))

  scores = run("book", :scores(Viewing { as_of: none }))
  parts = scores.split_text("\n\n").list()
  expect parts[2..].join("\n\n") == expected.join("")
}
