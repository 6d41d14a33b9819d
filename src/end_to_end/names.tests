// Which laboratory a typed name means, and how a mistyped pilot is put right.
import random { Rng }
import server/scenarios { run_command }
import ../main { after, circulation, failure, last_repeat, output_of, run, start, with_ledger }

test "the pilot's results count as the pilot's, however its name is typed" with scenarios {
  after(
    [
      "start --artefact R-17 --unit ohm --pilot ' npl' --on 2020-03-02",
      "result NPL --on 2020-03-02 --value 1 --uncertainty 1",
      "result Npl --on 2020-03-03 --value 1 --uncertainty 1",
    ],
    () => {
      expect output_of("drift").contains("fitted to 2 results from the pilot")
      expect output_of("scores")
        == "R-17, piloted by NPL, as of entry 3. Unit: ohm.\nNo participant has a result yet.\n"
      expect run("ship npl --on 2020-03-04")
        == failure(1, "the artefact can't be shipped from NPL to NPL")
    },
  )
}

test "the pilot is still the pilot when its name is pasted with a no-break space" with scenarios {
  pasted = "'TÜBİTAK\u{a0}UME'"
  after(
    [
      "start --artefact R-17 --unit ohm --pilot 'TÜBİTAK UME' --on 2020-03-02",
      "result 'TÜBİTAK UME' --on 2020-03-02 --value 1 --uncertainty 1",
      "result 'TÜBİTAK UME' --on 2020-03-03 --value 1 --uncertainty 1",
      "ship PTB --on 2020-03-05",
      "receive PTB --on 2020-03-08",
      "ship {pasted} --on 2020-04-01",
      "receive {pasted} --on 2020-04-03",
      "result {pasted} --on 2020-04-04 --value 1 --uncertainty 1",
    ],
    () => {
      expect output_of("drift").contains("fitted to 3 results from the pilot")
    },
  )
}

test "the pilot is still the pilot when its name is pasted with a minus sign" with scenarios {
  after(
    [
      "start --artefact M-5 --unit g --pilot NMI-A --on 2020-01-01",
      "result NMI-A --on 2020-01-01 --value 10.000 --uncertainty 0.001",
      "result NMI-A --on 2020-01-03 --value 10.000 --uncertainty 0.001",
      "ship PTB --on 2020-01-10",
      "receive PTB --on 2020-01-12",
      "result PTB --on 2020-02-01 --value 10.020 --uncertainty 0.001",
    ],
    () => {
      pasted = "NMI\u{2212}A"
      expect output_of("ship {pasted} --on 2020-02-02")
        == "entry 7: shipped to NMI-A on 2020-02-02\n"
      _ = output_of("receive {pasted} --on 2020-02-04")
      _ = output_of("result {pasted} --on 2020-03-01 --value 10.000 --uncertainty 0.001")
      expect output_of("scores").ends_with("8.51  FAIL\n")
    },
  )
}

test "the pilot is still the pilot when its name is pasted with a curly apostrophe" with scenarios {
  after([`start --artefact M-6 --unit g --pilot "L'INM" --on 2020-01-01`], () => {
    expect output_of("result L\u{2019}INM --on 2020-01-01 --value 10.000 --uncertainty 0.001")
      == "entry 2: L'INM measured 10.000 (u = 0.001) on 2020-01-01\n"
  })
}

// Ways to type a character that a reader would take for the same one.
fn look_alikes(char: Char) -> List<Text> {
  match char {
    ' ' => [" ", "  ", "\u{a0}", "\u{2009}", " \u{3000}"]
    '-' => ["-", "\u{2010}", "\u{2011}", "\u{2013}"]
    'I' => ["I", "i", "İ", "ı", "Ｉ"]
    'Ü' => ["Ü", "ü", "U\u{308}"]
    else => ["{char}", "{char.lower_ascii()}"]
  }
}

const invisible: List<Text> = ["\u{ad}", "\u{200b}", "\u{2060}", "\u{feff}"]

fn retyped(name: Str, edit rng: Rng) -> Text {
  var text = ""
  for char in name.chars {
    if rng.below(8) == 0 { text.add(invisible[rng.below(invisible.size)]) }
    text.add(rng.choice(look_alikes(char)) else panic("a character looks like itself"))
  }

  text
}

test "once a laboratory is in the ledger, any name that reads the same means it" (seed: u32)
    with scenarios {
  (pilot, participant) = ("TÜBITAK UME", "NMI-A")
  var rng = random.new(seed)
  after([], () => {
    for command in [
      "start --artefact R-17 --unit ohm --pilot '{pilot}' --on 2020-03-02",
      "ship '{participant}' --on 2020-03-05",
    ] {
      expect run_command("plain {command}").exit_code == 0 and run(command).exit_code == 0
    }

    for (command, lab) in [
      ("result LAB --on 2020-03-02 --value 1 --uncertainty 1", pilot),
      ("receive LAB --on 2020-03-08", participant),
      ("result LAB --on 2020-03-09 --value 2 --uncertainty 1", participant),
      ("ship LAB --on 2020-03-10", pilot),
      ("receive LAB --on 2020-03-11", pilot),
      ("result LAB --on 2020-03-12 --value 3 --uncertainty 1", pilot),
      ("correct 1 --reason a start --artefact R --unit g --pilot LAB --on 2020-03-01", pilot),
      ("correct 2 --reason b ship LAB --on 2020-03-04", participant),
      ("correct 4 --reason c receive LAB --on 2020-03-07", participant),
      ("correct 5 --reason d result LAB --on 2020-03-08 --value 4 --uncertainty 1", participant),
      ("shared LAB --uncertainty 0.5", pilot),
      ("shared LAB --uncertainty 0.5", participant),
      ("correct 14 --reason e shared LAB --uncertainty 0.4", participant),
      ("report LAB", participant),
    ] {
      expect output_of(command.replace("LAB", "'{retyped(lab, edit rng)}'"))
        == run_command("plain {command.replace("LAB", "'{lab}'")}").stdout
    }
  })
}

// The build that took a minus sign for no dash wrote this ledger. Its pilot is NMI-A, and entries 7
// to 9 have that name with U+2212.
const two_spellings = embed "two_spellings/"

test "a ledger with two spellings of a name keeps two laboratories, until it's put right"
    with scenarios {
  with_ledger(two_spellings, () => {
    expect output_of("scores") == """
      M-5, piloted by NMI-A, as of entry 9. Unit: g.

      entry  lab      day   value   drift  deviation  U(k=2)    En  verdict
          6  PTB    31.00  10.020  10.000      0.020   0.042  0.47  pass (extrapolated)
          9  NMI\u{2212}A  60.00  10.000  10.000      0.000   0.083  0.00  pass (extrapolated)

      """
    expect output_of("report nmi\u{2212}a").contains("Entry 9, ")
    for command in [
      "withdraw 9 --reason pasted",
      "correct 7 --reason pasted ship NMI-A --on 2020-02-02",
      "result NMI\u{2212}A --on 2020-03-01 --value 10.000 --uncertainty 0.001",
    ] {
      _ = output_of(command)
    }

    expect output_of("scores").ends_with("8.51  FAIL\n")
  })
}

test "a mistyped pilot shows in the scores, and README's commands put it right" with scenarios {
  mistyped = circulation[..5] + circulation[5..8].map(command => command.replace("NPL", "NLP"))
  after(mistyped, () => {
    expect run("scores")
      == failure(1, "a drift line needs results from the pilot on two different dates")
    expect output_of("status").contains("8  NLP  100.100")
    _ = output_of("result NPL --on 2020-03-03 --value 100.001 --uncertainty 0.004")
    expect output_of("scores").contains("8  NLP  100.00  100.100")

    for command in [
      "withdraw 8 --reason 'pilot mistyped'",
      "correct 6 --reason 'pilot mistyped' ship NPL --on 2020-06-01",
      last_repeat("100.100"),
    ] {
      _ = output_of(command)
    }

    expect output_of("drift").contains("fitted to 3 results from the pilot")
    expect not output_of("status").contains("NLP") and not output_of("scores").contains("NLP")
  })
}

test "a pilot that was mistyped at the start can be put right" with scenarios {
  mistyped = circulation[..2].map(command => command.replace("NPL", "NLP")) + circulation[2..8]
  after(mistyped, () => {
    for command in ["withdraw 2 --reason typo", "correct 1 --reason typo {start}", circulation[1]] {
      _ = output_of(command)
    }

    expect output_of("scores")
      .ends_with("5  PTB  50.00  100.053  100.0500     0.0030  0.0060  0.50  pass\n")
  })
}
