// Ledgers whose files are damaged, cut short or lost.
import server/scenarios { read_file_bytes, remove_file, write_file }
import ../main { after, first_repeat, length_not_noted, output_of, run, start }

test "a damaged or shortened log is reported, and is left as it is" (position: u16, is_cut: Bool)
    with scenarios {
  after([start, first_repeat], () => {
    var log = read_file_bytes("book/entries.0") else panic("the log was written")
    at = Int(position) % (log.find_last('}') else panic("an entry is JSON"))
    if is_cut { log.truncate(at) } else { log[at] ^= 1 }
    write_file("book/entries.0", log)
    expect run("audit").exit_code == 3
    expect run("ship PTB --on 2020-03-05").exit_code == 3
    expect read_file_bytes("book/entries.0") == log
  })
}

test "whichever file is lost, the ledger goes on whole or is said to be damaged" with scenarios {
  was_killed = each(false, true)
  lost = each("0", "1", "end")
  after([start, first_repeat], () => {
    // Recovery moves the entries from entries.0 to entries.1.
    if was_killed {
      simulate(replay: "crash(Disk.sync_yielding, 1)", () => { _ = run("withdraw 2 --reason x") })
    }

    _ = output_of("result NPL --on 2020-03-04 --value 1 --uncertainty 1")
    before = output_of("audit").lines()
    remove_file("book/entries.{lost}")
    shipping = run("ship PTB --on 2020-03-05")
    if lost == (if was_killed { "1" } else { "0" }) {
      expect shipping.exit_code == 3 and shipping.stderr.contains("restore a backup")
    } else {
      expect shipping.stdout == "entry {before.size}: shipped to PTB on 2020-03-05\n"
      expect output_of("audit").lines().starts_with(before[..before.size - 1])
    }
  })
}

const four_entries: List<Text> = [
  "start --artefact M-7 --unit g --pilot NPL --on 2020-01-01",
  "result NPL --on 2020-01-01 --value 10.000 --uncertainty 0.001",
  "ship PTB --on 2020-01-10",
  "receive PTB --on 2020-01-12",
]

test "the audit of a copy that a full disk cut short says that entries may be missing"
    with scenarios {
  after(four_entries, () => {
    first_two = output_of("audit").lines()[..2].join("\n")
    log = read_file_bytes("book/entries.0") else panic("the log was written")
    write_file("book/entries.0", log[..400])
    for name in ["entries.1", "entries.end"] { write_file("book/{name}", "") }
    expect output_of("audit")
      == "{first_two}\nReplayed 2 entries by the ledger's rules.\n{length_not_noted}"
  })
}

type LengthNote = whole | emptied | removed

test "wherever a log is cut, no audit passes it off as whole" (position: u16) with scenarios {
  note = each(LengthNote.all)
  is_cut = each(false, true)
  after(four_entries, () => {
    (whole_audit, whole_status) = (output_of("audit"), output_of("status"))
    expect whole_audit.ends_with("Replayed 4 entries by the ledger's rules.\n")
    log = read_file_bytes("book/entries.0") else panic("the log was written")
    if is_cut {
      write_file("book/entries.0", log[..Int(position) % log.size])
    }

    if note == :emptied { write_file("book/entries.end", "") }
    if note == :removed { remove_file("book/entries.end") }

    audit = run("audit")
    if is_cut and audit.exit_code == 3 { return }
    expect audit.exit_code == 0
    if note == :whole {
      expect audit.stdout == whole_audit
    } else if is_cut {
      expect audit.stdout.ends_with("by the ledger's rules.\n{length_not_noted}")
    } else {
      expect audit.stdout == whole_audit + length_not_noted
      expect output_of("status") == whole_status
    }
  })
}
