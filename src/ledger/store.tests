import file_details
import random
import system { FakeDisk }
import ./facts { Fact, Movement }
import ./samples { march, measured, start_at_npl }

with Fs, Disk, FileInfo, FileControl = FakeDisk.new()

fn start() -> Entry { append("book", :record(:start(start_at_npl()))) }

// Adds entries to the log without asking the rules, as an earlier build or a forger could have.
pub fn forge(entries: [Entry]) {
  io.make_folders("book")
  var log = wal.open_blocking("book", log_name, _ => true)
  for entry in entries { log.append(json.encode(entry)) }
  wal.ended(log)
}

test "replay gives the entries that were appended" {
  first = start()
  second = append("book", :record(:result(measured("NPL", [2, 3], "100.20"))))
  expect load("book").history.entries == [first, second]
}

test "an entry is stamped with the time that it was recorded" {
  before = Clock.now()
  expect before <= start().recorded_at <= Clock.now()
}

test "replay judges a date by when it was recorded, and not by today's clock" {
  _ = start()
  early = Entry {
    number: 2,
    recorded_at: march(2).start_of_day(),
    change: :record(:result(measured("NPL", [9]))),
  }

  forge([early])
  expect load("book") fails Trouble.bad_entry(2, "2026-03-09 is in the future")
}

test "a refused change leaves no entry" {
  first = start()
  expect append("book", :record(:receipt(Movement { lab: "PTB", date: march(3) }))) fails Refused {
    reason: "the artefact is at NPL, and hasn't been shipped",
  }

  expect load("book").history.entries == [first]
}

test "only a start makes a ledger" {
  if each(false, true) { io.make_folders("book") }
  expect append("book", :record(:result(measured("NPL", [2])))) fails Trouble.no_ledger
  expect load("book") fails Trouble.no_ledger
}

test "every entry reads back as it was written" (entry: Entry) {
  expect json.decode_strict<Entry>(json.encode(entry)) == entry
}

test "replay refuses an entry that breaks the rules, even if its checksum is right" {
  first = start()
  forged = Entry { ..first, number: 2, change: :record(:result(measured("PTB", [3]))) }
  forge([forged])
  expect load("book") fails Trouble.bad_entry(
    2,
    "PTB didn't hold the artefact on 2026-03-03, when it was at NPL",
  )
}

test "replay refuses a verbatim duplicate, which no build has recorded" {
  _ = start()
  second = append("book", :record(:result(measured("NPL", [2]))))
  forge([Entry { ..second, number: 3 }])
  expect load("book") fails Trouble.bad_entry(3, "entry 2 already says that")
}

test "a log that has lost a file isn't taken for an empty one" {
  _ = start()
  io.remove("book/{log_name}.0")
  expect load("book") fails Trouble.file_lost
  expect start() fails Trouble.disk(_)
}

test "the next write replaces a lost spare file, and keeps the entries" {
  first = start()
  io.remove("book/{log_name}.1")
  expect load("book") fails Trouble.file_lost
  expect start() fails Refused { .. }
  expect load("book").history.entries == [first]
}

test "a second try isn't refused as recorded, if the disk may yet lose the first" {
  first = start()

  // It reaches a new block of the disk, which writing it again can't mend after a failed sync.
  change = Change.record(:result(measured("NPL", List.filled(400, 2))))
  var log = wal.open_existing("book", log_name, _ => true)
  with wal.Wal = edit log {
    _ = wal.write(json.encode(Entry { ..first, number: 2, change }))
  }

  Disk.kill_process()
  Disk.failing_syncs = 1
  expect io.sync("book/{log_name}.0") fails io.Error { .. }

  // There's no room for the copy that would make the log safe again.
  room = Disk.free_bytes
  Disk.free_bytes = 0
  expect append("book", change) fails Trouble.unconfirmed

  Disk.free_bytes = room
  Disk.restart(0)
  expect append("book", change).number == 2
}

test "an auditor can read a copy that can't be written" {
  first = start()
  folder = io.Folder.open_to_edit("book")
  for name in io.list_names("book") { file_details.set_metadata(folder, name, mode: 0x100) }
  file_details.set_metadata(folder, mode: 0x140)
  expect load("book").history.entries == [first]

  Disk.sync_yielding.answer_next(:failed(each(:read_only, :unsupported, :invalid)))
  expect load("book").history.entries == [first]
}

test "a note of the length that can't be reached counts as none" {
  first = start()
  expect load("book").is_length_noted
  io.remove("book/{log_name}.end")
  if each(false, true) {
    io.make_folders("book/{log_name}.end")
  } else {
    file_details.make_symlink_below(
      io.Folder.open_to_edit("book"),
      "{log_name}.end",
      "{log_name}.end",
    )
  }

  loaded = load("book")
  expect loaded.history.entries == [first] and not loaded.is_length_noted
}

test "a ledger isn't shown if it can't be synced" {
  _ = start()
  Disk.sync_yielding.answer_next(:failed(:other))
  expect load("book") fails Trouble.disk(_)
}

test "a ledger that has lost its first file isn't said not to be there" {
  _ = start()
  io.remove("book/{log_name}.0")
  expect append("book", :record(:result(measured("NPL", [2])))) fails Trouble.disk(_)
}

test "a ledger that has lost both files isn't replaced by an empty one" {
  _ = start()
  for half in 0..2 { io.remove("book/{log_name}.{half}") }
  fact = each(Fact.start(start_at_npl()), Fact.result(measured("NPL", [2])))
  expect append("book", :record(fact)) fails Trouble.file_lost
  expect load("book") fails Trouble.file_lost
}

fn shown_by(edit disk: FakeDisk) -> List<Entry> {
  with Fs, Disk, FileInfo, FileControl = edit disk {
    load("book").history.entries catch Trouble.no_ledger { [] }
  }
}

// Returns the disks that a writer may leave: one for a kill before each of its changes, and one if
// it finishes.
fn left_by_writer(before: FakeDisk, value: Int) -> List<FakeDisk> {
  var first_look = before.at_snapshot(), left = List<FakeDisk>()
  fact = if shown_by(edit first_look).is_empty() {
    Fact.start(start_at_npl())
  } else {
    Fact.result(measured("NPL", [2], "{value}"))
  }

  loop {
    var disk = before.at_snapshot()
    disk.snapshot_at = left.size
    with Fs, Disk, FileInfo, FileControl = edit disk { _ = append("book", :record(fact)) }
    left.push(disk.at_snapshot())
    if not disk.has_snapshot() { return left }
  }
}

test "an entry that a view showed survives a power loss, after any crashes" (seed: u32) {
  var rng = random.new(seed), disk = FakeDisk.new(), shown = List<Entry>()
  for writer in 0..6 {
    left = left_by_writer(disk, writer)
    for killed in left {
      var viewed = killed.at_snapshot()
      seen = shown_by(edit viewed)
      viewed.restart(0)
      expect seen.starts_with(shown) and shown_by(edit viewed) == seen
    }

    // The next writer follows one of those kills, perhaps after a view or a power loss.
    disk = left[rng.below(left.size)].at_snapshot()
    if rng.below(2) == 0 { shown = shown_by(edit disk) }
    if rng.below(4) == 0 { disk.restart(rng.below(10)) }
  }
}
