// Keeps a history in a folder, as a write-ahead log with one record for each entry. The log is the
// data, so it's never checkpointed, and every command replays all of it.
pub module

import error
import io
import json
import tasks
import server/wal
import ./facts { Change, Entry }
import ./history { History }
import ./spelling { respelled, says_the_same }

const log_name = "entries"

// The ledger's rules don't allow the change, and nothing was recorded.
pub data Refused { reason: Text }

pub type Trouble =
  | no_ledger
  | file_lost
  | bad_entry(number: Int, reason: Text)
  | unconfirmed
  | disk(reason: Text)

pub Trouble is Shown {
  fn text(self) -> Text {
    match self {
      :no_ledger => "there's no ledger in that folder"
      :file_lost => "one of the ledger's files is missing"
      :bad_entry(number, reason) => "entry {number} can't be replayed: {reason}"
      :unconfirmed => "the disk didn't confirm the last entry, so run this again once it's working"
      :disk(reason) => reason
    }
  }
}

// Unless the log's length was noted, one that has lost its last entries looks whole.
pub data Loaded { history: History, is_length_noted: Bool }

// Replays the ledger without changing any file.
pub fn load(folder: Path) -> Loaded {
  claim never uses files except [files.read, take_turn, io.sync]

  _turn = take_turn(folder, is_reader: true)
  sync_log(folder)
  var replay = Replay {}
  wal.read(folder, log_name, record => replay.add(record)) catch e {
    if e.cause is not :missing { fail replay.trouble(e) }
    if has_file(folder, "{log_name}.end") { fail Trouble.file_lost }
  }

  // A start that was interrupted may have left an empty log, or part of one.
  if replay.history.entries.is_empty() { fail Trouble.no_ledger }
  Loaded { history: replay.history, is_length_noted: is_length_noted(folder) }
}

// Records the change as the next entry, with its laboratory's name as the ledger spells it, and
// returns that once it's safe on disk.
pub fn append(folder: Path, change: Change) -> Entry {
  // Only an entry that the rules have accepted is written.
  claim before save(saved) { last History.append(_, saved) returned _ }
  claim never uses wal.write except [save]

  // A refusal speaks of the earlier entries, so it's only given once they're safe on disk.
  claim if fails Refused(_) { wal.wait_synced(_) returned true }

  claim if succeeds {
    save(result) returned _ and says_the_same(result.change, change)
  }

  is_start = change is :record(:start(_))
  if is_start {
    io.make_folders(folder) catch e { fail Trouble.disk("{e}") }
  }

  _turn = take_turn(folder, is_reader: false)
  if not has_file(folder, "{log_name}.0") and not has_file(folder, "{log_name}.1") {
    // Opening would make an empty log, and leave no sign that there had been another.
    if has_file(folder, "{log_name}.end") { fail Trouble.file_lost }
    if not is_start { fail Trouble.no_ledger }
  }

  // A `BlockingLog` would be simpler, but it's never closed. Closing notes the log's length, and
  // without that a ledger that had lost its last entries would look whole.
  var replay = Replay {}
  var log = wal.open_existing(folder, log_name, record => replay.add(record)) catch e {
    fail replay.trouble(e)
  }

  log.disable_checkpoints()
  entry = Entry {
    number: replay.history.next_number(),
    recorded_at: Clock.now(),
    change: respelled(change, replay.history.comparison?.route),
  }

  with wal.Wal = edit log {
    tasks.cancel_when(
      () => {
        if not wal.wait_synced(wal.last_seq()) { fail Trouble.unconfirmed }
        replay.history.append(entry) catch e { fail Refused { reason: "{e}" } }
        save(entry)
      },
      () => wal.run_writer(_ => false, _ => false),
    )
  }

  entry
}

fn save(entry: Entry) {
  claim before wal.write(written) { written == json.encode(entry).bytes }
  claim if succeeds {
    any wal.write(_) returned record { wal.wait_synced(record) returned true }
  }

  record = wal.write(json.encode(entry)) catch e {
    fail Trouble.disk("the entry couldn't be written: {e}")
  }

  if not wal.wait_synced(record) { fail Trouble.unconfirmed }
}

// A writer that was killed may have left an entry that reads back, but isn't on the disk yet.
fn sync_log(folder: Path) {
  for half in 0..2 {
    io.sync("{folder}/{log_name}.{half}") catch e {
      // An auditor's copy may be on a disk that can't be written, and so has nothing to sync.
      if e.reason is not (:read_only | :unsupported | :invalid) { fail Trouble.disk("{e}") }
    }
  }
}

// The log's own lock would turn a second writer away, and doesn't keep readers from seeing an entry
// that's not yet synced. This one makes them wait.
fn take_turn(folder: Path, is_reader: Bool) -> io.Lock {
  io.lock("{folder}/", shared: is_reader) catch e {
    fail if e.reason is :missing { Trouble.no_ledger } else { Trouble.disk("{e}") }
  }
}

// The log opens without a note that can't be reached, so that's no reason to fail here either.
fn is_length_noted(folder: Path) -> Bool {
  note = io.stat("{folder}/{log_name}.end") catch _ { return false }
  note is some(file) and file.kind is :file and file.size > 0
}

fn has_file(folder: Path, name: Str) -> Bool {
  io.exists("{folder}/{name}") catch e { fail Trouble.disk("{e}") }
}

// The log only learns that a record was refused, so this keeps the reason.
type Replay { history: History = History.new(), refusal: Text? = none }

fn Replay.add(edit self, record: [u8]) -> Bool {
  @history.replay(json.decode_strict<Entry>(record)) catch e {
    @refusal = "{e}"
    return false
  }

  true
}

fn Replay.trouble(self, failure: error.Error) -> Trouble {
  reason = @refusal else return :disk(failure.operator_message())
  :bad_entry(@history.next_number(), reason)
}
