// The ledger in memory: every entry in order, and the comparison that they add up to. A new entry
// has to pass the same rules as a replayed one, and one more.
pub module

import ./assembly
import ./checks
import ./comparison { Comparison, Reported }
import ./corrections
import ./facts { Entry, EntryNumber, Measurement, Standing }
import ./meaning {
  Numbered, are_duplicates, fits, has_begun_somewhere, has_exactly, has_share, is_duplicate,
  is_verbatim_duplicate, last_word, measurement_in, results_in, results_of, standing_facts,
}
import ./parts { is_below }
import ./refusal { Refusal }

pub type History {
  pub readonly entries: List<Entry> = [],
  pub readonly comparison: Comparison? = none,
  standing: Standing = Map(),
}
  claim every at, entry in @entries { entry.number == at + 1 }

  // The comparison is just what the entries say: no fact is dropped or added, and no correction is
  // ignored.
  claim has_exactly(@comparison, standing_facts(@entries))

  // `standing` is never out of date.
  claim @standing.entry_list() == standing_facts(@entries)
  claim every number, _ in @standing { number <= @entries.size }
  claim every number: EntryNumber {
    measurement_in(@standing.get(number)) == measurement_in(last_word(@entries, number))
  }

  // Recorded entries are never reordered or changed.
  claim every method { @entries.starts_with(old @entries) }

pub fn History.new() -> History { History {} }

pub fn History.next_number(self) -> EntryNumber { @entries.size + 1 }

// Adds a new entry.
pub fn History.append(edit self, entry: Entry) {
  // A new fact is accepted unless there's one of these reasons not to.
  claim if entry.change is :record(fact) {
    succeeds
      == (entry.number == (old @entries).size + 1
        and has_begun_somewhere(fact, entry.recorded_at)
        and fits(old @comparison, fact)
        and not is_duplicate(old @comparison, fact))
  }

  claim if succeeds and entry.change is :correct(correction) and correction.fact is some(fact) {
    has_begun_somewhere(fact, entry.recorded_at)
  }

  // No result becomes a duplicate: if two are the same, both stood just like that before.
  claim every one: EntryNumber {
    every other: EntryNumber {
      if are_duplicates(@entries, one, other) {
        measurement_in(last_word(@entries, one)) == measurement_in(last_word(old @entries, one))
      }
    }
  }

  claim if succeeds { @entries == old @entries + [entry] }
  claim if fails { identical(self, old self) }

  prove every number: EntryNumber {
    if measurement_in(last_word(@entries, number)) is some(measurement) {
      results_of(@comparison).has(Reported { entry: number, measurement })
    }
  } by {
    if measurement_in(last_word(@entries, number)) is some(measurement) {
      results_are_the_last_word(self, number, measurement)
    }
  }

  checks.check_makes_no_duplicate(@comparison, @standing, entry.change)
  @replay(entry)
}

// Adds an entry that was recorded earlier. Unlike `append`, this only refuses a duplicate if it's
// verbatim, since an older ledger may have the other kind.
pub fn History.replay(edit self, entry: Entry) {
  claim if entry.change is :record(fact) {
    succeeds
      == (entry.number == (old @entries).size + 1
        and has_begun_somewhere(fact, entry.recorded_at)
        and fits(old @comparison, fact)
        and not is_verbatim_duplicate(old @comparison, fact))
  }

  claim if succeeds and entry.change is :correct(correction) and correction.fact is some(fact) {
    has_begun_somewhere(fact, entry.recorded_at)
  }

  // A correction never makes a result out of anything else.
  claim if succeeds
      and entry.change is :correct(correction)
      and correction.fact is some(:result(_)) {
    measurement_in(last_word(old @entries, correction.entry)) is not none
  }

  claim if succeeds { @entries == old @entries + [entry] }
  claim if fails { identical(self, old self) }

  if entry.number != @next_number() { fail Refusal.out_of_sequence(@next_number()) }
  match entry.change {
    :record(fact) => {
      checks.check_place_is_free(@comparison, fact, corrects: none)
      checks.check_has_happened(fact, entry.recorded_at)
      assembly.apply(edit @comparison, entry.number, fact)
      spec before = @standing.entry_list()
      @standing[entry.number] = fact
      prove @standing.entry_list() == before + [Numbered { key: entry.number, value: fact }]
      prove has_exactly(@comparison, @standing.entry_list())
    }
    :correct(correction) => {
      corrections.check_target(@entries, @standing, correction)
      if correction.fact is some(fact) {
        checks.check_place_is_free(@comparison, fact, corrects: correction.entry)
        checks.check_has_happened(fact, entry.recorded_at)
      }

      standing = corrections.standing_after(@standing, correction)
      @comparison = assembly.rebuild(standing)
      @standing = standing
    }
  }

  @entries.push(entry)
}

// Returns the history as it stood when entry `last` had just been recorded.
pub fn History.as_of(self, last: EntryNumber) -> History {
  claim if succeeds { result.entries == @entries[..last] }

  if not (1 <= last <= @entries.size) { fail Refusal.no_such_entry(last) }
  var earlier = History.new()
  for entry in @entries[..last] {
    earlier.replay(entry) catch _ { panic("these entries were accepted before") }
  }

  earlier
}

// No result is lost, none is made up, and none outlives its correction or withdrawal.
pub proof fn results_are_the_last_word(
  history: History,
  entry: EntryNumber,
  measurement: Measurement,
) {
  claim results_of(history.comparison).has(Reported { entry, measurement })
    == (measurement_in(last_word(history.entries, entry)) == measurement)

  spec facts = history.standing.entry_list()
  prove results_in(facts).has(Reported { entry, measurement })
    == facts.has(Numbered { key: entry, value: :result(measurement) })
}

// Whatever was recorded, corrected or withdrawn, some of a result's uncertainty is its own.
pub proof fn shared_part_is_never_the_whole(history: History, one: Numbered, other: Numbered) {
  require standing_facts(history.entries).has(one), standing_facts(history.entries).has(other)

  claim if one.value is :result(measurement)
      and other.value is :shared(sharing)
      and sharing.lab == measurement.lab {
    is_below(sharing.part, measurement.uncertainty)
  }

  if one.value is :result(measurement) and other.value is :shared(sharing) {
    prove results_of(history.comparison).has(Reported { entry: one.key, measurement })
    prove has_share(history.comparison, other.key, sharing)
  }
}
