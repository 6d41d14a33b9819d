// What's asked of a fact before it's put into the comparison, which has further rules of its own.
import ./comparison { Comparison }
import ./duplicates
import ./facts { Change, Correction, EntryNumber, Fact, Standing }
import ./meaning { fits, has_begun_somewhere, is_duplicate, is_verbatim_duplicate }
import ./refusal { Refusal }

// A command may be run again after a crash, so a new entry has to be kept from making a duplicate.
internal fn check_makes_no_duplicate(state: Comparison?, standing: Standing, change: Change) {
  claim if change is :record(fact) { fails == is_duplicate(state, fact) }

  comparison = state else return
  original = match change {
    :record(:result(measurement)) => duplicates.find(comparison.results, measurement, except: none)
    // One that names no standing result, or changes nothing, is refused for that later.
    :correct(Correction { entry, fact: some(:result(measurement)), .. })
      if standing.get(entry) is some(:result(was)) and was != measurement =>
        duplicates.find(comparison.results, measurement, except: entry)
    else => none
  }

  if original is some(number) { fail Refusal.already_recorded(number) }
}

// Refuses a fact whose place another entry already has, and names that entry, which a rebuild
// might not. `corrects` is the entry that the fact replaces, if any.
internal fn check_place_is_free(state: Comparison?, fact: Fact, corrects: EntryNumber?) {
  claim if is_verbatim_duplicate(state, fact) { fails }
  claim if fails { is_verbatim_duplicate(state, fact) or not fits(state, fact) }

  comparison = state else return
  match fact {
    :result(measurement) => if duplicates.find_verbatim(comparison.results, measurement)
        is some(number) {
      fail Refusal.already_recorded(number)
    }
    :shared(sharing) => comparison.check_has_no_share(sharing, except: corrects)
    // The order of the route leaves each of these just one place.
    :start(_) | :shipment(_) | :receipt(_) => {}
  }
}

// The earliest time zone begins each day this long before UTC does.
const earliest_zone = 14h

internal fn check_has_happened(fact: Fact, now: Moment) {
  claim succeeds == has_begun_somewhere(fact, now)

  for day in fact.dates() {
    if day.start_of_day() > now + earliest_zone { fail Refusal.in_future(day) }
  }
}
