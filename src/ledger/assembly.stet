// Puts a comparison together from facts: one more as it's recorded, or all of them again after a
// correction.
import ./comparison { Comparison }
import ./facts { EntryNumber, Fact, Lab, Sharing, Standing }
import ./meaning {
  Numbered, fits, has_exactly, has_share, itinerary_in, itinerary_of, results_in, results_of,
  says_shared,
}
import ./refusal { Refusal }

internal fn apply(edit state: Comparison?, number: EntryNumber, fact: Fact) {
  claim succeeds == fits(old state, fact)

  spec added = [Numbered { key: number, value: fact }]
  claim if succeeds {
    itinerary_of(state) == itinerary_of(old state) + itinerary_in(added)
  }

  claim if succeeds {
    results_of(state) == results_of(old state) + results_in(added)
  }

  claim if succeeds {
    every entry: EntryNumber {
      every sharing: Sharing {
        has_share(state, entry, sharing)
          == (has_share(old state, entry, sharing)
            or (entry == number and fact == :shared(sharing)))
      }
    }
  }

  claim if fails { identical(state, old state) }

  edit comparison = state else {
    :start(start) = fact else fail Refusal.not_started
    state = Comparison.new(start)
    return
  }

  match fact {
    :start(_) => fail Refusal.already_started
    :shipment(shipment) => comparison.ship(shipment)
    :receipt(receipt) => comparison.receive(receipt)
    :result(measurement) => comparison.accept(number, measurement)
    :shared(sharing) => comparison.share(number, sharing)
  }
}

// A corrected fact may rest on one that was recorded after it, as a result does that's moved to a
// later stay. So a rebuild goes in stages, and each rests only on those before it.
type Stage = route | pilots_share | other_shares | results

fn stage_of(fact: Fact, pilot: Lab?) -> Stage {
  match fact {
    :start(_) | :shipment(_) | :receipt(_) => :route
    :shared(sharing) if sharing.lab == pilot => :pilots_share
    :shared(_) => :other_shares
    :result(_) => :results
  }
}

internal fn rebuild(standing: Standing) -> Comparison? {
  claim if succeeds { has_exactly(result, standing.entry_list()) }

  var state: Comparison? = none
  apply_stage(edit state, standing, :route, pilot: none)
  pilot = copy state?.route.pilot
  apply_stage(edit state, standing, :pilots_share, pilot)
  apply_stage(edit state, standing, :other_shares, pilot)
  apply_stage(edit state, standing, :results, pilot)
  state
}

// Whether `after` is `before`, with just those of the facts that belong to the stage.
spec fn has_gained(
  before: Comparison?,
  after: Comparison?,
  facts: [Numbered],
  stage: Stage,
  pilot: Lab?,
) -> Bool {
  itinerary_of(after)
      == itinerary_of(before) + (if stage == :route { itinerary_in(facts) } else { [] })
    and results_of(after)
      == results_of(before) + (if stage == :results { results_in(facts) } else { [] })
    and every entry: EntryNumber {
      every sharing: Sharing {
        has_share(after, entry, sharing)
          == (has_share(before, entry, sharing)
            or (says_shared(facts, entry, sharing) and stage_of(:shared(sharing), pilot) == stage))
      }
    }
}

fn apply_stage(edit state: Comparison?, standing: Standing, stage: Stage, pilot: Lab?) {
  spec all = standing.entry_list()
  claim if succeeds { has_gained(old state, state, all, stage, pilot) }

  for number, fact in standing {
    invariant has_gained(old state, state, all[..all.size - _rest.size()], stage, pilot)

    if stage_of(fact, pilot) != stage { continue }
    apply(edit state, number, fact) catch e { fail Refusal.would_break(number, "{e}") }
  }
}
