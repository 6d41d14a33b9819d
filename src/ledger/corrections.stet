// Which entries a correction or a withdrawal may name, and what stands afterward.
import ./facts { Correction, Entry, EntryNumber, Lab, Standing }
import ./meaning { corrected, measurement_in, redirected }
import ./refusal { Refusal }

// The entry has to stand, and a correction has to change it without changing its kind.
internal fn check_target(entries: [Entry], standing: Standing, correction: Correction) {
  claim if succeeds { standing.has(correction.entry) }
  claim if succeeds and correction.fact is some(:result(_)) {
    standing.get(correction.entry) is some(:result(_))
      and standing.get(correction.entry) != correction.fact
  }

  number = correction.entry
  if not (1 <= number <= entries.size) { fail Refusal.no_such_entry(number) }
  if entries[number - 1].change is :correct(earlier) {
    fail Refusal.is_correction(number, earlier.entry)
  }

  was = standing.get(number) else fail Refusal.withdrawn(number)
  fact = correction.fact else return
  if fact.kind() != was.kind() { fail Refusal.other_kind(number, was.kind()) }
  if fact == was { fail Refusal.already_recorded(number) }
}

internal fn standing_after(before: Standing, correction: Correction) -> Standing {
  proved require before.has(correction.entry)

  claim every number: EntryNumber {
    measurement_in(result.get(number)) == measurement_in(
      if number == correction.entry { correction.fact } else { before.get(number) }
    )
  }

  claim result.entry_list() == corrected(before.entry_list(), correction)
  claim every number, _ in result { before.has(number) }

  number = correction.entry
  var standing = copy before
  fact = correction.fact else {
    standing.retain((other, _) => other != number)
    return standing
  }

  standing[number] = fact
  if fact is :shipment(shipment) { redirect_receipt(edit standing, number, shipment.lab) }
  standing
}

// A shipment and its receipt have to name the same laboratory, so neither name could be corrected
// alone. The receipt follows the shipment.
fn redirect_receipt(edit standing: Standing, shipment: EntryNumber, lab: Lab) {
  claim standing.entry_list() == redirected((old standing).entry_list(), shipment, lab)
  claim every number, _ in standing { (old standing).has(number) }
  claim every number: EntryNumber {
    measurement_in(standing.get(number)) == measurement_in((old standing).get(number))
  }

  for number, edit fact in standing {
    if number > shipment and edit fact is :receipt(receipt) {
      receipt.lab = lab
      return
    }
  }
}
