// Finds the laboratory that a typed name means. The rules compare names exactly, so a pilot that
// came back under a name that only read the same would be scored as a participant.
//
// The ledger's own spelling is used, and no name in it is ever rewritten, so replay doesn't depend
// on any of this.
pub module

import unicode
import ./facts { Change, Correction, Fact, Lab, Measurement, Movement, Sharing, Start }
import ./route { Route }

// Returns the route's own spelling of the name, or the name itself if it's a new one.
pub fn known_as(lab: Lab, route: Route) -> Lab {
  claim reading(result) == reading(lab)

  known = [route.pilot] + route.trips.map(trip => trip.to)

  // An older ledger may have two names that read the same, and each has to stay within reach.
  if known.has(lab) { return lab }
  wanted = reading(lab)
  alike = known.filter(name => reading(name) == wanted)
  closest = close_reading(lab)
  alike.first_where(name => close_reading(name) == closest) else alike.first() else lab
}

// Two names mean one laboratory if they have the same reading. Beyond what `close_reading` does, it
// takes a minus sign for a dash, and a curly apostrophe for a straight one.
//
// The two are separate because earlier builds matched by `close_reading` alone, and so a ledger may
// have two laboratories that differ only in those signs. `close_reading` still tells them apart, so
// that a name that reached one of them then reaches the same one now.
fn reading(name: Str) -> Text {
  close_reading(name)
    .replace("\u{2212}", "-")
    .replace("\u{2018}", "'")
    .replace("\u{2019}", "'")
    .replace("\u{2bc}", "'")
}

// Leaves out the differences that a reader would overlook: case, invisible characters, the kinds
// of space and dash, the width of letters, and the dot on a Turkish İ.
fn close_reading(name: Str) -> Text {
  var visible = ""
  for char in unicode.nfkd(unicode.upper(unicode.nfkd(name))).chars {
    if unicode.is_default_ignorable(char) { continue }
    visible.push_char(if unicode.category(char) is :dash_punctuation { '-' } else { char })
  }

  unicode.words(visible).join(" ").replace("I\u{307}", "I")
}

pub fn respelled(change: Change, route: Route?) -> Change {
  claim says_the_same(result, change)

  known = route else return change
  with_lab(change, lab => known_as(lab, known))
}

// Whether two changes differ in nothing but how a name is spelled.
pub spec fn says_the_same(one: Change, other: Change) -> Bool {
  with_lab(one, _ => "?") == with_lab(other, _ => "?")
    and lab_in(one).map(lab => reading(lab)) == lab_in(other).map(lab => reading(lab))
}

spec fn lab_in(change: Change) -> Lab? {
  fact = match change {
    :record(recorded) => recorded
    :correct(correction) => try correction.fact
  }

  match fact {
    :start(start) => start.pilot
    :shipment(movement) | :receipt(movement) => movement.lab
    :result(measurement) => measurement.lab
    :shared(sharing) => sharing.lab
  }
}

fn with_lab(change: Change, rename: fn(Lab) -> Lab) -> Change {
  match change {
    :record(fact) => :record(fact_with_lab(fact, rename))
    :correct(correction) => :correct(Correction {
      ..correction,
      fact: correction.fact.map(fact => fact_with_lab(fact, rename)),
    })
  }
}

fn fact_with_lab(fact: Fact, rename: fn(Lab) -> Lab) -> Fact {
  match fact {
    :start(start) => :start(Start { ..start, pilot: rename(start.pilot) })
    :shipment(shipment) => :shipment(Movement { ..shipment, lab: rename(shipment.lab) })
    :receipt(receipt) => :receipt(Movement { ..receipt, lab: rename(receipt.lab) })
    :result(result) => :result(Measurement { ..result, lab: rename(result.lab) })
    :shared(sharing) => :shared(Sharing { ..sharing, lab: rename(sharing.lab) })
  }
}
