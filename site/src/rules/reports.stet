// What becomes of one invoice that an analyst has typed or made up.
import fields
import scan { ParseError }
import ./conversion { Outcome }
import ./documents { Element, place_text }
import ./layouts { Layout }
import ./ledgers { Ledger }
import ./occurrences { Occurrence }
import ./plans { Plan }
import ./validation { Problem }
import ./xml_reading

// `rejections` are the new layout's, of the invoice as it was sent. It `is_misread` if that layout
// takes one of its elements for another field, or if it has a value that translation alters.
pub data Checked {
  document: Element,
  rejections: List<Problem>,
  is_misread: Bool,
  outcome: Outcome,
}

pub type Report = unreadable(ParseError) | checked(Checked)

pub fn report(old_layout: Layout, new_layout: Layout, xml: Str, plan: Plan = Plan()) -> Report {
  document = xml_reading.read(xml) catch error { return :unreadable(error) }
  meant = occurrences.list(old_layout, document)
  taken = occurrences.list(new_layout, document)
  :checked(Checked {
    rejections: validation.problems(new_layout, document),
    is_misread: any at in 0..meant.size {
      (taken[at].field is not none and taken[at].field != meant[at].field)
        or plan.translated(meant[at].field, meant[at].text) != meant[at].text
    },
    outcome: conversion.convert(old_layout, new_layout, document, plan).outcome,
    document,
  })
}

// `tone` is the class of the verdict that has the same color.
pub table Status | label: Str      | tone: Literal | headline: Str {
  unreadable     | "Not XML"       | "neutral"     | "This can't be read as XML"
  not_valid      | "Not valid"     | "neutral"     | "This isn't valid to begin with"
  stopped        | "Can't convert" | "stuck"       | "A person has to decide"
  misread        | "Misread"       | "misread"     | "It passes, but would be misread"
  converts       | "Converts"      | "converts"    | "It fails as sent, but converts"
  passes         | "Passes"        | "safe"        | "It passes as it is"
}

pub fn Report.status(self) -> Status {
  :checked(checked) = self else return :unreadable
  if checked.outcome is :not_valid(_) { return :not_valid }
  if checked.outcome is :stopped(_) { return :stopped }
  if not checked.rejections.is_empty() { return :converts }
  if checked.is_misread { :misread } else { :passes }
}

// The table lists those of the lowest `rank` first.
pub table Fate | label: Str   | is_decided: Bool | rank: Int {
  filled       | "Filled in"  | true             | 0
  translated   | "Translated" | true             | 0
  let_go       | "Let go"     | true             | 0
  added_up     | "Added up"   | true             | 0
  merged       | "Merged"     | false            | 1
  copied       | "Copied"     | false            | 1
  moved        | "Moved"      | false            | 1
  kept         | "Kept"       | false            | 2
}

// One value that was sent, what it became, and every place where it now is. One that's filled in
// has an empty `value` and `from`, and one that's let go an empty `became` and `to`.
pub data Journey { value: Text, became: Text, from: Text, to: List<Text>, fate: Fate }
pub Journey is fields.Fields

// Has a row for each value that was sent or filled in, and for each bare flag that was let go.
pub fn journeys(ledger: Ledger) -> List<Journey> {
  // Whatever was dropped, altered or invented is listed as a decision's work.
  claim every position in 0..ledger.sent.size {
    if ledger.sent[position].is_value() or is_dropped(ledger, position) {
      any row in result { tells_of(ledger, position, row) }
    }
  }

  claim every at, kept in ledger.kept {
    if kept.is_value() and ledger.origins[at].is_empty() {
      any row in result { tells_of_filling(kept, row) }
    }
  }

  rows = of_those_sent(ledger) + of_those_filled(ledger)
  rows.sorted_by(row => row.fate.rank)
}

pub spec fn is_dropped(ledger: Ledger, position: Int) -> Bool {
  ledger.sent.get(position) is some(sent)
    and sent.needs_a_place()
    and every origins in ledger.origins { not origins.has(position) }
}

// The row has the value as it was sent, and either what it has become, or that it's let go.
pub spec fn tells_of(ledger: Ledger, position: Int, row: Journey) -> Bool {
  opaque

  sent = ledger.sent.get(position) else return false
  if row.value != sent.text or row.from != place_text(sent.place) { return false }
  if is_dropped(ledger, position) { return row.fate is :let_go }
  (row.became == row.value or row.fate is :translated | :added_up)
    and any at, kept in ledger.kept { ledger.origins[at].has(position) and kept.text == row.became }
}

pub spec fn tells_of_filling(kept: Occurrence, row: Journey) -> Bool {
  row.fate is :filled and row.became == kept.text and row.to == [place_text(kept.place)]
}

fn of_those_sent(ledger: Ledger) -> List<Journey> {
  claim every position in 0..ledger.sent.size {
    if ledger.sent[position].is_value() or is_dropped(ledger, position) {
      any row in result { tells_of(ledger, position, row) }
    }
  }

  landings = landings_of(ledger)
  var rows = List<Journey>()
  for position, sent in ledger.sent {
    if sent.is_value() or (sent.is_bare_flag and landings[position].is_empty()) {
      rows.push(journey(ledger, position, landings[position]))
    }
  }

  rows
}

fn of_those_filled(ledger: Ledger) -> List<Journey> {
  claim every at, kept in ledger.kept {
    if kept.is_value() and ledger.origins[at].is_empty() {
      any row in result { tells_of_filling(kept, row) }
    }
  }

  var rows = List<Journey>()
  for at, kept in ledger.kept {
    if kept.is_value() and ledger.origins[at].is_empty() {
      to: List<Text> = [place_text(kept.place)]
      rows.push(Journey { value: "", became: kept.text, from: "", to, fate: :filled })
    }
  }

  rows
}

spec fn are_landings(ledger: Ledger, position: Int, landings: [Size]) -> Bool {
  every at: Size {
    landings.has(at) == (at < ledger.origins.size and ledger.origins[at].has(position))
  }
}

// For each element that was sent, the positions of those that stand for it.
fn landings_of(ledger: Ledger) -> List<List<Size>> {
  claim result.size == ledger.sent.size
  claim every position, own in result { are_landings(ledger, position, own) }

  var landings = List.filled(ledger.sent.size, List<Size>())
  for at, origins in ledger.origins {
    for done, position in origins {
      invariant every sent, own in landings {
        every it: Size {
          own.has(it)
            == ((it < at and ledger.origins[it].has(sent))
              or (it == at and origins[..done].has(sent)))
        }
      }

      landings[position].push(at)
    }
  }

  landings
}

fn journey(ledger: Ledger, position: Size, landings: [Size]) -> Journey {
  proved require position < ledger.sent.size and ledger.sent[position].needs_a_place()
  proved require are_landings(ledger, position, landings)
  claim tells_of(ledger, position, result)

  sent = ledger.sent[position]
  (value, from) = (sent.text, place_text(sent.place))
  first = landings.first() else return Journey { value, became: "", from, to: [], fate: :let_go }
  became = ledger.kept[first].text
  to = landings.map(at => place_text(ledger.kept[at].place))
  is_merged = landings.any(at => ledger.origins[at].size > 1)
  fate: Fate = if is_merged and ledger.plan.adds_up(sent.field) {
    :added_up
  } else if became != value {
    :translated
  } else {
    fate_of(from, to, is_merged)
  }

  Journey { value, became, from, to, fate }
}

fn fate_of(from: Str, to: [Text], is_merged: Bool) -> Fate {
  if is_merged { return :merged }
  if to.size > 1 { return :copied }
  if to[0] == from { :kept } else { :moved }
}

// How many values each kind of decision has touched, for those that have touched any.
pub fn decided_counts(ledger: Ledger) -> List<(Fate, Int)> {
  if ledger.plan.is_empty() { return [] }
  rows = journeys(ledger)
  Fate.all
    .map(fate => (fate, rows.count(it => it.fate == fate)))
    .filter(((fate, count)) => fate.is_decided and count > 0)
}
