// What becomes of one invoice that an analyst has typed or made up.
import fields
import scan { ParseError }
import ./conversion { Outcome }
import ./documents { Element, place_text }
import ./layouts { Layout }
import ./ledgers { Ledger }
import ./occurrences
import ./validation { Problem }
import ./xml_reading

// `rejections` are the new layout's, of the invoice as it was sent. It `is_misread` if that layout
// takes one of its elements for another field.
pub data Checked {
  document: Element,
  rejections: List<Problem>,
  is_misread: Bool,
  outcome: Outcome,
}

pub type Report = unreadable(ParseError) | checked(Checked)

pub fn report(old_layout: Layout, new_layout: Layout, xml: Str) -> Report {
  document = xml_reading.read(xml) catch error { return :unreadable(error) }
  meant = occurrences.list(old_layout, document)
  taken = occurrences.list(new_layout, document)
  :checked(Checked {
    rejections: validation.problems(new_layout, document),
    is_misread: any at in 0..meant.size {
      taken[at].field is not none and taken[at].field != meant[at].field
    },
    outcome: conversion.convert(old_layout, new_layout, document).outcome,
    document,
  })
}

// `tone` is the class of the verdict that has the same color.
pub table Status | label: Str      | tone: Literal | headline: Str {
  unreadable     | "Not XML"       | "neutral"     | "This can't be read as XML"
  not_valid      | "Not valid"     | "neutral"     | "This isn't valid to begin with"
  stopped        | "Can't convert" | "stuck"       | "A person has to decide"
  misread        | "Misread"       | "misread"     | "It passes, but would be misread"
  converts       | "Converts"      | "converts"    | "It fails as sent, but converts"
  passes         | "Passes"        | "safe"        | "It passes as it is"
}

pub fn Report.status(self) -> Status {
  :checked(checked) = self else return :unreadable
  if checked.outcome is :not_valid(_) { return :not_valid }
  if checked.outcome is :stopped(_) { return :stopped }
  if not checked.rejections.is_empty() { return :converts }
  if checked.is_misread { :misread } else { :passes }
}

pub table Fate | label: Str {
  merged       | "Merged"
  copied       | "Copied"
  moved        | "Moved"
  kept         | "Kept"
}

// One value that was sent, and every place where it now is.
pub data Journey { value: Text, from: Text, to: List<Text>, fate: Fate }
pub Journey is fields.Fields

// Has a row for each value that was sent, with those that stayed where they were last.
pub fn journeys(ledger: Ledger) -> List<Journey> {
  var landings = List.filled(ledger.sent.size, List<Size>())
  for at, origins in ledger.origins {
    for position in origins { landings[position].push(at) }
  }

  var rows = List<Journey>()
  for position, sent in ledger.sent {
    if not sent.is_value() { continue }
    from = place_text(sent.place)
    to = landings[position].map(at => place_text(ledger.kept[at].place))
    is_merged = landings[position].any(at => ledger.origins[at].size > 1)
    rows.push(Journey { value: sent.text, fate: fate_of(from, to, is_merged), from, to })
  }

  rows.sorted_by(row => row.fate is :kept)
}

fn fate_of(from: Str, to: [Text], is_merged: Bool) -> Fate {
  if is_merged { return :merged }
  if to.size > 1 { return :copied }
  if to[0] == from { :kept } else { :moved }
}
