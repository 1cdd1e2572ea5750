// The account of a conversion: where each value that was sent has ended up.
import ./carrying { Origins }
import ./occurrences { Occurrence }

// `origins` says, for each element that's kept, which of those that were sent it stands for.
pub type Ledger {
  pub readonly sent: List<Occurrence>,
  pub readonly kept: List<Occurrence>,
  pub readonly origins: List<Origins>,
}
  claim @origins.size == @kept.size
  // No value or bare flag is dropped.
  claim every position in 0..@sent.size {
    if @sent[position].needs_a_place() {
      any origins in @origins { origins.has(position) }
    }
  }
  // A value stands only for values of its own field that equal it, so none wins over another.
  claim every at in 0..@kept.size {
    every position in @origins[at] {
      position < @sent.size
        and @sent[position].field == @kept[at].field
        and @sent[position].text == @kept[at].text
    }
  }
  // No value is made up.
  claim every at in 0..@kept.size {
    if @kept[at].is_value() { not @origins[at].is_empty() }
  }

// Whether every value of the first list is in the second, as a value of the same field.
pub spec fn are_among(values: [Occurrence], others: [Occurrence]) -> Bool {
  every value in values {
    if value.is_value() {
      any other in others { other.field == value.field and other.text == value.text }
    }
  }
}

// Returns none unless the account balances.
pub fn Ledger.of(
  sent: List<Occurrence>,
  kept: List<Occurrence>,
  origins: List<Origins>,
) -> Ledger? {
  claim if result is some(ledger) { ledger.sent == sent and ledger.kept == kept }
  claim if result is not none { are_among(sent, kept) and are_among(kept, sent) }

  if origins.size != kept.size or not unaccounted(sent, origins).is_empty() { return none }
  for at, element in kept {
    if element.is_value() and origins[at].is_empty() { return none }
    for position in origins[at] {
      source = try sent.get(position)
      if source.field != element.field or source.text != element.text { return none }
    }
  }

  // A kept value's first origin is the sent value that equals it.
  prove every at in 0..kept.size {
    if kept[at].is_value() {
      sent[origins[at][0]].text == kept[at].text and sent.has(sent[origins[at][0]])
    }
  }

  Ledger { sent, kept, origins }
}

pub spec fn has_every_value(sent: [Occurrence], origins: [Origins]) -> Bool {
  every position in 0..sent.size {
    if sent[position].needs_a_place() {
      any listed in origins { listed.has(position) }
    }
  }
}

// Returns the values and bare flags that nothing stands for.
pub fn unaccounted(sent: [Occurrence], origins: [Origins]) -> List<Occurrence> {
  claim result.is_empty() == has_every_value(sent, origins)
  claim every position in 0..sent.size {
    if sent[position].needs_a_place() {
      result.has(sent[position]) or any listed in origins { listed.has(position) }
    }
  }

  used = Set.of(origins.flat_map(it => it))
  var left = List<Occurrence>()
  for position, occurrence in sent {
    if occurrence.needs_a_place() and not used.has(position) { left.push(occurrence) }
  }

  left
}
