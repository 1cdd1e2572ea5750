// The account of a conversion: where each value that was sent has ended up.
import ./carrying { Origins }
import ./occurrences { Occurrence }
import ./plans { Plan }
import ./sums

// `origins` says, for each element that's kept, which of those that were sent it stands for.
pub type Ledger {
  pub readonly plan: Plan,
  pub readonly sent: List<Occurrence>,
  pub readonly kept: List<Occurrence>,
  pub readonly origins: List<Origins>,
}
  claim @origins.size == @kept.size
  // No value or bare flag is dropped, unless it's let go.
  claim every position in 0..@sent.size {
    if @sent[position].needs_a_place() and not @plan.lets_go(@sent[position].field) {
      any origins in @origins { origins.has(position) }
    }
  }
  // A value stands only for values of its own field that become it, so none wins over another.
  claim every at in 0..@kept.size {
    every position in @origins[at] {
      position < @sent.size and becomes(@plan, @sent[position], @kept[at])
    }
  }
  // No value is made up, other than the one that's to be filled in.
  claim every at in 0..@kept.size {
    if @kept[at].is_value() and @origins[at].is_empty() { is_fill(@plan, @kept[at]) }
  }

pub fn is_fill(plan: Plan, kept: Occurrence) -> Bool { plan.fill_for(kept.field) == kept.text }

// Whether the two are of one field, and have the same text once it's translated. An amount that's
// added up becomes a part of its sum, and money.stet holds those to their total.
pub fn becomes(plan: Plan, sent: Occurrence, kept: Occurrence) -> Bool {
  sent.field == kept.field
    and (plan.adds_up(sent.field) or plan.translated(sent.field, sent.text) == kept.text)
}

// Whether every value that was sent is still there, unless it's let go.
pub spec fn loses_none(plan: Plan, sent: [Occurrence], kept: [Occurrence]) -> Bool {
  every value in sent {
    if value.is_value() and not plan.lets_go(value.field) {
      any other in kept { becomes(plan, value, other) }
    }
  }
}

// Whether every value that's there was sent, unless it's filled in.
pub spec fn invents_none(plan: Plan, sent: [Occurrence], kept: [Occurrence]) -> Bool {
  every value in kept {
    if value.is_value() and not is_fill(plan, value) {
      any other in sent { becomes(plan, other, value) }
    }
  }
}

// Returns none unless the account balances.
pub fn Ledger.of(
  plan: Plan,
  take sent: List<Occurrence>,
  take kept: List<Occurrence>,
  take origins: List<Origins>,
) -> Ledger? {
  claim if result is some(ledger) {
    identical(ledger.plan, plan) and ledger.sent == old sent and ledger.kept == old kept
  }

  claim if result is not none {
    loses_none(plan, old sent, old kept) and invents_none(plan, old sent, old kept)
  }

  if origins.size != kept.size { return none }
  if not unaccounted(sent, origins).all(it => plan.lets_go(it.field)) { return none }
  for at, element in kept {
    if element.is_value() and origins[at].is_empty() and not is_fill(plan, element) { return none }
    for position in origins[at] {
      if not becomes(plan, try sent.get(position), element) { return none }
    }

    if plan.adds_up(element.field)
        and not origins[at].is_empty()
        and element.text != sums.sum(origins[at].map(position => sent[position].text)) {
      return none
    }
  }

  // A kept value's first origin is a sent value that becomes it.
  prove every at in 0..kept.size {
    if not origins[at].is_empty() {
      becomes(plan, sent[origins[at][0]], kept[at]) and sent.has(sent[origins[at][0]])
    }
  }

  Ledger { plan, sent, kept, origins }
}

pub spec fn has_every_value(sent: [Occurrence], origins: [Origins]) -> Bool {
  every position in 0..sent.size {
    if sent[position].needs_a_place() {
      any listed in origins { listed.has(position) }
    }
  }
}

// Returns the values and bare flags that nothing stands for.
pub fn unaccounted(sent: [Occurrence], origins: [Origins]) -> List<Occurrence> {
  claim result.is_empty() == has_every_value(sent, origins)
  claim every position in 0..sent.size {
    if sent[position].needs_a_place() {
      result.has(sent[position]) or any listed in origins { listed.has(position) }
    }
  }

  used = Set.of(origins.flat_map(it => it))
  var left = List<Occurrence>()
  for position, occurrence in sent {
    if occurrence.needs_a_place() and not used.has(position) { left.push(occurrence) }
  }

  left
}
