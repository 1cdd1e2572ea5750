// An amount counts each time that it's sent, unlike an address. So it's never merged or copied.
import ./layouts { Id, Layout }
import ./occurrences { Occurrence }

// Whether a field is an amount, in going from one layout to the next. Only the new layout's switch
// counts, so that a later draft can't alter a revision that has been published.
pub fn is_amount(old_layout: Layout, new_layout: Layout, id: Id) -> Bool {
  field = new_layout.get(id) else return false
  if field.holds_fields() { return false }
  field.amount_switch else (has_decimals(old_layout, id) or has_decimals(new_layout, id))
}

fn has_decimals(layout: Layout, id: Id) -> Bool {
  layout.get(id)?.shape is some(:value(:number(_, places))) and places > 0
}

// Whether a value is zero, however many zeros it's written with.
pub fn is_zero(value: Str) -> Bool {
  (whole, fraction) = value.cut('.')
  is_zeros(whole) and is_zeros(fraction else "0")
}

fn is_zeros(digits: Str) -> Bool { not digits.is_empty() and digits.bytes.all(it => it == '0') }

// Whether the new invoice has each amount just as many times as it was sent.
pub spec fn are_kept_once(
  old_layout: Layout,
  new_layout: Layout,
  sent: [Occurrence],
  kept: [Occurrence],
) -> Bool {
  every id: Id {
    every value: Text {
      if is_amount(old_layout, new_layout, id) { times(kept, id, value) == times(sent, id, value) }
    }
  }
}

pub spec fn times(all: [Occurrence], id: Id, value: Str) -> Int {
  all.count(it => it.field == id and it.text == value)
}

// Returns the amounts that the new invoice has more of than was sent, or less.
pub fn miscounted(
  old_layout: Layout,
  new_layout: Layout,
  sent: [Occurrence],
  kept: [Occurrence],
) -> Set<Id> {
  claim result.is_empty() == are_kept_once(old_layout, new_layout, sent, kept)

  (before, after) = (tally(old_layout, new_layout, sent), tally(old_layout, new_layout, kept))
  uneven = (before.keys() + after.keys()).filter(
    key => (before.get(key) else 0) != (after.get(key) else 0)
  )
  prove every key: (Id, Text) {
    uneven.has(key) or (before.get(key) else 0) == (after.get(key) else 0)
  }

  Set.of(uneven.map(key => key.0))
}

fn tally(old_layout: Layout, new_layout: Layout, all: [Occurrence]) -> Map<(Id, Text), Int> {
  claim every id: Id {
    every value: Text {
      (result.get((id, value)) else 0)
        == if is_amount(old_layout, new_layout, id) { times(all, id, value) } else { 0 }
    }
  }

  var counts = Map<(Id, Text), Int>()
  for it in all {
    if it.field is some(id) and is_amount(old_layout, new_layout, id) {
      counts.get_or_insert((id, copy it.text), 0) += 1
    }
  }

  counts
}
