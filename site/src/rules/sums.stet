// Adds up amounts that land in a place with room for one.
import big { Nat }
import ./formats { Places }
import ./layouts { Field, Id, Layout }

const max_places = 10

claim every places: Places { places <= max_places }

// Returns the amount and the old groups around it that a sum is taken across, from the inside out.
// It ends before the first group whose repeats the new place still tells apart, so each of those
// repeats has a sum of its own.
pub fn span(old_layout: Layout, new_layout: Layout, amount: Id) -> List<Field> {
  told_apart = new_layout.lineage(amount)
    .filter(it => it.id != amount and (it.repeats or old_layout.get(it.id)?.repeats == true))
    .flat_map(holder => old_layout.lineage(holder.id).map(it => it.id))
  old_layout.lineage(amount).filter(it => it.parent is not none and not told_apart.has(it.id))
}

// The sum has as many decimals as the most that any of them has. One number alone is left as it is.
pub fn sum(numbers: [Text]) -> Text {
  if numbers is [only] { return copy only }
  places = numbers.map(it => it.cut('.').1?.size else 0).max() else panic("no number, no sum")
  digits = total(numbers).decimal().pad_start(max_places + 1, fill: '0')
  point = digits.size - max_places
  if places == 0 { digits[..point] } else { "{digits[..point]}.{digits[point..point + places]}" }
}

// Counts in units of the last decimal that any number can have.
pub fn total(numbers: [Text]) -> Nat {
  var units = Nat.zero()
  for number in numbers {
    (whole, fraction) = number.cut('.')
    digits = "{whole}{(fraction else "").pad_end(max_places, fill: '0')}"
    units = units.add(
      Nat.parse_decimal(digits, max_digits: digits.size) else panic("only numbers are added up")
    )
  }

  units
}
