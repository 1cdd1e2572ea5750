// Adds up amounts that land in a place with room for one.
import ./layouts { Field, Id, Layout }

// Returns the amount and the old groups around it that a sum is taken across, from the inside out.
// It ends before the first group whose repeats the new place still tells apart, so each of those
// repeats has a sum of its own.
pub fn span(old_layout: Layout, new_layout: Layout, amount: Id) -> List<Field> {
  told_apart = new_layout.lineage(amount)
    .filter(it => it.id != amount and (it.repeats or old_layout.get(it.id)?.repeats == true))
    .flat_map(holder => old_layout.lineage(holder.id).map(it => it.id))
  old_layout.lineage(amount).filter(it => it.parent is not none and not told_apart.has(it.id))
}
