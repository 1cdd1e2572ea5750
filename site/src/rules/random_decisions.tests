// Generated drafts with decisions. Those owe nothing to what's offered, so some are spoiled.
import random { Rng }
import ./amounts
import ./decisions { Decision, Instruction, Pair }
import ./drafts { Draft }
import ./editing
import ./layouts { Field, Id, Layout }
import ./random_invoices { any_value }
import ./random_layouts { pick }

pub fn decided_draft(seed: Int) -> Draft {
  var rng = random.new(seed)
  (old_layout, new_layout) = layouts_for(edit rng, seed)
  eagerness = pick(edit rng, [0.5, 0.8, 1.0])
  var made = List<Decision>()
  for field in Set.of((old_layout.fields + new_layout.fields).map(it => it.id)) {
    for instruction in instructions(edit rng, old_layout, new_layout, field) {
      if rng.chance(eagerness) { made.push(Decision { field, instruction }) }
    }
  }

  Draft { old_layout, new_layout, decisions: made }
}

// A random draft seldom has anything to add up, so half of these have more amounts, and a lift.
fn layouts_for(edit rng: Rng, seed: Int) -> (Layout, Layout) {
  (layout, draft) = random_layouts.revision(seed, 1 + seed % 5)
  if rng.chance(0.5) { return (layout, draft) }
  field = Field { ..pick(edit rng, draft.fields), name: "lifted", repeats: false }
  lifted = editing.move(draft, field, layouts.root_id, none) catch _ { copy draft }
  (with_more_amounts(layout), with_more_amounts(lifted))
}

fn with_more_amounts(layout: Layout) -> Layout {
  Layout.from_fields(layout.fields.map(it => {
    if it.holds_fields() or it.id % 3 == 0 {
      it
    } else {
      Field { ..it, shape: :value(:number(2, 2)) }
    }
  }))
}

fn instructions(
  edit rng: Rng,
  old_layout: Layout,
  new_layout: Layout,
  id: Id,
) -> List<Instruction> {
  var all: List<Instruction> = [:let_go, :add_up]
  some(:value(format)) = new_layout.get(id)?.shape else return all
  is_zero = amounts.is_amount(old_layout, new_layout, id) and rng.chance(0.8)
  all.push(:fill(if is_zero { "0" } else { any_value(edit rng, format) }))

  some(:value(old_format)) = old_layout.get(id)?.shape else return all
  listed = Set.of(List.filled_by(pick(edit rng, [1, 3, 40]), _ => any_value(edit rng, old_format)))
  all.push(:translate(listed.keys().map(from => Pair { from, to: any_value(edit rng, format) })))
  all
}
