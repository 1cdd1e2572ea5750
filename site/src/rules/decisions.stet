// What an analyst can decide about a field, so that invoices convert, and why that may be refused.
import json { Json }
import ./amounts { is_amount }
import ./layouts { Id, Layout }

// One row of a table of translations.
pub data Pair { from: Text, to: Text }

// What a decision says to do with its field.
pub type Instruction = fill(Text) | translate(List<Pair>) | let_go | add_up

pub data Decision { field: Id, instruction: Instruction }

// Projects are saved with the name that it first had.
pub Decision is Json { instruction as "choice" }

pub table Remedy | label: Str {
  fill           | "Fill in"
  translate      | "Translate"
  let_go         | "Let go of"
  add_up         | "Add up"
}

// What a decision is about. A revision has no more than one for each topic.
pub data Topic { field: Id, remedy: Remedy }

pub fn Decision.topic(self) -> Topic {
  remedy: Remedy = match @instruction {
    :fill(_) => :fill
    :translate(_) => :translate
    :let_go => :let_go
    :add_up => :add_up
  }

  Topic { field: @field, remedy }
}

// Whether the field is of the sort that the remedy is for. offers.stet says whether it's needed.
pub fn Topic.is_allowed(self, old_layout: Layout, new_layout: Layout) -> Bool {
  (was, now) = (old_layout.get(@field)?.shape, new_layout.get(@field)?.shape)
  match @remedy {
    :fill => now is some(:value(_)) and new_layout.demands(new_layout.field(@field))
    :translate => was is some(:value(_))
      and now is some(:value(_))
      and was != now
      and not is_amount(old_layout, new_layout, @field)
    :let_go => was is not none and now is none
    :add_up => was is some(:value(:number(_, _)))
      and now is some(:value(:number(_, _)))
      and is_amount(old_layout, new_layout, @field)
      and not new_layout.field(@field).repeats
  }
}

pub type Objection =
  | does_not_apply
  | old_misfit(Text)
  | new_misfit(Text)
  | not_zero(Text)
  | listed_twice(Text)
  | empty_table

pub fn fits(layout: Layout, id: Id, value: Str) -> Bool {
  layout.get(id) is some(field) and field.shape is :value(format) and format.accepts(value)
}

pub fn Decision.objection(self, old_layout: Layout, new_layout: Layout) -> Objection? {
  // Only a required value is filled in, so never an option, and no money is made up.
  claim if result is none and @instruction is :fill(value) {
    fits(new_layout, @field, value)
      and new_layout.get(@field) is some(field)
      and new_layout.demands(field)
      and (amounts.is_zero(value) or not is_amount(old_layout, new_layout, @field))
  }

  claim if result is none and @instruction is :translate(pairs) {
    is_sound_table(old_layout, new_layout, @field, pairs)
      and not is_amount(old_layout, new_layout, @field)
  }

  if not @topic().is_allowed(old_layout, new_layout) { return :does_not_apply }
  match @instruction {
    :fill(value) if not fits(new_layout, @field, value) => :new_misfit(value)
    :fill(value) if is_amount(old_layout, new_layout, @field) and not amounts.is_zero(value) =>
      :not_zero(value)
    :translate(pairs) => table_objection(old_layout, new_layout, @field, pairs)
    :fill(_) | :let_go | :add_up => none
  }
}

pub spec fn is_sound_table(old_layout: Layout, new_layout: Layout, id: Id, pairs: [Pair]) -> Bool {
  every at, pair in pairs {
    fits(old_layout, id, pair.from)
      and fits(new_layout, id, pair.to)
      and every earlier in 0..at { pairs[earlier].from != pair.from }
  }
}

fn table_objection(old_layout: Layout, new_layout: Layout, id: Id, pairs: [Pair]) -> Objection? {
  claim (result is none)
    == (not pairs.is_empty() and is_sound_table(old_layout, new_layout, id, pairs))

  if pairs.is_empty() { return :empty_table }
  var listed = Set<Text>()
  for pair in pairs {
    if not fits(old_layout, id, pair.from) { return :old_misfit(pair.from) }
    if not fits(new_layout, id, pair.to) { return :new_misfit(pair.to) }
    if not listed.add(pair.from) { return :listed_twice(pair.from) }
  }

  none
}
