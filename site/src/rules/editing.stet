// The edits that an analyst can make. Each gives a new layout, or fails and leaves the old one.
import ./layouts { Field, Flaw, Id, Layout }

part proofs/editing

// Whether `edited` is in the second layout, and every other field is as it was.
pub spec fn changes_only(first: Layout, second: Layout, edited: Field) -> Bool {
  second.fields.has(edited)
    and every field in first.fields { field.id == edited.id or second.fields.has(field) }
    and every field in second.fields {
      field == edited or (field.id != edited.id and first.fields.has(field))
    }
}

// Gives a field a new name or new rules. It's found by its identity, which it therefore keeps.
pub fn update(layout: Layout, edited: Field) -> Layout fails Flaw {
  claim if succeeds and layout.has(edited.id) { changes_only(layout, result, edited) }

  Layout.from_fields(layout.fields.map(field => if field.id == edited.id { edited } else { field }))
}

// Moves a field, with all that it holds, to just before `next`, or else to the end of `parent`.
pub fn move(layout: Layout, field: Field, parent: Id, next: Id?) -> Layout fails Flaw {
  claim if succeeds { changes_only(layout, result, Field { ..field, parent }) }

  if layout.lineage(parent).any(it => it.id == field.id) { fail Flaw.inside_itself(field.name) }
  Layout.from_fields(placed(layout.fields, Field { ..field, parent }, next))
}

fn placed(fields: [Field], field: Field, next: Id?) -> List<Field> {
  var others = fields.filter(it => it.id != field.id)
  others.insert(others.find_where(it => it.id == next) else others.size, field)
  others
}

// The groups that a field could go in, as the outline lists them.
pub fn destinations(layout: Layout, id: Id) -> List<Field> {
  inside = Set.of(layout.branch(id).map(field => field.id))
  layout.branch(layouts.root_id).filter(field => field.holds_fields() and not inside.has(field.id))
}

pub fn add(layout: Layout, field: Field) -> Layout fails Flaw {
  claim if succeeds {
    not layout.has(field.id) and result.fields == layout.fields + [field]
  }

  Layout.from_fields(layout.fields + [field])
}

// Returns `name`, with a number after it if the group already has a field of that name.
pub fn free_name(layout: Layout, parent: Id, name: Str) -> Text {
  var free: Text = name, number = 1
  while layout.child_named(parent, free) is not none {
    number += 1
    free = "{name}{number}"
  }

  free
}

// Removes a field, with all that it holds.
pub fn remove(layout: Layout, id: Id) -> Layout fails Flaw {
  claim if succeeds {
    result.fields == layout.fields.filter(it => not layout.is_within(it.id, id))
  }

  gone = Set.of(layout.branch(id).map(field => field.id))
  Layout.from_fields(layout.fields.filter(field => not gone.has(field.id)))
}

// Takes back what the draft has done to one field. A field that was removed comes back as itself,
// with what it held. A new one goes, once any older fields inside it are back where they were.
pub fn revert(draft: Layout, published: Layout, id: Id) -> Layout fails Flaw {
  claim if succeeds { result.get(id) == published.get(id) }
  claim if succeeds and published.has(id) { is_restored(draft, published, id, result) }
  claim if succeeds and not published.has(id) { is_withdrawn(draft, published, id, result) }

  if published.get(id) is some(original) { return restore(draft, published, original) }
  withdraw(draft, published, id)
}

// The draft keeps its other edits, and gains nothing but the field and what was removed with it.
pub spec fn is_restored(draft: Layout, published: Layout, id: Id, reverted: Layout) -> Bool {
  keeps_other_edits = every field in draft.fields { field.id == id or reverted.fields.has(field) }
  adds_only_its_own = every field in reverted.fields {
    went_with_it = not draft.has(id) and published.is_within(field.id, id)
    draft.fields.has(field) or (published.fields.has(field) and (field.id == id or went_with_it))
  }

  went_whole = every field in draft.fields { not published.is_within(field.id, id) }
  is_back_whole = every field in published.fields {
    if published.is_within(field.id, id) { reverted.fields.has(field) }
  }

  keeps_other_edits and adds_only_its_own and (is_back_whole or not went_whole)
}

// No field outside the new one changes, and no published field goes with it.
pub spec fn is_withdrawn(draft: Layout, published: Layout, id: Id, reverted: Layout) -> Bool {
  adds_nothing = every field in reverted.fields { draft.has(field.id) }
  adds_nothing and every field in draft.fields {
    if not draft.is_within(field.id, id) {
      reverted.fields.has(field)
    } else if published.get(field.id) is some(original) {
      reverted.fields.has(Field { ..field, parent: original.parent })
    } else {
      true
    }
  }
}

fn restore(draft: Layout, published: Layout, original: Field) -> Layout fails Flaw {
  proved require published.fields.has(original)
  claim if succeeds {
    result.fields.has(original) and is_restored(draft, published, original.id, result)
  }

  id = original.id
  var fields = copy draft.fields
  put_back(edit fields, published, original)
  held = published.branch(id)
  spec went_whole = every field in draft.fields { not published.is_within(field.id, id) }
  for at, field in held {
    invariant fields.has(original)
    invariant every it in draft.fields { it.id == id or fields.has(it) }
    invariant every it in fields {
      went_with_it = not draft.has(id) and published.is_within(it.id, id)
      it == original or draft.fields.has(it) or (published.fields.has(it) and went_with_it)
    }

    invariant if went_whole {
      every done in held[..at] { fields.has(done) }
    }

    is_lost = not draft.has(id) and not fields.any(it => it.id == field.id)
    if is_lost and not is_cut_off(draft, published, field.id, id) {
      put_back(edit fields, published, field)
    }
  }

  Layout.from_fields(fields)
}

fn withdraw(draft: Layout, published: Layout, id: Id) -> Layout fails Flaw {
  proved require not published.has(id)
  claim if succeeds {
    not result.has(id) and is_withdrawn(draft, published, id, result)
  }

  var fields = copy draft.fields
  held = draft.branch(id)
  for at, field in held {
    invariant every it in draft.fields {
      fields.has(if held[..at].has(it) { sent_home(published, it) } else { it })
    }

    invariant every it in fields { draft.has(it.id) }

    if published.get(field.id) is some(original) and original.parent != field.parent {
      put_back(edit fields, published, Field { ..field, parent: original.parent })
    }
  }

  emptied = Layout.from_fields(fields)
  prove every it in draft.fields {
    emptied.get(it.id) == after_emptying(draft, published, id, it)
  }

  prove every it in draft.fields {
    if emptied.is_within(it.id, id) { draft.is_within(it.id, id) and not published.has(it.id) }
  } by {
    only_new_fields_stay(draft, published, emptied, id, it)
  }

  remove(emptied, id)
}

// Whether a group between the field and `top` is still in the draft. The field's removal was then
// an edit of its own.
fn is_cut_off(draft: Layout, published: Layout, id: Id, top: Id) -> Bool {
  claim if result and published.is_within(id, top) {
    any field in draft.fields { published.is_within(field.id, top) }
  }

  if id == top { return false }
  draft.has(id) or is_cut_off(draft, published, published.field(id).parent else return false, top)
}

fn put_back(edit fields: List<Field>, published: Layout, field: Field) {
  claim fields.has(field)
  claim every it in old fields { it.id == field.id or fields.has(it) }
  claim every it in fields { it == field or (old fields).has(it) }

  siblings = published.children(field.parent)
  at = siblings.find_where(it => it.id == field.id) else panic("the field was published there")
  next = siblings[at + 1..]
    .map(it => it.id)
    .first_where(id => { fields.any(it => it.id == id and it.parent == field.parent) })

  fields = placed(fields, field, next)
}
