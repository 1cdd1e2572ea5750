part of editing

spec fn sent_home(published: Layout, field: Field) -> Field {
  original = published.get(field.id) else return field
  Field { ..field, parent: original.parent }
}

spec fn after_emptying(draft: Layout, published: Layout, id: Id, field: Field) -> Field {
  if draft.is_within(field.id, id) { sent_home(published, field) } else { field }
}

// An older field's own group is older too, so once they've all gone back, none is in the new group.
proof fn only_new_fields_stay(
  draft: Layout,
  published: Layout,
  emptied: Layout,
  id: Id,
  field: Field,
) {
  require not published.has(id), draft.fields.has(field), emptied.is_within(field.id, id)
  require every it in draft.fields {
    emptied.get(it.id) == after_emptying(draft, published, id, it)
  }

  require every it in emptied.fields { draft.has(it.id) }
  decreases emptied.level(field.id)
  claim draft.is_within(field.id, id) and not published.has(field.id)

  if field.id != id and emptied.get(field.id) is some(now) and now.parent is some(parent) {
    layouts.sits_in_its_group(emptied, now)
    if draft.get(parent) is some(group) {
      only_new_fields_stay(draft, published, emptied, id, group)
    }

    if published.get(field.id) is some(original) { layouts.sits_in_its_group(published, original) }
  }
}
