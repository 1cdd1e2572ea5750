// What a draft has done to each field.
import ./layouts { Field, Id, Layout }
import ./mappings { Mapping }

pub table Edit | label: Str {
  added        | "new"
  removed      | "removed"
  renamed      | "renamed"
  moved        | "moved"
  now_required | "now required"
  now_optional | "now optional"
  now_repeats  | "now repeats"
  now_single   | "no longer repeats"
  new_format   | "new format"
  regrouped    | "new kind of group"
}

pub data Change { mapping: Mapping, edits: List<Edit> }

pub fn Change.id(self) -> Id { @mapping.id }

pub fn between(old_layout: Layout, new_layout: Layout) -> List<Change> {
  mappings.between(old_layout, new_layout)
    .filter(mapping => told_under(old_layout, new_layout, mapping.id) == mapping.id)
    .map(mapping => Change { mapping, edits: edits_of(old_layout, new_layout, mapping) })
    .filter(change => not change.edits.is_empty())
}

// A field that came or went along with its group is told as part of that group's change.
pub fn told_under(old_layout: Layout, new_layout: Layout, id: Id) -> Id {
  if not old_layout.has(id) {
    return outermost_absent(new_layout.lineage(id), old_layout) else id
  }

  outermost_absent(old_layout.lineage(id), new_layout) else id
}

fn outermost_absent(lineage: [Field], other: Layout) -> Id? {
  count = lineage.find_where(field => other.has(field.id)) else lineage.size
  lineage[..count].last()?.id
}

pub fn edits_of(old_layout: Layout, new_layout: Layout, mapping: Mapping) -> List<Edit> {
  was = mapping.was?.field else return [:added]
  now = mapping.now?.field else return [:removed]

  var edits = List<Edit>()
  if was.name != now.name { edits.push(:renamed) }
  if was.parent != now.parent { edits.push(:moved) }
  if old_layout.demands(was) {
    if not now.is_required and not new_layout.is_option(now) { edits.push(:now_optional) }
  } else if new_layout.demands(now) {
    // When a group stops being either-or, that's an edit of the group and not of its fields.
    if was.parent != now.parent or not was.is_required { edits.push(:now_required) }
  }

  if was.repeats != now.repeats {
    edits.push(if now.repeats { :now_repeats } else { :now_single })
  }

  if was.shape != now.shape {
    edits.push(if now.holds_fields() { :regrouped } else { :new_format })
  }

  edits
}
