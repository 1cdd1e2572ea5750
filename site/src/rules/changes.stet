// What a draft has done to each field.
import ./layouts { Field, Id, Layout }
import ./mappings { Mapping }

pub table Edit | label: Str {
  added        | "new"
  removed      | "removed"
  renamed      | "renamed"
  moved        | "moved"
  now_required | "now required"
  now_optional | "now optional"
  now_repeats  | "now repeats"
  now_single   | "no longer repeats"
  new_format   | "new format"
  regrouped    | "new kind of group"
}

pub data Change { mapping: Mapping, edits: List<Edit> }

pub fn Change.id(self) -> Id { @mapping.id }

pub fn between(old_layout: Layout, new_layout: Layout) -> List<Change> {
  // A field that's in both layouts has a change of its own, and that says if it's moved or renamed.
  claim every was in old_layout.fields {
    if new_layout.get(was.id) is some(now) and (was.name != now.name or was.parent != now.parent) {
      any change in result { change.id() == was.id and tells_of(change.edits, was, now) }
    }
  }

  all = mappings.between(old_layout, new_layout)
  var found = List<Change>()
  for at, mapping in all {
    invariant every done in all[..at] {
      if done.was is some(was)
          and done.now is some(now)
          and (was.field.name != now.field.name or was.field.parent != now.field.parent) {
        any change in found {
          change.id() == done.id and tells_of(change.edits, was.field, now.field)
        }
      }
    }

    if told_under(old_layout, new_layout, mapping.id) != mapping.id { continue }
    edits = own_edits(old_layout, new_layout, mapping)
    if not edits.is_empty() { found.push(Change { mapping, edits }) }
  }

  found
}

pub spec fn tells_of(edits: [Edit], was: Field, now: Field) -> Bool {
  edits.has(:renamed) == (was.name != now.name)
    and edits.has(:moved) == (was.parent != now.parent)
    and not edits.has(:added)
    and not edits.has(:removed)
}

// A field that came or went along with its group is told as part of that group's change.
pub fn told_under(old_layout: Layout, new_layout: Layout, id: Id) -> Id {
  claim if old_layout.has(id) and new_layout.has(id) { result == id }

  if not old_layout.has(id) {
    return outermost_absent(new_layout.lineage(id), old_layout) else id
  }

  outermost_absent(old_layout.lineage(id), new_layout) else id
}

fn outermost_absent(lineage: [Field], other: Layout) -> Id? {
  count = lineage.find_where(field => other.has(field.id)) else lineage.size
  lineage[..count].last()?.id
}

// The edits that make up a field's own change. When a group stops being either-or, it's that
// group's change which makes its options required, unless one was marked optional until now.
pub fn own_edits(old_layout: Layout, new_layout: Layout, mapping: Mapping) -> List<Edit> {
  claim if mapping.was is some(was) and mapping.now is some(now) {
    tells_of(result, was.field, now.field)
  }

  edits = edits_of(old_layout, new_layout, mapping)
  is_due_to_its_group = edits.has(:now_required)
    and mapping.was?.field.is_required == true
    and is_required_with_its_group(old_layout, new_layout, mapping.id)
  if is_due_to_its_group { edits.filter(it => it is not :now_required) } else { edits }
}

// All that has happened to a field, whichever change did it.
pub fn edits_of(old_layout: Layout, new_layout: Layout, mapping: Mapping) -> List<Edit> {
  claim if mapping.was is some(was) and mapping.now is some(now) {
    tells_of(result, was.field, now.field)
  }

  was = mapping.was?.field else return [:added]
  now = mapping.now?.field else return [:removed]

  var edits = List<Edit>()
  if was.name != now.name { edits.push(:renamed) }
  if was.parent != now.parent { edits.push(:moved) }
  if old_layout.demands(was) {
    if not now.is_required and not new_layout.is_option(now) { edits.push(:now_optional) }
  } else if new_layout.demands(now) {
    edits.push(:now_required)
  }

  if was.repeats != now.repeats {
    edits.push(if now.repeats { :now_repeats } else { :now_single })
  }

  if was.shape != now.shape {
    edits.push(if now.holds_fields() { :regrouped } else { :new_format })
  }

  edits
}

// Whether a field was an option, and is required in that same group now that it's a plain one.
pub fn is_required_with_its_group(old_layout: Layout, new_layout: Layout, id: Id) -> Bool {
  was = old_layout.get(id) else return false
  now = new_layout.get(id) else return false
  was.parent == now.parent and old_layout.is_option(was) and new_layout.demands(now)
}
