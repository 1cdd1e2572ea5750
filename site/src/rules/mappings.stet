// Pairs each field of an old layout with the same field of a new one.
import ./layouts { Field, Id, Layout, root_id }

// A field as one layout has it.
pub data Side { field: Field, path: Text }

// `was` is none for a field that has been added, and `now` for one that has been removed.
pub data Mapping { key id: Id, was: Side?, now: Side? }

fn side(layout: Layout, id: Id) -> Side? {
  claim (result is none) == every field in layout.fields { field.id != id }
  claim if result is some(it) {
    it.field.id == id and layout.fields.has(it.field) and it.path == layout.path(id)
  }

  Side { field: try layout.get(id), path: layout.path(id) }
}

// Lists the fields as the new outline has them, and then those that it has lost.
pub fn between(old_layout: Layout, new_layout: Layout) -> List<Mapping> {
  // Every field has a row, and only one.
  claim every field in old_layout.fields + new_layout.fields {
    any row in result { row.id == field.id }
  }

  claim every later in 0..result.size {
    every earlier in 0..later { result[earlier].id != result[later].id }
  }

  // A row's sides go by identity alone. So a field that's in both layouts is never told as one that
  // was removed and one that was added, whatever has become of its name and its place.
  claim every row in result {
    row.was == side(old_layout, row.id) and row.now == side(new_layout, row.id)
  }

  outlines = new_layout.branch(root_id) + old_layout.branch(root_id)
  ids = distinct_ids(outlines + old_layout.fields + new_layout.fields)
  ids.map(id => Mapping { id, was: side(old_layout, id), now: side(new_layout, id) })
}

fn distinct_ids(fields: [Field]) -> List<Id> {
  claim every field in fields { result.has(field.id) }
  claim every later in 0..result.size {
    every earlier in 0..later { result[earlier] != result[later] }
  }

  Set.of(fields.map(field => field.id)).keys()
}

// The field as it is now, or as it last was.
pub fn Mapping.latest(self) -> read Side {
  if @now is some(now) { return now }
  @was else panic("a row comes from one layout or the other")
}
