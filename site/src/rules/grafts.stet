// Gets an invoice that passes the new layout rejected, by grafting onto it a part of one that is.
import ./changes
import ./documents { Element }
import ./layouts { Field, Id, Layout }
import ./plans { Plan }
import ./probes
import ./validation { Problem }

// An invoice that passes the old layout, and the names from the root down to where it's rejected.
pub data Donor { document: Element, path: List<Text> }

pub fn Donor.names_shared_with(self, other: [Text]) -> Int {
  var count = 0
  while count < @path.size and other.get(count) == @path[count] { count += 1 }
  count
}

// Returns a small donor for each way in which the new layout rejects what's sent at a path.
pub fn donors(old_layout: Layout, new_layout: Layout) -> List<Donor> {
  as_read = by_path(old_layout, new_layout)
  all = probes.for_changes(old_layout, as_read, Plan(), changes.between(old_layout, as_read))
  var found = Map<Problem, Donor>()
  for document in all.sorted_by(it => it.size()) {
    for rejection in validation.problems(new_layout, document) {
      _ = found.get_or_insert(rejection, Donor { document, path: path_of(rejection, new_layout) })
    }
  }

  found.values()
}

fn path_of(rejection: Problem, layout: Layout) -> List<Text> {
  id = rejection.field else return rejection.place.map(step => step.name)
  layout.lineage(id).reversed().map(field => field.name)
}

// The new layout as a sent invoice meets it: each field has the identity of what's sent at its
// path.
fn by_path(old_layout: Layout, new_layout: Layout) -> Layout {
  unused = 1 + (old_layout.fields.map(it => it.id).max() else layouts.root_id)
  var ids = Map<Id, Id>()
  for at, field in new_layout.fields {
    sent_there = old_layout.at_path(new_layout.path(field.id))?.id
    ids[field.id] = if field.parent is none { field.id } else { sent_there else (unused + at) }
  }

  fields = new_layout.fields.map(field => Field {
    ..field,
    id: ids[field.id],
    parent: field.parent.map(id => ids[id]),
  })

  Layout.from_fields(fields) catch _ { panic("no two fields have one path") }
}

// Returns `host` with the part that gets the donor rejected. Both pass `layout`, and so does that.
pub fn Donor.graft(self, layout: Layout, host: Element) -> Element {
  grafted(layout, layout.root(), host, @document, @path[1..])
}

// The host keeps all that it can. `path` leads on from this field to the part that's to be given.
fn grafted(layout: Layout, field: Field, host: Element, donor: Element, path: [Text]) -> Element {
  choose_apart =
    field.shape is :either and host.children.first()?.name != donor.children.first()?.name
  if choose_apart or not field.holds_fields() { return donor }

  children = layout.children(field.id).flat_map(member => {
    kept = host.children.filter(it => it.name == member.name)
    given = donor.children.filter(it => it.name == member.name)
    if kept.is_empty() { return given }
    if path.first() != member.name { return kept }
    if given.is_empty() { return given }
    if member.repeats { return kept + given }
    [grafted(layout, member, kept[0], given[0], path[1..])]
  })

  Element { name: host.name, children }
}
