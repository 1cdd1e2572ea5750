// Which of the sent elements belong in each part of a converted invoice. None of this is run.
import ./documents { Element, is_earlier }
import ./layouts { Field, Id, Layout }
import ./occurrences { Occurrence }

// `sent` lists the elements of the old invoice, and a position is an index into it.
pub spec data Task { old_layout: Layout, new_layout: Layout, sent: List<Occurrence> }

// A context is the sent elements that a part of the new invoice stands for, such as the second
// item. This gives the elements of a field that aren't in another repeat than any of those.
pub spec fn Task.sources(self, id: Id, context: [Int]) -> [Int] {
  opaque

  claim every at in result { 0 <= at < @sent.size and @sent[at].field == id }

  range_list(0, @sent.size).filter(at => @is_source(at, id, context))
}

pub spec fn Task.is_source(self, at: Int, id: Id, context: [Int]) -> Bool {
  @sent.get(at)?.field == id and every bound in context { @go_together(at, bound) }
}

pub spec fn Task.go_together(self, first: Int, second: Int) -> Bool {
  @sent.get(first) is some(one)
    and @sent.get(second) is some(other)
    and not is_earlier(one.place, other.place)
    and not is_earlier(other.place, one.place)
}

// The nearest group that repeats around a field.
pub spec fn repeating_group(layout: Layout, id: Id) -> Id? {
  decreases layout.level(id)

  field = try layout.get(id)
  proof layouts.sits_in_its_group(layout, field)
  parent = try field.parent
  group = try layout.get(parent)
  if group.repeats { group.id } else { repeating_group(layout, group.id) }
}

// The repeats that each had room for their own of a field, and now have to share one.
pub spec fn Task.owners(self, field: Field, context: [Int]) -> [Int] {
  if field.repeats { return [] }
  group = repeating_group(@old_layout, field.id) else return []
  @sources(group, context)
}

// Whether several owners each bring their own of something that repeats, such as payments. What
// repeated inside the field all along doesn't count.
pub spec fn Task.pools_repeats(self, field: Field, context: [Int]) -> Bool {
  opaque

  any inner in @new_layout.fields {
    @new_layout.is_within(inner.id, field.id) and @is_pooled(inner, field, context)
  }
}

pub spec fn Task.is_pooled(self, inner: Field, field: Field, context: [Int]) -> Bool {
  was = @old_layout.get(inner.id) else return false
  is_own_part = inner.id != field.id and @old_layout.is_within(inner.id, field.id)
  (was.repeats or inner.repeats)
    and not is_own_part
    and @is_split(inner.id, context, @owners(field, context))
}

// Whether one of these owners has some of a field's elements, but not all.
pub spec fn Task.is_split(self, id: Id, context: [Int], owners: [Int]) -> Bool {
  any owner in owners {
    0 < @sources(id, context + [owner]).size < @sources(id, context).size
  }
}
