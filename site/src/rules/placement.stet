// What it means to convert an invoice faithfully. None of this is run: carrying.stet is proved to
// build the one invoice that fits it, and to report a conflict only if none does.
import ./amounts
import ./documents { Element, is_earlier }
import ./layouts { Field, Id, Layout, max_levels }
import ./occurrences { Occurrence }

part proofs/placement

// `sent` lists the elements of the old invoice, and a position is an index into it.
pub spec data Task { old_layout: Layout, new_layout: Layout, sent: List<Occurrence> }

// Whether these are the elements that a field should have, in one part of the new invoice. If
// several repeats have to share them, each has to find there just what it sent, even if that's
// nothing. A flag that's made for what has moved into it looks like one that was sent, so they also
// have to have sent the same flags.
//
// A context is the sent elements that this part stands for, such as the second item.
pub spec fn Task.is_right(self, field: Field, context: [Int], elements: [Element]) -> Bool {
  opaque

  decreases (max_levels - @new_layout.level(field.id), 3)

  owners = @owners(field, context)
  if owners.size <= 1 { return @is_as_sent(field, context, elements) }
  not @pools_repeats(field, context)
    and @agree_on_flags(field, context)
    and every owner in owners { @is_as_sent(field, context + [owner], elements) }
}

pub spec fn Task.agree_on_flags(self, field: Field, context: [Int]) -> Bool {
  opaque

  owners = @owners(field, context)
  every owner in owners {
    @have_same_flags(field, context + [owners[0]], context + [owner])
  }
}

// Whether two contexts sent the same flags in a field, at any depth. The lines of a group that
// repeats are compared one by one. Where there's room for one, the first stands for them all.
pub spec fn Task.have_same_flags(self, field: Field, one: [Int], other: [Int]) -> Bool {
  decreases max_levels - @new_layout.level(field.id)

  if not field.holds_fields() { return true }
  (ours, theirs) = (@sources(field.id, one), @sources(field.id, other))
  if @old_layout.is_flag(field.id) and ours.is_empty() != theirs.is_empty() { return false }
  lines = if field.repeats { max(ours.size, 1) } else { 1 }
  every line in 0..lines {
    every member in @members(field) {
      @have_same_flags(member, narrowed(one, ours, line), narrowed(other, theirs, line))
    }
  }
}

// The context inside one of a field's elements, if that one was sent.
pub spec fn narrowed(context: [Int], sources: [Int], index: Int) -> [Int] {
  at = sources.get(index) else return context
  context + [at]
}

// There's one element for each that was sent, in the same order. A group that wasn't sent is there
// only if something has moved into it, or if it's required and is a flag in neither version.
pub spec fn Task.is_as_sent(self, field: Field, context: [Int], elements: [Element]) -> Bool {
  opaque

  decreases (max_levels - @new_layout.level(field.id), 2)

  sources = @sources(field.id, context)
  if sources.is_empty() and field.holds_fields() {
    if not @is_called_for(field, context) { return elements.is_empty() }
    return elements.size == 1 and @is_element(field, "", context, elements[0])
  }

  elements.size == sources.size and every index in 0..sources.size {
    @is_element(field, @sent[sources[index]].text, context + [sources[index]], elements[index])
  }
}

pub spec fn Task.is_called_for(self, group: Field, context: [Int]) -> Bool {
  is_flag = @old_layout.is_flag(group.id) or @new_layout.is_flag(group.id)
  (@new_layout.demands(group) and not is_flag) or any at: Size { @members_take(group, context, at) }
}

pub spec fn Task.is_element(
  self,
  field: Field,
  text: Str,
  context: [Int],
  element: Element,
) -> Bool {
  decreases (max_levels - @new_layout.level(field.id), 1)

  element.name == field.name
    and element.text == text
    and @are_members(field, context, element.children)
}

// A group holds the right elements for each of its fields, in the outline's order, and no others.
pub spec fn Task.are_members(self, group: Field, context: [Int], children: [Element]) -> Bool {
  opaque

  decreases (max_levels - @new_layout.level(group.id), 0)

  members = @members(group)
  children == members.flat_map(member => named(children, member.name))
    and every member in members { @is_right(member, context, named(children, member.name)) }
}

pub spec fn named(elements: [Element], name: Str) -> [Element] {
  elements.filter(element => element.name == name)
}

pub spec fn Task.members(self, group: Field) -> [Field] {
  claim every member in result { @new_layout.level(member.id) > @new_layout.level(group.id) } by {
    layouts.sits_in_its_group(@new_layout, member)
  }

  if group.holds_fields() { @new_layout.fields.filter(it => it.parent == group.id) } else { [] }
}

// Whether the element that was sent at a position has a place in a field, or somewhere inside it.
pub spec fn Task.takes(self, field: Field, context: [Int], at: Int) -> Bool {
  opaque

  decreases (max_levels - @new_layout.level(field.id), 2)

  owners = @owners(field, context)
  if owners.size <= 1 { return @takes_as_sent(field, context, at) }
  any owner in owners { @takes_as_sent(field, context + [owner], at) }
}

pub spec fn Task.takes_as_sent(self, field: Field, context: [Int], at: Int) -> Bool {
  opaque

  decreases (max_levels - @new_layout.level(field.id), 1)

  sources = @sources(field.id, context)
  if sources.is_empty() { return @members_take(field, context, at) }
  any source in sources { source == at or @members_take(field, context + [source], at) }
}

pub spec fn Task.members_take(self, group: Field, context: [Int], at: Int) -> Bool {
  opaque

  decreases (max_levels - @new_layout.level(group.id), 0)

  any member in @members(group) { @takes(member, context, at) }
}

// The sent elements of a field, leaving out those that are in other repeats than the context's.
pub spec fn Task.sources(self, id: Id, context: [Int]) -> [Int] {
  opaque

  claim every at in result { 0 <= at < @sent.size and @sent[at].field == id }

  range_list(0, @sent.size).filter(at => @is_source(at, id, context))
}

pub spec fn Task.is_source(self, at: Int, id: Id, context: [Int]) -> Bool {
  @sent.get(at)?.field == id and every bound in context { @go_together(at, bound) }
}

pub spec fn Task.go_together(self, first: Int, second: Int) -> Bool {
  @sent.get(first) is some(one)
    and @sent.get(second) is some(other)
    and not is_earlier(one.place, other.place)
    and not is_earlier(other.place, one.place)
}

// The nearest group that repeats around a field.
pub spec fn repeating_group(layout: Layout, id: Id) -> Id? {
  decreases layout.level(id)
  claim if result is some(group) {
    any it in layout.fields { it.id == group and layout.level(group) < layout.level(id) }
  }

  field = try layout.get(id)
  proof layouts.sits_in_its_group(layout, field)
  parent = try field.parent
  group = try layout.get(parent)
  if group.repeats { group.id } else { repeating_group(layout, group.id) }
}

// The repeats that each had room for their own of a field, and now have to share one.
pub spec fn Task.owners(self, field: Field, context: [Int]) -> [Int] {
  if field.repeats { [] } else { @owners_around(field.id, field.id, context) }
}

// They're the nearest repeats around `inner`, unless some farther out have none of the field while
// others do. An item with no lots has no address, though there's no lot there to say so.
pub spec fn Task.owners_around(self, id: Id, inner: Id, context: [Int]) -> [Int] {
  decreases @old_layout.level(inner)

  group = repeating_group(@old_layout, inner) else return []
  farther = @owners_around(id, group, context)
  if @is_uneven(id, context, farther) { farther } else { @sources(group, context) }
}

// Whether a field was sent, but not by each of several owners.
pub spec fn Task.is_uneven(self, id: Id, context: [Int], owners: [Int]) -> Bool {
  owners.size > 1
    and not @sources(id, context).is_empty()
    and any owner in owners { @sources(id, context + [owner]).is_empty() }
}

// Whether several owners each bring their own of something that repeats, such as payments. What
// repeated inside the field all along doesn't count. What was in a repeating group that has been
// removed does, since nothing else is left to say how many there were. An amount always counts.
pub spec fn Task.pools_repeats(self, field: Field, context: [Int]) -> Bool {
  opaque

  any inner in @new_layout.fields {
    @new_layout.is_within(inner.id, field.id) and @is_pooled(inner, field, context)
  }
}

pub spec fn Task.is_pooled(self, inner: Field, field: Field, context: [Int]) -> Bool {
  was = @old_layout.get(inner.id) else return false
  is_own_part = inner.id != field.id and @old_layout.is_within(inner.id, field.id)
  has_lost_its_group =
    repeating_group(@old_layout, inner.id) is some(group) and not @new_layout.has(group)
  is_repeat = (was.repeats or inner.repeats or has_lost_its_group) and not is_own_part
  (is_repeat or amounts.is_amount(@old_layout, @new_layout, inner.id))
    and @is_split(inner.id, context, @owners(field, context))
}

// Whether one of these owners has some of a field's elements, but not all.
pub spec fn Task.is_split(self, id: Id, context: [Int], owners: [Int]) -> Bool {
  any owner in owners {
    0 < @sources(id, context + [owner]).size < @sources(id, context).size
  }
}

// The rest are harms that the definition above must never allow.

// An item's price is one that was sent for that item, so two prices can't trade places.
pub proof fn a_value_stays_in_its_repeat(
  task: Task,
  price: Field,
  context: [Int],
  elements: [Element],
) {
  require task.is_right(price, context, elements), not price.holds_fields()
  claim every element in elements {
    any at, sent in task.sent {
      sent.field == price.id
        and sent.text == element.text
        and every item in context { task.go_together(at, item) }
    }
  }

  spec owners = task.owners(price, context)
  spec seen_from = if owners.size <= 1 { context } else { context + [owners[0]] }
  prove task.is_as_sent(price, seen_from, elements)
  spec sources = task.sources(price.id, seen_from)
  prove every at in sources { task.is_source(at, price.id, context) } by {
    unfold task.sources(price.id, seen_from)
  }
}

// Two payments don't become one, however alike they are, and wherever their field has moved. Nor do
// the sums that are all that's left of them, once their group has been removed, nor any two
// amounts.
pub proof fn repeats_are_never_merged(
  task: Task,
  payment: Field,
  context: [Int],
  elements: [Element],
) {
  require task.new_layout.fields.has(payment)
  require task.old_layout.get(payment.id)?.repeats == true
    or (repeating_group(task.old_layout, payment.id) is some(group)
      and not task.new_layout.has(group))
    or amounts.is_amount(task.old_layout, task.new_layout, payment.id)
  require task.is_right(payment, context, elements)

  spec owners = task.owners(payment, context)
  claim if owners.size <= 1
      or any item in owners { not task.sources(payment.id, context + [item]).is_empty() } {
    elements.size >= task.sources(payment.id, context).size
  }

  unfold task.pools_repeats(payment, context)
  prove owners.size <= 1 or not task.is_pooled(payment, payment, context)
}

// Where items come to share a street, an item that sent none doesn't get another's, however deep in
// the items the street was.
pub proof fn no_repeat_speaks_for_another(
  task: Task,
  street: Field,
  item: Field,
  context: [Int],
  elements: [Element],
) {
  require task.is_right(street, context, elements), not street.holds_fields(), not street.repeats
  require task.old_layout.fields.has(item), item.repeats
  require task.old_layout.is_within(street.id, item.id), street.id != item.id

  spec items = task.sources(item.id, context)
  claim every one in items {
    if items.size > 1 and task.sources(street.id, context + [one]).is_empty() {
      elements.is_empty()
    }
  }

  if task.is_uneven(street.id, context, items) {
    uneven_repeats_are_asked(task, street.id, street.id, item, context)
  }

  none_stays_none(task, street.id, context, task.owners(street, context))
}

// Items that come to share a flag all sent it, or none did, whatever has moved into it.
pub proof fn a_shared_flag_was_sent_by_all_or_none(
  task: Task,
  gift: Field,
  context: [Int],
  elements: [Element],
) {
  require task.is_right(gift, context, elements)
  require task.old_layout.is_flag(gift.id), gift.holds_fields()

  spec items = task.owners(gift, context)
  claim every item in items {
    task.sources(gift.id, context + [item]).is_empty()
      == task.sources(gift.id, context + [items[0]]).is_empty()
  }
}

// What's a flag in either version is there only if it was sent, or something that's now in it was.
pub proof fn no_flag_is_made_up(task: Task, consent: Field, context: [Int], elements: [Element]) {
  require task.is_right(consent, context, elements)
  require task.old_layout.is_flag(consent.id) or task.new_layout.is_flag(consent.id)
  claim elements.is_empty()
    or not task.sources(consent.id, context).is_empty()
    or any at: Size { task.takes(consent, context, at) }

  spec owners = task.owners(consent, context)
  spec seen_from = if owners.size <= 1 { context } else { context + [owners[0]] }
  prove task.is_as_sent(consent, seen_from, elements)
  unfold task.is_as_sent(consent, seen_from, elements)
  spec sources = task.sources(consent.id, seen_from)
  none_stays_none(task, consent.id, context, owners)
  prove every at: Size {
    if sources.is_empty() and task.members_take(consent, seen_from, at) {
      task.takes_as_sent(consent, seen_from, at) and task.takes(consent, context, at)
    }
  }
}
