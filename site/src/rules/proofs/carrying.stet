part of carrying

// What each of the builders gives, in the manner of `settles`.
spec fn Carried.settles_as_sent(self, task: Task, field: Field, context: [Int]) -> Bool {
  opaque

  (task.is_as_sent(field, context, @elements) or not @conflicts.is_empty())
    and (every other: Candidate {
      if task.is_as_sent(field, context, other.elements) { @is_exactly(other.elements) }
    })
    and every at: Size { @accounts_for(at, task.takes_as_sent(field, context, at)) }
}

spec fn Carried.settles_element(
  self,
  task: Task,
  field: Field,
  context: [Int],
  source: Int,
) -> Bool {
  opaque

  text = task.sent.get(source)?.text else return false
  inner = context + [source]
  @elements.size == 1
    and (task.is_element(field, text, inner, @elements[0]) or not @conflicts.is_empty())
    and (every other: Element {
      if task.is_element(field, text, inner, other) { @is_exactly([other]) }
    })
    and every at: Size {
      @accounts_for(at, at == source or task.members_take(field, inner, at))
    }
}

spec fn Carried.settles_members(self, task: Task, group: Field, context: [Int]) -> Bool {
  opaque

  (task.are_members(group, context, @elements) or not @conflicts.is_empty())
    and (every other: Candidate {
      if task.are_members(group, context, other.elements) { @is_exactly(other.elements) }
    })
    and every at: Size { @accounts_for(at, task.members_take(group, context, at)) }
}

// Whether this has the origins of all the parts, and a conflict if any of them has.
spec fn Carried.gathers(self, parts: [Carried]) -> Bool {
  @conflicts.is_empty() == (every part in parts { part.conflicts.is_empty() }) and every at: Size {
    @covers(at) == any part in parts { part.covers(at) }
  }
}

spec fn Carried.wraps(self, field: Field, text: Str, origins: [Int], inside: Carried) -> Bool {
  @elements.size == 1
    and @elements[0].name == field.name
    and @elements[0].text == text
    and @elements[0].children == inside.elements
    and @conflicts == inside.conflicts
    and every at: Size { @covers(at) == (origins.has(at) or inside.covers(at)) }
}

proof fn something_is_covered(carried: Carried) {
  claim carried.has_anything_sent() == any at: Size { carried.covers(at) }

  prove every listed in carried.origins { listed.is_empty() or carried.covers(listed[0]) }
}

proof fn merged_origins_are_gathered(built: [Carried], merged: Carried) {
  require every own in built { own.origins.size == merged.origins.size }
  require every index in 0..merged.origins.size {
    every at: Size {
      merged.origins[index].has(at) == any own in built { own.origins[index].has(at) }
    }
  }

  claim every at: Size {
    merged.covers(at) == any part in built { part.covers(at) }
  }
}

proof fn anything_is_gathered(carried: Carried, parts: [Carried]) {
  require carried.gathers(parts)
  claim every part in parts { carried.has_anything_sent() or not part.has_anything_sent() } by {
    something_is_covered(part)
  }
}

spec fn are_built_for_owners(task: Task, field: Field, context: [Int], built: [Carried]) -> Bool {
  owners = task.owners(field, context)
  owners.size > 1 and built.size == owners.size and every index in 0..owners.size {
    built[index].settles_as_sent(task, field, context + [owners[index]])
  }
}

// What's right for all the owners is what was built for each of them.
proof fn right_for_each_owner(
  task: Task,
  field: Field,
  context: [Int],
  built: [Carried],
  other: Candidate,
) {
  require are_built_for_owners(task, field, context, built),
    task.is_right(field, context, other.elements)
  claim not task.pools_repeats(field, context) and task.agree_on_flags(field, context)
  claim every index in 0..built.size { built[index].is_exactly(other.elements) }
}

proof fn owners_agree(task: Task, field: Field, context: [Int], built: [Carried], merged: Carried) {
  require are_built_for_owners(task, field, context, built), not task.pools_repeats(field, context)
  require task.agree_on_flags(field, context)
  require merged.gathers(built), every own in built { own.elements == merged.elements }
  claim merged.settles(task, field, context)

  anything_is_gathered(merged, built)

  prove every other: Candidate {
    if task.is_right(field, context, other.elements) { merged.is_exactly(other.elements) }
  }
}

proof fn owners_conflict(
  task: Task,
  field: Field,
  context: [Int],
  built: [Carried],
  shown: Int,
  disputed: Carried,
) {
  require are_built_for_owners(task, field, context, built), not disputed.conflicts.is_empty()
  require 0 <= shown < built.size, disputed.origins == built[shown].origins
  require every own in built { disputed.has_anything_sent() or not own.has_anything_sent() }

  require task.pools_repeats(field, context)
    or not task.agree_on_flags(field, context)
    or any own in built {
      own.elements != built[0].elements or not own.conflicts.is_empty()
    }

  claim disputed.settles(task, field, context)

  spec owners = task.owners(field, context)
  prove every index in 0..owners.size {
    every at: Size {
      built[index].accounts_for(at, task.takes_as_sent(field, context + [owners[index]], at))
    }
  }

  prove every at: Size { disputed.accounts_for(at, task.takes(field, context, at)) } by {
    unfold task.takes(field, context, at)
  }

  prove every other: Candidate { not task.is_right(field, context, other.elements) } by {
    if task.is_right(field, context, other.elements) {
      right_for_each_owner(task, field, context, built, other)
    }
  }
}

proof fn made_if_called_for(
  task: Task,
  field: Field,
  context: [Int],
  inside: Carried,
  carried: Carried,
) {
  spec is_flag = task.old_layout.is_flag(field.id) or task.new_layout.is_flag(field.id)
  spec is_made = (task.new_layout.demands(field) and not is_flag) or inside.has_anything_sent()

  require task.sources(field.id, context).is_empty(), field.holds_fields()
  require inside.settles_members(task, field, context)
  require if is_made {
    carried.wraps(field, "", [], inside)
  } else {
    carried.is_exactly([]) and carried.origins.is_empty()
  }

  claim carried.settles_as_sent(task, field, context)

  something_is_covered(inside)
}

proof fn one_for_each_source(
  task: Task,
  field: Field,
  context: [Int],
  parts: [Carried],
  carried: Carried,
) {
  spec sources = task.sources(field.id, context)

  require not sources.is_empty() or not field.holds_fields(), parts.size == sources.size
  require every index in 0..parts.size {
    parts[index].settles_element(task, field, context, sources[index])
  }

  require carried.elements == parts.flat_map(it => it.elements), carried.gathers(parts)

  claim carried.settles_as_sent(task, field, context)

  singles_line_up(parts)

  anything_is_gathered(carried, parts)

  prove every other: Candidate {
    if task.is_as_sent(field, context, other.elements) { carried.is_exactly(other.elements) }
  } by {
    if task.is_as_sent(field, context, other.elements) {
      prove every index in 0..parts.size {
        parts[index].conflicts.is_empty() and other.elements[index] == carried.elements[index]
      }
    }
  }
}

proof fn singles_line_up(parts: [Carried]) {
  require every part in parts { part.elements.size == 1 }

  spec all = parts.flat_map(it => it.elements)
  claim all.size == parts.size
    and every index in 0..parts.size { all[index] == parts[index].elements[0] }

  if not parts.is_empty() { singles_line_up(parts[..parts.size - 1]) }
}

proof fn one_for_each_member(
  task: Task,
  group: Field,
  context: [Int],
  parts: [Carried],
  carried: Carried,
) {
  spec members = task.members(group)

  require parts.size == members.size
  require every index in 0..parts.size { parts[index].settles(task, members[index], context) }
  require carried.elements == parts.flat_map(it => it.elements), carried.gathers(parts)

  claim carried.settles_members(task, group, context)

  if carried.conflicts.is_empty() {
    prove every index in 0..parts.size {
      every element in parts[index].elements { element.name == members[index].name }
    } by {
      bears_its_name(task, members[index], context, parts[index].elements)
    }

    prove every index in 0..parts.size {
      placement.named(carried.elements, members[index].name) == parts[index].elements
    } by {
      found_by_name(members, parts, index, parts.size)
    }

    joined_by_name(members, parts, carried.elements)
    prove task.are_members(group, context, carried.elements)
  }

  anything_is_gathered(carried, parts)

  prove every other: Candidate {
    if task.are_members(group, context, other.elements) { carried.is_exactly(other.elements) }
  } by {
    if task.are_members(group, context, other.elements) {
      joined_by_name(members, parts, other.elements)
    }
  }
}

proof fn bears_its_name(task: Task, field: Field, context: [Int], elements: [Element]) {
  require task.is_right(field, context, elements)
  claim every element in elements { element.name == field.name }

  spec owners = task.owners(field, context)
  spec seen_from = if owners.size <= 1 { context } else { context + [owners[0]] }
  prove task.is_as_sent(field, seen_from, elements)
}

spec fn differ_in_name(members: [Field]) -> Bool {
  every later in 0..members.size {
    every earlier in 0..later { members[earlier].name != members[later].name }
  }
}

// Among the first `count` parts, only one has elements of a member's name.
proof fn found_by_name(members: [Field], parts: [Carried], index: Int, count: Int) {
  require differ_in_name(members),
    parts.size == members.size,
    0 <= index < parts.size,
    0 <= count <= parts.size
  require every at in 0..parts.size {
    every element in parts[at].elements { element.name == members[at].name }
  }

  decreases count
  claim placement.named(parts[..count].flat_map(it => it.elements), members[index].name)
    == if index < count { parts[index].elements } else { [] }

  if count > 0 {
    found_by_name(members, parts, index, count - 1)
    spec last = parts[count - 1].elements
    prove placement.named(last, members[index].name) == if index == count - 1 { last } else { [] }
  }
}

proof fn joined_by_name(members: [Field], parts: [Carried], children: [Element]) {
  require parts.size == members.size
  require every index in 0..parts.size {
    placement.named(children, members[index].name) == parts[index].elements
  }

  claim members.flat_map(member => placement.named(children, member.name))
    == parts.flat_map(it => it.elements)

  if not parts.is_empty() {
    joined_by_name(members[..parts.size - 1], parts[..parts.size - 1], children)
  }
}
