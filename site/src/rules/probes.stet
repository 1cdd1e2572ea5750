// Small invoices, valid under the old layout, that are built to run into a change.
import ./amounts
import ./changes { Change }
import ./documents { Element }
import ./layouts { Field, Id, Layout, ids }
import ./plans { Plan }
import ./samples
import ./wishes { Wish }

pub fn for_changes(
  old_layout: Layout,
  new_layout: Layout,
  plan: Plan,
  all: [Change],
) -> List<Element> {
  now_required = all.filter(it => it.edits.has(:now_required)).map(it => it.id())
  var wanted = Set<Wish>()
  for change in all {
    // An example is clearest if it runs into no change but its own.
    extras = now_required.filter(id => id != change.id())
    for wish in Target { old_layout, new_layout, plan, change }.wishes() {
      _ = wanted.add(Wish { ..wish, extras: copy extras })
      _ = wanted.add(wish)
    }
  }

  pools = wishes.pools_for(old_layout, new_layout, plan)

  // Of two probes that are as good, the first is shown, and equal amounts make the clearer example.
  in_order = wanted.keys().sorted_by(it => not it.is_alike)
  Set.of(in_order.map(wish => wishes.build(old_layout, pools, wish))).keys()
}

// The change that's being probed.
type Target {
  old_layout: read Layout,
  new_layout: read Layout,
  plan: read Plan,
  change: read Change,
}

// There's a line here for each kind of trouble that's probed for. Their order settles which of two
// examples that are as good is shown.
fn Target.wishes(self) -> List<Wish> {
  id = @change.id()
  if @change.edits == [:renamed] { return @missing_or_misplaced() }
  subjects = [id] + samples.of_group(@old_layout, @new_layout, @plan, id)
  hosts = hosts_of(@old_layout, @new_layout, id)
  @missing_or_misplaced()
    + @amounts_merged_or_copied()
    + @sums_in_different_options()
    + @lost_differing_or_too_many(subjects + hosts)
    + @stranded_in_another_repeat(subjects)
    + @clashing_with(hosts)
    + @too_few_or_too_many_options()
    + @values_that_no_longer_fit()
}

// An invoice without the field, which may now be asked for, and one with it where it used to be.
fn Target.missing_or_misplaced(self) -> List<Wish> { [Wish {}, Wish { present: [@change.id()] }] }

// Two equal repeats of a group that an amount has left could merge it. Two of a group that it has
// joined could copy it.
fn Target.amounts_merged_or_copied(self) -> List<Wish> {
  @moved_amounts().flat_map(amount => {
    (before, after) = (ids(@old_layout.lineage(amount)), ids(@new_layout.lineage(amount)))
    after.flat_map(host => {
      repeating_at(@old_layout, host)
        .filter(group => not (before.has(group) and after.has(group)))
        .map(group => Wish { present: [amount, host], twice: [group], is_alike: before.has(group) })
    })
  })
}

// Amounts that were side by side and still are fare alike, so one of them stands for the rest,
// unless only some are added up.
fn Target.moved_amounts(self) -> List<Id> {
  var by_parents = Map<(Id?, Id?, Bool), Id>()
  for now in @moved_fields() {
    if @old_layout.get(now.id) is some(was)
        and amounts.is_amount(@old_layout, @new_layout, now.id) {
      _ = by_parents.get_or_insert((was.parent, now.parent, @plan.adds_up(now.id)), now.id)
    }
  }

  by_parents.values()
}

// If the change is a move, returns the field and all that it now holds.
fn Target.moved_fields(self) -> List<Field> {
  if @change.edits.has(:moved) { @new_layout.branch(@change.id()) } else { [] }
}

// Amounts that are added up needn't agree, but two repeats can still choose different options.
fn Target.sums_in_different_options(self) -> List<Wish> {
  ids(@moved_fields()).filter(it => @plan.adds_up(it)).flat_map(amount => {
    alternatives_to(@old_layout, amount).flat_map(other => {
      repeating_at(@old_layout, amount)
        .map(group => Wish { present: [amount], twice: [group], is_uneven: true, instead: [other] })
    })
  })
}

// Sent once, a field may have no place. Sent in two repeats, it may differ, be lacking in one of
// them, or be one too many.
fn Target.lost_differing_or_too_many(self, subjects: [Id]) -> List<Wish> {
  subjects.flat_map(subject => with_repeats(@old_layout, [subject]))
}

// A field that has joined a group has no place if only another repeat sent that group. Each subject
// is the field, or something in it.
fn Target.stranded_in_another_repeat(self, subjects: [Id]) -> List<Wish> {
  before = ids(@old_layout.lineage(@change.id()))
  joined = ids(@new_layout.lineage(@change.id())).filter(host => not before.has(host))
  subjects.flat_map(subject => joined.flat_map(host => {
    repeating_at(@old_layout, host)
      .filter(group => before.has(group))
      .map(group => Wish { present: [subject], twice: [group], is_uneven: true, instead: [host] })
  }))
}

// Sent beside a host, the field may be an option too many. Passed over, it may be missed there.
fn Target.clashing_with(self, hosts: [Id]) -> List<Wish> {
  subjects = [@change.id()] + alternatives_to(@old_layout, @change.id())
  hosts.flat_map(host => subjects.flat_map(subject => with_repeats(@old_layout, [subject, host])))
}

// One field alone is too few for a group that's no longer either-or, and two are too many for one
// that now is.
fn Target.too_few_or_too_many_options(self) -> List<Wish> {
  if not @change.edits.has(:regrouped) { return [] }
  members = ids(@new_layout.children(@change.id())).filter(it => @old_layout.has(it))
  members.flat_map(member => [Wish { present: [member] }, Wish { present: [members[0], member] }])
}

// A value that only the old format allows, and another of those that no decision translates.
fn Target.values_that_no_longer_fit(self) -> List<Wish> {
  some(:value(old_format)) = @change.mapping.was?.field.shape else return []
  some(:value(new_format)) = @change.mapping.now?.field.shape else return []
  id = @change.id()
  listed = @plan.table(id).map(it => it.from)
  [
    old_format.value_outside(new_format),
    old_format.value_outside(new_format, except: listed),
  ].filter_map(found => Wish { present: [id], value: (id, try found) })
}

// The fields whose presence calls for this one in the new layout, or competes with it there.
fn hosts_of(old_layout: Layout, new_layout: Layout, id: Id) -> List<Id> {
  groups = new_layout.lineage(id).filter(it => it.id != id)
  moved_in = groups.filter(it => it.id != layouts.root_id).flat_map(group => {
    new_layout.children(group.id).filter(it => old_layout.get(it.id)?.parent != it.parent)
  })

  // To choose one of these is how an invoice leaves out a group that the field has moved into, or
  // an option that has taken the field's place.
  passed_over = (groups + successors_of(old_layout, new_layout, id)).flat_map(it => {
    alternatives_to(old_layout, it.id)
  })

  hosts = ids(groups + moved_in) + alternatives_to(new_layout, id) + passed_over
  Set.of(hosts.filter(it => it != id and old_layout.has(it))).keys()
}

// The options that have joined the either-or group that the field was in, and all that they hold.
fn successors_of(old_layout: Layout, new_layout: Layout, id: Id) -> List<Field> {
  was = old_layout.get(id) else return []
  if not old_layout.is_option(was) { return [] }
  new_layout.children(was.parent)
    .filter(it => old_layout.get(it.id)?.parent != it.parent)
    .flat_map(option => new_layout.branch(option.id))
}

// The options that can be chosen in place of the field, or of a group around it.
fn alternatives_to(layout: Layout, id: Id) -> List<Id> {
  layout.lineage(id).filter(it => layout.is_option(it)).flat_map(option => {
    ids(layout.children(option.parent)).filter(it => it != option.id)
  })
}

// Asks for these fields, and then for two of each thing that repeats around them.
fn with_repeats(layout: Layout, present: List<Id>) -> List<Wish> {
  var all: List<Wish> = [Wish { present }]
  for id in present {
    repeating = repeating_at(layout, id)
    for at, group in repeating {
      all.push(Wish { present, twice: [group] })
      all.push(Wish { present, twice: [group], is_uneven: true })
      if at > 0 {
        all.push(Wish { present, twice: [repeating[0], group], is_uneven: true })
      }
    }
  }

  all
}

// Of the field and the groups around it, those that repeat, from the inside out.
fn repeating_at(layout: Layout, id: Id) -> List<Id> {
  ids(layout.lineage(id).filter(it => it.repeats))
}
