// Puts sums in the place of the amounts that were sent. It's then as if the group that a sum is
// taken in, its scope, had sent the sum itself. So each repeat in there agrees on it, even one that
// sent none.
import ./documents { Place }
import ./layouts { Field, Id, Layout }
import ./occurrences { Occurrence }
import ./plans { Plan }
import ./sums

// `depth` is the number of steps in the place of a scope.
pub type Adding {
  old_layout: read Layout,
  new_layout: read Layout,
  plan: read Plan,
  amount: Id,
  sent: [Occurrence],
  span: List<Field>,
  depth: Size,
}

pub fn Adding.new(
  old_layout: Layout,
  new_layout: Layout,
  plan: Plan,
  amount: Id,
  sent: [Occurrence],
) -> Adding {
  span = sums.span(old_layout, new_layout, amount)
  depth = old_layout.lineage(amount).size - span.size
  Adding { old_layout, new_layout, plan, amount, sent, span, depth }
}

pub fn Adding.apply(self, edit ready: [Occurrence]) {
  wrappers = @span.filter(group => {
    group.holds_fields() and @new_layout.lineage(@amount).any(it => it.id == group.id)
  })

  // A sum brings the groups around it to every repeat, and that mustn't hide a flag that one lacks.
  uneven =
    Set.of(wrappers.filter(it => @old_layout.is_flag(it.id)).flat_map(it => @scopes_lacking(it.id)))
  var by_scope = Map<Place, List<Size>>()
  for at, it in @sent {
    if it.field == @amount and not uneven.has(it.place[..@depth]) {
      by_scope.get_or_insert(it.place[..@depth], []).push(at)
    }
  }

  for scope, addends in by_scope {
    for at in addends {
      ready[at] = Occurrence { ..@sent[at], field: none, text: "" }
    }

    text = sums.sum(addends.map(at => @sent[at].text))
    ready[addends[0]] = Occurrence {
      ..@sent[addends[0]],
      text,
      place: scope,
      basis: :added_up(addends),
    }
  }

  // A group that has only sums in it is made for them, however many of it each repeat sent.
  for group in wrappers {
    occupied = @scopes_with_more_in(group.id)
    for at, it in @sent {
      if it.field == group.id
          and by_scope.has(it.place[..@depth])
          and not occupied.has(it.place[..@depth]) {
        ready[at].field = none
      }
    }
  }
}

// The scopes that have a repeat without this flag.
fn Adding.scopes_lacking(self, flag: Id) -> List<Place> {
  var holders = Set<Place>()
  for it in @sent {
    if it.field == flag {
      for depth in 1..it.place.size { _ = holders.add(it.place[..depth]) }
    }
  }

  repeating = @old_layout.lineage(flag).filter(it => it.repeats and @span.has(it))
  @sent
    .filter(it => repeating.any(group => group.id == it.field) and not holders.has(it.place))
    .map(it => it.place[..@depth])
}

// The scopes in which a group is a flag, or gets more than sums and the plain groups around them.
fn Adding.scopes_with_more_in(self, group: Id) -> Set<Place> {
  others = Set.of(@new_layout.branch(group).map(it => it.id).filter(id => {
    @old_layout.is_flag(id) or not @new_layout.branch(id).any(it => @plan.adds_up(it.id))
  }))

  var scopes = Set<Place>()
  for it in @sent {
    if it.field is some(id) and others.has(id) and it.place.size >= @depth {
      _ = scopes.add(it.place[..@depth])
    }
  }

  scopes
}
