// Sentences about decisions, in the manner of wording.stet. A customer has to be able to follow a
// decision, so its values are never cut short.
import ./decisions { Decision, Objection, Pair, Remedy, Topic }
import ./layouts { Id, Layout }
import ./ledgers { Ledger }
import ./reports { Fate }
import ./wording { contents, names, quoted, quoted_whole }

// Where a field is now, or where it last was.
pub fn path(id: Id, old_layout: Layout, new_layout: Layout) -> Text {
  if new_layout.has(id) { new_layout.path(id) } else { old_layout.path(id) }
}

// For a decision that isn't spoiled.
pub fn decision(made: Decision, old_layout: Layout, new_layout: Layout) -> Text {
  (was, now) = (old_layout.path(made.field), new_layout.path(made.field))
  match made.instruction {
    :fill(value) => {
      field = new_layout.field(made.field)
      group = new_layout.path(field.parent else panic("a value is in a group"))
      "Wherever `{group}` would have no `{field.name}`, it's filled in with {quoted_whole(value)}."
    }
    :translate(pairs) => "`{was}` is translated: {rows(pairs)}. Any other value stays as it's sent."
    :let_go => "`{was}` is let go: what's sent there is left out of the converted invoice"
      + "{moved_out(made.field, old_layout, new_layout)}."
    :add_up =>
      "Where several of `{was}` are sent for one `{now}`, they're added up, with no rounding."
        + " The sum has to be {contents(new_layout.field(made.field))}, or converting stops."
  }
}

pub fn rows(pairs: [Pair]) -> Text {
  pairs.map(it => "{quoted_whole(it.from)} becomes {quoted_whole(it.to)}").join(", ")
}

fn moved_out(group: Id, old_layout: Layout, new_layout: Layout) -> Text {
  kept = names_kept(group, old_layout, new_layout)
  if kept.is_empty() { "" } else { ", apart from {names(kept, " and ")}" }
}

fn names_kept(group: Id, old_layout: Layout, new_layout: Layout) -> List<Text> {
  old_layout.children(group).flat_map(it => {
    if new_layout.has(it.id) {
      List.filled(1, it.name)
    } else {
      names_kept(it.id, old_layout, new_layout)
    }
  })
}

pub fn spoiled(made: Decision, why: Objection, old_layout: Layout, new_layout: Layout) -> Text {
  detail = match made.instruction {
    :fill(value) => " with {quoted_whole(value)}"
    :translate(pairs) => " so that {rows(pairs)}"
    :let_go | :add_up => ""
  }

  "{made.topic().remedy.label} `{path(made.field, old_layout, new_layout)}`{detail}."
    + " {objection(made.topic(), why, old_layout, new_layout)}"
}

pub fn objection(topic: Topic, why: Objection, old_layout: Layout, new_layout: Layout) -> Text {
  match why {
    :does_not_apply => condition(topic.remedy)
    :old_misfit(value) => "{quoted(value)} doesn't fit the old format, which is {contents(old_layout.field(topic.field))}."
    :new_misfit(value) => "{quoted(value)} doesn't fit the new format, which is {contents(new_layout.field(topic.field))}."
    :not_zero(value) => "An amount can only be filled with zero, and not with {quoted(value)}."
    :listed_twice(value) => "The old value {quoted(value)} is listed twice."
    :empty_table => "List at least one value."
  }
}

table condition(remedy: Remedy) -> Str {
  :fill      => "Only a required value that an invoice could lack can be filled in."
  :translate => "Only a field whose format has changed can be translated, and never an amount."
  :let_go    => "Only what's removed can be let go, and an either-or group has to keep an option."
  :add_up    => "Only an amount that's a number in both versions can be added up, where several land in one place."
}

// What the analyst should know before making a decision.
pub table hint(remedy: Remedy) -> Str {
  :fill      => "It never replaces a value that was sent, or settles a conflict."
  :translate => "Each old value is matched exactly, and translated once. The others stay as they're sent."
  :let_go    => "What's sent there is left out of the converted invoice."
  :add_up    => "Several amounts become their exact sum."
}

// Sums up what became of an invoice's values.
pub fn account(ledger: Ledger) -> Text {
  counts = reports.decided_counts(ledger)
  if not counts.is_empty() { return as_decided(counts) }
  "Keeps every value: {ledger.sent.count(it => it.is_value())} sent, none lost."
}

pub fn as_decided(counts: [(Fate, Int)]) -> Text {
  parts =
    counts.map(((fate, count)) => "{count.with_noun("value", "values")} {fate.label.lower_ascii()}")
  "Works as decided: {parts.join(", ")}."
}
