// Sentences about fields and invoices. Names and paths go between backticks, as in Markdown.
import ./announcing
import ./carrying { Conflict, Contribution }
import ./changes { Change, Edit }
import ./documents { Place, place_text }
import ./layouts { Field, Flaw, Id, Layout, max_levels }
import ./examples { Example, Way }
import ./exhibits { Misfit }
import ./occurrences { Occurrence }
import ./review { Finding, Misreading, Verdict }
import ./troubles { Trouble }
import ./validation { Problem }

// A backtick in a value would be taken for the start of a name.
pub fn plain(text: Str) -> Text { text.replace("`", "\u{02cb}") }

pub fn quoted_whole(value: Str) -> Text { "“{plain(value)}”" }

// A long value is cut short.
pub fn quoted(value: Str) -> Text {
  if value.char_count() <= 40 { return quoted_whole(value) }
  "“{plain(value.first_bytes(24))}…” ({value.char_count().with_commas()} characters)"
}

// What follows a value that isn't as it was sent, so that it can be found in the invoice.
fn basis(value: Occurrence) -> Text {
  match value.basis {
    :as_sent | :added_up([_]) => ""
    :added_up(_) => " (added up)"
    :translated(from) => " (sent as {quoted(from)})"
  }
}

pub fn how_often(layout: Layout, field: Field) -> Text {
  need = if layout.is_option(field) {
    "one option"
  } else if field.is_required {
    "required"
  } else {
    "optional"
  }

  if field.repeats { "{need}, repeats" } else { need }
}

pub fn contents(field: Field) -> Text {
  match field.shape {
    :value(format) => plain(format.describe())
    :group => "a group"
    :either => "an either-or group"
  }
}

pub fn rule(layout: Layout, field: Field) -> Text {
  "{how_often(layout, field)}; {contents(field)}"
}

pub fn flaw(found: Flaw) -> Text {
  match found {
    :no_root | :repeated_id => "An invoice needs one outermost group, which can't move or go."
    :bad_name(_) => "Begin with a letter, and use only A to Z, digits, _, - and dots."
    :name_taken(name) => "That group already has a field named {name}."
    :outside_a_group(name) => "The group that held {name} is gone. Bring that back first."
    :inside_itself(name) => "{name} can't go inside itself."
    :too_deep => "Fields can only be nested {max_levels} deep."
  }
}

pub fn change(told: Change, old_layout: Layout, new_layout: Layout) -> Text {
  was = told.mapping.was?.field else {
    added = told.mapping.latest().field
    return "New: {rule(new_layout, added)}.{members(new_layout, old_layout, added, "It has")}"
  }

  now = told.mapping.now?.field
    else return "Removed.{members(old_layout, new_layout, was, "It had")}"
  told.edits.map(it => edit_sentence(it, was, now, old_layout, new_layout)).join(" ")
}

// Names the fields that came or went along with a group.
fn members(layout: Layout, other: Layout, group: Field, verb: Str) -> Text {
  names = layout.children(group.id).filter(it => not other.has(it.id)).map(it => "`{it.name}`")
  if names.is_empty() { "" } else { " {verb} {names.join(", ")}." }
}

fn edit_sentence(
  made: Edit,
  was: Field,
  now: Field,
  old_layout: Layout,
  new_layout: Layout,
) -> Text {
  match made {
    :added | :removed => ""
    :renamed => "Renamed from `{was.name}`."
    :moved => move_sentence(was, now, old_layout, new_layout)
    :now_required => "Now required."
    :now_optional => "Now optional."
    :now_repeats => "May now repeat."
    :now_single => "May no longer repeat."
    :new_format | :regrouped => "Was {contents(was)}, and is now {contents(now)}."
      + required_options(now, old_layout, new_layout)
  }
}

fn required_options(group: Field, old_layout: Layout, new_layout: Layout) -> Text {
  all = new_layout.children(group.id)
    .filter(it => changes.is_required_with_its_group(old_layout, new_layout, it.id))
    .map(it => it.name)
  last = all.last() else return ""
  if all.size == 1 { return " `{last}` is now required." }
  " {names(all[..all.size - 1], ", ")} and `{last}` are now required."
}

fn move_sentence(was: Field, now: Field, old_layout: Layout, new_layout: Layout) -> Text {
  from = old_layout.path(was.parent else layouts.root_id)
  moved = "Moved from `{from}` to `{new_layout.path(now.parent else layouts.root_id)}`."
  if not now.repeats { return moved }

  // Gathering the values into one list keeps them all, but not what each belonged to.
  around = new_layout.lineage(now.id).map(it => it.id) + new_layout.branch(now.id).map(it => it.id)
  left = old_layout.lineage(was.id).first_where(it => it.repeats and not around.has(it.id))
    else return moved
  "{moved} It no longer says which `{left.name}` each one belongs to."
}

// `layout` is the one that found the problem.
pub fn problem(found: Problem, layout: Layout) -> Text {
  place = "`{place_text(found.place)}`"
  field = layout.field(found.field else return "{place} isn't in the layout.")
  match found.fault {
    :unknown => "{place} isn't in the layout."
    :missing => "{place} has no `{field.name}`, which is required."
    :too_many(count) => "{place} has {count} of `{field.name}`, and only one is allowed."
    :bad_value("") => "{place} is empty, and has to be {contents(field)}."
    :bad_value(value) => "{place} is {quoted(value)}, and has to be {contents(field)}."
    :stray_text(value) => "{place} is a group, so it can't hold the text {quoted(value)}."
    :no_option =>
      "{place} needs one of {names(layout.children(field.id).map(it => it.name), ", ")}."
    :several_options(sent) => "{place} has {names(sent, " and ")}, and only one is allowed."
  }
}

pub fn names(all: [Text], separator: Str) -> Text { all.map(name => "`{name}`").join(separator) }

pub fn trouble(found: Trouble, new_layout: Layout) -> Text {
  match found {
    :conflict(it) => conflict(it, new_layout)
    :merged_amount(it) => "`{new_layout.path(it.field)}` is an amount, so those sent at {places(it.sent)} can't be merged."
    :copied_amount(it) =>
      "`{new_layout.path(it.field)}` is an amount, so the one sent at {places(it.sent)}"
        + " can't be copied to each `{new_layout.field(it.holder).name}`."
    :oversized_sum(field, place, sum) =>
      "`{place_text(place)}` adds up to {sum}, and has to be {contents(new_layout.field(field))}."
    :no_place(flag) if flag.is_bare_flag =>
      "`{place_text(flag.place)}` says something by being there, and has no place to go."
    :no_place(value) =>
      "{quoted(value.text)}{basis(value)}, at `{place_text(value.place)}`, has no place to go."
    :unmet(it, _, _) => "Once converted, {problem(it, new_layout)}"
  }
}

// Of a long list of places, only the first few are named.
fn places(all: [Place]) -> Text {
  named = names(all[..min(all.size, 3)].map(it => place_text(it)), " and ")
  if all.size <= 3 { named } else { "{named} and {all.size - 3} more" }
}

// Of a long list of repeats, only the first few that differ are named.
fn conflict(found: Conflict, new_layout: Layout) -> Text {
  lead = "`{new_layout.path(found.field)}` has room for one, but"
  if found.flag is some(flag) {
    name = new_layout.field(flag).name
    having = owners_have(found.contributions.filter(it => it.has(flag)))
    lacking = owners_have(found.contributions.filter(it => not it.has(flag)))
    return "{lead} {having} `{name}`; {lacking} no `{name}`."
  }

  var shown = List<Contribution>()
  for it in found.contributions {
    if shown.size == 3 { break }
    if found.contributions.size <= 3 or shown.all(other => other.contents() != it.contents()) {
      shown.push(it)
    }
  }

  look_alike = shown.any(one => {
    shown.any(other => one.contents() != other.contents() and in_brief(one) == in_brief(other))
  })

  told = shown.map(it => {
    held = if look_alike { in_detail(it, found.field, new_layout) } else { in_brief(it) }
    "`{place_text(it.owner[1..])}` has {held}"
  })

  rest = found.contributions.size - shown.size
  more = if rest == 0 { "" } else { "; and so on, for {rest} more" }
  "{lead} {told.join("; ")}{more}."
}

fn owners_have(contributions: [Contribution]) -> Text {
  verb = if contributions.size == 1 { "has" } else { "have" }
  "{places(contributions.map(it => it.owner[1..]))} {verb}"
}

fn in_brief(found: Contribution) -> Text {
  if found.sent.is_empty() { return "none" }
  values = found.sent.filter(it => it.is_value()).map(it => quoted(it.text) + basis(it))
  if values.is_empty() { "an empty one" } else { values.join(", ") }
}

// Names each element by its path from the disputed field down, and cuts no value short.
fn in_detail(found: Contribution, disputed: Id, new_layout: Layout) -> Text {
  if found.sent.is_empty() { return "none" }
  above = new_layout.path(disputed).size - new_layout.field(disputed).name.size
  parts = found.sent.map(it => {
    path = new_layout.path(it.field else panic("only a known field is carried"))
    if it.is_value() {
      "`{path[above..]}` {quoted_whole(it.text)}{basis(it)}"
    } else {
      "`{path[above..]}`"
    }
  })

  parts.join(", ")
}

// What a change does that no breaking example can show.
pub fn warnings(finding: Finding, old_layout: Layout, new_layout: Layout) -> List<Text> {
  if finding.misreadings.is_empty()
      and finding.verdict() is :misread
      and finding.hidden_trouble is some(found) {
    lead = "Some invoices pass only because they're misread, and this stops them being converted."
    return ["{lead} {trouble(found, new_layout)}"]
  }

  var all = finding.misreadings.map(it => misreading(it, old_layout, new_layout))
  if all.is_empty() and finding.examples.is_empty() and finding.has_hidden_need {
    all.push(
      "Some invoices pass only because they're misread, and have to be converted as decided."
    )
  }

  if not finding.shifts.is_empty() {
    lead = "Some old values still pass, and are misread unless they're translated"
    all.push("{lead}: {announcing.rows(finding.shifts)}.")
  }

  all
}

fn misreading(found: Misreading, old_layout: Layout, new_layout: Layout) -> Text {
  other = if old_layout.has(found.taken_for) {
    "the field that was `{old_layout.path(found.taken_for)}`"
  } else {
    "a new field of the same name"
  }

  fate = if new_layout.has(found.meant) {
    " It belongs at `{new_layout.path(found.meant)}`."
  } else {
    ""
  }

  "What's sent as `{found.path}` is now read as {other}, and no check can tell.{fate}"
}

pub fn headline(all: [Finding]) -> Text {
  if all.is_empty() { return "Nothing has changed for customers" }
  unsafe = all.count(it => it.verdict() is not :safe)
  if unsafe == 0 { return "No change breaks an existing invoice" }
  harm = if all.any(it => it.verdict() is :misread) { "break or misread" } else { "break" }
  "{unsafe} of {all.size.with_noun("change", "changes")} would {harm} existing invoices"
}

// What the analyst could do about it.
pub table advice(way: Way) -> Str {
  :merged_amount        => "Leave it in the repeating group, or let it repeat in its new place."
  :copied_amount        => "Leave it outside the repeating group, or ask customers to divide it."
  :differing or :uneven => "Leave it in the repeating group, or let it repeat in its new place."
  :no_place             => "Keep a place for it, as an optional field, until customers have stopped sending it."
  :bad_value            => "Allow the old values too, or give customers time to correct theirs."
  :too_many             => "Let it go on repeating, or ask customers to split such invoices."
  :several_options      => "Allow both, or tell customers which one to keep."
  :missing              => "Make what's missing optional for now, or give customers time to add it."
  :as_sent              => ""
}

pub fn converting(example: Example, new_layout: Layout) -> Text {
  if example.reasons.trouble is some(found) { return "Stops. {trouble(found, new_layout)}" }
  converted =
    example.converted else return "Works for this change, though another one stops this invoice."
  if converted.decided.is_empty() { return "Works, and keeps every value." }
  announcing.as_decided(converted.decided)
}

// Why a chosen invoice isn't shown. `number` is the new version's.
pub fn misfit(why: Misfit, number: Int) -> Text {
  match why {
    :unreadable => "It can't be read as XML."
    :fails_already => "It doesn't pass version {number - 1}."
    :still_passes => "It passes version {number}, so it shows no break."
    :unrelated => "No problem that was found in it comes from this change."
  }
}

pub table meaning(verdict: Verdict, has_decisions: Bool) -> Str {
  :stuck    | _     => "Some invoices fail, and a person has to decide what becomes of them."
  :misread  | false => "A name now belongs to another field, so invoices may pass and be misread."
  :misread  | true  => "A name or a value has a new meaning, so invoices may pass and be misread."
  :converts | false => "Some invoices fail as they're sent, but can be rewritten with no value lost."
  :converts | true  => "Some invoices fail as they're sent, but can be rewritten, following any decisions."
  :safe     | _     => "No invoice was found that this would break."
}
