// The change notice that a provider sends to its customers.
import fields
import ./announcing
import ./changes
import ./examples { Example }
import ./layouts { Id, Layout }
import ./mappings { Mapping }
import ./projects { Revision }
import ./review { Finding }
import ./wording

// One field's line in the table of mappings. A path is none in a version that lacks the field.
pub data Row { id: Id, was: Text?, now: Text?, change: Text, rule: Text }
pub Row is fields.Fields

pub spec fn path_in(layout: Layout, id: Id) -> Text? {
  if layout.fields.any(field => field.id == id) { layout.path(id) } else { none }
}

pub fn rows(old_layout: Layout, new_layout: Layout) -> List<Row> {
  // Each field has just one row, with both its old path and its new one.
  claim every field in old_layout.fields + new_layout.fields {
    any row in result { row.id == field.id }
  }

  claim every later in 0..result.size {
    every earlier in 0..later { result[earlier].id != result[later].id }
  }

  claim every row in result {
    row.was == path_in(old_layout, row.id) and row.now == path_in(new_layout, row.id)
  }

  claim every row in result { row.was == row.now or not row.change.is_empty() }

  mappings.between(old_layout, new_layout).map(mapping => Row {
    id: mapping.id,
    was: mapping.was?.path,
    now: mapping.now?.path,
    change: what_happened(old_layout, new_layout, mapping),
    rule: if mapping.now is some(now) { wording.rule(new_layout, now.field) } else { "" },
  })
}

// It's empty for a field that's just as it was.
fn what_happened(old_layout: Layout, new_layout: Layout, mapping: Mapping) -> Text {
  claim mapping.was?.path == mapping.now?.path or not result.is_empty()

  edits = changes.edits_of(old_layout, new_layout, mapping)
  if edits.is_empty() and mapping.was?.path != mapping.now?.path { return "follows its group" }
  edits.map(it => it.label).join(", ")
}

// With the last claim on `rows`, this keeps the row of each field whose path has changed.
pub fn changed_rows(all: [Row]) -> List<Row> {
  claim every row in all { result.has(row) or row.change.is_empty() }

  all.filter(row => not row.change.is_empty())
}

pub fn heading(revision: Revision) -> Text {
  "Change notice: version {revision.number - 1} to version {revision.number}"
}

pub const mapping_note = "Each row is one field, however it has been moved or renamed."

pub fn markdown(title: Str, revision: Revision, findings: [Finding], table: [Row]) -> Text {
  var parts: List<Text> = [
    "# {escaped(title)}",
    heading(revision),
    "**{wording.headline(findings)}.**",
  ]
  if not table.is_empty() {
    parts.append(["## Field mappings", mapping_note, markdown_table(revision, table)])
  }

  has_decisions = not revision.plan().is_empty()
  for tally in review.tally(findings) {
    parts.append(["## {tally.verdict.label}", wording.meaning(tally.verdict, has_decisions)])
    for finding in findings {
      if finding.verdict() == tally.verdict { parts.append(markdown_finding(finding, revision)) }
    }
  }

  parts.join("\n\n") + "\n"
}

fn markdown_table(revision: Revision, table: [Row]) -> Text {
  var lines: List<Text> = [
    "| Version {revision.number - 1} | Version {revision.number} | Change | Rule now |",
    "|---|---|---|---|",
  ]
  for row in table {
    lines.push("| {cell(row.was)} | {cell(row.now)} | {row.change} | {escaped(row.rule)} |")
  }

  lines.join("\n")
}

fn cell(path: Text?) -> Text { "`{path else return "—"}`" }

fn markdown_finding(finding: Finding, revision: Revision) -> List<Text> {
  var parts: List<Text> = [
    "### `{finding.change.mapping.latest().path}`",
    sentence(wording.change(finding.change, revision.old_layout, revision.new_layout)),
  ]
  parts.append(
    wording.warnings(finding, revision.old_layout, revision.new_layout).map(it => sentence(it))
  )
  for made in finding.in_force() {
    words = announcing.decision(made, revision.old_layout, revision.new_layout)
    parts.push("**Decision:** {sentence(words)}")
  }

  parts + finding.shown().map(example => markdown_example(example, revision))
}

fn markdown_example(example: Example, revision: Revision) -> Text {
  rejection = wording.problem(example.reasons.rejection, revision.new_layout)
  var lines: List<Text> = [
    "```xml",
    example.listing.text,
    "```",
    "",
    "- Version {revision.number - 1}: Passes.",
    "- Version {revision.number}: Fails. {sentence(rejection)}",
    "- Converting: {sentence(wording.converting(example, revision.new_layout))}",
  ]
  if example.converted is some(it) {
    lines.append(["", "Once converted:", "", "```xml", it.listing.text, "```"])
  }

  lines.join("\n")
}

// Keeps the analyst's own words, such as a code, from being taken for markup.
fn escaped(text: Str) -> Text {
  var plain = ""
  for char in text.chars {
    if "\\`*_<>[]&~|#$".contains("{char}") { plain.add("\\") }
    plain.push_char(char)
  }

  plain
}

// The names between a sentence's backticks are code, where nothing is markup.
fn sentence(text: Str) -> Text {
  pieces = text.split('`').list()
  List
    .filled_by(pieces.size, at => if at % 2 == 0 { escaped(pieces[at]) } else { copy pieces[at] })
    .join("`")
}
