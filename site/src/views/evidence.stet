// The pieces that show what a change does. The findings and the notice both use them.
import icons { Icon }
import extra/code_view
import ../rules/examples { Example }
import ../rules/projects { Revision }
import ../rules/reports { Status }
import ../rules/review { Finding, Verdict }
import ../rules/wording
import ../rules/xml_writing { Listing }

// Draws a sentence whose names are between backticks.
pub view Words(text: Str) {
  for at, piece in text.split('`').list() key at {
    if at % 2 == 1 { <code>{piece}</code> } else { {piece} }
  }
}

// A long path breaks after a slash.
pub view FieldPath(path: Text?) {
  text = path else "—"

  <code class="path">
    for at, name in text.split('/').list() key at {
      if at > 0 { "/" <wbr/> }
      "{name}"
    }
  </code>
}

pub view VerdictBadge(verdict: Verdict) {
  <span class="verdict {verdict.name}">{verdict.label}</span>
}

pub view StatusBadge(status: Status) {
  <span class="verdict {status.tone}">{status.label}</span>
}

pub view LeftBadge(number: Int) {
  <span class="verdict neutral">"Left at version {number}"</span>
}

// One step of an invoice's way through the layouts, and how it went.
pub view Check(label: Str, has_passed: Bool, children: view()) {
  <div class="check" class.safe={has_passed} class.stuck={not has_passed}>
    <dt>
      if has_passed { <Icon name={icons.circle_check}/> } else { <Icon name={icons.circle_x}/> }
      {label}
    </dt>
    <dd>children()</dd>
  </div>
}

pub view BreakingExample(example: Example, revision: Revision) {
  <div class="example">
    <dl class="checks">
      <Check label="Version {revision.number - 1}" has_passed>"Passes."</Check>
      <Check label="Version {revision.number}" has_passed={false}>
        "Fails. " <Words text={wording.problem(example.reasons.rejection, revision.new_layout)}/>
      </Check>
      <Check label="Converting" has_passed={example.reasons.trouble is none}>
        <Words text={wording.converting(example, revision.new_layout)}/>
      </Check>
    </dl>
    <InvoiceListing listing={example.listing} title="Example invoice"/>
  </div>
}

pub view InvoiceListing(listing: Listing, title: Str) {
  <div class="listing">
    for passage in listing.passages() {
      <div class.marked={passage.is_marked}>
        <code_view.Lines
          text={passage.text}
          title="{title}, from line {passage.first_line}"
          line_numbers={false}
          wrap
        />
      </div>
    }
  </div>
}

pub view Misreadings(finding: Finding, revision: Revision) {
  for at, warning in wording.warnings(finding, revision.old_layout, revision.new_layout) key at {
    <p class="misreading misread"><Words text={warning}/></p>
  }
}
