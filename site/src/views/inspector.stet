// The form for the field that's selected in the draft. An edit takes effect when it's entered.
import icons { Icon }
import ../drafting
import ../rules/amounts
import ../rules/editing
import ../rules/formats { Codes, Format }
import ../rules/kinds { Kind }
import ../rules/layouts { Field, Id }
import ../rules/review { Verdict }
import ../rules/wording
import ../workspace
import ./evidence { VerdictBadge }

pub view InspectorPane() {
  <section class="inspector" aria-label="Selected field">
    if drafting.selected is some(field) {
      <FieldForm field={field} key={field.id}/>
    } else {
      <Guide/>
    }
  </section>
}

view Guide() {
  <h2>"Pick a field to edit it"</h2>
  <p class="muted">
    "Each edit is tried on small invoices that pass today, and gets one of these verdicts."
  </p>
  <dl class="guide">
    for verdict in Verdict.all {
      <div>
        <dt><VerdictBadge verdict={verdict}/></dt>
        <dd>{wording.meaning(verdict, not workspace.plan.is_empty())}</dd>
      </div>
    }
  </dl>
}

// For the edits that no layout can refuse.
fn change(id: Id, make: fn(edit Field)) { _ = drafting.edit_field(id, make) }

view FieldForm(field: Field) {
  <header>
    <h2>{workspace.draft.path(field.id)}</h2>
    <button class="ghost icon" aria-label="Close" on.click={drafting.select(none)}>
      <Icon name={icons.x}/>
    </button>
  </header>
  <NameInput field={field}/>
  <label>
    "Kind"
    <select
      value={Kind.of(field.shape)}
      on.change={change(field.id, it => it.shape = value.usual_shape())}
    >
      for kind in Kind.all.filter(it => it.is_group == field.holds_fields()) {
        <option value={kind.name}>{kind.label}</option>
      }
    </select>
  </label>
  if field.shape is :value(format) {
    <Limits id={field.id} format={format}/>
    <AmountSwitch id={field.id}/>
  }
  if field.parent is some(parent) { <Placement field={field} parent={parent}/> }
  if not field.holds_fields() { <ExampleValues field={field}/> }
  if field.parent is not none {
    <button class="danger remove" on.click={drafting.remove_field(field.id)}>
      <Icon name={icons.trash_2}/>
      if field.holds_fields() { "Remove group" } else { "Remove field" }
    </button>
  }
}

view NameInput(field: Field) {
  var complaint: Text? = none

  fn rename(typed: Str) {
    flaw = drafting.edit_field(field.id, it => it.name = typed.trim())
    @complaint = flaw.map(reason => "Not renamed to “{typed}”. {reason}")
  }

  <label>
    "Name"
    <input
      id="field-name"
      spellcheck="false"
      autocomplete="off"
      value={field.name}
      on.change={rename(value)}
    />
  </label>
  if @complaint is some(complaint) { <small class="danger" role="alert">{complaint}</small> }
}

view Limits(id: Id, format: Format) {
  fn set(next: Format) { change(id, it => it.shape = :value(next)) }

  match format {
    :text(most) => <label>
      "Most characters" <input inputmode="numeric" value={most} on.change={set(:text(value))}/>
    </label>
    :digits(count) => <label>
      "Number of digits" <input inputmode="numeric" value={count} on.change={set(:digits(value))}/>
    </label>
    :number(whole_digits, places) => <div class="pair">
      <label>
        "Whole digits"
        <input inputmode="numeric" value={whole_digits} on.change={set(:number(value, places))}/>
      </label>
      <label>
        "Decimals"
        <input inputmode="numeric" value={places} on.change={set(:number(whole_digits, value))}/>
      </label>
    </div>
    :code(codes) => <CodeList codes={codes} on.change={set(:code(value))}/>
    :date => <small class="muted">"Written as 2027-01-31."</small>
  }
}

view CodeList(codes: Codes, on.change: Codes) {
  var is_refused = false

  fn enter(typed: Str) {
    entered = Codes.of(kinds.entries(typed))
    @is_refused = entered is none
    if entered is some(valid) { on.change(valid) }
  }

  <label>
    "Codes, one on each line"
    <textarea value={codes.join("\n")} on.change={enter(value)}></textarea>
  </label>
  if @is_refused {
    <small class="danger" role="alert">"Not changed. List at least one code, with no tabs."</small>
  }
}

view AmountSwitch(id: Id) {
  <label>
    <input
      type="checkbox"
      checked={amounts.is_amount(workspace.todays_layout, workspace.draft, id)}
      on.change={change(id, it => it.amount_switch = checked)}
    />
    "Is an amount"
  </label>
  <small class="muted">"Converting never merges or copies an amount, but can add it up."</small>
}

view Placement(field: Field, parent: Id) {
  live is_option = workspace.draft.is_option(field)

  <div class="switches">
    if @is_option {
      <small class="muted">"An invoice has this or one of the group's other options."</small>
    } else {
      <label>
        <input
          type="checkbox"
          checked={field.is_required}
          on.change={change(field.id, it => it.is_required = checked)}
        />
        "Required"
      </label>
    }
    <label>
      <input
        type="checkbox"
        checked={field.repeats}
        on.change={change(field.id, it => it.repeats = checked)}
      />
      "May repeat"
    </label>
  </div>
  <label>
    "Inside"
    <select value={parent} on.change={drafting.move_field(field.id, value, none)}>
      for group in editing.destinations(workspace.draft, field.id) {
        <option value="{group.id}">{workspace.draft.path(group.id)}</option>
      }
    </select>
  </label>
}

view ExampleValues(field: Field) {
  // Invoices are made up for today's layout, so that's the format which these have to fit.
  live shape = workspace.todays_layout.get(field.id)?.shape else field.shape
  live misfits = field.examples.filter(it => not (@shape is :value(format) and format.accepts(it)))

  <label>
    "Values for made-up invoices"
    <textarea
      placeholder="One on each line"
      value={field.examples.join("\n")}
      on.change={drafting.set_examples(field.id, kinds.entries(value))}
    ></textarea>
  </label>
  if not @misfits.is_empty() {
    <small class="warning">"Not used, since they don't pass today: {@misfits.join("; ")}"</small>
  }
}
