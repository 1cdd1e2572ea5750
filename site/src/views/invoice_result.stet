// How the open invoice fares under each layout, and what converting makes of it.
import browser
import icons { Icon }
import extra/data_table
import extra/diff_view
import ../invoice_desk
import ../rules/announcing
import ../rules/conversion { Outcome }
import ../rules/documents { Element }
import ../rules/layouts { Layout }
import ../rules/ledgers { Ledger }
import ../rules/projects { Invoice, Revision }
import ../rules/reports { Checked, Journey, Report }
import ../rules/validation { Problem }
import ../rules/wording
import ../rules/xml_writing
import ../workspace
import ./evidence { Check, FieldPath, Words }

pub view InvoiceResult(invoice: Invoice, report: Report, revision: Revision) {
  <section class="result" aria-label="Result">
    <h2 role="status">{report.status().headline}</h2>
    if invoice.left_at is some(number) {
      <LeftBehind id={invoice.id} number={number} report={report}/>
    }
    match report {
      :unreadable(error) => <p class="alert danger">"Line {error.line}: {error.message}"</p>
      :checked(checked) => {
        <Checks checked={checked} revision={revision}/>
        if checked.outcome is :converted(converted, ledger) and report.status() is not :passes {
          <Converted sent={checked.document} converted={converted} ledger={ledger}/>
        }
      }
    }
  </section>
}

view LeftBehind(id: Int, number: Int, report: Report) {
  <div class="row">
    if report is :checked(checked) and checked.outcome is :converted(_, _) {
      <span class="muted">"It's still at version {number}."</span>
      <button class="small" on.click={invoice_desk.carry_forward(id)}>
        "Carry forward"<Icon name={icons.arrow_right}/>
      </button>
    } else {
      <span class="muted">
        "It stays at version {number}, and can be carried forward once it converts."
      </span>
    }
  </div>
}

view Checks(checked: Checked, revision: Revision) {
  live problems_before: List<Problem> = if checked.outcome is :not_valid(problems) {
    problems
  } else {
    []
  }

  <dl class="checks">
    if workspace.published is not none {
      <LayoutCheck
        number={revision.number - 1}
        layout={revision.old_layout}
        problems={@problems_before}
      />
    }
    <LayoutCheck
      number={revision.number}
      layout={revision.new_layout}
      problems={checked.rejections}
    />
    if workspace.published is not none {
      <ConversionCheck outcome={checked.outcome} revision={revision}/>
    }
  </dl>
}

view LayoutCheck(number: Int, layout: Layout, problems: [Problem]) {
  <Check label="Version {number}" has_passed={problems.is_empty()}>
    if problems.is_empty() { "Passes." }
    <Reasons sentences={problems.map(it => wording.problem(it, layout))}/>
  </Check>
}

view ConversionCheck(outcome: Outcome, revision: Revision) {
  live is_todays = revision.number == workspace.project.draft_number()

  <Check label="Converting" has_passed={outcome is :converted(_, _)}>
    match outcome {
      :not_valid(_) if @is_todays => "Only an invoice that passes today can be converted."
      :not_valid(_) => "Only an invoice that passes version {revision.number - 1} can be converted."
      :stopped(troubles) => <Reasons
        sentences={troubles.map(it => wording.trouble(it, revision.new_layout))}
      />
      :converted(_, ledger) => "{announcing.account(ledger)}"
    }
  </Check>
}

const reasons_at_first = 8

view Reasons(sentences: [Text]) {
  var shows_all = false
  live count = if @shows_all { sentences.size } else { min(sentences.size, reasons_at_first) }

  for at, sentence in sentences[..@count] key at { <p class="reason"><Words text={sentence}/></p> }
  if @count < sentences.size {
    <button class="link" on.click={@shows_all = true}>"Show {sentences.size - @count} more"</button>
  }
}

const columns: List<data_table.Column> = [
  data_table.column("value", "Value", cell_class: "wrap"),
  data_table.column("from", "Sent as", cell_class: "wrap"),
  data_table.column("to", "Now at", cell_class: "wrap", has_data: false),
  data_table.column("fate", "How"),
]

view Converted(sent: Element, converted: Element, ledger: Ledger) {
  live xml = xml_writing.write(converted)
  live table = data_table.table(
    reports.journeys(ledger),
    journey => "{journey.from} {journey.to.first() else ""}",
    columns,
  )

  <header>
    <h3>"The converted invoice"</h3>
    <button class="small" on.click={Files.download(File([@xml], "converted-invoice.xml"))}>
      <Icon name={icons.download}/>"Download XML"
    </button>
  </header>
  <diff_view.Diff
    path="As sent → converted"
    before={xml_writing.write(sent)}
    after={@xml}
    layout={:inline}
  />
  <h3>"Where each value went"</h3>
  <div class="ledger">
    <data_table.Table table={@table} label="Where each value went">
      view cell(journey, field) {
        match field {
          "value" => <Value journey={journey}/>
          "from" if journey.from.is_empty() => <FieldPath path={none}/>
          "from" => <FieldPath path={journey.from}/>
          "to" if journey.to.is_empty() => <FieldPath path={none}/>
          "to" => for place in journey.to { <FieldPath path={place}/> }
          else => "{journey.fate.label}"
        }
      }
    </data_table.Table>
    <data_table.Footer table={@table}/>
  </div>
}

view Value(journey: Journey) {
  if journey.fate is :filled {
    <em class="muted">"nothing"</em>
  } else if journey.value.is_empty() {
    <em class="muted">"a flag"</em>
  } else {
    "{journey.value}"
  }
  if journey.fate is :let_go {
    " → " <em class="muted">"nothing"</em>
  } else if journey.fate.is_decided {
    " → {journey.became}"
  }
}
