// Made-up invoices: their list, and an editor for the one that's open.
import icons { Icon }
import extra/code_view
import ../invoice_desk
import ../rules/projects { Invoice }
import ../rules/reports
import ../workspace
import ./evidence { LeftBadge, StatusBadge }
import ./invoice_result { InvoiceResult }
import ./paste_invoice { PasteInvoice }

pub view InvoicesScreen() {
  <section class="shelf" aria-label="Invoice list">
    <button on.click={invoice_desk.make_one_up()}>
      <Icon name={icons.dices}/>"Make up an invoice"
    </button>
    <PasteInvoice/>
    <ul>
      for invoice in workspace.project.invoices { <Entry invoice={invoice}/> }
    </ul>
  </section>
  if invoice_desk.open is some(invoice) {
    <OpenInvoice invoice={invoice} key={invoice.id}/>
  } else {
    <p class="empty">"There are no invoices yet. Make one up, or paste your own."</p>
  }
}

view Entry(invoice: Invoice) {
  <li>
    <button
      class="plain"
      aria-current={invoice_desk.open?.id == invoice.id}
      on.click={invoice_desk.select(invoice.id)}
    >
      <span class="title">{invoice.label()}</span>
      if invoice.left_at is some(number) {
        <LeftBadge number={number}/>
      } else {
        <TodaysStatus xml={invoice.xml}/>
      }
    </button>
  </li>
}

view TodaysStatus(xml: Text) {
  live status =
    reports.report(workspace.todays_layout, workspace.draft, xml, workspace.plan).status()

  <StatusBadge status={@status}/>
}

view OpenInvoice(invoice: Invoice) {
  var typed = invoice.xml
  live xml = invoice.xml
  live revision = workspace.project.next_revision(invoice)
  live plan = @revision.plan()
  live report = reports.report(@revision.old_layout, @revision.new_layout, @xml, @plan)

  // Undo, and another tab, change the invoice without going through the editor.
  task follow_the_invoice {
    restart on @xml

    @typed = @xml
  }

  <section class="editor" aria-label="Open invoice" on.focusin={workspace.start_new_run()}>
    <header>
      <input
        aria-label="Invoice title"
        value={invoice.title}
        on.input={invoice_desk.type_in(invoice.id, it => it.title = value)}
      />
      <button
        class="ghost icon"
        aria-label="Delete invoice"
        title="Delete invoice"
        on.click={invoice_desk.remove(invoice.id)}
      >
        <Icon name={icons.trash_2}/>
      </button>
    </header>
    <code_view.CodeField
      aria-label="Invoice XML"
      value={edit @typed}
      on.input={invoice_desk.type_in(invoice.id, it => it.xml = value)}
    />
  </section>
  <InvoiceResult invoice={invoice} report={@report} revision={@revision}/>
}
