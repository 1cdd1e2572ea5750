// Drafts for the tests to share, and ways to judge them and to try invoices on them.
import ./conversion { Outcome }
import ./decisions { Decision }
import ./layouts { Layout }
import ./plans { Plan }
import ./projects { Project, Revision }
import ./review { Finding }
import ./sketches { add_up, document, fill, let_go, priced, sketch, translate, with_codes }
import ./wording

pub data Draft { old_layout: Layout, new_layout: Layout, decisions: List<Decision> = [] }

// The fields that are named for money, such as `fee` and `sum`, are amounts.
pub fn draft(old_sketch: Str, new_sketch: Str, decisions: List<Decision> = []) -> Draft {
  Draft { old_layout: priced(old_sketch), new_layout: priced(new_sketch), decisions }
}

// Every value is text, so nothing here is stopped for being an amount.
pub fn unpriced(old_sketch: Str, new_sketch: Str) -> Draft {
  Draft { old_layout: sketch(old_sketch), new_layout: sketch(new_sketch) }
}

pub fn Draft.plan(self) -> Plan { Plan.of(@old_layout, @new_layout, @decisions) }

pub fn Draft.findings(self) -> List<Finding> {
  review.findings(@old_layout, @new_layout, @decisions)
}

// Each change's field and verdict, and the way that each of its examples breaks.
pub fn Draft.judged(self) -> List<Text> {
  @findings().map(finding => {
    ways = finding.examples.map(it => " {it.way().name}").join("")
    "{finding.change.mapping.latest().field.name}: {finding.verdict().name}{ways}"
  })
}

pub fn Draft.project(self, invoices: List<Text> = []) -> Project {
  var project = Project { title: "T", versions: [@old_layout], draft: @new_layout, invoices: [] }
  if not @decisions.is_empty() { project.decisions[2] = @decisions }
  for xml in invoices { _ = project.add_invoice("Mine", xml) }
  project
}

pub fn Draft.revision(self) -> Revision { @project().revision(2) else panic("it has a version 1") }

pub fn Draft.outcome(self, invoice: Str) -> Outcome {
  conversion.convert(@old_layout, @new_layout, document(invoice), @plan()).outcome
}

pub fn Draft.gives(self, invoice: Str, expected: Str) -> Bool {
  @outcome(invoice) is :converted(converted, _) and converted == document(expected)
}

pub fn Draft.reasons(self, invoice: Str) -> List<Text> {
  :stopped(troubles) = @outcome(invoice) else return []
  troubles.map(it => wording.trouble(it, @new_layout))
}

pub fn new_fields() -> Draft {
  draft(
    `i { item+ { sku ncm? } contact? { phone? } }`,
    `i { version item+ { sku ncm tax { cst } } contact? { phone } }`,
    [fill("version", "2"), fill("ncm", "00000000"), fill("cst", "000"), fill("phone", "0")],
  )
}

pub fn one_city() -> Draft {
  draft(`i { item+ { sku city? } }`, `i { city fee item+ { sku } }`, [
    fill("city", "Recife"), fill("fee", "0.00"),
  ])
}

pub fn new_codes() -> Draft {
  Draft {
    old_layout: with_codes(priced(`i { pay+ { sum how } }`), "how", "cash visa elo cheque"),
    new_layout: with_codes(priced(`i { how pay+ { sum } }`), "how", "01 03"),
    decisions: [translate("how", "cash>01 visa>03 elo>03")],
  }
}

pub fn shifted_codes() -> Draft {
  Draft {
    old_layout: with_codes(sketch(`i { kind }`), "kind", "1 2"),
    new_layout: with_codes(sketch(`i { kind }`), "kind", "1 2 3"),
    decisions: [translate("kind", "1>2 2>3")],
  }
}

pub fn no_fax() -> Draft {
  draft(`i { n contact? { fax email } pay | { pix cheque } }`, `i { n email? pay | { pix } }`, [
    let_go("contact"), let_go("cheque"),
  ])
}

pub fn one_fee() -> Draft {
  draft(`i { item+ { sku fee? } }`, `i { fee? item+ { sku } }`, [add_up("fee")])
}

pub fn one_shipment() -> Draft {
  draft(`i { item+ { sku ship { city fee } } }`, `i { ship { city fee } item+ { sku } }`, [
    add_up("fee"),
  ])
}

pub fn a_fee_for_each_item() -> Draft {
  draft(`i { item+ { sku fee+ } }`, `i { item+ { sku fee } }`, [add_up("fee")])
}

pub fn a_fee_for_each_payment() -> Draft {
  draft(`i { item+ { sku fee } pay+ { how } }`, `i { item+ { sku } pay+ { how fee } }`, [
    add_up("fee"),
  ])
}
