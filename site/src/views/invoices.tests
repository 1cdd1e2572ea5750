import test_tabs { BrowserTab, css, open_tab }
import ../rules/documents { Element }
import ../rules/drafts { Draft }
import ../rules/formats { Format }
import ../rules/sketches
import ../rules/xml_reading
import ../rules/xml_writing
import ../steps {
  converting, downloaded, edit_xml, enter, open_project, open_sketches, paste_over, pick, verdicts,
}

with test_tabs

fn open_invoices() -> BrowserTab {
  tab = open_tab("/")
  tab.click("Invoices")
  tab
}

fn statuses(tab: BrowserTab) -> List<Text> { tab.texts(css(".shelf .verdict")) }

test "each invoice has its status, which follows the draft" {
  tab = open_invoices()
  expect statuses(tab) == ["Can't convert", "Converts", "Passes", "Can't convert"]
  tab.click("Draft")
  pick(tab, "delivery")
  tab.click("May repeat")
  tab.click("Invoices")
  expect statuses(tab) == ["Converts", "Converts", "Passes", "Can't convert"]
}

test "addresses that differ give no converted invoice, until they're made the same" {
  tab = open_invoices()
  expect tab.has_text(css(".result"), "item[2] has “Av. Sete de Setembro, 77”, “Curitiba”.")
  expect not tab.is_visible("Download XML")
  expect tab.texts(css(".check.stuck dt")) == ["Version 2", "Converting"]
  edit_xml(tab, "Curitiba", "Recife")
  expect tab.texts(css(".result h2")) == ["A person has to decide"]
  edit_xml(tab, "Av. Sete de Setembro, 77", "Rua da Aurora, 120")
  expect tab.texts(css(".result h2")) == ["It fails as sent, but converts"]
  expect tab.texts(css(".check.safe dt")) == ["Version 1", "Converting"]
  expect tab.is_visible("Download XML")

  // The two edits were one run of typing.
  tab.click("Undo")
  expect tab.value("Invoice XML").contains("Curitiba") and tab.is_disabled("Undo")
}

test "an invoice that's pasted over on a later visit can be brought back" {
  tab = open_invoices()
  paste_over(tab, "<mine/>")
  tab.click("Draft")
  tab.click("Invoices")
  paste_over(tab, "a slip")
  tab.click("Undo")
  expect tab.value("Invoice XML") == "<mine/>"
}

type Detour = to_the_title | to_another_invoice | to_a_button

test "however the editor was left, Undo comes back to what it held then" {
  set_time_limit(120s)
  tab = open_invoices()
  for detour in Detour.all {
    paste_over(tab, "<{detour.name}/>")
    match detour {
      :to_the_title => tab.type("Invoice title", "Two addresses!")
      :to_another_invoice => {
        tab.click(css(".title", text: "Counter sale"))
        tab.click(css(".shelf li:first-child .title"))
      }
      :to_a_button => tab.click("Save")
    }

    paste_over(tab, "a slip")
    tab.click("Undo")
    expect tab.value("Invoice XML") == "<{detour.name}/>"
  }
}

test "a converted invoice accounts for each value, and can be downloaded" {
  tab = open_invoices()
  tab.click(css(".title", text: "One address, twice"))
  expect tab.is_visible("Keeps every value: 17 sent, none lost.")
  cells = tab.texts(css(".ledger tbody td"))
  expect cells.size == 17 * 4
  expect cells[8..12] == [
    "Rua da Aurora, 120", "invoice/item[2]/delivery/street", "invoice/delivery/street", "Merged",
  ]
  expect cells[16..20] == ["Frágil", "invoice/notes", "invoice/remarks", "Moved"]

  xml = downloaded(tab, () => tab.click("Download XML")).text()
  expect xml.contains("</item>\n  <delivery>\n    <street>Rua da Aurora, 120</street>")
  expect xml.contains("<remarks>Frágil</remarks>") and not xml.contains("notes")
}

test "mistakes in an invoice are explained, and it's kept as it was typed" {
  tab = open_invoices()
  edit_xml(tab, "1042", "x")
  expect tab.texts(css(".result dd"))[0]
    == "invoice/number is “x”, and has to be a whole number of up to 9 digits."
  expect statuses(tab)[0] == "Not valid"
  tab.type("Invoice XML", "<invoice>\n<number>")
  expect tab.is_visible("Line 2: <number> is never closed.")
  tab.reload()
  tab.click("Invoices")
  expect tab.value("Invoice XML") == "<invoice>\n<number>"
}

test "a long list of reasons starts short" {
  tab = open_invoices()
  edit_xml(tab, "<number>", "<x/>".repeat(10) + "<number>")
  expect tab.count(css(".check:first-child .reason")) == 8
  tab.click("Show 2 more")
  expect tab.count(css(".check:first-child .reason")) == 10
}

test "invoices can all be deleted, and one that's made up passes today" {
  tab = open_invoices()
  for _ in 0..4 { tab.click("Delete invoice") }
  expect tab.has_text(css(".empty"), "There are no invoices yet.")
  tab.click("Make up an invoice")
  expect tab.value("Invoice title") == "Made-up invoice 1"
  expect tab.texts(css(".result dd"))[0] == "Passes."
}

test "a pasted invoice is added as it is and opened, in one step of Undo" {
  tab = open_sketches(`i { a }`, `i { b=a }`, ["<i/>"])
  tab.click("Invoices")
  tab.click("Paste an invoice")
  expect tab.is_disabled("Add invoice")
  tab.click("Cancel")
  tab.click("Paste an invoice")
  tab.paste("Invoice to add", "<i><!-- mine --><a>1</a></i>")
  tab.click("Add invoice")
  expect statuses(tab) == ["Not valid", "Converts"] and tab.count(css("dialog[open]")) == 0
  expect tab.value("Invoice title") == "Pasted invoice 2"
  expect tab.value("Invoice XML") == "<i><!-- mine --><a>1</a></i>"
  tab.click("Undo")
  expect statuses(tab) == ["Not valid"] and tab.is_disabled("Undo")
}

test "an example that's tried twice is added once, and does what its card said" {
  tab = open_tab("/")
  for _ in 0..2 {
    tab.click("Draft")
    tab.click("Try the example for invoice/remarks")
  }

  expect tab.value("Invoice title") == "Example for invoice/remarks" and statuses(tab).size == 5
  expect tab.texts(css(".result dd"))[..2] == ["Passes.", "invoice/notes isn't in the layout."]
}

// Returns the verdict on `consent`, and how "Counter sale" fares.
fn with_consent(tab: BrowserTab) -> List<Text> {
  judged = verdicts(tab).filter(it => it.starts_with("invoice/consent: "))
  tab.click("Invoices")
  tab.click(css(".title", text: "Counter sale"))
  fared: List<Text> = [statuses(tab)[2], converting(tab)]
  tab.click("Draft")
  judged + fared
}

test "a new required flag stops every invoice, but a group with an optional field is made" {
  set_time_limit(120s)
  tab = open_tab("/")
  pick(tab, "number")
  tab.click("Add")
  tab.click("Group")
  enter(tab, "Name", "consent")
  expect with_consent(tab)[..2] == ["invoice/consent: Safe", "Passes"]
  tab.click("Required")
  expect with_consent(tab) == [
    "invoice/consent: Breaks, can't convert",
    "Can't convert",
    "Once converted, invoice has no consent, which is required.",
  ]

  tab.click("Add")
  tab.click("Field")
  enter(tab, "Name", "note")
  expect with_consent(tab)[..2] == ["invoice/consent: Breaks, converts", "Converts"]
  tab.click("Invoices")
  expect downloaded(tab, () => tab.click("Download XML")).text().contains("<consent/>")
}

fn publish(tab: BrowserTab, number: Int) {
  tab.click("Publish version {number}")
  tab.click("Publish")
  tab.click("Invoices")
}

const net_and_gross = "<nf><net>90.00</net><gross>100.00</gross></nf>"

fn publish_swapped_names() -> BrowserTab {
  tab = open_sketches(`nf { net gross }`, `nf { gross=net net=gross }`, [net_and_gross])
  pick(tab, "net")
  enter(tab, "Whole digits", "2")
  publish(tab, 2)
  tab
}

test "an invoice that publishing can't convert stays with its version, also after a reload" {
  tab = publish_swapped_names()
  for _ in 0..2 {
    expect statuses(tab) == ["Left at version 1"] and tab.value("Invoice XML") == net_and_gross
    expect tab.texts(css(".result dt")) == ["Version 1", "Version 2", "Converting"]
    expect converting(tab)
      == "Once converted, nf/net is “100.00”, and has to be a number of up to 2 digits and 2 decimals."
    tab.reload()
    tab.click("Invoices")
  }
}

test "an invoice that's left behind stays at its version however it's edited" {
  tab = publish_swapped_names()
  edit_xml(tab, "90.00", "x")
  expect converting(tab) == "Only an invoice that passes version 1 can be converted."
  paste_over(tab, "<nf")
  expect statuses(tab) == ["Left at version 1"]
}

test "an invoice whose items disagree about a flag says which has it, and is left behind" {
  tab = open_sketches(
    `invoice { message? item+ { product gift? { } } }`,
    `invoice { item+ { product } gift? { message? } }`,
    [
      "<invoice><message>Oi</message><item><product>A</product><gift/></item>"
        + "<item><product>B</product></item></invoice>",
    ],
  )
  tab.click("Invoices")
  expect converting(tab)
    == "invoice/gift has room for one, but item[1] has gift; item[2] has no gift."
  tab.click("Draft")
  publish(tab, 2)
  expect statuses(tab) == ["Left at version 1"]
}

test "an example isn't taken for an invoice of the same text that was left behind" {
  tab = open_sketches(`i { a? }`, `i { a }`)
  tab.click("Try the example for i/a")
  for number in [2, 3] {
    publish(tab, number)
    tab.click("Draft")
    pick(tab, "a")
    tab.click("Required")
  }

  tab.click("Try the example for i/a")
  expect statuses(tab) == ["Left at version 1", "Can't convert"]
  expect tab.texts(css(".result dt")) == ["Version 3", "Version 4", "Converting"]
}

test "an invoice that was left can be carried forward once it converts, in one step of Undo" {
  tab = publish_swapped_names()
  expect not tab.is_visible("Carry forward")
  edit_xml(tab, "100.00", "99.00")
  expect statuses(tab) == ["Left at version 1"]
  tab.click("Carry forward")
  expect statuses(tab) == ["Passes"] and not tab.is_visible("Carry forward")
  expect tab.value("Invoice XML") == "<nf>\n  <gross>90.00</gross>\n  <net>99.00</net>\n</nf>"
  tab.click("Undo")
  expect statuses(tab) == ["Left at version 1"]
  expect tab.value("Invoice XML") == "<nf><net>90.00</net><gross>99.00</gross></nf>"
}

test "invoices stay through later versions, and one is carried through them all" {
  set_time_limit(120s)
  tab = open_invoices()
  tab.click(css(".title", text: "No NCM code"))
  typed = tab.value("Invoice XML")
  publish(tab, 2)
  tab.click("Draft")
  pick(tab, "price")
  enter(tab, "Name", "unit_price")
  publish(tab, 3)
  expect statuses(tab) == ["Left at version 1", "Passes", "Passes", "Left at version 1"]
  expect tab.value("Invoice XML") == typed
  expect tab.texts(css(".result dt")) == ["Version 1", "Version 2", "Converting"]
  expect tab.texts(css(".result dd"))[1] == "invoice/item has no ncm, which is required."

  edit_xml(tab, "<price>", "<ncm>20079910</ncm><price>")
  tab.click("Carry forward")
  expect statuses(tab) == ["Left at version 1", "Passes", "Passes", "Passes"]
  expect tab.texts(css(".check.safe dt"))[0] == "Version 3"
  expect tab.value("Invoice XML").contains("<unit_price>12.00</unit_price>")
  tab.click("Undo")
  expect statuses(tab)[3] == "Left at version 1" and tab.value("Invoice XML").contains("20079910")
}

fn open_decided(draft: Draft, invoice: Str) -> BrowserTab {
  tab = open_project(draft.project([xml_writing.write(sketches.document(invoice))]))
  tab.click("Invoices")
  tab
}

fn journeys(tab: BrowserTab) -> List<Text> {
  tab.texts(css(".ledger tbody td")).chunks(4).map(row => row.join(" | "))
}

test "each value that's filled in is listed" {
  tab = open_decided(drafts.new_fields(), `i { item { sku:A ncm:09012100 } item { sku:B } }`)
  expect converting(tab) == "Works as decided: 4 values filled in."
  expect journeys(tab)[..5] == [
    "nothing → 2 | — | i/version | Filled in",
    "nothing → 000 | — | i/item[1]/tax/cst | Filled in",
    "nothing → 00000000 | — | i/item[2]/ncm | Filled in",
    "nothing → 000 | — | i/item[2]/tax/cst | Filled in",
    "A | i/item[1]/sku | i/item[1]/sku | Kept",
  ]
}

test "each value that's translated is listed" {
  tab = open_decided(drafts.new_codes(), `i { pay { sum:1 how:visa } pay { sum:2 how:elo } }`)
  expect journeys(tab)[..2] == [
    "visa → 03 | i/pay[1]/how | i/how | Translated",
    "elo → 03 | i/pay[2]/how | i/how | Translated",
  ]
}

test "each amount that's added up is listed as such, though not one that's alone" {
  tab = open_decided(
    drafts.a_fee_for_each_item(),
    `i { item { sku:A fee:3.00 fee:0 } item { sku:B fee:4.00 } }`,
  )
  expect journeys(tab).filter(it => it.contains("fee")) == [
    "3.00 → 3.00 | i/item[1]/fee[1] | i/item[1]/fee | Added up",
    "0 → 3.00 | i/item[1]/fee[2] | i/item[1]/fee | Added up",
    "4.00 | i/item[2]/fee | i/item[2]/fee | Kept",
  ]
}

test "each value that's let go is listed, and nothing then says that every value is kept" {
  tab = open_decided(drafts.no_fax(), `i { n:1 contact { fax:555 email:e } pay { pix:p } }`)
  expect journeys(tab)[..2]
    == ["555 → nothing | i/contact/fax | — | Let go", "e | i/contact/email | i/email | Moved"]
  expect converting(tab) == "Works as decided: 1 value let go."
}

test "a flag that's let go is listed" {
  tab = open_decided(
    drafts.draft(`i { gift? { } }`, `i { }`, [sketches.let_go("gift")]),
    `i { gift }`,
  )
  expect journeys(tab) == ["a flag → nothing | i/gift | — | Let go"]
}

test "an invoice that passes with a value that's translated is misread, until it's published" {
  tab = open_decided(drafts.shifted_codes(), `i { kind:1 }`)
  expect statuses(tab) == ["Misread"] and journeys(tab) == ["1 → 2 | i/kind | i/kind | Translated"]
  for number in [2, 3] {
    publish(tab, number)
    expect statuses(tab) == ["Passes"] and tab.value("Invoice XML").contains("<kind>2</kind>")
    for label in ["Draft", "Add", "Field"] { tab.click(label) }
  }
}

fn with_lifted_states(addresses: [Text]) -> BrowserTab {
  draft = Draft {
    old_layout: sketches.sketch(`invoice { item+ { sku to { city uf } } }`),
    new_layout: sketches.with_codes(
      sketches.sketch(`invoice { item+ { sku } to { city uf } }`),
      "uf",
      "PE PR",
    ),
    decisions: [sketches.translate("uf", "Pernambuco>PE")],
  }

  items = addresses.map(it => "item \{ sku:A to \{ {it} } }")
  open_decided(draft, "invoice \{ {items.join(" ")} }")
}

test "a conflict is told first, and then each item's own problem, once for all that share it" {
  natal = "city:Natal uf:RN"
  tab = with_lifted_states(["city:Recife uf:Pernambuco", natal, natal, "city:Belém uf:PA"])
  expect tab.texts(css(".result .check:last-child .reason")) == [
    "invoice/to has room for one, but item[1] has “Recife”, “PE” (sent as “Pernambuco”);"
      + " item[2] has “Natal”, “RN”; item[4] has “Belém”, “PA”; and so on, for 1 more.",
    "Once converted, invoice/to/uf is “RN”, and has to be one of PE, PR.",
    "Once converted, invoice/to/uf is “PA”, and has to be one of PE, PR.",
  ]
}

test "addresses that are the same once they're translated are merged" {
  tab = with_lifted_states(["city:Recife uf:Pernambuco", "city:Recife uf:PE"])
  expect converting(tab) == "Works as decided: 1 value translated."
  expect converted_invoice(tab)
    == sketches.document(`invoice { item { sku:A } item { sku:A } to { city:Recife uf:PE } }`)
}

fn converted_invoice(tab: BrowserTab) -> Element {
  xml_reading.read(downloaded(tab, () => tab.click("Download XML")).text())
}

// Lifts a field out of the items, and gives each of two items one of these values for it.
fn with_lifted(name: Str, format: Format, first: Str, second: Str) -> BrowserTab {
  layout = sketches.with_format(sketches.sketch("invoice \{ item+ \{ sku {name} } }"), name, format)
  tab = open_decided(
    Draft { old_layout: layout, new_layout: layout },
    "invoice \{ item \{ sku:A {name}:{first} } item \{ sku:B {name}:{second} } }",
  )

  tab.click("Draft")
  pick(tab, name)
  tab.type("Inside", "invoice")
  tab
}

test "a lifted number that's no amount is merged, but only if it's written the same way" {
  tab = with_lifted("rate", :number(2, 2), "18.00", "18.00")
  tab.click("Is an amount")
  tab.click("Invoices")
  expect converted_invoice(tab)
    == sketches.document(`invoice { item { sku:A } item { sku:B } rate:18.00 }`)
  edit_xml(tab, "A</sku>\n    <rate>18.00", "A</sku>\n    <rate>18.0")
  expect converting(tab)
    == "invoice/rate has room for one, but item[1] has “18.0”; item[2] has “18.00”."
}

test "lifted money that's text is merged, until it's said to be an amount" {
  tab = with_lifted("freight", :text(20), "5,00", "5,00")
  tab.click("Invoices")
  expect converted_invoice(tab)
    == sketches.document(`invoice { item { sku:A } item { sku:B } freight:5,00 }`)
  expect journeys(tab).filter(it => it.contains("freight")) == [
    "5,00 | invoice/item[1]/freight | invoice/freight | Merged",
    "5,00 | invoice/item[2]/freight | invoice/freight | Merged",
  ]

  tab.click("Draft")
  tab.click("Is an amount")
  expect verdicts(tab) == ["invoice/freight: Breaks, can't convert"]
  expect tab.count(css(".decisions")) == 0
  tab.click("Invoices")
  expect converting(tab)
    == "invoice/freight is an amount, so those sent at invoice/item[1]/freight"
      + " and invoice/item[2]/freight can't be merged."
}

test "a blank title is shown as Untitled, in the list and among each card's examples" {
  tab = open_invoices()
  tab.type("Invoice title", " ")
  others: List<Text> = ["One address, twice", "Counter sale", "No NCM code"]
  expect tab.texts(css(".shelf .title")) == ["Untitled"] + others
  tab.click("Draft")
  expect tab.texts(css(".finding option")).chunks(5).map(it => it.join("; "))
    == List.filled(4, "The page's own examples; Untitled; {others.join("; ")}")
}
