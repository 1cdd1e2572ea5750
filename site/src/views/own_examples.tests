// Choosing one of the analyst's invoices as a change's example. Each test starts from the sample.
import test_tabs { BrowserTab, css, open_tab }
import ../steps {
  downloaded, edit_xml, enter, fill_in, open_invoice, open_saved, pick, save, verdicts,
}

with test_tabs

const pages_own = "The page's own examples"
const remarks = "#finding-22"
const delivery = "#finding-15"
const ncm = "#finding-13"

fn choose(tab: BrowserTab, path: Str, title: Str) { tab.type("Example for invoice/{path}", title) }

fn with_remarks_chosen() -> BrowserTab {
  tab = open_tab("/")
  choose(tab, "remarks", "One address, twice")
  tab
}

// The example invoices inside an element, with no space between their tags.
fn listed(tab: BrowserTab, inside: Str) -> Text {
  tab.texts(css("{inside} .listing")).join("\n").replace("> <", "><")
}

fn chosen_on(tab: BrowserTab, card: Str) -> Text {
  tab.texts(css("{card} option[value='{tab.value(css("{card} select"))}']")).join("")
}

// Goes to the notice.
fn markdown(tab: BrowserTab) -> Text {
  tab.click("Change notice")
  downloaded(tab, () => tab.click("Download Markdown")).text()
}

// What the Markdown has under one change's heading.
fn section(text: Str, path: Str) -> Text {
  (text.cut_text("### `invoice/{path}`\n").1 else panic("it has the change")).cut_text("\n##").0
}

// The notice's entry for a change, on the page.
fn entry(tab: BrowserTab, path: Str) -> Text {
  found = tab.texts(css(".entry")).first_where(it => it.starts_with("invoice/{path} "))
  (found else panic("it has the change")).replace("> <", "><")
}

fn edit_invoice(tab: BrowserTab, title: Str, from: Str, to: Str) {
  open_invoice(tab, title)
  edit_xml(tab, from, to)
  tab.click("Draft")
}

fn delete_invoice(tab: BrowserTab, title: Str) {
  open_invoice(tab, title)
  tab.click("Delete invoice")
  tab.click("Draft")
}

const start_of_1043 = "<invoice><number>1043</number><issued_on>2027-01-08</issued_on>"
  + "<issuer><cnpj>11222333000181</cnpj></issuer>"
  + "<buyer><name>Ana Souza</name><tax_id><cpf>12345678909</cpf></tax_id></buyer>"

const coffee = "<product>Café torrado</product><ncm>09012100</ncm><price>42.90</price>"
const mate = "<product>Erva-mate</product><ncm>09030090</ncm><price>18.50</price>"
const recife = "<delivery><street>Rua da Aurora, 120</street><city>Recife</city></delivery>"
const pix = "<payment><pix>pix@example.com</pix></payment>"

const sent_1043 = "{start_of_1043}<item>{coffee}{recife}</item><item>{mate}{recife}</item>"
  + "{pix}<notes>Frágil</notes></invoice>"

const converted_1043 = "{start_of_1043}<item>{coffee}</item><item>{mate}</item>"
  + "{recife}{pix}<remarks>Frágil</remarks></invoice>"

test "a chosen invoice is shown whole, on its card and in the notice, and nothing else changes" {
  set_time_limit(120s)
  tab = open_tab("/")
  (judged, others) = (verdicts(tab), tab.texts(css(".finding:not({remarks})")))
  before = markdown(tab)
  tab.click("Draft")
  choose(tab, "remarks", "One address, twice")
  expect chosen_on(tab, remarks) == "One address, twice" and listed(tab, remarks) == sent_1043
  expect tab.texts(css("{remarks} dd"))
    == ["Passes.", "Fails. invoice/notes isn't in the layout.", "Works, and keeps every value."]
  expect tab.texts(css("{remarks} .marked")) == ["<notes>Frágil</notes>"]
  expect verdicts(tab) == judged and judged.size == 6
  expect tab.texts(css(".finding:not({remarks})")) == others

  after = markdown(tab)
  expect entry(tab, "remarks").ends_with("{sent_1043} Once converted: {converted_1043}")
  expect section(after, "remarks").lines().map(it => it.trim()).join("")
    == "Renamed from `notes`.```xml{sent_1043}```- Version 1: Passes."
      + "- Version 2: Fails. `invoice/notes` isn't in the layout."
      + "- Converting: Works, and keeps every value.Once converted:```xml{converted_1043}```"
  expect after.replace(section(after, "remarks"), section(before, "remarks")) == before
  expect not "{after}{tab.screen()}".contains("One address, twice")
}

test "one invoice replaces all of a change's examples, until the page's own are chosen again" {
  set_time_limit(120s)
  tab = open_tab("/")
  before = markdown(tab)
  tab.click("Draft")
  choose(tab, "delivery", "Two addresses")
  expect not tab.is_visible("Values differ") and not tab.is_visible("Some have none")
  mine = listed(tab, delivery)
  expect mine.contains("<item>{coffee}{recife}</item><item>{mate}<delivery>")
  expect tab.texts(css("{delivery} dd"))[2]
    == "Stops. invoice/delivery has room for one, but item[1] has “Rua da Aurora, 120”, “Recife”;"
      + " item[2] has “Av. Sete de Setembro, 77”, “Curitiba”."
  told = section(markdown(tab), "delivery")
  expect told.split_text("```xml").list().size == 2 and told.contains("Erva-mate")
  expect entry(tab, "delivery").ends_with(mine)

  tab.click("Draft")
  choose(tab, "delivery", pages_own)
  expect tab.is_visible("Some have none") and markdown(tab) == before
  tab.click("Undo")
  tab.click("Draft")
  expect chosen_on(tab, delivery) == "Two addresses" and listed(tab, delivery) == mine
  tab.click("Undo")
  expect chosen_on(tab, delivery) == pages_own and tab.is_disabled("Undo")
}

test "a chosen invoice is converted as decided" {
  set_time_limit(120s)
  tab = open_tab("/")
  choose(tab, "item/ncm", "No NCM code")
  mine = listed(tab, ncm)
  expect mine.contains("<number>1045</number>") and mine.contains("Goiabada")
  expect tab.texts(css("{ncm} dd"))[2]
    == "Stops. Once converted, invoice/item has no ncm, which is required."
  fill_in(tab, "invoice/item/ncm", "00000000")
  expect listed(tab, ncm) == mine
  expect section(markdown(tab), "item/ncm").contains("Goiabada</product>\n    <ncm>00000000</ncm>")
  converted = mine.replace("</product>", "</product><ncm>00000000</ncm>")
  expect entry(tab, "item/ncm").ends_with("{mine} Once converted: {converted}")
}

test "the example follows an edit of its invoice, and goes when that's deleted" {
  set_time_limit(120s)
  tab = open_tab("/")
  original = listed(tab, remarks)
  choose(tab, "remarks", "One address, twice")
  edit_invoice(tab, "One address, twice", "Frágil", "Urgente")
  urgent = sent_1043.replace("Frágil", "Urgente")
  expect listed(tab, remarks) == urgent
  expect section(markdown(tab), "remarks").contains("<remarks>Urgente</remarks>")
  expect entry(tab, "remarks")
    .ends_with("{urgent} Once converted: {converted_1043.replace("Frágil", "Urgente")}")

  delete_invoice(tab, "One address, twice")
  expect listed(tab, remarks) == original and chosen_on(tab, remarks) == pages_own
  tab.click("Undo")
  expect listed(tab, remarks) == urgent
}

test "a change that's reverted and made again has the page's example, and a safe one no choice" {
  tab = open_tab("/")
  original = listed(tab, remarks)
  choose(tab, "remarks", "One address, twice")
  tab.click("Revert invoice/remarks")
  pick(tab, "notes")
  enter(tab, "Name", "remarks")
  expect listed(tab, remarks) == original and chosen_on(tab, remarks) == pages_own
  expect tab.texts(css(".finding:not(:has(select)) h3"))
    == ["invoice/issuer/cnpj", "invoice/buyer/contact"]
}

test "a choice is saved and opened, though an earlier invoice was deleted" {
  set_time_limit(120s)
  tab = with_remarks_chosen()
  delete_invoice(tab, "Two addresses")
  save(tab)
  choose(tab, "remarks", pages_own)
  open_saved(tab)
  expect listed(tab, remarks) == sent_1043 and chosen_on(tab, remarks) == "One address, twice"
}

test "a published notice keeps its invoices as they were sent, and the next draft has no choices" {
  set_time_limit(120s)
  tab = with_remarks_chosen()
  choose(tab, "delivery", "Two addresses")
  mine = listed(tab, delivery)
  drafted = markdown(tab)
  tab.click("Publish version 2")
  tab.click("Publish")
  tab.type("Notice for", "Version 2")
  expect entry(tab, "delivery").ends_with(mine) and markdown(tab) == drafted

  delete_invoice(tab, "Two addresses")
  tab.reload()
  tab.click("Change notice")
  tab.type("Notice for", "Version 2")
  expect entry(tab, "delivery").ends_with(mine) and markdown(tab) == drafted

  tab.click("Draft")
  pick(tab, "delivery")
  tab.click("Required")
  expect chosen_on(tab, delivery) == pages_own and not listed(tab, delivery).contains("Erva-mate")
  expect tab.texts(css("{delivery} option")) == [pages_own, "One address, twice", "Counter sale"]
}

test "one invoice serves several changes, each with its own problem, and can be opened from them" {
  set_time_limit(120s)
  tab = with_remarks_chosen()
  choose(tab, "delivery", "One address, twice")
  expect listed(tab, delivery) == sent_1043 and listed(tab, remarks) == sent_1043
  expect tab.texts(css("{delivery} dd"))[1..]
    == ["Fails. invoice/item[1]/delivery isn't in the layout.", "Works, and keeps every value."]
  expect verdicts(tab)[0] == "invoice/delivery: Breaks, can't convert"
  tab.click("Try the example for invoice/delivery")
  expect tab.value("Invoice title") == "One address, twice" and tab.count(css(".shelf li")) == 4
}

fn not_used(title: Str, why: Str) -> List<Text> {
  ["Not used: “{title}”. {why} The page's own examples are shown instead."]
}

test "an invoice that's no example of the change is marked, and kept out of the notice" {
  set_time_limit(120s)
  tab = open_tab("/")
  (original, before) = (listed(tab, remarks), markdown(tab))
  for (title, why) in [
    ("Counter sale", "It passes version 2, so it shows no break."),
    ("No NCM code", "No problem that was found in it comes from this change."),
  ] {
    tab.click("Draft")
    choose(tab, "remarks", title)
    expect tab.texts(css(".unused")) == not_used(title, why)
    expect listed(tab, remarks) == original and markdown(tab) == before
  }
}

test "a slip in a chosen invoice takes it out of use, until it's mended" {
  set_time_limit(120s)
  tab = with_remarks_chosen()
  for (slip, why) in [("<x", "It can't be read as XML."), ("<x/>", "It doesn't pass version 1.")] {
    edit_invoice(tab, "One address, twice", "<notes>", "{slip}<notes>")
    expect tab.texts(css(".unused")) == not_used("One address, twice", why)
    expect not listed(tab, remarks).contains("Frágil")
    edit_invoice(tab, "One address, twice", slip, "")
    expect tab.count(css(".unused")) == 0 and listed(tab, remarks) == sent_1043
  }
}

test "a street that's too long stops the chosen invoice, whichever item has it" {
  set_time_limit(120s)
  (short, long) = ("Rua da Aurora, 120", "Av. Sete de Setembro, 77")
  rule = "and has to be text of up to 20 characters."
  tab = open_tab("/")
  pick(tab, "street")
  enter(tab, "Most characters", "20")
  choose(tab, "delivery/street", "Two addresses")
  expect tab.count(css(".unused")) == 0
  expect tab.texts(css("#finding-16 dd"))[2]
    == "Stops. Once converted, invoice/delivery/street is “{long}”, {rule}"

  enter(tab, "Name", "logradouro")
  stops = "Stops. Once converted, invoice/delivery/logradouro is “{long}”, {rule}"
  expect tab.texts(css("#finding-16 dd"))[2] == stops
  expect markdown(tab).replace("`", "").contains("- Converting: {stops}")
  for (from, to) in [(short, "SHORT"), (long, short), ("SHORT", long)] {
    edit_invoice(tab, "Two addresses", from, to)
  }

  expect tab.count(css(".unused")) == 0 and tab.texts(css("#finding-16 dd"))[2] == stops
}

test "a change keeps its choice, unseen, while it has no example" {
  tab = open_tab("/")
  choose(tab, "item/ncm", "No NCM code")
  pick(tab, "ncm")
  tab.click("May repeat")
  tab.click("Required")
  expect tab.texts(css("{ncm} .verdict")) == ["Safe"]
  expect tab.count(css("{ncm} select, {ncm} .example, {ncm} .unused")) == 0
  tab.click("Required")
  expect listed(tab, ncm).contains("Goiabada")
}

test "two tabs share the choices, and one follows the other's deletion" {
  set_time_limit(120s)
  (first, second) = (with_remarks_chosen(), open_tab("/"))
  choose(second, "item/ncm", "No NCM code")
  expect listed(first, ncm).contains("Goiabada") and listed(second, remarks) == sent_1043
  delete_invoice(second, "One address, twice")
  expect chosen_on(first, remarks) == pages_own and chosen_on(first, ncm) == "No NCM code"
}
