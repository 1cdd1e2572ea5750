import test_tabs { css, open_tab }
import ./steps { converting, downloaded, fill_in, open_invoice, verdicts }

with test_tabs

test "the outline shows the draft, and marks what it has changed" {
  tab = open_tab("/")
  expect tab.texts(css(".field-row:has(.mark) .name"))
    == ["cnpj", "contact", "email", "ncm", "delivery", "remarks"]
  expect tab.texts(css(".field-row:has(.stuck) .name")) == ["ncm", "delivery"]
  tab.click("Version 1")
  expect tab.texts(css(".field-row:has(.mark) .name"))
    == ["cnpj", "email", "ncm", "delivery", "notes"]
}

test "the outline says which fields are optional, repeating or either-or" {
  tab = open_tab("/")
  names = tab.texts(css(".field-row:has(.trait) .name"))
  traits = tab.texts(css(".trait"))
  expect List.filled_by(names.size, at => "{names[at]} {traits[at]}") == [
    "tax_id either-or",
    "contact optional",
    "email optional",
    "item repeats",
    "delivery optional",
    "payment either-or",
    "remarks optional",
  ]
}

test "every screen fits a phone" {
  tab = open_tab("/")
  tab.resize(360, 740)
  tab.click(css(".field-row .name", text: "number"))
  for screen in ["Draft", "Invoices", "Change notice"] {
    tab.click(screen)
    expect not tab.overflows_horizontally(css("html"))
  }
}

test "no run of clicks and typing makes the page panic" {
  set_time_limit(120s)
  open_tab("/").run_random_steps(80)
}

// If this changes, so must the worked example in README.md.
test "README's example leads from the lifted address, through a decision, to the notice" {
  set_time_limit(120s)
  tab = open_tab("/")
  expect tab.is_visible("4 of 6 changes would break existing invoices")
  expect verdicts(tab)[0] == "invoice/delivery: Breaks, can't convert"

  open_invoice(tab, "Two addresses")
  expect converting(tab)
    == "invoice/delivery has room for one, but item[1] has “Rua da Aurora, 120”, “Recife”;"
      + " item[2] has “Av. Sete de Setembro, 77”, “Curitiba”."
  open_invoice(tab, "One address, twice")
  expect converting(tab) == "Keeps every value: 17 sent, none lost."
  open_invoice(tab, "No NCM code")
  expect converting(tab) == "Once converted, invoice/item has no ncm, which is required."

  tab.click("Draft")
  expect tab.texts(css(".finding.stuck .decisions button")) == ["Fill in ncm"]
  fill_in(tab, "invoice/item/ncm", "00000000")
  expect verdicts(tab).has("invoice/item/ncm: Breaks, converts")
  open_invoice(tab, "No NCM code")
  expect converting(tab) == "Works as decided: 1 value filled in."

  tab.click("Change notice")
  notice = downloaded(tab, () => tab.click("Download Markdown")).text().lines()
  for line in [
    "| `invoice/item/ncm` | `invoice/item/ncm` | now required | required; exactly 8 digits |",
    "| `invoice/item/delivery` | `invoice/delivery` | moved | optional; a group |",
    "**Decision:** Wherever `invoice/item` would have no `ncm`, it's filled in with “00000000”.",
  ] {
    expect notice.has(line)
  }

  tab.click("Publish version 2")
  tab.click("Publish")
  tab.click("Invoices")
  expect tab.texts(css(".shelf .verdict")) == ["Left at version 1", "Passes", "Passes", "Passes"]
}
