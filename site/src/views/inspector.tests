import test_tabs { BrowserTab, css, open_tab }
import ../steps { enter, open_saved, open_sketches, pick, save, verdicts }

with test_tabs

test "letting the lifted address repeat makes it convert" {
  tab = open_tab("/")
  pick(tab, "delivery")
  tab.click("May repeat")
  expect verdicts(tab).has("invoice/delivery: Breaks, converts")
  tab.type("Inside", "invoice/item")
  expect verdicts(tab).has("invoice/item/delivery: Safe")
}

test "a field that's renamed and moved is still one field" {
  tab = open_tab("/")
  pick(tab, "price")
  enter(tab, "Name", " amount ")
  tab.type("Inside", "invoice/issuer")
  expect tab.texts(css(".finding.selected .edits"))
    == ["Renamed from price. Moved from invoice/item to invoice/issuer."]
  expect tab.count(css(".finding")) == 7
}

test "a name that's left half typed goes to its own field" {
  tab = open_tab("/")
  pick(tab, "price")
  tab.type("Name", "amount")
  pick(tab, "product")
  expect tab.value("Name") == "product"
  expect verdicts(tab).has("invoice/item/amount: Breaks, converts")
    and tab.count(css(".finding")) == 7
}

test "a name that's taken or malformed is refused, and so is a move that would repeat one" {
  tab = open_tab("/")
  pick(tab, "price")
  enter(tab, "Name", "product")
  expect tab.is_visible("Not renamed to “product”. That group already has a field named product.")
  enter(tab, "Name", "unit price")
  expect tab.has_text(css(".inspector [role=alert]"), "Begin with a letter")
  expect tab.value("Name") == "price"

  tab.click("invoice/issuer/cnpj")
  tab.type("Inside", "invoice/buyer/tax_id")
  expect tab.is_visible("That group already has a field named cnpj.")
  expect tab.value("Inside") == "3" and tab.is_disabled("Undo")
}

test "a tighter limit is shown with a value that's just over it, and a bad limit is ignored" {
  tab = open_tab("/")
  pick(tab, "price")
  enter(tab, "Whole digits", "0")
  enter(tab, "Decimals", "many")
  expect tab.is_disabled("Undo")
  enter(tab, "Whole digits", "3")
  expect tab.texts(css(".finding.selected dd"))[1]
    == "Fails. invoice/item/price is “9999”, and has to be a number of up to 3 digits and 2 decimals."
  tab.click("Undo")
  expect tab.value("Whole digits") == "9"
}

test "codes are edited as a list, which can't be empty" {
  tab = open_tab("/")
  pick(tab, "card")
  enter(tab, "Codes, one on each line", " \n")
  expect tab.is_visible("Not changed. List at least one code, with no tabs.")
  enter(tab, "Codes, one on each line", "elo\nmastercard")
  expect tab.has_text(css(".finding.selected"), "is “visa”, and has to be one of elo, mastercard.")
  tab.type("Kind", "Text")
  expect verdicts(tab).has("invoice/payment/card: Safe")
}

test "example values show up in the breaking examples, unless they don't fit" {
  tab = open_tab("/")
  pick(tab, "city")
  enter(tab, "Values for made-up invoices", "Natal\nBelém")
  expect tab.texts(css("#finding-15 .marked")).map(it => it.contains("Belém")) == [false, true]
  expect tab.count(css(".finding")) == 6
  pick(tab, "ncm")
  enter(tab, "Values for made-up invoices", "12")
  expect tab.is_visible("Not used, since they don't pass today: 12")
}

test "a new field goes beside the selected one, and breaks nothing until it's required" {
  tab = open_tab("/")
  pick(tab, "price")
  tab.click("Add")
  tab.click("Field")
  expect tab.is_focused("Name")
  enter(tab, "Name", "cfop")
  expect verdicts(tab).has("invoice/item/cfop: Safe")
  tab.click("Required")
  expect verdicts(tab).has("invoice/item/cfop: Breaks, can't convert")
  tab.click("Revert invoice/item/cfop")
  expect tab.is_visible("Pick a field to edit it") and tab.count(css(".finding")) == 6
}

test "a removed field's name on a new field is a change of meaning" {
  tab = open_tab("/")
  pick(tab, "issued_on")
  tab.click("Remove field")
  expect verdicts(tab).has("invoice/issued_on: Breaks, can't convert")
  tab.click("Add")
  tab.click("Field")
  enter(tab, "Name", "issued_on")
  expect tab.texts(css(".misreading")) == [
    "What's sent as invoice/issued_on is now read as a new field of the same name, and no check can tell.",
  ]
}

test "a limit on a swapped name can't convert, and still warns of the misreading" {
  tab = open_sketches(`nf { net gross }`, `nf { gross=net net=gross }`)
  pick(tab, "net")
  enter(tab, "Whole digits", "2")
  expect verdicts(tab) == ["nf/net: Breaks, can't convert", "nf/gross: Changes meaning"]
  rule = "and has to be a number of up to 2 digits and 2 decimals."
  expect tab.texts(css(".finding.stuck dd")) == [
    "Passes.",
    "Fails. nf/net is “999”, {rule}",
    "Stops. Once converted, nf/net is “999”, {rule}",
  ]
  expect tab.has_text(css(".finding.stuck .misreading"), "What's sent as nf/gross is now read as")
  tab.click("Change notice")
  expect tab.count(css("section.stuck .misreading")) == 1
}

test "a field is moved by dragging, and by the keys" {
  tab = open_tab("/")
  tab.drag(css(".field-row .name", text: "number"), css(".field-row .name", text: "issuer"))
  expect verdicts(tab).has("invoice/issuer/number: Breaks, converts")
  tab.press_in(css("[role=tree]"), "alt+shift+left")
  expect tab.count(css(".finding")) == 6
}

test "putting siblings in another order breaks nothing" {
  tab = open_tab("/")
  pick(tab, "issued_on")
  tab.press("alt+shift+up")
  expect tab.texts(css(".field-row .name"))[..3] == ["invoice", "issued_on", "number"]
  expect tab.count(css(".finding")) == 6
}

test "each value has a switch for being an amount, which follows its decimals until it's set" {
  tab = open_tab("/")
  pick(tab, "item")
  expect not tab.is_visible("Is an amount")
  pick(tab, "price")
  tab.type("Kind", "Text")
  expect tab.is_checked("Is an amount")
  pick(tab, "number")
  expect not tab.is_checked("Is an amount")
  enter(tab, "Decimals", "1")
  expect tab.is_checked("Is an amount")
  tab.click("Is an amount")
  enter(tab, "Decimals", "2")
  expect not tab.is_checked("Is an amount")
  for _ in 0..2 { tab.click("Undo") }
  expect tab.is_checked("Is an amount") and tab.value("Decimals") == "1"
}

fn flip_both(tab: BrowserTab) {
  for name in ["rate", "series"] {
    pick(tab, name)
    tab.click("Is an amount")
  }
}

test "the switches decide the verdicts, and are saved and published with the draft" {
  set_time_limit(120s)
  tab = open_sketches(`i { rate series item+ { sku } }`, `i { item+ { sku rate series } }`)
  expect verdicts(tab) == ["i/item/rate: Breaks, can't convert", "i/item/series: Breaks, converts"]
  flip_both(tab)
  traded: List<Text> = ["i/item/series: Breaks, can't convert", "i/item/rate: Breaks, converts"]
  expect verdicts(tab) == traded

  save(tab)
  flip_both(tab)
  open_saved(tab)
  expect verdicts(tab) == traded

  tab.click("Publish version 2")
  tab.click("Publish")
  flip_both(tab)
  expect verdicts(tab) == [] and not tab.is_checked("Is an amount")
  tab.click("Change notice")
  expect tab.count(css(".mappings")) == 0
  tab.type("Notice for", "Version 2")
  expect tab.texts(css("section.stuck h4")) == ["i/item/series"]
  expect tab.texts(css("section.converts h4")) == ["i/item/rate"]
}
