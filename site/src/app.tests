import test_tabs { css, open_tab }

with test_tabs

test "the outline shows the draft, and marks what it has changed" {
  tab = open_tab("/")
  expect tab.texts(css(".field-row:has(.mark) .name"))
    == ["cnpj", "contact", "email", "ncm", "delivery", "remarks"]
  expect tab.texts(css(".field-row:has(.stuck) .name")) == ["ncm", "delivery"]
  tab.click("Version 1")
  expect tab.texts(css(".field-row:has(.mark) .name"))
    == ["cnpj", "email", "ncm", "delivery", "notes"]
}

test "the outline says which fields are optional, repeating or either-or" {
  tab = open_tab("/")
  names = tab.texts(css(".field-row:has(.trait) .name"))
  traits = tab.texts(css(".trait"))
  expect List.filled_by(names.size, at => "{names[at]} {traits[at]}") == [
    "tax_id either-or",
    "contact optional",
    "email optional",
    "item repeats",
    "delivery optional",
    "payment either-or",
    "remarks optional",
  ]
}

test "every screen fits a phone" {
  tab = open_tab("/")
  tab.resize(360, 740)
  tab.click(css(".field-row .name", text: "number"))
  for screen in ["Draft", "Invoices", "Change notice"] {
    tab.click(screen)
    expect not tab.overflows_horizontally(css("html"))
  }
}

test "no run of clicks and typing makes the page panic" {
  set_time_limit(120s)
  open_tab("/").run_random_steps(80)
}
