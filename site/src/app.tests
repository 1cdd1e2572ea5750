import test_tabs { css, open_tab }

with test_tabs

test "the outline shows the draft, and marks what it has changed" {
  tab = open_tab("/")
  expect tab.texts(css(".field-row:has(.mark) .name"))
    == ["cnpj", "contact", "email", "ncm", "delivery", "remarks"]
  expect tab.texts(css(".field-row:has(.stuck) .name")) == ["ncm", "delivery"]
  tab.click("Version 1")
  expect tab.texts(css(".field-row:has(.mark) .name"))
    == ["cnpj", "email", "ncm", "delivery", "notes"]
}
