// Steps that several page tests take.
import test_tabs { BrowserTab, css }

// Selects a field in the outline, by a name that only it has.
pub fn pick(tab: BrowserTab, name: Str) { tab.click(css(".field-row .name", text: name)) }

pub fn enter(tab: BrowserTab, label: Str, text: Str) {
  tab.type(label, text)
  tab.press("tab")
}

// Each finding's path and verdict.
pub fn verdicts(tab: BrowserTab) -> List<Text> {
  labels = tab.texts(css(".finding .verdict"))
  paths = tab.texts(css(".finding h3"))
  List.filled_by(paths.size, at => "{paths[at]}: {labels[at]}")
}
