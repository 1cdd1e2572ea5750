// Which of the page's screens is showing.

pub table Screen | label: Str {
  draft          | "Draft"
  invoices       | "Invoices"
  notice         | "Change notice"
}

pub var shown = Screen.draft

pub fn show(screen: Screen) { @shown = screen }
