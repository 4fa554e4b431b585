// Which of the page's screens is showing.

pub table Screen | label: Str {
  plan           | "Plan"
  traffic        | "Traffic"
  suppliers      | "Suppliers"
}

pub var current = Screen.plan

pub fn show(next: Screen) { @current = next }
