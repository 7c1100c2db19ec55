// Which part of the page is showing.

pub table Screen | label: Str {
  cutting        | "Cutting table"
  pieces         | "Pieces"
  seams          | "Seams"
  order          | "Order"
}

pub var current = Screen.cutting

pub fn show(screen: Screen) { @current = screen }
