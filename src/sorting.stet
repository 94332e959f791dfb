// ORDER BY.
import ./value { Row }

pub data SortKey { output: Size, is_descending: Bool }

// Rows that tie stay in the order that they came.
pub fn sort(edit rows: [Row], order: [SortKey]) {
  if not order.is_empty() { rows.sort_with((a, b) => sorts_before(a, b, order)) }
}

// NULL comes last, in either direction.
fn sorts_before(a: Row, b: Row, order: [SortKey]) -> Bool {
  for key in order {
    match a[key.output].order(b[key.output]) {
      some(:less) => return not key.is_descending
      some(:greater) => return key.is_descending
      some(:equal) => {}
      none => if a[key.output] != b[key.output] { return b[key.output] is :null }
    }
  }

  false
}
