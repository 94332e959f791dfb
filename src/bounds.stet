// The forms and the range that a column or an expression may have.
import bytes { Bytes }
import ./number
import ./range { Range }
import ./value { Row, Value }

// Each value has one of four forms. A numeral is a text that reads as a number, and a word is any
// other text.
pub data Bounds {
  has_null: Bool = false,
  numbers: Range = range.empty,
  numerals: Range = range.empty,
  has_words: Bool = false,
}

pub Bounds is Bytes

pub const nothing = Bounds {}

pub const anything = Bounds {
  has_null: true,
  numbers: range.all,
  numerals: range.all,
  has_words: true,
}

pub fn Bounds.has(self, value: Value) -> Bool {
  match value {
    :null => @has_null
    :number(a) => @numbers.has(a)
    :text(text) => if number.convert(text) is some(a) { @numerals.has(a) } else { @has_words }
  }
}

pub fn Bounds.has_text(self) -> Bool { @has_words or not @numerals.is_empty() }

pub fn Bounds.is_empty(self) -> Bool { not @has_null and @numbers.is_empty() and not @has_text() }

// The numbers that these values are, or spell.
pub fn Bounds.readings(self) -> Range { @numbers.union(@numerals) }

pub fn just(value: Value) -> Bounds {
  claim result.has(value)

  match value {
    :null => Bounds { has_null: true }
    :number(a) => Bounds { numbers: range.just(a) }
    :text(text) => match number.convert(text) {
      some(a) => Bounds { numerals: range.just(a) }
      none => Bounds { has_words: true }
    }
  }
}

pub fn Bounds.union(self, other: Bounds) -> Bounds {
  claim every value: Value {
    if @has(value) or other.has(value) { result.has(value) }
  }

  Bounds {
    has_null: @has_null or other.has_null,
    numbers: @numbers.union(other.numbers),
    numerals: @numerals.union(other.numerals),
    has_words: @has_words or other.has_words,
  }
}

pub fn Bounds.intersection(self, other: Bounds) -> Bounds {
  claim every value: Value {
    if @has(value) and other.has(value) { result.has(value) }
  }

  Bounds {
    has_null: @has_null and other.has_null,
    numbers: @numbers.intersection(other.numbers),
    numerals: @numerals.intersection(other.numerals),
    has_words: @has_words and other.has_words,
  }
}

pub spec fn is_within(row: [Value], columns: [Bounds]) -> Bool {
  row.size == columns.size and every i in 0..row.size { columns[i].has(row[i]) }
}

pub fn covers(columns: [Bounds], row: [Value]) -> Bool {
  claim result == is_within(row, columns)

  row.size == columns.size and every i in 0..row.size { columns[i].has(row[i]) }
}

// Makes room in the columns' bounds for a new row.
pub fn widen(edit columns: List<Bounds>, row: [Value]) {
  require row.size == columns.size
  claim is_within(row, columns)
  claim every other: Row {
    if is_within(other, old columns) { is_within(other, columns) }
  }

  for i, value in row {
    if not columns[i].has(value) { columns[i] = columns[i].union(just(value)) }
  }
}

pub fn widen_for_all(edit columns: List<Bounds>, rows: [Row]) {
  claim columns.size == old columns.size and every row in rows { is_within(row, columns) }
  claim every other: Row {
    if is_within(other, old columns) { is_within(other, columns) }
  }

  for row in rows { widen(edit columns, row) }
}

// Such as "-1 to 4.5 in steps of 0.01 but not 0, or NULL".
pub fn Bounds.describe(self) -> Text {
  var forms = List<Text>()
  if not @numbers.is_empty() { forms.push(describe_range(@numbers)) }
  if not @numerals.is_empty() { forms.push("text that reads as {describe_range(@numerals)}") }
  if @has_words { forms.push("text that isn't a number") }
  if @has_null { forms.push("NULL") }
  if forms.is_empty() { "no values" } else { forms.join(", or ") }
}

fn describe_range(numbers: Range) -> Text {
  if numbers.low == numbers.high { return number.format(numbers.low) }

  var text = "{number.format(numbers.low)} to {number.format(numbers.high)}"
  if numbers.places < number.max_places {
    text.add(" in steps of {number.format(number.step(numbers.places))}")
  }

  if numbers.low < 0 < numbers.high and not numbers.has_zero { text.add(" but not 0") }
  text
}
