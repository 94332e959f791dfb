// What a cell holds, and what an expression gives.
import bytes { Bytes }
import ./number { Number }

pub type Value = null | number(Number) | text(Text)
pub Value is Bytes

pub type Row = List<Value>

// The type of a column. Either kind may hold NULL.
pub type Kind = number | text

pub fn Value.kind(self) -> Kind? {
  match self {
    :null => none
    :number(_) => :number
    :text(_) => :text
  }
}

// The number that a value is, or that its text converts to.
pub fn Value.reading(self) -> Number? {
  match self {
    :null => none
    :number(a) => a
    :text(text) => number.convert(text)
  }
}

pub type Order = less | equal | greater

pub fn order_of_numbers(a: Number, b: Number) -> Order {
  if a < b { :less } else if a == b { :equal } else { :greater }
}

// Returns none if either side is NULL. Text goes by its bytes, and comes after every number.
pub fn Value.order(self, other: Value) -> Order? {
  match (self, other) {
    (:null, _) | (_, :null) => none
    (:number(a), :number(b)) => order_of_numbers(a, b)
    (:number(_), :text(_)) => :less
    (:text(_), :number(_)) => :greater
    (:text(a), :text(b)) => if a < b { :less } else if a == b { :equal } else { :greater }
  }
}

// The value as a query would spell it.
pub fn Value.literal(self) -> Text {
  match self {
    :null => "NULL"
    :number(a) => number.format(a)
    :text(text) => "'{text.replace("'", "''")}'"
  }
}
