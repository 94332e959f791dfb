// Parses formulas, whose names and types haven't been checked yet.
import ./expr { Binary, Comparison, Form, Unary }
import ./number { Places }
import ./summary { Function }
import ./tokens { Mistake, Name, Tokens }
import ./value { Value }

// Everything that walks a formula recurses, so this keeps it all within the stack.
const max_height = 500

pub type Formula { pub readonly at: Size, pub readonly shape: Shape, height: Int }

pub type Shape =
  | constant(Value)
  | column(table: Text?, name: Text)
  | unary(Unary, Formula)
  | binary(Binary, Formula, Formula)
  | choice(Formula, Formula, Formula)
  | fallback(Formula, Formula)
  | compare(Comparison, Formula, Formula)
  | has_form(Form, Formula)
  | both(Formula, Formula)
  | either(Formula, Formula)
  | opposite(Formula)
  | summary(Function, Formula)

// How tightly each operator binds.
pub const or_level = 1
pub const and_level = 2
const not_level = 3
const compare_level = 4
pub const sum_level = 5
pub const product_level = 6
const sign_level = 7

pub fn parse(edit input: Tokens) -> Formula {
  at = input.at()
  parse_from(edit input, or_level) catch TooDeep {} { fail too_deep(at) }
}

fn too_deep(at: Size) -> Mistake { Mistake { at, message: "this formula is nested too deeply" } }

fn make(at: Size, take shape: Shape) -> Formula {
  below = match shape {
    :constant(_) | :column(_, _) => 0
    :unary(_, a) | :has_form(_, a) | :opposite(a) | :summary(_, a) => a.height
    :binary(_, a, b) | :compare(_, a, b) => max(a.height, b.height)
    :fallback(a, b) | :both(a, b) | :either(a, b) => max(a.height, b.height)
    :choice(when, a, b) => max(when.height, max(a.height, b.height))
  }

  if below >= max_height { fail too_deep(at) }
  Formula { at, shape, height: below + 1 }
}

// The summaries in a formula, without any that are inside another.
pub fn Formula.summaries(self) -> List<(Function, Formula)> {
  match @shape {
    :constant(_) | :column(_, _) => []
    :summary(function, operand) => [(function, operand)]
    :unary(_, a) | :has_form(_, a) | :opposite(a) => a.summaries()
    :binary(_, a, b) | :compare(_, a, b) => a.summaries() + b.summaries()
    :fallback(a, b) | :both(a, b) | :either(a, b) => a.summaries() + b.summaries()
    :choice(when, a, b) => when.summaries() + a.summaries() + b.summaries()
  }
}

// Parses a formula whose operators bind at least as tightly as `level`.
fn parse_from(edit input: Tokens, level: Int) -> Formula {
  max_depth 2 * max_height

  at = input.at()
  var left = parse_operand(edit input)
  loop {
    shape: Shape = if level <= or_level and input.eat("or") {
      :either(left, parse_from(edit input, and_level))
    } else if level <= and_level and input.eat("and") {
      :both(left, parse_from(edit input, not_level))
    } else if level <= compare_level and eat_comparison(edit input) is some(comparison) {
      :compare(comparison, left, parse_from(edit input, sum_level))
    } else if level <= compare_level and input.eat("is") {
      :has_form(parse_form(edit input), left)
    } else if level <= compare_level and input.eat("between") {
      parse_between(edit input, left)
    } else if level <= compare_level and input.eat("not") {
      input.need("between")
      :opposite(make(at, parse_between(edit input, left)))
    } else if level <= sum_level and input.eat("+") {
      :binary(:arithmetic(:add), left, parse_from(edit input, product_level))
    } else if level <= sum_level and input.eat("-") {
      :binary(:arithmetic(:subtract), left, parse_from(edit input, product_level))
    } else if level <= product_level and input.eat("*") {
      :binary(:arithmetic(:multiply), left, parse_from(edit input, sign_level))
    } else if level <= product_level and input.eat("/") {
      :binary(:arithmetic(:divide), left, parse_from(edit input, sign_level))
    } else {
      return left
    }

    left = make(at, shape)
  }
}

fn eat_comparison(edit input: Tokens) -> Comparison? {
  :symbol(symbol) = input.peek() else return none
  comparison = match symbol {
    "<" => Comparison { less: true }
    "<=" => Comparison { less: true, equal: true }
    "=" => Comparison { equal: true }
    "<>" | "!=" => Comparison { less: true, greater: true }
    ">=" => Comparison { equal: true, greater: true }
    ">" => Comparison { greater: true }
    else => return none
  }

  input.advance()
  comparison
}

fn parse_form(edit input: Tokens) -> Form {
  is_negated = input.eat("not")
  if input.eat("null") {
    return if is_negated { :not_null } else { :null }
  }

  if input.eat("number") {
    return if is_negated { :not_number } else { :number }
  }

  fail input.expected("NULL or NUMBER")
}

fn parse_between(edit input: Tokens, subject: Formula) -> Shape {
  low = parse_from(edit input, sum_level)
  input.need("and")
  high = parse_from(edit input, sum_level)

  // The subject is copied, so it counts twice. Otherwise nesting could double the size at each
  // level.
  doubled = Formula { ..subject, height: 2 * subject.height }
  :both(
    make(subject.at, :compare(Comparison { equal: true, greater: true }, doubled, low)),
    make(subject.at, :compare(Comparison { less: true, equal: true }, doubled, high)),
  )
}

fn parse_operand(edit input: Tokens) -> Formula {
  at = input.at()
  if input.eat("not") {
    return make(at, :opposite(parse_from(edit input, not_level)))
  }

  if input.eat("null") { return make(at, :constant(:null)) }
  if input.eat("case") { return parse_case(edit input) }
  if input.eat("(") {
    inner = parse_from(edit input, or_level)
    input.need(")")
    return inner
  }

  if input.eat("-") {
    operand = parse_from(edit input, sign_level)
    if operand.shape is :constant(:number(a)) { return make(at, :constant(:number(-a))) }
    return make(at, :unary(:negate, operand))
  }

  constant: Value = match input.peek() {
    :number(a) => :number(a)
    :text(text) => :text(text)
    :name(_) => return make(at, parse_named(edit input))
    else => fail input.expected("a value")
  }

  input.advance()
  make(at, :constant(constant))
}

fn parse_named(edit input: Tokens) -> Shape {
  name = input.name()
  if input.eat(".") { return :column(name.text, input.name().text) }
  if not input.eat("(") { return :column(none, name.text) }

  shape = parse_arguments(edit input, name)
  input.need(")")
  shape
}

fn parse_arguments(edit input: Tokens, function: Name) -> Shape {
  match function.text {
    "abs" => :unary(:abs, parse_from(edit input, or_level))
    "sqrt" => :unary(:square_root, parse_from(edit input, or_level))
    "round" => {
      operand = parse_from(edit input, or_level)
      :unary(:round(if input.eat(",") { parse_places(edit input) } else { 0 }), operand)
    }
    "cast" => {
      operand = parse_from(edit input, or_level)
      input.need("as")
      input.need("number")
      :unary(:to_number, operand)
    }
    "nullif" => {
      operand = parse_from(edit input, or_level)
      input.need(",")
      :binary(:null_if, operand, parse_from(edit input, or_level))
    }
    "coalesce" => {
      var choices = parse_from(edit input, or_level)
      while input.eat(",") {
        choices = make(function.at, :fallback(choices, parse_from(edit input, or_level)))
      }

      choices.shape
    }
    else => parse_summary(edit input, function)
  }
}

fn parse_summary(edit input: Tokens, name: Name) -> Shape {
  if name.text == "count" and input.eat("*") {
    return :summary(:count_rows, make(name.at, :constant(:null)))
  }

  function = Function.from_name(name.text)
  if function is some(known) and known is not :count_rows {
    return :summary(known, parse_from(edit input, or_level))
  }

  fail Mistake { at: name.at, message: "there's no function {name.text}" }
}

fn parse_places(edit input: Tokens) -> Places {
  at = input.at()
  Places.of(input.whole_number())
    else fail Mistake { at, message: "a number has at most 12 places" }
}

fn parse_case(edit input: Tokens) -> Formula {
  var branches = List<(Formula, Formula)>()
  input.need("when")
  loop {
    when = parse_from(edit input, or_level)
    input.need("then")
    branches.push((when, parse_from(edit input, or_level)))
    if not input.eat("when") { break }
  }

  var rest = make(input.at(), :constant(:null))
  if input.eat("else") { rest = parse_from(edit input, or_level) }
  input.need("end")
  while branches.pop() is some((when, then)) { rest = make(when.at, :choice(when, then, rest)) }
  rest
}
