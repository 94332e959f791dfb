// Splits a script into tokens. Keywords and names ignore ASCII case, so they come out in lower
// case.
import scan
import ./number { Number }

// Something wrong in a script, at a byte offset.
pub data Mistake { at: Size, message: Text }

pub data Name { at: Size, text: Text }

pub type Token = keyword(Text) | name(Text) | number(Number) | text(Text) | symbol(Text) | end

// Words that have to be in double quotes to be used as names. The joins and clauses that skid
// doesn't have are here too, so that `FROM a LEFT JOIN b` can't be read as giving `a` an alias.
const reserved: List<Text> = [
  "and", "anti", "as", "between", "case", "cross", "distinct", "else", "end", "from", "full",
  "group", "having", "inner", "is", "join", "left", "limit", "natural", "not", "null", "on", "or",
  "order", "outer", "right", "select", "semi", "then", "union", "when", "where",
]

// A symbol comes before any that it starts with.
const symbols: List<Text> = [
  "<=", ">=", "<>", "!=", "<", ">", "=", "+", "-", "*", "/", "(", ")", ",", ".", ";",
]

const line_ends = ascii_set("\r\n")
const word_bytes = ascii_set_where(c => c is 'a'..='z' | 'A'..='Z' | '0'..='9' | '_')
const number_bytes = ascii_set_where(c => c is 'a'..='z' | 'A'..='Z' | '0'..='9' | '_' | '.')

pub type Tokens { items: List<(Size, Token)>, position: Size = 0 }

pub fn split(script: Str) -> Tokens {
  var input = scan.new(script), items = List<(Size, Token)>()
  while input.skip_to_token() is some(first) {
    at = input.offset()
    if input.eat("--") {
      _ = input.eat_until_one_of(line_ends)  // scan's own comments would run on past a lone CR.
    } else {
      items.push((at, read_token(edit input, first)))
    }
  }

  items.push((script.size, :end))
  Tokens { items }
}

fn read_token(edit input: scan.Scanner, first: u8) -> Token {
  at = input.offset()
  if first.is_digit() or (first == '.' and input.rest.get(1) is some('0'..='9')) {
    digits = eat_number(edit input)
    return :number(number.parse(digits) else fail Mistake {
      at,
      message: "{digits} isn't a number with at most 14 digits before its point and 12 after",
    })
  }

  if word_bytes.has(first) {
    word = input.eat_while(word_bytes).lower_ascii()
    return if reserved.has(word) { :keyword(word) } else { :name(word) }
  }

  if input.eat("'") { return :text(read_quoted(edit input, '\'', at)) }
  if input.eat("\"") { return :name(read_quoted(edit input, '"', at).lower_ascii()) }
  for symbol in symbols {
    if input.eat(symbol) { return :symbol(symbol) }
  }

  fail Mistake { at, message: "unexpected character" }
}

// Letters are taken too, so that `1x` isn't read as two tokens.
fn eat_number(edit input: scan.Scanner) -> Str {
  at = input.offset()
  start = input.eat_while(number_bytes)
  if start.bytes.last() is some('e' | 'E') and (input.eat("+") or input.eat("-")) {
    input.skip_while(number_bytes)
  }

  input.text_since(at)
}

// Reads up to the closing quote. Two quotes in a row stand for one.
fn read_quoted(edit input: scan.Scanner, quote: Ascii, at: Size) -> Text {
  mark = "{Char(quote)}"
  var text = ""
  loop {
    text.add(input.eat_until(quote))
    if not input.eat(mark) { fail Mistake { at, message: "this quote is never closed" } }
    if not input.eat(mark) { return text }
    text.add(mark)
  }
}

// A name as a script has to spell it.
pub fn spell(name: Str) -> Text {
  is_plain = name.get(0) is some(first)
    and not first.is_digit()
    and name.bytes.all(byte => word_bytes.has(byte))
    and not reserved.has(name.lower_ascii())
  if is_plain { name } else { "\"{name.replace("\"", "\"\"")}\"" }
}

// Where the next token starts.
pub fn Tokens.at(self) -> Size { @items[@position].0 }

pub fn Tokens.peek(self) -> read Token { @items[@position].1 }

// The next token that isn't an opening parenthesis.
pub fn Tokens.peek_inside(self) -> read Token {
  var position = @position
  while @items[position].1 is :symbol("(") { position += 1 }
  @items[position].1
}

pub fn Tokens.advance(edit self) {
  if @peek() is not :end { @position += 1 }
}

// Consumes a keyword, a symbol, or a word such as VALUES that may also be a name.
pub fn Tokens.eat(edit self, word: Str) -> Bool {
  is_next = match @peek() {
    :keyword(text) | :symbol(text) => text == word
    :name(text) => text == word and spell(text) == text
    else => false
  }

  if is_next { @advance() }
  is_next
}

pub fn Tokens.need(edit self, word: Str) {
  if not @eat(word) { fail @expected(word.upper_ascii()) }
}

pub fn Tokens.name(edit self) -> Name {
  :name(text) = @peek() else fail @expected("a name")
  name = Name { at: @at(), text }
  @advance()
  name
}

pub fn Tokens.whole_number(edit self) -> Size {
  if @peek() is :number(a) and a % number.one == 0 {
    @advance()
    return Size(a / number.one)
  }

  fail @expected("a whole number")
}

pub fn Tokens.expected(self, what: Str) -> Mistake {
  found = match @peek() {
    :keyword(text) | :symbol(text) => text.upper_ascii()
    :name(text) => spell(text)
    :number(a) => number.format(a)
    :text(_) => "a text"
    :end => "the end"
  }

  Mistake { at: @at(), message: "expected {what}, but found {found}" }
}
