// Splits the text of a condition, or of a macro that one may use, into tokens.
import ./numbers { Number }

// The longer spellings come first, so that the first match is the right one. A precedence of 0
// means that the symbol isn't a binary operator.
pub table Symbol | spelling: Str | precedence: Int {
  logical_or     | "||"          | 1
  logical_and    | "&&"          | 2
  equal          | "=="          | 6
  not_equal      | "!="          | 6
  at_most        | "<="          | 7
  at_least       | ">="          | 7
  shift_left     | "<<"          | 8
  shift_right    | ">>"          | 8
  bit_or         | "|"           | 3
  bit_xor        | "^"           | 4
  bit_and        | "&"           | 5
  less           | "<"           | 7
  greater        | ">"           | 7
  plus           | "+"           | 9
  minus          | "-"           | 9
  times          | "*"           | 10
  divide         | "/"           | 10
  remainder      | "%"           | 10
  logical_not    | "!"           | 0
  bit_not        | "~"           | 0
  open           | "("           | 0
  close          | ")"           | 0
  question       | "?"           | 0
  colon          | ":"           | 0
}

// `other` is anything that a condition can't hold, such as 1.5. Most macros are never used in a
// condition, so it's only a mistake once it's evaluated.
pub type Token = number(Number) | name(Text) | symbol(Symbol) | other(Text)

// What a macro's name may have, in a source, a condition or the manifest.
pub const name_bytes = ascii_set_where(c => c is 'a'..='z' | 'A'..='Z' | '0'..='9' | '_')
const number_bytes = ascii_set_where(c => c is 'a'..='z' | 'A'..='Z' | '0'..='9' | '_' | '.')
const integer_suffixes = ascii_set("uUlL")

// Returns the identifier that `text` begins with, which is empty if there's none, and the rest.
pub fn cut_name(text: [u8]) -> (Text, [u8]) {
  end = if text.first() is some('0'..='9') { 0 } else { text.skip(0, name_bytes) }
  (text[..end].utf8_lossy(), text[end..])
}

pub fn split(text: [u8]) -> List<Token> {
  var found = List<Token>(), rest = text.trim_start()
  while not rest.is_empty() {
    (token, size) = first_token(rest)
    found.push(token)
    rest = rest[size..].trim_start()
  }

  found
}

// Returns the token and its size in bytes.
fn first_token(text: [u8]) -> (Token, Int) {
  if text[0].is_digit() {
    word = text[..text.skip(0, number_bytes)]
    value = parse_integer(word) else return (:other(word.utf8_lossy()), word.size)
    return (:number(value), word.size)
  }

  (name, rest) = cut_name(text)
  if not name.is_empty() { return (:name(name), text.size - rest.size) }
  for symbol in Symbol.all {
    if text.starts_with(symbol.spelling) { return (:symbol(symbol), symbol.spelling.size) }
  }

  (:other(text.utf8_lossy()), text.size)
}

fn parse_integer(word: [u8]) -> Number? {
  digits = word.trim_end_chars(integer_suffixes)
  is_decimal = not digits.starts_with("0")
  value = if digits.starts_with("0x") or digits.starts_with("0X") {
    try digits[2..].parse_digits_u64(16)
  } else {
    try digits.parse_digits_u64(if is_decimal { 10 } else { 8 })
  }

  if word.has('u') or word.has('U') { return :unsigned(value) }
  if Int.of(value) is some(small) { return :signed(small) }

  // C gives a decimal this large no type.
  if is_decimal { none } else { :unsigned(value) }
}

expect split("A<=0x1F") == [:name("A"), :symbol(:at_most), :number(:signed(31))]
expect split(" 010 7u 0 ") == [:number(:signed(8)), :number(:unsigned(7)), :number(:signed(0))]
expect split("1.5 09 \"a\" b") == [:other("1.5"), :other("09"), :other("\"a\" b")]
expect split("9223372036854775808") == [:other("9223372036854775808")]
expect split("0x8000000000000000") == [:number(:unsigned(1 << 63))]
expect split("18446744073709551616u") == [:other("18446744073709551616u")]
