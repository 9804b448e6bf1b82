fn number(text: Str) -> Number {
  var macros = Macros {}
  for (name, body) in [("TWO", "2"), ("SUM", "1 + TWO"), ("SELF", "SELF + 1"), ("HALF", "0.5")] {
    macros.defined[name] = :plain(tokens.split(body))
  }

  macros.defined["MAX"] = :with_parameters
  value_of(tokens.split(text), macros)
}

fn value(text: Str) -> Int {
  :signed(found) = number(text) else panic("{text} is unsigned")
  found
}

fn complaint(text: Str) -> Text {
  _ = is_true(tokens.split(text), Macros {}) catch e { return e.message }
  "none"
}

test "operators bind as they do in C" {
  expect value("1 + 2 * 3") == 7 and value("(1 + 2) * 3") == 9 and value("7 - 2 - 1") == 4
  expect value("1 << 2 + 1") == 8 and value("6 & 2 == 2") == 0 and value("1 | 6 ^ 3 & 2") == 5
  expect value("1 || 0 && 0") == 1 and value("0 ? 1 : 0 ? 2 : 3") == 3
  expect value("-7 / 2") == -3 and value("-7 % 2") == -1 and value("!~-1") == 1
}

test "an unsigned number wraps, and makes the other operand unsigned" {
  most = Number.unsigned(u64.max_value())
  expect number(each("~0u", "-1u", "0u - 1", "-1 + 0u", "-1 / 1u", "1 ? -1 : 0u")) == most
  expect number("~0u * ~0u") == :unsigned(1) and number("3u << 63") == :unsigned(1 << 63)

  // So does one that's passed over.
  expect number("1 ? -1 : 1 / 0u") == most and number("0 ? 1u << 64 : -1") == most
}

test "a comparison is signed, and a shift has the type of its left side" {
  expect value("(1u < 2u) - 2") == -1 and value("!0u - 2") == -1 and value("-2 >> 1u") == -1
  expect value(each("1 ? -1 : 0u < 1u", "1 ? -1 : 1 << 1u", "1 ? -1 : 1u && 1u")) == -1
}

test "a macro stands for its tokens, and an unknown name for 0" {
  expect value("SUM * 3") == 7 and value("SELF") == 1 and value("UNKNOWN") == 0
  expect value("defined TWO + defined(MAX) + defined(HALF) + defined UNKNOWN") == 3
  expect value("HALF > 0") fails InvalidCondition { message: "unexpected 0.5" }
}

test "an operand that's passed over isn't evaluated" {
  expect value("0 && 1 / 0") == 0 and value("1 || 1 / 0") == 1 and value("1 ? 2 : 1 / 0") == 2
  expect value("defined __VERSION__ && __VERSION__ > 300") == 0
}

test "a macro with arguments is refused even in an operand that's passed over" {
  expect value(each("0 && MAX(1)", "1 || MAX(1)", "1 ? 2 : MAX(1)")) fails InvalidCondition {
    message: "MAX(…) has arguments, which the watcher doesn't evaluate",
  }
}

test "what can't be evaluated is refused, and not guessed" {
  expect complaint("") == "it ends too soon" and complaint("(1") == "it ends too soon"
  expect complaint("1 2") == "unexpected 2" and complaint("defined") == "`defined` needs a name"
  expect complaint("1 % 0") == "1 % 0 is out of range"
  expect complaint("1 << 64") == "1 << 64 is out of range"
  expect complaint("1 << 63u") == "1 << 63u is out of range"
  expect complaint(each("1u << 64", "1u >> -1", "1u >> ~0u", "1u / 0", "1 % 0u"))
    .ends_with("out of range")
  expect complaint("0x7fffffffffffffff + 1") == "9223372036854775807 + 1 is out of range"
  expect complaint("MAX(1)").starts_with("MAX(…) has arguments")
  expect complaint("__VERSION__ > 300").starts_with("the compiler may define __VERSION__")
  expect complaint(each("(", "!", "1?").repeat(1000)) == "it's nested too deeply"
}

test "macros that multiply are refused" {
  var macros = Macros {}
  for n in 0..60 {
    macros.defined["M{n}"] = :plain(tokens.split("M{n + 1} M{n + 1}"))
  }

  macros.defined["M60"] = :plain(tokens.split(each("+ 1", "")))
  expect is_true([:name("M0")], macros) fails InvalidCondition {
    message: "its macros make it too long",
  }
}

test "no tokens make it panic" (condition: List<Token>, macros: Macros) {
  _ = is_true(condition, macros) catch _ { false }
}

test "no operands make an operator panic" (left: Number, symbol: Symbol, right: Number) {
  if symbol.precedence > 0 { _ = numbers.apply(left, symbol, right) }
}
