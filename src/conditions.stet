// Evaluates the condition of an #if as C does.
import ./numbers { Number, truth }
import ./tokens { Symbol, Token }

pub type Macro = plain(List<Token>) | with_parameters

// `undefined` has the names that the compiler is known to lack. A source may still define them.
pub data Macros { defined: Map<Text, Macro> = Map(), undefined: List<Text> = [] }

// Whether it would be a guess to say that this name isn't defined. Only GL_ names are suspected,
// since include guards often begin with __.
fn Macros.may_have_missed(self, name: Str) -> Bool {
  name.starts_with("GL_") and not @defined.has(name) and not @undefined.has(name)
}

// Whether it would be a guess to count this name as 0.
fn Macros.may_have_value(self, name: Str) -> Bool {
  (name == "true" or name.starts_with("__") or name.starts_with("GL_")) and not @undefined.has(name)
}

pub data InvalidCondition { message: Text }

pub fn is_true(condition: [Token], macros: Macros) -> Bool {
  value = value_of(condition, macros) catch TooDeep {} { fail invalid("it's nested too deeply") }
  value.is_true()
}

fn invalid(message: Str) -> InvalidCondition { InvalidCondition { message } }

fn value_of(condition: [Token], macros: Macros) -> Number {
  var substitution = Substitution {}
  substitution.add(condition, macros)
  var parser = Parser { input: substitution.output, macros }
  value = parser.choice(true)
  if parser.at < parser.input.size { fail parser.unexpected() }
  value
}

// `in_use` has the macros that are being replaced, which stand for themselves if they turn up
// again.
type Substitution { output: List<Token> = [], in_use: List<Text> = [], tokens_read: Int = 0 }

// A few macros that each name the next one twice would otherwise use up all the memory.
const max_tokens = 100_000

// Replaces each `defined` with 0 or 1, and each macro with its tokens.
fn Substitution.add(edit self, input: [Token], macros: Macros) {
  max_depth 200

  @tokens_read += input.size
  if @tokens_read > max_tokens { fail invalid("its macros make it too long") }
  var rest = input
  while rest.first() is some(token) {
    rest = rest[1..]
    match token {
      :name("defined") => {
        (name, size) = operand_of_defined(rest)
        answer = Token.number(truth(macros.defined.has(name)))

        // Only the parser can tell whether the answer is used. If so, it refuses the name.
        @output.push(if macros.may_have_missed(name) { :name(name) } else { answer })
        rest = rest[size..]
      }
      :name(name) if macros.defined.get(name) is some(:plain(body)) and not @in_use.has(name) => {
        @in_use.push(name)
        @add(body, macros)
        _ = @in_use.pop()
      }
      else => @output.push(token)
    }
  }
}

// Returns the name, and how many tokens it takes with its parentheses.
fn operand_of_defined(input: [Token]) -> (Text, Int) {
  match input {
    [:name(name), ..] => (name, 1)
    [:symbol(:open), :name(name), :symbol(:close), ..] => (name, 3)
    else => fail invalid("`defined` needs a name")
  }
}

// Its methods take `is_used`, which is false for an operand that &&, || or ?: passes over. Such an
// operand has to be well formed, but it may divide by zero.
type Parser { input: List<Token>, macros: read Macros, at: Size = 0 }

fn Parser.eat(edit self, symbol: Symbol) -> Bool {
  is_next = @input.get(@at) is some(:symbol(next)) and next == symbol
  if is_next { @at += 1 }
  is_next
}

fn Parser.unexpected(self) -> InvalidCondition {
  match @input.get(@at) {
    none => invalid("it ends too soon")
    some(:number(value)) => invalid("unexpected {value.spelling()}")
    some(:symbol(symbol)) => invalid("unexpected {symbol.spelling}")
    some(:name(text) | :other(text)) => invalid("unexpected {text}")
  }
}

fn Parser.choice(edit self, is_used: Bool) -> Number {
  max_depth 200

  test_value = @binary(1, is_used)
  if not @eat(:question) { return test_value }
  if_true = @choice(is_used and test_value.is_true())
  if not @eat(:colon) { fail @unexpected() }
  if_false = @choice(is_used and not test_value.is_true())
  if test_value.is_true() { if_true.beside(if_false) } else { if_false.beside(if_true) }
}

fn Parser.binary(edit self, min_precedence: Int, is_used: Bool) -> Number {
  max_depth 200

  var left = @operand(is_used)
  while @input.get(@at) is some(:symbol(symbol)) and symbol.precedence >= min_precedence {
    @at += 1
    is_decided = if left.is_true() { symbol == :logical_or } else { symbol == :logical_and }
    right = @binary(symbol.precedence + 1, is_used and not is_decided)
    left = apply_if(is_used, left, symbol, right)
  }

  left
}

fn Parser.operand(edit self, is_used: Bool) -> Number {
  max_depth 200

  if @eat(:plus) { return @operand(is_used) }
  if @eat(:minus) {
    return apply_if(is_used, :signed(0), :minus, @operand(is_used))
  }

  if @eat(:logical_not) { return truth(not @operand(is_used).is_true()) }
  if @eat(:bit_not) { return @operand(is_used).flipped() }
  if @eat(:open) {
    inner = @choice(is_used)
    if not @eat(:close) { fail @unexpected() }
    return inner
  }

  value = match @input.get(@at) {
    some(:number(number)) => number
    some(:name(name)) => @value_of_leftover(name, is_used)
    else => fail @unexpected()
  }

  @at += 1
  value
}

// A name that's left after substitution counts as 0, except where that would be a guess.
fn Parser.value_of_leftover(self, name: Str, is_used: Bool) -> Number {
  if @input.get(@at + 1) is some(:symbol(:open)) {
    fail invalid("{name}(…) has arguments, which the watcher doesn't evaluate")
  }

  if is_used and @macros.may_have_value(name) {
    remedy = "give it a `predefined` or an `undefined` line in the manifest"
    fail invalid("the compiler may define {name}, so {remedy}")
  }

  :signed(0)
}

fn apply_if(is_used: Bool, left: Number, symbol: Symbol, right: Number) -> Number {
  if not is_used { return numbers.zero_for(left, symbol, right) }
  numbers.apply(left, symbol, right)
    else fail invalid("{left.spelling()} {symbol.spelling} {right.spelling()} is out of range")
}
