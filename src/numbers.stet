// The integers in a condition, which follow C's rules on 64 bits.
import ./tokens { Symbol }

pub type Number = signed(Int) | unsigned(u64)

pub fn truth(condition: Bool) -> Number {
  :signed(if condition { 1 } else { 0 })
}

pub fn Number.is_true(self) -> Bool { @bits() != 0 }

pub fn Number.spelling(self) -> Text {
  match self {
    :signed(value) => "{value}"
    :unsigned(value) => "{value}u"
  }
}

fn Number.value(self) -> i128 {
  match self {
    :signed(value) => value
    :unsigned(value) => value
  }
}

fn Number.bits(self) -> u64 { u64.wrap(@value()) }

pub fn Number.flipped(self) -> Number {
  match self {
    :signed(value) => :signed(~value)
    :unsigned(value) => :unsigned(~value)
  }
}

// Where a signed number meets an unsigned one, it becomes unsigned too.
pub fn Number.beside(self, other: Number) -> Number {
  if other is :unsigned(_) { :unsigned(@bits()) } else { self }
}

// Returns a 0 of the type that `apply` gives. An operand that's passed over still has a type.
pub fn zero_for(left: Number, symbol: Symbol, right: Number) -> Number {
  match symbol {
    :logical_or | :logical_and | :equal | :not_equal | :at_most | :at_least | :less | :greater =>
      :signed(0)
    :shift_left | :shift_right => Number.signed(0).beside(left)
    else => Number.signed(0).beside(left).beside(right)
  }
}

// Returns none for a signed overflow, a division by zero or a shift that's out of range.
pub fn apply(left: Number, symbol: Symbol, right: Number) -> Number? {
  (a, b) = (left.beside(right).value(), right.beside(left).value())
  match symbol {
    :logical_or => truth(a != 0 or b != 0)
    :logical_and => truth(a != 0 and b != 0)
    :equal => truth(a == b)
    :not_equal => truth(a != b)
    :at_most => truth(a <= b)
    :at_least => truth(a >= b)
    :less => truth(a < b)
    :greater => truth(a > b)
    :shift_left | :shift_right => shift(left, symbol, try Int.of(right.value()))
    else => match (left, right) {
      (:signed(x), :signed(y)) => :signed(try apply_signed(x, symbol, y))
      else => :unsigned(try apply_unsigned(left.bits(), symbol, right.bits()))
    }
  }
}

fn shift(number: Number, symbol: Symbol, count: Int) -> Number? {
  if not (0 <= count < 64) { return none }
  match number {
    :unsigned(value) =>
      :unsigned(if symbol == :shift_left { value <<% count } else { value >> count })
    :signed(value) if symbol == :shift_right => :signed(value >> count)
    :signed(value) => if count < 63 { :signed(try value.checked_mul(1 << count)) } else { none }
  }
}

fn apply_signed(left: Int, symbol: Symbol, right: Int) -> Int? {
  match symbol {
    :bit_or => left | right
    :bit_xor => left ^ right
    :bit_and => left & right
    :plus => left.checked_add(right)
    :minus => left.checked_sub(right)
    :times => left.checked_mul(right)
    :divide => left.checked_div(right)
    :remainder => if left.checked_div(right) is none { none } else { left % right }
    else => panic("it isn't an arithmetic operator")
  }
}

// Unsigned arithmetic is meant to wrap.
fn apply_unsigned(left: u64, symbol: Symbol, right: u64) -> u64? {
  match symbol {
    :bit_or => left | right
    :bit_xor => left ^ right
    :bit_and => left & right
    :plus => left +% right
    :minus => left -% right
    :times => left *% right
    :divide => left.checked_div(right)
    :remainder => if right == 0 { none } else { left % right }
    else => panic("it isn't an arithmetic operator")
  }
}
