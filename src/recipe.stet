// What the manifest says about one variant.
import ./conditions
import ./tokens

pub data Define { name: Text, value: Text }

// `switches` are written into the text. `predefined` aren't, since the compiler has them already.
// `undefined` has the names that the compiler is known to lack. `arguments` are for the compiler's
// command, and conditions don't see them.
pub data Recipe {
  path: Text,
  search_path: List<Text> = [],
  switches: List<Define> = [],
  predefined: List<Define> = [],
  undefined: List<Text> = [],
  arguments: Frozen<List<Text>> = Frozen.of([]),
  // Conditions see every switch either way.
  omits_unused_switches: Bool = false,
}

// The macros that a condition sees before the first line.
pub fn Recipe.macros(self) -> conditions.Macros {
  var macros = conditions.Macros { undefined: @undefined }
  for define in @predefined + @switches {
    macros.defined[define.name] = :plain(tokens.split(define.value))
  }

  macros
}
