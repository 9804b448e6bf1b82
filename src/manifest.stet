// Parses the manifest, which lists the shaders and their switches, into a recipe for each variant.
import ./include_paths { beside }
import ./recipe { Define, Recipe }
import ./text_file
import ./tokens

// The variants by name, in the order that the manifest gives them.
pub type Manifest = Map<Text, Recipe>

pub data InvalidManifest { message: Text }

// A variant's name is its result's file name, and Linux allows no longer one.
const max_name_bytes = 255

// Each switch multiplies the variants, so a few too many would otherwise use up all the memory.
const max_variants = 1_000_000

// What a shader's name or a switch's value may have, as those become parts of a variant's name.
// Without + and =, no two variants can get the same name.
const name_part_bytes =
  ascii_set_where(c => c is 'a'..='z' | 'A'..='Z' | '0'..='9' | '_' | '.' | '-')

// A switch with no values is either undefined or 1.
type Switch { name: Text, values: List<Text> }
type Shader { name: Text, path: Text, switches: List<Switch> = [], arguments: List<Text> = [] }

type Draft {
  path: Text,
  search_path: List<Text> = [],
  predefined: List<Define> = [],
  undefined: List<Text> = [],
  shaders: List<Shader> = [],
}

// `path` is where the manifest is. The paths in it start from its folder.
pub fn parse(path: Str, file: [u8]) -> Manifest {
  var draft = Draft { path }
  for index, bytes in text_file.lines(file) {
    line = bytes.utf8() else fail invalid("{path}: it isn't UTF-8")
    draft.add_line(line) catch e { fail invalid("{path}:{index + 1}: {e.message}") }
  }

  draft.variants() catch e { fail invalid("{path}: {e.message}") }
}

fn invalid(message: Str) -> InvalidManifest { InvalidManifest { message } }

fn cut_word(text: Str) -> (Str, Str) {
  trimmed = text.trim()
  word = trimmed.words().first() else ""
  (word, trimmed[word.size..].trim())
}

fn Draft.add_line(edit self, line: Str) {
  (keyword, argument) = cut_word(line)
  if keyword.is_empty() or keyword.starts_with("#") { return }
  (name, rest) = cut_word(argument)
  match keyword {
    "search" if not argument.is_empty() => @search_path.push(beside(@path, argument))
    "predefined" if not rest.is_empty() => @add_predefined(name, rest)
    "undefined" if not name.is_empty() and rest.is_empty() => @add_undefined(name)
    "shader" if not rest.is_empty() => @add_shader(name, beside(@path, rest))
    "switch" if not name.is_empty() => {
      @add_switch(Switch { name, values: rest.words().map(value => "{value}") })
    }
    "arguments" if not argument.is_empty() => @add_arguments(argument)
    "search" => fail invalid("expected `search FOLDER`")
    "predefined" => fail invalid("expected `predefined NAME VALUE`")
    "undefined" => fail invalid("expected `undefined NAME`")
    "shader" => fail invalid("expected `shader NAME FILE`")
    "switch" => fail invalid("expected `switch NAME` or `switch NAME VALUE...`")
    "arguments" => fail invalid("expected `arguments WORD...`")
    else => fail invalid("expected search, predefined, undefined, shader, switch or arguments")
  }
}

// Call it once a line about this macro has been added. The compiler has a predefined macro in every
// variant, so no line can give it another value, or say that it's off.
fn Draft.check_for_contradiction(self, name: Str) {
  first = @predefined.first_where(define => define.name == name) else return
  if @predefined.any(define => define.name == name and define.value != first.value) {
    fail invalid("{name} is already predefined as {first.value}, for every shader")
  }

  if @undefined.has(name) { fail invalid("{name} is both predefined and undefined") }
  if @shaders.any(shader => shader.switches.any(switch => switch.name == name)) {
    fail invalid("{name} is both predefined and a switch")
  }
}

fn Draft.add_predefined(edit self, name: Str, value: Str) {
  check_macro_name(name)
  @predefined.push(Define { name, value })
  @check_for_contradiction(name)
}

fn Draft.add_undefined(edit self, name: Str) {
  check_macro_name(name)
  @undefined.push(name)
  @check_for_contradiction(name)
}

fn Draft.add_shader(edit self, name: Str, path: Str) {
  check_name_part(name)
  if name.starts_with(".") { fail invalid("a shader's name can't begin with a dot") }
  if @shaders.any(shader => shader.name == name) { fail invalid("{name} is listed twice") }
  @shaders.push(Shader { name, path })
}

fn Draft.add_switch(edit self, take switch: Switch) {
  edit shader = @shaders.last() else fail invalid("a switch has to follow its shader")
  check_macro_name(switch.name)
  if shader.switches.any(other => other.name == switch.name) {
    fail invalid("{switch.name} is listed twice")
  }

  for index, value in switch.values {
    check_name_part(value)
    if switch.values[..index].has(value) { fail invalid("{value} is listed twice") }
  }

  shader.switches.push(switch)
  @check_for_contradiction(switch.name)
}

fn Draft.add_arguments(edit self, words: Str) {
  edit shader = @shaders.last() else fail invalid("arguments have to follow their shader")

  // No program can be given one, and a fingerprint separates the arguments by them.
  if words.has(0) { fail invalid("an argument can't have a zero byte") }
  for word in words.words() { shader.arguments.push(word) }
}

fn check_macro_name(name: Str) {
  if tokens.cut_name(name).0 != name { fail invalid("{name} can't be a macro's name") }
}

fn check_name_part(word: Str) {
  if word.bytes.skip(0, name_part_bytes) < word.size {
    fail invalid("{word} may only have letters, digits, _, . and -")
  }
}

fn Draft.variants(self) -> Manifest {
  var variants = Map<Text, Recipe>()
  for shader in @shaders {
    arguments = Frozen.of(shader.arguments)
    for (name, switches) in shader.combinations(max_variants - variants.size) {
      if name.size > max_name_bytes { fail invalid("{name} is too long for a file's name") }
      variants[name] = Recipe {
        path: shader.path,
        search_path: @search_path,
        switches,
        predefined: @predefined,
        undefined: @undefined,
        arguments,
      }
    }
  }

  variants
}

// Returns each variant's name and switches. Fails if there are more than `room`.
fn Shader.combinations(self, room: Int) -> List<(Text, List<Define>)> {
  var count = 1
  for switch in @switches { count = min(count * switch.choices().size, max_variants + 1) }
  if count > room {
    fail invalid("there are over {max_variants.with_commas()} variants")
  }

  var found: List<(Text, List<Define>)> = [(@name, [])]
  for switch in @switches {
    choices = switch.choices()
    found = found.flat_map(((name, defines)) => {
      choices.map(((suffix, added)) => ("{name}{suffix}", defines + added))
    })
  }

  found
}

// Returns what each setting of the switch adds to a variant's name, and what it defines.
fn Switch.choices(self) -> List<(Text, List<Define>)> {
  if @values.is_empty() {
    return [("", []), ("+{@name}", [Define { name: @name, value: "1" }])]
  }

  @values.map(value => ("+{@name}={value}", [Define { name: @name, value }]))
}
