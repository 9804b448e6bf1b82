// Parses a source file into code and directives. It's done once for each save, and all the variants
// share the result. Nothing here fails, since a mistake only counts for a variant that reaches it.
import system
import ./conditions { Macro }
import ./text_file
import ./tokens { Token }

// A line after its continuations are joined and its comments removed. It's never blank.
pub data Line { number: Int, text: List<u8>, kind: Kind }

pub type Kind =
  | code
  | version
  | define(Text, Macro)
  | undefine(Text)
  | include(Include)
  | pragma_once
  | open_if(List<Token>)
  | else_if(List<Token>)
  | otherwise
  | end_if
  | mistake(Text)
  | unclosed_comment

pub data Include { name: Text, is_quoted: Bool }

// A compiler counts it as a space, and `trim` doesn't.
const vertical_tab: u8 = 0x0b

pub fn parse(file: [u8]) -> List<Line> {
  var lines = List<Line>(), text = List<u8>(), first_number = 1, comment_start: Int? = none
  for (number, joined) in join_continuations(file) {
    if text.trim().is_empty() { first_number = number }
    comment_start = add_without_comments(edit text, joined, number, comment_start)
    if comment_start is not none { continue }
    if parse_line(first_number, text.trim_end()) is some(line) { lines.push(line) }
    text.clear()
  }

  if comment_start is some(number) {
    lines.push(Line { number, text: [], kind: :unclosed_comment })
  }

  lines
}

// Joins each line that ends in a backslash to the next, and gives it the number of its first part.
fn join_continuations(file: [u8]) -> List<(Int, List<u8>)> {
  var joined = List<(Int, List<u8>)>(), is_continued = false
  for index, line in text_file.lines(file) {
    if not is_continued { joined.push((index + 1, [])) }
    before_backslash = line.trim_end().strip_suffix("\\")
    joined[joined.size - 1].1.extend(before_backslash else line)
    is_continued = before_backslash is not none
  }

  joined
}

// Adds `line` to `text`, with a space for each /* comment */. `open_since` is the line on which a
// comment that's still open began, and the result is the same for the end of this line.
fn add_without_comments(edit text: List<u8>, line: [u8], number: Int, open_since: Int?) -> Int? {
  var rest = line, comment_start = open_since
  while not rest.is_empty() {
    if comment_start is not none {
      rest = rest.cut_bytes("*/").1 else break
      comment_start = none
    } else if rest.starts_with("//") {
      break
    } else if rest.starts_with("/*") {
      text.push(' ')
      rest = rest[2..]
      comment_start = number
    } else if rest[0] == vertical_tab {
      text.push(' ')
      rest = rest[1..]
    } else {
      size = size_of_piece(rest, text)
      text.extend(rest[..size])
      rest = rest[size..]
    }
  }

  comment_start
}

// The size of what `text` begins with, in which no comment can begin. `before` is the line so far.
fn size_of_piece(text: [u8], before: [u8]) -> Int {
  match text[0] {
    '<' | '"' if awaits_file_name(before) and size_of_file_name(text) is some(size) => size
    '"' | '\'' => size_of_quotation(text)
    '0'..='9' => size_of_number(text)
    // A name is taken whole, since a digit in one, as in u8'a', begins no number.
    else => max(text.find_where(byte => not is_in_cpp_word(byte)) else text.size, 1)
  }
}

// It allows more than `tokens.name_bytes`, because comments have to begin just where they do for
// cpp. That takes `$` and bytes that aren't ASCII as part of a name or a number.
fn is_in_cpp_word(byte: u8) -> Bool {
  byte is 'a'..='z' | 'A'..='Z' | '0'..='9' | '_' | '$' | 0x80..=0xff
}

fn awaits_file_name(line: [u8]) -> Bool {
  directive = line.trim().strip_prefix("#") else return false
  ["include", "include_next", "import", "embed"].any(name => directive.trim_start() == name.bytes)
}

// A backslash escapes nothing here. Returns none if the name isn't closed.
fn size_of_file_name(text: [u8]) -> Int? {
  text[1..].find(if text[0] == '<' { '>' } else { '"' }).map(size => size + 2)
}

// A quote that isn't closed ends with its line.
fn size_of_quotation(text: [u8]) -> Int {
  var at = 1
  while at < text.size and text[at] != text[0] {
    at += if text[at] == '\\' { 2 } else { 1 }
  }

  min(at + 1, text.size)
}

// Goes as far as C's preprocessor does, through such numbers as 1'000, 0xFF'FF and 1.5e-3f.
fn size_of_number(text: [u8]) -> Int {
  var at = 1
  loop {
    match text[at..] {
      ['e' | 'E' | 'p' | 'P', '+' | '-', ..] => at += 2
      ['\'', 'a'..='z' | 'A'..='Z' | '0'..='9' | '_', ..] => at += 2
      [next, ..] if next == '.' or is_in_cpp_word(next) => at += 1
      else => return at
    }
  }
}

fn parse_line(number: Int, text: [u8]) -> Line? {
  if text.is_empty() { return none }
  directive = text.trim_start().strip_prefix("#")
  kind: Kind = if directive is some(words) { try parse_directive(words) } else { :code }

  // This backslash came before a comment. Left last, it would join the line to the next.
  ending = if text.ends_with("\\") { "/**/" } else { "" }
  Line { number, text: concat([text, ending]), kind }
}

// Returns none for a directive that's left out.
fn parse_directive(words: [u8]) -> Kind? {
  (directive, after) = tokens.cut_name(words.trim_start())
  argument = after.trim_start()
  (name, after_name) = tokens.cut_name(argument)
  match directive {
    "if" => :open_if(tokens.split(argument))
    "ifdef" => :open_if(is_defined(name))
    "ifndef" => :open_if(is_not_defined(name))
    "elif" => :else_if(tokens.split(argument))
    "elifdef" => :else_if(is_defined(name))
    "elifndef" => :else_if(is_not_defined(name))
    "else" => :otherwise
    "endif" => :end_if
    "include" => parse_include(argument)
    "define" | "undef" if name.is_empty() => :mistake("#{directive} needs a name")
    "define" if after_name.starts_with("(") => :define(name, :with_parameters)
    "define" => :define(name, :plain(tokens.split(after_name)))
    "undef" => :undefine(name)
    "version" => :version
    "error" => :mistake("#error {argument.utf8_lossy()}")
    "pragma" if name == "once" => :pragma_once
    // The compiler would act on these in ways that the watcher can't follow.
    "pragma" if name is "push_macro" | "pop_macro" => :mistake("#pragma {name} isn't supported")
    "include_next" | "import" | "embed" => :mistake("#{directive} isn't supported")
    // It would renumber the compiler's messages, which are traced back by their line numbers.
    "line" => none
    else => :code
  }
}

fn is_defined(name: Str) -> List<Token> {
  if name.is_empty() { [:name("defined")] } else { [:name("defined"), :name(name)] }
}

fn is_not_defined(name: Str) -> List<Token> { [Token.symbol(:logical_not)] + is_defined(name) }

fn parse_include(argument: [u8]) -> Kind {
  is_quoted = argument.starts_with("\"")
  if is_quoted or argument.starts_with("<") {
    (name, after) = argument[1..].cut(if is_quoted { '"' } else { '>' })
    if not name.is_empty() and after is some([]) {
      return :include(Include { name: system.decode_file_name(name), is_quoted })
    }
  }

  :mistake("#include needs \"FILE\" or <FILE>")
}
