import ./fake_files { FakeFiles }
import ./manifest

// Expands the file s/main, with these switches set to 1.
fn text_of(main: Str, switches: [Str] = [], others: [(Str, Str)] = []) -> Text {
  recipe = Recipe {
    path: "s/main",
    search_path: ["first", "second"],
    switches: switches.map(name => Define { name, value: "1" }),
    predefined: [Define { name: "VULKAN", value: "100" }],
  }

  var files = FakeFiles.new([("s/main", main)] + others)
  expand(recipe, edit files).bytes.utf8_lossy()
}

test "the first branch whose condition is met is taken" {
  main = "#if A\na\n#elif B\nb\n#else\nc\n#endif\nd"
  expect text_of(main, ["A", "B"]) == "#define A 1\n#define B 1\na\nd\n"
  expect text_of(main, ["B"]) == "#define B 1\nb\nd\n"
  expect text_of(main) == "c\nd\n"
}

test "#elifdef and #elifndef ask whether a name is defined" {
  main = "#if 0\n#elifdef A\na\n#elifndef B\nb\n#else\nc\n#endif"
  expect text_of(main, ["A"]) == "#define A 1\na\n"
  expect text_of(main) == "b\n"
  expect text_of(main, ["B"]) == "#define B 1\nc\n"
}

test "switches come after #version, and predefined macros aren't written" {
  expect text_of("// sky\n#version 450\n#if VULKAN == 100\nv\n#endif", ["A"])
    == "#version 450\n#define A 1\nv\n"
}

// A manifest that has both is refused, so only a recipe that's built by hand gets here.
test "a switch would win over a predefined macro, though no manifest allows both" {
  expect text_of("#if VULKAN == 1\nv\n#endif", ["VULKAN"]) == "#define VULKAN 1\nv\n"
}

test "a #define in one file decides a branch in another" {
  main = "#include \"config\"\n#ifdef FAST\nfast\n#endif\n#undef FAST\n#ifdef FAST\nagain\n#endif"
  expect text_of(main, [], [("s/config", "#define FAST")]) == "#define FAST\nfast\n#undef FAST\n"
}

test "an include depends on every place where it was looked for" {
  recipe = Recipe { path: "s/main", search_path: ["first", "second", "third"] }
  main = "#include \"a\"\n#include <b>\n#if 0\n#include <c>\n#endif"
  texts = [
    ("s/main", main),
    ("second/a", "a2"),
    ("third/a", "a3"),
    ("s/b", "b0"),
    ("first/b", "b1"),
  ]
  var files = FakeFiles.new(texts)
  expect expand(recipe, edit files).bytes == "a2\nb1\n".bytes
  expect files.tried == ["s/main", "s/a", "first/a", "second/a", "first/b"]
}

test "an include waits until it's known where its `..` leads" {
  var files = FakeFiles.new([("s/main", `#include "../h"`), ("s/../h", "old"), ("first/../h", "")])
  files.files["s/.."] = :being_saved
  recipe = Recipe { path: "s/main", search_path: ["first"] }
  expect expand(recipe, edit files) fails NoText.being_saved("s/../h")
}

test "an absolute include is only looked for in one place" {
  expect text_of("#include </a>", [], [("/a", "top"), ("first//a", "other")]) == "top\n"
  expect text_of("#include </a>", [], [("first//a", "other")]) fails NoText.mistake(_)
}

test "a guard or #pragma once ends a cycle of includes" {
  twice = "#include <a>\n#include <a>"
  expect text_of(twice, [], [("first/a", "#pragma once\n#include <a>\na")]) == "a\n"
  expect text_of(twice, [], [("first/a", "#ifndef G\n#define G\n#include <a>\n#endif")])
    == "#define G\n"
  expect text_of(twice, [], [("first/a", twice)]) fails NoText.mistake(
    "first/a:1: includes go round in a cycle"
  )
}

test "includes that multiply are refused" {
  var files = FakeFiles.new([("60", "")])
  for number in 0..60 {
    lines = syntax.parse("#include \"{number + 1}\"\n".repeat(2))
    files.files["{number}"] = :file("{number}", lines)
  }

  outcome = expand(Recipe { path: "0" }, edit files) catch reason {
    expect reason is :mistake(message) and message.ends_with("there are too many includes")
    return
  }

  panic("it made {outcome.bytes.size} bytes")
}

test "a mistake names its file and line" {
  expect text_of("\n#include <a>") fails NoText.mistake("s/main:2: can't find a")
  expect text_of("#if 1\n#if 0\n#endif") fails NoText.mistake("s/main:1: this #if has no #endif")
  expect text_of("#if 1\n#include <a>", [], [("first/a", "#endif")]) fails NoText.mistake(
    "first/a:1: there's no #if for this directive"
  )
  expect text_of("#if 1\n#else\n#elif 1\n#endif") fails NoText.mistake(
    "s/main:3: this branch comes after #else"
  )
  expect text_of("#else") fails NoText.mistake("s/main:1: there's no #if for this directive")
  expect text_of("a\n/* b") fails NoText.mistake("s/main:2: this comment is never closed")
  expect text_of("#error no fog") fails NoText.mistake("s/main:1: #error no fog")
  expect text_of("#if 1 +\n#endif") fails NoText.mistake(
    "s/main:1: can't evaluate this condition: it ends too soon"
  )
}

table Edit | text: Str {
  code     | "x += 1;"
  blank    | ""
  comment  | "/* #endif\n */"
  define   | "#define B 1"
  undefine | "#undef A"
  include  | "#include \"nowhere\""
  once     | "#pragma once"
  error    | "#error stop"
  version  | "#version 100"
  nonsense | "#include ) it's \"open"
  group    | "#if 1 / (\ny\n#elif F(\n#else\nz\n#endif"
}

test "nothing in a branch that isn't taken changes the text" (edits: List<Edit>) {
  inside = edits.map(each_edit => each_edit.text).join("\n")
  main =
    "#if !A\n{inside}\n#elif A\na\n#elif (\n{inside}\n#else\n{inside}\n#endif\n#if A > B\nb\n#endif"
  expect text_of(main, ["A"]) == "#define A 1\na\nb\n"
}

// The rest compares conditions with what a compiler makes of them, whichever macros it has. The
// columns say what the watcher can't know about a name that nothing has told it of.
table Name  | word: Str | may_be_defined: Bool | may_have_value: Bool {
  extension | "GL_EXT"  | true                 | true
  profile   | "GL_ES"   | true                 | true
  keyword   | "true"    | false                | true
  reserved  | "__HLSL"  | false                | true
  ordinary  | "OPENGL_" | false                | false
}

// What's said of a name, where @ stands for it, and the value that this leaves it with.
table Told         | in_manifest: Str          | in_source: Str          | value: Int? {
  nothing          | ""                        | ""                      | none
  predefined       | "predefined @ 2"          | ""                      | 2
  switched         | "switch @ 0"              | ""                      | 0
  defined          | ""                        | "#define @ 1"           | 1
  defined_off      | ""                        | "#define @ 1\n#undef @" | none
  lacking          | "undefined @"             | ""                      | none
  lacking_switched | "switch @ 3\nundefined @" | ""                      | 3
  lacking_defined  | "undefined @"             | "#define @ 1"           | 1
  lacking_again    | "undefined @"             | "#define @ 1\n#undef @" | none
}

type Condition =
  | value(Name)
  | is_defined(Name)
  | negation(Condition)
  | sum(Condition, Condition)
  | both(Condition, Condition)
  | either(Condition, Condition)
  | choice(Condition, Condition, Condition)

fn Condition.spelling(self) -> Text {
  match self {
    :value(name) => name.word
    :is_defined(name) => "defined({name.word})"
    :negation(a) => "!{a.spelling()}"
    :sum(a, b) => "({a.spelling()} + {b.spelling()})"
    :both(a, b) => "({a.spelling()} && {b.spelling()})"
    :either(a, b) => "({a.spelling()} || {b.spelling()})"
    :choice(a, b, c) => "({a.spelling()} ? {b.spelling()} : {c.spelling()})"
  }
}

// Fails with the first name that's reached, and that only the compiler could answer for.
fn Condition.is_met(self, told: [Told]) -> Bool {
  match self {
    :value(name) | :is_defined(name) => {
      said = told[Int(name)]
      if said.value is some(value) { return value != 0 or self is :is_defined(_) }
      is_a_guess = if self is :value(_) { name.may_have_value } else { name.may_be_defined }
      if is_a_guess and not said.in_manifest.contains("undefined") { fail name }
      false
    }
    :negation(a) => not a.is_met(told)
    :sum(a, b) => [a.is_met(told), b.is_met(told)].has(true)
    :both(a, b) => a.is_met(told) and b.is_met(told)
    :either(a, b) => a.is_met(told) or b.is_met(told)
    :choice(a, b, c) => if a.is_met(told) { b.is_met(told) } else { c.is_met(told) }
  }
}

test "a condition fails just when it would take a guess" (condition: Condition, told: [Told; 5]) {
  lines = each("#if @", "#if 0\n#elif @", "#define ASKED @\n#if ASKED")
  var listing = "shader s s\n", source = ""
  for name in Name.all {
    listing.add(told[Int(name)].in_manifest.replace("@", name.word) + "\n")
    source.add(told[Int(name)].in_source.replace("@", name.word) + "\n")
  }

  source.add(lines.replace("@", condition.spelling()) + "\nyes\n#else\nno\n#endif")
  var files = FakeFiles.new([("s", source)])
  recipe = manifest.parse("m", listing).values()[0]
  found = expand(recipe, edit files).bytes.utf8_lossy() catch reason { "{reason}" }
  is_met = condition.is_met(told) catch name {
    expect found.contains("the compiler may define {name.word},")
    return
  }

  expect found.ends_with(if is_met { "yes\n" } else { "no\n" })
}
