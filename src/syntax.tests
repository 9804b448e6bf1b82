fn numbered(file: [u8]) -> Text {
  parse(file).map(line => "{line.number}:{line.text.utf8_lossy()}").join("|")
}

fn kinds(file: [u8]) -> List<Kind> { parse(file).map(line => line.kind) }

test "comments, blank lines and line endings are dropped, and each line keeps its number" {
  expect numbered("\u{feff}a; // one\r\n\r\n  b/* two */c  \n// three\nd") == "1:a;|3:  b c|5:d"
  expect numbered("/* a\nb */ c /* d\n*/ e\nf") == "2:  c   e|4:f"
  expect numbered("a /*/ b */ c") == "1:a   c"
}

test "a carriage return by itself ends a line, and so a comment" {
  expect numbered("a // one\rb\nc") == "1:a|2:b|3:c"
}

test "a backslash continues a line, even in a comment" {
  expect numbered("#define A \\\r\n 1\nb") == "1:#define A  1|3:b"
  expect numbered("// a \\\n#endif\nb\\") == "3:b"
  expect numbered("a \\ // b\nc") == "1:a \\/**/|2:c"
}

test "a string can't begin a comment, and a comment can't hold a directive" {
  expect numbered(`printf("a\"//b/*"); // c`) == `1:printf("a\"//b/*");`
  expect kinds("/*\n#include \"a\"\n*/\n// #endif") == []
  expect kinds("a\n/* b\n#endif") == [:code, :unclosed_comment]
}

test "a quote in a character doesn't begin a string" {
  expect kinds("c = '\"'; /*\n#define A\n*/") == [:code]
}

test "a vertical tab doesn't hide a directive" {
  expect kinds("\u{b}#include <a>") == [:include(Include { name: "a", is_quoted: false })]
}

test "directives are told from code" {
  expect kinds(" /**/ # /**/ ifdef A // b") == [:open_if([:name("defined"), :name("A")])]
  expect kinds("#if(A)") == [:open_if([:symbol(:open), :name("A"), :symbol(:close)])]
  expect kinds("#define F(x) x\n#define G (1)\n#undef F") == [
    :define("F", :with_parameters),
    :define("G", :plain([:symbol(:open), :number(:signed(1)), :symbol(:close)])),
    :undefine("F"),
  ]
  expect kinds("#include \"a b\"\n#include<c/d>") == [
    :include(Include { name: "a b", is_quoted: true }),
    :include(Include { name: "c/d", is_quoted: false }),
  ]
  expect kinds("#version 450\n#pragma once\n#pragma debug(on)\n#extension a : enable\n#line 9")
    == [:version, :pragma_once, :code, :code]
}

test "a directive that can't be followed is a mistake" {
  line = each("#include A", "#include <a", "#include \"\"", "#include_next <a>", "#define 1")
  expect kinds(line) is [:mistake(_)]
}

test "any bytes can be parsed" (file: List<u8>) {
  expect parse(file).map(line => line.number).is_sorted()
}

// The rest builds lines that look as if they had comments, and have none.
table Quoted | text: Str {
  block      | "/*"
  line       | "//"
  close      | "*/"
  letter     | "a"
  digit      | "1"
  single     | `\'`
  double     | `\"`
  backslash  | `\\`
}

// What a quote stands beside decides whether it begins anything.
table Word     | form: Str {
  string       | `"'@"`
  character    | `'"@'`
  prefixed     | "u8'@'"
  after_number | "1'/@'"
  decimal      | "1'000"
  hexadecimal  | "0xFF'FF'FF'FF"
  fraction     | "1.'5e-1'0'0"
}

fn spell(form: Str, inside: [Quoted]) -> Text {
  form.replace("@", inside.map(part => part.text).join(""))
}

test "a comment begins just where no quote is open" (
  words: List<(Word, List<Quoted>)>,
  last: List<Quoted>,
) {
  code = words.map(((word, inside)) => " {spell(word.form, inside)}").join("")
  expect numbered("a{code}/*\n*/b// c\nd") == "1:a{code} b|3:d"

  unclosed = spell(each("don't@.", "x1'0@.", "\"@."), last)
  expect numbered("a{code} {unclosed}\nb/**/c") == "1:a{code} {unclosed}|2:b c"
}

test "nothing begins in an include's name" (inside: List<Quoted>) {
  directive = each("#include", " # include ", "#include_next", "#import")
  line = directive + spell(each("<@>", "<'@>"), inside)
  expect numbered("{line}/*\n*/\nb") == "1:{line}|3:b"
  expect numbered("{directive}\"a\\\"/*\n*/\nb") == "1:{directive}\"a\\\"|3:b"
}
