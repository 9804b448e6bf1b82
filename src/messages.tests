import ./active_text
import ./fake_files { FakeFiles }
import ./recipe { Define, Recipe }

// The text's lines are #version, the switch, b and c.
fn traced(messages: Str) -> Text {
  recipe = Recipe { path: "main", switches: [Define { name: "A", value: "1" }] }
  main = "\n#version 450\n#if !A\na\n#endif\n#include \"header\"\n\nc"
  var files = FakeFiles.new([("main", main), ("header", "/*\n*/\nb")])
  trace_back(messages, "/work/in", "main", active_text.expand(recipe, edit files))
}

test "each line is traced to its own file" {
  expect traced("/work/in:1: a\nERROR: /work/in:2: b\n/work/in:3:7: c\n/work/in(4,2): d")
    == "main:2: a\nERROR: <switches>:1: b\nheader:3:7: c\nmain(8,2): d"
}

test "a mention with no line of the text names the shader" {
  expect traced("é /work/in\n/work/in: a\n/work/in") == "é main\nmain: a\nmain"
  expect traced("/work/in:0: a /work/in:5: b") == "main:0: a main:5: b"
}

test "no message makes it panic" (pieces: List<Text>) { _ = traced(pieces.join("/work/in")) }
