fn fingerprint_of(file_name: Str, command: [Text], text: Str) -> Fingerprint {
  compiler = Compiler { program: command[0], arguments: command[1..], time_limit: 1s }
  compiler.fingerprint(file_name, text)
}

// Results that were built before shaders had arguments are recorded under such fingerprints.
test "a shader without arguments has the fingerprint that it always had" {
  arguments: List<Text> = each([`{in}`, `{out}`], [`{in}`, `{args}`, `{out}`])
  compiler = Compiler { program: "cc", arguments, time_limit: 1s }
  expect compiler.for_shader([]).fingerprint("a.frag", "day")
    == sha256.sha256("a.frag\0cc\02\0\{in}\0\{out}\0day")
}

// The claims about fingerprints call the same function as the code, so they can't check it.
test "a fingerprint covers the file's name, each word of the command and all of the text" {
  long = "x".repeat(100_000)
  fingerprints = [
    fingerprint_of("a.frag", ["cc", "-O", "1"], "day"),
    fingerprint_of("a.vert", ["cc", "-O", "1"], "day"),
    fingerprint_of("a.frag", ["ccc", "-O", "1"], "day"),
    fingerprint_of("a.frag", ["cc", "-O", "2"], "day"),
    fingerprint_of("a.frag", ["cc", "-O1", ""], "day"),
    fingerprint_of("a.frag", ["cc", "-O", "1d"], "ay"),
    fingerprint_of("a.frag", ["cc", "-O"], "1\0day"),
    fingerprint_of("a.frag", ["cc", "-O", "1"], "bay"),
    fingerprint_of("a.frag", ["cc", "-O", "1"], "day "),
    fingerprint_of("a.frag", ["cc", "-O", "1"], "{long}a{long}"),
    fingerprint_of("a.frag", ["cc", "-O", "1"], "{long}b{long}"),
  ]

  expect Set.of(fingerprints).size == fingerprints.size
}
