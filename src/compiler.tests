fn fingerprint_of(file_name: Str, command: [Text], text: Str) -> Fingerprint {
  compiler = Compiler { program: command[0], arguments: command[1..], time_limit: 1s }
  compiler.fingerprint(file_name, text)
}

// The claims about fingerprints call the same function as the code, so they can't check it.
test "a fingerprint covers the file's name, each word of the command and all of the text" {
  long = "x".repeat(100_000)
  fingerprints = [
    fingerprint_of("a.frag", ["cc", "-O", "1"], "day"),
    fingerprint_of("a.vert", ["cc", "-O", "1"], "day"),
    fingerprint_of("a.frag", ["ccc", "-O", "1"], "day"),
    fingerprint_of("a.frag", ["cc", "-O", "2"], "day"),
    fingerprint_of("a.frag", ["cc", "-O1", ""], "day"),
    fingerprint_of("a.frag", ["cc", "-O", "1d"], "ay"),
    fingerprint_of("a.frag", ["cc", "-O"], "1\0day"),
    fingerprint_of("a.frag", ["cc", "-O", "1"], "bay"),
    fingerprint_of("a.frag", ["cc", "-O", "1"], "day "),
    fingerprint_of("a.frag", ["cc", "-O", "1"], "{long}a{long}"),
    fingerprint_of("a.frag", ["cc", "-O", "1"], "{long}b{long}"),
  ]

  expect Set.of(fingerprints).size == fingerprints.size
}
