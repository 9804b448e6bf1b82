fn complaint(text: Str) -> Text {
  _ = parse("m", text) catch e { return e.message }
  "none"
}

test "a shader has a variant for each combination of its switches" {
  text = "# Water\nshader water w.frag\n  switch FOG\n  switch LOD 0 1\n\nshader sky s.frag\n"
  expect parse("m", text).keys()
    == ["water+LOD=0", "water+LOD=1", "water+FOG+LOD=0", "water+FOG+LOD=1", "sky"]
}

test "paths start from the manifest's folder, and may have spaces" {
  text =
    "search my mods\r\nshader a\tsrc/a b.frag\r\nswitch F\r\nsearch /sdk\r\npredefined VULKAN 100"
  expect parse("game/m", text)["a+F"] == Recipe {
    path: "game/src/a b.frag",
    search_path: ["game/my mods", "/sdk"],
    switches: [Define { name: "F", value: "1" }],
    predefined: [Define { name: "VULKAN", value: "100" }],
  }
}

test "a mistake names its line" {
  expect complaint("\nshaders a b")
    == "m:2: expected search, predefined, undefined, shader, switch or arguments"
  expect complaint("shader a") == "m:1: expected `shader NAME FILE`"
  expect complaint("switch A") == "m:1: a switch has to follow its shader"
  expect complaint("shader a b\nswitch 1A") == "m:2: 1A can't be a macro's name"
  expect complaint(each("undefined", "undefined A 1")) == "m:1: expected `undefined NAME`"
  expect complaint("undefined 1A") == "m:1: 1A can't be a macro's name"
  expect complaint("predefined A 1\nshader a b\nswitch A")
    == "m:3: A is both predefined and a switch"
  expect complaint("undefined A\npredefined A 1") == "m:2: A is both predefined and undefined"
}

test "arguments add up in order, for every variant of the shader above them" {
  text = "shader a a\narguments -T  cs_6_0\nswitch F\n  arguments\t-E Main \nswitch G\n"
    + "arguments -E\nshader b b\nshader c c\nsearch lib\narguments \"x y\" $HOME * # é\n"
  variants = parse("m", text)
  expect variants.keys() == ["a", "a+G", "a+F", "a+F+G", "b", "c"]
  expect variants[each("a", "a+G", "a+F", "a+F+G")].arguments.value
    == ["-T", "cs_6_0", "-E", "Main", "-E"]
  expect variants["b"].arguments.value == []
  expect variants["c"].arguments.value == ["\"x", "y\"", "$HOME", "*", "#", "é"]
}

test "an arguments line needs a shader, and words that a program can be given" {
  expect complaint("shader a a\narguments -E Main\narguments{each("", " \t")}")
    == "m:3: expected `arguments WORD...`"
  expect complaint("search lib\narguments -E Main\nshader a a")
    == "m:2: arguments have to follow their shader"
  expect complaint("shader a a\narguments -E a\0b") == "m:2: an argument can't have a zero byte"
}

test "no name is shared, hidden or outside the results' folder" {
  expect complaint("shader a b\nshader a c") == "m:2: a is listed twice"
  expect complaint("shader a b\nswitch A\nswitch A 1") == "m:3: A is listed twice"
  expect complaint("shader a b\nswitch A 1 1") == "m:2: 1 is listed twice"
  expect complaint("shader a+F b") == "m:1: a+F may only have letters, digits, _, . and -"
  expect complaint("shader a b\nswitch A /x") == "m:2: /x may only have letters, digits, _, . and -"
  expect complaint("shader .. b") == "m:1: a shader's name can't begin with a dot"
  expect complaint("shader {"a".repeat(255)} b") == "none"
  expect complaint("shader {"a".repeat(254)} b\nswitch F").ends_with("too long for a file's name")
}

test "too many switches are refused before their variants are made" {
  switches = List.filled_by(80, n => "switch S{n}").join("\n")
  expect complaint("shader a b\n{switches}") == "m: there are over 1,000,000 variants"
}

type Name = fog | sun

type Entry = shader | switch(Name) | valued_switch(Name) | predefined(Name) | undefined(Name)

test "a variant has the macros that it's named for, unless lines contradict" (
  entries: List<Entry>,
) {
  // Each switch gets a shader of its own, so that none is listed twice.
  var text = ""
  for at, entry in entries {
    text.add(match entry {
      :shader => "shader s{at} s\n"
      :switch(name) => "shader s{at} s\nswitch {name.name}\n"
      :valued_switch(name) => "shader s{at} s\nswitch {name.name} 0 1\n"
      :predefined(name) => "predefined {name.name} 1\n"
      :undefined(name) => "undefined {name.name}\n"
    })
  }

  contradicted = Name.all.filter(name => {
    others = [Entry.switch(name), :valued_switch(name), :undefined(name)]
    entries.has(:predefined(name)) and others.any(other => entries.has(other))
  })

  variants = parse("m", text) catch e {
    expect contradicted.any(name => e.message.contains(name.name))
    return
  }

  for variant, recipe in variants {
    for name in Name.all {
      is_controlled = entries.has(:switch(name)) or entries.has(:undefined(name))
      is_defined = recipe.macros().defined.has(name.name)
      if is_controlled { expect is_defined == variant.contains(name.name) }
    }
  }

  expect contradicted.is_empty()
}

table Value | text: Str {
  zero      | "0"
  one       | "1"
  sum       | "1 + 1"
  tight_sum | "1+1"
}

// None stands for a `shader` line.
test "every predefined line holds for every variant, or the first that can't is named" (
  lines: List<(Name, Value)?>,
) {
  var text = ""
  for at, line in lines {
    text.add(match line {
      some((name, value)) => "predefined {name.name} {value.text}{" ".repeat(at % 2)}\n"
      none => "shader s{at} s\n"
    })
  }

  given = lines.filter_map(line => line)
  variants = parse("m", "{text}shader last s") catch e {
    (place, reason) = e.message.cut(' ')
    at = (place.trim_prefix("m:").trim_suffix(":").to_int() else panic("{e.message}")) - 1
    some((name, value)) = lines[at] else panic("{e.message}")
    expect reason?.starts_with(name.name) == true
    expect Value.all.any(other => other != value and lines[..at].has((name, other)))
    expect complaint(text.lines()[..at].join("\n")) == "none"
    return
  }

  for _, recipe in variants {
    for (name, value) in given {
      expect recipe.macros().defined[name.name] == :plain(tokens.split(value.text))
      expect given.all(other => other.0 != name or other.1 == value)
    }
  }
}
