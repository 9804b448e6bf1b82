// `switches` is like "A=1 B=A", and the result like "A B".
fn used_in(text: Str, switches: Str, predefined: Str = "0", arguments: Str = "") -> Text {
  defines =
    switches.words().map(word => Define { name: word.cut('=').0, value: word.cut('=').1 else "1" })
  words = arguments.words().map(word => "{word}")
  among(defines, text, [Define { name: "P", value: predefined }], words)
    .map(used => used.name)
    .join(" ")
}

expect used_in("", "FOG") == ""
expect used_in("FOG", "FOG") == "FOG"
expect used_in("FOG_COLOR _FOG FOG2 2FOG FFOG fog FO G", "FOG") == ""
expect used_in("b.WET+\"FOG\"", "FOG DRY WET") == "FOG WET"
expect used_in("C", "A B=x.A-1 C=B D=E E") == "A B C"
expect used_in("", "A=B B=A") == ""
expect used_in("", "A B", predefined: "(B+1)") == "B"
expect used_in("USE_ FOG # #", "USE_FOG") == ""
expect used_in("USE_ FOG", "USE_FOG", predefined: "a##b") == "USE_FOG"
expect used_in("USE_ FOG %:%:", "USE_FOG") == "USE_FOG"
expect used_in("## A AB BC", "ABC A07A ABB") == "ABC A07A"
expect used_in("## USE_ KIND", "USE_SKIN USE_FOG KIND=SKIN OTHER=FOG") == "USE_SKIN KIND"

test "an argument uses the switches that it names, whether or not its macro is used" {
  defining = each("-DL=A", "/DL=A+1", "-D L=A", "-DL(x)=x*A", "-DL=0 -DL=A", "-DM=A -DL=M", "/DL#A")
  expect used_in(each("L", "LL"), "A B", arguments: defining) == "A"
  expect used_in("C", "A B C=L", arguments: defining) == "A C"
  expect used_in("L", "A B", arguments: "-E A -DB -DL -DA=1 -D=B =B -L=B") == "A B"
  expect used_in("L", "A B", arguments: "-DB -DA=1 -DL=A_B") == ""
  expect used_in("J(A, B)", "AB", arguments: "-DJ(x,y)=x##y") == "AB"
  expect used_in("", "AB", arguments: "A B # #") == ""
}

// The model below follows README.md's rule for a used switch, on an alphabet that's small enough to
// collide.
table Piece | spelling: Str {
  a         | "A"
  b         | "B"
  line      | "_"
  digit     | "2"
  dot       | "."
  minus     | "-"
  equals    | "="
  paste     | "##"
}

type Few = List<Piece> where it.size <= 3

fn spell(pieces: [Piece]) -> Text { pieces.map(piece => piece.spelling).join("") }

fn can_be_joined(name: Str, words: [Text]) -> Bool {
  name.is_empty()
    or words.any(word => name.strip_prefix(word) is some(rest) and can_be_joined(rest, words))
}

test "matches a plain model" (
  text: List<Piece>,
  predefined: Few,
  drawn: List<(Few, Few)>,
  drawn_arguments: List<Few>,
) {
  arguments = drawn_arguments.map(word => spell(word))
  var switches = List<Define>()
  for (ending, value) in drawn {
    name = "A{spell(ending.filter(piece => piece is :a | :b | :line | :digit))}"
    if switches.all(other => other.name != name) {
      switches.push(Define { name, value: spell(value) })
    }
  }

  var used = List<Define>()
  for _ in switches {
    all = ([spell(text), spell(predefined)] + arguments + used.map(switch => switch.value)).join(
      "."
    )
    words = all.split_in(ascii_set(".-=#")).filter(word => word != "").map(word => "{word}")
    parts = words + List.filled_by(10, digit => "{digit}")
    used = switches.filter(switch => {
      words.has(switch.name) or (all.contains("##") and can_be_joined(switch.name, parts))
    })
  }

  expect among(switches, spell(text), [Define { name: "P", value: spell(predefined) }], arguments)
    == used
}
