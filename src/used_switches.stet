// Finds the switches that a compiler could come upon as it expands the macros in a text.
import ./recipe { Define }
import ./tokens { name_bytes }

// Returns the switches that are used, in their order. `text` is the active text without them.
// `arguments` are the shader's own. Compilers spell macros in many ways, so any may be a value.
pub fn among(
  switches: [Define],
  text: [u8],
  predefined: [Define],
  arguments: [Text],
) -> List<Define> {
  require every switch in switches { not switch.name.is_empty() }

  if switches.is_empty() { return [] }
  var values = (predefined.map(define => define.value) + arguments).join("\n"), used = Set<Int>()
  text_joins_words = joins_words(text)

  // A switch's value may use another switch, even an earlier one.
  loop {
    known = used.size
    for at, switch in switches {
      can_join = text_joins_words or joins_words(values)
      if not used.has(at) and is_spelled(switch.name, text, values, can_join) {
        used.add(at)
        values.add("\n{switch.value}")
      }
    }

    if used.size == known { return used.keys().sorted().map(at => switches[at]) }
  }
}

// A compiler that's built on C's preprocessor takes %:%: for ##.
fn joins_words(text: [u8]) -> Bool { text.contains("##") or text.contains("%:%:") }

// Any digit can be joined on, since a macro such as __LINE__ may supply it.
fn is_spelled(name: [u8], text: [u8], values: [u8], can_join: Bool) -> Bool {
  var can_reach = List.filled(name.size + 1, false)
  can_reach[0] = true
  for at in 0..if can_join { name.size } else { 1 } {
    if not can_reach[at] { continue }
    if name[at].is_digit() { can_reach[at + 1] = true }
    for source in [text, values] {
      each_word_that_begins(name[at..], source, size => can_reach[at + size] = true)
    }
  }

  can_reach[name.size]
}

// Passes on the size of each whole word in `text` that `name` begins with. Searching for its first
// letter is much quicker than splitting the text of every variant into words.
fn each_word_that_begins(name: [u8], text: [u8], found: fn(Int)) {
  var end = 0
  while text[end..].find(name[0]) is some(offset) {
    start = end + offset
    end = text.skip(start + 1, name_bytes)
    is_whole = start == 0 or not name_bytes.has(text[start - 1])
    if is_whole and name.starts_with(text[start..end]) { found(end - start) }
  }
}
