// Rewrites a compiler's messages to name the files that people edit, in place of the active text.
// #line directives could do that, but they'd change the text whenever a line is added to a branch
// that isn't taken, and not every shader compiler accepts a file's name in one.
import ./active_text { ActiveText }

const digits = ascii_set("0123456789")

// `input` is the file that the compiler was given. It knows INPUT:LINE and INPUT(LINE, and any
// other mention of the file becomes `shader`.
pub fn trace_back(messages: Str, input: Str, shader: Str, text: ActiveText) -> Text {
  var traced = ""
  for index, piece in messages.split_text(input) {
    traced.add(if index == 0 { piece } else { trace_line(piece, text) else "{shader}{piece}" })
  }

  traced
}

// `piece` is what follows the input's name.
fn trace_line(piece: Str, text: ActiveText) -> Text? {
  if piece.get(0) is not some(':' | '(') { return none }
  end = piece.bytes.skip(1, digits)
  (path, line_number) = try text.origin_of(try piece[1..end].to_int())
  "{path}{piece[..1]}{line_number}{piece[end..]}"
}
