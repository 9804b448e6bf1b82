// The last check before an install relies on getting events without waiting for them. A simulated
// disk can't show that the real one hands them over.
import io
import /src/watches { Watches }

fn main() -> u8 {
  var events = Watches.open()
  for round in 0..1000 {
    if not events.follow(0, "header") { return io.report(1, "the header can't be watched") }
    io.save("header", "text {round}", durable: false)
    if not events.pending().has(0) { return io.report(1, "save {round} wasn't reported at once") }
    if not events.pending().is_empty() { return io.report(1, "save {round} was reported again") }
  }

  0
}
