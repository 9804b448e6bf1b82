// The game's list of the variants that are on screen: a file with a name on each line, the most
// urgent first. The game may rewrite it in every frame, so it isn't watched. It's read when it's
// needed, and every so often in between, as it may be empty by then.
import ./disk
import ./text_file

pub type Screen { path: Text?, pub readonly names: List<Text> = [], next_read: MonotonicTime }

// A list that stands for a second has to be seen, even if some reads catch it being rewritten.
const read_interval = 250ms

pub fn Screen.new(path: Text?) -> Screen { Screen { path, next_read: Clock.monotonic() } }

// How long it is until `catch_up` has something to do.
pub fn Screen.time_until_due(self) -> Duration {
  if @path is none { forever } else { @next_read - Clock.monotonic() }
}

pub fn Screen.catch_up(edit self) {
  if @time_until_due() <= 0s { @refresh() }
}

// A list that's empty or can't be read was probably caught halfway through a rewrite, so the last
// one stays. If nothing really is on screen, one order is as good as another.
pub fn Screen.refresh(edit self) {
  some(path) = @path else return
  @next_read = Clock.monotonic() + read_interval
  :file(_, bytes) = disk.read_as_is(path) else return
  listed = text_file.lines(bytes).flat_map(line => line.words().map(name => name.utf8_lossy()))
  if not listed.is_empty() { @names = listed }
}
