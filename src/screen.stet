// The game's list of the variants that are on screen: a file with a name on each line, the most
// urgent first. The game may rewrite it in every frame, so it's read when it's needed, not watched.
import ./disk
import ./text_file

pub type Screen { path: Text?, pub readonly names: List<Text> = [] }

pub fn Screen.new(path: Text?) -> Screen { Screen { path } }

// A list that's empty or can't be read was probably caught halfway through a rewrite, so the last
// one stays. If nothing really is on screen, one order is as good as another.
pub fn Screen.refresh(edit self) {
  some(path) = @path else return
  :file(_, bytes) = disk.read_as_is(path) else return
  listed = text_file.lines(bytes).flat_map(line => line.words().map(name => name.utf8_lossy()))
  if not listed.is_empty() { @names = listed }
}
