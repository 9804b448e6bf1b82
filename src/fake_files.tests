// Files in memory, for tests that expand a variant.
import ./active_text { Files, Source }
import ./meaning { Disk }
import ./syntax

pub data FakeFiles { files: Disk, tried: List<Text> = [] }

pub FakeFiles is Files {
  spec fn agrees_with(self, disk: Disk) -> Bool { identical(disk, @files) }

  fn look_up(edit self, path: Str) -> Frozen<Source> {
    @tried.push(path)
    Frozen.of(@files.get(path) else Source.missing)
  }
}

pub fn FakeFiles.new(texts: [(Str, Str)]) -> FakeFiles {
  var files = Disk()
  for (path, text) in texts { files[path] = :file(path, syntax.parse(text)) }
  FakeFiles { files }
}
