// Remembers what was found at each path that a variant has looked at, so that a file is read and
// parsed once however many variants include it.
import ./active_text { Recipe, Source }
import ./disk { Contents }
import ./manifest { InvalidManifest, Manifest }
import ./syntax

pub type Sources { ids: Map<Text, Size> = Map(), entries: List<Entry> = [] }

type Entry { path: Text, contents: Contents, source: Frozen<Source> }

pub fn Sources.new() -> Sources { Sources {} }

// Returns the variant's active text.
pub fn Sources.expand(edit self, recipe: Recipe) -> List<u8> {
  active_text.expand(recipe, path => {
    id = @id_of(path)
    @entries[id].source
  })
}

// Returns none while the manifest is being saved.
pub fn Sources.manifest(edit self, path: Str) -> Manifest? {
  id = @id_of(path)
  match @entries[id].contents {
    :file(_, bytes) => manifest.parse(path, bytes)
    :being_saved => none
    :missing => fail InvalidManifest { message: "{path}: no such file" }
    :unreadable(reason) => fail InvalidManifest { message: "{path}: {reason}" }
  }
}

// Reads the manifest at the start, when there's no earlier one to carry on with.
pub fn Sources.first_manifest(edit self, path: Str) -> Manifest {
  @manifest(path) else fail InvalidManifest { message: "{path} is still being written" }
}

// Reads the path if it's new.
fn Sources.id_of(edit self, path: Str) -> Size {
  if @ids.get(path) is some(known) { return known }
  id = @entries.size
  @entries.push(Entry.new(path, disk.read(path)))
  @ids[path] = id
  id
}

fn Entry.new(path: Str, take contents: Contents) -> Entry {
  source: Source = match contents {
    :missing => :missing
    :being_saved => :being_saved
    :unreadable(reason) => :unreadable(reason)
    :file(real_path, bytes) => :file(real_path, syntax.parse(bytes))
  }

  Entry { path, contents, source: Frozen.of(source) }
}
