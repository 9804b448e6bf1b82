// Works out the paths that an include may mean, without looking at the disk.
import ./syntax { Include }

// A path that's cut after its last `..`.
pub data Climb { way: Text, rest: Text }

pub fn climb_in(path: Str) -> Climb? {
  (before, after) = path.cut_last_text("/../")
  name = try after
  Climb { way: "{before}/..", rest: "/{name}" }
}

// A place to look for an include. One that's beside the includer starts from that file's path.
pub data Candidate { path: Text, is_beside_includer: Bool = false }

// Where an include is looked for, in order. A file in one place hides those in the later ones.
pub fn candidates(include: Include, includer: Str, search_path: [Text]) -> List<Candidate> {
  if include.name.starts_with("/") { return [Candidate { path: include.name }] }
  on_search_path = search_path.map(folder => Candidate { path: "{folder}/{include.name}" })
  if not include.is_quoted { return on_search_path }
  [Candidate { path: beside(includer, include.name), is_beside_includer: true }] + on_search_path
}

// The path for messages, which has every `..` so far. `includer` is such a path too.
pub fn Candidate.as_written(self, include: Include, includer: Str) -> Text {
  if @is_beside_includer { beside(includer, include.name) } else { @path }
}

// Resolves `name` from the folder that holds the file at `path`.
pub fn beside(path: Str, name: Str) -> Text {
  (folder, file_name) = path.cut_last('/')
  if file_name is none or name.starts_with("/") { name } else { "{folder}/{name}" }
}
