// Works out the paths that an include may mean, without looking at the disk.
import ./syntax { Include }

// A path that's cut after its last `..`.
pub data Climb { way: Text, rest: Text }

pub fn climb_in(path: Str) -> Climb? {
  (before, after) = path.cut_last_text("/../")
  name = try after
  Climb { way: "{before}/..", rest: "/{name}" }
}

// The paths at which an include is looked for. A file at one hides those at the later ones.
pub fn candidates(include: Include, includer: Str, search_path: [Text]) -> List<Text> {
  if include.name.starts_with("/") { return [include.name] }
  on_search_path = search_path.map(folder => "{folder}/{include.name}")
  if include.is_quoted { [beside(includer, include.name)] + on_search_path } else { on_search_path }
}

// Resolves `name` from the folder that holds the file at `path`.
pub fn beside(path: Str, name: Str) -> Text {
  (folder, file_name) = path.cut_last('/')
  if file_name is none or name.starts_with("/") { name } else { "{folder}/{name}" }
}
