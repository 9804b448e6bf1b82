// Reads the manifest through `Sources`, so that it's watched and settles like any other file.
import ./manifest { InvalidManifest, Manifest }
import ./sources { Sources }

// Returns none while the manifest is being saved.
pub fn read(edit files: Sources, path: Str) -> Manifest? {
  id = files.id_of(path)
  match try files.settled_contents(id) {
    :file(_, bytes) => manifest.parse(path, bytes)
    :being_written => none
    :missing | :folder(_) => fail InvalidManifest { message: "{path}: no such file" }
    :unreadable(reason) => fail InvalidManifest { message: "{path}: {reason}" }
  }
}

// Reads it at the start, when there's no earlier one to carry on with.
pub fn read_first(edit files: Sources, path: Str) -> Manifest {
  read(edit files, path) else fail InvalidManifest { message: "{path} is still being written" }
}
