// Reads the files that a manifest or an include names. They may be anywhere, as for a compiler.
import file_details
import io
import system

// `being_written` means that a program has the file open for writing, or changed it during the
// read. A folder's `direct_path` has no links. It's relative if it can be, as the project may be
// renamed.
pub type Contents =
  | missing
  | being_written
  | unreadable(Text)
  | file(real_path: Text, List<u8>)
  | folder(direct_path: Text)

// Returns what's at `path`. `known` is what was there before: a file that still has those contents
// counts as complete, even if a writer has it open.
pub fn read(path: Str, known: Contents = :missing) -> Contents {
  // It never answers from `known` alone.
  claim result is :being_written or (last read_as_is(path) returned found and result == found)

  // New contents were there both before and after the file was found to have no writer.
  claim if result is :file(_, _) and result != known {
    has_writer(result) returned false
      and after has_writer returned _ { read_as_is(path) called }
      and every read_as_is(_) returned found { found == result }
  }

  found = read_as_is(path)
  if found == known or found is not :file(_, _) { return found }

  // A writer that finished between the read and this test shows in the second read.
  if has_writer(found) or read_as_is(path) != found { :being_written } else { found }
}

pub fn read_as_is(path: Str) -> Contents {
  claim if result is :file(_, bytes) { last io.File.read_all returned found and bytes == found }

  place = system.any_path(path)
  {
    bytes = file_details.open_regular_file(place).read_all()
    Contents.file(io.real_path(place), bytes)
  } catch e {
    match e.reason {
      :missing | :not_folder => :missing
      :is_folder => folder_at(path)
      :changed => :being_written
      else => :unreadable("{e.reason}")
    }
  }
}

// If the way can't be followed, all that's known is that there's no file.
fn folder_at(path: Str) -> Contents {
  claim result is :folder(_) | :missing

  end = walk(path, (_, _) => {}) catch _ { return :missing }
  if end is :folder(direct_path) { :folder(direct_path) } else { :missing }
}

// How long ago the file was last changed, or 0 if that can't be told. A program can date a file in
// the future, but the system also notes when it did that.
pub fn age_of(path: Str) -> Duration {
  found = (file_details.metadata(system.any_path(path), true) catch _ { none }) else return 0s
  max(Clock.now() - min(found.modified, found.changed).moment(), 0s)
}

// Returns none if `path` leads nowhere, so that no file can be read through it.
pub fn real_path_of(path: Str) -> Text? {
  io.real_path(system.any_path(path)) catch e {
    // A circle of links is :invalid.
    if e.reason is :missing | :not_folder | :denied | :invalid { none } else { fail e }
  }
}

// Where a walk ended, by a path that has no links, and has `..` only at its start.
pub type End = file(Text) | folder(Text) | nowhere

// Linux gives up on a path after this many links.
const max_links = 40

// Follows `path` as the kernel does, as far as the first name that's neither a folder nor a link.
// Each name is passed to `visit`, with its folder, before it's looked up.
pub fn walk<E>(path: Str, visit: fn(Str, Str) fails E) -> End {
  var reached = if path.starts_with("/") { "/" } else { "." }
  var names = names_last_first(path), link_count = 0
  while names.pop() is some(name) {
    visit(reached, name)
    next = if reached == "/" { "/{name}" } else { "{reached}/{name}" }
    stat = io.stat_no_follow(system.any_path(next)) else return :nowhere
    match stat.kind {
      :folder => reached = if name == ".." { folder_above(reached) } else { next }
      :file => return :file(next)
      :link if link_count < max_links => {
        link_count += 1
        target = system.decode_file_name(file_details.link_target(system.any_path(next)))
        if target.starts_with("/") { reached = "/" }
        names.append(names_last_first(target))
      }
      else => return :nowhere
    }
  }

  :folder(reached)
}

fn names_last_first(path: Str) -> List<Text> {
  path.split('/').filter(name => name != "" and name != ".").map(name => "{name}").reversed()
}

// This is only right for a path that has no links.
fn folder_above(folder: Str) -> Text {
  (above, name) = folder.cut_last('/')
  if name is none or name == ".." { "{folder}/.." } else if above.is_empty() { "/" } else { above }
}

expect ["./a/b", "./a", ".", "./..", "/a", "/"].map(folder => folder_above(folder))
  == ["./a", ".", "./..", "./../..", "/", "/"]

// Linux can't tell for a file that's another user's, and then only the settling time protects it.
fn has_writer(contents: Contents) -> Bool {
  :file(real_path, _) = contents else return false
  answer = io.is_open_for_writing(system.any_path(real_path)) catch _ { none }
  answer == true
}
