// Works out one variant's active text: its source with the includes pasted in, and without the
// branches that it doesn't take. The compiler is given this text, and never the files themselves.
import ./branches { Branches }
import ./conditions
import ./include_paths { Climb }
import ./meaning { Disk }
import ./recipe { Define, Recipe }
import ./syntax { Include, Line }
import ./tokens { Token }
import ./used_switches

// The switches to define for the compiler. `text` is the active text without them.
pub fn switches_for(recipe: Recipe, text: [u8]) -> List<Define> {
  if recipe.omits_unused_switches {
    used_switches.among(recipe.switches, text, recipe.predefined, recipe.arguments.value)
  } else {
    recipe.switches
  }
}

pub fn lines_defining(switches: [Define]) -> List<u8> {
  switches.map(define => "#define {define.name} {define.value}\n").join("").into_bytes()
}

// What's at a path. `real_path` is the same however the file was reached, and `direct_path` leads
// to the folder with no links or detours. `being_saved` means that it's too soon to tell, either
// because a file is being written, or because the path has yet to settle.
pub type Source =
  | missing
  | being_saved
  | unreadable(Text)
  | file(real_path: Text, List<Line>)
  | folder(direct_path: Text)

// Why a variant has no active text.
pub type NoText = mistake(Text) | being_saved(path: Text)

// `origins` says where each line came from.
pub type ActiveText { pub readonly bytes: List<u8>, origins: List<Origin>, paths: List<Text> }

// `file` is a position in `paths`.
type Origin { file: Int, line_number: Int }

// Returns the path and line that a line of the text came from. Lines are counted from 1.
pub fn ActiveText.origin_of(self, line_number: Int) -> (Str, Int)? {
  origin = try @origins.get(line_number - 1)
  (@paths[origin.file], origin.line_number)
}

// Only a cycle of includes goes this deep.
pub const max_include_depth = 200

// A few unguarded headers that each include the next one twice would otherwise never finish.
pub const max_includes = 100_000

// Where an expansion gets its files. It looks up each path that the text depends on, including
// those where nothing is found.
pub trait Files {
  // Whether `disk` has what was found at each path that's been looked up.
  spec agrees_with(self, disk: Disk) -> Bool

  look_up(edit self, path: Str) -> Frozen<Source>
    claim every disk: Disk {
      if @agrees_with(disk) {
        (old self).agrees_with(disk) and meaning.source_at(disk, path) == result.value
      }
    }
}

pub fn expand(recipe: Recipe, edit files: any Files) -> ActiveText {
  // The text, or the lack of one, depends only on the paths that have been looked up.
  claim every disk: Disk {
    if files.agrees_with(disk) {
      text = meaning.text_of(disk, recipe)
      if succeeds { text == result.bytes } else { text is none }
    }
  }

  var expansion = Expansion { search_path: recipe.search_path, macros: recipe.macros() }
  if not expansion.add_file(recipe.path, recipe.path, 0, edit files) {
    fail NoText.mistake("{recipe.path}: no such file")
  }

  expansion.with_switches(recipe)
}

type Expansion {
  search_path: List<Text>,
  macros: conditions.Macros,
  included_once: Set<Text> = Set(),
  text: List<u8> = [],
  origins: List<Origin> = [],
  paths: List<Text> = [],
  // The size of the first line, if that's a #version.
  version_size: Size = 0,
}

// Defines the switches at the top, but after any #version, since GLSL allows nothing before that.
fn Expansion.with_switches(self, recipe: Recipe) -> ActiveText {
  switches = switches_for(recipe, @text)
  origins = List.filled_by(switches.size, at => Origin { file: @paths.size, line_number: at + 1 })
  version_lines = if @version_size > 0 { 1 } else { 0 }
  ActiveText {
    bytes: concat([@text[..@version_size], lines_defining(switches), @text[@version_size..]]),
    origins: @origins[..version_lines] + origins + @origins[version_lines..],
    paths: @paths + ["<switches>"],
  }
}

// The file whose lines are being added. Messages name it by `written`, which isn't shortened.
type Place { path: Str, written: Str, real_path: Str, file: Int, depth: Int }

fn Place.mistake(self, line_number: Int, message: Str) -> NoText {
  :mistake("{@written}:{line_number}: {message}")
}

// Returns false if there's no file at `path`.
fn Expansion.add_file(
  edit self,
  path: Str,
  written: Str,
  depth: Int,
  edit files: any Files,
) -> Bool {
  spec is_missing = succeeds and not result
  claim if is_missing { identical(self, old self) }
  claim every disk: Disk {
    if files.agrees_with(disk) {
      outcome = meaning.after_file(disk, (old self).state(), path, depth)
      (old files).agrees_with(disk)
        and is_missing == meaning.has_no_file(disk, path)
        and (is_missing or @is_at(outcome, succeeds))
    }
  }

  source = files.look_up(path)
  match source.value {
    :missing | :folder(_) => return false
    :being_saved => fail NoText.being_saved(written)
    :unreadable(reason) => fail NoText.mistake("{written}: {reason}")
    :file(real_path, lines) => if not @included_once.has(real_path) {
      @paths.push(written)
      place = Place { path, written, real_path, file: @paths.size - 1, depth }
      @add_lines(place, lines, edit files)
    }
  }

  true
}

fn Expansion.add_lines(edit self, place: Place, lines: [Line], edit files: any Files) {
  spec start = (old self).state()
  spec here = place.meaning()
  spec all = meaning.statements(lines)
  claim every disk: Disk {
    if files.agrees_with(disk) {
      outcome = meaning.after_lines(disk, here, start, [], all)
      (old files).agrees_with(disk) and @is_at(outcome, succeeds)
    }
  }

  var open = Branches.new()
  for at, line in lines {
    invariant every disk: Disk {
      if files.agrees_with(disk) {
        whole = meaning.after_lines(disk, here, start, [], all)
        rest = meaning.after_lines(disk, here, @state(), groups_of(open), all[at..])
        (old files).agrees_with(disk) and identical(whole, rest)
      }
    }

    include = @step(edit open, place, line) catch branches.Misplaced(misplaced) {
      fail place.mistake(line.number, misplaced.message)
    }

    if include is some(wanted) { @add_include(place, line.number, wanted, edit files) }
  }

  if open.groups.last() is some(group) {
    fail place.mistake(group.line_number, "this #if has no #endif")
  }
}

// Takes in one line, and returns the file to include there, if any.
fn Expansion.step(edit self, edit open: Branches, place: Place, line: Line) -> Include? {
  // A line in a branch that isn't taken has no effect at all, unless it's part of the #if
  // structure.
  claim if not (old open).is_active() and not is_structure(line) {
    succeeds and result is none and identical(self, old self) and identical(open, old open)
  }

  // Active code is never left out.
  claim if (old open).is_active() and line.kind is :code | :version | :define(_, _) | :undefine(_) {
    succeeds and @text == old @text + line.text + ['\n']
  }

  // It does just what the line means.
  spec before = (old self).state()
  spec is_active = meaning.is_active(groups_of(old open))
  spec groups = meaning.groups_after(groups_of(old open), line.kind, before.macros)
  spec outcome = if is_active {
    meaning.after_line(before, place.meaning(), meaning.statement(line))
  } else {
    meaning.Outcome.done(before)
  }

  claim succeeds == (groups is not none and outcome is :done(_))
  claim if succeeds {
    groups == groups_of(open) and identical(outcome, :done(@state()))
  }

  claim if succeeds {
    result == if is_active and line.kind is :include(named) { named } else { none }
  }

  match line.kind {
    :open_if(condition) => {
      open.open(line.number)
      open.enter(open.is_seeking() and @is_met(place, line.number, condition))
    }
    :else_if(condition) => open.enter(open.is_seeking() and @is_met(place, line.number, condition))
    :otherwise => open.enter(true, is_else: true)
    :end_if => open.close()
    :unclosed_comment => fail place.mistake(line.number, "this comment is never closed")
    _ if not open.is_active() => {}
    :include(include) => return include
    :pragma_once => @included_once.add(place.real_path)
    :mistake(message) => fail place.mistake(line.number, message)
    :code => @emit(place, line)
    :version => {
      if @text.is_empty() { @version_size = line.text.size + 1 }
      @emit(place, line)
    }
    :define(name, macro) => {
      @macros.defined[name] = macro
      @emit(place, line)
    }
    :undefine(name) => {
      @macros.defined.swap_remove(name)
      @emit(place, line)
    }
  }

  none
}

fn Expansion.emit(edit self, place: Place, line: Line) {
  @origins.push(Origin { file: place.file, line_number: line.number })
  @text.extend(line.text)
  @text.push('\n')
}

fn Expansion.is_met(self, place: Place, line_number: Int, condition: [Token]) -> Bool {
  conditions.is_true(condition, @macros) catch e {
    fail place.mistake(line_number, "can't evaluate this condition: {e.message}")
  }
}

fn Expansion.add_include(
  edit self,
  place: Place,
  line_number: Int,
  include: Include,
  edit files: any Files,
) {
  claim every disk: Disk {
    if files.agrees_with(disk) {
      outcome = meaning.after_include(disk, place.meaning(), (old self).state(), include)
      (old files).agrees_with(disk) and @is_at(outcome, succeeds)
    }
  }

  if place.depth >= max_include_depth {
    fail place.mistake(line_number, "includes go round in a cycle")
  }

  if @paths.size > max_includes {
    fail place.mistake(line_number, "there are too many includes")
  }

  candidates = include_paths.candidates(include, place.path, @search_path)
  for at, candidate in candidates {
    invariant identical(self, old self)
    invariant every disk: Disk {
      if files.agrees_with(disk) {
        (old files).agrees_with(disk)
          and every earlier in 0..at { meaning.is_passed_over(disk, candidates[earlier].path) }
      }
    }

    written = candidate.as_written(include, place.written)
    short = shorten(candidate.path, edit files) else fail NoText.being_saved(written)
    if @add_file(short, written, place.depth + 1, edit files) { return }
  }

  fail place.mistake(line_number, "can't find {include.name}")
}

// Each path is read, kept and watched by itself, and `..` gives a header another for every folder
// that it's included from. So the part up to the last `..` is replaced by where it leads. Only the
// disk can say where that is, as the name before a `..` may be a link, or be missing. Returns none
// if it's too soon to tell.
fn shorten(path: Str, edit files: any Files) -> Text? {
  claim every disk: Disk {
    if files.agrees_with(disk) {
      (old files).agrees_with(disk) and result == meaning.shortened(disk, path)
    }
  }

  Climb { way, rest } = include_paths.climb_in(path) else return path
  source = files.look_up(way)
  match source.value {
    :folder(direct_path) => direct_path + rest
    :being_saved => none
    else => path
  }
}

// The rest is for claims, and puts things in meaning's terms.
spec fn is_structure(line: Line) -> Bool {
  line.kind is :open_if(_) | :else_if(_) | :otherwise | :end_if | :unclosed_comment
}

spec fn groups_of(open: Branches) -> [meaning.Group] {
  open.groups.map(group => meaning.Group { stage: group.stage, has_else: group.has_else })
}

spec fn Expansion.state(self) -> meaning.State {
  meaning.State {
    search_path: meaning.SearchPath { folders: @search_path },
    macros: @macros,
    included_once: @included_once,
    text: @text,
    version_size: @version_size,
    file_count: @paths.size,
  }
}

spec fn Place.meaning(self) -> meaning.Place {
  meaning.Place { path: @path, real_path: @real_path, depth: @depth }
}

// Whether a call that has ended did what `outcome` says.
spec fn Expansion.is_at(self, outcome: meaning.Outcome, has_succeeded: Bool) -> Bool {
  if has_succeeded { identical(outcome, :done(@state())) } else { outcome is not :done(_) }
}
