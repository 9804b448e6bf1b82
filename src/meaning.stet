// Says what a variant's active text is, as plainly as it can be said. None of this is built. The
// code in active_text is proved to follow it, so keep the two apart however alike they look.
import ./active_text { Source }
import ./branches { Stage }
import ./conditions { Macro, Macros }
import ./include_paths { Candidate }
import ./recipe { Recipe }
import ./syntax { Include, Kind, Line }
import ./tokens { Token }

// What's at each path.
pub type Disk = Map<Text, Source>

pub spec fn source_at(disk: Disk, path: Text) -> Source { disk.get(path) else :missing }

pub spec fn has_no_file(disk: Disk, path: Text) -> Bool {
  source_at(disk, path) is :missing | :folder(_)
}

// Where an include is looked up, if it's written as `path`. It's none until that's known.
pub spec fn shortened(disk: Disk, path: Text) -> Text? {
  climb = include_paths.climb_in(path) else return path
  match source_at(disk, climb.way) {
    :folder(direct_path) => direct_path + climb.rest
    :being_saved => none
    else => path
  }
}

// Whether the search for an include goes on to the next place.
pub spec fn is_passed_over(disk: Disk, path: Text) -> Bool {
  shortened(disk, path) is some(short) and has_no_file(disk, short)
}

// A line without its number, which an edit further up would change.
pub spec data Statement { kind: Kind, text: List<u8> }

pub spec fn statement(line: Line) -> Statement { Statement { kind: line.kind, text: line.text } }

pub spec fn statements(lines: [Line]) -> [Statement] { lines.map(line => statement(line)) }

// An #if that's still open.
pub spec data Group { stage: Stage, has_else: Bool }

pub spec fn is_active(groups: [Group]) -> Bool {
  every group in groups { group.stage == :taking }
}

// Returns the groups that are open after a line, or none if the line is out of place.
pub spec fn groups_after(groups: [Group], kind: Kind, macros: Macros) -> [Group]? {
  match kind {
    :open_if(condition) => {
      stage = if is_active(groups) { Stage.seeking } else { Stage.done }
      groups + [Group { stage: try stage_after(stage, condition, macros), has_else: false }]
    }
    :else_if(condition) => {
      some(Group { stage, has_else: false }) = groups.last() else return none
      next = Group { stage: try stage_after(stage, condition, macros), has_else: false }
      groups[..groups.size - 1] + [next]
    }
    :otherwise => {
      some(Group { stage, has_else: false }) = groups.last() else return none
      next = Group { stage: if stage == :seeking { :taking } else { :done }, has_else: true }
      groups[..groups.size - 1] + [next]
    }
    :end_if => if groups.is_empty() { none } else { groups[..groups.size - 1] }
    :unclosed_comment => none
    else => groups
  }
}

// A condition is only evaluated if its branch could be taken.
spec fn stage_after(stage: Stage, condition: [Token], macros: Macros) -> Stage? {
  if stage != :seeking { return :done }
  if try truth(condition, macros) { :taking } else { :seeking }
}

// The file whose lines are being read.
pub data Place { path: Text, real_path: Text, depth: Int }

// It's a record of code's, so that a proof knows that it's small enough to pass to code.
pub data SearchPath { folders: List<Text> }

// What the active lines so far have led to.
pub spec data State {
  search_path: SearchPath,
  macros: Macros,
  included_once: Set<Text>,
  text: List<u8>,
  version_size: Int,
  file_count: Int,
}

// `error` has the message of a line such as #error, and `no_text` stands for any other reason.
pub spec type Outcome = done(State) | error(Text) | no_text

// What an active line does, apart from the groups that it opens and the file that it includes.
pub spec fn after_line(state: State, place: Place, line: Statement) -> Outcome {
  written = State { ..state, text: state.text + line.text + ['\n'] }
  match line.kind {
    :code => :done(written)
    :version if state.text.is_empty() => :done(State { ..written, version_size: written.text.size })
    :version => :done(written)
    :define(name, macro) => {
      macros = with_macro(state.macros, name, macro) else return :no_text
      :done(State { ..written, macros })
    }
    :undefine(name) => {
      macros = without_macro(state.macros, name) else return :no_text
      :done(State { ..written, macros })
    }
    :pragma_once => {
      included_once = with_path(state.included_once, place.real_path) else return :no_text
      :done(State { ..state, included_once })
    }
    :mistake(message) => :error(message)
    else => :done(state)
  }
}

// Reads the rest of a file.
pub spec fn after_lines(
  disk: Disk,
  place: Place,
  state: State,
  groups: [Group],
  lines: [Statement],
) -> Outcome {
  decreases (max(active_text.max_include_depth - place.depth, 0), 1, lines.size)

  line = lines.first() else return if groups.is_empty() { :done(state) } else { :no_text }
  next_groups = groups_after(groups, line.kind, state.macros) else return :no_text
  if not is_active(groups) {
    return after_lines(disk, place, state, next_groups, lines[1..])
  }

  outcome = match line.kind {
    :include(include) => after_include(disk, place, state, include)
    else => after_line(state, place, line)
  }

  :done(next) = outcome else return outcome
  after_lines(disk, place, next, next_groups, lines[1..])
}

pub spec fn after_include(disk: Disk, place: Place, state: State, include: Include) -> Outcome {
  decreases (max(active_text.max_include_depth - place.depth, 0), 0, 0)

  if place.depth >= active_text.max_include_depth or state.file_count > active_text.max_includes {
    return :no_text
  }

  places = candidates(include, place.path, state.search_path) else return :no_text
  at = places.find_where(candidate => not is_passed_over(disk, candidate.path)) else return :no_text
  path = shortened(disk, places[at].path) else return :no_text
  after_file(disk, state, path, place.depth + 1)
}

pub spec fn after_file(disk: Disk, state: State, path: Text, depth: Int) -> Outcome {
  decreases (max(active_text.max_include_depth - depth, 0), 2, 0)

  :file(real_path, lines) = source_at(disk, path) else return :no_text
  if state.included_once.has(real_path) { return :done(state) }
  counted = State { ..state, file_count: state.file_count + 1 }
  after_lines(disk, Place { path, real_path, depth }, counted, [], statements(lines))
}

pub spec fn after_shader(disk: Disk, recipe: Recipe) -> Outcome {
  state = first_state(recipe) else return :no_text
  after_file(disk, state, recipe.path, 0)
}

pub spec fn first_state(recipe: Recipe) -> State? {
  macros = try first_macros(recipe)
  State {
    search_path: SearchPath { folders: recipe.search_path },
    macros,
    included_once: Set(),
    text: [],
    version_size: 0,
    file_count: 0,
  }
}

// Returns the variant's active text, or none if it has none.
pub spec fn text_of(disk: Disk, recipe: Recipe) -> [u8]? {
  :done(State { text, version_size, .. }) = after_shader(disk, recipe) else return none
  if not (0 <= version_size <= text.size) { return none }
  if text.size > 1 << 48 { return none }  // No list in a program is longer.
  switches = try switch_lines(recipe, text)
  text[..version_size] + switches + text[version_size..]
}

// The rest calls ordinary code. To a proof, each gives none if that code doesn't return.
fn truth(condition: [Token], macros: Macros) -> Bool? {
  conditions.is_true(condition, macros) catch _ { none }
}

fn with_macro(take macros: Macros, name: Text, macro: Macro) -> Macros? {
  macros.defined[name] = macro
  macros
}

fn without_macro(take macros: Macros, name: Text) -> Macros? {
  macros.defined.swap_remove(name)
  macros
}

fn with_path(take paths: Set<Text>, path: Text) -> Set<Text>? {
  paths.add(path)
  paths
}

pub fn candidates(include: Include, includer: Text, search_path: SearchPath) -> List<Candidate>? {
  include_paths.candidates(include, includer, search_path.folders)
}

fn first_macros(recipe: Recipe) -> Macros? { recipe.macros() }

fn switch_lines(recipe: Recipe, text: [u8]) -> List<u8>? {
  active_text.lines_defining(active_text.switches_for(recipe, text))
}
