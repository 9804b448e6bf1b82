// Says what a variant's active text is, as plainly as it can be said. None of this is built. The
// code in active_text is proved to follow it, so keep the two apart however alike they look.
import ./active_text { Source }
import ./branches { Stage }
import ./conditions { Macro, Macros }
import ./syntax { Kind, Line }
import ./tokens { Token }

// What's at each path.
pub type Disk = Map<Text, Source>

pub spec fn source_at(disk: Disk, path: Text) -> Source { disk.get(path) else :missing }

// A line without its number, which an edit further up would change.
pub spec data Statement { kind: Kind, text: List<u8> }

pub spec fn statement(line: Line) -> Statement { Statement { kind: line.kind, text: line.text } }

// An #if that's still open.
pub spec data Group { stage: Stage, has_else: Bool }

pub spec fn is_active(groups: [Group]) -> Bool {
  every group in groups { group.stage == :taking }
}

// Returns the groups that are open after a line, or none if the line is out of place.
pub spec fn groups_after(groups: [Group], kind: Kind, macros: Macros) -> [Group]? {
  match kind {
    :open_if(condition) => {
      stage = if is_active(groups) { Stage.seeking } else { Stage.done }
      groups + [Group { stage: try stage_after(stage, condition, macros), has_else: false }]
    }
    :else_if(condition) => {
      some(Group { stage, has_else: false }) = groups.last() else return none
      next = Group { stage: try stage_after(stage, condition, macros), has_else: false }
      groups[..groups.size - 1] + [next]
    }
    :otherwise => {
      some(Group { stage, has_else: false }) = groups.last() else return none
      next = Group { stage: if stage == :seeking { :taking } else { :done }, has_else: true }
      groups[..groups.size - 1] + [next]
    }
    :end_if => if groups.is_empty() { none } else { groups[..groups.size - 1] }
    :unclosed_comment => none
    else => groups
  }
}

// A condition is only evaluated if its branch could be taken.
spec fn stage_after(stage: Stage, condition: [Token], macros: Macros) -> Stage? {
  if stage != :seeking { return :done }
  if try truth(condition, macros) { :taking } else { :seeking }
}

// What the active lines so far have led to.
pub spec data State {
  macros: Macros,
  included_once: Set<Text>,
  text: List<u8>,
  version_size: Int,
  file_count: Int,
}

// `error` has the message of a line such as #error, and `no_text` stands for any other reason.
pub spec type Outcome = done(State) | error(Text) | no_text

// What an active line does, apart from the groups that it opens and the file that it includes.
pub spec fn after_line(state: State, real_path: Text, line: Statement) -> Outcome {
  written = State { ..state, text: state.text + line.text + ['\n'] }
  match line.kind {
    :code => :done(written)
    :version if state.text.is_empty() => :done(State { ..written, version_size: written.text.size })
    :version => :done(written)
    :define(name, macro) => {
      macros = with_macro(state.macros, name, macro) else return :no_text
      :done(State { ..written, macros })
    }
    :undefine(name) => {
      macros = without_macro(state.macros, name) else return :no_text
      :done(State { ..written, macros })
    }
    :pragma_once => {
      included_once = with_path(state.included_once, real_path) else return :no_text
      :done(State { ..state, included_once })
    }
    :mistake(message) => :error(message)
    else => :done(state)
  }
}

// The rest calls ordinary code. To a proof, each gives none if that code doesn't return.
fn truth(condition: [Token], macros: Macros) -> Bool? {
  conditions.is_true(condition, macros) catch _ { none }
}

fn with_macro(take macros: Macros, name: Text, macro: Macro) -> Macros? {
  macros[name] = macro
  macros
}

fn without_macro(take macros: Macros, name: Text) -> Macros? {
  macros.swap_remove(name)
  macros
}

fn with_path(take paths: Set<Text>, path: Text) -> Set<Text>? {
  paths.add(path)
  paths
}
