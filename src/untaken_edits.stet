// Proves that an edit inside a branch that a variant doesn't take leaves its text as it was.
//
// To say that a variant doesn't take some lines, put an #error line in their place, and ask whether
// the variant reaches it. That covers a header that's included twice, or by two names.
import ./active_text
import ./meaning {
  Disk, Group, Outcome, Place, State, Statement, after_lines, is_passed_over, shortened, source_at,
  statements,
}
import ./recipe { Recipe }
import ./syntax { Include }

const mark = "#error edited here"

// `marked` has the mark wherever `before` and `after` differ, in any number of files. Their lines
// may have moved, too, as when a comment is added.
pub proof fn untaken_edit_changes_nothing(recipe: Recipe, marked: Disk, before: Disk, after: Disk) {
  require is_filled_in(marked, before), is_filled_in(marked, after)
  require not has_reached_mark(meaning.after_shader(marked, recipe))
  claim meaning.text_of(after, recipe) == meaning.text_of(before, recipe)

  if meaning.first_state(recipe) is some(state) {
    file_is_same(marked, before, state, recipe.path, 0)

    // Both disks give what `marked` does, and so they agree with each other.
    file_is_same(marked, after, state, recipe.path, 0)
  }
}

spec fn has_reached_mark(outcome: Outcome) -> Bool {
  outcome is :error(message) and message == mark
}

spec fn is_mark(line: Statement) -> Bool { line.kind is :mistake(message) and message == mark }

// Whether `disk` is `marked`, with some lines or none in place of each mark.
spec fn is_filled_in(marked: Disk, disk: Disk) -> Bool {
  every path: Text {
    if source_at(marked, path) is :file(real_path, marked_lines) {
      source_at(disk, path) is :file(found, lines)
        and found == real_path
        and fills(statements(marked_lines), statements(lines))
    } else {
      source_at(disk, path) == source_at(marked, path)
    }
  }
}

spec fn fills(marked: [Statement], lines: [Statement]) -> Bool {
  first = marked.first() else return lines.is_empty()
  if not is_mark(first) {
    return lines.first() == first and fills(marked[1..], lines[1..])
  }

  any size in 0..=lines.size {
    stays_in_branch(lines[..size], []) and fills(marked[1..], lines[size..])
  }
}

// Whether these lines close just the groups that they open, and leave no comment open. `has_else`
// has an item for each group that they've opened so far.
spec fn stays_in_branch(lines: [Statement], has_else: [Bool]) -> Bool {
  line = lines.first() else return has_else.is_empty()
  rest = lines[1..]
  match line.kind {
    :open_if(_) => stays_in_branch(rest, has_else + [false])
    :else_if(_) => has_else.last() == false and stays_in_branch(rest, has_else)
    :otherwise => {
      has_else.last() == false and stays_in_branch(rest, has_else[..has_else.size - 1] + [true])
    }
    :end_if => not has_else.is_empty() and stays_in_branch(rest, has_else[..has_else.size - 1])
    :unclosed_comment => false
    else => stays_in_branch(rest, has_else)
  }
}

// The rule above would say nothing if no edit could meet its conditions. Any new line can.
pub proof fn any_line_fills_a_mark(above: Statement, marker: Statement, line: Statement) {
  require not is_mark(above), is_mark(marker)
  require line.kind is not :open_if(_) | :else_if(_) | :otherwise | :end_if | :unclosed_comment
  claim fills([above, marker], [above]) and fills([above, marker], [above, line])
}

// The rest is the proof.
spec fn is_same_unless_marked(with_marks: Outcome, outcome: Outcome) -> Bool {
  has_reached_mark(with_marks) or identical(with_marks, outcome)
}

proof fn file_is_same(marked: Disk, disk: Disk, state: State, path: Text, depth: Int) {
  require is_filled_in(marked, disk)
  decreases (max(active_text.max_include_depth - depth, 0), 2, 0)
  claim is_same_unless_marked(
    meaning.after_file(marked, state, path, depth),
    meaning.after_file(disk, state, path, depth),
  )

  if source_at(marked, path) is :file(real_path, marked_lines) {
    if source_at(disk, path) is :file(_, lines) {
      counted = State { ..state, file_count: state.file_count + 1 }
      place = Place { path, real_path, depth }
      lines_are_same(marked, disk, place, counted, [], statements(marked_lines), statements(lines))
    }
  }
}

proof fn include_is_same(marked: Disk, disk: Disk, place: Place, state: State, include: Include) {
  require is_filled_in(marked, disk)
  decreases (max(active_text.max_include_depth - place.depth, 0), 0, 0)
  claim is_same_unless_marked(
    meaning.after_include(marked, place, state, include),
    meaning.after_include(disk, place, state, include),
  )

  if place.depth < active_text.max_include_depth {
    if meaning.candidates(include, place.path, state.search_path) is some(places) {
      if places.find_where(candidate => not is_passed_over(marked, candidate.path)) is some(at) {
        if shortened(marked, places[at].path) is some(path) {
          file_is_same(marked, disk, state, path, place.depth + 1)
        }
      }
    }
  }
}

proof fn lines_are_same(
  marked: Disk,
  disk: Disk,
  place: Place,
  state: State,
  groups: [Group],
  marked_lines: [Statement],
  lines: [Statement],
) {
  require is_filled_in(marked, disk), fills(marked_lines, lines)
  decreases (max(active_text.max_include_depth - place.depth, 0), 1, marked_lines.size)

  spec with_marks = after_lines(marked, place, state, groups, marked_lines)
  spec outcome = after_lines(disk, place, state, groups, lines)
  claim is_same_unless_marked(with_marks, outcome)

  if marked_lines.first() is some(line) {
    rest = marked_lines[1..]
    if is_mark(line) {
      if not meaning.is_active(groups) {
        prove every size in 0..=lines.size {
          if stays_in_branch(lines[..size], []) and fills(rest, lines[size..]) {
            is_same_unless_marked(with_marks, outcome)
          }
        } by {
          is_skipped(disk, place, state, groups, [], lines, size)
          lines_are_same(marked, disk, place, state, groups, rest, lines[size..])
        }
      }
    } else if meaning.groups_after(groups, line.kind, state.macros) is some(next_groups) {
      lines_are_same(marked, disk, place, state, next_groups, rest, lines[1..])
      if line.kind is :include(include) {
        include_is_same(marked, disk, place, state, include)
        if meaning.after_include(marked, place, state, include) is :done(next) {
          lines_are_same(marked, disk, place, next, next_groups, rest, lines[1..])
        }
      } else if meaning.after_line(state, place, line) is :done(next) {
        lines_are_same(marked, disk, place, next, next_groups, rest, lines[1..])
      }
    }
  }
}

// The first `size` lines do nothing but close the `inner` groups, which they've opened.
proof fn is_skipped(
  disk: Disk,
  place: Place,
  state: State,
  outer: [Group],
  inner: [Group],
  lines: [Statement],
  size: Int,
) {
  require not meaning.is_active(outer), every group in inner { group.stage == :done }
  require 0 <= size <= lines.size,
    stays_in_branch(lines[..size], inner.map(group => group.has_else))
  decreases size
  claim identical(
    after_lines(disk, place, state, outer + inner, lines),
    after_lines(disk, place, state, outer, lines[size..]),
  )

  if size > 0 {
    next = match lines[0].kind {
      :open_if(_) => inner + [Group { stage: :done, has_else: false }]
      :otherwise => inner[..inner.size - 1] + [Group { stage: :done, has_else: true }]
      :end_if => inner[..inner.size - 1]
      else => inner
    }

    // The line changes only the inner groups.
    prove meaning.groups_after(outer + inner, lines[0].kind, state.macros) == outer + next
    is_skipped(disk, place, state, outer, next, lines[1..], size - 1)
  }
}
