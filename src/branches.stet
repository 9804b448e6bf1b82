// Tracks the #if groups that are open in one file, and whether the current line is active.

// `seeking` means that no branch of the group has been taken yet, and `done` that no more can be.
pub type Stage = taking | seeking | done
pub data Group { stage: Stage, line_number: Int, has_else: Bool = false }

pub type Branches { pub readonly groups: List<Group> = [] }
  // No branch is taken, or even considered, inside one that isn't taken.
  claim every inner in 0..@groups.size {
    every outer in 0..inner {
      @groups[outer].stage == :taking or @groups[inner].stage == :done
    }
  }

pub table Misplaced | message: Str {
  without_if        | "there's no #if for this directive"
  after_else        | "this branch comes after #else"
}

pub fn Branches.new() -> Branches { Branches {} }

pub fn Branches.is_active(self) -> Bool {
  claim result == every group in @groups { group.stage == :taking }

  innermost = @groups.last() else return true
  innermost.stage == :taking
}

// Whether the next branch's condition matters. If not, it mustn't be evaluated.
pub fn Branches.is_seeking(self) -> Bool { @groups.last()?.stage == :seeking }

// Opens a group. Its first branch begins with `enter`, as the others do.
pub fn Branches.open(edit self, line_number: Int) {
  claim @is_seeking() == (old self).is_active()

  @groups.push(Group { stage: if @is_active() { :seeking } else { :done }, line_number })
}

pub fn Branches.enter(edit self, is_met: Bool, is_else: Bool = false) {
  // A group takes the first branch whose condition is met, and no other.
  claim if succeeds { @is_active() == (is_met and (old self).is_seeking()) }
  claim if succeeds { @is_seeking() == (not is_met and (old self).is_seeking()) }
  claim fails == old (@groups.is_empty() or @groups[@groups.size - 1].has_else)

  if @groups.is_empty() { fail Misplaced.without_if }
  edit group = @groups[@groups.size - 1]
  if group.has_else { fail Misplaced.after_else }
  group.has_else = is_else
  group.stage = if group.stage != :seeking { :done } else if is_met { :taking } else { :seeking }
}

pub fn Branches.close(edit self) { _ = @groups.pop() else fail Misplaced.without_if }
