const first: Fingerprint = [1; 32]
const second: Fingerprint = [2; 32]

fn compiling(used: Fingerprint, installed: Fingerprint? = none) -> Progress {
  var progress = Progress.new(installed).wanting(:text(used))
  progress.start(used)
  progress
}

test "an edit abandons the compile, and the new text starts once that has ended" {
  var progress = compiling(first).wanting(:text(second))
  expect progress.verdict(true) == :discard and not progress.can_start()
  progress.finish(true)
  expect progress.installed is none and progress.can_start()
}

test "a compile that was killed isn't a failure, even if the edit is undone" {
  var progress = compiling(first).wanting(:text(second)).wanting(:text(first))
  progress.finish(false)
  expect progress.can_start()
}

test "undoing an edit that failed needs no compile, and making it again does" {
  var progress = compiling(second, installed: first)
  progress.finish(false)
  expect not progress.can_start() and not progress.is_current()
  progress.want(:text(first))
  expect progress.is_current()
  expect progress.wanting(:text(second)).can_start()
}

test "variants on screen go in the game's order, and the rest wait until those are known" {
  ready = Progress.new(none).wanting(:text(first))
  expect next_to_start([ready, ready, ready], [2, 1]) == 2
  expect next_to_start([ready, ready, compiling(first)], [2]) == 0
  expect next_to_start([ready, Progress.new(none)], [1]) is none
  expect next_to_start([ready, ready.wanting(:being_saved)], [1]) == 0
  expect next_to_start([], []) is none
}
