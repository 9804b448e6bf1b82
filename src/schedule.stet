// Decides which variant to compile next, and what becomes of each result. It knows nothing about
// files or processes, so its rules can be proved.

// A hash of all that goes into a compile.
pub type Fingerprint = [u8; 32]

// What a variant should be built from.
pub type Wanted =
  | unexamined   // One of its files has changed, and its text hasn't been worked out again yet.
  | being_saved  // One of its files is being written, or has yet to settle.
  | broken       // It has no text, as when an include is missing.
  | unlisted     // It has left the manifest.
  | text(Fingerprint)

// A compile counts as running until its result has been dealt with.
pub type Compile = idle | running(Fingerprint) | abandoned

pub type Progress {
  pub readonly wanted: Wanted = :unexamined,
  pub readonly compile: Compile = :idle,
  pub readonly installed: Fingerprint?,
  pub readonly failed: Fingerprint? = none,
}
  // A compile never carries on, and a failure is never remembered, for text that's been replaced.
  claim if @wanted is :text(current) and @compile is :running(used) { used == current }
  claim if @wanted is :text(current) and @failed is some(tried) { tried == current }

pub fn Progress.new(installed: Fingerprint?) -> Progress { Progress { installed } }

pub fn Progress.want(edit self, wanted: Wanted) {
  claim @wanted == wanted and @installed == old @installed

  if wanted is :text(current) {
    if @compile is :running(used) and used != current { @compile = :abandoned }
    if @failed != current { @failed = none }
  } else if wanted is :unlisted and @compile is :running(_) {
    @compile = :abandoned
  }

  @wanted = wanted
}

// A save that leaves a variant's text as it was changes nothing about it. So it isn't compiled
// again, whether it's installed, has failed or is being compiled.
pub proof fn same_text_changes_nothing(before: Progress, meanwhile: Wanted) {
  require before.wanted is :text(_) and meanwhile is :unexamined | :being_saved | :broken
  claim before.wanting(meanwhile).wanting(before.wanted) == before
}

// That still holds if the compile ends in the meantime, however it ends.
pub proof fn compile_outlasts_lack_of_text(before: Progress, meanwhile: Wanted, has_result: Bool) {
  require before.wanted is :text(_) and meanwhile is :unexamined | :being_saved | :broken
  require before.compile is :running(_)
  claim before.wanting(meanwhile).verdict(has_result) == :not_yet
}

fn Progress.wanting(self, wanted: Wanted) -> Progress {
  var after = self
  after.want(wanted)
  after
}

pub fn Progress.is_current(self) -> Bool { @wanted is :text(current) and @installed == current }

// Whether a compile is needed and hasn't started, or it's too soon to tell.
pub fn Progress.is_waiting(self) -> Bool {
  claim if @wanted is :unexamined { result }

  // A variant that's up to date, or can't be built, never holds up the others.
  claim if @is_current() or @wanted is :being_saved | :broken | :unlisted { not result }

  match @wanted {
    :unexamined => true
    :text(current) => @installed != current and @failed != current and @compile != :running(current)
    :being_saved | :broken | :unlisted => false
  }
}

pub fn Progress.can_start(self) -> Bool {
  claim result
    == (@compile is :idle
      and @wanted is :text(current)
      and @installed != current
      and @failed != current)

  @compile is :idle and @wanted is :text(_) and @is_waiting()
}

// `used` is the fingerprint of the text that the compiler is given.
pub fn Progress.start(edit self, used: Fingerprint) {
  require @can_start() and @wanted == :text(used)
  claim self == Progress { ..old self, compile: :running(used) }

  @compile = :running(used)
}

// Gives up a compile whose variant has no text. If that text comes back, it's owed a compile again.
pub fn Progress.give_way(edit self) {
  require @wanted is :broken and @compile is :running(_)
  claim self == Progress { ..old self, compile: :abandoned }

  @compile = :abandoned
}

// The compile that it has joined was already being stopped.
pub fn Progress.abandon(edit self) {
  claim self == Progress { ..old self, compile: :abandoned }

  @compile = :abandoned
}

pub fn Progress.forget_failure(edit self) {
  claim self == Progress { ..old self, failed: none }

  @failed = none
}

// Leaves a compile without using its outcome.
pub fn Progress.release(edit self) {
  claim self == Progress { ..old self, compile: :idle }

  @compile = :idle
}

pub type Verdict = not_yet | discard | install(Fingerprint) | report_failure

// Says what to do about a compile that has ended.
pub fn Progress.verdict(self, has_result: Bool) -> Verdict {
  // Only a successful compile of the current text is installed, and it always is.
  claim every used: Fingerprint {
    (result == :install(used))
      == (has_result and @compile == :running(used) and @wanted == :text(used))
  }

  // A result isn't thrown away while it may still turn out to be current.
  claim if @compile is :running(_) and @wanted is :unexamined | :being_saved | :broken {
    result == :not_yet
  }

  :running(used) = @compile else return :discard
  match @wanted {
    :unexamined | :being_saved | :broken => :not_yet
    :unlisted => :discard
    :text(_) => if has_result { :install(used) } else { :report_failure }
  }
}

// Notes that the verdict has been carried out.
pub fn Progress.finish(edit self, has_result: Bool) {
  claim @compile is :idle and @wanted == old @wanted
  claim if not has_result { @installed == old @installed }
  claim if @installed != old @installed { @is_current() }

  // A text is compiled once, however that ends, and a text that wasn't compiled is still owed.
  claim if old (@compile is :running(_) and @wanted is :text(_)) { not @is_waiting() }
  claim if old (@compile is :abandoned) { @is_waiting() == (old self).is_waiting() }

  match @verdict(has_result) {
    :install(used) => @installed = used
    :report_failure => if @compile is :running(used) { @failed = used }
    :not_yet | :discard => {}
  }

  @compile = :idle
}

// Returns the position of the variant to compile next. `on_screen` has positions too, the most
// urgent first.
pub fn next_to_start(variants: [Progress], on_screen: [Int]) -> Int? {
  require every id in on_screen { 0 <= id < variants.size }
  claim if result is some(next) { 0 <= next < variants.size and variants[next].can_start() }

  // Nothing that's off screen goes ahead of a variant that's on screen.
  claim if result is some(next) and any id in on_screen { variants[id].is_waiting() } {
    any id in on_screen { id == next }
  }

  // Nothing is left unstarted, unless it's held back for a variant that's on screen.
  claim if result is none {
    every id in on_screen { not variants[id].can_start() }
  }

  claim if result is none and every id in on_screen { not variants[id].is_waiting() } {
    every variant in variants { not variant.can_start() }
  }

  if on_screen.first_where(id => variants[id].can_start()) is some(urgent) { return urgent }
  if on_screen.any(id => variants[id].is_waiting()) { return none }
  variants.find_where(variant => variant.can_start())
}

// Returns the position of a compile to stop, so that a variant on screen gets its place. `running`
// has the variants of each compile that hasn't ended, and isn't already being stopped.
pub fn next_to_stop(
  variants: [Progress],
  on_screen: [Int],
  running: [List<Int>],
  max_jobs: Int,
) -> Int? {
  require every id in on_screen { 0 <= id < variants.size }
  require every ids in running {
    every id in ids { 0 <= id < variants.size }
  }

  // Only a compile without text is stopped, and only while a variant on screen is owed a compile.
  claim if result is some(next) {
    0 <= next < running.size
      and (every id in running[next] { variants[id].wanted is :broken })
      and any id in on_screen { variants[id].is_waiting() }
  }

  // One is stopped whenever a variant on screen could start, and no place is free or coming free.
  claim if running.size >= max_jobs
      and (any ids in running {
        every id in ids { variants[id].wanted is :broken }
      })
      and (any id in on_screen { variants[id].can_start() }) {
    result is not none
  }

  textless = try running.find_where(ids => ids.all(id => variants[id].wanted is :broken))
  owed =
    Set.of(on_screen.filter(id => variants[id].wanted is :text(_) and variants[id].is_waiting()))
  if not owed.is_empty() and running.size + owed.size > max_jobs { textless } else { none }
}
