// The event loop, which carries out the schedule's decisions. What --reuse adds is in reuse.stet.
part reuse

import children { Children }
import exec
import tasks
import ./active_text { ActiveText, NoText }
import ./attempt { Attempt, AttemptKey }
import ./compiler { Compiler, Outcome }
import ./disk
import ./manifest { Manifest }
import ./manifest_file
import ./meaning { Disk }
import ./messages
import ./recipe { Recipe }
import ./report { Report }
import ./results { Job, NewResult, Results }
import ./schedule { Fingerprint, Progress, Wanted }
import ./screen { Screen }
import ./sources { Sources }
import ./watches { Watches }

pub data Options {
  manifest_path: Text,
  visible_path: Text?,
  compiler: Compiler,
  max_jobs: Int,
  settling_time: Duration,
  keeps_watching: Bool,
  only_polls: Bool,
  reuses: Bool,
  max_kept_bytes: Int,
}

// A variant is named after a source file, and its result would go in that file's folder.
pub data WouldReplaceSource { path: Text }

// `inputs` has the ids of the paths that its text depended on when it was last examined.
type Variant { name: Text, recipe: Recipe, inputs: List<Int> = [], attempt: AttemptKey? = none }

// A variant's id is its position in both `variants` and `progress`. It keeps that even if it leaves
// the manifest.
type Builder {
  options: Options,
  sources: Sources,
  results: Results,
  screen: Screen,
  // The id of the manifest's path, which is an input of every variant.
  manifest: Int,
  report: Report = Report.new(),
  ids: Map<Text, Int> = Map(),
  variants: List<Variant> = [],
  progress: List<Progress> = [],
  attempts: Map<AttemptKey, Attempt> = Map(),
  compilers: Children<AttemptKey> = Children<AttemptKey>.new(0),
  // The variants to conclude, in order. A save may have overtaken some of them.
  ready: Deque<Int> = Deque(),
  // Those whose results have to wait until more is known of the others' sources.
  held_back: Set<Int> = Set(),
  // It's set by any change, and cleared when "idle" is printed.
  owes_idle_line: Bool = true,
}
  claim @progress.size == @variants.size
  claim every name, id in @ids { 0 <= id < @variants.size and @variants[id].name == name }
  claim every id, variant in @variants { @ids.get(variant.name) == id }
  claim every id, variant in @variants {
    match variant.attempt {
      some(key) => @attempts.get(key) is some(attempt) and attempt.variants.has(id)
      none => @progress[id].compile is :idle
    }
  }
  claim every id, variant in @progress {
    if variant.compile is :running(used) { @variants[id].attempt?.fingerprint == used }
  }
  claim every key, attempt in @attempts {
    every id in attempt.variants { 0 <= id < @variants.size and @variants[id].attempt == key }
  }

// How long it works on variants that are off screen before it looks for saves again.
const time_slice = 10ms

// Builds until the task is canceled or, without `keeps_watching`, until there's nothing left to do.
// Returns whether every variant is up to date.
pub fn run(options: Options, out: Path) -> Bool {
  var visible = Screen.new(options.visible_path)
  var files = await_manifest(options, edit visible)
  if tasks.is_canceled() { return false }
  listed = manifest_file.read_first(edit files, options.manifest_path)
  manifest_id = files.id_of(options.manifest_path)
  var builder = Builder {
    options,
    sources: files,
    results: Results.open(out, options.reuses, options.max_kept_bytes),
    screen: visible,
    manifest: manifest_id,
  }

  builder.adopt(options.applied_to(listed))
  builder.work() catch e {
    builder.compilers.stop_all()

    // Canceling the task also makes its file calls fail, which isn't worth reporting.
    if not tasks.is_canceled() { fail e }
  }

  builder.compilers.stop_all()

  // A canceled task can't remove files, and leaves them to the next start.
  if not tasks.is_canceled() {
    for _, edit left in builder.attempts { left.remove_folder() }
    _ = builder.results.trim()
  }

  builder.failing_count() == 0
}

// Starts to watch the manifest, and waits until it has settled or the task is canceled.
fn await_manifest(options: Options, edit visible: Screen) -> Sources {
  events = if options.only_polls { Watches.disabled() } else { Watches.open() }
  var files = Sources.new(events, options.settling_time), log = Report.new()
  id = files.id_of(options.manifest_path)
  while files.is_being_saved(id) and not tasks.is_canceled() {
    log.explain_wait(files.still_open())
    visible.catch_up()
    files.catch_up(is_building: false)
    longest = min(files.time_until_due(is_building: false), visible.time_until_due())
    files.wait(longest, () => _ = tasks.sleep(forever))
    _ = files.take_changed()  // No variant has read it yet.
  }

  files
}

fn Builder.adopt(edit self, take listed: Manifest) {
  claim @owes_idle_line and @variants.size >= (old self).variants.size
  claim every id in 0..@progress.size { @is_marked(id) }
  claim every name, recipe in listed { @has_adopted(name, recipe) }

  for id in 0..@variants.size {
    invariant every done in 0..id { @is_marked(done) or listed.has(@variants[done].name) }

    if not listed.has(@variants[id].name) {
      @variants[id].inputs.clear()
      @want(id, :unlisted)
    }
  }

  for name, recipe in listed {
    invariant every id, variant in @variants { @is_marked(id) or _rest.has(variant.name) }
    invariant every done, adopted in listed { _rest.has(done) or @has_adopted(done, adopted) }

    if @ids.get(name) is some(id) {
      @variants[id].recipe = recipe
      @want(id, :unexamined)
    } else {
      @ids[name] = @variants.size
      @variants.push(Variant { name, recipe })
      @progress.push(Progress.new(@results.installed(name)))
      @screen.catch_up()  // Reading thousands of results can take seconds.
    }
  }

  @owes_idle_line = true
}

spec fn Builder.has_adopted(self, name: Text, recipe: Recipe) -> Bool {
  @ids.get(name) is some(id)
    and @variants[id].recipe == recipe
    and @progress[id].wanted is :unexamined
}

fn Builder.reload_manifest(edit self) {
  claim every id in 0..(old self).progress.size { not (old self).is_marked(id) or @is_marked(id) }
  claim @owes_idle_line or not old @owes_idle_line

  listed = manifest_file.read(edit @sources, @options.manifest_path) catch e {
    @report.explain("{e.message} (carrying on with the last valid manifest)")
    return
  }

  if listed is some(valid) { @adopt(@options.applied_to(valid)) }
}

// Tells the schedule, and stops a compile that it no longer has a use for.
fn Builder.want(edit self, id: Int, wanted: Wanted) {
  claim 0 <= id < @progress.size
    and @progress[id].wanted == wanted
    and @has_only_moved(id, old self)
  claim if wanted is :text(fingerprint) and @progress[id].can_start() { @is_new(fingerprint) }

  @progress[id].want(wanted)
  @regroup(id)
  key = @variants[id].attempt else return
  if not @attempts[key].has_ended() {
    if @progress[id].compile is :abandoned { @stop(key) }
  } else if wanted is :text(_) | :unlisted {
    @ready.push_back(id)
  }
}

// Whether nothing has changed since but this variant's progress, and the attempts.
spec fn Builder.has_only_moved(self, id: Int, earlier: Builder) -> Bool {
  identical(@options, earlier.options)
    and identical(@sources, earlier.sources)
    and identical(@ids, earlier.ids)
    and @progress.size == earlier.progress.size
    and (every other, before in earlier.progress { other == id or @progress[other] == before })
    and every other, before in earlier.variants {
      @variants[other].name == before.name
        and @variants[other].recipe == before.recipe
        and @variants[other].inputs == before.inputs
    }
}

fn Builder.stop(edit self, key: AttemptKey) {
  claim @attempts.get(key)?.is_stopped == true

  if @attempts[key].is_running() { @compilers.stop(key) }
  @attempts[key].is_stopped = true
}

fn Builder.join(edit self, id: Int, key: AttemptKey) {
  require @variants[id].attempt is none

  @progress[id].start(key.fingerprint)
  @variants[id].attempt = key
  @attempts[key].variants.add(id)
}

// An outcome is forgotten once its last variant has left.
fn Builder.leave(edit self, id: Int) {
  key = @variants[id].attempt else return
  @progress[id].release()
  @variants[id].attempt = none
  edit attempt = @attempts[key]
  attempt.variants.swap_remove(id)
  if attempt.variants.is_empty() and attempt.has_ended() { _ = @attempts.swap_remove(key) }
}

fn Builder.work(edit self) {
  @take_stock_of_results()
  while not tasks.is_canceled() {
    @take_changes()
    if @owes_idle_line { @advance() } else { @screen.catch_up() }
    if not @owes_idle_line and not @options.keeps_watching { return }

    // Waiting comes between reading a file and using it, in case it was caught in another save.
    is_building = @would_poll_delay_build()
    @sources.catch_up(is_building)
    @wait(@time_until_due(is_building))
  }
}

fn Builder.advance(edit self) {
  @screen.refresh()
  on_screen = @screen.names.filter_map(name => @ids.get(name))
  owners = @attempts.filter_map((key, _) => if key.scope is :own(id) { id } else { none })
  @examine_changed(owners + on_screen, time_slice)
  @report.explain_wait(@sources.still_open())
  @stop_deserted()
  @conclude_ready(on_screen)
  @start_compiles(on_screen)
  @make_room(on_screen)
  @trim_early()
  if @is_build_complete() and not @sources.owes_poll() and @trim() {
    report.idle(@progress.count(variant => variant.is_current()), @failing_count())
    @owes_idle_line = false
  }
}

// Whether every variant is up to date, has failed or has no text, and no compiler is left.
fn Builder.is_build_complete(self) -> Bool {
  // It doesn't rest while a variant is owed a compile.
  claim result
    == ((every _, attempt in @attempts { attempt.stage is not :compiling(_) })
      and every variant in @progress {
        match variant.wanted {
          :text(current) =>
            variant.compile is :idle and (variant.installed == current or variant.failed == current)
          :unlisted => variant.compile is :idle
          :broken => true
          :unexamined | :being_saved => false
        }
      })

  @attempts.all((_, attempt) => attempt.has_ended())
    and not @progress.any(variant => variant.is_waiting() or variant.wanted is :being_saved)
    and @progress.all(variant => variant.compile is :idle or variant.wanted is :broken)
}

// A build that's only waiting for a save to end isn't complete, but loses nothing to a poll.
fn Builder.would_poll_delay_build(self) -> Bool {
  if not @owes_idle_line { return false }
  @attempts.any((_, attempt) => not attempt.has_ended())
    or not @ready.is_empty()
    or @progress.any(variant => variant.is_waiting())
}

fn Builder.failing_count(self) -> Int {
  @progress.count(variant => variant.wanted is not :unlisted and not variant.is_current())
}

fn Builder.has_unexamined(self) -> Bool { @progress.any(variant => variant.wanted is :unexamined) }

// How long the loop may sleep, if no compiler ends and no file changes.
fn Builder.time_until_due(self, is_building: Bool) -> Duration {
  // If the build is complete and that hasn't been said, there's a poll to make up or more to trim.
  if @owes_idle_line and (@has_unexamined() or not @ready.is_empty() or @is_build_complete()) {
    return 0s
  }

  min(@sources.time_until_due(is_building), @screen.time_until_due())
}

fn Builder.wait(edit self, longest: Duration) {
  claim before Builder.end_compile(_, key, ending) {
    last Children<AttemptKey>.next returned some(:exited(ended, how))
      and ended == key
      and how == ending
  }

  @sources.wait(longest, () => @compilers.wait())
  while @compilers.next() is some(event) {
    :exited(key, ending) = event else panic("a compiler has no pipes")
    @end_compile(key, ending)
  }
}

fn Builder.end_compile(edit self, key: AttemptKey, ending: exec.RunResult) {
  spec attempt = (old @attempts).get(key)

  // A failed or stopped compile's output is never kept.
  claim before Results.keep(_, job, _) {
    attempt?.is_stopped == false
      and ending.status is :exited(0)
      and ending.complete
      and last Job.secure_result(secured) returned true
      and identical(secured, job)
  }

  // What's kept is this compile's own output, under its own fingerprint.
  claim before Results.keep(_, job, fingerprint) {
    attempt?.stage is some(:compiling(own))
      and identical(job, own)
      and fingerprint == key.fingerprint
  }

  // Its variants are told just how it was judged.
  claim if succeeds and @attempts.get(key)?.stage is some(:ended(_, told) | :cleared(told)) {
    last Compiler.outcome(_, _, ending) returned judged and told == judged
  }

  :compiling(job) = copy @attempts[key].stage else panic("a compiler ends just once")
  @attempts[key].stage = :ended(job, @options.compiler.outcome(job, ending))
  for id in @attempts[key].variants.keys().sorted() { @ready.push_back(id) }
  if key.scope is :all_with_text { @store_outcome(key, job) }
}

// Whether the variant will be examined again, unless it has left the manifest.
spec fn Builder.is_marked(self, id: Int) -> Bool {
  @progress.get(id)?.wanted is some(:unexamined | :unlisted)
}

fn Builder.take_changes(edit self) {
  spec changes = (old @sources).changed

  // Every variant with a changed input is marked. Only a new manifest can let one off.
  claim every id, variant in old @variants {
    if any input in variant.inputs { changes.has(input) } {
      @owes_idle_line
        and @is_marked(id)
        and (@progress[id].wanted is :unexamined or changes.has(old @manifest))
    }
  }

  claim if changes.has(old @manifest) { Builder.reload_manifest called }

  changed = @sources.take_changed()
  if changed.is_empty() { return }
  @report.note_save()
  for id in 0..@variants.size {
    if @variants[id].inputs.any(input => changed.has(input)) {
      @want(id, :unexamined)
      @owes_idle_line = true
    }
  }

  if changed.has(@manifest) { @reload_manifest() }
}

// Examines all of the urgent variants, and then others for a short time. So when a header reaches
// thousands of variants, those on screen are compiling before the rest have been looked at.
fn Builder.examine_changed(edit self, urgent: [Int], time: Duration) {
  if not @has_unexamined() { return }
  for id in urgent {
    if @progress[id].wanted is :unexamined { _ = @examine(id) }
  }

  // Those that share a compile come first, as it can't be stopped until they've all been looked at.
  compiling = @running_keys().flat_map(key => @attempts[key].variants.keys())
  deadline = Clock.monotonic() + time
  for id in compiling + List.filled_by(@progress.size, id => id) {
    if @progress[id].wanted is not :unexamined { continue }
    _ = @examine(id)
    if Clock.monotonic() >= deadline { break }
  }

  if @has_unexamined() { return }
  for id in replace(edit @held_back, Set()) { @ready.push_back(id) }
}

fn Variant.file_name(self) -> Str { @recipe.path.cut_last('/').1 else @recipe.path }

fn Builder.compiler_for(self, id: Int) -> Compiler {
  @options.compiler.for_shader(@variants[id].recipe.arguments.value)
}

// Works out the variant's text, and tells the schedule. Returns none if it has no text.
fn Builder.examine(edit self, id: Int) -> (ActiveText, Fingerprint)? {
  spec recipe = (old @variants)[id].recipe
  claim if succeeds { @variants[id].inputs.has(@manifest) }
  claim if succeeds and result is some((text, fingerprint)) {
    @progress[id].wanted == :text(fingerprint)
      and fingerprint == @compiler_for(id).fingerprint(@variants[id].file_name(), text.bytes)
  }

  claim if succeeds and result is some((_, fingerprint)) {
    not @progress[id].can_start() or @is_new(fingerprint)
  }

  claim if succeeds and result is none { @progress[id].wanted is :being_saved | :broken }

  // Whatever is at the other paths, this is its text for as long as its inputs stay as they are.
  claim every disk: Disk {
    if succeeds and @sources.agrees_at(@variants[id].inputs, disk) {
      match result {
        some((text, _)) => meaning.text_of(disk, recipe) == text.bytes
        none => meaning.text_of(disk, recipe) is none or @progress[id].wanted is :being_saved
      }
    }
  }

  text = @expand(id) catch reason {
    @note_inputs(id)
    @note_no_text(id, reason)
    return none
  }

  @note_inputs(id)
  fingerprint = @compiler_for(id).fingerprint(@variants[id].file_name(), text.bytes)
  @want(id, :text(fingerprint))
  (text, fingerprint)
}

fn Builder.expand(edit self, id: Int) -> ActiveText {
  if @sources.is_being_saved(@manifest) { fail NoText.being_saved(@options.manifest_path) }
  active_text.expand(@variants[id].recipe, edit @sources)
}

fn Builder.note_inputs(edit self, id: Int) {
  @variants[id].inputs = [@manifest] + @sources.take_tried().keys()
}

fn Builder.note_no_text(edit self, id: Int, reason: NoText) {
  match reason {
    :being_saved(_) => @want(id, :being_saved)
    :mistake(message) => {
      @want(id, :broken)
      @report.explain(message)
      report.failed(@variants[id].name)
    }
  }
}

fn Builder.start_compiles(edit self, on_screen: [Int]) {
  // Nothing that's off screen starts while a variant that's on screen is waiting to.
  claim before Builder.start_compile(builder, id) {
    on_screen.has(id)
      or not any urgent in on_screen { builder.progress.get(urgent)?.is_waiting() == true }
  }

  while @attempts.count((_, attempt) => not attempt.has_ended()) < @options.max_jobs {
    id = schedule.next_to_start(@progress, on_screen) else return
    if not on_screen.has(id) and on_screen.any(urgent => @awaits_recent_file(urgent)) { return }
    @start_compile(id)
  }
}

// Such a variant keeps its turn, as the file is probably from the same save as the others' files.
fn Builder.awaits_recent_file(self, id: Int) -> Bool {
  @progress[id].wanted is :being_saved
    and @variants[id].inputs.any(input => @sources.is_recent(input))
}

// Stops compiles whose variants have no text, for as long as those on screen need their places.
fn Builder.make_room(edit self, on_screen: [Int]) {
  first = @next_to_stop(on_screen) else return
  if first.scope is :all_with_text { @look_for_other_sharers() }
  while @next_to_stop(on_screen) is some(key) {
    for id in @attempts[key].variants { @progress[id].give_way() }
    @stop(key)
  }
}

fn Builder.next_to_stop(self, on_screen: [Int]) -> AttemptKey? {
  keys = @running_keys()
  running = keys.map(key => @attempts[key].variants.keys())
  urgent = @one_for_each_place(on_screen)
  keys[try schedule.next_to_stop(@progress, urgent, running, @options.max_jobs)]
}

fn Builder.running_keys(self) -> List<AttemptKey> {
  @attempts.filter_map((key, attempt) => if attempt.is_running() { key } else { none })
}

fn Builder.start_compile(edit self, id: Int) {
  spec compiler_used = (old self).compiler_for(id)

  // The schedule is told the fingerprint of the very bytes that are saved for this variant's job,
  // and those are the text that's just been worked out.
  claim before Builder.launch(builder, launched, key, job) {
    last Results.prepare(_, file_name, bytes) returned made
      and job.input == made.input
      and builder.compiler_for(launched) == compiler_used
      and key.fingerprint == compiler_used.fingerprint(file_name, bytes)
      and last Builder.examine(_, launched) returned some((text, _))
      and bytes == text.bytes
  }

  // With --reuse, that text has no compile, no remembered failure and no known result.
  claim before Builder.launch(builder, _, key, _) {
    if builder.options.reuses {
      key.scope is :all_with_text and builder.is_new(key.fingerprint)
    }
  }

  // The texts of all the variants would take too much memory to keep.
  (text, fingerprint) = @examine(id) else return
  if not @progress[id].can_start() { return }
  job = @results.prepare(@variants[id].file_name(), text.bytes)
  key = @key_for(id, fingerprint)
  @launch(id, key, job)
  if key.scope is :all_with_text { @gather(fingerprint) }
}

fn Builder.launch(edit self, id: Int, key: AttemptKey, job: Job) {
  require not @attempts.has(key)
  claim before Compiler.start(used, given) {
    used == (old @options).compiler.for_shader((old @variants)[id].recipe.arguments.value)
      and given.input == job.input
  }

  claim if succeeds {
    @progress[id].compile == :running(key.fingerprint)
      and @attempt_of(id)?.stage is some(:compiling(own))
      and own.input == job.input
  }

  started = @compiler_for(id).start(job)
  if not @compilers.add(key, started, @options.compiler.time_limit, compiler.stop_options) {
    panic("a compiler has an attempt")
  }

  @attempts[key] = Attempt { stage: :compiling(job) }
  @join(id, key)
}

// Concludes all of the variants on screen, and then others for a short time.
fn Builder.conclude_ready(edit self, on_screen: [Int]) {
  for id in on_screen { @conclude(id) }
  if @copies_wait_for_screen(on_screen) { return }
  deadline = Clock.monotonic() + time_slice
  while @ready.pop_front() is some(id) {
    @conclude(id)
    if Clock.monotonic() >= deadline { break }
  }
}

// Deals with a compile if it has ended, and if it's known whether its text is still current.
fn Builder.conclude(edit self, id: Int) {
  spec attempt = (old self).attempt_of(id)

  // A result is installed only if its compile succeeded, its text is the one that's wanted, and all
  // the files behind that text have just been read again and found the same.
  claim before Results.install(_, _, _, fingerprint) {
    attempt is some(ended)
      and (ended.stage is :earlier_result
        or (ended.stage is :ended(_, outcome) | :cleared(outcome) and outcome.failure is none))
      and (old @progress[id]).compile == :running(fingerprint)
      and (old @progress[id]).wanted == :text(fingerprint)
      and last Sources.are_unchanged(_, checked) returned true
      and checked == old @variants[id].inputs
  }

  // It's this variant's own job, or a copy of the result for its text, and goes under its name.
  claim before Results.install(_, new, name, fingerprint) {
    name == old @variants[id].name and match new {
      :compiled(job) => attempt?.stage is some(:ended(own, _)) and own.input == job.input
      :copied(given) =>
        last Results.prepare_copy(_, _, fingerprint) returned some(made) and identical(made, given)
    }
  }

  claim before Results.install(_, _, _, _) { last Builder.may_replace(_, id) returned true }

  // While the variant has no text, its outcome is kept.
  claim if old (@progress[id].compile is :running(_) and @progress[id].wanted is :broken) {
    identical(self, old self) and Job.remove never called
  }

  if @progress[id].compile is :idle { return }
  key = @variants[id].attempt else panic("a compile has an attempt")
  if not @attempts[key].has_ended() { return }
  has_result = @attempts[key].has_result()
  match @progress[id].verdict(has_result) {
    :not_yet => return
    :discard => {}
    :install(_) => {
      if @held_back.has(id) or not @install_from(key, id) { return }
      @explain_outcome(id, key)
      report.installed(@variants[id].name)
    }
    :report_failure => {
      if not @sources.are_unchanged(@variants[id].inputs) { return }
      @explain_outcome(id, key)
      report.failed(@variants[id].name)
    }
  }

  @attempts[key].remove_folder()
  @progress[id].finish(has_result)

  // A variant stays in a shared attempt that has failed, which is how others find that failure.
  if has_result or key.scope is :own(_) { @leave(id) }
}

// Returns whether the attempt's result was installed.
fn Builder.install_from(edit self, key: AttemptKey, id: Int) -> Bool {
  match @attempts[key].stage {
    :ended(job, _) => @install(id, :compiled(job), key.fingerprint)
    :cleared(_) | :earlier_result => @install_copy(id, key)
    :compiling(_) => panic("only an attempt that has ended has a result")
  }
}

// Returns false if it's too soon, or the variant's files have changed.
fn Builder.install(edit self, id: Int, new: NewResult, fingerprint: Fingerprint) -> Bool {
  if not @may_replace(id) {
    @held_back.add(id)
    return false
  }

  // The system may not have reported a save yet, and it never reports some.
  if not @sources.are_unchanged(@variants[id].inputs) { return false }
  @results.install(new, @variants[id].name, fingerprint)
  true
}

spec fn Builder.attempt_of(self, id: Int) -> Attempt? {
  @attempts.get(try @variants.get(id)?.attempt)
}

// Looks at what's in the place of the variant's result. Fails if that's a source or a link to one,
// and returns false if it's too soon to tell.
fn Builder.may_replace(self, id: Int) -> Bool {
  path = @results.absolute_path_of(@variants[id].name)
  occupant = disk.real_path_of(path) else return true
  if @sources.has_file_within(occupant) { fail WouldReplaceSource { path } }

  // Unless it's an earlier result, any variant that has yet to be examined may turn out to read it.
  @progress[id].installed is not none
    or not @progress.any(variant => variant.wanted is :unexamined | :being_saved)
}

// Passes on what the compiler printed, if there was one, and why it failed.
fn Builder.explain_outcome(edit self, id: Int, key: AttemptKey) {
  :ended(_, outcome) | :cleared(outcome) = copy @attempts[key].stage else return
  @pass_on_messages(id, outcome)
  if outcome.failure is some(why) { @report.explain("{@variants[id].recipe.path}: {why}") }
}

// The lines are traced through the files as they are now. Their active text is still the one that
// was compiled, but an edit to another branch may have moved its lines.
fn Builder.pass_on_messages(edit self, id: Int, outcome: Outcome) {
  if outcome.messages.is_empty() { return }
  (text, _) = @examine(id) else panic("a compile is only reported while its text is current")
  shader = @variants[id].recipe.path
  @report.explain(messages.trace_back(outcome.messages, outcome.input, shader, text))
}
