// What --reuse adds to the event loop. Variants with equal texts share an attempt, whose result is
// moved to the store when its compile ends, and each of them installs a copy from there.
//
// Only this file tests the option. The rest of the builder goes by an attempt's scope and stage.
part of builder

// How long it looks for a variant with a shared compile's text, before stopping that for the
// screen.
const reprieve = 200ms

fn Options.applied_to(self, take listed: Manifest) -> Manifest {
  for _, edit recipe in listed { recipe.omits_unused_switches = @reuses }
  listed
}

fn Builder.key_for(self, id: Int, fingerprint: Fingerprint) -> AttemptKey {
  AttemptKey { fingerprint, scope: if @options.reuses { :all_with_text } else { :own(id) } }
}

// A variant that has left the manifest keeps its result, and another may have a use for it.
fn Builder.take_stock_of_results(edit self) {
  if not @options.reuses { return }
  for name in @results.stamped_variants() {
    if not @ids.has(name) { _ = @results.installed(name) }
    @screen.catch_up()
  }

  if @options.max_kept_bytes == 0 { _ = @results.trim() }
}

// Moves a variant whose text may have changed to the shared attempt for that text, if it needs no
// compile of its own. Without --reuse there's no such attempt and no store, so it stays put.
fn Builder.regroup(edit self, id: Int) {
  if @variants[id].attempt?.scope is some(:all_with_text) {
    // One that has failed stays in its attempt, which is how that's remembered.
    if @progress[id].wanted is :unlisted { @progress[id].forget_failure() }
    if @progress[id].compile is not :running(_) and @progress[id].failed is none { @leave(id) }
  }

  :text(fingerprint) = @progress[id].wanted else return
  if not @progress[id].can_start() { return }
  key = AttemptKey.shared(fingerprint)
  if not @attempts.has(key) {
    if not @results.may_have(fingerprint) { return }
    @attempts[key] = Attempt { stage: :earlier_result }
  }

  @join(id, key)

  // The text is compiled afresh, but only once that compiler has gone.
  if @attempts[key].is_stopped { @progress[id].abandon() }
}

spec fn Builder.is_new(self, fingerprint: Fingerprint) -> Bool {
  not @attempts.has(AttemptKey { fingerprint, scope: :all_with_text })
    and not @results.may_have(fingerprint)
}

// Has every variant that's waiting for this text join the compile that has just started.
fn Builder.gather(edit self, fingerprint: Fingerprint) {
  for id in 0..@progress.size {
    if @progress[id].wanted == :text(fingerprint) { @regroup(id) }
  }
}

// Stops the compiles that every variant has left, once it's known that no other has their text.
fn Builder.stop_deserted(edit self) {
  deserted = @running_keys().filter(key => @attempts[key].variants.is_empty())
  if deserted.is_empty() or @has_unexamined() { return }
  if @ids.any((_, id) => @awaits_recent_file(id)) { return }
  for key in deserted { @stop(key) }
}

// Gives a shared compile a last chance, as a variant that has yet to be examined may have its text.
fn Builder.look_for_other_sharers(edit self) { @examine_changed([], reprieve) }

// Those that are waiting for equal texts need just one place, if they'll share a compile.
fn Builder.one_for_each_place(self, ids: [Int]) -> List<Int> {
  if not @options.reuses { return copy ids }
  waiting = ids.filter(id => @progress[id].is_waiting())
  Map.of(waiting, id => (@progress[id].wanted, id)).values()
}

// Copies are ready at once, and would overtake a variant on screen that's held back. It keeps its
// turn while variants are being examined, but not during a save.
fn Builder.copies_wait_for_screen(self, on_screen: [Int]) -> Bool {
  @options.reuses and on_screen.any(id => @held_back.has(id)) and @has_unexamined()
}

// Moves the result of a compile that has just ended to the store, where variants copy it from.
fn Builder.store_outcome(edit self, key: AttemptKey, job: Job) {
  claim if succeeds and (old @attempts).get(key)?.stage is some(:ended(_, outcome)) {
    not @attempts.has(key) or (@attempts[key].stage is :cleared(stored) and stored == outcome)
  }

  if @attempts[key].has_result() and not @attempts[key].is_stopped {
    @results.keep(job, key.fingerprint)
  }

  @attempts[key].remove_folder()
  if @attempts[key].is_stopped or @attempts[key].variants.is_empty() { @dissolve(key) }
}

// Installs a copy of the attempt's result. Returns false if that has to wait, or none is left.
fn Builder.install_copy(edit self, id: Int, key: AttemptKey) -> Bool {
  made = @results.prepare_copy(@variants[id].name, key.fingerprint) else {
    @dissolve(key)
    return false
  }

  is_installed = @install(id, :copied(made), key.fingerprint)
  if not is_installed { made.remove() }
  is_installed
}

// Leaves the attempt's variants in need of a compile.
fn Builder.dissolve(edit self, key: AttemptKey) {
  ids = @attempts[key].variants.keys()
  for at, id in ids {
    invariant every other, variant in @variants { variant.attempt != key or ids[at..].has(other) }

    @leave(id)
  }

  _ = @attempts.swap_remove(key)
}

// With --keep 0, a kept result goes as soon as nobody can use it, and not just before "idle".
fn Builder.trim_early(edit self) {
  if @options.max_kept_bytes == 0 and not @may_yet_copy_results() { _ = @trim() }
}

// Whether some variant may still turn out to have a use for an earlier result.
fn Builder.may_yet_copy_results(self) -> Bool {
  not @ready.is_empty() or @progress.any(variant => variant.wanted is :unexamined | :being_saved)
}

// Works towards the limit on kept results, and returns whether it's done. The result of a compile
// stays while a variant without text is waiting for it, as it does without --reuse.
fn Builder.trim(edit self) -> Bool {
  awaited = @attempts.filter_map((key, attempt) => {
    if attempt.stage is :earlier_result { none } else { key.fingerprint }
  })

  @results.trim(Set.of(awaited), time_slice)
}
