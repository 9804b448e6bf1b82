// What --reuse adds to the event loop.
part of builder

// A variant that has left the manifest keeps its result, and another may have a use for it.
fn Builder.find_unlisted_results(edit self) {
  for name in @results.stamped_variants() {
    if not @ids.has(name) { _ = @results.installed(name) }
    @screen.catch_up()
  }
}

// Moves a variant whose text may have changed to the attempt for that text, if it needs no compile.
fn Builder.regroup(edit self, id: Int) {
  if @progress[id].compile is :abandoned
      and @variants[id].attempt is some(key)
      and @attempts[key].outcome is not none {
    @leave(id)
  }

  :text(fingerprint) = @progress[id].wanted else return
  if not @progress[id].can_start() or not @results.may_have(fingerprint) { return }
  key = AttemptKey { fingerprint, owner: id }
  @attempts[key] = Attempt { job: none, outcome: Outcome { failure: none, messages: "" } }
  @join(id, key)
}

// Moves the result of a compile that has just ended to the store, where variants copy it from.
fn Builder.store_outcome(edit self, key: AttemptKey, job: Job, has_result: Bool) {
  if has_result and not @attempts[key].is_stopped { @results.keep(job, key.fingerprint) }
  job.remove()
}

// Leaves the attempt's variants in need of a compile.
fn Builder.dissolve(edit self, key: AttemptKey) {
  for id in @attempts[key].variants.keys() { @leave(id) }
}
