// Remembers what was found at each path that a variant has looked at, so that a file is read and
// parsed once however many variants include it. It reads a path again when `Settling` or
// `Polling` says to.
import tasks
import ./active_text { Files, Source }
import ./disk { Contents }
import ./meaning
import ./polling { Polling }
import ./settling { Settling }
import ./syntax
import ./watches { Watches }

// A path's id is its position in `entries`.
pub type Sources {
  watches: Watches,
  settling: Settling,
  polling: Polling,
  ids: Map<Text, Int> = Map(),
  entries: List<Entry> = [],
  // The files that a program had open for writing when they were last read.
  open_files: Set<Int> = Set(),
  // The paths whose readers have to be examined again.
  pub readonly changed: Set<Int> = Set(),
  // The paths that have been looked up since `take_tried`.
  tried: Set<Int> = Set(),
}
  claim every path, id in @ids { 0 <= id < @entries.size and @entries[id].path == path }
  claim every id, entry in @entries { @ids.get(entry.path) == id }
  claim every id in @tried { 0 <= id < @entries.size }

  // What's known of a path never changes unless its readers will be told.
  claim every pub method except [take_changed] { @reports_changes_since(old self) }

spec fn Sources.reports_changes_since(self, earlier: Sources) -> Bool {
  @entries.size >= earlier.entries.size
    and @changed.has_all(earlier.changed)
    and every id, entry in earlier.entries {
      @changed.has(id)
        or (identical(@entries[id], entry) and @is_suspect(id) == earlier.is_suspect(id))
    }
}

type Entry { path: Text, contents: Contents, source: Frozen<Source> }
  claim @source.value == source_of(@contents)

pub fn Sources.new(
  take watches: Watches = Watches.disabled(),
  settling_time: Duration = 0s,
) -> Sources {
  Sources {
    watches,
    settling: Settling.new(settling_time),
    polling: Polling.new(Clock.monotonic()),
  }
}

pub Sources is Files {
  spec fn agrees_with(self, disk: meaning.Disk) -> Bool { @agrees_at(@tried.keys(), disk) }

  fn look_up(edit self, path: Str) -> Frozen<Source> {
    id = @id_of(path)
    @tried.add(id)
    if @is_suspect(id) { Frozen.of(Source.being_saved) } else { @entries[id].source }
  }
}

// What `look_up` gives for this path.
pub spec fn Sources.answer(self, id: Int) -> Source? {
  entry = try @entries.get(id)
  if @is_suspect(id) { Source.being_saved } else { entry.source.value }
}

// Whether `disk` has what `look_up` gives for each of these paths.
pub spec fn Sources.agrees_at(self, ids: [Int], disk: meaning.Disk) -> Bool {
  every id in ids {
    @entries.get(id) is some(entry) and @answer(id) == meaning.source_at(disk, entry.path)
  }
}

// Returns the paths that have been looked up, and forgets them.
pub fn Sources.take_tried(edit self) -> Set<Int> { replace(edit @tried, Set()) }

// Returns none while the path is a suspect, as what's remembered of it may be out of date.
pub fn Sources.settled_contents(self, id: Int) -> read Contents? {
  if @is_suspect(id) { none } else { @entries[id].contents }
}

// Whether this is a file that's been read, or a folder above one.
pub fn Sources.has_file_within(self, real_path: Str) -> Bool {
  @entries.any(entry => {
    :file(found, _) = entry.contents else return false
    found.strip_prefix(real_path) is some(rest) and (rest.is_empty() or rest.starts_with("/"))
  })
}

fn Sources.is_suspect(self, id: Int) -> Bool { @settling.suspects.has(id) }

// Whether it's too soon to say what's at this path.
pub fn Sources.is_being_saved(self, id: Int) -> Bool {
  @is_suspect(id) or @entries[id].contents is :being_written
}

// Reads the path if it's new.
pub fn Sources.id_of(edit self, path: Str) -> Int {
  // A file that's read for the first time counts as being saved, unless it's old enough.
  claim if not (old @ids).has(path) and @entries[result].contents is :file(_, _) {
    @is_being_saved(result) or (last disk.age_of(path) returned age and age >= @settling.time)
  }

  if @ids.get(path) is some(known) { return known }
  id = @entries.size
  @ids[path] = id
  @entries.push(Entry { path, contents: :missing, source: Frozen.of(Source.missing) })
  @settling.note_new_contents(id, Clock.monotonic())
  _ = @load(id)
  @suspect_if_recent(id)
  id
}

fn Sources.suspect_if_recent(edit self, id: Int) {
  claim identical(self, Sources { ..old self, settling: @settling })
  claim @settling.time == old @settling.time
  claim every other: Int {
    other == id or @is_suspect(other) == (old self).is_suspect(other)
  }

  claim if @entries[id].contents is :file(_, _) {
    @is_suspect(id) or (last disk.age_of(@entries[id].path) returned age and age >= @settling.time)
  }

  if @entries[id].contents is not :file(_, _) { return }
  age = disk.age_of(@entries[id].path)
  @settling.note_age(id, age, Clock.monotonic())
}

// Whether a file is waiting out the settling time only because of its date.
pub fn Sources.is_recent(self, id: Int) -> Bool { @settling.has_only_recent_date(id) }

// Returns whether the path has changed.
fn Sources.load(edit self, id: Int) -> Bool {
  spec path = (old self).entries[id].path

  // The path is watched first, so that no change can come unseen between the two, or else polled.
  claim before disk.read(_, _) { Watches.follow(_, id, path) returned _ }
  claim Watches.follow returned true or @polling.paths.has(id)
  claim was_read_again(@entries[id])
  claim identical(@entries, (old @entries).with_item_at(id, @entries[id]))
  claim result or identical(@entries, old @entries)

  edit entry = @entries[id]
  is_watched = @watches.follow(id, entry.path)
  contents = disk.read(entry.path, entry.contents)
  needs_polling = not is_watched or contents is :being_written | :unreadable(_)
  if needs_polling { @polling.paths.add(id) } else { @polling.paths.swap_remove(id) }
  if contents == entry.contents { return false }
  if contents is :being_written { @open_files.add(id) } else { @open_files.swap_remove(id) }
  entry = Entry { path: entry.path, contents, source: Frozen.of(source_of(contents)) }
  @settling.note_new_contents(id, Clock.monotonic())
  true
}

fn source_of(contents: Contents) -> Source {
  match contents {
    :missing => :missing
    :being_written => :being_saved
    :unreadable(reason) => :unreadable(reason)
    :file(real_path, bytes) => :file(real_path, syntax.parse(bytes))
    :folder(direct_path) => :folder(direct_path)
  }
}

// Waits until the system reports a change, `other_event` returns or `longest` has passed.
pub fn Sources.wait(edit self, longest: Duration, other_event: fn()) {
  (_, touched, _) =
    tasks.race(other_event, () => @watches.next(), () => tasks.sleep(max(longest, 1ms)))
  for id in touched { @suspect(id) }
}

fn Sources.suspect(edit self, id: Int) {
  claim @reports_changes_since(old self)
  claim every other: Int {
    @is_suspect(other) == (other == id or (old self).is_suspect(other))
  }

  if not @is_suspect(id) { @changed.add(id) }
  @settling.note_change(id, Clock.monotonic())
}

// Reads these paths again, and returns whether they all still hold what's remembered of them.
pub fn Sources.are_unchanged(edit self, ids: [Int]) -> Bool {
  claim identical(@entries, old @entries)
    and every id, _ in old @settling.suspects { @is_suspect(id) }
  claim if result {
    every id in ids { not @is_suspect(id) and was_read_again(@entries[id]) }
  }

  // If not, one of them will be read again once it has settled.
  claim if not result {
    any id in ids { @is_suspect(id) }
  }

  for at, id in ids {
    invariant every done in ids[..at] { @is_suspect(done) or was_read_again(@entries[done]) }

    entry = @entries[id]
    if not @is_suspect(id) and disk.read(entry.path, entry.contents) != entry.contents {
      @suspect(id)
    }
  }

  // The first of them may have been saved while the others were being read.
  for id in @watches.pending() {
    invariant every done in ids { @is_suspect(done) or was_read_again(@entries[done]) }

    @suspect(id)
  }

  not ids.any(id => @is_suspect(id))
}

spec fn was_read_again(entry: Entry) -> Bool {
  any disk.read(path, _) returned found { path == entry.path and found == entry.contents }
}

// Returns the paths whose readers have to be examined again, and forgets them.
pub fn Sources.take_changed(edit self) -> Set<Int> {
  claim result == old @changed
    and identical(@entries, old @entries)
    and @settling.suspects == old @settling.suspects

  replace(edit @changed, Set())
}

// Polls if it's time to, and reads the suspects if they've settled. `is_building` says whether
// there's work that a poll would hold up.
pub fn Sources.catch_up(edit self, is_building: Bool) {
  // A path is only cleared of suspicion by reading it.
  claim every id, entry in @entries {
    if (old self).is_suspect(id) { @is_suspect(id) or was_read_again(entry) }
  }

  // No event says that the save of a polled path is still going on, so it takes a poll to end one.
  now = Clock.monotonic()
  is_polling = now >= @polling.next_start(@settling.save_ends(), is_building)
  if is_polling {
    @poll()
    @polling.note_poll(now, Clock.monotonic(), is_building)
  } else {
    @polling.note_no_poll(now)
  }

  is_save_over = is_polling and @settling.end_save_if_due(now)
  for id in @settling.suspects.keys() {
    invariant @reports_changes_since(old self)

    match @settling.suspects[id] {
      :recent_date(until) => if now >= until { @settle_recent(id) }
      :changed(_) => if is_save_over { @settle(id, now) }
    }
  }
}

fn Sources.poll(edit self) {
  claim @reports_changes_since(old self)
    and every id, _ in old @settling.suspects { @is_suspect(id) }

  for id in @polling.paths.keys() {
    invariant every other, _ in old @settling.suspects { @is_suspect(other) }

    if @load(id) {
      @changed.add(id)
      @suspect(id)
    }
  }
}

// Reads a suspect, and clears it if it's been left alone for the settling time.
fn Sources.settle(edit self, id: Int, now: MonotonicTime) {
  claim @has_only_read(id, old self) and was_read_again(@entries[id])

  has_changed = @load(id)
  @changed.add(id)
  has_no_recent_event = not @polling.paths.has(id) and @settling.is_quiet(id, now)
  if not has_no_recent_event and not @settling.is_steady(id, now) { return @suspect(id) }
  @settling.clear_suspect(id)

  // The path may lead through a new folder or link, to a file that wasn't being watched.
  if has_changed { @suspect_if_recent(id) }

  // It may be rewritten all the time with the same text. Ignoring its events until the next poll
  // gives its readers' results time to be installed.
  if not has_no_recent_event { @poll_for_now(id) }
}

fn Sources.settle_recent(edit self, id: Int) {
  claim @has_only_read(id, old self) and was_read_again(@entries[id])

  @changed.add(id)
  if @load(id) { return @suspect(id) }
  @settling.clear_suspect(id)
}

// Whether this is the only path that may have changed since, and its readers will be told.
spec fn Sources.has_only_read(self, id: Int, earlier: Sources) -> Bool {
  identical(@entries, earlier.entries.with_item_at(id, @entries[id]))
    and @changed.has(id)
    and @changed.has_all(earlier.changed)
    and every other: Int {
      other == id or @is_suspect(other) == earlier.is_suspect(other)
    }
}

fn Sources.poll_for_now(edit self, id: Int) {
  claim every Watches.forget(_, ignored) returned _ { @polling.paths.has(ignored) }

  @watches.forget(id)
  @polling.paths.add(id)
}

// How long it is until `catch_up` or `take_changed` has something to do.
pub fn Sources.time_until_due(self, is_building: Bool) -> Duration {
  if not @changed.is_empty() { return 0s }
  now = Clock.monotonic()
  save_ends = @settling.save_ends()
  needs_poll = not @polling.paths.is_empty() or save_ends is not none
  until_poll = if needs_poll { @polling.next_start(save_ends, is_building) - now } else { forever }
  until_date_ends = if @settling.next_date_ends() is some(due) { due - now } else { forever }
  min(until_poll, until_date_ends)
}

// Whether a poll was put off, so that there may be a save which would otherwise have been noticed.
pub fn Sources.owes_poll(self) -> Bool { @polling.is_behind }

// The files that a program has changed and still has open. A suspect may have just been closed.
pub fn Sources.still_open(self) -> List<Text> {
  @open_files.filter(id => not @is_suspect(id)).map(id => @entries[id].path)
}
