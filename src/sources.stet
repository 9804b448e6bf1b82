// Remembers what was found at each path that a variant has looked at, so that a file is read and
// parsed once however many variants include it.
//
// A save may take several steps, such as a rename and then a write. So a path that seems to have
// changed is only a suspect at first, and counts as being saved until things have settled.
// So does a file that was changed just before it was first found.
import tasks
import ./active_text { Files, Source }
import ./disk { Contents }
import ./manifest { InvalidManifest, Manifest }
import ./meaning
import ./polling { Polling }
import ./syntax
import ./watches { Watches }

// A path's id is its position in `entries`.
pub type Sources {
  watches: Watches,
  // How long the files have to be left alone before a save counts as over.
  settling_time: Duration,
  ids: Map<Text, Int> = Map(),
  entries: List<Entry> = [],
  // Each has the time of the latest sign that it's changing.
  suspects: Map<Int, MonotonicTime> = Map(),
  settling: Settling? = none,
  // The suspects whose only sign is a recent date. Each settles by itself, at the time given here.
  recent: Map<Int, MonotonicTime> = Map(),
  polling: Polling,
  // The files that a program had open for writing when they were last read.
  open_files: Set<Int> = Set(),
  // The paths whose readers have to be examined again.
  pub readonly changed: Set<Int> = Set(),
  // The paths that have been looked up since `take_tried`.
  tried: Set<Int> = Set(),
}
  claim every path, id in @ids { 0 <= id < @entries.size and @entries[id].path == path }
  claim every id, entry in @entries { @ids.get(entry.path) == id }
  claim every id in @tried { 0 <= id < @entries.size }

  // What's known of a path never changes unless its readers will be told.
  claim every pub method except [take_changed] { @reports_changes_since(old self) }

spec fn Sources.reports_changes_since(self, earlier: Sources) -> Bool {
  @entries.size >= earlier.entries.size
    and @changed.has_all(earlier.changed)
    and every id, entry in earlier.entries {
      @changed.has(id)
        or (identical(@entries[id], entry) and @suspects.has(id) == earlier.suspects.has(id))
    }
}

type Entry {
  path: Text,
  contents: Contents,
  source: Frozen<Source>,
  // When it was first found to have these contents.
  found_at: MonotonicTime,
}
  claim @source.value == source_of(@contents)

// When the first and the latest of the suspects came up.
type Settling { first: MonotonicTime, latest: MonotonicTime }

// One file that's rewritten all the time holds up the others for this many settling times at most.
const max_settling_times = 20

// A date can be a clock tick early, and the files of one save are written a little apart.
const date_margin = 50ms

pub fn Sources.new(
  take watches: Watches = Watches.disabled(),
  settling_time: Duration = 0s,
) -> Sources {
  Sources { watches, settling_time, polling: Polling.new(Clock.monotonic()) }
}

// Begins with the file at `path`, and waits until that has settled or the task is canceled.
// `meanwhile` returns how soon it has to be called again.
pub fn Sources.starting_with<E>(
  path: Str,
  take watches: Watches,
  settling_time: Duration,
  meanwhile: fn(Sources) -> Duration fails E,
) -> Sources {
  var files = Sources.new(watches, settling_time)
  id = files.id_of(path)
  while files.is_being_saved(id) and not tasks.is_canceled() {
    longest = meanwhile(files)
    files.catch_up(is_building: false)
    pause = max(min(files.time_until_due(is_building: false), longest), 1ms)
    (touched, _) = tasks.race(() => files.wait_for_events(), () => tasks.sleep(pause))
    for other in touched { files.suspect(other) }
    files.changed.clear()  // It has no readers yet.
  }

  files
}

pub Sources is Files {
  spec fn agrees_with(self, disk: meaning.Disk) -> Bool { @agrees_at(@tried.keys(), disk) }

  fn look_up(edit self, path: Str) -> Frozen<Source> {
    id = @id_of(path)
    @tried.add(id)
    if @suspects.has(id) { Frozen.of(Source.being_saved) } else { @entries[id].source }
  }
}

// What `look_up` gives for this path.
pub spec fn Sources.answer(self, id: Int) -> Source? {
  entry = try @entries.get(id)
  if @suspects.has(id) { Source.being_saved } else { entry.source.value }
}

// Whether `disk` has what `look_up` gives for each of these paths.
pub spec fn Sources.agrees_at(self, ids: [Int], disk: meaning.Disk) -> Bool {
  every id in ids {
    @entries.get(id) is some(entry) and @answer(id) == meaning.source_at(disk, entry.path)
  }
}

// Returns the paths that have been looked up, and forgets them.
pub fn Sources.take_tried(edit self) -> Set<Int> { replace(edit @tried, Set()) }

// Returns none while the manifest is being saved.
pub fn Sources.manifest(edit self, path: Str) -> Manifest? {
  id = @id_of(path)
  if @suspects.has(id) { return none }
  match @entries[id].contents {
    :file(_, bytes) => manifest.parse(path, bytes)
    :being_saved => none
    :missing | :folder(_) => fail InvalidManifest { message: "{path}: no such file" }
    :unreadable(reason) => fail InvalidManifest { message: "{path}: {reason}" }
  }
}

// Reads the manifest at the start, when there's no earlier one to carry on with.
pub fn Sources.first_manifest(edit self, path: Str) -> Manifest {
  @manifest(path) else fail InvalidManifest { message: "{path} is still being written" }
}

// Whether this is a file that's been read, or a folder above one.
pub fn Sources.has_file_within(self, real_path: Str) -> Bool {
  @entries.any(entry => {
    :file(found, _) = entry.contents else return false
    found.strip_prefix(real_path) is some(rest) and (rest.is_empty() or rest.starts_with("/"))
  })
}

// Whether it's too soon to say what's at this path.
pub fn Sources.is_being_saved(self, id: Int) -> Bool {
  @suspects.has(id) or @entries[id].contents is :being_saved
}

// Reads the path if it's new.
pub fn Sources.id_of(edit self, path: Str) -> Int {
  // A file that's read for the first time counts as being saved, unless it's old enough.
  claim if not (old @ids).has(path) and @entries[result].contents is :file(_, _) {
    @is_being_saved(result) or (last disk.age_of(path) returned age and age >= @settling_time)
  }

  if @ids.get(path) is some(known) { return known }
  id = @entries.size
  @ids[path] = id
  source = Frozen.of(Source.missing)
  @entries.push(Entry { path, contents: :missing, source, found_at: Clock.monotonic() })
  _ = @load(id)
  @suspect_if_recent(id)
  id
}

// There were no events for a file before it was found, so only its date can show a save.
fn Sources.suspect_if_recent(edit self, id: Int) {
  claim identical(self, Sources { ..old self, suspects: @suspects, recent: @recent })
  claim every other: Int {
    other == id or @suspects.has(other) == (old @suspects).has(other)
  }

  claim if @entries[id].contents is :file(_, _) {
    @suspects.has(id)
      or (last disk.age_of(@entries[id].path) returned age and age >= @settling_time)
  }

  if @entries[id].contents is not :file(_, _) { return }
  age = disk.age_of(@entries[id].path)
  if age >= @settling_time { return }
  now = Clock.monotonic()
  @suspects[id] = now
  @recent[id] = now + @settling_time - max(age - date_margin, 0s)
}

// Whether a file is waiting out the settling time only because of its date.
pub fn Sources.is_recent(self, id: Int) -> Bool { @recent.has(id) }

// Returns whether the path has changed.
fn Sources.load(edit self, id: Int) -> Bool {
  spec path = (old self).entries[id].path

  // The path is watched first, so that no change can come unseen between the two, or else polled.
  claim before disk.read(_, _) { Watches.follow(_, id, path) returned _ }
  claim Watches.follow returned true or @polling.paths.has(id)
  claim was_read_again(@entries[id])
  claim identical(@entries, (old @entries).with_item_at(id, @entries[id]))
  claim result or identical(@entries, old @entries)

  edit entry = @entries[id]
  is_watched = @watches.follow(id, entry.path)
  contents = disk.read(entry.path, entry.contents)
  needs_polling = not is_watched or contents is :being_saved | :unreadable(_)
  if needs_polling { @polling.paths.add(id) } else { @polling.paths.swap_remove(id) }
  if contents == entry.contents { return false }
  if contents is :being_saved { @open_files.add(id) } else { @open_files.swap_remove(id) }
  entry = Entry {
    path: entry.path,
    contents,
    source: Frozen.of(source_of(contents)),
    found_at: Clock.monotonic(),
  }

  true
}

fn source_of(contents: Contents) -> Source {
  match contents {
    :missing => :missing
    :being_saved => :being_saved
    :unreadable(reason) => :unreadable(reason)
    :file(real_path, bytes) => :file(real_path, syntax.parse(bytes))
    :folder(direct_path) => :folder(direct_path)
  }
}

// Waits until the system reports something, and returns the paths to `suspect`.
pub fn Sources.wait_for_events(self) -> List<Int> { @watches.next() }

pub fn Sources.suspect(edit self, id: Int) {
  claim every other: Int {
    @suspects.has(other) == (other == id or (old @suspects).has(other))
  }

  now = Clock.monotonic()
  @settling = Settling { first: @settling?.first else now, latest: now }
  if not @suspects.has(id) { @changed.add(id) }
  @suspects[id] = now
  _ = @recent.swap_remove(id)
}

// Reads these paths again, and returns whether they all still hold what's remembered of them.
pub fn Sources.are_unchanged(edit self, ids: [Int]) -> Bool {
  claim identical(@entries, old @entries) and every id, _ in old @suspects { @suspects.has(id) }
  claim if result {
    every id in ids { not @suspects.has(id) and was_read_again(@entries[id]) }
  }

  // If not, one of them will be read again once it has settled.
  claim if not result {
    any id in ids { @suspects.has(id) }
  }

  for at, id in ids {
    invariant every done in ids[..at] { @suspects.has(done) or was_read_again(@entries[done]) }

    entry = @entries[id]
    if not @suspects.has(id) and disk.read(entry.path, entry.contents) != entry.contents {
      @suspect(id)
    }
  }

  // The first of them may have been saved while the others were being read.
  for id in @watches.pending() {
    invariant every done in ids { @suspects.has(done) or was_read_again(@entries[done]) }

    @suspect(id)
  }

  not ids.any(id => @suspects.has(id))
}

spec fn was_read_again(entry: Entry) -> Bool {
  any disk.read(path, _) returned found { path == entry.path and found == entry.contents }
}

// Returns the paths whose readers have to be examined again, and forgets them.
pub fn Sources.take_changed(edit self) -> Set<Int> {
  claim result == old @changed and identical(@entries, old @entries) and @suspects == old @suspects

  replace(edit @changed, Set())
}

fn Sources.settled_at(self) -> MonotonicTime? {
  Settling { first, latest } = try @settling
  min(latest + @settling_time, first + @settling_time * max_settling_times)
}

fn Sources.has_settled(self, now: MonotonicTime) -> Bool {
  @settled_at() is some(due) and now >= due
}

// Polls if it's time to, and reads the suspects if they've settled. `is_building` says whether
// there's work that a poll would hold up.
pub fn Sources.catch_up(edit self, is_building: Bool) {
  // A path is only cleared of suspicion by reading it.
  claim every id, entry in @entries {
    if (old @suspects).has(id) { @suspects.has(id) or was_read_again(entry) }
  }

  // No event says that the save of a polled path is still going on, so it takes a poll to end one.
  now = Clock.monotonic()
  is_polling = now >= @polling.next_start(@settled_at(), is_building)
  if is_polling {
    @poll()
    @polling.note_poll(now, Clock.monotonic(), is_building)
  } else {
    @polling.note_no_poll(now)
  }

  is_save_over = is_polling and @has_settled(now)
  if is_save_over { @settling = none }
  for id in @suspects.keys() {
    invariant @reports_changes_since(old self)

    match @recent.get(id) {
      some(due) => if now >= due { @settle_recent(id) }
      none => if is_save_over { @settle(id, now) }
    }
  }
}

fn Sources.poll(edit self) {
  claim @reports_changes_since(old self) and every id, _ in old @suspects { @suspects.has(id) }

  for id in @polling.paths.keys() {
    invariant every other, _ in old @suspects { @suspects.has(other) }

    if @load(id) {
      @changed.add(id)
      @suspect(id)
    }
  }
}

// Reads a suspect, and clears it if it's been left alone for the settling time.
fn Sources.settle(edit self, id: Int, now: MonotonicTime) {
  claim @has_only_read(id, old self) and was_read_again(@entries[id])

  has_changed = @load(id)
  @changed.add(id)
  has_no_recent_event = not @polling.paths.has(id) and now >= @suspects[id] + @settling_time
  has_steady_contents = now >= @entries[id].found_at + @settling_time
  if not has_no_recent_event and not has_steady_contents { return @suspect(id) }
  _ = @suspects.swap_remove(id)

  // The path may lead through a new folder or link, to a file that wasn't being watched.
  if has_changed { @suspect_if_recent(id) }

  // It may be rewritten all the time with the same text. Ignoring its events until the next poll
  // gives its readers' results time to be installed.
  if not has_no_recent_event { @poll_for_now(id) }
}

fn Sources.settle_recent(edit self, id: Int) {
  claim @has_only_read(id, old self) and was_read_again(@entries[id])

  @changed.add(id)
  if @load(id) { return @suspect(id) }
  _ = @suspects.swap_remove(id)
  _ = @recent.swap_remove(id)
}

// Whether this is the only path that may have changed since, and its readers will be told.
spec fn Sources.has_only_read(self, id: Int, earlier: Sources) -> Bool {
  identical(@entries, earlier.entries.with_item_at(id, @entries[id]))
    and @changed.has(id)
    and @changed.has_all(earlier.changed)
    and every other: Int {
      other == id or @suspects.has(other) == earlier.suspects.has(other)
    }
}

fn Sources.poll_for_now(edit self, id: Int) {
  claim every Watches.forget(_, ignored) returned _ { @polling.paths.has(ignored) }

  @watches.forget(id)
  @polling.paths.add(id)
}

// How long it is until `catch_up` or `take_changed` has something to do.
pub fn Sources.time_until_due(self, is_building: Bool) -> Duration {
  if not @changed.is_empty() { return 0s }
  now = Clock.monotonic()
  needs_poll = not @polling.paths.is_empty() or @settling is not none
  until_poll = if needs_poll {
    @polling.next_start(@settled_at(), is_building) - now
  } else {
    forever
  }

  until_file_settles = if @recent.values().min() is some(due) { due - now } else { forever }
  min(until_poll, until_file_settles)
}

// Whether a poll was put off, so that there may be a save which would otherwise have been noticed.
pub fn Sources.owes_poll(self) -> Bool { @polling.is_behind }

// The files that a program has changed and still has open. A suspect may have just been closed.
pub fn Sources.still_open(self) -> List<Text> {
  @open_files.filter(id => not @suspects.has(id)).map(id => @entries[id].path)
}
