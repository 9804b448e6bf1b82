// Finds out from inotify which paths may lead to something new.
//
// What's at a path changes when its file is written, but also when any name on the way is created,
// removed or renamed, or a link is pointed elsewhere. So this follows each path as the kernel does,
// and watches every folder that it passes through, as far as the first name that's missing.
import system
import tasks
import unix { Change, Watch, Watcher }
import ./disk

// A name in a watched folder. The empty name stands for the watched file or folder itself.
type Spot { watch: Int, name: Text }

// Paths are known by the ids that the caller gives them.
pub type Watches {
  watcher: Watcher?,
  spots_of_path: Map<Int, List<Spot>> = Map(),
  paths_at_spot: Map<Spot, Set<Int>> = Map(),
}

// If the system has no watcher to spare, it's the same as `disabled`.
pub fn Watches.open() -> Watches {
  :ok(watcher) = Watch.open() else return Watches.disabled()
  Watches { watcher }
}

pub fn Watches.disabled() -> Watches { Watches { watcher: none } }

// Watches the way to `path` as it is now. Call it before reading the path, so that nothing can
// change unseen in between. Returns false if a part can't be watched, and the path has to be
// polled.
pub fn Watches.follow(edit self, id: Int, path: Str) -> Bool {
  @forget(id)
  @walk(id, path) catch _ { return false }
  true
}

// Reports no more events for this path, until it's followed again.
pub fn Watches.forget(edit self, id: Int) {
  for spot in @spots_of_path.swap_remove(id) else [] {
    edit paths = @paths_at_spot.get(spot) else continue
    paths.swap_remove(id)
    if paths.is_empty() { @paths_at_spot.swap_remove(spot) }
  }
}

fn Watches.walk(edit self, id: Int, path: Str) {
  end = disk.walk(path, (folder, name) => @add(id, folder, name))

  // The file has a watch of its own, for writes through another of its hard links.
  if end is :file(found) { @add(id, found, "") }
}

// The system gives a folder the same watch each time, and ends it when the folder is removed.
fn Watches.add(edit self, id: Int, watched: Str, name: Str) {
  some(watcher) = @watcher else fail system.FsError.unsupported
  watch = match Watch.add(watcher, system.any_path(watched)) {
    :ok(added) => added
    :failed(reason) => fail reason
  }

  for spot in [Spot { watch, name }, Spot { watch, name: "" }] {
    if @paths_at_spot.get_or_insert(spot, Set()).add(id) {
      @spots_of_path.get_or_insert(id, []).push(spot)
    }
  }
}

// Waits for events, and returns the ids of the paths that they're about, which may be none.
// Canceling it loses nothing.
pub fn Watches.next(self) -> List<Int> {
  some(watcher) = @watcher else {
    _ = tasks.sleep(forever)
    return []
  }

  match Watch.read(watcher) {
    :ok(changes) => changes.flat_map(change => @paths_touched_by(change))
    :timed_out | :canceled => []
    // Anything may have changed. The pause keeps a lasting failure from spinning the loop.
    :failed(_) | :malformed => {
      _ = tasks.sleep(1s)
      @spots_of_path.keys()
    }
  }
}

// Like `next`, but only for the events that have already come.
pub fn Watches.pending(self) -> List<Int> { tasks.race(() => @next(), () => tasks.sleep(0s)).0 }

fn Watches.paths_touched_by(self, change: Change) -> List<Int> {
  if change.kind is :events_lost { return @spots_of_path.keys() }
  spot = Spot { watch: change.id, name: system.decode_file_name(change.name) }
  @paths_at_spot.get(spot)?.keys() else []
}
