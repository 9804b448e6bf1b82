// Decides when a save is over. It reads neither files nor the clock, and knows paths by their ids.
//
// A save may take several steps, such as a rename and then a write. So a path that seems to have
// changed is only a suspect at first. The suspects are read again once all of them have been left
// alone for the settling time. A file that was changed just before it was first found is a suspect
// too, but waits by itself.

pub type Settling {
  // How long the files have to be left alone.
  pub readonly time: Duration,
  pub readonly suspects: Map<Int, Suspicion> = Map(),
  save: Save? = none,
  // For each path, when it was first found to have the contents that it has now.
  steady_since: List<MonotonicTime> = [],
}

pub type Suspicion =
  | changed(at: MonotonicTime)         // The time is that of its latest event, or of a poll.
  | recent_date(until: MonotonicTime)  // Nothing but its date suggests a save.

// When the first and the latest change of the save that's going on were seen.
type Save { first: MonotonicTime, latest: MonotonicTime }

// One file that's rewritten all the time holds up the others for this many settling times at most.
const max_settling_times = 20

// A date can be a clock tick early, and the files of one save are written a little apart.
const date_margin = 50ms

pub fn Settling.new(time: Duration) -> Settling { Settling { time } }

pub fn Settling.note_change(edit self, id: Int, now: MonotonicTime) {
  @save = Save { first: @save?.first else now, latest: now }
  @suspects[id] = :changed(now)
}

// There were no events for a file before it was found, so only its age can show a save.
pub fn Settling.note_age(edit self, id: Int, age: Duration, now: MonotonicTime) {
  if age < @time {
    @suspects[id] = :recent_date(now + @time - max(age - date_margin, 0s))
  }
}

pub fn Settling.note_new_contents(edit self, id: Int, now: MonotonicTime) {
  @steady_since.grow_to(id + 1, now)
  @steady_since[id] = now
}

pub fn Settling.clear_suspect(edit self, id: Int) { _ = @suspects.swap_remove(id) }

// When the save that's going on will be over, unless there's another change.
pub fn Settling.save_ends(self) -> MonotonicTime? {
  Save { first, latest } = try @save
  min(latest + @time, first + @time * max_settling_times)
}

// Returns whether it has ended one. Its suspects then have to be read, and cleared or noted again.
pub fn Settling.end_save_if_due(edit self, now: MonotonicTime) -> Bool {
  is_due = @save_ends() is some(end) and now >= end
  if is_due { @save = none }
  is_due
}

// When the next of the files with recent dates will have waited long enough.
pub fn Settling.next_date_ends(self) -> MonotonicTime? {
  @suspects.filter_map((_, why) => if why is :recent_date(until) { until } else { none }).min()
}

pub fn Settling.has_only_recent_date(self, id: Int) -> Bool {
  @suspects.get(id) is some(:recent_date(_))
}

// Whether the settling time has passed since the last change to this path was seen.
pub fn Settling.is_quiet(self, id: Int, now: MonotonicTime) -> Bool {
  @suspects.get(id) is some(:changed(at)) and now >= at + @time
}

// Whether it has passed since the path was last found with other contents.
pub fn Settling.is_steady(self, id: Int, now: MonotonicTime) -> Bool {
  now >= @steady_since[id] + @time
}
