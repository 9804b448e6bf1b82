// Decides which paths to poll, and when. Nothing else gets done during a poll, and on a large
// project or a slow disk one takes longer than the time between polls. So during a build, each is
// followed by a rest. `is_building` always says whether there's work that a poll would hold up.

pub type Polling {
  // The paths that may change with no event to say so.
  pub paths: Set<Int> = Set(),
  next_poll: MonotonicTime,
  // When the rests end that are owed for all of the polls so far, and for all but the last.
  rested: MonotonicTime,
  rested_but_for_last: MonotonicTime,
  // Whether a poll is due, and has been put off for the build.
  pub readonly is_behind: Bool = false,
}

const poll_interval = 250ms

// A rest is this many times as long as its poll, so polls take a third of a build's time at most.
const rest_factor = 2

pub fn Polling.new(now: MonotonicTime) -> Polling {
  Polling { next_poll: now, rested: now, rested_but_for_last: now }
}

// When the next poll is to start. `save_ends` is when a save will need one, to show that it's over.
// That poll may come before the last one's rest, so that a save doesn't wait out two of them.
pub fn Polling.next_start(self, save_ends: MonotonicTime?, is_building: Bool) -> MonotonicTime {
  // Only a build puts a poll off.
  claim if not is_building { result == min(@next_poll, save_ends else @next_poll) }

  routine = if is_building { max(@next_poll, @rested) } else { @next_poll }
  due = save_ends else return routine
  min(routine, if is_building { max(due, @rested_but_for_last) } else { due })
}

pub fn Polling.note_poll(edit self, began: MonotonicTime, ended: MonotonicTime, is_building: Bool) {
  @is_behind = false
  @next_poll = began + poll_interval
  @rested_but_for_last = if is_building { max(@rested, began) } else { began }
  @rested = @rested_but_for_last + (ended - began) * (1 + rest_factor)
}

pub fn Polling.note_no_poll(edit self, now: MonotonicTime) { @is_behind = now >= @next_poll }
