// Decides when to poll. Nothing else gets done during a poll, and on a large project or a slow disk
// one takes longer than the time between polls. So during a build, each is followed by a rest.

pub type Pace {
  next_poll: MonotonicTime,
  // When the rests end that are owed for all of the polls so far, and for all but the last.
  rested: MonotonicTime,
  rested_but_for_last: MonotonicTime,
  is_building: Bool = false,
  // Whether a poll is due, and has been put off for the build.
  pub readonly is_behind: Bool = false,
}

const poll_interval = 250ms

// A rest is this many times as long as its poll, so polls take a third of a build's time at most.
const rest_factor = 2

pub fn Pace.new(now: MonotonicTime) -> Pace {
  Pace { next_poll: now, rested: now, rested_but_for_last: now }
}

// When the next poll is to start. `save_ends` is when a save will need one, to show that it's over.
// That poll may come before the last one's rest, so that a save doesn't wait out two of them.
pub fn Pace.next_start(self, save_ends: MonotonicTime?) -> MonotonicTime {
  routine = if @is_building { max(@next_poll, @rested) } else { @next_poll }
  due = save_ends else return routine
  min(routine, if @is_building { max(due, @rested_but_for_last) } else { due })
}

// Returns whether to poll now. If so, call `note_poll` afterwards.
pub fn Pace.should_poll(
  edit self,
  now: MonotonicTime,
  save_ends: MonotonicTime?,
  is_building: Bool,
) -> Bool {
  // Only a build puts a poll off.
  claim if not is_building {
    result == (now >= @next_poll or (save_ends is some(due) and now >= due))
  }

  @is_building = is_building
  is_time = now >= @next_start(save_ends)
  @is_behind = now >= @next_poll and not is_time
  is_time
}

pub fn Pace.note_poll(edit self, began: MonotonicTime, ended: MonotonicTime) {
  @next_poll = began + poll_interval
  @rested_but_for_last = if @is_building { max(@rested, began) } else { began }
  @rested = @rested_but_for_last + (ended - began) * (1 + rest_factor)
}
