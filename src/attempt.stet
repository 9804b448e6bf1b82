// An attempt to get a result for one text, and the variants that are waiting for it.
import ./compiler { Outcome }
import ./results { Job }
import ./schedule { Fingerprint }

// Who an attempt is for: one variant, or every variant that has its text.
pub type Scope = own(Int) | all_with_text

pub data AttemptKey { fingerprint: Fingerprint, scope: Scope }

pub fn AttemptKey.shared(fingerprint: Fingerprint) -> AttemptKey {
  AttemptKey { fingerprint, scope: :all_with_text }
}

// A stage has a job for just as long as the job's folder exists.
pub type Stage =
  | compiling(Job)
  | ended(Job, Outcome)  // Any result is still in the job's folder.
  | cleared(Outcome)     // Any result has been moved out, and the folder is gone.
  | earlier_result       // There was no compile, as the store may have a result for this text.

// It outlasts its compiler for as long as one of its variants has no text.
pub data Attempt { stage: Stage, is_stopped: Bool = false, variants: Set<Int> = Set() }

// A compiler that's being stopped hasn't ended, and still takes up one of the places.
pub fn Attempt.has_ended(self) -> Bool { @stage is not :compiling(_) }

pub fn Attempt.is_running(self) -> Bool { not @has_ended() and not @is_stopped }

pub fn Attempt.has_result(self) -> Bool {
  match @stage {
    :compiling(_) => false
    :ended(_, outcome) | :cleared(outcome) => outcome.failure is none
    :earlier_result => true
  }
}

// No other function removes a job's folder. It's called once the outcome has been dealt with: by
// the variant for an attempt of its own, and by the store for a shared one. At an exit it's called
// for all that are left, whose compilers have been stopped.
pub fn Attempt.remove_folder(edit self) {
  match @stage {
    :compiling(job) => job.remove()
    :ended(job, outcome) => {
      job.remove()
      @stage = :cleared(outcome)
    }
    :cleared(_) | :earlier_result => {}
  }
}
