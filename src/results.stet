// The folder that the game loads results from. A compiler works in a hidden folder inside it, and
// a result gets its name by a rename, so the game sees the old one or the new one and never a part.
import file_details
import io
import sha256
import ./schedule { Fingerprint }

pub type Results {
  top: Path,
  _lock: io.Lock,
  // It differs from run to run, so a compiler that outlives its watcher can't write into ours.
  run: Int,
  jobs_made: Int = 0,
}

// The files of one compile.
pub type Job { folder: Path, file_name: Text, pub readonly input: Text, pub readonly output: Text }

// Another watcher is using the folder.
pub data InUse {}

pub fn Results.open(top: Path) -> Results {
  io.make_folders(top)
  lock = io.lock("{top}/", 0s) catch io.Error { reason: :busy, .. } { fail InUse {} }
  io.remove_tree("{top}/.shaderwatch/work")
  io.make_folders("{top}/.shaderwatch/work")
  io.make_folders("{top}/.shaderwatch/stamps")
  Results { top, _lock: lock, run: Random.below(1 << 32) }
}

// Saves the text under the shader's own file name, from which compilers tell its stage.
pub fn Results.prepare(edit self, file_name: Str, text: [u8]) -> Job {
  claim if succeeds { last io.save(_, saved, _) returned _ and saved == text }

  @jobs_made += 1
  name = "{@run.hex(8)}-{@jobs_made}"
  folder: Path = "{@top}/.shaderwatch/work/{name}"
  file_details.make_folder(folder, 0o777, durable: false)
  io.save("{folder}/{file_name}", text, durable: false)

  // The compiler is given absolute paths, in case it changes its working folder.
  input = "{io.real_path(folder)}/{file_name}"
  Job { folder, file_name, input, output: "{input}.out" }
}

pub fn Job.log_path(self) -> Path { "{@folder}/{@file_name}.log" }

fn Job.output_path(self) -> Path { "{@folder}/{@file_name}.out" }

// Returns whether the compiler wrote a result. If so it's synced, so that a power failure after the
// rename can't leave an empty file in place of one that worked.
pub fn Job.secure_result(self) -> Bool {
  claim if succeeds and result {
    last io.stat_no_follow returned some(stat)
      and stat.kind == :file
      and stat.size != 0
      and io.sync returned _
  }

  stat = io.stat_no_follow(@output_path()) else return false
  if stat.kind != :file or stat.size == 0 { return false }
  io.sync(@output_path())
  true
}

// Nothing slow comes before the rename, so that it closely follows the last look at the sources.
pub fn Results.install(self, job: Job, variant: Str, fingerprint: Fingerprint) {
  io.rename(job.output_path(), @result_path(variant), durable: false)
  io.sync(@top)
  stamp = concat([fingerprint, @result_hash(variant)])
  io.save(@stamp_path(variant), stamp, durable: false)
}

// Returns what an earlier run built the installed result from. A stamp also has the hash of the
// result that it's about, so one that's stale after a crash, or after the result was changed or
// removed by hand, isn't believed.
pub fn Results.installed(self, variant: Str) -> Fingerprint? {
  (stamp, hash) = (io.read(@stamp_path(variant)), @result_hash(variant)) catch _ { return none }
  if stamp.size != 64 or stamp[32..] != hash { return none }
  var fingerprint: Fingerprint = [0; 32]
  for at, edit byte in fingerprint { byte = stamp[at] }
  fingerprint
}

pub fn Results.absolute_path_of(self, variant: Str) -> Text { "{io.real_path(@top)}/{variant}" }

fn Results.result_path(self, variant: Str) -> Path { "{@top}/{variant}" }

fn Results.stamp_path(self, variant: Str) -> Path { "{@top}/.shaderwatch/stamps/{variant}" }

fn Results.result_hash(self, variant: Str) -> [u8; 32] {
  sha256.sha256(io.read(@result_path(variant)))
}

pub fn Job.remove(self) { io.remove_tree(@folder, durable: false) }
