// The folder that the game loads results from. A compiler works in a hidden folder inside it, and
// a result gets its name by a rename, so the game sees the old one or the new one and never a part.
import file_details
import io
import sha256
import ./schedule { Fingerprint }
import ./store { Stamp, Store }

pub type Results {
  top: Path,
  _lock: io.Lock,
  // It differs from run to run, so a compiler that outlives its watcher can't write into ours.
  run: Int,
  names_made: Int = 0,
  // There's none without --reuse.
  store: Store?,
}

// The files of one compile, in a folder of their own.
pub type Job { folder: Path, file_name: Text, pub readonly input: Text, pub readonly output: Text }

// A copy of an earlier result. It's a single file, which lasts until it's installed or removed.
pub type ResultCopy { path: Path, hash: [u8; 32] }

// A file that's been synced, and is ready to be installed.
pub type NewResult = compiled(Job) | copied(ResultCopy)

// Another watcher is using the folder.
pub data InUse {}

pub fn Results.open(top: Path, reuses: Bool, max_kept_bytes: Int) -> Results {
  io.make_folders(top)
  lock = io.lock("{top}/", 0s) catch io.Error { reason: :busy, .. } { fail InUse {} }
  io.remove_tree("{top}/.shaderwatch/work")
  io.make_folders("{top}/.shaderwatch/work")
  io.make_folders("{top}/.shaderwatch/stamps")
  kept: Store? = if reuses { Store.open(top, max_kept_bytes) } else { none }
  Results { top, _lock: lock, run: Random.below(1 << 32), store: kept }
}

// Saves the text under the shader's own file name, from which compilers tell its stage.
pub fn Results.prepare(edit self, file_name: Str, text: [u8]) -> Job {
  claim if succeeds { last io.save(_, saved, _) returned _ and saved == text }

  folder = @new_work_path()
  file_details.make_folder(folder, 0o777, durable: false)

  // The compiler is given absolute paths, in case it changes its working folder.
  input = "{io.real_path(folder)}/{file_name}"
  io.save("{folder}/{file_name}", text, durable: false)
  Job { folder, file_name, input, output: "{input}.out" }
}

fn Results.new_work_path(edit self) -> Path {
  @names_made += 1
  name = "{@run.hex(8)}-{@names_made}"
  "{@top}/.shaderwatch/work/{name}"
}

pub fn Job.log_path(self) -> Path { "{@folder}/{@file_name}.log" }

fn Job.output_path(self) -> Path { "{@folder}/{@file_name}.out" }

// Returns whether the compiler wrote a result. If so it's synced, so that a power failure after the
// rename can't leave an empty file in place of one that worked.
pub fn Job.secure_result(self) -> Bool {
  claim if succeeds and result {
    last io.stat_no_follow returned some(stat)
      and stat.kind == :file
      and stat.size != 0
      and io.sync returned _
  }

  stat = io.stat_no_follow(@output_path()) else return false
  if stat.kind != :file or stat.size == 0 { return false }
  io.sync(@output_path())
  true
}

// Nothing slow comes before the rename, so that it closely follows the last look at the sources.
pub fn Results.install(edit self, new: NewResult, variant: Str, fingerprint: Fingerprint) {
  path = match new {
    :compiled(job) => job.output_path()
    :copied(made) => made.path
  }

  io.rename(path, @result_path(variant), durable: false)
  io.sync(@top)
  hash = if new is :copied(made) { made.hash } else { @result_hash(variant) }
  stamp = Stamp { fingerprint, hash }
  io.save(@stamp_path(variant), stamp.bytes(), durable: false)
  if edit @store is some(kept) { kept.note_installed(variant, stamp) }
}

// Whether an earlier result is installed or kept. It may turn out to be damaged.
pub fn Results.may_have(self, fingerprint: Fingerprint) -> Bool {
  @store is some(kept) and kept.may_have(fingerprint)
}

// Copies an earlier result, to install in place of the variant's, which is kept. Returns none if no
// good copy is left.
pub fn Results.prepare_copy(edit self, variant: Str, fingerprint: Fingerprint) -> ResultCopy? {
  claim if succeeds and result is not none {
    last store.Found.copy_to(found, _) returned _ and found.stamp.fingerprint == fingerprint
  }

  edit kept = @store else return none
  found = try kept.find(fingerprint)
  kept.keep_result_of(variant)
  path = @new_work_path()
  found.copy_to(path)
  io.sync(path)
  ResultCopy { path, hash: found.stamp.hash }
}

pub fn Results.keep(edit self, job: Job, fingerprint: Fingerprint) {
  claim before Store.keep(_, given, path) {
    given == fingerprint and identical(path, job.output_path())
  }

  if edit @store is some(kept) { kept.keep(fingerprint, job.output_path()) }
}

pub fn Results.trim(
  edit self,
  awaited: Set<Fingerprint> = Set(),
  time: Duration = forever,
) -> Bool {
  edit kept = @store else return true
  kept.trim(awaited, time)
}

// The variants that have ever had a result, including those that have left the manifest.
pub fn Results.stamped_variants(self) -> List<Text> { io.list_names("{@top}/.shaderwatch/stamps") }

// Returns what an earlier run built the installed result from. A stamp also has the hash of the
// result that it's about, so one that's stale after a crash, or after the result was changed or
// removed by hand, isn't believed.
pub fn Results.installed(edit self, variant: Str) -> Fingerprint? {
  stamp = @valid_stamp(variant)
  if edit @store is some(kept) { kept.note_installed(variant, stamp) }
  stamp?.fingerprint
}

fn Results.valid_stamp(self, variant: Str) -> Stamp? {
  (bytes, hash) = (io.read(@stamp_path(variant)), @result_hash(variant)) catch _ { return none }
  stamp = try Stamp.from_bytes(bytes)
  if stamp.hash == hash { stamp } else { none }
}

pub fn Results.absolute_path_of(self, variant: Str) -> Text { "{io.real_path(@top)}/{variant}" }

fn Results.result_path(self, variant: Str) -> Path { "{@top}/{variant}" }

fn Results.stamp_path(self, variant: Str) -> Path { "{@top}/.shaderwatch/stamps/{variant}" }

fn Results.result_hash(self, variant: Str) -> [u8; 32] {
  sha256.sha256(io.read(@result_path(variant)))
}

pub fn Job.remove(self) { io.remove_tree(@folder, durable: false) }

pub fn ResultCopy.remove(self) { io.remove(@path, durable: false) }
