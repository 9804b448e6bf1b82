// Knows which results can be reused: those that are installed, and a copy of each that it keeps.
// Anyone may have changed those files, so each is checked against its hash whenever it's read.
import codec
import file_details
import io
import sha256
import system
import ./schedule { Fingerprint }

// Says that the result with this hash was compiled from this fingerprint.
pub data Stamp { fingerprint: Fingerprint, hash: [u8; 32] }

pub fn Stamp.bytes(self) -> List<u8> { concat([@fingerprint, @hash]) }

pub fn Stamp.from_bytes(bytes: [u8]) -> Stamp? {
  if bytes.size != 64 { return none }
  var stamp = Stamp { fingerprint: [0; 32], hash: [0; 32] }
  for at in 0..32 {
    stamp.fingerprint[at] = bytes[at]
    stamp.hash[at] = bytes[32 + at]
  }

  stamp
}

pub type Store {
  // The folder of installed results.
  top: Path,
  // A kept result is a file in here, named after its stamp.
  folder: Path,
  // The limit on kept results that no variant has installed.
  max_bytes: Int,
  // The latest time of use. The next is later still, even if the clock has been put back.
  latest: Moment = Moment.epoch(),
  kept: Map<Fingerprint, Kept> = Map(),
  // The stamp of each variant's installed result, and the variants that have each fingerprint.
  stamps: Map<Text, Stamp> = Map(),
  holders: Map<Fingerprint, Set<Text>> = Map(),
}
  claim every fingerprint, kept in @kept { kept.stamp.fingerprint == fingerprint }
  claim every fingerprint, names in @holders {
    every name in names { @stamps.get(name)?.fingerprint == fingerprint }
  }

  // While it's open, a result only becomes known by being handed to `keep`, or by being installed.
  claim every pub method except [keep, note_installed] {
    every fingerprint: Fingerprint {
      (old self).may_have(fingerprint) or not @may_have(fingerprint)
    }
  }

// `last_used` is also the file's date, which is how the next start knows it.
type Kept { stamp: Stamp, size: Size, last_used: Moment }

pub fn Store.open(top: Path, max_bytes: Int) -> Store {
  var store = Store { top, folder: "{top}/.shaderwatch/kept", max_bytes }
  io.make_folders(store.folder)
  for entry in io.list(store.folder) {
    if stamp_named(entry.name) is some(stamp)
        and entry.stat.kind == :file
        and not store.kept.has(stamp.fingerprint) {
      last_used = entry.stat.modified.moment()
      store.kept[stamp.fingerprint] = Kept { stamp, size: entry.stat.size, last_used }
      store.latest = max(store.latest, last_used)
    } else {
      io.remove_tree("{store.folder}/{entry.name}", durable: false)
    }
  }

  store
}

fn stamp_named(name: Str) -> Stamp? { Stamp.from_bytes(try codec.from_hex(name)) }

fn Store.kept_path(self, stamp: Stamp) -> Path { "{@folder}/{codec.hex(stamp.bytes())}" }

// Whether `find` has anywhere to look.
pub fn Store.may_have(self, fingerprint: Fingerprint) -> Bool {
  @kept.has(fingerprint) or @holders.has(fingerprint)
}

pub fn Store.note_installed(edit self, variant: Str, stamp: Stamp?) {
  if @stamps.swap_remove(variant) is some(before) {
    edit names = @holders[before.fingerprint]
    names.swap_remove(variant)
    if names.is_empty() { _ = @holders.swap_remove(before.fingerprint) }
  }

  some(now) = stamp else return
  @stamps[variant] = now
  @holders.get_or_insert(now.fingerprint, Set()).add(variant)
}

// A result that was read from `path`.
pub type Found { path: Path, pub readonly stamp: Stamp, pub readonly bytes: List<u8> }
  claim sha256.sha256(@bytes) == @stamp.hash

fn read_if_intact(path: Path, stamp: Stamp) -> Found? {
  bytes = (file_details.open_regular_file(path).read_all()) catch _ { return none }
  if sha256.sha256(bytes) == stamp.hash { Found { path, stamp, bytes } } else { none }
}

// It's never a link, so changing one copy changes no other. It has the original's permissions.
pub fn Found.copy_to(self, path: Path) { io.create_new(path, replacing: @path).add(@bytes) }

// Returns a good copy of the result, and forgets the bad ones that it comes upon.
pub fn Store.find(edit self, fingerprint: Fingerprint) -> Found? {
  claim if succeeds and result is some(found) { found.stamp.fingerprint == fingerprint }
  claim if succeeds and result is none { not @may_have(fingerprint) }

  if @kept.get(fingerprint)?.stamp is some(stamp) {
    if read_if_intact(@kept_path(stamp), stamp) is some(found) { return found }
    @remove(fingerprint)
  }

  while @any_holder(fingerprint) is some(variant) {
    if read_if_intact("{@top}/{variant}", @stamps[variant]) is some(found) { return found }
    @note_installed(variant, none)
  }

  none
}

fn Store.any_holder(self, fingerprint: Fingerprint) -> Text? {
  for variant in try @holders.get(fingerprint) { return variant }
  panic("an empty set of holders is removed")
}

// Takes over the file at `path`, which a compiler has just written.
pub fn Store.keep(edit self, fingerprint: Fingerprint, path: Path) {
  bytes = io.read(path)
  stamp = Stamp { fingerprint, hash: sha256.sha256(bytes) }
  io.rename(path, @clear_place_for(stamp), durable: false)
  @note_use(stamp, bytes.size)
}

// Makes sure that a variant's result is kept, as it's about to be replaced.
pub fn Store.keep_result_of(edit self, variant: Str) {
  fingerprint = @stamps.get(variant)?.fingerprint else return
  if @kept.has(fingerprint) and @holders[fingerprint].size > 1 { return }
  found = @find(fingerprint) else return
  if not @kept.has(fingerprint) { found.copy_to(@clear_place_for(found.stamp)) }
  @note_use(found.stamp, found.bytes.size)
}

fn Store.note_use(edit self, stamp: Stamp, size: Size) {
  @latest = max(Clock.now(), @latest + 1us)
  @kept[stamp.fingerprint] = Kept { stamp, size, last_used: @latest }
  date = system.FileTime.of(@latest)

  // It may have just been removed, or be another user's. At worst it then goes out of turn.
  file_details.set_times(@kept_path(stamp), date, date) catch io.Error {
    reason: :missing | :denied,
    ..,
  } {}
}

// Removes kept results until the limit holds, but none that's `awaited`. Returns false if it ran
// out of time first.
pub fn Store.trim(edit self, awaited: Set<Fingerprint>, time: Duration) -> Bool {
  // With no room at all, a copy of an installed result mustn't stand in for it either.
  counted =
    @kept.values().filter(kept => @max_bytes == 0 or not @holders.has(kept.stamp.fingerprint))
  room =
    @max_bytes - counted.filter(kept => awaited.has(kept.stamp.fingerprint)).sum(kept => kept.size)
  oldest_first = counted
    .filter(kept => not awaited.has(kept.stamp.fingerprint))
    .sorted_by(kept => kept.last_used)
  deadline = Clock.monotonic() + time
  for kept in oldest_first[..count_to_remove(oldest_first.map(kept => kept.size), room)] {
    @remove(kept.stamp.fingerprint)
    if Clock.monotonic() >= deadline { return false }
  }

  true
}

// How many have to go from the front, for the rest to fit.
fn count_to_remove(sizes: [Size], room: Int) -> Int {
  claim 0 <= result <= sizes.size and sizes[result..].sum() <= max(room, 0)
  claim if result > 0 { sizes[result - 1..].sum() > room }

  var count = sizes.size, left = room
  while count > 0 and sizes[count - 1] <= left {
    count -= 1
    left -= sizes[count]
  }

  count
}

fn Store.clear_place_for(edit self, stamp: Stamp) -> Path {
  @remove(stamp.fingerprint)
  io.make_folders(@folder, durable: false)  // It may have been removed to free some space.
  io.remove_tree(@kept_path(stamp), durable: false)
  @kept_path(stamp)
}

fn Store.remove(edit self, fingerprint: Fingerprint) {
  kept = @kept.swap_remove(fingerprint) else return
  io.remove_tree(@kept_path(kept.stamp), durable: false)
}
