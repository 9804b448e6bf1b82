// Knows which results can be reused: those that are installed, and a copy of each that it keeps.
// Anyone may have changed those files, so each is checked against its hash whenever it's read.
import codec
import file_details
import io
import sha256
import ./schedule { Fingerprint }

// Says that the result with this hash was compiled from this fingerprint.
pub data Stamp { fingerprint: Fingerprint, hash: [u8; 32] }

pub fn Stamp.bytes(self) -> List<u8> { concat([@fingerprint, @hash]) }

pub fn Stamp.from_bytes(bytes: [u8]) -> Stamp? {
  if bytes.size != 64 { return none }
  var stamp = Stamp { fingerprint: [0; 32], hash: [0; 32] }
  for at in 0..32 {
    stamp.fingerprint[at] = bytes[at]
    stamp.hash[at] = bytes[32 + at]
  }

  stamp
}

pub type Store {
  // The folder of installed results.
  top: Path,
  // A kept result is a file in here, named after its stamp.
  folder: Path,
  kept: Map<Fingerprint, Kept> = Map(),
  // The stamp of each variant's installed result, and the variants that have each fingerprint.
  stamps: Map<Text, Stamp> = Map(),
  holders: Map<Fingerprint, Set<Text>> = Map(),
}

type Kept { stamp: Stamp }

pub fn Store.open(top: Path) -> Store {
  var store = Store { top, folder: "{top}/.shaderwatch/kept" }
  io.make_folders(store.folder)
  for entry in io.list(store.folder) {
    if stamp_named(entry.name) is some(stamp)
        and entry.stat.kind == :file
        and not store.kept.has(stamp.fingerprint) {
      store.kept[stamp.fingerprint] = Kept { stamp }
    } else {
      io.remove_tree("{store.folder}/{entry.name}", durable: false)
    }
  }

  store
}

fn stamp_named(name: Str) -> Stamp? { Stamp.from_bytes(try codec.from_hex(name)) }

fn Store.kept_path(self, stamp: Stamp) -> Path { "{@folder}/{codec.hex(stamp.bytes())}" }

// Whether `find` has anywhere to look.
pub fn Store.may_have(self, fingerprint: Fingerprint) -> Bool {
  @kept.has(fingerprint) or @holders.has(fingerprint)
}

pub fn Store.note_installed(edit self, variant: Str, stamp: Stamp?) {
  if @stamps.swap_remove(variant) is some(before) {
    edit names = @holders[before.fingerprint]
    names.swap_remove(variant)
    if names.is_empty() { _ = @holders.swap_remove(before.fingerprint) }
  }

  some(now) = stamp else return
  @stamps[variant] = now
  @holders.get_or_insert(now.fingerprint, Set()).add(variant)
}

// A result that was read from `path`.
pub type Found { path: Path, pub readonly stamp: Stamp, pub readonly bytes: List<u8> }
  claim sha256.sha256(@bytes) == @stamp.hash

fn read_if_intact(path: Path, stamp: Stamp) -> Found? {
  bytes = (file_details.open_regular_file(path).read_all()) catch _ { return none }
  if sha256.sha256(bytes) == stamp.hash { Found { path, stamp, bytes } } else { none }
}

// It's never a link, so changing one copy changes no other. It has the original's permissions.
pub fn Found.copy_to(self, path: Path) { io.create_new(path, replacing: @path).add(@bytes) }

// Returns a good copy of the result, and forgets the bad ones that it comes upon.
pub fn Store.find(edit self, fingerprint: Fingerprint) -> Found? {
  claim if succeeds and result is some(found) { found.stamp.fingerprint == fingerprint }
  claim if succeeds and result is none { not @may_have(fingerprint) }

  if @kept.get(fingerprint)?.stamp is some(stamp) {
    if read_if_intact(@kept_path(stamp), stamp) is some(found) { return found }
    @remove(fingerprint)
  }

  while @any_holder(fingerprint) is some(variant) {
    if read_if_intact("{@top}/{variant}", @stamps[variant]) is some(found) { return found }
    @note_installed(variant, none)
  }

  none
}

fn Store.any_holder(self, fingerprint: Fingerprint) -> Text? {
  for variant in try @holders.get(fingerprint) { return variant }
  panic("an empty set of holders is removed")
}

// Takes over the file at `path`, which a compiler has just written.
pub fn Store.keep(edit self, fingerprint: Fingerprint, path: Path) {
  stamp = Stamp { fingerprint, hash: sha256.sha256(io.read(path)) }
  io.rename(path, @clear_place_for(stamp), durable: false)
  @kept[fingerprint] = Kept { stamp }
}

// Makes sure that a variant's result is kept, as it's about to be replaced.
pub fn Store.keep_result_of(edit self, variant: Str) {
  fingerprint = @stamps.get(variant)?.fingerprint else return
  if @kept.has(fingerprint) and @holders[fingerprint].size > 1 { return }
  found = @find(fingerprint) else return
  if not @kept.has(fingerprint) { found.copy_to(@clear_place_for(found.stamp)) }
  @kept[fingerprint] = Kept { stamp: found.stamp }
}

fn Store.clear_place_for(edit self, stamp: Stamp) -> Path {
  @remove(stamp.fingerprint)
  io.make_folders(@folder, durable: false)  // It may have been removed to free some space.
  io.remove_tree(@kept_path(stamp), durable: false)
  @kept_path(stamp)
}

fn Store.remove(edit self, fingerprint: Fingerprint) {
  kept = @kept.swap_remove(fingerprint) else return
  io.remove_tree(@kept_path(kept.stamp), durable: false)
}
