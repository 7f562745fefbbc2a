// The garden's folder. All of the years are in one file, which is replaced whole or not at all.
import file_changes { Snapshot }
import io
import json
import time { Year }
import ./calendar
import ./garden { Garden }

// What garden.json held when it was read.
pub data Loaded { garden: Garden, bytes: List<u8> }

// Returns none if nothing has been saved there yet.
pub fn load(folder: Path) -> Loaded? {
  // A file that's there but can't be read is never taken for an empty garden.
  claim if succeeds and result is none { io.read failed io.Error { reason: :missing, .. } }
  claim if succeeds and result is some(loaded) {
    any json.decode_saved<Garden>(_) returned decoded { identical(decoded, loaded.garden) }
  }

  claim before io.read(path, _) { path == path_in(folder, none) }

  bytes = io.read(path_in(folder, none)) catch io.Error { reason: :missing, .. } { return none }
  Loaded { garden: json.decode_saved<Garden>(bytes), bytes }
}

// The file that one window saves to. That's garden.json, until something else changes it. The bytes
// are Frozen because the interface copies its whole state at each key.
pub type GardenFile {
  // The N of garden-conflict-N.json.
  conflict: Int? = none,
  // What this window last read or wrote there.
  known: Frozen<List<u8>>? = none,
  // What it last tried to write, since a save can fail after it has replaced the file.
  tried: Frozen<List<u8>>? = none,
}

// `loaded` is what this window has read from garden.json, if there was one.
pub fn GardenFile.new(take loaded: List<u8>? = none) -> GardenFile {
  GardenFile { known: Frozen.of(loaded else return GardenFile {}) }
}

pub fn GardenFile.is_conflict(self) -> Bool { @conflict is not none }
pub fn GardenFile.name(self) -> Text { file_name(@conflict) }
pub fn GardenFile.path(self, folder: Path) -> Path { path_in(folder, @conflict) }

fn path_in(folder: Path, conflict: Int?) -> Path { "{folder}/{file_name(conflict)}" }

fn file_name(conflict: Int?) -> Text {
  if conflict is some(number) { "garden-conflict-{number}.json" } else { "garden.json" }
}

pub fn GardenFile.save(edit self, folder: Path, garden: Garden) {
  // Nothing is written over, except what this window read or wrote there itself.
  claim before Snapshot.replace_if_unchanged(found, path, _) {
    path == (old self).path(folder) and if found.bytes is some(held) { (old self).is_own(held) }
  }

  // Her garden is written all the same, to the file that she's told of.
  claim if succeeds {
    (any Snapshot.replace_if_unchanged(_, path, written) returned _ {
      path == @path(folder) and written == to_text(garden).bytes
    })
      or any io.save_new(path, written) returned _ {
        path == @path(folder) and written == to_text(garden).bytes
      }
  }

  // She never goes back to garden.json.
  claim if (old self).is_conflict() { @is_conflict() }

  bytes = Frozen.of(to_text(garden).into_bytes())
  if not @save_over_own(folder, bytes) { @save_to_new_file(folder, bytes) }
  @known = bytes
}

// Whether something else has changed the file, or it can't be read. A missing one hasn't changed.
pub fn GardenFile.was_changed(self, folder: Path) -> Bool { @own_snapshot(folder) is none }

fn GardenFile.own_snapshot(self, folder: Path) -> Snapshot? {
  found = file_changes.snapshot(@path(folder)) catch e {
    if e.reason is :canceled { fail e }  // That's a signal, and no fault of the file's.
    return none
  }

  if found.bytes is some(bytes) and not @is_own(bytes) { none } else { found }
}

fn GardenFile.is_own(self, bytes: [u8]) -> Bool {
  (@known is some(known) and known.value == bytes)
    or (@tried is some(tried) and tried.value == bytes)
}

// Returns false, with nothing written, if the file isn't this window's to replace.
fn GardenFile.save_over_own(edit self, folder: Path, bytes: Frozen<List<u8>>) -> Bool {
  found = @own_snapshot(folder) else return false

  // The file may hold what was last tried. That's about to be forgotten, and if this save fails
  // too, the next one still has to know those bytes for its own.
  if found.bytes is some(held) { @known = Frozen.of(held) }
  @tried = bytes
  found.replace_if_unchanged(@path(folder), bytes.value) catch io.Error { reason: :changed, .. } {
    return false
  }

  true
}

fn GardenFile.save_to_new_file(edit self, folder: Path, bytes: Frozen<List<u8>>) {
  var number = 1
  while io.exists(path_in(folder, number)) { number += 1 }
  self = GardenFile { conflict: number, tried: bytes }
  io.save_new(@path(folder), bytes.value)
}

pub fn to_text(garden: Garden) -> Text { json.pretty(json.encode(garden)) + "\n" }

// Returns the file's path.
pub fn save_calendar(folder: Path, garden: Garden, year: Year) -> Path {
  path: Path = "{folder}/calendar-{year}.txt"
  io.save(path, calendar.text(garden, year))
  path
}
