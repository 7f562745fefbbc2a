// The garden's folder. All of the years are in one file, which is replaced whole or not at all.
import io
import json
import time { Year }
import ./calendar
import ./garden { Garden }

fn garden_file(folder: Path) -> Path { "{folder}/garden.json" }

// Returns none if nothing has been saved there yet.
pub fn load(folder: Path) -> Garden? {
  // A file that's there but can't be read is never taken for an empty garden.
  claim if succeeds and result is none { io.read failed io.Error { reason: :missing, .. } }
  claim if succeeds and result is some(garden) {
    any json.decode_saved<Garden>(_) returned decoded { identical(decoded, garden) }
  }

  claim before io.read(path, _) { path == garden_file(folder) }

  bytes = io.read(garden_file(folder)) catch io.Error { reason: :missing, .. } { return none }
  json.decode_saved<Garden>(bytes)
}

pub fn save(folder: Path, garden: Garden) {
  claim if succeeds {
    any io.save(path, written, durable) returned _ {
      path == garden_file(folder) and durable and written == to_text(garden).bytes
    }
  }

  io.save(garden_file(folder), to_text(garden))
}

pub fn to_text(garden: Garden) -> Text { json.pretty(json.encode(garden)) + "\n" }

// Returns the file's path.
pub fn save_calendar(folder: Path, garden: Garden, year: Year) -> Path {
  path: Path = "{folder}/calendar-{year}.txt"
  io.save(path, calendar.text(garden, year))
  path
}
