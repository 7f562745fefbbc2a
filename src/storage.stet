// The garden's folder. All of the years are in one file, which is replaced whole or not at all.
import io
import json
import time { Year }
import ./calendar
import ./garden { Garden }

// Returns none if nothing has been saved there yet.
pub fn load(folder: Path) -> Garden? {
  bytes = io.read("{folder}/garden.json") catch io.Error { reason: :missing, .. } { return none }
  json.decode_saved<Garden>(bytes)
}

pub fn save(folder: Path, garden: Garden) { io.save("{folder}/garden.json", to_text(garden)) }

pub fn to_text(garden: Garden) -> Text { json.pretty(json.encode(garden)) + "\n" }

// Returns the file's path.
pub fn save_calendar(folder: Path, garden: Garden, year: Year) -> Path {
  path: Path = "{folder}/calendar-{year}.txt"
  io.save(path, calendar.text(garden, year))
  path
}
