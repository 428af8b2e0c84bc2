// Saves all three editions and their review in a folder.
import io
import ./doublings { Doublings }
import ./edition
import ./removal { Level }
import ./report
import ./transcript { Transcript }

// Returns a file's name without its folder or its extension.
pub fn stem_of(path: Str) -> Str {
  name = path.cut_last('/').1 else path
  stem = name.cut_last('.').0
  if stem.is_empty() { name } else { stem }
}

fn path_of(folder: Path, stem: Str, part: Str) -> Path { "{folder}/{stem}.{part}.txt" }

pub fn would_replace(folder: Path, stem: Str, input: Path) -> Bool {
  for part in Level.all.map(level => level.name) + ["review"] {
    if io.is_same_file(path_of(folder, stem, part), input) { return true }
  }

  false
}

// The old editions go first and the new ones come last, so that wherever a run is stopped, each
// edition in the folder is beside the review that lists its removals.
pub fn save(folder: Path, stem: Str, transcript: Transcript, doublings: Doublings) {
  review = report.full(transcript, doublings)
  editions = Level.all.map(level => (level, edition.make(transcript, level).text))

  io.make_folders(folder)
  _lock = io.lock("{folder}/")
  for level in Level.all { io.remove(path_of(folder, stem, level.name)) }
  io.save(path_of(folder, stem, "review"), review)
  for (level, text) in editions { io.save(path_of(folder, stem, level.name), text) }
}
