// Saves all three editions and their review in a folder.
import io
import ./doublings { Doublings }
import ./edition
import ./removal { Level }
import ./report
import ./transcript { Transcript }

// Returns a file's name without its folder or its extension.
pub fn stem_of(path: Str) -> Str {
  name = path.cut_last('/').1 else path
  stem = name.cut_last('.').0
  if stem.is_empty() { name } else { stem }
}

fn path_of(folder: Path, stem: Str, part: Str) -> Path { "{folder}/{stem}.{part}.txt" }

pub fn would_replace(folder: Path, stem: Str, input: Path) -> Bool {
  for part in Level.all.map(level => level.name) + ["review"] {
    if io.is_same_file(path_of(folder, stem, part), input) { return true }
  }

  false
}

// The old editions go first and the new ones come last, so that wherever a run is stopped, each
// edition in the folder is beside the review that lists its removals.
pub fn save(folder: Path, stem: Str, transcript: Transcript, doublings: Doublings) {
  // A file is either the whole review, or an edition that's saved once the review has been.
  spec review_path = path_of(folder, stem, "review")
  claim before io.save(path, text, _) {
    (path == review_path and text == report.full(transcript, doublings))
      or (io.save(review_path, report.full(transcript, doublings), _) returned _
        and any level: Level {
          path == path_of(folder, stem, level.name) and text == edition.make(transcript, level).text
        })
  }

  claim if succeeds {
    io.save(review_path, report.full(transcript, doublings), _) returned _
  }

  claim never uses files except [io.make_folders, io.lock, io.remove, io.save]

  review = report.full(transcript, doublings)
  editions = Level.all.map(level => (level, edition.make(transcript, level).text))

  io.make_folders(folder)
  _lock = io.lock("{folder}/")
  for level in Level.all { io.remove(path_of(folder, stem, level.name)) }
  io.save(path_of(folder, stem, "review"), review)
  for (level, text) in editions { io.save(path_of(folder, stem, level.name), text) }
}
