// Saves all three editions and their review in a folder.
import io
import ./doublings { Doublings }
import ./edition
import ./removal { Level }
import ./report
import ./transcript { Transcript }

// Returns a file's name without its folder or its extension.
pub fn stem_of(path: Str) -> Str {
  name = path.cut_last('/').1 else path
  stem = name.cut_last('.').0
  if stem.is_empty() { name } else { stem }
}

fn path_of(folder: Path, stem: Str, part: Str) -> Path { "{folder}/{stem}.{part}.txt" }

// An empty hidden file that has an edition's permissions while the edition itself is gone. Its name
// is no longer than the edition's, so it fits wherever that does.
fn stand_in_of(folder: Path, stem: Str, level: Level) -> Path { "{folder}/.{stem}.{level.name}~" }

// Where an edition is written before it's given its name.
fn draft_of(folder: Path, stem: Str, level: Level) -> Path { "{folder}/.{stem}.{level.name}#" }

pub fn would_replace(folder: Path, stem: Str, input: Path) -> Bool {
  for level in Level.all {
    if io.is_same_file(path_of(folder, stem, level.name), input)
        or io.is_same_file(stand_in_of(folder, stem, level), input)
        or io.is_same_file(draft_of(folder, stem, level), input) {
      return true
    }
  }

  io.is_same_file(path_of(folder, stem, "review"), input)
}

// If the edition is missing, any stand-in that a stopped run made for it is left as it is.
fn make_stand_in(path: Path, stand_in: Path) {
  if io.stat(path)?.kind != :file { return }
  io.remove(stand_in)
  if io.stat_no_follow(path)?.kind == :file {
    io.stage(path, "", at: stand_in)
  } else {
    // A link may lead into a folder that keeps people out, whatever the file's own mode is.
    io.save_private(stand_in, "")
  }
}

// The old editions go first and the new ones come last, so that wherever a run is stopped, each
// edition in the folder is beside the review that lists its removals. The stand-ins outlast a run
// that's stopped, so that the next one still knows who may read each edition.
pub fn save(folder: Path, stem: Str, transcript: Transcript, doublings: Doublings) {
  // A file is the whole review, an empty stand-in, or an edition that's written once the review has
  // been saved.
  spec review_path = path_of(folder, stem, "review")
  claim before io.save(path, text, _) {
    path == review_path and text == report.full(transcript, doublings)
  }

  claim before io.save_private(path, text) {
    text == "" and any level: Level { path == stand_in_of(folder, stem, level) }
  }

  claim before io.stage(_, text, at, _) {
    any level: Level {
      (at == stand_in_of(folder, stem, level) and text == "")
        or (io.save(review_path, report.full(transcript, doublings), _) returned _
          and at == draft_of(folder, stem, level)
          and text == edition.make(transcript, level).text)
    }
  }

  // Each edition goes under its own name, and is made like its own stand-in.
  claim before io.rename(from, to, _) {
    any level: Level {
      from == draft_of(folder, stem, level)
        and to == path_of(folder, stem, level.name)
        and io.stage(
          stand_in_of(folder, stem, level),
          edition.make(transcript, level).text,
          from,
          _,
        ) returned _
    }
  }

  claim if succeeds {
    io.save(review_path, report.full(transcript, doublings), _) returned _
  }

  claim never uses files except [
    files.read,
    io.make_folders,
    io.lock,
    io.remove,
    io.save,
    io.save_private,
    io.stage,
    io.rename,
  ]

  review = report.full(transcript, doublings)
  editions = Level.all.map(level => (level, edition.make(transcript, level).text))

  io.make_folders(folder)
  _lock = io.lock("{folder}/")
  for level in Level.all {
    path = path_of(folder, stem, level.name)
    make_stand_in(path, stand_in_of(folder, stem, level))
    io.remove(path)
    io.remove(draft_of(folder, stem, level))
  }

  io.save(path_of(folder, stem, "review"), review)
  for (level, text) in editions {
    (stand_in, draft) = (stand_in_of(folder, stem, level), draft_of(folder, stem, level))
    io.stage(stand_in, text, at: draft)
    io.rename(draft, path_of(folder, stem, level.name))
    io.remove(stand_in)
  }
}
