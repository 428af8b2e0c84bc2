import sim
import system { FakeDisk }
import ./marks

expect stem_of("tapes.d/ann.1.txt") == "ann.1"
expect stem_of("tapes.d/ann") == "ann"
expect stem_of(".ann") == ".ann"

fn disk_with_old_editions() -> FakeDisk {
  var disk = FakeDisk.new()
  for part in ["verbatim", "light", "fluent", "review"] {
    disk.files["out/a.{part}.txt"] = copy "old".bytes
  }

  disk
}

with Fs, Disk, FileInfo, FileControl = disk_with_old_editions()

fn is_old(part: Str) -> Bool? {
  Fs.files.get("out/a.{part}.txt").map(bytes => bytes == "old".bytes)
}

fn editions_match_review() -> Bool {
  Level.all.all(level => is_old(level.name) is none or is_old(level.name) == is_old("review"))
}

test "whatever fails, no edition is left beside another run's review" {
  transcript = marks.read("[no + no] [one + two]")
  always(editions_match_review, () => {
    simulate(() => sim.with_crashes(() => {
      save("out", "a", transcript, Doublings()) catch _ {}
    }))

    Disk.restart(Sim.below(9))
  })
}
