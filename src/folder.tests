import file_details
import sim
import system { FakeDisk }
import ./marks

expect stem_of("tapes.d/ann.1.txt") == "ann.1"
expect stem_of("tapes.d/ann") == "ann"
expect stem_of(".ann") == ".ann"

fn disk_with_old_editions() -> FakeDisk {
  var disk = FakeDisk.new()
  for part in ["verbatim", "light", "fluent", "review"] {
    disk.files["out/a.{part}.txt"] = copy "old".bytes
  }

  disk
}

with Fs, Disk, FileInfo, FileControl = disk_with_old_editions()

fn is_old(part: Str) -> Bool? {
  Fs.files.get("out/a.{part}.txt").map(bytes => bytes == "old".bytes)
}

fn editions_match_review() -> Bool {
  Level.all.all(level => is_old(level.name) is none or is_old(level.name) == is_old("review"))
}

test "whatever fails, no edition is left beside another run's review" {
  transcript = marks.read("[no + no] [one + two]")
  always(editions_match_review, () => {
    simulate(() => sim.with_crashes(() => {
      save("out", "a", transcript, Doublings()) catch _ {}
    }))

    Disk.restart(Sim.below(9))
  })
}

// Who may use a file: its mode, its owner and its group.
fn access_to(name: Str) -> (Int, Int, Int)? {
  file_details.metadata("out/{name}", follow: true).map(file => (file.mode, file.user, file.group))
}

const names: List<Text> = ["a.fluent.txt", "a.light.txt", "a.review.txt", "a.verbatim.txt"]

fn restrict(name: Str, mode: Int, group: Int) {
  file_details.chown("out/{name}", user: none, group: group)
  file_details.chmod("out/{name}", mode)
  io.sync("out/{name}")
}

test "each file keeps its own permissions, and a new one has the usual ones" {
  io.save("out/new", "")
  usual = access_to("new")
  io.remove("out/new")

  for at, name in names { restrict(name, each(0o600, 0o640, 0o666), group: 10 + at) }
  gone = names[each(0..names.size)]
  io.remove("out/{gone}")
  wanted = names.map(name => access_to(name) else usual)
  save("out", "a", marks.read("yes"), Doublings())
  expect names.map(name => access_to(name)) == wanted
  expect io.list_names("out") == names
}

test "an edition that's read-only is replaced, and stays so" {
  restrict("a.light.txt", 0o400, group: 0)
  save("out", "a", marks.read("yes"), Doublings())
  expect io.read_text("out/a.light.txt") == "yes\n"
  expect access_to("a.light.txt")?.0 == 0o400
}

test "an edition that replaces a link is private, and what the link led to is left alone" {
  io.make_private_folders("out/closed")
  io.rename("out/a.light.txt", "out/closed/light")
  file_details.make_symlink("closed/light", "out/a.light.txt")
  save("out", "a", marks.read("yes"), Doublings())
  expect io.read_text("out/a.light.txt") == "yes\n" and io.read_text("out/closed/light") == "old"
  expect access_to("a.light.txt")?.0 == 0o600
}

test "an input isn't taken for one of the hidden files" {
  hidden = each(".a.light~", ".a.fluent#")
  io.save("out/{hidden}", "so so")
  expect would_replace("out", "a", "out/{hidden}")
}

test "whatever fails, no private text is opened to others, by that run or the next" {
  for name in names { restrict(name, 0o640, group: 7) }
  private = access_to(names[0])
  transcript = marks.read("[no + no] [one + two]")
  simulate(() => sim.with_crashes(() => {
    save("out", "a", transcript, Doublings()) catch _ {}
  }))

  Disk.restart(Sim.below(9))
  for name in io.list_names("out") {
    (mode, _, group) = access_to(name) else panic("it was listed")
    if not io.read("out/{name}").is_empty() {
      expect (mode & 0o007) == 0 and (group == 7 or (mode & 0o070) == 0)
    }
  }

  save("out", "a", transcript, Doublings())
  expect names.all(name => access_to(name) == private)
  expect io.list_names("out") == names
}
