import system { FakeDisk }
import ./patterns { Pattern }

with Fs, Disk, FileInfo, FileControl = FakeDisk.new()

const raindrop = Pattern.raindrop.puzzle(1)

// Only a disk without hard links may have a part of the file. Any other file is a hidden one.
fn check_what_is_left(has_links: Bool) {
  whole = encode(raindrop)
  for name in io.list_names(".").filter(name => not name.starts_with(".")) {
    left = io.read("./{name}")
    expect name == "drop.lace" and (left == whole or (not has_links and whole.starts_with(left)))
  }
}

test "a save leaves just its file, on any disk, and that outlasts a power cut" {
  (Fs.supports_links, Fs.supports_new_renames) = (each(true, false), each(true, false))
  expect save("drop", raindrop) == "Saved drop.lace."
  Disk.restart(each(0..5))
  expect Fs.files == Map.of_pairs([("drop.lace", encode(raindrop))])
}

test "a name that's taken is refused as that, even on a full disk, and its file is kept" {
  Fs.files["drop.lace"] = copy "theirs".bytes
  files = copy Fs.files
  expect save("drop", raindrop) == "drop.lace already exists."
  Fs.free_bytes = each(0, 100)
  expect save("drop", raindrop) == "drop.lace already exists."
  expect save("other", raindrop) == "Can't write other.lace."
  expect Fs.files == files
}

test "whichever change of a save fails, it's either made or leaves the folder as it was" {
  Fs.files["other.lace"] = copy "theirs".bytes
  files = copy Fs.files
  Fs.failing_changes = [each(0..10)]
  if save("drop", raindrop) == "Can't write drop.lace." {
    expect Fs.files == files
  } else {
    expect load("drop") == :own_chart(raindrop)
  }
}

test "a save is cut short by a failing disk only if that has no hard links" {
  Fs.supports_links = each(true, false)
  calls = each(0..=30)

  // One call fails, or two do, or all the rest.
  Fs.failing_calls = [calls] + each([], [each(0..8)], List.filled(30, 0))
  reply = save("drop", raindrop)
  Fs.failing_calls = []
  check_what_is_left(Fs.supports_links)
  if reply == "Saved drop.lace." {
    expect io.read("drop.lace") == encode(raindrop)
  } else {
    expect reply == "Can't write drop.lace." and calls < 30
  }
}

test "a save is cut short by a kill only on a disk without hard links" {
  Fs.supports_links = each(true, false)
  changes = each(0..=12)
  Fs.snapshot_at = changes
  _ = save("drop", raindrop)
  if changes == 12 { expect not Fs.has_snapshot() }  // So no change was left out.
  if Fs.has_snapshot() {
    has_links = Fs.supports_links
    with Fs, Disk, FileInfo, FileControl = Fs.at_snapshot() { check_what_is_left(has_links) }
  }
}

test "a draft that a kill leaves behind has no name that could be loaded" {
  Fs.snapshot_at = 2
  _ = save("drop", raindrop)
  with Fs, Disk, FileInfo, FileControl = Fs.at_snapshot() {
    [draft] = io.list_names(".") else panic("no draft was left")
    expect draft.strip_suffix(".lace") is some(name) and Name.of(name) is none
  }
}
