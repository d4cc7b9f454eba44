// The player's .lace files, in the current folder.
import file_details
import io
import ./lace_file {
  Contents, Fault, contents_fit_a_file, decode, encode, is_drawn_in, max_bytes, puzzle_fits_a_file,
}
import ./mistake { Mistake }
import ./page { Name }
import ./puzzle { Puzzle }

fn path_of(name: Name) -> Path { "./{name}.lace" }

pub fn load(name: Name) -> Contents {
  claim never uses files except [files.read]
  claim if succeeds { contents_fit_a_file(result) }
  claim if succeeds {
    any io.read(path, _) returned bytes { path == path_of(name) and is_drawn_in(result, bytes) }
  }

  bytes = read(path_of(name)) catch e {
    if e.reason is not :too_large { fail Mistake { message: "Can't read {name}.lace." } }
    fail refusal(name, Fault { problem: :too_large })
  }

  decode(bytes) catch fault { fail refusal(name, fault) }
}

fn read(path: Path) -> List<u8> {
  // Reading a named pipe would hold up the game until something wrote to it.
  if io.stat(path)?.kind != :file { fail io.error(path, :not_file) }
  io.read(path, max_bytes)
}

fn refusal(name: Name, fault: Fault) -> Mistake {
  Mistake { message: fault.message("{name}.lace") }
}

// Returns what to tell the player.
pub fn save(name: Name, puzzle: Puzzle) -> Text {
  proved require puzzle_fits_a_file(puzzle)
  claim before write_new(path, bytes) { path == path_of(name) and bytes == encode(puzzle) }
  claim (result == "Saved {name}.lace.") == write_new returned _

  write_new(path_of(name), encode(puzzle)) catch e {
    return if e.reason is :exists {
      "{name}.lace already exists."
    } else {
      "Can't write {name}.lace."
    }
  }

  "Saved {name}.lace."
}

// How a try at a hard link ends, unless it fails.
type LinkOutcome = linked | disk_has_no_links

// This isn't io.save_new, which on some disks looks and then renames, and so can replace a file.
fn write_new(path: Path, bytes: [u8]) {
  claim if succeeds {
    write_by_link(path, bytes) returned :linked
      or (io.create_new(path) returned _ and fill(bytes: bytes) returned _)
  }

  // Where a hard link can be made, only the draft is ever written to.
  claim write_by_link returned :disk_has_no_links or io.create_new.calls.size <= 1

  // A name that's taken is the reason to give, even in a folder that can't be written.
  if io.exists(path) { fail io.error(path, :exists) }

  match write_by_link(path, bytes) {
    :linked => {}
    // A file that's cut short here has to stay, since by then the name may be another program's.
    :disk_has_no_links => fill(io.create_new(path, none), bytes)
  }

  // The whole file is in place by now, so it counts as saved even if this fails.
  io.sync_parent(path) catch _ {}
}

// It ends in .lace because the limits in package.stet let the program write no other kind of file.
// It can never be loaded, since `load` only reads the file of a Name, which is nothing but letters.
fn new_draft_path() -> Path { "./.saving-{Random.below(Int.max_value())}.lace" }

// Writes a hidden draft, and gives it its name once it's whole.
fn write_by_link(path: Path, bytes: [u8]) -> LinkOutcome {
  claim if succeeds { link(path: path) returned result }
  claim before link(linked, _) {
    io.create_new(linked) returned _ and fill(bytes: bytes) returned _
  }

  draft = new_draft_path()
  file = io.create_new(draft, none)
  outcome = {
    fill(file, bytes)
    link(draft, path)
  } catch e {
    io.remove(draft, durable: false) catch _ {}
    fail e
  }

  // If a disk can neither link nor remove, it's failing, and may well have hard links.
  io.remove(draft, durable: false) catch e {
    if outcome == :disk_has_no_links { fail e }
  }

  outcome
}

fn fill(take file: io.File, bytes: [u8]) {
  claim if succeeds { io.File.add(_, bytes) returned _ and io.File.sync returned _ }

  file.add(bytes)
  file.sync()
}

// Disks say in several ways that they have no hard links. One of those is also how a passing fault
// looks, so it has to be said twice.
fn link(draft: Path, path: Path) -> LinkOutcome {
  claim if succeeds and result == :linked {
    file_details.make_hard_link(draft, path) returned _
      or io.is_same_file(draft, path) returned true
  }

  for _ in 0..2 {
    file_details.make_hard_link(draft, path) catch e {
      // A failing disk may have made the link all the same.
      if e.reason is :other and io.is_same_file(draft, path) { return :linked }
      if e.reason is :unsupported | :denied | :cross_device | :invalid | :other { continue }
      fail e
    }

    return :linked
  }

  :disk_has_no_links
}
