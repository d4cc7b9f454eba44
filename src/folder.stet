// The player's .lace files, in the current folder.
import file_details
import io
import ./page { Name }
import ./command { Mistake }
import ./lace_file {
  Contents, Fault, decode, encode, fits_a_file, is_drawn_in, is_sound, max_bytes,
}
import ./puzzle { Puzzle }

fn path_of(name: Name) -> Path { "./{name}.lace" }

pub fn load(name: Name) -> Contents {
  claim never uses files except [files.read]
  claim if succeeds { is_sound(result) }
  claim if succeeds {
    any io.read(path, _) returned bytes { path == path_of(name) and is_drawn_in(result, bytes) }
  }

  bytes = read(path_of(name)) catch e {
    if e.reason is not :too_large { fail Mistake { message: "Can't read {name}.lace." } }
    fail refusal(name, Fault { problem: :too_large })
  }

  decode(bytes) catch fault { fail refusal(name, fault) }
}

fn read(path: Path) -> List<u8> {
  // Reading a named pipe would hold up the game until something wrote to it.
  if io.stat(path)?.kind != :file { fail io.error(path, :not_file) }
  io.read(path, max_bytes)
}

fn refusal(name: Name, fault: Fault) -> Mistake {
  Mistake { message: fault.message("{name}.lace") }
}

// Returns what to tell the player.
pub fn save(name: Name, puzzle: Puzzle) -> Text {
  proved require fits_a_file(puzzle)
  claim before write_new(path, bytes) { path == path_of(name) and bytes == encode(puzzle) }
  claim (result == "Saved {name}.lace.") == write_new returned _

  write_new(path_of(name), encode(puzzle)) catch e {
    return if e.reason is :exists {
      "{name}.lace already exists."
    } else {
      "Can't write {name}.lace."
    }
  }

  "Saved {name}.lace."
}

// This isn't io.save_new, which on some disks looks and then renames, and so can replace a file.
fn write_new(path: Path, bytes: [u8]) {
  claim if succeeds {
    write_by_link(path, bytes) returned true
      or (io.create_new(path) returned _ and fill(bytes: bytes) returned _)
  }

  // Where a hard link can be made, only the draft is ever written to.
  claim write_by_link returned false or io.create_new.calls.size <= 1

  // A name that's taken is the reason to give, even in a folder that can't be written.
  if io.exists(path) { fail io.error(path, :exists) }

  // A file that's cut short here has to stay, since by then the name may be another program's.
  if not write_by_link(path, bytes) { fill(io.create_new(path, none), bytes) }

  // The whole file is in place by now, so it counts as saved even if this fails.
  io.sync_parent(path) catch _ {}
}

// Writes a hidden draft, and gives it its name once it's whole. Returns false if the disk has no
// hard links.
fn write_by_link(path: Path, bytes: [u8]) -> Bool {
  claim if succeeds { link(path: path) returned result }
  claim before link(linked, _) {
    io.create_new(linked) returned _ and fill(bytes: bytes) returned _
  }

  draft: Path = "./.saving-{Random.below(Int.max_value())}.lace"
  file = io.create_new(draft, none)
  is_linked = {
    fill(file, bytes)
    link(draft, path)
  } catch e {
    io.remove(draft, durable: false) catch _ {}
    fail e
  }

  // If a disk can neither link nor remove, it's failing, and may well have hard links.
  io.remove(draft, durable: false) catch e {
    if not is_linked { fail e }
  }

  is_linked
}

fn fill(take file: io.File, bytes: [u8]) {
  claim if succeeds { io.File.add(_, bytes) returned _ and io.File.sync returned _ }

  file.add(bytes)
  file.sync()
}

// Returns false if the disk has no hard links. Disks say that in several ways, and one of those is
// also how a passing fault looks, so it has to be said twice.
fn link(draft: Path, path: Path) -> Bool {
  claim if succeeds and result {
    file_details.make_hard_link(draft, path) returned _
      or io.is_same_file(draft, path) returned true
  }

  for _ in 0..2 {
    file_details.make_hard_link(draft, path) catch e {
      // A failing disk may have made the link all the same.
      if e.reason is :other and io.is_same_file(draft, path) { return true }
      if e.reason is :unsupported | :denied | :cross_device | :invalid | :other { continue }
      fail e
    }

    return true
  }

  false
}
