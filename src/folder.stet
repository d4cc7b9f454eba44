// The player's .lace files, in the current folder.
import io
import ./book { Name }
import ./command { Mistake }
import ./lace_file {
  Contents, Fault, decode, encode, fits_a_file, is_drawn_in, is_sound, max_bytes,
}
import ./puzzle { Puzzle }

fn path_of(name: Name) -> Path { "./{name}.lace" }

pub fn load(name: Name) -> Contents {
  claim never uses files except [files.read]
  claim if succeeds { is_sound(result) }
  claim if succeeds {
    any io.read(path, _) returned bytes { path == path_of(name) and is_drawn_in(result, bytes) }
  }

  bytes = read(path_of(name)) catch e {
    if e.reason is not :too_large { fail Mistake { message: "Can't read {name}.lace." } }
    fail refusal(name, Fault { problem: :too_large })
  }

  decode(bytes) catch fault { fail refusal(name, fault) }
}

fn read(path: Path) -> List<u8> {
  // Reading a named pipe would hold up the game until something wrote to it.
  if io.stat(path)?.kind != :file { fail io.error(path, :not_file) }
  io.read(path, max_bytes)
}

fn refusal(name: Name, fault: Fault) -> Mistake {
  Mistake { message: fault.message("{name}.lace") }
}

const longest_wait = 500ms  // This is for another game that's saving under the same name.

// Returns what to tell the player.
pub fn save(name: Name, puzzle: Puzzle) -> Text {
  proved require fits_a_file(puzzle)
  claim before io.save_new(path, bytes, _) { path == path_of(name) and bytes == encode(puzzle) }
  claim if io.save_new returned _ { result == "Saved {name}.lace." }
  claim if result == "Saved {name}.lace." {
    io.save_new returned _
      or any io.read(path, _) returned bytes { path == path_of(name) and bytes == encode(puzzle) }
  }

  write_new(path_of(name), encode(puzzle)) catch e {
    return if e.reason is :exists {
      "{name}.lace already exists."
    } else {
      "Can't write {name}.lace."
    }
  }

  "Saved {name}.lace."
}

fn write_new(path: Path, bytes: [u8]) {
  // A name that's taken is the reason to give, even in a folder that can't be written.
  if io.exists(path) { fail io.error(path, :exists) }
  io.save_new(path, bytes, longest_wait) catch e {
    // The last step, syncing the folder, can fail with the whole file already in place. That counts
    // as saved, since removing the file could remove one that another game has just saved.
    if e.reason is :exists or read(path) != bytes { fail e }
  }
}
