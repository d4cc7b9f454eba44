// The player's .lace files, in the current folder.
import io
import ./book { Name }
import ./command { Mistake }
import ./lace_file { Contents, Fault, decode, max_bytes }

fn path_of(name: Name) -> Path { "./{name}.lace" }

pub fn load(name: Name) -> Contents {
  bytes = read(path_of(name)) catch e {
    if e.reason is not :too_large { fail Mistake { message: "Can't read {name}.lace." } }
    fail refusal(name, Fault { problem: :too_large })
  }

  decode(bytes) catch fault { fail refusal(name, fault) }
}

fn read(path: Path) -> List<u8> {
  // Reading a named pipe would hold up the game until something wrote to it.
  if io.stat(path)?.kind != :file { fail io.error(path, :not_file) }
  io.read(path, max_bytes)
}

fn refusal(name: Name, fault: Fault) -> Mistake {
  Mistake { message: fault.message("{name}.lace") }
}
