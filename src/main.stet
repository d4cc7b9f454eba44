// lace [PATTERN] [--seed N]
//
// Reads the player's commands a line at a time, and prints the replies.
import cli
import file_details
import io
import system
import ./guide { welcome }
import ./session { Session }

// No file is ever replaced. A name is taken only by create_new or a hard link, which every disk
// refuses if it isn't free, and only a file from create_new is open for writing.
claim never uses files except [
  files.read,
  io.create_new,
  io.File.add,
  io.File.sync,
  file_details.make_hard_link,
  io.sync_parent,
  io.remove,
]

// Only a file that the game has made is ever removed.
claim before io.remove(removed, _) { io.create_new(removed, _) returned _ }

// Pin and snag a sweater so that it unravels into lace.
data Options {
  pattern: Text = "raindrop",  // a pattern's name or number, or a lace to load
  seed: Int?,                  // knit the same charts again
}

Options is cli.Cli { pattern as "PATTERN" }

const fresh_seeds = 100_000  // A seed that we pick is short enough to type.

fn print_reply(reply: Str) {
  claim io.printed() == "\n{reply}\n\n".bytes

  Console.print("\n{reply}\n")
}

fn play(edit session: Session) {
  // Each line that's read goes to the session, and its reply is printed as it is.
  claim before Session.respond(_, typed) {
    last io.Reader.read_line returned some(line) and typed == line.utf8_lossy()
  }

  claim after io.Reader.read_line returned some(_) { Session.respond called }
  claim after Session.respond returned reply { print_reply(reply) called }

  // It goes on until the player quits or the input ends.
  claim if succeeds { session.is_over or last io.Reader.read_line returned none }

  Console.print(welcome)
  print_reply(session.board())
  var input = io.stdin()
  while not session.is_over and input.read_line() is some(line) {
    print_reply(session.respond(line.utf8_lossy()))
  }
}

fn main() -> u8 {
  claim never panics
  claim if result == 0 { play returned _ or cli.report called }

  options = cli.read<Options>("lace") catch e { return cli.report(e) }
  seed = options.seed else Random.below(fresh_seeds)
  var session = Session.open(options.pattern, seed) catch mistake {
    return io.report(2, "lace: {system.unquoted_line(mistake.message)}")
  }

  play(edit session) catch e { return io.report(2, "lace: {e}") }
  0
}
